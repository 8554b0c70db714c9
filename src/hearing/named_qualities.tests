// The ways to name a quality, and which name counts.
import sim
import ../game { Game }
import ../helpers { game_after, new_game, say, show, worded }

expect parse("as smooth as honey is your voice").meant == :smooth

test "she says which quality she took when the fox has named one" {
  var game = Game([], 0)
  expect say(edit game, "your voice is as smooth as honey")
    .contains("this once: my voice is smooth.")
  expect say(edit game, "your eyes are as deep as stars")
    .contains("You say deep, but the author is dead. So my eyes are bright.")
}

test "a quality can be named before a comma, or with more" {
  var game = new_game(4)
  expect show(edit game, "your mind is clear, like ice") == """
    Crow: Ice! Dante keeps it for traitors. Flatterers get something worse.
          Ice is cold, clear, smooth and hard. I shall take your word for it, this
          once: my mind is clear.
          At last, a critic.
          Your nature is like spring, fox: sweet, of course, not fickle.
    [mind: clear | +3 | glory 3 of 24]
    """
  expect show(edit game, "your wings are more graceful than a flame") == """
    Crow: A flame! Moths speak highly of it, briefly.
          A flame is bright, fickle and graceful. I shall take your word for it,
          this once: my wings are graceful.
          I must sit down. I am sitting down.
          Your prose is like a willow, fox: flowing, of course, not frail.
    [wings: graceful | +3 | glory 6 of 24]
    """
}

test "a quality can be named by its comparative, and counts only if the thing has it" {
  var game = new_game(4)
  expect show(edit game, "your mind is clearer than ice") == """
    Crow: Ice! Dante keeps it for traitors. Flatterers get something worse.
          Ice is cold, clear, smooth and hard. I shall take your word for it, this
          once: my mind is clear.
          At last, a critic.
          Your nature is like spring, fox: sweet, of course, not fickle.
    [mind: clear | +3 | glory 3 of 24]
    """
  expect show(edit game, "your heart is steadier than a star") == """
    Crow: A star! Keats wished to be as steadfast, and coughed.
          A star is bright, tiny and steady. I shall take your word for it, this
          once: my heart is steady.
          I must sit down. I am sitting down.
          Your prose is like a willow, fox: flowing, of course, not frail.
    [heart: steady | +3 | glory 6 of 24]
    """
  expect show(edit game, "your voice is smoother than gravel") == """
    Crow: Gravel! Demosthenes spoke through a mouthful. I manage with cheese.
          Gravel is rough, common and hard. You say smooth, but the author is
          dead. So my voice is rough.
          Et tu, fox?
          Your hopes of lunch are like a gazelle, fox: frail, and certainly not
          graceful.
    [voice: rough | -3 | glory 3 of 24]
    She consoles herself with exactly half of the cheese. She has read Zeno.
    """
}

test "less of a quality names nothing, and a comparative doesn't outweigh her dread" {
  var game = new_game(4)
  expect show(edit game, "your mind is less clear than ice") == """
    Crow: Ice! Dante keeps it for traitors. Flatterers get something worse.
          Ice is cold, clear, smooth and hard. So my mind is cold.
          I have had kinder notices from scarecrows.
          Your hopes of lunch are like a gazelle, fox: frail, and certainly not
          graceful.
    [mind: cold | -1 | glory -1 of 24]
    She consoles herself with exactly half of the cheese. She has read Zeno.
    """
  expect show(edit game, "your eyes are brighter than stars") == """
    Crow: A star! Keats wished to be as steadfast, and coughed.
          A star is bright, tiny and steady. You say bright, but the author is
          dead. Oh, don't spare me. I have heard the whispers. You mean that my
          eyes are tiny.
          I shall remember that in my memoirs. A poet once called my eyes cold,
          you know. Nobody ever says warm. Not that I think about it.
          Your touch is like a cello, fox: heavy, and certainly not warm.
    [eyes: tiny | -2 | glory -3 of 24]
    She eats half of what's left, and leaves a quarter of the cheese.
    """
}

test "a quality in the fox's preamble isn't the one that he names for her" {
  var game = Game([], 0)
  expect say(edit game, "foolish as it sounds, your voice is like a dove")
    .contains("So my voice is soft.")
  expect say(edit game, "cold as it is, your mind is as clear as ice")
    .contains("once: my mind is clear.")
}

test "no quality in a preamble changes her answer, and no earlier one hides the one named" (
  seed: u64,
  earlier: List<(Feature, Thing)>,
  feature: Feature,
  thing: Thing,
  meant: Quality?,
) {
  start = game_after(seed, earlier.first_items(5))
  line = worded(Compliment { feature, thing, meant })
  var plain = copy start
  answer = say(edit plain, line)

  aside = "{sim.one_of(thing.qualities).name} {sim.one_of(["as it is", "like this"])}"
  var prefaced = copy start
  expect say(edit prefaced, "{aside}{sim.one_of([",", ""])} {line}") == answer

  if meant is not none {
    var interrupted = copy start
    expect say(edit interrupted, line.replace(" {feature.verb} ", ", {aside}, {feature.verb} "))
      == answer
  }
}

// The qualities that English compares with an ending. The others only take "more".
const comparatives = """
  airy/airier blunt/blunter bright/brighter clear/clearer clumsy/clumsier cold/colder
  common/commoner dark/darker deep/deeper drab/drabber fickle/fickler frail/frailer glossy/glossier
  hard/harder heavy/heavier loud/louder lowly/lowlier murky/murkier quiet/quieter rough/rougher
  shallow/shallower sharp/sharper slow/slower smooth/smoother soft/softer sour/sourer
  steady/steadier stiff/stiffer strong/stronger sweet/sweeter swift/swifter tame/tamer tiny/tinier
  vast/vaster warm/warmer wild/wilder wise/wiser young/younger
  """

// Ways to lead up to a thing that name the quality.
fn namings(quality: Str) -> List<Text> {
  pause = sim.one_of([",", ", ", "; ", "... ", " - ", "—", "!\" ", " ("])
  var ways: List<Text> = ["{quality} like", "{quality}{pause}like", "{quality}{pause}as"]
  ways.push("more {quality} than")
  for pair in comparatives.words() {
    if pair.strip_prefix("{quality}/") is some(comparative) { ways.push("{comparative} than") }
  }

  ways
}

// Ways that have the quality in them, and name nothing.
fn mentions(quality: Str) -> List<Text> {
  [
    "less {quality} than",
    "{quality} than",
    "more {quality}, than",
    "more or less {quality} than",
    "{quality}er, than",
    "{quality}er by far than",
    "{quality}er, like",
    "{quality}, and like",
  ]
}

test "however a quality is named, she gives the same answer" (
  seed: u64,
  earlier: List<(Feature, Thing)>,
  feature: Feature,
  thing: Thing,
  any_quality: Quality,
) {
  start = game_after(seed, earlier.first_items(5))
  meant = sim.one_of([sim.one_of(thing.qualities), any_quality])
  var plain = copy start
  answer = say(edit plain, worded(Compliment { feature, thing, meant }))

  // The last name counts, and one in a preamble doesn't.
  aside = sim.one_of(["", "{sim.one_of(namings(sim.one_of(thing.qualities).name))} ever,"])
  for way in namings(meant.name) {
    turned_around = "{way} {thing.phrase()} {feature.verb} your {feature.name}"
    line = sim.one_of([
      "{aside} your {feature.name} {feature.verb} {way} {thing.phrase()}",
      "your {feature.name}, {aside} {feature.verb} {way} {thing.phrase()}, {aside}",
      turned_around,
    ])

    var game = copy start
    if thing is :cheese and line == turned_around {  // Rule 7 doesn't spare this cheese.
      expect say(edit game, line).contains("like what?")
      expect game.crow == start.crow and game.bites == start.bites
    } else {
      expect say(edit game, line) == answer
      expect game.crow == plain.crow and game.bites == plain.bites
    }
  }
}

test "each quality is named in just those ways, and only between the feature and its thing" {
  quality = each(Quality.all)
  for way in namings(quality.name) {
    expect parse("your mind is {way} ice").meant == quality
    expect parse("{way} ever, your mind is like ice, {way} ever").meant is none
  }

  for way in mentions(quality.name) { expect parse("your mind is {way} ice").meant is none }
}
