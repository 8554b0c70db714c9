// Punctuation, digits and "Your Grace".
import sim
import ../game { Game }
import ../helpers { game_after, new_game, say, show }

// The claims about `parse` start from these words.
test split_words {
  "  Your\tVOICE\u{a0}is " => ["your", "voice", "is"]
  "ice, fire"              => ["ice", "", "fire"]
  "ice,fire"               => ["ice", "", "fire"]
  "you’re jet-black"       => ["you", "re", "jet", "black"]
  "isn't (rosé)"           => ["isn", "t", "", "rosé", ""]
  "my 1st 90 stars✨"      => ["my", "1st", "90", "stars", ""]
}

test "a pause in a list needs no space after it" {
  mark = each(",", ";", ":", ".", "!", "?", "—", "…") + each("", " ")
  expect parse("your feathers{mark}wings and tail are like gravel") fails Muddle.several_features
  expect imagery("your beak is like ice{mark}fire and silk") == [:ice, :fire, :silk]
}

test "a number isn't punctuation, though an emoji is" {
  var game = new_game(2)
  expect show(edit game, "Sing, my number 1 queen") == like_what
  expect show(edit game, "my 2 eyes are like mud") == """
    Crow: Mud! Your betters were made of it, by their own account. Mud is murky,
          lowly and soft. But is that my voice, feathers, eyes, beak, wings, feet,
          mind, heart or bearing?
    """
  expect show(edit game, "Sing, my 1st queen") == like_what
  expect show(edit game, "Sing 🎵 my queen") == like_what
  expect show(edit game, "your 2 eyes are like 1000 stars✨") == """
    Crow: A star! Keats wished to be as steadfast, and coughed.
          A star is bright, tiny and steady. So my eyes are bright.
          At last, a critic.
          Your nature is like a violet, fox: sweet, of course, not lowly.
    [eyes: bright | +3 | glory 3 of 24]
    """
}

test "a word with a digit in it is an unknown word, wherever it stands" (
  seed: u64,
  feature: Feature,
  thing: Thing,
  number: u16,
) {
  start = game_after(seed, [])
  numeral = sim.one_of(["_", "_st", "no_", "_{thing.name}", "like_"]).replace("_", "{number}")
  line = sim.one_of([
    "sing, my dear queen",
    "my poor {feature.name} is like {thing.phrase()}",
    "your {feature.name} is clear like some cheese",
    "your {feature.name} is as jet black as {thing.phrase()}",
    "your voice eyes and song are like {thing.phrase()}",
    "your grace is like {thing.phrase()}",
  ])

  words = line.words().map(word => "{word}")
  for at in 0..=words.size {
    gapped = (words[..at] + ["_"] + words[at..]).join(" ")
    var counted = copy start, unknown = copy start
    expect say(edit counted, gapped.replace("_", numeral))
      == say(edit unknown, gapped.replace("_", "kazoo"))
    expect counted.crow == unknown.crow and counted.bites == unknown.bites
  }
}

test "Your Grace is a title, unless it's the feature compared" {
  var game = new_game(4)
  expect show(edit game, "Your Grace, you sing like a nightingale") == """
    Crow: A nightingale! One ode, and she's been insufferable ever since.
          A nightingale is sweet, drab and tiny. So my voice is sweet.
          At last, a critic.
          Your nature is like spring, fox: sweet, of course, not fickle.
    [voice: sweet | +3 | glory 3 of 24]
    """
  expect show(edit game, "Good evening Your Grace") == """
    Crow: The dusk! When Minerva's owl finally gets up. The dusk is quiet, dark
          and fleeting. But is that my voice, feathers, eyes, beak, wings, feet,
          mind, heart or bearing?
    """
  expect show(edit game, "your mind is like an owl, your grace!") == """
    Crow: An owl! A reputation built entirely on staring.
          An owl is wise, quiet and ancient. So my mind is wise.
          I must sit down. I am sitting down.
          Your prose is like a willow, fox: flowing, of course, not frail.
    [mind: wise | +3 | glory 6 of 24]
    """
  expect show(edit game, "Your Grace, your voice is like honey") == """
    Crow: Both a nightingale and honey? One from the menagerie and one from the
          larder? That is a mixed metaphor.
          Honey is sweet, slow and smooth. So my voice is sweet.
          But we had established that.
          Your repertoire is like a star, fox: tiny, and certainly not bright.
    [voice: sweet | +0 | glory 6 of 24]
    """
  expect show(edit game, "Your grace is like a swan") == """
    Crow: A swan! They sing only once, and you know what happens next.
          A swan is graceful, regal and quiet. Can you mean... you do mean that my
          bearing is regal.
          Say it louder, there's a magpie in that elm. And to think that I lay
          awake because a swan said lowly! Excuse me. There is something in my
          eye.
          Your manners are like a rainbow, fox: graceful, of course, not fleeting.
    [bearing: regal | +5 | glory 11 of 24]
    """
}

test "wherever it stands, Your Grace is heard as Your Majesty is" (
  seed: u64,
  earlier: List<(Feature, Thing)>,
  feature: Feature,
  thing: Thing,
) {
  start = game_after(seed, earlier.first_items(5))
  title = sim.one_of(["Your Grace", "your grace", "YOUR  GRACE"])
  lead = sim.one_of(["", ", ", ", good evening ", ", my queen "])
  for line in lines_with_gaps(feature.name, thing.phrase()) {
    mark = sim.one_of([",", "!", "...", " - ", "—", "-", "–", ")", "\"", "’s", " ,", "👑"])
    addressed = line.trim_suffix("*")
        .words()
        .map(each => if each == "*" { sim.one_of(["{lead}_{mark}", ""]) } else { "{each}" })
        .join(" ")
      + sim.one_of(["", " _", " _ ", ", _."])

    var grace = copy start, majesty = copy start
    expect say(edit grace, addressed.replace("_", title))
      == say(edit majesty, addressed.replace("_", "Your Majesty"))
    expect grace.crow == majesty.crow and grace.bites == majesty.bites
  }
}

test "any other grace is still her bearing" (thing: Thing) {
  opening = each("your _ is", "Your _ shines", "thy _,", "your own _,", "what _,", "your _s,")
  line = "{opening} like {thing.phrase()}"
  var grace = Game([], 0), poise = Game([], 0)
  expect say(edit grace, line.replace("_", "grace")) == say(edit poise, line.replace("_", "poise"))
}

expect imagery("your voice is like a silver-bell") == [:bell]
