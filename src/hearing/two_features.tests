// Rule 8: which lines praise two features, and that they change nothing.
import sim
import ../game { Game }
import ../helpers { any_word, game_after, new_game, say, show, simile, transcript }
import ../prose

test "lines that praise two features" {
  line = each(
    "your voice and feathers are like gravel",
    "your feathers, wings and tail are like silk",
    "your feathers and tail and eyes are like the night",
    "you have the voice and eyes of a hawk",
    "like gravel are your voice and feathers",
    "you look and sing like a queen",
    "you sing and your eyes shine like stars",
    "your voice and eyes are like a kazoo",
  )
  expect parse(line) fails Muddle.several_features
}

test "lines that praise one feature, and only mention another" {
  expect gist("your wing feathers are like silk") == (:wings, :silk)
  expect gist("your voice, my beauty, is like honey") == (:voice, :honey)
  expect gist("your heart, your grace, heart and heart are like a cello") == (:heart, :cello)
  expect gist("your voice soars and sings like a lark") == (:voice, :lark)
  expect gist("your voice is like honey and the wings of a dove") == (:voice, :honey)
  expect gist("with grace and wit your voice flows like a river") == (:voice, :river)
  expect gist("{each("you are", "you're", "thou art")} a queen of grace and wit")
    == (:bearing, :queen)
}

test "two features that rule 8 doesn't cover are taken for one" {
  expect gist("your voice, eyes are like ice") == (:voice, :ice)
  expect gist("your voice is honey and eyes are stars") == (:voice, :honey)
  expect gist("you sing like a lark and your eyes are stars") == (:eyes, :star)
}

const one_at_a_time = "Crow: One part of me at a time, fox. I like to savor."

test "praising two features at once costs nothing" {
  var game = new_game(4)
  expect show(edit game, "your voice and feathers are like gravel") == one_at_a_time
  expect show(edit game, "your voice is like honey") == """
    Crow: Honey! Bees left it on the infant Plato's lips. Unhygienic.
          Honey is sweet, slow and smooth. So my voice is sweet.
          At last, a critic.
          Your nature is like spring, fox: sweet, of course, not fickle.
    [voice: sweet | +3 | glory 3 of 24]
    """
}

test "two features can be joined in a list, as verbs, or by an or" {
  var game = new_game(4)
  expect show(edit game, "your voice, eyes and beak are like ice") == one_at_a_time
  expect show(edit game, "you sing and fly like a lark") == one_at_a_time
  expect show(edit game, "your voice or bright eyes are like stars") == one_at_a_time
}

test "two words for one feature, or a feature of the thing, aren't two features" {
  var game = new_game(4)
  expect show(edit game, "your feathers and tail are like silk") == """
    Crow: Silk! When Julia went in it, Herrick had to lie down.
          Silk is smooth, glossy and frail. So my feathers are smooth.
          One tries.
          Your nature is like spring, fox: sweet, of course, not fickle.
    [feathers: smooth | +2 | glory 2 of 24]
    """
  expect show(edit game, "your voice is like the wings of a dove") == """
    Crow: A dove! A pigeon with connections.
          A dove is soft, tame and foolish. So my voice is soft.
          It will do for a footnote.
          Your prose is like a willow, fox: flowing, of course, not frail.
    [voice: soft | +2 | glory 4 of 24]
    """
}

test "you're and thou art end a list of features, as you are does" {
  var game = new_game(2)
  expect show(edit game, "Your eyes sparkle, and you're a beauty, like a star") == """
    Crow: A star! Keats wished to be as steadfast, and coughed.
          A star is bright, tiny and steady. So my eyes are bright.
          At last, a critic.
          Your nature is like a violet, fox: sweet, of course, not lowly.
    [eyes: bright | +3 | glory 3 of 24]
    """
  expect show(edit game, "Your feathers shine when you're out and in flight, like silk") == """
    Crow: Silk! When Julia went in it, Herrick had to lie down.
          Silk is smooth, glossy and frail. So my feathers are smooth.
          It will do for a footnote.
          Your insight is like a drum, fox: deep, of course, not loud.
    [feathers: smooth | +2 | glory 5 of 24]
    """
  expect show(edit game, "Your mind sparkles, and thou art a beauty, like an owl") == """
    Crow: An owl! A reputation built entirely on staring.
          An owl is wise, quiet and ancient. So my mind is wise.
          Petrarch never did as much for Laura. An owl once called my mind
          shallow, you know. Nobody ever says deep. Not that I think about it.
          Your coat is like summer, fox: warm, of course, not fleeting.
    [mind: wise | +3 | glory 8 of 24]
    """
  expect show(edit game, "your eyes and beak are like gold") == """
    Crow: One part of me at a time, fox. I like to savor.
    """
}

test "after a title, you're is refused where you are isn't, and we'd like is a comparison" {
  lines: [Str] = [
    "Your Majesty, you're a beauty, and your eyes are like stars",
    "Your Majesty, you are a beauty, and your eyes are like stars",
    "Sing, we'd like some cheese",
    "Sorry?",
    "sorry",
  ]
  expect transcript(new_game(2), lines) == """
    Crow: One part of me at a time, fox. I like to savor.

    Crow: A star! Keats wished to be as steadfast, and coughed.
          A star is bright, tiny and steady. So my eyes are bright.
          At last, a critic.
          Your nature is like a violet, fox: sweet, of course, not lowly.
    [eyes: bright | +3 | glory 3 of 24]

    Crow: Cheese! Now, what can have put that into your head?
          Cheese is precious, sour and ancient. Oh, don't spare me. I have heard
          the whispers. You mean that my voice is sour.
          I shall remember that in my memoirs. A nightingale once called my voice
          rough, you know. Nobody ever says smooth. Not that I think about it.
          Your hopes of lunch are like crystal, fox: frail, and certainly not
          clear.
    [voice: sour | -3 | glory 0 of 24]
    She consoles herself with exactly half of the cheese. She has read Zeno.

    Crow: I don't hear myself in that. You might mention my voice, feathers, eyes,
          beak, wings, feet, mind, heart or bearing, and say what it is like.

    Crow: My voice, cheese? I shall forget it, fox. Just this once.
    [withdrawn | +3 | glory 3 of 24]
    """
}

type FeatureList = List<Feature> where 2 <= it.size <= 4

test "a list of features is refused, and changes nothing, unless they're all the same one" (
  seed: u64,
  earlier: List<(Feature, Thing)>,
  praised: FeatureList,
  thing: Thing,
) {
  start = game_after(seed, earlier.first_items(5))
  words = praised.map(feature => {
    sim.one_of(["", "bright ", "your "]) + any_word(feature.name, feature.synonyms)
  })

  subjects = prose.listed(words, sim.one_of(["and", "or"]))
  link = sim.one_of(["are like", "are", "shine like", "are as lovely as", "are finer than"])

  var game = copy start, plain = copy start
  answer = say(edit game, "your {subjects} {link} {thing.phrase()}")

  // "Your grace" before a comma is her title, and no feature.
  var named = List<Feature>()
  for at, word in words {
    is_title = at < words.size - 2 and (word == "your grace" or (at == 0 and word == "grace"))
    if not is_title { named.push(praised[at]) }
  }

  if named.all(feature => feature == named[0]) {
    expect answer == say(edit plain, simile(named[0], thing))
  } else {
    expect answer == one_at_a_time
  }

  expect game.crow == plain.crow and game.bites == plain.bites
  expect say(edit game, simile(praised[1], thing)) == say(edit plain, simile(praised[1], thing))
}

test "after a feature, you're and thou art get the answer that you are does" (
  feature: Feature,
  other: Feature,
  thing: Thing,
) {
  subject = sim.one_of(["your _ shines", "you _", "what _,"]).replace("_", feature.name)
  clause = sim.one_of(["and * a _,", "when * out and in _,", "or so, * all _ and _,", "and _, *"])
  ending = sim.one_of(["like", "and your {feature.name} is like"])
  line = "{subject} {clause.replace("_", other.name)} {ending} {thing.phrase()}"
  for short in ["you're", "you’re", "thou art"] {
    var game = Game([], 0), plain = Game([], 0)
    expect say(edit game, line.replace("*", short)) == say(edit plain, line.replace("*", "you are"))
  }
}
