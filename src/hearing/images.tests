// Which thing she reads, by rule 7 and in the lines that it doesn't cover.
import ../helpers { any_word, game_after, new_game, say, show, worded }

test imagery {
  "your voice rose like a lark"                        => [:lark]
  "your eyes blaze like the sun"                       => [:sun]
  "your wings dart a little like a swan"               => [:swan]
  "the way your wings dart is like a swan"             => [:swan]
  "your voice rose like a river of fire"               => [:river, :fire]
  "your feathers are as jet black as the night"        => [:night]
  "your voice rose as crystal clear as can be"         => [:crystal]
  "your voice rose like honey, as clear as a bell"     => [:honey, :bell]
  "your voice is sweet as honey smooth as silk"        => [:honey, :silk]
  "your eyes are black as coal yet as bright as stars" => [:coal, :star]
  "your voice is a deep river that burns like fire"    => [:river, :fire]
  "your voice is silk and an ember, like wine"         => [:silk, :ember, :wine]
  "your wings dart through the air like a swan"        => [:arrow, :breeze, :swan]
  "like a swan your wings dart"                        => [:arrow]
  "your voice is as crystal clear as a bell"           => [:bell]
  "your voice rose like a kazoo"                       => [:rose]
  "your voice is like my honey and fire, not ice"      => [:honey, :fire]
  "your voice is a river, and never like fire"         => [:river]
  "like honey my queen is your voice"                  => [:honey]
}

test "a verb that's also a thing isn't the image" {
  var game = new_game(4)
  expect show(edit game, "your wings dart like a swan") == """
    Crow: A swan! They sing only once, and you know what happens next.
          A swan is graceful, regal and quiet. So my wings are graceful.
          At last, a critic.
          Your nature is like spring, fox: sweet, of course, not fickle.
    [wings: graceful | +3 | glory 3 of 24]
    """
}

test "a comparison is the same one, whatever its verb" {
  var game = new_game(4)
  expect show(edit game, "your voice rose as clear as a lark") == """
    Crow: A lark! Bird thou never wert, said Shelley. I've often told her so.
          A lark is airy, clear and common. I shall take your word for it, this
          once: my voice is clear.
          At last, a critic.
          Your nature is like spring, fox: sweet, of course, not fickle.
    [voice: clear | +3 | glory 3 of 24]
    """
  expect show(edit game, "your voice is like a lark") == """
    Crow: My voice, a lark, yes. I was there the first time.
          Your repertoire is like a star, fox: tiny, and certainly not bright.
    [repeated | +0 | glory 3 of 24]
    """
}

test "a word for a thing before the comparison doesn't mix the metaphor" {
  var game = new_game(4)
  expect show(edit game, "your voice is crystal clear, like a bell") == """
    Crow: A bell! Never send to know for whom.
          A bell is clear, loud and heavy. So my voice is clear.
          At last, a critic.
          Your nature is like spring, fox: sweet, of course, not fickle.
    [voice: clear | +3 | glory 3 of 24]
    """
  expect show(edit game, "your heart blazes brighter than the sun") == """
    Crow: The sun! Juliet got that one too, and look how she ended.
          The sun is bright, warm and vast. So my heart is bright.
          It will do for a footnote.
          Your prose is like a willow, fox: flowing, of course, not frail.
    [heart: bright | +1 | glory 4 of 24]
    """
}

test "a metaphor is still read if it has an article, or if no comparison follows it" {
  var game = new_game(4)
  expect show(edit game, "your voice is a river that burns like fire") == """
    Crow: Both fire and a river? One from the fireside and one from the water?
          That is a mixed metaphor.
          A river is flowing, cold and endless. So my voice is flowing.
          One tries.
          Your meaning is like a puddle, fox: murky, and certainly not glossy.
    [voice: flowing | +1 | glory 1 of 24]
    """
  expect show(edit game, "your heart is honey, as you know") == """
    Crow: Honey! Bees left it on the infant Plato's lips. Unhygienic.
          Honey is sweet, slow and smooth. So my heart is sweet.
          It will do for a footnote.
          Your nature is like spring, fox: sweet, of course, not fickle.
    [heart: sweet | +2 | glory 3 of 24]
    """
}

// Ways to lead from a feature to what it's like, through a word that could be a thing itself.
// Each comes with the quality that it names.
fn lively_links(word: Str) -> List<(Text, Quality?)> {
  [
    ("{word} like", none),
    ("{word}s like", none),
    ("{word} and {word} a little like", none),
    ("{word} as lovely as", none),
    ("{word}s finer than", none),
    ("{word}s brighter than", :bright),
    ("is {word} clear, like", :clear),
    ("is as {word} black as", none),
  ]
}

test "whatever the verb, she answers as she would the plain comparison" (
  seed: u64,
  earlier: List<(Feature, Thing)>,
  feature: Feature,
  verb: Thing,
  thing: Thing,
) {
  start = game_after(seed, earlier.first_items(5))
  subject = any_word(feature.name, feature.synonyms)
  for (link, meant) in lively_links(any_word(verb.name, verb.synonyms)) {
    var plain = copy start, lively = copy start
    answer = say(edit plain, worded(Compliment { feature, thing, meant }))
    expect say(edit lively, "your {subject} {link} {thing.phrase()}") == answer
    expect lively.crow == plain.crow and lively.bites == plain.bites
  }
}
