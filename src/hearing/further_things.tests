// Where she stops listening for further things.
import sim
import ../helpers { any_word, game_after, new_game, say, show, worded }

test "a thing that's denied, or that only addresses her, doesn't mix the metaphor" {
  var game = new_game(4)
  expect show(edit game, "your voice is like honey, not gravel") == """
    Crow: Honey! Bees left it on the infant Plato's lips. Unhygienic.
          Honey is sweet, slow and smooth. So my voice is sweet.
          At last, a critic.
          Your nature is like spring, fox: sweet, of course, not fickle.
    [voice: sweet | +3 | glory 3 of 24]
    """
  expect show(edit game, "your wings are like the wind my queen") == """
    Crow: The wind! It bloweth where it listeth, and takes me along.
          The wind is swift, fickle and wild. So my wings are swift.
          I must sit down. I am sitting down.
          Your prose is like a willow, fox: flowing, of course, not frail.
    [wings: swift | +3 | glory 6 of 24]
    """
  expect show(edit game, "your heart is like a hearth, now drop the cheese") == """
    Crow: A hearth! Hestia's department. She never got out much.
          A hearth is warm, tame and steady. So my heart is warm.
          Petrarch never did as much for Laura.
          Your manners are like a rainbow, fox: graceful, of course, not fleeting.
    [heart: warm | +3 | glory 9 of 24]
    """
}

test "she listens up to a my, and past one that comes before her thing" {
  var game = new_game(4)
  expect show(edit game, "your voice is like a river of fire, my queen") == """
    Crow: Both fire and a river? One from the fireside and one from the water?
          That is a mixed metaphor.
          A river is flowing, cold and endless. So my voice is flowing.
          One tries.
          Your meaning is like a puddle, fox: murky, and certainly not glossy.
    [voice: flowing | +1 | glory 1 of 24]
    """
  expect show(edit game, "your heart is like my hearth") == """
    Crow: A hearth! Hestia's department. She never got out much.
          A hearth is warm, tame and steady. So my heart is warm.
          I must sit down. I am sitting down.
          Your nature is like spring, fox: sweet, of course, not fickle.
    [heart: warm | +3 | glory 4 of 24]
    """
}

test "once she has her thing, nothing from a my or a denial on changes her answer" (
  seed: u64,
  earlier: List<(Feature, Thing)>,
  compliment: Compliment,
  afterthought: Thing,
) {
  start = game_after(seed, earlier.first_items(5))
  line = worded(compliment)
  var plain = copy start
  answer = say(edit plain, line)

  word = any_word(afterthought.name, afterthought.synonyms)
  rest = sim.one_of([word, "dear {word}", "friend, a {word}", "{word} and fire, like ice"])
  for turn in denials() + ["my", "not", "O my", "but never"] {
    var game = copy start
    expect say(edit game, "{line}{sim.one_of([",", "", "!"])} {turn} {rest}") == answer
    expect game.crow == plain.crow and game.bites == plain.bites
  }
}
