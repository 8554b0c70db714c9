// Which feature is meant, and whose it is.
import sim
import ../game { Game }
import ../helpers { any_word, game_after, say, simile }

test "she isn't insulted by what the fox says of himself" {
  line = each(
    "my voice sounds like gravel",
    "my own voice is like gravel",
    "I sing like a goose",
    "Your Majesty, my voice is like gravel",
  )
  var game = Game([], 0)
  expect say(edit game, line).contains("But is that my voice,")
  expect game.crow.glory() == 0 and game.bites == 0
}

// Ways to speak of a feature that isn't hers, with a verb that could be a feature itself.
fn remarks_on_others(noun: Str, verb: Str) -> List<Text> {
  owner = sim.one_of(["my", "his", "her", "its", "our", "their"])
  person = sim.one_of(["I", "he", "she", "we", "they"])
  [
    "{owner} {noun}",
    "{owner} {noun} {verb}",
    "{owner} own poor {noun}",
    "{owner} {noun} and {verb}",
    "{person} {verb}",
    "{person} {verb} and {verb}",
  ]
}

test "another's feature is never taken for hers, and doesn't hide hers" (
  seed: u64,
  earlier: List<(Feature, Thing)>,
  noun: Feature,
  verb: Feature,
  thing: Thing,
) {
  start = game_after(seed, earlier.first_items(5))
  var plain = copy start
  answer = say(edit plain, simile(:voice, thing))

  address = sim.one_of(["", "Alas, ", "Your Majesty, "])
  praise = sim.one_of(["you sing", "thou dost sing", "your voice is", "ah, what a voice,"])
  others = remarks_on_others(any_word(noun.name, noun.synonyms), any_word(verb.name, verb.synonyms))
  for remark in others {
    var game = copy start
    expect say(edit game, "{address}{remark} like {thing.phrase()}")
      .contains("But is that my voice,")
    expect game.crow == start.crow and game.bites == start.bites
    expect say(edit game, "{address}{remark} but {praise} like {thing.phrase()}") == answer
  }
}
