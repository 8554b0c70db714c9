// The whole answer, with its wrapping undone.
fn Game.say(edit self, line: Str) -> Text { @respond(line).map(row => "{row.trim()}").join(" ") }

const eulogy: [Str] = [
  "your beak is like a sword",
  "your voice is like honey",
  "your eyes are like a star",
  "your feathers are like velvet",
  "your feet are like a swan",
  "your heart is like fire",
  "your wings are like a cloud",
  "your mind is like an owl",
]

test "she sings her portrait once it's glorious enough, and no sooner" {
  var game = Game([], 0)
  for line in eulogy[..7] {
    expect not game.say(line).contains("CAW") and not game.is_over
  }

  ending = game.say(eulogy[7])
  expect ending.contains("[mind: wise | +3 | glory 24 of 24]")
  expect ending.contains("~ O my voice, sweet as honey!") and ending.contains("CAW")
  expect game.is_over
}

test "she muses on the thing, reads it, and answers with a comparison of her own" {
  var game = Game([], 0)
  answer = game.respond("your voice is like a river")
  expect answer[0].starts_with("Crow: A river! Heraclitus")
  expect answer[2] == "      A river is flowing, cold and endless. So my voice is flowing."
  expect answer[4].starts_with("      Your ") and answer[4].contains(" like ")
}

test "commands and questions cost nothing" {
  var game = Game([], 0)
  _ = game.say("your voice is like a river")
  before = game.crow
  expect game.say("help").contains("quit - slink away")
  expect game.say("Things.").contains("The water: river, sea,")
  expect game.say("mirror").contains("- voice: flowing as a river (+3) - feathers: unsung")
  expect game.say("honey?").contains("Honey is sweet, slow and smooth.")
  expect game.say("  ").starts_with("She waits")
  expect game.crow == before and not game.is_over
  expect game.say("quit").starts_with("You slink away.") and game.is_over
}

test "an insult and a contradiction each cost half of the cheese, and a repeat costs none" {
  var game = Game([], 0)
  expect game.say("your bearing is like ice").contains("exactly half of the cheese")
  expect not game.say("your bearing is like ice").contains("She eats")
  expect game.say("your bearing is like fire").contains("A contradiction")
  expect game.bites == 2
}
