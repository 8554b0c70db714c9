// A comparison that's denied changes nothing.
import sim
import ../game { Game }
import ../helpers { game_after, say }

test "a denial isn't taken for the insult that it denies" {
  line = each(
    "your voice is neither like ice nor like gravel",
    "your voice cannot be like gravel",
    "your voice doesnt sound like gravel",
    "your voice isnʼt like gravel",
  )
  var game = Game([], 0)
  expect say(edit game, line).contains("what a lady is not like")
  expect game.crow.glory() == 0 and game.bites == 0
}

test "however a comparison is denied, she refuses it and nothing changes" (
  seed: u64,
  earlier: List<(Feature, Thing)>,
  feature: Feature,
  thing: Thing,
) {
  start = game_after(seed, earlier.first_items(5))
  link = sim.one_of(["like", "as bad as", "worse than", ""])

  // In "is not cheese", she passes over the cheese, and so hears no comparison to deny.
  refusal = if thing is :cheese and link == "" { "like what?" } else { "what a lady is not like" }
  var game = copy start
  for denial in denials() {
    answer = say(edit game, "your {feature.name} {denial} {link} {thing.phrase()}")
    expect answer.contains(refusal)
    expect game.crow == start.crow and game.bites == start.bites
  }
}
