// What the tests of several modules share: ways to start a game, word a line and read an answer.
import random
import sim
import ./compliments { Compliment }
import ./features { Feature }
import ./game { Game }
import ./insecurities { Insecurity }
import ./qualities { Quality }
import ./referee { Referee }
import ./things { Thing }

// The game that `--seed` starts.
pub fn new_game(seed: u64, has_rival: Bool = false) -> Game {
  Game(insecurities.draw(seed), seed, has_rival)
}

pub fn game_after(seed: u64, flattery: [(Feature, Thing)]) -> Game {
  var game = new_game(seed)
  for (feature, thing) in flattery { _ = game.respond(simile(feature, thing)) }
  game
}

// The insecurities of each of the 84 crows that the fox can meet.
pub fn every_crow() -> List<List<Insecurity>> {
  var crows = List<List<Insecurity>>()
  for at, first in Insecurity.all {
    for next, second in Insecurity.all[..at] {
      for third in Insecurity.all[..next] { crows.push([first, second, third]) }
    }
  }

  crows
}

expect every_crow().size == 84

// Returns the whole answer, with its wrapping undone.
pub fn say(edit game: Game, line: Str) -> Text {
  game.respond(line).map(row => "{row.trim()}").join(" ")
}

// Returns the whole answer, as it stands on the screen.
pub fn show(edit game: Game, line: Str) -> Text { game.respond(line).join("\n") }

// The answer to each line, as it stands on the screen. Like main, it stops when the game is over.
pub fn transcript(take game: Game, lines: [Str]) -> Text {
  var turns = List<Text>()
  for line in lines {
    if not game.is_over { turns.push(show(edit game, line)) }
  }

  turns.join("\n\n")
}

// Words a compliment as "your voice is as smooth as honey and silk".
pub fn worded(compliment: Compliment) -> Text {
  feature = compliment.feature
  link: Text = if compliment.meant is some(quality) { "as {quality.name} as" } else { "like" }
  images = ([compliment.thing] + compliment.further_things).map(thing => thing.phrase())
  "your {feature.name} {feature.verb} {link} {images.join(" and ")}"
}

// Words a plain compliment, as "your voice is like honey".
pub fn simile(feature: Feature, thing: Thing) -> Text { worded(Compliment { feature, thing }) }

// Any of the words that she knows for a thing or a feature.
pub fn any_word(name: Str, synonyms: [Str]) -> Text {
  synonyms.get(Sim.below(synonyms.size + 1)) else name
}

// Each is worth 3 to a crow with no insecurities, so that she sings at the last.
pub const eulogy: [Str] = [
  "your beak is like a sword",
  "your voice is like honey",
  "your eyes are like a star",
  "your feathers are like velvet",
  "your feet are like a swan",
  "your heart is like fire",
  "your wings are like a cloud",
  "your mind is like an owl",
]

// The fox may name a quality, which the thing needn't have, and may add further things.
pub fn embellished(feature: Feature, thing: Thing, edit rng: random.Rng) -> Compliment {
  meant = match rng.below(3) {
    0 => rng.choice(thing.qualities)
    1 => rng.choice(Quality.all)
    else => none
  }

  others = if rng.below(2) == 0 {
    copy Thing.all[..]
  } else {
    Thing.all.filter(other => other.realm == thing.realm)
  }

  Compliment { feature, thing, meant, further_things: rng.sample(others, rng.below(3)) }
}

// Pays the compliment, and has the referee judge her answer, the mirror and the cheese.
pub fn play(edit game: Game, compliment: Compliment, edit referee: Referee) {
  referee.judge(compliment, say(edit game, worded(compliment)))
  referee.judge_mirror(say(edit game, "mirror"))
  expect game.bites == referee.bites
}
