// Whole games, in which the referee checks each reading and each score against the rules.
import random
import ./compliments { Compliment }
import ./crow { Crow }
import ./features { Feature }
import ./game { Game }
import ./helpers { embellished, every_crow, play }
import ./insecurities { Insecurity }
import ./referee { Referee }
import ./things { Thing }

test "what she prints keeps the rules" (seed: u64, flattery: List<(Feature, Thing)>) {
  has_rival = each(false, true)
  fears = insecurities.draw(seed)
  var game = Game(fears, seed, has_rival), referee = Referee(fears, has_rival)
  var rng = random.new(seed)
  for (feature, thing) in flattery + flattery {
    if game.is_over { break }
    play(edit game, embellished(feature, thing, edit rng), edit referee)
  }
}

// Here she's often contradicted, so her cure is given, struck out and given again.
test "a fox who harps on her sore spot keeps the rules" {
  insecurity = each(Insecurity.all)
  var rng = random.new(each(0, 1)), things = Thing.all.map(thing => thing)
  rng.shuffle(edit things)

  has_rival = each(false, true)
  var game = Game([insecurity], 0, has_rival), referee = Referee([insecurity], has_rival)
  for thing in things {
    if game.is_over { break }
    play(edit game, embellished(insecurity.feature, thing, edit rng), edit referee)
  }
}

// Whether the second line stung shows in the third, since a star can be bright or tiny.
test "whatever follows an insult, she holds a grudge for just as long as she should" {
  feature = each(Feature.all)
  var insulted = Game([], 0), witness = Referee([])
  play(edit insulted, Compliment { feature: :feet, thing: :gravel }, edit witness)
  for thing in Thing.all {
    for meant in thing.qualities {
      var game = copy insulted, referee = copy witness
      play(edit game, Compliment { feature, thing, meant }, edit referee)
      play(edit game, Compliment { feature: :mind, thing: :star }, edit referee)
    }
  }
}

fn best_thing(crow: Crow, feature: Feature) -> Thing {
  Thing.all.max_by(thing => {
    var imagined = copy crow
    _ = imagined.hear(Compliment { feature, thing })
    imagined.glory()
  }) else panic("she knows some things")
}

test "a long, careless game keeps the rules, and can still be won" {
  has_rival = each(false, true)
  var contradictions = 0
  for seed in 0..10 {
    var rng = random.new(seed)
    fears = insecurities.draw(rng.next())
    var game = Game(fears, rng.next(), has_rival), referee = Referee(fears, has_rival)
    for _ in 0..200 {
      feature = Feature.all[rng.below(Feature.all.size)]
      thing = Thing.all[rng.below(Thing.all.size)]
      play(edit game, embellished(feature, thing, edit rng), edit referee)
      if game.is_over { break }
    }

    for turn in 0..200 {
      if game.is_over { break }
      feature = Feature.all[turn % Feature.all.size]
      thing = best_thing(game.crow, feature)
      play(edit game, Compliment { feature, thing }, edit referee)
    }

    expect game.is_over
    contradictions += referee.contradictions
  }

  expect contradictions > 0
}

test "every crow sings for one well chosen compliment on each feature" {
  for fears in every_crow() {
    var game = Game(fears, 0), referee = Referee(fears)
    for feature in Feature.all {
      if game.is_over { break }
      thing = best_thing(game.crow, feature)
      play(edit game, Compliment { feature, thing }, edit referee)
    }

    expect game.is_over and game.bites == 0
  }
}
