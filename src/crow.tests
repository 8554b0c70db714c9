import ./compliments

fn Crow.tell(edit self, line: Str, speaker: Flatterer = :fox) -> Verdict {
  @hear(compliments.parse(line), speaker)
}

fn Crow.receive(edit self, line: Str, speaker: Flatterer = :fox) -> Reception {
  :received(reception) = @tell(line, speaker) else panic("she should have read it")
  reception
}

test "flattery adds glory, and an insult takes it away" {
  var crow = Crow([])
  expect crow.receive("your voice is like a river").effect == :painted(3)
  expect crow.receive("your eyes are like ice").effect == :painted(-2)
  expect crow.tell("your beak is like a brook") == :misfit
  expect crow.glory() == 1
}

test "a comparison earns nothing the second time, however it's worded" {
  var crow = Crow([])
  _ = crow.tell("your eyes are like the sea")
  _ = crow.tell("your voice is like honey")
  expect crow.tell("Thy gaze is an OCEAN!") == :repeated
  expect crow.glory() == 6
}

test "a feature has each quality only once" {
  var crow = Crow([])
  _ = crow.tell("your voice is like honey")
  expect crow.receive("your voice is like sugar").effect == :already_known
  expect crow.glory() == 3
}

test "opposite qualities for one feature cancel each other" {
  var crow = Crow([])
  bright = Stroke {
    reading: crow.receive("your eyes are like stars").reading,
    glory: 3,
    owner: :fox,
  }

  expect crow.receive("your eyes are like the night").effect == :contradicted(bright)
  expect crow.portrait.is_empty()

  // What was canceled is still a repeat, but a fresh comparison can say it again.
  expect crow.tell("your eyes are like stars") == :repeated
  expect crow.receive("your eyes are like the sun").effect == :painted(3)
}

test "opposite qualities for different features are no contradiction" {
  var crow = Crow([])
  _ = crow.tell("your eyes are like stars")
  expect crow.receive("your feathers are like the night").effect == :painted(3)
}

test "the last thing that she heard echoes in the next" {
  var crow = Crow([])
  _ = crow.tell("your feathers are like snow")
  expect crow.receive("your voice is like a river").reading.quality == :cold
}

test "an insult stings for one compliment, and three good ones make her bask" {
  var crow = Crow([])
  _ = crow.tell("your feet are like a toad")
  expect crow.mood() == :stung
  _ = crow.tell("your eyes are like the sun")
  _ = crow.tell("your wings are like a swan")
  expect crow.mood() == :composed
  _ = crow.tell("your feathers are like ink")
  expect crow.mood() == :basking
}

test "she hears the worst about a sore feature until she's reassured" {
  var crow = Crow([:hoarse])
  first = crow.receive("your voice is like a river")
  expect first.reading.quality == :cold and first.nerve == :confided(:hoarse)
  expect crow.receive("your voice is like a wave").nerve == :lingering(:hoarse)

  cure = crow.receive("your voice is like a lake")
  expect cure.nerve == :reassured(:hoarse) and cure.effect == :painted(4)

  after = crow.receive("your voice is like a brook")
  expect after.reading.quality == :clear and after.nerve is none
}

test "a cure that contradicts an earlier compliment doesn't reassure her" {
  var crow = Crow([:hoarse])
  rough = Stroke {
    reading: crow.receive("your voice is like gravel").reading,
    glory: -3,
    owner: :fox,
  }

  smooth = crow.receive("your voice is like marble")
  expect smooth.effect == :contradicted(rough) and smooth.nerve == :lingering(:hoarse)
  expect crow.receive("your voice is like a pearl").nerve == :reassured(:hoarse)
}

test "changing a feature's realm mixes the metaphor, and halves the flattery" {
  var crow = Crow([])
  _ = crow.tell("your voice is like a river")
  expect crow.receive("your eyes are like stars").flaw is none
  expect crow.receive("your voice is like a brook").flaw is none

  mixed = crow.receive("your voice is like honey")
  expect mixed.flaw == :mixed_metaphor(:brook) and mixed.effect == :painted(1)

  // By now she is basking, and takes the mildest insult, which still costs its full worth.
  insult = crow.receive("your voice is like gravel")
  expect insult.reading.quality == :hard and insult.effect == :painted(-1)
}

test "a metaphor can be mixed within one compliment" {
  var crow = Crow([])
  expect crow.receive("your voice is a river of fire").flaw == :mixed_metaphor(:fire)
  expect crow.receive("your eyes are stars in the night").flaw is none
}

test "an image that another feature has had is worth half" {
  var crow = Crow([])
  _ = crow.tell("your eyes are like stars")
  again = crow.receive("your mind is like a star")
  expect again.flaw == :secondhand(:eyes) and again.effect == :painted(1)
}

test "a grudge doesn't feed on itself" {
  var crow = Crow([])
  _ = crow.tell("your voice is like ice")
  expect crow.receive("your eyes are like stars").reading.tilt == :grudge
  expect crow.receive("your eyes are like the night").reading.quality == :dark
}

test "an insult that only her grudge found doesn't sting, even if it's the obvious reading" {
  expect Crow([]).receive("your voice is as clear as ice").reading.quality == :clear

  var crow = Crow([])
  _ = crow.tell("your beak is like a hammer")
  expect crow.receive("your voice is as clear as ice").reading.quality == :cold
  expect crow.receive("your mind is like a star").reading.quality == :bright
}

test "an insult that she'd have found without her grudge does sting" {
  var crow = Crow([])
  _ = crow.tell("your beak is like a hammer")
  expect crow.receive("your voice is as cold as a river").reading.quality == :cold
  expect crow.receive("your mind is like a star").reading.quality == :tiny
}

fn Crow.shares(self) -> (Int, Int) { (@share(:fox), @share(:magpie)) }

test "a belief, with its bonus, stays with whoever put it there" {
  var crow = Crow([:hoarse])
  _ = crow.tell("your eyes are like stars")
  expect crow.receive("your voice is like silk", :magpie).effect == :painted(4)
  expect crow.shares() == (3, 4)

  expect crow.tell("your voice is like silk") == :repeated
  expect crow.receive("your voice is like satin").effect == :already_known
  expect crow.shares() == (3, 4)
}

test "a contradiction takes a belief back from its owner, whoever spoke" {
  (owner, speaker) = (each(Flatterer.all), each(Flatterer.all))
  (belief, glory, denial) =
    each(("the sun", 2, "like the night"), ("gravel", -3, "as smooth as chocolate"))
  var crow = Crow([])
  _ = crow.tell("your feet are like a swan", :fox)
  _ = crow.tell("your wings are like the wind", :magpie)
  _ = crow.tell("your voice is like {belief}", owner)
  expect crow.share(owner) == 3 + glory

  effect = crow.receive("your voice is {denial}", speaker).effect
  expect effect is :contradicted(struck) and struck.owner == owner
  expect crow.shares() == (3, 3)
}
