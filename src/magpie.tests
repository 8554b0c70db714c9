import ./compliments
import ./crow { Crow }

// What he says once she has heard these lines, the last of which has the thing that's offered.
fn answer_to(lines: [Str]) -> Text? {
  var crow = Crow([])
  said = lines.map(line => compliments.parse(line))
  for compliment in said { _ = crow.hear(compliment) }
  choose(crow.heard, try said.last()?.thing).map(words_for)
}

test "he takes the first feature that's least praised, and the first thing that's best for it" {
  expect answer_to(["your bearing is like a queen"]) == "Your voice is like a siren."
  expect answer_to(["your voice is like a siren"]) == "Your feathers are like ink."

  // A river and a brook are both worth 3 to her voice.
  expect answer_to(["your eyes are like the sea"]) == "Your voice is like a river."
}

test "he passes over the thing that's offered, even if she took no reading of it" {
  expect answer_to(["your beak is like a siren"]) == "Your voice is like a poem."
}

test "a thing is only used up by a reading" {
  sea = "your eyes are like the sea"
  expect answer_to(["your wings are like a river", sea]) == "Your voice is like a brook."
  expect answer_to(["your eyes are like the sea and a river"]) == "Your voice is like a river."
  expect answer_to(["your wings are like a river", "your beak is like a brook", sea])
    == "Your voice is like a brook."
}

test "a reading counts against a feature even when it's struck out" {
  expect answer_to(["your voice is like the sun", "your voice is like the night"])
    == "Your feathers are like the dusk."
}

test "he passes over a feature that nothing flatters, and at last is lost for words" {
  var lines: List<Str> = [
    "your wings are like a sword",
    "your wings are like a dagger",
    "your wings are like an arrow",
    "your wings are like a shield",
    "your wings are like steel",
  ]

  // A hammer is first of all blunt, which can't be said of her wings or her heart.
  expect answer_to(lines) == "Your heart is like a hammer."
  lines.push("your heart is like a hammer")
  expect answer_to(lines) is none
}

test "his words would mean the same in the fox's mouth" {
  for feature in Feature.all {
    for thing in Thing.all {
      expect compliments.parse(words_for(Compliment { feature, thing }))
        == Compliment { feature, thing }
    }
  }
}
