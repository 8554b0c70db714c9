import ./audiences { audience_for }
import ./crow { Crow }
import ./flatterers { Flatterer }

fn answer(edit crow: Crow, speaker: Flatterer, compliment: Compliment, turn: Size = 0) -> Text {
  :received(reception) = crow.hear(compliment, speaker) else return ""
  on_reception(compliment, reception, turn, audience_for(speaker, has_rival: true)).join(" ")
}

test "she never calls the magpie a fox, and otherwise answers him as she would the fox" {
  var transcript = ""
  for thing in Thing.all {
    for turn, feature in Feature.all {
      var his = Crow([]), mine = Crow([])
      to_magpie = answer(edit his, :magpie, Compliment { feature, thing }, turn)
      to_fox = answer(edit mine, :fox, Compliment { feature, thing }, turn)

      // The fox in her vocabulary is a fox to both, and "you" only to the fox.
      expect to_magpie == to_fox
        .replace("fox", "magpie")
        .replace("A magpie", "A fox")
        .replace("round to you", "round to him")
      transcript += to_magpie
    }
  }

  for address in ["Et tu, magpie?", "my works, magpie.", "On, magpie, not of."] {
    expect transcript.contains(address)
  }
}

test "she says whose compliment is contradicted" {
  (owner, speaker, who) = each(
    (Flatterer.fox, Flatterer.fox, "you"),
    (Flatterer.fox, Flatterer.magpie, "the fox"),
    (Flatterer.magpie, Flatterer.fox, "the magpie"),
    (Flatterer.magpie, Flatterer.magpie, "you"),
  )
  var crow = Crow([])
  _ = answer(edit crow, owner, Compliment { feature: :eyes, thing: :star })
  expect answer(edit crow, speaker, Compliment { feature: :eyes, thing: :night }).ends_with(
    "But {who} likened my eyes to a star, and that meant bright. A contradiction, {speaker.name}! "
      + "I shall believe neither."
  )
}

expect raptures(audience_for(:fox, has_rival: false))
  .has("Say it louder, there's a magpie in that elm.")

expect raptures(audience_for(each(Flatterer.all), has_rival: true))
  .has("Say it louder, there's a jackdaw in that elm.")

// A plain "you" in an aside may have been meant for a fox. Those of these things suit any
// flatterer, except the wolf's, which the owner chose to keep for the magpie too.
const things_with_a_you: [Thing] = [
  :brook,
  :moon,
  :breeze,
  :summer,
  :ruby,
  :mud,
  :swan,
  :goose,
  :wolf,
  :wine,
  :butter,
  :cheese,
  :oil,
  :poem,
]

test "she says you to the magpie only in the asides that have been checked for him" {
  spoken_to = Thing.all.filter(
    thing => musing(thing, :magpie)
      .lower_ascii()
      .split_in(ascii_set(" ,.?!'"))
      .any(word => word is "you" | "your" | "yours" | "yourself")
  )
  expect spoken_to == things_with_a_you
}
