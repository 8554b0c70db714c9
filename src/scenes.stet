// The narrator's part: the set pieces that open and close the fable.
import ./cheese
import ./crow { Crow, Stroke, glory_to_sing }
import ./features { Feature }
import ./prose { capitalized, listed, signed }
import ./readings { Reading }
import ./things { Realm, Thing }

pub fn opening(crow: Crow, has_rival: Bool) -> List<Text> {
  tells = listed(crow.insecurities.map(insecurity => "{insecurity.tell}"))
  var paragraphs: List<Text> = [
    "COMPLIMENTS FOR A CROW",
    "",
    "You are a fox. On a branch above you sits a crow, with a cheese in her beak and a whole "
      + "library in her head. She can talk around the cheese, but she could never sing around it. "
      + "You notice that she {tells}.",
    "",
    "Flatter her with comparisons, such as \"your voice is like a river\". She will decide what "
      + "you meant. When her self-portrait has {glory_to_sing} glory, she will sing. "
      + "You can also type: things, mirror, help, quit.",
  ]
  if has_rival {
    paragraphs += [
      "",
      "A magpie lands beside her. If he gives her more glory than you do, the cheese is his.",
    ]
  }

  paragraphs
}

const rules_of_rivalry: List<Text> = [
  "The magpie takes a turn after each line of yours that gets a score line, unless she has sung. "
    + "She reads his compliment as she would yours, but only your insults and contradictions cost "
    + "cheese.",
  "",
  "He knows only the obvious. He chooses another thing from the realm of the one that you just "
    + "offered, and never one that she has taken a reading of. He judges a thing by its first "
    + "quality that can be said of a feature. Among the features that he can flatter that way, he "
    + "takes the one with the fewest readings, and the thing that seems best for it. Ties go by "
    + "the order of \"mirror\" and of \"things\".",
  "",
  "Each belief counts toward the share of whoever put it in her portrait, until it's contradicted. "
    + "When she sings, he wins the cheese if his share is larger. Otherwise you do, even in a tie.",
  "",
]

pub fn help(has_rival: Bool) -> List<Text> {
  features = listed(Feature.all.map(feature => "{feature.name}"), "or")
  var paragraphs: List<Text> = [
    "Compare her {features} to something, as in \"your eyes are like stars\" or "
      + "\"your voice is as smooth as honey\".",
    "",
    "Mind her sore spots, and what you said last. Don't repeat or contradict yourself, and keep "
      + "each feature's images to one realm, such as the water or the heavens.",
    "",
  ]
  if has_rival { paragraphs += rules_of_rivalry }
  paragraphs += [
    "things - list her vocabulary, realm by realm",
    "river - name any thing by itself, to ask what she knows of it",
    "mirror - see her self-portrait",
  ]
  if not has_rival {
    paragraphs.push("sorry - take back your last compliment, once a game")
  }

  paragraphs + ["quit - slink away"]
}

pub fn vocabulary() -> List<Text> {
  Realm.all.map(realm => {
    names = Thing.all.filter(thing => thing.realm == realm).map(thing => "{thing.name}")
    "{capitalized(realm.phrase)}: {names.join(", ")}."
  })
}

// "sweet as a siren (+3, magpie)"
fn reflection(stroke: Stroke) -> Text {
  mark = if stroke.owner is :magpie { ", magpie" } else { "" }
  "{simile(stroke.reading)} ({signed(stroke.glory)}{mark})"
}

pub fn mirror(crow: Crow) -> List<Text> {
  var paragraphs: List<Text> = ["Her self-portrait, with {crow.glory()} glory of {glory_to_sing}:"]
  for feature in Feature.all {
    strokes = crow.portrait.filter(stroke => stroke.reading.feature == feature)
    beliefs = strokes.map(reflection)
    paragraphs.push(
      "- {feature.name}: {if beliefs.is_empty() { "unsung" } else { beliefs.join(", ") }}"
    )
  }

  paragraphs
}

pub fn bite(bites: Int) -> Text {
  if bites == 1 {
    "She consoles herself with exactly half of the cheese. She has read Zeno."
  } else {
    "She eats half of what's left, and leaves {cheese.remnant(bites)}."
  }
}

pub fn retreat() -> List<Text> { ["You slink away. The cheese was probably sour."] }

fn simile(reading: Reading) -> Text { "{reading.quality.name} as {reading.thing.phrase()}" }

// A line for each feature that has something to boast of.
fn verses(crow: Crow) -> List<Text> {
  Feature.all.filter_map(feature => {
    boasts = crow.portrait
      .map(stroke => stroke.reading)
      .filter(reading => reading.feature == feature and reading.worth() > 0)
      .map(simile)
    if boasts.is_empty() { none } else { some("~ O my {feature.name}, {listed(boasts)}!") }
  })
}

fn ending(crow: Crow, bites: Int) -> List<Text> {
  fall = "Down falls {cheese.remnant(bites)}"
  match cheese.winner(crow) {
    :fox => ["{fall}, and you are under it.", "", "Moral: {cheese.moral(bites)}"]
    :magpie => [
      "{fall}, and the magpie has it before it lands.",
      "",
      "Moral: There is always a smoother tongue.",
    ]
  }
}

// Whether the fable ends with the magpie getting the cheese if his share is larger, or else the
// fox.
pub spec fn ends_fairly(paragraphs: [Text], crow: Crow) -> Bool {
  [.., fall, _, moral] = paragraphs else return false
  if crow.share(:magpie) > crow.share(:fox) {
    fall.ends_with(", and the magpie has it before it lands.")
      and moral == "Moral: There is always a smoother tongue."
  } else {
    fall.ends_with(", and you are under it.")
  }
}

pub fn song(crow: Crow, bites: Int) -> List<Text> {
  // She sings only when her self-portrait is glorious enough.
  proved require crow.is_glorious()
  claim ends_fairly(result, crow)

  var paragraphs: List<Text> = [
    "",
    "She contemplates her self-portrait, and sees that it would be selfish to keep such a creature "
      + "from the world. She throws back her head, and sings:",
    "",
  ]
  paragraphs += verses(crow)
  paragraphs += ["~ CAW!", ""]
  paragraphs + ending(crow, bites)
}
