// The narrator's part: the set pieces that open and close the fable.
import ./crow { Crow, glory_to_sing }
import ./features { Feature }
import ./prose { listed }

pub fn opening(crow: Crow) -> List<Text> {
  tells = listed(crow.insecurities.map(insecurity => "{insecurity.tell}"))
  [
    "COMPLIMENTS FOR A CROW",
    "",
    "You are a fox. On a branch above you sits a crow, with a cheese in her beak and a whole "
      + "library in her head. She can talk around the cheese, but she could never sing around it. "
      + "You notice that she {tells}.",
    "",
    "Flatter her with comparisons, such as \"your voice is like a river\". She will decide what "
      + "you meant. When her self-portrait has {glory_to_sing} glory, she will sing.",
  ]
}

// A line for each feature that has something to boast of.
fn verses(crow: Crow) -> List<Text> {
  Feature.all.filter_map(feature => {
    boasts = crow.portrait
      .map(stroke => stroke.reading)
      .filter(reading => reading.feature == feature and reading.worth() > 0)
      .map(reading => "{reading.quality.name} as {reading.thing.phrase()}")
    if boasts.is_empty() { none } else { some("~ O my {feature.name}, {listed(boasts)}!") }
  })
}

pub fn song(crow: Crow) -> List<Text> {
  // She sings only when her self-portrait is glorious enough.
  proved require crow.portrait.sum(stroke => Int(stroke.glory)) >= 24

  var paragraphs: List<Text> = [
    "",
    "She contemplates her self-portrait, and sees that it would be selfish to keep such a creature "
      + "from the world. She throws back her head, and sings:",
    "",
  ]
  paragraphs += verses(crow)
  paragraphs + ["~ CAW!", "", "The cheese falls."]
}
