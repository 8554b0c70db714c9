// The conversation: a line from the fox goes in, and paragraphs for the screen come out.
import ./compliments
import ./readings
import ./speech

fn spoken(words: Str) -> Text { "Crow: {words}" }

pub fn opening() -> List<Text> {
  [
    "COMPLIMENTS FOR A CROW",
    "",
    "You are a fox. On a branch above you sits a crow, with a cheese in her beak and a whole library in her head. "
      + "She can talk around the cheese, but she could never sing around it.",
    "",
    "Flatter her with a comparison, such as: your voice is like a river",
  ]
}

pub fn respond(line: Str) -> List<Text> {
  compliment = compliments.parse(line) catch muddle { return [spoken(speech.on_muddle(muddle))] }
  reading = readings.interpret(compliment) else return [spoken(speech.on_misfit(compliment))]
  [spoken(speech.on_reading(reading))]
}
