// The conversation: a line from the fox goes in, and paragraphs for the screen come out.
import ./cheese
import ./compliments { Compliment }
import ./crow { Crow, glory_to_sing }
import ./insecurities { Insecurity }
import ./prose { signed }
import ./retorts { Repertoire }
import ./scenes
import ./speech

pub type Game {
  crow: Crow,
  repertoire: Repertoire,
  bites: Int = 0,
  pub readonly is_over: Bool = false,
}

pub fn Game.new(take insecurities: List<Insecurity>, seed: u64) -> Game {
  Game { crow: Crow(insecurities), repertoire: Repertoire(seed) }
}

pub fn Game.opening(self) -> List<Text> { scenes.opening(@crow) }

const punctuation = ascii_set(" \t.!\"")

fn spoken(words: Str) -> Text { "Crow: {words}" }

fn Game.flatter(edit self, compliment: Compliment) -> List<Text> {
  glory_before = @crow.glory()
  verdict = @crow.hear(compliment)
  (words, summary) = match verdict {
    :repeated => (speech.on_repeat(compliment), "repeated")
    :misfit => (speech.on_misfit(compliment), "nothing carries over")
    :received(reception) => (
      speech.on_reception(compliment, reception, @crow.heard.size),
      "{reception.reading.feature.name}: {reception.reading.quality.name}",
    )
  }

  glory = @crow.glory()
  var paragraphs: List<Text> = [
    spoken(words),
    spoken(speech.on_fox(@repertoire.answer(verdict, compliment.thing))),
    "[{summary} | {signed(glory - glory_before)} | glory {glory} of {glory_to_sing}]",
  ]

  if cheese.provokes_bite(verdict) {
    @bites += 1
    paragraphs.push(scenes.bite(@bites))
  }

  if @crow.will_sing() {
    paragraphs += scenes.song(@crow, @bites)
    @is_over = true
  }

  paragraphs
}

fn Game.converse(edit self, line: Str) -> List<Text> {
  compliment = compliments.parse(line) catch muddle { return [spoken(speech.on_muddle(muddle))] }
  @flatter(compliment)
}

pub fn Game.respond(edit self, line: Str) -> List<Text> {
  match line.trim_chars(punctuation).lower_ascii() {
    "" => ["She waits, with her best side toward you."]
    "help" | "?" => scenes.help()
    "things" | "vocabulary" => scenes.vocabulary()
    "mirror" | "portrait" => scenes.mirror(@crow)
    "quit" | "exit" => {
      @is_over = true
      scenes.retreat()
    }
    else => @converse(line)
  }
}
