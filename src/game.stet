// The conversation: a line from the fox goes in, and lines for the screen come out.
import ./cheese
import ./compliments { Compliment }
import ./crow { Crow, Verdict, glory_to_sing }
import ./insecurities { Insecurity }
import ./layout { narrated, spoken }
import ./prose { signed }
import ./retorts { Repertoire }
import ./scenes
import ./speech

const punctuation = ascii_set(" \t.!\"")

pub type Game {
  crow: Crow,
  repertoire: Repertoire,
  bites: Int = 0,
  pub readonly is_over: Bool = false,
}

pub fn Game.new(take insecurities: List<Insecurity>, seed: u64) -> Game {
  Game { crow: Crow(insecurities), repertoire: Repertoire(seed) }
}

pub fn Game.opening(self) -> List<Text> { narrated(scenes.opening(@crow)) }

fn score_line(verdict: Verdict, glory_before: Int, glory: Int) -> Text {
  summary: Text = match verdict {
    :repeated => "repeated"
    :misfit => "nothing carries over"
    :received(reception) => "{reception.reading.feature.name}: {reception.reading.quality.name}"
  }

  "[{summary} | {signed(glory - glory_before)} | glory {glory} of {glory_to_sing}]"
}

fn Game.flatter(edit self, compliment: Compliment) -> List<Text> {
  glory_before = @crow.glory()
  verdict = @crow.hear(compliment)
  var answer: List<Text> = match verdict {
    :repeated => [speech.on_repeat(compliment)]
    :misfit => [speech.on_misfit(compliment)]
    :received(reception) => speech.on_reception(compliment, reception, @crow.heard.size)
  }

  answer.push(speech.on_fox(@repertoire.answer(verdict, compliment.thing)))

  var lines = spoken(answer)
  lines.push(score_line(verdict, glory_before, @crow.glory()))
  if cheese.provokes_bite(verdict) {
    @bites += 1
    lines += narrated([scenes.bite(@bites)])
  }

  if @crow.will_sing() {
    lines += narrated(scenes.song(@crow, @bites))
    @is_over = true
  }

  lines
}

fn Game.converse(edit self, line: Str) -> List<Text> {
  compliment = compliments.parse(line) catch muddle { return spoken([speech.on_muddle(muddle)]) }
  @flatter(compliment)
}

pub fn Game.respond(edit self, line: Str) -> List<Text> {
  match line.trim_chars(punctuation).lower_ascii() {
    "" => narrated(["She waits, with her best side toward you."])
    "help" | "?" => narrated(scenes.help())
    "things" | "vocabulary" => narrated(scenes.vocabulary())
    "mirror" | "portrait" => narrated(scenes.mirror(@crow))
    "quit" | "exit" => {
      @is_over = true
      narrated(scenes.retreat())
    }
    else => @converse(line)
  }
}
