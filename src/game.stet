// The conversation: a line from the fox goes in, and lines for the screen come out.
import ./audiences { audience_for }
import ./cheese
import ./compliments { Compliment }
import ./crow { Crow, Verdict, glory_to_sing, is_reading_of, is_scored }
import ./flatterers { Flatterer }
import ./insecurities { Insecurity }
import ./layout { narrated, spoken }
import ./magpie
import ./prose { signed }
import ./readings { Reading }
import ./retorts { Repertoire }
import ./scenes
import ./speech
import ./things { Thing }

const punctuation = ascii_set(" \t.!\"")

type Command = wait | help | things | mirror | sorry | quit

fn command_in(line: Str) -> Command? {
  match line.trim_chars(punctuation).lower_ascii() {
    "" => :wait
    "help" | "?" => :help
    "things" | "vocabulary" => :things
    "mirror" | "portrait" => :mirror
    "sorry" => :sorry
    "quit" | "exit" => :quit
    else => none
  }
}

pub type Game {
  pub readonly crow: Crow,
  earlier_crow: Crow,  // As she was just before her last reading. An apology takes her back there.
  repertoire: Repertoire,
  has_rival: Bool,
  pub readonly bites: Int = 0,
  pub readonly is_over: Bool = false,
}
  // The game never goes on once her portrait is glorious enough.
  claim @is_over or not @crow.is_glorious()
  // Without a rival, all that she believes is the fox's.
  claim @has_rival or every stroke in @crow.portrait { stroke.owner is :fox }
  claim @has_rival or every stroke in @earlier_crow.portrait { stroke.owner is :fox }
  // With a rival, nothing is ever withdrawn.
  claim if @has_rival { @crow.withdrawn is none }
  // An apology never leaves her glorious enough to sing, even if it takes back an insult.
  claim @is_over or not @earlier_crow.is_glorious()
  // It takes back her last reading, and no other.
  claim if @crow.withdrawn is none and @crow.heard.last() is some(reading) {
    @crow.heard == @earlier_crow.heard + [reading]
  }

pub fn Game.new(take insecurities: List<Insecurity>, seed: u64, has_rival: Bool = false) -> Game {
  claim result.crow.heard.is_empty() and result.bites == 0 and not result.is_over
  claim result.has_rival == has_rival and result.crow.withdrawn is none

  crow = Crow(insecurities)
  Game { crow, earlier_crow: crow, repertoire: Repertoire(seed), has_rival }
}

pub fn Game.opening(self) -> List<Text> { narrated(scenes.opening(@crow, @has_rival)) }

fn summary_of(verdict: Verdict) -> Text {
  match verdict {
    :repeated => "repeated"
    :misfit => "nothing carries over"
    :received(reception) => "{reception.reading.feature.name}: {reception.reading.quality.name}"
  }
}

fn score_line(summary: Str, glory_before: Int, crow: Crow, has_rival: Bool) -> Text {
  glory = crow.glory()
  shares = if has_rival { " | fox {crow.share(:fox)}, magpie {crow.share(:magpie)}" } else { "" }
  "[{summary} | {signed(glory - glory_before)} | glory {glory} of {glory_to_sing}{shares}]"
}

// Makes every change that a compliment brings, except for using up a retort.
fn Game.settle(edit self, compliment: Compliment, speaker: Flatterer) -> Verdict {
  proved require @has_rival or speaker is :fox

  before = @crow
  verdict = @crow.hear(compliment, speaker)
  if verdict is :received(_) { @earlier_crow = before }
  if cheese.provokes_bite(verdict) { @bites += 1 }
  if @crow.will_sing() { @is_over = true }
  verdict
}

// What she says to a compliment, with a paragraph for each thought. Only the fox gets a retort.
fn Game.reply(
  edit self,
  compliment: Compliment,
  speaker: Flatterer,
  verdict: Verdict,
) -> List<Text> {
  audience = audience_for(speaker, @has_rival)
  var paragraphs: List<Text> = match verdict {
    :repeated => [speech.on_repeat(compliment)]
    :misfit => [speech.on_misfit(compliment)]
    :received(reception) => speech.on_reception(compliment, reception, @crow.heard.size, audience)
  }

  if speaker is :fox {
    paragraphs.push(speech.on_fox(@repertoire.answer(verdict, compliment.thing)))
  }

  paragraphs
}

// What the narrator adds after the score line: her bite of the cheese, and her song.
fn Game.aftermath(self, verdict: Verdict) -> List<Text> {
  var lines = List<Text>()
  if cheese.provokes_bite(verdict) { lines += narrated([scenes.bite(@bites)]) }
  if @crow.will_sing() { lines += narrated(scenes.song(@crow, @bites)) }
  lines
}

fn Game.flatter(edit self, compliment: Compliment, speaker: Flatterer) -> List<Text> {
  proved require @has_rival or speaker is :fox
  claim if speaker is :fox { is_foxs_turn(old self, self, compliment) }
  claim if speaker is :magpie and (old self).owes_reading(compliment) {
    is_played(old self, self, :magpie, compliment) and identical(@repertoire, old @repertoire)
  }

  claim if @crow.heard.size > (old @crow).heard.size and @crow.heard.last() is some(reading) {
    begins_with_speech(result, reading) and has_speech(result, reading)
  }

  claim if @crow.is_glorious() { ends_fable(result, @crow) }

  glory_before = @crow.glory()
  verdict = @settle(compliment, speaker)
  var lines = spoken(@reply(compliment, speaker, verdict))
  lines.push(score_line(summary_of(verdict), glory_before, @crow, @has_rival))
  lines + @aftermath(verdict)
}

fn Game.let_magpie_speak(edit self, offered: Thing) -> List<Text> {
  proved require @has_rival and not @is_over
  claim is_magpies_turn(old self, self, magpie.choose((old @crow).heard, offered))
  claim if @crow.heard.size > (old @crow).heard.size and @crow.heard.last() is some(reading) {
    has_speech(result, reading)
  }

  claim if @crow.is_glorious() { ends_fable(result, @crow) }

  compliment = magpie.choose(@crow.heard, offered) else return ["", "The magpie is lost for words."]
  lines: List<Text> = ["", "Magpie: {magpie.words_for(compliment)}"]
  lines + @flatter(compliment, :magpie)
}

fn Game.converse(edit self, line: Str) -> List<Text> {
  claim every at, reading in @crow.heard {
    if at >= (old @crow).heard.size { has_speech(result, reading) }
  }

  compliment = compliments.parse(line) catch muddle {
    return spoken([speech.on_muddle(muddle, audience_for(:fox, @has_rival))])
  }

  var lines = @flatter(compliment, :fox)
  spec between = self
  if @has_rival and not @is_over { lines += @let_magpie_speak(compliment.thing) }
  prove is_foxs_turn(old self, between, compliment)
    and is_magpies_turn(between, self, magpie.choose(between.crow.heard, compliment.thing))
  lines
}

fn Game.apologize(edit self) -> List<Text> {
  // The mirror shows just what it did before the withdrawn compliment.
  claim if (old self).owes_pardon() { scenes.mirror(@crow) == scenes.mirror(old @earlier_crow) }

  if @has_rival { return spoken([speech.on_public_apology]) }
  if @crow.withdrawn is not none { return spoken([speech.on_second_apology]) }
  reading = @crow.heard.last() else return spoken([speech.on_needless_apology])

  glory_before = @crow.glory()
  @crow = @earlier_crow.with_withdrawn(reading)  // Going back is what makes her forget.
  spoken([speech.on_apology(reading)]) + [score_line("withdrawn", glory_before, @crow, @has_rival)]
}

// Whether the comparison is new, and has a quality that can be said of the feature.
spec fn Game.owes_reading(self, compliment: Compliment) -> Bool {
  not @crow.has_read(compliment)
    and compliment.thing.qualities.any(quality => quality.worth(compliment.feature) != 0)
}

// Whether she took one reading of the compliment, and all that should follow from it did.
spec fn is_played(before: Game, after: Game, speaker: Flatterer, compliment: Compliment) -> Bool {
  reading = after.crow.heard.last() else return false
  is_upset = reading.quality.worth(compliment.feature) < 0 or before.crow.believes_opposite(reading)
  after.crow.heard == before.crow.heard + [reading]
    and is_reading_of(reading, compliment)
    and is_scored(before.crow, after.crow, speaker, compliment, reading)
    and after.bites == before.bites + (if is_upset and speaker is :fox { 1 } else { 0 })
    and after.is_over == (before.is_over or after.crow.is_glorious())
    and after.has_rival == before.has_rival
    and after.crow.withdrawn == before.crow.withdrawn
    and identical(after.earlier_crow, before.crow)
}

// A repeat, or a comparison in which nothing carries over, only uses up one of her retorts. Any
// other is read and scored, and only an insult or a contradiction costs cheese.
spec fn is_foxs_turn(before: Game, after: Game, compliment: Compliment) -> Bool {
  if before.owes_reading(compliment) { return is_played(before, after, :fox, compliment) }
  identical(after, Game { ..before, repertoire: after.repertoire })
}

// If the magpie is there, has a choice and she hasn't sung, his compliment is read and scored. It
// costs no cheese and no retort. Otherwise nothing changes.
spec fn is_magpies_turn(before: Game, after: Game, choice: Compliment?) -> Bool {
  if before.has_rival and not before.is_over and choice is some(compliment) {
    return before.owes_reading(compliment)
      and is_played(before, after, :magpie, compliment)
      and identical(after.repertoire, before.repertoire)
  }

  identical(after, before)
}

spec fn Game.owes_pardon(self) -> Bool {
  not @has_rival and @crow.withdrawn is none and not @crow.heard.is_empty()
}

// Whether she went back to just before her last reading, and the apology was used up. The cheese
// and her retorts stay as they were.
spec fn is_pardoned(before: Game, after: Game) -> Bool {
  reading = after.crow.withdrawn else return false
  after.crow.heard + [reading] == before.crow.heard
    and after.crow.portrait == before.earlier_crow.portrait
    and after.crow.glory() == before.earlier_crow.glory()
    and after.crow.insecurities == before.earlier_crow.insecurities
    and identical(after, Game { ..before, crow: after.crow })
}

// Whether the answer begins with a speech of hers that says which quality she took.
spec fn begins_with_speech(answer: [Text], reading: Reading) -> Bool {
  any spoken(paragraphs) returned lines {
    lines.is_prefix_of(answer) and any paragraph in paragraphs { speech.states(paragraph, reading) }
  }
}

// Whether it has every line of such a speech.
spec fn has_speech(answer: [Text], reading: Reading) -> Bool {
  any spoken(paragraphs) returned lines {
    lines.all(line => answer.has(line))
      and any paragraph in paragraphs { speech.states(paragraph, reading) }
  }
}

// Whether it ends with the cheese going to whoever has won it.
spec fn ends_fable(answer: [Text], crow: Crow) -> Bool {
  any narrated(paragraphs) returned lines {
    lines.size <= answer.size
      and answer[answer.size - lines.size..] == lines
      and scenes.ends_fairly(paragraphs, crow)
  }
}

pub fn Game.respond(edit self, line: Str) -> List<Text> {
  // She accepts an apology just when she should, and one that she refuses changes nothing.
  claim if command_in(line) is some(:sorry) {
    if (old self).owes_pardon() { is_pardoned(old self, self) } else { identical(self, old self) }
  }

  // Once she has accepted one, no line renews it, or makes her forget another reading.
  claim if (old @crow).withdrawn is not none {
    @crow.withdrawn == (old @crow).withdrawn and (old @crow).heard.is_prefix_of(@crow.heard)
  }

  // No line brings back cheese, or lets a comparison be scored a second time.
  claim @bites >= old @bites
  claim every compliment: Compliment {
    if (old @crow).has_read(compliment) { @crow.has_read(compliment) }
  }

  // Any other command changes nothing, except that "quit" ends the game.
  claim if command_in(line) is some(command) and command is not :sorry {
    identical(self, Game { ..old self, is_over: old @is_over or command is :quit })
  }

  // A line that she refuses changes nothing.
  claim if command_in(line) is none and compliments.parse(line) fails _ {
    identical(self, old self)
  }

  // Any other line is the fox's turn, and then the magpie's.
  claim if command_in(line) is none and compliments.parse(line) returns compliment {
    any between: Game {
      is_foxs_turn(old self, between, compliment)
        and is_magpies_turn(between, self, magpie.choose(between.crow.heard, compliment.thing))
    }
  }

  // Whenever she takes a reading, the answer has a speech that says which. The fox's comes first.
  claim every at, reading in @crow.heard {
    if at >= (old @crow).heard.size { has_speech(result, reading) }
  }

  claim if compliments.parse(line) returns compliment {
    if @crow.heard.get((old @crow).heard.size) is some(reading)
        and is_reading_of(reading, compliment) {
      begins_with_speech(result, reading)
    }
  }

  // She sings on the very turn that her portrait becomes glorious enough.
  claim if not old @is_over { (scenes.song called) == @crow.is_glorious() }

  // She sings once, and the answer ends with the cheese going to whoever has won it.
  claim scenes.song.calls.size <= 1
  claim if not old @is_over and @crow.is_glorious() { ends_fable(result, @crow) }

  command = command_in(line) else return @converse(line)
  match command {
    :wait => narrated(["She waits, with her best side toward you."])
    :help => narrated(scenes.help(@has_rival))
    :things => narrated(scenes.vocabulary())
    :mirror => narrated(scenes.mirror(@crow))
    :sorry => @apologize()
    :quit => {
      @is_over = true
      narrated(scenes.retreat())
    }
  }
}
