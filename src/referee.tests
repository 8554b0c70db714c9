// A referee, who judges the rules by nothing but her vocabulary and the words on the screen. He
// keeps his own score, from NOTES.md, and must never call the code that plays the game.
import ./compliments { Compliment }
import ./features { Feature }
import ./flatterers { Flatterer }
import ./insecurities { Insecurity }
import ./qualities { Quality }
import ./things { Thing }

// The referee's own idea of opposites, which owes nothing to the table of qualities.
const antonyms = """
  warm/cold bright/dark glossy/drab clear/murky deep/shallow smooth/rough soft/hard sharp/blunt
  sweet/sour quiet/loud swift/slow strong/frail airy/heavy precious/common regal/lowly young/ancient
  wild/tame graceful/clumsy wise/foolish vast/tiny steady/fickle flowing/stiff endless/fleeting
  """

fn antonym(quality: Quality) -> Quality {
  for pair in antonyms.words() {
    [a, b] = pair.split('/').filter_map(Quality.from_name) else panic("a pair is two qualities")
    if quality == a { return b }
    if quality == b { return a }
  }

  panic("the referee should know every quality")
}

test "she and the referee agree on opposites" {
  for quality in Quality.all { expect quality.opposite == antonym(quality) }
}

data Turn { feature: Feature, thing: Thing, quality: Quality }

data Belief { glory: Int, owner: Flatterer }

// What a reading can change, besides adding a turn and costing cheese.
data Standing { beliefs: Map<(Feature, Quality), Belief>, is_stung: Bool, flattered_in_a_row: Int }

pub type Referee {
  insecurities: List<Insecurity>,
  has_rival: Bool,
  turns: List<Turn> = [],
  beliefs: Map<(Feature, Quality), Belief> = Map(),
  is_stung: Bool = false,
  flattered_in_a_row: Int = 0,
  before_last_turn: Standing? = none,
  withdrawn: (Feature, Thing)? = none,
  pub readonly bites: Int = 0,
  pub readonly contradictions: Int = 0,
}

pub fn Referee.new(take insecurities: List<Insecurity>, has_rival: Bool = false) -> Referee {
  Referee { insecurities, has_rival }
}

fn Referee.glory(self) -> Int { @beliefs.values().sum(belief => belief.glory) }

pub fn Referee.share(self, flatterer: Flatterer) -> Int {
  @beliefs.values().filter(belief => belief.owner == flatterer).sum(belief => belief.glory)
}

// The quality that she's still waiting to hear of the feature.
fn Referee.longing(self, feature: Feature) -> Quality? {
  insecurity = try @insecurities.first_where(each => each.feature == feature)
  cure = antonym(insecurity.dread)
  if @beliefs.has((feature, cure)) { none } else { cure }
}

// Each quality that she's drawn to, strongest first, with the words in which she'd say why.
fn Referee.pulls(self, compliment: Compliment, fitting: [Quality]) -> List<(Quality, Text)> {
  feature = compliment.feature
  insults = fitting.filter(each => each.worth(feature) < 0).sorted_by(each => each.worth(feature))
  var pulls = List<(Quality, Text)>()
  if @longing(feature) is some(cure) {
    pulls.push((cure, "you do mean that"))
    for quality in insults { pulls.push((quality, "the whispers. You mean that")) }
  }

  if @is_stung {
    for quality in insults {
      pulls.push((quality, "insult, I know very well which you mean:"))
    }
  }

  if @turns.last() is some(last) {
    for quality in fitting.filter(each => last.thing.qualities.has(each)) {
      pulls.push((quality, "{last.thing.phrase()} still in my ears, I take it that"))
    }
  }

  if compliment.meant is some(quality) { pulls.push((quality, "your word for it, this once:")) }

  if @flattered_in_a_row >= 3 {
    for quality in fitting.sorted_by(each => -each.worth(feature)) {
      pulls.push((quality, "I shall take the best of it:"))
    }
  }

  pulls.filter(pull => fitting.has(pull.0))
}

fn Referee.judge_choice(edit self, compliment: Compliment, quality: Quality, answer: Str) {
  feature = compliment.feature
  fitting = compliment.thing.qualities.filter(each => each.worth(feature) != 0)
  pulls = @pulls(compliment, fitting)
  (expected, reason) = pulls.first() else (fitting[0], "")
  lead_in = if expected == fitting[0] { "So" } else { reason }
  expect answer.contains("{lead_in} my {feature.name} {feature.verb} {expected.name}.")

  is_overruled = compliment.meant is some(meant) and meant != quality
  expect answer.contains("but the author is dead.") == is_overruled

  calm_pulls = Referee { ..self, is_stung: false }.pulls(compliment, fitting)
  is_spite = quality != (calm_pulls.first()?.0 else fitting[0])
  @is_stung = quality.worth(feature) < 0 and not is_spite
  @flattered_in_a_row = if quality.worth(feature) > 0 { @flattered_in_a_row + 1 } else { 0 }
}

fn quality_named(compliment: Compliment, answer: Str) -> Quality {
  feature = compliment.feature
  named = Quality.all.filter(
    quality => answer.contains("my {feature.name} {feature.verb} {quality.name}.")
  )
  expect named.size == 1 and compliment.thing.qualities.has(named[0])
  named[0]
}

// Returns whether the style was bad.
fn Referee.judge_style(self, compliment: Compliment, answer: Str) -> Bool {
  // Cheese that's only a further thing is small talk.
  var images = [compliment.thing] + compliment.further_things.filter(thing => thing is not :cheese)
  if @turns.last_where(turn => turn.feature == compliment.feature) is some(last) {
    images.push(last.thing)
  }

  is_mixed = Set.of(images.map(thing => thing.realm)).size > 1
  is_secondhand = @turns.any(turn => turn.thing == compliment.thing)
  expect answer.contains("That is a mixed metaphor.") == is_mixed
  expect answer.contains("A hand-me-down") == (is_secondhand and not is_mixed)
  if not is_mixed and @turns.first_where(turn => turn.thing == compliment.thing) is some(first) {
    expect answer.contains("A hand-me-down from my {first.feature.name}.")
  }

  is_mixed or is_secondhand
}

const affronts: [Str] = ["I did ask", "kinder notices", "in my memoirs", "Et tu"]

fn Referee.judge_reading(
  edit self,
  speaker: Flatterer,
  compliment: Compliment,
  quality: Quality,
  answer: Str,
) {
  Compliment { feature, thing, .. } = compliment
  worth = Int(quality.worth(feature))
  is_bad_style = @judge_style(compliment, answer)
  struck = @beliefs.swap_remove((feature, antonym(quality)))
  contradicts = struck is not none
  is_established = @beliefs.has((feature, quality))
  is_fresh_insult = worth < 0 and not contradicts and not is_established
  expect answer.contains("we had established that") == is_established
  expect affronts.any(affront => answer.contains(affront)) == is_fresh_insult

  if struck is some(belief) {
    who: Text = if belief.owner == speaker { "you" } else { "the {belief.owner.name}" }
    expect @turns.any(turn => {
      turn.feature == feature
        and turn.quality == antonym(quality)
        and answer.contains(
          "But {who} likened my {feature.name} to {turn.thing.phrase()}, and that meant "
            + "{turn.quality.name}. A contradiction, {speaker.name}!"
        )
    })

    @contradictions += 1
  } else if not is_established {
    earned = if is_bad_style { min(worth, worth / 2) } else { worth }
    glory = if @longing(feature) == quality { earned + 2 } else { earned }
    @beliefs[(feature, quality)] = Belief { glory, owner: speaker }
  }

  if speaker is :fox and (contradicts or worth < 0) { @bites += 1 }
  @turns.push(Turn { feature, thing, quality })
}

// Her own comparison, as in "Your nature is like spring, fox: sweet, of course, not fickle."
fn judge_retort(answer: Str) {
  (before, some(after)) = answer.cut_text(", fox: ") else panic("she should have a retort")
  quality = Quality.from_name(after.cut(',').0) else panic("a retort should name a quality")
  expect Thing.all.any(
    thing => thing.qualities.has(quality) and before.ends_with(" like {thing.phrase()}")
  )
}

// She boasts of all the flattery that she believes, and of none of the insults.
fn Referee.judge_song(self, answer: Str) {
  for feature in Feature.all {
    verse = (answer.cut_text("~ O my {feature.name},").1 else "").cut('!').0
    for quality in Quality.all {
      is_boast = @beliefs.has((feature, quality)) and quality.worth(feature) > 0
      expect verse.contains(" {quality.name} as ") == is_boast
    }
  }
}

fn Referee.judge_turn(edit self, speaker: Flatterer, compliment: Compliment, answer: Str) {
  Compliment { feature, thing, .. } = compliment
  (glory_before, bites_before, contradictions_before) = (@glory(), @bites, @contradictions)
  is_repeat = @turns.any(turn => turn.feature == feature and turn.thing == thing)
    or @withdrawn == (feature, thing)

  summary: Text = if is_repeat or thing.qualities.all(quality => quality.worth(feature) == 0) {
    expect not answer.contains("my {feature.name} {feature.verb} ")
    if is_repeat { "repeated" } else { "nothing carries over" }
  } else {
    @before_last_turn = Standing {
      beliefs: @beliefs,
      is_stung: @is_stung,
      flattered_in_a_row: @flattered_in_a_row,
    }

    quality = quality_named(compliment, answer)
    @judge_choice(compliment, quality, answer)
    @judge_reading(speaker, compliment, quality, answer)
    "{feature.name}: {quality.name}"
  }

  if speaker is :fox { judge_retort(answer) } else { expect not answer.contains("Your ") }
  expect not answer.contains(if speaker is :fox { ", magpie!" } else { ", fox" })
  expect not answer.contains(if @has_rival { "magpie in that elm" } else { "jackdaw in that elm" })

  change = @glory() - glory_before
  sign = if change < 0 { "" } else { "+" }
  shares = if @has_rival { " | fox {@share(:fox)}, magpie {@share(:magpie)}" } else { "" }
  expect answer.contains("[{summary} | {sign}{change} | glory {@glory()} of 24{shares}]")
  expect answer.contains("contradiction") == (@contradictions > contradictions_before)
  expect answer.contains("She consoles herself") == (@bites > bites_before and @bites == 1)
  expect answer.contains("She eats half") == (@bites > bites_before and @bites > 1)
  expect answer.contains("CAW") == (@glory() >= 24)
  expect answer.contains("Down falls the whole cheese") == (@glory() >= 24 and @bites == 0)
  is_lost = @share(:magpie) > @share(:fox)
  expect answer.contains("the magpie has it before it lands") == (@glory() >= 24 and is_lost)
  expect answer.contains("always a smoother tongue") == (@glory() >= 24 and is_lost)
  expect answer.contains("you are under it") == (@glory() >= 24 and not is_lost)
  if @glory() >= 24 { @judge_song(answer) }
}

// Ranks every comparison that the magpie could make, and takes the first.
fn Referee.magpie_choice(self, offered: Thing) -> Compliment? {
  var ranked = List<((Int, Int, Int, Int), Compliment)>()
  for place, thing in Thing.all {
    if thing.realm != offered.realm or thing == offered { continue }
    if @turns.any(turn => turn.thing == thing) { continue }
    for row, feature in Feature.all {
      worths = thing.qualities.map(quality => Int(quality.worth(feature))).filter(each => each != 0)
      if worths.is_empty() or worths[0] < 0 { continue }
      readings = @turns.count(turn => turn.feature == feature)
      ranked.push(((readings, row, -worths[0], place), Compliment { feature, thing }))
    }
  }

  ranked.sorted_by(entry => entry.0).first()?.1
}

// Takes the compliment that the fox meant, and all that followed, with its wrapping undone.
pub fn Referee.judge(edit self, compliment: Compliment, answer: Str) {
  (before_silence, silence) = answer.cut_text("  The magpie is lost for words.")
  (to_fox, rivalry) = before_silence.cut_text("  Magpie: ")
  @judge_turn(:fox, compliment, to_fox)
  if not @has_rival or @glory() >= 24 {
    expect to_fox == answer
  } else if @magpie_choice(compliment.thing) is some(choice) {
    (words, some(to_magpie)) =
      (rivalry else "").cut_text(" Crow: ") else panic("he missed his turn")
    expect words == "Your {choice.feature.name} {choice.feature.verb} like {choice.thing.phrase()}."
    expect silence is none
    @judge_turn(:magpie, choice, to_magpie)
  } else {
    expect silence == "" and rivalry is none
  }
}

pub fn Referee.judge_apology(edit self, answer: Str) {
  if @has_rival {
    expect answer == "Crow: Not in front of the magpie, fox."
  } else if @withdrawn is not none {
    expect answer == "Crow: One apology is manners, fox. Two is a habit."
  } else if @before_last_turn is some(standing) {
    Turn { feature, thing, .. } = @turns.pop() else panic("she has taken a reading")
    glory_before = @glory()
    @beliefs = standing.beliefs
    @is_stung = standing.is_stung
    @flattered_in_a_row = standing.flattered_in_a_row
    @withdrawn = (feature, thing)

    change = @glory() - glory_before
    sign = if change < 0 { "" } else { "+" }
    expect answer
      == "Crow: My {feature.name}, {thing.phrase()}? I shall forget it, fox. Just this once. "
        + "[withdrawn | {sign}{change} | glory {@glory()} of 24]"
  } else {
    expect answer == "Crow: Sorry for what, fox? You have said nothing of note."
  }
}

pub fn Referee.judge_mirror(self, mirror: Str) {
  expect mirror.contains("with {@glory()} glory of 24") and mirror.count("(") == @beliefs.size
  for (feature, quality), belief in @beliefs {
    (_, some(rest)) = mirror.cut_text("- {feature.name}:") else panic("a feature is missing")
    row = rest.cut(':').0
    (_, some(stroke)) = row.cut_text(" {quality.name} as ") else panic("a belief is missing")
    (glory, mark) = (stroke.cut(')').0.cut('(').1 else "").cut_text(", ")
    expect glory.to_int() == belief.glory
    expect mark == if belief.owner is :magpie { some("magpie") } else { none }
  }
}
