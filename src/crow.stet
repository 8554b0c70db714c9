// The crow's memory and self-portrait, and what each compliment does to them.
import ./compliments { Compliment }
import ./features { Feature }
import ./flatterers { Flatterer }
import ./insecurities { Insecurity }
import ./qualities { Quality, are_antonyms }
import ./readings { Leanings, Mood, Reading }
import ./things { Thing }

pub const glory_to_sing = 24
const compliments_to_bask = 3
const reassurance_bonus = 2

pub type Gain = Int where -3 <= it <= 3 + reassurance_bonus

// One thing that she believes about herself. It belongs to whoever put it in her portrait.
pub data Stroke { reading: Reading, glory: Gain, owner: Flatterer }

// What a reading does to the portrait. A contradiction holds the belief that it strikes out.
pub type Effect = painted(Gain) | already_known | contradicted(Stroke)

// How a reading touched one of her insecurities. She confides it the first time that it's touched.
pub type Nerve = confided(Insecurity) | lingering(Insecurity) | reassured(Insecurity)

// A fault of style. It holds the thing that clashes, or the feature that had this image first.
pub type Flaw = mixed_metaphor(Thing) | secondhand(Feature)

pub data Reception {
  speaker: Flatterer,
  reading: Reading,
  effect: Effect,
  nerve: Nerve?,
  flaw: Flaw?,
}

pub type Verdict = repeated | misfit | received(Reception)

pub type Crow {
  pub readonly insecurities: List<Insecurity>,
  pub readonly heard: List<Reading> = [],
  pub readonly portrait: List<Stroke> = [],
  pub readonly withdrawn: Reading? = none,  // What the fox has apologized for.
}
  // All that she believes, a compliment told her.
  claim every stroke in @portrait { @heard.has(stroke.reading) }
  // She never believes two opposite things of one feature.
  claim every a in @portrait {
    every b in @portrait { not are_opposed(a.reading, b.reading) }
  }
  // An insult never adds to her glory, and flattery never counts against it.
  claim every stroke in @portrait { (stroke.glory < 0) == (stroke.reading.worth() < 0) }
  // No comparison is counted twice, and nor is a quality of one feature.
  claim every at, a in @portrait {
    every b in @portrait[..at] {
      if a.reading.feature == b.reading.feature {
        a.reading.thing != b.reading.thing and a.reading.quality != b.reading.quality
      }
    }
  }

spec fn are_opposed(a: Reading, b: Reading) -> Bool {
  a.feature == b.feature and are_antonyms(a.quality, b.quality)
}

pub fn Crow.new(take insecurities: List<Insecurity>) -> Crow {
  claim result.heard.is_empty() and result.portrait.is_empty() and result.withdrawn is none

  Crow { insecurities }
}

pub fn Crow.glory(self) -> Int {
  // The other claims about her glory rest on this one.
  claim result == @portrait.sum(stroke => stroke.glory)

  @portrait.sum(stroke => Int(stroke.glory))
}

spec fn owned_by(strokes: [Stroke], flatterer: Flatterer) -> Int {
  strokes.filter(stroke => stroke.owner == flatterer).sum(stroke => stroke.glory)
}

// The part of her glory that she owes to this flatterer.
pub fn Crow.share(self, flatterer: Flatterer) -> Int {
  claim result == owned_by(@portrait, flatterer)

  @portrait.sum(stroke => if stroke.owner == flatterer { Int(stroke.glory) } else { 0 })
}

// None of her glory goes uncounted, and none is counted for both.
pub proof fn shares_add_up(crow: Crow) {
  claim crow.share(:fox) + crow.share(:magpie) == crow.glory()

  owners_divide(crow.portrait)
}

proof fn owners_divide(strokes: [Stroke]) {
  claim owned_by(strokes, :fox) + owned_by(strokes, :magpie) == strokes.sum(stroke => stroke.glory)

  if strokes.size > 0 { owners_divide(strokes[..strokes.size - 1]) }
}

pub fn Crow.will_sing(self) -> Bool { @glory() >= glory_to_sing }

// What the claims mean by glorious enough. This has the 24 of the rules, and not `glory_to_sing`,
// so that a slip in that constant fails a proof instead of changing what's proved.
pub spec fn Crow.is_glorious(self) -> Bool { @portrait.sum(stroke => stroke.glory) >= 24 }

fn Crow.mood(self) -> Mood {
  // An insult that she found out of spite doesn't sting, or one slip would spoil all that follows.
  if @heard.last() is some(last) and last.worth() < 0 and not last.is_spiteful { return :stung }

  pleasing = @heard.last_items(compliments_to_bask).count(reading => reading.worth() > 0)
  if pleasing == compliments_to_bask { :basking } else { :composed }
}

// Notes the reading as withdrawn, so that its comparison is still a repeat. This makes her forget
// nothing, so call it on a crow from before that reading.
pub fn Crow.with_withdrawn(self, reading: Reading) -> Crow { Crow { ..self, withdrawn: reading } }

fn repeats(compliment: Compliment, earlier: Reading) -> Bool {
  earlier.feature == compliment.feature and earlier.thing == compliment.thing
}

fn Crow.has_heard(self, compliment: Compliment) -> Bool {
  if @withdrawn is some(earlier) and repeats(compliment, earlier) { return true }
  @heard.any(earlier => repeats(compliment, earlier))
}

fn Crow.find_stroke(self, feature: Feature, quality: Quality) -> Size? {
  @portrait.find_where(
    stroke => stroke.reading.feature == feature and stroke.reading.quality == quality
  )
}

// An insecurity troubles her for as long as its cure isn't in her portrait.
fn Crow.worry(self, feature: Feature) -> Insecurity? {
  @insecurities.first_where(
    insecurity => insecurity.feature == feature and @find_stroke(feature, insecurity.cure()) is none
  )
}

fn Crow.last_reading(self, feature: Feature) -> Reading? {
  @heard.last_where(reading => reading.feature == feature)
}

fn Crow.nerve_touched(self, reading: Reading) -> Nerve? {
  worry = try @worry(reading.feature)

  // If she has been told what she dreads, the cure only contradicts that.
  if reading.quality == worry.cure() and @find_stroke(reading.feature, worry.dread) is none {
    return :reassured(worry)
  }

  if @last_reading(reading.feature) is none { :confided(worry) } else { :lingering(worry) }
}

// A metaphor is mixed if it strays from one realm to another, either within the compliment or
// since the feature was last praised.
fn Crow.flaw_in(self, compliment: Compliment) -> Flaw? {
  realm = compliment.thing.realm
  if compliment.further_things.first_where(other => other.realm != realm) is some(other) {
    return :mixed_metaphor(other)
  }

  if @last_reading(compliment.feature) is some(last) and last.thing.realm != realm {
    return :mixed_metaphor(last.thing)
  }

  first_use = try @heard.first_where(reading => reading.thing == compliment.thing)
  :secondhand(first_use.feature)
}

// Bad style halves flattery, but doesn't soften an insult.
fn gain(reading: Reading, nerve: Nerve?, flaw: Flaw?) -> Gain {
  worth = reading.worth()
  earned = if flaw is not none and worth > 0 { worth / 2 } else { worth }
  if nerve is some(:reassured(_)) { earned + reassurance_bonus } else { earned }
}

fn Crow.absorb(edit self, reading: Reading, glory: Gain, speaker: Flatterer) -> Effect {
  proved require (glory < 0) == (reading.worth() < 0)
  proved require every earlier in @heard {
    earlier.feature != reading.feature or earlier.thing != reading.thing
  }

  @heard.push(reading)
  if @find_stroke(reading.feature, reading.quality) is not none { return :already_known }
  if @find_stroke(reading.feature, reading.quality.opposite) is some(at) {
    return :contradicted(@portrait.remove(at))
  }

  @portrait.push(Stroke { reading, glory, owner: speaker })
  :painted(glory)
}

pub spec fn is_reading_of(reading: Reading, compliment: Compliment) -> Bool {
  reading.feature == compliment.feature and reading.thing == compliment.thing
}

// Whether she has ever taken a reading of this comparison, even one that was withdrawn.
pub spec fn Crow.has_read(self, compliment: Compliment) -> Bool {
  @heard.any(earlier => is_reading_of(earlier, compliment))
    or (@withdrawn is some(reading) and is_reading_of(reading, compliment))
}

spec fn Crow.believes(self, feature: Feature, quality: Quality) -> Bool {
  any stroke in @portrait {
    stroke.reading.feature == feature and stroke.reading.quality == quality
  }
}

pub spec fn Crow.believes_opposite(self, reading: Reading) -> Bool {
  any stroke in @portrait { are_opposed(stroke.reading, reading) }
}

spec fn Crow.dreads_opposite(self, reading: Reading) -> Bool {
  any insecurity in @insecurities {
    insecurity.feature == reading.feature and are_antonyms(insecurity.dread, reading.quality)
  }
}

spec fn Crow.finds_mixed(self, compliment: Compliment) -> Bool {
  realm = compliment.thing.realm
  previous = @heard.last_where(reading => reading.feature == compliment.feature)
  compliment.further_things.any(other => other.realm != realm)
    or (previous is some(reading) and reading.thing.realm != realm)
}

spec fn Crow.finds_secondhand(self, compliment: Compliment) -> Bool {
  any earlier in @heard {
    earlier.thing == compliment.thing and earlier.feature != compliment.feature
  }
}

// What a new belief scores. The numbers are those of NOTES.md, and not the code's constants.
spec fn Crow.glory_due(self, compliment: Compliment, reading: Reading) -> Int {
  worth = Int(reading.quality.worth(compliment.feature))
  if worth < 0 { return worth }
  is_bad_style = @finds_mixed(compliment) or @finds_secondhand(compliment)
  bonus = if @dreads_opposite(reading) { 2 } else { 0 }
  if is_bad_style { worth / 2 + bonus } else { worth + bonus }
}

// Whether her portrait and her glory went from `before` to `after` as this reading deserves.
pub spec fn is_scored(
  before: Crow,
  after: Crow,
  speaker: Flatterer,
  compliment: Compliment,
  reading: Reading,
) -> Bool {
  if before.believes(reading.feature, reading.quality) { return after.portrait == before.portrait }

  if before.believes_opposite(reading) {
    return any at, struck in before.portrait {
      are_opposed(struck.reading, reading)
        and after.portrait == before.portrait.without(at)
        and after.glory() == before.glory() - struck.glory
        and after.share(struck.owner) == before.share(struck.owner) - struck.glory
    }
  }

  stroke = after.portrait.last() else return false
  after.portrait == before.portrait + [stroke]
    and stroke.reading == reading
    and stroke.owner == speaker
    and stroke.glory == before.glory_due(compliment, reading)
    and after.glory() == before.glory() + stroke.glory
    and after.share(speaker) == before.share(speaker) + stroke.glory
}

// Whether the effect that she reacts to is the one that the reading had on her portrait.
spec fn is_true_effect(before: Crow, after: Crow, reading: Reading, effect: Effect) -> Bool {
  // She misses no contradiction of what she still believes, and calls a quality established exactly
  // when she believed it already.
  (effect is :contradicted(_)) == before.believes_opposite(reading)
    and (effect is :already_known) == before.believes(reading.feature, reading.quality)
    and match effect {
      :painted(gained) => after.glory() == before.glory() + gained
      :already_known => true

      // She complains only of an earlier compliment that gave this feature the opposite quality.
      :contradicted(earlier) => before.heard.has(earlier.reading)
        and before.portrait.has(earlier)
        and are_opposed(earlier.reading, reading)
    }
}

// Whether she noticed every fault of style and invented none. What she cites against a compliment
// has to be something that was said to her.
spec fn is_true_flaw(before: Crow, compliment: Compliment, flaw: Flaw?) -> Bool {
  is_mixed = before.finds_mixed(compliment)
  is_secondhand = before.finds_secondhand(compliment)
  previous = before.heard.last_where(earlier => earlier.feature == compliment.feature)
  match flaw {
    some(:mixed_metaphor(other)) => is_mixed
      and other.realm != compliment.thing.realm
      and (compliment.further_things.has(other) or previous?.thing == other)
    some(:secondhand(feature)) => is_secondhand
      and not is_mixed
      and before.heard.any(
        earlier => earlier.feature == feature and earlier.thing == compliment.thing
      )
    none => not is_mixed and not is_secondhand
  }
}

pub fn Crow.hear(edit self, compliment: Compliment, speaker: Flatterer = :fox) -> Verdict {
  // A repeated comparison is always known for one, and a new one is never taken for a repeat.
  claim (result is :repeated) == (old self).has_read(compliment)

  // She reads every new comparison, unless none of its qualities can be said of the feature.
  claim if result is :misfit {
    compliment.thing.qualities.all(quality => quality.worth(compliment.feature) == 0)
  }

  // Without a reading nothing changes, so a repeat earns nothing.
  claim if result is not :received(_) { identical(self, old self) }

  // She reads the compliment that was paid, by a quality that its thing has. She remembers that
  // reading and nothing else, scores it as it deserves, and gives a true account of it.
  claim if result is :received(reception) {
    reading = reception.reading
    reception.speaker == speaker
      and is_reading_of(reading, compliment)
      and compliment.thing.qualities.has(reading.quality)
      and @heard == old @heard + [reading]
      and is_scored(old self, self, speaker, compliment, reading)
      and is_true_effect(old self, self, reading, reception.effect)
      and is_true_flaw(old self, compliment, reception.flaw)
  }

  claim @insecurities == old @insecurities and @withdrawn == old @withdrawn

  if @has_heard(compliment) { return :repeated }
  leanings = Leanings {
    worry: @worry(compliment.feature),
    mood: @mood(),
    last_thing: @heard.last()?.thing,
  }

  reading = readings.interpret(compliment, leanings) else return :misfit
  nerve = @nerve_touched(reading)
  flaw = @flaw_in(compliment)

  // These two steps keep the proof quick.
  prove is_true_flaw(self, compliment, flaw)
  prove if not @believes(reading.feature, reading.quality) and not @believes_opposite(reading) {
    gain(reading, nerve, flaw) == @glory_due(compliment, reading)
  }

  effect = @absorb(reading, gain(reading, nerve, flaw), speaker)
  :received(Reception { speaker, reading, effect, nerve, flaw })
}
