// The crow's memory and self-portrait, and what each compliment does to them.
import ./compliments { Compliment }
import ./features { Feature }
import ./qualities { Quality, Worth }
import ./readings { Leanings, Mood, Reading }

pub const glory_to_sing = 24
const compliments_to_bask = 3

// One thing that she believes about herself.
pub data Stroke { reading: Reading, glory: Worth }

// What a reading does to the portrait. A contradiction holds the earlier reading that it cancels.
pub type Effect = painted(Worth) | already_known | contradicted(Reading)

pub data Reception { reading: Reading, effect: Effect }

pub type Verdict = repeated | misfit | received(Reception)

pub type Crow { pub readonly heard: List<Reading> = [], pub readonly portrait: List<Stroke> = [] }
  // All that she believes, a compliment told her.
  claim every stroke in @portrait { @heard.has(stroke.reading) }
  // She never believes two opposite things of one feature.
  claim every a in @portrait {
    every b in @portrait { not are_opposed(a.reading, b.reading) }
  }

spec fn are_opposed(a: Reading, b: Reading) -> Bool {
  a.feature == b.feature and a.quality == b.quality.opposite
}

pub fn Crow.new() -> Crow {
  claim result.heard.is_empty() and result.portrait.is_empty()

  Crow {}
}

pub fn Crow.glory(self) -> Int { @portrait.sum(stroke => Int(stroke.glory)) }

pub fn Crow.will_sing(self) -> Bool { @glory() >= glory_to_sing }

fn Crow.mood(self) -> Mood {
  if @heard.last() is some(last) and last.worth() < 0 { return :stung }

  pleasing = @heard.last_items(compliments_to_bask).count(reading => reading.worth() > 0)
  if pleasing == compliments_to_bask { :basking } else { :composed }
}

fn Crow.has_heard(self, compliment: Compliment) -> Bool {
  @heard.any(reading => reading.feature == compliment.feature and reading.thing == compliment.thing)
}

fn Crow.find_stroke(self, feature: Feature, quality: Quality) -> Size? {
  @portrait.find_where(
    stroke => stroke.reading.feature == feature and stroke.reading.quality == quality
  )
}

fn Crow.absorb(edit self, reading: Reading) -> Effect {
  @heard.push(reading)
  if @find_stroke(reading.feature, reading.quality) is not none { return :already_known }
  if @find_stroke(reading.feature, reading.quality.opposite) is some(at) {
    return :contradicted(@portrait.remove(at).reading)
  }

  @portrait.push(Stroke { reading, glory: reading.worth() })
  :painted(reading.worth())
}

spec fn is_reading_of(reading: Reading, compliment: Compliment) -> Bool {
  reading.feature == compliment.feature and reading.thing == compliment.thing
}

pub fn Crow.hear(edit self, compliment: Compliment) -> Verdict {
  // She reads the compliment that was paid, by a quality that its thing has.
  claim if result is :received(reception) {
    is_reading_of(reception.reading, compliment)
      and compliment.thing.qualities.has(reception.reading.quality)
  }

  // She remembers each reading, and nothing else. Without a reading, nothing changes.
  claim if result is :received(reception) {
    @heard == old @heard + [reception.reading]
  } else {
    identical(self, old self)
  }

  // A repeated comparison earns nothing, and a new one is never taken for a repeat.
  claim (result is :repeated) == (old @heard).any(earlier => is_reading_of(earlier, compliment))
  claim if result is :repeated { @glory() == (old self).glory() }

  // She complains only of an earlier compliment that gave this feature the opposite quality.
  claim if result is :received(reception) and reception.effect is :contradicted(earlier) {
    (old @heard).has(earlier) and are_opposed(earlier, reception.reading)
  }

  // She misses no contradiction of what she still believes.
  claim if result is :received(reception) {
    (reception.effect is :contradicted(_))
      == (old @portrait).any(stroke => are_opposed(stroke.reading, reception.reading))
  }

  if @has_heard(compliment) { return :repeated }
  leanings = Leanings { mood: @mood(), last_thing: @heard.last()?.thing }
  reading = readings.interpret(compliment, leanings) else return :misfit
  :received(Reception { reading, effect: @absorb(reading) })
}
