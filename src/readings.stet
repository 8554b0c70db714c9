// How the crow decides which of a thing's qualities carries over to the feature being praised.
import ./compliments { Compliment }
import ./features { Feature }
import ./insecurities { Insecurity }
import ./qualities { Quality, Worth }
import ./things { Thing }

pub type Mood = composed | stung | basking

// What's on her mind as she listens. `worry` is her insecurity about the feature being praised.
pub data Leanings { worry: Insecurity? = none, mood: Mood = :composed, last_thing: Thing? = none }

// What led her away from a thing's most obvious quality.
pub type Tilt = longing | dread | grudge | echo(Thing) | suggestion | vanity

// Only this module can make one.
pub type Reading {
  pub readonly feature: Feature,
  pub readonly thing: Thing,
  pub readonly quality: Quality,
  pub readonly tilt: Tilt?,
  pub readonly is_spiteful: Bool,  // She would have taken another quality if she hadn't been stung.
}
  // The thing really has the quality, and it can be said of the feature.
  claim @thing.qualities.has(@quality)
  claim @quality.worth(@feature) != 0

pub fn Reading.worth(self) -> Worth { @quality.worth(@feature) }

data Pull { quality: Quality, tilt: Tilt }

fn worst_insult(qualities: [Quality], feature: Feature) -> Quality? {
  worst = try qualities.min_by(quality => quality.worth(feature))
  if worst.worth(feature) < 0 { worst } else { none }
}

// Tries her leanings from the strongest to the weakest.
fn strongest_pull(compliment: Compliment, fitting: [Quality], leanings: Leanings) -> Pull? {
  claim if result is some(pull) { fitting.has(pull.quality) }

  feature = compliment.feature
  if leanings.worry is some(worry) {
    if fitting.has(worry.cure()) { return Pull { quality: worry.cure(), tilt: :longing } }
    if worst_insult(fitting, feature) is some(quality) { return Pull { quality, tilt: :dread } }
  }

  if leanings.mood is :stung and worst_insult(fitting, feature) is some(quality) {
    return Pull { quality, tilt: :grudge }
  }

  if leanings.last_thing is some(last)
      and fitting.first_where(each => last.qualities.has(each)) is some(quality) {
    return Pull { quality, tilt: :echo(last) }
  }

  if compliment.meant is some(quality) and fitting.has(quality) {
    return Pull { quality, tilt: :suggestion }
  }

  if leanings.mood is :basking and fitting.max_by(each => each.worth(feature)) is some(quality) {
    return Pull { quality, tilt: :vanity }
  }

  none
}

// Returns none if no quality of the thing can be said of the feature.
pub fn interpret(compliment: Compliment, leanings: Leanings) -> Reading? {
  claim (result is none)
    == compliment.thing.qualities.all(quality => quality.worth(compliment.feature) == 0)
  claim if result is some(reading) {
    reading.feature == compliment.feature and reading.thing == compliment.thing
  }

  Compliment { feature, thing, .. } = compliment
  fitting = thing.qualities.filter(quality => quality.fits(feature))
  obvious = try fitting.first()
  pull = strongest_pull(compliment, fitting, leanings)
  quality = pull?.quality else obvious
  tilt = if quality == obvious { none } else { pull?.tilt }

  calm_pull = strongest_pull(compliment, fitting, Leanings { ..leanings, mood: :composed })
  is_spiteful = leanings.mood is :stung and quality != (calm_pull?.quality else obvious)
  Reading { feature, thing, quality, tilt, is_spiteful }
}
