// How the crow decides which of a thing's qualities carries over to the feature being praised.
import ./compliments { Compliment }
import ./features { Feature }
import ./qualities { Quality, Worth }
import ./things { Thing }

// Only this module can make one.
pub type Reading {
  pub readonly feature: Feature,
  pub readonly thing: Thing,
  pub readonly quality: Quality,
}
  // The thing really has the quality, and it can be said of the feature.
  claim @thing.qualities.has(@quality)
  claim @quality.worth(@feature) != 0

pub fn Reading.worth(self) -> Worth { @quality.worth(@feature) }

// Returns none if no quality of the thing can be said of the feature.
pub fn interpret(compliment: Compliment) -> Reading? {
  claim (result is none)
    == compliment.thing.qualities.all(quality => quality.worth(compliment.feature) == 0)
  claim if result is some(reading) {
    reading.feature == compliment.feature and reading.thing == compliment.thing
  }

  Compliment { feature, thing } = compliment
  fitting = thing.qualities.filter(quality => quality.fits(feature))
  Reading { feature, thing, quality: try fitting.first() }
}
