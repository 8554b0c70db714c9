// The unkind things that the crow half believes about herself.
import random
import ./features { Feature }
import ./qualities { Quality }

const insecurities_per_crow = 3

pub table Insecurity | feature: Feature | dread: Quality | critic: Str     | tell: Str {
  hoarse             | :voice           | :rough         | "a nightingale" | "keeps clearing her throat"
  dowdy              | :feathers        | :drab          | "a peacock"     | "preens one patch over and over"
  beady              | :eyes            | :cold          | "a poet"        | "won't meet your gaze"
  stubby             | :beak            | :blunt         | "a woodpecker"  | "avoids being seen in profile"
  flapping           | :wings           | :clumsy        | "a swallow"     | "scowls at the passing swallows"
  plodding           | :feet            | :heavy         | "a wren"        | "tucks her toes out of sight"
  birdbrained        | :mind            | :shallow       | "an owl"        | "mentions her degrees"
  faithless          | :heart           | :fickle        | "a turtledove"  | "sighs at an old nest"
  vulgar             | :bearing         | :lowly         | "a swan"        | "stands a little too straight"
}

// The quality that she longs to hear.
pub fn Insecurity.cure(self) -> Quality { @dread.opposite }

pub fn draw(seed: u64) -> List<Insecurity> {
  var rng = random.new(seed)
  rng.sample(Insecurity.all, insecurities_per_crow)
}

test "she dreads an insult, longs for a compliment, and has at most one fear for a feature" {
  insecurity = each(Insecurity.all)
  expect insecurity.dread.worth(insecurity.feature) < 0
  expect insecurity.cure().worth(insecurity.feature) > 0
  expect Insecurity.all.count(other => other.feature == insecurity.feature) == 1
}

test "a crow has three different insecurities" (seed: u64) { expect Set.of(draw(seed)).size == 3 }
