// The qualities that a comparison can bring along, and what the crow thinks of each.
import ./features { Feature }

// How much a quality flatters a feature. An insult is negative, and 0 means that the quality can't
// be said of that feature at all.
pub type Worth = Int where -3 <= it <= 3

pub table Quality | opposite: Quality | voice: Worth | feathers: Worth | eyes: Worth | beak: Worth
    | wings: Worth | feet: Worth | mind: Worth | heart: Worth | bearing: Worth {
  flowing  | :stiff    | 3  | 2  | 0  | 0  | 2  | 0  | 1  | 0  | 2
  stiff    | :flowing  | -1 | -1 | 0  | 0  | -2 | -2 | -2 | 0  | -2
  warm     | :cold     | 2  | 1  | 2  | 0  | 1  | 1  | 0  | 3  | 1
  cold     | :warm     | -2 | 0  | -2 | 0  | 0  | -2 | -1 | -3 | -2
  endless  | :fleeting | -2 | 0  | 2  | -2 | 2  | -1 | 2  | 2  | 0
  fleeting | :endless  | -1 | -2 | 0  | 0  | 0  | 0  | -2 | -2 | -1
  bright   | :dark     | 2  | 2  | 3  | 1  | 1  | 0  | 3  | 1  | 2
  dark     | :bright   | 1  | 3  | 2  | 1  | 2  | 1  | -1 | -2 | 1
  glossy   | :drab     | 0  | 3  | 1  | 2  | 2  | 1  | 0  | 0  | 1
  drab     | :glossy   | -2 | -3 | -2 | -1 | -2 | -1 | -2 | 0  | -2
  clear    | :murky    | 3  | 0  | 2  | 0  | 0  | 0  | 3  | 1  | 0
  murky    | :clear    | -2 | -1 | -2 | 0  | 0  | 0  | -2 | -2 | 0
  deep     | :shallow  | 2  | 0  | 3  | 0  | 0  | 0  | 3  | 2  | 0
  shallow  | :deep     | -1 | 0  | -2 | 0  | 0  | 0  | -3 | -3 | -1
  smooth   | :rough    | 2  | 2  | 0  | 2  | 1  | 2  | 0  | 0  | 1
  rough    | :smooth   | -3 | -2 | 0  | -1 | -1 | -2 | 0  | 0  | -2
  soft     | :hard     | 2  | 3  | 2  | -2 | 1  | 1  | -2 | 2  | 0
  hard     | :soft     | -1 | -1 | -2 | 2  | 0  | 1  | 0  | -3 | -1
  sharp    | :blunt    | -2 | -1 | 3  | 3  | 0  | 3  | 3  | 0  | 0
  blunt    | :sharp    | -1 | 0  | 0  | -3 | 0  | -2 | -3 | 0  | -1
  sweet    | :sour     | 3  | 0  | 1  | 0  | 0  | 0  | 0  | 2  | 1
  sour     | :sweet    | -3 | 0  | -1 | 0  | 0  | 0  | -1 | -2 | -2
  loud     | :quiet    | -2 | -1 | 0  | 0  | -1 | -1 | 0  | 0  | -1
  quiet    | :loud     | -1 | 0  | 1  | 0  | 2  | 2  | 1  | 1  | 1
  swift    | :slow     | 0  | 0  | 1  | 1  | 3  | 2  | 3  | 0  | 1
  slow     | :swift    | -1 | 0  | 0  | 0  | -3 | -1 | -3 | 0  | -1
  strong   | :frail    | 2  | 0  | 0  | 3  | 3  | 2  | 2  | 2  | 2
  frail    | :strong   | -2 | -1 | 0  | -2 | -2 | -1 | -2 | -1 | -1
  airy     | :heavy    | 1  | 2  | 0  | 0  | 3  | 2  | -2 | 1  | 1
  heavy    | :airy     | -1 | -1 | -1 | -2 | -3 | -2 | -1 | -2 | -2
  precious | :common   | 2  | 2  | 2  | 2  | 1  | 1  | 1  | 2  | 2
  common   | :precious | -2 | -2 | -1 | -1 | -1 | -1 | -2 | -1 | -3
  regal    | :lowly    | 2  | 2  | 1  | 2  | 2  | 1  | 1  | 1  | 3
  lowly    | :regal    | -1 | -1 | 0  | -1 | -2 | -1 | -1 | -1 | -3
  young    | :ancient  | 1  | 2  | 1  | 0  | 1  | 1  | -1 | 2  | 2
  ancient  | :young    | -1 | -2 | 1  | -1 | -1 | -2 | 2  | 0  | -2
  wild     | :tame     | 1  | -2 | -1 | 0  | 2  | 0  | -1 | 2  | 1
  tame     | :wild     | -1 | 0  | -1 | 0  | -1 | 0  | -2 | -1 | -1
  graceful | :clumsy   | 2  | 1  | 0  | 1  | 3  | 3  | 1  | 0  | 3
  clumsy   | :graceful | -1 | 0  | 0  | -2 | -3 | -3 | -2 | 0  | -3
  wise     | :foolish  | 1  | 0  | 2  | 0  | 0  | 0  | 3  | 2  | 2
  foolish  | :wise     | -2 | 0  | -2 | -1 | 0  | 0  | -3 | -1 | -2
  vast     | :tiny     | 1  | 0  | 1  | -3 | 3  | -3 | 3  | 3  | -2
  tiny     | :vast     | -2 | 0  | -2 | 1  | -2 | 2  | -3 | -3 | -1
  steady   | :fickle   | 1  | 0  | 2  | 0  | 2  | 2  | 2  | 3  | 2
  fickle   | :steady   | -2 | 0  | -1 | 0  | -1 | -1 | -2 | -3 | -1
}

pub fn Quality.worth(self, feature: Feature) -> Worth {
  match feature {
    :voice => @voice
    :feathers => @feathers
    :eyes => @eyes
    :beak => @beak
    :wings => @wings
    :feet => @feet
    :mind => @mind
    :heart => @heart
    :bearing => @bearing
  }
}

pub fn Quality.fits(self, feature: Feature) -> Bool { @worth(feature) != 0 }

// Returns a word such as "clearer", or none if English only says "more graceful".
pub fn Quality.comparative(self) -> Text? {
  match self {
    :flowing | :endless | :fleeting | :precious | :regal | :ancient | :graceful | :foolish => none
    :drab => "drabber"
    _ if @name.ends_with("y") => "{@name.trim_suffix("y")}ier"
    else => "{@name.trim_suffix("e")}er"
  }
}

// What the words mean in English. This is kept apart from the table, so that a slip there can't
// change what the claims call a contradiction.
pub spec fn are_antonyms(a: Quality, b: Quality) -> Bool { is_pair(a, b) or is_pair(b, a) }

spec fn is_pair(a: Quality, b: Quality) -> Bool {
  (a, b) is (:airy, :heavy)
    | (:ancient, :young)
    | (:blunt, :sharp)
    | (:bright, :dark)
    | (:clear, :murky)
    | (:clumsy, :graceful)
    | (:cold, :warm)
    | (:common, :precious)
    | (:deep, :shallow)
    | (:drab, :glossy)
    | (:endless, :fleeting)
    | (:fickle, :steady)
    | (:flowing, :stiff)
    | (:foolish, :wise)
    | (:frail, :strong)
    | (:hard, :soft)
    | (:loud, :quiet)
    | (:lowly, :regal)
    | (:rough, :smooth)
    | (:slow, :swift)
    | (:sour, :sweet)
    | (:tame, :wild)
    | (:tiny, :vast)
}

// The table pairs each quality with its antonym, and with nothing else.
claim every a: Quality {
  every b: Quality { (a.opposite == b) == are_antonyms(a, b) }
}

// Opposites come in pairs.
claim every quality: Quality {
  quality.opposite != quality and quality.opposite.opposite == quality
}

test "one quality can flatter, insult or mean nothing" {
  expect Quality.sharp.worth(:mind) == 3
  expect Quality.sharp.worth(:voice) == -2
  expect not Quality.sharp.fits(:heart)
}

// The claims about glory rely on `worth`. No two columns are alike in both of these rows.
test "each feature has its own column" {
  expect Feature.all.map(feature => Quality.dark.worth(feature)) == [1, 3, 2, 1, 2, 1, -1, -2, 1]
  expect Feature.all.map(feature => Quality.soft.worth(feature)) == [2, 3, 2, -2, 1, 1, -2, 2, 0]
}
