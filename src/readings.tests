import ./compliments

fn plainly(line: Str) -> Quality? { interpret(compliments.parse(line), Leanings {})?.quality }

fn tilted(line: Str, leanings: Leanings) -> (Quality, Tilt?) {
  reading = interpret(compliments.parse(line), leanings) else panic("something should fit")
  (reading.quality, reading.tilt)
}

test plainly {
  "your voice is like a river" => :flowing
  "your eyes are like a river" => :cold
  "your beak is like a river"  => :endless
  "your beak is like a brook"  => none
}

const river = "your voice is like a river"

test tilted {
  river, Leanings { worry: :hoarse, last_thing: :ink }                  => (:cold, :dread)
  "your voice is like honey", Leanings { worry: :hoarse, mood: :stung } => (:smooth, :longing)
  river, Leanings { last_thing: :snow }                                 => (:cold, :echo(:snow))
  river, Leanings { last_thing: :sky }                                  => (:endless, :echo(:sky))
  river, Leanings { last_thing: :ink }                                  => (:flowing, none)
  river, Leanings { mood: :stung, last_thing: :ink }                    => (:cold, :grudge)
  "your eyes are like a river", Leanings { mood: :basking }             => (:endless, :vanity)
  "your eyes are like a lake", Leanings { mood: :stung }                => (:quiet, none)
}

test "the fox's own word counts if it's true of the thing, and nothing else sways her" {
  expect tilted("your voice is as smooth as honey", Leanings {}) == (:smooth, :suggestion)
  expect tilted("your voice is as clear as honey", Leanings {}) == (:sweet, none)
  expect tilted("your voice is as smooth as honey", Leanings { mood: :stung }) == (:slow, :grudge)
}
