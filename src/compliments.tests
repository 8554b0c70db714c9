// Whole lines, and the helpers that the tests in hearing/ share. A rule is tested beside its code.

fn gist(line: Str) -> (Feature, Thing) {
  compliment = parse(line)
  (compliment.feature, compliment.thing)
}

test gist {
  "your voice is like a river."                   => (:voice, :river)
  "\"YOUR EYES ARE LIKE RUBIES!\""                => (:eyes, :ruby)
  "O crow, thy plumage is the very ocean"         => (:feathers, :sea)
  "you sing like a lark"                          => (:voice, :lark)
  "you have the eyes of a hawk"                   => (:eyes, :hawk)
  "you’re a queen"                                => (:bearing, :queen)
  "I hear a voice like honey"                     => (:voice, :honey)
  "my dear, what eyes, like stars"                => (:eyes, :star)
  "like honey is your voice"                      => (:voice, :honey)
  "my angel, your silver voice is a crystal bell" => (:voice, :bell)
  "your voice is like the wings of a dove"        => (:voice, :dove)
  "your voice is a river that never ends"         => (:voice, :river)
  "your beak is like ice, fire and silk"          => (:beak, :ice)
}

// The thing that she reads, and then those that can only mix the metaphor.
fn imagery(line: Str) -> List<Thing> {
  compliment = parse(line)
  [compliment.thing] + compliment.further_things
}

test "lines that aren't compliments" {
  expect parse("") fails Muddle.nothing_known
  expect parse("nice weather") fails Muddle.nothing_known
  expect parse("Honey, your voice is like a kazoo") fails Muddle.no_thing(:voice)
  expect parse("what do you know of rivers?") fails Muddle.no_feature(:river)
  expect parse("my voice is like a river") fails Muddle.no_feature(:river)
  expect parse("your ears are like the wings of a dove") fails Muddle.no_feature(:dove)
  expect parse("your voice is honey and your eyes are stars") fails Muddle.several_features
  expect parse("your voice isn't like a river") fails Muddle.negated
  expect parse("your eyes are nothing like the sun") fails Muddle.negated
  expect parse("your eyes blaze nothing like the sun") fails Muddle.negated
}

test "any text is a compliment or a muddle" (before: Text, after: Text) {
  _ = parse("{before} your voice {after}") catch Muddle(_) { return }
}

const like_what = """
  Crow: Yes? My voice is like what? It must be something that I have read about.
        Say "things", and I shall be delighted to list them.
  """

// Lines that have a feature, with a "*" where small talk may go.
fn lines_with_gaps(feature: Str, thing: Str) -> List<Text> {
  [
    "* please sing *",
    "* show me your {feature} * if you would *",
    "* your {feature} * is * {thing} *",
    "* your {feature} * is like * {thing} *",
    "* your {feature} * is not like * {thing} *",
    "* your {feature} * rose as jet black as * {thing} * and fire *",
    "* your {feature} * rose as jet black as * ever *",
    "* your {feature} * is as * lovely as * ever *",
    "* your {feature} * is {thing} * and finer than * mine *",
    "* your {feature} * is {thing} * and I'd like the cheese *",
    "* your {feature} * is a river * that burns like * {thing} *",
    "* like * {thing} * is your {feature} *",
    "* you have {thing}'s {feature} *",
    "* you're * {thing} *",
  ]
}

// What stands before the "n't" of each English contraction.
const contraction_stems = """
  ai are ca could dare did do does had has have is might must need ought sha should was were
  wo would
  """

fn denials() -> List<Text> {
  spelled_out: List<Text> = [
    "is not",
    "is no more",
    "is never",
    "is nothing",
    "is nowhere near",
    "is neither",
    "is kind, nor is it",
    "is unlike anything",
    "cannot be",
  ]
  spelled_out + contraction_stems.words()
    .list()
    .flat_map(stem => ["'", "’", "ʼ", "`", ""].map(apostrophe => "{stem}n{apostrophe}t"))
}
