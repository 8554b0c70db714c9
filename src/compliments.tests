import random

fn gist(line: Str) -> (Feature, Thing) {
  compliment = parse(line)
  (compliment.feature, compliment.thing)
}

test gist {
  "your voice is like a river."                   => (:voice, :river)
  "\"YOUR EYES ARE LIKE RUBIES!\""                => (:eyes, :ruby)
  "O crow, thy plumage is the very ocean"         => (:feathers, :sea)
  "you sing like a lark"                          => (:voice, :lark)
  "you have the eyes of a hawk"                   => (:eyes, :hawk)
  "you’re a queen"                                => (:bearing, :queen)
  "I hear a voice like honey"                     => (:voice, :honey)
  "my dear, what eyes, like stars"                => (:eyes, :star)
  "like honey is your voice"                      => (:voice, :honey)
  "my angel, your silver voice is a crystal bell" => (:voice, :bell)
  "your voice is like the wings of a dove"        => (:voice, :dove)
  "your voice is a river that never ends"         => (:voice, :river)
  "your beak is like ice, fire and silk"          => (:beak, :ice)
}

// The thing that she reads, and then those that can only mix the metaphor.
fn imagery(line: Str) -> List<Thing> {
  compliment = parse(line)
  [compliment.thing] + compliment.trimmings
}

test "she passes over cheese, unless the feature is said to be it or to be like it" {
  expect parse("sing, and forget the brie") fails Muddle.no_thing(:voice)
  expect parse("your voice is a fine cheese") fails Muddle.no_thing(:voice)
  expect parse("don't drop the cheese, just sing") fails Muddle.no_thing(:voice)
  expect parse("your mind is not cheese") fails Muddle.no_thing(:mind)
  expect parse("precious like cheese is your bearing") fails Muddle.no_thing(:bearing)
  expect imagery("your eyes are cheeses") == [:cheese]
  expect imagery("your voice is like a river, and so is cheese") == [:river, :cheese]
  expect imagery("your voice is cream cheese") == [:cream]
  expect imagery("your voice is a river that smells like cheese") == [:river]
  expect imagery("your beak darts at the cheese like a sword") == [:sword]
}

test "she never passes over the thing that rule 7 gives" {
  expect imagery("your voice is like cheese") == [:cheese]
  expect imagery("your voice is like cream cheese and brie") == [:cheese]
  expect imagery("your beak is like a silver cheese knife") == [:dagger]
  expect imagery("your beak, with the cheese, is like cheese") == [:cheese]
  expect imagery("your eyes are as cheddar gold as the sun") == [:sun]
}

test "rule 7 gives no thing in a greeting, and no cheese that's asked for" {
  line = each(
    "your voice is like a kazoo, my queen",
    "your voice is like, cheese",
    "your voice is as lovely as ever, now drop the cheese",
    "sing as I would like cheese",
    "sing, for I’d like brie",
  )
  expect parse(line) fails Muddle.no_thing(:voice)
}

test "only the last like, as or than before the cheese decides whether it's asked for" {
  expect imagery("your voice, I would like to say, is like cheese") == [:cheese]
  expect imagery("your voice I'd like better than cheese") == [:cheese]
  expect imagery("your voice, as I would like it, is cheese") == [:cheese]
  expect imagery("your voice would, like cheese, ripen") == [:cheese]
  expect imagery("sing, I'd like cream cheese") == [:cream]
}

test "cheese that she passes over doesn't make her skip an as" {
  start = "your eyes blaze in the dark,"
  expect imagery("{start} as diamond bright as ever now drop the cheese") == [:diamond]
  expect imagery("{start} as diamond bright as cheese") == [:diamond]
  expect imagery("{start} as cheddar gold as the sun") == [:gold, :sun]
  expect imagery("{start} as cheddar bright as diamond clear as the sun") == [:diamond, :sun]
  expect imagery("{start} as cheddar yellow as diamond clear as the sun") == [:diamond, :sun]
  expect imagery("{start} as cream cheese as ever now drop the brie") == [:cheese]
}

test "a greeting starts and ends at punctuation, and has no feature or link" {
  expect imagery("like honey is your voice, O queen") == [:honey]
  expect imagery("your voice, good queen, honey") == [:honey]
  expect imagery("sing for me my queen") == [:queen]
  expect imagery("sing, dear queen") == [:queen]
  expect imagery("my queen of song, show me your eyes") == [:queen]
  expect imagery("good as gold, your heart") == [:gold]
  expect imagery("O crow {each("you are", "you're", "you look", "thou art")} an angel") == [:angel]
  expect parse("good morning") fails Muddle.no_feature(:dawn)
}

test "lines that aren't compliments" {
  expect parse("") fails Muddle.nothing_known
  expect parse("nice weather") fails Muddle.nothing_known
  expect parse("Honey, your voice is like a kazoo") fails Muddle.no_thing(:voice)
  expect parse("what do you know of rivers?") fails Muddle.no_feature(:river)
  expect parse("my voice is like a river") fails Muddle.no_feature(:river)
  expect parse("your ears are like the wings of a dove") fails Muddle.no_feature(:dove)
  expect parse("your voice is honey and your eyes are stars") fails Muddle.several_features
  expect parse("your voice isn't like a river") fails Muddle.negated
  expect parse("your eyes are nothing like the sun") fails Muddle.negated
  expect parse("your eyes blaze nothing like the sun") fails Muddle.negated
}

test "any text is a compliment or a muddle" (before: Text, after: Text) {
  _ = parse("{before} your voice {after}") catch Muddle(_) { return }
}

// Whether the word at `at` is small talk, by rule 9. Claims pin down the functions that it uses.
fn is_passed_over(words: [Text], at: Size) -> Bool {
  subject = Subject { feature: :eyes, at: 1 }
  heard = things_heard(subject, words)
  if heard[at] is not none or not thing_words.has(words[at]) { return false }
  image = likeness(subject, words, heard) else return true
  link = comparing_word(subject, words, heard, things_offered(subject, words, heard))
    else panic("rule 7 gave a thing")
  if at > image.at { return true }

  is_in_row = words[at..image.at].all(word => thing_words.has(word))
  is_in_pair = at < link and words[at - 1] == "as"
  not is_in_row and not is_in_pair
}

fn outcome(words: [Text]) -> (Compliment?, Muddle?) {
  line = words.map(word => if word == punctuation { "," } else { word }).join(" ")
  compliment = parse(line) catch Muddle(muddle) { return (none, muddle) }
  (compliment, none)
}

// Each thing is replaced by itself, since one cheese mustn't decide what becomes of another.
fn expect_small_talk_ignored(predicate: Str) {
  words = split_words("your eyes {predicate}")
  for at in 0..words.size {
    if not is_passed_over(words, at) { continue }
    var plain = copy words
    plain[at] = "kazoo"
    expect (predicate, at, outcome(words)) == (predicate, at, outcome(plain))
  }
}

test "however many pairs of as there are, a thing that she passes over is an unknown word" {
  verb = each("blaze", "blaze in the dark")
  ending = each("ever", "cheese", "the sun", "ever drop the cheese", "ever, my queen")
  pairs: [Str] = [
    "", "as silver gold", "as cheddar gold", "as ruby cheese", "as cheddar cheese",
    "as diamond bright", "as cheddar bright", "as jet black", "as cheddar yellow", "as very cheese",
    "as pearl the",
  ]
  for first in pairs {
    for second in pairs {
      for third in pairs {
        expect_small_talk_ignored("{verb} {first} {second} {third} as {ending}")
      }
    }
  }
}

const loose_phrases: [Str] = [
  "as",
  "like",
  "than",
  "are",
  "would like",
  "I'd like",
  ",",
  "the",
  "not",
  "my",
  "bright",
  "ever",
  "cheese",
  "silver",
  "fire",
  ", my queen,",
  "in the dark",
  "as diamond bright as",
  "as cheddar gold as",
  "as cheddar yellow",
  "as cream cheese as",
]

test "in any jumble of words, a thing that she passes over is an unknown word" (seed: u64) {
  var rng = random.new(seed)
  for _ in 0..100 {
    phrases = List.filled_by(rng.below(10), _ => loose_phrases[rng.below(loose_phrases.size)])
    expect_small_talk_ignored(phrases.join(" "))
  }
}

pub const like_what = """
  Crow: Yes? My voice is like what? It must be something that I have read about.
        Say "things", and I shall be delighted to list them.
  """

// Lines that have a feature, with a "*" where small talk may go.
pub fn lines_with_gaps(feature: Str, thing: Str) -> List<Text> {
  [
    "* please sing *",
    "* show me your {feature} * if you would *",
    "* your {feature} * is * {thing} *",
    "* your {feature} * is like * {thing} *",
    "* your {feature} * is not like * {thing} *",
    "* your {feature} * rose as jet black as * {thing} * and fire *",
    "* your {feature} * rose as jet black as * ever *",
    "* your {feature} * is as * lovely as * ever *",
    "* your {feature} * is {thing} * and finer than * mine *",
    "* your {feature} * is {thing} * and I'd like the cheese *",
    "* your {feature} * is a river * that burns like * {thing} *",
    "* like * {thing} * is your {feature} *",
    "* you have {thing}'s {feature} *",
    "* you're * {thing} *",
  ]
}

// What stands before the "n't" of each English contraction.
const contraction_stems = """
  ai are ca could dare did do does had has have is might must need ought sha should was were
  wo would
  """

fn denials() -> List<Text> {
  spelled_out: List<Text> = [
    "is not",
    "is no more",
    "is never",
    "is nothing",
    "is nowhere near",
    "is neither",
    "is kind, nor is it",
    "is unlike anything",
    "cannot be",
  ]
  spelled_out + contraction_stems.words()
    .list()
    .flat_map(stem => ["'", "’", "ʼ", "`", ""].map(apostrophe => "{stem}n{apostrophe}t"))
}
