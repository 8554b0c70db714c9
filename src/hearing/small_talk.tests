// Rule 9: greetings, and requests for the cheese.
import random
import sim
import ../helpers { any_word, game_after, new_game, say, show, transcript }

test "she passes over cheese, unless the feature is said to be it or to be like it" {
  expect parse("sing, and forget the brie") fails Muddle.no_thing(:voice)
  expect parse("your voice is a fine cheese") fails Muddle.no_thing(:voice)
  expect parse("don't drop the cheese, just sing") fails Muddle.no_thing(:voice)
  expect parse("your mind is not cheese") fails Muddle.no_thing(:mind)
  expect parse("precious like cheese is your bearing") fails Muddle.no_thing(:bearing)
  expect imagery("your eyes are cheeses") == [:cheese]
  expect imagery("your voice is like a river, and so is cheese") == [:river, :cheese]
  expect imagery("your voice is cream cheese") == [:cream]
  expect imagery("your voice is a river that smells like cheese") == [:river]
  expect imagery("your beak darts at the cheese like a sword") == [:sword]
}

test "she never passes over the thing that rule 7 gives" {
  expect imagery("your voice is like cheese") == [:cheese]
  expect imagery("your voice is like cream cheese and brie") == [:cheese]
  expect imagery("your beak is like a silver cheese knife") == [:dagger]
  expect imagery("your beak, with the cheese, is like cheese") == [:cheese]
  expect imagery("your eyes are as cheddar gold as the sun") == [:sun]
}

test "rule 7 gives no thing in a greeting, and no cheese that's asked for" {
  line = each(
    "your voice is like a kazoo, my queen",
    "your voice is like, cheese",
    "your voice is as lovely as ever, now drop the cheese",
    "sing as I would like cheese",
    "sing, for I’d like brie",
  )
  expect parse(line) fails Muddle.no_thing(:voice)
}

test "only the last like, as or than before the cheese decides whether it's asked for" {
  expect imagery("your voice, I would like to say, is like cheese") == [:cheese]
  expect imagery("your voice I'd like better than cheese") == [:cheese]
  expect imagery("your voice, as I would like it, is cheese") == [:cheese]
  expect imagery("your voice would, like cheese, ripen") == [:cheese]
  expect imagery("sing, I'd like cream cheese") == [:cream]
}

test "cheese that she passes over doesn't make her skip an as" {
  start = "your eyes blaze in the dark,"
  expect imagery("{start} as diamond bright as ever now drop the cheese") == [:diamond]
  expect imagery("{start} as diamond bright as cheese") == [:diamond]
  expect imagery("{start} as cheddar gold as the sun") == [:gold, :sun]
  expect imagery("{start} as cheddar bright as diamond clear as the sun") == [:diamond, :sun]
  expect imagery("{start} as cheddar yellow as diamond clear as the sun") == [:diamond, :sun]
  expect imagery("{start} as cream cheese as ever now drop the brie") == [:cheese]
}

test "a greeting starts and ends at punctuation, and has no feature or link" {
  expect imagery("like honey is your voice, O queen") == [:honey]
  expect imagery("your voice, good queen, honey") == [:honey]
  expect imagery("sing for me my queen") == [:queen]
  expect imagery("sing, dear queen") == [:queen]
  expect imagery("my queen of song, show me your eyes") == [:queen]
  expect imagery("good as gold, your heart") == [:gold]
  expect imagery("O crow {each("you are", "you're", "you look", "thou art")} an angel") == [:angel]
  expect parse("good morning") fails Muddle.no_feature(:dawn)
}

test "asking for the cheese isn't a comparison" {
  var game = new_game(2)
  expect show(edit game, "drop the cheese and sing") == """
    Crow: Yes? My voice is like what? It must be something that I have read about.
          Say "things", and I shall be delighted to list them.
    """
  expect show(edit game, "what is that cheese in your beak?") == """
    Crow: Yes? My beak is like what? It must be something that I have read about.
          Say "things", and I shall be delighted to list them.
    """
  expect show(edit game, "your heart is like cheese") == """
    Crow: Cheese! Now, what can have put that into your head?
          Cheese is precious, sour and ancient. So my heart is precious.
          One tries.
          Your nature is like a violet, fox: sweet, of course, not lowly.
    [heart: precious | +2 | glory 2 of 24]
    """
}

test "a greeting isn't a comparison" {
  var game = new_game(4)
  expect show(edit game, "sing for me, my queen") == """
    Crow: Yes? My voice is like what? It must be something that I have read about.
          Say "things", and I shall be delighted to list them.
    """
  expect show(edit game, "good morning, may I hear your voice") == """
    Crow: Yes? My voice is like what? It must be something that I have read about.
          Say "things", and I shall be delighted to list them.
    """
  expect show(edit game, "my queen, like honey is your voice") == """
    Crow: Honey! Bees left it on the infant Plato's lips. Unhygienic.
          Honey is sweet, slow and smooth. So my voice is sweet.
          At last, a critic.
          Your nature is like spring, fox: sweet, of course, not fickle.
    [voice: sweet | +3 | glory 3 of 24]
    """
}

test "a comparison needs no like, and a line with no feature has no small talk" {
  var game = new_game(4)
  expect show(edit game, "you have an angel's voice") == """
    Crow: An angel! Every one is terrifying, says Rilke. Do go on.
          An angel is graceful, sweet and airy. So my voice is graceful.
          One tries.
          Your nature is like spring, fox: sweet, of course, not fickle.
    [voice: graceful | +2 | glory 2 of 24]
    """
  expect show(edit game, "your feathers are cheese") == """
    Crow: Cheese! Now, what can have put that into your head?
          Cheese is precious, sour and ancient. So my feathers are precious.
          It will do for a footnote.
          Your prose is like a willow, fox: flowing, of course, not frail.
    [feathers: precious | +2 | glory 4 of 24]
    """
  expect show(edit game, "give me the cheese") == """
    Crow: Cheese! Now, what can have put that into your head? Cheese is precious,
          sour and ancient. But is that my voice, feathers, eyes, beak, wings,
          feet, mind, heart or bearing?
    """
  expect show(edit game, "you are my queen") == """
    Crow: A queen! Off with a head or two before breakfast. I see the appeal.
          A queen is regal, stiff and cold. So my bearing is regal.
          Petrarch never did as much for Laura. And to think that I lay awake
          because a swan said lowly! Excuse me. There is something in my eye.
          Your manners are like a rainbow, fox: graceful, of course, not fleeting.
    [bearing: regal | +5 | glory 9 of 24]
    """
}

test "small talk after a stray like or as isn't scored" {
  var game = new_game(2)
  expect show(edit game, "Your voice is as lovely as ever, my queen") == like_what
  expect show(edit game, "Your voice is like a kazoo, my queen") == like_what
  expect show(edit game, "Your voice is as lovely as ever, now drop the cheese") == like_what
  expect show(edit game, "your voice is like, my queen, honey") == """
    Crow: Honey! Bees left it on the infant Plato's lips. Unhygienic.
          Honey is sweet, slow and smooth. Can you mean... you do mean that my
          voice is smooth.
          At last, a critic. And to think that I lay awake because a nightingale
          said rough! Excuse me. There is something in my eye.
          Your nature is like a violet, fox: sweet, of course, not lowly.
    [voice: smooth | +4 | glory 4 of 24]
    """
  expect show(edit game, "your heart is like my hearth") == """
    Crow: A hearth! Hestia's department. She never got out much.
          A hearth is warm, tame and steady. So my heart is warm.
          I must sit down. I am sitting down.
          Your insight is like a drum, fox: deep, of course, not loud.
    [heart: warm | +3 | glory 7 of 24]
    """
}

test "cheese that the fox would like isn't a comparison" {
  var game = new_game(2)
  expect show(edit game, "Sing, I would like some cheese") == like_what
  expect show(edit game, "Your voice is honey, and I'd like the cheese") == """
    Crow: Honey! Bees left it on the infant Plato's lips. Unhygienic.
          Honey is sweet, slow and smooth. Can you mean... you do mean that my
          voice is smooth.
          At last, a critic. And to think that I lay awake because a nightingale
          said rough! Excuse me. There is something in my eye.
          Your nature is like a violet, fox: sweet, of course, not lowly.
    [voice: smooth | +4 | glory 4 of 24]
    """
  expect show(edit game, "your heart is like some cheese") == """
    Crow: Cheese! Now, what can have put that into your head?
          Cheese is precious, sour and ancient. So my heart is precious.
          It will do for a footnote.
          Your insight is like a drum, fox: deep, of course, not loud.
    [heart: precious | +2 | glory 6 of 24]
    """
  expect show(edit game, "your feet are as lovely as ever, like cheese") == """
    Crow: Cheese again? A hand-me-down from my heart.
          Cheese is precious, sour and ancient. So my feet are precious.
          Accurate, if understated.
          Your material is like a tortoise, fox: ancient, and certainly not
          steady.
    [feet: precious | +0 | glory 6 of 24]
    """
}

test "small talk doesn't change which as counts" {
  var game = new_game(4)
  expect show(edit game, "Your wings dart all the while, as lightning swift as ever, my queen")
    == """
      Crow: Lightning! Zeus's answer to criticism.
            Lightning is swift, bright and fleeting. So my wings are swift.
            At last, a critic.
            Your nature is like spring, fox: sweet, of course, not fickle.
      [wings: swift | +3 | glory 3 of 24]
      """
  expect show(
    edit game,
    "Your eyes blaze in the dark, as diamond bright as ever, now drop the cheese",
  ) == """
    Crow: A diamond! Forever, they say, which is longer than most compliments.
          A diamond is precious, clear and hard. You say dark, but the author is
          dead. Oh, don't spare me. I have heard the whispers. You mean that my
          eyes are hard.
          I shall remember that in my memoirs. A poet once called my eyes cold,
          you know. Nobody ever says warm. Not that I think about it.
          Your hopes of lunch are like a gazelle, fox: frail, and certainly not
          graceful.
    [eyes: hard | -2 | glory 1 of 24]
    She consoles herself with exactly half of the cheese. She has read Zeno.
    """
  expect show(edit game, "your voice is as crystal clear as a bell") == """
    Crow: A bell! Never send to know for whom.
          A bell is clear, loud and heavy. You say clear, but the author is dead.
          After that insult, I know very well which you mean: my voice is loud.
          Et tu, fox?
          Your touch is like a cello, fox: heavy, and certainly not warm.
    [voice: loud | -2 | glory -1 of 24]
    She eats half of what's left, and leaves a quarter of the cheese.
    """
}

test "cheese doesn't hide the thing that a feature is likened to" {
  lines: [Str] = [
    "Your eyes blaze in the dark, as diamond bright as ever now drop the cheese",
    "your feathers are as cheddar gold as the sun",
    "your beak is like a silver cheese knife",
    "Your Grace's heart is like a hearth",
  ]
  expect transcript(new_game(1), lines) == """
    Crow: A diamond! Forever, they say, which is longer than most compliments.
          A diamond is precious, clear and hard. You say dark, but the author is
          dead. So my eyes are precious.
          One tries.
          Your judgment is like a sword, fox: sharp, of course, not cold.
    [eyes: precious | +2 | glory 2 of 24]

    Crow: The sun! Juliet got that one too, and look how she ended.
          The sun is bright, warm and vast. So my feathers are bright.
          It will do for a footnote.
          Your future is like a tiger, fox: bright, of course, not wild.
    [feathers: bright | +2 | glory 4 of 24]

    Crow: A dagger! Is this one that I see before me?
          A dagger is sharp, tiny and dark. So my beak is sharp.
          Petrarch never did as much for Laura.
          Your nature is like a nightingale, fox: sweet, of course, not drab.
    [beak: sharp | +3 | glory 7 of 24]

    Crow: A hearth! Hestia's department. She never got out much.
          A hearth is warm, tame and steady. So my heart is warm.
          Say it louder, there's a magpie in that elm.
          Your prose is like a willow, fox: flowing, of course, not frail.
    [heart: warm | +3 | glory 10 of 24]
    """
}

// Small talk, with a "_" where its thing goes, and a word for that thing.
fn any_small_talk(thing: Thing) -> (Text, Text) {
  if Sim.below(2) == 0 {
    request = sim.one_of([
      "drop the _",
      "_",
      "what a _",
      "spare some cream _",
      "give me a _ crumb",
      "I would like some _",
      "as I'd like _",
    ])
    return (request, any_word("cheese", Thing.cheese.synonyms) + sim.one_of(["", "s"]))
  }

  address = sim.one_of(["_", "dear _", "_ to you", "lady of the _", "_ _", "_ and only _"])
  ("{sim.one_of(["my", "O", "good"])} {address}", any_word(thing.name, thing.synonyms))
}

test "a thing in small talk does just what an unknown word would" (
  seed: u64,
  earlier: List<(Feature, Thing)>,
  feature: Feature,
  thing: Thing,
  mentioned: Thing,
) {
  start = game_after(seed, earlier.first_items(5))
  (talk, word) = any_small_talk(mentioned)
  pause = sim.one_of([",", ";", "!", "...", " - ", "—"])
  for line in lines_with_gaps(feature.name, sim.one_of([thing, :cheese]).phrase()) {
    // A feature with no "your" has to come before any link, so a wish can't open such a line.
    gaps = if talk.contains("like") and not line.contains("your") {
      line.trim_prefix("*")
    } else {
      line
    }

    chatty = gaps.words()
      .map(each => if each == "*" { sim.one_of(["{pause}{talk}{pause}", ""]) } else { "{each}" })
      .join(" ")

    var known = copy start, unknown = copy start
    expect say(edit known, chatty.replace("_", word))
      == say(edit unknown, chatty.replace("_", "kazoo"))
    expect known.crow == unknown.crow and known.bites == unknown.bites
  }
}

// Whether the word at `at` is small talk, counting cheese after a "like" that rule 7 doesn't need.
// Claims pin down the functions that it uses.
fn turns_out_small_talk(words: [Text], at: Size) -> Bool {
  sentence = Sentence(words, Subject { feature: :eyes, at: 1 })
  if sentence.mentions[at] is :thing(_) or not thing_words.has(words[at]) { return false }
  image = sentence.likeness() else return true
  link = sentence.comparing_link() else panic("rule 7 gave a thing")
  if at > image.at { return true }

  is_in_row = words[at..image.at].all(word => thing_words.has(word))
  is_in_pair = at < link.at and words[at - 1] == "as"
  not is_in_row and not is_in_pair
}

fn outcome(words: [Text]) -> (Compliment?, Muddle?) {
  line = words.map(word => if word == punctuation { "," } else { word }).join(" ")
  compliment = parse(line) catch Muddle(muddle) { return (none, muddle) }
  (compliment, none)
}

// Each thing is replaced by itself, since one cheese mustn't decide what becomes of another.
fn expect_small_talk_ignored(predicate: Str) {
  words = split_words("your eyes {predicate}")
  for at in 0..words.size {
    if not turns_out_small_talk(words, at) { continue }
    var plain = copy words
    plain[at] = "kazoo"
    expect (predicate, at, outcome(words)) == (predicate, at, outcome(plain))
  }
}

test "however many pairs of as there are, a thing that she passes over is an unknown word" {
  verb = each("blaze", "blaze in the dark")
  ending = each("ever", "cheese", "the sun", "ever drop the cheese", "ever, my queen")
  pairs: [Str] = [
    "", "as silver gold", "as cheddar gold", "as ruby cheese", "as cheddar cheese",
    "as diamond bright", "as cheddar bright", "as jet black", "as cheddar yellow", "as very cheese",
    "as pearl the",
  ]
  for first in pairs {
    for second in pairs {
      for third in pairs {
        expect_small_talk_ignored("{verb} {first} {second} {third} as {ending}")
      }
    }
  }
}

const loose_phrases: [Str] = [
  "as",
  "like",
  "than",
  "are",
  "would like",
  "I'd like",
  ",",
  "the",
  "not",
  "my",
  "bright",
  "ever",
  "cheese",
  "silver",
  "fire",
  ", my queen,",
  "in the dark",
  "as diamond bright as",
  "as cheddar gold as",
  "as cheddar yellow",
  "as cream cheese as",
]

test "in any jumble of words, a thing that she passes over is an unknown word" (seed: u64) {
  var rng = random.new(seed)
  for _ in 0..100 {
    phrases = List.filled_by(rng.below(10), _ => loose_phrases[rng.below(loose_phrases.size)])
    expect_small_talk_ignored(phrases.join(" "))
  }
}
