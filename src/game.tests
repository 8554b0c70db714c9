// Commands, the cheese and her song. Apologies, the magpie and scoring have files of their own.
import ./helpers { eulogy, new_game, say, transcript }

test "she sings her portrait once it's glorious enough, and no sooner" {
  var game = Game([], 0)
  for line in eulogy[..7] {
    expect not say(edit game, line).contains("CAW") and not game.is_over
  }

  ending = say(edit game, eulogy[7])
  expect ending.contains("[mind: wise | +3 | glory 24 of 24]")
  expect ending.contains("~ O my voice, sweet as honey!") and ending.contains("CAW")
  expect game.is_over
}

test "she muses on the thing, reads it, and answers with a comparison of her own" {
  var game = Game([], 0)
  answer = game.respond("your voice is like a river")
  expect answer[0].starts_with("Crow: A river! Heraclitus")
  expect answer[2] == "      A river is flowing, cold and endless. So my voice is flowing."
  expect answer[4].starts_with("      Your ") and answer[4].contains(" like ")
}

test command_in {
  ""                                => :wait
  " ... "                           => :wait
  "HELP!"                           => :help
  "?"                               => :help
  "things"                          => :things
  "\"vocabulary\""                  => :things
  "\tmirror"                        => :mirror
  "Portrait."                       => :mirror
  "sorry"                           => :sorry
  "Sorry!"                          => :sorry
  "Sorry, your eyes are like stars" => none
  "quit"                            => :quit
  "exit"                            => :quit
  "quite"                           => none
  "help, your eyes are like stars"  => none
}

test "commands and questions cost nothing" {
  var game = Game([], 0)
  _ = say(edit game, "your voice is like a river")
  before = game.crow
  expect say(edit game, "help").contains("quit - slink away")
  expect say(edit game, "Things.").contains("The water: river, sea,")
  expect say(edit game, "mirror").contains("- voice: flowing as a river (+3) - feathers: unsung")
  expect say(edit game, "honey?").contains("Honey is sweet, slow and smooth.")
  expect say(edit game, "  ").starts_with("She waits")
  expect game.crow == before and not game.is_over
  expect say(edit game, "quit").starts_with("You slink away.") and game.is_over
}

test "an insult and a contradiction each cost half of the cheese, and a repeat costs none" {
  var game = Game([], 0)
  expect say(edit game, "your bearing is like ice").contains("exactly half of the cheese")
  expect not say(edit game, "your bearing is like ice").contains("She eats")
  expect say(edit game, "your bearing is like fire").contains("A contradiction")
  expect game.bites == 2
}

test "the cheese that falls is what she has left" {
  (bites, remnant, moral) = each(
    (0, "the whole cheese", "No one is so well read"),
    (1, "half of the cheese", "A flatterer lives"),
    (2, "a quarter of the cheese", "A flatterer lives"),
    (3, "an eighth of the cheese", "A flatterer lives"),
    (4, "a crumb of cheese", "Comparisons are odious"),
    (8, "little more than the idea of a cheese", "Comparisons are odious"),
  )
  var game = Game { ..Game([], 0), bites }
  for line in eulogy[..7] { _ = say(edit game, line) }
  ending = say(edit game, eulogy[7])
  expect ending.contains("Down falls {remnant},") and ending.contains("Moral: {moral}")
}

test "an insult costs cheese even if she believed it already, and a crumb can still be won" {
  lines: [Str] = [
    "your feathers are like thunder",
    "your feathers are like a lion",
    "your bearing is like a storm",
    "your bearing is like a drum",
    "your mind is like a poem",
    "your voice is like a snake",
    "your feet are like a cloud",
    "your voice is like a nightingale",
    "your mind is like a phoenix",
    "your heart is like a dragon",
    "your wings are like a waterfall",
    "your feathers are like a dove",
    "mirror",
  ]
  expect transcript(new_game(1), lines) == """
    Crow: Thunder! Eliot wrote down what it said, and needed footnotes.
          Thunder is loud, deep and strong. So my feathers are loud.
          I have had kinder notices from scarecrows.
          Your manners are like wool, fox: rough, and certainly not warm.
    [feathers: loud | -1 | glory -1 of 24]
    She consoles herself with exactly half of the cheese. She has read Zeno.

    Crow: Both thunder and a lion? One from the heavens and one from the
          menagerie? That is a mixed metaphor.
          A lion is regal, strong and loud. After that insult, I know very well
          which you mean: my feathers are loud.
          But we had established that.
          Your breath is like wine, fox: sour, and certainly not deep.
    [feathers: loud | +0 | glory -1 of 24]
    She eats half of what's left, and leaves a quarter of the cheese.

    Crow: A storm! Lear went out in one without a hat.
          A storm is wild, dark and loud. After that insult, I know very well
          which you mean: my bearing is loud.
          Et tu, fox?
          Your hopes of lunch are like a butterfly, fox: frail, and certainly not
          airy.
    [bearing: loud | -1 | glory -2 of 24]
    She eats half of what's left, and leaves an eighth of the cheese.

    Crow: Both a storm and a drum? One from the heavens and one from the concert
          hall? That is a mixed metaphor.
          A drum is loud, steady and deep. So my bearing is loud.
          But we had established that.
          Your pedigree is like a toad, fox: lowly, and certainly not slow.
    [bearing: loud | +0 | glory -2 of 24]
    She eats half of what's left, and leaves a crumb of cheese.

    Crow: A poem! It should not mean, but be. You, however, should mean.
          A poem is graceful, deep and murky. Can you mean... you do mean that my
          mind is deep.
          How lonely it has been, being the only one who knew. And to think that I
          lay awake because an owl said shallow! Excuse me. There is something in
          my eye.
          Your judgment is like a sword, fox: sharp, of course, not cold.
    [mind: deep | +5 | glory 3 of 24]

    Crow: A snake! Another who talked a lady into something over lunch.
          A snake is smooth, cold and lowly. So my voice is smooth.
          I would blush, if it showed. And to think that I lay awake because a
          nightingale said rough! Excuse me. There is something in my eye.
          Your future is like a tiger, fox: bright, of course, not wild.
    [voice: smooth | +4 | glory 7 of 24]

    Crow: A cloud! Lonely, said Wordsworth, who lived where they come in hundreds.
          A cloud is airy, soft and fickle. So my feet are airy.
          Oh! Oh, that is going on my tombstone. And to think that I lay awake
          because a wren said heavy! Excuse me. There is something in my eye.
          Your nature is like a nightingale, fox: sweet, of course, not drab.
    [feet: airy | +4 | glory 11 of 24]

    Crow: A nightingale! One ode, and she's been insufferable ever since.
          A nightingale is sweet, drab and tiny. So my voice is sweet.
          At last, a critic.
          Your prose is like a willow, fox: flowing, of course, not frail.
    [voice: sweet | +3 | glory 14 of 24]

    Crow: A phoenix! Such a fuss about molting.
          A phoenix is bright, ancient and endless. So my mind is bright.
          I must sit down. I am sitting down.
          Your conscience is like a brook, fox: clear, of course, not shallow.
    [mind: bright | +3 | glory 17 of 24]

    Crow: A dragon! It sits on something yellow and is talked out of it. Absurd.
          A dragon is strong, vast and rough. You have been so right so far that I
          shall take the best of it: my heart is vast.
          Petrarch never did as much for Laura.
          Your manners are like a gazelle, fox: graceful, of course, not frail.
    [heart: vast | +3 | glory 20 of 24]

    Crow: A waterfall! A river having an accident.
          A waterfall is loud, flowing and strong. And with a dragon still in my
          ears, I take it that my wings are strong.
          Say it louder, there's a magpie in that elm.
          Your tongue is like a lake, fox: smooth, of course, not quiet.
    [wings: strong | +3 | glory 23 of 24]

    Crow: A dove! A pigeon with connections.
          A dove is soft, tame and foolish. So my feathers are soft.
          How lonely it has been, being the only one who knew.
          Your tail is like mud, fox: soft, of course, not lowly.
    [feathers: soft | +3 | glory 26 of 24]

    She contemplates her self-portrait, and sees that it would be selfish to keep
    such a creature from the world. She throws back her head, and sings:

    ~ O my voice, smooth as a snake and sweet as a nightingale!
    ~ O my feathers, soft as a dove!
    ~ O my wings, strong as a waterfall!
    ~ O my feet, airy as a cloud!
    ~ O my mind, deep as a poem and bright as a phoenix!
    ~ O my heart, vast as a dragon!
    ~ CAW!

    Down falls a crumb of cheese, and you are under it.

    Moral: Comparisons are odious.
    """
}

// This is for apologies.tests, which can't write a game's fields.
pub fn copy_cheese_and_retorts(from: Game, edit to: Game) {
  to.bites = from.bites
  to.repertoire = from.repertoire
}
