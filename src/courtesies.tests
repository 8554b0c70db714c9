// Games with a courteous fox, word for word as they stand on the screen.
import ./compliments { like_what }
import ./helpers { new_game, show, transcript }

test "small talk after a stray like or as isn't scored" {
  var game = new_game(2)
  expect show(edit game, "Your voice is as lovely as ever, my queen") == like_what
  expect show(edit game, "Your voice is like a kazoo, my queen") == like_what
  expect show(edit game, "Your voice is as lovely as ever, now drop the cheese") == like_what
  expect show(edit game, "your voice is like, my queen, honey") == """
    Crow: Honey! Bees left it on the infant Plato's lips. Unhygienic.
          Honey is sweet, slow and smooth. Can you mean... you do mean that my
          voice is smooth.
          At last, a critic. And to think that I lay awake because a nightingale
          said rough! Excuse me. There is something in my eye.
          Your nature is like a violet, fox: sweet, of course, not lowly.
    [voice: smooth | +4 | glory 4 of 24]
    """
  expect show(edit game, "your heart is like my hearth") == """
    Crow: A hearth! Hestia's department. She never got out much.
          A hearth is warm, tame and steady. So my heart is warm.
          I must sit down. I am sitting down.
          Your insight is like a drum, fox: deep, of course, not loud.
    [heart: warm | +3 | glory 7 of 24]
    """
}

test "cheese that the fox would like isn't a comparison" {
  var game = new_game(2)
  expect show(edit game, "Sing, I would like some cheese") == like_what
  expect show(edit game, "Your voice is honey, and I'd like the cheese") == """
    Crow: Honey! Bees left it on the infant Plato's lips. Unhygienic.
          Honey is sweet, slow and smooth. Can you mean... you do mean that my
          voice is smooth.
          At last, a critic. And to think that I lay awake because a nightingale
          said rough! Excuse me. There is something in my eye.
          Your nature is like a violet, fox: sweet, of course, not lowly.
    [voice: smooth | +4 | glory 4 of 24]
    """
  expect show(edit game, "your heart is like some cheese") == """
    Crow: Cheese! Now, what can have put that into your head?
          Cheese is precious, sour and ancient. So my heart is precious.
          It will do for a footnote.
          Your insight is like a drum, fox: deep, of course, not loud.
    [heart: precious | +2 | glory 6 of 24]
    """
  expect show(edit game, "your feet are as lovely as ever, like cheese") == """
    Crow: Cheese again? A hand-me-down from my heart.
          Cheese is precious, sour and ancient. So my feet are precious.
          Accurate, if understated.
          Your material is like a tortoise, fox: ancient, and certainly not
          steady.
    [feet: precious | +0 | glory 6 of 24]
    """
}

test "small talk doesn't change which as counts" {
  var game = new_game(4)
  expect show(edit game, "Your wings dart all the while, as lightning swift as ever, my queen")
    == """
      Crow: Lightning! Zeus's answer to criticism.
            Lightning is swift, bright and fleeting. So my wings are swift.
            At last, a critic.
            Your nature is like spring, fox: sweet, of course, not fickle.
      [wings: swift | +3 | glory 3 of 24]
      """
  expect show(
    edit game,
    "Your eyes blaze in the dark, as diamond bright as ever, now drop the cheese",
  ) == """
    Crow: A diamond! Forever, they say, which is longer than most compliments.
          A diamond is precious, clear and hard. You say dark, but the author is
          dead. Oh, don't spare me. I have heard the whispers. You mean that my
          eyes are hard.
          I shall remember that in my memoirs. A poet once called my eyes cold,
          you know. Nobody ever says warm. Not that I think about it.
          Your hopes of lunch are like a gazelle, fox: frail, and certainly not
          graceful.
    [eyes: hard | -2 | glory 1 of 24]
    She consoles herself with exactly half of the cheese. She has read Zeno.
    """
  expect show(edit game, "your voice is as crystal clear as a bell") == """
    Crow: A bell! Never send to know for whom.
          A bell is clear, loud and heavy. You say clear, but the author is dead.
          After that insult, I know very well which you mean: my voice is loud.
          Et tu, fox?
          Your touch is like a cello, fox: heavy, and certainly not warm.
    [voice: loud | -2 | glory -1 of 24]
    She eats half of what's left, and leaves a quarter of the cheese.
    """
}

test "cheese doesn't hide the thing that a feature is likened to" {
  lines: [Str] = [
    "Your eyes blaze in the dark, as diamond bright as ever now drop the cheese",
    "your feathers are as cheddar gold as the sun",
    "your beak is like a silver cheese knife",
    "Your Grace's heart is like a hearth",
  ]
  expect transcript(new_game(1), lines) == """
    Crow: A diamond! Forever, they say, which is longer than most compliments.
          A diamond is precious, clear and hard. You say dark, but the author is
          dead. So my eyes are precious.
          One tries.
          Your judgment is like a sword, fox: sharp, of course, not cold.
    [eyes: precious | +2 | glory 2 of 24]

    Crow: The sun! Juliet got that one too, and look how she ended.
          The sun is bright, warm and vast. So my feathers are bright.
          It will do for a footnote.
          Your future is like a tiger, fox: bright, of course, not wild.
    [feathers: bright | +2 | glory 4 of 24]

    Crow: A dagger! Is this one that I see before me?
          A dagger is sharp, tiny and dark. So my beak is sharp.
          Petrarch never did as much for Laura.
          Your nature is like a nightingale, fox: sweet, of course, not drab.
    [beak: sharp | +3 | glory 7 of 24]

    Crow: A hearth! Hestia's department. She never got out much.
          A hearth is warm, tame and steady. So my heart is warm.
          Say it louder, there's a magpie in that elm.
          Your prose is like a willow, fox: flowing, of course, not frail.
    [heart: warm | +3 | glory 10 of 24]
    """
}
