// Games with a courteous fox, word for word as they stand on the screen.
import ./compliments { like_what }
import ./helpers { new_game, show, transcript }

test "small talk after a stray like or as isn't scored" {
  var game = new_game(2)
  expect show(edit game, "Your voice is as lovely as ever, my queen") == like_what
  expect show(edit game, "Your voice is like a kazoo, my queen") == like_what
  expect show(edit game, "Your voice is as lovely as ever, now drop the cheese") == like_what
  expect show(edit game, "your voice is like, my queen, honey") == """
    Crow: Honey! Bees left it on the infant Plato's lips. Unhygienic.
          Honey is sweet, slow and smooth. Can you mean... you do mean that my
          voice is smooth.
          At last, a critic. And to think that I lay awake because a nightingale
          said rough! Excuse me. There is something in my eye.
          Your nature is like a violet, fox: sweet, of course, not lowly.
    [voice: smooth | +4 | glory 4 of 24]
    """
  expect show(edit game, "your heart is like my hearth") == """
    Crow: A hearth! Hestia's department. She never got out much.
          A hearth is warm, tame and steady. So my heart is warm.
          I must sit down. I am sitting down.
          Your insight is like a drum, fox: deep, of course, not loud.
    [heart: warm | +3 | glory 7 of 24]
    """
}

test "cheese that the fox would like isn't a comparison" {
  var game = new_game(2)
  expect show(edit game, "Sing, I would like some cheese") == like_what
  expect show(edit game, "Your voice is honey, and I'd like the cheese") == """
    Crow: Honey! Bees left it on the infant Plato's lips. Unhygienic.
          Honey is sweet, slow and smooth. Can you mean... you do mean that my
          voice is smooth.
          At last, a critic. And to think that I lay awake because a nightingale
          said rough! Excuse me. There is something in my eye.
          Your nature is like a violet, fox: sweet, of course, not lowly.
    [voice: smooth | +4 | glory 4 of 24]
    """
  expect show(edit game, "your heart is like some cheese") == """
    Crow: Cheese! Now, what can have put that into your head?
          Cheese is precious, sour and ancient. So my heart is precious.
          It will do for a footnote.
          Your insight is like a drum, fox: deep, of course, not loud.
    [heart: precious | +2 | glory 6 of 24]
    """
  expect show(edit game, "your feet are as lovely as ever, like cheese") == """
    Crow: Cheese again? A hand-me-down from my heart.
          Cheese is precious, sour and ancient. So my feet are precious.
          Accurate, if understated.
          Your material is like a tortoise, fox: ancient, and certainly not
          steady.
    [feet: precious | +0 | glory 6 of 24]
    """
}

test "small talk doesn't change which as counts" {
  var game = new_game(4)
  expect show(edit game, "Your wings dart all the while, as lightning swift as ever, my queen")
    == """
      Crow: Lightning! Zeus's answer to criticism.
            Lightning is swift, bright and fleeting. So my wings are swift.
            At last, a critic.
            Your nature is like spring, fox: sweet, of course, not fickle.
      [wings: swift | +3 | glory 3 of 24]
      """
  expect show(
    edit game,
    "Your eyes blaze in the dark, as diamond bright as ever, now drop the cheese",
  ) == """
    Crow: A diamond! Forever, they say, which is longer than most compliments.
          A diamond is precious, clear and hard. You say dark, but the author is
          dead. Oh, don't spare me. I have heard the whispers. You mean that my
          eyes are hard.
          I shall remember that in my memoirs. A poet once called my eyes cold,
          you know. Nobody ever says warm. Not that I think about it.
          Your hopes of lunch are like a gazelle, fox: frail, and certainly not
          graceful.
    [eyes: hard | -2 | glory 1 of 24]
    She consoles herself with exactly half of the cheese. She has read Zeno.
    """
  expect show(edit game, "your voice is as crystal clear as a bell") == """
    Crow: A bell! Never send to know for whom.
          A bell is clear, loud and heavy. You say clear, but the author is dead.
          After that insult, I know very well which you mean: my voice is loud.
          Et tu, fox?
          Your touch is like a cello, fox: heavy, and certainly not warm.
    [voice: loud | -2 | glory -1 of 24]
    She eats half of what's left, and leaves a quarter of the cheese.
    """
}

test "you're and thou art end a list of features, as you are does" {
  var game = new_game(2)
  expect show(edit game, "Your eyes sparkle, and you're a beauty, like a star") == """
    Crow: A star! Keats wished to be as steadfast, and coughed.
          A star is bright, tiny and steady. So my eyes are bright.
          At last, a critic.
          Your nature is like a violet, fox: sweet, of course, not lowly.
    [eyes: bright | +3 | glory 3 of 24]
    """
  expect show(edit game, "Your feathers shine when you're out and in flight, like silk") == """
    Crow: Silk! When Julia went in it, Herrick had to lie down.
          Silk is smooth, glossy and frail. So my feathers are smooth.
          It will do for a footnote.
          Your insight is like a drum, fox: deep, of course, not loud.
    [feathers: smooth | +2 | glory 5 of 24]
    """
  expect show(edit game, "Your mind sparkles, and thou art a beauty, like an owl") == """
    Crow: An owl! A reputation built entirely on staring.
          An owl is wise, quiet and ancient. So my mind is wise.
          Petrarch never did as much for Laura. An owl once called my mind
          shallow, you know. Nobody ever says deep. Not that I think about it.
          Your coat is like summer, fox: warm, of course, not fleeting.
    [mind: wise | +3 | glory 8 of 24]
    """
  expect show(edit game, "your eyes and beak are like gold") == """
    Crow: One part of me at a time, fox. I like to savor.
    """
}

test "cheese doesn't hide the thing that a feature is likened to" {
  lines: [Str] = [
    "Your eyes blaze in the dark, as diamond bright as ever now drop the cheese",
    "your feathers are as cheddar gold as the sun",
    "your beak is like a silver cheese knife",
    "Your Grace's heart is like a hearth",
  ]
  expect transcript(new_game(1), lines) == """
    Crow: A diamond! Forever, they say, which is longer than most compliments.
          A diamond is precious, clear and hard. You say dark, but the author is
          dead. So my eyes are precious.
          One tries.
          Your judgment is like a sword, fox: sharp, of course, not cold.
    [eyes: precious | +2 | glory 2 of 24]

    Crow: The sun! Juliet got that one too, and look how she ended.
          The sun is bright, warm and vast. So my feathers are bright.
          It will do for a footnote.
          Your future is like a tiger, fox: bright, of course, not wild.
    [feathers: bright | +2 | glory 4 of 24]

    Crow: A dagger! Is this one that I see before me?
          A dagger is sharp, tiny and dark. So my beak is sharp.
          Petrarch never did as much for Laura.
          Your nature is like a nightingale, fox: sweet, of course, not drab.
    [beak: sharp | +3 | glory 7 of 24]

    Crow: A hearth! Hestia's department. She never got out much.
          A hearth is warm, tame and steady. So my heart is warm.
          Say it louder, there's a magpie in that elm.
          Your prose is like a willow, fox: flowing, of course, not frail.
    [heart: warm | +3 | glory 10 of 24]
    """
}

test "after a title, you're is refused where you are isn't, and we'd like is a comparison" {
  lines: [Str] = [
    "Your Majesty, you're a beauty, and your eyes are like stars",
    "Your Majesty, you are a beauty, and your eyes are like stars",
    "Sing, we'd like some cheese",
    "Sorry?",
    "sorry",
  ]
  expect transcript(new_game(2), lines) == """
    Crow: One part of me at a time, fox. I like to savor.

    Crow: A star! Keats wished to be as steadfast, and coughed.
          A star is bright, tiny and steady. So my eyes are bright.
          At last, a critic.
          Your nature is like a violet, fox: sweet, of course, not lowly.
    [eyes: bright | +3 | glory 3 of 24]

    Crow: Cheese! Now, what can have put that into your head?
          Cheese is precious, sour and ancient. Oh, don't spare me. I have heard
          the whispers. You mean that my voice is sour.
          I shall remember that in my memoirs. A nightingale once called my voice
          rough, you know. Nobody ever says smooth. Not that I think about it.
          Your hopes of lunch are like crystal, fox: frail, and certainly not
          clear.
    [voice: sour | -3 | glory 0 of 24]
    She consoles herself with exactly half of the cheese. She has read Zeno.

    Crow: I don't hear myself in that. You might mention my voice, feathers, eyes,
          beak, wings, feet, mind, heart or bearing, and say what it is like.

    Crow: My voice, cheese? I shall forget it, fox. Just this once.
    [withdrawn | +3 | glory 3 of 24]
    """
}
