// Games against the magpie, word for word as they stand on the screen.
import ./game { Game }
import ./insecurities

fn new_game(has_rival: Bool = true) -> Game { Game(insecurities.draw(4), 4, has_rival) }

fn transcript(lines: [Str]) -> Text {
  var game = new_game()
  lines.map(line => game.respond(line).join("\n")).join("\n\n")
}

test "the opening gains a last paragraph" {
  expect new_game().opening()
    == new_game(has_rival: false).opening() + [
      "",
      "A magpie lands beside her. If he gives her more glory than you do, the cheese",
      "is his.",
    ]
}

test "the magpie has a turn after each score line, and his comparison in the fox's mouth is a repeat" {
  lines: [Str] = [
    "your bearing is like a queen",
    "please sing",
    "your voice is like a siren",
    "mirror",
  ]
  expect transcript(lines) == """
    Crow: A queen! Off with a head or two before breakfast. I see the appeal.
          A queen is regal, stiff and cold. So my bearing is regal.
          At last, a critic. And to think that I lay awake because a swan said
          lowly! Excuse me. There is something in my eye.
          Your nature is like spring, fox: sweet, of course, not fickle.
    [bearing: regal | +5 | glory 5 of 24 | fox 5, magpie 0]

    Magpie: Your voice is like a siren.
    Crow: A siren! They were birds, originally. People forget.
          A siren is sweet, wild and loud. So my voice is sweet.
          I must sit down. I am sitting down.
    [voice: sweet | +3 | glory 8 of 24 | fox 5, magpie 3]

    Crow: Yes? My voice is like what? It must be something that I have read about.
          Say "things", and I shall be delighted to list them.

    Crow: My voice, a siren, yes. I was there the first time.
          Your repertoire is like a star, fox: tiny, and certainly not bright.
    [repeated | +0 | glory 8 of 24 | fox 5, magpie 3]

    Magpie: Your feathers are like ink.
    Crow: Ink! I have drunk it, as it were.
          Ink is dark, flowing and glossy. So my feathers are dark.
          Petrarch never did as much for Laura.
    [feathers: dark | +3 | glory 11 of 24 | fox 5, magpie 6]

    Her self-portrait, with 11 glory of 24:
    - voice: sweet as a siren (+3, magpie)
    - feathers: dark as ink (+3, magpie)
    - eyes: unsung
    - beak: unsung
    - wings: unsung
    - feet: unsung
    - mind: unsung
    - heart: unsung
    - bearing: regal as a queen (+5)
    """
}

test "the magpie has a turn after each repeat, until he's lost for words" {
  lines: [Str] = [
    "your heart is like a sword",
    "your beak is like a sword",
    "your beak is like a sword",
    "your beak is like a sword",
    "your beak is like a sword",
    "your beak is like a sword",
  ]
  expect transcript(lines) == """
    Crow: A sword! Less mighty than the pen, and the pen came off a bird.
          A sword is sharp, bright and cold. So my heart is bright.
          One tries.
          Your nature is like spring, fox: sweet, of course, not fickle.
    [heart: bright | +1 | glory 1 of 24 | fox 1, magpie 0]

    Magpie: Your voice is like a shield.
    Crow: A shield! Homer stops the whole war to describe one.
          A shield is strong, steady and heavy. So my voice is strong.
          It will do for a footnote.
    [voice: strong | +2 | glory 3 of 24 | fox 1, magpie 2]

    Crow: A sword again? A hand-me-down from my heart.
          A sword is sharp, bright and cold. So my beak is sharp.
          Accurate, if understated.
          Your repertoire is like a star, fox: tiny, and certainly not bright.
    [beak: sharp | +1 | glory 4 of 24 | fox 2, magpie 2]

    Magpie: Your feathers are like steel.
    Crow: Steel! True as that, swore Troilus. To Cressida, poor boy.
          Steel is strong, cold and glossy. So my feathers are glossy.
          Say it louder, there's a jackdaw in that elm.
    [feathers: glossy | +3 | glory 7 of 24 | fox 2, magpie 5]

    Crow: My beak, a sword, yes. I was there the first time.
          Your material is like an owl, fox: ancient, and certainly not wise.
    [repeated | +0 | glory 7 of 24 | fox 2, magpie 5]

    Magpie: Your eyes are like a dagger.
    Crow: A dagger! Is this one that I see before me?
          A dagger is sharp, tiny and dark. Oh, don't spare me. I have heard the
          whispers. You mean that my eyes are tiny.
          I have had kinder notices from scarecrows. A poet once called my eyes
          cold, you know. Nobody ever says warm. Not that I think about it.
    [eyes: tiny | -2 | glory 5 of 24 | fox 2, magpie 3]

    Crow: My beak, a sword, yes. I was there the first time.
          Your conversation is like a phoenix, fox: endless, and certainly not
          bright.
    [repeated | +0 | glory 5 of 24 | fox 2, magpie 3]

    Magpie: Your wings are like an arrow.
    Crow: An arrow! Zeno proved that it never arrives. Do get to the point.
          An arrow is swift, sharp and stiff. After that insult, I know very well
          which you mean: my wings are stiff.
          I shall remember that in my memoirs.
    [wings: stiff | -2 | glory 3 of 24 | fox 2, magpie 1]

    Crow: My beak, a sword, yes. I was there the first time.
          Your repertoire is like a nightingale, fox: tiny, and certainly not
          sweet.
    [repeated | +0 | glory 3 of 24 | fox 2, magpie 1]

    Magpie: Your wings are like a hammer.
    Crow: A hammer! Nietzsche philosophized with one.
          A hammer is blunt, strong and loud. So my wings are strong.
          Oh! Oh, that is going on my tombstone.
    [wings: strong | +3 | glory 6 of 24 | fox 2, magpie 4]

    Crow: My beak, a sword, yes. I was there the first time.
          Your material is like a goddess, fox: ancient, and certainly not regal.
    [repeated | +0 | glory 6 of 24 | fox 2, magpie 4]

    The magpie is lost for words.
    """
}
