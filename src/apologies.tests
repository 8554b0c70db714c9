// Games in which the fox says sorry, word for word as they stand on the screen.
import ./game { Game }
import ./insecurities

fn transcript(lines: [Str], has_rival: Bool = false) -> Text {
  var game = Game(insecurities.draw(4), 4, has_rival)
  lines.map(line => game.respond(line).join("\n")).join("\n\n")
}

test "an apology takes back an insult, which no longer stings" {
  lines: [Str] = [
    "your feathers are like snow",
    "your voice is like a river",
    "sorry",
    "mirror",
    "your wings are like the wind",
  ]
  expect transcript(lines) == """
    Crow: Snow! Where are those of yesteryear? Villon never found out.
          Snow is soft, cold, quiet and bright. So my feathers are soft.
          At last, a critic.
          Your nature is like spring, fox: sweet, of course, not fickle.
    [feathers: soft | +3 | glory 3 of 24]

    Crow: A river! Heraclitus says that one can't step into it twice. I'd remember
          that.
          A river is flowing, cold and endless. And with snow still in my ears, I
          take it that my voice is cold.
          I shall remember that in my memoirs.
          Your hopes of lunch are like a gazelle, fox: frail, and certainly not
          graceful.
    [voice: cold | -2 | glory 1 of 24]
    She consoles herself with exactly half of the cheese. She has read Zeno.

    Crow: My voice, a river? I shall forget it, fox. Just this once.
    [withdrawn | +2 | glory 3 of 24]

    Her self-portrait, with 3 glory of 24:
    - voice: unsung
    - feathers: soft as snow (+3)
    - eyes: unsung
    - beak: unsung
    - wings: unsung
    - feet: unsung
    - mind: unsung
    - heart: unsung
    - bearing: unsung

    Crow: The wind! It bloweth where it listeth, and takes me along.
          The wind is swift, fickle and wild. So my wings are swift.
          I must sit down. I am sitting down.
          Your prose is like a willow, fox: flowing, of course, not frail.
    [wings: swift | +3 | glory 6 of 24]
    """
}

test "she accepts one apology, and one that comes too soon isn't used up" {
  lines: [Str] = [
    "sorry",
    "your mind is like an owl",
    "sorry",
    "sorry",
    "your wings are like the wind",
    "sorry",
    "mirror",
  ]
  expect transcript(lines) == """
    Crow: Sorry for what, fox? You have said nothing of note.

    Crow: An owl! A reputation built entirely on staring.
          An owl is wise, quiet and ancient. So my mind is wise.
          At last, a critic.
          Your nature is like spring, fox: sweet, of course, not fickle.
    [mind: wise | +3 | glory 3 of 24]

    Crow: My mind, an owl? I shall forget it, fox. Just this once.
    [withdrawn | -3 | glory 0 of 24]

    Crow: One apology is manners, fox. Two is a habit.

    Crow: The wind! It bloweth where it listeth, and takes me along.
          The wind is swift, fickle and wild. So my wings are swift.
          At last, a critic.
          Your prose is like a willow, fox: flowing, of course, not frail.
    [wings: swift | +3 | glory 3 of 24]

    Crow: One apology is manners, fox. Two is a habit.

    Her self-portrait, with 3 glory of 24:
    - voice: unsung
    - feathers: unsung
    - eyes: unsung
    - beak: unsung
    - wings: swift as the wind (+3)
    - feet: unsung
    - mind: unsung
    - heart: unsung
    - bearing: unsung
    """
}

test "she refuses an apology in front of the magpie, who gets no turn" {
  lines: [Str] = ["sorry", "your bearing is like a queen", "sorry", "mirror"]
  expect transcript(lines, has_rival: true) == """
    Crow: Not in front of the magpie, fox.

    Crow: A queen! Off with a head or two before breakfast. I see the appeal.
          A queen is regal, stiff and cold. So my bearing is regal.
          At last, a critic. And to think that I lay awake because a swan said
          lowly! Excuse me. There is something in my eye.
          Your nature is like spring, fox: sweet, of course, not fickle.
    [bearing: regal | +5 | glory 5 of 24 | fox 5, magpie 0]

    Magpie: Your voice is like a siren.
    Crow: A siren! They were birds, originally. People forget.
          A siren is sweet, wild and loud. So my voice is sweet.
          I must sit down. I am sitting down.
    [voice: sweet | +3 | glory 8 of 24 | fox 5, magpie 3]

    Crow: Not in front of the magpie, fox.

    Her self-portrait, with 8 glory of 24:
    - voice: sweet as a siren (+3, magpie)
    - feathers: unsung
    - eyes: unsung
    - beak: unsung
    - wings: unsung
    - feet: unsung
    - mind: unsung
    - heart: unsung
    - bearing: regal as a queen (+5)
    """
}

test "a withdrawn comparison is still a repeat, however it's worded and whatever came between" {
  again = each("your mind is like an owl", "Thy mind is as quiet as an OWL!")
  expect transcript(["your mind is like an owl", "sorry", again])
    .ends_with("[repeated | +0 | glory 0 of 24]")
  expect transcript(["your mind is like an owl", "sorry", "your wings are like the wind", again])
    .ends_with("[repeated | +0 | glory 3 of 24]")
}
