// Saying sorry: first some games word for word, and then drawn ones.
import random
import ./compliments { Compliment }
import ./features { Feature }
import ./game { Game, copy_cheese_and_retorts }
import ./helpers { embellished, game_after, new_game, play, say, show, simile, transcript }
import ./insecurities
import ./referee { Referee }
import ./things { Thing }

test "an apology takes back an insult, which no longer stings" {
  lines: [Str] = [
    "your feathers are like snow",
    "your voice is like a river",
    "sorry",
    "mirror",
    "your wings are like the wind",
  ]
  expect transcript(new_game(4), lines) == """
    Crow: Snow! Where are those of yesteryear? Villon never found out.
          Snow is soft, cold, quiet and bright. So my feathers are soft.
          At last, a critic.
          Your nature is like spring, fox: sweet, of course, not fickle.
    [feathers: soft | +3 | glory 3 of 24]

    Crow: A river! Heraclitus says that one can't step into it twice. I'd remember
          that.
          A river is flowing, cold and endless. And with snow still in my ears, I
          take it that my voice is cold.
          I shall remember that in my memoirs.
          Your hopes of lunch are like a gazelle, fox: frail, and certainly not
          graceful.
    [voice: cold | -2 | glory 1 of 24]
    She consoles herself with exactly half of the cheese. She has read Zeno.

    Crow: My voice, a river? I shall forget it, fox. Just this once.
    [withdrawn | +2 | glory 3 of 24]

    Her self-portrait, with 3 glory of 24:
    - voice: unsung
    - feathers: soft as snow (+3)
    - eyes: unsung
    - beak: unsung
    - wings: unsung
    - feet: unsung
    - mind: unsung
    - heart: unsung
    - bearing: unsung

    Crow: The wind! It bloweth where it listeth, and takes me along.
          The wind is swift, fickle and wild. So my wings are swift.
          I must sit down. I am sitting down.
          Your prose is like a willow, fox: flowing, of course, not frail.
    [wings: swift | +3 | glory 6 of 24]
    """
}

test "she accepts one apology, and one that comes too soon isn't used up" {
  lines: [Str] = [
    "sorry",
    "your mind is like an owl",
    "sorry",
    "sorry",
    "your wings are like the wind",
    "sorry",
    "mirror",
  ]
  expect transcript(new_game(4), lines) == """
    Crow: Sorry for what, fox? You have said nothing of note.

    Crow: An owl! A reputation built entirely on staring.
          An owl is wise, quiet and ancient. So my mind is wise.
          At last, a critic.
          Your nature is like spring, fox: sweet, of course, not fickle.
    [mind: wise | +3 | glory 3 of 24]

    Crow: My mind, an owl? I shall forget it, fox. Just this once.
    [withdrawn | -3 | glory 0 of 24]

    Crow: One apology is manners, fox. Two is a habit.

    Crow: The wind! It bloweth where it listeth, and takes me along.
          The wind is swift, fickle and wild. So my wings are swift.
          At last, a critic.
          Your prose is like a willow, fox: flowing, of course, not frail.
    [wings: swift | +3 | glory 3 of 24]

    Crow: One apology is manners, fox. Two is a habit.

    Her self-portrait, with 3 glory of 24:
    - voice: unsung
    - feathers: unsung
    - eyes: unsung
    - beak: unsung
    - wings: swift as the wind (+3)
    - feet: unsung
    - mind: unsung
    - heart: unsung
    - bearing: unsung
    """
}

test "she refuses an apology in front of the magpie, who gets no turn" {
  lines: [Str] = ["sorry", "your bearing is like a queen", "sorry", "mirror"]
  expect transcript(new_game(4, has_rival: true), lines) == """
    Crow: Not in front of the magpie, fox.

    Crow: A queen! Off with a head or two before breakfast. I see the appeal.
          A queen is regal, stiff and cold. So my bearing is regal.
          At last, a critic. And to think that I lay awake because a swan said
          lowly! Excuse me. There is something in my eye.
          Your nature is like spring, fox: sweet, of course, not fickle.
    [bearing: regal | +5 | glory 5 of 24 | fox 5, magpie 0]

    Magpie: Your voice is like a siren.
    Crow: A siren! They were birds, originally. People forget.
          A siren is sweet, wild and loud. So my voice is sweet.
          I must sit down. I am sitting down.
    [voice: sweet | +3 | glory 8 of 24 | fox 5, magpie 3]

    Crow: Not in front of the magpie, fox.

    Her self-portrait, with 8 glory of 24:
    - voice: sweet as a siren (+3, magpie)
    - feathers: unsung
    - eyes: unsung
    - beak: unsung
    - wings: unsung
    - feet: unsung
    - mind: unsung
    - heart: unsung
    - bearing: regal as a queen (+5)
    """
}

test "a withdrawn comparison is still a repeat, however it's worded and whatever came between" {
  again = each("your mind is like an owl", "Thy mind is as quiet as an OWL!")
  expect transcript(new_game(4), ["your mind is like an owl", "sorry", again])
    .ends_with("[repeated | +0 | glory 0 of 24]")
  expect transcript(new_game(4), [
    "your mind is like an owl",
    "sorry",
    "your wings are like the wind",
    again,
  ]).ends_with("[repeated | +0 | glory 3 of 24]")
}

test "a belief that was struck out returns to its old place" {
  lines: [Str] = [
    "your feathers are like snow",
    "your feathers are like ink",
    "your feathers are like a stone",
    "mirror",
    "Sorry!",
    "mirror",
  ]
  expect transcript(new_game(4), lines) == """
    Crow: Snow! Where are those of yesteryear? Villon never found out.
          Snow is soft, cold, quiet and bright. So my feathers are soft.
          At last, a critic.
          Your nature is like spring, fox: sweet, of course, not fickle.
    [feathers: soft | +3 | glory 3 of 24]

    Crow: Both snow and ink? One from the water and one from the bookshelf? That
          is a mixed metaphor.
          Ink is dark, flowing and glossy. So my feathers are dark.
          It will do for a footnote.
          Your meaning is like a puddle, fox: murky, and certainly not glossy.
    [feathers: dark | +1 | glory 4 of 24]

    Crow: Both ink and a stone? One from the bookshelf and one from the quarry?
          That is a mixed metaphor.
          A stone is hard, steady and heavy. So my feathers are hard.
          But you likened my feathers to snow, and that meant soft. A
          contradiction, fox! I shall believe neither.
          Your education is like satin, fox: shallow, and certainly not smooth.
    [feathers: hard | -3 | glory 1 of 24]
    She consoles herself with exactly half of the cheese. She has read Zeno.

    Her self-portrait, with 1 glory of 24:
    - voice: unsung
    - feathers: dark as ink (+1)
    - eyes: unsung
    - beak: unsung
    - wings: unsung
    - feet: unsung
    - mind: unsung
    - heart: unsung
    - bearing: unsung

    Crow: My feathers, a stone? I shall forget it, fox. Just this once.
    [withdrawn | +3 | glory 4 of 24]

    Her self-portrait, with 4 glory of 24:
    - voice: unsung
    - feathers: soft as snow (+3), dark as ink (+1)
    - eyes: unsung
    - beak: unsung
    - wings: unsung
    - feet: unsung
    - mind: unsung
    - heart: unsung
    - bearing: unsung
    """
}

test "a withdrawn cure leaves her insecure again" {
  lines: [Str] = ["your bearing is like a queen", "sorry", "your bearing is like a swan", "mirror"]
  expect transcript(new_game(4), lines) == """
    Crow: A queen! Off with a head or two before breakfast. I see the appeal.
          A queen is regal, stiff and cold. So my bearing is regal.
          At last, a critic. And to think that I lay awake because a swan said
          lowly! Excuse me. There is something in my eye.
          Your nature is like spring, fox: sweet, of course, not fickle.
    [bearing: regal | +5 | glory 5 of 24]

    Crow: My bearing, a queen? I shall forget it, fox. Just this once.
    [withdrawn | -5 | glory 0 of 24]

    Crow: A swan! They sing only once, and you know what happens next.
          A swan is graceful, regal and quiet. Can you mean... you do mean that my
          bearing is regal.
          At last, a critic. And to think that I lay awake because a swan said
          lowly! Excuse me. There is something in my eye.
          Your prose is like a willow, fox: flowing, of course, not frail.
    [bearing: regal | +5 | glory 5 of 24]

    Her self-portrait, with 5 glory of 24:
    - voice: unsung
    - feathers: unsung
    - eyes: unsung
    - beak: unsung
    - wings: unsung
    - feet: unsung
    - mind: unsung
    - heart: unsung
    - bearing: regal as a swan (+5)
    """
}

test "an apology reaches past a repeat and other lines, and leaves no image behind" {
  lines: [Str] = [
    "your mind is like an owl",
    "your feathers are like snow",
    "your mind is like an owl",
    "please sing",
    "mirror",
    "sorry",
    "your voice is like a river",
    "your feathers are like silk",
    "your wings are like the wind",
    "your heart is like snow",
  ]
  expect transcript(new_game(4), lines) == """
    Crow: An owl! A reputation built entirely on staring.
          An owl is wise, quiet and ancient. So my mind is wise.
          At last, a critic.
          Your nature is like spring, fox: sweet, of course, not fickle.
    [mind: wise | +3 | glory 3 of 24]

    Crow: Snow! Where are those of yesteryear? Villon never found out.
          Snow is soft, cold, quiet and bright. So my feathers are soft.
          I must sit down. I am sitting down.
          Your prose is like a willow, fox: flowing, of course, not frail.
    [feathers: soft | +3 | glory 6 of 24]

    Crow: My mind, an owl, yes. I was there the first time.
          Your repertoire is like a star, fox: tiny, and certainly not bright.
    [repeated | +0 | glory 6 of 24]

    Crow: Yes? My voice is like what? It must be something that I have read about.
          Say "things", and I shall be delighted to list them.

    Her self-portrait, with 6 glory of 24:
    - voice: unsung
    - feathers: soft as snow (+3)
    - eyes: unsung
    - beak: unsung
    - wings: unsung
    - feet: unsung
    - mind: wise as an owl (+3)
    - heart: unsung
    - bearing: unsung

    Crow: My feathers, snow? I shall forget it, fox. Just this once.
    [withdrawn | -3 | glory 3 of 24]

    Crow: A river! Heraclitus says that one can't step into it twice. I'd remember
          that.
          A river is flowing, cold and endless. So my voice is flowing.
          I must sit down. I am sitting down.
          Your manners are like a rainbow, fox: graceful, of course, not fleeting.
    [voice: flowing | +3 | glory 6 of 24]

    Crow: Silk! When Julia went in it, Herrick had to lie down.
          Silk is smooth, glossy and frail. So my feathers are smooth.
          Accurate, if understated.
          Your future is like a sword, fox: bright, of course, not cold.
    [feathers: smooth | +2 | glory 8 of 24]

    Crow: The wind! It bloweth where it listeth, and takes me along.
          The wind is swift, fickle and wild. So my wings are swift.
          Say it louder, there's a magpie in that elm.
          Your tail is like snow, fox: soft, of course, not cold.
    [wings: swift | +3 | glory 11 of 24]

    Crow: Snow! Where are those of yesteryear? Villon never found out.
          Snow is soft, cold, quiet and bright. So my heart is soft.
          I have often thought so.
          Your coat is like a candle, fox: warm, of course, not frail.
    [heart: soft | +2 | glory 13 of 24]
    """
}

test "the cheese that she ate stays eaten" {
  lines: [Str] = [
    "your bearing is like a queen",
    "your eyes are like a star",
    "sorry",
    "your eyes are like the sun",
    "your mind is like an owl",
    "your wings are like the wind",
    "your voice is like honey",
    "your feet are like a cloud",
    "your heart is like the sun",
    "your mind is like a sword",
  ]
  expect transcript(new_game(4), lines) == """
    Crow: A queen! Off with a head or two before breakfast. I see the appeal.
          A queen is regal, stiff and cold. So my bearing is regal.
          At last, a critic. And to think that I lay awake because a swan said
          lowly! Excuse me. There is something in my eye.
          Your nature is like spring, fox: sweet, of course, not fickle.
    [bearing: regal | +5 | glory 5 of 24]

    Crow: A star! Keats wished to be as steadfast, and coughed.
          A star is bright, tiny and steady. Oh, don't spare me. I have heard the
          whispers. You mean that my eyes are tiny.
          I shall remember that in my memoirs. A poet once called my eyes cold,
          you know. Nobody ever says warm. Not that I think about it.
          Your hopes of lunch are like a gazelle, fox: frail, and certainly not
          graceful.
    [eyes: tiny | -2 | glory 3 of 24]
    She consoles herself with exactly half of the cheese. She has read Zeno.

    Crow: My eyes, a star? I shall forget it, fox. Just this once.
    [withdrawn | +2 | glory 5 of 24]

    Crow: The sun! Juliet got that one too, and look how she ended.
          The sun is bright, warm and vast. Can you mean... you do mean that my
          eyes are warm.
          I must sit down. I am sitting down. And to think that I lay awake
          because a poet said cold! Excuse me. There is something in my eye.
          Your prose is like a willow, fox: flowing, of course, not frail.
    [eyes: warm | +4 | glory 9 of 24]

    Crow: An owl! A reputation built entirely on staring.
          An owl is wise, quiet and ancient. So my mind is wise.
          Petrarch never did as much for Laura.
          Your manners are like a rainbow, fox: graceful, of course, not fleeting.
    [mind: wise | +3 | glory 12 of 24]

    Crow: The wind! It bloweth where it listeth, and takes me along.
          The wind is swift, fickle and wild. So my wings are swift.
          Say it louder, there's a magpie in that elm.
          Your future is like a sword, fox: bright, of course, not cold.
    [wings: swift | +3 | glory 15 of 24]

    Crow: Honey! Bees left it on the infant Plato's lips. Unhygienic.
          Honey is sweet, slow and smooth. So my voice is sweet.
          How lonely it has been, being the only one who knew.
          Your tail is like snow, fox: soft, of course, not cold.
    [voice: sweet | +3 | glory 18 of 24]

    Crow: A cloud! Lonely, said Wordsworth, who lived where they come in hundreds.
          A cloud is airy, soft and fickle. So my feet are airy.
          I would blush, if it showed. And to think that I lay awake because a
          wren said heavy! Excuse me. There is something in my eye.
          Your coat is like a candle, fox: warm, of course, not frail.
    [feet: airy | +4 | glory 22 of 24]

    Crow: The sun again? A hand-me-down from my eyes.
          The sun is bright, warm and vast. You have been so right so far that I
          shall take the best of it: my heart is warm.
          It will do for a footnote.
          Your repertoire is like a star, fox: tiny, and certainly not bright.
    [heart: warm | +1 | glory 23 of 24]

    Crow: Both an owl and a sword? One from the menagerie and one from the armory?
          That is a mixed metaphor.
          A sword is sharp, bright and cold. And with the sun still in my ears, I
          take it that my mind is bright.
          Accurate, if understated.
          Your meaning is like a puddle, fox: murky, and certainly not glossy.
    [mind: bright | +1 | glory 24 of 24]

    She contemplates her self-portrait, and sees that it would be selfish to keep
    such a creature from the world. She throws back her head, and sings:

    ~ O my voice, sweet as honey!
    ~ O my eyes, warm as the sun!
    ~ O my wings, swift as the wind!
    ~ O my feet, airy as a cloud!
    ~ O my mind, wise as an owl and bright as a sword!
    ~ O my heart, warm as the sun!
    ~ O my bearing, regal as a queen!
    ~ CAW!

    Down falls half of the cheese, and you are under it.

    Moral: A flatterer lives on those who listen, less expenses.
    """
}

test "a compliment can begin with sorry" {
  lines: [Str] = [
    "your mind is like an owl",
    "Sorry, your wings are like the wind",
    "sorry",
    "mirror",
  ]
  expect transcript(new_game(4), lines) == """
    Crow: An owl! A reputation built entirely on staring.
          An owl is wise, quiet and ancient. So my mind is wise.
          At last, a critic.
          Your nature is like spring, fox: sweet, of course, not fickle.
    [mind: wise | +3 | glory 3 of 24]

    Crow: The wind! It bloweth where it listeth, and takes me along.
          The wind is swift, fickle and wild. So my wings are swift.
          I must sit down. I am sitting down.
          Your prose is like a willow, fox: flowing, of course, not frail.
    [wings: swift | +3 | glory 6 of 24]

    Crow: My wings, the wind? I shall forget it, fox. Just this once.
    [withdrawn | -3 | glory 3 of 24]

    Her self-portrait, with 3 glory of 24:
    - voice: unsung
    - feathers: unsung
    - eyes: unsung
    - beak: unsung
    - wings: unsung
    - feet: unsung
    - mind: wise as an owl (+3)
    - heart: unsung
    - bearing: unsung
    """
}

test "help offers sorry just above quit, unless the magpie is there" {
  expect transcript(new_game(4), ["help"]).lines().last_items(3) == [
    "mirror - see her self-portrait",
    "sorry - take back your last compliment, once a game",
    "quit - slink away",
  ]
  expect not transcript(new_game(4, has_rival: true), ["help"]).contains("sorry")
}

fn play_apology(edit game: Game, edit referee: Referee) {
  referee.judge_apology(say(edit game, "sorry"))
  referee.judge_mirror(say(edit game, "mirror"))
  expect game.bites == referee.bites and not game.is_over
}

// With so few features and things, there are many repeats, contradictions and secondhand images.
test "a fox who says sorry at any time keeps the rules" (seed: u64) {
  has_rival = each(false, true)
  fears = insecurities.draw(seed)
  var game = Game(fears, seed, has_rival), referee = Referee(fears, has_rival)
  var rng = random.new(seed)
  features = [fears[0].feature, Feature.all[rng.below(Feature.all.size)]]
  things = rng.sample(Thing.all, 12)
  for _ in 0..24 {
    if game.is_over { break }
    if rng.below(8) == 0 { play_apology(edit game, edit referee) }
    (feature, thing) = (features[rng.below(features.size)], things[rng.below(things.size)])
    play(edit game, embellished(feature, thing, edit rng), edit referee)
  }
}

test "whatever a reading did to her portrait, an apology undoes it" {
  var prepared = Game([:hoarse], 0), witness = Referee([:hoarse])
  for thing in [Thing.gravel, :honey, :bell] {
    play(edit prepared, Compliment { feature: :voice, thing }, edit witness)
  }

  mirror = show(edit prepared, "mirror")
  for thing in Thing.all {
    var game = copy prepared, referee = copy witness
    play(edit game, Compliment { feature: :voice, thing }, edit referee)
    was_read = game.crow.heard.size > prepared.crow.heard.size
    play_apology(edit game, edit referee)
    if was_read { expect show(edit game, "mirror") == mirror }
    play(edit game, Compliment { feature: :voice, thing }, edit referee)
    play(edit game, Compliment { feature: :mind, thing }, edit referee)
  }
}

// This covers her exclamations and confessions too, which the referee doesn't predict.
test "after an apology she answers as if she had never heard it, but for cheese and retorts" (
  seed: u64,
  flattery: List<(Feature, Thing)>,
  slip: (Feature, Thing),
  later: List<(Feature, Thing)>,
) {
  var innocent = game_after(seed, flattery)
  var forgiven = copy innocent
  _ = say(edit forgiven, simile(slip.0, slip.1))
  if forgiven.is_over or forgiven.crow.heard == innocent.crow.heard { return }

  copy_cheese_and_retorts(forgiven, edit innocent)
  _ = say(edit forgiven, "sorry")
  expect show(edit forgiven, "mirror") == show(edit innocent, "mirror")
  for (feature, thing) in later {
    for next in [(slip.0, thing), (feature, slip.1), (feature, thing)] {
      // The withdrawn comparison itself is a repeat.
      if next == slip or innocent.is_over { continue }
      line = simile(next.0, next.1)
      expect show(edit forgiven, line) == show(edit innocent, line)
    }
  }
}
