// Whole games against the magpie. His choice of a compliment is tested in magpie.tests.
import ./cheese
import ./compliments { Compliment }
import ./features { Feature }
import ./game { Game }
import ./helpers { every_crow, new_game, play, show, transcript }
import ./magpie
import ./referee { Referee }
import ./things { Thing }

test "the opening gains a last paragraph" {
  expect new_game(4, has_rival: true).opening()
    == new_game(4).opening() + [
      "",
      "A magpie lands beside her. If he gives her more glory than you do, the cheese",
      "is his.",
    ]
}

test "the magpie has a turn after each score line, and his comparison in the fox's mouth is a repeat" {
  lines: [Str] = [
    "your bearing is like a queen",
    "please sing",
    "your voice is like a siren",
    "mirror",
  ]
  expect transcript(new_game(4, has_rival: true), lines) == """
    Crow: A queen! Off with a head or two before breakfast. I see the appeal.
          A queen is regal, stiff and cold. So my bearing is regal.
          At last, a critic. And to think that I lay awake because a swan said
          lowly! Excuse me. There is something in my eye.
          Your nature is like spring, fox: sweet, of course, not fickle.
    [bearing: regal | +5 | glory 5 of 24 | fox 5, magpie 0]

    Magpie: Your voice is like a siren.
    Crow: A siren! They were birds, originally. People forget.
          A siren is sweet, wild and loud. So my voice is sweet.
          I must sit down. I am sitting down.
    [voice: sweet | +3 | glory 8 of 24 | fox 5, magpie 3]

    Crow: Yes? My voice is like what? It must be something that I have read about.
          Say "things", and I shall be delighted to list them.

    Crow: My voice, a siren, yes. I was there the first time.
          Your repertoire is like a star, fox: tiny, and certainly not bright.
    [repeated | +0 | glory 8 of 24 | fox 5, magpie 3]

    Magpie: Your feathers are like ink.
    Crow: Ink! I have drunk it, as it were.
          Ink is dark, flowing and glossy. So my feathers are dark.
          Petrarch never did as much for Laura.
    [feathers: dark | +3 | glory 11 of 24 | fox 5, magpie 6]

    Her self-portrait, with 11 glory of 24:
    - voice: sweet as a siren (+3, magpie)
    - feathers: dark as ink (+3, magpie)
    - eyes: unsung
    - beak: unsung
    - wings: unsung
    - feet: unsung
    - mind: unsung
    - heart: unsung
    - bearing: regal as a queen (+5)
    """
}

test "the magpie has a turn after each repeat, until he's lost for words" {
  lines: [Str] = [
    "your heart is like a sword",
    "your beak is like a sword",
    "your beak is like a sword",
    "your beak is like a sword",
    "your beak is like a sword",
    "your beak is like a sword",
  ]
  expect transcript(new_game(4, has_rival: true), lines) == """
    Crow: A sword! Less mighty than the pen, and the pen came off a bird.
          A sword is sharp, bright and cold. So my heart is bright.
          One tries.
          Your nature is like spring, fox: sweet, of course, not fickle.
    [heart: bright | +1 | glory 1 of 24 | fox 1, magpie 0]

    Magpie: Your voice is like a shield.
    Crow: A shield! Homer stops the whole war to describe one.
          A shield is strong, steady and heavy. So my voice is strong.
          It will do for a footnote.
    [voice: strong | +2 | glory 3 of 24 | fox 1, magpie 2]

    Crow: A sword again? A hand-me-down from my heart.
          A sword is sharp, bright and cold. So my beak is sharp.
          Accurate, if understated.
          Your repertoire is like a star, fox: tiny, and certainly not bright.
    [beak: sharp | +1 | glory 4 of 24 | fox 2, magpie 2]

    Magpie: Your feathers are like steel.
    Crow: Steel! True as that, swore Troilus. To Cressida, poor boy.
          Steel is strong, cold and glossy. So my feathers are glossy.
          Say it louder, there's a jackdaw in that elm.
    [feathers: glossy | +3 | glory 7 of 24 | fox 2, magpie 5]

    Crow: My beak, a sword, yes. I was there the first time.
          Your material is like an owl, fox: ancient, and certainly not wise.
    [repeated | +0 | glory 7 of 24 | fox 2, magpie 5]

    Magpie: Your eyes are like a dagger.
    Crow: A dagger! Is this one that I see before me?
          A dagger is sharp, tiny and dark. Oh, don't spare me. I have heard the
          whispers. You mean that my eyes are tiny.
          I have had kinder notices from scarecrows. A poet once called my eyes
          cold, you know. Nobody ever says warm. Not that I think about it.
    [eyes: tiny | -2 | glory 5 of 24 | fox 2, magpie 3]

    Crow: My beak, a sword, yes. I was there the first time.
          Your conversation is like a phoenix, fox: endless, and certainly not
          bright.
    [repeated | +0 | glory 5 of 24 | fox 2, magpie 3]

    Magpie: Your wings are like an arrow.
    Crow: An arrow! Zeno proved that it never arrives. Do get to the point.
          An arrow is swift, sharp and stiff. After that insult, I know very well
          which you mean: my wings are stiff.
          I shall remember that in my memoirs.
    [wings: stiff | -2 | glory 3 of 24 | fox 2, magpie 1]

    Crow: My beak, a sword, yes. I was there the first time.
          Your repertoire is like a nightingale, fox: tiny, and certainly not
          sweet.
    [repeated | +0 | glory 3 of 24 | fox 2, magpie 1]

    Magpie: Your wings are like a hammer.
    Crow: A hammer! Nietzsche philosophized with one.
          A hammer is blunt, strong and loud. So my wings are strong.
          Oh! Oh, that is going on my tombstone.
    [wings: strong | +3 | glory 6 of 24 | fox 2, magpie 4]

    Crow: My beak, a sword, yes. I was there the first time.
          Your material is like a goddess, fox: ancient, and certainly not regal.
    [repeated | +0 | glory 6 of 24 | fox 2, magpie 4]

    The magpie is lost for words.
    """
}

test "the fox's image tilts the magpie's, whose insult costs no cheese but stings her" {
  lines: [Str] = ["your feathers are like marble", "your voice is like a hearth", "mirror"]
  expect transcript(new_game(4, has_rival: true), lines) == """
    Crow: Marble! Not even that outlives a rhyme, says the rhymer.
          Marble is smooth, cold and heavy. So my feathers are smooth.
          One tries.
          Your nature is like spring, fox: sweet, of course, not fickle.
    [feathers: smooth | +2 | glory 2 of 24 | fox 2, magpie 0]

    Magpie: Your voice is like crystal.
    Crow: Crystal! People look into it and see what they paid for.
          Crystal is clear, frail and cold. And with marble still in my ears, I
          take it that my voice is cold.
          I shall remember that in my memoirs.
    [voice: cold | -2 | glory 0 of 24 | fox 2, magpie -2]

    Crow: Both crystal and a hearth? One from the quarry and one from the
          fireside? That is a mixed metaphor.
          A hearth is warm, tame and steady. After that insult, I know very well
          which you mean: my voice is tame.
          Et tu, fox?
          Your hopes of lunch are like a gazelle, fox: frail, and certainly not
          graceful.
    [voice: tame | -1 | glory -1 of 24 | fox 1, magpie -2]
    She consoles herself with exactly half of the cheese. She has read Zeno.

    Magpie: Your eyes are like a flame.
    Crow: A flame! Moths speak highly of it, briefly.
          A flame is bright, fickle and graceful. Oh, don't spare me. I have heard
          the whispers. You mean that my eyes are fickle.
          Well. I did ask. A poet once called my eyes cold, you know. Nobody ever
          says warm. Not that I think about it.
    [eyes: fickle | -1 | glory -2 of 24 | fox 1, magpie -3]

    Her self-portrait, with -2 glory of 24:
    - voice: cold as crystal (-2, magpie), tame as a hearth (-1)
    - feathers: smooth as marble (+2)
    - eyes: fickle as a flame (-1, magpie)
    - beak: unsung
    - wings: unsung
    - feet: unsung
    - mind: unsung
    - heart: unsung
    - bearing: unsung
    """
}

test "the magpie's contradiction takes a belief from the fox, and costs no cheese" {
  lines: [Str] = [
    "your feathers are like a star",
    "your eyes are like a hearth",
    "your voice is like honey",
    "your feet are like a lemon",
    "your beak is like a wave",
    "your voice is like gold",
    "your mind is like a spark",
  ]
  expect transcript(new_game(4, has_rival: true), lines) == """
    Crow: A star! Keats wished to be as steadfast, and coughed.
          A star is bright, tiny and steady. So my feathers are bright.
          One tries.
          Your nature is like spring, fox: sweet, of course, not fickle.
    [feathers: bright | +2 | glory 2 of 24 | fox 2, magpie 0]

    Magpie: Your voice is like the sun.
    Crow: The sun! Juliet got that one too, and look how she ended.
          The sun is bright, warm and vast. So my voice is bright.
          It will do for a footnote.
    [voice: bright | +2 | glory 4 of 24 | fox 2, magpie 2]

    Crow: A hearth! Hestia's department. She never got out much.
          A hearth is warm, tame and steady. So my eyes are warm.
          Petrarch never did as much for Laura. And to think that I lay awake
          because a poet said cold! Excuse me. There is something in my eye.
          Your prose is like a willow, fox: flowing, of course, not frail.
    [eyes: warm | +4 | glory 8 of 24 | fox 6, magpie 2]

    Magpie: Your beak is like fire.
    Crow: Fire! Prometheus stole it, and a bird dined well on the consequences.
          Fire is warm, wild and bright. So my beak is bright.
          You may continue.
    [beak: bright | +1 | glory 9 of 24 | fox 6, magpie 3]

    Crow: Both the sun and honey? One from the heavens and one from the larder?
          That is a mixed metaphor.
          Honey is sweet, slow and smooth. So my voice is sweet.
          I have often thought so.
          Your meaning is like a puddle, fox: murky, and certainly not glossy.
    [voice: sweet | +1 | glory 10 of 24 | fox 7, magpie 3]

    Magpie: Your wings are like chocolate.
    Crow: Chocolate! Montezuma took fifty cups a day.
          Chocolate is dark, sweet and smooth. And with honey still in my ears, I
          take it that my wings are smooth.
          One tries.
    [wings: smooth | +1 | glory 11 of 24 | fox 7, magpie 4]

    Crow: A lemon! Goethe knew the land where it blooms, and wouldn't stop asking.
          A lemon is sour, bright and sharp. So my feet are sharp.
          Oh! Oh, that is going on my tombstone. A wren once called my feet heavy,
          you know. Nobody ever says airy. Not that I think about it.
          Your manners are like a rainbow, fox: graceful, of course, not fleeting.
    [feet: sharp | +3 | glory 14 of 24 | fox 10, magpie 4]

    Magpie: Your mind is like wine.
    Crow: Wine! There's truth in it, which may be why you seem so sober.
          Wine is deep, sour and ancient. And with a lemon still in my ears, I
          take it that my mind is sour.
          Well. I did ask.
    [mind: sour | -1 | glory 13 of 24 | fox 10, magpie 3]

    Crow: Both fire and a wave? One from the fireside and one from the water? That
          is a mixed metaphor.
          A wave is strong, fleeting and flowing. So my beak is strong.
          You may continue.
          Your education is like satin, fox: shallow, and certainly not smooth.
    [beak: strong | +1 | glory 14 of 24 | fox 11, magpie 3]

    Magpie: Your heart is like the sea.
    Crow: The sea! Wine-dark, says Homer, who can't have looked.
          The sea is deep, endless, wild and cold. So my heart is deep.
          I have often thought so.
    [heart: deep | +2 | glory 16 of 24 | fox 11, magpie 5]

    Crow: Both honey and gold? One from the larder and one from the quarry? That
          is a mixed metaphor.
          Gold is precious, heavy and bright. So my voice is precious.
          One tries.
          Your opinions are like a cloud, fox: fickle, and certainly not airy.
    [voice: precious | +1 | glory 17 of 24 | fox 12, magpie 5]

    Magpie: Your bearing is like silver.
    Crow: Silver! Speech is that, and silence is golden. Note who has the cheese.
          Silver is bright, precious and cold. Oh, don't spare me. I have heard
          the whispers. You mean that my bearing is cold.
          Well. I did ask. A swan once called my bearing lowly, you know. Nobody
          ever says regal. Not that I think about it.
    [bearing: cold | -2 | glory 15 of 24 | fox 12, magpie 3]

    Crow: Both wine and a spark? One from the larder and one from the fireside?
          That is a mixed metaphor.
          A spark is swift, tiny and bright. After that insult, I know very well
          which you mean: my mind is tiny.
          I have had kinder notices from scarecrows.
          Your hopes of lunch are like a gazelle, fox: frail, and certainly not
          graceful.
    [mind: tiny | -3 | glory 12 of 24 | fox 9, magpie 3]
    She consoles herself with exactly half of the cheese. She has read Zeno.

    Magpie: Your feathers are like coal.
    Crow: Both a star and coal? One from the heavens and one from the fireside?
          That is a mixed metaphor.
          Coal is dark, common and hard. So my feathers are dark.
          But the fox likened my feathers to a star, and that meant bright. A
          contradiction, magpie! I shall believe neither.
    [feathers: dark | -2 | glory 10 of 24 | fox 7, magpie 3]
    """
}

test "the fox's contradiction takes a belief from the magpie, and costs cheese" {
  lines: [Str] = [
    "your feathers are like the sky",
    "your mind is as clear as ice",
    "your voice is like a shadow",
    "mirror",
  ]
  expect transcript(new_game(4, has_rival: true), lines) == """
    Crow: The sky is vast, clear and endless. None of that can be said of my
          feathers. Is this modern poetry?
          Your meaning is like a puddle, fox: murky, and certainly not glossy.
    [nothing carries over | +0 | glory 0 of 24 | fox 0, magpie 0]

    Magpie: Your voice is like the sun.
    Crow: The sun! Juliet got that one too, and look how she ended.
          The sun is bright, warm and vast. So my voice is bright.
          One tries.
    [voice: bright | +2 | glory 2 of 24 | fox 0, magpie 2]

    Crow: Ice! Dante keeps it for traitors. Flatterers get something worse.
          Ice is cold, clear, smooth and hard. I shall take your word for it, this
          once: my mind is clear.
          I must sit down. I am sitting down.
          Your nature is like spring, fox: sweet, of course, not fickle.
    [mind: clear | +3 | glory 5 of 24 | fox 3, magpie 2]

    Magpie: Your feathers are like rain.
    Crow: Rain! It droppeth, we are told, like mercy. Chiefly on me.
          Rain is soft, cold and drab. So my feathers are soft.
          Petrarch never did as much for Laura.
    [feathers: soft | +3 | glory 8 of 24 | fox 3, magpie 5]

    Crow: A shadow! A dog I knew dropped his dinner for one. Imagine.
          A shadow is dark, quiet and fleeting. So my voice is dark.
          But the magpie likened my voice to the sun, and that meant bright. A
          contradiction, fox! I shall believe neither.
          Your education is like satin, fox: shallow, and certainly not smooth.
    [voice: dark | -2 | glory 6 of 24 | fox 3, magpie 3]
    She consoles herself with exactly half of the cheese. She has read Zeno.

    Magpie: Your eyes are like the moon.
    Crow: The moon! O, swear not by it. But you have.
          The moon is bright, fickle and cold. Oh, don't spare me. I have heard
          the whispers. You mean that my eyes are cold.
          I have had kinder notices from scarecrows. A poet once called my eyes
          cold, you know. Nobody ever says warm. Not that I think about it.
    [eyes: cold | -2 | glory 4 of 24 | fox 3, magpie 1]

    Her self-portrait, with 4 glory of 24:
    - voice: unsung
    - feathers: soft as rain (+3, magpie)
    - eyes: cold as the moon (-2, magpie)
    - beak: unsung
    - wings: unsung
    - feet: unsung
    - mind: clear as ice (+3)
    - heart: unsung
    - bearing: unsung
    """
}

test "the magpie can quiet an insecurity first, and has no turn once she has sung" {
  lines: [Str] = [
    "your bearing is like a queen",
    "your wings are like a poem",
    "your heart is like a drum",
    "your mind is like crystal",
  ]
  expect transcript(new_game(4, has_rival: true), lines) == """
    Crow: A queen! Off with a head or two before breakfast. I see the appeal.
          A queen is regal, stiff and cold. So my bearing is regal.
          At last, a critic. And to think that I lay awake because a swan said
          lowly! Excuse me. There is something in my eye.
          Your nature is like spring, fox: sweet, of course, not fickle.
    [bearing: regal | +5 | glory 5 of 24 | fox 5, magpie 0]

    Magpie: Your voice is like a siren.
    Crow: A siren! They were birds, originally. People forget.
          A siren is sweet, wild and loud. So my voice is sweet.
          I must sit down. I am sitting down.
    [voice: sweet | +3 | glory 8 of 24 | fox 5, magpie 3]

    Crow: A poem! It should not mean, but be. You, however, should mean.
          A poem is graceful, deep and murky. So my wings are graceful.
          Petrarch never did as much for Laura.
          Your prose is like a willow, fox: flowing, of course, not frail.
    [wings: graceful | +3 | glory 11 of 24 | fox 8, magpie 3]

    Magpie: Your feathers are like ink.
    Crow: Ink! I have drunk it, as it were.
          Ink is dark, flowing and glossy. So my feathers are dark.
          Say it louder, there's a jackdaw in that elm.
    [feathers: dark | +3 | glory 14 of 24 | fox 8, magpie 6]

    Crow: A drum! The emptiest member of the orchestra.
          A drum is loud, steady and deep. So my heart is steady.
          How lonely it has been, being the only one who knew.
          Your manners are like a rainbow, fox: graceful, of course, not fleeting.
    [heart: steady | +3 | glory 17 of 24 | fox 11, magpie 6]

    Magpie: Your eyes are like a cello.
    Crow: A cello! A violin that has suffered.
          A cello is deep, warm and heavy. Can you mean... you do mean that my
          eyes are warm.
          I would blush, if it showed. And to think that I lay awake because a
          poet said cold! Excuse me. There is something in my eye.
    [eyes: warm | +4 | glory 21 of 24 | fox 11, magpie 10]

    Crow: Crystal! People look into it and see what they paid for.
          Crystal is clear, frail and cold. So my mind is clear.
          Oh! Oh, that is going on my tombstone.
          Your future is like a sword, fox: bright, of course, not cold.
    [mind: clear | +3 | glory 24 of 24 | fox 14, magpie 10]

    She contemplates her self-portrait, and sees that it would be selfish to keep
    such a creature from the world. She throws back her head, and sings:

    ~ O my voice, sweet as a siren!
    ~ O my feathers, dark as ink!
    ~ O my eyes, warm as a cello!
    ~ O my wings, graceful as a poem!
    ~ O my mind, clear as crystal!
    ~ O my heart, steady as a drum!
    ~ O my bearing, regal as a queen!
    ~ CAW!

    Down falls the whole cheese, and you are under it.

    Moral: No one is so well read that she can't be read.
    """
}

test "she can sing on the magpie's turn, and a tie goes to the fox" {
  lines: [Str] = [
    "your beak is like a dagger",
    "your heart is like a candle",
    "your mind is like a symphony",
    "your eyes are like a trumpet",
    "your feet are like a swan",
  ]
  expect transcript(new_game(4, has_rival: true), lines) == """
    Crow: A dagger! Is this one that I see before me?
          A dagger is sharp, tiny and dark. So my beak is sharp.
          At last, a critic.
          Your nature is like spring, fox: sweet, of course, not fickle.
    [beak: sharp | +3 | glory 3 of 24 | fox 3, magpie 0]

    Magpie: Your voice is like a shield.
    Crow: A shield! Homer stops the whole war to describe one.
          A shield is strong, steady and heavy. So my voice is strong.
          It will do for a footnote.
    [voice: strong | +2 | glory 5 of 24 | fox 3, magpie 2]

    Crow: A candle! Out, out, and so forth.
          A candle is warm, frail and fleeting. So my heart is warm.
          Petrarch never did as much for Laura.
          Your prose is like a willow, fox: flowing, of course, not frail.
    [heart: warm | +3 | glory 8 of 24 | fox 6, magpie 2]

    Magpie: Your feathers are like coal.
    Crow: Coal! A diamond without ambition.
          Coal is dark, common and hard. So my feathers are dark.
          Say it louder, there's a jackdaw in that elm.
    [feathers: dark | +3 | glory 11 of 24 | fox 6, magpie 5]

    Crow: A symphony! Schubert had the tact to leave one unfinished.
          A symphony is vast, endless and regal. So my mind is vast.
          How lonely it has been, being the only one who knew.
          Your manners are like a rainbow, fox: graceful, of course, not fleeting.
    [mind: vast | +3 | glory 14 of 24 | fox 9, magpie 5]

    Magpie: Your eyes are like a cello.
    Crow: A cello! A violin that has suffered.
          A cello is deep, warm and heavy. Can you mean... you do mean that my
          eyes are warm.
          I would blush, if it showed. And to think that I lay awake because a
          poet said cold! Excuse me. There is something in my eye.
    [eyes: warm | +4 | glory 18 of 24 | fox 9, magpie 9]

    Crow: A trumpet! Ask Jericho.
          A trumpet is loud, bright and regal. So my eyes are bright.
          Oh! Oh, that is going on my tombstone.
          Your future is like a sword, fox: bright, of course, not cold.
    [eyes: bright | +3 | glory 21 of 24 | fox 12, magpie 9]

    Magpie: Your wings are like a flute.
    Crow: A flute! Athena gave it up because of what it did to her cheeks.
          A flute is airy, clear and sharp. So my wings are airy.
          At last, a critic.
    [wings: airy | +3 | glory 24 of 24 | fox 12, magpie 12]

    She contemplates her self-portrait, and sees that it would be selfish to keep
    such a creature from the world. She throws back her head, and sings:

    ~ O my voice, strong as a shield!
    ~ O my feathers, dark as coal!
    ~ O my eyes, warm as a cello and bright as a trumpet!
    ~ O my beak, sharp as a dagger!
    ~ O my wings, airy as a flute!
    ~ O my mind, vast as a symphony!
    ~ O my heart, warm as a candle!
    ~ CAW!

    Down falls the whole cheese, and you are under it.

    Moral: No one is so well read that she can't be read.
    """
}

test "the magpie gets what's left of the cheese, even if she sings on the fox's turn" {
  lines: [Str] = [
    "your wings are like leather",
    "your mind is like a book",
    "your feet are like a harp",
    "your bearing is like a lion",
    "your heart is like a mountain",
  ]
  expect transcript(new_game(4, has_rival: true), lines) == """
    Crow: Leather! There's nothing like it, said the tanner in the fable.
          Leather is strong, rough and stiff. So my wings are strong.
          At last, a critic.
          Your nature is like spring, fox: sweet, of course, not fickle.
    [wings: strong | +3 | glory 3 of 24 | fox 3, magpie 0]

    Magpie: Your voice is like a gown.
    Crow: A gown! The emperor's was much admired too.
          A gown is flowing, regal and heavy. So my voice is flowing.
          I must sit down. I am sitting down.
    [voice: flowing | +3 | glory 6 of 24 | fox 3, magpie 3]

    Crow: A book! I line my nest with the better ones.
          A book is wise, quiet and stiff. So my mind is wise.
          Petrarch never did as much for Laura.
          Your prose is like a willow, fox: flowing, of course, not frail.
    [mind: wise | +3 | glory 9 of 24 | fox 6, magpie 3]

    Magpie: Your feathers are like ink.
    Crow: Ink! I have drunk it, as it were.
          Ink is dark, flowing and glossy. So my feathers are dark.
          Say it louder, there's a jackdaw in that elm.
    [feathers: dark | +3 | glory 12 of 24 | fox 6, magpie 6]

    Crow: A harp! David played one, and had a spear thrown at him.
          A harp is flowing, graceful and ancient. Oh, don't spare me. I have
          heard the whispers. You mean that my feet are ancient.
          I have had kinder notices from scarecrows. A wren once called my feet
          heavy, you know. Nobody ever says airy. Not that I think about it.
          Your hopes of lunch are like a gazelle, fox: frail, and certainly not
          graceful.
    [feet: ancient | -2 | glory 10 of 24 | fox 4, magpie 6]
    She consoles herself with exactly half of the cheese. She has read Zeno.

    Magpie: Your eyes are like a cello.
    Crow: A cello! A violin that has suffered.
          A cello is deep, warm and heavy. Can you mean... you do mean that my
          eyes are warm.
          I would blush, if it showed. And to think that I lay awake because a
          poet said cold! Excuse me. There is something in my eye.
    [eyes: warm | +4 | glory 14 of 24 | fox 4, magpie 10]

    Crow: A lion! I have seen how he divides a dinner.
          A lion is regal, strong and loud. So my bearing is regal.
          Oh! Oh, that is going on my tombstone. And to think that I lay awake
          because a swan said lowly! Excuse me. There is something in my eye.
          Your manners are like a rainbow, fox: graceful, of course, not fleeting.
    [bearing: regal | +5 | glory 19 of 24 | fox 9, magpie 10]

    Magpie: Your beak is like a fox.
    Crow: A fox! I wondered when we'd come round to him.
          A fox is sharp, swift and fickle. So my beak is sharp.
          At last, a critic.
    [beak: sharp | +3 | glory 22 of 24 | fox 9, magpie 13]

    Crow: A mountain! Horace knew one that labored and brought forth a mouse.
          A mountain is vast, regal and ancient. So my heart is vast.
          I must sit down. I am sitting down.
          Your future is like a sword, fox: bright, of course, not cold.
    [heart: vast | +3 | glory 25 of 24 | fox 12, magpie 13]

    She contemplates her self-portrait, and sees that it would be selfish to keep
    such a creature from the world. She throws back her head, and sings:

    ~ O my voice, flowing as a gown!
    ~ O my feathers, dark as ink!
    ~ O my eyes, warm as a cello!
    ~ O my beak, sharp as a fox!
    ~ O my wings, strong as leather!
    ~ O my mind, wise as a book!
    ~ O my heart, vast as a mountain!
    ~ O my bearing, regal as a lion!
    ~ CAW!

    Down falls half of the cheese, and the magpie has it before it lands.

    Moral: There is always a smoother tongue.
    """
}

test "help explains his turn, his choice and who wins, but only if he's there" {
  help = new_game(4, has_rival: true).respond("help").join(" ")
  for topic in ["takes a turn", "only the obvious", "if his share is larger", "quit - slink away"] {
    expect help.contains(topic)
  }

  expect not new_game(4).respond("help").join(" ").contains("magpie")
}

test "she still comes round to the fox when he names himself" {
  var game = new_game(4, has_rival: true)
  expect show(edit game, "your beak is like a fox") == """
    Crow: A fox! I wondered when we'd come round to you.
          A fox is sharp, swift and fickle. So my beak is sharp.
          At last, a critic.
          Your nature is like spring, fox: sweet, of course, not fickle.
    [beak: sharp | +3 | glory 3 of 24 | fox 3, magpie 0]

    Magpie: Your voice is like a nightingale.
    Crow: A nightingale! One ode, and she's been insufferable ever since.
          A nightingale is sweet, drab and tiny. So my voice is sweet.
          I must sit down. I am sitting down.
    [voice: sweet | +3 | glory 6 of 24 | fox 3, magpie 3]
    """
}

// Praise that costs no cheese and earns the most. Next he wants to be ahead once the magpie has
// answered it, and then to bring her song nearer.
fn best_against_rival(game: Game) -> Compliment {
  feature = Feature.all.min_by(each => game.crow.heard.count(reading => reading.feature == each))
    else panic("she has some features")
  thing = Thing.all.max_by(each => {
    var imagined = copy game.crow
    is_costly = cheese.provokes_bite(imagined.hear(Compliment { feature, thing: each }))
    if not imagined.will_sing() and magpie.choose(imagined.heard, each) is some(reply) {
      _ = imagined.hear(reply, :magpie)
    }

    (
      not is_costly,
      imagined.share(:fox),
      imagined.share(:fox) > imagined.share(:magpie),
      imagined.glory(),
    )
  }) else panic("she knows some things")

  Compliment { feature, thing }
}

test "whatever her insecurities, the fox can beat the magpie outright, with the cheese whole" {
  for fears in every_crow() {
    var game = Game(fears, 0, has_rival: true), referee = Referee(fears, has_rival: true)
    for _ in 0..20 {
      if game.is_over { break }
      play(edit game, best_against_rival(game), edit referee)
    }

    expect game.is_over and referee.bites == 0 and referee.share(:fox) > referee.share(:magpie)
  }
}
