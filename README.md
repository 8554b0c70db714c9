# Compliments for a Crow

You are the fox. Flatter a well-read crow until she sings and drops her cheese. She knows several
qualities of each of some 140 things, and it's she who decides which one you meant.

    stet build
    tmp/main --seed 4

Without `--seed`, you meet a crow with new insecurities each time. With it, you might begin:

    your feathers are like snow
    Crow: Snow! Where are those of yesteryear? Villon never found out.
          Snow is soft, cold, quiet and bright. So my feathers are soft.
          At last, a critic.
          Your nature is like spring, fox: sweet, of course, not fickle.
    [feathers: soft | +3 | glory 3 of 24]

    your voice is like a river
    Crow: A river! Heraclitus says that one can't step into it twice. I'd remember
          that.
          A river is flowing, cold and endless. And with snow still in my ears, I
          take it that my voice is cold.
          I shall remember that in my memoirs.
          Your hopes of lunch are like a gazelle, fox: frail, and certainly not
          graceful.
    [voice: cold | -2 | glory 1 of 24]
    She consoles herself with exactly half of the cheese. She has read Zeno.

Praise her voice, feathers, eyes, beak, wings, feet, mind, heart or bearing. Name a thing by itself
to ask what she knows of it. `things` lists her vocabulary, `mirror` shows her self-portrait, and
there are `help` and `quit`. NOTES.md has the scoring, which spoils the game a little.

She has no real grammar, so an unusual sentence can be misread. She takes the first feature after
"your" (or one such as "you sing") and the first thing that she knows after that, skipping ahead to
a "like", "as" or "than" that has a thing after it, unless she has already heard a thing with "a",
"an" or "the", as in "your voice is a river that burns like fire".

## What's proved
- Every reading uses a quality that the compared thing has in her vocabulary. So does each of her
  own comparisons.
- Comparing a feature to the same thing again changes nothing in her self-portrait.
- She finds a contradiction only when an earlier compliment gave the same feature the opposite
  quality, and always does if she still believes that compliment.
- She sings only when her self-portrait has at least 24 glory.

## What's only tested
- Finding the feature and the thing in a typed line. What's proved above is about the ones that she
  found. Generated games check that a verb doesn't change which thing she reads, and that joining
  two features by "and" or "or" changes nothing in the game.
- Her words, including that she says which quality she took. A referee in src/game.tests checks
  this and the spec's other rules against the printed text of generated games.
- How insecurities and earlier compliments tilt a reading, mixed metaphors, what a compliment
  scores, and the cheese.
- That each of the 84 sets of insecurities can be won with the cheese whole.

## The code
A line goes through src/compliments.stet (what was said), src/readings.stet (what she takes it to
mean), src/crow.stet (what that does to her) and src/speech.stet (her answer), which src/game.stet
joins. To teach her a new thing, add a row to src/things.stet and one to src/asides.stet.
