# Compliments for a Crow

You are the fox. Flatter a well-read crow until she sings and drops her cheese. She knows several
qualities of each of some 140 things, and it's she who decides which one you meant.

    stet build
    tmp/main --seed 4

Without `--seed`, you meet a crow with new insecurities each time. With it, you might begin:

    your feathers are like snow
    Crow: Snow! Where are those of yesteryear? Villon never found out.
          Snow is soft, cold, quiet and bright. So my feathers are soft.
          At last, a critic.
          Your nature is like spring, fox: sweet, of course, not fickle.
    [feathers: soft | +3 | glory 3 of 24]

    your voice is like a river
    Crow: A river! Heraclitus says that one can't step into it twice. I'd remember
          that.
          A river is flowing, cold and endless. And with snow still in my ears, I
          take it that my voice is cold.
          I shall remember that in my memoirs.
          Your hopes of lunch are like a gazelle, fox: frail, and certainly not
          graceful.
    [voice: cold | -2 | glory 1 of 24]
    She consoles herself with exactly half of the cheese. She has read Zeno.

Praise her voice, feathers, eyes, beak, wings, feet, mind, heart or bearing. Name a thing by itself
to ask what she knows of it. `things` lists her vocabulary, `mirror` shows her self-portrait, and
there are `sorry`, `help` and `quit`. NOTES.md has the scoring, which spoils the game a little.

She has no real grammar, so an unusual sentence can be misread. She takes the first feature after
"your" (or one such as "you sing") and the first thing that she knows after that, skipping ahead to
a "like", "as" or "than" that has a thing after it, unless she has already heard a thing with "a",
"an" or "the", as in "your voice is a river that burns like fire". If no thing, "is" or "like"
follows the feature, she takes the first thing before it. She passes over the cheese in "drop the
cheese and sing" or "sing, I'd like some cheese", and the things in greetings such as "my queen" and
"good morning", even after a "like". To name the quality that you mean, say "as clear as ice",
"clear, like ice" or "clearer than ice".

"Your Grace" is her title when punctuation or the line's end comes straight after it. So "your grace
is like a swan" praises her bearing, but "your grace, like a swan" is taken for the title.

The digits 0 to 9 are parts of words, so "2" and "1st" are words that she doesn't know. An emoji
counts as punctuation, since players end phrases with them.

These limits can cost you glory and cheese:
- A greeting has to begin with "my", "o" or "good", straight after punctuation or at the line's
  start. Other small talk that has a feature and a thing is taken for a comparison, as in "Oh my
  queen, sing!", "sing for me my queen" and "your voice is lovely this morning".
- She can take a describing word for the thing, such as the crystal of "like crystal-clear pools".
- She can mistake which feature is meant, or whose it is, as in "the raven's voice is like gravel".
- She misses subtle denials, such as "hardly" and "anything but".
- She hears "than" as "like", so "smoother than gravel" likens her to gravel.
- An en dash or a slash with no space joins two things into the last, so "honey/silk" is silk.
- Only "would like" and "I'd like" ask for the cheese, so "Sing, we'd like some cheese" is scored.

She also refuses "Your Majesty, you're a beauty, and your eyes are like stars" as praising two
features, though she scores it with "you are". A refusal costs nothing.

## Saying sorry
Once a game, `sorry` on a line by itself withdraws the last compliment that she took a reading of,
flattering or not, whatever you've typed since. After the river above:

    sorry
    Crow: My voice, a river? I shall forget it, fox. Just this once.
    [withdrawn | +2 | glory 3 of 24]

Her portrait and glory go back to what they were just before it, with any belief that it struck out.
It no longer counts toward her mood or her insecurities, and its image doesn't tilt a later one, or
make one mixed or secondhand. But cheese that she ate stays eaten, and the very same comparison is
still a repeat, which earns nothing.

She refuses with `--rival`, if she has already accepted an apology, or if she hasn't taken a reading
yet. A refusal changes nothing, and doesn't use up your apology.

## The magpie
With `--rival`, a magpie flatters her too, and you can lose. He takes a turn after each line of
yours that gets a score line, unless she has sung. With `--seed 4 --rival`, "your bearing is like a
queen" earns you 5, and then:

    Magpie: Your voice is like a siren.
    Crow: A siren! They were birds, originally. People forget.
          A siren is sweet, wild and loud. So my voice is sweet.
          I must sit down. I am sitting down.
    [voice: sweet | +3 | glory 8 of 24 | fox 5, magpie 3]

He knows only the obvious. He chooses another thing from the realm of the one that you just offered,
never one that she has taken a reading of, and judges it by its first quality that can be said of a
feature. Among the features that he can flatter that way, he takes the one with the fewest readings,
and the thing that seems best for it.

She hears you both with one memory and one mood, so your image can tilt his into an insult, and his
insult stings her for your turn. Only your insults and contradictions cost cheese. Each belief counts
toward the share of whoever put it in her portrait, until either of you contradicts it, and `mirror`
marks his. When she sings, the cheese is his if his share is larger, and otherwise yours.

## What's proved
These hold for every line of every game, and for the magpie's compliments as well as the fox's. A
reading is the quality that she takes a comparison to mean, and a retort is her own comparison about
the fox. The numbered rules are in NOTES.md.

Readings and glory:
- Every reading is a quality that the thing has in her vocabulary, whichever the fox named, and she
  says which. The quality that she means in a retort is one that its thing has, too.
- A refused line, or a command other than `sorry`, changes nothing, except that `quit` ends the game.
- A repeated comparison, even one that was withdrawn, changes nothing but her later retorts. Nor does
  one in which no quality fits the feature. The magpie still has his turn after either.
- She reads every other comparison. A new belief scores its worth, with flattery halved for bad
  style, and 2 more if it quiets an insecurity. One that she already holds scores nothing. A
  contradiction strikes out the earlier belief, and takes back what that had scored.
- She finds a metaphor mixed exactly when its thing is from a different realm than a further thing
  that she hears in the line, or than the thing in that feature's last reading. Failing that, she
  finds it secondhand exactly when a reading of another feature has used the thing. The image that
  she holds against a compliment is one that was said to her.
- She finds a contradiction only when an earlier compliment gave the same feature the opposite
  quality, and always does if she still believes that compliment.
- An insult or a contradiction by the fox costs one bite of the cheese, and nothing else costs any.
- She sings on the turn that her self-portrait reaches 24 glory, and no sooner. That ends the game.

Apologies:
- She accepts one exactly when there's no magpie, she has accepted none before, and she has taken a
  reading. One that she refuses changes nothing.
- One that she accepts withdraws her last reading, and no other. Her portrait, her glory and the
  mirror are then as they were just before that reading. The cheese and her retorts stay as they were
  before the apology, and it never makes her sing.

The magpie:
- With `--rival`, and never without, he has one turn after each comparison of the fox's, unless she
  has sung. He makes just the choice that NOTES.md gives, ties included, and passes only if he has
  none. She always takes a reading of it, and uses up no retort.
- A new belief belongs to whoever spoke, and stays his until it's struck out. Each share is what its
  owner's beliefs scored, and the two add up to her glory.
- He gets the cheese exactly when she sings and his share is larger.

How she hears a line:
- She refuses a line for praising two features, such as "your eyes and beak are like gold", in just
  the cases that rule 8 lists.
- In a line such as "your wings dart like a swan", she compares the feature to the thing after
  "like", "as" or "than", whatever the verb, unless she refuses the line as a denial or as praising
  two features. Rule 7 says just which lines those are.
- She never reads a thing in a greeting, such as "my queen" (rule 9), whatever comes before it. She
  reads cheese only straight after "is" or "are", or if the last "like", "as" or "than" before it
  isn't parted from it by punctuation, and isn't the "like" of "would like" or "I'd like".
- The further things that she hears in a line are just those after the one that she reads, up to a
  "my" or a denial, that aren't small talk. So "like fire, your voice is like a river" isn't mixed.

The proofs begin once a line has been told from a command and split into words, and end before her
answer is wrapped and printed. They take her vocabulary and the worth of each quality as given.
They're about the turns that she finishes, and don't rule out a crash.

## What's only tested
- Telling a command, splitting a line into words (with its digits, emoji and "Your Grace"), the words
  for each feature and thing, and looking up a quality's worth.
- Finding the feature, the thing and any denial in a line that rule 7 doesn't cover, such as "your
  voice is honey". In any line, finding a quality that the fox named. What's proved above is about
  those that she found.
- That her whole answer to small talk is the one that an unknown word would get.
- That she varies her retorts, and that the quality she disowns in one ("sweet, of course, not
  fickle") belongs to its thing.
- Which of a thing's qualities she takes: how insecurities, mood and earlier compliments tilt it.
- That after an apology, she answers other comparisons word for word as a crow would who had never
  heard the withdrawn one, but had eaten the same cheese and made the same retorts.
- The rest of her words, the magpie's words, her song, the score line with its shares, the mirror,
  how much cheese falls, and wrapping and printing. A referee in src/referee.tests keeps his own
  score from the text of generated games, with and without the magpie, whose lines may name a
  quality, have several things or say sorry. He predicts each reading, each choice of the magpie's,
  and her answer to each apology, too.
- That each of the 84 sets of insecurities can be won with the cheese whole, both alone and with a
  larger share than the magpie's. Every set is tried.

That she has a retort to make, and a second quality to disown in it, is checked as she runs.

## The code
A line goes through src/compliments.stet (what was said), src/readings.stet (what she takes it to
mean), src/crow.stet (what that does to her) and src/speech.stet (her answer), which src/game.stet
joins. src/small_talk.stet finds the things that she passes over, and src/magpie.stet chooses the
magpie's compliment. The claims about a whole turn are on `Game.respond`, and src/phrasing.stet
defines the lines that rules 7 to 9 cover. To teach her a new thing, add a row to src/things.stet and
one to src/asides.stet.
