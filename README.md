# Compliments for a Crow

This is a word game for the terminal, after Aesop's fable. You are the fox, and you flatter a
well-read crow until she sings and drops her cheese. You compare her to things, but each thing has
several qualities, and it's she who decides which one you meant. Her choice is called a *reading*.

## Playing
Build the game with `stet build`, and start it with `tmp/main`. Then type one line at a time. You
meet a crow with new insecurities in each game, unless you choose one with `--seed`.

This command types three lines for you:

    tmp/main --seed 4 <<'END'
    your feathers are like snow
    your voice is like a river
    sorry
    END

It prints the opening, and then her answer to each line:

    COMPLIMENTS FOR A CROW

    You are a fox. On a branch above you sits a crow, with a cheese in her beak
    and a whole library in her head. She can talk around the cheese, but she could
    never sing around it. You notice that she won't meet your gaze, stands a
    little too straight and tucks her toes out of sight.

    Flatter her with comparisons, such as "your voice is like a river". She will
    decide what you meant. When her self-portrait has 24 glory, she will sing. You
    can also type: things, mirror, help, quit.

    Crow: Snow! Where are those of yesteryear? Villon never found out.
          Snow is soft, cold, quiet and bright. So my feathers are soft.
          At last, a critic.
          Your nature is like spring, fox: sweet, of course, not fickle.
    [feathers: soft | +3 | glory 3 of 24]

    Crow: A river! Heraclitus says that one can't step into it twice. I'd remember
          that.
          A river is flowing, cold and endless. And with snow still in my ears, I
          take it that my voice is cold.
          I shall remember that in my memoirs.
          Your hopes of lunch are like a gazelle, fox: frail, and certainly not
          graceful.
    [voice: cold | -2 | glory 1 of 24]
    She consoles herself with exactly half of the cheese. She has read Zeno.

    Crow: My voice, a river? I shall forget it, fox. Just this once.
    [withdrawn | +2 | glory 3 of 24]

## What to type
You can praise her voice, feathers, eyes, beak, wings, feet, mind, heart or bearing. Compare one of
those features at a time to one of the 140 or so things that she knows. She understands all of
these:

    your eyes are like stars
    your wings dart like a swan
    you sing like a lark
    your voice is honey

To suggest the quality that you mean, say "your mind is as clear as ice", "your mind is clear, like
ice" or "your mind is clearer than ice". She may still overrule you.

Name a thing by itself to ask what she knows of it. `things` lists her vocabulary, `mirror` shows
her self-portrait, `help` gives advice and `quit` ends the game. Those cost nothing, and nor does a
line that she refuses or doesn't understand.

## How to win
A reading puts a belief in her self-portrait, which is worth from -3 to 3 glory. She sings at 24,
and you win whatever is left of the cheese.

- Mind her three insecurities, which the opening hints at. She hears the worst about such a feature
  until you give it the quality that she longs for, and that earns 2 more glory.
- Mind what you said last. A quality of the last thing can carry over to the next, as the snow's
  cold did to the river above. After an insult, she looks for another.
- Don't repeat yourself. The same feature with the same thing earns nothing, however it's worded,
  and nor does a quality that she already believes of that feature.
- Keep each feature to one realm, such as the water or the heavens, and give each its own things. A
  mixed metaphor or a secondhand thing halves your flattery.
- Don't give a feature opposite qualities. She calls that a contradiction, and strikes out both.

Each time that you insult her or contradict her portrait, she eats half of the cheese that's left,
so it never quite runs out. NOTES.md has the exact rules, which spoil the game a little.

## Saying sorry
Once a game, `sorry` on a line by itself withdraws the last compliment that she took a reading of,
flattering or not, whatever you've typed since. Her portrait and glory go back to what they were
just before it, with any belief that it struck out. It no longer counts toward her mood or her
insecurities, and its thing doesn't tilt a later one, or make one mixed or secondhand. But cheese
that she ate stays eaten, and the very same comparison is still a repeat.

She refuses with `--rival`, if she has already accepted an apology, or if she hasn't taken a reading
yet. A refusal changes nothing, and doesn't use up your apology.

## The magpie
With `tmp/main --rival`, a magpie flatters her too, and you can lose. He takes a turn after each
line of yours that gets a score line, even a repeat, unless she has sung.

He knows only the obvious. He chooses another thing from the realm of the one that you just offered,
never one that she has taken a reading of, and judges it by its first quality that can be said of a
feature. Among the features that he can flatter that way, he takes the one with the fewest readings,
and the thing that seems best for it.

She reads and scores his compliments as she does yours, with one memory and one mood. So yours can
tilt his into an insult, and his insult stings her for your turn. Only your insults and
contradictions cost cheese. Each belief counts toward the share of whoever put it in her portrait,
until either of you contradicts it, and `mirror` marks his. When she sings, the cheese is his if his
share is larger, and otherwise yours.

## Limits
She listens for the words that she knows and lets the rest go by, so she can misread an unusual
sentence. That can cost you glory and cheese:
- She passes over "my queen" and "good morning", but a greeting has to begin with "my", "o" or
  "good", straight after punctuation or at the line's start. So she hears a comparison in "Oh my
  queen, sing!", "sing for me my queen" and "your voice is lovely this morning".
- She passes over the cheese in "sing, I'd like some cheese", but only "I'd like" and "would like"
  ask for it that way. So "Sing, we'd like some cheese" is scored.
- She can take a describing word for the thing, such as the crystal of "like crystal-clear pools".
- She can mistake which feature is meant, or whose it is, as in "the raven's voice is like gravel".
- She misses subtle denials, such as "hardly" and "anything but".
- She hears "than" as "like", so "smoother than gravel" likens her to gravel.
- An en dash or a slash with no space joins two things into the last, so "honey/silk" is silk.

Two other limits cost you nothing. She refuses "Your Majesty, you're a beauty, and your eyes are
like stars" as praising two features, though she scores it with "you are". And she takes the start
of "your grace, like a swan" for her title, so write "your grace is like a swan" to praise her
bearing.

## What's proved
These hold in every game, for the magpie's compliments as well as yours:
- Every reading is a quality that the thing has in her vocabulary, and she says which.
- A repeated comparison earns nothing, even if it was withdrawn. A refused line changes nothing.
- She finds a contradiction only when two compliments gave the same feature opposite qualities.
- Each reading scores what the rules say, and only your insults and contradictions cost cheese.
- She sings on the turn that her self-portrait reaches 24 glory, and no sooner.
- She accepts at most one apology. It puts her portrait and glory back to what they were just before
  her last reading, and one that she refuses changes nothing.
- The magpie takes his turns and chooses as described above. The two shares add up to her glory, and
  he gets the cheese exactly when she sings and his share is larger.
- Unless she refuses a line such as "your wings dart like a swan", she takes the thing after "like",
  whatever the verb. She refuses a line for praising two features just when she should, and never
  reads a thing in a greeting. Rules 7 to 9 of NOTES.md say exactly which lines these are.

The proofs begin once a line has been told from a command and split into words, and end before her
answer is wrapped and printed. They take her vocabulary and the worth of each quality as given, and
they don't rule out a crash. `stet prove --list-claims` lists them all.

## What's only tested
- Telling a command from a compliment, splitting a line into words, and looking up words and worths.
- Finding the feature, the thing and any denial in a line that rule 7 doesn't cover, such as "your
  voice is honey", and finding a quality that you named. The proofs are about what she found.
- That her whole answer to small talk is the one that an unknown word would get.
- Which of a thing's qualities she takes, given her insecurities, her mood and earlier compliments.
- That after an apology, she answers other comparisons word for word as a crow would who had never
  heard the withdrawn one, but had eaten the same cheese and made the same retorts.
- The rest of what's printed, such as the score line, the mirror, her song and her retorts, which
  are her own comparisons about you. A referee keeps his own score from the text of generated games.
- That each of the 84 possible crows can be won with the cheese whole, with or without the magpie.

That she has a retort to make, and a second quality to disown in it, is checked as she runs.

## The code
A line goes through src/compliments.stet (what was said), src/readings.stet (what she takes it to
mean), src/crow.stet (what that does to her) and src/speech.stet (her answer). src/game.stet joins
them, and `Game.respond` has the claims about a whole turn. The steps of hearing a line are in
src/hearing/, and src/phrasing/ defines rules 7 to 9 apart from them, for the claims.

A rule is tested in the .tests file beside its code. Whole games of scoring, apologies and the
magpie are in src/scoring.tests, src/apologies.tests and src/rivalry.tests, and shared helpers are
in src/helpers.tests. Run `stet test --scripts` for the tests, and `stet prove` for the proofs.

To teach her a new thing, add a row to src/things.stet and one to src/asides.stet. If a word of a
remark should differ for the magpie, take it from src/audiences.stet.
