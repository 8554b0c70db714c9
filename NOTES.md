# Notes

## Rules that must always hold
1. She only reads into a compliment a quality that the thing really has in her vocabulary,
   however the fox names one.
2. She always says which quality she took.
3. A repeated comparison earns nothing, even if the first was withdrawn.
4. She complains of contradiction only when two compliments gave the same feature opposite qualities.
5. She sings only when her self-portrait is glorious enough.
6. Whatever her insecurities, she can be made to sing from the start of a game.
7. When "like", "as" or "than" follows the feature, and a thing that she knows follows that, the
   quality that she takes belongs to the first such thing, whatever the verb.
   - The first "like", "as" or "than" counts, so "like honey, as clear as a bell" is honey. But in
     "as crystal clear as a bell", it's the second "as": she passes over an "as" that's followed by
     a thing, one word, another "as" and, later, a thing. She doesn't if a quality stands just before
     it, or if that one word is "and", "or", "but", "yet" or punctuation.
   - Words for things in an unbroken row are one thing, the last: "a silver bell" is a bell.
   - The rule doesn't cover a line with "a", "an" or "the", and then a thing, between the feature
     and its "like", "as" or "than". So "your wings dart through the air like a swan" is an arrow.
     So is "like a swan your wings dart", where no "like" follows the feature. A thing that she
     passes over doesn't count here, so "your beak, with the cheese, is like cheese" is covered.
   - It gives way to rule 9 for a thing in a greeting, always. It does for cheese too, unless that
     comes straight after "is" or "are", if the last "like", "as" or "than" before the cheese is
     parted from it by punctuation, or is the "like" of "would like" or "I'd like".
8. A line that praises two features in one of these ways is refused, and changes nothing: not her
   glory, memory or mood, or the cheese.
   - Each has a "your".
   - "And" or "or", and then a word for a different feature, follow the feature before any link.
     In a list, the different one may come earlier, after punctuation: "your feathers, wings and
     tail". "You're" and "thou art" count as links here.
   - The line's first feature comes straight after "you" and before any link, and is joined to
     another in that way: "you sing and your eyes shine like stars".

   No other line is refused for this. "Your voice, eyes are like ice" and "your voice is honey and
   eyes are stars" praise her voice alone.
9. A thing that she passes over changes nothing: her answer and the game are just as they'd be with
   an unknown word in its place. In a line that has a feature, she passes over this small talk:
   - A word for cheese, unless it comes straight after "is" or "are".
   - A thing in a greeting. That's a stretch, bounded by punctuation or the line's ends, that begins
     with "my", "o" or "good", and has no word for a feature and no link. A "you're", "you look" or
     "thou art" that gives the line its feature is such a word.

   She never reads a thing in a greeting, whatever comes before it. But she doesn't pass over cheese
   that rule 7 gives, or by which that rule finds its thing: in the same row, or after an "as" that
   doesn't count. So "like some cheese" is cheese, "like a silver cheese knife" is a dagger, and "as
   cheddar gold as the sun" is the sun.

   Cheese never takes a line out of rule 7 by making her skip an "as". If it would, the last "as"
   that she'd skip only for cheese counts after all, and she passes over cheese straight after it.
   So "your eyes blaze in the dark, as diamond bright as cheese" is a diamond.
10. With `--rival`, the fox's share and the magpie's always add up to her glory.
11. The magpie gets the cheese exactly when she sings and his share is larger.
12. Rules 1 to 5 hold for the magpie's compliments too, and between his and the fox's.
13. Whatever her insecurities, the fox can beat the magpie with the cheese whole.
14. Straight after an apology that she accepts, `mirror` shows exactly what it would have shown just
    before the withdrawn compliment, and the cheese is as it was before the apology.
15. She accepts at most one apology in a game.
16. An apology that she refuses changes nothing: it isn't used up, and gives the magpie no turn.

In rules 7 to 9, a link is "is", "are", "like", "as" or "than". A feature has a "your" if it's the
first after "your", "thy" or "thine", with no link between, and no turn to someone else. The feature
of a line is the first that has a "your". If none has, it's the first before any link that isn't
someone else's, where "you are", "you're", "you look" and "thou art" mean her bearing. A line turns
to someone else at "my", "his", "her", "its", "our" or "their", or at an "I", "he", "she", "we" or
"they" straight before a feature, as in "I sing". It comes back at "you", "thou" or punctuation.

## Other rules
- A repeated comparison is the same feature with the same thing, however it's worded.
- One compliment carries one quality over.
- Only a quality that can be said of the feature carries over. If there's none, nothing changes.
- Among those, she takes the first of these that applies, and says why if it isn't the obvious one:
  1. For a feature that she's insecure about, the quality that she longs for, or else the worst insult.
  2. Just after an insult, the worst insult. It stings in turn only if she'd have taken it anyway.
  3. A quality shared with the thing in her last reading.
  4. The quality that the fox named, as in "as smooth as honey".
  5. After three flattering readings in a row, the most flattering.
  6. The most obvious, which is the first that she lists.
- A quality is named if nothing but punctuation parts it from an "as" or a "like" that follows, or
  if its comparative stands straight before "than". The last name ahead of the thing counts. One
  before the feature counts only if the thing comes before the feature too.
- A comparative is "more" and any quality, or an English word such as "clearer" or "heavier". "Less
  clear" and "gracefuler" name nothing.
- Each crow has three insecurities. One is quiet while her portrait holds the quality that she longs for.
- A reading is worth -3 to 3 glory, and 2 more if it quiets an insecurity. She sings at 24.
- A quality that the feature already has in her portrait scores nothing.
- A contradiction strikes out both qualities, so it can also take back an insult.
- A metaphor is mixed if it draws on two realms, in one line or in a feature's last two readings.
- Bad style is a mixed metaphor, or a thing that another feature has had. It halves flattery,
  rounding down, and doesn't soften an insult.
- In a line with several things, she reads the first. After it, she stops listening for further
  things at "my", or at any word that can negate a line. That needs no comma.
- If "like", "as" or "than" follows the feature, and a thing follows that, words for things between
  the feature and that word aren't images: she doesn't read them, and they don't mix the metaphor.
  But if "a", "an" or "the" stands between the feature and one of them, they all are.
- An insult or a contradiction by the fox makes her eat half of the cheese that's left, whoever's
  compliment is struck out. It never runs out. The magpie's cost no cheese.
- Two words for the same feature are one feature.
- "Your grace", in any capitals, is heard as "your majesty" if punctuation or the line's end comes
  straight after it. Here even an apostrophe or a hyphen counts, as in "Your Grace's voice".
- A comma or any of `;:.!?—…` reads the same with or without a space after it.
- A line that's negated or lacks a word that she knows costs nothing.
- A line is negated if one of these comes before its thing or its feature: "not", "no", "never",
  "nothing", "nowhere", "neither", "nor", "unlike", "cannot", or a word such as "isn't", with or
  without its apostrophe.
- The game ends with her song, `quit` or the end of input, and exits with 0.

### Saying `sorry`
- It's a command only on a line by itself, as in "Sorry!". "Sorry, your eyes are like stars" is a
  compliment.
- She refuses it, with no score line, for the first reason that applies: the magpie is there, she has
  already accepted one, or she hasn't taken a reading yet.
- Otherwise it withdraws the last compliment that she took a reading of, whatever it scored.
  Commands, refused lines, repeats and comparisons in which nothing carried over aren't readings.
- Her portrait and glory go back to what they were just before it, with any belief that it struck
  out in its old place. The score line gives the change, and she makes no comparison about the fox.
- From then on it counts as a reading for none of the other rules: not for her mood, insecurities or
  round of exclamations, nor to tilt a later image or make one mixed or secondhand. It only makes
  the same comparison a repeat.
- Cheese that she ate stays eaten, and retorts that she made stay used up.

### With `--rival`
- The magpie takes a turn after each line of the fox's that gets a score line, even a repeat or one
  in which nothing carries over, unless she has sung. Commands and refused lines give him none.
- He considers the things in the realm of the one that the fox just offered, except that one and any
  that she has taken a reading of, from either of them. A further thing in a line, or one of which
  nothing carried over, hasn't been read.
- He values a thing for a feature by the worth of its first quality that can be said of that feature.
  It must be above 0.
- Among the features that have such a thing, he takes the one with the fewest readings so far, struck
  out or not, and then the thing that he values most for it. Ties go by the order of `mirror` and of
  `things`. If he has no choice, he's lost for words.
- She reads and scores his compliment as if the fox had typed it, with the same memory, mood,
  insecurities and portrait. So his comparison in the fox's mouth is a repeat.
- She makes no comparison about him, and uses up no retort. She calls him "magpie" wherever she'd say
  "fox" to the fox, and the magpie "in that elm" is a jackdaw, whoever she's answering.
- When he likens her to a fox, she wondered when they'd "come round to him", and not "to you".
- When he likens her to a wolf, she asks him, as she does the fox, "A relation of yours?"
- When one contradicts the other, she says "But the fox likened" or "But the magpie likened".
- Each belief, with all that it scored, belongs to whoever put it in her portrait. Saying it again
  doesn't transfer it. A contradiction takes it back from its owner, whoever spoke.
- Every score line ends with both shares, which can be negative, and the mirror marks his beliefs.
- She sings on either's turn. If the shares are equal, the cheese is the fox's.
