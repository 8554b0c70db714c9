# Notes

## Rules that must always hold
1. She only reads into a compliment, the fox's or the magpie's, a quality that the thing really has
   in her vocabulary, however one is named.
2. She always says which quality she took, whoever spoke.
3. A repeated comparison earns nothing, whoever made the first, and even if that was withdrawn.
4. She complains of contradiction only when two compliments, from either of them, gave the same
   feature opposite qualities.
5. She sings, on either's turn, only when her self-portrait is glorious enough.
6. Whatever her insecurities, she can be made to sing from the start of a game.
7. When "like", "as" or "than" follows the feature, and a thing that she knows follows that, the
   quality that she takes belongs to the first such thing, whatever the verb. Small talk (rule 9)
   doesn't count as a thing anywhere in this rule.
   - The first "like", "as" or "than" counts, so "like honey, as clear as a bell" is honey. But in
     "as crystal clear as a bell", it's the second "as": she skips an "as" that's followed by a
     thing, one word, another "as" and, later, a thing. She doesn't if a quality stands just before
     it, or if that one word is "and", "or", "but", "yet" or punctuation.
   - Words for things in an unbroken row are one thing, the last: "a silver bell" is a bell.
   - The rule doesn't cover a line with "a", "an" or "the", and then a thing, between the feature
     and its "like", "as" or "than". So "your wings dart through the air like a swan" is an arrow.
     So is "like a swan your wings dart", where no "like" follows the feature.
8. A line that praises two features in one of these ways is refused, and changes nothing: not her
   glory, memory or mood, or the cheese.
   - Each has a "your".
   - "And" or "or", and then a word for a different feature, follow the feature before any link.
     In a list, the different one may come earlier, after punctuation: "your feathers, wings and
     tail". "You're" and "thou art" count as links here.
   - The line's first feature comes straight after "you" and before any link, and is joined to
     another in that way: "you sing and your eyes shine like stars".

   No other line is refused for this. "Your voice, eyes are like ice" and "your voice is honey and
   eyes are stars" praise her voice alone.
9. She passes over small talk: her answer and the game are just as they'd be with an unknown word in
   its place. In a line that has a feature, there are two kinds:
   - A thing in a greeting, whatever comes before it. A greeting is a stretch, bounded by
     punctuation or the line's ends, that begins with "my", "o" or "good", and has no word for a
     feature and no link. A "you're", "you look" or "thou art" that gives the line its feature is
     such a word.
   - A word for cheese, unless it comes straight after "is" or "are", or rule 7 needs it.

   Rule 7 can only need cheese after a "like", "as" or "than", and only if the last of those isn't
   parted from it by punctuation, and isn't the "like" of "would like" or "I'd like". It needs such
   cheese if that's the thing that it gives, or if it finds its thing by it: in the same row, or
   after an "as" that she skips. So "your beak, with the cheese, is like some cheese" is cheese,
   "like a silver cheese knife" is a dagger, and "as cheddar gold as the sun" is the sun.

   Cheese never takes a line out of rule 7 by making her skip an "as". If it would, the last "as"
   that she'd skip only for cheese counts after all, and cheese straight after it is small talk. So
   "your eyes blaze in the dark, as diamond bright as cheese" is a diamond.
10. With `--rival`, the fox's share and the magpie's always add up to her glory.
11. The magpie gets the cheese exactly when she sings and his share is larger.
12. Whatever her insecurities, the fox can beat the magpie with the cheese whole.
13. Straight after an apology that she accepts, `mirror` shows exactly what it would have shown just
    before the withdrawn compliment, and the cheese is as it was before the apology.
14. She accepts at most one apology in a game.
15. An apology that she refuses changes nothing: it isn't used up, and gives the magpie no turn.

In rules 7 to 9, a link is "is", "are", "like", "as" or "than". A feature has a "your" if it's the
first after "your", "thy" or "thine", with no link between, and no turn to someone else. The feature
of a line is the first that has a "your". If none has, it's the first before any link that isn't
someone else's, where "you are", "you're", "you look" and "thou art" mean her bearing. A line turns
to someone else at "my", "his", "her", "its", "our" or "their", or at an "I", "he", "she", "we" or
"they" straight before a feature, as in "I sing". It comes back at "you", "thou" or punctuation.

## Other rules

### Hearing a line
- Where rule 7 gives no thing, she takes the first after the feature. If no thing and no link
  follows the feature, she takes the first thing before it.
- Where rule 7 does give one, words for things between the feature and its "like", "as" or "than"
  aren't read, and don't mix the metaphor.
- After the thing that she reads, she listens for further things up to a "my", or any word that can
  negate a line. That needs no comma.
- A line is negated, and refused, if one of these comes before its thing or its feature: "not",
  "no", "never", "nothing", "nowhere", "neither", "nor", "unlike", "cannot", or a word such as
  "isn't", with or without its apostrophe.
- Two words for the same feature are one feature.
- A quality is named if nothing but punctuation parts it from an "as" or a "like" that follows, or
  if its comparative stands straight before "than". The last name ahead of the thing counts. One
  before the feature counts only if the thing comes before the feature too.
- A comparative is "more" and any quality, or an English word such as "clearer" or "heavier". "Less
  clear" and "gracefuler" name nothing.
- "Your grace", in any capitals, is heard as "your majesty" if punctuation or the line's end comes
  straight after it. Here even an apostrophe or a hyphen counts, as in "Your Grace's voice".
- A comma or any of `;:.!?—…` reads the same with or without a space after it.
- The digits 0 to 9 are parts of words, so "2" and "1st" are words that she doesn't know. An emoji
  counts as punctuation, since players end phrases with them.

### Readings and glory
- One compliment carries one quality over, and only one that can be said of the feature. If there's
  none, nothing changes.
- Among those, she takes the first of these that applies, and says why if it isn't the obvious one:
  1. For a feature that she's insecure about, the quality that she longs for, or else the worst
     insult.
  2. Just after an insult, the worst insult. It stings in turn only if she'd have taken it anyway.
  3. A quality shared with the thing in her last reading.
  4. The quality that the fox named, as in "as smooth as honey".
  5. After three flattering readings in a row, the most flattering.
  6. The most obvious, which is the first that she lists.
- An insecurity is quiet only while her portrait holds the quality that she longs for.
- A contradiction takes back what the earlier belief scored, even if that was an insult.
- A metaphor is mixed if it draws on two realms, in one line or in a feature's last two readings.
  Failing that, a thing is secondhand if a reading of another feature has used it.
- Either fault halves flattery once, rounding down, and neither softens an insult.
- In a retort she means one quality of its thing and disowns another, as in "sweet, of course, not
  fickle". She varies her retorts, even when the fox repeats himself.
- The game ends with her song, `quit` or the end of input, and exits with 0.

### Saying `sorry`
- "Sorry!" is the command too, but "Sorry, your eyes are like stars" is a compliment.
- A refusal has no score line, and gives the first reason that applies, in README.md's order.
- Repeats, and comparisons in which nothing carried over, aren't readings, so it reaches past them.
- A belief that the withdrawn compliment struck out returns to its old place in the mirror.
- She makes no retort to an apology, and doesn't get back the one that she made to the compliment.
  Her round of exclamations does go back.

### With `--rival`
- He can choose a thing that was only a further thing in a line, or of which nothing carried over.
- In counting a feature's readings, he includes those that were struck out. Ties go by the order of
  `mirror` and of `things`. If he has no choice, he's lost for words.
- She makes no retort to him, and uses none up. She calls him "magpie" wherever she'd say "fox" to
  the fox, and the magpie "in that elm" is a jackdaw, whoever she's answering.
- When he likens her to a fox, she wondered when they'd "come round to him", and not "to you".
- When one contradicts the other, she says "But the fox likened" or "But the magpie likened".
- A belief's share is all that it scored, and saying it again doesn't transfer it.
- Every score line ends with both shares, which can be negative.
