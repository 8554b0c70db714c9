# Reviews

Bugs 1 to 3 and gaps 1 and 7 below have since been fixed, and gap 5 is settled as built. README.md
gives the other gaps as limits.

## 2027-01-08, at 84d44cc
One small bug, in small talk. None found in `sorry`, the magpie or the scoring.

### What was tried
- The 23 examples, the ticket's 8 cases and README.md's games. All match.
- 2,000 random games, half with `--rival`, against a separate model of NOTES.md's rules. They had 910
  accepted apologies, some 15,000 contradictions and 880 songs. Every score line, score in the
  mirror, count of bites and winner matched.
- Some 90 awkward sentences, and 8,000 random ones with small talk swapped for an unknown word.
- CRLF, a byte order mark, NUL, bad UTF-8, odd quotes and dashes, bad options, a folder as input, a
  full output device, and her own output as input. Lines of up to 30 MB each took under half a second.

### Bug 1: small talk that she should pass over can change which thing she reads
Each of these is the first line of a game with `--seed 4`.

| Input | What she did |
|-|-|
| `Your wings dart all the while, as lightning swift as ever, my dear` | +3, with no complaint |
| `Your wings dart all the while, as lightning swift as ever, my queen` | +1, and a mixed metaphor |
| `Your eyes blaze in the dark, as diamond bright as ever, now drop the kazoo` | a diamond: hard, -2, and a bite |
| `Your eyes blaze in the dark, as diamond bright as ever, now drop the cheese` | fire: warm, +3, and a mixed metaphor |

The two lines of each pair should get the same answer. Rule 9 of NOTES.md, which must always hold,
says that a thing that she passes over leaves her answer and the game "just as they'd be with an
unknown word in its place". Its exception for rule 7 doesn't apply: she reads neither the queen nor
the cheese, and rule 7 doesn't cover either of their lines, since "the" and then a thing come before
the "as" that counts.

### Known gaps that can hurt a player, for the owner to decide
These follow README.md and NOTES.md as they stand, so they aren't counted as bugs.
1. Small talk after a stray "like" or "as" is scored, since rule 7 outranks rule 9. With `--seed 2`,
   "Sing, I would like some cheese" and "your voice is honey, and I'd like the cheese" each cost 3
   glory and half of the cheese. "Your voice is as lovely as ever, my queen" costs 2 and half.
2. She can take a describing word for the thing. With `--seed 4`, "your eyes are like crystal-clear
   pools" is a mixed metaphor that makes her eyes cold, for -2 and half of the cheese. "Your feathers
   are like snow-white silk" and `your voice is like a "silver" bell` are mixed too, and earn 1.
3. She can take another's feature for hers. With `--seed 2`, "my poor, cracked voice is like gravel"
   costs 3 and half of the cheese. So do "the raven's voice is like gravel" and "my friends' voices
   are like gravel", though "my friend's voice is like gravel" costs nothing.
4. She misses some denials. With `--seed 2`, "your voice is anything but gravel" and "your voice is
   hardly gravel" each cost 3 and half of the cheese.
5. A withdrawn comparison can't be tried again (NOTES.md, question 1). After README.md's river and
   `sorry`, the same line gets "I was there the first time", straight after "I shall forget it".

## 2027-01-08, second review, at 2e2cd2e
Two small bugs, both in how she hears a line. The code is the same as above, so bug 1 still stands.
The numbers go on from that review's.

### What was tried
- 30,000 random lines against a separate model of how NOTES.md says she hears one: the feature, the
  thing, the named quality, a mixed metaphor and each refusal. 56 differed, all by bug 3.
- Each of the 541 words for things by itself, each of the 107 for features, and some 80 sentences
  with digits, emoji, dashes, contractions and forms of address.
- Her words in 1,500 random games, half with `--rival`: the reason given for a reading, the
  compliment cited in a contradiction, the song's verses, both qualities in a retort, and the width
  of each line. All were right.
- Live play through pipes and a terminal: half a line, Ctrl-D, an interrupt, stopping and resuming, a
  hang-up, closed and non-blocking input, and the least and greatest seeds. All were fine.

Each input below is the first line of a game with `--seed 2`, unless it says otherwise.

### Bug 2: a digit or an emoji acts as punctuation, which can cost cheese
| Input | What she did |
|-|-|
| `Sing, my number one queen` | asks what her voice is like, and nothing changes |
| `Sing, my number 1 queen` | voice: cold, -2, and half of the cheese |
| `Sing, my 👑 queen` | the same, -2 and half of the cheese |
| `my two eyes are like mud` | asks which feature is meant, and nothing changes |
| `my 2 eyes are like mud` | eyes: murky, -2, and half of the cheese |

None of these should change anything. By rule 9 of NOTES.md, a greeting is "bounded by punctuation or
the line's ends", so she should pass over each queen. A line that has turned to someone else at "my"
comes back only at "you", "thou" or punctuation, so those eyes aren't hers. Neither a digit nor an
emoji is punctuation.

### Bug 3: a line with "you're" or "thou art" is wrongly refused for praising two features
| Input | What she did |
|-|-|
| `Your eyes sparkle, and you are a beauty, like a star` | eyes: bright, +3 |
| `Your eyes sparkle, and you're a beauty, like a star` | "One part of me at a time, fox." |
| `Your eyes sparkle, and thou art a beauty, like a star` | the same refusal |
| `Your feathers shine when you are out and in flight, like silk` | feathers: smooth, +2 |
| `Your feathers shine when you're out and in flight, like silk` | the same refusal |

Each refused line should score as its "you are" line does. Rule 8 refuses "and" and a second feature
only "before any link", and says that "you're" and "thou art" "count as links here", and that "no
other line is refused for this". The refusal costs the player nothing. But README.md lists it as
proved that she refuses "in just the cases that rule 8 lists", and for these lines that's untrue.

### More known gaps that can hurt a player, for the owner to decide
These follow README.md and NOTES.md as they stand, so they aren't counted as bugs.

6. A greeting is only passed over if it begins with "my", "o" or "good", straight after punctuation
   or at the line's start. "O my queen, sing!" costs nothing, but "Oh my queen, sing!" and "Sing for
   me my queen" each cost 2 glory and half of the cheese. "Your voice is lovely this morning" is
   taken for the dawn, and costs 1 and half.
7. "Your Grace" is taken for her bearing. With `--seed 4`, "Your Grace, you sing like a nightingale"
   makes her bearing drab, for -2 and half of the cheese, and "Good evening Your Grace" costs 1 and
   half.
8. "Than" is heard as "like", even where it sets her apart from the thing. "Your voice is smoother
   than gravel" makes her voice rough, for -3 and half of the cheese. With `--seed 4`, so does "your
   voice is less like gravel than honey".
9. An en dash or a slash with no space joins two things into one, the last. With `--seed 4`, "your
   eyes are like stars–diamonds" is a diamond alone, and "your voice is like honey/silk" is silk.
