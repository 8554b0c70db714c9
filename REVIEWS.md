# Reviews

## 2027-01-08, at 84d44cc
One small bug, in small talk. None found in `sorry`, the magpie or the scoring.

### What was tried
- The 23 examples, the ticket's 8 cases and README.md's games. All match.
- 2,000 random games, half with `--rival`, against a separate model of NOTES.md's rules. They had 910
  accepted apologies, some 15,000 contradictions and 880 songs. Every score line, score in the
  mirror, count of bites and winner matched.
- Some 90 awkward sentences, and 8,000 random ones with small talk swapped for an unknown word.
- CRLF, a byte order mark, NUL, bad UTF-8, odd quotes and dashes, bad options, a folder as input, a
  full output device, and her own output as input. Lines of up to 30 MB each took under half a second.

### Bug 1: small talk that she should pass over can change which thing she reads
Each of these is the first line of a game with `--seed 4`.

| Input | What she did |
|-|-|
| `Your wings dart all the while, as lightning swift as ever, my dear` | +3, with no complaint |
| `Your wings dart all the while, as lightning swift as ever, my queen` | +1, and a mixed metaphor |
| `Your eyes blaze in the dark, as diamond bright as ever, now drop the kazoo` | a diamond: hard, -2, and a bite |
| `Your eyes blaze in the dark, as diamond bright as ever, now drop the cheese` | fire: warm, +3, and a mixed metaphor |

The two lines of each pair should get the same answer. Rule 9 of NOTES.md, which must always hold,
says that a thing that she passes over leaves her answer and the game "just as they'd be with an
unknown word in its place". Its exception for rule 7 doesn't apply: she reads neither the queen nor
the cheese, and rule 7 doesn't cover either of their lines, since "the" and then a thing come before
the "as" that counts.

### Known gaps that can hurt a player, for the owner to decide
These follow README.md and NOTES.md as they stand, so they aren't counted as bugs.
1. Small talk after a stray "like" or "as" is scored, since rule 7 outranks rule 9. With `--seed 2`,
   "Sing, I would like some cheese" and "your voice is honey, and I'd like the cheese" each cost 3
   glory and half of the cheese. "Your voice is as lovely as ever, my queen" costs 2 and half.
2. She can take a describing word for the thing. With `--seed 4`, "your eyes are like crystal-clear
   pools" is a mixed metaphor that makes her eyes cold, for -2 and half of the cheese. "Your feathers
   are like snow-white silk" and `your voice is like a "silver" bell` are mixed too, and earn 1.
3. She can take another's feature for hers. With `--seed 2`, "my poor, cracked voice is like gravel"
   costs 3 and half of the cheese. So do "the raven's voice is like gravel" and "my friends' voices
   are like gravel", though "my friend's voice is like gravel" costs nothing.
4. She misses some denials. With `--seed 2`, "your voice is anything but gravel" and "your voice is
   hardly gravel" each cost 3 and half of the cheese.
5. A withdrawn comparison can't be tried again (NOTES.md, question 1). After README.md's river and
   `sorry`, the same line gets "I was there the first time", straight after "I shall forget it".
