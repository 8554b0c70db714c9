#!/bin/sh
# Plays the built program, $PROGRAM, in an empty folder.
set -eu

# Looks for a phrase in the output, wherever its lines were wrapped.
expect_text() {
  tr '\n' ' ' < out | grep -qF -- "$1" || { echo "expected '$1', but got: $(tail -n 40 out)"; exit 1; }
}

# This crow is insecure about her voice.
echo 'your voice is like a river' | "$PROGRAM" --seed 1 > out
expect_text 'my voice is cold'

# A whole game, after which nothing more is read.
"$PROGRAM" --seed 1 > out <<'END'
your voice is as smooth as silk
your mind is like the sea
your feet are like clouds
your feathers are like midnight
your heart is like a hearth
your beak is like a sword
your eyes are like stars
quit
END
expect_text 'Down falls the whole cheese'
if grep -q 'You slink away' out; then echo 'the game went on after her song'; exit 1; fi

# A very tedious fox, and then a very long-winded one.
yes 'your eyes are like stars' | head -n 20000 | "$PROGRAM" --seed 1 | tail -n 2 > out
expect_text '[repeated | +0 | glory 3 of 24]'
yes 'your eyes are like stars,' | head -n 200000 | tr '\n' ' ' | "$PROGRAM" --seed 1 > out
expect_text '[eyes: bright | +3 | glory 3 of 24]'
{ echo 'your eyes'; yes 'blaze and gaze,' | head -n 200000; echo 'like stars'; } | tr '\n' ' ' |
  "$PROGRAM" --seed 1 > out
expect_text '[eyes: bright | +3 | glory 3 of 24]'

# A very long greeting, and a very long pause.
{ yes 'my queen' | head -n 200000; echo ', sing'; } | tr '\n' ' ' | "$PROGRAM" --seed 4 > out
expect_text 'My voice is like what?'
{ echo 'your mind is clear'; yes , | head -n 200000; yes like | head -n 200000; echo ice; } |
  tr '\n' ' ' | "$PROGRAM" --seed 4 > out
expect_text '[mind: clear | +3 | glory 3 of 24]'

# A great many pairs of "as", before a request for the cheese.
{ echo 'Your Grace, your eyes blaze'; yes 'as cheddar black' | head -n 200000
  echo "as the stars, and I'd like the cheese"; } | tr '\n' ' ' | "$PROGRAM" --seed 1 > out
expect_text '[eyes: bright | +3 | glory 3 of 24]'

# A very late apology, and a great many more.
{ yes 'your eyes are like stars' | head -n 20000; yes 'Sorry!' | head -n 20000; } |
  "$PROGRAM" --seed 1 > out
expect_text 'Just this once. [withdrawn | -3 | glory 0 of 24]  Crow: One apology is manners'
[ "$(grep -c 'Two is a habit' out)" -eq 19999 ] || { echo 'she should refuse the rest'; exit 1; }

# The magpie wins, and nothing more is read.
"$PROGRAM" --seed 4 --rival > out <<'END'
your wings are like leather
your mind is like a book
your feet are like a harp
your bearing is like a lion
your heart is like a mountain
quit
END
expect_text '[heart: vast | +3 | glory 25 of 24 | fox 12, magpie 13]'
expect_text 'Down falls half of the cheese, and the magpie has it before it lands.'
if grep -q 'You slink away' out; then echo 'the game went on after the magpie won'; exit 1; fi

# A very tedious fox outlasts him.
{ echo 'your heart is like a sword'; yes 'your beak is like a sword' | head -n 20000; } |
  "$PROGRAM" --seed 4 --rival | tail -n 4 > out
expect_text '[repeated | +0 | glory 6 of 24 | fox 2, magpie 4]  The magpie is lost for words.'

"$PROGRAM" --help > out
expect_text usage
expect_text --rival
expect_text magpie
