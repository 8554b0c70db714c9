#!/bin/sh
# Plays the built program, $PROGRAM, in an empty folder.
set -eu

# Looks for a phrase in the output, wherever its lines were wrapped.
expect_text() {
  tr '\n' ' ' < out | grep -qF -- "$1" || { echo "expected '$1', but got: $(tail -n 40 out)"; exit 1; }
}

# This crow is insecure about her voice.
echo 'your voice is like a river' | "$PROGRAM" --seed 1 > out
expect_text 'my voice is cold'

"$PROGRAM" --help > out
expect_text usage
