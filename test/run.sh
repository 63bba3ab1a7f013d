#!/bin/sh
# Runs the built program, $PROGRAM, in an empty folder.
set -eu

expect_text() {
  grep -qF -- "$1" out || { echo "expected '$1', but got: $(cat out)"; exit 1; }
}

printf 'wait\nwait\nwait\n' | "$PROGRAM" --level 1 > out
expect_text 'The hawk lands'

# Neither bytes that aren't text nor a line of 10 MB ends the game.
{ printf '\377\000\n'; head -c 10000000 /dev/zero | tr '\0' a; printf '\nquit\n'; } | "$PROGRAM" > out
[ "$(grep -c "Type each barker's letter once" out)" = 2 ]
expect_text 'Keep an eye on the sky.'
