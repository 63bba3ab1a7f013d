#!/bin/sh
# Runs the built program, $PROGRAM, in an empty folder.
set -eu

expect_text() {
  grep -qF -- "$1" out || { echo "expected '$1', but got: $(cat out)"; exit 1; }
}

printf 'wait\nwait\nwait\n' | "$PROGRAM" --level 1 > out
expect_text 'The hawk lands'

# Neither bytes that aren't text nor a line of 10 MB ends the game.
{ printf '\377\000\n'; head -c 10000000 /dev/zero | tr '\0' a; printf '\nquit\n'; } | "$PROGRAM" > out
[ "$(grep -c "Type each barker's letter once" out)" = 2 ]
expect_text 'Keep an eye on the sky.'

# Input that can't be read, as a folder can't, is reported and exits with 2.
status=0
"$PROGRAM" < . > /dev/null 2> out || status=$?
[ "$status" = 2 ]
expect_text 'bark: '

# The answer that's printed wins at par when it's typed back in, for many towns of each level.
for level in 1 2 3 4 5; do
  for town in $(seq 0 9) 4294967295; do
    echo answer | "$PROGRAM" --level $level --town "$town" > answer
    sed -n 's/^Beat [0-9]*: \(.*\) barks*, .*/\1/p' answer > moves
    "$PROGRAM" --level $level --town "$town" < moves > out
    expect_text '0 beats left'
    expect_text 'Everyone is safe!'
    grep '^Barks' out | tail -n 1 | grep -q '^Barks: \([0-9]*\), par \1$'
  done
done
