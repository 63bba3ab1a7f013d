#!/bin/sh
# Tries --save on a real disk, with the built program, $PROGRAM, in an empty folder.
set -eu

expect_refusal() {
  status=0
  "$PROGRAM" --save "$1" < /dev/null > refused 2> why || status=$?
  [ "$status" = 2 ] && [ ! -s refused ] && grep -qF -- "$1" why && grep -qF -- "$2" why ||
    { echo "$1: exit $status, $(cat refused why)"; exit 1; }
}

mkdir folder
mkfifo pipe
expect_refusal folder "can't be read"
expect_refusal pipe "can't be read"
expect_refusal /dev/zero "can't be read"
expect_refusal missing/game "can't be written"

# A save is in use under any of its names, even after it has been written again.
ln -s ../game folder/link
"$PROGRAM" --town 10 --save game < pipe > out &
player=$!
exec 3> pipe
echo d >&3
for _ in $(seq 300); do grep -q 'Barks: 1,' out && break; sleep 0.1; done
expect_refusal game 'in use'
expect_refusal folder/link 'in use'

# A game that's killed lets go of it, and a link stays a link.
kill -9 $player
wait $player 2> /dev/null || true
exec 3>&-
echo c | "$PROGRAM" --save folder/link > out
grep -q 'Barks: 2,' out
[ -L folder/link ]

# Play doesn't run on ahead of output that's lost.
status=0
printf 'undo\nundo\n' | "$PROGRAM" --save game > /dev/full 2> /dev/null || status=$?
[ "$status" = 101 ]
"$PROGRAM" --save game < /dev/null | grep -q 'Barks: 2,'

# Nor does it when it's killed with lines still to read. Each `new` adds 1 to the town's number.
town() { sed -n 's/^Level 1 of 5: .*(town \([0-9]*\))$/\1/p' "$1" | tail -n 1; }
for pause in 0.01 0.03 0.05 0.1 0.2; do
  "$PROGRAM" --save game < /dev/null > before
  yes new | "$PROGRAM" --save game > out &
  sleep $pause
  kill -9 $!
  wait 2> /dev/null
  cat before out > shown
  "$PROGRAM" --save game < /dev/null > after
  ahead=$(($(town after) - $(town shown)))
  [ "$ahead" = 0 ] || [ "$ahead" = 1 ]
done
