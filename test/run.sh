#!/bin/sh
# Plays whole dances against the built program, $PROGRAM.
set -eu
. "$(dirname "$0")/moves.sh"

every_move why > moves

for partner in novice regular maestro; do
  "$PROGRAM" --train 3 --partner "$partner" < moves > first
  grep -Eq "You win!|Your partner wins\.|It's a draw\." first
  "$PROGRAM" --train 3 --partner "$partner" < moves | cmp - first

  # Changing to this partner before the first offer prints the same dance.
  { echo partner novice; echo "partner $partner"; cat moves; } | "$PROGRAM" --train 3 > changed
  sed -n '/^You offer /,$p' first > dance
  test -s dance
  sed -n '/^You offer /,$p' changed | cmp - dance
done

# A huge line that isn't text is just another mistake.
head -c 1000000 /dev/zero | tr '\0' '\377' | "$PROGRAM" > out
grep -q "not a step or a command" out

# Input that can't be read is reported, and isn't mistaken for its end.
code=0
"$PROGRAM" < . > out 2> errors || code=$?
test "$code" = 2
grep -q "^tango: .*standard input" errors
