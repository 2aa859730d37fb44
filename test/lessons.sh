#!/bin/sh
# Times the lessons in the built program, $PROGRAM. Each answer may take two seconds.
set -eu
. "$(dirname "$0")/moves.sh"

{ every_move; echo review; } > moves

# These are among the slowest trains to search.
for train in 23 633 3562 4092 66900 80273 88162; do
  echo hint | timeout 2 "$PROGRAM" --train "$train" > out
  grep -q "^Outlook: " out
  timeout 2 "$PROGRAM" --train "$train" < moves > out
  grep -q "^At the start: " out
done

# A million steps are refused at the first that can't be danced. Input is read a byte at a time,
# so the clock starts once the line has been sent.
{ printf 'try '; yes ocho | head -n 1000000 | tr '\n' ' '; } > long
{ cat long; date +%s%3N > sent; echo; } | "$PROGRAM" --train 1 > out
test $(($(date +%s%3N) - $(cat sent))) -lt 2000
grep -q "^You can't try the ocho on turn 2" out
