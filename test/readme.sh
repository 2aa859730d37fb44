#!/bin/sh
# Checks that the built program, $PROGRAM, prints README.md's short dance just as it's shown.
set -eu

sed -n '/^    Train 10, /,/^    Thank you /{s/^    //;p;}' "$(dirname "$0")/../README.md" > shown
sed -n 's/^> //p' shown > typed
test -s typed
"$PROGRAM" --train 10 --partner novice < typed | sed -n '/^Train 10, /,$p' > printed
grep -v '^> ' shown | diff - printed
