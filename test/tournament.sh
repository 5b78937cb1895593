#!/bin/sh
# Judges a made-up tournament of 300,000 boasts, and a few outsized single boasts.
set -eu

"$PROGRAM" invent 300000 > boasts

# Some of the towers are too tall, so the exit code is 1.
code=0
timeout 30 "$PROGRAM" rank boasts > out || code=$?
[ "$code" = 1 ]
[ "$(grep -cE '^([0-9]+(-[0-9]+)?\.|Refused,) ' out)" = 300000 ]

repeat() { yes "$1" | head -n "$2" | tr -d '\n'; }

{
  echo "Digits: 1$(repeat 0 5000000)"
  echo "Ones: $(repeat 1+ 999999)1"
  echo "Nest: $(repeat '(' 1000000)7$(repeat ')' 1000000)"
} > outsized
timeout 30 "$PROGRAM" rank outsized > out
grep -qF "That's about 10^5,000,000:" out
grep -qF "That's about 1,000,000:" out
grep -qF "That's about 7:" out
