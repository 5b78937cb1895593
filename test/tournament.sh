#!/bin/sh
# Judges a made-up tournament of 1,000,000 boasts, and a few outsized single boasts.
set -eu

"$PROGRAM" invent 1000000 > boasts

# Some of the towers are too tall, so the exit code is 1.
rank() {
  code=0
  timeout 30 "$PROGRAM" rank "$@" || code=$?
  [ "$code" = 1 ] || echo "exit code $code"
}

# These are the sums of what the referee printed before it was tuned.
expect_sum() {
  sum=$(cksum)
  [ "$sum" = "$2" ] || { echo "$1: expected the sum $2, but got $sum"; exit 1; }
}

rank boasts | expect_sum 'every verdict' '2965389375 358509923'
rank --tsv boasts | expect_sum 'rows' '3426997149 73249398'
rank --top 10 boasts | expect_sum 'the top ten' '3860318360 6302'
cat boasts | rank --top 10 | expect_sum 'the top ten from a pipe' '3860318360 6302'
(export STET_CORES=1; rank --top 10 < boasts) | expect_sum 'the top ten on one core' '3860318360 6302'

tr '\n' '\r' < boasts > returns
rank returns | expect_sum 'every verdict, with carriage returns' '2965389375 358509923'

head -n 300000 boasts > fewer
[ "$(rank fewer | grep -cE '^([0-9]+(-[0-9]+)?\.|Refused,) ')" = 300000 ]

repeat() { yes "$1" | head -n "$2" | tr -d '\n'; }

{
  echo "Digits: 1$(repeat 0 5000000)"
  echo "Ones: $(repeat 1+ 999999)1"
  echo "Nest: $(repeat '(' 1000000)7$(repeat ')' 1000000)"
} > outsized
timeout 30 "$PROGRAM" rank outsized > out
grep -qF "That's about 10^5,000,000:" out
grep -qF "That's about 1,000,000:" out
grep -qF "That's about 7:" out
