#!/bin/sh
# Plays a million rounds with each opponent, and checks the reader's share against the ceiling.
set -eu

"$PROGRAM" bots --rounds 1000000 --seed 1 > league
cat league
awk '$2 ~ /%$/ {
  rows++
  if ($2 + 0 > $3 + 0.2 || $2 + 0 < $3 - 2) { print $1 " is too far from its ceiling"; bad = 1 }
} END { exit bad || rows != 9 }' league
