#!/bin/sh
# Tries the built program, $PROGRAM, on cuts that are known to be the best. It runs in an empty
# folder.
set -eu

rectangle() {
  for _ in $(seq "$2"); do printf "%$1s\n" | tr ' ' '#'; done
}

expect_fewest() {
  pieces=$1
  shift
  "$PROGRAM" "$@" > out
  grep -q "No cut has fewer than $pieces pieces" out || { echo "$*: $(tail -n 1 out)"; exit 1; }
}

# A staircase cut turns 16 by 9 into 12 by 12.
rectangle 16 9 > wide
rectangle 12 12 > twelve
expect_fewest 2 wide twelve

# Squares of 3 and 4 make a square of 5.
{ rectangle 3 3; echo; rectangle 4 4; } > three-and-four
rectangle 5 5 > five
expect_fewest 4 three-and-four five

# The number of cores makes no difference to either search, but the seed does.
shapes=$(dirname "$0")/../shapes
STET_CORES=1 "$PROGRAM" "$shapes/teapot.txt" "$shapes/cat.txt" --effort 5 > one-core
STET_CORES=4 "$PROGRAM" "$shapes/teapot.txt" "$shapes/cat.txt" --effort 5 > four-cores
"$PROGRAM" "$shapes/teapot.txt" "$shapes/cat.txt" --effort 5 --seed 1 > other-seed
cmp one-core four-cores
if cmp -s one-core other-seed; then echo "--seed made no difference"; exit 1; fi
