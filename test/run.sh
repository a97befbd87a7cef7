#!/bin/sh
# Tries the built program, $PROGRAM, on cuts that are known to be the best. It runs in an empty
# folder.
set -eu

rectangle() {
  for _ in $(seq "$2"); do printf "%$1s\n" | tr ' ' '#'; done
}

expect_fewest() {
  pieces=$1
  shift
  "$PROGRAM" "$@" > out
  grep -q "No cut has fewer than $pieces pieces" out || { echo "$*: $(tail -n 1 out)"; exit 1; }
}

# A staircase cut turns 16 by 9 into 12 by 12.
rectangle 16 9 > wide
rectangle 12 12 > twelve
expect_fewest 2 wide twelve

# Squares of 3 and 4 make a square of 5.
{ rectangle 3 3; echo; rectangle 4 4; } > three-and-four
rectangle 5 5 > five
expect_fewest 4 three-and-four five

# The largest silhouettes are searched.
rectangle 40 25 > thousand
rectangle 50 20 > thousand-too
code=0
"$PROGRAM" thousand thousand-too -m 501 > out || code=$?
[ "$code" = 1 ] || { echo "1,000 squares gave exit code $code"; exit 1; }
echo "Tried 151 overlays. There is no cut whose pieces all have 501 squares or more." | cmp - out

# Output that's lost doesn't pass for an answer.
if [ -w /dev/full ]; then
  code=0
  "$PROGRAM" wide twelve > /dev/full 2> error || code=$?
  [ "$code" = 3 ] || { echo "a full disk gave exit code $code"; exit 1; }
  grep -q "the output is incomplete" error
fi

# The number of cores makes no difference to either search, but the seed does.
shapes=$(dirname "$0")/../shapes
STET_CORES=1 "$PROGRAM" "$shapes/teapot.txt" "$shapes/cat.txt" --effort 5 > one-core
STET_CORES=4 "$PROGRAM" "$shapes/teapot.txt" "$shapes/cat.txt" --effort 5 > four-cores
"$PROGRAM" "$shapes/teapot.txt" "$shapes/cat.txt" --effort 5 --seed 1 > other-seed
cmp one-core four-cores
if cmp -s one-core other-seed; then echo "--seed made no difference"; exit 1; fi

# The optimized build of the fast search prints just what the plain search did, for each size of
# board. slow/batch.py does the same at full effort.
expect_checksum() {
  sum=$1 first=$2 second=$3
  shift 3
  "$PROGRAM" "$shapes/$first.txt" "$shapes/$second.txt" "$@" > out
  [ "$(cksum < out | cut -d ' ' -f 1)" = "$sum" ] || { echo "$first has changed"; exit 1; }
}

expect_checksum 10461287 teapot cat -m 4 -e 20
expect_checksum 3569923482 batch/mug-85 batch/rabbit-85 -m 8 -e 20 --one-sided
expect_checksum 3552101067 batch/cat-160 batch/kettle-160 -m 4 -e 20
