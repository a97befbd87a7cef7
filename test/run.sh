#!/bin/sh
# Tries the built program, $PROGRAM. It runs in an empty folder.
set -eu
shapes=$(dirname "$0")/../shapes

"$PROGRAM" "$shapes/teapot.txt" "$shapes/cat.txt" | grep -q '60 squares'
