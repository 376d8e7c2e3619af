#!/bin/sh
# Runs the built program, $PROGRAM, on the sample scenes. It starts in an empty folder.
set -eu
scenes=$(dirname "$0")/../scenes

"$PROGRAM" "$scenes/four-dogs.txt" --table > catches
test "$(grep -c '^[1-4]  10  *(0, 0) ' catches)" = 4

"$PROGRAM" --help | grep -q usage
