#!/bin/sh
# Runs the built program, $PROGRAM, on the sample scenes and on a crowd. It starts in an empty folder.
set -eu
scenes=$(dirname "$0")/../scenes

# Checks that a picture is well-formed XML, and has a row for each catch in the text table.
check_picture() {
  "$PROGRAM" "$1" -o picture.svg
  python3 -c 'import xml.etree.ElementTree as tree; tree.parse("picture.svg")'
  "$PROGRAM" "$1" --table > catches
  test "$(grep -o 'class="catch"' picture.svg | wc -l)" -eq "$(grep -c '^ *[0-9]' catches)"
}

for scene in "$scenes"/*.txt; do
  check_picture "$scene"

  # The same lines in another order give the very same picture.
  sort -r "$scene" | "$PROGRAM" | cmp - picture.svg
done

"$PROGRAM" "$scenes/four-dogs.txt" --table > catches
test "$(grep -c '^[1-4]  10  *(0, 0) ' catches)" = 4

# README.md shows a scene and its table, and each line has to be just as it is here.
grep -v '^#' "$scenes/three-pirates.txt" > example
"$PROGRAM" "$scenes/three-pirates.txt" --table >> example
test -z "$(sed 's/^./    &/' example | grep -vxFf "$scenes/../README.md")"

# Names that mean something in XML, or aren't allowed in it.
printf '<a&"b>: at 0,0 speed 1 chases \001]]>\n\001]]>: at 1,0 waits\n' > odd-names
check_picture odd-names

# An untidy ring of 100 equal dogs ends as one pack.
awk 'BEGIN {
  for (i = 0; i < 100; i++)
    printf "d%d: at %d,%d speed 1 chases d%d\n", i, i * i * 37 % 101, i * 53 % 103, (i + 1) % 100
}' > crowd
check_picture crowd
grep -q 'pack of 100 rests' catches

# Seen from one of its dogs, it has the same table.
(cat crowd; echo 'view from d7 across 5') > close-crowd
mv catches whole-catches
check_picture close-crowd
head -n "$(wc -l < whole-catches)" catches | cmp - whole-catches

# It still ends as one pack if each dog changes speed, at a time of its own.
awk '{ sub("speed 1", "speed 1 then " (NR % 4 + 1) / 2 " after " NR / 3); print }' crowd > tiring
check_picture tiring
grep -q 'pack of 100 rests' catches

# Ten thousand laps out of view make a small picture.
printf 'Duck: at 5,0 speed 1 circles 0,0\nuntil 314159\nview 0,0 across 1\n' > laps
check_picture laps
test "$(wc -c < picture.svg)" -lt 30000

"$PROGRAM" --help | grep -q usage
