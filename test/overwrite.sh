#!/bin/sh
# However the scene is read and the output is named, the scene is never saved over, and another
# file always can be. This is a script since a simulated standard input is never a file.
set -eu
echo 'A: at 0,0 waits' > original
cp original scene
ln -s scene link
ln scene twin
ln -s . here
names="scene ./scene $PWD/scene link twin here/scene"
"$PROGRAM" original > picture

named() { "$PROGRAM" "$1" -o "$2"; }
redirected() { "$PROGRAM" -o "$2" < "$1"; }
by_device() { "$PROGRAM" /dev/stdin -o "$2" < "$1"; }

for way in named redirected by_device; do
  for input in $names; do
    for output in $names; do
      code=0
      $way "$input" "$output" 2> message || code=$?
      if [ $code != 2 ] || ! grep -q 'would overwrite the scene' message || ! cmp original scene; then
        echo "$way $input, saved as $output: exit code $code" >&2
        exit 1
      fi
    done

    # A copy is another file, and so is one that isn't there yet.
    cp original copy
    rm -f new
    for output in copy new; do
      $way "$input" $output
      cmp picture $output
    done
  done
done
