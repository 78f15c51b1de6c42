#!/bin/sh
# Runs the built program, $PROGRAM, on each example. It starts in an empty folder.
set -eu

for circuit in "$(dirname "$0")"/../examples/*.txt; do
  "$PROGRAM" "$circuit" --out board > printed
  grep -q '^COMPLETE' printed
  grep -q '^Solder the parts' board/checklist.txt
  python3 -c 'import sys, xml.dom.minidom as xml; [xml.parse(name) for name in sys.argv[1:]]' \
    board/component-side.svg board/copper-side.svg
done

# README.md shows the first of these circuits, and the command for each and what it prints.
top=$(dirname "$0")/..
shown=$(sed -n '/^    title Night light/,/^    net GND/p' "$top/README.md" | sed 's/^    //')
[ "$shown" = "$(cat "$top/examples/night_light.txt")" ]
for circuit in examples/night_light.txt examples/chaser_in_a_row.txt; do
  "$PROGRAM" "$top/$circuit" --out board > printed
  shown=$(grep -A6 -F "\$ tmp/stripboard $circuit" "$top/README.md" | sed '1,4d; s/^ *//')
  [ "$shown" = "$(cat printed)" ]
done

"$PROGRAM" --help | grep -q usage
