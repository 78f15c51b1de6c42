#!/bin/sh
# Runs the built program, $PROGRAM, on each example. It starts in an empty folder.
set -eu

for circuit in "$(dirname "$0")"/../examples/*.txt; do
  "$PROGRAM" "$circuit" --out board > printed
  grep -q '^COMPLETE' printed
  grep -q '^Solder the parts' board/checklist.txt
  python3 -c 'import sys, xml.dom.minidom as xml; [xml.parse(name) for name in sys.argv[1:]]' \
    board/component-side.svg board/copper-side.svg
done

# README.md shows what this one prints.
"$PROGRAM" "$(dirname "$0")/../examples/chaser_in_a_row.txt" --out board > printed
[ "$(grep -A3 -F '$ tmp/stripboard' "$(dirname "$0")/../README.md" | sed '1d; s/^ *//')" = "$(cat printed)" ]

"$PROGRAM" --help | grep -q usage
