#!/bin/sh
# Runs the built program, $PROGRAM, in an empty folder.
set -eu

printf 'part J1 header pins=2\npart C1 capacitor\nnet A J1.1 C1.1\nnet B J1.2 C1.2\n' > pair.txt
"$PROGRAM" pair.txt --out pair > printed
grep -q '^COMPLETE' printed
grep -q 'C1 (capacitor)' pair/checklist.txt

"$PROGRAM" --help | grep -q usage
