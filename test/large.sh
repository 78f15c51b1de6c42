#!/bin/sh
# A circuit of 109 parts, which is about as large as anyone builds on stripboard, has to come out
# complete and compact.
set -eu

{
  echo "part J1 header pins=VCC,GND,IN,OUT"
  echo "net VCC J1.VCC"; echo "net GND J1.GND"; echo "net S0 J1.IN"; echo "net S12 J1.OUT"
  for i in 0 1 2 3 4 5 6 7 8 9 10 11; do
    cat <<STAGE
part U$i dip pins=8
part RA$i resistor
part RB$i resistor
part RC$i resistor
part RD$i resistor
part RE$i resistor
part CA$i capacitor
part CB$i capacitor
part CC$i capacitor
net VCC U$i.8 CC$i.1
net GND U$i.4 CB$i.2 CC$i.2
net REF U$i.3 RE$i.2
net S$i RA$i.1
net A$i U$i.1 RB$i.1 CA$i.1 RC$i.1
net B$i U$i.2 RA$i.2 RB$i.2 CA$i.2
net C$i U$i.5 RC$i.2 CB$i.1
net D$i U$i.6 RD$i.1 RE$i.1
net S$((i + 1)) U$i.7 RD$i.2
STAGE
  done
} > amplifier.txt

"$PROGRAM" amplifier.txt --out amplifier --effort 2 > printed
grep -q '^COMPLETE' printed
holes=$(($(sed -n '2s/^\([0-9]*\) strips.* of \([0-9]*\) holes.*/\1 * \2/p' printed)))
[ "$holes" -le 2200 ] || { echo "the board has $holes holes"; exit 1; }

# The largest sizes that a part may have.
cat > huge.txt <<CIRCUIT
part U1 dip pins=400 span=200
part C1 capacitor span=1..200 body=200x200
part R1 resistor span=1..200
net A U1.1 C1.1 R1.1
net B U1.2 R1.2
CIRCUIT
"$PROGRAM" huge.txt --out huge --effort 1 > printed
grep -q '^COMPLETE' printed

# The largest block, with a pin in its middle that is shut in.
rim=$(seq -s, 1 200 | sed 's/[0-9][0-9]*/ROW_&/g')
gaps=$(seq -s, 1 99 | sed 's/[0-9][0-9]*/./g')
{
  printf 'part K custom pins=%s' "$(echo "$rim" | sed 's/ROW/T/g')"
  for row in $(seq 2 199); do printf ';L%s,%s,M%s,%s,R%s' "$row" "$gaps" "$row" "${gaps#.,}" "$row"; done
  printf ';%s\n' "$(echo "$rim" | sed 's/ROW/B/g')"
  echo "part J header pins=1"
  echo "net X K.M100 J.1"
} > block.txt
status=0
"$PROGRAM" block.txt --out block --effort 0 > printed || status=$?
[ "$status" -eq 1 ]
grep -q '^- Part K has a pin shut in' printed

# A long row, at the largest pitch.
{
  echo "part J header pins=A,K"; echo "edge J left"; echo "net A J.A"; echo "net K J.K"
  for i in $(seq 40); do echo "part D$i led"; echo "net A D$i.A"; echo "net K D$i.K"; done
  echo "row right 200 $(seq -s ' ' -f 'D%g' 40)"
} > row.txt
"$PROGRAM" row.txt --out row --effort 1 > printed
grep -q '^2 strips (A to B) of 7,804 holes' printed

# A part in the last hole that a line can name, and all the strips above it kept clear.
cat > corner.txt <<CIRCUIT
part T1 header pins=1
part T2 header pins=1
fix T1 1=GR200
edge T2 left
clear A1 GQ200
net X T1.1 T2.1
CIRCUIT
"$PROGRAM" corner.txt --out corner --effort 1 > printed
grep -q '^200 strips (A to GR) of 200 holes (1 to 200), 0 cuts, 0 jumpers' printed

# As many screws as the lines can name, out to the last hole.
PYTHONPATH=$(dirname "$0") python3 - > screws.txt <<'SCRIPT'
from timing import strip

for row in range(1, 200, 3):
    for column in range(2, 201, 3):
        print(f"screw {strip(row)}{column}")
SCRIPT
cat "$(dirname "$0")/../examples/blinker.txt" >> screws.txt
"$PROGRAM" screws.txt --out screws --effort 1 > printed
grep -q '^COMPLETE' printed
for file in checklist.txt copper-side.svg; do
  [ "$(grep -c ', 3.2 mm' "screws/$file")" -eq 4489 ]
done
grep -q '^\[ \] GR200, 3.2 mm$' screws/checklist.txt
