# Notes

## Open questions about the spec
None.

## Rules that must always hold
1. A board that's called complete joins exactly the pins that I asked to have joined: none is left
   out, and none is shorted. Any other board is reported as incomplete.
2. No hole holds two leads, and no lead goes in a hole that's drilled out or off the board.
3. No two bodies overlap, and no bare wire touches another wire or part.
4. Every part goes in as it is: its leads stretch only as far as I allowed, and its pins are never
   mirrored.
5. A hole has the same label in both pictures and in the checklist, and no other hole has that label.
6. The pictures and the checklist in a folder all show the same board.
7. On a complete board, every pin that I put in a net is joined to at least one other pin.
8. A part is reported as shut in only if no layout could connect it, and never on a complete board.
9. Every cut and joint shows on the copper side, and every jumper and lead on the component side.

## Other rules
- The same circuit, seed and effort give the same layout. `--effort 0` doesn't search at all, and is
  often incomplete.
- The checklist is both a file of its own and a part of the copper-side picture.
- A jumper is bare wire, and runs straight across the strips over free holes. It never crosses
  another or passes under a part, and there's no wire on the copper side.
- A pin in no net is joined to nothing, so it gets a piece of copper to itself.
- A span or a side of a body may be up to 200 holes. Any more is refused.
- A cut drills out a free hole. A knife cut between two holes is only used where two pins of one part
  sit side by side on a strip.
- At a given turn of its part, a pin of a net is shut in if on each side of it along its strip, at
  any distance, the part has a pin that's in another net or in none, and its net has a pin that
  isn't on the strip between the nearest such two.
- A part that has some pin shut in at every turn gets one line that says so. These lines follow all
  other problems, in the order of the parts in the file, wherever problems are shown.
- If no layout is found that fits `board`, a larger one is drawn and reported as incomplete. Having
  every connection comes before fitting. `board` isn't tried the other way round.
- The board has no margin, and a connector may end up anywhere on it, facing any way.
- A body takes up every hole whose square it reaches into. Height isn't considered.
- Any of Unicode's spaces separates words, and any of its line breaks ends a line.
- A pin may be named only once in all the nets. Names are case-sensitive.
- A net that has only one pin, over all of its lines, is refused. If there are several, the earliest
  line is reported. Any other mistake in the file is reported first, wherever it is.
- Two net names are refused if they differ only in invisible characters, in the kind of dash, or in
  the form of a sign, as the two `µ`s do.
- A net's name is refused if it starts with a part's name and a dot, or has a pin in it that's in no
  net, as in `net GND:R1.1 R2.1`. So is a setting with another in it, as in `value=1k,span=6`.
- `pins=` with only digits is a count, so `pins=5` is five pins and `pins=+5` is one.
- A diode's band is drawn at the pin called `K`, and left out if there's none, or if the diode
  stands on end. A long name may cover part of a band.
- A part's name is in the middle of its body, or between two strips if a lead is in the way.
  Long names of parts and pins are drawn smaller, to fit. The checklist has them at full size, and
  has any value that there's no room for.
- A run that fails while saving may lose the earlier files, since they're removed first.
- The command refuses to overwrite the circuit file.
