# Notes

## Open questions about the spec
None.

## Rules that must always hold
1. A board that's called complete joins exactly the pins that I asked to have joined: none is left
   out, and none is shorted. Any other board is reported as incomplete.
2. No hole holds two leads, and no lead goes in a hole that's drilled out or off the board.
3. No two bodies overlap, and no bare wire touches another wire or part.
4. Every part goes in as it is: its leads stretch only as far as I allowed, and its pins are never
   mirrored.
5. A hole has the same label in both pictures and in the checklist, and no other hole has that label.
6. The pictures and the checklist in a folder all show the same board.
7. On a complete board, every pin that I put in a net is joined to at least one other pin.
8. A part is reported as shut in only if no layout that obeys my lines could connect it, and never on
   a complete board.
9. Every cut and joint shows on the copper side, and every jumper and lead on the component side.
10. On a complete board, every part is where I said and faces as I said.
11. No part or jumper is ever in or over a clear area.
12. No part or jumper is ever in or over a screw's nine holes.
13. Both pictures and the checklist show every screw, at the hole that I named.
14. No pin or jumper is ever joined to a screw or its washer, and so to the box, not even ground.
15. No part stands on end unless the `span=` that I wrote allows it.
16. The checklist has me check each screw against the nearest lead on each side of each of its strips.
17. The checklist lists as spare exactly the pins that I put in no net.

## Other rules
- The same circuit, seed and effort give the same layout. `--effort 0` doesn't search at all, and is
  often incomplete.
- The effort limits the search's work, so a very large circuit gets fewer tries, and may need a
  higher `--effort` to come out complete.
- The checklist is both a file of its own and a part of the copper-side picture.
- A jumper is bare wire, and runs straight across the strips over free holes. It never crosses
  another or passes under a part, and there's no wire on the copper side.
- A pin in no net is joined to nothing, so it gets a piece of copper to itself.
- A span or a side of a body may be up to 200 holes. Any more is refused.
- A cut drills out a free hole. A knife cut between two holes is only used where two pins sit side by
  side on a strip, because they're on one part or because fixes or a row put them there, or where a
  fixed pin is right beside a washer. It never goes beside a jumper.
- No cut is under a washer. A lead that isn't fixed leaves a hole free along its strip between it and
  a washer, for the drill. A strip with no lead on it isn't cut.
- At a given turn of its part, a pin of a net is shut in if on each side of it along its strip, at
  any distance, the part has a pin that's in another net or in none, and its net has a pin that
  isn't on the strip between the nearest such two.
- A part that has some pin shut in at every turn gets one line that says so. Otherwise it gets a line
  about "the turn it was given" if it has one shut in at a turn that's settled by a fix or a front,
  on it or on another part of its row. These lines follow all other problems, in the order of the
  parts in the file, wherever problems are shown.
- If no layout is found that fits `board`, a larger one is drawn and reported as incomplete. Having
  every connection comes first, then edges, then fitting. `board` isn't tried the other way round.
- A front still turns its part when the edge is missed.
- Each part that misses its edge gets a line, straight after those about nets, in the order of the
  parts. A body or a lead in the outermost column or strip is enough.
- The board has no margin, except beside A1 if there's any `fix`, `clear` or `screw`. A connector
  that no line places may end up anywhere, facing any way.
- A pin that's named twice in a fix is refused. A row or a washer may run on past strip or column
  200.
- A hole is written just as the checklist has it, so `b2` and `B02` are refused.
- When fixes, rows, fronts, clear areas and screws can't be obeyed together, the line that's given is
  the first that can't be obeyed along with those above it, with the parts or the screw at fault.
  It's never a `part` line. Every line has to be well formed before this is looked at. A screw on
  strip A or in column 1 is well formed, but can't be obeyed.
- Both pictures shade each clear area, behind every mark and label. "Keep clear" comes straight after
  the spare pins, with a step for each `clear` line in the file's order, top left corner first.
- Both pictures draw each screw and its washer behind every other mark and label, and any shading
  shows through. "Drill for the screws" comes after "Keep clear" and before the cuts, with a step for
  each screw in the file's order. The size line doesn't count screws, but counts the cuts beside them.
- The spare pins' section has a step for each part that has any, in the file's order, with the pins
  in the part's own order.
- The last section has a step for each screw in the file's order. Its holes go strip by strip from
  the top, the left one first, and may be beyond a cut or another screw. A screw with no lead on its
  strips has no step.
- A section with no steps is left out. An incomplete board gets the same sections as a complete one.
- A body takes up every hole whose square it reaches into. Height isn't considered.
- Any of Unicode's spaces separates words, and any of its line breaks ends a line.
- A pin may be named only once in all the nets. Names are case-sensitive.
- A net that has only one pin, over all of its lines, is refused. If there are several, the earliest
  line is reported. Any other mistake in the file is reported first, wherever it is.
- Two net names are refused if they differ only in invisible characters, in the kind of dash, or in
  the form of a sign, as the two `µ`s do.
- A net's name is refused if it starts with a part's name and a dot, or has a pin in it that's in no
  net, as in `net GND:R1.1 R2.1`. So is a setting with another in it, as in `value=1k,span=6`.
- `pins=` with only digits is a count, so `pins=5` is five pins and `pins=+5` is one.
- A diode's band is drawn at the pin called `K`, and left out if there's none, or if the diode
  stands on end. A long name may cover part of a band.
- A part's name is in the middle of its body, or between two strips if a lead is in the way.
  Long names of parts and pins are drawn smaller, to fit. The checklist has them at full size, and
  has any value that there's no room for.
- A run that fails while saving may lose the earlier files, since they're removed first.
- The command refuses to overwrite the circuit file.
