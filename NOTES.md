# Notes

## Rules that must always hold
1. A board that's called complete joins exactly the pins that I asked to have joined: none is left
   out, none is shorted, and every pin that I put in a net is joined to at least one other. Any other
   board is reported as incomplete.
2. No hole holds two leads, and no lead goes in a hole that's drilled out or off the board.
3. No two bodies overlap, and no bare wire touches another wire or part.
4. Every part goes in as it is: its leads stretch only as far as I allowed, its pins are never
   mirrored, and it doesn't stand on end unless the `span=` that I wrote allows it.
5. A hole has the same label in both pictures and in the checklist, and no other hole has that label.
6. The pictures and the checklist in a folder all show the same board.
7. Every cut and joint shows on the copper side, and every jumper and lead on the component side.
   Both pictures and the checklist show every screw, at the hole that I named.
8. A part is reported as shut in only if no layout that obeys my lines could connect it, and never on
   a complete board.
9. On a complete board, every part is where I said and faces as I said.
10. No part or jumper is ever in or over a clear area or a screw's nine holes.
11. No pin or jumper is ever joined to a screw or its washer, and so to the box, not even ground.
12. The checklist has me check each screw against the nearest lead on each side of each of its strips.
13. The checklist lists as spare exactly the pins that I put in no net.

## Other rules
SPEC.md and README.md give the rest.

### Reading a circuit
- Any of Unicode's spaces separates words, and any of its line breaks ends a line.
- Names are case-sensitive. A hole is written just as the checklist has it, so `b2` and `B02` are
  refused.
- A span or a side of a body may be up to 200 holes, and any more is refused. A row or a washer may
  run on past strip or column 200.
- `pins=` with only digits is a count, so `pins=5` is five pins and `pins=+5` is one.
- A pin may be named only once in all the nets, and only once in a fix.
- Two net names are refused if they differ only in invisible characters, in the kind of dash, or in
  the form of a sign, as the two `µ`s do.
- A net's name is refused if it starts with a part's name and a dot, or has a pin in it that's in no
  net, as in `net GND:R1.1 R2.1`. So is a setting with another in it, as in `value=1k,span=6`.
- When fixes, rows, fronts, clear areas and screws can't be obeyed together, the line that's given is
  the first that can't be obeyed along with those above it, with the parts or the screw at fault.
  It's never a `part` line. Every line has to be well formed before this is looked at. A screw on
  strip A or in column 1 is well formed, but can't be obeyed.
- A net's pins are counted over all of its lines. Of the nets that have only one, the one on the
  earliest line is reported. Any other mistake in the file is reported first, wherever it is.

### The layout
- The same circuit, seed and effort give the same layout.
- The effort limits the search's work, so a very large circuit gets fewer tries, and may need a
  higher `--effort` to come out complete. `--effort 0` doesn't search at all, and is often incomplete.
- A body takes up every hole whose square it reaches into. A body or a lead in the outermost column
  or strip is enough to put a part on that edge.
- The board has no margin, except beside A1 if there's any `fix`, `clear` or `screw`.
- If no layout is found that fits `board`, a larger one is drawn. `board` isn't tried the other way
  round.
- A jumper is bare wire, and runs straight across the strips over free holes. There's no wire on the
  copper side.
- A cut drills out a free hole, so a lead that isn't fixed leaves one along its strip between it and
  a washer. A knife cut between two holes is only used where two pins sit side by side on a strip,
  because they're on one part or because fixes or a row put them there, or where a fixed pin is right
  beside a washer.
- No cut is under a washer, and a strip with no lead on it isn't cut.

### Problems
- Each part that misses its edge gets a line, straight after those about nets. The lines about parts
  that are shut in follow all others, wherever problems are shown. Both kinds are in the order of the
  parts in the file.
- At a given turn of its part, a pin of a net is shut in if on each side of it along its strip, at
  any distance, the part has a pin that's in another net or in none, and its net has a pin that
  isn't on the strip between the nearest such two.
- A part that has some pin shut in at every turn gets one line that says so. Otherwise it gets a line
  about "the turn it was given" if it has one shut in at a turn that's settled by a fix or a front,
  on it or on another part of its row.

### The checklist and the pictures
- The spare pins are followed by "Keep clear", then by "Drill for the screws", and then by the cuts.
  A section with no steps is left out.
- The steps for spare pins, clear areas and screws have one part or line each, in the file's order.
  Spare pins are in their part's own order, and a clear area's top left corner comes first.
- The holes in a screw's check go strip by strip from the top, the left one first, and may be beyond
  a cut or another screw. A screw with no lead on its strips has no check.
- Clear areas and screws are drawn behind every other mark and label, and any shading shows through a
  screw and its washer.
- A diode's band is drawn at the pin called `K`, and left out if there's none, or if the diode
  stands on end. A long name may cover part of a band.
- A part's name is in the middle of its body, or between two strips if a lead is in the way.
  Long names of parts and pins are drawn smaller, to fit. The checklist has them at full size, and
  has any value that there's no room for.

### Saving
- A run that fails while saving may lose the earlier files, since they're removed first.
- The command refuses to overwrite the circuit file.
