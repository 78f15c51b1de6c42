# Notes

## Open questions about the spec
- **Is the checklist part of the copper-side picture, or a file of its own?** The spec can be read
  either way, so it's both.
- **May a jumper run diagonally, cross another or pass under a part?** Taken as no: a jumper runs
  straight across the strips over free holes, so that bare wire will do.
- **What about a pin that no net names?** "Exactly" is taken to mean that it's joined to nothing, so
  it gets a piece of copper to itself.
- **How large can a part be?** The spec gives no limit. A span or a side of a body may be up to 200
  holes (half a metre), which is longer than stripboard is sold. Any more is refused as a typo.
- **Should a block with three rows of pins be wired from below?** Taken as no, so the usual header
  for four servos (4 by 3) is always incomplete. Turned one way its power pins are shut in, and the
  other way two of its signals are. It would take insulated wire on the copper side.
- **Is a net with one pin a mistake?** Taken as no. So `net gnd C1.2` beside `net GND …` leaves C1.2
  unconnected on a complete board, and so does a misspelled name or a Cyrillic letter that looks
  Latin. Refusing such nets would catch most of these, but also a spare pin that's named on purpose.

## Rules that must always hold
1. A board that's called complete joins exactly the pins that I asked to have joined: none is left
   out, and none is shorted. Any other board is reported as incomplete.
2. No hole holds two leads, and no lead goes in a hole that's drilled out or off the board.
3. No two bodies overlap, and no bare wire touches another wire or part.
4. Every part goes in as it is: its leads stretch only as far as I allowed, and its pins are never
   mirrored.
5. A hole has the same label in both pictures and in the checklist, and no other hole has that label.
6. The pictures and the checklist in a folder all show the same board.

## Other rules
- The same circuit, seed and effort give the same layout. `--effort 0` doesn't search at all, and is
  often incomplete.
- A cut drills out a free hole. A knife cut between two holes is only used where two pins of one part
  sit side by side on a strip.
- A pin can only be reached along its strip, and not past another net's pin of the same part. If a
  pin that a net needs is shut in whichever way its part is turned, the layout is incomplete.
- If no layout is found that fits `board`, a larger one is drawn and reported as incomplete. Having
  every connection comes before fitting. `board` isn't tried the other way round.
- The board has no margin, and a connector may end up anywhere on it, facing any way.
- A body takes up every hole whose square it reaches into. Height isn't considered.
- Any of Unicode's spaces separates words, and any of its line breaks ends a line.
- A pin may be named only once in all the nets. Names are case-sensitive.
- Two net names are refused if they differ only in invisible characters, in the kind of dash, or in
  the form of a sign, as the two `µ`s do.
- A net's name is refused if it starts with a part's name and a dot, or has a pin in it that's in no
  net, as in `net GND:R1.1 R2.1`. So is a setting with another in it, as in `value=1k,span=6`.
- `pins=` with only digits is a count, so `pins=5` is five pins and `pins=+5` is one.
- A diode's band is drawn at the pin called `K`, and left out if there's none, or if the diode
  stands on end.
- A part's name is in the middle of its body, or between two strips if a pin's name is in the way.
  Long names of parts and pins are drawn smaller, to fit. The checklist has them at full size.
- A run that fails while saving may leave some files missing, since the old ones are removed first.
- The command refuses to overwrite the circuit file.
