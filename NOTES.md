# Notes

## Open questions about the spec
- **Is the checklist part of the copper-side picture, or a file of its own?** The spec can be read
  either way, so it's both.
- **May a jumper run diagonally, cross another or pass under a part?** Taken as no: a jumper runs
  straight across the strips over free holes, so that bare wire will do.
- **What about a pin that no net names?** "Exactly" is taken to mean that it's joined to nothing, so
  it gets a piece of copper to itself.
- **How large can a part be?** The spec gives no limit. A span or a side of a body may be up to 200
  holes (half a metre), which is longer than stripboard is sold. Any more is refused as a typo.

## Rules that must always hold
1. A board that's called complete joins exactly the pins that I asked to have joined: none is left
   out, and none is shorted. Any other board is reported as incomplete.
2. No hole holds two leads, and no lead goes in a hole that's drilled out or off the board.
3. No two bodies overlap, and no bare wire touches another wire or part.
4. Every part goes in as it is: its leads stretch only as far as I allowed, and its pins are never
   mirrored.
5. A hole has the same label in both pictures and in the checklist, and no other hole has that label.
6. The pictures and the checklist in a folder all show the same board.
