# Reviews

## 2027-01-09, at 73f6bd4

**No bug was found.**

### What was tried

- 3,000 random circuits with screws, clear areas, fixes, rows and edges, of which 1,453 were accepted.
  A separate model rebuilt each of those from its checklist, with the washers and the box as
  conductors. It agreed on bodies, spans, fixes, the board's size and which boards have every
  connection. No pin reached the box, and both pictures had every screw at its hole.
- 1,500 more with odd shapes, wide spans and shuffled lines. None panicked or hung.
- Screws at each limit, twice over, beside fixed pins and under rows, and malformed `screw` lines.
  Markup, emoji and bytes that aren't UTF-8. The same circuit twice in a file, and a checklist as input.
- Input and output through links and pipes, output onto the circuit, and six runs into one folder.
- Real sizes, with screws: the examples, an 8 by 8 LED matrix, a 26-line bus and 109 parts took up to
  17 s. The 109 parts with a screw at `GR200` took 64 s. Twelve layouts were wired again with every
  part fixed where it had been, and all came out complete. One pair of pictures was read in a browser.
- 151 circuits without screws gave the same results as the build from before screws.

### For the owner to decide

README.md or NOTES.md gives the rule behind each of these, but each could hurt a user. Worst first.

1. **A misspelled or forgotten net is still COMPLETE.** In examples/blinker.txt, move `C2.2 D1.K` to
   a line `net gnd C2.2 D1.K`. The board is COMPLETE, and the LED has no ground. So it is if the
   `net OUT` line is deleted, and nothing lists the pins that are left in no net. Should names that
   differ only in case be refused, and spare pins be listed?
2. **A screw that's still marked with `clear` can short the supply.** With `clear A1 C3`, and two
   headers fixed with VCC on strip A and GND on strip B, the board is COMPLETE with no cuts. A steel
   washer at B2 would join them. Older circuit files need `screw` lines, and boards that were built
   from them need checking with a meter.
3. **A knife cut can be at the very rim of a washer.** `screw B2` with `fix J A=B4 B=C4` gives
   `Knife between B3 and B4`. Midway, that's 3.8 mm from the screw, and a usual M3 washer reaches
   3.5 mm. A washer that's off centre, or a cut nearer B3, could join the pin to the box. The checklist
   has no step to check for that. Should it, or should such a fix be refused?
4. **Some layouts can never be complete, and nothing says that another seed won't help.**
   - A header `pins=1,2;3,4;5,6`, with each pin in its own net and `edge J left`, only gets "Part J
     isn't on the left edge". Its outer pins can't be reached there. `edge J top` works.
   - `fix J A=A1 B=A2` leaves A's net in pieces, between B and the board's edge.
   - `fix T 1=B5`, for a test point between `screw B2` and `screw B8`, does the same.
   - So do the two cases that README.md gives: a tight row, and a pin between a washer and another pin.
5. **A save that fails loses the earlier pictures.** With a folder that isn't empty in the place of
   `checklist.txt`, the run exits with 3, and the earlier `component-side.svg` is gone.
