# Reviews

## 2027-01-09, at 73f6bd4

**No bug was found.**

### What was tried

- 3,000 random circuits with screws, clear areas, fixes, rows and edges, of which 1,453 were accepted.
  A separate model rebuilt each of those from its checklist, with the washers and the box as
  conductors. It agreed on bodies, spans, fixes, the board's size and which boards have every
  connection. No pin reached the box, and both pictures had every screw at its hole.
- 1,500 more with odd shapes, wide spans and shuffled lines. None panicked or hung.
- Screws at each limit, twice over, beside fixed pins and under rows, and malformed `screw` lines.
  Markup, emoji and bytes that aren't UTF-8. The same circuit twice in a file, and a checklist as input.
- Input and output through links and pipes, output onto the circuit, and six runs into one folder.
- Real sizes, with screws: the examples, an 8 by 8 LED matrix, a 26-line bus and 109 parts took up to
  17 s. The 109 parts with a screw at `GR200` took 64 s. Twelve layouts were wired again with every
  part fixed where it had been, and all came out complete. One pair of pictures was read in a browser.
- 151 circuits without screws gave the same results as the build from before screws.

### For the owner to decide

README.md or NOTES.md gives the rule behind each of these, but each could hurt a user. Worst first.

1. **A misspelled or forgotten net is still COMPLETE.** In examples/blinker.txt, move `C2.2 D1.K` to
   a line `net gnd C2.2 D1.K`. The board is COMPLETE, and the LED has no ground. So it is if the
   `net OUT` line is deleted, and nothing lists the pins that are left in no net. Should names that
   differ only in case be refused, and spare pins be listed?
2. **A screw that's still marked with `clear` can short the supply.** With `clear A1 C3`, and two
   headers fixed with VCC on strip A and GND on strip B, the board is COMPLETE with no cuts. A steel
   washer at B2 would join them. Older circuit files need `screw` lines, and boards that were built
   from them need checking with a meter.
3. **A knife cut can be at the very rim of a washer.** `screw B2` with `fix J A=B4 B=C4` gives
   `Knife between B3 and B4`. Midway, that's 3.8 mm from the screw, and a usual M3 washer reaches
   3.5 mm. A washer that's off centre, or a cut nearer B3, could join the pin to the box. The checklist
   has no step to check for that. Should it, or should such a fix be refused?
4. **Some layouts can never be complete, and nothing says that another seed won't help.**
   - A header `pins=1,2;3,4;5,6`, with each pin in its own net and `edge J left`, only gets "Part J
     isn't on the left edge". Its outer pins can't be reached there. `edge J top` works.
   - `fix J A=A1 B=A2` leaves A's net in pieces, between B and the board's edge.
   - `fix T 1=B5`, for a test point between `screw B2` and `screw B8`, does the same.
   - So do the two cases that README.md gives: a tight row, and a pin between a washer and another pin.
5. **A save that fails loses the earlier pictures.** With a folder that isn't empty in the place of
   `checklist.txt`, the run exits with 3, and the earlier `component-side.svg` is gone.

## 2027-01-09, a second review, at 113d342

**One bug was found: some large boards are too slow.** No wrong board was seen.

### Bug: a panel of LEDs on two shared nets takes minutes

**Input.** 256 LEDs in parallel, in 16 rows of 16, and a header. Save this as panel.py, and lay out
what `python3 panel.py 16 5` prints, at the usual seed and effort.

```python
import sys
n, pitch = int(sys.argv[1]), sys.argv[2]
strip = lambda r: (strip(r // 26 - 1) if r >= 26 else "") + chr(65 + r % 26)
print("part J header pins=V,G\nnet V J.V\nnet G J.G")
for r in range(n):
    leds = [f"D{n * r + c}" for c in range(n)]
    for d in leds: print(f"part {d} led\nnet V {d}.A\nnet G {d}.K")
    print("row right", pitch, *leds)
    print(f"fix {leds[0]} A={strip(4 * r + 1)}4 K={strip(4 * r + 1)}5")
```

**The right answer** is the same verdict in a minute or less. README.md says that four cores take "a
minute for 300" parts. This has 257, and only the header is free to move.

**What it did,** on four cores, printing nothing meanwhile:

| Arguments | Parts | Verdict | Time | With no header, and two nets for each row |
|-|-|-|-|-|
| `16 5` | 257 | COMPLETE, 543 jumpers | 124 s and 169 s | 8 s, COMPLETE, 512 jumpers |
| `16 4` | 257 | INCOMPLETE | 187 s and 220 s | 19 s, INCOMPLETE |
| `20 4` | 401 | none | stopped after 500 s | not run |
| `10 4` | 101 | INCOMPLETE | 21 s | not run |

The last column has the same LEDs in the same holes, so seconds would do for a board of this size.
`--effort 1` is no way round: `16 5` then takes 23 s, and is incomplete.

### What else was tried

- 508 random circuits whose `edge`, `fix` and `board` lines were taken from a complete layout, so
  that an answer was known to exist. 507 came out complete, and one was a column over its `board`.
- The examples with corner screws and parts on every edge, on narrow boards, and split by a large
  clear area. Twenty logic chips wired at random, eight 50-pin ribbon headers, 150 LEDs with their
  resistors, 300 LEDs with no rows, and spans of `1..200`. None took over a minute.
- Options in each order and form, seeds at both limits, and odd folder names. One, two and four cores
  gave the same three files.
- 200 runs that were sent SIGINT, SIGTERM or SIGKILL at random moments. No folder had a part of one
  of the three files, or files from two layouts. Some had lost files, as in 5 above.
- Both pictures of a board with every kind of part but `custom`, in a browser, against its checklist.
  It had standing parts, long and Hebrew names, and pins that are named like holes.

### More for the owner to decide

README.md or NOTES.md gives the rule behind each. The five above are still open.

6. **Giving a part its true size can stand it on end.** `part R1 resistor body=4x1`, or `body=7x2`,
   keeps the usual `span=3..8`. Wired to just a two-pin header, either is stood on end, the second
   18 mm tall. The checklist says "standing", but nobody asked for it, and it may not fit the box.
   Should a part stand only if its own `span=` allows that?
7. **Without `board`, the smallest board may be too long to buy.** 100 LEDs in parallel give 2 strips
   of 301 holes, which is 76 cm. With `board 36x50` they take 16 strips of 42.
8. **A net that's named for a voltage can be refused.** `net PWR3.3 …`, with a trimmer R3 whose pin 3
   is spare, gives "R3.3 is in no net, since PWR3.3 is read as this net's name". It has to be renamed.
