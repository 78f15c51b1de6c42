# Stripboard planner

This program plans how to build a small circuit on stripboard, which is a grid of holes that are
joined in rows by strips of copper. You list your parts and say which pins must connect. It places
the parts, chooses where to cut the strips and add jumper wires, and tries to keep the board small.
Then it draws both sides of the board, and writes a checklist to solder from.

## A first board

This circuit lights an LED through a resistor. It's in examples/night_light.txt.

    title Night light

    part J1 header pins=VCC,GND
    part R1 resistor value=470
    part D1 led value=white

    net VCC J1.VCC R1.1
    net LED R1.2 D1.A
    net GND D1.K J1.GND

From the top of this project, build the program and run it on that file:

    $ stet build -o tmp/stripboard
    $ tmp/stripboard examples/night_light.txt --out tmp/night_light

It prints the size of the board, and whether it has every connection:

    Night light
    2 strips (A to B) of 8 holes (1 to 8), 1 cut, 0 jumpers
    COMPLETE: the traced connections match the requested ones.

It also saves three files in tmp/night_light, in place of any earlier ones:

- `component-side.svg` shows the parts and jumpers from above.
- `copper-side.svg` is mirrored. It shows the cuts and joints, with the checklist beside them.
- `checklist.txt` lists the spare pins, and then every screw, cut, jumper, lead and net by its holes.

A hole's label is its strip's letter and its column's number, such as `C12`. `A1` is at the top left
of the component side, and at the top right of the copper side.

Don't build a layout that says INCOMPLETE. It's still drawn, and all three files say what's wrong.
Before you solder a complete one, read [What you can rely on](#what-you-can-rely-on).

## Options and exit codes

`--seed N` tries another layout. `--effort N` searches for longer or shorter: at the usual 10, four
cores take about 2 s for 8 parts, 15 s for 100 and a minute for 300. The board is the smallest that
was found, which may not be the smallest there is.

The exit code is 0 for a complete layout, 1 for an incomplete one, 2 for bad input, 3 if the files
couldn't be saved and 101 if the output couldn't be printed.

## Describing a circuit

A circuit is a text file, and each of its lines starts with a word that says what the line is for. A
word that starts with `#` begins a comment.

- `title Night light` names the board. It's optional.
- `board 10x20` allows at most 10 strips of 20 holes. It's optional too.
- `part NAME KIND` adds a part. It takes the settings in the table below and a one-word `value=`, as
  in `part R1 resistor value=470 span=3..6`.
- `net NAME PART.PIN ...` lists pins that must connect, and a second line with that name adds more.

A net with only one pin is refused, so leave a spare pin out of the nets. That catches most
misspelled names, but a misspelled name with two or more pins still makes a second net.

A pin that's in no net is joined to nothing, and a board with a forgotten net is still complete. So
the checklist starts with "Check that these pins are meant to be spare", which lists each part's
pins that are in no net, such as `U1.3 U1.5`.

All sizes are in holes, which are 0.1 in (2.54 mm) apart. Check the defaults against your own parts.

| Kind | `pins=` | `span=` | `body=` |
|-|-|-|-|
| `resistor` | `1,2` | `3..8` | `3x1` |
| `diode` | `A,K` | `3..8` | `2x1` |
| `capacitor` | `1,2` | `1..3` | `2x1` |
| `electrolytic` | `+,-` | `1..2` | `2x2` |
| `led` | `A,K` | `1..2` | `2x2` |
| `transistor` | needed: three, left to right as you face a TO-92's flat side, leads down | | |
| `dip` | needed: counterclockwise from pin 1 | `3`, between the rows | |
| `header`, `custom` | needed: a pattern | | |

- `pins=` is a list of names, or a count of pins that are numbered from 1.
- `span=` is how far apart the leads can be, where 1 means neighbouring holes. A resistor or a diode
  whose span is less than its body's length stands on end, so `span=1..8` allows that. With no
  `span=` it always lies flat: if its body is longer than 3, its span runs from that length to five
  more, and to 200 at most. So `body=4x1` is as if it had `span=4..9`.
- `body=` is the length along the leads, and then the width.
- A pattern is the part seen from above. `;` starts a new row, and `.` is body with no pin under it.
  So `pins=1,2;3,4;5,6` is a double header, and `pins=.,.,.;A,.,B;.,.,.` a screw terminal.

There are more circuits in examples/.

## Saying where parts go

A part, even a connector, may end up anywhere and face any way unless a line places it. Five kinds of
line do that, and can go anywhere in the file. Directions are as on the component side.

    fix J1 VCC=B2 GND=C2
    edge J2 left front=bottom
    row right 4 D1 D2 D3
    clear A1 C3
    screw H2

- `fix` puts the named pins in those holes. It takes two or more, which settle the part's turn and
  span. A part with only one pin takes that one, and is unturned.
- `edge` puts a part in the outermost column or strip on the `left`, `right`, `top` or `bottom`. The
  optional `front=` takes the same words, and says which side of the unturned part points out
  through that edge. Unturned, a pattern is as written, a DIP has pin 1 at top left, a transistor's
  flat face is at the bottom, and two bendable leads run left to right.
- `row` takes `right` or `down`, a pitch in holes, and two or more parts that are alike in kind, pin
  positions, span and body. All go in at the same turn and span, each one pitch on from the one
  before, so a fix or a front on any of them governs the rest. Leave room between them for jumpers.
- `clear` takes one hole, or two opposite corners. No body, lead or jumper goes in or over it, but
  strips run through it and may be cut there. Both pictures shade it, and the checklist lists it.
- `screw` takes a hole to drill out to 3.2 mm for a steel M3 screw. Its washers cover the 3 by 3 holes
  centred on it, and no body, lead or jumper goes in or over those. They may overlap a clear area, but
  not another washer. A screw can't be on strip A or in column 1, where they'd hang off the board.
  Both pictures draw it, and the checklist lists it under "Drill for the screws".

A washer on the copper side joins its three strips, and a metal box joins all the washers. So a strip
that has a lead on it is cut between that and a washer, and nets go round. Don't skip those cuts.
No net is joined to the box, not even ground. A `clear` line gives none of this protection.

A washer that's off centre can bridge a cut, so the checklist ends with "Fit the screws, and check
that none is joined to these holes". A step such as `B2: B4 C4` names a screw, and then the nearest
lead or jumper's end on each side of it, on each of its three strips. Test those with a meter.

With any `fix`, `clear` or `screw`, A1 stays the corner, and the board reaches just far enough to hold
everything. A part can be named once in each kind of line. A pitch, a strip or a column can be up to
200, so the last hole that a line can name is `GR200`. A board that large can take a minute.

Fixes, rows, fronts, clear areas and screws that no board could obey together are bad input. Otherwise
they're obeyed at every effort, even if a net is left in pieces. An edge may be missed, which makes
the layout incomplete: connections come first, then edges, then fitting `board`.

examples/chaser_in_a_row.txt is the ten-LED chaser with two more lines:

    row right 4 D0 D1 D2 D3 D4 D5 D6 D7 D8 D9
    edge J1 left

It takes about 5 s on four cores:

    $ tmp/stripboard examples/chaser_in_a_row.txt --out tmp/chaser

It prints:

    Ten-LED chaser, in a row
    14 strips (A to N) of 42 holes (1 to 42), 24 cuts, 20 jumpers
    COMPLETE: the traced connections match the requested ones.

## If a part has a pin shut in

A pin under a part can only be reached along its strip, and not past a pin that's in another net or
in none. In a block with three or more rows and columns, such as a 4 by 3 servo header, some pin may
be shut in like that whichever way the part is turned. The list of problems then ends with

    - Part S has a pin shut in whichever way it's turned, so no seed or effort will help.

Change the circuit instead. You can:

- Split the block into parts of one or two rows, such as a `header pins=S,V,G` for each servo.
- Move the connection to a pin at the block's edge, if the part gives you the choice.
- Leave the pin out of the nets, along with any pin that's then alone in its net, and join it by
  hand with insulated wire. The checklist won't have that wire, and COMPLETE won't cover it.

A fix or a front can also shut a pin in, by laying a row of three or more pins along a strip. If
another turn would do, the line says `at the turn it was given`, and you can turn the part instead.

Too tight a row can leave a net in pieces with no shut-in line. A knife cut doesn't go beside a
jumper, so `row right 2` leaves no way to the middle one of three test points in different nets.
So can fixing a pin between a washer and another net's pin, with no room for a cut and a jumper.

## What you can rely on

If the program says COMPLETE, the board that it planned joins the pins that your nets join, and no
others. Every part has room, and no pin is joined to a screw. Those things are proved, or are
checked on every run by code that's proved. That your file was read as you meant it, and that the
checklist and the pictures show the planned board, are only tested. So look over the spare pins,
measure your own parts, and make the checklist's checks with a meter.

### What's checked on every run

The search for a layout isn't proved or trusted. Its board is inspected before anything is saved, and
one that broke any of these rules would stop the program. It's proved that the inspection catches
every such board, and can't be skipped (src/rules.stet, src/siting.stet).

- No hole holds two leads, no lead is in a drilled hole, and no hole has two bodies or bare wires over
  it. Every part, jumper and cut is on the board.
- Bendable leads are no closer together or further apart than their `span=` allows.
- Every fixed pin is in its hole, and every front points toward its edge. The parts of a row are a
  pitch apart, at the same turn and span.
- Every clear area and washer is on the board, with no body, lead or jumper in or over it.
- Every lead is cut off from every washer, by a cut that isn't under the washer.

### What's proved

These are true of every board that passes the inspection.

- **The verdict is right.** The board is complete exactly when pins in the same net are joined by
  uncut copper and jumpers, no other pins are, each part that was given an edge takes up a hole on
  that edge, and the board fits the size that `board` gives. It then has no problems to list, and
  every pin of a net is joined to at least one other. A net with only one pin is never accepted
  (src/layout.stet, src/current.stet, src/net_lines.stet).
- **The screws short nothing.** No pin is joined to any of a screw's nine holes. So drilling for the
  screw breaks no connection, and a washer that touches only those holes does no harm. The holes that
  are found for a screw's check are exactly those of the nearest lead or jumper's end on each side,
  on each of its three strips (src/siting.stet, src/checklist.stet).
- **Every part goes in as it is.** A pattern of pins is never stretched or mirrored, and its body
  turns with it. Two bendable leads are in line, and their body takes up just the holes that it
  reaches into. A part with no `span=` among its settings is given no span that would stand it on end
  (src/fitting.stet, src/part_lines.stet).
- **A part that's reported as shut in can't be connected** by any layout that obeys your lines. A part
  is found to be shut in exactly when it has a pin shut in at every turn, or at the turn that a fix or
  a front gave it. One that isn't shut in may still be impossible to connect (src/enclosure.stet).
- **A label names one hole,** however large the board is. The formula that places holes on the copper
  side mirrors the one for the component side, and each turn's angle matches where it takes the leads
  (src/holes.stet, src/pictures/sheet.stet).

### Where the proofs stop

They start from the circuit as it was read, and end at the inspected board. So the layout is still
complete if a net was forgotten, or a misspelled name has made a second one.

They count whole holes, with parts of the sizes that were read. They know nothing of height, of a
washer that reaches past its nine holes, or of a box that touches the board anywhere else.

### What's only tested

- **Reading your file** is only tested. That includes splitting a line into settings, the default
  sizes, the patterns of DIPs, transistors and headers, refusing a part that would stand on both of
  its holes, and which mistake is reported. A model that tries every turn and span confirms that
  random fixes, rows, fronts, clear areas and screws are refused just when no board could obey them,
  at the right line, and that the search obeys all others.
- **The checklist** is tested by building random circuits from it alone, with a separate model of
  each part, and tracing the connections, through the washers and the box too. It has to name the
  right problems, missed edges, shut-in parts and spare pins, in order. Each screw with a lead on its
  strips has to get its check, with the holes in order, and those checks have to find any one
  forgotten cut that joined a lead to the box.
- **The pictures** of those circuits, and of one with strips past Z, are read by their rulers and
  compared with the checklist. That covers every hole, cut, wire, lead and joint, each body's place
  and size, and which way round a notch, a flat face or a band is. Each clear area has to be shaded
  behind every mark, and each screw has to be seen at its hole and hide nothing.
- **That the marks can be seen** is tested by painting the pictures. Every cut and joint on the copper
  side, and every jumper and lead on the component side, has to stand out in colour with nothing
  drawn over it, though a part's name may lap over the disc behind a pin's name. No label on the board
  may run into another, in a font of the usual monospaced width. Nothing checks the other colours.
- **The search** is only tested, even for finding a board at all. It has to find small and complete
  boards that reach no further than they have to, and put connections before edges and edges before
  fitting. A panel of 256 LEDs on two nets has to take no more than a minute, and random circuits with
  large nets are timed against one with small nets.
- **The exit codes and the saving** are tested on a simulated machine. A folder must never hold files
  from two layouts, even with a failing disk or two runs at once.
