import ./board { Board }
import ./circuit { parse }
import ./layout { inspect }
import ./parts { Pose }
import ./samples { sample_layout }
import ./search/planner

test "a checklist has every cut, jumper, lead and net" {
  expect text(sample_layout(has_jumpers: true)) == """
    Lamp <&> switch
    4 strips (A to D) of 7 holes (1 to 7), 2 cuts, 2 jumpers
    COMPLETE: the traced connections match the requested ones.

    Check that these pins are meant to be spare
    [ ] J1.SPARE
    [ ] D1.A

    Cut the strips
    [ ] Drill out A4
    [ ] Knife between C3 and C4

    Solder the jumpers
    [ ] A7 to D7
    [ ] C2 to D2

    Solder the parts
    [ ] J1 (header): IN=A1 SPARE=B1 OUT=C1
    [ ] R1 (1k, resistor): 1=A2 2=A6
    [ ] D1 (diode, standing on C4): A=C4 K=C3

    Check that each net's holes are joined
    [ ] IN: A1 A2
    [ ] OUT: C1 A6 C3

    """
}

const blinker: Str = embed "../examples/blinker.txt"

test "a forgotten net leaves its pins at the top of the checklist" {
  forgetful = blinker.replace("net OUT", "# net OUT")
  expect text(planner.plan(parse(forgetful), 1, 0)).split_text("\n\n").get(1)
    == "Check that these pins are meant to be spare\n[ ] U1.3\n[ ] R3.1"
  expect not text(planner.plan(parse(blinker), 1, 0)).contains("spare")
}

test "an incomplete layout says what's missing" {
  expect summary(sample_layout(has_jumpers: false)) == """
    Lamp <&> switch
    4 strips (A to D) of 7 holes (1 to 7), 2 cuts, 0 jumpers
    INCOMPLETE: don't build this as it stands.
    - Net OUT is in 2 pieces: J1.OUT at C1, D1.K at C3 | R1.2 at A6

    """
}

test "a short is reported by its pins and their holes" {
  sample = sample_layout(has_jumpers: true)
  uncut = Board { ..sample.board, cuts: sample.board.cuts.filter(cut => cut.tool == :drill) }
  expect problems(inspect(sample.circuit, uncut) else panic("it can be built")) == [
    "J1.OUT at C1 is shorted to D1.A at C4",
    "R1.2 at A6 is shorted to D1.A at C4",
    "D1.A at C4 is shorted to D1.K at C3",
  ]
}

test "clear areas follow the spare pins, in the file's order and from their top left" {
  layout = sample_layout(has_jumpers: true, more_lines: "clear D6\nclear D5 B6\nclear B3 B3")
  expect text(layout).split_text("\n\n").get(2) == "Keep clear\n[ ] D6\n[ ] B5 to D6\n[ ] B3"
}

test "screws come between the clear areas and the cuts, in the file's order" {
  requested = parse("screw E5\npart T header pins=1\nfix T 1=A5\nscrew B2\nclear A1 B2")
  expect text(planner.plan(requested, 1, 0)) == """
    Stripboard layout
    6 strips (A to F) of 6 holes (1 to 6), 1 cut, 0 jumpers
    COMPLETE: the traced connections match the requested ones.

    Check that these pins are meant to be spare
    [ ] T.1

    Keep clear
    [ ] A1 to B2

    Drill for the screws
    [ ] E5, 3.2 mm
    [ ] B2, 3.2 mm

    Cut the strips
    [ ] Drill out A4

    Solder the parts
    [ ] T (header): 1=A5

    Fit the screws, and check that none is joined to these holes
    [ ] B2: A5

    """
}

test "a screw is checked against a jumper's end, however far off, but not a wire that passes over" {
  requested = parse("screw C2\nscrew C6\npart T header pins=1")
  built = Board {
    rows: 5,
    columns: 40,
    poses: [Pose { origin: Hole { row: 4, column: 0 } }],
    jumpers: [Jumper { column: 19, top: 0, bottom: 4 }, Jumper { column: 39, top: 1, bottom: 3 }],
    cuts: [1, 3].map(row => Cut { hole: Hole { row, column: 9 }, tool: :drill }),
  }

  layout = inspect(requested, built) else panic("it can be built")
  expect washer_steps(layout) == ["C2: B40 D40", "C6: B40 D40"]
}

test "missed edges come between the nets and the size, in the order of the parts" {
  lines = "edge D1 bottom\nboard 1x1\nedge R1 top\nedge J1 right"
  expect problems(sample_layout(has_jumpers: false, more_lines: lines)) == [
    "Net OUT is in 2 pieces: J1.OUT at C1, D1.K at C3 | R1.2 at A6",
    "Part J1 isn't on the right edge.",
    "Part D1 isn't on the bottom edge.",
    "No layout was found that fits the board size given. This one is larger.",
  ]
}

test "a part is shut in at its turn only if a fix or a front gave it that turn" {
  (given, always) = ("at the turn it was given", "whichever way it's turned")
  (lines, expected) = each(
    ("fix A 1=A1 3=A3", ["A {given}", "K {always}"]),
    ("fix A 1=A1 3=C1", ["K {always}"]),
    ("edge B top front=bottom\nedge K left front=left", ["K {always}", "B {given}"]),
    ("row down 2 B A\nedge A left front=right", ["A {given}", "K {always}", "B {given}"]),
    ("row down 1 B A\nedge A left", ["K {always}"]),
  )
  requested = parse("""
    part A header pins=3
    part K header pins=1,2,3;4,5,6;7,8,9
    part B header pins=3
    net X A.2 K.5 B.2
    {lines}
    """)
  reported = problems(planner.plan(requested, 1, 0)).filter_map(line => {
    (name, some(rest)) = line.cut_text(" has a pin shut in ") else return none
    "{name.trim_prefix("Part ")} {rest.cut(',').0}"
  })

  expect reported.join("; ") == expected.join("; ")
}
