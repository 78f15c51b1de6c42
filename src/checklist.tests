import ./board { Board }
import ./layout { inspect }
import ./samples { sample_layout }

test "a checklist has every cut, jumper, lead and net" {
  expect text(sample_layout(has_jumpers: true)) == """
    Lamp <&> switch
    4 strips (A to D) of 7 holes (1 to 7), 2 cuts, 2 jumpers
    COMPLETE: the traced connections match the requested ones.

    Cut the strips
    [ ] Drill out A4
    [ ] Knife between C3 and C4

    Solder the jumpers
    [ ] A7 to D7
    [ ] C2 to D2

    Solder the parts
    [ ] J1 (header): IN=A1 SPARE=B1 OUT=C1
    [ ] R1 (1k, resistor): 1=A2 2=A6
    [ ] D1 (diode, standing on C4): A=C4 K=C3

    Check that each net's holes are joined
    [ ] IN: A1 A2
    [ ] OUT: C1 A6 C3

    """
}

test "an incomplete layout says what's missing" {
  expect summary(sample_layout(has_jumpers: false)) == """
    Lamp <&> switch
    4 strips (A to D) of 7 holes (1 to 7), 2 cuts, 0 jumpers
    INCOMPLETE: don't build this as it stands.
    - Net OUT is in 2 pieces: J1.OUT at C1, D1.K at C3 | R1.2 at A6

    """
}

test "a short is reported by its pins and their holes" {
  sample = sample_layout(has_jumpers: true)
  uncut = Board { ..sample.board, cuts: sample.board.cuts.filter(cut => cut.tool == :drill) }
  expect problems(inspect(sample.circuit, uncut) else panic("it can be built")) == [
    "J1.OUT at C1 is shorted to D1.A at C4",
    "R1.2 at A6 is shorted to D1.A at C4",
    "D1.A at C4 is shorted to D1.K at C3",
  ]
}

test "clear areas come first, in the file's order and from their top left" {
  layout = sample_layout(has_jumpers: true, more_lines: "clear D6\nclear D5 B6\nclear B3 B3")
  expect text(layout).split_text("\n\n").get(1) == "Keep clear\n[ ] D6\n[ ] B5 to D6\n[ ] B3"
}

test "missed edges come between the nets and the size, in the order of the parts" {
  lines = "edge D1 bottom\nboard 1x1\nedge R1 top\nedge J1 right"
  expect problems(sample_layout(has_jumpers: false, more_lines: lines)) == [
    "Net OUT is in 2 pieces: J1.OUT at C1, D1.K at C3 | R1.2 at A6",
    "Part J1 isn't on the right edge.",
    "Part D1 isn't on the bottom edge.",
    "No layout was found that fits the board size given. This one is larger.",
  ]
}
