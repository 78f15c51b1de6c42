import ./circuit { parse }

const stock = """
  part U1 dip pins=8
  part R1 resistor
  part D1 led
  part D2 led value=green
  part D3 led pins=K,A
  part Q1 transistor pins=E,B,C
  part T1 header pins=1

  """

// The parts come last, so the first of these is line 1.
fn verdict(lines: Str) -> Text {
  _ = parse("{lines.replace("; ", "\n")}\n{stock}") catch e { return "{e.line else 0}: {e.reason}" }
  "accepted"
}

test "a part can be fixed at any turn and span that it has" {
  expect verdict(
    each(
      "fix U1 1=A1 8=A4",
      "fix U1 1=E8 2=E7 8=H8",
      "fix U1 5=A1 1=D4",
      "fix R1 2=A1 1=A4",
      "fix R1 1=A1 2=I1",
      "fix Q1 C=A1 E=A3",
      "fix T1 1=GR200",
    )
  ) == "accepted"
}

test "a fix can't mirror, bend or overstretch its part" {
  pins = each("1=E8 2=F8 8=E5", "1=A1 2=C1", "1=A1 2=A1", "1=A1 2=B1 3=C2")
  expect verdict("fix U1 {pins}")
    == "1: U1 won't go in those holes, since its pins would be mirrored or bent"

  leads = each("1=A1 2=A3", "1=A1 2=A10", "1=A1 2=D4", "1=A1 2=A1")
  expect verdict("fix R1 {leads}")
    == "1: R1 won't go in those holes, since its leads have to be in line, with a span of 3..8"
}

test "a fixed part's body and bare leads need room" {
  (lines, expected) = each(
    ("fix D1 A=A1 K=B1", "1: D1 would be off the top or left of the board"),
    ("fix Q1 E=A1 C=A3", "1: Q1 would be off the top or left of the board"),
    ("fix D1 A=A2 K=B2; fix T1 1=A3", "2: D1, T1 would be on top of each other"),
    ("fix D1 A=A2 K=B2; fix T1 1=A4", "accepted"),
    ("fix R1 1=A1 2=A9; fix T1 1=A2", "2: R1, T1 would be on top of each other"),
    ("fix R1 1=A1 2=A9; clear A2", "2: R1 would be in a clear area"),
    ("clear B1 B9; fix R1 1=A1 2=A9; clear B2 C3", "accepted"),
  )
  expect verdict(lines) == expected
}

test "a conflict is reported at its latest line, with every part at fault" {
  expect verdict("fix T1 1=C3; clear H8; fix R1 1=A1 2=A4; clear C3 A4; clear J9; fix D1 A=A1 K=B1")
    == "4: R1, T1 would be in a clear area"
  expect verdict("clear B2; fix T1 1=A2; fix D1 A=A1 K=B1")
    == "3: D1 would be off the top or left of the board; D1 would be in a clear area; D1, T1 would be on top of each other"
}

test "a row needs some turn and span at which its parts have room" {
  (lines, expected) = each(
    ("row right 2 D1 D2 D3", "accepted"),
    ("row down 1 D1 D2 D3", "1: D1, D2, D3 would be on top of each other"),
    ("row right 2 D1 D2; fix D2 A=B4 K=B5", "accepted"),
    ("row right 2 D1 D2; fix D2 A=B4 K=B6", "2: D1, D2 would be on top of each other"),
    ("fix D2 A=B4 K=C4; row right 2 D1 D2", "2: D1, D2 would be on top of each other"),
  )
  expect verdict(lines) == expected
}

test "a fix on any part of a row governs the rest" {
  (lines, expected) = each(
    ("fix D2 A=A5 K=B5", "accepted"),
    ("fix D2 A=A4 K=B4", "2: D1 would be off the top or left of the board"),
    ("fix D1 A=A200 K=B200", "accepted"),
    ("fix D1 A=A2 K=B2; fix T1 1=B9", "3: D3, T1 would be on top of each other"),
    ("fix D1 A=A2 K=B2; clear A6 A7", "3: D2, D3 would be in a clear area"),
    // D3's first pin is the one that's called K.
    ("fix D1 A=A2 K=B2; fix D3 K=A8 A=B8", "accepted"),
  )
  expect verdict("row right 3 D1 D2 D3; {lines}") == expected
}

test "two fixes in a row have to agree on its place, turn and span" {
  pins = each("K=A9 A=B9", "K=B8 A=A8", "K=A8 A=C8")
  expect verdict("fix D1 A=A2 K=B2; row right 3 D1 D2 D3; fix D3 {pins}")
    == "3: no one place, turn and span suits all that's asked of D1, D3"
}

test "a front has to agree with a fix, and with the other fronts of its row" {
  no_pose = "no one place, turn and span suits all that's asked of"
  (lines, expected) = each(
    ("edge R1 top front=left; fix R1 1=A1 2=D1", "accepted"),
    ("edge R1 top front=right; fix R1 1=A1 2=D1", "2: {no_pose} R1"),
    ("fix T1 1=A1; edge T1 left front=left", "accepted"),
    ("fix T1 1=A1; edge T1 left front=top", "2: {no_pose} T1"),
    ("edge D1 left front=top; edge D2 right front=bottom; row down 4 D1 D2", "accepted"),
    ("edge D1 left front=top; edge D2 right front=top; row down 4 D1 D2", "3: {no_pose} D1, D2"),
    ("row right 2 D1 D2; edge D2 left front=top", "2: D1, D2 would be on top of each other"),
  )
  expect verdict(lines) == expected
}

test "an edge that can't be reached isn't refused" {
  expect verdict(each("fix T1 1=B2; edge T1 left", "row right 3 D1 D2; edge D2 left")) == "accepted"
}

test "a washer has to be on the board, and clear of the others" {
  (lines, expected) = each(
    ("screw B2; screw B5; screw E4; clear A1 C4", "accepted"),
    ("screw A5", "1: the washer at A5 would hang off the board"),
    ("screw B5; screw E1", "2: the washer at E1 would hang off the board"),
    ("screw D4; screw H8; screw B2", "3: the washer at B2 would share a hole with an earlier one"),
    ("screw B2; screw B2", "2: the washer at B2 would share a hole with an earlier one"),
  )
  expect verdict(lines) == expected
}

test "a fixed part's body and bare leads keep off a washer" {
  (lines, expected) = each(
    ("screw B2; fix T1 1=C3", "2: T1 would be on a screw's washer"),
    ("screw B2; fix T1 1=C4", "accepted"),
    ("fix D1 A=A4 K=B4; screw B2", "2: D1 would be on a screw's washer"),
    ("fix R1 1=D1 2=L1; screw F2", "2: R1 would be on a screw's washer"),
    ("screw C8; fix D1 A=A2 K=B2; row right 4 D1 D2", "3: D2 would be on a screw's washer"),
  )
  expect verdict(lines) == expected
}

test "a screw is refused in its turn among the conflicts, after any malformed line" {
  (lines, expected) = each(
    ("fix T1 1=F6; clear F6; screw A5", "2: T1 would be in a clear area"),
    ("screw A5; fix T1 1=F6; clear F6", "1: the washer at A5 would hang off the board"),
    ("screw B2; screw B3; screw", "3: expected screw HOLE"),
    (
      "screw B2; fix T1 1=D5; screw C4",
      "3: the washer at C4 would share a hole with an earlier one; T1 would be on a screw's washer",
    ),
  )
  expect verdict(lines) == expected
}
