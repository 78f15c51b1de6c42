import unicode

const sample = """
  title A small test  # with a comment
  board 10x20
  net IN R1.1 J1.RESET#
  part R1 resistor value=4k7 span=2..5
  part J1 header pins=RESET#,GND
  part U1 dip pins=4 span=6
  part K1 custom pins=.,.,.;A,.,B
  part C1 electrolytic body=3x3 span=2
  part Q1 transistor pins=E,B,C
  net GND J1.GND C1.-
  net GND K1.B
  """

fn refusal(text: Str) -> Text {
  _ = parse(text) catch e { return "{e.line else 0}: {e.reason}" }
  "accepted"
}

test "reads the title, the board size and the parts" {
  circuit = parse(sample)
  expect circuit.title == "A small test"
  expect circuit.largest_board == BoardSize { rows: 10, columns: 20 }
  expect circuit.parts[0] == Part {
    name: "R1",
    kind: :resistor,
    value: "4k7",
    pins: [Pin { name: "1", net: "IN" }, Pin { name: "2" }],
    shape: :flexible(Flexible { min_span: 2, max_span: 5, length: 3, width: 1, is_axial: true }),
  }

  expect circuit.parts[2].shape == :rigid(parts.dip_pattern(2, 6))
  expect circuit.parts[3].shape == :rigid(Rigid {
    pins: [Hole { row: 1, column: 0 }, Hole { row: 1, column: 2 }],
    body: Area { top: 0, left: 0, bottom: 1, right: 2 },
  })
}

test "a part with two leads has the defaults that README.md lists" {
  (kind, settings) = each(
    ("resistor", "pins=1,2 span=3..8 body=3x1"),
    ("diode", "pins=A,K span=3..8 body=2x1"),
    ("capacitor", "pins=1,2 span=1..3 body=2x1"),
    ("electrolytic", "pins=+,- span=1..2 body=2x2"),
    ("led", "pins=A,K span=1..2 body=2x2"),
  )
  expect parse("part X {kind}") == parse("part X {kind} {settings}")
}

test "only a resistor's or a diode's usual span grows with its body" {
  (part, span) = each(
    ("resistor body=1x1", "3..8"),
    ("diode body=3x9", "3..8"),
    ("resistor body=4x1", "4..9"),
    ("diode body=4x2", "4..9"),
    ("resistor body=7x2", "7..12"),
    ("resistor body=195x1", "195..200"),
    ("resistor body=196x1", "196..200"),
    ("diode body=200x200", "200"),
    ("capacitor body=7x2", "1..3"),
    ("electrolytic body=4x4", "1..2"),
    ("led body=4x4", "1..2"),
  )
  expect parse("part X {part}") == parse("part X {part} span={span}")
}

test "a part of any kind and size has no way to stand, unless its own span allows it" (
  length: Length,
  width: Length,
  own_span: Length?,
) {
  kind = each("resistor", "diode", "capacitor", "electrolytic", "led")
  setting = if own_span is some(span) { "span={span}" } else { "" }
  circuit = parse("part X {kind} body={length}x{width} {setting}") catch e {
    expect own_span is not none and e.reason.ends_with("would stand on both of its holes")
    return
  }

  :flexible(flexible) = circuit.parts[0].shape else panic("it has two leads")
  for pose in circuit.parts[0].poses() {
    expect not flexible.stands_at(pose.span) or own_span == pose.span
  }
}

test "a net can come before its parts, and go on over several lines" {
  nets = parse(sample).parts.map(part => part.pins.map(pin => pin.net else "-").join(" "))
  expect nets == ["IN -", "IN GND", "- - - -", "- GND", "- GND", "- - -"]
}

test "a file from Windows reads the same" {
  expect parse("\u{feff}" + sample.replace("\n", "\r\n")) == parse(sample)
}

test "any of Unicode's spaces separates words" {
  spaces = List
    .filled_by(0x10000, code => u32(code))
    .filter_map(code => Char.of(code))
    .filter(char => unicode.category(char).label == "Zs")
  expect spaces.size == 17
  for space in spaces + ['\t'] {
    expect parse(sample.replace(" ", "{space}")) == parse(sample)
  }
}

test "any of Unicode's line breaks ends a line, and counts as one" {
  ending = each("\r\n", "\r", "\u{b}", "\u{c}", "\u{85}", "\u{2028}", "\u{2029}")
  expect parse(sample.replace("\n", ending)) == parse(sample)
  expect refusal("# One{ending}{ending}net A R1.1") == "3: there's no part R1"
}

const two_resistors = "part R1 resistor\npart R2 resistor\n"

test "a no-break space doesn't hide the pin after it" {
  expect parse("{two_resistors}net A\u{a0}R1.1 R2.1").parts[0].pins[0].net == "A"
}

test "a comment ends at a carriage return" {
  expect parse("{two_resistors}# Nets\rnet A R1.1 R2.1").parts[0].pins[0].net == "A"
}

// The ways to write each of a few signs, which a reader can't tell apart.
const spellings: List<List<Text>> = [
  ["V", "V\u{200b}", "\u{2060}V", "V\u{ad}", "\u{feff}V", "\u{ff36}"],
  ["v"],
  ["e"],
  ["\u{e9}", "e\u{301}", "e\u{200d}\u{301}"],
  ["\u{b5}", "\u{3bc}"],
  ["\u{3a9}", "\u{2126}"],
  ["-", "\u{2010}", "\u{2011}", "\u{2013}", "\u{2212}"],
]

test "nets are kept apart if their names look different, and never if they look the same" {
  names = List
    .filled_by(spellings.size, sign => spellings[sign].map(text => (sign, "N{text}1")))
    .flat_map(group => group)
  for (first_sign, first) in names {
    for (second_sign, second) in names {
      text = "{two_resistors}net {first} R1.1 R1.2\nnet {second} R2.1 R2.2"
      if first_sign == second_sign and first != second {
        expect refusal(text).starts_with("4: this net's name looks like the one on line 3")
      } else {
        expect parse(text).parts.map(part => part.pins[0].net else "") == [first, second]
      }
    }
  }
}

test "a zero-width space doesn't make a second ground" {
  expect refusal("{two_resistors}net GND R1.1\nnet GND\u{200b} R2.1")
    == "4: this net's name looks like the one on line 3, but has other characters"
}

// All that decides the board: each part's shape, which pins are in one net, and what goes where.
fn demands(circuit: Circuit) -> (BoardSize?, List<Shape>, List<Int?>, List<Placement>) {
  pins = circuit.parts.flat_map(part => part.pins)
  first_in_net =
    pins.map(pin => pins.find_where(other => pin.net is not none and other.net == pin.net))
  (circuit.largest_board, circuit.parts.map(part => part.shape), first_in_net, circuit.placements)
}

test "a slip at any one space is refused, or leaves the board as it was" {
  text = "{sample}\npart J2 header pins=A,B value=in\npart C2 led value=red body=3x3 pins=K,A"
    + "\nfix J2 A=A1 B=A2\nedge U1 left front=top\npart C3 led body=3x3\nrow down 4 C2 C3\nclear F1 G2"
    + "\nscrew K5"
  slip = each("", ",", ":", ";", "=", "/", "-", "\u{200b}")
  for at, byte in text.bytes {
    if byte != ' ' { continue }
    slipped = parse("{text[..at]}{slip}{text[at + 1..]}") catch _ { continue }
    expect demands(slipped) == demands(parse(text))
  }
}

test "a net's name may have a dot, or mention a pin that's connected" {
  name = each("3.3V", "VR1.1", "Net-(R1.1)", "Net-(R1.25)")
  expect parse("{two_resistors}net {name} R1.1 R2.1").parts[0].pins[0].net == name
}

test "a pin isn't lost in its net's name" {
  name = each("GND:R1.1", "r1.1")
  expect refusal("{two_resistors}net {name} R2.1 R2.2")
    == "3: R1.1 is in no net, since {name} is read as this net's name"
}

test "a net's pins are counted over all of its lines" {
  expect refusal("{two_resistors}net A R1.1\nnet B R1.2 R2.2\nnet A R2.1") == "accepted"
  expect refusal("{two_resistors}net A R1.1 R1.2") == "accepted"
}

test "of the nets with one pin, the one on the earliest line is reported" {
  expect refusal("{two_resistors}net A R1.2\nnet Z R2.2  # R2.1\nnet B R1.1\nnet A R2.1")
    == "4: net Z has only one pin, R2.2, so check its spelling or leave it out"
}

test "any other mistake is reported before a net with one pin" {
  (line, reason) = each(
    (
      "wire R1.2",
      "expected title, board, part, net, fix, edge, row, clear or screw, but found wire",
    ),
    ("net B R3.1", "there's no part R3"),
    (
      "fix R2 1=A1 2=A2",
      "R2 won't go in those holes, since its leads have to be in line, with a span of 3..8",
    ),
    ("net B R1.1", "R1.1 is in net A already"),
    ("net B:R2.1 R2.2", "R2.1 is in no net, since B:R2.1 is read as this net's name"),
    (
      "net A\u{200b} R2.1",
      "this net's name looks like the one on line 3, but has other characters",
    ),
  )
  expect refusal("{two_resistors}net A R1.1\n{line}") == "4: {reason}"
}

expect refusal("part R1 resistor value=1k,span=6") == "1: expected a space before span="

test "a lone pin can be named for its voltage" {
  name = each("+5", "-12")
  expect parse("part TP1 header pins={name}").parts[0].pins == [Pin { name }]
}

expect refusal("# nothing") == "0: there are no parts"
expect refusal("title A\ntitle B") == "2: there's a title already"
expect refusal("board 9x9\nboard 5x5") == "2: there's a board size already"

test "each mistake is reported with its line" {
  (line, reason) = each(
    (
      "wire R1.1",
      "expected title, board, part, net, fix, edge, row, clear or screw, but found wire",
    ),
    ("title a\u{1}b", "there's a character here that can't be printed"),
    ("board 0x5", "expected board STRIPSxHOLES, such as board 24x37"),
    ("part R1 diode", "there's a part R1 already"),
    ("part A.B diode", "a part's name can't have a dot in it"),
    ("part X resistor spam=3", "a resistor has no setting spam"),
    ("part X resistor span=3 span=4", "span is set twice"),
    ("part X resistor span=5..3", "span=5..3 runs backward"),
    ("part X resistor span=0..3", "a length is 1 to 200 holes, not 0"),
    ("part X resistor body=3x201", "a length is 1 to 200 holes, not 201"),
    (
      "part X resistor span=1..5 body=4x2",
      "at a span of 1 this part would stand on both of its holes",
    ),
    ("part X led pins=3", "this kind of part has 2 pins"),
    ("part X led body=3", "expected body=LENGTHxWIDTH, such as body=3x1"),
    ("part X transistor pins=E,B", "a transistor has 3 pins"),
    ("part X dip", "this kind of part needs a setting pins="),
    ("part X dip pins=7", "a dip has an even number of pins"),
    ("part X dip pins=A,.", "only a header or a custom part has rows or gaps"),
    ("part X header pins=0", "a part can't have 0 pins"),
    ("part X header pins=A,A", "two of X's pins have the same name"),
    ("part X header pins=A,,B", "a pin's name is missing"),
    ("part X custom pins=A,B;C", "the rows of pins=A,B;C differ in length"),
    ("part X custom pins=.,.", "a part needs at least one pin"),
    ("fix", "expected fix PART PIN=HOLE PIN=HOLE ..."),
    ("fix R2 1=A1 2=A4", "there's no part R2"),
    ("fix R1 1=A1 3=A4", "R1 has no pin 3, only 1 2"),
    ("fix R1 1=A1", "expected PIN=HOLE for 2 pins of R1"),
    ("fix R1 1=A1 A4", "expected PIN=HOLE for R1, but found A4"),
    ("fix R1 1=A1 1=A1", "R1.1 is given two holes"),
    ("fix R1 1=A1 2=", "R1.2: expected a hole such as C12, but found "),
    ("fix R1 1=A198 2=A201", "R1.2: A201 is beyond strip or column 200, which meet at GR200"),
    ("edge R1", "expected edge PART SIDE or edge PART SIDE front=SIDE"),
    ("edge R1 top front=top front=top", "expected edge PART SIDE or edge PART SIDE front=SIDE"),
    ("edge R2 top", "there's no part R2"),
    ("edge R1 up", "expected left, right, top or bottom for R1, but found up"),
    ("edge R1 top left", "expected front=SIDE for R1, but found left"),
    ("edge R1 top front=down", "expected left, right, top or bottom for R1, but found down"),
    ("row right 4 R1", "expected row right|down PITCH PART PART ..."),
    ("row left 4 R1 R2", "a row runs right or down, not left"),
    ("row down R1 R2 R3", "expected a number of holes, but found \"R1\""),
    ("row down 0 R1 R2", "a length is 1 to 200 holes, not 0"),
    ("row right 201 R1 R2", "a length is 1 to 200 holes, not 201"),
    ("row right 4 R1 R2", "there's no part R2"),
    ("row right 4 R1 R1", "R1 is in a row already"),
    ("screw", "expected screw HOLE"),
    ("screw B2 B5", "expected screw HOLE"),
    ("screw b2", "expected a hole such as C12, but found b2"),
    ("screw B201", "B201 is beyond strip or column 200, which meet at GR200"),
    ("screw GS2", "GS2 is beyond strip or column 200, which meet at GR200"),
    ("net B R2.1", "there's no part R2"),
    ("net B R1.3", "R1 has no pin 3, only 1 2"),
    ("net B R1.1", "R1.1 is in net A already"),
    ("net R1.1 R1.2", "a net needs a name before its pins, but this one starts with R1.1"),
  )
  expect refusal("part R1 resistor\nnet A R1.1\n{line}") == "3: {reason}"
}

test "a damaged file is read or refused, and never panics" (position: u16, new_byte: u8?) {
  var bytes = copy sample.bytes
  index = Int(position) % bytes.size
  if new_byte is some(byte) { bytes[index] = byte } else { bytes.truncate(index) }
  _ = refusal(bytes.utf8_lossy())
}

test "a clear area is one hole, or any two opposite corners" {
  corners = each("B3 AA10", "AA10 B3", "B10 AA3", "AA3 B10")
  expect parse("clear {corners}\n{two_resistors}clear GR200").placements == [
    :clear(Area { top: 1, left: 2, bottom: 26, right: 9 }),
    :clear(Area { top: 199, left: 199, bottom: 199, right: 199 }),
  ]
}

test "a screw can be anywhere in the file, and as far out as any other hole" {
  expect parse("screw B3\n{two_resistors}screw GR200").placements
    == [:screw(Hole { row: 1, column: 2 }), :screw(Hole { row: 199, column: 199 })]
}

test "a hole is written as the checklist has it" {
  label = each("B", "2", "b2", "B0", "B02", "B+2", "B-2", "2B", "B2C", "\u{412}2", "B2,C3")
  expect refusal("{two_resistors}clear {label}")
    == "3: expected a hole such as C12, but found {label}"
}

test "a strip or a column beyond 200 is refused, however far" {
  label = each("GS1", "A201", "{"Z".repeat(30)}1", "A{"9".repeat(30)}")
  expect refusal("{two_resistors}clear A1 {label}")
    == "3: {label} is beyond strip or column 200, which meet at GR200"
}

expect refusal("{two_resistors}edge R1 top\nedge R1 left") == "4: R1 has an edge already"
expect refusal("clear") == "1: expected clear HOLE or clear CORNER CORNER"
expect refusal("clear A1 B2 C3") == "1: expected clear HOLE or clear CORNER CORNER"
expect refusal("part T header pins=1\nfix T") == "2: expected PIN=HOLE for 1 pin of T"
expect refusal("fix T 1=A1\npart T header pins=1\nfix T 1=A1") == "3: T is fixed already"
expect refusal("part J header pins=A=1,B\nfix J A=1=A1 B=A2") == "accepted"
expect refusal("{two_resistors}row down 1 R1 R2\nrow down 1 R2 R1") == "4: R2 is in a row already"

test "the parts of a row are alike in all but their names, values and nets" {
  (first, second, is_alike) = each(
    ("header pins=A,B value=in", "header pins=2", true),
    ("resistor", "resistor span=3..8 body=3x1", true),
    ("led", "electrolytic", false),
    ("header pins=2", "custom pins=2", false),
    ("header pins=A,.,B", "header pins=A,B,.", false),
    ("header pins=A,B", "header pins=A,B,.", false),
    ("dip pins=8", "dip pins=8 span=6", false),
    ("resistor", "resistor span=3..7", false),
    ("resistor", "resistor body=3x2", false),
  )
  expect refusal("row down 200 X Y\npart X {first}\npart Y {second}")
    == if is_alike {
      "accepted"
    } else {
      "1: Y can't be in a row with X, which has another kind, pin positions, span or body"
    }
}
