import ../circuit { parse }

const blinker: Str = embed "../../examples/blinker.txt"

test "a pair of parts is placed so that the strips alone join them" {
  layout =
    plan(parse("part J1 header pins=2\npart C1 capacitor\nnet A J1.1 C1.1\nnet B J1.2 C1.2"), 1, 5)
  expect layout.is_complete() and layout.board.jumpers.is_empty() and layout.board.cuts.is_empty()
}

test "a pin that can't be reached leaves the layout incomplete" {
  layout = plan(
    parse("part K1 custom pins=1,2,3;4,5,6;7,8,9\npart J1 header pins=1\nnet MIDDLE K1.5 J1.1"),
    1,
    5,
  )
  expect layout.faults == [:split("MIDDLE")]
}

test "every part is placed, and nothing is shorted" (seed: u8) {
  expect not plan(parse(blinker), seed, 0).faults.any(fault => fault is :shorted(_, _))
}

fn area(layout: Layout) -> Int { layout.board.rows * layout.board.columns }

test "searching gives a complete board that's smaller than the first draft" {
  layout = plan(parse(blinker), 1, 15)
  expect layout.is_complete() and area(layout) <= 110
  expect area(layout) < area(plan(parse(blinker), 1, 0))
}

test "the same seed gives the same board" {
  expect plan(parse(blinker), 7, 2).board == plan(parse(blinker), 7, 2).board
}

test "the board takes the shape that's allowed" {
  set_time_limit(120s)

  // Left alone it has 11 columns or more. It can't have under 7 strips: three nets go round the
  // chip.
  (rows, columns) = each((7, 40), (30, 10))
  layout = plan(parse("board {rows}x{columns}\n{blinker}"), 1, 150)
  expect layout.is_complete() and layout.board.rows <= rows and layout.board.columns <= columns
}

test "a board that's too small leaves the layout incomplete" {
  expect plan(parse("board 3x3\n{blinker}"), 1, 5).faults == [:too_large]
}

test "the board starts at A1, and reaches just as far as a clear area" {
  board = plan(parse("part T header pins=1\nclear F8"), 1, each(0, 1)).board
  expect (board.rows, board.columns) == (6, 8)
}

test "a circuit is laid out around its clear areas" {
  layout = plan(parse("clear A1 C3\nclear E6 F7\n{blinker}"), 1, 15)
  expect layout.is_complete() and area(layout) <= 140
}

test "fixed pins that are side by side get a knife cut" {
  layout = plan(parse("part A header pins=1\npart B header pins=1\nfix A 1=B2\nfix B 1=B3"), 1, 1)
  expect layout.is_complete() and layout.board.cuts.map(cut => cut.tool) == [:knife]
}

test "the rest of a circuit is laid out around its fixed parts" {
  layout = plan(parse("fix J1 VCC=A1 GND=B1\nfix D1 A=G12 K=H12\n{blinker}"), 1, 15)
  expect layout.is_complete() and area(layout) <= 130
}

test "parts reach all four edges" {
  edges = "edge J1 left\nedge D1 right\nedge C1 top\nedge R2 bottom\n"
  layout = plan(parse(edges + blinker), 1, 50)
  expect layout.is_complete() and area(layout) <= 125
}

test "connections come before edges" {
  // On the left edge, the pins on the chip's left have no way out.
  layout = plan(parse("edge U1 left front=left\n{blinker}"), 1, 30)
  expect layout.faults is [:off_edge(_)] and area(layout) <= 120
}

test "edges come before fitting the board" {
  // Either part could be at the top, but both can only be there side by side.
  text = "board 9x1\npart A header pins=1\npart B header pins=1\nedge A top\nedge B top"
  expect plan(parse(text), 1, 30).faults == [:too_large]
}

test "an edge that can't be reached doesn't cost the others theirs" {
  text =
    "part A led\npart B led\npart C led\nrow right 3 A B\nedge A right\nedge B right\nedge C right"
  expect plan(parse(text), 1, 5).faults is [:off_edge(edge)] and edge.part == 0
}

test "a part reaches its edge, however much the board has to grow for it" {
  // The left edge is clear all the way down, so the part needs five more strips of 40 holes.
  text = "part J custom pins=.,.,.,.,.;1,.,.,.,.\nclear A1 F2\nclear A40\nedge J left front=bottom"
  layout = plan(parse(text), 1, 5)
  expect layout.is_complete() and (layout.board.rows, layout.board.columns) == (11, 40)
}

test "the board is cut back to a fixed part's edge, even if it then doesn't fit" {
  text = "board 7x30\nfix J1 VCC=C12 GND=D12\nedge J1 right\n{blinker}"
  expect plan(parse(text), 1, 30).board.columns == 12
}

fn cuts_of(layout: Layout) -> Text {
  layout.board.cuts.map(cut => "{cut.tool.name} {cut.hole.label()}").join(", ")
}

test "a washer doesn't short its strips, and the box doesn't short two washers" {
  (lines, cuts) = each(
    ("fix A 1=A5\nfix B 1=C7", "drill A4, drill C5"),
    ("fix A 1=B4\nfix B 1=D1", "knife B3"),
    ("fix A 1=A5\nfix B 1=F1\nscrew F5", "drill A4, drill F2"),
    ("fix A 1=A9\nfix B 1=A4\nscrew B6", "knife A3, knife A4, drill A8"),
  )
  layout =
    plan(parse("part A header pins=1\npart B header pins=1\nscrew B2\n{lines}"), 1, each(0, 1))
  expect layout.is_complete() and cuts_of(layout) == cuts
}

test "a net goes round a screw, and never through it or its washer" {
  strip = each("A", "B", "C")
  pins = "part A header pins=1\npart B header pins=1\nfix A 1={strip}1\nfix B 1={strip}9"
  layout = plan(parse("{pins}\nscrew B5\nnet X A.1 B.1"), 1, each(0, 1))
  expect layout.is_complete() and layout.board.jumpers.size == 2
  expect cuts_of(layout) == "drill {strip}3, drill {strip}7"
}

test "a pin that only a washer could connect is left out" {
  pins = "part A header pins=1\npart B header pins=1\nfix A 1=A1\nfix B 1=A5"
  expect plan(parse("{pins}\nscrew B3\nnet X A.1 B.1"), 1, 5).faults == [:split("X")]
}

test "a circuit is laid out between four screws" {
  layout = plan(parse("board 12x18\nscrew B2\nscrew B17\nscrew K2\nscrew K17\n{blinker}"), 1, 15)
  expect layout.is_complete()
}
