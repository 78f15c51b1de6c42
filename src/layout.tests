import ./board { Cut, Jumper, Tool }
import ./circuit { BoardSize, parse }
import ./holes { Side, Turn }
import ./parts { Pose }
import ./samples { at }

fn sample_circuit(more_lines: Str = "") -> Circuit {
  parse("""
    part J1 header pins=IN,SPARE,OUT
    part R1 resistor span=3..4
    net IN J1.IN R1.1
    net OUT J1.OUT R1.2
    {more_lines}
    """)
}

// The header is in column 1, the resistor is on strip A, and a jumper is in column 7.
fn sample_board() -> Board {
  Board {
    rows: 3,
    columns: 7,
    poses: [Pose { origin: at(0, 0), turn: :quarter }, Pose { origin: at(0, 1), span: 4 }],
    jumpers: [Jumper { column: 6, top: 0, bottom: 2 }],
    cuts: [Cut { hole: at(0, 3), tool: :drill }],
  }
}

fn faults_of(take board: Board) -> List<Fault>? { inspect(sample_circuit(), board)?.faults }

test "a board that's right is complete" { expect faults_of(sample_board()) == some([]) }

test "a missing jumper splits a net" {
  expect faults_of(Board { ..sample_board(), jumpers: [] }) == some([:split("OUT")])
}

test "a missing cut shorts two nets" {
  faults = faults_of(Board { ..sample_board(), cuts: [] }) else panic("it can be built")
  expect faults.size == 4 and faults.all(fault => fault is :shorted(_, _))
}

test "a pin in no net mustn't be joined to anything" {
  var board = sample_board()
  board.jumpers.push(Jumper { column: 2, top: 1, bottom: 2 })
  faults = faults_of(board) else panic("it can be built")
  expect faults.size == 2 and faults.all(fault => fault is :shorted(a, _) and a.pin.name == "SPARE")
}

test "a board has to fit both ways" {
  (rows, columns, is_complete) = each((3, 7, true), (2, 7, false), (3, 6, false), (7, 3, false))
  limited = Circuit { ..sample_circuit(), largest_board: BoardSize { rows, columns } }
  expect inspect(limited, sample_board())?.is_complete() == is_complete
}

type Damage =
  | shared_hole
  | wire_over_body
  | wires_overlap
  | bodies_overlap
  | drilled_lead
  | overstretched
  | off_the_board
  | part_missing
  | jumper_in_one_hole
  | cut_off_the_board
  | knife_at_the_edge
  | understretched
  | pin_drilled_out

test "a board that can't be built is refused" {
  var board = Board { ..sample_board(), rows: 5 }
  match each(Damage.all) {
    :shared_hole => board.jumpers.push(Jumper { column: 6, top: 2, bottom: 4 })
    :wire_over_body => board.jumpers.push(Jumper { column: 3, top: 0, bottom: 1 })
    :wires_overlap => board.jumpers.push(Jumper { column: 6, top: 1, bottom: 3 })
    :bodies_overlap =>
      board.poses = [Pose { origin: at(1, 2) }, Pose { origin: at(0, 3), turn: :quarter, span: 3 }]
    :drilled_lead => board.cuts.push(Cut { hole: at(2, 6), tool: :drill })
    :overstretched => board.poses[1] = Pose { origin: at(4, 0), span: 5 }
    :off_the_board => board.columns = 6
    :part_missing => board.poses.truncate(1)
    :jumper_in_one_hole => board.jumpers.push(Jumper { column: 3, top: 3, bottom: 3 })
    :cut_off_the_board =>
      board.cuts.push(Cut { hole: each(at(5, 0), at(1, 7), at(1, -1)), tool: :drill })
    :knife_at_the_edge => board.cuts.push(Cut { hole: at(1, 6), tool: :knife })
    :understretched => board.poses[1] = Pose { origin: at(4, 0), span: 2 }
    :pin_drilled_out => board.cuts.push(Cut { hole: at(1, 0), tool: :drill })
  }

  expect faults_of(board) is none
}

// The first resistor is on strip C, with its body in column 5 and its leads bare on either side.
test "bare leads may pass beside another part's, but not across them" {
  resistors = parse("part R1 resistor span=8 body=1x1\npart R2 resistor span=8 body=1x1")
  (column, can_be_built) = each((2, false), (4, false), (8, false), (9, true))
  poses: List<Pose> = [
    Pose { origin: at(2, 0), span: 8 },
    Pose { origin: at(0, column), turn: :quarter, span: 8 },
  ]
  board = Board { rows: 9, columns: 10, poses, jumpers: [], cuts: [] }
  expect (inspect(resistors, board) is not none) == can_be_built
}

test "a pin is never given another part's lead" {
  var mixed_up = sample_circuit()
  mixed_up.parts[1].pins.push(mixed_up.parts[0].pins.remove(2))
  expect inspect(mixed_up, sample_board()) is none
}

test "a board with anything in or over a clear area is refused, and so is one that lacks it" {
  (area, is_obeyed) = each(
    ("B2 C6", true),
    ("B1", false),
    ("A2", false),
    ("A4", false),
    ("B7", false),
    ("C2 D3", false),
  )
  expect (inspect(sample_circuit("clear {area}"), sample_board()) is not none) == is_obeyed
}

test "a board with anything in or over a washer is refused, and so is one that lacks it" {
  (screw, is_obeyed) =
    each(("E2", true), ("D2", false), ("D6", false), ("F4", false), ("E7", false))
  board = Board { ..sample_board(), rows: 6 }
  expect (inspect(sample_circuit("screw {screw}"), board) is not none) == is_obeyed
}

// The washer is in columns 4 to 6 of strips A to C, and the pin is on strip B.
test "a board is refused unless a pin is cut off from a washer, and not underneath it" {
  (pin, cut, tool, is_obeyed) = each(
    (0, at(1, 1), Tool.drill, true),
    (2, at(1, 2), Tool.knife, true),
    (8, at(1, 6), Tool.drill, true),
    (6, at(1, 5), Tool.knife, true),
    (0, at(0, 1), Tool.drill, false),
    (0, at(1, 6), Tool.drill, false),
    (2, at(1, 3), Tool.drill, false),
    (2, at(1, 3), Tool.knife, false),
    (6, at(1, 5), Tool.drill, false),
    (6, at(1, 4), Tool.knife, false),
    (6, at(1, 6), Tool.knife, false),
  )
  poses: List<Pose> = [Pose { origin: at(1, pin) }]
  board = Board { rows: 3, columns: 9, poses, jumpers: [], cuts: [Cut { hole: cut, tool }] }
  expect (inspect(parse("part T header pins=1\nscrew B5"), board) is not none) == is_obeyed
}

test "a board is refused if either end of a jumper reaches a washer" {
  (top, bottom, is_obeyed) = each((0, 4, true), (0, 1, false), (3, 4, false))
  board = Board {
    rows: 5,
    columns: 5,
    poses: [Pose { origin: at(0, 0) }],
    jumpers: [Jumper { column: 4, top, bottom }],
    cuts: [],
  }

  expect (inspect(parse("part T header pins=1\nscrew C2"), board) is not none) == is_obeyed
}

test "a board is refused unless each fixed pin is in its hole" {
  (line, is_obeyed) = each(
    ("fix J1 OUT=C1 IN=A1", true),
    ("fix R1 1=A2 2=A6", true),
    ("fix R1 1=A2 2=A5", false),
    ("fix J1 IN=C1 SPARE=B1", false),
  )
  expect (inspect(sample_circuit(line), sample_board()) is not none) == is_obeyed
}

test "a fixed part with one pin has to be unturned" {
  turn = each(Turn.all)
  board = Board {
    rows: 3,
    columns: 3,
    poses: [Pose { origin: at(1, 1), turn }],
    jumpers: [],
    cuts: [],
  }

  expect (inspect(parse("part T custom pins=1,.\nfix T 1=B2"), board) is not none)
    == (turn == :unturned)
}

test "a board is refused unless a row's parts are a pitch apart, at one turn and span" {
  (second, is_obeyed) = each(
    (Pose { origin: at(4, 2), span: 1 }, true),
    (Pose { origin: at(0, 2), span: 1 }, false),
    (Pose { origin: at(4, 3), span: 1 }, false),
    (Pose { origin: at(4, 2), span: 2 }, false),
    (Pose { origin: at(4, 2), turn: :half, span: 1 }, false),
  )
  pair = parse("part C1 capacitor\npart C2 capacitor\nrow down 2 C1 C2")
  poses: List<Pose> = [Pose { origin: at(2, 2), span: 1 }, second]
  board = Board { rows: 5, columns: 5, poses, jumpers: [], cuts: [] }
  expect (inspect(pair, board) is not none) == is_obeyed
}

test "a board is refused unless a front points out through its edge" {
  // J1 has a quarter turn.
  (side, front) = (each(Side.all), each("left", "right", "top", "bottom"))
  is_obeyed =
    (front, side) is ("left", :top) | ("top", :right) | ("right", :bottom) | ("bottom", :left)
  requested = sample_circuit("edge J1 {side.name} front={front}")
  expect (inspect(requested, sample_board()) is not none) == is_obeyed
}

test "a part is on an edge if it takes up a hole there, and a jumper can keep it off" {
  (part, side) = (each("J1", "R1"), each(Side.all))
  is_reached = side == :top or (part == "J1" and side != :right)
  expect inspect(sample_circuit("edge {part} {side.name}"), sample_board())?.is_complete()
    == is_reached
}
