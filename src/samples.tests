// Helpers for the tests that lay a board out by hand.
import ./board { Board, Cut, Jumper }
import ./circuit { parse }
import ./holes { Hole }
import ./layout { Layout, inspect }
import ./parts { Pose }

pub fn at(row: Int, column: Int) -> Hole { Hole { row, column } }

// A small board, so that tests of the output don't depend on the search.
pub fn sample_layout(has_jumpers: Bool, more_lines: Str = "") -> Layout {
  requested = parse("""
    title Lamp <&> switch
    part J1 header pins=IN,SPARE,OUT
    part R1 resistor value=1k
    part D1 diode span=1 body=2x1
    net IN J1.IN R1.1
    net OUT J1.OUT R1.2 D1.K
    {more_lines}
    """)
  built = Board {
    rows: 4,
    columns: 7,
    poses: [
      Pose { origin: at(0, 0), turn: :quarter },
      Pose { origin: at(0, 1), span: 4 },
      Pose { origin: at(2, 3), turn: :half, span: 1 },
    ],
    jumpers: if has_jumpers {
      [Jumper { column: 6, top: 0, bottom: 3 }, Jumper { column: 1, top: 2, bottom: 3 }]
    } else {
      []
    },
    cuts: [Cut { hole: at(0, 3), tool: :drill }, Cut { hole: at(2, 2), tool: :knife }],
  }

  inspect(requested, built) else panic("the sample can be built")
}
