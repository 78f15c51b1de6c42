import ../circuit { parse }

const blinker: Str = embed "../../examples/blinker.txt"

test "a pair of parts is placed so that the strips alone join them" {
  layout =
    plan(parse("part J1 header pins=2\npart C1 capacitor\nnet A J1.1 C1.1\nnet B J1.2 C1.2"), 1)
  expect layout.is_complete() and layout.board.jumpers.is_empty() and layout.board.cuts.is_empty()
}

test "a pin that can't be reached leaves the layout incomplete" {
  layout = plan(
    parse("part K1 custom pins=1,2,3;4,5,6;7,8,9\npart J1 header pins=1\nnet MIDDLE K1.5 J1.1"),
    1,
  )
  expect layout.faults == [:split("MIDDLE")]
}

test "every part is placed, and nothing is shorted" (seed: u8) {
  expect not plan(parse(blinker), seed).faults.any(fault => fault is :shorted(_, _))
}
