import ../circuit { parse }
import ./sketches { link, sketch }

const down = Hole { row: 1, column: 0 }

test "taking out a strip shortens the jumpers that cross it" {
  drawn = sketch(["a", ".", ".", "a"])
  var draft = Draft { ..drawn.draft, links: [link(0, 1, 0, 3), link(0, 2, 1, 2)] }
  stretch(edit draft, drawn.netlist, Hole { row: 2, column: 0 }, down, -1)
  expect draft == Draft { ..sketch(["a", ".", "a"]).draft, links: [link(0, 1, 0, 2)] }
}

test "a part stretches with the board, but no further than its leads allow" {
  netlist = Netlist(parse("part R1 resistor span=3..4"))
  var draft = Draft { spots: [Spot { stance: 1, origin: Hole { row: 0, column: 0 } }] }
  for _ in 0..2 {
    stretch(edit draft, netlist, down, down, 1)
    expect draft.to_board(netlist).poses.map(pose => (pose.turn, pose.span)) == [(:quarter, 4)]
  }
}
