import ./samples { at }

fn beeps(cuts: [Cut], jumpers: [Jumper], a: Hole, b: Hole) -> Bool {
  pieces = trace_copper(cuts, jumpers, [a, b])
  pieces[0] == pieces[1]
}

test "a strip joins its own holes, up to a cut" {
  cuts = [Cut { hole: at(0, 3), tool: :drill }, Cut { hole: at(1, 0), tool: :knife }]
  expect beeps(cuts, [], at(0, 0), at(0, 2)) and beeps(cuts, [], at(0, 9), at(0, 4))
  expect not beeps(cuts, [], at(0, 2), at(0, 4))
  expect not beeps(cuts, [], at(1, 0), at(1, 1)) and beeps(cuts, [], at(1, 1), at(1, 9))
  expect not beeps(cuts, [], at(2, 0), at(3, 0))
}

test "jumpers join the strips at their ends, and not those that they pass over" {
  cuts = [Cut { hole: at(0, 3), tool: :drill }]
  jumpers = [Jumper { column: 1, top: 0, bottom: 2 }, Jumper { column: 5, top: 0, bottom: 2 }]
  expect beeps(cuts, jumpers, at(0, 0), at(0, 9))
  expect not beeps(cuts, jumpers[..1], at(0, 0), at(0, 9))
  expect not beeps(cuts, jumpers, at(0, 0), at(1, 1))
}
