import ../layout { inspect }
import ./sketches { link, sketch }

test "a strip is cut between different nets, and only there" {
  drawn = sketch(["a.a...b.a", "b........"])
  survey = drawn.draft.survey(drawn.netlist)
  expect survey.cuts.map(cut => cut.hole.label()) == ["A5", "A8"]
  expect survey.copper_length == 2
  expect survey.split_nets == [0, 1]
}

test "leads in neighbouring holes need a knife" {
  drawn = sketch(["ab"])
  expect drawn.draft.survey(drawn.netlist).cuts
    == [Cut { hole: Hole { row: 0, column: 0 }, tool: :knife }]
}

test "pruning removes loops and dead ends, and keeps what joins pins" {
  drawn = sketch(["a", ".", "a"])
  needed = [link(0, 1, 0, 1), link(0, 2, 1, 2)]
  var draft = Draft {
    ..drawn.draft,
    links: needed + [link(0, 3, 0, 2), link(0, 4, 2, 4), link(0, 5, 4, 6)],
  }

  expect draft.prune(drawn.netlist).split_nets.is_empty()
  expect draft.links == needed
}

test "a draft becomes a board that starts at A1, and passes inspection" {
  drawn = sketch(["...", "a.b", "a.."])
  board = Draft { ..drawn.draft, links: [link(0, -1, 1, 2)] }.to_board(drawn.netlist)
  expect (board.rows, board.columns) == (2, 4)
  expect board.jumpers == [Jumper { column: 0, top: 0, bottom: 1 }]
  expect inspect(drawn.circuit, board)?.is_complete() == true
}
