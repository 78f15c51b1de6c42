// Where current can really flow, a hole at a time, and the proof that `are_joined` says just that:
// it sees every path, and whatever it calls joined has one. Nothing here is built.
import ./board { Board, Cut, Jumper, are_joined, every_path_is_seen, on_one_piece }
import ./holes { Hole }
import ./rules { is_drilled, is_on }

pub spec fn has_copper(board: Board, hole: Hole) -> Bool {
  is_on(board, hole) and not is_drilled(board.cuts, hole)
}

// Whether `right` is the next hole along from `left`, and no knife has come between them.
spec fn is_next_along(cuts: [Cut], left: Hole, right: Hole) -> Bool {
  right.row == left.row
    and right.column == left.column + 1
    and not any cut in cuts { cut.tool == :knife and cut.hole == left }
}

spec fn is_wired(jumpers: [Jumper], a: Hole, b: Hole) -> Bool {
  any jumper in jumpers {
    a.column == jumper.column
      and b.column == jumper.column
      and ((a.row == jumper.top and b.row == jumper.bottom)
        or (a.row == jumper.bottom and b.row == jumper.top))
  }
}

spec fn is_hop(board: Board, a: Hole, b: Hole) -> Bool {
  is_next_along(board.cuts, a, b)
    or is_next_along(board.cuts, b, a)
    or is_wired(board.jumpers, a, b)
}

// Each hole of a path has its copper, and is next to the one before or at the far end of a jumper.
pub spec fn is_path(board: Board, path: [Hole], from: Hole, to: Hole) -> Bool {
  path.size >= 1
    and path[0] == from
    and path[path.size - 1] == to
    and (every hole in path { has_copper(board, hole) })
    and every i in 1..path.size { is_hop(board, path[i - 1], path[i]) }
}

// No short hides from `are_joined`.
pub proof fn a_path_is_a_join(board: Board, path: [Hole], from: Hole, to: Hole) {
  require is_path(board, path, from, to)
  claim are_joined(board.cuts, board.jumpers, from, to)

  every_path_is_seen(board.cuts, board.jumpers, path)
}

pub spec fn jumpers_are_on_copper(board: Board) -> Bool {
  every jumper in board.jumpers {
    has_copper(board, jumper.upper_end()) and has_copper(board, jumper.lower_end())
  }
}

// Nor does it make up a connection: `route` finds a path for each that it reports.
pub proof fn a_join_is_a_path(board: Board, from: Hole, to: Hole) {
  require jumpers_are_on_copper(board), has_copper(board, from), has_copper(board, to)
  require are_joined(board.cuts, board.jumpers, from, to)
  claim is_path(board, route(board, board.jumpers.size, from, to), from, to)

  route_is_a_path(board, board.jumpers.size, from, to)
}

// A way between two holes that the first `count` jumpers are enough to join.
pub spec fn route(board: Board, count: Int, from: Hole, to: Hole) -> [Hole] {
  decreases count

  if not 1 <= count <= board.jumpers.size { return along_strip(from, to) }
  rest = board.jumpers[..count - 1]
  (upper, lower) = (board.jumpers[count - 1].upper_end(), board.jumpers[count - 1].lower_end())
  if are_joined(board.cuts, rest, from, to) {
    route(board, count - 1, from, to)
  } else if are_joined(board.cuts, rest, from, upper) and are_joined(board.cuts, rest, lower, to) {
    route(board, count - 1, from, upper) + route(board, count - 1, lower, to)
  } else {
    route(board, count - 1, from, lower) + route(board, count - 1, upper, to)
  }
}

spec fn along_strip(from: Hole, to: Hole) -> [Hole] {
  decreases (to.column - from.column).abs()

  if from.column == to.column { [from] } else { [from] + along_strip(toward(from, to), to) }
}

spec fn toward(from: Hole, to: Hole) -> Hole {
  if from.column < to.column {
    Hole { ..from, column: from.column + 1 }
  } else if from.column > to.column {
    Hole { ..from, column: from.column - 1 }
  } else {
    from
  }
}

proof fn route_is_a_path(board: Board, count: Int, from: Hole, to: Hole) {
  require 0 <= count <= board.jumpers.size
  require jumpers_are_on_copper(board), has_copper(board, from), has_copper(board, to)
  claim if are_joined(board.cuts, board.jumpers[..count], from, to) {
    is_path(board, route(board, count, from, to), from, to)
  }

  decreases count

  if count == 0 {
    if on_one_piece(board.cuts, from, to) { one_piece_is_a_path(board, from, to) }
  } else {
    spec (upper, lower) =
      (board.jumpers[count - 1].upper_end(), board.jumpers[count - 1].lower_end())
    route_is_a_path(board, count - 1, from, to)
    route_is_a_path(board, count - 1, from, upper)
    route_is_a_path(board, count - 1, lower, to)
    route_is_a_path(board, count - 1, from, lower)
    route_is_a_path(board, count - 1, upper, to)
  }
}

proof fn one_piece_is_a_path(board: Board, from: Hole, to: Hole) {
  require has_copper(board, from), has_copper(board, to), on_one_piece(board.cuts, from, to)
  claim is_path(board, along_strip(from, to), from, to)
  decreases (to.column - from.column).abs()

  if from.column != to.column {
    spec next = toward(from, to)
    one_piece_is_a_path(board, next, to)
  }
}
