// A finished board, and the tracing of what its copper and jumpers join.
import ./holes { Area, Hole }
import ./parts { Footprint, Pose }

// A wire on the component side, which runs straight across the strips.
pub data Jumper { column: Int, top: Int, bottom: Int }

pub fn Jumper.upper_end(self) -> Hole { Hole { row: @top, column: @column } }
pub fn Jumper.lower_end(self) -> Hole { Hole { row: @bottom, column: @column } }
pub fn Jumper.area(self) -> Area { Area.between(@upper_end(), @lower_end()) }

pub fn Jumper.plus(self, offset: Hole) -> Jumper {
  Jumper { column: @column + offset.column, top: @top + offset.row, bottom: @bottom + offset.row }
}

pub fn Jumper.footprint(self) -> Footprint {
  Footprint { leads: [@upper_end(), @lower_end()], body: @area(), reach: @area() }
}

// A drill removes the copper around the hole. A knife cuts between it and the next hole along.
pub type Tool = drill | knife
pub data Cut { hole: Hole, tool: Tool }

// `poses` has one for each of the circuit's parts, in order.
pub data Board {
  rows: Int,
  columns: Int,
  poses: List<Pose>,
  jumpers: List<Jumper>,
  cuts: List<Cut>,
}

pub fn Board.area(self) -> Area {
  Area { top: 0, left: 0, bottom: @rows - 1, right: @columns - 1 }
}

// Whether unbroken copper runs between two holes. This counts a drilled hole as part of the copper
// to its left, which does no harm, because no lead may go there. current.stet proves that.
pub spec fn on_one_piece(cuts: [Cut], a: Hole, b: Hole) -> Bool {
  a.row == b.row and every cut in cuts {
    not (cut.hole.row == a.row
      and min(a.column, b.column) <= cut.hole.column < max(a.column, b.column))
  }
}

// Whether current can flow between two holes: either without the last jumper, or through it in one
// direction or the other.
pub spec fn are_joined(cuts: [Cut], jumpers: [Jumper], a: Hole, b: Hole) -> Bool {
  last = jumpers.last() else return on_one_piece(cuts, a, b)
  rest = jumpers[..jumpers.size - 1]
  are_joined(cuts, rest, a, b)
    or (are_joined(cuts, rest, a, last.upper_end()) and are_joined(cuts, rest, last.lower_end(), b))
    or (are_joined(cuts, rest, a, last.lower_end()) and are_joined(cuts, rest, last.upper_end(), b))
}

// One step that current can take: along a piece of copper, or through a jumper.
pub spec fn is_step(cuts: [Cut], jumpers: [Jumper], a: Hole, b: Hole) -> Bool {
  on_one_piece(cuts, a, b) or any jumper in jumpers {
    (a == jumper.upper_end() and b == jumper.lower_end())
      or (a == jumper.lower_end() and b == jumper.upper_end())
  }
}

// No short hides from `are_joined`, however roundabout its path.
pub proof fn every_path_is_seen(cuts: [Cut], jumpers: [Jumper], path: [Hole]) {
  require path.size >= 1, every i in 1..path.size { is_step(cuts, jumpers, path[i - 1], path[i]) }
  claim are_joined(cuts, jumpers, path[0], path[path.size - 1])

  if path.size == 1 {
    // A hole is joined to itself.
    step_joins(cuts, jumpers, path[0], path[0])
  } else {
    // All but the last step is seen.
    every_path_is_seen(cuts, jumpers, path[..path.size - 1])

    // So is the last, and the two join up.
    step_joins(cuts, jumpers, path[path.size - 2], path[path.size - 1])
    joining_is_transitive(cuts, jumpers)
  }
}

proof fn step_joins(cuts: [Cut], jumpers: [Jumper], a: Hole, b: Hole) {
  claim if is_step(cuts, jumpers, a, b) { are_joined(cuts, jumpers, a, b) }

  if jumpers.size > 0 {
    rest = jumpers[..jumpers.size - 1]
    step_joins(cuts, rest, a, b)
    step_joins(cuts, rest, a, a)
    step_joins(cuts, rest, b, b)
  }
}

proof fn joining_is_transitive(cuts: [Cut], jumpers: [Jumper]) {
  claim every a: Hole {
    every b: Hole {
      every c: Hole {
        if are_joined(cuts, jumpers, a, b) and are_joined(cuts, jumpers, b, c) {
          are_joined(cuts, jumpers, a, c)
        }
      }
    }
  }

  if jumpers.size > 0 { joining_is_transitive(cuts, jumpers[..jumpers.size - 1]) }
}

pub proof fn joining_goes_both_ways(cuts: [Cut], jumpers: [Jumper]) {
  claim every a: Hole {
    every b: Hole {
      are_joined(cuts, jumpers, a, b) == are_joined(cuts, jumpers, b, a)
    }
  }

  if jumpers.size > 0 { joining_goes_both_ways(cuts, jumpers[..jumpers.size - 1]) }
}

// A piece of copper, named by its strip and by the cut at its left end, if there is one.
pub data Piece { row: Int, cut_column: Int? }

fn piece_at(cuts: [Cut], hole: Hole) -> Piece {
  claim is_piece_at(cuts, hole, result)

  var nearest: Int? = none
  for cut in cuts {
    if cut.hole.row != hole.row or cut.hole.column >= hole.column { continue }
    nearest = max(nearest else cut.hole.column, cut.hole.column)
  }

  Piece { row: hole.row, cut_column: nearest }
}

spec fn is_piece_at(cuts: [Cut], hole: Hole, piece: Piece) -> Bool {
  piece.row == hole.row and match piece.cut_column {
    none => every cut in cuts {
      not (cut.hole.row == hole.row and cut.hole.column < hole.column)
    }
    some(column) => column < hole.column
      and (any cut in cuts { cut.hole.row == hole.row and cut.hole.column == column })
      and every cut in cuts {
        not (cut.hole.row == hole.row and column < cut.hole.column < hole.column)
      }
  }
}

// Returns a piece for each probe, which is the same for two probes exactly when they're joined.
pub fn trace_copper(cuts: [Cut], jumpers: [Jumper], probes: [Hole]) -> List<Piece> {
  claim result.size == probes.size
  claim every i in 0..probes.size {
    every j in 0..probes.size {
      (result[i] == result[j]) == are_joined(cuts, jumpers, probes[i], probes[j])
    }
  }

  points =
    probes + jumpers.map(jumper => jumper.upper_end()) + jumpers.map(jumper => jumper.lower_end())
  var pieces = points.map(point => piece_at(cuts, point))
  for done in 0..jumpers.size {
    invariant pieces.size == points.size
    invariant every i in 0..points.size {
      every j in 0..points.size {
        (pieces[i] == pieces[j]) == are_joined(cuts, jumpers[..done], points[i], points[j])
      }
    }

    upper = pieces[probes.size + done]
    lower = pieces[probes.size + jumpers.size + done]
    pieces = pieces.map(piece => if piece == lower { upper } else { piece })
  }

  pieces.truncate(probes.size)
  pieces
}
