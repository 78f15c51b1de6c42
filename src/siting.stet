// What it means for a board to obey the lines that say where things go (rules 9 to 11 of NOTES.md),
// which leads a screw is checked against (rule 12), and the harms that obeying is proved to
// prevent. placements.stet and checklist.stet are proved against these, so they share no helpers
// with them. Nothing here is built.
import ./board { Board, Cut, Jumper, are_joined, on_one_piece }
import ./current { is_path }
import ./fitting { is_moved, unturned_pin }
import ./holes { Area, Hole, Side, Turn }
import ./layout { Layout, leads_are_under_their_part }
import ./parts { Footprint, Pose }
import ./placements { Edge, Fix, Placement, Row }
import ./rules { is_drilled, is_in, is_on, jumper_is_over, part_is_over }

// All that a line asks for, except that a part is on its edge.
pub spec fn obeys(board: Board, footprints: [Footprint], placement: Placement) -> Bool {
  match placement {
    :fix(fix) => has_pins_in_their_holes(board, footprints, fix)
    :edge(edge) => edge.part < board.poses.size and faces_out(edge, board.poses[edge.part].turn)
    :row(row) => is_lined_up(board.poses, row)
    :clear(area) => every hole: Hole {
      if is_in(area, hole) { is_on(board, hole) and is_bare(hole, board, footprints) }
    }
    :screw(screw) => every hole: Hole {
      if is_under_washer(screw, hole) {
        is_on(board, hole) and is_bare(hole, board, footprints) and is_dead(hole, board, footprints)
      }
    }
  }
}

pub spec fn is_under_washer(screw: Hole, hole: Hole) -> Bool {
  -1 <= hole.row - screw.row <= 1 and -1 <= hole.column - screw.column <= 1
}

pub spec fn has_pins_in_their_holes(board: Board, footprints: [Footprint], fix: Fix) -> Bool {
  fix.part < footprints.size
    and fix.part < board.poses.size
    and (fix.pins.size >= 2 or board.poses[fix.part].turn == :unturned)
    and every fixed in fix.pins { footprints[fix.part].leads.get(fixed.pin) == fixed.hole }
}

pub spec fn faces_out(edge: Edge, turn: Turn) -> Bool {
  front = edge.front else return true
  (bearing(front) + turn.degrees) % 360 == bearing(edge.side)
}

// In degrees, clockwise from the top.
spec fn bearing(side: Side) -> Int {
  match side {
    :top => 0
    :right => 90
    :bottom => 180
    :left => 270
  }
}

pub spec fn is_lined_up(poses: [Pose], row: Row) -> Bool {
  every at in 1..row.parts.size {
    row.parts[at - 1] < poses.size
      and row.parts[at] < poses.size
      and is_one_step_on(poses[row.parts[at - 1]], poses[row.parts[at]], row.step)
  }
}

spec fn is_one_step_on(before: Pose, next: Pose, step: Hole) -> Bool {
  next.turn == before.turn
    and next.span == before.span
    and next.origin.row - before.origin.row == step.row
    and next.origin.column - before.origin.column == step.column
}

spec fn is_bare(hole: Hole, board: Board, footprints: [Footprint]) -> Bool {
  (every footprint in footprints { not part_is_over(hole, footprint) })
    and every jumper in board.jumpers { not jumper_is_over(hole, jumper) }
}

// The hole isn't drilled out as a cut, and its piece of copper has no lead on it.
spec fn is_dead(hole: Hole, board: Board, footprints: [Footprint]) -> Bool {
  not is_drilled(board.cuts, hole)
    and (every footprint in footprints {
      every lead in footprint.leads { not on_one_piece(board.cuts, lead, hole) }
    })
    and every jumper in board.jumpers {
      not on_one_piece(board.cuts, jumper.upper_end(), hole)
        and not on_one_piece(board.cuts, jumper.lower_end(), hole)
    }
}

pub spec fn has_every_edge(board: Board, footprints: [Footprint], placements: [Placement]) -> Bool {
  every placement in placements {
    if placement is :edge(edge) { is_on_its_edge(board, footprints, edge) }
  }
}

// The part takes up a hole in the outermost column or strip.
pub spec fn is_on_its_edge(board: Board, footprints: [Footprint], edge: Edge) -> Bool {
  edge.part < footprints.size and any hole: Hole {
    part_is_over(hole, footprints[edge.part]) and is_outermost(board, hole, edge.side)
  }
}

pub spec fn is_outermost(board: Board, hole: Hole, side: Side) -> Bool {
  match side {
    :left => hole.column == 0
    :right => hole.column == board.columns - 1
    :top => hole.row == 0
    :bottom => hole.row == board.rows - 1
  }
}

// A pin or a jumper's end is in the hole.
pub spec fn has_lead(layout: Layout, hole: Hole) -> Bool {
  (any footprint in layout.footprints { footprint.leads.has(hole) })
    or any jumper in layout.board.jumpers {
      jumper.upper_end() == hole or jumper.lower_end() == hole
    }
}

// Rule 12 of NOTES.md: the hole has the first lead along one of the washer's strips, either way.
pub spec fn is_nearest_lead(layout: Layout, screw: Hole, hole: Hole) -> Bool {
  has_lead(layout, hole)
    and -1 <= hole.row - screw.row <= 1
    and hole.column != screw.column
    and every other: Hole {
      if other.row == hole.row
          and (hole.column < other.column < screw.column
            or screw.column < other.column < hole.column) {
        not has_lead(layout, other)
      }
    }
}

// The harms that `obeys` is there to prevent, said of the holes that leads go in. First, a screw
// through a clear area hits no lead.
pub proof fn no_lead_is_in_a_clear_area(layout: Layout, area: Area, index: Size) {
  require layout.circuit.placements.has(:clear(area)), index < layout.footprints.size

  claim every lead in layout.footprints[index].leads { not is_in(area, lead) }
  claim every jumper in layout.board.jumpers {
    not is_in(area, jumper.upper_end()) and not is_in(area, jumper.lower_end())
  }

  leads_are_under_their_part(layout, index)
}

// Second, a part doesn't face into the board: a pin that's nearer its front is that much nearer the
// edge.
pub proof fn a_front_points_outward(layout: Layout, edge: Edge, front: Side, a: Size, b: Size) {
  require layout.circuit.placements.has(:edge(edge)), edge.front == front
  require edge.part < layout.footprints.size

  spec (part, pose) = (layout.circuit.parts[edge.part], layout.board.poses[edge.part])
  spec leads = layout.footprints[edge.part].leads
  claim if a < leads.size and b < leads.size {
    toward(edge.side, leads[a]) - toward(edge.side, leads[b])
      == toward(front, unturned_pin(part, pose.span, a))
        - toward(front, unturned_pin(part, pose.span, b))
  }
}

spec fn toward(side: Side, hole: Hole) -> Int {
  match side {
    :left => -hole.column
    :right => hole.column
    :top => -hole.row
    :bottom => hole.row
  }
}

// Third, the parts of a row meet their holes in a panel: each lead is a pitch on from its like.
pub proof fn a_row_has_even_leads(layout: Layout, row: Row, at: Size) {
  require layout.circuit.placements.has(:row(row)), 1 <= at < row.parts.size

  spec (before, next) = (row.parts[at - 1], row.parts[at])
  claim before < layout.footprints.size and next < layout.footprints.size
  claim if layout.circuit.parts[before].shape == layout.circuit.parts[next].shape {
    is_moved(layout.footprints[before].leads, layout.footprints[next].leads, row.step)
  }
}

// Fourth, a screw crushes no lead.
pub proof fn no_lead_is_under_a_washer(layout: Layout, screw: Hole, index: Size) {
  require layout.circuit.placements.has(:screw(screw)), index < layout.footprints.size

  claim every lead in layout.footprints[index].leads { not is_under_washer(screw, lead) }
  claim every jumper in layout.board.jumpers {
    not is_under_washer(screw, jumper.upper_end())
      and not is_under_washer(screw, jumper.lower_end())
  }

  leads_are_under_their_part(layout, index)
}

// Fifth, no path from a pin comes under a washer, even on an incomplete board. So the washers and
// the box short nothing, drilling for a screw breaks nothing, and rule 1 holds inside the box too.
pub proof fn no_current_reaches_a_screw(layout: Layout, screw: Hole, index: Size, path: [Hole]) {
  require layout.circuit.placements.has(:screw(screw)), index < layout.terminals.size
  require path.size >= 1
  require is_path(layout.board, path, layout.terminals[index].hole, path[path.size - 1])
  claim every hole in path { not is_under_washer(screw, hole) }

  spec (board, pin) = (layout.board, layout.terminals[index].hole)
  prove layout.terminals.map(terminal => terminal.hole).has(pin)
  prove any footprint in layout.footprints { footprint.leads.has(pin) }
  prove every at in 0..path.size { not is_under_washer(screw, path[at]) } by {
    if is_under_washer(screw, path[at]) {
      prove is_dead(path[at], board, layout.footprints)
      current.a_path_is_a_join(board, path[..at + 1], pin, path[at])
      only_its_own_piece_reaches(board.cuts, board.jumpers, path[at])
    }
  }
}

// If no jumper ends on a hole's piece of copper, nothing beyond that piece is joined to it.
proof fn only_its_own_piece_reaches(cuts: [Cut], jumpers: [Jumper], hole: Hole) {
  require every jumper in jumpers {
    not on_one_piece(cuts, jumper.upper_end(), hole)
      and not on_one_piece(cuts, jumper.lower_end(), hole)
  }

  claim every from: Hole {
    if are_joined(cuts, jumpers, from, hole) { on_one_piece(cuts, from, hole) }
  }

  if jumpers.size > 0 {
    only_its_own_piece_reaches(cuts, jumpers[..jumpers.size - 1], hole)
  }
}
