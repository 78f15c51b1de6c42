// The lines of a circuit that say where things go, and the check that a board obeys them.
import ./board { Board, Cut }
import ./holes { Area, Hole, Side, Turn, outward }
import ./clearance { takes_room }
import ./parts { Footprint }
import ./rules { can_be_built, part_is_over }
import ./siting { faces_out, is_on_its_edge, obeys }

// Parts and pins are given by their indexes.
pub data FixedPin { pin: Size, hole: Hole }

// Two pins settle a part's turn and span. One is only for a part that has no other.
pub data Fix { part: Size, pins: List<FixedPin> }
  where pins.size == 1 or (pins.size >= 2 and pins[0].pin != pins[1].pin)

// `front` is the side of the unturned part that points out through the board's `side`.
pub data Edge { part: Size, side: Side, front: Side? }

// `step` is the way from each part to the next.
pub data Row { parts: List<Size>, step: Hole } where parts.size >= 2

pub type Placement = fix(Fix) | edge(Edge) | row(Row) | clear(Area) | screw(Hole)

pub fn clear_areas(placements: [Placement]) -> List<Area> {
  placements.filter_map(placement => if placement is :clear(area) { area } else { none })
}

pub fn screws(placements: [Placement]) -> List<Hole> {
  placements.filter_map(placement => if placement is :screw(hole) { hole } else { none })
}

// The nine holes that a screw's washers cover, on both faces of the board.
pub fn washer_of(screw: Hole) -> Area { Area.between(screw, screw).grown(1, 1) }

pub fn edges(placements: [Placement]) -> List<Edge> {
  placements.filter_map(placement => if placement is :edge(edge) { edge } else { none })
}

pub fn Edge.allows(self, turn: Turn) -> Bool {
  claim result == faces_out(self, turn)

  front = @front else return true
  outward(front).turned(turn) == outward(@side)
}

pub fn Edge.is_reached(self, board: Board, footprints: [Footprint]) -> Bool {
  proved require can_be_built(board, footprints),
    every footprint in footprints { takes_room(footprint) }
  claim result == is_on_its_edge(board, footprints, self)

  // Nothing hangs over an edge, and whatever reaches one does so at a corner.
  footprint = footprints[@part]
  prove part_is_over(footprint.body.first(), footprint)
    and part_is_over(footprint.body.last(), footprint)
  prove part_is_over(footprint.reach.first(), footprint)
    and part_is_over(footprint.reach.last(), footprint)
  prove every hole: Hole {
    if part_is_over(hole, footprint) { rules.is_on(board, hole) }
  }

  footprint.bounds().gap_to(board.area(), @side) == 0
}

// An edge may be missed, so only its front counts here.
pub fn Placement.is_obeyed(self, board: Board, footprints: [Footprint]) -> Bool {
  require board.poses.size == footprints.size
  claim if result { obeys(board, footprints, self) }

  match self {
    :fix(fix) => fix.pins.all(fixed => footprints[fix.part].leads[fixed.pin] == fixed.hole)
      and (fix.pins.size > 1 or board.poses[fix.part].turn == :unturned)
    :edge(edge) => edge.allows(board.poses[edge.part].turn)
    :row(row) => every at in 1..row.parts.size {
      board.poses[row.parts[at]] == board.poses[row.parts[at - 1]].plus(row.step)
    }
    :clear(area) => is_kept_clear(area, board, footprints)
    :screw(screw) => is_kept_clear(washer_of(screw), board, footprints)
      and is_cut_off(washer_of(screw), board, footprints)
  }
}

fn is_kept_clear(area: Area, board: Board, footprints: [Footprint]) -> Bool {
  board.area().contains(area)
    and not footprints.any(footprint => footprint.is_over(area))
    and not board.jumpers.any(jumper => jumper.area().overlaps(area))
}

// Steel on the copper side would join any leads that reached it, and bridge a cut that was under
// it.
fn is_cut_off(washer: Area, board: Board, footprints: [Footprint]) -> Bool {
  cuts = board.cuts
  not cuts.any(cut => cut.tool == :drill and washer.has(cut.hole))
    and footprints.all(footprint => footprint.leads.all(lead => is_apart(lead, washer, cuts)))
    and board.jumpers.all(
      jumper => is_apart(jumper.upper_end(), washer, cuts)
        and is_apart(jumper.lower_end(), washer, cuts)
    )
}

// Whether the lead is on another strip, or there's a cut between it and the washer.
fn is_apart(lead: Hole, washer: Area, cuts: [Cut]) -> Bool {
  not washer.top <= lead.row <= washer.bottom
    or cuts.any(
      cut => cut.hole.row == lead.row
        and (lead.column <= cut.hole.column < washer.left
          or washer.right <= cut.hole.column < lead.column)
    )
}
