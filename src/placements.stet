// The lines of a circuit that say where things go, and the check that a board obeys them.
import ./board { Board }
import ./holes { Area }
import ./parts { Footprint }

pub type Placement = | clear(Area)

pub fn clear_areas(placements: [Placement]) -> List<Area> {
  placements.filter_map(placement => if placement is :clear(area) { area } else { none })
}

pub fn Placement.is_obeyed(self, board: Board, footprints: [Footprint]) -> Bool {
  match self {
    :clear(area) => board.area().contains(area)
      and not footprints.any(footprint => footprint.is_over(area))
      and not board.jumpers.any(jumper => jumper.area().overlaps(area))
  }
}
