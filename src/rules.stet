// What it takes for a board to be built: rules 2 and 3 of NOTES.md, said a hole at a time. The
// inspection is proved against these, so they call none of its helpers. If they did, one slip would
// weaken both the check and the claim about it.
import ./board { Board, Cut, Jumper }
import ./holes { Area, Hole }
import ./parts { Footprint }

pub spec fn can_be_built(board: Board, footprints: [Footprint]) -> Bool {
  (every hole: Hole {
    leads_in(hole, footprints, board.jumpers) <= room_in(hole, board)
  })
    and (every hole: Hole {
      things_over(hole, footprints, board.jumpers) <= room_over(hole, board)
    })
    and every cut in board.cuts { can_be_cut(board, cut) }
}

pub spec fn is_on(board: Board, hole: Hole) -> Bool {
  0 <= hole.row < board.rows and 0 <= hole.column < board.columns
}

pub spec fn is_drilled(cuts: [Cut], hole: Hole) -> Bool {
  any cut in cuts { cut.tool == :drill and cut.hole == hole }
}

// A knife goes between two holes, so both have to be there.
pub spec fn can_be_cut(board: Board, cut: Cut) -> Bool {
  is_on(board, cut.hole) and (cut.tool == :drill or cut.hole.column + 1 < board.columns)
}

// How many leads a hole can take.
pub spec fn room_in(hole: Hole, board: Board) -> Int {
  if is_on(board, hole) and not is_drilled(board.cuts, hole) { 1 } else { 0 }
}

pub spec fn leads_in(hole: Hole, footprints: [Footprint], jumpers: [Jumper]) -> Int {
  footprints.sum(footprint => footprint.leads.count_of(hole))
    + jumpers.count(jumper => jumper.column == hole.column and jumper.top == hole.row)
    + jumpers.count(jumper => jumper.column == hole.column and jumper.bottom == hole.row)
}

// How many parts or jumpers can lie over a hole.
pub spec fn room_over(hole: Hole, board: Board) -> Int {
  if is_on(board, hole) { 1 } else { 0 }
}

pub spec fn things_over(hole: Hole, footprints: [Footprint], jumpers: [Jumper]) -> Int {
  footprints.count(footprint => part_is_over(hole, footprint))
    + jumpers.count(jumper => jumper_is_over(hole, jumper))
}

// By its body or by its bare leads.
pub spec fn part_is_over(hole: Hole, footprint: Footprint) -> Bool {
  is_in(footprint.body, hole) or is_in(footprint.reach, hole)
}

pub spec fn jumper_is_over(hole: Hole, jumper: Jumper) -> Bool {
  hole.column == jumper.column
    and (jumper.top <= hole.row <= jumper.bottom or jumper.bottom <= hole.row <= jumper.top)
}

pub spec fn is_in(area: Area, hole: Hole) -> Bool {
  area.top <= hole.row <= area.bottom and area.left <= hole.column <= area.right
}
