// Checks that everything on a board has room, and proves that this is just what rules.stet asks.
import ./board { Board, Cut, Jumper }
import ./holes { Area, Hole }
import ./parts { Footprint }
import ./rules {
  can_be_built, can_be_cut, is_in, leads_in, part_is_over, room_in, room_over, things_over,
}

pub fn is_buildable(board: Board, footprints: [Footprint]) -> Bool {
  proved require every footprint in footprints { takes_room(footprint) }
  claim result == can_be_built(board, footprints)

  items = footprints + board.jumpers.map(jumper => jumper.footprint())
  proof jumpers_count_as_parts(items, footprints, board.jumpers)
  leads = items.flat_map(item => item.leads)
  proof leads_add_up(items)
  has_own_holes(board, leads)
    and lie_apart(board, items)
    and board.cuts.all(cut => is_cut_on(board, cut))
}

pub spec fn takes_room(footprint: Footprint) -> Bool {
  (body, reach) = (footprint.body, footprint.reach)
  body.top <= body.bottom
    and body.left <= body.right
    and reach.top <= reach.bottom
    and reach.left <= reach.right
}

fn is_on_board(board: Board, hole: Hole) -> Bool {
  0 <= hole.row < board.rows and 0 <= hole.column < board.columns
}

fn is_cut_on(board: Board, cut: Cut) -> Bool {
  claim result == can_be_cut(board, cut)

  is_on_board(board, cut.hole) and (cut.tool == :drill or cut.hole.column < board.columns - 1)
}

fn has_own_holes(board: Board, leads: [Hole]) -> Bool {
  claim result == every hole: Hole { leads.count_of(hole) <= room_in(hole, board) }

  is_unshared = every i in 0..leads.size {
    every j in 0..i { leads[i] != leads[j] }
  }

  is_unshared
    and leads.all(lead => is_on_board(board, lead))
    and board.cuts.all(cut => cut.tool != :drill or not leads.has(cut.hole))
}

fn lie_apart(board: Board, items: [Footprint]) -> Bool {
  proved require every item in items { takes_room(item) }
  claim result == every hole: Hole {
    items.count(item => part_is_over(hole, item)) <= room_over(hole, board)
  }

  is_apart = every i in 0..items.size {
    every j in 0..i { not touch(items[i], items[j]) }
  }

  prove every hole: Hole {
    if is_apart { items.count(item => part_is_over(hole, item)) <= 1 }
  }

  is_apart and items.all(item => lies_on(board, item))
}

fn lies_on(board: Board, item: Footprint) -> Bool {
  proved require takes_room(item)
  claim result == every hole: Hole {
    if part_is_over(hole, item) { rules.is_on(board, hole) }
  }

  // Whatever hangs over an edge does so at a corner.
  prove part_is_over(item.body.first(), item) and part_is_over(item.body.last(), item)
  prove part_is_over(item.reach.first(), item) and part_is_over(item.reach.last(), item)
  is_on_board(board, item.bounds().first()) and is_on_board(board, item.bounds().last())
}

pub fn touch(a: Footprint, b: Footprint) -> Bool {
  claim result == any hole: Hole { are_both_over(hole, a, b) }

  // Areas that overlap share the first hole that's below and to the right of both their starts.
  prove if a.body.overlaps(b.body) { are_both_over(later_start(a.body, b.body), a, b) }
  prove if a.body.overlaps(b.reach) { are_both_over(later_start(a.body, b.reach), a, b) }
  prove if a.reach.overlaps(b.body) { are_both_over(later_start(a.reach, b.body), a, b) }
  prove if a.reach.overlaps(b.reach) { are_both_over(later_start(a.reach, b.reach), a, b) }
  a.body.overlaps(b.body)
    or a.body.overlaps(b.reach)
    or a.reach.overlaps(b.body)
    or a.reach.overlaps(b.reach)
}

spec fn are_both_over(hole: Hole, a: Footprint, b: Footprint) -> Bool {
  part_is_over(hole, a) and part_is_over(hole, b)
}

spec fn later_start(a: Area, b: Area) -> Hole {
  Hole { row: max(a.top, b.top), column: max(a.left, b.left) }
}

pub proof fn leads_add_up(items: [Footprint]) {
  claim every hole: Hole {
    items.flat_map(item => item.leads).count_of(hole)
      == items.sum(item => item.leads.count_of(hole))
  }
}

proof fn jumpers_count_as_parts(items: [Footprint], footprints: [Footprint], jumpers: [Jumper]) {
  require items == footprints + jumpers.map(jumper => jumper.footprint())
  claim every hole: Hole {
    items.sum(item => item.leads.count_of(hole)) == leads_in(hole, footprints, jumpers)
  }

  claim every hole: Hole {
    items.count(item => part_is_over(hole, item)) == things_over(hole, footprints, jumpers)
  }
}
