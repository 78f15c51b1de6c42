// What it means for a pin to be shut in and for a part's turn to be settled, and the proof that no
// board connects a part that's reported as shut in: rule 8 of NOTES.md. shut_in.stet finds those
// parts. Nothing here is built.
import ./board { Cut, Jumper, are_joined, joining_goes_both_ways, on_one_piece }
import ./fitting { is_moved, is_taken_to, unturned_pin }
import ./holes { Hole, Turn }
import ./layout { Layout, leads_are_under_their_part }
import ./parts { Footprint, Part, Pose }
import ./placements { Fix, Placement, Row }
import ./rules { jumper_is_over, part_is_over, things_over }
import ./shut_in { ShutIn }
import ./siting { has_pins_in_their_holes, is_lined_up }

// What's to be reported of a part that has this turn on the board.
pub spec fn reason_shut_in(
  parts: [Part],
  placements: [Placement],
  index: Int,
  turn: Turn,
) -> ShutIn? {
  if is_shut_in_at_every_turn(parts, index) {
    :at_every_turn
  } else if settles_turn(placements, index) and is_shut_in_at(parts, index, turn) {
    :at_given_turn
  } else {
    none
  }
}

pub spec fn is_shut_in_at_every_turn(parts: [Part], index: Int) -> Bool {
  every turn: Turn { is_shut_in_at(parts, index, turn) }
}

// A part with two bendable leads has no pin between two others.
pub spec fn is_shut_in_at(parts: [Part], index: Int, turn: Turn) -> Bool {
  0 <= index < parts.size
    and parts[index].shape is :rigid(rigid)
    and has_enclosed_pin(parts, index, rigid.pins.map(hole => turned(hole, turn)))
}

spec fn turned(hole: Hole, turn: Turn) -> Hole { hole.turned(turn) }

// `leads` has the hole of each of the part's pins.
pub spec fn has_enclosed_pin(parts: [Part], index: Int, leads: [Hole]) -> Bool {
  any pin in 0..leads.size { is_enclosed(parts, index, leads, pin) }
}

// NOTES.md says the nearest two. That's the same, as what's outside any two is outside the nearest.
pub spec fn is_enclosed(parts: [Part], index: Int, leads: [Hole], pin: Int) -> Bool {
  any left in 0..leads.size {
    any right in 0..leads.size { is_enclosed_by(parts, index, leads, pin, left, right) }
  }
}

pub spec fn is_enclosed_by(
  parts: [Part],
  index: Int,
  leads: [Hole],
  pin: Int,
  left: Int,
  right: Int,
) -> Bool {
  if not (0 <= index < parts.size and parts[index].pins.size == leads.size) { return false }
  if not (0 <= pin < leads.size and 0 <= left < leads.size and 0 <= right < leads.size) {
    return false
  }

  pins = parts[index].pins
  net = pins[pin].net
  net is not none
    and pins[left].net != net
    and pins[right].net != net
    and is_between(leads[pin], leads[left], leads[right])
    and any at, part in parts {
      any other in 0..part.pins.size {
        part.pins[other].net == net
          and not (at == index and is_between(leads[other], leads[left], leads[right]))
      }
    }
}

spec fn is_between(hole: Hole, left: Hole, right: Hole) -> Bool {
  left.row == hole.row == right.row and left.column < hole.column < right.column
}

// Whether a fix or a front names the part, or another part of its row.
pub spec fn settles_turn(placements: [Placement], part: Int) -> Bool {
  names_turn(placements, part) or any placement in placements {
    placement is :row(row)
      and (any member in row.parts { member == part })
      and any other in row.parts { names_turn(placements, other) }
  }
}

pub spec fn names_turn(placements: [Placement], part: Int) -> Bool {
  any placement in placements {
    (placement is :fix(fix) and fix.part == part)
      or (placement is :edge(edge) and edge.part == part and edge.front is not none)
  }
}

// Each pin of the part is joined to the other pins of its net, and to no others.
spec fn is_connected(layout: Layout, index: Int) -> Bool {
  0 <= index < layout.footprints.size and every pin in 0..layout.footprints[index].leads.size {
    every at, footprint in layout.footprints {
      every other in 0..footprint.leads.size {
        (at == index and other == pin) or is_pair_right(layout, index, pin, at, other)
      }
    }
  }
}

spec fn is_pair_right(layout: Layout, index: Int, pin: Int, at: Int, other: Int) -> Bool {
  require 0 <= index < layout.footprints.size, 0 <= pin < layout.footprints[index].leads.size
  require 0 <= at < layout.footprints.size, 0 <= other < layout.footprints[at].leads.size

  (board, net) = (layout.board, layout.circuit.parts[index].pins[pin].net)
  are_joined(
    board.cuts,
    board.jumpers,
    layout.footprints[index].leads[pin],
    layout.footprints[at].leads[other],
  ) == (net is not none and net == layout.circuit.parts[at].pins[other].net)
}

// This is about any board that can be built, and not just those that the search finds.
pub proof fn no_layout_connects_it(layout: Layout, index: Size) {
  require is_shut_in_at_every_turn(layout.circuit.parts, index)
  claim not is_connected(layout, index)

  this_turn_cannot_connect_it(layout, index)
}

// The same goes for any part that's reported as shut in, even if only at the turn it was given.
pub proof fn no_obedient_layout_connects_it(reported: Layout, layout: Layout, index: Size) {
  require layout.circuit == reported.circuit
  require index < reported.how_shut_in.size, reported.how_shut_in[index] is not none
  claim not is_connected(layout, index)

  if reported.how_shut_in[index] == :at_given_turn {
    a_settled_turn_never_differs(reported, layout, index)
  }

  this_turn_cannot_connect_it(layout, index)
}

proof fn this_turn_cannot_connect_it(layout: Layout, index: Size) {
  require index < layout.board.poses.size
  require is_shut_in_at(layout.circuit.parts, index, layout.board.poses[index].turn)
  claim not is_connected(layout, index)

  spec (parts, leads) = (layout.circuit.parts, layout.footprints[index].leads)
  if parts[index].shape is :rigid(rigid) {
    spec pose = layout.board.poses[index]
    moving_keeps_it_enclosed(
      parts,
      index,
      rigid.pins.map(hole => turned(hole, pose.turn)),
      leads,
      pose.origin,
    )
    prove every pin in 0..leads.size {
      every left in 0..leads.size {
        every right in 0..leads.size {
          if is_enclosed_by(parts, index, leads, pin, left, right) {
            not is_connected(layout, index)
          }
        }
      }
    } by {
      an_enclosed_pin_is_wrong(layout, index, pin, left, right)
    }
  }
}

proof fn moving_keeps_it_enclosed(
  parts: [Part],
  index: Int,
  from: [Hole],
  to: [Hole],
  offset: Hole,
) {
  require is_moved(from, to, offset)

  claim if has_enclosed_pin(parts, index, from) { has_enclosed_pin(parts, index, to) }
}

// The part's body is over the holes between the two pins, so no jumper or other part's lead is
// there. The pin is then either shorted to one of the two, or cut off from the rest of its net.
proof fn an_enclosed_pin_is_wrong(layout: Layout, index: Size, pin: Int, left: Int, right: Int) {
  require index < layout.footprints.size, layout.circuit.parts[index].shape is :rigid(_)

  spec (board, leads) = (layout.board, layout.footprints[index].leads)
  claim if is_enclosed_by(layout.circuit.parts, index, leads, pin, left, right) {
    not is_connected(layout, index)
  }

  if is_enclosed_by(layout.circuit.parts, index, leads, pin, left, right)
      and is_connected(layout, index) {
    spec (hole, a, b) = (leads[pin], leads[left], leads[right])
    leads_are_under_their_part(layout, index)
    prove every under: Hole {
      if is_between(under, a, b) { part_is_over(under, layout.footprints[index]) }
    }

    prove every jumper in board.jumpers {
      not is_between(jumper.upper_end(), a, b) and not is_between(jumper.lower_end(), a, b)
    } by {
      prove jumper_is_over(jumper.upper_end(), jumper)
        and jumper_is_over(jumper.lower_end(), jumper)
      prove things_over(jumper.upper_end(), layout.footprints, board.jumpers) <= 1
      prove things_over(jumper.lower_end(), layout.footprints, board.jumpers) <= 1
    }

    current_stays_between(board.cuts, board.jumpers, hole, a, b)
    prove every at, footprint in layout.footprints {
      every lead in footprint.leads { at == index or not is_between(lead, a, b) }
    } by {
      leads_are_under_their_part(layout, at)
      prove things_over(lead, layout.footprints, board.jumpers) <= 1
    }
  }
}

// With no jumper between two holes, current that reaches neither of them stays between them.
proof fn current_stays_between(
  cuts: [Cut],
  jumpers: [Jumper],
  from: Hole,
  left: Hole,
  right: Hole,
) {
  require is_between(from, left, right)
  require not are_joined(cuts, jumpers, from, left), not are_joined(cuts, jumpers, from, right)
  require every jumper in jumpers {
    not is_between(jumper.upper_end(), left, right)
      and not is_between(jumper.lower_end(), left, right)
  }

  claim every to: Hole {
    if are_joined(cuts, jumpers, from, to) { is_between(to, left, right) }
  }

  if jumpers.size > 0 {
    current_stays_between(cuts, jumpers[..jumpers.size - 1], from, left, right)
  }
}

// On a complete board every part is connected.
pub proof fn never_on_a_complete_board(layout: Layout, index: Size) {
  require layout.is_complete()
  claim not is_shut_in_at_every_turn(layout.circuit.parts, index)
  claim if index < layout.how_shut_in.size { layout.how_shut_in[index] is none }

  if layout.board.poses.get(index) is some(pose)
      and is_shut_in_at(layout.circuit.parts, index, pose.turn) {
    this_turn_cannot_connect_it(layout, index)
    prove every pin in 0..layout.footprints[index].leads.size {
      every at, footprint in layout.footprints {
        every other in 0..footprint.leads.size {
          (at == index and other == pin) or is_pair_right(layout, index, pin, at, other)
        }
      }
    } by {
      pair_is_right(layout, index, pin, at, other)
    }
  }
}

proof fn pair_is_right(layout: Layout, index: Int, pin: Int, at: Int, other: Int) {
  require layout.is_complete()
  require 0 <= index < layout.footprints.size, 0 <= pin < layout.footprints[index].leads.size
  require 0 <= at < layout.footprints.size, 0 <= other < layout.footprints[at].leads.size
  claim (at == index and other == pin) or is_pair_right(layout, index, pin, at, other)

  spec (parts, footprints) = (layout.circuit.parts, layout.footprints)
  terminals_are_in_order(parts, footprints)
  spec (a, b) = (pins_before(parts, index) + pin, pins_before(parts, at) + other)
  prove layout.terminals[a].pin == parts[index].pins[pin]
    and layout.terminals[a].hole == footprints[index].leads[pin]
  prove layout.terminals[b].pin == parts[at].pins[other]
    and layout.terminals[b].hole == footprints[at].leads[other]
  joining_goes_both_ways(layout.board.cuts, layout.board.jumpers)
}

spec fn pins_before(parts: [Part], index: Int) -> Int {
  claim result >= 0

  if 0 < index <= parts.size {
    pins_before(parts, index - 1) + parts[index - 1].pins.size
  } else {
    0
  }
}

proof fn terminals_are_in_order(parts: [Part], footprints: [Footprint]) {
  require parts.size == footprints.size
  require every i, part in parts { part.pins.size == footprints[i].leads.size }

  spec (pins, leads) =
    (parts.flat_map(part => part.pins), footprints.flat_map(footprint => footprint.leads))
  claim pins.size == leads.size == pins_before(parts, parts.size)
  claim every i, part in parts {
    every k, pin in part.pins {
      pins_before(parts, i) + k < pins.size
        and pins[pins_before(parts, i) + k] == pin
        and leads[pins_before(parts, i) + k] == footprints[i].leads[k]
    }
  }

  claim every i in 0..parts.size {
    every j in 0..i {
      pins_before(parts, j) + parts[j].pins.size <= pins_before(parts, i)
    }
  }
}

// No seed or effort can turn a part another way once a fix or a front has settled its turn.
pub proof fn a_settled_turn_never_differs(a: Layout, b: Layout, part: Size) {
  require a.circuit == b.circuit,
    part < a.circuit.parts.size,
    settles_turn(a.circuit.placements, part)
  claim a.board.poses[part].turn == b.board.poses[part].turn

  prove every other in 0..a.circuit.parts.size {
    if names_turn(a.circuit.placements, other) {
      a.board.poses[other].turn == b.board.poses[other].turn
    }
  } by {
    a_named_turn_never_differs(a, b, other)
  }

  prove every placement in a.circuit.placements {
    if placement is :row(row) {
      has_one_turn(a.board.poses, row, row.parts.size)
        and has_one_turn(b.board.poses, row, row.parts.size)
    }
  } by {
    // On both boards, the part has the turn of whichever one in its row was named.
    if placement is :row(row) {
      a_row_has_one_turn(a.board.poses, row, row.parts.size)
      a_row_has_one_turn(b.board.poses, row, row.parts.size)
    }
  }
}

spec fn has_one_turn(poses: [Pose], row: Row, count: Int) -> Bool {
  count <= row.parts.size and row.parts[0] < poses.size and every at in 0..count {
    row.parts[at] < poses.size and poses[row.parts[at]].turn == poses[row.parts[0]].turn
  }
}

proof fn a_row_has_one_turn(poses: [Pose], row: Row, count: Int) {
  require is_lined_up(poses, row), 1 <= count <= row.parts.size
  claim has_one_turn(poses, row, count)
  decreases count

  if count > 1 { a_row_has_one_turn(poses, row, count - 1) }
}

proof fn a_named_turn_never_differs(a: Layout, b: Layout, part: Size) {
  require a.circuit == b.circuit, part < a.circuit.parts.size
  claim if names_turn(a.circuit.placements, part) {
    a.board.poses[part].turn == b.board.poses[part].turn
  }

  prove every placement in a.circuit.placements {
    if placement is :fix(fix) and fix.part == part {
      a.board.poses[part].turn == b.board.poses[part].turn
    }
  } by {
    if placement is :fix(fix) and fix.part == part { a_fix_has_one_turn(a, b, fix) }
  }
}

// Two leads are never in one hole, so the way from one to the other gives the turn.
proof fn a_fix_has_one_turn(a: Layout, b: Layout, fix: Fix) {
  require a.circuit == b.circuit
  require has_pins_in_their_holes(a.board, a.footprints, fix),
    has_pins_in_their_holes(b.board, b.footprints, fix)
  claim a.board.poses[fix.part].turn == b.board.poses[fix.part].turn

  if fix.pins.size >= 2 {
    spec (first, second) = (fix.pins[0], fix.pins[1])
    prove rules.leads_in(first.hole, a.footprints, a.board.jumpers)
      <= rules.room_in(first.hole, a.board)
    prove first.hole != second.hole
    spec (part, pose) = (a.circuit.parts[fix.part], a.board.poses[fix.part])
    prove is_taken_to(pose, unturned_pin(part, pose.span, first.pin), first.hole)
    prove is_taken_to(pose, unturned_pin(part, pose.span, second.pin), second.hole)
  }
}
