// Finds the parts that no search can connect. Nothing fits under a part's body, so a pin there is
// only reached along its strip, and never past a pin that it mustn't touch.
import ./enclosure {
  has_enclosed_pin, is_enclosed, is_shut_in_at, is_shut_in_at_every_turn, names_turn,
  reason_shut_in, settles_turn,
}
import ./holes { Hole, Turn }
import ./parts { Part, Pin }
import ./placements { Placement }

// A given turn is one that a fix or a front has settled.
pub type ShutIn = at_every_turn | at_given_turn

// Returns none unless the part at `index` has some pin shut in. `turn` is the one it has on the
// board.
pub fn find_shut_in(parts: [Part], placements: [Placement], index: Size, turn: Turn) -> ShutIn? {
  require index < parts.size
  require if parts[index].shape is :rigid(pattern) { pattern.pins.size == parts[index].pins.size }
  claim result == reason_shut_in(parts, placements, index, turn)

  if is_always_shut_in(parts, index) { return :at_every_turn }
  if is_turn_given(placements, index) and is_shut_in_when_turned(parts, index, turn) {
    return :at_given_turn
  }

  none
}

fn is_always_shut_in(parts: [Part], index: Size) -> Bool {
  require index < parts.size
  require if parts[index].shape is :rigid(pattern) { pattern.pins.size == parts[index].pins.size }
  claim result == is_shut_in_at_every_turn(parts, index)

  Turn.all.all(turn => is_shut_in_when_turned(parts, index, turn))
}

fn is_shut_in_when_turned(parts: [Part], index: Size, turn: Turn) -> Bool {
  require index < parts.size
  require if parts[index].shape is :rigid(pattern) { pattern.pins.size == parts[index].pins.size }
  claim result == is_shut_in_at(parts, index, turn)

  :rigid(rigid) = parts[index].shape else return false
  has_pin_shut_in(parts, index, rigid.pins.map(hole => hole.turned(turn)))
}

// `leads` has the hole of each of the part's pins.
fn has_pin_shut_in(parts: [Part], index: Size, leads: [Hole]) -> Bool {
  require index < parts.size, parts[index].pins.size == leads.size
  claim result == has_enclosed_pin(parts, index, leads)

  any pin in 0..leads.size { is_shut_in(parts, index, leads, pin) }
}

fn is_shut_in(parts: [Part], index: Size, leads: [Hole], pin: Size) -> Bool {
  require index < parts.size, pin < leads.size == parts[index].pins.size
  claim result == is_enclosed(parts, index, leads, pin)

  (pins, hole) = (parts[index].pins, leads[pin])
  net = pins[pin].net else return false
  (some(left), some(right)) = nearest_strangers(pins, leads, net, hole) else return false
  (any at, lead in leads {
    pins[at].net == net and not (lead.row == hole.row and left < lead.column < right)
  }) or any at, part in parts { at != index and part.pins.any(other => other.net == net) }
}

// The columns of the nearest pins that aren't in the net, to the left and the right of the hole.
fn nearest_strangers(pins: [Pin], leads: [Hole], net: Str, hole: Hole) -> (Int?, Int?) {
  require pins.size == leads.size
  claim every at, lead in leads {
    if lead.row == hole.row and pins[at].net != net {
      (lead.column >= hole.column or (result.0 is some(a) and lead.column <= a))
        and (lead.column <= hole.column or (result.1 is some(b) and lead.column >= b))
    }
  }

  claim if result.0 is some(a) {
    a < hole.column and any at, lead in leads {
      lead.row == hole.row and lead.column == a and pins[at].net != net
    }
  }

  claim if result.1 is some(b) {
    b > hole.column and any at, lead in leads {
      lead.row == hole.row and lead.column == b and pins[at].net != net
    }
  }

  var left: Int? = none, right: Int? = none
  for at, lead in leads {
    if lead.row != hole.row or pins[at].net == net { continue }
    if lead.column < hole.column { left = max(left else lead.column, lead.column) }
    if lead.column > hole.column { right = min(right else lead.column, lead.column) }
  }

  (left, right)
}

// Whether a fix or a front settles the part's turn, which may be on another part of its row.
fn is_turn_given(placements: [Placement], part: Size) -> Bool {
  claim result == settles_turn(placements, part)

  is_turned_directly(placements, part)
    or placements.any(
      placement => placement is :row(row)
        and row.parts.has(part)
        and row.parts.any(other => is_turned_directly(placements, other))
    )
}

fn is_turned_directly(placements: [Placement], part: Size) -> Bool {
  claim result == names_turn(placements, part)

  placements.any(placement => match placement {
    :fix(fix) => fix.part == part
    :edge(edge) => edge.part == part and edge.front is not none
    :row(_) | :clear(_) | :screw(_) => false
  })
}
