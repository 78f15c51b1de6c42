// The inspection of a finished board. Nothing is drawn or reported except from a Layout, and only
// `inspect` makes one, so the search that proposes a board doesn't have to be trusted.
import ./board { Board, are_joined, joining_goes_both_ways, trace_copper }
import ./circuit { Circuit, has_no_lone_pin }
import ./clearance { is_buildable, takes_room }
import ./current { is_path, route }
import ./enclosure { reason_shut_in }
import ./fitting { follows_pose, goes_in_as_it_is }
import ./holes { Hole }
import ./parts { Footprint, Part, Pin }
import ./placements { Edge }
import ./rules { can_be_built, is_in }
import ./shut_in { ShutIn, find_shut_in }
import ./siting { has_every_edge, obeys }

// A pin, and the hole that it's in.
pub data Terminal { part: Text, pin: Pin, hole: Hole }

// A way in which a board that can be built isn't the one that was asked for.
pub type Fault = split(net: Text) | shorted(Terminal, Terminal) | off_edge(Edge) | too_large

pub type Layout {
  pub readonly circuit: Circuit,
  pub readonly board: Board,
  pub readonly footprints: List<Footprint>,
  pub readonly terminals: List<Terminal>,
  pub readonly faults: List<Fault>,
  // For each part, how it has a pin shut in, or none if it doesn't.
  pub readonly how_shut_in: List<ShutIn?>,
}
  // The footprints are those of the circuit's own parts, at spans that those parts allow.
  claim @footprints.size == @circuit.parts.size == @board.poses.size
  claim every i, part in @circuit.parts {
    part.can_take(@board.poses[i]) and @footprints[i] == part.footprint(@board.poses[i])
  }
  // Turning them didn't overflow, which lets enclosure.stet turn their pins too.
  claim every i, part in @circuit.parts { part.footprint(@board.poses[i]) returns _ }
  claim every i, part in @circuit.parts { goes_in_as_it_is(part, @footprints[i]) }
  claim every i, part in @circuit.parts {
    follows_pose(part, @board.poses[i], @footprints[i].leads)
  }
  // Every pin is a terminal, in the hole that its footprint gives it.
  claim every i, part in @circuit.parts { part.pins.size == @footprints[i].leads.size }
  claim @terminals.map(terminal => terminal.pin) == @circuit.parts.flat_map(part => part.pins)
  claim @terminals.map(terminal => terminal.hole)
    == @footprints.flat_map(footprint => footprint.leads)
  claim can_be_built(@board, @footprints)
  claim every placement in @circuit.placements { obeys(@board, @footprints, placement) }
  claim @faults.is_empty()
    == (joins_as_requested(@board, @terminals)
      and is_within_limit(@circuit, @board)
      and has_every_edge(@board, @footprints, @circuit.placements))
  claim @how_shut_in.size == @circuit.parts.size
  claim every i, how in @how_shut_in {
    how == reason_shut_in(@circuit.parts, @circuit.placements, i, @board.poses[i].turn)
  }

pub fn Layout.is_complete(self) -> Bool { @faults.is_empty() }

pub spec fn joins_as_requested(board: Board, terminals: [Terminal]) -> Bool {
  every i in 0..terminals.size {
    every j in 0..i { is_right(board, terminals[j], terminals[i]) }
  }
}

// Two pins are joined if they name the same net, and not otherwise.
spec fn is_right(board: Board, a: Terminal, b: Terminal) -> Bool {
  are_joined(board.cuts, board.jumpers, a.hole, b.hole)
    == (a.pin.net is not none and a.pin.net == b.pin.net)
}

// The board has no more strips than were allowed, and none longer.
pub spec fn is_within_limit(circuit: Circuit, board: Board) -> Bool {
  match circuit.largest_board {
    none => true
    some(limit) => not (board.rows > limit.rows or board.columns > limit.columns)
  }
}

fn fits(circuit: Circuit, board: Board) -> Bool {
  claim result == is_within_limit(circuit, board)

  largest = circuit.largest_board else return true
  board.rows <= largest.rows and board.columns <= largest.columns
}

// Returns none for a board that nobody could build, or that disobeys a line that has to be obeyed.
pub fn inspect(take circuit: Circuit, take board: Board) -> Layout? {
  claim if result is some(layout) { layout.circuit == old circuit and layout.board == old board }

  if board.poses.size != circuit.parts.size { return none }
  if any i, part in circuit.parts { not part.can_take(board.poses[i]) } { return none }
  footprints = List.filled_by(circuit.parts.size, i => circuit.parts[i].footprint(board.poses[i]))
  if any i, part in circuit.parts { part.pins.size != footprints[i].leads.size } { return none }
  terminals = terminals_of(circuit.parts, footprints)
  if not is_buildable(board, footprints) { return none }
  if not circuit.placements.all(placement => placement.is_obeyed(board, footprints)) { return none }
  var faults = wiring_faults(board, terminals)
  faults.append(missed_edges(circuit, board, footprints).map(edge => Fault.off_edge(edge)))
  if not fits(circuit, board) { faults.push(:too_large) }
  how_shut_in = List.filled_by(
    circuit.parts.size,
    i => find_shut_in(circuit.parts, circuit.placements, i, board.poses[i].turn),
  )
  Layout { circuit, board, footprints, terminals, faults, how_shut_in }
}

// In the order of the parts.
fn missed_edges(circuit: Circuit, board: Board, footprints: [Footprint]) -> List<Edge> {
  proved require can_be_built(board, footprints),
    every footprint in footprints { takes_room(footprint) }
  claim result.is_empty() == has_every_edge(board, footprints, circuit.placements)

  var missed = List<Edge>()
  for placement in circuit.placements {
    if placement is :edge(edge) and not edge.is_reached(board, footprints) { missed.push(edge) }
  }

  missed.sorted_by(edge => edge.part)
}

fn terminals_of(parts: [Part], footprints: [Footprint]) -> List<Terminal> {
  claim result.map(terminal => terminal.pin) == parts.flat_map(part => part.pins)
  claim result.map(terminal => terminal.hole) == footprints.flat_map(footprint => footprint.leads)

  owners: List<Text> = parts.flat_map(part => part.pins.map(_ => part.name))
  pins = parts.flat_map(part => part.pins)
  leads = footprints.flat_map(footprint => footprint.leads)
  if pins.size != leads.size { panic("each part has as many leads as pins") }
  List.filled_by(pins.size, i => Terminal { part: owners[i], pin: pins[i], hole: leads[i] })
}

fn wiring_faults(board: Board, terminals: [Terminal]) -> List<Fault> {
  claim result.is_empty() == joins_as_requested(board, terminals)

  pieces = trace_copper(board.cuts, board.jumpers, terminals.map(terminal => terminal.hole))
  var faults = List<Fault>()
  for i, later in terminals {
    for j, earlier in terminals[..i] {
      invariant faults.is_empty()
        == (joins_as_requested(board, terminals[..i])
          and every k in 0..j { is_right(board, terminals[k], later) })

      is_joined = pieces[j] == pieces[i]
      if earlier.pin.net is some(net) and later.pin.net == net {
        if not is_joined { faults.push_unique(:split(net)) }
      } else if is_joined {
        faults.push(:shorted(earlier, later))
      }
    }
  }

  faults
}

pub proof fn leads_are_under_their_part(layout: Layout, index: Size) {
  require index < layout.footprints.size
  claim every lead in layout.footprints[index].leads { is_in(layout.footprints[index].reach, lead) }
}

// The harms that `can_be_built` is there to prevent, said of two things at a time.
pub proof fn nothing_collides(layout: Layout, first: Size, second: Size, hole: Hole) {
  require first < second < layout.footprints.size

  spec (a, b) = (layout.footprints[first], layout.footprints[second])
  claim not (a.body.has(hole) and b.body.has(hole))
  claim not (a.reach.has(hole) and (b.reach.has(hole) or b.body.has(hole)))
  claim not (a.body.has(hole) and b.reach.has(hole))
  prove rules.things_over(hole, layout.footprints, layout.board.jumpers) <= 1
}

pub proof fn every_pin_has_its_own_hole(layout: Layout, index: Size) {
  require index < layout.terminals.size

  spec hole = layout.terminals[index].hole
  claim every other, terminal in layout.terminals { other == index or terminal.hole != hole }
  claim every jumper in layout.board.jumpers {
    jumper.upper_end() != hole and jumper.lower_end() != hole
  }

  claim rules.is_on(layout.board, hole) and not rules.is_drilled(layout.board.cuts, hole)

  clearance.leads_add_up(layout.footprints)
  prove rules.leads_in(hole, layout.footprints, layout.board.jumpers)
    <= rules.room_in(hole, layout.board)
  prove layout.terminals.map(terminal => terminal.hole).count_of(hole) == 1
}

// Rule 1 of NOTES.md, about real copper and wire. First, no connection is left out.
pub proof fn a_net_has_a_path(layout: Layout, first: Size, second: Size) {
  require layout.is_complete(), first < second < layout.terminals.size

  spec (board, a, b) = (layout.board, layout.terminals[first], layout.terminals[second])
  claim if a.pin.net is some(net) and b.pin.net == net {
    is_path(board, route(board, board.jumpers.size, a.hole, b.hole), a.hole, b.hole)
  }

  every_pin_has_its_own_hole(layout, first)
  every_pin_has_its_own_hole(layout, second)
  every_jumper_is_on_copper(layout)
  if are_joined(board.cuts, board.jumpers, a.hole, b.hole) {
    current.a_join_is_a_path(board, a.hole, b.hole)
  }
}

// Second, nothing is shorted.
pub proof fn a_path_stays_in_its_net(layout: Layout, first: Size, second: Size, path: [Hole]) {
  require layout.is_complete(), first < layout.terminals.size, second < layout.terminals.size

  spec (a, b) = (layout.terminals[first], layout.terminals[second])
  claim if first != second and is_path(layout.board, path, a.hole, b.hole) {
    a.pin.net is some(net) and b.pin.net == net
  }

  if is_path(layout.board, path, a.hole, b.hole) {
    current.a_path_is_a_join(layout.board, path, a.hole, b.hole)
    joining_goes_both_ways(layout.board.cuts, layout.board.jumpers)
  }
}

// Third, no pin of a net is left alone, in any circuit that was read from a file.
pub proof fn no_pin_goes_nowhere(layout: Layout, index: Size) {
  require layout.is_complete(), has_no_lone_pin(layout.circuit), index < layout.terminals.size

  spec (board, terminal) = (layout.board, layout.terminals[index])
  claim terminal.pin.net is none or any at, other in layout.terminals {
    at != index and are_joined(board.cuts, board.jumpers, terminal.hole, other.hole)
  }

  // Its net has two pins or more, so another terminal is in it.
  spec pins = layout.terminals.map(each => each.pin)
  prove terminal.pin.net is none or pins.count(other => other.net == terminal.pin.net) >= 2
  prove terminal.pin.net is none
    or any at, other in layout.terminals { at != index and other.pin.net == terminal.pin.net }

  joining_goes_both_ways(board.cuts, board.jumpers)
}

proof fn every_jumper_is_on_copper(layout: Layout) {
  claim current.jumpers_are_on_copper(layout.board)

  prove every jumper in layout.board.jumpers {
    rules.leads_in(jumper.upper_end(), layout.footprints, layout.board.jumpers) >= 1
      and rules.leads_in(jumper.lower_end(), layout.footprints, layout.board.jumpers) >= 1
  }
}
