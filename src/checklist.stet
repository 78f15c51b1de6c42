// A layout in words: whether it's complete, and the steps to build it, by hole labels.
import ./board { Cut, Jumper, Piece, trace_copper }
import ./enclosure
import ./holes { Area, Hole, column_label, row_label }
import ./layout { Fault, Layout, Terminal }
import ./placements { clear_areas, screws, washer_of }
import ./shut_in { ShutIn }
import ./siting { has_lead, is_nearest_lead }

pub data Section { heading: Text, steps: List<Text> }

pub fn title(layout: Layout) -> Text {
  if layout.circuit.title.is_empty() { "Stripboard layout" } else { layout.circuit.title }
}

pub fn verdict(layout: Layout) -> Text {
  if layout.is_complete() {
    "COMPLETE: the traced connections match the requested ones."
  } else {
    "INCOMPLETE: don't build this as it stands."
  }
}

pub fn board_summary(layout: Layout) -> Text {
  board = layout.board
  strips = "{board.rows.with_noun("strip", "strips")} (A to {row_label(board.rows - 1)})"
  length = "{board.columns.with_noun("hole", "holes")} (1 to {column_label(board.columns - 1)})"
  "{strips} of {length}, {board.cuts.size.with_noun("cut", "cuts")}, {board.jumpers.size.with_noun("jumper", "jumpers")}"
}

pub fn problems(layout: Layout) -> List<Text> {
  claim result.is_empty() == layout.is_complete()

  prove every index, how in layout.how_shut_in { how is none or not layout.is_complete() } by {
    if layout.is_complete() { enclosure.never_on_a_complete_board(layout, index) }
  }

  var lines = layout.faults.map(fault => describe(layout, fault))
  for index, part in layout.circuit.parts {
    how = layout.how_shut_in[index] else continue
    lines.push("Part {part.name} has a pin shut in {wording(how)}, so no seed or effort will help.")
  }

  lines
}

table wording(how: ShutIn) -> Str {
  :at_every_turn => "whichever way it's turned"
  :at_given_turn => "at the turn it was given"
}

fn describe(layout: Layout, fault: Fault) -> Text {
  match fault {
    :split(net) => {
      members = layout.terminals.filter(terminal => terminal.pin.net == net)
      pieces =
        trace_copper(layout.board.cuts, layout.board.jumpers, members.map(member => member.hole))
      var groups = Map<Piece, List<Text>>()
      for index, member in members {
        groups.get_or_insert(pieces[index], []).push(pin_at_hole(member))
      }

      "Net {net} is in {groups.size} pieces: {groups.values().map(group => group.join(", ")).join(" | ")}"
    }
    :shorted(a, b) => "{pin_at_hole(a)} is shorted to {pin_at_hole(b)}"
    :off_edge(edge) =>
      "Part {layout.circuit.parts[edge.part].name} isn't on the {edge.side.name} edge."
    :too_large => "No layout was found that fits the board size given. This one is larger."
  }
}

fn pin_at_hole(terminal: Terminal) -> Text {
  "{terminal.part}.{terminal.pin.name} at {terminal.hole.label()}"
}

// In the order of the work.
pub fn sections(layout: Layout) -> List<Section> {
  section("Check that these pins are meant to be spare", spare_steps(layout))
    + section("Keep clear", clear_areas(layout.circuit.placements).map(clear_step))
    + section("Drill for the screws", screws(layout.circuit.placements).map(screw_step))
    + section("Cut the strips", layout.board.cuts.map(cut_step))
    + soldering_sections(layout)
    + section("Check that each net's holes are joined", net_steps(layout))
    + section("Fit the screws, and check that none is joined to these holes", washer_steps(layout))
}

pub fn soldering_sections(layout: Layout) -> List<Section> {
  section("Solder the jumpers", layout.board.jumpers.map(jumper_step)) + section(
    "Solder the parts",
    List.filled_by(layout.footprints.size, index => part_step(layout, index)),
  )
}

// A section with no steps is left out.
fn section(heading: Str, take steps: List<Text>) -> List<Section> {
  if steps.is_empty() { [] } else { [Section { heading, steps }] }
}

fn spare_steps(layout: Layout) -> List<Text> {
  layout.circuit.parts.map(part => part.spare_pins().join(" ")).filter(step => not step.is_empty())
}

fn clear_step(area: Area) -> Text {
  (first, last) = (area.first().label(), area.last().label())
  if first == last { first } else { "{first} to {last}" }
}

fn screw_step(screw: Hole) -> Text { "{screw.label()}, 3.2 mm" }

fn jumper_step(jumper: Jumper) -> Text {
  "{jumper.upper_end().label()} to {jumper.lower_end().label()}"
}

fn cut_step(cut: Cut) -> Text {
  next = Hole { ..cut.hole, column: cut.hole.column + 1 }
  match cut.tool {
    :drill => "Drill out {cut.hole.label()}"
    :knife => "Knife between {cut.hole.label()} and {next.label()}"
  }
}

fn part_step(layout: Layout, index: Int) -> Text {
  part = layout.circuit.parts[index]
  leads = layout.footprints[index].leads
  var notes = [part.value, "{part.kind.name}"].filter(note => not note.is_empty())
  if part.shape is :flexible(flexible) and flexible.stands_at(layout.board.poses[index].span) {
    notes.push("standing on {leads[0].label()}")
  }

  pins: List<Text> = List.filled_by(leads.size, pin => "{part.pins[pin].name}={leads[pin].label()}")
  "{part.name} ({notes.join(", ")}): {pins.join(" ")}"
}

fn net_steps(layout: Layout) -> List<Text> {
  var labels = Map<Text, List<Text>>()
  for terminal in layout.terminals {
    if terminal.pin.net is some(net) { labels.get_or_insert(net, []).push(terminal.hole.label()) }
  }

  labels.map((net, holes_of_net) => "{net}: {holes_of_net.join(" ")}")
}

fn washer_steps(layout: Layout) -> List<Text> {
  screws(layout.circuit.placements).filter_map(screw => {
    labels = leads_beside(layout, screw).map(lead => lead.label())
    if labels.is_empty() { none } else { "{screw.label()}: {labels.join(" ")}" }
  })
}

// The nearest lead to the left and then to the right, on each of the washer's strips from the top.
fn leads_beside(layout: Layout, screw: Hole) -> List<Hole> {
  claim every hole: Hole { result.has(hole) == is_nearest_lead(layout, screw, hole) }

  leads = layout.footprints.flat_map(footprint => footprint.leads)
    + layout.board.jumpers.map(jumper => jumper.upper_end())
    + layout.board.jumpers.map(jumper => jumper.lower_end())
  prove every hole: Hole { leads.has(hole) == has_lead(layout, hole) }
  washer = washer_of(screw)
  var nearest = List<Hole>()
  for row in washer.top..washer.bottom + 1 {
    invariant every hole: Hole {
      nearest.has(hole) == (hole.row < row and is_nearest_lead(layout, screw, hole))
    }

    on_strip = leads.filter(lead => lead.row == row)
    left = on_strip.filter(lead => lead.column < screw.column)
    right = on_strip.filter(lead => lead.column > screw.column)
    if left.max_by(lead => lead.column) is some(lead) { nearest.push(lead) }
    if right.min_by(lead => lead.column) is some(lead) { nearest.push(lead) }
  }

  nearest
}

// What the command prints, and the top of the checklist.
pub fn summary(layout: Layout) -> Text {
  var text = "{title(layout)}\n{board_summary(layout)}\n{verdict(layout)}\n"
  for problem in problems(layout) { text.add("- {problem}\n") }
  text
}

pub fn text(layout: Layout) -> Text {
  var text = summary(layout)
  for stage in sections(layout) {
    text.add("\n{stage.heading}\n")
    for step in stage.steps { text.add("[ ] {step}\n") }
  }

  text
}
