// A circuit as the search sees it: nets are numbers, and each way to fit a part is worked out once.
import ../circuit { BoardSize, Circuit }
import ../groups { Group, groups_of }
import ../holes { Area, Hole, Side }
import ../parts { Footprint, Part, Pose }
import ../placements { Edge, clear_areas, edges, screws, washer_of }
import ./costs

// How far along its strip a pin's copper comes out from under the part. Leftward is negative.
pub type Exit = Int

// One way to fit a component. `pose` is that of its first part, whose origin is at row 0 and column
// 0. `leads` has a hole for each pin, and `exits` a list.
pub data Stance {
  pose: Pose,
  leads: List<Hole>,
  covered: List<Area>,
  bounds: Area,
  exits: List<List<Exit>>,
  cost: Int,
  knife_cost: Int,
}

// A part, or a whole row, which the search moves as if it were one part. `nets` has the net of each
// pin.
pub data Component { group: Group, nets: List<Int>, stances: List<Stance> }

pub fn Component.is_row(self) -> Bool { @group.parts.size > 1 }

// The nets to connect once it's placed. Most of a row's pins share a net, so it lists each just
// once. A single part lists one for each pin.
pub fn Component.nets_to_connect(self) -> List<Int> {
  if @is_row() { Set.of(@nets).keys() } else { @nets }
}

// A component that's fixed has just one stance.
pub fn Component.fixed_origin(self) -> Hole? {
  if @group.is_fixed { @group.poses[0].origin } else { none }
}

// A side of a component that belongs on the same side of the board.
pub data Goal { component: Int, side: Side }

pub data Netlist {
  components: List<Component>,
  // The component of each pin in a net. A pin that's joined to nothing has a net to itself.
  members: List<List<Int>>,
  // The indexes of the components that aren't fixed.
  largest_first: List<Int>,
  largest_board: BoardSize?,
  clear_areas: List<Area>,
  washers: List<Area>,
  // If the circuit names any hole, this runs from A1 as far as all that can't move. The board has
  // to hold it, and can only grow down and to the right.
  frame: Area?,
  // The edges that were asked for, apart from those that plainly can't be reached.
  goals: List<Goal>,
}

pub fn Netlist.new(circuit: Circuit) -> Netlist {
  var numbers = Map<Text, Int>(), members = List<List<Int>>(), components = List<Component>()
  groups = groups_of(circuit.parts, circuit.placements) catch e {
    panic("a conflict is refused as it's read: {e.reason}")
  }

  for index, group in groups {
    var nets = List<Int>()
    for pin in group.parts.flat_map(part => circuit.parts[part].pins) {
      net = if pin.net is some(name) {
        numbers.get_or_insert(name, members.size)
      } else {
        members.size
      }

      members.grow_to(net + 1, [])
      members[net].push(index)
      nets.push(net)
    }

    components.push(Component {
      group,
      nets,
      stances: stances_of(circuit.parts[group.parts[0]], group),
    })
  }

  loose = List.filled_by(groups.size, index => index).filter(index => not groups[index].is_fixed)
  largest_first = loose.sorted_by(index => {
    bounds = components[index].stances[0].bounds
    -bounds.rows() * bounds.columns()
  })

  areas = clear_areas(circuit.placements)
  washers = screws(circuit.placements).map(washer_of)
  fixed = components.filter_map(
    component => component.stances[0].bounds.plus(try component.fixed_origin())
  )
  frame = frame_around(areas + washers + fixed)
  goals = edges(circuit.placements).filter_map(edge => goal_of(edge, components, frame))
  Netlist {
    components,
    members,
    largest_first,
    largest_board: circuit.largest_board,
    clear_areas: areas,
    washers,
    frame,
    goals,
  }
}

// Returns none if the rest of the part's row is in the way, or if it's fixed inside the frame.
fn goal_of(edge: Edge, components: [Component], frame: Area?) -> Goal? {
  index = components.find_where(component => component.group.parts.has(edge.part))
    else panic("every part is in a group")
  component = components[index]
  offsets = component.group.offsets()
  own = offsets[component.group.parts.find(edge.part) else panic("it's in this one")]
  run = Area.between(offsets[0], offsets[offsets.size - 1])
  if Area.between(own, own).gap_to(run, edge.side) > 0 { return none }
  if component.fixed_origin() is some(origin) and frame is some(least) {
    if component.stances[0].bounds.plus(origin).gap_to(least, edge.side) > 0 { return none }
  }

  Goal { component: index, side: edge.side }
}

fn frame_around(areas: [Area]) -> Area? {
  bottom = try areas.map(area => area.bottom).max()
  right = try areas.map(area => area.right).max()
  Area { top: 0, left: 0, bottom, right }
}

// The nearest thing to this area that a board could be.
pub fn Netlist.framed(self, area: Area) -> Area {
  frame = @frame else return area
  Area { ..area.including(frame), top: 0, left: 0 }
}

fn stances_of(part: Part, group: Group) -> List<Stance> {
  offsets = group.offsets()
  group.poses.map(
    pose => stance_of(part, Pose { ..pose, origin: Hole { row: 0, column: 0 } }, offsets)
  )
}

// There's a part like this one at each offset.
fn stance_of(part: Part, pose: Pose, offsets: [Hole]) -> Stance {
  is_standing = part.shape is :flexible(flexible) and flexible.stands_at(pose.span)
  footprint = part.footprint(pose)
  exits = footprint.leads.map(lead => exits_of(footprint, lead))
  side_by_side =
    footprint.leads.count(lead => footprint.leads.has(Hole { ..lead, column: lead.column + 1 }))
  cost = pose.span * costs.wire + if is_standing { costs.standing } else { 0 }
  Stance {
    pose,
    leads: offsets.flat_map(offset => footprint.leads.map(lead => lead.plus(offset))),
    covered: offsets.flat_map(offset => [
      footprint.reach.plus(offset),
      footprint.body.plus(offset),
    ]),
    bounds: footprint.bounds().including(footprint.bounds().plus(offsets[offsets.size - 1])),
    exits: offsets.flat_map(_ => exits),
    cost: offsets.size * cost,
    knife_cost: offsets.size * side_by_side * costs.knife_cut,
  }
}

// A pin has no exit on a side where another of the part's pins is in the way.
fn exits_of(footprint: Footprint, pin: Hole) -> List<Exit> {
  bounds = footprint.bounds()
  var exits = List<Exit>()
  if not footprint.leads.any(lead => lead.row == pin.row and lead.column < pin.column) {
    exits.push(bounds.left - 1 - pin.column)
  }

  if not footprint.leads.any(lead => lead.row == pin.row and lead.column > pin.column) {
    exits.push(bounds.right + 1 - pin.column)
  }

  exits
}

// How many strips and how many columns the board has beyond those that are allowed.
pub fn Netlist.excess(self, board: Area) -> (Int, Int) {
  largest = @largest_board else return (0, 0)
  (max(board.rows() - largest.rows, 0), max(board.columns() - largest.columns, 0))
}

// The cost of each of those. It's 0 if the board may be any size.
pub fn Netlist.excess_line_cost(self) -> Int {
  if @largest_board is none { 0 } else { @members.size * costs.excess_line }
}

pub fn Netlist.board_cost(self, board: Area) -> Int {
  (extra_rows, extra_columns) = @excess(board)
  board.rows() * board.columns() * costs.hole
    + (board.rows() + board.columns()) * costs.board_line
    + (extra_rows + extra_columns) * @excess_line_cost()
}

// The cost of a part that has this many strips or columns between it and its edge.
pub fn gap_cost(gap: Int) -> Int {
  if gap > 0 { costs.missed_edge + gap * costs.edge_gap } else { 0 }
}
