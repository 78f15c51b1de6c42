// Puts parts on a grid one at a time, each where it looks cheapest, and wires them up.
import random { Rng }
import ../holes { Area, Hole, Side }
import ./costs
import ./draft { Draft, Spot }
import ./grid { Grid }
import ./netlist { Component, Exit, Netlist, Stance, gap_cost }
import ./routing { Router }

// How far to look for a way to a pin, and the cost of a pin to which none was found.
const max_route_cost = 150
const cut_off_cost = 400

// The most that's added at random to a spot's cost, so that a second try can differ from the first.
const noise = 12

// How many spare strips and columns a first draft has around it, for jumpers.
const wiring_room = 4

// What `gap_weight` starts at, if the board may be any size.
const first_gap_weight = 8.0

pub type Builder {
  pub rng: Rng,
  // What the cost of missed edges is multiplied by.
  pub gap_weight: F64,
  router: Router = Router(),
  cells_scanned: Int = 0,
  spots_tried: Int = 0,
  estimated_work: Int = 0,
}

// Edges come before fitting, so at first a line short of an edge costs more than one over the size.
pub fn Builder.new(netlist: Netlist, take rng: Rng) -> Builder {
  Builder {
    rng,
    gap_weight: first_gap_weight + F64(netlist.excess_line_cost()) / F64(costs.edge_gap),
  }
}

// A measure of the work done so far, which is the same on every machine.
pub fn Builder.work(self) -> Int {
  @router.work() + @cells_scanned + @spots_tried + @estimated_work
}

// Places every part of the circuit. Each one gets a canvas with room for it on every side.
pub fn Builder.first_draft(edit self, netlist: Netlist) -> Draft {
  var draft = @fixed_draft(netlist)
  while @next_component(netlist, draft) is some(component) {
    shape = netlist.components[component].stances[0].bounds
    group = netlist.components[component].group

    // A row's parts may be at any turn, but it only runs one way.
    run = group.step.times(group.parts.size - 1)
    margin = max(shape.rows() - run.row, shape.columns() - run.column) + wiring_room
    canvas = (draft.bounds(netlist) else shape).grown(margin + run.row, margin + run.column)
    var grid = Grid(netlist, draft, canvas)
    if not @place(edit grid, netlist, component) { panic("there's room in the margin") }
    draft = grid.draft
  }

  draft
}

// Just the parts that are fixed, wired to each other.
fn Builder.fixed_draft(edit self, netlist: Netlist) -> Draft {
  frame = netlist.frame else return Draft.empty(netlist)
  var grid = Grid(netlist, Draft.empty(netlist), frame.grown(wiring_room, wiring_room))
  @connect_all(edit grid, netlist)
  grid.draft
}

// Places the parts that the draft lacks, and joins what it can of the nets that are split. Returns
// none if the canvas has no room for one of the parts.
pub fn Builder.complete(edit self, netlist: Netlist, draft: Draft, canvas: Area) -> Draft? {
  var grid = Grid(netlist, draft, canvas)
  @cells_scanned += grid.cells.size
  while @next_component(netlist, grid.draft) is some(component) {
    if not @place(edit grid, netlist, component) { return none }
  }

  @connect_all(edit grid, netlist)
  grid.draft
}

fn Builder.connect_all(edit self, edit grid: Grid, netlist: Netlist) {
  @connect(edit grid, List.filled_by(netlist.members.size, net => net))
}

// Takes the nets in a random order.
fn Builder.connect(edit self, edit grid: Grid, take nets: List<Int>) {
  @rng.shuffle(edit nets)
  for net in nets { @router.connect(edit grid, net) }
}

// Prefers a part that has many pins, and many of them in nets that are on the board already.
fn Builder.next_component(edit self, netlist: Netlist, draft: Draft) -> Int? {
  var best: Int? = none, best_urgency = -1
  for index, component in netlist.components {
    if draft.spots[index] is not none { continue }
    var urgency = 4 * component.nets.size + @rng.below(24)
    for net in component.nets {
      members = netlist.members[net]
      if members.any(member => draft.spots[member] is not none) { urgency += 40 / members.size }
    }

    if urgency > best_urgency { (best, best_urgency) = (index, urgency) }
  }

  best
}

fn Builder.place(edit self, edit grid: Grid, netlist: Netlist, component: Int) -> Bool {
  spot = @best_spot(grid, netlist, component) else return false
  grid.add_part(netlist, component, spot)
  @estimated_work += map_work(netlist.components[component], grid)
  @connect(edit grid, netlist.components[component].nets_to_connect())
  true
}

// An estimate of the work of copying a cost map of the whole grid for each pin, which the router
// doesn't count. It only matters for a row, which may have a great many pins.
fn map_work(component: Component, grid: Grid) -> Int {
  if component.is_row() { component.nets.size * grid.cells.size } else { 0 }
}

// What a pin has to reach: nothing, or free copper for a part that comes later, or its net.
type Need = nothing | way_out | net(cost_map: List<i32>)

fn Builder.need_of(edit self, grid: Grid, netlist: Netlist, net: Int) -> Need {
  if netlist.members[net].size == 1 { return :nothing }
  if grid.leads[net].is_empty() { return :way_out }
  :net(@router.cost_map(grid, net, max_route_cost))
}

// A goal that placing a component can meet or spoil: its own, or that of one that's on the board.
type Aim = own(Side) | other(Side, Area)

fn aims_of(draft: Draft, netlist: Netlist, component: Int) -> List<Aim> {
  netlist.goals.filter_map(goal => {
    if goal.component == component { return Aim.own(goal.side) }
    Aim.other(goal.side, (try draft.spots[goal.component]).bounds(netlist, goal.component))
  })
}

// What's added to the cost of missed edges if a component goes in `bounds`.
fn cost_to_edges(aims: [Aim], used: Area, bounds: Area) -> Int {
  board = used.including(bounds)
  aims.sum(aim => match aim {
    :own(side) => gap_cost(bounds.gap_to(board, side))
    :other(side, area) => gap_cost(area.gap_to(board, side)) - gap_cost(area.gap_to(used, side))
  })
}

// All that's the same for each spot where a component is tried. `needs` has one for each pin.
data Appraiser {
  grid: read Grid,
  netlist: read Netlist,
  component: read Component,
  needs: [Need],
  aims: [Aim],
  gap_weight: Int,
}

fn Builder.best_spot(edit self, grid: Grid, netlist: Netlist, index: Int) -> Spot? {
  component = netlist.components[index]
  needs = component.nets.map(net => @need_of(grid, netlist, net))
  aims = aims_of(grid.draft, netlist, index)
  gap_weight = @gap_weight.ceil().to_int() else panic("the weight is bounded")
  appraiser = Appraiser { grid, netlist, component, needs, aims, gap_weight }

  // Each hole is tried for one pin, the anchor, whose own cost rules most holes out at once.
  anchor = needs.find_where(need => need is :net(_)) else 0
  var best: Spot? = none, best_cost = Int.max_value()
  for cell, state in grid.cells {
    if state.is_covered or not state.admits(component.nets[anchor]) { continue }
    if needs[anchor] is :net(map) and min(Int(map[cell]), cut_off_cost) >= best_cost { continue }

    hole = grid.hole_at(cell)
    @spots_tried += component.stances.size
    for number, stance in component.stances {
      origin = hole.minus(stance.leads[anchor])
      var cost = appraiser.estimate(stance, origin, best_cost) else continue
      spot = Spot { stance: number, origin }
      if not grid.has_room(netlist, index, spot) { continue }
      cost += @rng.below(noise)
      if cost < best_cost { (best, best_cost) = (spot, cost) }
    }
  }

  best
}

// Returns none if the part would be off the canvas, or would cost `limit` or more.
inline fn Appraiser.estimate(self, stance: Stance, origin: Hole, limit: Int) -> Int? {
  bounds = stance.bounds.plus(origin)
  if not @grid.canvas.contains(bounds) { return none }
  var cost = stance.cost + stance.knife_cost
  if @grid.used is some(used) and not used.contains(bounds) {
    cost += @netlist.board_cost(used.including(bounds)) - @netlist.board_cost(used)
  }

  if not @aims.is_empty() and @grid.used is some(used) {
    cost += @gap_weight * cost_to_edges(@aims, used, bounds)
  }

  for pin, offset in stance.leads {
    if cost >= limit { return none }
    cell = @grid.cell_at(offset.plus(origin))
    if @grid.cells[cell].is_covered { return none }
    cost += pin_cost(@grid, @component.nets[pin], @needs[pin], cell, stance.exits[pin])
  }

  if cost < limit { cost } else { none }
}

inline fn pin_cost(grid: Grid, net: Int, need: Need, cell: Int, exits: [Exit]) -> Int {
  match need {
    :nothing => 0
    :way_out => if exits.any(exit => grid.cells[cell + exit].admits(net)) {
      0
    } else {
      cut_off_cost
    }
    :net(map) => {
      var cheapest = cut_off_cost
      for exit in exits {
        // A path that arrives from under the part will be blocked by it, and have to go round.
        detour = if map[cell + exit - exit.sign()] < map[cell + exit] {
          2 * costs.jumper
        } else {
          0
        }

        cheapest = min(cheapest, Int(map[cell + exit]) + exit.abs() + detour)
      }

      cheapest
    }
  }
}
