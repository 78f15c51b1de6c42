// Ways to disturb a finished draft. Each one moves things or takes them off, and leaves it to a
// Builder to drop whatever then clashes, and to put the draft together again.
import random { Rng }
import ../board { Jumper }
import ../holes { Area, Hole }
import ./draft { Draft, Link, Spot }
import ./netlist { Goal, Netlist }

// Disturbs the draft at random, and returns the canvas to rebuild it on.
pub fn disturb(
  edit draft: Draft,
  netlist: Netlist,
  split_nets: [Int],
  missed_goals: [Goal],
  edit rng: Rng,
) -> Area {
  bounds = draft.bounds(netlist) else panic("a circuit has a part")
  if rng.choice(split_nets) is some(net) and rng.chance(0.7) {
    return free_net(edit draft, netlist, bounds, net, edit rng)
  }

  if rng.choice(missed_goals) is some(goal) and rng.chance(0.3) {
    return free_edge(edit draft, netlist, bounds, goal, edit rng)
  }

  component = rng.below(draft.spots.size)
  match rng.below(100) {
    0..=39 => clear_around(edit draft, netlist, random_hole(bounds, edit rng), edit rng)
    40..=59 => clear_neighbours(edit draft, netlist, component, edit rng)
    60..=69 => nudge(edit draft, netlist, component, edit rng)
    70..=74 => clear_links(edit draft, netlist.components[component].nets)
    75..=79 => {
      hole = random_hole(bounds, edit rng)
      slide(edit draft, netlist, hole, direction(edit rng))
      if rng.chance(0.5) { clear_around(edit draft, netlist, hole, edit rng) }
    }
    else => return squeeze(edit draft, netlist, bounds, edit rng)
  }

  bounds.grown(rng.below(3), rng.below(3))
}

fn random_hole(area: Area, edit rng: Rng) -> Hole {
  Hole { row: area.top + rng.below(area.rows()), column: area.left + rng.below(area.columns()) }
}

// One hole down or to the right.
fn axis(edit rng: Rng) -> Hole {
  if rng.chance(0.5) { Hole { row: 1, column: 0 } } else { Hole { row: 0, column: 1 } }
}

fn direction(edit rng: Rng) -> Hole {
  if rng.chance(0.5) { axis(edit rng) } else { axis(edit rng).turned(:half) }
}

// Makes room at one of a split net's pins, by clearing around it or by widening the board there.
fn free_net(edit draft: Draft, netlist: Netlist, bounds: Area, net: Int, edit rng: Rng) -> Area {
  component = rng.choice(netlist.members[net]) else panic("a net has a pin")
  spot = draft.spots[component] else panic("every component is placed")
  stance = spot.stance_in(netlist, component)
  pin = netlist.components[component].nets.find(net) else panic("a member has a pin in its net")
  exit = rng.choice(stance.exits[pin]) else 0
  hole = stance.leads[pin].plus(spot.origin).plus(Hole { row: 0, column: exit })
  match rng.below(4) {
    0 => clear_neighbours(edit draft, netlist, component, edit rng)
    1 => clear_around(edit draft, netlist, hole, edit rng)
    else => {
      step = axis(edit rng)
      gap = Hole { ..hole, column: hole.column + if exit < 0 { 1 } else { 0 } }
      for _ in 0..=rng.below(3) { stretch(edit draft, netlist, gap, step, 1) }
    }
  }

  (draft.bounds(netlist) else bounds).including(bounds).grown(2 + rng.below(8), 2 + rng.below(8))
}

// Takes off a part that has missed its edge, or cuts the board back toward it. Either way, the
// other sides get room to grow.
fn free_edge(edit draft: Draft, netlist: Netlist, bounds: Area, goal: Goal, edit rng: Rng) -> Area {
  spot = draft.spots[goal.component] else panic("every component is placed")
  area = spot.bounds(netlist, goal.component)
  roomy = bounds.grown(area.rows() + rng.below(8), area.columns() + rng.below(8))
  if not netlist.components[goal.component].group.is_fixed and rng.chance(0.5) {
    draft.spots[goal.component] = none
    return roomy
  }

  gap = area.gap_to(bounds, goal.side)
  cut = if rng.chance(0.5) { gap } else { 1 + rng.below(gap) }
  roomy.trimmed(goal.side, bounds.gap_to(roomy, goal.side) + cut)
}

// Takes off what's in a small area. A part with many pins usually stays, since it's slow to fit
// again.
fn clear_around(edit draft: Draft, netlist: Netlist, hole: Hole, edit rng: Rng) {
  area = Area.between(hole, hole).grown(rng.below(6), rng.below(6))
  draft.links.retain(link => not link.jumper.area().overlaps(area))
  for component in 0..draft.spots.size {
    spot = draft.spots[component] else continue
    if spot.bounds(netlist, component).overlaps(area)
        and is_worth_moving(netlist, component, edit rng) {
      draft.spots[component] = none
    }
  }
}

fn is_worth_moving(netlist: Netlist, component: Int, edit rng: Rng) -> Bool {
  rng.below(netlist.components[component].nets.size) < 3
}

// Takes off a part, and a few of those that it's wired to.
fn clear_neighbours(edit draft: Draft, netlist: Netlist, first: Int, edit rng: Rng) {
  var component = first
  draft.spots[first] = none
  for _ in 0..rng.below(12) {
    net = rng.choice(netlist.components[component].nets) else panic("a part has a pin")
    neighbour = rng.choice(netlist.members[net]) else panic("a net has a pin")
    if is_worth_moving(netlist, neighbour, edit rng) {
      draft.spots[neighbour] = none
      component = neighbour
    }
  }
}

fn clear_links(edit draft: Draft, nets: [Int]) {
  draft.links.retain(link => not nets.has(link.net))
}

// Moves a part a little, or turns it round, and takes off whatever is in its way.
fn nudge(edit draft: Draft, netlist: Netlist, component: Int, edit rng: Rng) {
  spot = draft.spots[component] else panic("every component is placed")
  stances = netlist.components[component].stances
  stance = if rng.chance(0.3) { rng.below(stances.size) } else { spot.stance }
  corner = spot.bounds(netlist, component).first().plus(direction(edit rng))
  moved = Spot { stance, origin: corner.minus(stances[stance].bounds.first()) }
  area = moved.bounds(netlist, component)
  for other in 0..draft.spots.size {
    if draft.spots[other] is some(placed) and placed.bounds(netlist, other).overlaps(area) {
      draft.spots[other] = none
    }
  }

  draft.spots[component] = moved
}

// Takes a strip or a column out of the board.
fn squeeze(edit draft: Draft, netlist: Netlist, bounds: Area, edit rng: Rng) -> Area {
  step = axis(edit rng)
  (extra_rows, extra_columns) = netlist.excess(bounds)
  is_oversize = extra_rows * step.row + extra_columns * step.column > 0
  hole = random_hole(bounds, edit rng)
  stretch(edit draft, netlist, hole.plus(step), step, -1)
  if rng.chance(0.3) { clear_around(edit draft, netlist, hole, edit rng) }
  smaller = Area.between(bounds.first(), bounds.last().minus(step))

  // What's squeezed out may go to the other sides, above all if the board has to change shape.
  slack = if is_oversize { rng.below(10) } else if rng.chance(0.3) { 1 } else { 0 }
  smaller.grown(step.column * slack, step.row * slack)
}

// Moves one side of the board along its edge with the other side.
fn slide(edit draft: Draft, netlist: Netlist, hole: Hole, offset: Hole) {
  across = Hole { row: offset.column.abs(), column: offset.row.abs() }
  shift(edit draft, netlist, hole, across, offset)
}

fn stretch(edit draft: Draft, netlist: Netlist, from: Hole, step: Hole, amount: Int) {
  shift(edit draft, netlist, from, step, Hole {
    row: step.row * amount,
    column: step.column * amount,
  })
}

// Moves every lead that's level with `from` or further in the direction of `step`. A jumper or a
// flexible part with a lead on each side stretches if it can. Otherwise it follows its first lead.
fn shift(edit draft: Draft, netlist: Netlist, from: Hole, step: Hole, offset: Hole) {
  for component in 0..draft.spots.size {
    spot = draft.spots[component] else continue
    if netlist.components[component].group.is_fixed { continue }
    leads = spot.stance_in(netlist, component).leads
    first = leads[0].plus(spot.origin)
    var stance = spot.stance
    if leads.size == 2 {
      wanted = shifted(leads[1].plus(spot.origin), from, step, offset)
        .minus(shifted(first, from, step, offset))
      if wanted != leads[1].minus(leads[0]) {
        stances = netlist.components[component].stances
        stance =
          stances.find_where(other => other.pose.span > 0 and other.leads[1] == wanted) else stance
      }
    }

    draft.spots[component] = Spot {
      stance,
      origin: spot.origin.plus(shifted(first, from, step, offset).minus(first)),
    }
  }

  draft.links = draft.links.filter_map(link => {
    upper = shifted(link.jumper.upper_end(), from, step, offset)
    lower = shifted(link.jumper.lower_end(), from, step, offset)
    if upper.row >= lower.row { return none }
    Link { ..link, jumper: Jumper { column: upper.column, top: upper.row, bottom: lower.row } }
  })
}

fn shifted(hole: Hole, from: Hole, step: Hole, offset: Hole) -> Hole {
  is_beyond = (hole.row - from.row) * step.row + (hole.column - from.column) * step.column >= 0
  if is_beyond { hole.plus(offset) } else { hole }
}
