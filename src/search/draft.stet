// A layout that's being worked on. It lists no cuts, because they follow from the leads: neighbours
// on a strip stay joined if they're in the same net, and have a cut between them if they aren't. A
// washer counts as a neighbour that's in no lead's net. So a draft can have a net that's split, but
// never a short.
import graph { UnionFind }
import ../board { Board, Cut, Jumper }
import ../holes { Area, Hole }
import ../parts { Pose }
import ./costs
import ./netlist { Goal, Netlist, Stance }

// `stance` is an index into the component's stances.
pub data Spot { stance: Int, origin: Hole }
pub data Link { jumper: Jumper, net: Int }

// `spots` has one for each component, which is none while that's off the board. There's no board
// yet, so rows and columns may be negative.
pub data Draft { spots: List<Spot?>, links: List<Link> = [] }

pub fn Draft.empty(netlist: Netlist) -> Draft {
  Draft { spots: List.filled(netlist.components.size, none) }
}

pub fn Spot.stance_in(self, netlist: Netlist, component: Int) -> read Stance {
  netlist.components[component].stances[@stance]
}

pub fn Spot.bounds(self, netlist: Netlist, component: Int) -> Area {
  @stance_in(netlist, component).bounds.plus(@origin)
}

// The smallest area that holds everything, or none if there's nothing.
pub fn Draft.bounds(self, netlist: Netlist) -> Area? {
  var bounds = netlist.frame
  for component, placed in @spots {
    spot = placed else continue
    area = spot.bounds(netlist, component)
    bounds = area.including(bounds else area)
  }

  for link in @links {
    bounds = link.jumper.area().including(bounds else link.jumper.area())
  }

  bounds
}

// How many strips or columns the goal's component is from that edge of the board.
pub fn Draft.gap(self, netlist: Netlist, goal: Goal, board: Area) -> Int {
  spot = @spots[goal.component] else panic("every component is placed")
  spot.bounds(netlist, goal.component).gap_to(board, goal.side)
}

// `link` is the jumper that the lead is an end of, or none for a pin or a washer.
data Lead { hole: Hole, net: Int, link: Int? }

// The net of every washer, since the box joins them all.
const box_net = -1

// In order along each strip, from the top strip down. A washer has a lead at each of its ends on
// each of its strips, so that no cut is under it.
fn Draft.sorted_leads(self, netlist: Netlist) -> List<Lead> {
  var leads = List<Lead>()
  for component, placed in @spots {
    spot = placed else continue
    nets = netlist.components[component].nets
    for pin, offset in spot.stance_in(netlist, component).leads {
      leads.push(Lead { hole: offset.plus(spot.origin), net: nets[pin], link: none })
    }
  }

  for index, link in @links {
    leads.push(Lead { hole: link.jumper.upper_end(), net: link.net, link: index })
    leads.push(Lead { hole: link.jumper.lower_end(), net: link.net, link: index })
  }

  for washer in netlist.washers {
    for row in washer.top..=washer.bottom {
      for column in [washer.left, washer.right] {
        leads.push(Lead { hole: Hole { row, column }, net: box_net, link: none })
      }
    }
  }

  bounds = @bounds(netlist) else return leads
  leads.sort_by_int(
    lead => (lead.hole.row - bounds.top) * bounds.columns() + lead.hole.column - bounds.left
  )
  leads
}

// What the strips make of a draft.
pub data Survey {
  cuts: List<Cut>,
  copper_length: Int,
  // A net is listed once for each connection that it lacks.
  split_nets: List<Int>,
  // For each link, whether the same pins would be joined without it.
  is_idle: List<Bool>,
}

// A run of leads that share a piece of copper.
data Run { net: Int, has_pin: Bool = false, link_count: Int = 0 }

pub fn Draft.survey(self, netlist: Netlist) -> Survey {
  leads = @sorted_leads(netlist)
  var cuts = List<Cut>(), copper_length = 0, runs = List<Run>()
  var ends = List.filled(@links.size, (0, 0))
  for index, lead in leads {
    if index == 0 or leads[index - 1].hole.row != lead.hole.row {
      runs.push(Run { net: lead.net })
    } else if leads[index - 1].net != lead.net {
      cuts.push(cut_between(leads[index - 1].hole, lead.hole))
      runs.push(Run { net: lead.net })
    } else if lead.net != box_net {
      copper_length += lead.hole.column - leads[index - 1].hole.column
    }

    run = runs.size - 1
    if lead.link is some(link) {
      ends[link] = (ends[link].1, run)
    } else if lead.net != box_net {
      runs[run].has_pin = true
    }
  }

  var islands = UnionFind.new()
  var is_idle = List<Bool>()
  for (upper, lower) in ends { is_idle.push(not islands.union(upper, lower)) }
  split_nets = find_split_nets(runs, edit islands, netlist.members.size)
  mark_dead_ends(edit is_idle, ends, runs)
  Survey { cuts, copper_length, split_nets, is_idle }
}

fn cut_between(left: Hole, right: Hole) -> Cut {
  if right.column == left.column + 1 { return Cut { hole: left, tool: :knife } }
  Cut {
    hole: Hole { row: left.row, column: (left.column + right.column).floor_div(2) },
    tool: :drill,
  }
}

fn find_split_nets(runs: [Run], edit islands: UnionFind, net_count: Size) -> List<Int> {
  var has_island = List.filled(net_count, false), is_counted = List.filled(runs.size, false)
  var split_nets = List<Int>()
  for index, run in runs {
    island = islands.find(index)
    if not run.has_pin or is_counted[island] { continue }
    if has_island[run.net] { split_nets.push(run.net) }
    is_counted[island] = true
    has_island[run.net] = true
  }

  split_nets
}

// Marks the links that lead to no pin. Each one that's marked may leave another as a dead end.
fn mark_dead_ends(edit is_idle: [Bool], ends: [(Int, Int)], take runs: List<Run>) {
  for link, (upper, lower) in ends {
    if is_idle[link] { continue }
    runs[upper].link_count += 1
    runs[lower].link_count += 1
  }

  var has_changed = true
  while has_changed {
    has_changed = false
    for link, (upper, lower) in ends {
      if is_idle[link] or not (runs[upper].is_dead_end() or runs[lower].is_dead_end()) { continue }
      runs[upper].link_count -= 1
      runs[lower].link_count -= 1
      is_idle[link] = true
      has_changed = true
    }
  }
}

fn Run.is_dead_end(self) -> Bool { not @has_pin and @link_count == 1 }

// Removes every idle link, and returns the survey of what's left.
pub fn Draft.prune(edit self, netlist: Netlist) -> Survey {
  loop {
    survey = @survey(netlist)
    if not survey.is_idle.has(true) { return survey }
    var needed = List<Link>()
    for index, link in @links {
      if not survey.is_idle[index] { needed.push(link) }
    }

    @links = needed
  }
}

// The cost of all but the split nets and the missed edges.
pub fn Draft.cost(self, netlist: Netlist, survey: Survey) -> Int {
  bounds = @bounds(netlist) else return 0
  var total = netlist.board_cost(bounds) + survey.copper_length
  for cut in survey.cuts {
    total += match cut.tool {
      :drill => costs.drilled_cut
      :knife => costs.knife_cut
    }
  }

  for link in @links {
    total += costs.jumper + (link.jumper.bottom - link.jumper.top) * costs.wire
  }

  for component, placed in @spots {
    if placed is some(spot) { total += spot.stance_in(netlist, component).cost }
  }

  total
}

// The smallest board that holds the draft, which has to have all of its components.
pub fn Draft.to_board(self, netlist: Netlist) -> Board {
  bounds = @bounds(netlist) else panic("a circuit has a part")
  shift = Hole { row: -bounds.top, column: -bounds.left }
  var placed = List<(Size, Pose)>()
  for index, component in netlist.components {
    spot = @spots[index] else panic("every component is placed")
    first = spot.stance_in(netlist, index).pose.plus(spot.origin.plus(shift))
    for at, offset in component.group.offsets() {
      placed.push((component.group.parts[at], first.plus(offset)))
    }
  }

  poses = placed.sorted_by(((part, _)) => part).map(((_, pose)) => pose)
  jumpers =
    @links.map(link => link.jumper.plus(shift)).sorted_by(jumper => (jumper.column, jumper.top))
  cuts = @survey(netlist).cuts.map(cut => Cut { ..cut, hole: cut.hole.plus(shift) })
  Board { rows: bounds.rows(), columns: bounds.columns(), poses, jumpers, cuts }
}
