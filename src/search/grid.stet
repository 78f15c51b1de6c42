// A draft on a grid of cells, which says quickly what may still go where. Whatever is added keeps
// the draft fit to build.
import graph { UnionFind }
import ../holes { Area, Hole }
import ./draft { Draft, Link, Spot }
import ./netlist { Netlist }

const free = -1
const barred = -2

pub data Cell {
  // The only net that may use the copper here, unless it's `free` or `barred`. A lead reserves the
  // cells on either side of it, which leaves room to drill a cut before another net's lead.
  owner: i32 = free,
  has_lead: Bool = false,
  // Whether the copper here is in use: it's at a lead, or between two of the same net.
  is_live: Bool = false,
  // Whether a body or a wire is on top, or the hole is to be kept clear.
  is_covered: Bool = false,
  // Whether it's outside the area that's in use.
  is_outside: Bool = true,
}

pub inline fn Cell.admits(self, net: Int) -> Bool { @owner == free or @owner == net }

pub type Grid {
  // Where things may go. A ring of barred cells surrounds it, so walks needn't test for the edge.
  pub readonly canvas: Area,
  pub readonly stride: Int,
  pub readonly cells: List<Cell>,
  pub readonly draft: Draft,
  pub readonly used: Area? = none,
  // The cells of each net's leads.
  pub readonly leads: List<List<Int>>,
  // An island is a set of leads that copper and jumpers have joined.
  islands: UnionFind,
}

// Leaves out whatever is off the canvas, or clashes. A large part wins over a small one, and any
// part over a jumper. Fixed parts go where they belong, whatever the draft says.
pub fn Grid.new(netlist: Netlist, draft: Draft, wanted_canvas: Area) -> Grid {
  canvas = netlist.framed(wanted_canvas)
  stride = canvas.columns() + 2
  var grid = Grid {
    canvas,
    stride,
    cells: List.filled(stride * (canvas.rows() + 2), Cell { owner: barred, is_covered: true }),
    draft: Draft.empty(netlist),
    used: netlist.frame,
    leads: List.filled(netlist.members.size, []),
    islands: UnionFind.new(),
  }

  for row in 1..=canvas.rows() {
    grid.cells[row * stride + 1..(row + 1) * stride - 1].fill(Cell {})
  }

  for area in netlist.clear_areas { grid.cover(area) }
  for washer in netlist.washers { grid.put_washer(washer) }
  for index, component in netlist.components {
    if component.fixed_origin() is some(origin) {
      grid.put_part(netlist, index, Spot { stance: 0, origin })
    }
  }

  for component in netlist.largest_first {
    if draft.spots[component] is some(spot) and grid.has_room(netlist, component, spot) {
      grid.put_part(netlist, component, spot)
    }
  }

  for link in draft.links {
    if grid.has_room_for_link(link) { grid.put_link(link) }
  }

  // Copper is claimed last, since any lead may come between two others.
  for cell in 0..grid.cells.size {
    if grid.cells[cell].has_lead { grid.claim_copper(cell, 1) }
  }

  grid.mark_used()
  grid
}

pub inline fn Grid.cell_at(self, hole: Hole) -> Int {
  (hole.row - @canvas.top + 1) * @stride + hole.column - @canvas.left + 1
}

pub fn Grid.hole_at(self, cell: Int) -> Hole {
  Hole { row: cell / @stride - 1 + @canvas.top, column: cell % @stride - 1 + @canvas.left }
}

// The same number for two leads' cells if they're joined.
pub fn Grid.island_of(edit self, cell: Int) -> Int { @islands.find(cell) }

pub fn Grid.has_room(self, netlist: Netlist, component: Int, spot: Spot) -> Bool {
  stance = spot.stance_in(netlist, component)
  if not @canvas.contains(stance.bounds.plus(spot.origin)) { return false }
  nets = netlist.components[component].nets
  for pin, offset in stance.leads {
    if not @cells[@cell_at(offset.plus(spot.origin))].admits(nets[pin]) { return false }
  }

  stance.covered.all(area => @is_clear(area.plus(spot.origin)))
}

fn Grid.has_room_for_link(self, link: Link) -> Bool {
  @canvas.contains(link.jumper.area())
    and @is_clear(link.jumper.area())
    and @cells[@cell_at(link.jumper.upper_end())].admits(link.net)
    and @cells[@cell_at(link.jumper.lower_end())].admits(link.net)
}

fn Grid.is_clear(self, area: Area) -> Bool {
  // The corners come first, since they settle most clashes of a large body without a scan.
  for row in [area.top, area.bottom] {
    for column in [area.left, area.right] {
      if @cells[@cell_at(Hole { row, column })].is_covered { return false }
    }
  }

  for row in area.top..area.bottom + 1 {
    start = @cell_at(Hole { row, column: area.left })
    if @cells[start..start + area.columns()].any(cell => cell.is_covered) { return false }
  }

  true
}

pub fn Grid.add_part(edit self, netlist: Netlist, component: Int, spot: Spot) {
  require @has_room(netlist, component, spot)

  used = @used
  @put_part(netlist, component, spot)
  if @used != used { @mark_used() }
  for offset in spot.stance_in(netlist, component).leads {
    @join_to_strip(offset.plus(spot.origin))
  }
}

pub fn Grid.add_link(edit self, link: Link) {
  require @has_room_for_link(link)

  used = @used
  @put_link(link)
  if @used != used { @mark_used() }
  @join_to_strip(link.jumper.upper_end())
  @join_to_strip(link.jumper.lower_end())
}

fn Grid.put_part(edit self, netlist: Netlist, component: Int, spot: Spot) {
  stance = spot.stance_in(netlist, component)
  for area in stance.covered { @cover(area.plus(spot.origin)) }
  for pin, offset in stance.leads {
    @put_lead(@cell_at(offset.plus(spot.origin)), netlist.components[component].nets[pin])
  }

  @draft.spots[component] = spot
}

fn Grid.put_link(edit self, link: Link) {
  (upper, lower) = (@cell_at(link.jumper.upper_end()), @cell_at(link.jumper.lower_end()))
  @cover(link.jumper.area())
  @put_lead(upper, link.net)
  @put_lead(lower, link.net)
  _ = @islands.union(upper, lower)
  @draft.links.push(link)
}

// No net may use the copper under a washer, or at either end of it, where a cut may be drilled.
fn Grid.put_washer(edit self, washer: Area) {
  @cover(washer)
  for row in washer.top..=washer.bottom {
    start = @cell_at(Hole { row, column: washer.left })
    for edit cell in @cells[start - 1..start + washer.columns() + 1] { cell.owner = barred }
  }
}

fn Grid.cover(edit self, area: Area) {
  @used = area.including(@used else area)
  for row in area.top..area.bottom + 1 {
    start = @cell_at(Hole { row, column: area.left })
    for edit cell in @cells[start..start + area.columns()] { cell.is_covered = true }
  }
}

fn Grid.mark_used(edit self) {
  area = @used else return
  for row in area.top..area.bottom + 1 {
    start = @cell_at(Hole { row, column: area.left })
    for edit cell in @cells[start..start + area.columns()] { cell.is_outside = false }
  }
}

fn Grid.put_lead(edit self, cell: Int, net: Int) {
  @cells[cell] = Cell { ..@cells[cell], owner: i32(net), has_lead: true, is_live: true }
  @leads[net].push(cell)
  for side in [cell - 1, cell + 1] {
    edit neighbour = @cells[side]
    if not neighbour.has_lead {
      neighbour.owner = if neighbour.admits(net) { i32(net) } else { barred }
    }
  }
}

fn Grid.join_to_strip(edit self, hole: Hole) {
  @claim_copper(@cell_at(hole), -1)
  @claim_copper(@cell_at(hole), 1)
}

// If the next lead in one direction is of the same net, the copper as far as that becomes live.
fn Grid.claim_copper(edit self, lead: Int, step: Int) {
  net = @cells[lead].owner
  var next = lead + step
  while @cells[next].admits(net) and not @cells[next].has_lead { next += step }
  if not @cells[next].admits(net) { return }

  _ = @islands.union(lead, next)
  for edit cell in @cells[min(lead, next)..max(lead, next)] {
    cell.owner = net
    cell.is_live = true
  }
}
