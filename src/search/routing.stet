// Finds the cheapest way to take a net somewhere, along free copper and over new jumpers.
import ../board { Jumper }
import ./costs
import ./draft { Link }
import ./grid { Grid }

pub const unreachable = 1 << 20

// The extra cost of each step outside the area that's in use, since that enlarges the board.
const toll = 25

// This is more than the cost of any one step.
const bucket_count = 128

data Entry { node: i32, next: i32 }

// Dijkstra's search, with a queue for each cost. There are two nodes for each cell: the copper, and
// a wire above it. One Router serves for many searches, to save allocating its lists again.
pub type Router {
  costs: List<i32> = [],
  came_from: List<i32> = [],
  buckets: [i32; bucket_count] = [-1; bucket_count],
  entries: List<Entry> = [],
  waiting: Int = 0,
  // For counting leads, by the cell that names their island. It's all zeros between uses.
  island_sizes: List<Int> = [],
  nodes_visited: Int = 0,
  leads_scanned: Int = 0,
}

pub fn Router.new() -> Router { Router {} }

// A measure of the work done so far. A node takes about as long as four leads.
pub fn Router.work(self) -> Int { @nodes_visited + @leads_scanned / 4 }

// Returns the cost of taking the net to each cell's copper, or `unreachable` if that's over
// `limit`.
pub fn Router.cost_map(edit self, grid: Grid, net: Int, limit: Int) -> List<i32> {
  @start(grid, net, grid.leads[net])
  _ = @spread(grid, net, limit)
  copy @costs[..grid.cells.size]
}

// Adds jumpers until all of the net's leads are joined, or no more can be.
pub fn Router.connect(edit self, edit grid: Grid, net: Int) {
  var stuck = Set<Int>()
  while @join_two_islands(edit grid, net, edit stuck) {}
}

// Returns false if no two can be joined. An island that has no way out is added to `stuck`.
fn Router.join_two_islands(edit self, edit grid: Grid, net: Int, edit stuck: Set<Int>) -> Bool {
  islands = (copy grid.leads[net]).map(lead => grid.island_of(lead))
  @leads_scanned += islands.size
  if islands.all(island => island == islands[0]) { return false }

  // The smallest island is the likeliest to be shut in, and that's quick to find out from inside.
  open = @smallest_first(grid, islands).filter(island => not stuck.has(island))

  // The last one would have no other left to reach.
  for at in 0..open.size - 1 {
    @leads_scanned += islands.size
    var leads = List<Int>()
    for index, lead in grid.leads[net] {
      if islands[index] == open[at] { leads.push(lead) }
    }

    @start(grid, net, leads)
    if @spread(grid, net, unreachable) is some(goal) {
      @lay_jumpers(edit grid, net, goal)
      return true
    }

    _ = stuck.add(open[at])
  }

  false
}

// Takes the island of each lead, and lists each island once.
fn Router.smallest_first(edit self, grid: Grid, islands: [Int]) -> List<Int> {
  @island_sizes.grow_to(grid.cells.size, 0)
  var distinct = List<Int>()
  for island in islands {
    if @island_sizes[island] == 0 { distinct.push(island) }
    @island_sizes[island] += 1
  }

  distinct.sort_by_int(island => @island_sizes[island])
  for island in distinct { @island_sizes[island] = 0 }
  distinct
}

// Begins a search from these leads, and from the live copper between them.
fn Router.start(edit self, grid: Grid, net: Int, leads: [Int]) {
  // Only the nodes that the last search came to have a cost, and on a large board they may be few.
  for entry in @entries { @costs[Int(entry.node)] = unreachable }
  @costs.grow_to(2 * grid.cells.size, unreachable)
  @came_from.grow_to(2 * grid.cells.size, -1)
  @buckets.fill(-1)
  @entries.clear()
  @waiting = 0
  for lead in leads {
    var cell = lead
    while grid.cells[cell].is_live and grid.cells[cell].owner == net and @costs[cell] != 0 {
      @offer(cell, 0, -1)
      cell += 1
    }
  }
}

inline fn Router.offer(edit self, node: Int, cost: Int, from: Int) {
  if cost >= @costs[node] { return }
  @costs[node] = i32(cost)
  @came_from[node] = i32(from)
  bucket = cost % bucket_count
  @entries.push(Entry { node: i32(node), next: @buckets[bucket] })
  @buckets[bucket] = i32(@entries.size - 1)
  @waiting += 1
}

// Stops at the nearest live copper of the net that the search didn't start from, and returns it.
fn Router.spread(edit self, grid: Grid, net: Int, limit: Int) -> Int? {
  var cost = 0
  while @waiting > 0 and cost <= limit {
    bucket = cost % bucket_count
    if @buckets[bucket] < 0 {
      cost += 1
      continue
    }

    entry = @entries[Int(@buckets[bucket])]
    @buckets[bucket] = entry.next
    @waiting -= 1
    node = Int(entry.node)
    if @costs[node] != cost { continue }

    @nodes_visited += 1
    if node >= grid.cells.size {
      @leave_wire(grid, net, node, cost)
    } else if cost > 0 and grid.cells[node].is_live {
      return node
    } else {
      @leave_copper(grid, net, node, cost)
    }
  }

  none
}

inline fn Router.leave_copper(edit self, grid: Grid, net: Int, cell: Int, cost: Int) {
  for next in [cell - 1, cell + 1] {
    if grid.cells[next].admits(net) { @offer(next, cost + 1 + toll_at(grid, next), cell) }
  }

  if not grid.cells[cell].is_covered { @offer(grid.cells.size + cell, cost + costs.jumper, cell) }
}

inline fn Router.leave_wire(edit self, grid: Grid, net: Int, node: Int, cost: Int) {
  cell = node - grid.cells.size
  for next in [cell - grid.stride, cell + grid.stride] {
    if not grid.cells[next].is_covered {
      @offer(grid.cells.size + next, cost + costs.wire + toll_at(grid, next), node)
    }
  }

  if grid.cells[cell].admits(net) { @offer(cell, cost, node) }
}

inline fn toll_at(grid: Grid, cell: Int) -> Int {
  if grid.cells[cell].is_outside { toll } else { 0 }
}

// Follows the path back from its goal, and adds a jumper for each stretch above the board.
fn Router.lay_jumpers(self, edit grid: Grid, net: Int, goal: Int) {
  var cell = goal
  while @came_from[cell] >= 0 {
    var previous = Int(@came_from[cell])
    if previous >= grid.cells.size {
      while previous >= grid.cells.size { previous = Int(@came_from[previous]) }
      (upper, lower) = (grid.hole_at(min(cell, previous)), grid.hole_at(max(cell, previous)))

      // allow(slow-guard): the check only walks the jumper's own holes, as adding it does anyway.
      grid.add_link(Link {
        jumper: Jumper { column: upper.column, top: upper.row, bottom: lower.row },
        net,
      })
    }

    cell = previous
  }
}
