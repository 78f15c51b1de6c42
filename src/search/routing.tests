import ../holes { Hole }
import ../layout { inspect }
import ./sketches { Sketch, link, sketch }

fn grid_of(drawn: Sketch, margin: Int) -> Grid {
  bounds = drawn.draft.bounds(drawn.netlist) else panic("the sketch has pins")
  Grid(drawn.netlist, drawn.draft, bounds.grown(margin, margin))
}

test "two strips are joined by one jumper beside their pins" {
  drawn = sketch(["a...b", "c....", "a...."])
  var grid = grid_of(drawn, 0), router = Router()
  router.connect(edit grid, 0)
  expect grid.draft.survey(drawn.netlist).split_nets == []
  expect grid.draft.links == [link(0, 1, 0, 2)]
}

test "a net goes round another's pin by way of a spare strip" {
  drawn = sketch(["a..b..a", ".......", "c......"])
  var grid = grid_of(drawn, 0), router = Router()
  router.connect(edit grid, 0)
  expect grid.draft.survey(drawn.netlist).split_nets == []
  expect grid.draft.links.size == 2
  expect inspect(drawn.circuit, grid.draft.to_board(drawn.netlist))?.is_complete() == true
}

test "a pin that's shut in is left out, and the rest of its net is joined" {
  drawn = sketch(["b.a.c", "a....", "a...."])
  var grid = grid_of(drawn, 2), router = Router()
  router.connect(edit grid, 1)
  expect grid.draft.survey(drawn.netlist).split_nets == [1]
}

test "a cost map counts copper and jumpers" {
  grid = grid_of(sketch(["a....b", ".....c"]), 0)
  var router = Router()
  map = router.cost_map(grid, 0, 999)
  at = [(0, 0), (0, 3), (0, 4), (1, 1)].map(
    ((row, column)) => Int(map[grid.cell_at(Hole { row, column })])
  )
  expect at == [0, 3, unreachable, 1 + costs.jumper + costs.wire]
}

test "a router's earlier searches don't change its next, on a larger grid or a smaller" {
  drawn = sketch(["a...b", "c....", "a...."])
  (first, second) = each((0, 3), (3, 0))
  var earlier = grid_of(drawn, first), used = Router(), fresh = Router()
  used.connect(edit earlier, 0)
  expect earlier.draft.survey(drawn.netlist).split_nets == []
  _ = used.cost_map(earlier, 1, 60)

  grid = grid_of(drawn, second)
  expect used.cost_map(grid, 2, 999) == fresh.cost_map(grid, 2, 999)
}

test "a grid leaves out a lead that has no room for a cut beside it" {
  expect grid_of(sketch(["ab.c"]), 0).draft.spots.map(spot => spot is not none)
    == [true, false, true]
}
