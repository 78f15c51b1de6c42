// Builds circuits from their printed checklists, as a person would, and tests each board with a
// meter. The model reads only the text, and calls none of the program's tracing or geometry.
import ./bench { Bench, Point, build, holes_between, under_washers }
import ./board { Board }
import ./checklist
import ./circuit { InvalidCircuit, parse }
import ./holes { Hole, Turn }
import ./layout { Layout, inspect }
import ./parts { Pose }
import ./pictures/bodies { expect_true_bodies }
import ./pictures/component_side
import ./pictures/copper_side
import ./pictures/proofreading { Picture, expect_same_board }
import ./search/planner
import ./stock { NetChoice, Order, Stock, circuit_text, without_lone_pins }
import ./wishes {
  Way, Wish, are_placed_together, can_be_obeyed, expect_bare_as_wished, expect_no_margin,
  expect_parts_as_wished, is_fixed, is_turn_given, missed_edges,
}

type Orders = List<Order> where 1 <= it.size <= 7
type Limit = Int where 1 <= it <= 20

fn expect_room_for_everything(bench: Bench, orders: [Order], wishes: [Wish]) {
  expect bench.parts.map(part => part.name) == List.filled_by(orders.size, index => "P{index}")

  leads = bench.pin_holes() + bench.wire_ends()
  expect Set.of(leads).size == leads.size
  expect not leads.any(lead => bench.drilled.has(lead))
  expect bench.wires.all(((from, to)) => from.1 == to.1)

  var covered = bench.wires.flat_map(((from, to)) => holes_between(from, to))
  for index, order in orders { covered.append(order.stock.room_at(bench.parts[index])) }
  expect Set.of(covered).size == covered.size

  cut = bench.drilled + bench.scored_after.flat_map(hole => [hole, (hole.0, hole.1 + 1)])
  expect (covered + cut).all(hole => bench.has(hole))

  steel = under_washers(bench.screws)
  expect not bench.drilled.any(hole => steel.has(hole))

  // NOTES.md: a knife is only for two pins of one part, two that fixes or a row put side by side,
  // or a fixed pin that's beside a washer.
  for (row, column) in bench.scored_after {
    owners = [column, column + 1].filter_map(
      at => bench.parts.find_where(part => part.pins.values().has((row, at)))
    )
    if steel.has((row, column)) or steel.has((row, column + 1)) {
      expect owners is [part] and is_fixed(part, wishes)
    } else {
      expect owners is [left, right] and are_placed_together(left, right, wishes)
    }
  }
}

// Fails at a short, and returns a line such as "Net a is in 2 pieces" for each net that's split.
fn meter(bench: Bench, orders: [Order]) -> List<Text> {
  var wanted = List<(Point, NetChoice)>(), nets = Map<Text, List<Point>>()
  for index, order in orders {
    for at, hole in bench.parts[index].pins.values() {
      wanted.push((hole, order.nets[at]))
      if order.nets[at] != :spare { nets.get_or_insert(order.nets[at].name, []).push(hole) }
    }
  }

  expect bench.nets == nets
  if bench.screws.first() is some(screw) {
    on_the_box = bench.reached(screw)
    expect not (bench.pin_holes() + bench.wire_ends()).any(lead => on_the_box.has(lead))
  }

  var pieces = Map<Text, Set<Point>>()
  for (hole, net) in wanted {
    reached = bench.reached(hole)
    for (other, other_net) in wanted {
      expect other == hole or (net != :spare and other_net == net) or not reached.has(other)
    }

    if net != :spare {
      pieces.get_or_insert(net.name, Set()).add(reached.min() else hole)
    }
  }

  pieces.filter_map((net, found) => if found.size > 1 {
    "Net {net} is in {found.size} pieces"
  } else {
    none
  })
}

fn expect_spare_pins_listed(bench: Bench, orders: [Order]) {
  var steps = List<Text>()
  for index, order in orders {
    var spare = List<Text>()
    for at, pin in order.stock.pins.words().list() {
      if order.nets[at] == :spare { spare.push("P{index}.{pin}") }
    }

    if not spare.is_empty() { steps.push(spare.join(" ")) }
  }

  expect bench.spare_steps == steps
}

// Walks out from each screw along its three strips, as far as the first lead each way.
fn expect_every_screw_checked(bench: Bench) {
  leads = bench.pin_holes() + bench.wire_ends()
  var checks = List<(Point, List<Point>)>()
  for (row, column) in bench.screws {
    var found = List<Point>()
    for strip in row - 1..=row + 1 {
      for step in [-1, 1] {
        var hole = (strip, column)
        while bench.has(hole) and not leads.has(hole) { hole.1 += step }
        if bench.has(hole) { found.push(hole) }
      }
    }

    if not found.is_empty() { checks.push(((row, column), found)) }
  }

  expect bench.screw_checks == checks

  // With any one cut forgotten, a lead that's joined to the box is found by some step.
  probed = bench.screw_checks.flat_map(((_, holes)) => holes)
  screw = bench.screws.first() else return
  for cut in bench.drilled + bench.scored_after {
    on_the_box = Bench {
      ..bench,
      drilled: bench.drilled.filter(hole => hole != cut),
      scored_after: bench.scored_after.filter(hole => hole != cut),
    }.reached(screw)

    expect leads.any(lead => on_the_box.has(lead)) == probed.any(hole => on_the_box.has(hole))
  }
}

// `largest` is the most strips and holes that the circuit allowed.
fn expect_true_checklist(list: Str, orders: [Order], largest: (Int, Int)?, wishes: [Wish]) {
  (bench, stock) = (build(list), orders.map(order => order.stock))
  expect_room_for_everything(bench, orders, wishes)
  expect_parts_as_wished(bench, stock, wishes)
  expect_bare_as_wished(bench, stock, wishes)
  expect_no_margin(bench, stock, wishes)
  expect_spare_pins_listed(bench, orders)
  expect_every_screw_checked(bench)

  split_nets = meter(bench, orders)
  var problems = split_nets.sorted() + missed_edges(bench, stock, wishes)
  if largest is some((rows, columns)) and (bench.rows > rows or bench.columns > columns) {
    problems.push("No layout was found that fits the board size given. This one is larger.")
  }

  expect list.lines()[2].starts_with(if problems.is_empty() { "COMPLETE" } else { "INCOMPLETE" })
  reported =
    list.lines().filter_map(line => line.strip_prefix("- ").map(rest => "{rest.cut(':').0}"))
  expect reported[..split_nets.size].sorted() + reported[split_nets.size..problems.size] == problems

  var reasons = List<Text>()
  for index, order in orders {
    how = if order.is_shut_in(orders) {
      "whichever way it's turned"
    } else if is_turn_given(index, wishes) and order.is_shut_in_as(bench.parts[index], orders) {
      "at the turn it was given"
    } else {
      continue
    }

    reasons.push("Part P{index} has a pin shut in {how}, so no seed or effort will help.")
  }

  expect reported[problems.size..] == reasons
}

fn expect_true_files(
  layout: Layout,
  orders: [Order],
  largest: (Int, Int)? = none,
  wishes: [Wish] = [],
) {
  list = checklist.text(layout)
  expect_true_checklist(list, orders, largest, wishes)
  above = Picture(component_side.svg(layout))
  expect_same_board(list, above, Picture(copper_side.svg(layout)))
  expect_true_bodies(above, build(list), orders.map(order => order.stock))
}

test "a board built from its checklist is as pictured, and complete just when it says so" (
  raw_orders: Orders,
  largest: (Limit, Limit)?,
  seed: u8,
  is_hurried: Bool,
) {
  set_time_limit(120s)

  orders = without_lone_pins(raw_orders)
  if orders != raw_orders {
    expect parse(circuit_text(raw_orders)) fails InvalidCircuit { .. }
  }

  size = if largest is some((rows, columns)) { "board {rows}x{columns}\n" } else { "" }
  layout = planner.plan(parse(size + circuit_text(orders)), seed, if is_hurried { 0 } else { 1 })
  expect_true_files(layout, orders, largest.map(((rows, columns)) => (Int(rows), Int(columns))))
}

test "so is a large one, whose strips go past Z" {
  set_time_limit(120s)

  orders = List.filled_by(5 * Stock.all.size, index => {
    var nets = [NetChoice.spare; 6]
    for pin in 0..6 {
      nets[pin] = NetChoice.all[(index + index / 7 + pin) % NetChoice.all.size]
    }

    Order { stock: Stock.all[index % Stock.all.size], nets }
  })

  layout = planner.plan(parse("board 200x16\n" + circuit_text(orders)), 1, 3)
  bench = build(checklist.text(layout))
  expect bench.pin_holes().any(hole => hole.0 > 26) and bench.drilled.any(hole => hole.0 > 26)
  expect bench.wire_ends().any(hole => hole.0 > 26) and not bench.scored_after.is_empty()
  expect_true_files(layout, orders, (200, 16))
}

test "every kind of part is drawn the right way round, at each turn and span" {
  (stock, turn) = (each(Stock.all), each(Turn.all))
  (least, most) = stock.leaded()?.spans else (0, 0)
  for span in least..=most {
    pose = Pose { origin: Hole { row: 9, column: 10 }, turn, span }
    board = Board { rows: 19, columns: 20, poses: [pose], jumpers: [], cuts: [] }
    layout = inspect(parse("part P0 {stock.settings}"), board) else panic("the part has room")
    (list, above) = (checklist.text(layout), Picture(component_side.svg(layout)))
    expect_same_board(list, above, Picture(copper_side.svg(layout)))
    expect_true_bodies(above, build(list), [stock])
  }
}

// Parts of one kind, so that they can be in a row.
data Batch { stock: Stock, nets: BatchNets }
type BatchNets = List<[NetChoice; 6]> where 1 <= it.size <= 3
type Batches = List<Batch> where 1 <= it.size <= 3
type Near = Int where 1 <= it <= 8

// A number that picks a part, a turn or a span is taken modulo how many there are.
type Idea =
  | fix(part: u8, turns: u8, span: u8, row: Near, column: Near)
  | edge(part: u8, side: Way, front: Way?)
  | row(part: u8, is_down: Bool, pitch: Near, is_backward: Bool)
  | clear(Near, Near, Near, Near)
  | screw(Near, Near)

type Ideas = List<Idea> where 1 <= it.size <= 10

fn Idea.wish(self, stock: [Stock]) -> Wish? {
  match self {
    :fix(number, turns, span, row, column) => {
      part = Int(number) % stock.size
      (least, most) = stock[part].leaded()?.spans else (0, 0)
      fitted = stock[part].fitted(turns % 4, least + Int(span) % (most - least + 1), (row, column))
      var pins = fitted.pins
      pins.retain((_, hole) => hole.0 >= 1 and hole.1 >= 1)
      if pins.size >= min(fitted.pins.size, 2) { Wish.fix(part, pins) } else { none }
    }
    :edge(number, side, front) => Wish.edge(Int(number) % stock.size, side, front)
    :row(number, is_down, pitch, is_backward) => {
      var parts = List.filled_by(stock.size, part => part)
      parts.retain(part => stock[part] == stock[Int(number) % stock.size])
      if is_backward { parts.reverse() }
      if parts.size >= 2 {
        Wish.row(parts, if is_down { (pitch, 0) } else { (0, pitch) })
      } else {
        none
      }
    }
    :clear(top, left, bottom, right) => Wish.clear((top, left), (bottom, right))
    :screw(row, column) => Wish.screw((row, column))
  }
}

test "a line is refused just if no board could obey it, and the rest are obeyed" (
  batches: Batches,
  ideas: Ideas,
  largest: (Limit, Limit)?,
  seed: u8,
  is_hurried: Bool,
) {
  set_time_limit(120s)

  expect_refused_or_obeyed(batches, ideas, largest, seed, is_hurried)
}

type Screws = List<(Near, Near)> where 2 <= it.size <= 6

test "so it is among several screws, and none of them shorts the board" (
  batches: Batches,
  screws: Screws,
  ideas: Ideas,
  seed: u8,
  is_hurried: Bool,
) {
  set_time_limit(120s)

  first = screws.map(((row, column)) => Idea.screw(row, column))
  expect_refused_or_obeyed(batches, first + ideas, none, seed, is_hurried)
}

fn expect_refused_or_obeyed(
  batches: Batches,
  ideas: [Idea],
  largest: (Limit, Limit)?,
  seed: u8,
  is_hurried: Bool,
) {
  orders = without_lone_pins(batches.flat_map(batch => batch.nets.map(nets => Order {
    stock: batch.stock,
    nets,
  })))

  stock = orders.map(order => order.stock)
  size = if largest is some((rows, columns)) { "board {rows}x{columns}\n" } else { "" }
  rest = size + circuit_text(orders)
  var wishes = List<Wish>()
  for wish in ideas.filter_map(idea => idea.wish(stock)) {
    wishes.push(wish)
    if can_be_obeyed(wishes, stock) { continue }
    _ = parse(text_of(wishes) + "clear GR200\n" + rest) catch e {
      expect e.line == wishes.size
      wishes.truncate(wishes.size - 1)
      continue
    }

    panic("{wish.line()} was accepted")
  }

  layout = planner.plan(parse(text_of(wishes) + rest), seed, if is_hurried { 0 } else { 1 })
  expect_true_files(
    layout,
    orders,
    largest.map(((rows, columns)) => (Int(rows), Int(columns))),
    wishes,
  )
}

fn text_of(wishes: [Wish]) -> Text { wishes.map(wish => wish.line() + "\n").join("") }
