// Builds random circuits from their printed checklists, as a person would, and tests each board
// with a meter. The model reads only the text, and calls none of the program's tracing or geometry.
import ./checklist
import ./circuit { parse }
import ./search/planner

table Stock    | settings: Str             | pins: Str {
  resistor     | "resistor span=3..5"      | "1 2"
  upright      | "resistor span=1..2"      | "1 2"
  capacitor    | "capacitor"               | "1 2"
  electrolytic | "electrolytic body=3x3"   | "+ -"
  transistor   | "transistor pins=E,B,C"   | "E B C"
  chip         | "dip pins=6"              | "1 2 3 4 5 6"
  test_point   | "header pins=1"           | "1"
  double_row   | "header pins=1,2;3,4"     | "1 2 3 4"
  module       | "custom pins=.,.,.;X,.,Y" | "X Y"
}

// There are few nets, so that parts often share them. A pin whose choice is `spare` is in none.
type NetChoice = a | b | c | d | spare
data Order { stock: Stock, nets: [NetChoice; 6] }
type Orders = List<Order> where 1 <= it.size <= 7

// A row and a column, both from 1.
type Point = (Int, Int)

fn point(label: Str) -> Point {
  var row = 0, column = 0
  for byte in label.bytes {
    if byte.is_digit() {
      column = column * 10 + Int(byte) - 48
    } else {
      row = row * 26 + Int(byte) - 64
    }
  }

  (row, column)
}

data Bench {
  columns: Int,
  drilled: List<Point> = [],
  scored_after: List<Point> = [],
  wires: List<(Point, Point)> = [],
  pins: Map<Text, Point> = Map(),
}

fn build(list: Str) -> Bench {
  size = list.lines()[1].cut_text(" of ").1 else panic("the second line has the size")
  var bench = Bench { columns: size.cut(' ').0.to_int() else panic("a number of holes") }
  for line in list.lines() {
    step = line.strip_prefix("[ ] ") else continue
    match step.words().list() {
      ["Drill", "out", hole] => bench.drilled.push(point(hole))
      ["Knife", "between", left, "and", _] => bench.scored_after.push(point(left))
      [from, "to", to] => bench.wires.push((point(from), point(to)))
      else => for word in step.words() {
        (pin, some(hole)) = word.cut('=') else continue
        bench.pins["{step.cut(' ').0}.{pin}"] = point(hole)
      }
    }
  }

  bench
}

// Every hole that current reaches from this one, a step at a time.
fn Bench.reached(self, start: Point) -> List<Point> {
  var reached: List<Point> = [start], done = 0
  while done < reached.size {
    (row, column) = reached[done]
    done += 1
    for next in [column - 1, column + 1] {
      is_cut = @drilled.has((row, next)) or @scored_after.has((row, min(column, next)))
      if 1 <= next <= @columns and not is_cut { reached.push_unique((row, next)) }
    }

    for (from, to) in @wires {
      if from == (row, column) { reached.push_unique(to) }
      if to == (row, column) { reached.push_unique(from) }
    }
  }

  reached
}

test "a board built from its checklist is complete just when it says so" (
  orders: Orders,
  seed: u8,
  is_hurried: Bool,
) {
  set_time_limit(120s)

  var text = "", wanted = Map<Text, NetChoice>()
  for index, order in orders {
    text.add("part P{index} {order.stock.settings}\n")
    for at, pin in order.stock.pins.words().list() {
      wanted["P{index}.{pin}"] = order.nets[at]
      if order.nets[at] != :spare { text.add("net {order.nets[at].name} P{index}.{pin}\n") }
    }
  }

  list = checklist.text(planner.plan(parse(text), seed, if is_hurried { 0 } else { 1 }))
  bench = build(list)
  expect bench.pins.keys() == wanted.keys()

  leads = bench.pins.values() + bench.wires.flat_map(((from, to)) => [from, to])
  expect Set.of(leads).size == leads.size
  expect not leads.any(lead => bench.drilled.has(lead))

  var is_whole = true
  for pin, net in wanted {
    reached = bench.reached(bench.pins.get(pin) else panic("every pin is listed"))
    for other, hole in bench.pins {
      should_beep = other == pin or (net != :spare and wanted.get(other) == net)
      expect should_beep or not reached.has(hole)
      if should_beep and not reached.has(hole) { is_whole = false }
    }
  }

  expect list.lines()[2].starts_with(if is_whole { "COMPLETE" } else { "INCOMPLETE" })
}
