// A slow model of the lines that say where things go, from README.md's words. It tries every turn
// and span a hole at a time, and calls none of the program's code.
import ./bench { Bench, Fitted, Point, holes_between, under_washers }
import ./stock { Stock }

// In clockwise order.
pub type Way = top | right | bottom | left

// Parts are given by their numbers, and `stock` below has the kind of each. A fix starts with its
// part's first pin.
pub type Wish =
  | fix(part: Int, pins: Map<Text, Point>)
  | edge(part: Int, side: Way, front: Way?)
  | row(parts: List<Int>, step: Point)
  | clear(Point, Point)
  | screw(Point)

fn label(hole: Point) -> Text { "{Char(u8(64 + hole.0))}{hole.1}" }

pub fn Wish.line(self) -> Text {
  match self {
    :fix(part, pins) => "fix P{part} {pins.map((pin, hole) => "{pin}={label(hole)}").join(" ")}"
    :edge(part, side, none) => "edge P{part} {side.name}"
    :edge(part, side, some(front)) => "edge P{part} {side.name} front={front.name}"
    :row(parts, (down, right)) => "row {if down > 0 { "down" } else { "right" }} {down + right} {parts.map(part => "P{part}").join(" ")}"
    :clear(a, b) => "clear {label(a)} {label(b)}"
    :screw(hole) => "screw {label(hole)}"
  }
}

fn Wish.parts(self) -> List<Int> {
  match self {
    :fix(part, _) | :edge(part, _, _) => [part]
    :row(parts, _) => parts
    :clear(_, _) | :screw(_) => []
  }
}

// The parts of this one's row, or it alone, and the way from each to the next.
fn row_of(part: Int, wishes: [Wish]) -> (List<Int>, Point) {
  for wish in wishes {
    if wish is :row(parts, step) and parts.has(part) { return (parts, step) }
  }

  ([part], (0, 0))
}

pub fn is_turn_given(part: Int, wishes: [Wish]) -> Bool {
  row = row_of(part, wishes).0
  wishes.any(wish => wish is :fix(_, _) | :edge(_, _, some(_)) and row.has(wish.parts()[0]))
}

// Whether a part that has these quarter turns obeys the fixes and fronts that name it.
fn obeys(part: Int, fitted: Fitted, turns: Int, wishes: [Wish]) -> Bool {
  wishes.all(wish => match wish {
    :fix(named, pins) if named == part =>
      pins.all((pin, hole) => fitted.hole_of(pin) == hole) and (fitted.pins.size > 1 or turns == 0)
    :edge(named, side, some(front)) if named == part => (Int(front) + turns) % 4 == Int(side)
    else => true
  })
}

// Each way to fit the part's row that obeys its fixes and fronts, with that part's first pin at a
// hole.
fn ways_to_fit(part: Int, hole: Point, stock: [Stock], wishes: [Wish]) -> List<List<Fitted>> {
  (row, step) = row_of(part, wishes)
  own = row.find(part) else panic("a part is in its own row")
  (least, most) = stock[part].leaded()?.spans else (0, 0)
  var ways = List<List<Fitted>>()
  for span in least..=most {
    for turns in 0..4 {
      way = List.filled_by(
        row.size,
        at => stock[part].fitted(
          turns,
          span,
          (hole.0 + (at - own) * step.0, hole.1 + (at - own) * step.1),
        ),
      )
      if every at, member in row { obeys(member, way[at], turns, wishes) } { ways.push(way) }
    }
  }

  ways
}

// A part of the row that's fixed, and the hole of its first pin.
fn fixed_pin(row: [Int], wishes: [Wish]) -> (Int, Point)? {
  for wish in wishes {
    if wish is :fix(part, pins) and row.has(part) { return (part, pins.values()[0]) }
  }

  none
}

fn has_repeats<T: Key + Copy>(items: [T]) -> Bool { Set.of(items).size < items.size }

// Whether no part is named twice in lines of one kind, and some board could obey them all.
pub fn can_be_obeyed(wishes: [Wish], stock: [Stock]) -> Bool {
  if has_repeats(wishes.flat_map(wish => wish.parts().map(part => (wish.line()[0], part)))) {
    return false
  }

  var taken = List<Point>()
  for first in 0..stock.size {
    row = row_of(first, wishes).0
    if row[0] != first { continue }
    fixed = fixed_pin(row, wishes)
    (part, hole) = fixed else (first, (0, 0))
    rooms = ways_to_fit(part, hole, stock, wishes)
      .map(way => way.flat_map(fitted => stock[part].room_at(fitted)))
    room = rooms.first_where(room => not has_repeats(room)) else return false
    if fixed is not none { taken.extend(room) }
  }

  clear = clear_holes(wishes)
  if taken.any(hole => clear.has(hole)) { return false }
  taken.extend(under_washers(screw_holes(wishes)))
  not has_repeats(taken) and taken.all(hole => hole.0 >= 1 and hole.1 >= 1)
}

fn screw_holes(wishes: [Wish]) -> List<Point> {
  wishes.filter_map(wish => if wish is :screw(hole) { hole } else { none })
}

fn clear_holes(wishes: [Wish]) -> List<Point> {
  wishes.flat_map(wish => if wish is :clear(a, b) { holes_between(a, b) } else { [] })
}

fn is_on_edge(hole: Point, side: Way, bench: Bench) -> Bool {
  match side {
    :top => hole.0 == 1
    :right => hole.1 == bench.columns
    :bottom => hole.0 == bench.rows
    :left => hole.1 == 1
  }
}

// Each part goes in as it is, and as its fix, its front and its row ask.
pub fn expect_parts_as_wished(bench: Bench, stock: [Stock], wishes: [Wish]) {
  for part, fitted in bench.parts {
    pins = row_of(part, wishes).0.map(member => bench.parts[member].pins)
    expect ways_to_fit(part, fitted.pins.values()[0], stock, wishes)
      .any(way => way.map(member => member.pins) == pins)
  }
}

// The holes that a jumper, a body or a bare lead is over.
fn covered_holes(bench: Bench, stock: [Stock]) -> List<Point> {
  var covered = bench.wires.flat_map(((from, to)) => holes_between(from, to))
  for part, fitted in bench.parts { covered.extend(stock[part].room_at(fitted)) }
  covered
}

fn bare_holes(wishes: [Wish]) -> List<Point> {
  clear_holes(wishes) + under_washers(screw_holes(wishes))
}

// The checklist has each clear area and screw, and their holes are on the board with nothing over
// them.
pub fn expect_bare_as_wished(bench: Bench, stock: [Stock], wishes: [Wish]) {
  expect bench.clear.flat_map(((first, last)) => holes_between(first, last)) == clear_holes(wishes)
  expect bench.screws == screw_holes(wishes)

  covered = covered_holes(bench, stock)
  expect bare_holes(wishes).all(hole => bench.has(hole) and not covered.has(hole))
}

// The board reaches just far enough, apart from any gap that's left beside A1.
pub fn expect_no_margin(bench: Bench, stock: [Stock], wishes: [Wish]) {
  sides: List<Way> = if wishes.any(wish => wish is :fix(_, _) | :clear(_, _) | :screw(_)) {
    [:right, :bottom]
  } else {
    Way.all
  }

  needed = covered_holes(bench, stock) + bare_holes(wishes)
  expect sides.all(side => needed.any(hole => is_on_edge(hole, side, bench)))
}

// The checklist's line for each part that misses its edge.
pub fn missed_edges(bench: Bench, stock: [Stock], wishes: [Wish]) -> List<Text> {
  var missed = List<Text>()
  for part, fitted in bench.parts {
    for wish in wishes {
      if wish is :edge(named, side, _)
          and named == part
          and not stock[part].room_at(fitted).any(hole => is_on_edge(hole, side, bench)) {
        missed.push("Part P{part} isn't on the {side.name} edge.")
      }
    }
  }

  missed
}

// Whether fixes or a row may have put these two parts' pins side by side.
pub fn are_placed_together(a: Int, b: Int, wishes: [Wish]) -> Bool {
  row_of(a, wishes).0.has(b) or (is_fixed(a, wishes) and is_fixed(b, wishes))
}

// By a fix of its own, or one in its row.
pub fn is_fixed(part: Int, wishes: [Wish]) -> Bool {
  fixed_pin(row_of(part, wishes).0, wishes) is not none
}
