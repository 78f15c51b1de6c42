// The parts that test circuits are made from, with the shapes that README.md gives them. This calls
// none of the program's geometry.
import ./bench { Fitted, Point, holes_between }

// A part with a `picture` is rigid, and looks like that from above. The others have two leads.
pub table Stock | settings: Str                   | pins: Str     | picture: Str {
  resistor      | "resistor span=3..5"            | "1 2"         | ""
  upright       | "resistor span=1..2"            | "1 2"         | ""
  fat_resistor  | "resistor span=2..6 body=4x2"   | "1 2"         | ""
  long_resistor | "resistor body=4x2"             | "1 2"         | ""
  diode         | "diode"                         | "A K"         | ""
  back_diode    | "diode pins=K,A span=1..4"      | "K A"         | ""
  tiny_diode    | "diode span=1..3 body=1x1"      | "A K"         | ""
  capacitor     | "capacitor"                     | "1 2"         | ""
  electrolytic  | "electrolytic body=3x3"         | "+ -"         | ""
  led           | "led"                           | "A K"         | ""
  transistor    | "transistor pins=E,B,C"         | "E B C"       | "...;EBC"
  chip          | "dip pins=6"                    | "1 2 3 4 5 6" | "1..6;2..5;3..4"
  wide_chip     | "dip pins=4 span=6"             | "1 2 3 4"     | "1.....4;2.....3"
  test_point    | "header pins=1"                 | "1"           | "1"
  double_row    | "header pins=1,2;3,4"           | "1 2 3 4"     | "12;34"
  module        | "custom pins=.,.,.;X,.,Y"       | "X Y"         | "...;X.Y"
  boxed_in      | "custom pins=.,1,.;2,3,4;.,5,." | "1 2 3 4 5"   | ".1.;234;.5."
}

// The least and the greatest span, and the body's length and width, all in holes. An axial part has
// a lead at each end, as a resistor or a diode does.
pub data Leaded { spans: (Int, Int), length: Int, width: Int, is_axial: Bool = false }

fn Leaded.stands_at(self, span: Int) -> Bool { @is_axial and span < @length }

pub fn Stock.leaded(self) -> Leaded? {
  match self {
    :resistor => Leaded { spans: (3, 5), length: 3, width: 1, is_axial: true }
    :upright => Leaded { spans: (1, 2), length: 3, width: 1, is_axial: true }
    :fat_resistor => Leaded { spans: (2, 6), length: 4, width: 2, is_axial: true }
    :long_resistor => Leaded { spans: (4, 9), length: 4, width: 2, is_axial: true }
    :diode => Leaded { spans: (3, 8), length: 2, width: 1, is_axial: true }
    :back_diode => Leaded { spans: (1, 4), length: 2, width: 1, is_axial: true }
    :tiny_diode => Leaded { spans: (1, 3), length: 1, width: 1, is_axial: true }
    :capacitor => Leaded { spans: (1, 3), length: 2, width: 1 }
    :electrolytic => Leaded { spans: (1, 2), length: 3, width: 3 }
    :led => Leaded { spans: (1, 2), length: 2, width: 2 }
    else => none
  }
}

// Pushes the part into the holes that the checklist names, and returns those that its body covers.
// The test fails if it won't go in.
pub fn Stock.body_at(self, part: Fitted) -> List<Point> {
  expect part.pins.keys().join(" ") == @pins
  if @leaded() is some(leaded) { leaded.body_at(part) } else { rigid_body_at(@picture, part) }
}

// The holes that its body or its bare leads are over.
pub fn Stock.room_at(self, part: Fitted) -> List<Point> {
  var room = @body_at(part)
  if @leaded() is not none {
    for hole in holes_between(part.pins.values()[0], part.pins.values()[1]) {
      room.push_unique(hole)
    }
  }

  room
}

// The part after some quarter turns clockwise, with its first pin in a hole.
pub fn Stock.fitted(self, turns: Int, span: Int, hole: Point) -> Fitted {
  names = @pins.words().list()
  cells: List<(Text, Point)> = if @leaded() is none {
    cells_of(@picture)
  } else {
    [(names[0], (0, 0)), (names[1], (0, span))]
  }

  unturned = names.map(name => cells.first_where(cell => cell.0 == name)?.1 else panic("no {name}"))
  var part = Fitted { name: @name, is_reversible: false }
  for at, name in names {
    var offset = (unturned[at].0 - unturned[0].0, unturned[at].1 - unturned[0].1)
    for _ in 0..turns { offset = (offset.1, -offset.0) }
    part.pins[name] = (hole.0 + offset.0, hole.1 + offset.1)
  }

  if @leaded() is some(leaded) and leaded.stands_at(span) { part.stands_on = hole }

  part
}

fn Leaded.body_at(self, part: Fitted) -> List<Point> {
  (a, b) = (part.pins.values()[0], part.pins.values()[1])
  span = holes_between(a, b).size - 1
  expect a.0 == b.0 or a.1 == b.1
  expect @spans.0 <= span <= @spans.1

  is_standing = @stands_at(span)
  expect part.stands_on == if is_standing { some(a) } else { none }
  if is_standing { return holes_under(a, a, @width, @width) }
  if a.0 == b.0 { holes_under(a, b, @width, @length) } else { holes_under(a, b, @length, @width) }
}

// The holes whose squares a rectangle reaches into, if it's centred between `a` and `b`.
fn holes_under(a: Point, b: Point, rows: Int, columns: Int) -> List<Point> {
  (row, column) = (F64(a.0 + b.0) / 2.0, F64(a.1 + b.1) / 2.0)
  holes_between((a.0 - 9, a.1 - 9), (a.0 + 9, a.1 + 9)).filter(
    hole => (F64(hole.0) - row).abs() - 0.5 < F64(rows) / 2.0
      and (F64(hole.1) - column).abs() - 0.5 < F64(columns) / 2.0
  )
}

fn cells_of(picture: Str) -> List<(Text, Point)> {
  var cells = List<(Text, Point)>()
  for row, line in picture.split(';').list() {
    for column, cell in line.char_list() { cells.push(("{cell}", (row, column))) }
  }

  cells
}

// Turns the part, without ever turning it over, until its pins drop into their holes.
fn rigid_body_at(picture: Str, part: Fitted) -> List<Point> {
  var cells = cells_of(picture)
  for _ in 0..4 {
    (pin, at) = cells.first_where(cell => cell.0 != ".") else panic("a part has a pin")
    (down, along) = (part.hole_of(pin).0 - at.0, part.hole_of(pin).1 - at.1)
    moved = cells.map(((name, (row, column))) => (name, (row + down, column + along)))
    if moved.all(((name, hole)) => name == "." or part.hole_of(name) == hole) {
      return moved.map(cell => cell.1)
    }

    for edit cell in cells { cell.1 = (cell.1.1, -cell.1.0) }
  }

  panic("{part.name} doesn't go into its holes")
}

// There are few nets, so that parts often share them. A pin whose choice is `spare` is in none.
pub type NetChoice = a | b | c | d | spare
pub data Order { stock: Stock, nets: [NetChoice; 6] }

// The choice of each pin that the part has.
pub fn Order.choices(self) -> List<NetChoice> { copy @nets[..@stock.pins.words().count()] }

// The same orders, except that a pin that's alone in its net is spare.
pub fn without_lone_pins(orders: [Order]) -> List<Order> {
  choices = orders.flat_map(order => order.choices())
  var mended = copy orders
  for edit order in mended {
    for at in 0..order.choices().size {
      if choices.count(choice => choice == order.nets[at]) == 1 { order.nets[at] = :spare }
    }
  }

  mended
}

// Whether the part has a pin shut in at every turn. `orders` is the whole circuit.
pub fn Order.is_shut_in(self, orders: [Order]) -> Bool {
  (names, choices) = (@stock.pins.words().list(), orders.flat_map(order => order.choices()))
  var pins = List<(Point, NetChoice)>()
  for (name, hole) in cells_of(@stock.picture) {
    if names.find_where(pin => pin == name) is some(at) { pins.push((hole, @nets[at])) }
  }

  for _ in 0..4 {
    if not pins.any(((hole, net)) => is_cut_off(hole, net, pins, choices)) { return false }
    for edit pin in pins { pin.0 = (pin.0.1, -pin.0.0) }
  }

  true
}

// Whether the part has a pin shut in at the turn that it has on a board.
pub fn Order.is_shut_in_as(self, part: Fitted, orders: [Order]) -> Bool {
  pins = List.filled_by(part.pins.size, at => (part.pins.values()[at], @nets[at]))
  pins.any(((hole, net)) => is_cut_off(hole, net, pins, orders.flat_map(order => order.choices())))
}

// Walks along the strip both ways from the hole, and counts the net's pins on the way.
fn is_cut_off(hole: Point, net: NetChoice, pins: [(Point, NetChoice)], all: [NetChoice]) -> Bool {
  strip = pins.filter(pin => pin.0.0 == hole.0).sorted_by(pin => pin.0.1)
  at = strip.find_where(pin => pin.0 == hole) else panic("a pin is on its own strip")
  left = strip[..at].find_last_where(pin => pin.1 != net) else return false
  right = strip[at..].find_where(pin => pin.1 != net) else return false
  net != :spare and all.count(choice => choice == net) > at + right - left - 1
}

// The parts are called P0, P1 and so on.
pub fn circuit_text(orders: [Order]) -> Text {
  var text = ""
  for index, order in orders {
    text.add("part P{index} {order.stock.settings}\n")
    for at, pin in order.stock.pins.words().list() {
      if order.nets[at] != :spare { text.add("net {order.nets[at].name} P{index}.{pin}\n") }
    }
  }

  text
}
