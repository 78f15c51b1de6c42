// A board that's built from its printed checklist, as a person would. This reads only the text, and
// calls none of the program's code.

// A row and a column, both from 1.
pub type Point = (Int, Int)

pub fn point(label: Str) -> Point {
  var row = 0, column = 0
  for byte in label.bytes {
    if byte.is_digit() {
      column = column * 10 + Int(byte) - 48
    } else {
      row = row * 26 + Int(byte) - 64
    }
  }

  (row, column)
}

// Every hole of the rectangle that has these two at opposite corners.
pub fn holes_between(a: Point, b: Point) -> List<Point> {
  var holes = List<Point>()
  for row in min(a.0, b.0)..=max(a.0, b.0) {
    for column in min(a.1, b.1)..=max(a.1, b.1) { holes.push((row, column)) }
  }

  holes
}

// The 3 by 3 holes that are centred on each of these.
pub fn under_washers(screws: [Point]) -> List<Point> {
  screws.flat_map(((row, column)) => holes_between((row - 1, column - 1), (row + 1, column + 1)))
}

pub data Fitted {
  name: Text,
  is_reversible: Bool,  // whether it works either way round
  pins: Map<Text, Point> = Map(),
  stands_on: Point? = none,
}

pub fn Fitted.hole_of(self, pin: Str) -> Point { @pins.get(pin) else panic("{@name} lacks {pin}") }

pub data Bench {
  rows: Int,
  columns: Int,
  spare_steps: List<Text> = [],
  clear: List<(Point, Point)> = [],
  screws: List<Point> = [],
  drilled: List<Point> = [],
  scored_after: List<Point> = [],
  wires: List<(Point, Point)> = [],
  parts: List<Fitted> = [],
  nets: Map<Text, List<Point>> = Map(),
  // Each screw that's to be checked with a meter, and the holes to check it against.
  screw_checks: List<(Point, List<Point>)> = [],
}

fn leading_number(text: Str) -> Int { text.cut(' ').0.to_int() else panic("no number in {text}") }

pub fn build(list: Str) -> Bench {
  (strips, some(length)) = list.lines()[1].cut_text(" of ") else panic("line 2 has the size")
  var bench = Bench { rows: leading_number(strips), columns: leading_number(length) }
  var heading = ""
  for line in list.lines() {
    if not line.starts_with("[ ] ") { heading = line }
    step = line.strip_prefix("[ ] ") else continue
    words = step.words().list()
    match words {
      _ if heading == "Check that these pins are meant to be spare" => bench.spare_steps.push(step)
      ["Drill", "out", hole] => bench.drilled.push(point(hole))
      ["Knife", "between", left, "and", right] => {
        expect point(right) == (point(left).0, point(left).1 + 1)
        bench.scored_after.push(point(left))
      }
      [first, ..] if heading == "Keep clear" =>
        bench.clear.push((point(first), point(words[words.size - 1])))
      [hole, "3.2", "mm"] if heading == "Drill for the screws" =>
        bench.screws.push(point(hole.strip_suffix(",") else panic("{step} lacks its comma")))
      [screw, ..] if heading == "Fit the screws, and check that none is joined to these holes" =>
        bench.screw_checks.push(
          (
            point(screw.strip_suffix(":") else panic("{step} lacks its colon")),
            words[1..].map(label => point(label)),
          )
        )
      [from, "to", to] => bench.wires.push((point(from), point(to)))
      else => if words[0].strip_suffix(":") is some(net) {
        bench.nets[net] = words[1..].map(label => point(label))
      } else {
        bench.parts.push(fit(step))
      }
    }
  }

  bench
}

// Follows a step such as "D1 (diode, standing on C4): A=C4 K=C3".
fn fit(step: Str) -> Fitted {
  (notes, some(pins)) = step.cut_text("): ") else panic("{step} isn't a step")
  var part = Fitted {
    name: notes.cut(' ').0,
    is_reversible: notes.contains("resistor") or notes.contains("capacitor"),
  }

  if notes.cut_text("standing on ").1 is some(label) { part.stands_on = point(label) }
  for word in pins.words() {
    (pin, some(label)) = word.cut('=') else panic("{word} has no hole")
    part.pins[pin] = point(label)
  }

  part
}

pub fn Bench.pin_holes(self) -> List<Point> { @parts.flat_map(part => part.pins.values()) }
pub fn Bench.wire_ends(self) -> List<Point> { @wires.flat_map(((from, to)) => [from, to]) }
pub fn Bench.has(self, hole: Point) -> Bool { 1 <= hole.0 <= @rows and 1 <= hole.1 <= @columns }

// Every hole that current reaches from this one, a step at a time. The board is screwed into
// its metal box, which joins all the copper that's under a washer.
pub fn Bench.reached(self, start: Point) -> List<Point> {
  var reached: List<Point> = [start], done = 0
  steel = under_washers(@screws)
  while done < reached.size {
    (row, column) = reached[done]
    done += 1
    for next in [column - 1, column + 1] {
      is_cut = @drilled.has((row, next)) or @scored_after.has((row, min(column, next)))
      if 1 <= next <= @columns and not is_cut { reached.push_unique((row, next)) }
    }

    if steel.has((row, column)) {
      for hole in steel { reached.push_unique(hole) }
    }

    for (from, to) in @wires {
      if from == (row, column) { reached.push_unique(to) }
      if to == (row, column) { reached.push_unique(from) }
    }
  }

  reached
}
