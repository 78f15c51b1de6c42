// Holes, their labels, and rectangles of them. Everything here is as seen from the component side,
// where the strips run from left to right and row 0 is at the top.

pub data Hole { row: Int, column: Int }

pub fn Hole.plus(self, offset: Hole) -> Hole {
  Hole { row: @row + offset.row, column: @column + offset.column }
}

pub fn Hole.minus(self, offset: Hole) -> Hole {
  Hole { row: @row - offset.row, column: @column - offset.column }
}

pub fn Hole.times(self, count: Int) -> Hole { Hole { row: @row * count, column: @column * count } }

// A rotation, clockwise.
pub table Turn   | degrees: Int {
  unturned       | 0
  quarter        | 90
  half           | 180
  three_quarters | 270
}

// Rotates the hole about the one at row 0 and column 0.
pub fn Hole.turned(self, turn: Turn) -> Hole {
  // SVG's rotate() does this to a body that's drawn, so the body stays with its leads.
  claim result.column == @column * cosine(turn.degrees) - @row * sine(turn.degrees)
  claim result.row == @column * sine(turn.degrees) + @row * cosine(turn.degrees)

  match turn {
    :unturned => self
    :quarter => Hole { row: @column, column: -@row }
    :half => Hole { row: -@row, column: -@column }
    :three_quarters => Hole { row: -@column, column: @row }
  }
}

// For whole quarter turns only.
spec fn sine(degrees: Int) -> Int {
  match degrees.floor_mod(360) {
    90 => 1
    270 => -1
    else => 0
  }
}

spec fn cosine(degrees: Int) -> Int { sine(degrees + 90) }

// Turning never mirrors a pattern of pins: what's clockwise stays clockwise.
pub proof fn turning_keeps_handedness(a: Hole, b: Hole, turn: Turn) {
  claim a.turned(turn).row * b.turned(turn).column - a.turned(turn).column * b.turned(turn).row
    == a.row * b.column - a.column * b.row
}

// Strips are lettered like a spreadsheet's columns: A to Z, then AA, AB and so on.
pub fn row_label(row: Size) -> Text {
  claim result == letters(row)

  var label = "", rest = row
  loop {
    invariant letters(rest) + label == letters(row)

    label.insert(0, "{Char(u8(65 + rest % 26))}")
    if rest < 26 { return label }
    rest = rest / 26 - 1
  }
}

pub fn column_label(column: Size) -> Text { "{column + 1}" }

pub fn Hole.label(self) -> Text {
  claim result == spelled(self)

  row_label(@row) + column_label(@column)
}

spec fn letters(row: Int) -> [u8] {
  claim result.size >= 1 and every letter in result { 'A' <= letter <= 'Z' }

  (if row < 26 { [] } else { letters(row / 26 - 1) }) + [u8(65 + row.floor_mod(26))]
}

spec fn spelled(hole: Hole) -> [u8] { letters(hole.row) + signed_decimal(hole.column + 1) }

// However large the board is.
pub proof fn no_two_holes_share_a_label(a: Hole, b: Hole) {
  require 0 <= a.row <= Size.largest(), 0 <= a.column <= Size.largest()
  require 0 <= b.row <= Size.largest(), 0 <= b.column <= Size.largest()
  claim if a.label() returns first and b.label() returns second { (first == second) == (a == b) }

  // A label splits only one way, where its letters end, and no two numbers print alike.
  strips_have_their_own_letters(a.row, b.row)
}

proof fn strips_have_their_own_letters(a: Int, b: Int) {
  require a >= 0, b >= 0
  claim if letters(a) == letters(b) { a == b }
  decreases a

  if a >= 26 and b >= 26 { strips_have_their_own_letters(a / 26 - 1, b / 26 - 1) }
}

// A side of a part or of the board.
pub type Side = left | right | top | bottom

// One hole in that direction.
pub table outward(side: Side) -> Hole {
  :left   => Hole { row: 0, column: -1 }
  :right  => Hole { row: 0, column: 1 }
  :top    => Hole { row: -1, column: 0 }
  :bottom => Hole { row: 1, column: 0 }
}

// A rectangle of holes, which includes all four of its edges.
pub data Area { top: Int, left: Int, bottom: Int, right: Int }

// The smallest area that holds both holes.
pub fn Area.between(a: Hole, b: Hole) -> Area {
  Area {
    top: min(a.row, b.row),
    left: min(a.column, b.column),
    bottom: max(a.row, b.row),
    right: max(a.column, b.column),
  }
}

pub fn Area.rows(self) -> Int { @bottom - @top + 1 }
pub fn Area.columns(self) -> Int { @right - @left + 1 }
pub fn Area.first(self) -> Hole { Hole { row: @top, column: @left } }
pub fn Area.last(self) -> Hole { Hole { row: @bottom, column: @right } }

pub fn Area.has(self, hole: Hole) -> Bool {
  @top <= hole.row <= @bottom and @left <= hole.column <= @right
}

pub fn Area.contains(self, other: Area) -> Bool { @has(other.first()) and @has(other.last()) }

// How many columns or strips the outer area has beyond this one, on that side.
pub fn Area.gap_to(self, outer: Area, side: Side) -> Int {
  match side {
    :left => @left - outer.left
    :right => outer.right - @right
    :top => @top - outer.top
    :bottom => outer.bottom - @bottom
  }
}

pub fn Area.overlaps(self, other: Area) -> Bool {
  max(@top, other.top) <= min(@bottom, other.bottom)
    and max(@left, other.left) <= min(@right, other.right)
}

// The smallest area that holds both.
pub fn Area.including(self, other: Area) -> Area {
  Area {
    top: min(@top, other.top),
    left: min(@left, other.left),
    bottom: max(@bottom, other.bottom),
    right: max(@right, other.right),
  }
}

pub fn Area.grown(self, rows: Int, columns: Int) -> Area {
  Area { top: @top - rows, left: @left - columns, bottom: @bottom + rows, right: @right + columns }
}

// Takes this many columns or strips off one side.
pub fn Area.trimmed(self, side: Side, count: Int) -> Area {
  match side {
    :left => Area { ..self, left: @left + count }
    :right => Area { ..self, right: @right - count }
    :top => Area { ..self, top: @top + count }
    :bottom => Area { ..self, bottom: @bottom - count }
  }
}

pub fn Area.plus(self, offset: Hole) -> Area {
  Area {
    top: @top + offset.row,
    left: @left + offset.column,
    bottom: @bottom + offset.row,
    right: @right + offset.column,
  }
}

pub fn Area.turned(self, turn: Turn) -> Area {
  Area.between(@first().turned(turn), @last().turned(turn))
}
