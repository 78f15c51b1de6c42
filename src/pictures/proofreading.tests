// Reads a picture as a person would, by its rulers, and compares both pictures with the checklist.
// A test of what's drawn where starts with `Picture(svg)`.
import ../bench { Bench, Point, build, holes_between, point }
import ./shapes { Pixel, Shape, midway, shapes_of }
import ./sheet { pitch }
import ./sight { color_at, hidden_marks, stands_out }

// `columns` has the x of each number on the rulers, and `rows` the y of each strip's letter.
pub data Picture { shapes: List<Shape>, rows: Map<Int, Int>, columns: Map<Int, Int> }

// A label's baseline is this far below its middle.
const baseline = 4

pub fn Picture.new(svg: Str) -> Picture {
  var picture = Picture { shapes: shapes_of(svg), rows: Map(), columns: Map() }
  for mark in picture.all("rulers", "text") {
    // The rulers on opposite edges have to agree.
    (at, (row, column)) = (mark.points[0], point(mark.text))
    if row > 0 {
      expect picture.rows.get_or_insert(row, at.y - baseline) == at.y - baseline
    } else {
      expect picture.columns.get_or_insert(column, at.x) == at.x
    }
  }

  page = picture.shapes[0].bounds().1
  expect picture.shapes.all(
    shape => shape.points.all(at => 0 <= at.x <= page.x and 0 <= at.y <= page.y)
  )
  picture
}

pub fn Picture.all(self, layer: Str, tag: Str) -> List<Shape> {
  @shapes.filter(shape => shape.layer == layer and shape.tag == tag)
}

// Where the rulers put a hole.
pub fn Picture.at(self, hole: Point) -> Pixel {
  Pixel {
    x: @columns.get(hole.1) else panic("the rulers lack column {hole.1}"),
    y: @rows.get(hole.0) else panic("the rulers lack strip {hole.0}"),
  }
}

// The pixel that's this far right of and below the board's top left corner.
pub fn Picture.on_board(self, x: Int, y: Int) -> Pixel {
  [_, board] = @all("", "rect") else panic("there's a page and a board")
  Pixel { x: board.bounds().0.x + x, y: board.bounds().0.y + y }
}

// The label that the rulers give to the hole that's centred there. All four have to show it.
pub fn Picture.label_at(self, centre: Pixel) -> Text {
  marks = @all("rulers", "text")
  letters = marks.filter(mark => mark.points[0].y == centre.y + baseline).map(mark => mark.text)
  digits = marks.filter(mark => mark.points[0].x == centre.x).map(mark => mark.text)
  expect letters.size == 2 and letters[0] == letters[1]
  expect digits.size == 2 and digits[0] == digits[1]
  letters[0] + digits[0]
}

// The labels of a layer's circles, by the rulers.
pub fn Picture.circle_labels(self, layer: Str) -> List<Text> {
  @all(layer, "circle").map(circle => @label_at(circle.centre()))
}

fn Picture.after(self, hole: Point) -> Pixel { midway(@at(hole), @at((hole.0, hole.1 + 1))) }

fn Picture.expect_circles(self, layer: Str, holes: [Point]) {
  expect @all(layer, "circle").map(circle => circle.centre()) == holes.map(hole => @at(hole))
}

fn Picture.is_written_on(self, text: Shape, hole: Point) -> Bool {
  text.points[0].x == @at(hole).x and 0 <= text.points[0].y - @at(hole).y <= baseline
}

fn Picture.expect_labelled_circles(self, layer: Str, holes: [Point]) {
  @expect_circles(layer, holes)
  labels = @all(layer, "text")
  expect labels.map(label => point(label.text)) == holes
  expect labels.all(label => @is_written_on(label, point(label.text)))
}

// `direction` is 1 if the numbers count up to the right, and -1 if they're mirrored.
fn Picture.expect_grid(self, bench: Bench, direction: Int) {
  expect (@rows.size, @columns.size) == (bench.rows, bench.columns)
  (first, holes) = (@at((1, 1)), holes_between((1, 1), (bench.rows, bench.columns)))
  expect holes.map(hole => @at(hole)) == holes.map(((row, column)) => Pixel {
    x: first.x + (column - 1) * pitch * direction,
    y: first.y + (row - 1) * pitch,
  })

  @expect_circles("holes", holes)
  expect @all("holes", "circle").map(circle => point(circle.text)) == holes

  strips = @all("strips", "rect")
  expect strips.size == bench.rows
  for index, strip in strips {
    (low, high) = strip.bounds()
    expect strip.centre() == midway(@at((index + 1, 1)), @at((index + 1, bench.columns)))
    expect high.x - low.x == bench.columns * pitch and high.y - low.y < pitch
  }
}

// Each clear area is shaded, behind everything else that's on the board.
fn Picture.expect_shading(self, bench: Bench) {
  shades = @all("clear", "rect")
  expect shades.size == bench.clear.size
  for index, (first, last) in bench.clear {
    (a, b) = (@at(first), @at(last))
    expect shades[index].bounds()
      == (
        Pixel { x: min(a.x, b.x) - pitch / 2, y: a.y - pitch / 2 },
        Pixel { x: max(a.x, b.x) + pitch / 2, y: b.y + pitch / 2 },
      )
  }

  start = @shapes.find_where(shape => shape.layer == "clear") else return
  (behind, shaded) = (@shapes[..start], @shapes[..start + shades.size])
  expect behind.all(shape => shape.layer is "" | "heading" | "rulers" | "strips")
  for shade in shades {
    expect stands_out(color_at(shaded, shade.centre()), color_at(behind, shade.centre()))
  }
}

// Each screw has a washer that's three holes wide, a 3.2 mm hole and a label. They can be seen, and
// are drawn before any hole or other mark, so they hide none.
fn Picture.expect_screws(self, bench: Bench) {
  @expect_circles("screws", bench.screws.flat_map(hole => [hole, hole]))
  widths = @all("screws", "circle").map(circle => circle.bounds().1.x - circle.bounds().0.x)
  expect widths == bench.screws.flat_map(_ => [3 * pitch - 2, pitch * 320 / 254])

  labels = @all("screws", "text")
  expect labels.map(label => point(label.text)) == bench.screws
  for index, hole in bench.screws {
    (at, (low, high)) = (@at(hole), labels[index].ink(halo: 0))
    expect midway(low, high).x == at.x and at.y - pitch / 2 < low.y and high.y < at.y
  }

  start = @shapes.find_where(shape => shape.layer == "screws") else return
  (behind, drawn) = (@shapes[..start], @shapes[..start + 3 * bench.screws.size])
  expect behind.all(shape => shape.layer is "" | "heading" | "rulers" | "strips" | "clear")
  unshaded = drawn.filter(shape => shape.layer != "clear")
  for hole in bench.screws {
    in_hole = Pixel { ..@at(hole), x: @at(hole).x + pitch / 4 }
    on_washer = Pixel { ..@at(hole), x: @at(hole).x + pitch * 3 / 4 }
    expect stands_out(color_at(@shapes, on_washer), color_at(behind, on_washer))
    expect stands_out(color_at(@shapes, in_hole), color_at(@shapes, on_washer))

    is_shaded = bench.clear.any(((first, last)) => holes_between(first, last).has(hole))
    expect (color_at(drawn, in_hole) != color_at(unshaded, in_hole)) == is_shaded
  }
}

// Each two labels of the board that run into each other. A part's name has a white edge.
pub fn Picture.clashes(self) -> List<(Text, Text)> {
  labels =
    @shapes.filter(shape => shape.tag == "text" and shape.layer is not "heading" | "checklist")
  inks = labels.map(label => label.ink(halo: if label.layer == "names" { 2 } else { 0 }))
  var clashes = List<(Text, Text)>()
  for i, (low, high) in inks {
    for j, (other_low, other_high) in inks[..i] {
      if max(low.x, other_low.x) < min(high.x, other_high.x)
          and max(low.y, other_low.y) < min(high.y, other_high.y) {
        clashes.push((labels[j].text, labels[i].text))
      }
    }
  }

  clashes
}

// Lines are wrapped in a picture, so this compares words.
fn Picture.expect_words(self, layer: Str, lines: [Str], skipped: Size = 0) {
  written = @all(layer, "text")[skipped..].map(text => text.text).join(" ")
  expect written == lines.map(line => line.trim_prefix("[ ] ").trim_prefix("- ")).join(" ")
}

fn Picture.expect_text(self, list: Str, side: Str, headings: [Str]) {
  sections = list.trim().split_text("\n\n").list()
  summary = sections[0].lines()
  expect @all("heading", "text")[0].text == "{summary[0]}: {side}"
  @expect_words("heading", summary[1..], skipped: 2)
  shown = sections[1..].filter(section => headings.any(heading => section.starts_with(heading)))
  @expect_words("checklist", shown.flat_map(section => section.lines()))
}

fn expect_copper_side(picture: Picture, bench: Bench) {
  picture.expect_grid(bench, -1)
  picture.expect_shading(bench)
  picture.expect_screws(bench)
  picture.expect_labelled_circles("joints", bench.pin_holes() + bench.wire_ends())
  picture.expect_labelled_circles("cuts", bench.drilled)
  scores = picture.all("cuts", "rect")
  expect scores.map(score => score.centre()) == bench.scored_after.map(hole => picture.after(hole))
  expect scores.all(score => is_across_one_strip(score))
  expect hidden_marks(picture.shapes, ["cuts", "joints"]) == []
}

fn is_across_one_strip(mark: Shape) -> Bool {
  (low, high) = mark.bounds()
  high.x - low.x < pitch / 4 and pitch / 2 < high.y - low.y <= pitch
}

fn expect_component_side(picture: Picture, bench: Bench) {
  picture.expect_grid(bench, 1)
  picture.expect_shading(bench)
  picture.expect_screws(bench)

  // A drilled hole has a cross, and a knife cut has one line.
  cuts = picture.all("cuts", "path")
  (crosses, scores) =
    (cuts.filter(cut => cut.strokes.size == 2), cuts.filter(cut => cut.strokes.size != 2))
  expect crosses.map(cross => cross.centre()) == bench.drilled.map(hole => picture.at(hole))
  expect scores.map(score => score.centre()) == bench.scored_after.map(hole => picture.after(hole))
  expect scores.all(score => is_across_one_strip(score))

  picture.expect_circles("jumpers", bench.wire_ends())
  expect picture.all("jumpers", "path")
      .flat_map(wire => wire.strokes)
      .map(line => (line.from, line.to))
    == bench.wires.map(((from, to)) => (picture.at(from), picture.at(to)))

  picture.expect_circles("leads", bench.pin_holes())
  named =
    bench.parts.filter(part => not part.is_reversible).flat_map(part => part.pins.entry_list())
  names = picture.all("leads", "text")
  expect names.map(name => name.text) == named.map(pin => pin.key)
  for index, pin in named { expect picture.is_written_on(names[index], pin.value) }
  expect hidden_marks(picture.shapes, ["jumpers", "leads"]) == []
}

pub fn expect_same_board(list: Str, above: Picture, below: Picture) {
  bench = build(list)
  expect above.clashes() == [] and below.clashes() == []
  expect_component_side(above, bench)
  above.expect_text(list, "Component side", ["Solder"])
  expect_copper_side(below, bench)
  below.expect_text(list, "Copper side", ["Keep", "Drill", "Cut", "Solder", "Check", "Fit"])
}
