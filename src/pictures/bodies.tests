// People fit parts by the component-side picture, so each body has to be drawn where the real part
// is, and the same way round.
import ../bench { Bench, Fitted }
import ../stock { Leaded, Stock }
import ./proofreading { Picture }
import ./shapes { Pixel, Shape, midway }
import ./sheet { pitch }

// `stock` has the kind of each of the bench's parts.
pub fn expect_true_bodies(picture: Picture, bench: Bench, stock: [Stock]) {
  bodies = picture.shapes.filter(shape => shape.layer == "bodies").chunks_by(shape => shape.item)
  names = picture.all("names", "text")
  expect bodies.size == stock.size and names.size == stock.size
  for index, part in bench.parts {
    holes = stock[index].body_at(part)
    (first, last) =
      (picture.at(holes.min() else panic("no body")), picture.at(holes.max() else panic("no body")))
    if stock[index].leaded() is some(leaded) {
      expect_leaded_body(picture, bodies[index], part, leaded)
    } else {
      expect_rigid_body(picture, bodies[index], part, stock[index], first, last)
    }

    // A name is on its body or just beside it, with its baseline short of the next hole.
    (name, slack) = (names[index], pitch * 3 / 4)
    expect name.text.cut(' ').0 == part.name and name.font_size >= 10
    expect first.x - slack <= name.points[0].x <= last.x + slack
    expect first.y - slack <= name.points[0].y <= last.y + slack
  }
}

// A body is drawn a little small, to leave a gap. `rows` and `columns` are its real size.
fn expect_outline(outline: Shape, centre: Pixel, rows: Int, columns: Int) {
  (low, high) = outline.bounds()
  expect outline.centre() == centre
  expect (rows - 1) * pitch < high.y - low.y <= rows * pitch
  expect (columns - 1) * pitch < high.x - low.x <= columns * pitch
}

fn distance(a: Pixel, b: Pixel) -> Int { (a.x - b.x).abs() + (a.y - b.y).abs() }

fn expect_leaded_body(picture: Picture, shapes: [Shape], part: Fitted, leaded: Leaded) {
  [leads, outline, ..] = shapes else panic("{part.name} needs leads and a body")
  (a, b) = (picture.at(part.pins.values()[0]), picture.at(part.pins.values()[1]))
  expect leads.strokes.map(line => (line.from, line.to)) == [(a, b)]
  if part.stands_on is some(hole) {
    expect_outline(outline, picture.at(hole), leaded.width, leaded.width)
  } else if a.y == b.y {
    expect_outline(outline, midway(a, b), leaded.width, leaded.length)
  } else {
    expect_outline(outline, midway(a, b), leaded.length, leaded.width)
  }

  // Only a diode that's lying down has a band, all of which is on the cathode's half of the body.
  has_band = leaded.is_axial and part.pins.has("K") and part.stands_on is none
  expect shapes[2..].map(shape => shape.is_band) == if has_band { [true] } else { [] }
  for band in shapes[2..] {
    (cathode, anode) = (picture.at(part.hole_of("K")), picture.at(part.hole_of("A")))
    (low, high) = outline.bounds()
    expect band.points.all(corner => distance(corner, cathode) < distance(corner, anode))
    expect band.points.all(corner => low.x <= corner.x <= high.x and low.y <= corner.y <= high.y)
  }
}

// `first` and `last` are the top left and bottom right holes under the real body.
fn expect_rigid_body(
  picture: Picture,
  shapes: [Shape],
  part: Fitted,
  stock: Stock,
  first: Pixel,
  last: Pixel,
) {
  outline = shapes[0]
  expect_outline(
    outline,
    midway(first, last),
    (last.y - first.y) / pitch + 1,
    (last.x - first.x) / pitch + 1,
  )

  pins = part.pins.values().map(hole => picture.at(hole))
  is_dip = stock.settings.starts_with("dip")
  expect shapes.size == if is_dip { 2 } else { 1 }
  if is_dip { expect_notch(shapes[1], outline, pins) }
  if stock == :transistor { expect_flat_face(outline, pins) }
}

// The unit step from one pixel toward another that's level with it or straight above or below.
fn heading(from: Pixel, to: Pixel) -> (Int, Int) {
  ((to.x - from.x).sign(), (to.y - from.y).sign())
}

// The notch is bitten out of the end that's between the first pin and the last.
fn expect_notch(notch: Shape, outline: Shape, pins: [Pixel]) {
  [arc] = notch.strokes else panic("a notch is one arc")
  (mouth, end) = (midway(arc.from, arc.to), midway(pins[0], pins[pins.size - 1]))
  inward = heading(pins[0], pins[1])
  (low, high) = outline.bounds()
  expect mouth.x == low.x or mouth.x == high.x or mouth.y == low.y or mouth.y == high.y
  expect heading(mouth, end) == inward and heading(mouth, arc.apex else mouth) == inward
}

// README.md: the pins go from left to right as you face the flat side, leads down.
fn expect_flat_face(outline: Shape, pins: [Pixel]) {
  [apex] = outline.strokes.filter_map(stroke => stroke.apex) else panic("the back is one arc")
  flat = outline.strokes
      .filter(stroke => stroke.apex is none)
      .max_by(line => distance(line.from, line.to))
    else panic("the face is a line")
  (ahead_x, ahead_y) = heading(midway(flat.from, flat.to), pins[1])
  expect heading(pins[1], apex) == (ahead_x, ahead_y)

  // Someone who looks up the page has their right hand toward its right.
  expect heading(pins[0], pins[2]) == (-ahead_y, ahead_x)
}
