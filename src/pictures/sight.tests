// Works out which marks of a picture a person can see, by painting it a pixel at a time.
import ./shapes { Color, Pixel, Shape, Stroke, shapes_of }

// Two colours are told apart if their red, green or blue differs by this much, out of 255.
const least_contrast = 48

pub fn stands_out(color: Color, background: Color) -> Bool {
  any channel in 0..3 {
    (color[channel] - background[channel]).abs() >= least_contrast
  }
}

// A shape, and the box that holds all of its paint.
data Patch { shape: Shape, low: Pixel, high: Pixel }

fn Patch.new(shape: Shape) -> Patch {
  edge = shape.paint.edge().ceil().to_int() else panic("it's finite")
  (low, high) = if shape.tag == "text" { shape.ink(halo: 0) } else { shape.bounds() }
  Patch {
    shape,
    low: Pixel { x: low.x - edge, y: low.y - edge },
    high: Pixel { x: high.x + edge, y: high.y + edge },
  }
}

fn Patch.meets(self, other: Patch) -> Bool {
  max(@low.x, other.low.x) < min(@high.x, other.high.x)
    and max(@low.y, other.low.y) < min(@high.y, other.high.y)
}

// How far a point is outside the box, or less than 0 if it's inside.
fn distance_to_box(box: (Pixel, Pixel), x: F64, y: F64) -> F64 {
  (low, high) = box
  max(max(F64(low.x) - x, x - F64(high.x)), max(F64(low.y) - y, y - F64(high.y)))
}

fn distance_to_line(line: Stroke, x: F64, y: F64) -> F64 {
  (dx, dy) = (F64(line.to.x - line.from.x), F64(line.to.y - line.from.y))
  (across, down) = (x - F64(line.from.x), y - F64(line.from.y))
  along = ((across * dx + down * dy) / (dx * dx + dy * dy)).clamp(0.0, 1.0)
  (across - along * dx).hypot(down - along * dy)
}

// Text, and a path with a curve, are taken to fill their whole box. Other paths are just lines.
fn distance_to(shape: Shape, x: F64, y: F64) -> F64 {
  match shape.tag {
    "text" => distance_to_box(shape.ink(halo: 0), x, y)
    "circle" => {
      (centre, radius) = (shape.centre(), shape.centre().x - shape.bounds().0.x)
      (x - F64(centre.x)).hypot(y - F64(centre.y)) - F64(radius)
    }
    "path" if shape.strokes.all(line => line.apex is none) => shape.strokes
        .map(line => distance_to_line(line, x, y))
        .min_by(distance => distance)
      else panic("a path has a line")
    else => distance_to_box(shape.bounds(), x, y)
  }
}

// The colour that the shape gives to the middle of a pixel, if any.
fn paint_at(shape: Shape, pixel: Pixel) -> Color? {
  distance = distance_to(shape, F64(pixel.x) + 0.5, F64(pixel.y) + 0.5)
  if shape.tag == "text" and distance < 0.0 { return shape.paint.fill }
  if distance.abs() < shape.paint.edge() { return shape.paint.stroke }
  if distance < 0.0 { shape.paint.fill } else { none }
}

// The colour of a pixel once all of these shapes are painted, the first of which is the page.
pub fn color_at(shapes: [Shape], pixel: Pixel) -> Color {
  var color: Color = [0, 0, 0]
  for shape in shapes {
    if paint_at(shape, pixel) is some(paint) { color = blended(paint, shape.paint.opacity, color) }
  }

  color
}

fn blended(top: Color, opacity: F64, under: Color) -> Color {
  var color = under
  for channel in 0..3 {
    color[channel] += (F64(top[channel] - under[channel]) * opacity).to_int()
      else panic("it's finite")
  }

  color
}

// Nothing is drawn over any of it, and more than half of it stands out from what's behind it.
fn is_in_sight(mark: Patch, behind: [Shape], ahead: [Shape]) -> Bool {
  var painted = 0, distinct = 0
  for y in mark.low.y..mark.high.y {
    for x in mark.low.x..mark.high.x {
      pixel = Pixel { x, y }
      color = paint_at(mark.shape, pixel) else continue
      if ahead.any(shape => paint_at(shape, pixel) is not none) { return false }
      background = color_at(behind, pixel)
      painted += 1
      if stands_out(blended(color, mark.shape.paint.opacity, background), background) {
        distinct += 1
      }
    }
  }

  2 * distinct > painted
}

// How many of the next shapes belong on top of this one: a circle's label, or a wire's two ends.
fn own_shapes(mark: Shape, later: [Shape]) -> Int {
  tags = later.first_items(2).filter(shape => shape.layer == mark.layer).map(shape => shape.tag)
  match (mark.tag, tags) {
    ("circle", ["text", ..]) => 1
    ("path", ["circle", "circle"]) => 2
    else => 0
  }
}

// The shapes in these layers that can't be seen, each as its layer, its tag and where it is.
pub fn hidden_marks(shapes: [Shape], layers: [Str]) -> List<Text> {
  patches = shapes.map(shape => Patch(shape))
  var hidden = List<Text>()
  for index, mark in patches {
    if not layers.has(mark.shape.layer) { continue }
    behind = patches[..index].filter(patch => patch.meets(mark)).map(patch => patch.shape)
    own = own_shapes(mark.shape, shapes[index + 1..])
    var ahead =
      patches[index + 1 + own..].filter(patch => patch.meets(mark)).map(patch => patch.shape)

    // A part's name may lap over the disc behind a label. The label is a mark too, and stays clear.
    if mark.shape.tag == "circle" and own > 0 { ahead.retain(shape => shape.layer != "names") }
    if not is_in_sight(mark, behind, ahead) {
      at = mark.shape.centre()
      hidden.push("{mark.shape.layer} {mark.shape.tag} at {at.x},{at.y}")
    }
  }

  hidden
}

test "a mark is hidden by its colour, or by anything that's drawn over it" {
  (paint, later, is_hidden) = each(
    ("fill='#c01818'", "", false),
    ("fill='#c01818'", "<rect x='30' width='9' height='40'/>", false),
    ("fill='#c01818'", "<rect x='28' width='9' height='40'/>", true),
    ("fill='#c01818'", "<path d='M33 0V40' stroke='white' stroke-width='9'/>", true),
    ("fill='#c01818'", "<text x='20' y='24'>R1</text>", true),
    ("fill='#dc9558'", "", true),
    ("fill='#d89050' stroke='#444'", "", true),
    ("fill='none'", "", true),
    ("fill='#c01818' opacity='0.1'", "", true),
  )
  strip = "<rect width='40' height='40' fill='#dc9558'/>"
  shapes = shapes_of("{strip}<g id='cuts' {paint}><circle cx='20' cy='20' r='10'/></g>{later}")
  expect hidden_marks(shapes, ["cuts"]) == if is_hidden { ["cuts circle at 20,20"] } else { [] }
}
