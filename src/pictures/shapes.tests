// Works out where a viewer puts each shape of an SVG file, and in what colours. It knows only as
// much SVG as the pictures use, and fails the test at anything else. This is the tests' only reader
// of SVG, and those of a whole picture use it through proofreading.tests' Picture.
import unicode

pub data Pixel { x: Int, y: Int }

// An arc is half of an ellipse, and `apex` is its middle. A straight line has none.
pub data Stroke { from: Pixel, to: Pixel, apex: Pixel? = none }

// Red, green and blue, from 0 to 255.
pub type Color = [Int; 3]

pub data Paint {
  fill: Color? = [0, 0, 0],
  stroke: Color? = none,
  stroke_width: F64 = 1.0,
  opacity: F64 = 1.0,
}

// How far the stroke reaches to either side of an outline.
pub fn Paint.edge(self) -> F64 {
  if @stroke is none { 0.0 } else { @stroke_width / 2.0 }
}

pub data Shape {
  tag: Text,
  layer: Text,  // the id of the innermost group that has one
  item: Int,    // the same for all shapes that are directly in one group
  // Opposite corners of a rectangle or of a circle's square, a text's anchor, or a path's points.
  points: List<Pixel>,
  paint: Paint,
  strokes: List<Stroke> = [],
  text: Text = "",
  is_band: Bool = false,
  font_size: Int = 0,
  is_sideways: Bool = false,
  is_centred: Bool = false,
}

// The top left and bottom right corners of the box around it.
pub fn Shape.bounds(self) -> (Pixel, Pixel) {
  var low = @points[0], high = @points[0]
  for point in @points {
    low = Pixel { x: min(low.x, point.x), y: min(low.y, point.y) }
    high = Pixel { x: max(high.x, point.x), y: max(high.y, point.y) }
  }

  (low, high)
}

pub fn Shape.centre(self) -> Pixel { midway(@bounds().0, @bounds().1) }

// The corners of the ink of a text, and `halo` pixels around it. A monospaced letter is three
// fifths of its size wide, and a capital is four fifths of it tall.
pub fn Shape.ink(self, halo: Int) -> (Pixel, Pixel) {
  at = @points[0]
  half = (unicode.display_width(@text) * @font_size * 3).ceil_div(10)
  (before, after) = if @is_centred { (half + halo, half + halo) } else { (halo, 2 * half + halo) }
  above = (@font_size * 4).ceil_div(5) + halo
  if @is_sideways {
    (Pixel { x: at.x - above, y: at.y - after }, Pixel { x: at.x + halo, y: at.y + before })
  } else {
    (Pixel { x: at.x - before, y: at.y - above }, Pixel { x: at.x + after, y: at.y + halo })
  }
}

pub fn midway(a: Pixel, b: Pixel) -> Pixel { Pixel { x: (a.x + b.x) / 2, y: (a.y + b.y) / 2 } }

data Frame {
  layer: Text = "",
  item: Int = 0,
  origin: Pixel = Pixel { x: 0, y: 0 },
  degrees: Int = 0,
  font_size: Int = 13,
  is_centred: Bool = false,
  paint: Paint = Paint {},
}

fn Frame.place(self, x: Int, y: Int) -> Pixel {
  (sine, cosine) = (F64(@degrees).to_radians().sin(), F64(@degrees).to_radians().cos())
  Pixel {
    x: @origin.x + whole(F64(x) * cosine - F64(y) * sine),
    y: @origin.y + whole(F64(x) * sine + F64(y) * cosine),
  }
}

fn whole(value: F64) -> Int { value.round().to_int() else panic("it's finite") }

fn color_of(text: Str) -> Color? {
  if text == "none" { return none }
  if text == "white" { return [255, 255, 255] }
  digits = text.strip_prefix("#")?.parse_digits(16) else panic("unknown colour {text}")
  match text.size {
    4 => [digits / 256 * 17, digits / 16 % 16 * 17, digits % 16 * 17]
    7 => [digits / 65536, digits / 256 % 256, digits % 256]
    else => panic("unknown colour {text}")
  }
}

fn Paint.entered(self, element: Str) -> Paint {
  var paint = self
  if attribute(element, "fill") is some(color) { paint.fill = color_of(color) }
  if attribute(element, "stroke") is some(color) { paint.stroke = color_of(color) }
  if attribute(element, "stroke-width") is some(width) {
    paint.stroke_width = width.to_float() else panic("{width} isn't a width")
  }

  if attribute(element, "opacity") is some(share) {
    paint.opacity *= share.to_float() else panic("{share} isn't an opacity")
  }

  paint
}

// Any other, such as a mask or display, might hide a shape without this file knowing.
const known_attributes: List<Text> = """
  xmlns viewBox id class transform x y width height rx cx cy r d fill stroke stroke-width
  stroke-linecap stroke-linejoin paint-order font-family font-size font-weight text-anchor opacity
  """.words()
  .map(name => "{name}")

fn Frame.entered(self, element: Str) -> Frame {
  for word in element.words() {
    if word.cut('=') is (name, some(_)) { expect known_attributes.has(name) }
  }

  var frame = Frame { ..self, layer: attribute(element, "id") else @layer }
  frame.paint = @paint.entered(element)
  if attribute(element, "text-anchor") is some(anchor) {
    expect anchor == "middle"
    frame.is_centred = true
  }

  if attribute(element, "font-size") is not none { frame.font_size = number(element, "font-size") }
  for step in (attribute(element, "transform") else "").split(')') {
    (name, some(arguments)) = step.trim().cut('(') else continue
    match (name, numbers(arguments)) {
      ("translate", [x, y]) => frame.origin = frame.place(x, y)
      ("rotate", [degrees]) => frame.degrees += degrees
      else => panic("unknown transform {step}")
    }
  }

  frame
}

fn attribute(element: Str, name: Str) -> Str? { element.cut_text(" {name}=\"").1?.cut('"').0 }

fn number(element: Str, name: Str) -> Int {
  value = attribute(element, name) else panic("there's no {name} in {element}")
  value.to_int() else panic("{name} isn't a number")
}

fn number_or_zero(element: Str, name: Str) -> Int {
  if attribute(element, name) is none { 0 } else { number(element, name) }
}

fn numbers(text: Str) -> List<Int> {
  text.words().map(word => word.to_int() else panic("{word} isn't a number"))
}

fn unescaped(text: Str) -> Text {
  text.replace("&#39;", "'").replace("&lt;", "<").replace("&gt;", ">").replace("&amp;", "&")
}

// In the order that they're drawn.
pub fn shapes_of(svg: Str) -> List<Shape> {
  var shapes = List<Shape>(), frames: List<Frame> = [Frame {}]
  for index, piece in svg.replace("'", "\"").split('<').list() {
    (element, some(text)) = piece.cut('>') else continue
    frame = frames[frames.size - 1].entered(element)
    match element.cut(' ').0 {
      "g" => frames.push(Frame { ..frame, item: index })
      "/g" => frames.truncate(frames.size - 1)
      "title" => shapes[shapes.size - 1].text = text
      "svg" | "/svg" | "/text" | "/title" | "/circle" => {}
      else => shapes.push(Shape { ..shape_of(element, frame), text: unescaped(text.trim()) })
    }
  }

  expect frames.size == 1
  shapes
}

fn shape_of(element: Str, frame: Frame) -> Shape {
  tag = element.cut(' ').0
  var shape = Shape { tag, layer: frame.layer, item: frame.item, points: [], paint: frame.paint }
  (x, y) = (number_or_zero(element, "x"), number_or_zero(element, "y"))
  match tag {
    "text" => {
      expect frame.degrees is 0 | -90 and frame.font_size > 0
      shape.points = [frame.place(x, y)]
      (shape.font_size, shape.is_sideways) = (frame.font_size, frame.degrees != 0)
      shape.is_centred = frame.is_centred
    }
    "rect" => {
      (width, height) = (number(element, "width"), number(element, "height"))
      expect width > 0 and height > 0
      shape.points = [frame.place(x, y), frame.place(x + width, y + height)]
      shape.is_band = attribute(element, "class") == "band"
    }
    "circle" => {
      (cx, cy, r) =
        (number_or_zero(element, "cx"), number_or_zero(element, "cy"), number(element, "r"))
      expect r > 0
      shape.points = [frame.place(cx - r, cy - r), frame.place(cx + r, cy + r)]
    }
    "path" => {
      shape.strokes = strokes_of(attribute(element, "d") else panic("a path has a d"), frame)
      shape.points =
        shape.strokes.flat_map(stroke => [stroke.from, stroke.apex else stroke.to, stroke.to])
    }
    else => panic("unknown element {tag}")
  }

  shape
}

fn strokes_of(path: Str, frame: Frame) -> List<Stroke> {
  var spaced = ""
  for char in path.chars {
    spaced.add(if char is 'a'..='z' | 'A'..='Z' { ";{char} " } else { "{char}" })
  }

  var strokes = List<Stroke>(), x = 0, y = 0, start = (0, 0)
  for command in spaced.split(';') {
    (letter, some(arguments)) = command.cut(' ') else continue
    from = frame.place(x, y)
    var apex: Pixel? = none
    match (letter, numbers(arguments)) {
      ("M", [to_x, to_y]) => (x, y) = (to_x, to_y)
      ("m" | "l", [dx, dy]) => (x, y) = (x + dx, y + dy)
      ("H", [to_x]) => x = to_x
      ("V", [to_y]) => y = to_y
      ("v", [dy]) => y += dy
      ("z", []) => (x, y) = start
      ("a", [x_radius, y_radius, 0, 0, sweep, dx, 0]) => {
        // A sweep of 1 is clockwise, which is over the top from left to right.
        expect dx.abs() == 2 * x_radius
        apex = frame.place(
          x + dx / 2,
          if (sweep == 1) == (dx > 0) { y - y_radius } else { y + y_radius },
        )
        x += dx
      }
      else => panic("unknown path command {command}")
    }

    if letter is "M" | "m" {
      start = (x, y)
    } else {
      strokes.push(Stroke { from, to: frame.place(x, y), apex })
    }
  }

  strokes
}

test "a shape is turned clockwise, and then moved" {
  shapes = shapes_of(
    "<g id='a' transform='translate(100 0)'><g transform='translate(0 50) rotate(90)'><path d='M0 0a5 3 0 0 1 10 0'/></g></g>"
  )
  expect shapes.map(shape => shape.layer) == ["a"]
  expect shapes[0].strokes == [
    Stroke {
      from: Pixel { x: 100, y: 50 },
      to: Pixel { x: 100, y: 60 },
      apex: Pixel { x: 103, y: 55 },
    },
  ]
}
