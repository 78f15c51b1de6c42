import ../board { Board }
import ../circuit { parse }
import ../holes { Turn }
import ../layout { inspect }
import ../samples { sample_layout }
import ../search/planner
import ../stock { Stock }
import ./copper_side
import ./proofreading { Picture }
import ./shapes { shapes_of }
import ./sight { hidden_marks }

test "leads and jumpers are where the checklist has them" {
  picture = Picture(svg(sample_layout(has_jumpers: true)))
  expect picture.label_at(picture.on_board(16, 16)) == "A1"
  expect picture.circle_labels("leads").join(" ") == "A1 B1 C1 A2 A6 C4 C3"
  expect picture.circle_labels("jumpers").join(" ") == "A7 D7 C2 D2"
  expect picture.all("leads", "text").map(name => name.text) == ["IN", "SPARE", "OUT", "A", "K"]
}

test "a hole has the same label on both sides of the board" {
  layout = sample_layout(has_jumpers: true)
  (above, below) = (Picture(svg(layout)), Picture(copper_side.svg(layout)))
  (circles, corner) = (above.all("holes", "circle"), above.on_board(0, 0))
  expect circles.size == 4 * 7
  for circle in circles {
    (x, y) = (circle.centre().x - corner.x, circle.centre().y - corner.y)
    expect above.label_at(circle.centre()) == circle.text
    expect below.label_at(below.on_board(7 * pitch - x, y)) == circle.text
  }
}

test "an incomplete layout says so" {
  expect svg(sample_layout(has_jumpers: false)).contains("INCOMPLETE")
}

test "a diode's band is at its cathode, whichever pin that is" {
  (pins, is_near_first_lead) = each(("A,K", false), ("K,A", true))
  length = each(1, 2, 3)
  diode = parse("part D1 diode pins={pins} body={length}x1").parts[0]
  view = View { face: :component, rows: 1, columns: 5 }
  drawing = body(view, diode, Pose { origin: Hole { row: 0, column: 0 }, span: 4 })
  band = shapes_of(drawing.xml()).first_where(shape => shape.is_band) else panic("there's a band")
  expect (band.bounds().0.x < view.x(2)) == is_near_first_lead
}

test "a part's name doesn't hide a pin's name, its neighbour's name or a ruler" {
  (text, origins) = each(
    ("part RV1 custom pins=.,W,.;A,.,B", [(0, 0)]),
    ("part R1 resistor span=1\npart TP1 header pins=1", [(1, 1), (2, 1)]),
    ("part TP1 header pins=1", [(0, 0)]),
  )
  requested = parse(text)
  poses = List.filled_by(origins.size, index => Pose {
    origin: Hole { row: origins[index].0, column: origins[index].1 },
    span: requested.parts[index].spans().0,
  })

  layout = inspect(requested, Board { rows: 3, columns: 3, poses, jumpers: [], cuts: [] })
    else panic("the parts have room")
  expect Picture(svg(layout)).clashes() == []
}

test "a part's name doesn't hide a lead that has no name" {
  settings = each(
    "R1 resistor span=1",
    "R2 resistor span=3 value=4k7_halfwatt",
    "C1 capacitor span=1 value=10n",
    "C2 capacitor span=2 value=100nF",
    "CBYPASS capacitor span=1",
  )
  requested = parse("part {settings}")
  (turn, span) = (each(Turn.all), requested.parts[0].spans().0)
  pose = Pose { origin: Hole { row: 3, column: 3 }, turn, span }
  layout = inspect(requested, Board { rows: 7, columns: 7, poses: [pose], jumpers: [], cuts: [] })
    else panic("the part has room")
  expect hidden_marks(Picture(svg(layout)).shapes, ["leads"]) == []
}

type Letters = Int where 0 <= it <= 16

// A part, and how many letters its name, its value and its pins' names are padded with.
data Wordy { stock: Stock, name: Letters, value: Letters, pins: Letters }
type WordyParts = List<Wordy> where 1 <= it.size <= 8

test "labels keep clear of each other and of leads, however long and however tightly packed" (
  wordy: WordyParts,
  seed: u8,
) {
  set_time_limit(120s)

  var text = ""
  for index, part in wordy {
    name = "P{index}{"n".repeat(part.name)}"
    text.add("part {name} {part.stock.settings} value={"v".repeat(part.value)}\n")
  }

  var requested = parse(text)
  for index, part in wordy {
    for edit pin in requested.parts[index].pins { pin.name.add("p".repeat(part.pins)) }
  }

  picture = Picture(svg(planner.plan(requested, seed, 0)))
  expect picture.clashes() == []
  expect hidden_marks(picture.shapes, ["leads"]) == []
}
