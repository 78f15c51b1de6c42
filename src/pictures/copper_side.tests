import ../samples { sample_layout }
import ./reading { circle_labels, content, elements, group, label_at, number }

test "the picture is mirrored, with column 1 on the right" {
  picture = svg(sample_layout(has_jumpers: true))
  expect label_at(picture, 16, 16) == "A7"
  expect label_at(picture, 16 + 6 * 32, 16 + 3 * 32) == "D1"
}

test "joints and cuts are where the checklist has them" {
  picture = svg(sample_layout(has_jumpers: true))
  expect circle_labels(picture, "joints").join(" ") == "A1 B1 C1 A2 A6 C4 C3 A7 D7 C2 D2"
  expect circle_labels(picture, "cuts") == ["A4"]
  middle = number(elements(group(picture, "cuts"), "rect")[0], "x") + 3
  expect (label_at(picture, middle - 16, 80), label_at(picture, middle + 16, 80)) == ("C4", "C3")
}

test "a label that's written on the board agrees with the rulers" {
  picture = svg(sample_layout(has_jumpers: true))
  id = each("holes", "joints", "cuts")
  expect elements(group(picture, id), "circle").map(circle => content(circle))
    == circle_labels(picture, id)
}

test "the picture has the checklist, the verdict and an escaped title" {
  layout = sample_layout(has_jumpers: false)
  picture = svg(layout)
  expect checklist.sections(layout)
    .all(section => section.steps.all(step => picture.contains(">{step}<")))
  expect picture.contains("INCOMPLETE") and picture.contains("Net OUT is in 2 pieces")
  expect picture.contains("Lamp &lt;&amp;&gt; switch")
}
