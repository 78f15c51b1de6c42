import ../samples { sample_layout }
import ./proofreading { Picture }
import ./shapes { Pixel }

fn sample_picture() -> Picture { Picture(svg(sample_layout(has_jumpers: true))) }

test "the picture is mirrored, with column 1 on the right" {
  picture = sample_picture()
  expect picture.label_at(picture.on_board(16, 16)) == "A7"
  expect picture.label_at(picture.on_board(16 + 6 * 32, 16 + 3 * 32)) == "D1"
}

test "joints and cuts are where the checklist has them" {
  picture = sample_picture()
  expect picture.circle_labels("joints").join(" ") == "A1 B1 C1 A2 A6 C4 C3 A7 D7 C2 D2"
  expect picture.circle_labels("cuts") == ["A4"]
  score = picture.all("cuts", "rect")[0].centre()
  beside = [-16, 16].map(offset => picture.label_at(Pixel { ..score, x: score.x + offset }))
  expect beside == ["C4", "C3"]
}

test "a label that's written on the board agrees with the rulers" {
  picture = sample_picture()

  // A hole's label is the title of its circle.
  (layer, tag) = each(("holes", "circle"), ("joints", "text"), ("cuts", "text"))
  expect picture.all(layer, tag).map(label => label.text) == picture.circle_labels(layer)
}

test "the picture has the checklist, the verdict and an escaped title" {
  layout = sample_layout(has_jumpers: false)
  picture = svg(layout)
  expect checklist.sections(layout)
    .all(section => section.steps.all(step => picture.contains(">{step}<")))
  expect picture.contains("INCOMPLETE") and picture.contains("Net OUT is in 2 pieces")
  expect picture.contains("Lamp &lt;&amp;&gt; switch")
}
