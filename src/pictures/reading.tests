// Reads a picture back as a person would, by its rulers.

// What's inside the group that has this id.
pub fn group(svg: Str, id: Str) -> Text {
  after = svg.replace("'", "\"").cut_text("<g id=\"{id}\"").1.map(rest => "{rest}")
    else panic("there's no group {id}")
  "{after.cut_text("</g>").0}"
}

// The elements with this tag, each as far as the end of its line.
pub fn elements(markup: Str, tag: Str) -> List<Text> {
  markup.lines().filter_map(line => line.cut_text("<{tag} ").1.map(rest => " {rest}"))
}

pub fn number(element: Str, attribute: Str) -> Int {
  value = element.cut_text(" {attribute}=\"").1 else panic("there's no {attribute} in {element}")
  value.cut('"').0.to_int() else panic("{attribute} isn't a number")
}

// The label that the rulers give to the hole that's centred at x, y. Opposite rulers have to agree.
pub fn label_at(svg: Str, x: Int, y: Int) -> Text {
  marks = elements(group(svg, "rulers"), "text")
  letters = marks.filter(mark => number(mark, "y") == y + 4).map(mark => content(mark))
  digits = marks.filter(mark => number(mark, "x") == x).map(mark => content(mark))
  expect letters.size == 2 and letters[0] == letters[1]
  expect digits.size == 2 and digits[0] == digits[1]
  letters[0] + digits[0]
}

// The first text that's inside or after the element.
pub fn content(element: Str) -> Text { "{element.cut_text("</").0.cut_last('>').1 else ""}" }

// The labels of a group's circles, by the rulers.
pub fn circle_labels(svg: Str, id: Str) -> List<Text> {
  elements(group(svg, id), "circle")
    .map(circle => label_at(svg, number(circle, "cx"), number(circle, "cy")))
}
