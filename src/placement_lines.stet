// Reads the lines that say where things go.
part of circuit

fn is_placement(keyword: Str) -> Bool { keyword is "clear" }

fn Circuit.add_clear(edit self, words: [Str]) {
  if words.size is not 1 | 2 { fail mistake("expected clear HOLE or clear CORNER CORNER") }
  corners = words.map(word => parse_hole(word))
  @placements.push(:clear(Area.between(corners[0], corners[corners.size - 1])))
}

// Reads a label such as C12.
fn parse_hole(label: Str) -> Hole {
  split = label.bytes.find_where(byte => byte is not 'A'..='Z') else 0
  (letters, digits) = (label[..split], label[split..])
  if letters.is_empty()
      or digits.starts_with("0")
      or not digits.bytes.all(byte => byte.is_digit()) {
    fail mistake("expected a hole such as C12, but found {label}")
  }

  last = Hole { row: parts.max_length - 1, column: parts.max_length - 1 }
  row = List.filled_by(parts.max_length, row => row_label(row)).find_where(text => text == letters)
  if row is some(strip) and digits.parse_digits(10) is some(number) and number <= parts.max_length {
    return Hole { row: strip, column: number - 1 }
  }

  fail mistake("{label} is beyond strip or column {parts.max_length}, which meet at {last.label()}")
}
