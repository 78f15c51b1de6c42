// Reads the lines that say where things go.
part of circuit

// A line can only add to a conflict, so the first that can't be obeyed along with those above it is
// the latest one of its conflict. `lines` has the line of each placement.
fn Circuit.check_placements(self, lines: [Line]) {
  require lines.size == @placements.size

  if @conflict_up_to(@placements.size) is none { return }
  latest = List
    .filled_by(@placements.size, index => index + 1)
    .partition_point(count => @conflict_up_to(count) is none)
  reason = @conflict_up_to(latest + 1) else panic("the conflict starts at some line")
  fail invalid(lines[latest], reason)
}

fn Circuit.conflict_up_to(self, count: Size) -> Text? {
  _ = groups_of(@parts, @placements[..count]) catch e { return e.reason }
  none
}

fn Circuit.add_fix(edit self, words: [Str]) {
  [name, ..] = words else fail mistake("expected fix PART PIN=HOLE PIN=HOLE ...")
  part = find_part(@parts, name)
  if @placements.any(other => other is :fix(fix) and fix.part == part) {
    fail mistake("{name} is fixed already")
  }

  var pins = List<FixedPin>()
  for word in words[1..] {
    (pin_name, some(label)) =
      word.cut_last('=') else fail mistake("expected PIN=HOLE for {name}, but found {word}")
    pin = find_pin(@parts[part], pin_name)
    if pins.any(fixed => fixed.pin == pin) { fail mistake("{name}.{pin_name} is given two holes") }
    pins.push(FixedPin {
      pin,
      hole: parse_hole(label) catch e { fail mistake("{name}.{pin_name}: {e.reason}") },
    })
  }

  needed = min(@parts[part].pins.size, 2)
  if pins.size < needed {
    fail mistake("expected PIN=HOLE for {needed.with_noun("pin", "pins")} of {name}")
  }

  @placements.push(:fix(Fix { part, pins }))
}

fn Circuit.add_edge(edit self, words: [Str]) {
  if words.size is not 2 | 3 {
    fail mistake("expected edge PART SIDE or edge PART SIDE front=SIDE")
  }

  name = words[0]
  part = find_part(@parts, name)
  if @placements.any(other => other is :edge(edge) and edge.part == part) {
    fail mistake("{name} has an edge already")
  }

  var edge = Edge { part, side: parse_side(name, words[1]), front: none }
  if words.get(2) is some(word) {
    side = word.strip_prefix("front=")
      else fail mistake("expected front=SIDE for {name}, but found {word}")
    edge.front = parse_side(name, side)
  }

  @placements.push(:edge(edge))
}

fn parse_side(part_name: Str, word: Str) -> Side {
  Side.from_name(word)
    else fail mistake("expected left, right, top or bottom for {part_name}, but found {word}")
}

fn Circuit.add_row(edit self, words: [Str]) {
  [direction, pitch, _, _, ..] =
    words else fail mistake("expected row right|down PITCH PART PART ...")
  step = match direction {
    "right" => Hole { row: 0, column: parse_length(pitch) }
    "down" => Hole { row: parse_length(pitch), column: 0 }
    else => fail mistake("a row runs right or down, not {direction}")
  }

  var members = List<Size>()
  for name in words[2..] {
    part = find_part(@parts, name)
    if members.has(part) or @placements.any(other => other is :row(row) and row.parts.has(part)) {
      fail mistake("{name} is in a row already")
    }

    members.push(part)
  }

  first = @parts[members[0]]
  unlike =
    members.filter(part => @parts[part].kind != first.kind or @parts[part].shape != first.shape)
  if not unlike.is_empty() {
    names = unlike.map(part => @parts[part].name).join(", ")
    fail mistake(
      "{names} can't be in a row with {first.name}, which has another kind, pin positions, span or body"
    )
  }

  @placements.push(:row(Row { parts: members, step }))
}

fn Circuit.add_clear(edit self, words: [Str]) {
  if words.size is not 1 | 2 { fail mistake("expected clear HOLE or clear CORNER CORNER") }
  corners = words.map(word => parse_hole(word))
  @placements.push(:clear(Area.between(corners[0], corners[corners.size - 1])))
}

fn Circuit.add_screw(edit self, words: [Str]) {
  [label] = words else fail mistake("expected screw HOLE")
  @placements.push(:screw(parse_hole(label)))
}

const strip_labels: List<Text> = List.filled_by(parts.max_length, row => row_label(row))

// Reads a label such as C12.
fn parse_hole(label: Str) -> Hole {
  split = label.bytes.find_where(byte => byte is not 'A'..='Z') else 0
  (letters, digits) = (label[..split], label[split..])
  if letters.is_empty()
      or digits.starts_with("0")
      or not digits.bytes.all(byte => byte.is_digit()) {
    fail mistake("expected a hole such as C12, but found {label}")
  }

  last = Hole { row: parts.max_length - 1, column: parts.max_length - 1 }
  row = strip_labels.find_where(text => text == letters)
  if row is some(strip) and digits.parse_digits(10) is some(number) and number <= parts.max_length {
    return Hole { row: strip, column: number - 1 }
  }

  fail mistake("{label} is beyond strip or column {parts.max_length}, which meet at {last.label()}")
}
