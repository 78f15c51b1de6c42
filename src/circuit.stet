// A circuit, and the text file that describes one. README.md gives the format.
part placement_lines

import unicode
import ./fitting { can_stand }
import ./groups { groups_of }
import ./holes { Area, Hole, Side, row_label }
import ./parts { Flexible, Kind, Length, Part, Pin, Rigid, Shape }
import ./placements { Edge, Fix, FixedPin, Placement, Row }
import ./source_lines { Line, lines_of }

pub data BoardSize { rows: Int, columns: Int }

// Pins have to be joined if, and only if, they name the same net.
pub data Circuit {
  title: Text = "",
  largest_board: BoardSize? = none,
  parts: List<Part> = [],
  placements: List<Placement> = [],  // in the file's order
}

// Each pin that's in a net shares it with another.
pub spec fn has_no_lone_pin(circuit: Circuit) -> Bool {
  pins = circuit.parts.flat_map(part => part.pins)
  every pin in pins {
    pin.net is none or pins.count(other => other.net == pin.net) >= 2
  }
}

// `line` is none for a mistake in the file as a whole.
pub data InvalidCircuit { line: Int?, reason: Text }

data Mistake { reason: Text }

fn mistake(reason: Str) -> Mistake { Mistake { reason } }

fn invalid(line: Line, reason: Str) -> InvalidCircuit {
  InvalidCircuit { line: line.number, reason }
}

// The word that starts a line.
table Keyword | is_placement: Bool {
  title       | false
  board       | false
  part        | false
  net         | false
  fix         | true
  edge        | true
  row         | true
  clear       | true
  screw       | true
}

fn keyword_of(line: Line) -> Keyword? { Keyword.from_name(line.first_word) }
fn is_net(line: Line) -> Bool { keyword_of(line) == :net }
fn is_placement(line: Line) -> Bool { keyword_of(line)?.is_placement == true }

pub fn parse(text: Str) -> Circuit {
  claim if succeeds { has_no_lone_pin(result) }

  lines = lines_of(text)
  var circuit = Circuit {}

  // Nets and placements are read last, so that they can name parts further down the file.
  for is_second_pass in [false, true] {
    for line in lines {
      if (is_net(line) or is_placement(line)) != is_second_pass { continue }
      circuit.read_line(line) catch e { fail invalid(line, e.reason) }
    }
  }

  if circuit.parts.is_empty() {
    fail InvalidCircuit { line: none, reason: "there are no parts" }
  }

  net_lines = lines.filter(is_net)
  circuit.check_net_names(net_lines)
  circuit.check_placements(lines.filter(is_placement))
  circuit.check_net_sizes(net_lines)
  circuit
}

// A net with one pin is most likely a misspelling, and its pin would go nowhere. This check comes
// last, since another mistake may be why the net has lost a pin.
fn Circuit.check_net_sizes(self, net_lines: [Line]) {
  claim succeeds == has_no_lone_pin(self)

  sizes = net_sizes(@parts.flat_map(part => part.pins))
  if sizes.all((_, size) => size > 1) { return }
  for line in net_lines {
    if line.words is [name, pin] and sizes.get(name) == 1 {
      fail invalid(
        line,
        "net {name} has only one pin, {pin}, so check its spelling or leave it out",
      )
    }
  }

  panic("a net with one pin has a line with just that pin")
}

fn net_sizes(pins: [Pin]) -> Map<Text, Int> {
  claim every net, size in result { size == pins.count(pin => pin.net == net) and size >= 1 }
  claim every pin in pins {
    if pin.net is some(net) { result.has(net) }
  }

  var sizes = Map<Text, Int>()
  for at, pin in pins {
    invariant every net, size in sizes {
      size == pins[..at].count(done => done.net == net) and size >= 1
    }

    invariant every done in pins[..at] {
      if done.net is some(net) { sizes.has(net) }
    }

    if pin.net is some(net) { sizes.increment(net) }
  }

  sizes
}

// Any word can name a net, so a slip there would change the wiring and not be refused.
fn Circuit.check_net_names(self, net_lines: [Line]) {
  spare_pins = @parts.flat_map(part => part.spare_pins())
  var first_uses = Map<Text, (Text, Int)>()
  for line in net_lines {
    name = line.words[0]
    if spare_pins.first_where(pin => mentions(name, pin)) is some(pin) {
      fail invalid(line, "{pin} is in no net, since {name} is read as this net's name")
    }

    (spelling, first_line) = first_uses.get_or_insert(appearance(name), (name, line.number))
    if spelling != name {
      fail invalid(
        line,
        "this net's name looks like the one on line {first_line}, but has other characters",
      )
    }
  }
}

// Whether PART.PIN is in the name, in either case. U1.14 doesn't mention U1.1.
fn mentions(name: Str, pin: Str) -> Bool {
  name.has('.')
    and name.lower_ascii()
      .split_text(pin.lower_ascii())[1..]
      .any(rest => not (rest.get(0) is some(next) and (next.is_digit() or next.is_letter())))
}

// The same for names that differ only in what can't be seen, in a sign's form or in their dashes.
fn appearance(name: Str) -> Text {
  var visible = ""
  for char in name.chars {
    is_dash = unicode.category(char) == :dash_punctuation or char == '\u{2212}'
    if not unicode.is_default_ignorable(char) {
      visible.push_char(if is_dash { '-' } else { char })
    }
  }

  unicode.nfkc(visible)
}

// An SVG file has no way to hold a control character, or either of these two.
fn is_drawable(char: Char) -> Bool {
  not char.is_unsafe_to_print() and Int(char) is not 0xfffe | 0xffff
}

fn Circuit.read_line(edit self, line: Line) {
  words = line.words
  if not words.all(word => word.char_list().all(is_drawable)) {
    fail mistake("there's a character here that can't be printed")
  }

  keyword = keyword_of(line) else fail unknown_keyword(line.first_word)
  match keyword {
    :title => {
      if not @title.is_empty() { fail mistake("there's a title already") }
      @title = words.join(" ")
    }
    :board => {
      if @largest_board is not none { fail mistake("there's a board size already") }
      @largest_board = parse_board_size(words)
        else fail mistake("expected board STRIPSxHOLES, such as board 24x37")
    }
    :part => @add_part(words)
    :net => @add_net(words)
    :fix => @add_fix(words)
    :edge => @add_edge(words)
    :row => @add_row(words)
    :clear => @add_clear(words)
    :screw => @add_screw(words)
  }
}

fn unknown_keyword(word: Str) -> Mistake {
  names = Keyword.all.map(keyword => keyword.name)
  last = names.size - 1
  mistake("expected {names[..last].join(", ")} or {names[last]}, but found {word}")
}

fn parse_board_size(words: [Str]) -> BoardSize? {
  [size] = words else return none
  (strips, holes_along) = size.cut('x')
  rows = try strips.to_int()
  columns = try (try holes_along).to_int()
  if rows >= 1 and columns >= 1 { BoardSize { rows, columns } } else { none }
}

fn Circuit.add_net(edit self, words: [Str]) {
  if words.size < 2 { fail mistake("expected net NAME PART.PIN ...") }
  net = words[0]
  if net.has('.') and @parts.any(part => part.name == net.cut('.').0) {
    fail mistake("a net needs a name before its pins, but this one starts with {net}")
  }

  for word in words[1..] {
    (part_name, some(pin_name)) =
      word.cut('.') else fail mistake("expected PART.PIN, but found {word}")
    edit part = @parts[find_part(@parts, part_name)]
    index = find_pin(part, pin_name)
    if part.pins[index].net is some(other) { fail mistake("{word} is in net {other} already") }
    part.pins[index].net = net
  }
}

fn find_part(among: [Part], name: Str) -> Size {
  among.find_where(part => part.name == name) else fail mistake("there's no part {name}")
}

fn find_pin(part: Part, name: Str) -> Size {
  part.pins.find_where(pin => pin.name == name) else fail mistake(
    "{part.name} has no pin {name}, only {part.pins.map(pin => pin.name).join(" ")}"
  )
}

fn Circuit.add_part(edit self, words: [Str]) {
  [name, kind_name, ..] = words else fail mistake("expected part NAME KIND SETTING=VALUE ...")
  if name.has('.') { fail mistake("a part's name can't have a dot in it") }
  if @parts.any(part => part.name == name) { fail mistake("there's a part {name} already") }
  kind = Kind.from_name(kind_name)
    else fail mistake("{kind_name} isn't one of {Kind.all.map(kind => kind.name).join(", ")}")

  var settings = parse_settings(words[2..])
  value = settings.swap_remove("value") else ""
  (names, shape) = parse_pattern(kind, edit settings)
  if settings.keys().first() is some(unused) {
    fail mistake("a {kind.name} has no setting {unused}")
  }

  if Set.of(names).size != names.size { fail mistake("two of {name}'s pins have the same name") }
  @parts.push(Part { name, kind, value, pins: names.map(pin => Pin { name: pin }), shape })
}

type Settings = Map<Text, Text>

fn parse_settings(words: [Str]) -> Settings {
  var settings = Settings()
  for word in words {
    (key, some(value)) = word.cut('=') else fail mistake("expected SETTING=VALUE, but found {word}")
    if settings.has(key) { fail mistake("{key} is set twice") }
    for other in ["pins=", "span=", "body=", "value="] {
      if value.contains(other) { fail mistake("expected a space before {other}") }
    }

    settings[key] = value
  }

  settings
}

// Returns the names of the pins and the part's shape, and removes the settings that it has used.
fn parse_pattern(kind: Kind, edit settings: Settings) -> (List<Text>, Shape) {
  claim if succeeds and can_stand(result.1) { (old settings).has("span") }

  match kind {
    :resistor => parse_flexible(edit settings, "1,2", (3, 8), "3x1", is_axial: true)
    :diode => parse_flexible(edit settings, "A,K", (3, 8), "2x1", is_axial: true)
    :capacitor => parse_flexible(edit settings, "1,2", (1, 3), "2x1", is_axial: false)
    :electrolytic => parse_flexible(edit settings, "+,-", (1, 2), "2x2", is_axial: false)
    :led => parse_flexible(edit settings, "A,K", (1, 2), "2x2", is_axial: false)
    :transistor => {
      names = parse_pin_names(required_pins(edit settings))
      if names.size != 3 { fail mistake("a transistor has 3 pins") }
      (names, :rigid(parts.transistor_pattern()))
    }
    :dip => {
      names = parse_pin_names(required_pins(edit settings))
      if names.size % 2 != 0 { fail mistake("a dip has an even number of pins") }
      span = parse_length(settings.swap_remove("span") else "3")
      (names, :rigid(parts.dip_pattern(to_length(names.size / 2), span)))
    }
    :header | :custom => parse_grid(required_pins(edit settings))
  }
}

fn required_pins(edit settings: Settings) -> Text {
  settings.swap_remove("pins") else fail mistake("this kind of part needs a setting pins=")
}

// The least and the greatest span.
type Spans = (Length, Length)

// `pins`, `spans` and `body` are the settings that apply unless the file has its own.
fn parse_flexible(
  edit settings: Settings,
  pins: Str,
  spans: Spans,
  body: Str,
  is_axial: Bool,
) -> (List<Text>, Shape) {
  names = parse_pin_names(settings.swap_remove("pins") else pins)
  if names.size != 2 { fail mistake("this kind of part has 2 pins") }

  own_spans: Spans? = if settings.swap_remove("span") is some(range) {
    parse_spans(range)
  } else {
    none
  }

  (length, width) = parse_body(settings.swap_remove("body") else body)
  (min_span, max_span) = own_spans else if is_axial { lying_flat(spans, length) } else { spans }
  flexible = Flexible { min_span, max_span, length, width, is_axial }
  if flexible.stands_at(min_span) and min_span <= flexible.width / 2 {
    fail mistake("at a span of {min_span} this part would stand on both of its holes")
  }

  (names, :flexible(flexible))
}

// The usual spans, unless the body is too long to lie between the closest of them.
fn lying_flat(usual: Spans, length: Length) -> Spans {
  if length <= usual.0 { usual } else { (length, min(length + 5, parts.max_length)) }
}

fn parse_spans(range: Str) -> Spans {
  (low, high) = range.cut_text("..")
  (min_span, max_span) = (parse_length(low), parse_length(high else low))
  if min_span > max_span { fail mistake("span={range} runs backward") }
  (min_span, max_span)
}

fn parse_body(size: Str) -> (Length, Length) {
  (length, some(width)) =
    size.cut('x') else fail mistake("expected body=LENGTHxWIDTH, such as body=3x1")
  (parse_length(length), parse_length(width))
}

// Reads a picture of a part from above, such as `A,.,B;.,.,.`, where a dot is body with no pin.
fn parse_grid(pattern: Str) -> (List<Text>, Shape) {
  rows = if pattern.has(';') {
    pattern.split(';').map(row => split_names(row))
  } else {
    [parse_names(pattern)]
  }

  var names = List<Text>(), pins = List<Hole>()
  for row, cells in rows {
    if cells.size != rows[0].size { fail mistake("the rows of pins={pattern} differ in length") }
    for column, cell in cells {
      if cell == "." { continue }
      names.push(cell)
      pins.push(Hole { row, column })
    }
  }

  if pins.is_empty() { fail mistake("a part needs at least one pin") }
  body = Area {
    top: 0,
    left: 0,
    bottom: to_length(rows.size) - 1,
    right: to_length(rows[0].size) - 1,
  }

  (names, :rigid(Rigid { pins, body }))
}

fn parse_pin_names(text: Str) -> List<Text> {
  names = parse_names(text)
  if names.has(".") or text.has(';') {
    fail mistake("only a header or a custom part has rows or gaps")
  }

  names
}

// Reads a list of names, or a count of pins that are numbered from 1.
fn parse_names(text: Str) -> List<Text> {
  count = text.parse_digits(10) else return split_names(text)
  if not 1 <= count <= 2 * parts.max_length { fail mistake("a part can't have {count} pins") }
  List.filled_by(count, index => "{index + 1}")
}

fn split_names(text: Str) -> List<Text> {
  names: List<Text> = text.split(',').map(name => "{name}")
  if names.has("") { fail mistake("a pin's name is missing") }
  names
}

fn parse_length(text: Str) -> Length {
  to_length(text.to_int() else fail mistake("expected a number of holes, but found \"{text}\""))
}

fn to_length(count: Int) -> Length {
  Length.of(count) else fail mistake("a length is 1 to {parts.max_length} holes, not {count}")
}
