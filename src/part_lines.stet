// Reads the lines that describe parts: each kind's settings, and what applies without them.
part of circuit

// The least and the greatest span.
type Spans = (Length, Length)

// The length along the leads, and the width.
type BodySize = (Length, Length)

// The settings that a part with two leads has unless its line gives its own.
data TwoLeads { pins: List<Text>, spans: Spans, body: BodySize, is_axial: Bool = false }

const usual_resistor = TwoLeads { pins: ["1", "2"], spans: (3, 8), body: (3, 1), is_axial: true }
const usual_diode = TwoLeads { pins: ["A", "K"], spans: (3, 8), body: (2, 1), is_axial: true }
const usual_capacitor = TwoLeads { pins: ["1", "2"], spans: (1, 3), body: (2, 1) }
const usual_electrolytic = TwoLeads { pins: ["+", "-"], spans: (1, 2), body: (2, 2) }
const usual_led = TwoLeads { pins: ["A", "K"], spans: (1, 2), body: (2, 2) }
const usual_dip_span: Length = 3

fn Circuit.add_part(edit self, words: [Str]) {
  [name, kind_name, ..] = words else fail mistake("expected part NAME KIND SETTING=VALUE ...")
  if name.has('.') { fail mistake("a part's name can't have a dot in it") }
  if @parts.any(part => part.name == name) { fail mistake("there's a part {name} already") }
  kind = Kind.from_name(kind_name)
    else fail mistake("{kind_name} isn't one of {Kind.all.map(kind => kind.name).join(", ")}")

  var settings = parse_settings(words[2..])
  value = settings.swap_remove("value") else ""
  (names, shape) = parse_pattern(kind, edit settings)
  if settings.keys().first() is some(unused) {
    fail mistake("a {kind.name} has no setting {unused}")
  }

  if Set.of(names).size != names.size { fail mistake("two of {name}'s pins have the same name") }
  @parts.push(Part { name, kind, value, pins: names.map(pin => Pin { name: pin }), shape })
}

type Settings = Map<Text, Text>

fn parse_settings(words: [Str]) -> Settings {
  var settings = Settings()
  for word in words {
    (key, some(value)) = word.cut('=') else fail mistake("expected SETTING=VALUE, but found {word}")
    if settings.has(key) { fail mistake("{key} is set twice") }
    for other in ["pins=", "span=", "body=", "value="] {
      if value.contains(other) { fail mistake("expected a space before {other}") }
    }

    settings[key] = value
  }

  settings
}

// Returns the names of the pins and the part's shape, and removes the settings that it has used.
fn parse_pattern(kind: Kind, edit settings: Settings) -> (List<Text>, Shape) {
  claim if succeeds and can_stand(result.1) { (old settings).has("span") }

  match kind {
    :resistor => parse_flexible(edit settings, usual_resistor)
    :diode => parse_flexible(edit settings, usual_diode)
    :capacitor => parse_flexible(edit settings, usual_capacitor)
    :electrolytic => parse_flexible(edit settings, usual_electrolytic)
    :led => parse_flexible(edit settings, usual_led)
    :transistor => {
      names = parse_pin_names(required_pins(edit settings))
      if names.size != 3 { fail mistake("a transistor has 3 pins") }
      (names, :rigid(parts.transistor_pattern()))
    }
    :dip => {
      names = parse_pin_names(required_pins(edit settings))
      if names.size % 2 != 0 { fail mistake("a dip has an even number of pins") }
      span = if settings.swap_remove("span") is some(own) {
        parse_length(own)
      } else {
        usual_dip_span
      }

      (names, :rigid(parts.dip_pattern(to_length(names.size / 2), span)))
    }
    :header | :custom => parse_grid(required_pins(edit settings))
  }
}

fn required_pins(edit settings: Settings) -> Text {
  settings.swap_remove("pins") else fail mistake("this kind of part needs a setting pins=")
}

fn parse_flexible(edit settings: Settings, usual: TwoLeads) -> (List<Text>, Shape) {
  names = if settings.swap_remove("pins") is some(own) { parse_pin_names(own) } else { usual.pins }
  if names.size != 2 { fail mistake("this kind of part has 2 pins") }

  own_spans: Spans? = if settings.swap_remove("span") is some(own) {
    parse_spans(own)
  } else {
    none
  }

  (length, width) = if settings.swap_remove("body") is some(own) {
    parse_body(own)
  } else {
    usual.body
  }

  (min_span, max_span) = own_spans else usual.spans_for(length)
  flexible = Flexible { min_span, max_span, length, width, is_axial: usual.is_axial }
  if flexible.stands_at(min_span) and min_span <= flexible.width / 2 {
    fail mistake("at a span of {min_span} this part would stand on both of its holes")
  }

  (names, :flexible(flexible))
}

// The usual spans, unless an axial body is too long to lie between the closest of them.
fn TwoLeads.spans_for(self, length: Length) -> Spans {
  if @is_axial and length > @spans.0 { (length, min(length + 5, parts.max_length)) } else { @spans }
}

fn parse_spans(range: Str) -> Spans {
  (low, high) = range.cut_text("..")
  (min_span, max_span) = (parse_length(low), parse_length(high else low))
  if min_span > max_span { fail mistake("span={range} runs backward") }
  (min_span, max_span)
}

fn parse_body(size: Str) -> BodySize {
  (length, some(width)) =
    size.cut('x') else fail mistake("expected body=LENGTHxWIDTH, such as body=3x1")
  (parse_length(length), parse_length(width))
}

// Reads a picture of a part from above, such as `A,.,B;.,.,.`, where a dot is body with no pin.
fn parse_grid(pattern: Str) -> (List<Text>, Shape) {
  rows = if pattern.has(';') {
    pattern.split(';').map(row => split_names(row))
  } else {
    [parse_names(pattern)]
  }

  var names = List<Text>(), pins = List<Hole>()
  for row, cells in rows {
    if cells.size != rows[0].size { fail mistake("the rows of pins={pattern} differ in length") }
    for column, cell in cells {
      if cell == "." { continue }
      names.push(cell)
      pins.push(Hole { row, column })
    }
  }

  if pins.is_empty() { fail mistake("a part needs at least one pin") }
  body = Area {
    top: 0,
    left: 0,
    bottom: to_length(rows.size) - 1,
    right: to_length(rows[0].size) - 1,
  }

  (names, :rigid(Rigid { pins, body }))
}

fn parse_pin_names(text: Str) -> List<Text> {
  names = parse_names(text)
  if names.has(".") or text.has(';') {
    fail mistake("only a header or a custom part has rows or gaps")
  }

  names
}

// Reads a list of names, or a count of pins that are numbered from 1.
fn parse_names(text: Str) -> List<Text> {
  count = text.parse_digits(10) else return split_names(text)
  if not 1 <= count <= 2 * parts.max_length { fail mistake("a part can't have {count} pins") }
  List.filled_by(count, index => "{index + 1}")
}

fn split_names(text: Str) -> List<Text> {
  names: List<Text> = text.split(',').map(name => "{name}")
  if names.has("") { fail mistake("a pin's name is missing") }
  names
}

fn parse_length(text: Str) -> Length {
  to_length(text.to_int() else fail mistake("expected a number of holes, but found \"{text}\""))
}

fn to_length(count: Int) -> Length {
  Length.of(count) else fail mistake("a length is 1 to {parts.max_length} holes, not {count}")
}
