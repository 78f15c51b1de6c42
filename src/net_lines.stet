// Reads the lines that say which pins connect, and refuses nets that are most likely slips.
part of circuit

fn Circuit.add_net(edit self, words: [Str]) {
  if words.size < 2 { fail mistake("expected net NAME PART.PIN ...") }
  net = words[0]
  if net.has('.') and @parts.any(part => part.name == net.cut('.').0) {
    fail mistake("a net needs a name before its pins, but this one starts with {net}")
  }

  for word in words[1..] {
    (part_name, some(pin_name)) =
      word.cut('.') else fail mistake("expected PART.PIN, but found {word}")
    edit part = @parts[find_part(@parts, part_name)]
    index = find_pin(part, pin_name)
    if part.pins[index].net is some(other) { fail mistake("{word} is in net {other} already") }
    part.pins[index].net = net
  }
}

// Any word can name a net, so a slip there would change the wiring and not be refused.
fn Circuit.check_net_names(self, net_lines: [Line]) {
  spare_pins = @parts.flat_map(part => part.spare_pins())
  var first_uses = Map<Text, (Text, Int)>()
  for line in net_lines {
    name = line.words[0]
    if spare_pins.first_where(pin => mentions(name, pin)) is some(pin) {
      fail invalid(line, "{pin} is in no net, since {name} is read as this net's name")
    }

    (spelling, first_line) = first_uses.get_or_insert(appearance(name), (name, line.number))
    if spelling != name {
      fail invalid(
        line,
        "this net's name looks like the one on line {first_line}, but has other characters",
      )
    }
  }
}

// Whether PART.PIN is in the name, in either case. U1.14 doesn't mention U1.1.
fn mentions(name: Str, pin: Str) -> Bool {
  name.has('.')
    and name.lower_ascii()
      .split_text(pin.lower_ascii())[1..]
      .any(rest => not (rest.get(0) is some(next) and (next.is_digit() or next.is_letter())))
}

// The same for names that differ only in what can't be seen, in a sign's form or in their dashes.
fn appearance(name: Str) -> Text {
  var visible = ""
  for char in name.chars {
    is_dash = unicode.category(char) == :dash_punctuation or char == '\u{2212}'
    if not unicode.is_default_ignorable(char) {
      visible.push_char(if is_dash { '-' } else { char })
    }
  }

  unicode.nfkc(visible)
}

// A net with one pin is most likely a misspelling, and its pin would go nowhere. This check comes
// last, since another mistake may be why the net has lost a pin.
fn Circuit.check_net_sizes(self, net_lines: [Line]) {
  claim succeeds == has_no_lone_pin(self)

  sizes = net_sizes(@parts.flat_map(part => part.pins))
  if sizes.all((_, size) => size > 1) { return }
  for line in net_lines {
    if line.words is [name, pin] and sizes.get(name) == 1 {
      fail invalid(
        line,
        "net {name} has only one pin, {pin}, so check its spelling or leave it out",
      )
    }
  }

  panic("a net with one pin has a line with just that pin")
}

fn net_sizes(pins: [Pin]) -> Map<Text, Int> {
  claim every net, size in result { size == pins.count(pin => pin.net == net) and size >= 1 }
  claim every pin in pins {
    if pin.net is some(net) { result.has(net) }
  }

  var sizes = Map<Text, Int>()
  for at, pin in pins {
    invariant every net, size in sizes {
      size == pins[..at].count(done => done.net == net) and size >= 1
    }

    invariant every done in pins[..at] {
      if done.net is some(net) { sizes.has(net) }
    }

    if pin.net is some(net) { sizes.increment(net) }
  }

  sizes
}
