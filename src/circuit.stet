// A circuit, and the text file that describes one. README.md gives the format. This file has
// the data, the keywords and the order of the reading. The files below read the longer lines.
part part_lines, net_lines, placement_lines

import unicode
import ./fitting { can_stand }
import ./groups { groups_of }
import ./holes { Area, Hole, Side, row_label }
import ./parts { Flexible, Kind, Length, Part, Pin, Rigid, Shape }
import ./placements { Edge, Fix, FixedPin, Placement, Row }
import ./source_lines { Line, lines_of }

pub data BoardSize { rows: Int, columns: Int }

// Pins have to be joined if, and only if, they name the same net.
pub data Circuit {
  title: Text = "",
  largest_board: BoardSize? = none,
  parts: List<Part> = [],
  placements: List<Placement> = [],  // in the file's order
}

// Each pin that's in a net shares it with another.
pub spec fn has_no_lone_pin(circuit: Circuit) -> Bool {
  pins = circuit.parts.flat_map(part => part.pins)
  every pin in pins {
    pin.net is none or pins.count(other => other.net == pin.net) >= 2
  }
}

// `line` is none for a mistake in the file as a whole.
pub data InvalidCircuit { line: Int?, reason: Text }

data Mistake { reason: Text }

fn mistake(reason: Str) -> Mistake { Mistake { reason } }

fn invalid(line: Line, reason: Str) -> InvalidCircuit {
  InvalidCircuit { line: line.number, reason }
}

// The word that starts a line.
table Keyword | is_placement: Bool {
  title       | false
  board       | false
  part        | false
  net         | false
  fix         | true
  edge        | true
  row         | true
  clear       | true
  screw       | true
}

fn keyword_of(line: Line) -> Keyword? { Keyword.from_name(line.first_word) }
fn is_net(line: Line) -> Bool { keyword_of(line) == :net }
fn is_placement(line: Line) -> Bool { keyword_of(line)?.is_placement == true }

pub fn parse(text: Str) -> Circuit {
  claim if succeeds { has_no_lone_pin(result) }

  lines = lines_of(text)
  var circuit = Circuit {}

  // Nets and placements are read last, so that they can name parts further down the file.
  for is_second_pass in [false, true] {
    for line in lines {
      if (is_net(line) or is_placement(line)) != is_second_pass { continue }
      circuit.read_line(line) catch e { fail invalid(line, e.reason) }
    }
  }

  if circuit.parts.is_empty() {
    fail InvalidCircuit { line: none, reason: "there are no parts" }
  }

  net_lines = lines.filter(is_net)
  circuit.check_net_names(net_lines)
  circuit.check_placements(lines.filter(is_placement))
  circuit.check_net_sizes(net_lines)
  circuit
}

// An SVG file has no way to hold a control character, or either of these two.
fn is_drawable(char: Char) -> Bool {
  not char.is_unsafe_to_print() and Int(char) is not 0xfffe | 0xffff
}

fn Circuit.read_line(edit self, line: Line) {
  words = line.words
  if not words.all(word => word.char_list().all(is_drawable)) {
    fail mistake("there's a character here that can't be printed")
  }

  keyword = keyword_of(line) else fail unknown_keyword(line.first_word)
  match keyword {
    :title => {
      if not @title.is_empty() { fail mistake("there's a title already") }
      @title = words.join(" ")
    }
    :board => {
      if @largest_board is not none { fail mistake("there's a board size already") }
      @largest_board = parse_board_size(words)
        else fail mistake("expected board STRIPSxHOLES, such as board 24x37")
    }
    :part => @add_part(words)
    :net => @add_net(words)
    :fix => @add_fix(words)
    :edge => @add_edge(words)
    :row => @add_row(words)
    :clear => @add_clear(words)
    :screw => @add_screw(words)
  }
}

fn unknown_keyword(word: Str) -> Mistake {
  names = Keyword.all.map(keyword => keyword.name)
  last = names.size - 1
  mistake("expected {names[..last].join(", ")} or {names[last]}, but found {word}")
}

fn parse_board_size(words: [Str]) -> BoardSize? {
  [size] = words else return none
  (strips, holes_along) = size.cut('x')
  rows = try strips.to_int()
  columns = try (try holes_along).to_int()
  if rows >= 1 and columns >= 1 { BoardSize { rows, columns } } else { none }
}

fn find_part(among: [Part], name: Str) -> Size {
  among.find_where(part => part.name == name) else fail mistake("there's no part {name}")
}

fn find_pin(part: Part, name: Str) -> Size {
  part.pins.find_where(pin => pin.name == name) else fail mistake(
    "{part.name} has no pin {name}, only {part.pins.map(pin => pin.name).join(" ")}"
  )
}
