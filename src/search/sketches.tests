// Drafts for tests, drawn as text.
import ../board { Jumper }
import ../circuit { Circuit, parse }
import ../holes { Hole }
import ./draft { Draft, Link, Spot }
import ./netlist { Netlist }

pub data Sketch { circuit: Circuit, netlist: Netlist, draft: Draft }

// Each letter is a part with one pin, in the net of that name. Nets are numbered from 0 in the
// order that they first appear. A letter that appears once is a spare pin, which is numbered too.
pub fn sketch(rows: [Str]) -> Sketch {
  var text = "", spots = List<Spot?>()
  for row, line in rows {
    for column, cell in line.char_list() {
      if cell == '.' { continue }
      text.add("part P{spots.size} header pins=1\n")
      if rows.join("").count("{cell}") > 1 { text.add("net {cell} P{spots.size}.1\n") }
      spots.push(Spot { stance: 0, origin: Hole { row, column } })
    }
  }

  circuit = parse(text)
  Sketch { circuit, netlist: Netlist(circuit), draft: Draft { spots } }
}

pub fn link(net: Int, column: Int, top: Int, bottom: Int) -> Link {
  Link { jumper: Jumper { column, top, bottom }, net }
}
