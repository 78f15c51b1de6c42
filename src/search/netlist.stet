// A circuit as the search sees it: nets are numbers, and each way to fit a part is worked out once.
import ../circuit { BoardSize, Circuit }
import ../holes { Area, Hole, Turn }
import ../parts { Footprint, Part, Pose }
import ./costs

// One way to fit a part, with its origin at row 0 and column 0.
pub data Stance { pose: Pose, footprint: Footprint, bounds: Area, cost: Int }

// `nets` has the net of each pin.
pub data Component { nets: List<Int>, stances: List<Stance> }

pub data Netlist {
  components: List<Component>,
  // The component of each pin in a net. A pin that's joined to nothing has a net to itself.
  members: List<List<Int>>,
  largest_board: BoardSize?,
}

pub fn Netlist.new(circuit: Circuit) -> Netlist {
  var numbers = Map<Text, Int>(), members = List<List<Int>>(), components = List<Component>()
  for index, part in circuit.parts {
    var nets = List<Int>()
    for pin in part.pins {
      net = if pin.net is some(name) {
        numbers.get_or_insert(name, members.size)
      } else {
        members.size
      }

      members.grow_to(net + 1, [])
      members[net].push(index)
      nets.push(net)
    }

    components.push(Component { nets, stances: stances_of(part) })
  }

  Netlist { components, members, largest_board: circuit.largest_board }
}

fn stances_of(part: Part) -> List<Stance> {
  (min_span, max_span) = part.spans()
  var stances = List<Stance>()
  for span in min_span..=max_span {
    is_standing = part.shape is :flexible(flexible) and flexible.stands_at(span)
    for turn in Turn.all {
      pose = Pose { origin: Hole { row: 0, column: 0 }, turn, span }
      footprint = part.footprint(pose)
      cost = span * costs.wire + if is_standing { costs.standing } else { 0 }
      stances.push(Stance { pose, footprint, bounds: footprint.bounds(), cost })
    }
  }

  stances
}
