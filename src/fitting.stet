// What it takes for a part to go in as it is, which is rule 4 of NOTES.md, and where a pose puts
// its leads. This calls none of the code that turns a part or works out its holes.
import ./holes { Area, Hole }
import ./parts { Flexible, Footprint, Part, Pose, Rigid, Shape }
import ./rules { is_in }

pub spec fn goes_in_as_it_is(part: Part, footprint: Footprint) -> Bool {
  match part.shape {
    :flexible(flexible) => footprint.leads.size == 2
      and is_within_stretch(flexible, footprint.leads[0], footprint.leads[1])
      and every hole: Hole {
        is_in(footprint.reach, hole) == is_between(hole, footprint.leads[0], footprint.leads[1])
          and is_in(footprint.body, hole)
            == is_under_body(hole, flexible, footprint.leads[0], footprint.leads[1])
      }
    :rigid(rigid) => is_same_pattern(rigid.pins, footprint.leads) and is_same_body(rigid, footprint)
  }
}

// There's a lead for each pin of the unturned part, and it's where the pose takes that pin.
pub spec fn follows_pose(part: Part, pose: Pose, leads: [Hole]) -> Bool {
  leads.size == lead_count(part.shape)
    and every pin, lead in leads { is_taken_to(pose, unturned_pin(part, pose.span, pin), lead) }
}

spec fn lead_count(shape: Shape) -> Int {
  match shape {
    :rigid(rigid) => rigid.pins.size
    :flexible(_) => 2
  }
}

pub spec fn unturned_pin(part: Part, span: Int, pin: Int) -> Hole {
  match part.shape {
    :rigid(rigid) => rigid.pins.get(pin) else Hole { row: 0, column: 0 }
    :flexible(_) => Hole { row: 0, column: if pin == 0 { 0 } else { span } }
  }
}

pub spec fn is_taken_to(pose: Pose, pin: Hole, lead: Hole) -> Bool {
  (down, right) = (lead.row - pose.origin.row, lead.column - pose.origin.column)
  match pose.turn {
    :unturned => down == pin.row and right == pin.column
    :quarter => down == pin.column and right == -pin.row
    :half => down == -pin.row and right == -pin.column
    :three_quarters => down == -pin.column and right == pin.row
  }
}

pub spec fn is_moved(from: [Hole], to: [Hole], offset: Hole) -> Bool {
  from.size == to.size and every i, hole in from {
    to[i].row == hole.row + offset.row and to[i].column == hole.column + offset.column
  }
}

pub spec fn is_span_allowed(part: Part, span: Int) -> Bool {
  match part.shape {
    :flexible(flexible) => flexible.min_span <= span <= flexible.max_span
    :rigid(_) => span == 0
  }
}

// Whether it may go in with its leads too close together for its body to lie between them.
pub spec fn can_stand(shape: Shape) -> Bool {
  shape is :flexible(flexible) and flexible.is_axial and flexible.min_span < flexible.length
}

// Counted along the strips and then across them.
spec fn distance(a: Hole, b: Hole) -> Int { (a.row - b.row).abs() + (a.column - b.column).abs() }

spec fn is_within_stretch(flexible: Flexible, a: Hole, b: Hole) -> Bool {
  (a.row == b.row or a.column == b.column)
    and flexible.min_span <= distance(a, b) <= flexible.max_span
}

spec fn is_between(hole: Hole, a: Hole, b: Hole) -> Bool {
  distance(a, hole) + distance(hole, b) == distance(a, b)
}

// Whether the body reaches into the hole's square. It stands on its first lead, or lies midway.
spec fn is_under_body(hole: Hole, flexible: Flexible, a: Hole, b: Hole) -> Bool {
  (length, width) = (flexible.length, flexible.width)
  if flexible.is_axial and distance(a, b) < length {
    reaches(width, a.row, a.row, hole.row) and reaches(width, a.column, a.column, hole.column)
  } else if a.row == b.row {
    reaches(width, a.row, b.row, hole.row) and reaches(length, a.column, b.column, hole.column)
  } else {
    reaches(length, a.row, b.row, hole.row) and reaches(width, a.column, b.column, hole.column)
  }
}

// Whether something `size` long, centred between `a` and `b`, comes within half a hole of `at`.
spec fn reaches(size: Int, a: Int, b: Int, at: Int) -> Bool { (2 * at - a - b).abs() < size + 1 }

// Any three leads make the same angle as their pins, on the same scale and the same way round. So
// the pattern is neither stretched nor mirrored.
spec fn is_same_pattern(pins: [Hole], leads: [Hole]) -> Bool {
  leads.size == pins.size and every i in 0..pins.size {
    every j in 0..pins.size {
      every k in 0..pins.size {
        dot(leads[i], leads[j], leads[k]) == dot(pins[i], pins[j], pins[k])
          and cross(leads[i], leads[j], leads[k]) == cross(pins[i], pins[j], pins[k])
      }
    }
  }
}

spec fn dot(corner: Hole, a: Hole, b: Hole) -> Int {
  (a.row - corner.row) * (b.row - corner.row)
    + (a.column - corner.column) * (b.column - corner.column)
}

spec fn cross(corner: Hole, a: Hole, b: Hole) -> Int {
  (a.row - corner.row) * (b.column - corner.column)
    - (a.column - corner.column) * (b.row - corner.row)
}

// The body turns with its pins: each has as much of it on all four sides, in the same order.
spec fn is_same_body(rigid: Rigid, footprint: Footprint) -> Bool {
  footprint.reach == footprint.body and any start in 0..4 {
    every i, pin in rigid.pins {
      every side in 0..4 {
        margin(footprint.body, footprint.leads[i], start + side) == margin(rigid.body, pin, side)
      }
    }
  }
}

// Sides are numbered clockwise from the top.
spec fn margin(area: Area, hole: Hole, side: Int) -> Int {
  match side % 4 {
    0 => hole.row - area.top
    1 => area.right - hole.column
    2 => area.bottom - hole.row
    else => hole.column - area.left
  }
}
