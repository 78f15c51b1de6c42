// Parts, and the holes that one takes up in each position that it can have.
import ./holes { Area, Hole, Turn }
import ./fitting { follows_pose, goes_in_as_it_is, is_span_allowed }

pub const max_length = 200

// A distance or a size in holes, which are a tenth of an inch apart.
pub type Length = Int where 1 <= it <= max_length

pub type Kind =
  | resistor
  | diode
  | capacitor
  | electrolytic
  | led
  | transistor
  | dip
  | header
  | custom

// `net` is none for a pin that has to be joined to nothing.
pub data Pin { name: Text, net: Text? = none }

// Two leads that bend to any span in a range. The body's length is measured along them.
pub data Flexible {
  min_span: Length,
  max_span: Length,
  length: Length,
  width: Length,
  is_axial: Bool,
}

// Pins in a fixed pattern, all within the body.
pub data Rigid { pins: List<Hole>, body: Area } where every pin in pins { body.has(pin) }

pub type Shape = flexible(Flexible) | rigid(Rigid)
pub data Part { name: Text, kind: Kind, value: Text, pins: List<Pin>, shape: Shape }

// The pins that are in no net, in order, each written as PART.PIN.
pub fn Part.spare_pins(self) -> List<Text> {
  @pins.filter(pin => pin.net is none).map(pin => "{@name}.{pin.name}")
}

// Where a part is. An unturned flexible part has its first lead at `origin`, and its second `span`
// holes to the right. A rigid part's span is 0.
pub data Pose { origin: Hole, turn: Turn = :unturned, span: Int = 0 }

pub fn Pose.plus(self, offset: Hole) -> Pose { Pose { ..self, origin: @origin.plus(offset) } }

// `leads` has a hole for each pin, in order. `reach` is what the bare leads pass over.
pub data Footprint { leads: List<Hole>, body: Area, reach: Area }

pub fn Footprint.bounds(self) -> Area { @body.including(@reach) }

pub fn Footprint.is_over(self, area: Area) -> Bool { @body.overlaps(area) or @reach.overlaps(area) }

// An axial part stands on its first lead when its holes are too close for it to lie between them.
pub fn Flexible.stands_at(self, span: Int) -> Bool { @is_axial and span < @length }

// A body is centred on its leads, and takes up every hole whose square it reaches into.
fn Flexible.footprint(self, span: Int) -> Footprint {
  ends = [Hole { row: 0, column: 0 }, Hole { row: 0, column: span }]
  side = @width / 2
  inset = (span - @length + 1).floor_div(2)
  (left, right) = if @stands_at(span) { (-side, side) } else { (inset, span - inset) }
  Footprint {
    leads: [ends[0], ends[1]],
    body: Area { top: -side, left, bottom: side, right },
    reach: Area.between(ends[0], ends[1]),
  }
}

pub fn Part.footprint(self, pose: Pose) -> Footprint {
  claim if is_span_allowed(self, pose.span) { goes_in_as_it_is(self, result) }
  claim follows_pose(self, pose, result.leads)

  unturned = match @shape {
    :flexible(flexible) => flexible.footprint(pose.span)
    :rigid(rigid) => Footprint { leads: rigid.pins, body: rigid.body, reach: rigid.body }
  }

  Footprint {
    leads: unturned.leads.map(lead => lead.turned(pose.turn).plus(pose.origin)),
    body: unturned.body.turned(pose.turn).plus(pose.origin),
    reach: unturned.reach.turned(pose.turn).plus(pose.origin),
  }
}

// The least and the greatest span that a pose of this part may have.
pub fn Part.spans(self) -> (Int, Int) {
  match @shape {
    :flexible(flexible) => (flexible.min_span, flexible.max_span)
    :rigid(_) => (0, 0)
  }
}

// Each span at each turn, with the origin at row 0 and column 0. The first is unturned.
pub fn Part.poses(self) -> List<Pose> {
  var poses = List<Pose>()
  for span in @spans().0..=@spans().1 {
    for turn in Turn.all {
      poses.push(Pose { origin: Hole { row: 0, column: 0 }, turn, span })
    }
  }

  poses
}

pub fn Part.can_take(self, pose: Pose) -> Bool {
  claim result == is_span_allowed(self, pose.span)

  @spans().0 <= pose.span <= @spans().1
}

// Pin 1 is at the top left, and the rest follow counterclockwise.
pub fn dip_pattern(pins_per_side: Length, span: Length) -> Rigid {
  down = List.filled_by(pins_per_side, row => Hole { row, column: 0 })
  up = down.reversed().map(hole => Hole { row: hole.row, column: span })
  Rigid { pins: down + up, body: Area { top: 0, left: 0, bottom: pins_per_side - 1, right: span } }
}

// A TO-92 case. Its flat face is toward the bottom, and its round back hangs over the row above.
pub fn transistor_pattern() -> Rigid {
  Rigid {
    pins: List.filled_by(3, column => Hole { row: 0, column }),
    body: Area { top: -1, left: 0, bottom: 0, right: 2 },
  }
}
