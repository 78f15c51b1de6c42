// Works out which poses the placements leave open, and refuses those that no board could obey.
import ./clearance { touch }
import ./holes { Hole }
import ./parts { Footprint, Part, Pose }
import ./placements { Fix, Placement, Row, clear_areas, edges, screws, washer_of }

// Parts that move as one: a row, or a part that's in none. They all have the same shape.
pub data Group {
  parts: List<Size>,
  step: Hole = Hole { row: 0, column: 0 },
  // Those that are open to the first part. A fixed group has just one, and any other group's have
  // their origin at row 0 and column 0.
  poses: List<Pose>,
  is_fixed: Bool = false,
}

// The way from the first part to each of them.
pub fn Group.offsets(self) -> List<Hole> { List.filled_by(@parts.size, at => @step.times(at)) }

pub data Conflict { reason: Text }

// Every part is in one group. Whatever isn't fixed can go as far away as it has to, so it never
// conflicts with another group, a clear area or a screw.
pub fn groups_of(parts: [Part], placements: [Placement]) -> List<Group> {
  rows = placements.filter_map(placement => if placement is :row(row) { row } else { none })
  var groups = List<Group>()
  for index, part in parts {
    row = rows.first_where(row => row.parts.has(index))
    if row is none {
      groups.push(Group { parts: [index], poses: part.poses() })
    } else if row is some(Row { parts: members, step }) and members[0] == index {
      groups.push(Group { parts: members, step, poses: part.poses() })
    }
  }

  for edit group in groups {
    group.settle(parts, placements)
    group.keep_apart(parts)
  }

  check_room(parts, groups.filter(group => group.is_fixed), placements)
  groups
}

// Keeps the poses that obey every fix and front on its parts.
fn Group.settle(edit self, parts: [Part], placements: [Placement]) {
  var named = List<Size>()
  for placement in placements {
    :fix(fix) = placement else continue
    at = @parts.find(fix.part) else continue
    named.push(fix.part)
    first = pose_for(parts[fix.part], fix).plus(@step.times(-at))
    @poses = if not @is_fixed or @poses.has(first) { [first] } else { [] }
    @is_fixed = true
  }

  for edge in edges(placements) {
    if edge.front is none or not @parts.has(edge.part) { continue }
    named.push_unique(edge.part)
    @poses.retain(pose => edge.allows(pose.turn))
  }

  if @poses.is_empty() {
    fail Conflict {
      reason: "no one place, turn and span suits all that's asked of {names(parts, named)}",
    }
  }
}

// Keeps the poses in which its parts have room. No footprint has a gap along a strip or a column,
// so a part that's clear of the next is clear of the rest.
fn Group.keep_apart(edit self, parts: [Part]) {
  if @parts.size == 1 { return }
  (part, step) = (parts[@parts[0]], @step)
  @poses.retain(pose => not touch(part.footprint(pose), part.footprint(pose.plus(step))))
  if @poses.is_empty() {
    fail Conflict { reason: "{names(parts, @parts)} would be on top of each other" }
  }
}

fn pose_for(part: Part, fix: Fix) -> Pose {
  for pose in part.poses() {
    leads = part.footprint(pose).leads
    origin = fix.pins[0].hole.minus(leads[fix.pins[0].pin])
    if fix.pins.all(fixed => leads[fixed.pin].plus(origin) == fixed.hole) {
      return Pose { ..pose, origin }
    }
  }

  why = match part.shape {
    :flexible(flexible) =>
      "its leads have to be in line, with a span of {flexible.min_span}..{flexible.max_span}"
    :rigid(_) => "its pins would be mirrored or bent"
  }

  fail Conflict { reason: "{part.name} won't go in those holes, since {why}" }
}

// Where a fixed part is.
data Seat { part: Size, footprint: Footprint }

fn check_room(parts: [Part], fixed: [Group], placements: [Placement]) {
  var seats = List<Seat>()
  for group in fixed {
    for at, offset in group.offsets() {
      part = group.parts[at]
      seats.push(Seat { part, footprint: parts[part].footprint(group.poses[0].plus(offset)) })
    }
  }

  areas = clear_areas(placements)
  washers = screws(placements).map(washer_of)
  off_board =
    seats.filter(seat => seat.footprint.bounds().top < 0 or seat.footprint.bounds().left < 0)
  in_the_clear = seats.filter(seat => areas.any(area => seat.footprint.is_over(area)))
  on_a_washer = seats.filter(seat => washers.any(washer => seat.footprint.is_over(washer)))
  crowded = seats.filter(
    seat => seats.any(other => other.part != seat.part and touch(seat.footprint, other.footprint))
  )
  reasons = blame_screws(screws(placements))
    + blame(parts, off_board, "off the top or left of the board")
    + blame(parts, in_the_clear, "in a clear area")
    + blame(parts, on_a_washer, "on a screw's washer")
    + blame(parts, crowded, "on top of each other")
  if not reasons.is_empty() { fail Conflict { reason: reasons.join("; ") } }
}

// Why the first screw that has no room lacks it, if there is one.
fn blame_screws(holes: [Hole]) -> List<Text> {
  for at, screw in holes {
    washer = washer_of(screw)
    if washer.top < 0 or washer.left < 0 {
      return ["the washer at {screw.label()} would hang off the board"]
    }

    if holes[..at].any(earlier => washer_of(earlier).overlaps(washer)) {
      return ["the washer at {screw.label()} would share a hole with an earlier one"]
    }
  }

  []
}

fn blame(parts: [Part], seats: [Seat], place: Str) -> List<Text> {
  if seats.is_empty() { return [] }
  ["{names(parts, seats.map(seat => seat.part))} would be {place}"]
}

fn names(parts: [Part], indexes: [Size]) -> Text {
  indexes.map(index => parts[index].name).join(", ")
}
