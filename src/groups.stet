// Works out which poses the placements leave open, and refuses those that no board could obey.
import ./clearance { touch }
import ./parts { Footprint, Part, Pose }
import ./placements { Fix, Placement, clear_areas }

// Parts that move as one. Its poses have their origin at row 0 and column 0, unless it's fixed,
// when it has just one.
pub data Group { part: Int, poses: List<Pose>, is_fixed: Bool = false }

pub data Conflict { reason: Text }

// Every part is in one group. Whatever isn't fixed can go as far away as it has to, so it never
// conflicts with another group or with a clear area.
pub fn groups_of(parts: [Part], placements: [Placement]) -> List<Group> {
  var groups = List.filled_by(parts.size, part => Group { part, poses: parts[part].poses() })
  for placement in placements {
    :fix(fix) = placement else continue
    groups[fix.part] = Group {
      part: fix.part,
      poses: [pose_for(parts[fix.part], fix)],
      is_fixed: true,
    }
  }

  check_room(parts, groups.filter(group => group.is_fixed), placements)
  groups
}

fn pose_for(part: Part, fix: Fix) -> Pose {
  for pose in part.poses() {
    leads = part.footprint(pose).leads
    origin = fix.pins[0].hole.minus(leads[fix.pins[0].pin])
    if fix.pins.all(fixed => leads[fixed.pin].plus(origin) == fixed.hole) {
      return Pose { ..pose, origin }
    }
  }

  why = match part.shape {
    :flexible(flexible) =>
      "its leads have to be in line, with a span of {flexible.min_span}..{flexible.max_span}"
    :rigid(_) => "its pins would be mirrored or bent"
  }

  fail Conflict { reason: "{part.name} won't go in those holes, since {why}" }
}

data Seat { name: Text, footprint: Footprint }

fn check_room(parts: [Part], fixed: [Group], placements: [Placement]) {
  seats = fixed.map(group => Seat {
    name: parts[group.part].name,
    footprint: parts[group.part].footprint(group.poses[0]),
  })

  areas = clear_areas(placements)
  off_board =
    seats.filter(seat => seat.footprint.bounds().top < 0 or seat.footprint.bounds().left < 0)
  in_the_clear = seats.filter(seat => areas.any(area => seat.footprint.is_over(area)))
  crowded = seats.filter(
    seat => seats.any(other => touch(seat.footprint, other.footprint) and other.name != seat.name)
  )
  reasons = blame(off_board, "off the top or left of the board")
    + blame(in_the_clear, "in a clear area")
    + blame(crowded, "on top of each other")
  if not reasons.is_empty() { fail Conflict { reason: reasons.join("; ") } }
}

fn blame(seats: [Seat], where_to: Str) -> List<Text> {
  if seats.is_empty() {
    []
  } else {
    ["{seats.map(seat => seat.name).join(", ")} would be {where_to}"]
  }
}
