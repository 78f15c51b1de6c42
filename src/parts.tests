import ./samples { at }

fn part_with(take shape: Shape) -> Part {
  Part { name: "X", kind: :custom, value: "", pins: [], shape }
}

fn two_leads(length: Length, width: Length, is_axial: Bool) -> Part {
  part_with(:flexible(Flexible { min_span: 1, max_span: 9, length, width, is_axial }))
}

test "a body lies midway between its leads" {
  footprint = two_leads(3, 1, true).footprint(Pose { origin: at(2, 5), turn: :quarter, span: 6 })
  expect footprint.leads == [at(2, 5), at(8, 5)]
  expect footprint.body == Area.between(at(4, 5), at(6, 5))
  expect footprint.reach == Area.between(at(2, 5), at(8, 5))
}

test "an axial part stands on its first lead if its span is short" {
  footprint = two_leads(3, 1, true).footprint(Pose { origin: at(2, 5), turn: :half, span: 2 })
  expect footprint.leads == [at(2, 5), at(2, 3)]
  expect footprint.body == Area.between(at(2, 5), at(2, 5))
}

test "a body takes up the holes that it partly covers" {
  footprint = two_leads(3, 2, false).footprint(Pose { origin: at(0, 0), span: 1 })
  expect footprint.body == Area.between(at(-1, -1), at(1, 2))
}

test "a DIP's pins go counterclockwise, whichever way it faces" {
  chip = part_with(:rigid(dip_pattern(2, 3)))
  expect chip.footprint(Pose { origin: at(0, 0) }).leads == [at(0, 0), at(1, 0), at(1, 3), at(0, 3)]
  expect chip.footprint(Pose { origin: at(1, 3), turn: :half }).leads
    == [at(1, 3), at(0, 3), at(0, 0), at(1, 0)]
}
