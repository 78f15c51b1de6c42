expect Hole { row: 0, column: 0 }.label() == "A1"
expect Hole { row: 2, column: 11 }.label() == "C12"

expect [25, 26, 27, 51, 52, 701, 702].map(row => row_label(row))
  == ["Z", "AA", "AB", "AZ", "BA", "ZZ", "AAA"]

test "no two holes share a label" {
  var labels = Set<Text>()
  for row in 0..800 {
    for column in 0..25 { labels.add(Hole { row, column }.label()) }
  }

  expect labels.size == 800 * 25
}

test "a quarter turn takes right to down, and each turn is a quarter more than the last" {
  hole = Hole { row: 1, column: 3 }
  expect Hole { row: 0, column: 1 }.turned(:quarter) == Hole { row: 1, column: 0 }
  expect hole.turned(:quarter).turned(:quarter) == hole.turned(:half)
  expect hole.turned(:half).turned(:quarter) == hole.turned(:three_quarters)
}

test "areas overlap if they share a hole, and not if they only touch" {
  area = Area { top: 1, left: 1, bottom: 2, right: 3 }
  expect area.overlaps(area.plus(Hole { row: 1, column: 2 }))
  expect not area.overlaps(area.plus(Hole { row: 2, column: 0 }))
  expect not area.overlaps(area.plus(Hole { row: 0, column: -3 }))
}
