test "a path is found whichever side of it is the smaller" {
  // The row is long enough that some searches run out of budget in both directions.
  var row = Links.new()
  for id in 0..100 {
    row.add_task()
    if id > 0 { row.link(id - 1, id) }
  }

  start = each(0, 5, 30, 50, 70, 95, 99)
  end = each(0, 5, 30, 50, 70, 95, 99)
  expect (find_cut(row, [start], [end]) is none) == (start <= end)
  expect find_cut(row, [start], []) is not none and find_cut(row, [], [end]) is not none
}
