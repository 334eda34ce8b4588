test "a path is found whichever side of it is the smaller" {
  // The row is long enough that some searches run out of budget in both directions.
  var row = Links.new()
  for id in 0..100 {
    row.add_task()
    if id > 0 { row.link(id - 1, id) }
  }

  // The depths all differ, tie in runs, or are all the same.
  run = each(1, 40, 100)
  depths = Map.of(List.filled_by(100, id => Id(id)), id => (id, Depth(id / run)))
  row.place(Placement { depths, levels: row.levels })

  start = each(0, 5, 30, 50, 70, 95, 99)
  end = each(0, 5, 30, 50, 70, 95, 99)
  band = band_between(row, [start], [end])
  expect (find_cut(row, band, [start], [end]) is none) == (start <= end)
  expect find_cut(row, band, [start], []) is not none and find_cut(row, band, [], [end]) is not none
}
