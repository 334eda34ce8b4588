test "a path is found whichever side of it is the smaller" {
  // The row is long enough that some searches run out of budget in both directions.
  var row = Links.new()
  for id in 0..100 {
    row.add_task()
    if id > 0 { row.link(id - 1, id) }
  }

  // The depths all differ, tie in runs, or are all the same.
  run = each(1, 40, 100)
  depths = Map.of(List.filled_by(100, id => Id(id)), id => (id, Depth(id / run)))
  row.place(Placement { depths, levels: row.levels })

  start = each(0, 5, 30, 50, 70, 95, 99)
  end = each(0, 5, 30, 50, 70, 95, 99)
  band = band_between(row, [start], [end])
  expect (find_cut(row, band, [start], [end]) is none) == (start <= end)
  expect find_cut(row, band, [start], []) is not none and find_cut(row, band, [], [end]) is not none
}

test "an edge gets room unless it closes a loop, even at the ends of the range of depths" {
  // There are two rows, 0 to 49 and 50 to 99.
  var rows = Links.new()
  for id in 0..100 {
    rows.add_task()
    if id % 50 > 0 { rows.link(id - 1, id) }
  }

  (top, run) = (each(0, greatest_depth - 1), each(50, 100))
  depths = Map.of(List.filled_by(100, id => Id(id)), id => (id, Depth(top + id / run)))
  rows.place(Placement { depths, levels: rows.levels })

  edge = Edge { from: each(0, 30, 49, 50, 99), to: each(0, 30, 49, 50, 99) }
  is_loop = edge.from / 50 == edge.to / 50 and edge.to <= edge.from
  expect leading_to(rows, [edge.to], edge.from).has(edge.to) == is_loop
  placement = place_edge(rows, edge)
  expect (placement is none) == is_loop
  rows.place(placement else return)
  rows.link(edge.from, edge.to)
  for to, ids in rows.predecessors { expect ids.all(from => rows.depths[from] <= rows.depths[to]) }
}
