test "a skip names each failure once, and none that a task in between got past" {
  // 0 and 1 fail, and lead to the diamond 3, 4, 5, 6. 2 fails too, but 7 runs all the same.
  var board = Board.new()
  for id in 0..8 {
    _ = board.add_task(if id == 7 { :all_ended } else { :all_succeeded })
  }

  for (from, to) in [(0, 3), (3, 4), (3, 5), (1, 5), (4, 6), (5, 6), (2, 7), (7, 6)] {
    board.link(from, to)
  }

  for id in 0..3 {
    expect board.release(id)
    board.finish(id, :failed)
  }

  expect board.release(7)
  board.finish(7, :succeeded)
  expect board.spread_skips([3]).sorted() == [3, 4, 5, 6]
  expect original_failures(board, [6]) == Map.of_pairs([(6, [0, 1])])
  expect original_failures(board, [6, 5, 4]) == Map.of_pairs([(4, [0]), (5, [0, 1]), (6, [0, 1])])
}
