test "a skip names each failure once, and none that a task in between got past" {
  // 0 and 1 fail, and lead to the diamond 3, 4, 5, 6. 2 fails too, but 7 runs all the same.
  var board = Board.new()
  for id in 0..8 {
    _ = board.add_task(if id == 7 { :all_ended } else { :all_succeeded })
  }

  for (from, to) in [(0, 3), (3, 4), (3, 5), (1, 5), (4, 6), (5, 6), (2, 7), (7, 6)] {
    board.link(from, to)
  }

  for id in 0..3 {
    expect board.release(id)
    board.finish(id, :failed)
  }

  expect board.release(7)
  board.finish(7, :succeeded)
  expect board.spread_skips([3]).sorted() == [3, 4, 5, 6]
  expect original_failures(board, [6]) == Map.of_pairs([(6, [0, 1])])
  expect original_failures(board, [6, 5, 4]) == Map.of_pairs([(4, [0]), (5, [0, 1]), (6, [0, 1])])
}

test "causes are the same on either side of the limits on searches and on what's kept" {
  // Each odd task is skipped, and waits for the odd one before it and for a failure of its own.
  steps = most_kept_causes + 3
  var board = Board.new()
  for step in 0..steps {
    (failure, skip) = (board.add_task(:all_succeeded), board.add_task(:all_succeeded))
    board.link(failure, skip)
    if step > 0 { board.link(skip - 2, skip) }
    expect board.release(failure)
    board.finish(failure, :failed)
    expect board.spread_skips([skip]) == [skip]
  }

  causes = each(most_kept_causes - 1..steps + 1)
  followers =
    List.filled_by(most_separate_searches + each(0, 1), _ => board.add_task(:all_succeeded))
  for id in followers { board.link(2 * causes - 1, id) }
  expect board.spread_skips(followers).sorted() == followers

  found = original_failures(board, followers)
  expect followers.all(id => found[id] == List.filled_by(causes, step => Id(2 * step)))
  expect found.all((id, failures) => followers.has(id) or failures.size <= most_kept_causes)
}
