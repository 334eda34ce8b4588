fn lists_for(board: Board, skipped: [Id]) -> Map<Id, List<Id>> {
  found = original_failures(board, skipped)
  Map.of(found.numbers.keys(), id => (id, copy found.list(found.numbers[id])))
}

test "a skip names each failure once, and none that a task in between got past" {
  // 0 and 1 fail, and lead to the diamond 3, 4, 5, 6. 2 fails too, but 7 runs all the same.
  var board = Board.new()
  for id in 0..8 {
    _ = board.add_task(if id == 7 { :all_ended } else { :all_succeeded })
  }

  for (from, to) in [(0, 3), (3, 4), (3, 5), (1, 5), (4, 6), (5, 6), (2, 7), (7, 6)] {
    board.link(from, to)
  }

  for id in 0..3 {
    expect board.release(id)
    board.finish(id, :failed)
  }

  expect board.release(7)
  board.finish(7, :succeeded)
  expect board.spread_skips([3]).sorted() == [3, 4, 5, 6]
  expect lists_for(board, [6]) == Map.of_pairs([(6, [0, 1])])
  expect lists_for(board, [6, 5, 4]) == Map.of_pairs([(4, [0]), (5, [0, 1]), (6, [0, 1])])
}

test "causes are the same on either side of the limits on searches and on what's kept" {
  // Each odd task is skipped, and waits for the odd one before it and for a failure of its own.
  steps = 5 * longest_short_list
  var board = Board.new()
  for step in 0..steps {
    (failure, skip) = (board.add_task(:all_succeeded), board.add_task(:all_succeeded))
    board.link(failure, skip)
    if step > 0 { board.link(skip - 2, skip) }
    expect board.release(failure)
    board.finish(failure, :failed)
    expect board.spread_skips([skip]) == [skip]
  }

  causes = each(longest_short_list - 1..steps + 1)
  followers =
    List.filled_by(most_separate_searches + each(0, 1), _ => board.add_task(:all_succeeded))
  for id in followers { board.link(2 * causes - 1, id) }
  expect board.spread_skips(followers).sorted() == followers

  found = original_failures(board, followers)
  number = found.numbers[followers[0]]
  expect found.list(number) == List.filled_by(causes, step => Id(2 * step))
  expect followers.all(id => found.numbers[id] == number)

  // Beyond the allowance, there's the list that filled it and the followers' own.
  expect found.lists.total_size <= allowance_per_skip * (causes + followers.size) + 2 * causes
}
