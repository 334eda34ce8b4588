// Each task waits for the one before it.
fn board_in_a_row(row: [Condition]) -> Board {
  var board = Board.new()
  for condition in row {
    id = board.add_task(condition)
    if id > 0 { board.link(id - 1, id) }
  }

  board
}

test "a task is released once, and only after its predecessor has succeeded" {
  var board = board_in_a_row([:all_succeeded, :all_succeeded])
  expect board.release(0)
  expect not board.release(0)
  expect not board.release(1)
  board.finish(0, :succeeded)
  expect board.release(1)
  expect board.attempts == [1, 1]
}

test "skips spread until they reach a task that only waits for an end" {
  var board = board_in_a_row([:all_succeeded, :any_succeeded, :at_least(1), :all_ended])
  expect board.release(0)
  expect board.spread_skips([1, 2, 3]) == []
  board.finish(0, :failed)
  expect board.spread_skips([1]) == [1, 2]
  expect board.is_ready(3)
}
