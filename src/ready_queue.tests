import random

type Schedule { board: Board, queue: ReadyQueue }

fn Schedule.new(costs: [u32], edges: [(Id, Id)]) -> Schedule {
  var schedule = Schedule { board: Board.new(), queue: ReadyQueue.new() }
  for cost in costs {
    _ = schedule.board.add_task(:all_succeeded)
    schedule.queue.add_task(cost, [])
  }

  for (from, to) in edges { schedule.board.link(from, to) }
  for id in 0..costs.size { schedule.queue.notice(schedule.board, id) }
  schedule
}

fn ReadyQueue.count_entries(self) -> Int { @lanes.sum(lane => lane.size) }

fn Schedule.pop(edit self) -> Id? {
  id = try @queue.pop(@board, Pools(Map()))
  expect @board.release(id)
  id
}

test "the longest chain goes first, and the earlier task wins a tie" {
  var schedule = Schedule([2, 2, 1, 1, 1], [(2, 3), (3, 4), (2, 4)])
  expect List.filled_by(4, _ => schedule.pop()) == [2, 0, 1, none]
}

test "a skipped task no longer counts toward a chain" {
  var schedule = Schedule([9, 1, 3, 1, 5], [(0, 4), (1, 3), (3, 4)])
  expect schedule.pop() == 0
  schedule.board.finish(0, :failed)
  expect schedule.board.spread_skips([4]) == [4]
  schedule.queue.notice(schedule.board, 4)
  expect List.filled_by(3, _ => schedule.pop()) == [2, 1, none]
}

test "entries that are out of date don't pile up" {
  // Ten sources lead to task 10, whose chain changes whenever 11 leaves or comes back.
  edges = List.filled_by(10, source => (Id(source), Id(10))) + [(Id(10), Id(11))]
  var schedule = Schedule(List.filled(12, u32(1)), edges)
  for source in 0..10 {
    if source % 2 == 0 {
      schedule.board.withdraw(11)
    } else {
      schedule.board.add_again(11, :all_succeeded)
    }

    schedule.queue.notice(schedule.board, 11)
    expect schedule.pop() == source
    expect schedule.queue.count_entries() <= 3 * 12
  }
}

test "nor do they when chains only grow, so that the old entries never come up" {
  // Twenty sources lead to a row that gains a task before each pop.
  edges = List.filled_by(20, source => (Id(source), Id(20)))
  var schedule = Schedule(List.filled(21, u32(1)), edges)
  for source in 0..20 {
    last = schedule.board.add_task(:all_succeeded)
    schedule.queue.add_task(1, [])
    schedule.board.link(last - 1, last)
    schedule.queue.notice(schedule.board, last)
    expect schedule.pop() == source
    expect schedule.queue.count_entries() <= 3 * schedule.board.stages.size
  }
}

test "tasks share a lane only if they need the same pools, and the order runs across the lanes" {
  var schedule = Schedule([], [])
  needs: List<List<PoolId>> = [[0], [], [0, 1], [0], []]
  for id, needed in needs {
    _ = schedule.board.add_task(:all_succeeded)
    schedule.queue.add_task(u32(id), needed)
    schedule.queue.notice(schedule.board, id)
  }

  expect schedule.queue.lane_by_task == [0, 1, 2, 0, 1]
  expect List.filled_by(6, _ => schedule.pop()) == [4, 3, 2, 1, 0, none]
}

// The ready task that a new queue, which has no hubs, would give.
fn Schedule.plain_first(self) -> Id? {
  var plain = ReadyQueue.new()
  for rank in @queue.ranks { plain.add_task(rank.cost, []) }
  for id in 0..@board.stages.size { plain.notice(@board, id) }
  plain.pop(@board, Pools(Map()))
}

test "the order is the same whichever tasks are hubs, as tasks leave and come back" (seed: u64) {
  var rng = random.new(seed)
  edges = List.filled_by(120, _ => {
    from = rng.below(59)
    (Id(from), Id(from + 1 + rng.below(min(59 - from, 15))))
  })

  var schedule = Schedule(List.filled_by(60, _ => u32(rng.below(5))), Set.of(edges).keys())
  for _ in 0..150 {
    id = rng.below(60)
    match schedule.board.stages[id] {
      :open => if rng.below(4) == 0 { schedule.board.withdraw(id) }
      :withdrawn => schedule.board.add_again(id, :all_succeeded)
      else => schedule.board.reopen(id)
    }

    schedule.queue.notice_all(schedule.board, schedule.board.links.with_successors([id]))
    schedule.queue.next_hub = rng.below(60)
    expected = schedule.plain_first()
    expect schedule.pop() == expected and schedule.queue.hubs.size <= most_hubs
    released = expected else continue
    schedule.board.finish(released, :succeeded)
    schedule.queue.notice_all(schedule.board, schedule.board.links.successors[released])
  }
}

test "a task whose chain keeps changing becomes a hub, and the sources then keep their entries" {
  // Fifty sources lead to 50, which leads to fifty tasks that leave one by one, the longest first.
  edges = List.filled_by(50, source => (Id(source), Id(50)))
    + List.filled_by(50, at => (Id(50), Id(51 + at)))
  var schedule = Schedule(List.filled_by(101, id => u32(200 - id)), edges)
  for source in 0..50 {
    schedule.board.withdraw(51 + source)
    schedule.queue.notice(schedule.board, 51 + source)
    if source > 20 {
      expect schedule.queue.hubs.keys() == [50] and schedule.queue.unranked.is_empty()
    }

    expect schedule.pop() == source
  }
}
