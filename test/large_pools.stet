// Checks that a run stays quick when half of its tasks are held at once. The argument is the number
// of tasks in each graph.

import random
import readytasks { Need, Task, Tracker }
import ./support/graphs { numbered }
import ./support/runs { check, check_speed, run_until_idle, start }

const pool_size: u32 = 4_000_000
const combination_count = 100

fn main() {
  size = Env.args().first()?.to_int() else 100_000
  var rng = random.new(1)
  separate: List<List<Int>> = List.filled_by(combination_count, pool => [pool])
  overlapping = List.filled_by(combination_count, at => {
    List.filled_by(7, pool => pool).filter(pool => (((at + 1) >> pool) & 1) == 1)
  })

  wide = List.filled_by(combination_count, _ => {
    var pools = List.filled_by(100, pool => pool)
    rng.shuffle(edit pools)
    copy pools[..20]
  })

  hold_and_release("one pool", size, 1, [[0]])
  hold_and_release("100 separate pools", size, 100, separate)
  hold_and_release("100 combinations of 7 pools", size, 7, overlapping)
  hold_and_release("100 combinations of 20 among 100 pools", size, 100, wide)
}

// A hog fills every pool while the tasks that need none are run. The others have longer chains, and
// no two of them need the same amount.
fn half_held(size: Size, pools: [Text], combinations: [List<Int>]) -> List<Task> {
  var rng = random.new(2)
  all = pools.map(pool => Need { pool, units: pool_size })
  held = List.filled_by(size / 2, at => Task {
    name: "held {at}",
    cost: u32(2 + rng.below(size)),
    needs: combinations[at % combinations.size].map(pool => {
      Need { pool: pools[pool], units: u32(pool_size / 8 + at) }
    }),
  })

  [Task { name: "hog", cost: u32.max_value(), needs: all }]
    + held
    + List.filled_by(size / 2, at => Task { name: "free {at}" })
}

fn hold_and_release(title: Str, size: Size, pool_count: Size, combinations: [List<Int>]) {
  pools = numbered("pool", pool_count)
  tasks = half_held(size, pools, combinations)
  tracker = Tracker(tasks, Map.of(pools, pool => (pool, pool_size)))

  // Each release looks at every combination, so this may take longer than the other scripts' runs.
  check_speed(title, tasks, tracker, slowest_ratio: 50, work: (edit trial) => {
    hog = start(edit trial)
    check("tasks that need no pool", succeed_until_idle(edit trial), size / 2)
    for task in tasks[1..=size / 2] {
      holding = trial.held_by(task.name) else panic("{task.name} is unknown")
      if holding.is_empty() { panic("{task.name} isn't held") }
    }

    trial.finish(hog, :succeeded)
    check("held tasks", succeed_until_idle(edit trial), size / 2)
    if not trial.pools().all(pool => pool.free == pool_size) { panic("some units were lost") }
  })
}

// There's no limit on workers, so only the pools keep a task back.
fn succeed_until_idle(edit tracker: Tracker) -> Int {
  run_until_idle(edit tracker, Int.max_value(), (edit live, attempt) => {
    live.finish(attempt, :succeeded)
  })
}
