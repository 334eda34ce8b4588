// Runs large graphs in which many tasks are held at once, or a pool keeps shrinking, and prints how
// long each took. The argument is the number of tasks in each.

import random
import readytasks { Attempt, Need, Task, Tracker }

const pool_size: u32 = 4_000_000
const combination_count = 100
const resize_count = 500

// A release that went through every held task would take hundreds of times as long as the build.
const slowest_ratio = 100

fn main() {
  size = Env.args().first()?.to_int() else 100_000
  var rng = random.new(1)
  run("one pool", size, 1, [[0]])
  run("100 separate pools", size, 100, List.filled_by(combination_count, pool => [pool]))
  run("100 combinations of 7 pools", size, 7, List.filled_by(combination_count, at => {
    List.filled_by(7, pool => pool).filter(pool => (((at + 1) >> pool) & 1) == 1)
  }))

  run("100 combinations of 20 among 100 pools", size, 100, List.filled_by(combination_count, _ => {
    var pools = List.filled_by(100, pool => pool)
    rng.shuffle(edit pools)
    copy pools[..20]
  }))

  run_shrinking(size, 1)
  run_shrinking(size, 20)
}

// A hog fills every pool while the tasks that need none are run. The others have longer chains, and
// no two of them need the same amount.
fn half_held(size: Size, pools: [Text], combinations: [List<Int>]) -> List<Task> {
  var rng = random.new(2)
  all = pools.map(pool => Need { pool, units: pool_size })
  held = List.filled_by(size / 2, at => Task {
    name: "held {at}",
    cost: u32(2 + rng.below(size)),
    needs: combinations[at % combinations.size].map(pool => {
      Need { pool: pools[pool], units: u32(pool_size / 8 + at) }
    }),
  })

  [Task { name: "hog", cost: u32.max_value(), needs: all }]
    + held
    + List.filled_by(size / 2, at => Task { name: "free {at}" })
}

fn run(title: Str, size: Size, pool_count: Size, combinations: [List<Int>]) {
  pools = List.filled_by(pool_count, pool => "pool {pool}")
  tasks = half_held(size, pools, combinations)
  start = Clock.monotonic()
  var tracker = Tracker(tasks, Map.of(pools, pool => (pool, pool_size)))
  build = Clock.monotonic() - start

  hog = tracker.release() else panic("the hog goes first")
  if drain(edit tracker) != size / 2 { panic("the tasks that need no pool didn't all run") }
  asking = Clock.monotonic()
  for task in tasks[1..=size / 2] {
    holding = tracker.held_by(task.name) else panic("{task.name} is unknown")
    if holding.is_empty() { panic("{task.name} isn't held") }
  }

  asked = Clock.monotonic() - asking
  tracker.finish(hog, :succeeded)
  if drain(edit tracker) != size / 2 { panic("the held tasks didn't all run") }
  if not tracker.pools().all(pool => pool.free == pool_size) { panic("some units were lost") }

  taken = Clock.monotonic() - start
  Console.print("{taken.ms()} ms, with {build.ms()} to build and {asked.ms()} to ask why: {title}")
  if taken > build * slowest_ratio { panic("too slow: {title}") }
}

// Every task needs every pool, and every new size is smaller, which is the kind that has to be
// checked against the tasks.
fn run_shrinking(size: Size, pool_count: Size) {
  var rng = random.new(3)
  pools = List.filled_by(pool_count, pool => "pool {pool}")
  tasks = List.filled_by(size, at => Task {
    name: "task {at}",
    cost: u32(rng.below(size)),
    needs: pools.map(pool => Need { pool, units: u32(pool_size / 8 + at) }),
  })

  start = Clock.monotonic()
  var tracker = Tracker(tasks, Map.of(pools, pool => (pool, pool_size)))
  build = Clock.monotonic() - start

  var resizing = 0s
  for round in 1..=resize_count {
    for _ in 0..size / resize_count {
      attempt = tracker.release() else panic("the work has stalled")
      tracker.finish(attempt, :succeeded)
    }

    before = Clock.monotonic()
    tracker.resize_pool(pools[round % pool_count], u32(pool_size - round))
    resizing += Clock.monotonic() - before
  }

  if drain(edit tracker) != size % resize_count { panic("the tasks didn't all run once") }

  taken = Clock.monotonic() - start
  title = "{resize_count} smaller sizes for {pool_count.with_noun("pool", "pools")}"
  Console.print(
    "{taken.ms()} ms, with {build.ms()} to build and {resizing.ms()} to resize: {title}"
  )

  if taken > build * slowest_ratio { panic("too slow: {title}") }
}

// Runs all that can be run, with no limit on workers, and returns the number of attempts.
fn drain(edit tracker: Tracker) -> Int {
  var running = Deque<Attempt>(), count = 0
  loop {
    while tracker.release() is some(attempt) { running.push_back(attempt) }
    attempt = running.pop_front() else return count
    tracker.finish(attempt, :succeeded)
    count += 1
  }
}
