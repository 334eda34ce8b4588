// Checks that changing a pool's size stays quick, however often it's done.

import random
import readytasks { Attempt, Need, Task, Tracker }
import ./support/graphs { numbered }
import ./support/runs { check, check_speed, start }

const task_count = 50_000

fn main() {
  var rng = random.new(1)
  for withdrawn in [0, 1, task_count / 10] {
    for large in [0, 1, 20] { any_sizes(edit rng, withdrawn, large) }
  }

  between_200_and_20()
  for pool_count in [1, 20] { ever_smaller_sizes(pool_count) }
}

fn move_toward(edit tracker: Tracker, pool: Str, size: u32) {
  tracker.resize_pool(pool, size) catch :units_in_use(_, units) { tracker.resize_pool(pool, units) }
}

fn query(name: Str, units: u32 = 1) -> Task { Task { name, needs: [Need { pool: "db", units }] } }

fn between_200_and_20() {
  tasks = numbered("query", 100_000).map(name => query(name))
  tracker = Tracker(tasks, Map.of_pairs([("db", 200)]))
  check_speed("300 changes between 200 and 20", tasks, tracker, (edit trial) => {
    var running = Deque<Attempt>()
    for ended, task in tasks {
      wanted: u32 = if ended / 333 % 2 == 0 { 200 } else { 20 }
      move_toward(edit trial, "db", wanted)
      while trial.release() is some(attempt) {
        running.push_back(attempt)
        if running.size > wanted { panic("a release went over the wanted size") }
      }

      oldest = running.pop_front() else panic("the work has stalled")
      if oldest.name != task.name { panic("the tasks ran out of order") }
      trial.finish(oldest, :succeeded)
    }

    check("successes", trial.statuses().count((_, status) => status is :succeeded), tasks.size)
  })
}

// Every task needs every pool, and every new size is smaller, which is the kind that has to be
// checked against the tasks.
fn ever_smaller_sizes(pool_count: Size) {
  (size, rounds, first_size) = (100_000, 500, 4_000_000)
  var rng = random.new(3)
  pools = numbered("pool", pool_count)
  tasks = List.filled_by(size, at => Task {
    name: "task {at}",
    cost: u32(rng.below(size)),
    needs: pools.map(pool => Need { pool, units: u32(first_size / 8 + at) }),
  })

  tracker = Tracker(tasks, Map.of(pools, pool => (pool, u32(first_size))))
  title = "{rounds} smaller sizes for {pool_count.with_noun("pool", "pools")}"
  check_speed(title, tasks, tracker, (edit trial) => {
    for round in 1..=rounds {
      for _ in 0..size / rounds {
        attempt = start(edit trial)
        trial.finish(attempt, :succeeded)
      }

      trial.resize_pool(pools[round % pool_count], u32(first_size - round))
    }

    if trial.release() is not none or not trial.is_finished() {
      panic("the tasks didn't all run once")
    }
  })
}

// A new size is quick whether it's accepted or refused, wherever the large tasks are, and however
// many that were larger still have been withdrawn.
fn any_sizes(edit rng: random.Rng, withdrawn_count: Size, large_count: Size) {
  var tasks = numbered("query", task_count).map(name => query(name))
  for _ in 0..large_count {
    tasks[rng.below(task_count)].needs[0].units = u32(2 + rng.below(500))
  }

  large = tasks.filter(task => task.needs[0].units > 1)

  parents: List<Task> = [Task { name: "scan", cost: 2 }, Task { name: "guess" }]
  var tracker = Tracker(parents, Map.of_pairs([("db", 1_000)]))
  (scan, guess) = (start(edit tracker), start(edit tracker))
  for task in tasks {
    tracker.add_children(scan, [task])
    if rng.below(task_count) < withdrawn_count {
      tracker.add_children(guess, [query("instead of {task.name}", u32(1 + rng.below(1_000)))])
    }
  }

  _ = tracker.retry(guess.name)
  sizes = List.filled_by(task_count / 2, _ => u32(1 + rng.below(1_000)))
  title = "{large_count} large tasks, and about {withdrawn_count} withdrawn"
  check_speed(title, tasks, tracker, (edit trial) => {
    for wanted in sizes {
      var named: Text? = none
      trial.resize_pool("db", wanted) catch :needs_too_much(name, _) { named = name }
      if named != large.first_where(task => task.needs[0].units > wanted)?.name {
        panic("a size had the wrong answer")
      }
    }
  })
}
