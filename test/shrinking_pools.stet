// Checks that bringing a busy pool down, in the way that README.md shows, stays quick.

import readytasks { Attempt, Need, Task, Tracker }
import ./support/runs { check, check_speed, numbered }

fn main() { between_200_and_20() }

fn move_toward(edit tracker: Tracker, pool: Str, size: u32) {
  tracker.resize_pool(pool, size) catch :units_in_use(_, units) { tracker.resize_pool(pool, units) }
}

fn query(name: Str, units: u32 = 1) -> Task { Task { name, needs: [Need { pool: "db", units }] } }

fn between_200_and_20() {
  tasks = numbered("query", 100_000).map(name => query(name))
  tracker = Tracker(tasks, Map.of_pairs([("db", 200)]))
  check_speed("300 changes between 200 and 20", tasks, tracker, (edit trial) => {
    var running = Deque<Attempt>()
    for ended, task in tasks {
      wanted: u32 = if ended / 333 % 2 == 0 { 200 } else { 20 }
      move_toward(edit trial, "db", wanted)
      while trial.release() is some(attempt) {
        running.push_back(attempt)
        if running.size > wanted { panic("a release went over the wanted size") }
      }

      oldest = running.pop_front() else panic("the work has stalled")
      if oldest.name != task.name { panic("the tasks ran out of order") }
      trial.finish(oldest, :succeeded)
    }

    check("successes", trial.statuses().count((_, status) => status is :succeeded), tasks.size)
  })
}
