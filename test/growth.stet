// Checks that calls don't search a large graph again and again. Their time is compared with the
// time that it takes to build the graph, so the machine's speed doesn't matter.

import readytasks { Attempt, Refusal, Task, Tracker }

const size = 20_000

// Work that grows with the square of the size takes a hundred times as long as the build, or more.
const slowest_ratio = 20

fn main() { children_along_a_chain() }

// The work gets three tries, in case the machine was busy.
fn check_speed(title: Str, tasks: [Task], tracker: Tracker, work: fn(edit Tracker) fails Refusal) {
  for _ in 0..3 {
    var trial = copy tracker
    build = time_of(() => { _ = Tracker(tasks) })
    taken = time_of(() => work(edit trial))
    Console.print("{taken.ms()} ms, and {build.ms()} ms to build: {title}")
    if taken <= build * slowest_ratio { return }
  }

  panic("too slow: {title}")
}

fn time_of(work: fn() fails Refusal) -> Duration {
  start = Clock.monotonic()
  work()
  Clock.monotonic() - start
}

fn start(edit tracker: Tracker) -> Attempt { tracker.release() else panic("nothing is ready") }

fn chain() -> List<Task> {
  List.filled_by(size, at => Task { name: "{at}", after: if at > 0 { ["{at - 1}"] } else { [] } })
}

fn children_along_a_chain() {
  tasks = chain()
  check_speed("each step of a chain adds a child", tasks, Tracker(tasks), (edit tracker) => {
    for next in 1..size {
      step = start(edit tracker)
      child = Task { name: "child of {step.name}", after: [step.name], before: ["{next}"] }
      tracker.add_children(step, [child])
      tracker.finish(step, :succeeded)
      attempt = start(edit tracker)
      tracker.finish(attempt, :succeeded)
    }
  })
}
