// Runs large graphs for the scripts, and judges the runs.

import readytasks { Attempt, Outcome, Refusal, Task, Tracker }

pub fn start(edit tracker: Tracker) -> Attempt { tracker.release() else panic("nothing is ready") }

// Runs all that can be run with this many workers, and returns the number of attempts. `end` has to
// finish the attempt that it's given, which is the oldest.
pub fn run_until_idle(
  edit tracker: Tracker,
  workers: Int,
  end: fn(edit Tracker, Attempt) fails Refusal,
) -> Int {
  var running = Deque<Attempt>(), count = 0
  loop {
    while running.size < workers and tracker.release() is some(attempt) {
      running.push_back(attempt)
    }

    end(edit tracker, running.pop_front() else return count)
    count += 1
  }
}

// Runs the whole graph in that way, with 8 workers.
pub fn run(edit tracker: Tracker, end: fn(edit Tracker, Attempt) fails Refusal) -> Int {
  count = run_until_idle(edit tracker, 8, end)
  if tracker.is_finished() { count } else { panic("the work has stalled") }
}

// The same, where `perform` only gives each attempt's outcome.
pub fn drain(
  edit tracker: Tracker,
  perform: fn(edit Tracker, Attempt) -> Outcome fails Refusal,
) -> Int {
  run(edit tracker, (edit live, attempt) => {
    outcome = perform(edit live, attempt)
    live.finish(attempt, outcome)
  })
}

pub fn succeed_all(edit tracker: Tracker) -> Int { drain(edit tracker, (edit _, _) => :succeeded) }

// Fails the tasks whose names begin with this, and has the others succeed.
pub fn fail_those(edit tracker: Tracker, prefix: Str) -> Int {
  drain(edit tracker, (edit _, attempt) => {
    if attempt.name.starts_with(prefix) { :failed } else { :succeeded }
  })
}

pub fn check(what: Str, actual: Int, expected: Int) {
  if actual != expected { panic("{what}: {actual}, and not {expected}") }
}

fn time_of(work: fn() fails Refusal) -> Duration {
  began = Clock.monotonic()
  work()
  Clock.monotonic() - began
}

pub fn timed(title: Str, work: fn() fails Refusal) {
  Console.print("{time_of(work).ms()} ms: {title}")
}

// Compares the work's time with the time that it takes to build a graph of these tasks, so that the
// machine's speed doesn't matter. The work gets three tries, in case the machine was busy. Work
// that grows with the square of the size takes a hundred times as long as the build, or more.
pub fn check_speed(
  title: Str,
  tasks: [Task],
  tracker: Tracker,
  work: fn(edit Tracker) fails Refusal,
  slowest_ratio: Int = 20,
) {
  pool_sizes = Map.of(tracker.pools(), pool => (pool.name, pool.size))
  for _ in 0..3 {
    var trial = copy tracker
    build = time_of(() => { _ = Tracker(tasks, pool_sizes) })
    taken = time_of(() => work(edit trial))
    Log.line("{taken.ms()} ms, and {build.ms()} ms to build: {title}")
    if taken <= build * slowest_ratio { return }
  }

  panic("too slow: {title}")
}
