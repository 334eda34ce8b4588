// A pretend build with two workers. Scanning finds the files to compile, and one of those fails the
// first time, so it's retried once everything else has ended.

import readytasks { Attempt, Outcome, Task, Tracker }

const workers = 2

fn main() {
  var tracker = Tracker([
    Task { name: "lint" },
    Task { name: "scan" },
    Task { name: "link", after: ["scan"] },
    Task { name: "test", after: ["link"], cost: 5 },
    Task { name: "report", after: ["test", "lint"], condition: :all_ended },
  ])

  run_until_finished(edit tracker)
  for name, status in tracker.statuses() {
    // An earlier retry in this loop may have reopened or withdrawn the task.
    if status is :failed and tracker.status(name) == :failed {
      retry = tracker.retry(name)
      Console.print("retrying {name} reopens {retry.reopened.join(", ")}")
    }
  }

  run_until_finished(edit tracker)
}

fn run_until_finished(edit tracker: Tracker) {
  var running = Deque<Attempt>()
  while not tracker.is_finished() {
    while running.size < workers and tracker.release() is some(attempt) {
      running.push_back(attempt)
    }

    // A real program would wait here for whichever of its workers ends first.
    attempt = running.pop_front() else panic("until the end, a task is ready or running")
    outcome = perform(edit tracker, attempt)
    Console.print("{attempt.name} {outcome} on attempt {attempt.number}")
    for skip in tracker.finish(attempt, outcome) {
      Console.print("  {skip.name} is skipped because of {skip.causes.join(", ")}")
    }
  }
}

fn perform(edit tracker: Tracker, attempt: Attempt) -> Outcome {
  if attempt.name == "scan" {
    files = ["main.c", "parser.c"]
    tracker.add_children(attempt, files.map(file => Task {
      name: "compile {file}",
      after: ["scan"],
      before: ["link"],
    }))
  }

  if attempt.name == "compile parser.c" and attempt.number == 1 { :failed } else { :succeeded }
}
