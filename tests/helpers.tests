// What the example tests share.

import readytasks { Attempt, Condition, Need, Outcome, Skip, Task, Tracker }

// ## Running tasks

pub fn first(name: Str) -> Attempt { Attempt { name, number: 1 } }

pub fn second(name: Str) -> Attempt { Attempt { name, number: 2 } }

// Releases until it's given none.
pub fn release_all(edit tracker: Tracker) -> List<Attempt> {
  var attempts = List<Attempt>()
  while tracker.release() is some(attempt) { attempts.push(attempt) }
  attempts
}

// Releases the next task, which has to be this one.
pub fn start(edit tracker: Tracker, name: Str) -> Attempt {
  attempt = tracker.release() else panic("{name} isn't ready")
  expect attempt.name == name
  attempt
}

pub fn run(edit tracker: Tracker, name: Str, outcome: Outcome) -> ignorable List<Skip> {
  attempt = start(edit tracker, name)
  tracker.finish(attempt, outcome)
}

pub fn skip(name: Str, blamed: [Text]) -> Skip { Skip { name, causes: Frozen.of(copy blamed) } }

// ## Graphs

// Three tasks, and one named "join" that waits for them.
pub fn fan_in(condition: Condition) -> Tracker {
  sources: List<Text> = ["a", "b", "c"]
  Tracker(sources.map(name => Task { name }) + [Task { name: "join", after: sources, condition }])
}

pub fn pipeline() -> Tracker {
  Tracker([
    Task { name: "build" },
    Task { name: "test", after: ["build"] },
    Task { name: "deploy", after: ["test"] },
    Task { name: "clean up", after: ["deploy"], condition: :all_ended },
  ])
}

pub fn scan_then_link() -> Tracker {
  Tracker([
    Task { name: "scan" },
    Task { name: "link", after: ["scan"] },
    Task { name: "publish", after: ["link"] },
  ])
}

pub fn compile(name: Str) -> Task { Task { name, after: ["scan"], before: ["link"] } }

// ## Pools

pub fn track(pool_sizes: [(Text, u32)], tasks: [Task]) -> Tracker {
  Tracker(tasks, Map.of_pairs(pool_sizes))
}

pub fn db(units: u32) -> Need { Need { pool: "db", units } }

pub fn gpu(units: u32) -> Need { Need { pool: "gpu", units } }

pub fn memory(units: u32) -> Need { Need { pool: "memory", units } }
