// What the example tests share.

import readytasks { Attempt, Need, Task, Tracker }

// ## Running tasks

pub fn first(name: Str) -> Attempt { Attempt { name, number: 1 } }

pub fn second(name: Str) -> Attempt { Attempt { name, number: 2 } }

// Releases until it's given none.
pub fn release_all(edit tracker: Tracker) -> List<Attempt> {
  var attempts = List<Attempt>()
  while tracker.release() is some(attempt) { attempts.push(attempt) }
  attempts
}

// ## Pools

pub fn track(pool_sizes: [(Text, u32)], tasks: [Task]) -> Tracker {
  Tracker(tasks, Map.of_pairs(pool_sizes))
}

pub fn db(units: u32) -> Need { Need { pool: "db", units } }

pub fn gpu(units: u32) -> Need { Need { pool: "gpu", units } }

pub fn memory(units: u32) -> Need { Need { pool: "memory", units } }
