// The shapes of graph that several scripts use.

import random
import readytasks { Need, Task }

pub fn numbered(prefix: Str, count: Size) -> List<Text> {
  List.filled_by(count, at => "{prefix} {at}")
}

// Each task waits for the one before it.
pub fn in_a_chain(names: [Text]) -> List<Task> {
  List.filled_by(names.size, at => Task { name: names[at], after: names[max(0, at - 1)..at] })
}

// Each task is named by its position, and waits for up to three of the `span` before it.
pub fn random_graph(edit rng: random.Rng, size: Size, span: Size) -> List<Task> {
  List.filled_by(size, at => Task {
    name: "{at}",
    after: List.filled_by(min(at, 3), _ => "{at - 1 - rng.below(min(at, span))}"),
  })
}

// Half of the tasks are loads, which need the pool "db" and each lead to one of the builds. Each
// build's tests can start from a cache instead, so its chain shrinks as they stop waiting.
pub fn loads_before_builds(size: Size, build_count: Size) -> List<Task> {
  builds = numbered("build", build_count)
  var tasks = List.filled_by(size / 2, at => Task {
    name: "load {at}",
    before: [builds[at % build_count]],
    needs: [Need { pool: "db" }],
  })

  tasks.extend(builds.map(name => Task { name }))
  for at, name in numbered("cache", size / 4) {
    after: List<Text> = [name, builds[at % build_count]]
    cost = u32(1 + 7_919 * at % 1_000_000)
    tasks.push(Task { name })
    tasks.push(Task { name: "test {at}", after, condition: :any_succeeded, cost })
  }

  tasks
}
