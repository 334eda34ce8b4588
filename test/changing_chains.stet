// Checks that a run stays quick when many ready tasks lead to a chain that keeps changing.

import readytasks { Need, Task, Tracker }
import ./support/runs { check, check_speed, drain, numbered, start }

fn main() { loads_before_build() }

fn loads_before_build() {
  var tasks = numbered("load", 50_000)
    .map(name => Task { name, before: ["build"], needs: [Need { pool: "db" }] })
  tasks.push(Task { name: "build" })
  for at, name in numbered("cache", 25_000) {
    cost = u32(1 + 7_919 * at % 1_000_000)
    test = Task { name: "test {at}", after: [name, "build"], condition: :any_succeeded, cost }
    tasks.extend([Task { name }, test])
  }

  tracker = Tracker(tasks, Map.of_pairs([("db", 2)]))
  var early = copy tracker
  if List.filled_by(3, _ => start(edit early).name) != ["load 0", "load 1", "cache 9976"] {
    panic("the wrong tasks went first")
  }

  check_speed("loads before build", tasks, tracker, (edit trial) => {
    attempts = drain(edit trial, (edit live, _) => {
      if live.pools()[0].holders.size > 2 { panic("more than two loads ran at once") }
      :succeeded
    })

    check("attempts", attempts, 100_001)
  })
}
