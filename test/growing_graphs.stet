// Checks that a graph can gain its children a few at a time, about as quickly as it can be built.

import readytasks { Attempt, Task, Tracker }
import ./support/runs { check, check_speed, drain, numbered, start, succeed_all }

fn main() {
  a_compile_and_its_test_together()
  compiles_after_headers(headers_first: false)
  compiles_after_headers(headers_first: true)
  imports_and_their_indexes()
}

fn check_loop(edit tracker: Tracker, parent: Attempt, children: [Task]) {
  _ = tracker.add_children(parent, children) catch :cycle(_) {
    if children.all(child => tracker.status(child.name) is none) { return }
  }

  panic("a loop was added")
}

fn compile_and_test(scan: Str) -> List<Task> {
  [
    Task { name: scan.replace("scan", "compile"), after: [scan], before: ["link"] },
    Task { name: scan.replace("scan", "test"), after: ["link"] },
  ]
}

fn a_compile_and_its_test_together() {
  scans = numbered("scan", 33_333)
  tasks = scans.map(name => Task { name }) + [Task { name: "link", after: scans }]
  children = Map.of(scans, scan => (scan, compile_and_test(scan)))
  whole = tasks + children.values().flat_map(pair => pair)
  check_speed("a compile and its test together", whole, Tracker(tasks), (edit tracker) => {
    attempts = drain(edit tracker, (edit live, attempt) => {
      if attempt.name == "scan 20000" {
        check_loop(edit live, attempt, [
          Task { name: "x", after: ["y"], before: ["link"] },
          Task { name: "y", after: ["link"] },
        ])
      }

      if children.get(attempt.name) is some(pair) { live.add_children(attempt, pair) }
      if attempt.name == "link" { check("inputs", live.inputs(attempt).size, 66_666) }
      :succeeded
    })

    check("attempts", attempts, 100_000)
  })
}

fn compiles_after_headers(headers_first: Bool) {
  (scans, gens) = (numbered("scan", 25_000), numbered("gen", 25_000))
  linking = scans.map(name => Task { name, cost: 9 })
    + [Task { name: "link", after: scans }]
    + numbered("test", 25_000).map(name => Task { name, after: ["link"] })
  headers = gens.map(name => Task { name }) + [Task { name: "headers", after: gens }]
  tasks = if headers_first { headers + linking } else { linking + headers }
  children = Map.of(
    scans,
    scan => (
      scan,
      Task { name: scan.replace("scan", "compile"), after: [scan, "headers"], before: ["link"] },
    ),
  )

  title = "compiles after headers, which is listed {if headers_first { "first" } else { "last" }}"
  check_speed(title, tasks + children.values(), Tracker(tasks), (edit tracker) => {
    attempts = drain(edit tracker, (edit live, attempt) => {
      if children.get(attempt.name) is some(child) { live.add_children(attempt, [child]) }
      :succeeded
    })

    check("attempts", attempts, 100_002)
  })
}

fn imports_and_their_indexes() {
  tasks = [Task { name: "scan" }, Task { name: "merge", after: ["scan"] }]
    + numbered("report", 33_333).map(name => Task { name, after: ["merge"] })
  var children = List<Task>()
  for at, name in numbered("import", 33_333) {
    children.push(Task { name, after: [if at == 0 { "scan" } else { "import {at - 1}" }] })
    children.push(Task { name: "index {at}", after: [name], before: ["merge"] })
  }

  check_speed("imports and their indexes", tasks + children, Tracker(tasks), (edit tracker) => {
    scan = start(edit tracker)
    for child in children { tracker.add_children(scan, [child]) }
    check_loop(edit tracker, scan, [Task { name: "z", after: ["report 0"], before: ["import 0"] }])
    tracker.finish(scan, :succeeded)
    check("attempts", 1 + succeed_all(edit tracker), 100_001)
  })
}
