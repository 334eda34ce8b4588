// Checks that a graph can gain its children a few at a time, about as quickly as it can be built.

import random
import readytasks { Attempt, Task, Tracker }
import ./support/runs { check, check_speed, drain, numbered, start, succeed_all }

const row_size = 8_000

// A part of a drawn graph, which is one task, a row of tasks, or a row of children. A row's tasks
// may each wait for the one before, or for the one after.
type Kind = single | row | children
type Chain = loose | forward | backward
type Part { kind: Kind, chain: Chain, after: List<Size> }

// The argument is the number of graphs to draw.
fn main() {
  for seed in 0..(Env.args().first()?.to_int() else 120) { any_repeated_addition(u64(seed)) }

  a_compile_and_its_test_together()
  compiles_after_headers(headers_first: false)
  compiles_after_headers(headers_first: true)
  imports_and_their_indexes()
}

fn check_loop(edit tracker: Tracker, parent: Attempt, children: [Task]) {
  _ = tracker.add_children(parent, children) catch :cycle(_) {
    if children.all(child => tracker.status(child.name) is none) { return }
  }

  panic("a loop was added")
}

fn compile_and_test(scan: Str) -> List<Task> {
  [
    Task { name: scan.replace("scan", "compile"), after: [scan], before: ["link"] },
    Task { name: scan.replace("scan", "test"), after: ["link"] },
  ]
}

fn a_compile_and_its_test_together() {
  scans = numbered("scan", 33_333)
  tasks = scans.map(name => Task { name }) + [Task { name: "link", after: scans }]
  children = Map.of(scans, scan => (scan, compile_and_test(scan)))
  whole = tasks + children.values().flat_map(pair => pair)
  check_speed("a compile and its test together", whole, Tracker(tasks), (edit tracker) => {
    attempts = drain(edit tracker, (edit live, attempt) => {
      if attempt.name == "scan 20000" {
        check_loop(edit live, attempt, [
          Task { name: "x", after: ["y"], before: ["link"] },
          Task { name: "y", after: ["link"] },
        ])
      }

      if children.get(attempt.name) is some(pair) { live.add_children(attempt, pair) }
      if attempt.name == "link" { check("inputs", live.inputs(attempt).size, 66_666) }
      :succeeded
    })

    check("attempts", attempts, 100_000)
  })
}

fn compiles_after_headers(headers_first: Bool) {
  (scans, gens) = (numbered("scan", 25_000), numbered("gen", 25_000))
  linking = scans.map(name => Task { name, cost: 9 })
    + [Task { name: "link", after: scans }]
    + numbered("test", 25_000).map(name => Task { name, after: ["link"] })
  headers = gens.map(name => Task { name }) + [Task { name: "headers", after: gens }]
  tasks = if headers_first { headers + linking } else { linking + headers }
  children = Map.of(
    scans,
    scan => (
      scan,
      Task { name: scan.replace("scan", "compile"), after: [scan, "headers"], before: ["link"] },
    ),
  )

  title = "compiles after headers, which is listed {if headers_first { "first" } else { "last" }}"
  check_speed(title, tasks + children.values(), Tracker(tasks), (edit tracker) => {
    attempts = drain(edit tracker, (edit live, attempt) => {
      if children.get(attempt.name) is some(child) { live.add_children(attempt, [child]) }
      :succeeded
    })

    check("attempts", attempts, 100_002)
  })
}

fn imports_and_their_indexes() {
  tasks = [Task { name: "scan" }, Task { name: "merge", after: ["scan"] }]
    + numbered("report", 33_333).map(name => Task { name, after: ["merge"] })
  var children = List<Task>()
  for at, name in numbered("import", 33_333) {
    children.push(Task { name, after: [if at == 0 { "scan" } else { "import {at - 1}" }] })
    children.push(Task { name: "index {at}", after: [name], before: ["merge"] })
  }

  check_speed("imports and their indexes", tasks + children, Tracker(tasks), (edit tracker) => {
    scan = start(edit tracker)
    for child in children { tracker.add_children(scan, [child]) }
    check_loop(edit tracker, scan, [Task { name: "z", after: ["report 0"], before: ["import 0"] }])
    tracker.finish(scan, :succeeded)
    check("attempts", 1 + succeed_all(edit tracker), 100_001)
  })
}

// A graph that gains children in the same pattern over and over stays quick, whatever the pattern
// is, however the first tasks are listed, and however the children are split among calls.
fn any_repeated_addition(seed: u64) {
  var rng = random.new(seed)
  parts = random_parts(edit rng)
  var order = List.filled_by(parts.size, at => Size(at))
  rng.shuffle(edit order)

  var tasks: List<Task> = [Task { name: "root", cost: u32.max_value() }]
  for at in order.filter(at => parts[at].kind is not :children) {
    var listed = List.filled_by(parts[at].size(), step => task_of(parts, at, step, other => {
      parts[other].kind is not :children
    }))

    if rng.below(2) == 0 { listed.reverse() }
    tasks.append(listed)
  }

  // Each child names the tasks that are there by the end of its call.
  var groups: List<List<Size>> = [[]]
  for at in order.filter(at => parts[at].kind is :children) {
    if rng.below(2) == 0 { groups.push([]) }
    groups[groups.size - 1].push(at)
  }

  var calls = List<List<Task>>()
  for step in 0..row_size {
    for call, group in groups {
      calls.push(group.map(at => task_of(parts, at, step, other => {
        not groups[call + 1..].any(later => later.has(other))
      })))
    }
  }

  whole = tasks + calls.flat_map(children => children)
  check_speed("pattern {seed}", whole, Tracker(tasks), (edit tracker) => {
    root = start(edit tracker)
    for children in calls { tracker.add_children(root, children) }
  })
}

// Each part only comes after earlier ones, so there's no loop.
fn random_parts(edit rng: random.Rng) -> List<Part> {
  List.filled_by(6 + rng.below(5), at => Part {
    kind: Kind.all[rng.below(3)],
    chain: if rng.below(2) == 0 { :loose } else { Chain.all[1 + rng.below(2)] },
    after: List.filled_by(min(at, 1 + rng.below(2)), _ => Size(rng.below(at))),
  })
}

fn Part.size(self) -> Size {
  if @kind is :single { 1 } else { row_size }
}

// Returns a part's task, with its edges to the parts that are there. Two rows are joined step by
// step, and a single task is joined to every step of a row.
fn task_of(parts: [Part], at: Size, step: Size, is_there: fn(Size) -> Bool) -> Task {
  part = parts[at]
  var task = Task { name: "{at} {step}" }
  for other, neighbor in parts {
    if not is_there(other) or (part.kind is :single and neighbor.kind is :row) { continue }
    name = "{other} {min(step, neighbor.size() - 1)}"
    if part.after.has(other) { task.after.push(name) }
    if neighbor.after.has(at) { task.before.push(name) }
  }

  if step > 0 and part.chain is :forward { task.after.push("{at} {step - 1}") }
  if step > 0 and part.chain is :backward { task.before.push("{at} {step - 1}") }
  task
}
