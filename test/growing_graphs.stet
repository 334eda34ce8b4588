// Checks that a graph can gain its children a few at a time, about as quickly as it can be built.

import random
import readytasks { Attempt, Task, Tracker }
import ./support/graphs { in_a_chain, numbered, random_graph }
import ./support/runs { check, check_speed, drain, start, succeed_all }

const row_size = 8_000
const graph_size = 20_000

// A part of a drawn graph, which is one task, a row of tasks, or a row of children. A row's tasks
// may each wait for the one before, or for the one after.
type Kind = single | row | children
type Chain = loose | forward | backward
type Part { kind: Kind, chain: Chain, after: List<Size> }

// The argument is the number of graphs to draw.
fn main() {
  for seed in 0..(Env.args().first()?.to_int() else 120) { any_repeated_addition(u64(seed)) }

  a_compile_and_its_test_together()
  compiles_after_headers(headers_first: false)
  compiles_after_headers(headers_first: true)
  imports_and_their_indexes()
  children_along_a_chain()

  var rng = random.new(1)
  for origin in Origin.all {
    for span in [2, 5, 20] { children_between_neighbors(edit rng, origin, span) }
  }
}

// ## Children in a repeated pattern

fn check_loop(edit tracker: Tracker, parent: Attempt, children: [Task]) {
  _ = tracker.add_children(parent, children) catch :cycle(_) {
    if children.all(child => tracker.status(child.name) is none) { return }
  }

  panic("a loop was added")
}

fn compile_and_test(scan: Str) -> List<Task> {
  [
    Task { name: scan.replace("scan", "compile"), after: [scan], before: ["link"] },
    Task { name: scan.replace("scan", "test"), after: ["link"] },
  ]
}

fn a_compile_and_its_test_together() {
  scans = numbered("scan", 33_333)
  tasks = scans.map(name => Task { name }) + [Task { name: "link", after: scans }]
  children = Map.of(scans, scan => (scan, compile_and_test(scan)))
  whole = tasks + children.values().flat_map(pair => pair)
  check_speed("a compile and its test together", whole, Tracker(tasks), (edit tracker) => {
    attempts = drain(edit tracker, (edit live, attempt) => {
      if attempt.name == "scan 20000" {
        check_loop(edit live, attempt, [
          Task { name: "x", after: ["y"], before: ["link"] },
          Task { name: "y", after: ["link"] },
        ])
      }

      if children.get(attempt.name) is some(pair) { live.add_children(attempt, pair) }
      if attempt.name == "link" { check("inputs", live.inputs(attempt).size, 66_666) }
      :succeeded
    })

    check("attempts", attempts, 100_000)
  })
}

fn compiles_after_headers(headers_first: Bool) {
  (scans, gens) = (numbered("scan", 25_000), numbered("gen", 25_000))
  linking = scans.map(name => Task { name, cost: 9 })
    + [Task { name: "link", after: scans }]
    + numbered("test", 25_000).map(name => Task { name, after: ["link"] })
  headers = gens.map(name => Task { name }) + [Task { name: "headers", after: gens }]
  tasks = if headers_first { headers + linking } else { linking + headers }
  children = Map.of(
    scans,
    scan => (
      scan,
      Task { name: scan.replace("scan", "compile"), after: [scan, "headers"], before: ["link"] },
    ),
  )

  title = "compiles after headers, which is listed {if headers_first { "first" } else { "last" }}"
  check_speed(title, tasks + children.values(), Tracker(tasks), (edit tracker) => {
    attempts = drain(edit tracker, (edit live, attempt) => {
      if children.get(attempt.name) is some(child) { live.add_children(attempt, [child]) }
      :succeeded
    })

    check("attempts", attempts, 100_002)
  })
}

fn imports_and_their_indexes() {
  tasks = [Task { name: "scan" }, Task { name: "merge", after: ["scan"] }]
    + numbered("report", 33_333).map(name => Task { name, after: ["merge"] })
  var children = List<Task>()
  for at, name in numbered("import", 33_333) {
    children.push(Task { name, after: [if at == 0 { "scan" } else { "import {at - 1}" }] })
    children.push(Task { name: "index {at}", after: [name], before: ["merge"] })
  }

  check_speed("imports and their indexes", tasks + children, Tracker(tasks), (edit tracker) => {
    scan = start(edit tracker)
    for child in children { tracker.add_children(scan, [child]) }
    check_loop(edit tracker, scan, [Task { name: "z", after: ["report 0"], before: ["import 0"] }])
    tracker.finish(scan, :succeeded)
    check("attempts", 1 + succeed_all(edit tracker), 100_001)
  })
}

// A graph that gains children in the same pattern over and over stays quick, whatever the pattern
// is, however the first tasks are listed, and however the children are split among calls.
fn any_repeated_addition(seed: u64) {
  var rng = random.new(seed)
  parts = random_parts(edit rng)
  var order = List.filled_by(parts.size, at => Size(at))
  rng.shuffle(edit order)

  var tasks: List<Task> = [Task { name: "root", cost: u32.max_value() }]
  for at in order.filter(at => parts[at].kind is not :children) {
    var listed = List.filled_by(parts[at].size(), step => task_of(parts, at, step, other => {
      parts[other].kind is not :children
    }))

    if rng.below(2) == 0 { listed.reverse() }
    tasks.append(listed)
  }

  // Each child names the tasks that are there by the end of its call.
  var groups: List<List<Size>> = [[]]
  for at in order.filter(at => parts[at].kind is :children) {
    if rng.below(2) == 0 { groups.push([]) }
    groups[groups.size - 1].push(at)
  }

  var calls = List<List<Task>>()
  for step in 0..row_size {
    for call, group in groups {
      calls.push(group.map(at => task_of(parts, at, step, other => {
        not groups[call + 1..].any(later => later.has(other))
      })))
    }
  }

  whole = tasks + calls.flat_map(children => children)
  check_speed("pattern {seed}", whole, Tracker(tasks), (edit tracker) => {
    root = start(edit tracker)
    for children in calls { tracker.add_children(root, children) }
  })
}

// Each part only comes after earlier ones, so there's no loop.
fn random_parts(edit rng: random.Rng) -> List<Part> {
  List.filled_by(6 + rng.below(5), at => Part {
    kind: Kind.all[rng.below(3)],
    chain: if rng.below(2) == 0 { :loose } else { Chain.all[1 + rng.below(2)] },
    after: List.filled_by(min(at, 1 + rng.below(2)), _ => Size(rng.below(at))),
  })
}

fn Part.size(self) -> Size {
  if @kind is :single { 1 } else { row_size }
}

// Returns a part's task, with its edges to the parts that are there. Two rows are joined step by
// step, and a single task is joined to every step of a row.
fn task_of(parts: [Part], at: Size, step: Size, is_there: fn(Size) -> Bool) -> Task {
  part = parts[at]
  var task = Task { name: "{at} {step}" }
  for other, neighbor in parts {
    if not is_there(other) or (part.kind is :single and neighbor.kind is :row) { continue }
    name = "{other} {min(step, neighbor.size() - 1)}"
    if part.after.has(other) { task.after.push(name) }
    if neighbor.after.has(at) { task.before.push(name) }
  }

  if step > 0 and part.chain is :forward { task.after.push("{at} {step - 1}") }
  if step > 0 and part.chain is :backward { task.before.push("{at} {step - 1}") }
  task
}

fn children_along_a_chain() {
  steps = numbered("step", graph_size)
  tasks = in_a_chain(steps)
  children = List.filled_by(graph_size - 1, at => Task {
    name: "child of {at}",
    after: [steps[at]],
    before: [steps[at + 1]],
  })

  check_speed("each step adds a child", tasks + children, Tracker(tasks), (edit tracker) => {
    for child in children {
      step = start(edit tracker)
      tracker.add_children(step, [child])
      tracker.finish(step, :succeeded)
      attempt = start(edit tracker)
      tracker.finish(attempt, :succeeded)
    }
  })
}

// ## Children among tasks that are close together

// How the graph gets into the tracker: at the start, or as the children of one task.
type Origin = given | added_at_once | added_one_by_one

// Returns a tracker of these tasks, and a running attempt that can add more.
fn track(tasks: [Task], origin: Origin) -> (Tracker, Attempt) {
  frame: List<Task> = [
    Task { name: "root", cost: 2 * graph_size },
    Task { name: "end", after: ["root"] },
  ]
  var tracker = Tracker(if origin is :given { frame + tasks } else { frame })
  root = start(edit tracker)
  children = tasks.map(task => Task { ..task, before: ["end"] })
  match origin {
    :given => {}
    :added_at_once => _ = tracker.add_children(root, children)
    :added_one_by_one => for child in children { tracker.add_children(root, [child]) }
  }

  (tracker, root)
}

// An addition that only names tasks that are close together is quick, wherever they are, and
// whether or not it would make a loop.
fn children_between_neighbors(edit rng: random.Rng, origin: Origin, span: Size) {
  tasks = random_graph(edit rng, graph_size, span)
  (tracker, root) = track(tasks, origin)
  additions = List.filled_by(graph_size / 10, number => random_addition(edit rng, tasks, number))
  check_speed("children in a graph of span {span}, {origin}", tasks, tracker, (edit trial) => {
    for addition in additions {
      var is_refused = false
      _ = trial.add_children(root, addition.children) catch :cycle(_) { is_refused = true }
      if is_refused != addition.is_loop { panic("the wrong additions were refused") }
    }
  })
}

type Addition { children: List<Task>, is_loop: Bool = false }

fn random_addition(edit rng: random.Rng, tasks: [Task], number: Int) -> Addition {
  var at = 1 + rng.below(tasks.size - 1)
  later = tasks[at].name
  for _ in 0..1 + rng.below(3) {
    if rng.choice(tasks[at].after)?.to_int() is some(predecessor) { at = predecessor }
  }

  earlier = tasks[at].name
  (first, second) = (Task { name: "first {number}" }, Task { name: "second {number}" })
  match rng.below(4) {
    0 => Addition { children: [Task { ..first, after: [earlier], before: [later] }] }
    1 => Addition {
      children: [
        Task { ..first, after: [earlier] },
        Task { ..second, after: [first.name], before: [later] },
      ],
    }
    2 => Addition {
      children: [Task { ..first, before: [earlier] }, Task { ..second, after: [later] }],
    }
    else => Addition {
      children: [Task { ..first, after: [later], before: [earlier] }],
      is_loop: true,
    }
  }
}
