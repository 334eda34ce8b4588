// Checks that calls don't search a large graph again and again. Their time is compared with the
// time that it takes to build the graph, so the machine's speed doesn't matter.

import random
import readytasks { Attempt, Task, Tracker }
import ./support/runs { check_speed, start }

const size = 20_000

// How the graph gets into the tracker: at the start, or as the children of one task.
type Origin = given | added_at_once | added_one_by_one

// The calls that can skip tasks.
type Call = finish | add_children | retry

// Where the tasks that children hold up are, in relation to the children's parents.
type Position = apart | upstream

fn main() {
  var rng = random.new(1)
  for origin in Origin.all {
    for span in [2, 5, 20] { children_between_neighbors(edit rng, origin, span) }
  }

  for call in Call.all {
    for failures in [1, 4, 16] { skips_after_older_skips(edit rng, call, failures) }
  }

  for parents in [1, 4, size] { parents_stand_in(edit rng, :apart, parents) }
  for parents in [1, 4] { parents_stand_in(edit rng, :upstream, parents) }

  children_along_a_chain()
  fallbacks_after_a_skipped_chain()
}

fn chain() -> List<Task> {
  List.filled_by(size, at => Task { name: "{at}", after: if at > 0 { ["{at - 1}"] } else { [] } })
}

fn children_along_a_chain() {
  tasks = chain()
  children = List.filled_by(size - 1, at => Task {
    name: "child of {at}",
    after: ["{at}"],
    before: ["{at + 1}"],
  })

  check_speed("each step adds a child", tasks + children, Tracker(tasks), (edit tracker) => {
    for child in children {
      step = start(edit tracker)
      tracker.add_children(step, [child])
      tracker.finish(step, :succeeded)
      attempt = start(edit tracker)
      tracker.finish(attempt, :succeeded)
    }
  })
}

// Each task is named by its position, and waits for up to three of the `span` before it.
fn random_graph(edit rng: random.Rng, span: Size) -> List<Task> {
  List.filled_by(size, at => Task {
    name: "{at}",
    after: List.filled_by(min(at, 3), _ => "{at - 1 - rng.below(min(at, span))}"),
  })
}

// Returns a tracker of these tasks, and a running attempt that can add more.
fn track(tasks: [Task], origin: Origin) -> (Tracker, Attempt) {
  frame: List<Task> = [Task { name: "root", cost: 2 * size }, Task { name: "end", after: ["root"] }]
  var tracker = Tracker(if origin is :given { frame + tasks } else { frame })
  root = start(edit tracker)
  children = tasks.map(task => Task { ..task, before: ["end"] })
  match origin {
    :given => {}
    :added_at_once => _ = tracker.add_children(root, children)
    :added_one_by_one => for child in children { tracker.add_children(root, [child]) }
  }

  (tracker, root)
}

// An addition that only names tasks that are close together is quick, wherever they are, and
// whether or not it would make a loop.
fn children_between_neighbors(edit rng: random.Rng, origin: Origin, span: Size) {
  tasks = random_graph(edit rng, span)
  (tracker, root) = track(tasks, origin)
  additions = List.filled_by(size / 10, number => random_addition(edit rng, tasks, number))
  check_speed("children in a graph of span {span}, {origin}", tasks, tracker, (edit trial) => {
    for addition in additions {
      var is_refused = false
      _ = trial.add_children(root, addition.children) catch :cycle(_) { is_refused = true }
      if is_refused != addition.is_loop { panic("the wrong additions were refused") }
    }
  })
}

type Addition { children: List<Task>, is_loop: Bool = false }

fn random_addition(edit rng: random.Rng, tasks: [Task], number: Int) -> Addition {
  var at = 1 + rng.below(tasks.size - 1)
  later = tasks[at].name
  for _ in 0..1 + rng.below(3) {
    if rng.choice(tasks[at].after)?.to_int() is some(predecessor) { at = predecessor }
  }

  earlier = tasks[at].name
  (first, second) = (Task { name: "first {number}" }, Task { name: "second {number}" })
  match rng.below(4) {
    0 => Addition { children: [Task { ..first, after: [earlier], before: [later] }] }
    1 => Addition {
      children: [
        Task { ..first, after: [earlier] },
        Task { ..second, after: [first.name], before: [later] },
      ],
    }
    2 => Addition {
      children: [Task { ..first, before: [earlier] }, Task { ..second, after: [later] }],
    }
    else => Addition {
      children: [Task { ..first, after: [later], before: [earlier] }],
      is_loop: true,
    }
  }
}

fn fallbacks_after_a_skipped_chain() {
  fallbacks = List.filled_by(size, number => Task {
    name: "fallback {number}",
    after: ["{size - 1}", "cache"],
    condition: :any_succeeded,
  })

  tasks = chain() + [Task { name: "cache" }] + fallbacks
  var tracker = Tracker(tasks)
  first = start(edit tracker)
  tracker.finish(first, :failed)
  cache = start(edit tracker)
  check_speed("one failure skips many fallbacks", tasks, tracker, (edit trial) => {
    skips = trial.finish(cache, :failed)
    if skips.count(skip => skip.causes.value == ["0", "cache"]) != size {
      panic("the skips are wrong")
    }
  })
}

// A call that skips many tasks is quick, wherever among the older skips their predecessors are.
fn skips_after_older_skips(edit rng: random.Rng, call: Call, failures: Size) {
  sources = List.filled_by(failures, number => Task { name: "source {number}", before: ["0"] })
  fallbacks = List.filled_by(size / 10, number => Task {
    name: "fallback {number}",
    after: List.filled_by(2, _ => "{rng.below(size)}"),
    condition: :any_succeeded,
  })

  // The fallbacks' last hope is a child, so that a retry can take it away.
  tasks = sources + random_graph(edit rng, 1 + rng.below(20)) + fallbacks
  var (tracker, root) = track(tasks, :given)
  tracker.add_children(root, [Task { name: "cache", before: fallbacks.map(task => task.name) }])
  attempts = sources.map(_ => start(edit tracker))
  for attempt in attempts { tracker.finish(attempt, :failed) }

  cache = start(edit tracker)
  check_speed(
    "{call} after {failures.with_noun("failure", "failures")}",
    tasks,
    tracker,
    (edit trial) => {
      skips = match call {
        :finish => trial.finish(cache, :failed)
        :add_children =>
          trial.add_children(root, fallbacks.map(task => Task { ..task, name: "late {task.name}" }))
        :retry => trial.retry(root.name).skipped
      }

      blamed = sources.map(task => task.name)
        + if call is :finish { [cache.name] } else { List<Text>() }
      if skips.count(skip => skip.causes.value == blamed) != fallbacks.size {
        panic("the skips are wrong")
      }
    },
  )
}

// A retry that has parents stand in for many children is quick, whether or not that makes loops,
// and however the tasks are listed. The parents come after one long chain, and their children hold
// up each step of another.
fn parents_stand_in(edit rng: random.Rng, position: Position, parent_count: Size) {
  setup = List.filled_by(size, at => Task {
    name: "setup {at}",
    after: if at > 0 { ["setup {at - 1}"] } else { [] },
    cost: 2 * size,
  })

  last = "setup {size - 1}"
  parents = List.filled_by(parent_count, number => Task {
    name: "parent {number}",
    after: if position is :upstream { [last, "{size - 1}"] } else { [last] },
    condition: :any_succeeded,
    cost: 2 * size,
  })

  children = List.filled_by(size, at => Task { name: "child {at}", before: ["{at}"] })
  listed = chain() + setup + parents
  whole = listed + children
  var shuffled = copy listed
  rng.shuffle(edit shuffled)
  for tasks in [listed, listed.reversed(), chain().reversed() + setup + parents, shuffled] {
    var tracker = Tracker(tasks)
    for _ in setup {
      attempt = start(edit tracker)
      tracker.finish(attempt, :succeeded)
    }

    attempts = parents.map(_ => start(edit tracker))
    for at, child in children { tracker.add_children(attempts[at % parent_count], [child]) }

    title = "a retry of {parent_count.with_noun("parent", "parents")}, {position}"
    check_speed(title, whole, tracker, (edit trial) => {
      if trial.retry(last).withdrawn.size != size { panic("the wrong tasks were withdrawn") }
      if (trial.status("0") == :ready) != (position is :upstream) { panic("the wrong tasks wait") }
    })
  }
}
