// Checks the order of release on a graph that's too large for the model. The run has failures,
// children and retries, and stops now and then to compare the whole queue with a plain sort.

import random
import readytasks { Attempt, Condition, Task, Tracker }

const layers = 100
const width = 1_000
const attempts_per_audit = 2_500
const conditions: List<Condition> = [:all_succeeded, :any_succeeded, :at_least(2), :all_ended]

// A node's successors come after it. Each task is followed by the child that it may add.
type Node { task: Task, successors: List<Size> = [], first_added: Int? = none }

fn main() {
  var rng = random.new(1)
  var nodes = random_nodes(edit rng)
  var tracker = Tracker(List.filled_by(nodes.size / 2, at => nodes[2 * at].task))
  var running = Deque<Attempt>(), ended = List<Text>(), compared = 0
  while not tracker.is_finished() {
    if ended.size % attempts_per_audit == 0 { compared += audit(copy tracker, nodes) }
    while running.size < 8 and tracker.release() is some(attempt) { running.push_back(attempt) }
    attempt = running.pop_front() else panic("the work has stalled")

    if rng.below(200) == 0 { add_child(edit tracker, attempt, edit nodes, ended.size) }
    tracker.finish(attempt, if rng.below(50) == 0 { :failed } else { :succeeded })
    ended.push(attempt.name)

    recent = rng.choice(ended.last_items(50)) else panic("an attempt has just ended")
    if rng.below(100) == 0 and tracker.status(recent) is some(:succeeded | :failed) {
      canceled = tracker.retry(recent).canceled
      running.retain(other => not canceled.has(other))
    }
  }

  if compared < 10 * width { panic("only {compared} releases were compared") }
  Console.print("{compared} releases were in order, over a run of {ended.size} attempts")
}

fn random_nodes(edit rng: random.Rng) -> List<Node> {
  var nodes = List<Node>()
  for number in 0..layers * width {
    var task = Task { name: "{nodes.size}", cost: random_cost(edit rng) }
    if number >= width {
      task.condition = conditions[rng.below(conditions.size)]
      first = rng.below(width)
      for offset in [0, 1, 2 + rng.below(width - 2)] {
        from = 2 * ((number / width - 1) * width + (first + offset) % width)
        nodes[from].successors.push(2 * number)
        task.after.push(nodes[from].task.name)
      }
    }

    child = Task { name: "{nodes.size + 1}", after: [task.name], cost: random_cost(edit rng) }
    nodes.extend([Node { task, first_added: number }, Node { task: child }])
  }

  // A child holds up those of its parent's successors that can't have been decided yet.
  for parent in 0..nodes.size by 2 {
    cleanups = nodes[parent].successors.filter(at => nodes[at].task.condition is :all_ended)
    nodes[parent + 1].task.before = cleanups.map(at => "{at}")
    nodes[parent + 1].successors = cleanups
  }

  nodes
}

// There are few costs, so that chains tie, and they're large, so that chains outgrow 32 bits.
fn random_cost(edit rng: random.Rng) -> u32 { u32(rng.below(8) * 500_000_000) }

fn add_child(edit tracker: Tracker, parent: Attempt, edit nodes: [Node], time: Size) {
  at = parent.name.to_int() else panic("a task is named by its position")
  if at % 2 == 1 { return }
  tracker.add_children(parent, [nodes[at + 1].task])
  if nodes[at + 1].first_added is none { nodes[at + 1].first_added = nodes.size + time }
}

// Releases all that's ready from a copy of the tracker, checks the order, and returns the count.
fn audit(take tracker: Tracker, nodes: [Node]) -> Int {
  statuses = nodes.map(node => tracker.status(node.task.name))
  var chains = List.filled(nodes.size, 0), ready = List<Size>()
  for at, node in reverse nodes {
    waiting = node.successors.filter(successor => statuses[successor] == :waiting)
    chains[at] = (waiting.map(successor => chains[successor]).max() else 0) + node.task.cost
    if statuses[at] == :ready { ready.push(at) }
  }

  ready.sort_by(at => (-chains[at], nodes[at].first_added else panic("{at} was never added")))
  for at in ready {
    name = tracker.release()?.name else "nothing"
    if name != nodes[at].task.name { panic("{name} was released before {nodes[at].task.name}") }
  }

  if tracker.release() is some(extra) { panic("{extra.name} was released, but wasn't ready") }
  ready.size
}
