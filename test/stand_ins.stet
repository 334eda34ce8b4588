// Checks that a retry stays quick when parents stand in for many children.

import random
import readytasks { Task, Tracker }
import ./support/graphs { in_a_chain, numbered }
import ./support/runs { check_speed, start }

const size = 20_000

// Where the tasks that children hold up are, in relation to the children's parents.
type Position = apart | upstream

fn main() {
  var rng = random.new(1)
  for parents in [1, 4, size] { parents_stand_in(edit rng, :apart, parents) }
  for parents in [1, 4] { parents_stand_in(edit rng, :upstream, parents) }
}

// A retry that has parents stand in for many children is quick, whether or not that makes loops,
// and however the tasks are listed. The parents come after one long chain, and their children hold
// up each step of another.
fn parents_stand_in(edit rng: random.Rng, position: Position, parent_count: Size) {
  steps = in_a_chain(numbered("step", size))
  setup = in_a_chain(numbered("setup", size)).map(task => Task { ..task, cost: 2 * size })
  last = "setup {size - 1}"
  parents = List.filled_by(parent_count, number => Task {
    name: "parent {number}",
    after: if position is :upstream { [last, "step {size - 1}"] } else { [last] },
    condition: :any_succeeded,
    cost: 2 * size,
  })

  children = List.filled_by(size, at => Task { name: "child {at}", before: ["step {at}"] })
  listed = steps + setup + parents
  whole = listed + children
  var shuffled = copy listed
  rng.shuffle(edit shuffled)
  for tasks in [listed, listed.reversed(), steps.reversed() + setup + parents, shuffled] {
    var tracker = Tracker(tasks)
    for _ in setup {
      attempt = start(edit tracker)
      tracker.finish(attempt, :succeeded)
    }

    attempts = parents.map(_ => start(edit tracker))
    for at, child in children { tracker.add_children(attempts[at % parent_count], [child]) }

    title = "a retry of {parent_count.with_noun("parent", "parents")}, {position}"
    check_speed(title, whole, tracker, (edit trial) => {
      if trial.retry(last).withdrawn.size != size { panic("the wrong tasks were withdrawn") }
      if (trial.status("step 0") == :ready) != (position is :upstream) {
        panic("the wrong tasks wait")
      }
    })
  }
}
