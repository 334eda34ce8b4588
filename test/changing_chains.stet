// Checks that a run stays quick when many ready tasks lead to a chain that keeps changing.

import random
import readytasks { Need, Task, Tracker }
import ./support/graphs { loads_before_builds, numbered }
import ./support/runs { check, check_speed, drain, start }

const load_count = 15_000

// How the loads lead to the builds: straight, each through a step of its own, in batches, or all
// through one task.
type Route = direct | own_step | batches | funnel

// How a test stops waiting early: a cache stands in for the build, or a fixture fails.
type Exit = cached | skipped

fn main() {
  var rng = random.new(1)
  for route in Route.all {
    for exit in Exit.all {
      for builds in [1, 3] { any_changing_chain(edit rng, route, exit, builds) }
    }
  }

  one_large_build()
}

fn one_large_build() {
  tasks = loads_before_builds(100_000, 1)
  tracker = Tracker(tasks, Map.of_pairs([("db", 2)]))
  var early = copy tracker
  if List.filled_by(3, _ => start(edit early).name) != ["load 0", "load 1", "cache 9976"] {
    panic("the wrong tasks went first")
  }

  check_speed("loads before build", tasks, tracker, (edit trial) => {
    attempts = drain(edit trial, (edit live, _) => {
      if live.pools()[0].holders.size > 2 { panic("more than two loads ran at once") }
      :succeeded
    })

    check("attempts", attempts, 100_001)
  })
}

// Held loads lead to some builds, whose tests stop waiting one by one, the longest first. The run
// is quick whatever the loads' costs and pools are, whatever else they lead to, and whatever is
// between them and the tests.
fn any_changing_chain(edit rng: random.Rng, route: Route, exit: Exit, build_count: Size) {
  (builds, pools) = (numbered("build", build_count), numbered("pool", 1 + rng.below(3)))
  joins = match route {
    :direct | :own_step => List<Text>()
    :batches => numbered("batch", 300)
    :funnel => numbered("funnel", 1)
  }

  var tasks = builds.map(name => Task { name }) + joins.map(name => Task { name, before: builds })
  for name in numbered("load", load_count) {
    needs: List<Need> = [Need { pool: pools[rng.below(pools.size)] }]
    var before: List<Text> = if rng.choice(joins) is some(join) { [join] } else { copy builds }
    if route is :own_step {
      tasks.push(Task { name: "after {name}", before: replace(edit before, ["after {name}"]) })
    }

    if rng.below(3) == 0 {
      tasks.push(Task { name: "tidy {name}", after: [name], cost: random_cost(edit rng) })
    }

    tasks.push(Task { name, before, needs, cost: u32(rng.below(100)) })
  }

  for name in numbered("exit", load_count / 2) {
    var after: List<Text> = [builds[rng.below(build_count)]]
    if rng.below(3) == 0 {
      tasks.push(Task { name: "set up {name}", after: replace(edit after, ["set up {name}"]) })
    }

    tasks.push(Task { name })
    tasks.push(Task {
      name: "test with {name}",
      after: after + [name],
      condition: if exit is :cached { :any_succeeded } else { :all_succeeded },
      cost: random_cost(edit rng),
    })
  }

  rng.shuffle(edit tasks)
  tracker = Tracker(tasks, Map.of(pools, pool => (pool, u32(1))))
  title = "{route} to {build_count.with_noun("build", "builds")}, {exit}"
  check_speed(title, tasks, tracker, (edit trial) => {
    _ = drain(edit trial, (edit _, attempt) => {
      if exit is :skipped and attempt.name.starts_with("exit") { :failed } else { :succeeded }
    })
  })
}

fn random_cost(edit rng: random.Rng) -> u32 { u32(rng.below(1_000_000)) }
