// Checks that a call that returns many skips takes little time and memory, even if they have a long
// list of causes, or come after many older skips.

import random
import readytasks { Skip, Task, Tracker }
import unix
import ./support/graphs { in_a_chain, numbered, random_graph }
import ./support/runs { check, check_speed, run, start }

const most_bytes = 1_000_000_000
const older_skips = 20_000

// The calls that return skips.
type Call = finish | add_children | retry | skips

fn main() {
  var rng = random.new(1)
  for call in Call.all {
    for links in [1, 2, 5] { same_causes_by_any_route(edit rng, call, links) }
  }

  shards_before_reports()
  compiles_before_tests(10_000)
  compiles_before_tests(50_000)

  for call in Call.all {
    for failures in [1, 4, 16] { skips_after_older_skips(edit rng, call, failures) }
  }

  fallbacks_after_a_skipped_chain()
}

// ## Skips with the same long list of causes

// The skips are of these tasks, and each has these causes. Comparing them all would take far longer
// than the call, so most skips have one cause compared, and about ten have all of theirs.
fn check_skips(skips: [Skip], names: [Text], causes: [Text]) {
  :ok(_, _, peak) = Process.resource_usage() else panic("the memory can't be measured")
  if peak > most_bytes { panic("the skips took too much memory") }

  if skips.map(skip => skip.name) != names { panic("the wrong tasks were skipped") }
  for at, skip in skips {
    check("causes", skip.causes.size, causes.size)
    is_right = if at % (skips.size / 10) == 0 {
      skip.causes.join(", ") == causes.join(", ")
    } else {
      skip.causes[at % causes.size] == causes[at % causes.size]
    }

    if not is_right { panic("{skip.name} has the wrong causes") }
  }
}

fn shards_before_reports() {
  (shards, reports) = (numbered("shard", 20_000), numbered("report", 50_000))
  tasks = shards.map(name => Task { name })
    + [Task { name: "merge", after: shards, condition: :at_least(18_001) }]
    + reports.map(name => Task { name, after: ["merge"] })
  failing = shards.filter(name => name.ends_with("0"))
  check_speed("a tenth of the shards fail", tasks, Tracker(tasks), (edit tracker) => {
    _ = run(edit tracker, (edit live, attempt) => {
      skips = live.finish(attempt, if attempt.name.ends_with("0") { :failed } else { :succeeded })
      if attempt.name == "shard 19990" {
        check_skips(skips, ["merge"] + reports, failing)
      } else {
        check("skips", skips.size, 0)
      }
    })
  })
}

fn compiles_before_tests(count: Size) {
  (compiles, tests) = (numbered("compile", count), numbered("test", count))
  tasks = compiles.map(name => Task { name })
    + [Task { name: "link", after: compiles }]
    + tests.map(name => Task { name, after: ["link"] })
  check_speed("{count} compiles fail", tasks, Tracker(tasks), (edit tracker) => {
    _ = run(edit tracker, (edit live, attempt) => {
      skips = live.finish(attempt, :failed)
      if attempt.name == "compile 0" {
        check_skips(skips, ["link"] + tests, compiles[..1])
      } else {
        check("skips", skips.size, 0)
      }
    })

    check_skips(tracker.skips(), ["link"] + tests, compiles)
  })
}

// However their causes reach them, and whichever call returns them, skips with the same causes cost
// little more than one does. Here the links come after all the compiles between them, and each test
// comes after all the links, so whatever else it comes after adds no cause.
fn same_causes_by_any_route(edit rng: random.Rng, call: Call, link_count: Size) {
  (compiles, links) = (numbered("compile", 5_000), numbered("link", link_count))
  var tasks = [Task { name: "root", cost: 100_000 }] + links.map(name => Task { name })
  for name in compiles {
    tasks.push(Task { name, before: List.filled_by(2, _ => links[rng.below(link_count)]) })
    tasks.push(Task { name: "check {name}", after: [name] })
  }

  names = numbered("test", 15_000)
  tests = List.filled_by(names.size, at => {
    compile = compiles[rng.below(compiles.size)]
    after: List<Text> = match rng.below(5) {
      0 => copy links + [compile]
      1 => copy links + ["check {compile}"]
      2 if at > 0 => [names[at - 1], compile]
      3 if at > 0 => [names[rng.below(at)], names[rng.below(at)]]
      else => links
    }

    Task { name: names[at], after, condition: :any_succeeded }
  })

  // The tests' last hope is a child, so that a retry can take it away.
  var tracker = Tracker(if call is :add_children { tasks } else { tasks + tests })
  root = start(edit tracker)
  attempts = compiles.map(_ => start(edit tracker))
  if call is :finish | :retry {
    tracker.add_children(root, [Task { name: "cache", before: names }])
  }

  for attempt in attempts { tracker.finish(attempt, :failed) }

  title = "{call} after {link_count.with_noun("link", "links")}"
  check_speed(title, tasks + tests, tracker, (edit trial) => {
    skips = match call {
      :finish => {
        cache = start(edit trial)
        trial.finish(cache, :failed)
      }
      :add_children => trial.add_children(root, tests)
      :retry => trial.retry(root.name).skipped
      :skips => trial.skips()
    }

    causes = compiles + if call is :finish { ["cache"] } else { List<Text>() }
    check_skips(skips.last_items(names.size), names, causes)
  })
}

// ## Skips that come after many older skips

fn fallbacks_after_a_skipped_chain() {
  steps = numbered("step", older_skips)
  fallbacks = List.filled_by(older_skips, number => Task {
    name: "fallback {number}",
    after: [steps[steps.size - 1], "cache"],
    condition: :any_succeeded,
  })

  tasks = in_a_chain(steps) + [Task { name: "cache" }] + fallbacks
  var tracker = Tracker(tasks)
  first = start(edit tracker)
  tracker.finish(first, :failed)
  cache = start(edit tracker)
  check_speed("one failure skips many fallbacks", tasks, tracker, (edit trial) => {
    skips = trial.finish(cache, :failed)
    if skips.count(skip => skip.causes.value == ["step 0", "cache"]) != fallbacks.size {
      panic("the skips are wrong")
    }
  })
}

// A call that skips many tasks is quick, wherever among the older skips their predecessors are.
fn skips_after_older_skips(edit rng: random.Rng, call: Call, failures: Size) {
  sources = List.filled_by(failures, number => Task { name: "source {number}", before: ["0"] })
  fallbacks = List.filled_by(older_skips / 10, number => Task {
    name: "fallback {number}",
    after: List.filled_by(2, _ => "{rng.below(older_skips)}"),
    condition: :any_succeeded,
  })

  // The fallbacks' last hope is a child, so that a retry can take it away.
  tasks = sources + random_graph(edit rng, older_skips, 1 + rng.below(20)) + fallbacks
  var tracker = Tracker([Task { name: "root", cost: 2 * older_skips }] + tasks)
  root = start(edit tracker)
  tracker.add_children(root, [Task { name: "cache", before: fallbacks.map(task => task.name) }])
  attempts = sources.map(_ => start(edit tracker))
  for attempt in attempts { tracker.finish(attempt, :failed) }

  cache = start(edit tracker)
  if call is :skips { tracker.finish(cache, :failed) }
  check_speed(
    "{call} after {failures.with_noun("failure", "failures")}",
    tasks,
    tracker,
    (edit trial) => {
      skips = match call {
        :finish => trial.finish(cache, :failed)
        :add_children =>
          trial.add_children(root, fallbacks.map(task => Task { ..task, name: "late {task.name}" }))
        :retry => trial.retry(root.name).skipped
        :skips => trial.skips().filter(skip => skip.name.starts_with("fallback"))
      }

      blamed = sources.map(task => task.name)
        + if call is :finish | :skips { [cache.name] } else { List<Text>() }
      if skips.count(skip => skip.causes.value == blamed) != fallbacks.size {
        panic("the skips are wrong")
      }
    },
  )
}
