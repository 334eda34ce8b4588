// Checks that many skips with the same long list of causes take little memory and time.

import readytasks { Skip, Task, Tracker }
import unix
import ./support/runs { check, check_speed, numbered, run }

const most_bytes = 1_000_000_000

fn main() {
  shards_before_reports()
  compiles_before_tests(10_000)
  compiles_before_tests(50_000)
}

// The skips are of these tasks, and each has these causes. Comparing them all would take far longer
// than the call, so most skips have one cause compared, and about ten have all of theirs.
fn check_skips(skips: [Skip], names: [Text], causes: [Text]) {
  :ok(_, _, peak) = Process.resource_usage() else panic("the memory can't be measured")
  if peak > most_bytes { panic("the skips took too much memory") }

  if skips.map(skip => skip.name) != names { panic("the wrong tasks were skipped") }
  for at, skip in skips {
    check("causes", skip.causes.size, causes.size)
    is_right = if at % (skips.size / 10) == 0 {
      skip.causes.join(", ") == causes.join(", ")
    } else {
      skip.causes[at % causes.size] == causes[at % causes.size]
    }

    if not is_right { panic("{skip.name} has the wrong causes") }
  }
}

fn shards_before_reports() {
  (shards, reports) = (numbered("shard", 20_000), numbered("report", 50_000))
  tasks = shards.map(name => Task { name })
    + [Task { name: "merge", after: shards, condition: :at_least(18_001) }]
    + reports.map(name => Task { name, after: ["merge"] })
  failing = shards.filter(name => name.ends_with("0"))
  check_speed("a tenth of the shards fail", tasks, Tracker(tasks), (edit tracker) => {
    _ = run(edit tracker, (edit live, attempt) => {
      skips = live.finish(attempt, if attempt.name.ends_with("0") { :failed } else { :succeeded })
      if attempt.name == "shard 19990" {
        check_skips(skips, ["merge"] + reports, failing)
      } else {
        check("skips", skips.size, 0)
      }
    })
  })
}

fn compiles_before_tests(count: Size) {
  (compiles, tests) = (numbered("compile", count), numbered("test", count))
  tasks = compiles.map(name => Task { name })
    + [Task { name: "link", after: compiles }]
    + tests.map(name => Task { name, after: ["link"] })
  check_speed("{count} compiles fail", tasks, Tracker(tasks), (edit tracker) => {
    _ = run(edit tracker, (edit live, attempt) => {
      skips = live.finish(attempt, :failed)
      if attempt.name == "compile 0" {
        check_skips(skips, ["link"] + tests, compiles[..1])
      } else {
        check("skips", skips.size, 0)
      }
    })

    check_skips(tracker.skips(), ["link"] + tests, compiles)
  })
}
