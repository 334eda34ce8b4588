// Examples of running tasks that add children.

import readytasks { Retry, Task, Tracker }
import ./helpers { compile, first, release_all, run, scan_then_link, skip, start }

test "children hold up the tasks that they come before" {
  var tracker = scan_then_link()
  scan = start(edit tracker, "scan")
  expect tracker.add_children(scan, [compile("a.c"), Task { ..compile("b.c"), cost: 5 }]) == []
  expect tracker.release() is none
  tracker.finish(scan, :succeeded)
  expect tracker.add_children(scan, [compile("c.c")]) fails :not_running(_)
  run(edit tracker, "b.c", :succeeded)
  expect tracker.status("link") == :waiting
  run(edit tracker, "a.c", :succeeded)
  expect release_all(edit tracker) == [first("link")]
}

test "a child can hold up a task that's ready, but not one that has started" {
  var tracker = Tracker([Task { name: "a" }, Task { name: "b" }])
  a = start(edit tracker, "a")
  expect tracker.add_children(a, [Task { name: "c", before: ["a"] }]) fails :too_late_for("a")
  tracker.add_children(a, [Task { name: "c", before: ["b"] }])
  expect release_all(edit tracker) == [first("c")]
}

test "a child can come before a task that would have been released or skipped all the same" {
  var tracker = Tracker([
    Task { name: "mirror" },
    Task { name: "libs" },
    Task { name: "scan" },
    Task { name: "unpack", after: ["mirror"], condition: :any_succeeded },
    Task { name: "link", after: ["libs"] },
  ])

  (mirror, libs, scan) =
    (start(edit tracker, "mirror"), start(edit tracker, "libs"), start(edit tracker, "scan"))
  tracker.finish(mirror, :succeeded)
  expect tracker.finish(libs, :failed) == [skip("link", ["libs"])]
  unpack = start(edit tracker, "unpack")
  expect tracker.add_children(scan, [Task { name: "extra", before: ["unpack", "link"] }]) == []
  expect tracker.inputs(unpack) == ["mirror"]
  expect run(edit tracker, "extra", :failed) == []
  expect tracker.status("unpack") == :running and tracker.causes("link") == ["libs", "extra"]
}

test "children can run after their parent has failed, until it's retried" {
  var tracker = Tracker([Task { name: "scan" }])
  scan = start(edit tracker, "scan")
  tracker.add_children(scan, [Task { name: "a" }, Task { name: "b", after: ["scan"] }])
  expect tracker.finish(scan, :failed) == [skip("b", ["scan"])]
  a = first("a")
  expect tracker.release() == a
  expect tracker.retry("scan") == Retry { reopened: ["scan"], canceled: [a], withdrawn: ["a", "b"] }
}
