// Examples of parents that stand in for their withdrawn children.

import readytasks { Attempt, Condition, Outcome, Retry, Task, Tracker }
import ./helpers { compile, first, release_all, run, second, skip, start }

// ## Waiting for the parent

test "a task that only withdrawn children held up is no longer skipped, and waits" {
  var tracker = Tracker([Task { name: "scan" }, Task { name: "link" }])
  scan = start(edit tracker, "scan")
  tracker.add_children(scan, [compile("a.c")])
  tracker.finish(scan, :succeeded)
  expect run(edit tracker, "a.c", :failed) == [skip("link", ["a.c"])]
  expect tracker.retry("scan") == Retry { reopened: ["scan", "link"], withdrawn: ["a.c"] }
  expect release_all(edit tracker) == [second("scan")] and tracker.status("link") == :waiting
}

// Only scan's child holds link up. Everything succeeds, and then scan is retried.
fn scan_again(link_condition: Condition) -> (Tracker, Attempt) {
  var tracker = Tracker([
    Task { name: "libs" },
    Task { name: "scan" },
    Task { name: "link", after: ["libs"], condition: link_condition },
    Task { name: "deploy", after: ["link"] },
  ])

  libs = start(edit tracker, "libs")
  original = start(edit tracker, "scan")
  tracker.add_children(original, [compile("a.c")])
  for attempt in [libs, original] { tracker.finish(attempt, :succeeded) }
  for name in ["a.c", "link", "deploy"] { run(edit tracker, name, :succeeded) }

  expect tracker.retry("scan") == Retry { reopened: ["scan", "link", "deploy"], withdrawn: ["a.c"] }
  again = second("scan")
  expect tracker.release() == again
  expect tracker.release() is none
  (tracker, again)
}

test "a task that withdrawn children held up waits for their parent, and for its new children" {
  var (tracker, scan) = scan_again(:all_succeeded)
  expect tracker.add_children(scan, [compile("a.c"), compile("b.c")]) == []
  tracker.finish(scan, :succeeded)
  compiles = [second("a.c"), first("b.c")]
  for attempt in compiles { expect tracker.release() == attempt }
  expect tracker.release() is none
  for attempt in compiles { tracker.finish(attempt, :succeeded) }
  link = start(edit tracker, "link")
  expect link.number == 2 and tracker.inputs(link) == ["libs", "scan", "a.c", "b.c"]
}

test "a parent that stands in for its children is a cause of skips" {
  var (tracker, scan) = scan_again(:all_succeeded)
  expect tracker.finish(scan, :failed) == [skip("link", ["scan"]), skip("deploy", ["scan"])]
  expect tracker.retry("scan") == Retry { reopened: ["scan", "link", "deploy"] }
}

test "a parent that stands in is an input, even if it adds nothing" {
  (condition, outcome): (Condition, Outcome) =
    each((:all_succeeded, :succeeded), (:all_ended, :failed))
  var (tracker, scan) = scan_again(condition)
  expect tracker.finish(scan, outcome) == []
  link = start(edit tracker, "link")
  expect link.number == 2 and tracker.inputs(link) == ["libs", "scan"]
  expect tracker.retry("scan") == Retry { reopened: ["scan", "link"], canceled: [link] }
}

fn libs_scan_and_link() -> Tracker {
  Tracker([Task { name: "libs" }, Task { name: "scan" }, Task { name: "link", after: ["libs"] }])
}

// Ends scan's second attempt, which has to be all that link is still waiting for.
fn expect_link_after(edit tracker: Tracker, scan: Attempt) {
  expect scan == second("scan") and tracker.release() is none
  tracker.finish(scan, :succeeded)
  link = start(edit tracker, "link")
  expect link.number == 1 and tracker.inputs(link) == ["libs", "scan"]
}

test "if the parent is withdrawn too, the nearest task above it stands in" {
  var tracker = libs_scan_and_link()
  libs = start(edit tracker, "libs")
  scan = start(edit tracker, "scan")
  tracker.add_children(scan, [Task { name: "sub", after: ["scan"] }])
  tracker.finish(scan, :succeeded)
  sub = start(edit tracker, "sub")
  tracker.add_children(sub, [Task { name: "a.c", after: ["sub"], before: ["link"] }])
  tracker.finish(libs, :succeeded)
  expect tracker.retry("scan")
    == Retry { reopened: ["scan"], canceled: [sub], withdrawn: ["sub", "a.c"] }
  expect tracker.status("link") == :waiting
  again = start(edit tracker, "scan")
  expect_link_after(edit tracker, again)
}

test "a task that stays skipped gains the parent too" {
  var tracker = libs_scan_and_link()
  libs = start(edit tracker, "libs")
  scan = start(edit tracker, "scan")
  tracker.add_children(scan, [compile("a.c")])
  expect tracker.finish(libs, :failed) == [skip("link", ["libs"])]
  expect tracker.retry("scan") == Retry { reopened: ["scan"], canceled: [scan], withdrawn: ["a.c"] }
  expect tracker.causes("link") == ["libs"]
  again = start(edit tracker, "scan")
  expect tracker.retry("libs").reopened == ["libs", "link"]
  run(edit tracker, "libs", :succeeded)
  expect_link_after(edit tracker, again)
}

// ## Edges that would make loops

test "a parent doesn't stand in where that would make a loop" {
  var tracker = Tracker([
    Task { name: "cache" },
    Task { name: "libs" },
    Task { name: "link", after: ["libs"] },
    Task { name: "scan", after: ["cache", "link"], condition: :any_succeeded },
  ])

  libs = start(edit tracker, "libs")
  run(edit tracker, "cache", :succeeded)
  scan = start(edit tracker, "scan")
  tracker.add_children(scan, [Task { name: "a.c", before: ["link"] }])
  expect tracker.retry("scan").withdrawn == ["a.c"]
  tracker.finish(libs, :succeeded)
  link = start(edit tracker, "link")
  expect link.number == 1 and tracker.inputs(link) == ["libs"]
  expect tracker.release() == second("scan")
}

test "of two edges that would make a loop together, the task that's listed first gets its own" {
  (earlier, later): (Text, Text) = each(("a", "b"), ("b", "a"))
  var tracker = Tracker([
    Task { name: "root" },
    Task { name: "libs" },
    Task { name: "link {earlier}", after: ["libs"] },
    Task { name: "link {later}", after: ["libs"] },
    Task { name: "scan a", after: ["root", "link b"], condition: :any_succeeded },
    Task { name: "scan b", after: ["root", "link a"], condition: :any_succeeded },
  ])

  libs = start(edit tracker, "libs")
  run(edit tracker, "root", :succeeded)
  for name in ["a", "b"] {
    scan = start(edit tracker, "scan {name}")
    child = Task { name: "{name}.c", after: ["libs"], before: ["link {name}"] }
    tracker.add_children(scan, [child])
  }

  expect tracker.retry("root").withdrawn == ["a.c", "b.c"]
  tracker.finish(libs, :succeeded)
  expect tracker.status("link {earlier}") == :waiting and tracker.status("link {later}") == :ready
}

// ## Later retries

// Scan's child sub has taken over an edge to link, which is plan's child, and the newer of the two.
fn sub_stands_in() -> (Tracker, Attempt) {
  var tracker = Tracker([Task { name: "libs" }, Task { name: "scan" }, Task { name: "plan" }])
  libs = start(edit tracker, "libs")
  scan = start(edit tracker, "scan")
  plan = start(edit tracker, "plan")
  tracker.add_children(scan, [Task { name: "sub" }])
  tracker.add_children(plan, [Task { name: "link", after: ["libs"] }])
  sub = start(edit tracker, "sub")
  tracker.add_children(sub, [Task { name: "a.c", before: ["link"] }])
  expect tracker.retry("sub").withdrawn == ["a.c"]
  (tracker, libs)
}

test "an edge that a parent took over passes up again, and has no task redone for naming it" {
  var (tracker, libs) = sub_stands_in()
  canceled: List<Attempt> = [first("scan")]
  expect tracker.retry("scan") == Retry { reopened: ["scan"], canceled, withdrawn: ["sub"] }
  expect tracker.status("plan") == :running
  tracker.finish(libs, :succeeded)
  again = start(edit tracker, "scan")
  expect_link_after(edit tracker, again)
}

test "a task that's withdrawn and added again only waits for a parent that it lists" {
  var tracker = Tracker([Task { name: "plan", cost: 9 }, Task { name: "scan" }])
  (plan, scan) = (start(edit tracker, "plan"), start(edit tracker, "scan"))
  tracker.add_children(plan, [Task { name: "link", after: ["plan"] }])
  tracker.add_children(scan, [Task { name: "a.c", before: ["link"] }])
  tracker.finish(scan, :succeeded)
  retry = tracker.retry("plan")
  expect retry.reopened == ["plan", "scan"] and retry.withdrawn == ["link", "a.c"]

  lists_scan = each(false, true)
  again = start(edit tracker, "plan")
  after: List<Text> = if lists_scan { ["plan", "scan"] } else { ["plan"] }
  tracker.add_children(again, [Task { name: "link", after }])
  tracker.finish(again, :succeeded)
  expect tracker.status("link") == if lists_scan { :waiting } else { :ready }
}

test "an edge that was once taken over counts as named when it's later declared" {
  var (tracker, _) = sub_stands_in()
  expect tracker.retry("plan").withdrawn == ["link"]
  plan = start(edit tracker, "plan")
  tracker.add_children(plan, [Task { name: "link", after: ["sub"] }])
  expect tracker.retry("scan").withdrawn == ["sub", "link"]
}
