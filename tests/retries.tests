// Examples of what a retry undoes, and of what it leaves alone.

import readytasks { Retry, Task, Tracker }
import ./helpers {
  compile, fan_in, first, pipeline, release_all, run, scan_then_link, second, skip, start,
}

// ## Outcomes and inputs

test "retrying a failure revives its skips, and redoes the clean-up" {
  var tracker = pipeline()
  run(edit tracker, "build", :succeeded)
  run(edit tracker, "test", :failed)
  clean_up = start(edit tracker, "clean up")
  expect tracker.retry("deploy") fails :not_released("deploy")
  expect tracker.retry("x") fails :unknown_task("x")
  expect tracker.retry("test")
    == Retry { reopened: ["test", "deploy", "clean up"], canceled: [clean_up] }
  expect tracker.finish(clean_up, :succeeded) fails :not_running(_)
  expect tracker.statuses().values() == [:succeeded, :ready, :waiting, :waiting]
  expect tracker.release() == second("test")
}

test "a lost worker's late result doesn't count for the attempt that replaced it" {
  var tracker = pipeline()
  lost = start(edit tracker, "build")
  expect tracker.retry("build") == Retry { reopened: ["build"], canceled: [lost] }
  again = start(edit tracker, "build")
  expect tracker.finish(lost, :failed) fails :not_running(_)
  expect tracker.finish(again, :succeeded) == []
}

test "a retry leaves alone a task that started without the outcome" {
  var tracker = fan_in(:any_succeeded)
  run(edit tracker, "a", :failed)
  run(edit tracker, "b", :succeeded)
  slow = start(edit tracker, "c")
  join = start(edit tracker, "join")
  tracker.finish(slow, :succeeded)
  expect tracker.inputs(join) == ["b"]
  expect tracker.retry("a").reopened == ["a"]
  expect tracker.retry("c").reopened == ["c"]
  expect tracker.retry("b").reopened == ["b", "join"]
}

test "retrying an input reopens a task, even if its other inputs would be enough" {
  var tracker = Tracker([
    Task { name: "a" },
    Task { name: "b" },
    Task { name: "join", after: ["a", "b"], condition: :any_succeeded },
  ])

  (a, b) = (start(edit tracker, "a"), start(edit tracker, "b"))
  for attempt in [a, b] { tracker.finish(attempt, :succeeded) }
  join = start(edit tracker, "join")
  expect tracker.inputs(join) == ["a", "b"]
  tracker.finish(join, :succeeded)
  expect tracker.retry("a") == Retry { reopened: ["a", "join"] }
  expect tracker.status("a") == :ready and tracker.status("join") == :ready
  expect tracker.release() == second("a")
  expect tracker.release() == second("join")
  expect tracker.inputs(second("join")) == ["b"]
}

// ## Withdrawn children

test "a parent's new attempt replaces its children, and their old attempts stay stale" {
  var tracker = scan_then_link()
  original = start(edit tracker, "scan")
  tracker.add_children(original, [compile("a.c"), compile("gone.c")])
  tracker.finish(original, :succeeded)
  stale = start(edit tracker, "a.c")
  expect tracker.retry("scan")
    == Retry { reopened: ["scan"], canceled: [stale], withdrawn: ["a.c", "gone.c"] }
  expect tracker.status("gone.c") is none
  expect tracker.retry("a.c") fails :unknown_task("a.c")

  again = start(edit tracker, "scan")
  tracker.add_children(again, [compile("a.c")])
  tracker.finish(again, :succeeded)
  fresh = start(edit tracker, "a.c")
  expect tracker.finish(stale, :failed) fails :not_running(_)
  tracker.finish(fresh, :succeeded)
  expect release_all(edit tracker) == [first("link")]
}

test "a task is redone if its children named a child that's withdrawn" {
  var tracker = Tracker([Task { name: "a" }, Task { name: "b" }])
  a = start(edit tracker, "a")
  b = start(edit tracker, "b")
  tracker.add_children(a, [Task { name: "library" }])
  tracker.add_children(b, [Task { name: "app", after: ["library"] }])
  var other = copy tracker
  expect tracker.retry("a")
    == Retry { reopened: ["a", "b"], canceled: [a, b], withdrawn: ["library", "app"] }
  expect other.retry("b") == Retry { reopened: ["b"], canceled: [b], withdrawn: ["app"] }
}

test "a retry can come back round and withdraw the task itself" {
  var tracker = Tracker([Task { name: "root" }])
  root = start(edit tracker, "root")
  tracker.add_children(root, [Task { name: "scan" }])
  scan = start(edit tracker, "scan")
  tracker.add_children(scan, [Task { name: "a.c" }])
  tracker.add_children(root, [Task { name: "link", after: ["a.c"] }])
  expect tracker.retry("scan")
    == Retry { reopened: ["root"], canceled: [root, scan], withdrawn: ["scan", "a.c", "link"] }
}

// ## Tasks that have alternatives

test "a task is skipped if a withdrawn child was its last hope" {
  var tracker = Tracker([
    Task { name: "mirror" },
    Task { name: "search" },
    Task { name: "unpack", after: ["mirror"], condition: :any_succeeded },
  ])

  mirror = start(edit tracker, "mirror")
  search = start(edit tracker, "search")
  tracker.add_children(search, [Task { name: "other mirror", before: ["unpack"] }])
  expect tracker.finish(mirror, :failed) == []
  expect tracker.retry("search").skipped == [skip("unpack", ["mirror"])]

  // The new attempt can only add the child again once the skip's cause has been retried too.
  again = start(edit tracker, "search")
  children = [Task { name: "other mirror", before: ["unpack"] }]
  expect tracker.add_children(again, children) fails :too_late_for("unpack")
  expect tracker.retry("mirror").reopened == ["mirror", "unpack"]
  expect tracker.add_children(again, children) == []
}

test "a skip that needed a withdrawn child's failure is undone, even if it's then made again" {
  var tracker = Tracker([
    Task { name: "mirror" },
    Task { name: "search" },
    Task { name: "unpack", after: ["mirror"], condition: :any_succeeded },
    Task { name: "clean up", after: ["unpack"], condition: :all_ended },
  ])

  mirror = start(edit tracker, "mirror")
  search = start(edit tracker, "search")
  tracker.add_children(search, [Task { name: "other mirror", before: ["unpack"] }])
  tracker.finish(mirror, :failed)
  run(edit tracker, "other mirror", :failed)
  run(edit tracker, "clean up", :succeeded)
  expect tracker.retry("search") == Retry {
    reopened: ["search", "unpack", "clean up"],
    canceled: [search],
    withdrawn: ["other mirror"],
    skipped: [skip("unpack", ["mirror"])],
  }
}

test "alternatives that come before a task in between can be offered again after a retry" {
  var tracker = Tracker([
    Task { name: "mirror" },
    Task { name: "search" },
    Task { name: "pick", after: ["search"], condition: :all_ended },
    Task { name: "unpack", after: ["mirror", "pick"], condition: :any_succeeded },
  ])

  children = [Task { name: "other mirror", before: ["pick"] }]
  original = start(edit tracker, "search")
  tracker.add_children(original, children)
  run(edit tracker, "other mirror", :failed)
  run(edit tracker, "mirror", :failed)
  if each(false, true) {
    tracker.finish(original, :succeeded)
    expect run(edit tracker, "pick", :failed) == [skip("unpack", ["mirror", "pick"])]
  }

  expect tracker.retry("search").skipped == []
  again = start(edit tracker, "search")
  expect tracker.add_children(again, children) == []
  tracker.finish(again, :succeeded)
  for name in ["other mirror", "pick", "unpack"] { run(edit tracker, name, :succeeded) }
}
