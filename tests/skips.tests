// Examples of how failures skip tasks, and of the causes that skips name.

import readytasks { Retry, Task, Tracker }
import ./helpers { fan_in, pipeline, run, skip, start }

test "a failure skips what needed it, and the clean-up still runs" {
  var tracker = pipeline()
  expect run(edit tracker, "build", :failed) == [skip("test", ["build"]), skip("deploy", ["build"])]
  expect not tracker.is_finished()
  run(edit tracker, "clean up", :succeeded)
  expect tracker.is_finished()
  expect tracker.statuses().values() == [:failed, :skipped, :skipped, :succeeded]
}

test "a child that needs a task that has already failed is skipped at once" {
  var tracker = fan_in(:all_ended)
  run(edit tracker, "a", :failed)
  b = start(edit tracker, "b")
  expect tracker.add_children(b, [Task { name: "d", after: ["a"] }]) == [skip("d", ["a"])]
}

test "a skip stands until its last cause is retried" {
  var tracker = fan_in(:all_succeeded)
  run(edit tracker, "a", :failed)
  run(edit tracker, "b", :failed)
  expect tracker.causes("join") == ["a", "b"] and tracker.causes("a") is none
  expect tracker.retry("a").reopened == ["a"]
  expect tracker.causes("join") == ["b"]
  expect tracker.retry("b").reopened == ["b", "join"]
}

test "skips that had the same causes can come to differ, and earlier answers don't change" {
  var tracker = Tracker(
    ["a", "b", "c"].map(name => Task { name }) + [
      Task { name: "link", after: ["a", "b"] },
      Task { name: "t1", after: ["link"] },
      Task { name: "t2", after: ["link", "c"] },
    ]
  )

  (a, b, c) = (start(edit tracker, "a"), start(edit tracker, "b"), start(edit tracker, "c"))
  at_first = tracker.finish(a, :failed)
  expect tracker.finish(b, :failed) == [] and tracker.finish(c, :failed) == []
  later = tracker.skips()
  expect tracker.retry("a") == Retry { reopened: ["a"] }
  expect tracker.skips() == [skip("link", ["b"]), skip("t1", ["b"]), skip("t2", ["b", "c"])]
  expect later == [skip("link", ["a", "b"]), skip("t1", ["a", "b"]), skip("t2", ["a", "b", "c"])]
  expect at_first == [skip("link", ["a"]), skip("t1", ["a"]), skip("t2", ["a"])]
}
