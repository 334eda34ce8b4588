// Examples of changing a pool's size.

import readytasks { Pool, Status, Task, Tracker }
import ./helpers { db, first, gpu, memory, release_all, second, track }

fn three_queries() -> List<Task> { ["a", "b", "c"].map(name => Task { name, needs: [db(1)] }) }

// ## Sizes that are accepted

test "a larger size releases nothing itself, and later releases use the room" {
  var tracker = track([("db", 1)], three_queries())
  expect release_all(edit tracker) == [first("a")]
  tracker.resize_pool("db", 3)
  expect tracker.pools() == [Pool { name: "db", size: 3, free: 2, holders: [first("a")] }]
  expect tracker.status("b") == :ready and tracker.status("c") == :ready
  expect tracker.held_by("b") == []
  expect release_all(edit tracker) == [first("b"), first("c")]
}

test "a smaller size holds tasks that would have fitted" {
  var tracker = track([("db", 3)], three_queries())
  tracker.resize_pool("db", 1)
  expect release_all(edit tracker) == [first("a")]
  expect tracker.held_by("b") == ["db"]
  tracker.finish(first("a"), :succeeded)
  expect release_all(edit tracker) == [first("b")]
}

test "a big task reserves a pool that has shrunk" {
  var tracker = track(
    [("memory", 8)],
    [
      Task { name: "x", cost: 9, needs: [memory(2)] },
      Task { name: "link", cost: 8, needs: [memory(4)] },
      Task { name: "y", needs: [memory(1)] },
    ],
  )

  expect tracker.release() == first("x")
  tracker.resize_pool("memory", 5)
  expect tracker.pools()[0].free == 3
  expect tracker.release() is none
  expect tracker.held_by("link") == ["memory"] and tracker.held_by("y") == ["memory"]
  tracker.finish(first("x"), :succeeded)
  expect release_all(edit tracker) == [first("link"), first("y")]
  expect tracker.pools()[0].free == 0
}

test "a resized pool keeps its place, and the others are untouched" {
  var tracker = track(
    [("db", 1), ("gpu", 1)],
    [
      Task { name: "a", cost: 9, needs: [db(1)] },
      Task { name: "b", cost: 8, needs: [db(1), gpu(1)] },
      Task { name: "c", cost: 7, needs: [gpu(1)] },
    ],
  )

  expect tracker.release() == first("a")
  tracker.resize_pool("db", 2)
  expect release_all(edit tracker) == [first("b")]
  expect tracker.held_by("c") == ["gpu"]
  expect tracker.pools() == [
    Pool { name: "db", size: 2, free: 0, holders: [first("a"), first("b")] },
    Pool { name: "gpu", size: 1, free: 0, holders: [first("b")] },
  ]
}

test "additions go by the new size" {
  var tracker = track([("db", 2)], [Task { name: "scan" }])
  expect tracker.release() == first("scan")
  children = [Task { name: "p", needs: [db(3)] }]
  expect tracker.add_children(first("scan"), children) fails :needs_too_much("p", "db")
  tracker.resize_pool("db", 3)
  tracker.add_children(first("scan"), children)
  expect tracker.release() == first("p")
}

test "a retry doesn't put a size back" {
  var tracker = track([("db", 1)], three_queries()[..2])
  expect tracker.release() == first("a")
  tracker.resize_pool("db", 2)
  expect tracker.retry("a").canceled == [first("a")]
  expect tracker.pools() == [Pool { name: "db", size: 2, free: 2, holders: [] }]
  expect release_all(edit tracker) == [second("a"), first("b")]
}

test "a pool that exists can be given the same size, or the largest" {
  var tracker = track([("db", 2)], [Task { name: "a", needs: [db(1)] }])
  expect tracker.release() == first("a")
  expect tracker.resize_pool("gpu", 1) fails :no_such_pool("gpu")
  expect tracker.pools().map(pool => pool.name) == ["db"]
  tracker.resize_pool("db", 2)
  expect tracker.pools()[0].free == 1
  tracker.resize_pool("db", 4_294_967_295)
  expect tracker.pools()[0].free == 4_294_967_294
  tracker.finish(first("a"), :succeeded)
  expect tracker.pools()[0].free == 4_294_967_295
}

// ## Sizes that are refused

test "a pool can shrink to the units in use, and no further until they're given back" {
  var tracker = track([("db", 8)], three_queries())
  running = release_all(edit tracker)
  expect tracker.resize_pool("db", 2) fails :units_in_use("db", 3)
  expect tracker.pools() == [Pool { name: "db", size: 8, free: 5, holders: running }]
  tracker.resize_pool("db", 3)
  expect tracker.pools() == [Pool { name: "db", size: 3, free: 0, holders: running }]
  tracker.finish(first("a"), :succeeded)
  tracker.resize_pool("db", 2)
  expect tracker.pools() == [Pool { name: "db", size: 2, free: 0, holders: running[1..] }]
}

test "a size is refused for the units in use before any task's need, and then changes nothing" {
  var tracker = track(
    [("gpu", 1), ("db", 3)],
    [
      Task { name: "hog", cost: 9, needs: [db(2), gpu(1)] },
      Task { name: "big", needs: [db(3), gpu(1)] },
    ],
  )

  expect release_all(edit tracker) == [first("hog")]
  expect tracker.held_by("big") == ["gpu", "db"]
  expect tracker.resize_pool("db", 1) fails :units_in_use("db", 2)
  expect tracker.resize_pool("db", 2) fails :needs_too_much("big", "db")
  expect tracker.pools()[1] == Pool { name: "db", size: 3, free: 1, holders: [first("hog")] }
}

test "a pool can't shrink below a task's need, since now or after a retry the work would stall" {
  var tracker = track(
    [("db", 8)],
    [Task { name: "extract" }, Task { name: "load", after: ["extract"], needs: [db(1), db(3)] }],
  )

  status = each(Status.waiting, :ready, :succeeded, :failed, :skipped)
  if status is not :waiting {
    expect tracker.release() == first("extract")
    tracker.finish(first("extract"), if status is :skipped { :failed } else { :succeeded })
  }

  if status is :succeeded | :failed {
    expect tracker.release() == first("load")
    tracker.finish(first("load"), if status is :failed { :failed } else { :succeeded })
  }

  expect tracker.status("load") == status
  expect tracker.resize_pool("db", 3) fails :needs_too_much("load", "db")
  expect tracker.pools()[0].size == 8
  tracker.resize_pool("db", 4)
  if status is not :waiting { _ = tracker.retry("extract") }
  while tracker.release() is some(attempt) { tracker.finish(attempt, :succeeded) }
  expect tracker.status("load") == :succeeded
}

test "a withdrawn task's need doesn't keep a pool large, and can't come back once it has shrunk" {
  var tracker = track([("db", 4)], [Task { name: "scan", needs: [db(0)] }])
  expect tracker.release() == first("scan")
  children = [Task { name: "p", needs: [db(3)] }, Task { name: "q", needs: [db(4)] }]
  tracker.add_children(first("scan"), children)
  expect tracker.resize_pool("db", 0) fails :needs_too_much("p", "db")
  expect tracker.retry("scan").withdrawn == ["p", "q"]
  tracker.resize_pool("db", 0)
  expect tracker.release() == second("scan")
  expect tracker.add_children(second("scan"), children) fails :needs_too_much("p", "db")
}

test "a size is refused for the first task that's still too large for it, even one that has ended" {
  var tracker =
    track([("db", 8)], [Task { name: "scan", cost: 9 }, Task { name: "a", needs: [db(3)] }])
  expect tracker.release() == first("scan")
  tracker.add_children(first("scan"), [Task { name: "big", needs: [db(4)] }])
  expect tracker.resize_pool("db", 3) fails :needs_too_much("big", "db")
  expect tracker.resize_pool("db", 2) fails :needs_too_much("a", "db")
  expect tracker.retry("scan").withdrawn == ["big"]
  tracker.resize_pool("db", 3)
  expect release_all(edit tracker) == [second("scan"), first("a")]
  tracker.finish(first("a"), :succeeded)
  expect tracker.resize_pool("db", 2) fails :needs_too_much("a", "db")
}

// ## Shrinking a busy pool

// This is README.md's example.
fn move_toward(edit tracker: Tracker, pool: Str, size: u32) {
  tracker.resize_pool(pool, size) catch :units_in_use(_, units) { tracker.resize_pool(pool, units) }
}

test "a busy pool can be brought down as its attempts end, and starts no more until it's there" {
  var tracker = track([("db", 8)], List.filled_by(12, at => Task { name: "{at}", needs: [db(1)] }))
  var sizes = List<u32>(), started = List<Int>()
  for attempt in release_all(edit tracker) {
    tracker.finish(attempt, :succeeded)
    move_toward(edit tracker, "db", 2)
    sizes.push(tracker.pools()[0].size)
    started.push(release_all(edit tracker).size)
  }

  expect sizes == [7, 6, 5, 4, 3, 2, 2, 2]
  expect started == [0, 0, 0, 0, 0, 0, 1, 1]
}
