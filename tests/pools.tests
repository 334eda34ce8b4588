// Examples of what tasks need of pools, and of how pools hold them.

import readytasks { Pool, Task, Tracker }
import ./helpers { db, first, gpu, memory, release_all, second, track }

// ## Needs

test "a need that could never be met refuses the whole graph or addition" {
  expect track([("db", 2)], [Task { name: "a", needs: [gpu(1)] }]) fails :unknown_pool("a", "gpu")
  expect track([("db", 2)], [Task { name: "a", needs: [db(3)] }]) fails :needs_too_much("a", "db")

  var tracker = track([("db", 2)], [Task { name: "scan" }])
  expect tracker.release() == first("scan")
  children = [Task { name: "p", needs: [db(2)] }, Task { name: "q", needs: [db(3)] }]
  expect tracker.add_children(first("scan"), children) fails :needs_too_much("q", "db")
  expect tracker.status("p") is none
}

test "an unknown pool is refused even for 0 units, and an empty pool isn't" {
  tasks = [Task { name: "a", needs: [gpu(0)] }]
  expect Tracker(tasks) fails :unknown_pool("a", "gpu")
  expect track([("gpu", 0)], tasks).status("a") == :ready
}

test "a pool that's listed twice is needed for the sum, however large" {
  most = u32.max_value()
  expect track([("db", most)], [Task { name: "a", needs: [db(most - 1), db(1)] }]).status("a")
    == :ready
  tasks = [Task { name: "a", needs: [db(most), db(1)] }]
  expect track([("db", most)], tasks) fails :needs_too_much("a", "db")
}

test "a task that has needs can still be a key" {
  task = Task { name: "a", needs: [db(1)] }
  expect Set.of([task, task, Task { name: "a" }]).size == 2
}

// ## Holding tasks

test "a small task doesn't overtake a big one that's waiting for room" {
  var tracker = track(
    [("memory", 4)],
    [
      Task { name: "x", cost: 9, needs: [memory(2)] },
      Task { name: "link", cost: 8, needs: [memory(4)] },
      Task { name: "y", cost: 2, needs: [memory(1)] },
      Task { name: "doc", needs: [memory(0)] },
    ],
  )

  expect release_all(edit tracker) == [first("x"), first("doc")]
  expect tracker.status("link") == :ready and tracker.status("y") == :ready
  expect tracker.held_by("link") == ["memory"] and tracker.held_by("y") == ["memory"]
  expect tracker.pools() == [Pool { name: "memory", size: 4, free: 2, holders: [first("x")] }]
  expect tracker.retry("link") fails :not_released("link")
  expect tracker.finish(first("x"), :failed) == []
  expect release_all(edit tracker) == [first("link")]
  tracker.finish(first("link"), :succeeded)
  expect tracker.release() == first("y")
}

test "a held task only reserves the pools that it's short of" {
  var tracker = track(
    [("db", 1), ("gpu", 1)],
    [
      Task { name: "a", cost: 9, needs: [db(1)] },
      Task { name: "b", cost: 8, needs: [db(1), gpu(1)] },
      Task { name: "c", cost: 7, needs: [gpu(1)] },
    ],
  )

  expect tracker.release() == first("a")
  expect tracker.held_by("b") == ["db"]
  expect release_all(edit tracker) == [first("c")]
  expect tracker.held_by("b") == ["db", "gpu"]
  tracker.finish(first("a"), :succeeded)
  expect tracker.release() is none
  expect tracker.held_by("b") == ["gpu"]
  tracker.finish(first("c"), :succeeded)
  expect tracker.release() == first("b")
}

test "a task that needs a reserved pool reserves nothing" {
  var tracker = track(
    [("db", 1), ("memory", 4)],
    [
      Task { name: "a", cost: 9, needs: [db(1), memory(2)] },
      Task { name: "b", cost: 8, needs: [db(1)] },
      Task { name: "c", cost: 7, needs: [db(1), memory(4)] },
      Task { name: "d", cost: 6, needs: [memory(1)] },
    ],
  )

  expect tracker.release() == first("a")
  expect tracker.held_by("c") == ["db"] and tracker.held_by("d") == []
  expect release_all(edit tracker) == [first("d")]
}

test "a held task that goes back to waiting no longer reserves its pool" {
  var tracker = track(
    [("memory", 4)],
    [
      Task { name: "scan", cost: 9, needs: [memory(1)] },
      Task { name: "link", cost: 8, needs: [memory(4)] },
      Task { name: "y", needs: [memory(1)] },
    ],
  )

  expect release_all(edit tracker) == [first("scan")]
  tracker.add_children(first("scan"), [Task { name: "a.c", after: ["scan"], before: ["link"] }])
  expect tracker.status("link") == :waiting and tracker.held_by("link") == []
  expect tracker.release() == first("y")
}

test "a held task's chain and inputs are as they stand when it's released" {
  var tracker = track(
    [("db", 1)],
    [
      Task { name: "hog", cost: 9, needs: [db(1)] },
      Task { name: "m1" },
      Task { name: "m2" },
      Task { name: "gate" },
      Task { name: "a", after: ["m1", "m2"], condition: :any_succeeded, cost: 3, needs: [db(1)] },
      Task { name: "b", needs: [db(1)] },
      Task { name: "big", after: ["b", "gate"], cost: 5 },
    ],
  )

  expect release_all(edit tracker) == [first("hog"), first("gate"), first("m1"), first("m2")]
  tracker.finish(first("m1"), :succeeded)
  expect tracker.release() is none
  tracker.finish(first("m2"), :succeeded)
  expect tracker.finish(first("gate"), :failed).map(skip => skip.name) == ["big"]
  tracker.finish(first("hog"), :succeeded)
  expect tracker.release() == first("a")
  expect tracker.inputs(first("a")) == ["m1", "m2"]
}

// ## Asking about pools

test "pools are listed as they were given, and their holders as they were first added" {
  var tracker = track(
    [("memory", 8), ("db", 2), ("gpu", 0)],
    [
      Task { name: "a", needs: [db(1), memory(0)] },
      Task { name: "b", cost: 2, needs: [db(1), memory(2), memory(3)] },
    ],
  )

  expect release_all(edit tracker) == [first("b"), first("a")]
  expect tracker.pools() == [
    Pool { name: "memory", size: 8, free: 3, holders: [first("b")] },
    Pool { name: "db", size: 2, free: 0, holders: [first("a"), first("b")] },
    Pool { name: "gpu", size: 0, free: 0, holders: [] },
  ]
}

test "asking what holds a task passes over those that could be released, and takes no units" {
  var tracker = track(
    [("memory", 4), ("db", 1)],
    [
      Task { name: "x", cost: 9, needs: [memory(2)] },
      Task { name: "fits", cost: 8, needs: [memory(2)] },
      Task { name: "also fits", cost: 7, needs: [memory(2)] },
      Task { name: "big", cost: 6, needs: [memory(3)] },
      Task { name: "small", cost: 5, needs: [db(1), memory(1)] },
    ],
  )

  expect tracker.release() == first("x")
  expect tracker.held_by("x") == [] and tracker.held_by("nobody") is none
  expect tracker.held_by("fits") == [] and tracker.held_by("also fits") == []
  expect tracker.held_by("big") == ["memory"] and tracker.held_by("small") == ["memory"]
  expect release_all(edit tracker) == [first("fits")]
}

// ## Retries

test "a canceled attempt gives its units back once, even if it reports late" {
  var tracker = track(
    [("db", 1)],
    [
      Task { name: "extract" },
      Task { name: "load", after: ["extract"], cost: 5, needs: [db(1)] },
      Task { name: "report", needs: [db(1)] },
    ],
  )

  expect tracker.release() == first("extract")
  tracker.finish(first("extract"), :succeeded)
  expect release_all(edit tracker) == [first("load")]
  expect tracker.retry("extract").canceled == [first("load")]
  expect tracker.pools() == [Pool { name: "db", size: 1, free: 1, holders: [] }]
  expect release_all(edit tracker) == [second("extract"), first("report")]
  expect tracker.finish(first("load"), :succeeded) fails :not_running(_)
  expect tracker.pools() == [Pool { name: "db", size: 1, free: 0, holders: [first("report")] }]
  tracker.finish(second("extract"), :succeeded)
  expect tracker.release() is none
}

test "a withdrawn child gives its units back, and has its new needs when it's added again" {
  var tracker = track([("db", 2)], [Task { name: "scan", needs: [db(1)] }])
  expect tracker.release() == first("scan")
  tracker.add_children(first("scan"), [
    Task { name: "p", needs: [db(1)] },
    Task { name: "q", needs: [db(1)] },
  ])

  expect release_all(edit tracker) == [first("p")]
  retry = tracker.retry("scan")
  expect retry.canceled == [first("scan"), first("p")] and retry.withdrawn == ["p", "q"]
  expect tracker.pools()[0].free == 2
  expect tracker.release() == second("scan")
  tracker.add_children(second("scan"), [Task { name: "p", needs: [db(2)] }])
  expect tracker.release() is none
  tracker.finish(second("scan"), :succeeded)
  expect tracker.release() == second("p")
}

test "a child that's added again with other pools doesn't keep its old place in line" {
  var tracker = track(
    [("db", 2), ("gpu", 1)],
    [
      Task { name: "scan", cost: 9, needs: [gpu(1)] },
      Task { name: "hog", cost: 8, needs: [db(2)] },
      Task { name: "early", cost: 7, needs: [db(1)] },
      Task { name: "late", needs: [db(1)] },
    ],
  )

  expect release_all(edit tracker) == [first("scan"), first("hog")]
  tracker.add_children(first("scan"), [Task { name: "p", cost: 5, needs: [db(1)] }])
  expect tracker.release() is none
  _ = tracker.retry("scan")
  expect tracker.release() == second("scan")
  tracker.add_children(second("scan"), [Task { name: "p", cost: 5, needs: [gpu(1)] }])
  tracker.finish(first("hog"), :succeeded)
  expect release_all(edit tracker) == [first("early"), first("late")]
}

// ## Held tasks whose chain keeps changing

// The loads are held, and their chain runs through build to the longest test that's still waiting.
// Each test that runs shortens it by 1, and once test 501 has, it ties with solo's. This runs the
// tests up to `last_test`, and then frees the pool.
fn loads_and_solo(last_test: Int) -> Tracker {
  var tasks =
    List.filled_by(2_000, at => Task { name: "load {at}", before: ["build"], needs: [db(1)] })
  tasks.push(Task { name: "build" })
  for at in 0..1_000 {
    after: List<Text> = ["cache {at}", "build"]
    tasks.push(Task { name: "cache {at}" })
    tasks.push(Task { name: "test {at}", after, condition: :any_succeeded, cost: u32(1_000 - at) })
  }

  var tracker = track([("db", 1)], tasks + [Task { name: "solo", cost: 500, needs: [db(1)] }])
  expect tracker.release() == first("load 0")
  for at in 0..=last_test {
    for attempt in [first("cache {at}"), first("test {at}")] {
      expect tracker.release() == attempt
      tracker.finish(attempt, :succeeded)
    }
  }

  tracker.finish(first("load 0"), :succeeded)
  tracker
}

test "thousands of held tasks stay ahead of a later one while their shrinking chain ties with it" {
  var tracker = loads_and_solo(last_test: 501)
  expect tracker.release() == first("load 1")
  expect tracker.release() == first("cache 502")
}

test "they fall behind it as soon as their chain is the shorter" {
  var tracker = loads_and_solo(last_test: 502)
  expect tracker.release() == first("solo")
  expect tracker.release() == first("cache 503")
}

test "they go ahead again when a retry lengthens their chain" {
  var tracker = loads_and_solo(last_test: 502)
  expect tracker.retry("cache 0").reopened == ["cache 0", "test 0"]
  expect tracker.release() == first("load 1")
  expect tracker.release() == second("cache 0")
}
