// Releases all that's ready, and returns the names in order.
fn Tracker.release_all(edit self) -> List<Text> {
  var names = List<Text>()
  while @release() is some(attempt) { names.push(attempt.name) }
  names
}

test "tasks with nothing to wait for are released once, longest chain first" {
  var tracker = Tracker([
    Task { name: "link", after: ["compile"] },
    Task { name: "lint" },
    Task { name: "docs", cost: 2 },
    Task { name: "compile", after: ["fetch"] },
    Task { name: "fetch" },
  ])

  expect tracker.release() == Attempt { name: "fetch", number: 1 }
  expect tracker.release_all() == ["docs", "lint"]
}

test "a graph that makes no sense is refused" {
  a = Task { name: "a" }
  expect Tracker([a, a]) fails :duplicate_task("a")
  expect Tracker([Task { ..a, after: ["b"] }]) fails :unknown_task("b")
  expect Tracker([Task { ..a, after: ["a"] }]) fails :cycle(["a"])
  expect Tracker([Task { ..a, condition: :any_succeeded }]) fails :too_few_predecessors("a")
  expect Tracker([
    a,
    Task { name: "b", after: ["a", "a"], condition: :at_least(2) },
  ]) fails :too_few_predecessors("b")
}

test "a refusal lists the tasks in the loop, and no others" {
  tasks = [
    Task { name: "a", after: ["b"] },
    Task { name: "b", after: ["c"] },
    Task { name: "c", after: ["a"] },
    Task { name: "d", after: ["a"] },
  ]

  expect Tracker(tasks) fails :cycle(["a", "b", "c"])
}
