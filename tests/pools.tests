import readytasks { Attempt, Need, Task, Tracker }

fn db(units: u32) -> Need { Need { pool: "db", units } }

fn gpu(units: u32) -> Need { Need { pool: "gpu", units } }

fn first(name: Str) -> Attempt { Attempt { name, number: 1 } }

// Each pool is given as a need for all of it.
fn track(pools: [Need], tasks: [Task]) -> Tracker {
  Tracker(tasks, Map.of(pools, whole => (whole.pool, whole.units)))
}

test "a need that could never be met refuses the whole graph or addition" {
  expect track([db(2)], [Task { name: "a", needs: [gpu(1)] }]) fails :unknown_pool("a", "gpu")
  expect track([db(2)], [Task { name: "a", needs: [db(3)] }]) fails :needs_too_much("a", "db")

  var tracker = track([db(2)], [Task { name: "scan" }])
  expect tracker.release() == first("scan")
  children = [Task { name: "p", needs: [db(2)] }, Task { name: "q", needs: [db(3)] }]
  expect tracker.add_children(first("scan"), children) fails :needs_too_much("q", "db")
  expect tracker.status("p") is none
}

test "an unknown pool is refused even for 0 units, and an empty pool isn't" {
  tasks = [Task { name: "a", needs: [gpu(0)] }]
  expect Tracker(tasks) fails :unknown_pool("a", "gpu")
  expect track([gpu(0)], tasks).status("a") == :ready
}

test "a pool that's listed twice is needed for the sum, however large" {
  most = u32.max_value()
  expect track([db(most)], [Task { name: "a", needs: [db(most - 1), db(1)] }]).status("a") == :ready
  tasks = [Task { name: "a", needs: [db(most), db(1)] }]
  expect track([db(most)], tasks) fails :needs_too_much("a", "db")
}

test "a task that has needs can still be a key" {
  task = Task { name: "a", needs: [db(1)] }
  expect Set.of([task, task, Task { name: "a" }]).size == 2
}
