// Releases all that's ready, and returns the names in order.
fn Tracker.release_all(edit self) -> List<Text> {
  var names = List<Text>()
  while @release() is some(attempt) { names.push(attempt.name) }
  names
}

// Releases the next task, which has to be this one.
fn Tracker.start(edit self, name: Str) -> Attempt {
  attempt = @release() else panic("{name} isn't ready")
  expect attempt.name == name
  attempt
}

fn Tracker.run(edit self, name: Str, outcome: Outcome) -> ignorable List<Skip> {
  attempt = @start(name)
  @finish(attempt, outcome)
}

fn skip(name: Str, blamed: [Text]) -> Skip { Skip { name, causes: Frozen.of(copy blamed) } }

test "tasks with nothing to wait for are released once, longest chain first" {
  var tracker = Tracker([
    Task { name: "link", after: ["compile"] },
    Task { name: "lint" },
    Task { name: "docs", cost: 2 },
    Task { name: "compile", after: ["fetch"] },
    Task { name: "fetch" },
  ])

  expect tracker.release() == Attempt { name: "fetch", number: 1 }
  expect tracker.release_all() == ["docs", "lint"]
}

test "a graph that makes no sense is refused" {
  a = Task { name: "a" }
  expect Tracker([a, a]) fails :duplicate_task("a")
  expect Tracker([Task { ..a, after: ["b"] }]) fails :unknown_task("b")
  expect Tracker([Task { ..a, after: ["a"] }]) fails :cycle(["a"])
  expect Tracker([Task { ..a, condition: :any_succeeded }]) fails :too_few_predecessors("a")
  expect Tracker([
    a,
    Task { name: "b", after: ["a", "a"], condition: :at_least(2) },
  ]) fails :too_few_predecessors("b")
}

test "a refusal lists the tasks in the loop, and no others" {
  tasks = [
    Task { name: "a", after: ["b"] },
    Task { name: "b", after: ["c"] },
    Task { name: "c", after: ["a"] },
    Task { name: "d", after: ["a"] },
  ]

  expect Tracker(tasks) fails :cycle(["a", "b", "c"])
}

test "an empty graph is finished at once" {
  var tracker = Tracker([])
  expect tracker.is_finished() and tracker.release() is none and tracker.status("a") is none
}

// Three tasks, and one named "join" that waits for them.
fn fan_in(condition: Condition) -> Tracker {
  sources: List<Text> = ["a", "b", "c"]
  Tracker(sources.map(name => Task { name }) + [Task { name: "join", after: sources, condition }])
}

// The status of "join" after each of these outcomes, for a, b and c.
fn join_statuses(condition: Condition, outcomes: [Outcome]) -> List<Status> {
  var tracker = fan_in(condition), statuses = List<Status>()
  for at, name in ["a", "b", "c"] {
    tracker.run(name, outcomes[at])
    statuses.push(tracker.status("join") else panic("fan_in has a join"))
  }

  statuses
}

test join_statuses {
  :all_succeeded, [:succeeded, :succeeded, :succeeded] => [:waiting, :waiting, :ready]
  :all_succeeded, [:succeeded, :failed, :failed]       => [:waiting, :skipped, :skipped]
  :any_succeeded, [:failed, :succeeded, :failed]       => [:waiting, :ready, :ready]
  :any_succeeded, [:failed, :failed, :failed]          => [:waiting, :waiting, :skipped]
  :at_least(2), [:succeeded, :failed, :succeeded]      => [:waiting, :waiting, :ready]
  :at_least(2), [:failed, :failed, :succeeded]         => [:waiting, :skipped, :skipped]
  :all_ended, [:failed, :succeeded, :failed]           => [:waiting, :waiting, :ready]
}

fn pipeline() -> Tracker {
  Tracker([
    Task { name: "build" },
    Task { name: "test", after: ["build"] },
    Task { name: "deploy", after: ["test"] },
    Task { name: "clean up", after: ["deploy"], condition: :all_ended },
  ])
}

test "a failure skips what needed it, and the clean-up still runs" {
  var tracker = pipeline()
  expect tracker.run("build", :failed) == [skip("test", ["build"]), skip("deploy", ["build"])]
  expect not tracker.is_finished()
  tracker.run("clean up", :succeeded)
  expect tracker.is_finished()
  expect tracker.statuses().values() == [:failed, :skipped, :skipped, :succeeded]
}

test "an outcome counts only for an attempt that's running" {
  var tracker = pipeline()
  build = tracker.start("build")
  for made_up in [
    Attempt { name: "build", number: 2 },
    Attempt { name: "test", number: 0 },
    Attempt { name: "x", number: 1 },
  ] {
    expect tracker.finish(made_up, :failed) fails :not_running(_)
  }

  tracker.finish(build, :succeeded)
  expect tracker.finish(build, :failed) fails :not_running(_)
  expect tracker.status("build") == :succeeded
}

test "retrying a failure revives its skips, and redoes the clean-up" {
  var tracker = pipeline()
  tracker.run("build", :succeeded)
  tracker.run("test", :failed)
  clean_up = tracker.start("clean up")
  expect tracker.retry("deploy") fails :not_released("deploy")
  expect tracker.retry("x") fails :unknown_task("x")
  expect tracker.retry("test")
    == Retry { reopened: ["test", "deploy", "clean up"], canceled: [clean_up] }
  expect tracker.finish(clean_up, :succeeded) fails :not_running(_)
  expect tracker.statuses().values() == [:succeeded, :ready, :waiting, :waiting]
  expect tracker.release() == Attempt { name: "test", number: 2 }
}

test "a lost worker's late result doesn't count for the attempt that replaced it" {
  var tracker = pipeline()
  lost = tracker.start("build")
  expect tracker.retry("build") == Retry { reopened: ["build"], canceled: [lost] }
  second = tracker.start("build")
  expect tracker.finish(lost, :failed) fails :not_running(_)
  expect tracker.finish(second, :succeeded) == []
}

test "a retry leaves alone a task that started without the outcome" {
  var tracker = fan_in(:any_succeeded)
  tracker.run("a", :failed)
  tracker.run("b", :succeeded)
  slow = tracker.start("c")
  join = tracker.start("join")
  tracker.finish(slow, :succeeded)
  expect tracker.inputs(join) == ["b"]
  expect tracker.retry("a").reopened == ["a"]
  expect tracker.retry("c").reopened == ["c"]
  expect tracker.retry("b").reopened == ["b", "join"]
}

test "a skip stands until its last cause is retried" {
  var tracker = fan_in(:all_succeeded)
  tracker.run("a", :failed)
  tracker.run("b", :failed)
  expect tracker.causes("join") == ["a", "b"] and tracker.causes("a") is none
  expect tracker.retry("a").reopened == ["a"]
  expect tracker.causes("join") == ["b"]
  expect tracker.retry("b").reopened == ["b", "join"]
}

test "skips that had the same causes can come to differ, and earlier answers don't change" {
  var tracker = Tracker(
    ["a", "b", "c"].map(name => Task { name }) + [
      Task { name: "link", after: ["a", "b"] },
      Task { name: "t1", after: ["link"] },
      Task { name: "t2", after: ["link", "c"] },
    ]
  )

  (a, b, c) = (tracker.start("a"), tracker.start("b"), tracker.start("c"))
  first = tracker.finish(a, :failed)
  expect tracker.finish(b, :failed) == [] and tracker.finish(c, :failed) == []
  second = tracker.skips()
  expect tracker.retry("a") == Retry { reopened: ["a"] }
  expect tracker.skips() == [skip("link", ["b"]), skip("t1", ["b"]), skip("t2", ["b", "c"])]
  expect second == [skip("link", ["a", "b"]), skip("t1", ["a", "b"]), skip("t2", ["a", "b", "c"])]
  expect first == [skip("link", ["a"]), skip("t1", ["a"]), skip("t2", ["a"])]
}

fn scan_then_link() -> Tracker {
  Tracker([
    Task { name: "scan" },
    Task { name: "link", after: ["scan"] },
    Task { name: "publish", after: ["link"] },
  ])
}

fn compile(name: Str) -> Task { Task { name, after: ["scan"], before: ["link"] } }

test "children hold up the tasks that they come before" {
  var tracker = scan_then_link()
  scan = tracker.start("scan")
  expect tracker.add_children(scan, [compile("a.c"), Task { ..compile("b.c"), cost: 5 }]) == []
  expect tracker.release() is none
  tracker.finish(scan, :succeeded)
  expect tracker.add_children(scan, [compile("c.c")]) fails :not_running(_)
  tracker.run("b.c", :succeeded)
  expect tracker.status("link") == :waiting
  tracker.run("a.c", :succeeded)
  expect tracker.release_all() == ["link"]
}

test "an addition that would create a loop changes nothing" {
  var tracker = scan_then_link()
  scan = tracker.start("scan")
  earlier = tracker.statuses()
  children = [compile("a.c"), Task { name: "b.c", after: ["publish"], before: ["link"] }]
  expect tracker.add_children(scan, children) fails :cycle(["b.c", "publish", "link"])
  expect tracker.statuses() == earlier
  tracker.finish(scan, :succeeded)
  expect tracker.release_all() == ["link"]
}

test "a child can hold up a task that's ready, but not one that has started" {
  var tracker = Tracker([Task { name: "a" }, Task { name: "b" }])
  a = tracker.start("a")
  expect tracker.add_children(a, [Task { name: "c", before: ["a"] }]) fails :too_late_for("a")
  tracker.add_children(a, [Task { name: "c", before: ["b"] }])
  expect tracker.release_all() == ["c"]
}

test "a child that needs a task that has already failed is skipped at once" {
  var tracker = fan_in(:all_ended)
  tracker.run("a", :failed)
  b = tracker.start("b")
  expect tracker.add_children(b, [Task { name: "d", after: ["a"] }]) == [skip("d", ["a"])]
}

test "a child can't take the name of an existing task" {
  var tracker = scan_then_link()
  scan = tracker.start("scan")
  expect tracker.add_children(scan, [Task { name: "link" }]) fails :duplicate_task("link")
}

test "a parent's new attempt replaces its children, and their old attempts stay stale" {
  var tracker = scan_then_link()
  first = tracker.start("scan")
  tracker.add_children(first, [compile("a.c"), compile("gone.c")])
  tracker.finish(first, :succeeded)
  stale = tracker.start("a.c")
  expect tracker.retry("scan")
    == Retry { reopened: ["scan"], canceled: [stale], withdrawn: ["a.c", "gone.c"] }
  expect tracker.status("gone.c") is none
  expect tracker.retry("a.c") fails :unknown_task("a.c")

  second = tracker.start("scan")
  tracker.add_children(second, [compile("a.c")])
  tracker.finish(second, :succeeded)
  fresh = tracker.start("a.c")
  expect tracker.finish(stale, :failed) fails :not_running(_)
  tracker.finish(fresh, :succeeded)
  expect tracker.release_all() == ["link"]
}

test "a task is redone if its children named a child that's withdrawn" {
  var tracker = Tracker([Task { name: "a" }, Task { name: "b" }])
  a = tracker.start("a")
  b = tracker.start("b")
  tracker.add_children(a, [Task { name: "library" }])
  tracker.add_children(b, [Task { name: "app", after: ["library"] }])
  var other = copy tracker
  expect tracker.retry("a")
    == Retry { reopened: ["a", "b"], canceled: [a, b], withdrawn: ["library", "app"] }
  expect other.retry("b") == Retry { reopened: ["b"], canceled: [b], withdrawn: ["app"] }
}

test "a task is skipped if a withdrawn child was its last hope" {
  var tracker = Tracker([
    Task { name: "mirror" },
    Task { name: "search" },
    Task { name: "unpack", after: ["mirror"], condition: :any_succeeded },
  ])

  mirror = tracker.start("mirror")
  search = tracker.start("search")
  tracker.add_children(search, [Task { name: "other mirror", before: ["unpack"] }])
  expect tracker.finish(mirror, :failed) == []
  expect tracker.retry("search").skipped == [skip("unpack", ["mirror"])]

  // The new attempt can only add the child again once the skip's cause has been retried too.
  again = tracker.start("search")
  children = [Task { name: "other mirror", before: ["unpack"] }]
  expect tracker.add_children(again, children) fails :too_late_for("unpack")
  expect tracker.retry("mirror").reopened == ["mirror", "unpack"]
  expect tracker.add_children(again, children) == []
}

test "a task that only withdrawn children held up is no longer skipped, and waits" {
  var tracker = Tracker([Task { name: "scan" }, Task { name: "link" }])
  scan = tracker.start("scan")
  tracker.add_children(scan, [compile("a.c")])
  tracker.finish(scan, :succeeded)
  expect tracker.run("a.c", :failed) == [skip("link", ["a.c"])]
  expect tracker.retry("scan") == Retry { reopened: ["scan", "link"], withdrawn: ["a.c"] }
  expect tracker.release_all() == ["scan"] and tracker.status("link") == :waiting
}

// Only scan's child holds link up. Everything succeeds, and then scan is retried.
fn scan_again(link_condition: Condition) -> (Tracker, Attempt) {
  var tracker = Tracker([
    Task { name: "libs" },
    Task { name: "scan" },
    Task { name: "link", after: ["libs"], condition: link_condition },
    Task { name: "deploy", after: ["link"] },
  ])

  libs = tracker.start("libs")
  first = tracker.start("scan")
  tracker.add_children(first, [compile("a.c")])
  for attempt in [libs, first] { tracker.finish(attempt, :succeeded) }
  for name in ["a.c", "link", "deploy"] { tracker.run(name, :succeeded) }

  expect tracker.retry("scan") == Retry { reopened: ["scan", "link", "deploy"], withdrawn: ["a.c"] }
  second = Attempt { name: "scan", number: 2 }
  expect tracker.release() == second
  expect tracker.release() is none
  (tracker, second)
}

test "a task that withdrawn children held up waits for their parent, and for its new children" {
  var (tracker, scan) = scan_again(:all_succeeded)
  expect tracker.add_children(scan, [compile("a.c"), compile("b.c")]) == []
  tracker.finish(scan, :succeeded)
  compiles = [Attempt { name: "a.c", number: 2 }, Attempt { name: "b.c", number: 1 }]
  for attempt in compiles { expect tracker.release() == attempt }
  expect tracker.release() is none
  for attempt in compiles { tracker.finish(attempt, :succeeded) }
  link = tracker.start("link")
  expect link.number == 2 and tracker.inputs(link) == ["libs", "scan", "a.c", "b.c"]
}

test "a parent that stands in for its children is a cause of skips" {
  var (tracker, scan) = scan_again(:all_succeeded)
  expect tracker.finish(scan, :failed) == [skip("link", ["scan"]), skip("deploy", ["scan"])]
  expect tracker.retry("scan") == Retry { reopened: ["scan", "link", "deploy"] }
}

test "a parent that stands in is an input, even if it adds nothing" {
  (condition, outcome): (Condition, Outcome) =
    each((:all_succeeded, :succeeded), (:all_ended, :failed))
  var (tracker, scan) = scan_again(condition)
  expect tracker.finish(scan, outcome) == []
  link = tracker.start("link")
  expect link.number == 2 and tracker.inputs(link) == ["libs", "scan"]
  expect tracker.retry("scan") == Retry { reopened: ["scan", "link"], canceled: [link] }
}

fn libs_scan_and_link() -> Tracker {
  Tracker([Task { name: "libs" }, Task { name: "scan" }, Task { name: "link", after: ["libs"] }])
}

// Ends scan's second attempt, which has to be all that link is still waiting for.
fn Tracker.expect_link_after(edit self, scan: Attempt) {
  expect scan == Attempt { name: "scan", number: 2 } and @release() is none
  @finish(scan, :succeeded)
  link = @start("link")
  expect link.number == 1 and @inputs(link) == ["libs", "scan"]
}

test "if the parent is withdrawn too, the nearest task above it stands in" {
  var tracker = libs_scan_and_link()
  libs = tracker.start("libs")
  scan = tracker.start("scan")
  tracker.add_children(scan, [Task { name: "sub", after: ["scan"] }])
  tracker.finish(scan, :succeeded)
  sub = tracker.start("sub")
  tracker.add_children(sub, [Task { name: "a.c", after: ["sub"], before: ["link"] }])
  tracker.finish(libs, :succeeded)
  expect tracker.retry("scan")
    == Retry { reopened: ["scan"], canceled: [sub], withdrawn: ["sub", "a.c"] }
  expect tracker.status("link") == :waiting
  again = tracker.start("scan")
  tracker.expect_link_after(again)
}

test "a task that stays skipped gains the parent too" {
  var tracker = libs_scan_and_link()
  libs = tracker.start("libs")
  scan = tracker.start("scan")
  tracker.add_children(scan, [compile("a.c")])
  expect tracker.finish(libs, :failed) == [skip("link", ["libs"])]
  expect tracker.retry("scan") == Retry { reopened: ["scan"], canceled: [scan], withdrawn: ["a.c"] }
  expect tracker.causes("link") == ["libs"]
  again = tracker.start("scan")
  expect tracker.retry("libs").reopened == ["libs", "link"]
  tracker.run("libs", :succeeded)
  tracker.expect_link_after(again)
}

test "a parent doesn't stand in where that would make a loop" {
  var tracker = Tracker([
    Task { name: "cache" },
    Task { name: "libs" },
    Task { name: "link", after: ["libs"] },
    Task { name: "scan", after: ["cache", "link"], condition: :any_succeeded },
  ])

  libs = tracker.start("libs")
  tracker.run("cache", :succeeded)
  scan = tracker.start("scan")
  tracker.add_children(scan, [Task { name: "a.c", before: ["link"] }])
  expect tracker.retry("scan").withdrawn == ["a.c"]
  tracker.finish(libs, :succeeded)
  link = tracker.start("link")
  expect link.number == 1 and tracker.inputs(link) == ["libs"]
  expect tracker.release() == Attempt { name: "scan", number: 2 }
}

test "of two edges that would make a loop together, the task that's listed first gets its own" {
  (first, second): (Text, Text) = each(("a", "b"), ("b", "a"))
  var tracker = Tracker([
    Task { name: "root" },
    Task { name: "libs" },
    Task { name: "link {first}", after: ["libs"] },
    Task { name: "link {second}", after: ["libs"] },
    Task { name: "scan a", after: ["root", "link b"], condition: :any_succeeded },
    Task { name: "scan b", after: ["root", "link a"], condition: :any_succeeded },
  ])

  libs = tracker.start("libs")
  tracker.run("root", :succeeded)
  for name in ["a", "b"] {
    scan = tracker.start("scan {name}")
    child = Task { name: "{name}.c", after: ["libs"], before: ["link {name}"] }
    tracker.add_children(scan, [child])
  }

  expect tracker.retry("root").withdrawn == ["a.c", "b.c"]
  tracker.finish(libs, :succeeded)
  expect tracker.status("link {first}") == :waiting and tracker.status("link {second}") == :ready
}

// Scan's child sub has taken over an edge to link, which is plan's child, and the newer of the two.
fn sub_stands_in() -> (Tracker, Attempt) {
  var tracker = Tracker([Task { name: "libs" }, Task { name: "scan" }, Task { name: "plan" }])
  libs = tracker.start("libs")
  scan = tracker.start("scan")
  plan = tracker.start("plan")
  tracker.add_children(scan, [Task { name: "sub" }])
  tracker.add_children(plan, [Task { name: "link", after: ["libs"] }])
  sub = tracker.start("sub")
  tracker.add_children(sub, [Task { name: "a.c", before: ["link"] }])
  expect tracker.retry("sub").withdrawn == ["a.c"]
  (tracker, libs)
}

test "an edge that a parent took over passes up again, and has no task redone for naming it" {
  var (tracker, libs) = sub_stands_in()
  canceled: List<Attempt> = [Attempt { name: "scan", number: 1 }]
  expect tracker.retry("scan") == Retry { reopened: ["scan"], canceled, withdrawn: ["sub"] }
  expect tracker.status("plan") == :running
  tracker.finish(libs, :succeeded)
  again = tracker.start("scan")
  tracker.expect_link_after(again)
}

test "a task that's withdrawn and added again only waits for a parent that it lists" {
  var tracker = Tracker([Task { name: "plan", cost: 9 }, Task { name: "scan" }])
  (plan, scan) = (tracker.start("plan"), tracker.start("scan"))
  tracker.add_children(plan, [Task { name: "link", after: ["plan"] }])
  tracker.add_children(scan, [Task { name: "a.c", before: ["link"] }])
  tracker.finish(scan, :succeeded)
  retry = tracker.retry("plan")
  expect retry.reopened == ["plan", "scan"] and retry.withdrawn == ["link", "a.c"]

  lists_scan = each(false, true)
  again = tracker.start("plan")
  after: List<Text> = if lists_scan { ["plan", "scan"] } else { ["plan"] }
  tracker.add_children(again, [Task { name: "link", after }])
  tracker.finish(again, :succeeded)
  expect tracker.status("link") == if lists_scan { :waiting } else { :ready }
}

test "an edge that was once taken over counts as named when it's later declared" {
  var (tracker, _) = sub_stands_in()
  expect tracker.retry("plan").withdrawn == ["link"]
  plan = tracker.start("plan")
  tracker.add_children(plan, [Task { name: "link", after: ["sub"] }])
  expect tracker.retry("scan").withdrawn == ["sub", "link"]
}

test "alternatives that come before a task in between can be offered again after a retry" {
  var tracker = Tracker([
    Task { name: "mirror" },
    Task { name: "search" },
    Task { name: "pick", after: ["search"], condition: :all_ended },
    Task { name: "unpack", after: ["mirror", "pick"], condition: :any_succeeded },
  ])

  children = [Task { name: "other mirror", before: ["pick"] }]
  first = tracker.start("search")
  tracker.add_children(first, children)
  tracker.run("other mirror", :failed)
  tracker.run("mirror", :failed)
  if each(false, true) {
    tracker.finish(first, :succeeded)
    expect tracker.run("pick", :failed) == [skip("unpack", ["mirror", "pick"])]
  }

  expect tracker.retry("search").skipped == []
  second = tracker.start("search")
  expect tracker.add_children(second, children) == []
  tracker.finish(second, :succeeded)
  for name in ["other mirror", "pick", "unpack"] { tracker.run(name, :succeeded) }
}

test "a skip that needed a withdrawn child's failure is undone, even if it's then made again" {
  var tracker = Tracker([
    Task { name: "mirror" },
    Task { name: "search" },
    Task { name: "unpack", after: ["mirror"], condition: :any_succeeded },
    Task { name: "clean up", after: ["unpack"], condition: :all_ended },
  ])

  mirror = tracker.start("mirror")
  search = tracker.start("search")
  tracker.add_children(search, [Task { name: "other mirror", before: ["unpack"] }])
  tracker.finish(mirror, :failed)
  tracker.run("other mirror", :failed)
  tracker.run("clean up", :succeeded)
  expect tracker.retry("search") == Retry {
    reopened: ["search", "unpack", "clean up"],
    canceled: [search],
    withdrawn: ["other mirror"],
    skipped: [skip("unpack", ["mirror"])],
  }
}

test "a retry can come back round and withdraw the task itself" {
  var tracker = Tracker([Task { name: "root" }])
  root = tracker.start("root")
  tracker.add_children(root, [Task { name: "scan" }])
  scan = tracker.start("scan")
  tracker.add_children(scan, [Task { name: "a.c" }])
  tracker.add_children(root, [Task { name: "link", after: ["a.c"] }])
  expect tracker.retry("scan")
    == Retry { reopened: ["root"], canceled: [root, scan], withdrawn: ["scan", "a.c", "link"] }
}

test "a loop is refused however long it is, even through tasks that have ended" {
  names = List.filled_by(100, at => "step {at}")
  var tracker =
    Tracker(List.filled_by(100, at => Task { name: names[at], after: names[max(0, at - 1)..at] }))
  for name in names[..40] { tracker.run(name, :succeeded) }
  parent = tracker.start("step 40")
  first = each(0, 39, 41)
  last = each(41, 60, 99)
  child = Task { name: "child", after: [names[last]], before: [names[first]] }
  ring = [child.name] + names[first..=last].reversed()
  expect tracker.add_children(parent, [child]) fails :cycle(ring)
  expect tracker.status("child") is none
}

test "a refusal explains itself" {
  refusals: List<Refusal> = [
    :unknown_task("a"),
    :duplicate_task("a"),
    :too_few_predecessors("a"),
    :cycle(["a", "b"]),
    :too_late_for("a"),
    :not_running(Attempt { name: "a", number: 2 }),
    :not_released("a"),
    :unknown_pool("a", "gpu"),
    :needs_too_much("a", "db"),
    :no_such_pool("gpu"),
    :units_in_use("db", 3),
  ]

  expect refusals.map(refusal => "{refusal}") == [
    "there's no task named a",
    "there's already a task named a",
    "a waits for more successes than it has predecessors",
    "these tasks would wait for each other in a loop: a, b",
    "a has been released or skipped, so it can't wait for more tasks",
    "attempt 2 of a isn't running",
    "a is waiting, ready or skipped, so it can't be retried",
    "a names the pool gpu, but there's no such pool",
    "a needs more units than the pool db has",
    "there's no pool named gpu",
    "the pool db can't be smaller than the 3 in use",
  ]
}

test "the largest costs and counts don't overflow" {
  cost = u32.max_value()
  var tracker = Tracker([
    Task { name: "a", cost },
    Task { name: "b", cost },
    Task { name: "c", after: ["b"], cost },
  ])
  expect tracker.release_all() == ["b", "a"]
  expect Tracker([Task { name: "a", condition: :at_least(1 << 56) }]) fails :too_few_predecessors(
    "a"
  )
}

test "a task that waits for no successes starts at once, and has no inputs" {
  var tracker = Tracker([
    Task { name: "warm" },
    Task { name: "serve", after: ["warm"], condition: :at_least(0) },
  ])

  (warm, serve) = (tracker.start("warm"), tracker.start("serve"))
  expect warm.number == 1 and serve.number == 1 and tracker.inputs(serve) == []
  tracker.finish(warm, :succeeded)
  expect tracker.inputs(serve) == []
  expect tracker.retry("warm") == Retry { reopened: ["warm"] }
  expect tracker.status("serve") == :running
}

test "children can run after their parent has failed, until it's retried" {
  var tracker = Tracker([Task { name: "scan" }])
  scan = tracker.start("scan")
  tracker.add_children(scan, [Task { name: "a" }, Task { name: "b", after: ["scan"] }])
  expect tracker.finish(scan, :failed) == [skip("b", ["scan"])]
  a = Attempt { name: "a", number: 1 }
  expect tracker.release() == a
  expect tracker.retry("scan") == Retry { reopened: ["scan"], canceled: [a], withdrawn: ["a", "b"] }
}

test "retrying an input reopens a task, even if its other inputs would be enough" {
  var tracker = Tracker([
    Task { name: "a" },
    Task { name: "b" },
    Task { name: "join", after: ["a", "b"], condition: :any_succeeded },
  ])

  (a, b) = (tracker.start("a"), tracker.start("b"))
  for attempt in [a, b] { tracker.finish(attempt, :succeeded) }
  join = tracker.start("join")
  expect tracker.inputs(join) == ["a", "b"]
  tracker.finish(join, :succeeded)
  expect tracker.retry("a") == Retry { reopened: ["a", "join"] }
  expect tracker.status("a") == :ready and tracker.status("join") == :ready
  expect tracker.release() == Attempt { name: "a", number: 2 }
  expect tracker.release() == Attempt { name: "join", number: 2 }
  expect tracker.inputs(Attempt { name: "join", number: 2 }) == ["b"]
}

test "a child can come before a task that would have been released or skipped all the same" {
  var tracker = Tracker([
    Task { name: "mirror" },
    Task { name: "libs" },
    Task { name: "scan" },
    Task { name: "unpack", after: ["mirror"], condition: :any_succeeded },
    Task { name: "link", after: ["libs"] },
  ])

  (mirror, libs, scan) = (tracker.start("mirror"), tracker.start("libs"), tracker.start("scan"))
  tracker.finish(mirror, :succeeded)
  expect tracker.finish(libs, :failed) == [skip("link", ["libs"])]
  unpack = tracker.start("unpack")
  expect tracker.add_children(scan, [Task { name: "extra", before: ["unpack", "link"] }]) == []
  expect tracker.inputs(unpack) == ["mirror"]
  expect tracker.run("extra", :failed) == []
  expect tracker.status("unpack") == :running and tracker.causes("link") == ["libs", "extra"]
}

test "a child that's added again keeps the place in which its name was first added" {
  var tracker = Tracker([Task { name: "scan", cost: 9 }])
  scan = tracker.start("scan")
  tracker.add_children(scan, [Task { name: "a" }, Task { name: "b" }])
  expect tracker.retry("scan").withdrawn == ["a", "b"]
  again = tracker.start("scan")
  expect again.number == 2
  children = [Task { name: "z", cost: 0 }] + ["c", "b", "a"].map(name => Task { name })
  tracker.add_children(again, children)
  for name in ["a", "b", "c", "z"] { expect tracker.release() == Attempt { name, number: 1 } }
  expect tracker.statuses().keys() == ["scan", "a", "b", "z", "c"]
}
