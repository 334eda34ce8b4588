// Where each task stands. Every change of stage happens here, so this is the module that keeps a
// task from being released or skipped out of turn.

part proofs/board

import ./conditions { Condition, Tally, Verdict }
import ./links { Edge, Id, Links, Placement }
import ./paths
import ./totals

pub type Outcome = succeeded | failed

// An open task hasn't been released or skipped. It's ready if its condition is met. A withdrawn
// one has left the graph, but keeps its id, so that its attempts go on counting if it's added
// again.
pub type Stage = open | running | succeeded | failed | skipped | withdrawn

pub type Board {
  pub readonly links: Links,
  pub readonly stages: List<Stage> = [],
  pub readonly conditions: List<Condition> = [],
  // How many times each task has been released.
  pub readonly attempts: List<Int> = [],
  // These are kept up to date so that a task with many predecessors isn't counted again for each.
  pub readonly tallies: List<Tally> = [],
  // How many tasks are open or running.
  pub readonly unfinished: Size = 0,
}
  claim @stages.size == @links.predecessors.size and @stages.size == @conditions.size
  claim @stages.size == @attempts.size and @stages.size == @tallies.size
  claim @unfinished == @stages.count(stage => is_unfinished(stage))
  claim every id in 0..@stages.size { is_tally_of(@tallies[id], @links.predecessors[id], @stages) }
  claim every pub method except [release] { starts_nothing(old self, self) }
  claim every pub method except [spread_skips] { skips_nothing(old self, self) }

pub fn Board.new() -> Board { Board { links: Links.new() } }

pub fn Board.verdict(self, id: Id) -> Verdict { conditions.verdict(@conditions[id], @tallies[id]) }

pub fn Board.is_ready(self, id: Id) -> Bool { @stages[id] is :open and @verdict(id) is :met }

pub fn Board.add_task(edit self, condition: Condition) -> Id {
  @links.add_task()
  @stages.push(:open)
  @conditions.push(condition)
  @attempts.push(0)
  @tallies.push(Tally {})
  @unfinished += 1
  @stages.size - 1
}

pub fn Board.add_again(edit self, id: Id, condition: Condition) {
  require @stages[id] is :withdrawn

  @conditions[id] = condition
  @set_stage(id, :open)
}

pub fn Board.link(edit self, from: Id, to: Id) {
  proved require @links.depth(from) < @links.depth(to)

  @links.link(from, to)
  adjust(edit @tallies[to], @stages[from], 1)
}

pub fn Board.link_all(edit self, edges: [Edge], placement: Placement) {
  proved require placement.allows(@links, edges)
  proved require every edge in edges { max(edge.from, edge.to) < @stages.size }
  claim links.keeps_successors(old @links, @links)
  claim @stages == old @stages and @conditions == old @conditions
  claim every id, ids in @links.predecessors {
    ids == (old @links.predecessors)[id] + links.sources(edges, id)
  }

  @links.place(placement)
  for at, edge in edges {
    invariant every id, ids in @links.predecessors {
      ids == (old @links.predecessors)[id] + links.sources(edges[..at], id)
    }

    @link(edge.from, edge.to)
  }
}

// Adds each edge in turn, unless it's there already or would make a loop. Returns those it added.
pub fn Board.link_unless_looping(edit self, edges: [Edge]) -> List<Edge> {
  proved require every edge in edges { max(edge.from, edge.to) < @stages.size }
  claim has_linked(old self, self, result) and every edge in result { edges.has(edge) }
  claim every edge in edges { @links.has_if_possible(edge) }

  by_source = edges.group_by(edge => edge.from)
  var added = List<Edge>(), looping = Set<Edge>()
  for at, edge in edges {
    invariant has_linked(old self, self, added) and every other in added { edges.has(other) }
    invariant every done in edges[..at] { @links.has_if_possible(done) }
    invariant every other in looping { @links.leads_to(other.to, other.from) }

    if @links.has(edge) or looping.has(edge) { continue }
    if paths.place_edge(@links, edge) is some(placement) {
      spec earlier = @links
      @link_all([edge], placement)
      prove every from: Id, to: Id {
        if earlier.leads_to(from, to) { @links.leads_to(from, to) }
      } by {
        links.path_remains(earlier, @links, from, to)
      }

      added.push(edge)
    } else {
      // One search finds all the loops from this task, which may be many and long.
      upstream = @links.leading_to(by_source[edge.from].map(other => other.to), edge.from)
      looping.extend(upstream.map(to => Edge { from: edge.from, to }))
    }
  }

  added
}

// Starts a task's next attempt, or returns false if it isn't ready.
pub fn Board.release(edit self, id: Id) -> Bool {
  require id < @stages.size
  claim result == (old self).may_start(id)
  claim if result { starts_only(old self, self, id) } else { identical(self, old self) }
  claim @tallies == old @tallies
  claim never panics except [totals.add]

  if not @is_ready(id) { return false }
  @attempts[id] = totals.add(@attempts[id], 1)
  @set_stage(id, :running)
  true
}

pub fn Board.finish(edit self, id: Id, outcome: Outcome) {
  require @stages[id] is :running
  claim if (old self).has_only_hopeless_skips() { @has_only_hopeless_skips() }

  claim moves_only(old self, self, id, if outcome is :succeeded { :succeeded } else { :failed })

  @set_stage(id, match outcome {
    :succeeded => :succeeded
    :failed => :failed
  })
}

pub fn Board.reopen(edit self, id: Id) { @set_stage(id, :open) }

// Its successors count the task as pending until it's isolated.
pub fn Board.withdraw(edit self, id: Id) { @set_stage(id, :withdrawn) }

// Removes every edge of the tasks that have just been withdrawn.
pub fn Board.isolate(edit self, ids: Set<Id>) {
  proved require every id in ids { @stages.get(id) == :withdrawn }
  proved require every to, others in @links.predecessors {
    every from in others {
      (@stages[from] is not :withdrawn or ids.has(from))
        and (@stages[to] is not :withdrawn or ids.has(to))
    }
  }

  claim every id, others in @links.predecessors {
    others == links.spared((old @links.predecessors)[id], id, ids)
  }

  claim every id, others in @links.successors {
    others == links.spared((old @links.successors)[id], id, ids)
  }

  claim @has_no_loose_edges() and keeps_other_edges(old self, self)
  claim if (old self).has_only_hopeless_skips() { @has_only_hopeless_skips() }

  touched = @links.isolate(ids)
  for id in touched {
    invariant @tallies.size == @stages.size
    invariant every other in 0..@stages.size {
      if _rest.has(other) {
        @tallies[other] == (old @tallies)[other]
      } else {
        is_tally_of(@tallies[other], @links.predecessors[other], @stages)
      }
    }

    // The predecessors that a task has lost were all pending, so the rest needn't be counted again.
    proof spare_the_ended((old @links).predecessors_of(id), id, ids, @stages)
    edit tally = @tallies[id]
    if ids.has(id) { tally = Tally {} }
    tally.pending = @links.predecessors[id].size - tally.succeeded - tally.unsuccessful
  }

  prove every id in 0..@stages.size {
    if not ids.has(id) { (old self).can_be_met(id) or not @can_be_met(id) }
  } by {
    spare_the_ended((old @links.predecessors)[id], id, ids, @stages)
  }
}

// Skips the suspects whose conditions can no longer be met, and then the tasks that those skips
// rule out in turn. Returns all that it skipped.
pub fn Board.spread_skips(edit self, take suspects: List<Id>) -> List<Id> {
  claim if (old self).has_only_hopeless_skips() { @has_only_hopeless_skips() } by {
    hope_never_returns(old self, self)
  }

  claim if (old self).has_hope_but_for(suspects) { @has_hope_but_for([]) }
  claim @have_spread_from(result, suspects)
  claim skips_only_the_hopeless(old self, self) and only_skips(old self, self)
  claim every id, stage in @stages { result.has(id) == (stage != (old @stages)[id]) }
  claim every id in result { @stages.get(id) == :skipped and not @can_be_met(id) }

  var skipped = List<Id>()
  while suspects.pop() is some(id) {
    invariant starts_nothing(old self, self) and skips_only_the_hopeless(old self, self)
    invariant only_skips(old self, self)
    invariant every other: Id {
      if skipped.has(other) or suspects.has(other) {
        (old suspects).has(other) or @follows_any(other, skipped)
      }
    }

    invariant if (old self).has_hope_but_for(old suspects) { @has_hope_but_for(suspects) }
    invariant every other, stage in @stages {
      skipped.has(other) == (stage != (old @stages)[other])
    }

    invariant every done in skipped { @stages.get(done) == :skipped and not @can_be_met(done) }

    if @stages[id] is :open and @verdict(id) is :impossible {
      @set_stage(id, :skipped)
      skipped.push(id)
      suspects.extend(@links.successors[id])
    }
  }

  skipped
}

fn Board.set_stage(edit self, id: Id, stage: Stage) {
  require id < @stages.size
  claim @stages == (old @stages).with_item_at(id, stage)
  claim identical(self, Board {
    ..old self,
    stages: @stages,
    tallies: @tallies,
    unfinished: @unfinished,
  })

  claim every other, tally in @tallies {
    is_moved(
      (old @tallies)[other],
      tally,
      (old @stages)[id],
      stage,
      @links.successors[id].count_of(other),
    )
  }

  claim never panics

  previous = replace(edit @stages[id], stage)
  @unfinished += Int(is_unfinished(stage)) - Int(is_unfinished(previous))
  for at, successor in @links.successors[id] {
    invariant every other in 0..@tallies.size {
      is_moved(
        (old @tallies)[other],
        @tallies[other],
        previous,
        stage,
        @links.successors[id][..at].count_of(other),
      )
    }

    prove @links.successors[id][..at].count_of(successor)
      < @links.predecessors[successor].count_of(id)
    proof counts_include(@links.predecessors[successor], old @stages, id)
    adjust(edit @tallies[successor], previous, -1)
    adjust(edit @tallies[successor], stage, 1)
  }

  prove every other in 0..@stages.size {
    is_tally_of(@tallies[other], @links.predecessors[other], @stages)
  } by {
    recount(@links.predecessors[other], old @stages, id, stage)
  }
}

fn is_unfinished(stage: Stage) -> Bool { stage is :open | :running }

fn adjust(edit tally: Tally, stage: Stage, change: Int) {
  match stage {
    :succeeded => tally.succeeded += change
    :failed | :skipped => tally.unsuccessful += change
    :open | :running | :withdrawn => tally.pending += change
  }
}

// The claims are written in terms of these definitions.

// Whether a task is open, and its predecessors' stages meet its condition.
pub spec fn Board.may_start(self, id: Id) -> Bool { @stages.get(id) == :open and @is_met(id) }

pub spec fn Board.is_met(self, id: Id) -> Bool {
  if id >= @stages.size { return false }
  ids = @links.predecessors[id]
  (succeeded, unsuccessful) = (successes(ids, @stages), setbacks(ids, @stages))
  conditions.is_met(@conditions[id], succeeded, unsuccessful, ids.size - succeeded - unsuccessful)
}

// Whether a task's condition would be met if every predecessor that hasn't ended were to succeed.
pub spec fn Board.can_be_met(self, id: Id) -> Bool { @could_be_met(id, @stages) }

// The same, if the tasks were at these stages.
pub spec fn Board.could_be_met(self, id: Id, stages: [Stage]) -> Bool {
  if id >= @stages.size { return true }
  ids = @links.predecessors[id]
  unsuccessful = setbacks(ids, stages)
  conditions.is_met(@conditions[id], ids.size - unsuccessful, unsuccessful, 0)
}

// No task has begun to run, and no attempt's number has been given back.
pub spec fn starts_nothing(before: Board, after: Board) -> Bool {
  after.attempts.size >= before.attempts.size
    and (every id, count in before.attempts { after.attempts[id] == count })
    and every id, stage in after.stages {
      stage is not :running or before.stages.get(id) == :running
    }
}

// This task has begun its next attempt, and the other tasks and the graph are as they were.
pub spec fn starts_only(before: Board, after: Board, id: Id) -> Bool {
  moves_only(before, after, id, :running)
    and after.attempts.size == before.attempts.size
    and every other, count in before.attempts { after.attempts[other] == count + Int(other == id) }
}

pub spec fn has_same_graph(before: Board, after: Board) -> Bool {
  identical(after.links, before.links) and after.conditions == before.conditions
}

// This task has moved to this stage, and the other tasks and the graph are as they were.
pub spec fn moves_only(before: Board, after: Board, id: Id, stage: Stage) -> Bool {
  id < before.stages.size
    and after.stages == before.stages.with_item_at(id, stage)
    and has_same_graph(before, after)
}

// Some open tasks may have been skipped, and the other tasks and the graph are as they were.
pub spec fn only_skips(before: Board, after: Board) -> Bool {
  has_same_graph(before, after)
    and every id, stage in before.stages { stays_or_is_skipped(stage, after.stages[id]) }
}

pub spec fn stays_or_is_skipped(before: Stage, after: Stage) -> Bool {
  after == before or (before is :open and after is :skipped)
}

// The graph has gained these edges, each once, and had none of them before.
pub spec fn has_linked(before: Board, after: Board, edges: [Edge]) -> Bool {
  after.stages == before.stages
    and after.conditions == before.conditions
    and links.keeps_successors(before.links, after.links)
    and edges.all_distinct(edge => edge)
    and (every edge in edges { not before.links.predecessors_of(edge.to).has(edge.from) })
    and every id, ids in after.links.predecessors {
      ids == before.links.predecessors[id] + links.sources(edges, id)
    }
}

// No skipped task's condition can be met.
pub spec fn Board.has_only_hopeless_skips(self) -> Bool {
  every id, stage in @stages { stage is not :skipped or not @can_be_met(id) }
}

// No edge joins a task that has been withdrawn.
pub spec fn Board.has_no_loose_edges(self) -> Bool {
  every to, ids in @links.predecessors {
    every from in ids {
      @stages[from] is not :withdrawn and @stages[to] is not :withdrawn
    }
  }
}

// The only edges that have gone are those of withdrawn tasks.
pub spec fn keeps_other_edges(before: Board, after: Board) -> Bool {
  every to, ids in after.links.predecessors {
    every from, stage in after.stages {
      ids.count_of(from)
        == if stage is :withdrawn or after.stages[to] is :withdrawn {
          0
        } else {
          before.links.predecessors_of(to).count_of(from)
        }
    }
  }
}

// Apart from these, each open task's condition can still be met.
pub spec fn Board.has_hope_but_for(self, ids: [Id]) -> Bool {
  every id, stage in @stages { stage is not :open or @can_be_met(id) or ids.has(id) }
}

// Each of these skips was a suspect, or is the successor of another.
pub spec fn Board.have_spread_from(self, skipped: [Id], suspects: [Id]) -> Bool {
  every id in skipped { suspects.has(id) or @follows_any(id, skipped) }
}

spec fn Board.follows_any(self, id: Id, others: [Id]) -> Bool {
  any other in others { @links.predecessors_of(id).has(other) }
}

pub spec fn skips_nothing(before: Board, after: Board) -> Bool {
  every id, stage in after.stages { stage is not :skipped or before.stages.get(id) == :skipped }
}

pub spec fn skips_only_the_hopeless(before: Board, after: Board) -> Bool {
  every id, stage in after.stages {
    stage is not :skipped or before.stages.get(id) == :skipped or not after.can_be_met(id)
  }
}

pub spec fn successes(ids: [Id], stages: [Stage]) -> Int {
  ids.count(id => stages.get(id) is some(:succeeded))
}

pub spec fn setbacks(ids: [Id], stages: [Stage]) -> Int {
  ids.count(id => stages.get(id) is some(:failed | :skipped))
}

spec fn is_tally_of(tally: Tally, ids: [Id], stages: [Stage]) -> Bool {
  tally.succeeded == successes(ids, stages)
    and tally.unsuccessful == setbacks(ids, stages)
    and tally.succeeded + tally.unsuccessful + tally.pending == ids.size
}
