// Why a released task's inputs go on meeting its condition, whatever happens to the other tasks.

part of readytasks

proof fn justified_is_met(state: State, id: Id) {
  require state.has_started(id) and state.is_justified(id)
  claim state.board.is_met(id) by { cases state.board.conditions[id] }
}

proof fn same_input_count(before: State, after: State, id: Id, among: [Id]) {
  require has_same_inputs(before, after, id)
  claim after.count_inputs(id, among) == before.count_inputs(id, among)
}

// Tasks have only been released, ended or skipped, each at a new time.
spec fn has_progressed(before: State, after: State) -> Bool {
  board.has_same_graph(before.board, after.board) and every id, was in before.board.stages {
    (now, earlier, later) = (after.board.stages[id], before.records[id], after.records[id])
    (now == was and later == earlier)
      or (was is :open
        and now is :skipped | :running
        and later == Record { ..earlier, released_at: later.released_at })
      or (was is :running
        and now is :succeeded | :failed
        and later == Record { ..earlier, ended_at: later.ended_at }
        and later.ended_at > before.event_count)
  }
}

proof fn releases_outlast_progress(before: State, after: State) {
  require has_progressed(before, after)
  claim keeps_history(before, after)
  claim every id in 0..before.records.size {
    if before.has_started(id) and before.is_justified(id) { after.is_justified(id) }
  }
}

proof fn release_stands(before: State, after: State, id: Id) {
  require has_progressed(before, after) and before.has_only_justified_releases()
  require before.board.may_start(id) and board.starts_only(before.board, after.board, id)
  require after.records[id].released_at > before.event_count
  claim keeps_history(before, after) and after.has_only_justified_releases()
  claim after.has_fresh_inputs(after.records[id].name)

  releases_outlast_progress(before, after)
  ids = before.board.links.predecessors[id]
  if before.board.conditions[id] is not :all_ended {
    prove every other in ids {
      after.was_given(id, other) == (before.board.stages[other] is :succeeded)
    }

    prove after.count_inputs(id, ids) == board.successes(ids, before.board.stages)
  }

  board.none_is_pending(ids, before.board.stages)
}

proof fn releases_outlast_growth(before: State, after: State, edges: [Edge]) {
  require has_grown(before, after, edges) and before.keeps_verdicts(edges)
  require before.has_only_justified_releases()
  claim keeps_history(before, after) and after.has_only_justified_releases()

  prove every id in 0..after.records.size {
    if after.has_started(id) {
      has_same_inputs(before, after, id) and after.is_justified(id)
    }
  } by {
    justified_is_met(before, id)

    // One more predecessor would have made it too late for a task that waits for all of them.
    prove if before.board.conditions[id] is :all_succeeded | :all_ended {
      links.sources(edges, id).size == 0
    }

    same_input_count(before, after, id, before.board.links.predecessors[id])
  }
}

proof fn releases_outlast_retry(before: State, after: State, start: Id, withdrawn: Set<Id>) {
  require has_shrunk(before, after, start, withdrawn) and before.has_only_justified_releases()
  claim keeps_history(before, after) and after.has_only_justified_releases()

  prove every id in 0..after.records.size {
    if after.has_started(id) {
      has_same_inputs(before, after, id) and after.is_justified(id)
    }
  } by {
    prove before.has_started(id) and before.is_justified(id)
    prove every other: Id {
      if before.was_given(id, other) { after.board.stages[other] == before.board.stages[other] }
    }

    same_input_count(before, after, id, after.board.links.predecessors[id])
    inputs_are_spared(before, id, before.board.links.predecessors[id], withdrawn)
    cases before.board.conditions[id]
  }
}

proof fn inputs_are_spared(state: State, id: Id, among: [Id], withdrawn: Set<Id>) {
  require not withdrawn.has(id)
    and every other in among { not (withdrawn.has(other) and state.was_given(id, other)) }
  claim state.count_inputs(id, links.spared(among, id, withdrawn)) == state.count_inputs(id, among)
}
