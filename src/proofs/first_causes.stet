// Why there's a failure behind every skip. A task's founders are the predecessors that it was added
// with. They're enough to meet its condition, and none is withdrawn while the task stays. So it's
// only skipped if some predecessor has failed or been skipped. A task that needs all its
// predecessors has enough with none, so it doesn't matter whether an inherited edge counts.

part of readytasks

spec fn State.is_founder(self, other: Id, id: Id) -> Bool {
  @records.get(other) is some(first)
    and @records.get(id) is some(record)
    and (first.parent == record.parent
      or (record.parent is not none and first.added_at < record.added_at))
}

spec fn State.count_founders(self, id: Id, among: [Id]) -> Int {
  among.count(other => @is_founder(other, id))
}

spec fn State.has_enough_founders(self, id: Id) -> Bool {
  id < @records.size
    and conditions.is_met(
      @board.conditions[id],
      @count_founders(id, @board.links.predecessors[id]),
      0,
      0,
    )
}

spec fn State.all_have_enough_founders(self) -> Bool {
  every id in 0..@records.size {
    if @exists(id) { @has_enough_founders(id) }
  }
}

spec fn gets_enough_edges(task: Task, new_ids: Map<Text, Id>, edges: [Edge]) -> Bool {
  if new_ids.get(task.name) is some(id) {
    conditions.is_met(task.condition, links.sources(edges, id).size, 0, 0)
  }
}

spec fn can_new_tasks_run(before: State, after: State, edges: [Edge], parent: Id?) -> Bool {
  every id, record in after.records {
    if after.exists(id) and not before.exists(id) {
      record.is_new(parent, before.event_count)
        and conditions.is_met(after.board.conditions[id], links.sources(edges, id).size, 0, 0)
    }
  }
}

proof fn same_founder_count(before: State, after: State, id: Id, among: [Id]) {
  require every other in among { after.is_founder(other, id) == before.is_founder(other, id) }
  claim after.count_founders(id, among) == before.count_founders(id, among)
}

proof fn founders_outlast_progress(before: State, after: State) {
  require has_progressed(before, after)
  claim every id in 0..after.records.size {
    after.has_enough_founders(id) == before.has_enough_founders(id)
  } by {
    same_founder_count(before, after, id, before.board.links.predecessors[id])
  }
}

proof fn founders_outlast_growth(before: State, after: State, edges: [Edge], parent: Id?) {
  require has_grown(before, after, edges) and can_new_tasks_run(before, after, edges, parent)
  require before.all_have_enough_founders() and (parent is not none or before.records.is_empty())
  require before.board.has_no_loose_edges() and after.board.has_no_loose_edges()
  claim every id in 0..after.records.size {
    if after.exists(id) { after.has_enough_founders(id) }
  } by {
    ids = after.board.links.predecessors[id]
    if before.exists(id) {
      same_founder_count(before, after, id, before.board.links.predecessors[id])
    } else {
      prove every other in ids { after.is_founder(other, id) }
    }
  }
}

proof fn founders_outlast_retry(before: State, after: State, start: Id, withdrawn: Set<Id>) {
  require has_shrunk(before, after, start, withdrawn)
    and before.only_withdraws_children(after.board.stages, [])
  require before.all_have_enough_founders() and before.knows_its_children()
  require before.knows_what_is_inherited()
  claim every id in 0..after.records.size {
    if after.exists(id) and not after.waits_for_all(id) { after.has_enough_founders(id) }
  } by {
    ids = before.board.links.predecessors[id]
    if before.records[id].parent is some(parent) {
      prove before.is_child(id, parent) and not is_taken_back(after.board.stages, parent)
      prove every other in ids {
        if withdrawn.has(other) { not before.has_child_that_named(parent, other) }
      }
    }

    founders_are_spared(before, id, ids, withdrawn)
    same_founder_count(before, after, id, after.board.links.predecessors[id])
  }
}

proof fn founders_are_spared(state: State, id: Id, among: [Id], withdrawn: Set<Id>) {
  require not withdrawn.has(id)
    and every other in among { not (withdrawn.has(other) and state.is_founder(other, id)) }
  claim state.count_founders(id, links.spared(among, id, withdrawn))
    == state.count_founders(id, among)
}

proof fn failure_is_behind(state: State, id: Id) {
  require state.all_have_enough_founders() and state.board.has_only_hopeless_skips()
  require state.board.stages.get(id) is some(:failed | :skipped)
  decreases state.board.links.room_upstream(id)
  claim any failure in 0..state.records.size { causes.is_behind(state.board, failure, id) }

  if state.board.stages[id] is :skipped {
    ids = state.board.links.predecessors[id]

    // With no setback, its founders could still meet its condition.
    prove state.has_enough_founders(id) and board.setbacks(ids, state.board.stages) > 0
    if ids.first_where(other => state.board.stages.get(other) is some(:failed | :skipped))
        is some(other) {
      failure_is_behind(state, other)
    }
  }
}
