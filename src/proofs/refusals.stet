// Why a fault that's found among an addition's ids and edges is a fault of the tasks that were
// given.

part of readytasks

spec fn has_distinct_ids(ids: Map<Text, Id>) -> Bool {
  every name, id in ids {
    every other_name, other_id in ids { name == other_name or id != other_id }
  }
}

spec fn State.is_numbering_of(self, tasks: [Task], new_ids: Map<Text, Id>, edges: [Edge]) -> Bool {
  @are_next_ids(tasks, new_ids)
    and has_distinct_ids(new_ids)
    and @are_declared_edges(tasks, new_ids, edges)
}

spec fn State.planned_name(self, id: Id, new_ids: Map<Text, Id>) -> Text {
  new_ids.keys().first_where(name => new_ids.get(name) == id) else @records.get(id)?.name else ""
}

proof fn ids_give_back_names(state: State, tasks: [Task], new_ids: Map<Text, Id>) {
  require state.are_next_ids(tasks, new_ids) and has_distinct_ids(new_ids)
  claim every name: Text {
    if state.planned_id(name, new_ids) is some(id) { state.planned_name(id, new_ids) == name }
  }
}

proof fn new_names_are_planned(
  state: State,
  tasks: [Task],
  new_ids: Map<Text, Id>,
  new_names: Map<Id, Text>,
) {
  require state.are_next_ids(tasks, new_ids) and has_distinct_ids(new_ids)
  require every task in tasks { new_names.has(new_ids[task.name]) }
  require every id, name in new_names { new_ids.get(name) == id }
  claim every id: Id {
    state.planned_name(id, new_ids) == (new_names.get(id) else state.records.get(id)?.name else "")
  }

  ids_give_back_names(state, tasks, new_ids)
}

proof fn edges_have_names(state: State, tasks: [Task], new_ids: Map<Text, Id>, edges: [Edge]) {
  require state.is_numbering_of(tasks, new_ids, edges)
  claim every edge in edges {
    (earlier, later) =
      (state.planned_name(edge.from, new_ids), state.planned_name(edge.to, new_ids))
    declares(tasks, earlier, later) and state.planned_id(earlier, new_ids) == edge.from
  }

  ids_give_back_names(state, tasks, new_ids)
}

proof fn loop_has_these_names(
  state: State,
  tasks: [Task],
  new_ids: Map<Text, Id>,
  edges: [Edge],
  ids: [Id],
  names: [Text],
) {
  require state.is_numbering_of(tasks, new_ids, edges)
    and paths.is_loop(state.board.links, edges, ids)
  require names.size == ids.size
    and every at, id in ids { names[at] == state.planned_name(id, new_ids) }
  claim state.is_loop(tasks, names)

  edges_have_names(state, tasks, new_ids, edges)
  prove every id, record in state.records { state.planned_name(id, new_ids) == record.name }
}

proof fn edges_count_predecessors(
  state: State,
  tasks: [Task],
  new_ids: Map<Text, Id>,
  edges: [Edge],
  later: Text,
) {
  require state.is_numbering_of(tasks, new_ids, edges)
  claim if state.planned_id(later, new_ids) is some(to) {
    any names: List<Text> {
      are_new_predecessors(tasks, later, names) and names.size == links.sources(edges, to).size
    }
  }

  ids_give_back_names(state, tasks, new_ids)
  edges_have_names(state, tasks, new_ids, edges)
  if state.planned_id(later, new_ids) is some(to) {
    names = edges.filter(edge => edge.to == to).map(edge => state.planned_name(edge.from, new_ids))
    prove names.all_distinct(name => name)
    prove every name in names { declares(tasks, name, later) }
    prove every name: Text {
      if declares(tasks, name, later) {
        state.planned_id(name, new_ids) is some(from) and edges.has(Edge { from, to })
      }
    }

    prove are_new_predecessors(tasks, later, names)
  }
}

proof fn it_is_too_late(
  state: State,
  tasks: [Task],
  new_ids: Map<Text, Id>,
  edges: [Edge],
  id: Id,
) {
  require state.is_consistent() and state.is_numbering_of(tasks, new_ids, edges)
  require state.exists(id) and state.board.stages[id] is not :open
  require not state.keeps_verdict(id, links.sources(edges, id).size)
  claim state.has_fault(tasks, :too_late_for(state.records[id].name))

  edges_count_predecessors(state, tasks, new_ids, edges, state.records[id].name)
}
