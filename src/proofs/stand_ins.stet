// Why parents can stand in for their withdrawn children without upsetting any other task.

part of readytasks

// These tasks are withdrawn. Each has an older parent, which is listed too if it's withdrawn.
spec fn State.are_all_withdrawn_children(self, ids: [Id]) -> Bool {
  every id in ids {
    @board.stages.get(id) == :withdrawn
      and @records[id].parent is some(parent)
      and parent < @records.size
      and @records[parent].added_at < @records[id].added_at
      and (@exists(parent) or ids.has(parent))
  }
}

spec fn State.would_replace(self, edge: Edge, children: [Id]) -> Bool {
  @waits_for_all(edge.to) and any child in children {
    @board.links.predecessors[edge.to].has(child) and @stand_in(child, @board.stages) == edge.from
  }
}

spec fn State.is_edge_of_any(self, edge: Edge, ids: [Id]) -> Bool {
  @board.links.predecessors_of(edge.to).has(edge.from) and (ids.has(edge.from) or ids.has(edge.to))
}

// The parent has just been reopened, so the queue has no chain for it yet.
spec fn State.can_inherit(self, edge: Edge) -> Bool {
  @board.stages.get(edge.from) == :open
    and @queue.phase(edge.from) is :closed
    and @waits_for_all(edge.to)
    and not @has_started(edge.to)
}

// These are the edges that a retry which leaves these stages should try.
spec fn are_stand_in_edges(before: State, after: State, edges: [Edge]) -> Bool {
  (every edge: Edge { edges.has(edge) == stands_in(before, after, edge) })
    and every ids in before.board.links.predecessors {
      every child in ids {
        if not after.exists(child) { before.stand_in(child, after.board.stages) is not none }
      }
    }
}

proof fn stand_ins_are_reopened(
  before: State,
  after: State,
  start: Id,
  undone: Undone,
  edges: [Edge],
) {
  require before.is_consistent()
    and before.is_settled_but_for([])
    and has_undone(before, after, undone)
  require identical(before.queue, after.queue)
  require before.undoes_enough(start, after.board.stages)
    and before.only_withdraws_children(after.board.stages, [])
  require every edge: Edge {
    edges.has(edge) == after.would_replace(edge, undone.withdrawn)
  }

  claim are_stand_in_edges(before, after, edges)
  claim every edge in edges { after.can_inherit(edge) }

  stages = after.board.stages
  prove every child in undone.withdrawn {
    after.stand_in(child, stages) == before.stand_in(child, stages)
      and before.stand_in(child, stages) is some(parent)
      and before.has_started(parent)
      and stages[parent] is :open
  } by {
    stand_in_is_reopened(before, after, undone, child)
  }

  // A task that waits for all its predecessors had the child as an input, if it had started.
  prove every id, ids in before.board.links.predecessors {
    every child in ids {
      if not after.exists(child) and after.waits_for_all(id) { not after.has_started(id) }
    }
  } by {
    prove if before.has_started(id) { before.was_given(id, child) }
  }
}

proof fn stand_in_is_reopened(before: State, after: State, undone: Undone, child: Id) {
  require before.knows_its_children() and has_undone(before, after, undone)
  require before.only_withdraws_children(after.board.stages, []) and undone.withdrawn.has(child)
  decreases before.records[child].added_at
  claim after.stand_in(child, after.board.stages) == before.stand_in(child, after.board.stages)
  claim before.stand_in(child, after.board.stages) is some(parent)
    and before.has_started(parent)
    and after.board.stages[parent] is :open

  if before.records[child].parent is some(parent) and not after.exists(parent) {
    stand_in_is_reopened(before, after, undone, parent)
  }
}

// These edges have been added and marked as inherited, and nothing else has changed.
spec fn inherits_just(before: State, after: State, added: [Edge]) -> Bool {
  board.has_linked(before.board, after.board, added)
    and after.records == before.records
    and identical(after.queue, before.queue)
    and (every edge in added { before.can_inherit(edge) })
    and every edge: Edge {
      after.inherited.has(edge) == (before.inherited.has(edge) or added.has(edge))
    }
}

proof fn inheriting_is_safe(before: State, after: State, added: [Edge]) {
  require before.is_consistent() and inherits_just(before, after, added)
  claim after.is_consistent() and keeps_history(before, after)

  prove every id in 0..after.records.size {
    if before.has_started(id) or not before.waits_for_all(id) {
      after.board.links.predecessors[id] == before.board.links.predecessors[id]
    }
  } by {
    prove links.sources(added, id).is_empty()
  }

  prove every id in 0..after.records.size {
    if after.has_started(id) {
      has_same_inputs(before, after, id) and after.is_justified(id)
    }
  } by {
    same_input_count(before, after, id, before.board.links.predecessors[id])
  }

  prove every id in 0..after.records.size {
    if after.exists(id) { after.has_enough_founders(id) }
  } by {
    same_founder_count(before, after, id, before.board.links.predecessors[id])
  }

  prove every id, stage in after.board.stages {
    if stage is :skipped { not after.board.can_be_met(id) }
  } by {
    prove not before.board.can_be_met(id)
    cases before.waits_for_all(id)
  }

  prove after.board.has_no_loose_edges()
  prove after.knows_its_children()

  // The next step only just passes without this one.
  prove every edge in added { links.sources(added, edge.to).has(edge.from) }
  prove after.knows_what_is_inherited()
}

proof fn inheriting_only_affects(before: State, after: State, added: [Edge], affected: [Id]) {
  require before.is_settled_but_for(affected) and inherits_just(before, after, added)
  require every edge in added { affected.has(edge.to) }
  claim after.is_settled_but_for(affected)

  prove every id in 0..after.records.size {
    affected.has(id) or links.sources(added, id).is_empty()
  }

  ready_queue.linking_is_safe(before.queue, after.queue, before.board.links, after.board.links)
  board.others_look_the_same(before.board, after.board, affected)
}

// Each of these edges is there unless it would make a loop. No others have been added.
spec fn has_inherited(before: State, after: State, edges: [Edge]) -> Bool {
  after.board.stages == before.board.stages
    and after.board.conditions == before.board.conditions
    and (every edge in edges { after.board.links.has_if_possible(edge) })
    and every to, ids in after.board.links.predecessors {
      every from in 0..after.records.size {
        edge = Edge { from, to }
        earlier = before.board.links.predecessors[to]
        if earlier.has(from) {
          ids.count_of(from) == earlier.count_of(from)
            and after.inherited.has(edge) == before.inherited.has(edge)
        } else {
          ids.count_of(from) == Int(after.inherited.has(edge))
            and if ids.has(from) { edges.has(edge) }
        }
      }
    }
}

proof fn each_is_inherited_once(before: State, after: State, added: [Edge], edges: [Edge]) {
  require before.knows_what_is_inherited() and inherits_just(before, after, added)
  require (every edge in added { edges.has(edge) })
    and every edge in edges { after.board.links.has_if_possible(edge) }
  claim has_inherited(before, after, edges)

  prove every to, ids in after.board.links.predecessors {
    every from in 0..after.records.size {
      ids.count_of(from)
        == before.board.links.predecessors[to].count_of(from) + Int(added.has(Edge { from, to }))
    }
  } by {
    links.count_sources(added, from, to)
  }
}

// A retry isolates the withdrawn tasks, links their stand-ins, and then skips what it has to.
proof fn parents_stand_in(
  before: State,
  isolated: State,
  linked: State,
  after: State,
  edges: [Edge],
) {
  require are_stand_in_edges(before, isolated, edges)
    and every edge in edges { isolated.can_inherit(edge) }
  require board.keeps_other_edges(before.board, isolated.board)
    and before.records.size == isolated.records.size
  require every edge: Edge {
    if isolated.exists(edge.from) and isolated.exists(edge.to) {
      isolated.inherited.has(edge) == before.inherited.has(edge)
    }
  }

  require has_inherited(isolated, linked, edges)
  require board.only_skips(linked.board, after.board)
    and identical(after.inherited, linked.inherited)
  claim only_adds_stand_ins(before, after) and keeps_holding_up(before, after)

  prove every child: Id {
    before.stand_in(child, after.board.stages) == before.stand_in(child, isolated.board.stages)
  } by {
    same_stand_in(before, child, isolated.board.stages, after.board.stages)
  }

  prove every edge: Edge { edges.has(edge) == stands_in(before, after, edge) }
  prove every id: Id { after.exists(id) == isolated.exists(id) }
  prove only_adds_stand_ins(before, after)
  prove every id, ids in before.board.links.predecessors {
    every child in ids {
      if not after.exists(child) and after.waits_for_all(id) {
        before.stand_in(child, after.board.stages) is some(parent)
          and edges.has(Edge { from: parent, to: id })
      }
    }
  }
}

proof fn same_stand_in(state: State, child: Id, earlier: [Stage], later: [Stage]) {
  require every id: Id {
    (earlier.get(id) == :withdrawn) == (later.get(id) == :withdrawn)
  }

  claim state.stand_in(child, earlier) == state.stand_in(child, later)
}
