import random

// The tasks have no edges, and are this far apart.
fn unlinked(count: Size, gap: Depth) -> Links {
  var links = Links.new()
  for _ in 0..count { links.add_task() }
  ids = List.filled_by(count, id => Id(id))
  links.place(Placement { depths: Map.of(ids, id => (id, gap * id)) })
  links
}

fn Links.expect_rising(self) {
  for to, ids in @predecessors { expect ids.all(from => @depths[from] < @depths[to]) }
}

test "an edge gets room unless it closes a loop, whichever side of it is the smaller" {
  // There are two rows, 0 to 99 and 100 to 199. They're long enough that some searches run out of
  // budget both ways, and may leave no room between their tasks.
  var rows = unlinked(200, each(1, 1_000, drafts.spacing))
  for id in 0..200 {
    if id % 100 > 0 { rows.link(id - 1, id) }
  }

  ends: List<Id> = [0, 5, 30, 50, 70, 95, 99, 100, 150, 199]
  edge = Edge { from: each(ends), to: each(ends) }
  is_loop = edge.from / 100 == edge.to / 100 and edge.to <= edge.from
  expect rows.leading_to([edge.to], edge.from).has(edge.to) == is_loop
  placement = place_edge(rows, edge)
  expect (placement is none) == is_loop
  rows.place(placement else return)
  rows.link(edge.from, edge.to)
  rows.expect_rising()
}

test "edges are refused exactly when they make a loop, however they're split among calls" (
  seed: u64,
) {
  var rng = random.new(seed), accepted = List<(Id, Id)>()
  var links = unlinked(100, rng.below(3))
  var ids = List.filled_by(100, id => Id(id))
  rng.shuffle(edit ids)
  for _ in 0..60 {
    // Most edges keep to the shuffled order, so that the paths get long.
    edges = List.filled_by(1 + rng.below(1 << rng.below(5)), _ => {
      at = 5 + rng.below(90)
      Edge {
        from: ids[at],
        to: ids[at + if rng.below(20) == 0 { -rng.below(5) } else { 1 + rng.below(5) }],
      }
    })

    all = accepted + edges.map(edge => (edge.from, edge.to))
    placement = check_for_loop(links, [], edges) catch found {
      expect every at, to in found.ids { all.has((found.ids[(at + 1) % found.ids.size], to)) }
      continue
    }

    links.place(placement)
    for edge in edges { links.link(edge.from, edge.to) }
    links.expect_rising()
    accepted = all
  }

  _ = links.isolate(Set.of(ids[..rng.below(100)]))
  expect links.edge_count == links.successors.sum(successors => successors.size)
}
