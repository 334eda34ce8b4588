// Why moving tasks leaves every edge leading to a deeper one.

part of drafts

spec fn lists(by_task: Map<Id, List<Id>>, id: Id, other: Id) -> Bool {
  by_task.get(id) is some(ids) and ids.has(other)
}

spec fn Way.leads_to(self, links: Links, start: Id, end: Id) -> Bool {
  if self is :downstream { links.leads_to(start, end) } else { links.leads_to(end, start) }
}

// An existing edge or a new one goes this way from `id` to `other`.
spec fn Draft.is_step(self, links: Links, way: Way, id: Id, other: Id) -> Bool {
  (from, to) = if way is :downstream { (id, other) } else { (other, id) }
  links.predecessors_of(to).has(from) or @edges.has(Edge { from, to })
}

spec fn Draft.position(self, links: Links, way: Way, id: Id) -> Int {
  depth = links.depth_with(@placement.depths, id)
  if way is :downstream { depth } else { -depth }
}

// Every step from one of these tasks leads to another, to the frontier, or to one that's due there.
spec fn Draft.is_bounded_by(
  self,
  ids: [Id],
  frontier: [Visit],
  links: Links,
  way: Way,
  due: [Id],
) -> Bool {
  (every visit in frontier { visit.along == @position(links, way, visit.id) })
    and every id: Id, other: Id {
      if ids.has(id) and @is_step(links, way, id, other) {
        ids.has(other) or due.has(other) or frontier.any(visit => visit.id == other)
      }
    }
}

// Every step from a task that's found leads to another, or at least as far as the search got.
spec fn Draft.is_closed(self, found: Found, links: Links, way: Way) -> Bool {
  every id: Id, other: Id {
    if found.ids.has(id) and @is_step(links, way, id, other) {
      found.ids.has(other)
        or (found.next is some(next) and next.along <= @position(links, way, other))
    }
  }
}

// The tasks that were found all fit before the one that the search stopped at.
spec fn Layout.has_room_for(self, found: Found) -> Bool {
  @step > 0 and if found.next is some(next) { @base + @step * found.ids.size < next.along }
}

spec fn Draft.has_pushed(
  self,
  before: [Visit],
  after: [Visit],
  links: Links,
  way: Way,
  ids: [Id],
) -> Bool {
  (every visit in before { after.has(visit) })
    and (every id in ids { after.any(visit => visit.id == id) })
    and every visit in after {
      before.has(visit) or (ids.has(visit.id) and visit.along == @position(links, way, visit.id))
    }
}

// Only these tasks have moved. They've moved forward, no further than `last`, and keep their order.
spec fn has_spread(
  before: Draft,
  after: Draft,
  links: Links,
  way: Way,
  order: [Id],
  last: Int,
) -> Bool {
  (every id: Id {
    (was, now) = (before.position(links, way, id), after.position(links, way, id))
    now == was or (order.has(id) and was < now <= last)
  })
    and every first, id in order {
      every second, other in order {
        if first < second and before.position(links, way, id) < before.position(links, way, other) {
          after.position(links, way, id) < after.position(links, way, other)
        }
      }
    }
}

proof fn moving_is_safe(
  before: Draft,
  after: Draft,
  links: Links,
  way: Way,
  found: Found,
  order: [Id],
  last: Int,
) {
  require before.placement.allows(links, before.edges) and after.edges == before.edges
  require before.is_closed(found, links, way)
  require has_spread(before, after, links, way, order, last)
  require if found.next is some(next) { last < next.along }
  require every id: Id { order.has(id) == found.ids.has(id) }
  require every first, id in order {
    every second, other in order {
      if first < second {
        before.position(links, way, id) <= before.position(links, way, other)
      }
    }
  }

  claim after.placement.allows(links, after.edges)

  prove every id: Id, other: Id {
    if before.is_step(links, way, id, other) {
      after.position(links, way, id) < after.position(links, way, other)
    }
  }
}

proof fn path_goes_on(draft: Draft, links: Links, way: Way, start: Id, id: Id) {
  claim every other: Id {
    if draft.edges.is_empty()
        and way.leads_to(links, start, id)
        and draft.is_step(links, way, id, other) {
      way.leads_to(links, start, other)
    }
  } by {
    if way is :upstream and links.predecessors_of(id).has(other) and links.leads_to(id, start) {
      path_starts_earlier(links, other, id, start)
    }
  }
}
