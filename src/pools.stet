// The pools' units, what each task needs of them, and the rule for which tasks they hold.

import ./links { Id }

// Pools are numbered from 0, in the order that they were given.
pub type PoolId = Size

pub data Need { pool: Text, units: u32 = 1 }

// A pool's units, which are either free or taken by a running task.
pub data Stock { free: u32, holders: Map<Id, u32> = Map() }

pub type Pools {
  pub readonly sizes: Map<Text, u32>,
  pub readonly stocks: List<Stock>,
  // This leaves out needs of 0 units, and tasks that list no needs.
  needs: Map<Id, Map<PoolId, u32>> = Map(),
}

pub fn Pools.new(take sizes: Map<Text, u32>) -> Pools {
  stocks = sizes.values().map(size => Stock { free: size })
  Pools { sizes, stocks }
}

// Replaces any needs that the task had before it was withdrawn.
pub fn Pools.set_needs(edit self, id: Id, needs: [Need]) {
  @needs.swap_remove(id)
  if needs.is_empty() { return }

  var numbered = Map<PoolId, u32>()
  for name, units in units_by_pool(needs) {
    pool = @sizes.position(name) else panic("an unknown pool is refused")
    if units > 0 { numbered[pool] = u32(units) }
  }

  @needs[id] = numbered
}

// Returns the pools that a task needs, in the order that they were given.
pub fn Pools.needed_by(self, id: Id) -> List<PoolId> {
  needs = @needs.get(id) else return []
  needs.keys().sorted()
}

// Takes the next ready task's turn in a release, and returns whether it's held. There's a flag for
// each pool, which says whether a task has reserved it.
pub fn Pools.holds(self, id: Id, edit reserved: [Bool]) -> Bool {
  needs = @needs.get(id) else return false
  if needs.any((pool, _) => reserved[pool]) { return true }

  var is_held = false
  for pool, units in needs {
    if units > @stocks[pool].free {
      reserved[pool] = true
      is_held = true
    }
  }

  is_held
}

pub fn Pools.has_room_for(self, id: Id) -> Bool {
  needs = @needs.get(id) else return true
  needs.all((pool, units) => units <= @stocks[pool].free)
}

pub fn Pools.take_units(edit self, id: Id) {
  needs = @needs.get(id) else return
  for pool, units in needs {
    @stocks[pool].free -= units
    @stocks[pool].holders[id] = units
  }
}

pub fn Pools.give_back(edit self, id: Id) {
  needs = @needs.get(id) else return
  for pool, units in needs {
    @stocks[pool].free += units
    @stocks[pool].holders.swap_remove(id)
  }
}

// Adds up the units that are listed for each pool.
pub fn units_by_pool(needs: [Need]) -> Map<Text, Int> {
  var units = Map<Text, Int>()
  for need in needs { units.get_or_insert(need.pool, 0) += need.units }

  units
}

// The claims are written in terms of these definitions.

pub spec fn units_of(needs: [Need], pool: Text) -> Int {
  needs.sum(need => if need.pool == pool { Int(need.units) } else { 0 })
}
