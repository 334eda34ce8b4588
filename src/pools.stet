// The pools' units, and what each task needs of them.

import ./links { Id }

// Pools are numbered from 0, in the order that they were given.
pub type PoolId = Size

pub data Need { pool: Text, units: u32 = 1 }

pub type Pools {
  pub readonly sizes: Map<Text, u32>,
  // This leaves out needs of 0 units, and so has nothing for a task that needs no pool.
  needs: Map<Id, Map<PoolId, Int>> = Map(),
}

pub fn Pools.new(take sizes: Map<Text, u32>) -> Pools { Pools { sizes } }

// Replaces any needs that the task had before it was withdrawn.
pub fn Pools.set_needs(edit self, id: Id, needs: [Need]) {
  var numbered = Map<PoolId, Int>()
  for name, units in units_by_pool(needs) {
    pool = @sizes.position(name) else panic("an unknown pool is refused")
    if units > 0 { numbered[pool] = units }
  }

  if numbered.is_empty() { @needs.swap_remove(id) } else { @needs[id] = numbered }
}

// Returns the pools that a task needs, in the order that they were given.
pub fn Pools.needed_by(self, id: Id) -> List<PoolId> {
  needs = @needs.get(id) else return []
  needs.keys().sorted()
}

// Adds up the units that are listed for each pool.
pub fn units_by_pool(needs: [Need]) -> Map<Text, Int> {
  var units = Map<Text, Int>()
  for need in needs { units.get_or_insert(need.pool, 0) += need.units }

  units
}

// The claims are written in terms of these definitions.

pub spec fn units_of(needs: [Need], pool: Text) -> Int {
  needs.sum(need => if need.pool == pool { Int(need.units) } else { 0 })
}
