// The pools' units, and what each task needs of them.

pub data Need { pool: Text, units: u32 = 1 }

pub type Pools { pub readonly sizes: Map<Text, u32> }

pub fn Pools.new(take sizes: Map<Text, u32>) -> Pools { Pools { sizes } }

// Adds up the units that are listed for each pool.
pub fn units_by_pool(needs: [Need]) -> Map<Text, Int> {
  var units = Map<Text, Int>()
  for need in needs { units.get_or_insert(need.pool, 0) += need.units }

  units
}

// The claims are written in terms of these definitions.

pub spec fn units_of(needs: [Need], pool: Text) -> Int {
  needs.sum(need => if need.pool == pool { Int(need.units) } else { 0 })
}
