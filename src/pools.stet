// The pools' units, what each task needs of them, and the rule for which tasks they hold.

part proofs/pools

import ./board { Stage }
import ./links { Id }

// Pools are numbered from 0, in the order that they were given.
pub type PoolId = Size

pub data Need { pool: Text, units: u32 = 1 }

// A pool's units, which are either free or taken by a running task.
pub data Stock { free: u32, holders: Map<Id, u32> = Map() }

// Tasks are grouped by id into blocks of this many, so that a smaller size needn't be checked
// against each task.
const block_size = 128

pub type Pools {
  pub readonly sizes: Map<Text, u32>,
  pub readonly stocks: List<Stock>,
  // This leaves out needs of 0 units, and tasks that list no needs. A withdrawn task's needs stay,
  // and may be more than a pool's size once that has shrunk.
  needs: Map<Id, Map<PoolId, u32>> = Map(),
  // For each block, the most that one of its tasks needs of each pool. Withdrawn tasks don't count.
  peaks: List<Map<PoolId, u32>> = [],
}
  claim @stocks.size == @sizes.size
  // No unit is lost, or taken twice.
  claim every pool, stock in @stocks {
    stock.free + stock.holders.values().sum() == @sizes.value_at(pool)
  }
  claim every _, needs in @needs {
    every pool, units in needs { pool < @stocks.size and units > 0 }
  }

pub fn Pools.new(take sizes: Map<Text, u32>) -> Pools {
  claim identical(result.sizes, old sizes) and result.are_taken_by([])

  stocks = sizes.values().map(size => Stock { free: size })
  Pools { sizes, stocks }
}

// Replaces any needs that the task had before it was withdrawn.
pub fn Pools.set_needs(edit self, id: Id, needs: [Need]) {
  proved require @can_meet(needs)
  claim @has_needs(id, needs) and @is_under_peaks(id) and keeps_peaks(old self, self)
  claim every other: Id { other == id or keeps_needs(old self, self, other) }

  @needs.swap_remove(id)
  if needs.is_empty() { return }

  var numbered = Map<PoolId, u32>()
  listed = units_by_pool(needs)
  for name, units in listed {
    invariant every pool, amount in numbered { pool < @stocks.size and amount > 0 }
    invariant every pool in 0..@sizes.size {
      key = @sizes.key_at(pool)
      (numbered.get(pool) else 0) == if _rest.has(key) { 0 } else { units_of(needs, key) }
    }

    pool = @sizes.position(name) else panic("an unknown pool is refused")
    if units > 0 { numbered[pool] = u32(units) }
  }

  @needs[id] = numbered
  @raise_peaks(id)
}

fn Pools.raise_peaks(edit self, id: Id) {
  claim @is_under_peaks(id) and keeps_peaks(old self, self)

  needs = @needs.get(id) else return
  block = id / block_size
  @peaks.grow_to(block + 1, Map())
  for pool, units in needs {
    invariant block < @peaks.size and keeps_peaks(old self, self)
    invariant every other, amount in needs { _rest.has(other) or amount <= @peak(block, other) }

    edit peak = @peaks[block].get_or_insert(pool, 0)
    peak = max(peak, units)
  }
}

// Stops counting these tasks, which have been withdrawn, toward their blocks' peaks.
pub fn Pools.lower_peaks(edit self, withdrawn: [Id], stages: [Stage]) {
  proved require @has_peaks_for(stages)
  claim @has_peaks_for(stages)

  blocks = Set.of(withdrawn.filter(id => @needs.has(id)).map(id => id / block_size))
  for block in blocks {
    invariant @has_peaks_for(stages)

    @peaks[block].clear()
    for id in block * block_size..min((block + 1) * block_size, stages.size) {
      invariant every other, stage in stages {
        stage is :withdrawn or @is_under_peaks(other) or id <= other < (block + 1) * block_size
      }

      if stages[id] is not :withdrawn { @raise_peaks(id) }
    }
  }
}

// Returns the pools that a task needs, in the order that they were given.
pub fn Pools.needed_by(self, id: Id) -> List<PoolId> {
  claim @are_needed_by(result, id)

  needs = @needs.get(id) else return []
  needs.keys().sorted()
}

// Takes the next ready task's turn in a release, in which it may reserve pools, and returns whether
// it's held. There's a flag for each pool, which says whether a task has reserved it.
pub fn Pools.take_turn(self, id: Id, edit reserved: [Bool]) -> Bool {
  proved require reserved.size == @stocks.size
  claim result == (@needs_any(id, old reserved) or not @fits(id))
  claim @takes_turn(id, old reserved, reserved)
  claim never panics

  needs = @needs.get(id) else return false
  if needs.any((pool, _) => reserved[pool]) { return true }

  var is_held = false
  for pool, units in needs {
    if units > @stocks[pool].free {
      reserved[pool] = true
      is_held = true
    }
  }

  is_held
}

pub fn Pools.has_room_for(self, id: Id) -> Bool {
  claim result == @fits(id)

  needs = @needs.get(id) else return true
  needs.all((pool, units) => units <= @stocks[pool].free)
}

pub fn Pools.take_units(edit self, id: Id) {
  proved require @fits(id) and every stock in @stocks { not stock.holders.has(id) }
  claim every pool, stock in @stocks {
    sets_holder((old @stocks)[pool], stock, id, @share(id, pool))
  }

  claim never panics

  needs = @needs.get(id) else return
  for pool, units in needs {
    invariant @stocks.size == old @stocks.size and every other, stock in @stocks {
      if needs.has(other) and not _rest.has(other) {
        sets_holder((old @stocks)[other], stock, id, needs.get(other))
      } else {
        identical(stock, (old @stocks)[other])
      }
    }

    @stocks[pool].free -= units
    @stocks[pool].holders[id] = units
  }
}

pub fn Pools.give_back(edit self, id: Id) {
  claim gives_back(old self, self, [id])

  needs = @needs.get(id) else return
  for pool, _ in needs {
    invariant @stocks.size == old @stocks.size and every other, stock in @stocks {
      if needs.has(other) and not _rest.has(other) {
        sets_holder((old @stocks)[other], stock, id, none)
      } else {
        identical(stock, (old @stocks)[other])
      }
    }

    @stocks[pool].free += @stocks[pool].holders.swap_remove(id)
      else panic("a running task holds what it needs")
  }
}

pub fn Pools.give_back_all(edit self, ids: [Id]) {
  claim gives_back(old self, self, ids)

  for id in ids { @give_back(id) }
}

// Returns the units that running tasks hold.
pub fn Pools.taken(self, pool: PoolId) -> u32 { @sizes.value_at(pool) - @stocks[pool].free }

// Returns the first task that hasn't been withdrawn, and needs more of a pool than this size.
pub fn Pools.first_too_large(self, pool: PoolId, size: u32, stages: [Stage]) -> Id? {
  proved require pool < @stocks.size and @are_large_enough_for(stages) and @has_peaks_for(stages)
  claim @are_within(pool, size, stages, result else stages.size)
  claim if result is some(id) {
    id < stages.size and stages[id] is not :withdrawn and @need(id, pool) > size
  }

  if size >= @sizes.value_at(pool) { return none }
  for block, peaks in @peaks {
    invariant @are_within(pool, size, stages, block * block_size)

    if (peaks.get(pool) else 0) <= size { continue }
    for id in block * block_size..min((block + 1) * block_size, stages.size) {
      invariant @are_within(pool, size, stages, id)

      if stages[id] is not :withdrawn
          and @needs.get(id)?.get(pool) is some(units)
          and units > size {
        return id
      }
    }
  }

  none
}

pub fn Pools.resize(edit self, pool: PoolId, size: u32) {
  proved require pool < @stocks.size and size >= @taken(pool)
  claim sets_size(old self, self, (old @sizes).key_at(pool), size) and keeps_holders(old self, self)

  @stocks[pool].free = size - @taken(pool)
  @sizes.value_at(pool) = size
}

// Adds up the units that are listed for each pool.
pub fn units_by_pool(needs: [Need]) -> Map<Text, Int> {
  claim every pool: Text {
    result.has(pool) == names(needs, pool) and (result.get(pool) else 0) == units_of(needs, pool)
  }

  var units = Map<Text, Int>()
  for need in needs { units.get_or_insert(need.pool, 0) += need.units }

  units
}

// The claims are written in terms of these definitions.

pub spec fn units_of(needs: [Need], pool: Text) -> Int {
  needs.sum(need => if need.pool == pool { Int(need.units) } else { 0 })
}

pub spec fn names(needs: [Need], pool: Text) -> Bool {
  any need in needs { need.pool == pool }
}

// Each pool that's named exists, and is large enough.
pub spec fn Pools.can_meet(self, needs: [Need]) -> Bool {
  every need in needs {
    @sizes.get(need.pool) is some(size) and units_of(needs, need.pool) <= size
  }
}

// The units that a task needs of a pool, unless that's 0.
spec fn Pools.share(self, id: Int, pool: Int) -> u32? {
  (try @needs.get(try Id.of(id))).get(try PoolId.of(pool))
}

pub spec fn Pools.need(self, id: Int, pool: Int) -> Int { @share(id, pool) else 0 }

pub spec fn Pools.has_needs(self, id: Id, needs: [Need]) -> Bool {
  every pool in 0..@sizes.size { @need(id, pool) == units_of(needs, @sizes.key_at(pool)) }
}

pub spec fn keeps_needs(before: Pools, after: Pools, id: Int) -> Bool {
  every pool: PoolId { after.need(id, pool) == before.need(id, pool) }
}

// The task needs no more of any pool than its size.
pub spec fn Pools.could_fit(self, id: Int) -> Bool {
  every pool in 0..@sizes.size { @need(id, pool) <= @sizes.value_at(pool) }
}

pub spec fn Pools.are_large_enough_for(self, stages: [Stage]) -> Bool {
  every id, stage in stages { stage is :withdrawn or @could_fit(id) }
}

// The pools are in the same order. This one has this size, and the others have their old ones.
pub spec fn sets_size(before: Pools, after: Pools, name: Str, size: u32) -> Bool {
  after.sizes.size == before.sizes.size and every pool in 0..after.sizes.size {
    key = before.sizes.key_at(pool)
    after.sizes.key_at(pool) == key
      and after.sizes.value_at(pool) == if key == name { size } else { before.sizes.value_at(pool) }
  }
}

pub spec fn keeps_holders(before: Pools, after: Pools) -> Bool {
  after.stocks.size == before.stocks.size
    and every pool, stock in after.stocks { identical(stock.holders, before.stocks[pool].holders) }
}

pub spec fn Pools.are_needed_by(self, needed: [PoolId], id: Int) -> Bool {
  every pool: PoolId { needed.has(pool) == (@need(id, pool) > 0) }
}

pub spec fn Pools.are_same_for(self, id: Int, other: Int) -> Bool {
  every pool in 0..@stocks.size { (@need(id, pool) > 0) == (@need(other, pool) > 0) }
}

pub spec fn Pools.is_short_of(self, id: Int, pool: Int) -> Bool {
  @stocks.get(pool) is some(stock) and @need(id, pool) > stock.free
}

pub spec fn Pools.fits(self, id: Int) -> Bool {
  every pool in 0..@stocks.size { not @is_short_of(id, pool) }
}

pub spec fn Pools.needs_any(self, id: Id, reserved: [Bool]) -> Bool {
  any pool, flag in reserved { flag and @need(id, pool) > 0 }
}

pub spec fn Pools.takes_turn(self, id: Id, before: [Bool], after: [Bool]) -> Bool {
  before.size == @stocks.size and after.size == @stocks.size and every pool, flag in after {
    flag == (before[pool] or (@is_short_of(id, pool) and not @needs_any(id, before)))
  }
}

// Each pool's holders are the running tasks that need it, and each holds just what it needs.
pub spec fn Pools.are_taken_by(self, stages: [Stage]) -> Bool {
  every pool, stock in @stocks {
    every id: Id {
      stock.holders.get(id) == if stages.get(id) == :running { @share(id, pool) } else { none }
    }
  }
}

pub spec fn Pools.units_in_use(self, pool: Int, stages: [Stage]) -> Int {
  range_list(0, stages.size).sum(id => if stages.get(id) == :running { @need(id, pool) } else { 0 })
}
