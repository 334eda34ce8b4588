// Why the pools' counts are right.

part of pools

// This task now holds these units. The other holders are as they were, and so is the total.
pub spec fn sets_holder(before: Stock, after: Stock, id: Id, units: u32?) -> Bool {
  after.free + after.holders.values().sum() == before.free + before.holders.values().sum()
    and every other: Id {
      after.holders.get(other) == if other == id { units } else { before.holders.get(other) }
    }
}

pub spec fn gives_back(before: Pools, after: Pools, ids: [Id]) -> Bool {
  after.stocks.size == before.stocks.size and every pool, stock in after.stocks {
    every id: Id {
      stock.holders.get(id)
        == if ids.has(id) and before.need(id, pool) > 0 {
          none
        } else {
          before.stocks[pool].holders.get(id)
        }
    }
  }
}

pub proof fn idle_pools_fit_all(pools: Pools, stages: [Stage]) {
  require pools.are_taken_by(stages) and pools.are_large_enough_for(stages)
  claim stages.has(:running) or every id, stage in stages { stage is :withdrawn or pools.fits(id) }
}

pub proof fn met_needs_fit(pools: Pools, id: Id, needs: [Need]) {
  require pools.has_needs(id, needs) and pools.can_meet(needs)
  claim pools.could_fit(id)
}

pub proof fn holders_add_up(pools: Pools, pool: PoolId, stages: [Stage]) {
  require pools.are_taken_by(stages)
  claim if pools.stocks.get(pool) is some(stock) {
    stock.holders.values().sum() == pools.units_in_use(pool, stages)
  }

  if pools.stocks.get(pool) is some(stock) {
    sum_by_ids(stock.holders.entry_list(), stages.size)
    prove every id in 0..stages.size {
      units_at(stock.holders.entry_list(), id)
        == if stages.get(id) == :running { pools.need(id, pool) } else { 0 }
    } by {
      one_entry_counts(stock.holders.entry_list(), id)
    }
  }
}

spec fn units_at(entries: [MapEntry<Id, u32>], id: Int) -> Int {
  entries.sum(entry => if entry.key == id { Int(entry.value) } else { 0 })
}

proof fn sum_by_ids(entries: [MapEntry<Id, u32>], count: Int) {
  require count >= 0
  claim entries.sum(entry => if entry.key < count { Int(entry.value) } else { 0 })
    == range_list(0, count).sum(id => units_at(entries, id))

  if count > 0 { sum_by_ids(entries, count - 1) }
}

proof fn one_entry_counts(entries: [MapEntry<Id, u32>], id: Int) {
  require entries.all_distinct(entry => entry.key)
  claim every entry in entries { entry.key != id or units_at(entries, id) == entry.value }
  claim entries.any(entry => entry.key == id) or units_at(entries, id) == 0
}

spec fn Pools.peak(self, block: Int, pool: PoolId) -> Int { @peaks.get(block)?.get(pool) else 0 }

pub spec fn Pools.is_under_peaks(self, id: Int) -> Bool {
  every pool: PoolId { @need(id, pool) <= @peak(id / block_size, pool) }
}

pub spec fn Pools.has_peaks_for(self, stages: [Stage]) -> Bool {
  every id, stage in stages { stage is :withdrawn or @is_under_peaks(id) }
}

pub spec fn keeps_peaks(before: Pools, after: Pools) -> Bool {
  every block: Size, pool: PoolId { after.peak(block, pool) >= before.peak(block, pool) }
}

// Each task before `end` has been withdrawn, or needs no more of the pool than this size.
pub spec fn Pools.are_within(self, pool: PoolId, size: u32, stages: [Stage], end: Int) -> Bool {
  every id, stage in stages { id >= end or stage is :withdrawn or @need(id, pool) <= size }
}
