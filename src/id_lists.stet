// Sorted lists of tasks, each of which is kept once and known by its number. Making the same union
// again doesn't take another pass over the lists.

import ./links { Id }

// Some lists, by their numbers, and some more tasks.
pub data Union { lists: List<Size> = [], ids: List<Id> = [] }

pub type IdLists {
  pub readonly lists: Set<List<Id>> = Set(),
  // The lists' sizes, added up.
  pub readonly total_size: Int = 0,
  made: Map<Union, Size> = Map(),
}
  claim every union, number in @made {
    number < @lists.size
      and is_among(union, @lists)
      and is_list_of(@lists.key_at(number), union, @lists)
  }

pub fn IdLists.new() -> IdLists { IdLists {} }

// Returns the number of the list that has just the union's tasks.
pub fn IdLists.add(edit self, union: Union) -> Size {
  proved require is_among(union, @lists)
  claim (old @lists).keys().is_prefix_of(@lists.keys())
  claim result < @lists.size and is_list_of(@lists.key_at(result), union, old @lists)

  if union.lists.is_empty() { return @merge(union) }

  // Unions often differ only in tasks that their lists have anyway.
  base = @merge_once(Union { lists: union.lists })
  more = union.ids.filter(id => not is_listed(id, @lists.key_at(base)))
  if more.is_empty() { base } else { @merge_once(Union { lists: [base], ids: more }) }
}

fn IdLists.merge_once(edit self, take union: Union) -> Size {
  proved require is_among(union, @lists)
  claim (old @lists).keys().is_prefix_of(@lists.keys())
  claim result < @lists.size and is_list_of(@lists.key_at(result), union, old @lists)

  if @made.get(union) is some(number) { return number }
  number = @merge(union)
  @made[union] = number
  number
}

fn IdLists.merge(edit self, union: Union) -> Size {
  proved require is_among(union, @lists)
  claim (old @lists).keys().is_prefix_of(@lists.keys())
  claim result < @lists.size and is_list_of(@lists.key_at(result), union, old @lists)

  var ids = copy union.ids
  for at, number in union.lists {
    invariant is_list_of(ids, Union { lists: union.lists[..at], ids: union.ids }, @lists)

    ids.extend(@lists.key_at(number))
  }

  ids.sort()
  ids.dedup()
  if @lists.position(ids) is some(number) { return number }
  @total_size += ids.size
  @lists.add(ids)
  @lists.size - 1
}

fn is_listed(id: Id, sorted: [Id]) -> Bool {
  sorted.get(sorted.partition_point(other => other < id)) == id
}

// The claims are written in terms of these definitions.

pub spec fn is_among(union: Union, lists: Set<List<Id>>) -> Bool {
  every number in union.lists { number < lists.size }
}

pub spec fn Union.has(self, id: Id, lists: Set<List<Id>>) -> Bool {
  @ids.has(id) or any number in @lists { number < lists.size and lists.key_at(number).has(id) }
}

pub spec fn is_list_of(ids: [Id], union: Union, lists: Set<List<Id>>) -> Bool {
  every id: Id { ids.has(id) == union.has(id, lists) }
}
