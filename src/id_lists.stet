// Sorted lists of tasks, each of which is kept once and known by its number. Making the same union
// again doesn't take another pass over the lists.

import ./links { Id }

// Some lists, by their numbers, and some more tasks.
pub data Union { numbers: List<Size> = [], ids: List<Id> = [] }

pub type IdLists {
  // A list's number is its position here.
  pub readonly by_number: Set<List<Id>> = Set(),
  // The lists' sizes, added up.
  pub readonly total_size: Int = 0,
  made: Map<Union, Size> = Map(),
}
  claim every union, number in @made {
    number < @by_number.size
      and is_among(union, @by_number)
      and is_list_of(@by_number.key_at(number), union, @by_number)
  }

pub fn IdLists.new() -> IdLists { IdLists {} }

// Returns the number of the list that has just the union's tasks.
pub fn IdLists.add(edit self, union: Union) -> Size {
  proved require is_among(union, @by_number)
  claim (old @by_number).keys().is_prefix_of(@by_number.keys())
  claim result < @by_number.size and is_list_of(@by_number.key_at(result), union, old @by_number)

  if union.numbers.is_empty() { return @merge(union) }

  // Unions often differ only in tasks that their lists have anyway.
  base = @merge_once(Union { numbers: union.numbers })
  more = union.ids.filter(id => not is_listed(id, @by_number.key_at(base)))
  if more.is_empty() { base } else { @merge_once(Union { numbers: [base], ids: more }) }
}

fn IdLists.merge_once(edit self, take union: Union) -> Size {
  proved require is_among(union, @by_number)
  claim (old @by_number).keys().is_prefix_of(@by_number.keys())
  claim result < @by_number.size and is_list_of(@by_number.key_at(result), union, old @by_number)

  if @made.get(union) is some(number) { return number }
  number = @merge(union)
  @made[union] = number
  number
}

fn IdLists.merge(edit self, union: Union) -> Size {
  proved require is_among(union, @by_number)
  claim (old @by_number).keys().is_prefix_of(@by_number.keys())
  claim result < @by_number.size and is_list_of(@by_number.key_at(result), union, old @by_number)

  var ids = copy union.ids
  for at, number in union.numbers {
    invariant is_list_of(ids, Union { numbers: union.numbers[..at], ids: union.ids }, @by_number)

    ids.extend(@by_number.key_at(number))
  }

  ids.sort()
  ids.dedup()
  if @by_number.position(ids) is some(number) { return number }
  @total_size += ids.size
  @by_number.add(ids)
  @by_number.size - 1
}

fn is_listed(id: Id, sorted: [Id]) -> Bool {
  sorted.get(sorted.partition_point(other => other < id)) == id
}

// The claims are written in terms of these definitions.

pub spec fn is_among(union: Union, lists: Set<List<Id>>) -> Bool {
  every number in union.numbers { number < lists.size }
}

pub spec fn Union.has(self, id: Id, lists: Set<List<Id>>) -> Bool {
  @ids.has(id) or any number in @numbers { number < lists.size and lists.key_at(number).has(id) }
}

pub spec fn is_list_of(ids: [Id], union: Union, lists: Set<List<Id>>) -> Bool {
  every id: Id { ids.has(id) == union.has(id, lists) }
}
