test "a union has each task once and in order, and equal unions have one number" (
  steps: List<(List<u8>, List<u8>)>,
) {
  var lists = IdLists.new(), expected = List<List<Id>>(), numbers = List<Size>()
  for (picks, tasks) in steps {
    earlier = picks.filter_map(pick => numbers.get(pick % 8))
    union = Union { numbers: earlier, ids: tasks.map(task => Id(task % 16)) }
    all = union.ids + earlier.flat_map(number => copy lists.by_number.key_at(number))
    expected.push(Set.of(all).keys().sorted())
    numbers.push(lists.add(union))
  }

  expect numbers.map(number => copy lists.by_number.key_at(number)) == expected
  expect Set.of(numbers).size == Set.of(expected).size
  expect lists.total_size == lists.by_number.keys().sum(ids => ids.size)
}
