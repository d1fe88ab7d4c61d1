// Few keys, so that marks overlap, with both ends of the key space among them.
const edges: List<Key> = [min_key, min_key + 1, -1, 0, 1, 2, 5, max_key - 1, max_key]

type Edge = Int where 0 <= it < 9

test "marking the middle of a range splits it in three" {
  var ranges = Ranges.new()
  ranges.mark(10, 19, :copied)
  expect ranges.list == [
    Range { first: min_key, last: 9, state: :uncopied },
    Range { first: 10, last: 19, state: :copied },
    Range { first: 20, last: max_key, state: :uncopied },
  ]
}

test "the ranges are verified only when the very last key is" {
  var ranges = Ranges.new()
  ranges.mark(min_key, max_key - 1, :verified)
  expect not ranges.are_verified()
  ranges.mark(max_key, max_key, :verified)
  expect ranges.are_verified() and ranges.list.size == 1
}

test "each key is in one range, which has the key's latest mark" (
  marks: List<(Edge, Edge, State)>,
) {
  var ranges = Ranges.new(), model = edges.map(_ => State.uncopied)
  for (a, b, state) in marks {
    ranges.mark(edges[min(a, b)], edges[max(a, b)], state)
    for i in min(a, b)..=max(a, b) { model[i] = state }

    for i, key in edges {
      holders = ranges.list.filter(range => range.first <= key <= range.last)
      expect holders.map(range => range.state) == [model[i]]
      expect ranges.state_of(key) == model[i]
    }

    for i in 1..ranges.list.size { expect ranges.list[i - 1].state != ranges.list[i].state }
  }
}

test "unverified keys are counted across ranges, even when there are 2^64" {
  var ranges = Ranges.new()
  expect not ranges.has_few_unverified(1 << 56)
  ranges.mark(min_key, max_key, :verified)
  ranges.mark(1, 3, :raced)
  ranges.mark(max_key, max_key, :copied)
  expect ranges.has_few_unverified(4) and not ranges.has_few_unverified(3)
}

test "marking many keys at once gives the same ranges as marking them one by one" (
  earlier: List<(Edge, Edge, State)>,
  chosen: List<Edge>,
  state: State,
) {
  var ranges = Ranges.new()
  for (a, b, earlier_state) in earlier {
    ranges.mark(edges[min(a, b)], edges[max(a, b)], earlier_state)
  }

  keys = chosen.map(edge => edges[edge])

  var one_by_one = copy ranges
  for key in keys { one_by_one.mark(key, key, state) }
  ranges.mark_each(keys, state)
  expect ranges.list == one_by_one.list
}
