// Tracks how far each key has got, as ranges that cover every possible key. A row that's inserted
// during the migration therefore already has a range, wherever its key falls.

must only panic explicitly

// A row's primary key.
pub type Key = Int

pub const min_key = Int.min_value()
pub const max_key = Int.max_value()

// How far a range of keys has got.
pub type State =
  // Waits for its first copy.
  | uncopied
  // Waits to be compared.
  | copied
  // Was written during a copy or a comparison, and waits to be copied again.
  | raced
  // Differed between the tables with no write to explain it, and waits to be copied again.
  | differs
  // Was the same in both tables. The change log keeps it so.
  | verified

// The keys from `first` to `last`, including both.
pub data Range { first: Key, last: Key, state: State }

pub type Ranges { pub readonly list: List<Range> }
  claim tiles(@list)

// The ranges are in order, and reach from the lowest key to the highest with no gap or overlap.
pub spec fn tiles(list: [Range]) -> Bool {
  list.size > 0
    and list[0].first == min_key
    and list[list.size - 1].last == max_key
    and (every range in list { range.first <= range.last })
    and (every i in 1..list.size { list[i - 1].last + 1 == list[i].first })
    and (every i in 0..list.size {
      every j in i + 1..list.size { list[i].last < list[j].first }
    })
}

pub fn Ranges.new() -> Ranges {
  claim every key: Key { result.state_of(key) == :uncopied }

  Ranges { list: [Range { first: min_key, last: max_key, state: :uncopied }] }
}

// Rebuilds a checkpoint's ranges. Keys that were only copied become uncopied, since the earlier run
// may have gone on to spoil them. Returns none if a range ends before it starts.
pub fn Ranges.resume(saved: [Range]) -> Ranges? {
  claim if tiles(saved) { result is some(ranges) and ranges.has_resumed(saved) }
  spec is_complete = tiles(saved) and every range in saved { range.state == :verified }
  claim if is_complete { result is some(ranges) and ranges.are_verified() }

  var ranges = Ranges.new()
  for at, range in saved {
    invariant if is_complete and at > 0 {
      every key: Key {
        if key <= saved[at - 1].last { ranges.state_of(key) == :verified }
      }
    }

    if range.first > range.last { return none }
    ranges.mark(
      range.first,
      range.last,
      if range.state == :copied { :uncopied } else { range.state },
    )
  }

  ranges
}

pub spec fn Ranges.has_resumed(self, saved: [Range]) -> Bool {
  every range in saved {
    every key: Key {
      if range.first <= key <= range.last {
        @state_of(key) == if range.state == :copied { :uncopied } else { range.state }
      }
    }
  }
}

// Returns the position in `list` of the range that holds a key.
pub fn Ranges.index_of(self, key: Key) -> Size {
  claim result < @list.size and @list[result].first <= key <= @list[result].last

  var low = 0, high = @list.size - 1
  while low < high {
    // The key's range is always one of those from `low` to `high`.
    invariant 0 <= low <= high < @list.size and @list[low].first <= key <= @list[high].last
    decreases high - low

    middle = (low + high) / 2
    if key <= @list[middle].last { high = middle } else { low = middle + 1 }
  }

  low
}

pub fn Ranges.state_of(self, key: Key) -> State {
  claim every range in @list {
    if range.first <= key <= range.last { result == range.state }
  }

  @list[@index_of(key)].state
}

pub fn Ranges.are_verified(self) -> Bool {
  claim result or any range in @list { range.state != :verified }
  claim result == every key: Key { @state_of(key) == :verified }

  prove every range in @list { @state_of(range.first) == range.state }
  @list.all(range => range.state == :verified)
}

pub spec fn unverified_keys(list: [Range]) -> Int {
  list.sum(range => if range.state == :verified { 0 } else { range.last - range.first + 1 })
}

// Whether at most `max_keys` keys aren't verified. Every key counts, even if it has no row.
pub fn Ranges.has_few_unverified(self, max_keys: Size) -> Bool {
  claim result == (unverified_keys(@list) <= max_keys)

  var keys: i128 = 0
  for range in @list {
    if range.state != :verified { keys += i128(range.last) - range.first + 1 }
    if keys > max_keys { return false }
  }

  true
}

// Gives a state to the keys from `first` to `last`. Neighbors in the same state are joined, so the
// list grows with the work that's outstanding and not with the table.
pub fn Ranges.mark(edit self, first: Key, last: Key, state: State) {
  proved require first <= last
  claim every key: Key {
    @state_of(key) == if first <= key <= last { state } else { (old self).state_of(key) }
  }

  @start_range_at(first)
  if last < max_key { @start_range_at(last + 1) }

  at = @index_of(first)
  @replace(at, @index_of(last), state)
  @join_with_previous(at + 1)
  @join_with_previous(at)
}

pub fn Ranges.mark_each(edit self, keys: [Key], state: State) {
  claim every key: Key {
    @state_of(key) == if keys.has(key) { state } else { (old self).state_of(key) }
  }

  sorted = keys.sorted()
  low = @index_of(sorted.first() else return)

  // Each split shifts every range above it, and there may be millions. So the keys are marked in
  // rising order, in a draft that gets each range only once they've reached it.
  var draft = Ranges.new(), end = low
  for at, next in sorted {
    invariant low <= end <= @list.size
    invariant if at > 0 { end > low and sorted[at - 1] <= @list[end - 1].last }
    invariant @is_drafted(draft, low, end, sorted[..at], state)

    while end < @list.size and @list[end].first <= next {
      invariant @is_drafted(draft, low, end, sorted[..at], state)

      draft.mark(@list[end].first, @list[end].last, @list[end].state)
      end += 1
    }

    draft.mark(next, next, state)
  }

  @paste(low, end - 1, draft)
}

// The draft has the ranges from position `low` to just before `end`, with these keys marked.
spec fn Ranges.is_drafted(
  self,
  draft: Ranges,
  low: Int,
  end: Int,
  keys: [Key],
  state: State,
) -> Bool {
  every key: Key {
    if 0 <= low < end <= @list.size and @list[low].first <= key <= @list[end - 1].last {
      draft.state_of(key) == if keys.has(key) { state } else { @state_of(key) }
    }
  }
}

// Gives the keys of the ranges at positions `low` to `high` the states that they have in `draft`.
fn Ranges.paste(edit self, low: Size, high: Size, take draft: Ranges) {
  proved require low <= high < @list.size
  claim every key: Key {
    @state_of(key)
      == if old @list[low].first <= key <= old @list[high].last {
        (old draft).state_of(key)
      } else {
        (old self).state_of(key)
      }
  }

  first = @list[low].first
  last = @list[high].last
  draft.start_range_at(first)
  if last < max_key { draft.start_range_at(last + 1) }

  pasted = draft.list[draft.index_of(first)..draft.index_of(last) + 1]
  @list.replace_range(low, high + 1, pasted)
  @join_with_previous(low + pasted.size)
  @join_with_previous(low)
}

// Does nothing unless there's a range on each side, and both are in the same state.
fn Ranges.join_with_previous(edit self, at: Size) {
  claim every key: Key { @state_of(key) == (old self).state_of(key) }

  if 0 < at < @list.size and @list[at - 1].state == @list[at].state {
    @replace(at - 1, at, @list[at].state)
  }
}

// Splits the range that holds a key, unless it starts there already.
fn Ranges.start_range_at(edit self, start: Key) {
  claim every key: Key { @state_of(key) == (old self).state_of(key) }
  claim @list[@index_of(start)].first == start
  claim every key: Key {
    if old @list[(old self).index_of(key)].first == key { @list[@index_of(key)].first == key }
  }

  at = @index_of(start)
  range = @list[at]
  if range.first == start { return }

  @list[at].last = start - 1
  @list.insert(at + 1, Range { ..range, first: start })
}

// Replaces the ranges at positions `low` to `high` with a single one.
fn Ranges.replace(edit self, low: Size, high: Size, state: State) {
  proved require low <= high < @list.size
  spec first = (old @list)[low].first
  spec last = (old @list)[high].last
  claim @list == old @list[..low] + [Range { first, last, state }] + old @list[high + 1..]
  claim every key: Key {
    @state_of(key) == if first <= key <= last { state } else { (old self).state_of(key) }
  }

  @list[low] = Range { first: @list[low].first, last: @list[high].last, state }
  @list.remove_range(low + 1, high + 1)
}
