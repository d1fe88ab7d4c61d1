// Counts the tries that each key has wasted, until it's verified.

must only panic explicitly

import ./ranges { Key, Ranges }

pub type TryCount = Int where it >= 1

// Why a key wasted a try.
pub type Cause =
  // It was written during its copy or its comparison, whether or not it also differed.
  | raced
  // It differed between the tables with no write to explain it.
  | differed
  // It was the `first` of a job that failed. The bad row may be any of that job's.
  | failed

// How many tries a key has wasted, and the cause of the latest.
pub data StuckKey { key: Key, tries: TryCount, cause: Cause }

// The same record, for a key that may have wasted too few tries to be stuck.
pub type KeyTries = StuckKey

// The list is in key order, so that a comparison visits only its own keys' entries.
pub type Tries { pub readonly list: List<KeyTries> = [] }
  claim is_in_key_order(@list)

spec fn is_in_key_order(list: [KeyTries]) -> Bool {
  every i in 0..list.size {
    every j in i + 1..list.size { list[i].key < list[j].key }
  }
}

pub fn Tries.new() -> Tries { Tries {} }

pub fn Tries.resume(saved: [KeyTries]) -> Tries {
  claim if is_in_key_order(saved) { result.list == saved }

  var tries = Tries.new()
  for entry in saved { tries.put(entry) }
  tries
}

// Returns where a key's entry is in `list`, or where it would go.
fn Tries.index_of(self, key: Key) -> Size {
  claim result <= @list.size
  claim every i in 0..@list.size { (@list[i].key < key) == (i < result) }

  @list.partition_point(entry => entry.key < key)
}

// Returns none if the key hasn't wasted a try.
pub fn Tries.get(self, key: Key) -> KeyTries? {
  claim if result is some(entry) { entry.key == key and @list.has(entry) }
  claim every entry in @list {
    if entry.key == key { result == entry }
  }

  entry = try @list.get(@index_of(key))
  if entry.key == key { entry } else { none }
}

// The keys that have wasted `max_tries` or more, in key order.
pub fn Tries.stuck(self, max_tries: TryCount) -> List<StuckKey> {
  claim every entry: StuckKey {
    result.has(entry) == (@get(entry.key) == entry and entry.tries >= max_tries)
  }

  claim every i in 1..result.size { result[i - 1].key < result[i].key }

  @list.filter(entry => entry.tries >= max_tries)
}

// Whether a key has wasted exactly one try since `before`.
pub spec fn Tries.has_one_more(self, before: Tries, key: Key, cause: Cause) -> Bool {
  @get(key) is some(entry)
    and entry.tries == (before.get(key)?.tries else 0) + 1
    and entry.cause == cause
}

// Each key wastes one try, however often it's listed.
pub fn Tries.waste(edit self, keys: [Key], cause: Cause) {
  claim every key: Key {
    if keys.has(key) {
      @has_one_more(old self, key, cause)
    } else {
      @get(key) == (old self).get(key)
    }
  }

  sorted = keys.sorted()
  low = @index_of(sorted.first() else return)

  // Each new entry shifts every one above it, and there may be millions. So the keys are counted in
  // rising order, in a draft that gets each entry only once they've reached it.
  var draft = Tries.new(), end = low
  for at, next in sorted {
    invariant if at > 0 and end < @list.size { sorted[at - 1] < @list[end].key }
    invariant @is_drafted(draft, low, end, sorted[..at], cause)

    while end < @list.size and @list[end].key <= next {
      invariant low <= end <= @list.size
      invariant if at > 0 and end < @list.size { sorted[at - 1] < @list[end].key }
      invariant @is_drafted(draft, low, end, sorted[..at], cause)

      draft.put(@list[end])
      end += 1
    }

    // Stet takes `+= 1` for a count, which needs no proof that it can't overflow. A plain `+ 1`
    // would need one, and nothing limits a key's tries.
    var tries = @get(next)?.tries else 0
    tries += 1
    draft.put(KeyTries { key: next, tries, cause })
  }

  // The draft fits between the entries that it didn't get.
  prove every key in keys {
    low <= @index_of(key) and (end == @list.size or key < @list[end].key)
  }

  prove every entry in draft.list {
    draft.get(entry.key) == entry
      and (low == 0 or @list[low - 1].key < entry.key)
      and (end == @list.size or entry.key < @list[end].key)
  }

  @list.replace_range(low, end, draft.list)
}

// The draft has the entries from position `low` to just before `end`, with these keys' tries added.
spec fn Tries.is_drafted(
  self,
  draft: Tries,
  low: Int,
  end: Int,
  keys: [Key],
  cause: Cause,
) -> Bool {
  every key: Key {
    if keys.has(key) {
      draft.has_one_more(self, key, cause)
    } else {
      draft.get(key) == if low <= @index_of(key) < end { @get(key) } else { none }
    }
  }
}

// Drops the entries of the verified keys from `first` to `last`.
pub fn Tries.forget_verified(edit self, first: Key, last: Key, ranges: Ranges) {
  proved require first <= last
  claim every key: Key {
    @get(key)
      == if first <= key <= last and ranges.state_of(key) == :verified {
        none
      } else {
        (old self).get(key)
      }
  }

  low = @index_of(first)
  high = @list.partition_point(entry => entry.key <= last)
  kept = @list[low..high].filter(entry => ranges.state_of(entry.key) != :verified)
  @list.replace_range(low, high, kept)
}

fn Tries.put(edit self, entry: KeyTries) {
  claim every key: Key {
    @get(key) == if key == entry.key { entry } else { (old self).get(key) }
  }

  at = @index_of(entry.key)
  if @list.get(at)?.key == entry.key { @list[at] = entry } else { @list.insert(at, entry) }
}
