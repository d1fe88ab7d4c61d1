// Few keys, so that jobs often share one, or list it twice.
type FewKeys = Int where 0 <= it < 8

test "each job adds one try to each of its keys, among those of earlier jobs" (
  jobs: List<(List<FewKeys>, Cause)>,
) {
  var tries = Tries.new(), model = Map<Key, KeyTries>()
  for (keys, cause) in jobs {
    tries.waste(keys.map(key => Int(key)), cause)
    for key in 0..8 {
      if keys.has(key) {
        model[key] = KeyTries { key, tries: (model.get(key)?.tries else 0) + 1, cause }
      }
    }

    expect tries.list == model.values().sorted_by(entry => entry.key)
  }
}
