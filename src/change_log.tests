fn batch(after: Position, through: Position, positions: [Position]) -> Batch {
  Batch { after, through, changes: positions.map(position => Change { position, key: 1 }) }
}

test "an empty batch moves the log on, but isn't a change" {
  var log = ChangeLog.new(100)
  log.report(batch(100, 110, [107, 103, 107]))
  log.report(batch(110, 150, []))
  expect log == ChangeLog { reported: 150, applied: 100, last_change: 107 }
}

test "a batch that skips or repeats part of the log is refused" {
  var log = ChangeLog.new(100)
  expect log.report(batch(each(99, 101), 110, [])) fails :batch_must_follow(100)
}

test "a batch can't hold a change from outside itself, or end before it starts" {
  var log = ChangeLog.new(100)
  expect log.report(batch(100, 110, [105, each(100, 111)])) fails :malformed_batch
  expect log.report(batch(100, 99, [])) fails :malformed_batch
  expect log == ChangeLog.new(100)
}

test "only reported changes can be applied, and a late acknowledgment takes nothing back" {
  var log = ChangeLog.new(100)
  log.report(batch(100, 110, [105]))
  expect log.acknowledge(111) fails :reported_only_to(110)
  log.acknowledge(110)
  log.acknowledge(105)
  expect log.applied == 110
}
