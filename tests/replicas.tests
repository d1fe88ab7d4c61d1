import ./tool { Tool, all_of, copy_job, verified }

test "a healthy replica doesn't hide a lagging one that was measured with it" {
  var tool = verified()
  for lag in each([60s, 0s], [0s, 60s]) { tool.measure(lag, 10s) }
  expect tool.director.next_order(10s) == :wait(:replicas_lagging)
  tool.measure(0s, 10s)
  expect tool.director.next_order(10s) == :wait(:replicas_lagging)
  tool.measure(0s, 11s)
  expect tool.director.next_order(11s) == :freeze(1, 13s)
}

test "the furthest log_end of one date counts, even if another reading has more lag" {
  var tool = verified()
  far = (0s, u64(900))
  near = (each(0s, 1s), u64(50))
  for (lag, log_end) in each([far, near], [near, far]) { tool.measure(lag, 10s, log_end) }
  expect tool.director.next_order(10s) == :wait(:catching_up)
}

test "a healthy replica doesn't cost a slow one its rest" {
  var tool = Tool.new()
  job = copy_job(tool.next_order())
  for lag in each([2s, 0s], [0s, 2s]) { tool.measure(lag, 4s) }
  tool.director.report_copied(all_of(job), 4s)
  expect tool.director.next_order(7s) == :wait(:resting)
}

test "a reading that's dated ahead doesn't part two that have one date" {
  var tool = verified()
  for date in each([10s, 11s], [11s, 10s]) { tool.measure(60s, date) }
  expect tool.director.next_order(10s) == :wait(:health_unknown)
  tool.measure(0s, 10s)
  expect tool.director.next_order(10s) == :wait(:replicas_lagging)

  // The one that was dropped doesn't count when its date comes.
  tool.measure(0s, 11s)
  expect tool.director.next_order(11s) == :freeze(1, 13s)
}
