// Checks which health reading counts, whenever each was measured and reported.

import cutover { Coverage, Job }
import ./tool { Tool, all_of, comparison_job, copy_job, verified }

// Has a healthy reading from 0 s, and hasn't been given an order yet.
fn measured() -> Tool {
  var tool = Tool.new()
  tool.measure(0s, 0s)
  tool
}

test "nothing starts without a health reading, or while the replicas lag" {
  var tool = measured()
  expect tool.director.next_order(6s) == :wait(:health_unknown)
  tool.measure(1m, 6s)
  expect tool.director.next_order(6s) == :wait(:replicas_lagging)
  tool.measure(0s, 7s)
  expect tool.director.next_order(7s) is :copy_rows(_)
}

test "a delayed reading doesn't hide the lag that was measured after it" {
  var tool = measured()
  tool.measure(1m, 10s)
  tool.measure(0s, 6s)
  expect tool.director.next_order(10s) == :wait(:replicas_lagging)
  tool.measure(0s, 11s)
  tool.measure(1m, 10.5s)
  expect tool.director.next_order(11s) is :copy_rows(_)
}

test "a delayed reading doesn't bring on a freeze" {
  var tool = verified()
  tool.measure(1m, 10s)
  tool.measure(0s, 6s)
  expect tool.director.next_order(10s) == :wait(:replicas_lagging)
  tool.measure(0s, 11s, log_end: 900)
  tool.measure(0s, 10.5s)
  expect tool.director.next_order(11s) == :wait(:catching_up)
}

test "a reading that's dated far ahead neither shuts out new ones, nor lets in old ones" {
  var tool = measured()
  tool.measure(1m, 9s)
  tool.measure(each(0s, 1m), 1000h)
  expect tool.director.next_order(10s) == :wait(:health_unknown)
  tool.measure(0s, 8s)
  expect tool.director.next_order(10s) == :wait(:health_unknown)
  tool.measure(0s, 10s)
  expect tool.director.next_order(10s) is :copy_rows(_)
}

test "work resumes however often the clock goes back" {
  var tool = measured()
  tool.measure(0s, 2h)
  expect tool.director.next_order(1h) == :wait(:health_unknown)
  expect tool.director.next_order(10s) == :wait(:health_unknown)
  tool.measure(0s, 11s)
  expect tool.director.next_order(11s) is :copy_rows(_)
}

test "a reading that's dated a little ahead doesn't hide the lag that's measured next" {
  var tool = each(measured(), verified())
  tool.measure(0s, each(10.001s, 15s))
  tool.measure(1m, 10s)
  expect tool.director.next_order(10s) == :wait(:health_unknown)
  tool.measure(1m, 11s)
  expect tool.director.next_order(15s) == :wait(:replicas_lagging)
}

test "a healthy replica doesn't hide a lagging one that was measured with it" {
  var tool = verified()
  for lag in each([60s, 0s], [0s, 60s]) { tool.measure(lag, 10s) }
  expect tool.director.next_order(10s) == :wait(:replicas_lagging)
  tool.measure(0s, 10s)
  expect tool.director.next_order(10s) == :wait(:replicas_lagging)
  tool.measure(0s, 11s)
  expect tool.director.next_order(11s) == :freeze(1, 13s)
}

test "the furthest log_end of one date counts, even if another reading has more lag" {
  var tool = verified()
  far = (0s, u64(900))
  near = (each(0s, 1s), u64(50))
  for (lag, log_end) in each([far, near], [near, far]) { tool.measure(lag, 10s, log_end) }
  expect tool.director.next_order(10s) == :wait(:catching_up)
}

test "a healthy replica doesn't cost a slow one its rest" {
  var tool = Tool.new()
  job = copy_job(tool.next_order())
  for lag in each([2s, 0s], [0s, 2s]) { tool.measure(lag, 4s) }
  tool.director.report_copied(all_of(job), 4s)
  expect tool.director.next_order(7s) == :wait(:resting)
}

test "a reading that's dated ahead doesn't part two that have one date" {
  var tool = verified()
  for date in each([10s, 11s], [11s, 10s]) { tool.measure(60s, date) }
  expect tool.director.next_order(10s) == :wait(:health_unknown)
  tool.measure(0s, 10s)
  expect tool.director.next_order(10s) == :wait(:replicas_lagging)

  // The one that was dropped doesn't count when its date comes.
  tool.measure(0s, 11s)
  expect tool.director.next_order(11s) == :freeze(1, 13s)
}

test "a negative lag counts as none" {
  var tool = Tool.new()
  tool.measure(-60s, 0s)
  first = copy_job(tool.director.next_order(0s))
  tool.director.report_copied(Coverage { ..all_of(first), last: 100 }, 10ms)
  comparison = comparison_job(tool.director.next_order(10ms))
  tool.director.report_compared(all_of(comparison), [], 20ms)
  expect tool.director.next_order(20ms) is :copy_rows(Job { id: 3, first: 101, max_rows: 200, .. })
}
