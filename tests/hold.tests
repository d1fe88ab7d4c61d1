import cutover { Pacing, Range, StuckKey }
import ./tool { Tool, all_of, copy_job, in_freeze, verified }

test "a new director isn't held, and its jobs go on as usual once it is" {
  var tool = Tool.new()
  expect not tool.director.is_held()
  if each(false, true) { tool.director.hold() }
  tool.copy_rows()
  expect tool.next_order() is :compare_rows(_)
  expect tool.next_order() == :wait(:job_running)
}

test "a held cutover waits for any length of time, and one release lets it go ahead" {
  var tool = verified(is_held: true)
  expect tool.order_at(0s) == :wait(:held)
  expect tool.order_at(8h) == :wait(:held)
  expect tool.director.is_held() and tool.director.freezes() == 0

  tool.director.hold()
  tool.director.release()
  expect not tool.director.is_held()
  expect tool.next_order() == :freeze(1, 8h + 2s)
  tool.director.report_frozen(1, tool.director.applied())
  if each(false, true) { tool.director.release() }
  expect tool.next_order() == :switch(1, 8h + 2s)
}

test "every other wait comes before the hold's" {
  var tool = verified(is_held: true)
  tool.measure(6s, 1s)
  expect tool.director.next_order(1s) == :wait(:replicas_lagging)
  tool.report_log(101)
  expect tool.order_at(2s) == :wait(:catching_up)
  tool.director.report_applied(1)
  expect tool.order_at(2s) == :wait(:held)
  expect tool.director.next_order(8s) == :wait(:health_unknown)
}

// Key 7 has raced with every job while the cutover was held. It's released, and freezing, at 1 s.
fn freezing_with_busy_key() -> Tool {
  var tool = Tool.new()
  tool.director.hold()
  tool.copy_rows(written: [7])
  tool.compare_rows(written: [7])
  tool.copy_rows(written: [7])
  tool.compare_rows(written: [7])
  left = tool.director.ranges().filter(range => range.state != :verified)
  expect left == [Range { first: 7, last: 7, state: :raced }]

  expect tool.order_at(1s - 1us) == :wait(:held)
  job = copy_job(tool.order_at(1s))
  expect (job.first, job.last) == (7, 7)
  tool.write([7])
  tool.director.report_copied(all_of(job), 1s)
  expect tool.next_order() == :wait(:held)

  tool.director.release()
  expect tool.next_order() == :freeze(1, 3s)
  tool
}

test "a leftover key gets a job each retry_pause while it's held, and doesn't delay the freeze" {
  _ = freezing_with_busy_key()
}

test "a busy leftover key comes to be stuck while it's held, and still gets its freeze" {
  var tool = Tool.new()
  tool.director.hold()
  tool.copy_rows()
  tool.compare_rows(written: [7])
  for second in 1..=9 {
    expect tool.director.stuck_keys().is_empty()
    tool.now = second * 1s
    tool.copy_rows(written: [7])
    expect tool.next_order() == :wait(:held)
  }

  expect tool.director.stuck_keys() == [StuckKey { key: 7, tries: 10, cause: :raced }]
  tool.director.release()
  expect tool.next_order() == :freeze(1, 11s)
}

test "a hold reopens the old table without waiting for a job, whose report is still accepted" {
  var tool = freezing_with_busy_key()
  tool.director.report_frozen(1, tool.director.applied())
  job = copy_job(tool.next_order())
  expect (job.first, job.last) == (7, 7)
  tool.director.hold()
  expect tool.order_at(1.5s) == :reopen(1, :held)
  tool.director.report_copied(all_of(job), 1.5s)
}

test "holding and releasing leave each key its state and its wasted tries" {
  var tool = Tool.new(Pacing { max_tries: 1 })
  tool.copy_rows()
  tool.compare_rows(differing: [7], written: [20])
  ranges = tool.director.ranges()

  tool.director.hold()
  if each(false, true) { tool.director.release() }
  expect tool.director.ranges() == ranges and tool.director.mismatched_keys() == [7]
  expect tool.director.stuck_keys() == [
    StuckKey { key: 7, tries: 1, cause: :differed },
    StuckKey { key: 20, tries: 1, cause: :raced },
  ]
}

test "a hold calls off the freeze even if it's released at once, and the usual cooldown follows" {
  is_released = each(true, false)
  var tool = in_freeze(:freezing, at: 10s)
  tool.director.hold()
  if is_released { tool.director.release() }
  if each(false, true) { tool.director.report_frozen(1, tool.director.applied()) }
  expect tool.director.report_reopened(1, 10s) fails :no_such_order
  expect tool.order_at(10.5s) == :reopen(1, :held)

  tool.director.report_reopened(1, 11s)
  expect tool.order_at(41s - 1us) == :wait(:cooling_down)
  for now in [41s, 42s] {
    expect tool.order_at(now) == if is_released { :freeze(2, 43s) } else { :wait(:held) }
  }
}

test "another cause that applies by the next order comes before the hold" {
  var tool = in_freeze(:freezing, at: 10s)
  tool.director.hold()
  expect tool.order_at(each(12s, 9s)) == :reopen(1, :out_of_time)

  tool = in_freeze(:draining, at: 10s)
  tool.director.hold()
  tool.write([7])
  expect tool.order_at(11s) == :reopen(1, :write_after_freeze)
}

test "a hold cancels a switch before it reopens the old table, however long that takes" {
  var tool = in_freeze(:switching, at: 10s)
  tool.director.hold()
  if each(false, true) { tool.director.release() }
  for now in [11s, 13s] { expect tool.order_at(now) == :cancel_switch(1) }
  tool.director.report_switch_canceled(1)
  expect tool.next_order() == :reopen(1, :held)
}

test "a switch that was made stands, whenever the hold came" {
  var tool = in_freeze(:switching, at: 10s)
  if each(false, true) { tool.director.hold() }
  if each(false, true) { _ = tool.next_order() }
  tool.director.report_switched(1)
  tool.director.hold()
  expect tool.next_order() == :done and tool.director.is_held()
}

test "a hold after a freeze was given up changes neither its cause nor the next freeze" {
  var tool = in_freeze(:freezing, at: 10s)
  expect tool.order_at(12s) == :reopen(1, :out_of_time)
  tool.director.hold()
  expect tool.next_order() == :reopen(1, :out_of_time)
  tool.director.report_reopened(1, 12s)
  expect tool.order_at(41s) == :wait(:cooling_down)

  tool.director.release()
  expect tool.next_order() == :wait(:cooling_down)
  for now in [42s, 43s] { expect tool.order_at(now) == :freeze(2, 44s) }
}
