import cutover { Coverage, Job, Pacing, StuckKey }
import ./tool { Tool, all_of, copy_job }

test "each of 17 rows that are written during every job is listed from its tenth race on" {
  keys = List.filled_by(17, i => 10 * (i + 1))
  var tool = Tool.new(), races = Map.of(keys, key => (key, 0))
  for _ in 0..1000 {
    order = tool.next_order()
    :copy_rows(job) | :compare_rows(job) = order else panic("no job was ordered")
    tool.write(keys.reversed())
    tool.obey(order)

    for key in keys {
      if job.first <= key <= job.last { races.increment(key) }
    }

    stuck = keys.filter(key => races[key] >= 10)
    expect tool.director.stuck_keys()
      == stuck.map(key => StuckKey { key, tries: races[key], cause: :raced })
  }

  expect tool.director.stuck_keys().map(stuck => stuck.key) == keys
  expect tool.director.freezes() == 0
}

test "the first key of a copy that keeps failing is listed until it's verified" {
  var tool = Tool.new()
  job = copy_job(tool.next_order())
  tool.director.report_copied(Coverage { ..all_of(job), last: 999 }, 0s)
  tool.compare_rows()

  for _ in 0..9 { tool.fail_job() }
  expect tool.director.stuck_keys().is_empty()
  for tries in [10, 11] {
    tool.fail_job()
    expect tool.director.stuck_keys() == [StuckKey { key: 1000, tries, cause: :failed }]
    expect tool.next_order() == :wait(:job_failed)
  }

  tool.copy_rows()
  expect tool.director.stuck_keys() == [StuckKey { key: 1000, tries: 11, cause: :failed }]
  tool.compare_rows()
  expect tool.director.stuck_keys().is_empty()
}

test "a job wastes one try of a key at most, and a race explains a difference" {
  var tool = Tool.new(Pacing { max_tries: 1 })
  tool.copy_rows()
  tool.compare_rows(differing: [9, 7, 9, 7], written: [9, 9, 8])
  expect tool.director.stuck_keys() == [
    StuckKey { key: 7, tries: 1, cause: :differed },
    StuckKey { key: 8, tries: 1, cause: :raced },
    StuckKey { key: 9, tries: 1, cause: :raced },
  ]
}

test "a failed job of either kind wastes a try of just its first key, whatever was written" {
  var tool = Tool.new(Pacing { max_tries: 1 })
  if each(false, true) { tool.copy_rows() }
  first = Int.min_value()
  tool.fail_job(written: [first, 7])
  expect tool.director.stuck_keys() == [StuckKey { key: first, tries: 1, cause: :failed }]
}

test "a job that fails in a freeze is tried again with no pause" {
  var tool = Tool.new()
  tool.copy_rows()
  tool.compare_rows(written: [7])
  expect tool.next_order() == :freeze(1, 2s)
  tool.director.report_frozen(1, 1)

  failed = copy_job(tool.next_order())
  expect failed is Job { id: 3, first: 7, last: 7, .. }
  tool.director.report_job_failed(3, 500ms)
  retry = copy_job(tool.order_at(500ms))
  expect retry == Job { ..failed, id: 4 }

  tool.director.report_copied(all_of(retry), 500ms)
  tool.compare_rows()
  expect tool.next_order() == :switch(1, 2s)
}

// Key 7 has differed once, and everything else is verified.
fn differed_once() -> Tool {
  var tool = Tool.new()
  tool.copy_rows()
  tool.compare_rows(differing: [7, 7])
  tool
}

test "a busy row that differed once is finished in the freeze, once it's stuck" {
  var tool = differed_once()
  for _ in 0..9 { tool.copy_rows(written: [7]) }
  expect tool.director.stuck_keys() == [StuckKey { key: 7, tries: 10, cause: :raced }]
  expect tool.director.mismatched_keys() == [7]
  expect tool.next_order() == :freeze(1, 2s)

  tool.director.report_frozen(1, tool.director.applied())
  tool.copy_rows()
  expect tool.director.mismatched_keys() == [7]
  tool.compare_rows()
  expect tool.next_order() == :switch(1, 2s)
  expect tool.director.stuck_keys().is_empty() and tool.director.mismatched_keys().is_empty()
}

test "a busy row that differed twice still bars the freeze" {
  var tool = differed_once()
  tool.copy_rows()
  tool.compare_rows(differing: [7])
  for _ in 0..20 { tool.copy_rows(written: [7]) }
  expect tool.director.stuck_keys() == [StuckKey { key: 7, tries: 22, cause: :raced }]
  expect tool.next_order() is :copy_rows(_) and tool.director.freezes() == 0
}

test "a stuck row that differed once bars the freeze until its latest try is a race" {
  var tool = differed_once()
  for _ in 0..8 { tool.copy_rows(written: [7]) }
  tool.fail_job()
  tool.copy_rows()

  // A difference that a write explains isn't a second one.
  tool.compare_rows(differing: [7], written: [7])
  expect tool.next_order() is :freeze(_, _)
}

test "a row that differs again in the freeze isn't switched, and bars the next freeze" {
  var tool = differed_once()
  for _ in 0..9 { tool.copy_rows(written: [7]) }
  expect tool.next_order() == :freeze(1, 2s)
  tool.director.report_frozen(1, tool.director.applied())
  tool.copy_rows()
  tool.compare_rows(differing: [7])
  tool.copy_rows()
  tool.now = 2s
  expect tool.next_order() == :reopen(1, :out_of_time)
  tool.director.report_reopened(1, 2s)

  tool.now = 1h
  tool.compare_rows(written: [7])
  expect tool.next_order() is :copy_rows(_)
}

test "other tables' writes during a job waste no try, and leave no key unverified" {
  var tool = Tool.new(Pacing { max_tries: 1 })
  for _ in 0..2 {
    order = tool.next_order()
    tool.report_log(tool.reported + 1)
    tool.director.report_applied(tool.reported)
    tool.obey(order)
    expect tool.director.stuck_keys().is_empty()
  }

  expect tool.director.ranges().map(range => range.state) == [:verified]
}
