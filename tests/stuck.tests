import cutover { Coverage, Key, Pacing, StuckKey }
import ./tool { Tool, all_of }

test "each of 17 rows that are written during every job is listed from its tenth race on" {
  keys = List.filled_by(17, i => 10 * (i + 1))
  var tool = Tool.new(), races = Map.of(keys, key => (key, 0))
  for _ in 0..1000 {
    order = tool.next_order()
    :copy_rows(job) | :compare_rows(job) = order else panic("no job was ordered")
    tool.write(keys.reversed())
    if order is :copy_rows(_) {
      tool.director.report_copied(all_of(job), 0s)
    } else {
      tool.director.report_compared(all_of(job), [], 0s)
    }

    for key in keys {
      if job.first <= key <= job.last { races.increment(key) }
    }

    stuck = keys.filter(key => races[key] >= 10)
    expect tool.director.stuck_keys()
      == stuck.map(key => StuckKey { key, tries: races[key], cause: :raced })
  }

  expect tool.director.stuck_keys().map(stuck => stuck.key) == keys
  expect tool.director.freezes() == 0
}

test "the first key of a copy that keeps failing is listed until it's verified" {
  var tool = Tool.new()
  :copy_rows(job) = tool.next_order() else panic("no copy was ordered")
  tool.director.report_copied(Coverage { ..all_of(job), last: 999 }, 0s)
  tool.compare_rows()

  for _ in 0..9 { tool.fail_job() }
  expect tool.director.stuck_keys().is_empty()
  for tries in [10, 11] {
    tool.fail_job()
    expect tool.director.stuck_keys() == [StuckKey { key: 1000, tries, cause: :failed }]
    expect tool.next_order() == :wait(:job_failed)
  }

  tool.copy_rows()
  expect tool.director.stuck_keys() == [StuckKey { key: 1000, tries: 11, cause: :failed }]
  tool.compare_rows()
  expect tool.director.stuck_keys().is_empty()
}

test "a job wastes one try of a key at most, and a race explains a difference" {
  var tool = Tool.new(Pacing { max_tries: 1 })
  tool.copy_rows()
  tool.compare_rows(differing: [9, 7, 9, 7], written: [9, 9, 8])
  expect tool.director.stuck_keys() == [
    StuckKey { key: 7, tries: 1, cause: :differed },
    StuckKey { key: 8, tries: 1, cause: :raced },
    StuckKey { key: 9, tries: 1, cause: :raced },
  ]
}

test "a failed job of either kind wastes a try of just its first key, whatever was written" {
  var tool = Tool.new(Pacing { max_tries: 1 })
  if each(false, true) { tool.copy_rows() }
  first = Int.min_value()
  tool.fail_job(written: [first, 7])
  expect tool.director.stuck_keys() == [StuckKey { key: first, tries: 1, cause: :failed }]
}
