import cutover { Pacing }
import ./tool { Tool, all_of, copy_job }

test "a job is overdue once job_timeout has passed, and its report is still accepted" {
  var tool = Tool.new()
  tool.now = 5s
  job = copy_job(tool.next_order())
  tool.now = 65s - 1us
  expect tool.next_order() == :wait(:job_running)
  for now in [65s, 500s] {
    tool.now = now
    expect tool.next_order() == :wait(:job_overdue(1))
  }

  tool.director.report_copied(all_of(job), 500s)
  expect tool.next_order() is :compare_rows(_)
  expect tool.next_order() == :wait(:job_running)

  // This needs no health reading.
  expect tool.director.next_order(560s) == :wait(:job_overdue(2))
}

test "a job can be overdue in a freeze, but the freeze's deadline comes first" {
  var tool = Tool.new(Pacing { job_timeout: 1s })
  tool.copy_rows()
  tool.compare_rows(written: [7])
  expect tool.next_order() == :freeze(1, 2s)
  tool.director.report_frozen(1, tool.director.applied())
  expect tool.next_order() is :copy_rows(_)

  expect tool.director.next_order(1s) == :wait(:job_overdue(3))
  expect tool.director.next_order(2s) == :reopen(1, :out_of_time)
  tool.director.report_reopened(1, 2s)
  expect tool.director.next_order(2s) == :wait(:job_overdue(3))
}
