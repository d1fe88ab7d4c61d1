import cutover { Coverage, Interval, Job, Order }
import ./tool { Tool, chunk_of, comparison_job }

const rows = 1_000_000

// Returns the next order, and carries it out if it's a job. Its own work takes 10 ms.
fn Tool.work(edit self, log_wait: Interval) -> Order {
  order = @next_order()
  @now += 10ms
  if order is :copy_rows(job) { @director.report_copied(chunk_of(job, rows), @now) }
  if order is :compare_rows(job) {
    @now += log_wait
    @director.report_compared_with_wait(chunk_of(job, rows), [], log_wait, @now)
  }

  order
}

test "a million rows take 65 jobs, however long each comparison waits for the log" {
  log_wait = each(0s, 400ms, 510ms, 1h)
  var tool = Tool.new()
  for _ in 0..65 {
    expect tool.work(log_wait) is :copy_rows(_) | :compare_rows(_)
  }

  expect tool.next_order() is :freeze(_, _)
}

// Returns a comparison that has just been ordered, at 0s.
fn Tool.grow_to_800_rows(edit self) -> Job {
  @copy_rows()
  for _ in 0..3 {
    @director.report_compared(chunk_of(comparison_job(@next_order()), rows), [], 0s)
  }

  job = comparison_job(@next_order())
  expect job.max_rows == 800
  job
}

test "only a comparison's own work sizes the next, if the director is told of its wait" {
  var tool = Tool.new()
  job = tool.grow_to_800_rows()
  var untold = copy tool

  tool.now = 3s
  tool.director.report_compared_with_wait(chunk_of(job, rows), [], 2s, 3s)
  expect comparison_job(tool.next_order()).max_rows == 400

  untold.now = 3s
  untold.director.report_compared(chunk_of(job, rows), [], 3s)
  expect comparison_job(untold.next_order()).max_rows == 133
}

test "a wait that's as long as its job, or longer, leaves no time for the work" {
  var tool = Tool.new()
  job = tool.grow_to_800_rows()
  tool.now = 3s
  tool.director.report_compared_with_wait(chunk_of(job, rows), [], each(3s, 1000h), 3s)
  expect comparison_job(tool.next_order()).max_rows == 1600
}

test "a comparison that's reported by a clock that has gone back keeps its size, despite its wait" {
  var tool = Tool.new()
  tool.copy_rows()
  first = comparison_job(tool.next_order())
  tool.director.report_compared(chunk_of(first, rows), [], 0s)

  job = comparison_job(tool.order_at(10s))
  expect job is Job { id: 3, first: 101, max_rows: 200, .. }
  tool.director.report_compared_with_wait(chunk_of(job, rows), [], 400ms, 9s)
  expect tool.order_at(10s) is :compare_rows(Job { id: 4, first: 301, max_rows: 200, .. })
}

test "the rest that lag calls for includes the wait for the log" {
  var tool = Tool.new()
  job = tool.grow_to_800_rows()
  tool.measure(2s, 3s)
  tool.director.report_compared_with_wait(chunk_of(job, rows), [], 2s, 3s)
  expect tool.order_at(6s - 1us) == :wait(:resting)
  expect tool.order_at(6s) is :compare_rows(Job { max_rows: 400, .. })
}

test "a comparison that's still waiting for the log is overdue after job_timeout" {
  var tool = Tool.new()
  job = tool.grow_to_800_rows()
  ahead = Coverage { ..chunk_of(job, rows), snapshot: 1 }
  expect tool.director.report_compared_with_wait(ahead, [], 59s, 59s) fails :applied_only_to(0)
  expect tool.order_at(60s - 1us) == :wait(:job_running)
  expect tool.order_at(60s) == :wait(:job_overdue(job.id))
}
