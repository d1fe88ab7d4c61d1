import ./src/ranges { max_key, min_key }

// The change log starts at 100.
fn started() -> Director {
  var director = Director.new(100, Pacing {})
  director.measure(0s, 0s)
  director
}

fn Director.measure(edit self, replica_lag: Duration, now: Time) {
  @report_health(Health { measured_at: now, replica_lag, log_end: @log.reported })
}

// Reports one transaction, at the next position.
fn Director.write(edit self, keys: [Key]) {
  position = @log.reported + 1
  changes = keys.map(key => Change { position, key })
  @report_changes(Batch { after: @log.reported, through: position, changes })
}

fn Director.next_copy(edit self, now: Time) -> Job {
  :copy_rows(job) = @next_order(now) else panic("no copy was ordered")
  job
}

fn Director.next_comparison(edit self, now: Time) -> Job {
  :compare_rows(job) = @next_order(now) else panic("no comparison was ordered")
  job
}

fn all_of(job: Job) -> Coverage {
  Coverage { job: job.id, last: job.last, snapshot: job.not_before }
}

test "a chunk is copied and then compared, one job at a time, and the next is larger" {
  var director = started()
  first = director.next_copy(0s)
  expect first == Job { id: 1, first: min_key, last: max_key, max_rows: 100, not_before: 100 }
  expect director.next_order(1ms) == :wait(:job_running)
  director.report_copied(Coverage { ..all_of(first), last: 500 }, 400ms)

  comparison = director.next_comparison(400ms)
  expect (comparison.first, comparison.last) == (min_key, 500)
  director.report_compared(all_of(comparison), [], 500ms)
  expect director.ranges().map(range => range.state) == [:verified, :uncopied]
  expect director.next_copy(500ms) == Job { ..first, id: 3, first: 501, max_rows: 125 }
}

test "a row that's written during its copy is copied again, from a later snapshot" {
  var director = started()
  job = director.next_copy(0s)
  director.write([7])
  director.report_applied(101)
  director.report_copied(all_of(job), 0s)
  director.report_compared(all_of(director.next_comparison(0s)), [], 0s)
  expect director.next_copy(0s) == Job { id: 3, first: 7, last: 7, max_rows: 100, not_before: 101 }
}

test "nothing starts without a health reading, or while the replicas lag" {
  var director = started()
  expect director.next_order(6s) == :wait(:health_unknown)
  director.measure(1m, 6s)
  expect director.next_order(6s) == :wait(:replicas_lagging)
  director.measure(0s, 7s)
  expect director.next_order(7s) is :copy_rows(_)
}

test "a failed job is retried after a pause, and its late report is refused" {
  var director = started()
  job = director.next_copy(0s)
  director.report_job_failed(job.id, 1s)
  expect director.report_job_failed(job.id, 1s) fails :no_such_job
  expect director.next_order(1.5s) == :wait(:job_failed)
  expect director.next_copy(2s) == Job { ..job, id: 2 }
  expect director.report_copied(all_of(job), 2s) fails :no_such_job
}

test "a row that a recopy doesn't mend is named, and retried slowly" {
  var director = started()
  for _ in 0..2 {
    director.report_copied(all_of(director.next_copy(0s)), 0s)
    director.report_compared(all_of(director.next_comparison(0s)), [7], 0s)
  }

  expect director.next_order(999ms) == :wait(:row_keeps_differing(7))
  expect director.mismatched_keys() == [7]
  expect director.next_copy(1s).first == 7
}
