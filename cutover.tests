import ./src/ranges { max_key, min_key }

// The change log starts at 100.
fn started() -> Director {
  var director = Director.new(
    100,
    Pacing {},
    FreezeLimits { max_freeze: 2s, max_backlog: 10, max_leftover_keys: 2 },
  )
  director.measure(0s, 0s)
  director
}

fn Director.measure(edit self, replica_lag: Duration, now: Time) {
  @report_health(Health { measured_at: now, replica_lag, log_end: @log.reported })
}

// Reports one transaction, at the next position.
fn Director.write(edit self, keys: [Key]) {
  position = @log.reported + 1
  changes = keys.map(key => Change { position, key })
  @report_changes(Batch { after: @log.reported, through: position, changes })
}

fn Director.next_copy(edit self, now: Time) -> Job {
  :copy_rows(job) = @next_order(now) else panic("no copy was ordered")
  job
}

fn Director.next_comparison(edit self, now: Time) -> Job {
  :compare_rows(job) = @next_order(now) else panic("no comparison was ordered")
  job
}

fn all_of(job: Job) -> Coverage {
  Coverage { job: job.id, last: job.last, snapshot: job.not_before }
}

test "a chunk is copied and then compared, one job at a time, and the next is larger" {
  var director = started()
  first = director.next_copy(0s)
  expect first == Job { id: 1, first: min_key, last: max_key, max_rows: 100, not_before: 100 }
  expect director.next_order(1ms) == :wait(:job_running)
  director.report_copied(Coverage { ..all_of(first), last: 500 }, 400ms)

  comparison = director.next_comparison(400ms)
  expect (comparison.first, comparison.last) == (min_key, 500)
  director.report_compared(all_of(comparison), [], 500ms)
  expect director.ranges().map(range => range.state) == [:verified, :uncopied]
  expect director.next_copy(500ms) == Job { ..first, id: 3, first: 501, max_rows: 125 }
}

test "a row that's written during its copy is copied again, from a later snapshot" {
  var director = started()
  job = director.next_copy(0s)
  director.write([7, 20, 30])
  director.report_applied(101)
  director.report_copied(all_of(job), 0s)
  director.report_compared(all_of(director.next_comparison(0s)), [], 0s)
  expect director.next_copy(0s) == Job { id: 3, first: 7, last: 7, max_rows: 100, not_before: 101 }
}

test "nothing starts without a health reading, or while the replicas lag" {
  var director = started()
  expect director.next_order(6s) == :wait(:health_unknown)
  director.measure(1m, 6s)
  expect director.next_order(6s) == :wait(:replicas_lagging)
  director.measure(0s, 7s)
  expect director.next_order(7s) is :copy_rows(_)
}

test "a failed job is retried after a pause, and its late report is refused" {
  var director = started()
  job = director.next_copy(0s)
  director.report_job_failed(job.id, 1s)
  expect director.report_job_failed(job.id, 1s) fails :no_such_job
  expect director.next_order(1.5s) == :wait(:job_failed)
  expect director.next_copy(2s) == Job { ..job, id: 2 }
  expect director.report_copied(all_of(job), 2s) fails :no_such_job
}

test "a row that a recopy doesn't mend is named, and retried slowly" {
  var director = started()
  for _ in 0..2 {
    director.report_copied(all_of(director.next_copy(0s)), 0s)
    director.report_compared(all_of(director.next_comparison(0s)), [7], 0s)
  }

  expect director.next_order(999ms) == :wait(:row_keeps_differing(7))
  expect director.mismatched_keys() == [7]
  expect director.next_copy(1s).first == 7
}

// Has verified all but some keys, which were written at position 101.
fn verified_except(hot_keys: [Key]) -> Director {
  var director = started()
  director.report_copied(all_of(director.next_copy(0s)), 0s)
  job = director.next_comparison(0s)
  director.write(hot_keys)
  director.report_compared(all_of(job), [], 0s)
  director
}

// The freeze runs from 1s to 3s, and position 101 is still to be applied.
fn frozen(hot_keys: [Key]) -> Director {
  var director = verified_except(hot_keys)
  _ = director.next_order(1s)
  director.report_frozen(1, 101)
  director
}

test "the switch waits for the freeze, and for changes that haven't even been read yet" {
  var director = verified_except([])
  expect director.next_order(1s) == :freeze(1, 3s)
  expect director.next_order(2s) == :freeze(1, 3s)
  director.report_frozen(1, 102)
  director.report_applied(101)
  expect director.next_order(2s) == :wait(:catching_up)
  director.write([7])
  expect director.next_order(2s) == :wait(:catching_up)
  expect director.report_switched(1) fails :no_such_order

  director.report_applied(102)
  expect director.next_order(2s) == :switch(1, 3s)
  expect director.next_order(2.5s) == :switch(1, 3s)
  director.report_switched(1)
  expect director.next_order(1h) == :done
}

test "a few hot keys are finished during the freeze, however the replicas lag" {
  var director = frozen([7, 20])
  director.report_applied(101)
  director.measure(1m, 1s)
  for key in [7, 20] {
    job = director.next_copy(2s)
    expect (job.first, job.last) == (key, key)
    director.report_copied(all_of(job), 2s)
    comparison = director.next_comparison(2s)
    expect director.next_order(2s) == :wait(:job_running)
    director.report_compared(all_of(comparison), [], 2s)
  }

  expect director.next_order(2s) == :switch(1, 3s)
}

test "there's no freeze with too many keys left, lagging replicas or a long backlog" {
  var director = verified_except([7, 8, 20])
  expect director.next_order(0s) is :copy_rows(_)

  director = verified_except([])
  director.measure(6s, 0s)
  expect director.next_order(0s) == :wait(:replicas_lagging)
  director.report_health(Health { measured_at: 1s, replica_lag: 0s, log_end: 111 })
  expect director.next_order(1s) == :wait(:catching_up)

  // Here the backlog has grown since the reading.
  director.report_changes(Batch { after: 101, through: 120, changes: [] })
  director.report_applied(109)
  expect director.next_order(1s) == :wait(:catching_up)
  director.report_applied(110)
  expect director.next_order(1s) == :freeze(1, 3s)
}

test "a stuck job doesn't hold a freeze, and the next freeze waits for the cooldown" {
  var director = frozen([7])
  director.report_applied(101)
  job = director.next_copy(2s)
  expect director.next_order(3s) == :reopen(1, :out_of_time)
  expect director.next_order(4s) == :reopen(1, :out_of_time)
  director.report_reopened(1, 4s)

  director.report_copied(all_of(job), 4s)
  director.report_compared(all_of(director.next_comparison(4s)), [], 4s)
  director.measure(0s, 33s)
  expect director.next_order(33.999s) == :wait(:cooling_down)
  expect director.next_order(34s) == :freeze(2, 36s)
}

test "the deadline wins a tie with the switch" {
  var director = frozen([])
  director.report_applied(101)
  expect director.next_order(3s) == :reopen(1, :out_of_time)
}

test "a switch that isn't confirmed in time is canceled, and then the old table reopens" {
  var director = frozen([])
  director.report_applied(101)
  expect director.next_order(2s) == :switch(1, 3s)
  expect director.next_order(3s) == :cancel_switch(1)
  expect director.next_order(1h) == :cancel_switch(1)
  director.report_switch_canceled(1)
  expect director.report_reopened(1, 1h) fails :no_such_order
  expect director.next_order(1h) == :reopen(1, :out_of_time)
  director.report_reopened(1, 1h)
  expect director.phase() == :live and director.freezes() == 1
}

test "a write that gets past the freeze stops the switch" {
  var director = frozen([])
  director.write([7])
  director.report_applied(102)
  expect director.next_order(2s) == :reopen(1, :write_after_freeze)
}

test "a write that's only seen after the switch is reported, but other tables' are ignored" {
  var director = frozen([])
  director.write([])
  director.report_applied(102)
  expect director.next_order(2s) == :switch(1, 3s)
  director.report_switched(1)
  expect director.next_order(2s) == :done
  director.write([7])
  expect director.next_order(2s) == :diverged(101)
}

test "a hot key that's waiting for the freeze is retried slowly, but doesn't delay it" {
  var director = verified_except([7])
  director.report_health(Health { measured_at: 0s, replica_lag: 0s, log_end: 200 })
  job = director.next_copy(1s)
  director.write([7])
  director.report_copied(all_of(job), 1s)
  expect director.next_order(1.999s) == :wait(:catching_up)
  director.measure(0s, 1.999s)
  expect director.next_order(1.999s) is :freeze(_, _)
}

test "a reopening that wasn't ordered is refused, and the freeze keeps its deadline" {
  var director = verified_except([])
  expect director.next_order(1s) == :freeze(1, 3s)
  if each(false, true) { director.report_frozen(1, 101) }
  expect director.report_reopened(1, 2s) fails :no_such_order
  expect director.next_order(3s) == :reopen(1, :out_of_time)
}

test "a second confirmation of a freeze can't hide a write that got past it" {
  var director = frozen([])
  director.write([7])
  director.report_applied(102)
  expect director.report_frozen(1, 102) fails :no_such_order
  expect director.next_order(2s) == :reopen(1, :write_after_freeze)
}

test "a second confirmation of a freeze can't cut the drain short" {
  var director = frozen([])
  expect director.report_frozen(1, 100) fails :no_such_order
  expect director.next_order(2s) == :wait(:catching_up)
}

test "refused reports don't pause the work, or resize its chunks" {
  var director = started()
  job = director.next_copy(0s)
  full = Coverage { ..all_of(job), last: 500 }
  expect director.report_job_failed(job.id + 1, 0s) fails :no_such_job
  expect director.report_copied(Coverage { ..full, snapshot: 99 }, 0s) fails :snapshot_before(100)
  expect director.report_compared(full, [], 0s) fails :no_such_job
  director.report_copied(full, 500ms)

  comparison = director.next_comparison(500ms)
  director.report_compared(all_of(comparison), [], 1s)
  expect comparison.max_rows == 100 and director.next_copy(1s).max_rows == 100
}

test "a delayed reading doesn't hide the lag that was measured after it" {
  var director = started()
  director.measure(1m, 10s)
  director.measure(0s, 6s)
  expect director.next_order(10s) == :wait(:replicas_lagging)
  director.measure(0s, 11s)
  director.measure(1m, 10.5s)
  expect director.next_order(11s) is :copy_rows(_)
}

test "a delayed reading doesn't bring on a freeze" {
  var director = verified_except([])
  director.measure(1m, 10s)
  director.measure(0s, 6s)
  expect director.next_order(10s) == :wait(:replicas_lagging)
  director.report_health(Health { measured_at: 11s, replica_lag: 0s, log_end: 900 })
  director.measure(0s, 10.5s)
  expect director.next_order(11s) == :wait(:catching_up)
}

test "a reading that's dated far ahead neither shuts out new ones, nor lets in old ones" {
  var director = started()
  director.measure(1m, 9s)
  director.measure(each(0s, 1m), 1000h)
  expect director.next_order(10s) == :wait(:health_unknown)
  director.measure(0s, 8s)
  expect director.next_order(10s) == :wait(:health_unknown)
  director.measure(0s, 10s)
  expect director.next_order(10s) is :copy_rows(_)
}

test "work resumes however often the clock goes back" {
  var director = started()
  director.measure(0s, 2h)
  expect director.next_order(1h) == :wait(:health_unknown)
  expect director.next_order(10s) == :wait(:health_unknown)
  director.measure(0s, 11s)
  expect director.next_order(11s) is :copy_rows(_)
}

test "a row that keeps differing doesn't cut short the rest that lagging replicas are owed" {
  var director = started()
  director.report_copied(all_of(director.next_copy(0s)), 0s)
  director.report_compared(all_of(director.next_comparison(0s)), [7], 0s)
  director.report_copied(all_of(director.next_copy(0s)), 0s)
  slow = director.next_comparison(0s)
  director.measure(2s, 4s)
  director.report_compared(all_of(slow), [7], 4s)
  expect director.next_order(7.999s) == :wait(:row_keeps_differing(7))
  expect director.next_copy(8s).first == 7
}

test "copies and comparisons are each sized by their own times and failures" {
  var director = started()
  director.report_copied(Coverage { ..all_of(director.next_copy(0s)), last: 9000 }, 400ms)
  for (rows, last) in [(100, 100), (200, 300), (400, 700)] {
    full = director.next_comparison(1s)
    expect full.max_rows == rows
    director.report_compared(Coverage { ..all_of(full), last }, [], 1s)
  }

  director.report_job_failed(director.next_comparison(1s).id, 1s)
  job = director.next_copy(2s)
  expect job.max_rows == 125
  director.report_copied(all_of(job), 2s)

  short = director.next_comparison(2s)
  expect short.max_rows == 400
  director.report_compared(all_of(short), [], 2s)
  expect director.next_comparison(2s).max_rows == 400
}

test "a comparison can't read the old table from before the copy that it checks" {
  var director = started()

  // The copy includes a write at position 105, which the tool hasn't read from the log yet.
  director.report_copied(Coverage { ..all_of(director.next_copy(0s)), snapshot: 105 }, 0s)
  job = director.next_comparison(0s)
  stale = Coverage { ..all_of(job), snapshot: 100 }
  expect director.report_compared(stale, [7], 0s) fails :snapshot_before(105)
  expect job.not_before == 105 and director.mismatched_keys().is_empty()
}

test "a reading that's dated a little ahead doesn't hide the lag that's measured next" {
  var director = each(started(), verified_except([]))
  director.measure(0s, each(10.001s, 15s))
  director.measure(1m, 10s)
  expect director.next_order(10s) == :wait(:health_unknown)
  director.measure(1m, 11s)
  expect director.next_order(15s) == :wait(:replicas_lagging)
}

test "a job that fails while the replicas lag is followed by as long a rest as one that works" {
  var director = started()
  job = director.next_copy(0s)
  director.measure(3s, 30s)
  director.report_job_failed(job.id, 30s)
  director.measure(3s, 59s)
  expect director.next_order(59.999s) == :wait(:job_failed)
  expect director.next_order(60s) is :copy_rows(_)
}

test "a checkpoint that no director could have taken is damaged, even with the right checksum" {
  var forged = Checkpoint.decode(verified_except([]).checkpoint("")) else panic("it's damaged")
  forged.phase = :switching(100)
  match each(0..3) {
    0 => forged.progress.ranges.push(Range { first: 2, last: 1, state: :verified })
    1 => forged.progress.ranges[0].state = :raced
    else => forged.applied = 99
  }

  tables = OpenTables { is_old_open: false, is_new_open: true }
  log = LogSpan { first: 0, last: 101 }
  limits = started().limits
  expect Director.resume(forged.encode(), "", Pacing {}, limits, 0s, tables, log) fails :damaged
}
