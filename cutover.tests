import ./src/ranges { max_key, min_key }
import ./tests/tool { Tool, all_of, comparison_job, copy_job }

const tight_limits = FreezeLimits { max_freeze: 2s, max_backlog: 10, max_leftover_keys: 2 }

// The change log starts at 100.
fn started() -> Tool {
  var tool = Tool.new(limits: tight_limits, start: 100)
  tool.measure(0s, 0s)
  tool
}

test "a chunk is copied and then compared, one job at a time, and the next is larger" {
  var tool = started()
  first = copy_job(tool.director.next_order(0s))
  expect first == Job { id: 1, first: min_key, last: max_key, max_rows: 100, not_before: 100 }
  expect tool.director.next_order(1ms) == :wait(:job_running)
  tool.director.report_copied(Coverage { ..all_of(first), last: 500 }, 400ms)

  comparison = comparison_job(tool.director.next_order(400ms))
  expect (comparison.first, comparison.last) == (min_key, 500)
  tool.director.report_compared(all_of(comparison), [], 500ms)
  expect tool.director.ranges().map(range => range.state) == [:verified, :uncopied]
  expect copy_job(tool.director.next_order(500ms))
    == Job { ..first, id: 3, first: 501, max_rows: 125 }
}

test "a row that's written during its copy is copied again, from a later snapshot" {
  var tool = started()
  job = copy_job(tool.director.next_order(0s))
  tool.write([7, 20, 30])
  tool.director.report_copied(all_of(job), 0s)
  tool.compare_rows()
  expect copy_job(tool.director.next_order(0s))
    == Job { id: 3, first: 7, last: 7, max_rows: 100, not_before: 101 }
}

test "a failed job is retried after a pause, and its late report is refused" {
  var tool = started()
  job = copy_job(tool.director.next_order(0s))
  tool.director.report_job_failed(job.id, 1s)
  expect tool.director.report_job_failed(job.id, 1s) fails :no_such_job
  expect tool.director.next_order(1.5s) == :wait(:job_failed)
  expect copy_job(tool.director.next_order(2s)) == Job { ..job, id: 2 }
  expect tool.director.report_copied(all_of(job), 2s) fails :no_such_job
}

test "a row that a recopy doesn't mend is named, and retried slowly" {
  var tool = started()
  for _ in 0..2 {
    tool.copy_rows()
    tool.compare_rows(differing: [7])
  }

  expect tool.director.next_order(999ms) == :wait(:row_keeps_differing(7))
  expect tool.director.mismatched_keys() == [7]
  expect copy_job(tool.director.next_order(1s)).first == 7
}

// Has verified all but some keys, which were written at position 101.
fn verified_except(hot_keys: [Key]) -> Tool {
  var tool = started()
  tool.copy_rows()
  job = comparison_job(tool.director.next_order(0s))
  tool.report_log(101, hot_keys)
  tool.director.report_compared(all_of(job), [], 0s)
  tool
}

// The freeze runs from 1s to 3s, and position 101 is still to be applied.
fn frozen(hot_keys: [Key]) -> Tool {
  var tool = verified_except(hot_keys)
  _ = tool.director.next_order(1s)
  tool.director.report_frozen(1, 101)
  tool
}

test "the switch waits for the freeze, and for changes that haven't even been read yet" {
  var tool = verified_except([])
  expect tool.director.next_order(1s) == :freeze(1, 3s)
  expect tool.director.next_order(2s) == :freeze(1, 3s)
  tool.director.report_frozen(1, 102)
  tool.director.report_applied(101)
  expect tool.director.next_order(2s) == :wait(:catching_up)
  tool.report_log(102, [7])
  expect tool.director.next_order(2s) == :wait(:catching_up)
  expect tool.director.report_switched(1) fails :no_such_order

  tool.director.report_applied(102)
  expect tool.director.next_order(2s) == :switch(1, 3s)
  expect tool.director.next_order(2.5s) == :switch(1, 3s)
  tool.director.report_switched(1)
  expect tool.director.next_order(1h) == :done
}

test "a few hot keys are finished during the freeze, however the replicas lag" {
  var tool = frozen([7, 20])
  tool.director.report_applied(101)
  tool.measure(1m, 1s)
  for key in [7, 20] {
    job = copy_job(tool.director.next_order(2s))
    expect (job.first, job.last) == (key, key)
    tool.director.report_copied(all_of(job), 2s)
    comparison = comparison_job(tool.director.next_order(2s))
    expect tool.director.next_order(2s) == :wait(:job_running)
    tool.director.report_compared(all_of(comparison), [], 2s)
  }

  expect tool.director.next_order(2s) == :switch(1, 3s)
}

test "there's no freeze with too many keys left, lagging replicas or a long backlog" {
  var tool = verified_except([7, 8, 20])
  expect tool.director.next_order(0s) is :copy_rows(_)

  tool = verified_except([])
  tool.measure(6s, 0s)
  expect tool.director.next_order(0s) == :wait(:replicas_lagging)
  tool.measure(0s, 1s, log_end: 111)
  expect tool.director.next_order(1s) == :wait(:catching_up)

  // Here the backlog has grown since the reading.
  tool.report_log(120)
  tool.director.report_applied(109)
  expect tool.director.next_order(1s) == :wait(:catching_up)
  tool.director.report_applied(110)
  expect tool.director.next_order(1s) == :freeze(1, 3s)
}

test "a stuck job doesn't hold a freeze, and the next freeze waits for the cooldown" {
  var tool = frozen([7])
  tool.director.report_applied(101)
  job = copy_job(tool.director.next_order(2s))
  expect tool.director.next_order(3s) == :reopen(1, :out_of_time)
  expect tool.director.next_order(4s) == :reopen(1, :out_of_time)
  tool.director.report_reopened(1, 4s)

  tool.director.report_copied(all_of(job), 4s)
  comparison = comparison_job(tool.director.next_order(4s))
  tool.director.report_compared(all_of(comparison), [], 4s)
  tool.measure(0s, 33s)
  expect tool.director.next_order(33.999s) == :wait(:cooling_down)
  expect tool.director.next_order(34s) == :freeze(2, 36s)
}

test "the deadline wins a tie with the switch" {
  var tool = frozen([])
  tool.director.report_applied(101)
  expect tool.director.next_order(3s) == :reopen(1, :out_of_time)
}

test "a switch that isn't confirmed in time is canceled, and then the old table reopens" {
  var tool = frozen([])
  tool.director.report_applied(101)
  expect tool.director.next_order(2s) == :switch(1, 3s)
  expect tool.director.next_order(3s) == :cancel_switch(1)
  expect tool.director.next_order(1h) == :cancel_switch(1)
  tool.director.report_switch_canceled(1)
  expect tool.director.report_reopened(1, 1h) fails :no_such_order
  expect tool.director.next_order(1h) == :reopen(1, :out_of_time)
  tool.director.report_reopened(1, 1h)
  expect tool.director.phase() == :live and tool.director.freezes() == 1
}

test "a write that gets past the freeze stops the switch" {
  var tool = frozen([])
  tool.write([7])
  expect tool.director.next_order(2s) == :reopen(1, :write_after_freeze)
}

test "a write that's only seen after the switch is reported, but other tables' are ignored" {
  var tool = frozen([])
  tool.report_log(102)
  tool.director.report_applied(102)
  expect tool.director.next_order(2s) == :switch(1, 3s)
  tool.director.report_switched(1)
  expect tool.director.next_order(2s) == :done
  tool.report_log(103, [7])
  expect tool.director.next_order(2s) == :diverged(101)
}

test "a hot key that's waiting for the freeze is retried slowly, but doesn't delay it" {
  var tool = verified_except([7])
  tool.measure(0s, 0s, log_end: 200)
  job = copy_job(tool.director.next_order(1s))
  tool.report_log(102, [7])
  tool.director.report_copied(all_of(job), 1s)
  expect tool.director.next_order(1.999s) == :wait(:catching_up)
  tool.measure(0s, 1.999s)
  expect tool.director.next_order(1.999s) is :freeze(_, _)
}

test "a reopening that wasn't ordered is refused, and the freeze keeps its deadline" {
  var tool = verified_except([])
  expect tool.director.next_order(1s) == :freeze(1, 3s)
  if each(false, true) { tool.director.report_frozen(1, 101) }
  expect tool.director.report_reopened(1, 2s) fails :no_such_order
  expect tool.director.next_order(3s) == :reopen(1, :out_of_time)
}

test "a second confirmation of a freeze can't hide a write that got past it" {
  var tool = frozen([])
  tool.write([7])
  expect tool.director.report_frozen(1, 102) fails :no_such_order
  expect tool.director.next_order(2s) == :reopen(1, :write_after_freeze)
}

test "a second confirmation of a freeze can't cut the drain short" {
  var tool = frozen([])
  expect tool.director.report_frozen(1, 100) fails :no_such_order
  expect tool.director.next_order(2s) == :wait(:catching_up)
}

test "refused reports don't pause the work, or resize its chunks" {
  var tool = started()
  job = copy_job(tool.director.next_order(0s))
  full = Coverage { ..all_of(job), last: 500 }
  expect tool.director.report_job_failed(job.id + 1, 0s) fails :no_such_job
  expect tool.director.report_copied(Coverage { ..full, snapshot: 99 }, 0s) fails :snapshot_before(
    100
  )
  expect tool.director.report_compared(full, [], 0s) fails :no_such_job
  tool.director.report_copied(full, 500ms)

  comparison = comparison_job(tool.director.next_order(500ms))
  tool.director.report_compared(all_of(comparison), [], 1s)
  expect comparison.max_rows == 100 and copy_job(tool.director.next_order(1s)).max_rows == 100
}

test "a row that keeps differing doesn't cut short the rest that lagging replicas are owed" {
  var tool = started()
  tool.copy_rows()
  tool.compare_rows(differing: [7])
  tool.copy_rows()
  slow = comparison_job(tool.director.next_order(0s))
  tool.measure(2s, 4s)
  tool.director.report_compared(all_of(slow), [7], 4s)
  expect tool.director.next_order(7.999s) == :wait(:row_keeps_differing(7))
  expect copy_job(tool.director.next_order(8s)).first == 7
}

test "copies and comparisons are each sized by their own times and failures" {
  var tool = started()
  first = copy_job(tool.director.next_order(0s))
  tool.director.report_copied(Coverage { ..all_of(first), last: 9000 }, 400ms)
  for (rows, last) in [(100, 100), (200, 300), (400, 700)] {
    full = comparison_job(tool.director.next_order(1s))
    expect full.max_rows == rows
    tool.director.report_compared(Coverage { ..all_of(full), last }, [], 1s)
  }

  tool.director.report_job_failed(comparison_job(tool.director.next_order(1s)).id, 1s)
  job = copy_job(tool.director.next_order(2s))
  expect job.max_rows == 125
  tool.director.report_copied(all_of(job), 2s)

  short = comparison_job(tool.director.next_order(2s))
  expect short.max_rows == 400
  tool.director.report_compared(all_of(short), [], 2s)
  expect comparison_job(tool.director.next_order(2s)).max_rows == 400
}

test "a comparison can't read the old table from before the copy that it checks" {
  var tool = started()

  // The copy includes a write at position 105, which the tool hasn't read from the log yet.
  first = copy_job(tool.director.next_order(0s))
  tool.director.report_copied(Coverage { ..all_of(first), snapshot: 105 }, 0s)
  job = comparison_job(tool.director.next_order(0s))
  stale = Coverage { ..all_of(job), snapshot: 100 }
  expect tool.director.report_compared(stale, [7], 0s) fails :snapshot_before(105)
  expect job.not_before == 105 and tool.director.mismatched_keys().is_empty()
}

test "a job that fails while the replicas lag is followed by as long a rest as one that works" {
  var tool = started()
  job = copy_job(tool.director.next_order(0s))
  tool.measure(3s, 30s)
  tool.director.report_job_failed(job.id, 30s)
  tool.measure(3s, 59s)
  expect tool.director.next_order(59.999s) == :wait(:job_failed)
  expect tool.director.next_order(60s) is :copy_rows(_)
}

test "a checkpoint that no director could have taken is damaged, even with the right checksum" {
  stored = verified_except([]).director.checkpoint("")
  var forged = Checkpoint.decode(stored) else panic("it's damaged")
  forged.phase = :switching(100)
  match each(0..3) {
    0 => forged.progress.ranges.push(Range { first: 2, last: 1, state: :verified })
    1 => forged.progress.ranges[0].state = :raced
    else => forged.applied = 99
  }

  tables = OpenTables { is_old_open: false, is_new_open: true }
  log = LogSpan { first: 0, last: 101 }
  expect Director.resume(
    forged.encode(),
    "",
    Pacing {},
    tight_limits,
    0s,
    tables,
    log,
  ) fails :damaged
}
