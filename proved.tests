// A model that skipped every step would prove nothing, so these run the models of a row.

const limits = FreezeLimits { max_freeze: 2s, max_backlog: 10, max_leftover_keys: 0 }
const calm = Health { measured_at: 0s, replica_lag: 0s, log_end: 100 }

fn Row.next_job(edit self, snapshot: Position) -> Coverage {
  :copy_rows(job) | :compare_rows(job) = @obey(0s) else panic("no job was ordered")
  Coverage { job: job.id, last: job.last, snapshot }
}

fn Row.read_and_apply(edit self, position: Position) {
  changes: List<Change> = [Change { position, key: @key }]
  @report(:changes(Batch { after: @followed, through: position, changes }), 0s)
  @follow(position)
  @report(:applied(position), 0s)
}

test "a row gets through a race and a corrupted copy, and is switched with its last write" {
  var row = Row.new(Int.min_value(), [101, 105], 100, Pacing {}, limits)
  row.report(:health(calm), 0s)

  raced = row.next_job(100)
  row.read_and_apply(101)
  row.overwrite(100)
  row.report(:copied(raced), 0s)
  expect row.version == 100

  // The keys above it are compared before it's tried again.
  row.report(:compared(row.next_job(101), [], none), 0s)
  for is_corrupt in [true, false] {
    copied = row.next_job(101)
    row.overwrite(if is_corrupt { none } else { 101 })
    row.report(:copied(copied), 0s)
    compared = row.next_job(101)
    row.compare(101)
    expect (row.matched_at is none) == is_corrupt
    row.report(:compared(compared, if is_corrupt { [row.key] } else { [] }, none), 0s)
  }

  expect row.obey(0s) == :freeze(1, 2s)
  row.report(:frozen(1, 105), 0s)
  expect row.obey(0s) == :wait(:catching_up)
  row.read_and_apply(105)
  expect row.obey(0s) == :switch(1, 2s)
  expect row.version == 105
}

test "a row goes back to an older write after a restart, and is switched with its last one" {
  var row = Row.new(7, [101, 105], 100, Pacing {}, limits)
  row.report(:health(calm), 0s)
  copied = row.next_job(100)
  row.overwrite(100)
  row.report(:copied(copied), 0s)
  compared = row.next_job(100)
  row.compare(100)
  row.report(:compared(compared, [], none), 0s)
  row.save()
  row.read_and_apply(101)
  row.read_and_apply(105)

  tables = OpenTables { is_old_open: true, is_new_open: false }
  log = LogSpan { first: 100, last: 105 }
  row.restart(Restart { name: "merchants", pacing: Pacing {}, limits, now: 0s, tables, log })
  row.read_and_apply(101)
  expect row.version == 101

  row.report(:health(calm), 0s)
  expect row.obey(0s) == :freeze(1, 2s)
  row.report(:frozen(1, 105), 0s)
  expect row.obey(0s) == :wait(:catching_up)
  row.read_and_apply(105)
  expect row.obey(0s) == :switch(1, 2s)
  expect row.version == 105
}

fn SoundRow.next_job(edit self, snapshot: Position) -> Coverage {
  :copy_rows(job) | :compare_rows(job) = @obey(0s) else panic("no job was ordered")
  Coverage { job: job.id, last: job.last, snapshot }
}

test "a sound row that differs because it's written during its comparison has only raced" {
  var sound = SoundRow.new(7, [101, 102], 100, Pacing {}, limits)
  sound.report(:health(calm), 0s)
  copied = sound.next_job(101)
  sound.copy_from(101)
  sound.report(:copied(copied), 0s)

  compared = sound.next_job(101)
  changes = sound.row.writes.map(position => Change { position, key: 7 })
  sound.report(:changes(Batch { after: 100, through: 102, changes }), 0s)
  sound.follow(102)
  sound.report(:applied(102), 0s)
  sound.compare(101)
  sound.report(:compared(compared, [7], none), 0s)
  expect sound.row.director.copier.ranges.state_of(7) == :raced
  expect sound.mismatched_keys().is_empty()
}
