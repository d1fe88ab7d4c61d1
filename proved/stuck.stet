// Proves that a key which holds the migration up is named, and that no other key is. It also
// proves which keys bar a freeze.
//
// It follows one key, which may be any, and counts its tries from just the orders and the accepted
// reports, as an operator could from the tool's log.

part of proved

pub type Tally {
  director: Director,
  key: Key,
  // The job that's running, and the changes that have been reported since its order.
  job: Job? = none,
  changes: List<Change> = [],
  // The cause of each try that the key has wasted.
  wasted: List<Cause> = [],
  is_verified: Bool = false,
}
  claim @director.is_freeze_barred_by(@key) == @is_suspect()
  // This is why. The director agrees on the job, the writes and the count.
  claim @director.copier.open?.job == @job
  claim if @job is some(job) and job.first <= @key <= job.last {
    every snapshot: Position {
      @director.job_missed(@key, snapshot) == is_written_after(@changes, @key, snapshot)
    }
  }
  claim @director.is_verified(@key) == @is_verified
  claim (@director.copier.tries.get(@key)?.tries else 0)
    == if @is_verified { 0 } else { @wasted.size }
  claim if @director.copier.tries.get(@key) is some(entry) { @wasted.last() == entry.cause }
  claim @director.copier.differed.has(@key) == (@differences() > 0)
  claim @director.copier.differed_again.has(@key) == (@differences() > 1)

fn is_written_after(changes: [Change], key: Key, snapshot: Position) -> Bool {
  changes.any(change => change.key == key and change.position > snapshot)
}

pub fn Tally.new(key: Key, start: Position, pacing: Pacing, limits: FreezeLimits) -> Tally {
  Tally { director: Director.new(start, pacing, limits), key }
}

// The count goes on from what it was at the checkpoint.
pub fn Tally.resume(saved: Tally, restart: Restart) -> Tally {
  Tally { ..saved, director: restart.resume(saved.director, restart.name), job: none }
}

spec fn Tally.is_stuck(self) -> Bool {
  @wasted.size >= @director.pacer.pacing.max_tries and not @is_verified
}

spec fn Tally.differences(self) -> Int { @wasted.count(cause => cause == :differed) }

// The row has differed, and may need more than a break from its writes to match.
spec fn Tally.is_suspect(self) -> Bool {
  is_only_busy = @is_stuck() and @differences() == 1 and @wasted.last() == :raced
  @differences() > 0 and not @is_verified and not is_only_busy
}

pub fn Tally.stuck_keys(self) -> List<StuckKey> {
  claim @is_stuck() == any stuck in result { stuck.key == @key }
  claim every stuck in result {
    if stuck.key == @key {
      stuck.tries == @wasted.size and @wasted.last() == stuck.cause
    }
  }

  @director.stuck_keys()
}

pub fn Tally.next_order(edit self, now: Time) -> Order {
  claim if old @director.phase() is :live and @is_suspect() { result is not :freeze(_, _) }

  order = @director.next_order(now)
  if order is :copy_rows(job) | :compare_rows(job) {
    @job = job
    @changes = []
  }

  order
}

pub fn Tally.report(edit self, report: Report, now: Time) {
  match report {
    :changes(batch) => @report_changes(batch)
    :copied(coverage) => @report_copied(coverage, now)
    :compared(coverage, differing, log_wait) => @report_compared(coverage, differing, log_wait, now)
    :job_failed(job) => @report_job_failed(job, now)
    else => deliver(edit @director, report, now)
  }
}

fn Tally.report_changes(edit self, batch: Batch) {
  @director.report_changes(batch)
  @changes.extend(batch.changes)
}

fn Tally.is_covered_by(self, coverage: Coverage) -> Bool {
  @job is some(job) and job.first <= @key <= coverage.last
}

fn Tally.report_copied(edit self, coverage: Coverage, now: Time) {
  is_covered = @is_covered_by(coverage)
  @director.report_copied(coverage, now)
  @job = none
  if is_covered and is_written_after(@changes, @key, coverage.snapshot) { @wasted.push(:raced) }
}

fn Tally.report_compared(
  edit self,
  coverage: Coverage,
  differing: [Key],
  log_wait: Interval?,
  now: Time,
) {
  is_covered = @is_covered_by(coverage)
  @director.report_compared_with_wait(coverage, differing, log_wait else 0s, now)
  @job = none
  if not is_covered { return }

  if is_written_after(@changes, @key, coverage.snapshot) {
    @wasted.push(:raced)
  } else if differing.has(@key) {
    @wasted.push(:differed)
  } else {
    @is_verified = true
  }
}

fn Tally.report_job_failed(edit self, job: JobId, now: Time) {
  @director.report_job_failed(job, now)
  if @job?.first == @key { @wasted.push(:failed) }
  @job = none
}
