// Directs the move of a busy table to a new one. The calling tool keeps the connections, the rows
// and the clock. It asks `next_order` what to do, does it, and reports what happened.

pub module

// A panic would cost the tool its director, perhaps while writes are frozen.
must only panic explicitly

import ./src/change_log { ChangeLog }
import ./src/copier { Copier }
import ./src/order
import ./src/pacer { Pacer }
import ./src/policy
import ./src/ranges
import ./src/refusal

pub type State = ranges.State

pub type Interval = policy.Interval

pub type Wait = order.Wait

pub type RowCount = copier.RowCount

pub type Batch = change_log.Batch
pub type Change = change_log.Change
pub type Coverage = copier.Coverage
pub type Health = pacer.Health
pub type Job = copier.Job
pub type JobId = copier.JobId
pub type Key = ranges.Key
pub type Order = order.Order
pub type Pacing = policy.Pacing
pub type Position = change_log.Position
pub type Range = ranges.Range
pub type Refusal = refusal.Refusal
pub type Time = order.Time

// One migration of one table.
pub type Director { log: ChangeLog, copier: Copier, pacer: Pacer }

// Begins a migration. The old table has to be open to the application, and the new one closed.
// `start` is where the change log ends now, and the tool follows it from there.
export fn Director.new(start: Position, pacing: Pacing) -> Director {
  Director { log: ChangeLog.new(start), copier: Copier.new(), pacer: Pacer.new(pacing) }
}

// Says what to do next.
export fn Director.next_order(edit self, now: Time) -> Order {
  if @copier.open is not none { return :wait(:job_running) }
  if @pacer.reason_to_wait(now) is some(reason) { return :wait(reason) }
  @start_job(now) else :wait(:catching_up)
}

// Returns none if every range is verified.
fn Director.start_job(edit self, now: Time) -> Order? {
  proved require @copier.open is none

  open = try @copier.start_job(task => @pacer.chunk_rows(task), @log.reported)
  @pacer.job_started(now)
  match open.task {
    :copying => :copy_rows(open.job)
    :comparing => :compare_rows(open.job)
  }
}

// Reports the next stretch of the change log. Call this before applying any of it to the new
// table, or a copy that overwrites one of its changes could go unnoticed.
export fn Director.report_changes(edit self, batch: Batch) fails Refusal {
  @log.report(batch)
  @copier.note_writes(batch.changes)
}

// Reports that every change up to a position has been applied to the new table, in order.
export fn Director.report_applied(edit self, through: Position) fails Refusal {
  @log.acknowledge(through)
}

// Reports a health reading, which replaces the last one.
export fn Director.report_health(edit self, health: Health) { @pacer.note_health(health) }

// Reports that a copy has been committed to the new table.
export fn Director.report_copied(edit self, coverage: Coverage, now: Time) fails Refusal {
  was_full = @copier.open is some(open) and coverage.last < open.job.last
  @copier.finish_copy(coverage)
  @pacer.job_finished(:copying, was_full, now)
}

// Reports a comparison, with the keys of the rows that differ or are in only one table.
export fn Director.report_compared(edit self, coverage: Coverage, differing: [Key], now: Time)
    fails Refusal {
  was_full = @copier.open is some(open) and coverage.last < open.job.last
  repeated = @copier.finish_comparison(coverage, differing, @log.applied)
  @pacer.job_finished(:comparing, was_full, now)
  if repeated is some(key) { @pacer.row_keeps_differing(key, now) }
}

// Reports that a job failed, and can no longer write anything. Its keys get another job later.
export fn Director.report_job_failed(edit self, job: JobId, now: Time) fails Refusal {
  task = @copier.open?.task else fail :no_such_job
  @copier.abandon_job(job)
  @pacer.job_failed(task, now)
}

// The tracked ranges, in key order.
export fn Director.ranges(self) -> List<Range> { @copier.ranges.list }

// The keys whose rows differed with no write to explain it, and haven't matched since.
export fn Director.mismatched_keys(self) -> List<Key> { @copier.mismatched_keys() }
