// Directs the move of a busy table to a new one. The calling tool keeps the connections, the rows
// and the clock. It asks `next_order` what to do, does it, and reports what happened.

pub module

// A panic would cost the tool its director, perhaps while writes are frozen.
must only panic explicitly

import ./src/change_log { ChangeLog }
import ./src/copier { Copier }
import ./src/handover { Handover }
import ./src/order
import ./src/pacer { Pacer }
import ./src/policy
import ./src/ranges
import ./src/refusal

pub type Batch = change_log.Batch

pub type Change = change_log.Change

pub type Coverage = copier.Coverage

pub type FreezeId = handover.FreezeId

pub type FreezeLimits = policy.FreezeLimits
pub type Health = pacer.Health
pub type Interval = policy.Interval
pub type Job = copier.Job
pub type JobId = copier.JobId
pub type Key = ranges.Key
pub type Order = order.Order
pub type Pacing = policy.Pacing
pub type Phase = handover.Phase
pub type Position = change_log.Position
pub type Range = ranges.Range
pub type Refusal = refusal.Refusal
pub type RowCount = copier.RowCount
pub type Setback = handover.Setback
pub type State = ranges.State
pub type Time = order.Time
pub type Wait = order.Wait

// One migration of one table.
pub type Director {
  limits: FreezeLimits,
  log: ChangeLog,
  copier: Copier,
  pacer: Pacer,
  handover: Handover,
}

// Begins a migration. The old table has to be open to the application, and the new one closed.
// `start` is where the change log ends now, and the tool follows it from there.
export fn Director.new(start: Position, pacing: Pacing, limits: FreezeLimits) -> Director {
  Director {
    limits,
    log: ChangeLog.new(start),
    copier: Copier.new(),
    pacer: Pacer.new(pacing),
    handover: Handover.new(),
  }
}

// Says what to do next. Keep calling it while a job runs, since it's also what notices that a
// freeze has reached its deadline.
export fn Director.next_order(edit self, now: Time) -> Order {
  @handover.review(now, @log.last_change)

  match @handover.phase {
    :live => @order_while_live(now)
    :freezing => :freeze(@handover.freeze, @handover.deadline)
    :draining(frozen_at) => @order_while_draining(frozen_at, now)
    :switching(_) => :switch(@handover.freeze, @handover.deadline)
    :canceling(_, _) => :cancel_switch(@handover.freeze)
    :reopening(cause) => :reopen(@handover.freeze, cause)
    :switched(frozen_at) if @log.last_change > frozen_at => :diverged(frozen_at)
    :switched(_) => :done
  }
}

fn Director.order_while_live(edit self, now: Time) -> Order {
  proved require @handover.phase is :live

  if @copier.open is not none { return :wait(:job_running) }
  if @pacer.reason_to_wait(now) is some(reason) { return :wait(reason) }
  if @reason_not_to_freeze(now) is some(reason) { return @start_job(now) else :wait(reason) }
  if not @copier.is_nearly_done(@limits.max_leftover_keys) and @start_job(now) is some(job) {
    return job
  }

  @handover.begin_freeze(now, @limits.max_freeze)
  :freeze(@handover.freeze, @handover.deadline)
}

fn Director.reason_not_to_freeze(self, now: Time) -> Wait? {
  if @handover.reopened_at is some(reopened_at) and now < reopened_at + @limits.cooldown {
    return :cooling_down
  }

  // The tool may be far behind in reading the log, as well as in applying it.
  health = @pacer.health else return :health_unknown
  backlog = max(health.log_end, @log.reported) - @log.applied
  if backlog > @limits.max_backlog { :catching_up } else { none }
}

// The application is waiting, so this doesn't pause for the replicas.
fn Director.order_while_draining(edit self, frozen_at: Position, now: Time) -> Order {
  proved require @handover.phase == :draining(frozen_at)

  if @copier.open is not none { return :wait(:job_running) }

  // The changes go first, so that none is left to race with the last jobs.
  if @log.applied < frozen_at { return :wait(:catching_up) }
  if @start_job(now) is some(job) { return job }

  @handover.begin_switch()
  :switch(@handover.freeze, @handover.deadline)
}

// Returns none if every range is verified.
fn Director.start_job(edit self, now: Time) -> Order? {
  proved require @copier.open is none

  open = try @copier.start_job(task => @pacer.chunk_rows(task), @log.reported)
  @pacer.job_started(now)
  match open.task {
    :copying => :copy_rows(open.job)
    :comparing => :compare_rows(open.job)
  }
}

// Reports the next stretch of the change log. Call this before applying any of it to the new
// table, or a copy that overwrites one of its changes could go unnoticed.
export fn Director.report_changes(edit self, batch: Batch) fails Refusal {
  @log.report(batch)
  @copier.note_writes(batch.changes)
}

// Reports that every change up to a position has been applied to the new table, in order.
export fn Director.report_applied(edit self, through: Position) fails Refusal {
  @log.acknowledge(through)
}

// Reports a health reading, which replaces the last one.
export fn Director.report_health(edit self, health: Health) { @pacer.note_health(health) }

// Reports that a copy has been committed to the new table.
export fn Director.report_copied(edit self, coverage: Coverage, now: Time) fails Refusal {
  was_full = @copier.open is some(open) and coverage.last < open.job.last
  @copier.finish_copy(coverage)
  @pacer.job_finished(:copying, was_full, now)
}

// Reports a comparison, with the keys of the rows that differ or are in only one table.
export fn Director.report_compared(edit self, coverage: Coverage, differing: [Key], now: Time)
    fails Refusal {
  was_full = @copier.open is some(open) and coverage.last < open.job.last
  repeated = @copier.finish_comparison(coverage, differing, @log.applied)
  @pacer.job_finished(:comparing, was_full, now)
  if repeated is some(key) { @pacer.row_keeps_differing(key, now) }
}

// Reports that a job failed, and can no longer write anything. Its keys get another job later.
export fn Director.report_job_failed(edit self, job: JobId, now: Time) fails Refusal {
  task = @copier.open?.task else fail :no_such_job
  @copier.abandon_job(job)
  @pacer.job_failed(task, now)
}

// Confirms a freeze. `frozen_at` is where the change log ended once the last write had finished.
export fn Director.report_frozen(edit self, freeze: FreezeId, frozen_at: Position) fails Refusal {
  @handover.confirm_frozen(freeze, frozen_at)
}

// Confirms that the new table is open to the application.
export fn Director.report_switched(edit self, freeze: FreezeId) fails Refusal {
  @handover.confirm_switched(freeze)
}

// Confirms that the new table never opened, and that no earlier order can still open it.
export fn Director.report_switch_canceled(edit self, freeze: FreezeId) fails Refusal {
  @handover.confirm_canceled(freeze)
}

// Confirms that the old table is open again, and that no earlier order can still close it.
export fn Director.report_reopened(edit self, freeze: FreezeId, now: Time) fails Refusal {
  @handover.confirm_reopened(freeze, now)
}

export fn Director.phase(self) -> Phase { @handover.phase }

// The tracked ranges, in key order.
export fn Director.ranges(self) -> List<Range> { @copier.ranges.list }

// The keys whose rows differed with no write to explain it, and haven't matched since.
export fn Director.mismatched_keys(self) -> List<Key> { @copier.mismatched_keys() }
