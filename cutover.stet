// Directs the move of a busy table to a new one. The calling tool keeps the connections, the rows
// and the clock. It asks `next_order` what to do, does it, and reports what happened.

pub module

// A panic would cost the tool its director, perhaps while writes are frozen.
must only panic explicitly

import ./src/change_log { ChangeLog }
import ./src/checkpoint { Checkpoint }
import ./src/copier { Copier }
import ./src/handover { Handover }
import ./src/order
import ./src/pacer { Pacer }
import ./src/policy
import ./src/ranges
import ./src/refusal
import ./src/restart
import ./src/tries

pub type Batch = change_log.Batch

pub type Cause = tries.Cause

pub type Change = change_log.Change

pub type Coverage = copier.Coverage

pub type FreezeId = handover.FreezeId

pub type FreezeLimits = policy.FreezeLimits
pub type Health = pacer.Health
pub type Interval = policy.Interval
pub type Job = copier.Job
pub type JobId = copier.JobId
pub type Key = ranges.Key
pub type LogSpan = restart.LogSpan
pub type OpenTables = restart.OpenTables
pub type Order = order.Order
pub type Pacing = policy.Pacing
pub type Phase = handover.Phase
pub type Position = change_log.Position
pub type Range = ranges.Range
pub type Refusal = refusal.Refusal
pub type ResumeRefusal = restart.ResumeRefusal
pub type RowCount = copier.RowCount
pub type Setback = handover.Setback
pub type State = ranges.State
pub type StuckKey = tries.StuckKey
pub type Time = order.Time
pub type TryCount = tries.TryCount
pub type Wait = order.Wait

// One migration of one table.
pub type Director {
  // The proofs in proved.stet read these.
  internal readonly limits: FreezeLimits,
  internal readonly log: ChangeLog,
  internal readonly copier: Copier,
  internal readonly pacer: Pacer,
  internal readonly handover: Handover,
}
  // Whenever the new table may be open, it's complete, and no job can still write to it.
  claim if @handover.phase is :switching(frozen_at)
      | :canceling(frozen_at, _)
      | :switched(frozen_at) {
        @is_complete_to(frozen_at)
      }
  claim @handover.deadline <= @handover.began_at + @limits.max_freeze
  // A refused report changes nothing.
  claim every pub method { succeeds or identical(self, old self) }
  claim every pub method {
    @limits == old @limits and @pacer.pacing == old @pacer.pacing
  }
  claim every pub method except [report_health, next_order] {
    @pacer.health == old @pacer.health
      and @pacer.readings_from == old @pacer.readings_from
      and identical(@pacer.worst_by_date, old @pacer.worst_by_date)
  }
  // Nothing restarts the clock of a freeze that's under way, or gives it another id.
  claim every pub method {
    old @handover.phase is :live
      or (@handover.began_at == old @handover.began_at
        and @handover.deadline == old @handover.deadline
        and @handover.freeze == old @handover.freeze)
  }
  claim every pub method { may_follow(old @handover.phase, @handover.phase) }
  claim every pub method except [report_reopened] {
    @handover.reopened_at == old @handover.reopened_at
  }
  // Only an order or its confirmation moves the cutover on.
  claim every pub method except [
    next_order,
    report_frozen,
    report_switched,
    report_switch_canceled,
    report_reopened,
    hold,
    release,
  ] { @handover == old @handover }
  claim every pub method except [hold, release] { @handover.is_held == old @handover.is_held }
  // Only a comparison verifies a key, and only the tool's word applies a change.
  claim every pub method except [report_compared, report_compared_with_wait] {
    every key: Key { @is_verified(key) == (old self).is_verified(key) }
  }
  claim every pub method except [report_applied] { @log.applied == old @log.applied }
  claim every pub method { @log.resumed_at == old @log.resumed_at }
  claim every pub method except [report_changes] {
    @log.reported == old @log.reported and @log.last_change == old @log.last_change
  }
  // Only a job's own report ends it, and its id is never used again.
  claim every pub method except [
    report_copied,
    report_compared,
    report_compared_with_wait,
    report_job_failed,
  ] {
    if old @copier.open is some(before) {
      @copier.open is some(after) and after.job == before.job and after.task == before.task
    }
  }
  claim every pub method { @copier.last_id >= old @copier.last_id }
  // A key that has differed is never forgotten.
  claim every pub method {
    every key in old @copier.differed { @copier.differed.has(key) }
  }
  claim every pub method except [report_compared, report_compared_with_wait] {
    identical(@copier.differed, old @copier.differed)
  }
  // Only a job's end wastes a try.
  claim every pub method except [
    report_copied,
    report_compared,
    report_compared_with_wait,
    report_job_failed,
  ] { @copier.tries == old @copier.tries }
  // Only a finished job moves its keys on.
  claim every pub method except [report_copied, report_compared, report_compared_with_wait] {
    @copier.ranges == old @copier.ranges
  }
  // A write is remembered until its job ends, and only a copy clears a race.
  claim every pub method {
    every key: Key {
      every snapshot: Position {
        if (old self).job_missed(key, snapshot) {
          @job_missed(key, snapshot) or @copier.open is none
        }
      }
    }
  }
  claim every pub method except [report_copied] {
    every key: Key {
      if (old self).has_raced(key) { @has_raced(key) }
    }
  }

// A freeze ends only by a switch or an ordered reopening, and its `frozen_at` never moves.
spec fn may_follow(before: Phase, after: Phase) -> Bool {
  after == before or match before {
    :live => after is :freezing
    :freezing => after is :draining(_) | :reopening(_)
    :draining(frozen_at) => after == :switching(frozen_at) or after is :reopening(_)
    :switching(frozen_at) => after is :switched(at) | :canceling(at, _) and at == frozen_at
    :canceling(frozen_at, cause) => after == :switched(frozen_at) or after == :reopening(cause)
    :reopening(_) => after is :live
    :switched(_) => false
  }
}

internal spec fn Director.is_verified(self, key: Key) -> Bool {
  @copier.ranges.state_of(key) == :verified
}

spec fn Director.has_raced(self, key: Key) -> Bool { @copier.ranges.state_of(key) == :raced }

// One of the open job's keys is known to have been written after a snapshot.
internal spec fn Director.job_missed(self, key: Key, snapshot: Position) -> Bool {
  @copier.open is some(open)
    and open.job.first <= key <= open.job.last
    and open.missed_write(key, snapshot)
}

spec fn Director.has_marked_races(self, before: Director, coverage: Coverage) -> Bool {
  every key: Key {
    if key <= coverage.last and before.job_missed(key, coverage.snapshot) { @has_raced(key) }
  }
}

spec fn Director.is_complete_to(self, frozen_at: Position) -> Bool {
  (every range in @ranges() { range.state == :verified })
    and @log.applied >= frozen_at
    and @copier.open is none
}

spec fn Director.differs_only_by_hold(self, before: Director) -> Bool {
  identical(self, Director { ..before, handover: @handover })
    and @handover.differs_only_by_hold(before.handover)
}

// A freeze is under way, no hold has called it off, and no write is known to have got past it.
spec fn Director.is_freeze_intact(self) -> Bool {
  not @handover.was_held and match @handover.phase {
    :freezing => true
    :draining(frozen_at) | :switching(frozen_at) => @log.last_change <= frozen_at
    :live | :canceling(_, _) | :reopening(_) | :switched(_) => false
  }
}

internal spec fn Director.is_freeze_barred_by(self, key: Key) -> Bool {
  is_only_busy = @copier.tries.get(key) is some(entry)
    and entry.tries >= @pacer.pacing.max_tries
    and entry.cause == :raced
    and not @copier.differed_again.has(key)
  @copier.differed.has(key) and not @is_verified(key) and not is_only_busy
}

// Whether what's left is within the operator's limits for a freeze.
spec fn Director.is_fit_to_freeze(self, now: Time) -> Bool {
  @copier.open is none
    and ranges.unverified_keys(@copier.ranges.list) <= @limits.max_leftover_keys
    and (every key in @copier.differed { not @is_freeze_barred_by(key) })
    and @log.reported - @log.applied <= @limits.max_backlog
    and (@pacer.health is some(health) and health.log_end - @log.applied <= @limits.max_backlog)
    and if @handover.reopened_at is some(at) { now >= at + @limits.cooldown } else { true }
}

// Begins a migration. The old table has to be open to the application, and the new one closed.
// `start` is where the change log ends now, and the tool follows it from there.
export fn Director.new(start: Position, pacing: Pacing, limits: FreezeLimits) -> Director {
  claim every key: Key { not result.is_verified(key) }
  claim result.handover.phase is :live and not result.is_held()
  claim result.log.applied == start and result.limits == limits and result.pacer.pacing == pacing

  Director {
    limits,
    log: ChangeLog.new(start),
    copier: Copier.new(),
    pacer: Pacer.new(pacing),
    handover: Handover.new(),
  }
}

// Returns bytes for the tool to store, from which the migration with this name can be resumed.
export fn Director.checkpoint(self, name: Str) -> List<u8> {
  Checkpoint {
    name,
    applied: @log.applied,
    last_change: @log.last_change,
    progress: @copier.progress(),
    phase: @handover.phase,
    freeze: @handover.freeze,
  }.encode()
}

// Carries on from the latest stored checkpoint, once nothing of the earlier run is still running.
// `now` is by the new run's clock. The tool follows the change log again from `applied`. The
// cutover isn't held until `hold` is called again.
export fn Director.resume(
  checkpoint: [u8],
  name: Str,
  pacing: Pacing,
  limits: FreezeLimits,
  now: Time,
  tables: OpenTables,
  log: LogSpan,
) -> Director fails ResumeRefusal {
  saved = Checkpoint.decode(checkpoint) else fail :damaged
  resumed = Copier.resume(saved.progress) else fail :damaged
  if saved.phase is :switching(frozen_at) | :canceling(frozen_at, _) | :switched(frozen_at)
      and not (resumed.ranges.are_verified() and saved.applied >= frozen_at) {
    fail :damaged
  }

  if saved.name != name { fail :another_migration }
  if not tables.may_follow(saved.phase) { fail :wrong_tables }
  if not log.first <= saved.applied <= log.last { fail :log_gone }

  // A write that got past the switch needs a person, even if the log has lost it since.
  log_end = if tables.is_new_open { max(log.last, saved.last_change) } else { log.last }
  Director {
    limits,
    log: ChangeLog.resume(saved.applied, saved.last_change, log_end),
    copier: resumed,
    pacer: Pacer.new(pacing),
    handover: Handover.resume(saved.phase, saved.freeze, tables, now),
  }
}

// Says what to do next. Keep calling it while a job runs, since it's also what notices that a
// freeze has reached its deadline.
export fn Director.next_order(edit self, now: Time) -> Order {
  claim terminates

  // The switch is ordered only when it's safe, and as soon as it is.
  claim if result is :switch(_, _) {
    old @handover.phase is :draining(frozen_at) | :switching(frozen_at)
      and @is_complete_to(frozen_at)
      and @log.last_change <= frozen_at
  }

  claim if old @handover.phase is :draining(frozen_at)
      and (old self).is_complete_to(frozen_at)
      and @log.last_change <= frozen_at
      and @handover.began_at <= now < @handover.deadline
      and not old @handover.was_held {
    result is :switch(_, _)
  }

  claim if @is_held() { result is not :freeze(_, _) | :switch(_, _) }

  // A freeze is timed from its first order, and an overlong one is given up.
  spec is_overlong = now >= old (@handover.began_at + @limits.max_freeze)
  claim match old @handover.phase {
    :live => @handover.phase is :live or (result is :freeze(_, _) and @handover.began_at == now)
    :freezing | :draining(_) => not is_overlong or result is :reopen(_, _)
    :switching(_) => not is_overlong or result is :cancel_switch(_)
    :canceling(_, _) => result is :cancel_switch(_)
    :reopening(_) => result is :reopen(_, _)
    :switched(_) => result is :done | :diverged(_)
  }

  // A freeze that's intact is given all of its time.
  claim if old @handover.phase is :live and result is :freeze(_, deadline) {
    deadline == now + @limits.max_freeze
  }

  claim if @handover.began_at <= now < @handover.deadline and (old self).is_freeze_intact() {
    @is_freeze_intact()
  }

  // The tool is always told what the phase is waiting for, with the id that confirms it.
  claim match @handover.phase {
    :live | :draining(_) => result is :copy_rows(_) | :compare_rows(_) | :wait(_)
    :freezing => result == :freeze(@handover.freeze, @handover.deadline)
    :switching(_) => result == :switch(@handover.freeze, @handover.deadline)
    :canceling(_, _) => result == :cancel_switch(@handover.freeze)
    :reopening(cause) => result == :reopen(@handover.freeze, cause) and not @handover.owes_reopening
    :switched(frozen_at) if @log.last_change > frozen_at => result == :diverged(frozen_at)
    :switched(_) => result is :done
  }

  // Each freeze has a new id, so a late confirmation can't be taken for the next one's.
  spec begins_freeze = old @handover.phase is :live and result is :freeze(_, _)
  claim @handover.freeze == old @handover.freeze + if begins_freeze { 1 } else { 0 }

  // A freeze begins only when it's likely to be brief, and as soon as the pacing and the hold
  // allow.
  spec was_fit = old @handover.phase is :live and (old self).is_fit_to_freeze(now)
  claim begins_freeze == (was_fit and @pacer.reason_to_wait(now) is none and not @is_held())

  // A hold puts its wait in that freeze's place, unless a leftover key is due its next job.
  spec is_job_due = old (@pacer.is_retry_due(now) and not @copier.ranges.are_verified())
  claim (result is :wait(:held))
    == (was_fit and @pacer.reason_to_wait(now) is none and @is_held() and not is_job_due)
  claim if was_fit and @pacer.reason_to_wait(now) is none and @is_held() and is_job_due {
    result is :copy_rows(_) | :compare_rows(_)
  }

  // While the application writes, it takes a recent reading of low lag to order anything.
  claim if old @handover.phase is :live and result is not :wait(_) {
    @pacer.health is some(health)
      and health.replica_lag <= @pacer.pacing.max_lag
      and old @pacer.health == health
      and 0s <= now - health.measured_at <= @pacer.pacing.max_health_age
  }

  // Only a reading that's dated ahead is dropped, and then any new measurement is accepted.
  claim if old @pacer.readings_from > now {
    @pacer.health is none and @pacer.readings_from == now
  } else {
    @pacer.health == old @pacer.health and @pacer.readings_from == old @pacer.readings_from
  }

  // Work is never held back without a reason, least of all while the application is waiting.
  claim if result is :wait(_) and @copier.open is none {
    if @handover.phase is :draining(frozen_at) {
      @log.applied < frozen_at
    } else {
      @pacer.reason_to_wait(now) is not none
        or @copier.is_nearly_done(@limits.max_leftover_keys, @pacer.pacing.max_tries)
    }
  }

  // A wait for a job says whether it has had its `job_timeout`, and no other wait blames a job.
  claim if result is :wait(reason) {
    is_late = now - @pacer.job_started_at >= @pacer.pacing.job_timeout
    match @copier.open {
      some(open) if is_late => reason == :job_overdue(open.job.id)
      some(_) => reason is :job_running
      none => reason is not :job_running | :job_overdue(_)
    }
  }

  // A job's snapshot has to include every write that was reported before it.
  claim if result is :copy_rows(job) | :compare_rows(job) {
    @copier.open?.job == job and job.not_before >= @log.last_change
  }

  claim if result is :copy_rows(job) | :compare_rows(job) { job.not_before >= @log.resumed_at }

  // Jobs run one at a time, each under a new id and within the chunk limits.
  claim if result is :copy_rows(job) | :compare_rows(job) {
    old @copier.open is none
      and old @copier.last_id < job.id <= @copier.last_id
      and @pacer.pacing.min_rows <= job.max_rows <= @pacer.pacing.max_rows
  }

  @pacer.drop_misdated_health(now)
  @handover.review(now, @log.last_change)

  match @handover.phase {
    :live => @order_while_live(now)
    :freezing => :freeze(@handover.freeze, @handover.deadline)
    :draining(frozen_at) => @order_while_draining(frozen_at, now)
    :switching(_) => :switch(@handover.freeze, @handover.deadline)
    :canceling(_, _) => :cancel_switch(@handover.freeze)
    :reopening(cause) => :reopen(@handover.freeze, cause)
    :switched(frozen_at) if @log.last_change > frozen_at => :diverged(frozen_at)
    :switched(_) => :done
  }
}

fn Director.order_while_live(edit self, now: Time) -> Order {
  proved require @handover.phase is :live

  if @copier.open is some(open) { return :wait(@pacer.wait_for_job(open.job.id, now)) }
  if @pacer.reason_to_wait(now) is some(reason) { return :wait(reason) }

  is_nearly_done = @copier.is_nearly_done(@limits.max_leftover_keys, @pacer.pacing.max_tries)
  is_cooling_down = @handover.reopened_at is some(at) and now < at + @limits.cooldown
  is_ready = is_nearly_done and not is_cooling_down and @has_caught_up()
  if is_ready and not @handover.is_held {
    @handover.begin_freeze(now, @limits.max_freeze)
    return :freeze(@handover.freeze, @handover.deadline)
  }

  // The last few keys are likely to be the busiest rows, so they aren't retried at full speed.
  wait = Order.wait(
    if is_ready { :held } else if is_cooling_down { :cooling_down } else { :catching_up }
  )
  if is_nearly_done and not @pacer.is_retry_due(now) { return wait }
  @start_job(now) else wait
}

// The tool may be behind in reading the log, as well as in applying it.
fn Director.has_caught_up(self) -> Bool {
  @pacer.health is some(health)
    and max(health.log_end, @log.reported) - @log.applied <= @limits.max_backlog
}

// The application is waiting, so this doesn't pause for the replicas.
fn Director.order_while_draining(edit self, frozen_at: Position, now: Time) -> Order {
  proved require @handover.phase == :draining(frozen_at)

  if @copier.open is some(open) { return :wait(@pacer.wait_for_job(open.job.id, now)) }

  // The changes go first, so that none is left to race with the last jobs.
  if @log.applied < frozen_at { return :wait(:catching_up) }
  if @start_job(now) is some(job) { return job }

  @handover.begin_switch()
  :switch(@handover.freeze, @handover.deadline)
}

// Returns none if every range is verified.
fn Director.start_job(edit self, now: Time) -> Order? {
  proved require @copier.open is none

  open = try @copier.start_job(task => @pacer.chunk_rows(task), @log.known_end())
  @pacer.job_started(now)
  match open.task {
    :copying => :copy_rows(open.job)
    :comparing => :compare_rows(open.job)
  }
}

// Reports the next stretch of the change log. Call this before applying any of it to the new
// table, or a copy that overwrites one of its changes could go unnoticed. If `phase` then says that
// the new table may be open, hold the changes back, since they could replace newer writes.
export fn Director.report_changes(edit self, batch: Batch) fails Refusal {
  claim succeeds
    == (batch.after == old @log.reported
      and batch.after <= batch.through
      and every change in batch.changes { batch.after < change.position <= batch.through })
  claim if succeeds {
    @log.reported == batch.through
      and every change in batch.changes { change.position <= @log.last_change }
  }

  // Other tables' writes can't spoil a freeze.
  claim @log.last_change == old @log.last_change
    or any change in batch.changes { change.position == @log.last_change }
  claim if succeeds and @copier.open is some(open) {
    every change in batch.changes {
      if open.job.first <= change.key <= open.job.last {
        @job_missed(change.key, change.position - 1)
      }
    }
  }

  @log.report(batch)
  @copier.note_writes(batch.changes)
}

// Reports that every change up to a position has been applied to the new table, in order.
export fn Director.report_applied(edit self, through: Position) fails Refusal {
  claim succeeds == (through <= @log.reported)
  claim @log.applied == if succeeds { max(old @log.applied, through) } else { old @log.applied }

  @log.acknowledge(through)
}

// Reports a health reading. It's ignored if one that was measured later has been reported already.
// Of readings with the same date, the highest lag and the furthest `log_end` count.
export fn Director.report_health(edit self, health: Health) {
  spec is_newest = health.measured_at >= old @pacer.readings_from
  spec tied = (old @pacer.worst_by_date).get(health.measured_at) else health
  claim if is_newest {
    @pacer.health is some(counted)
      and counted.measured_at == health.measured_at
      and counted.replica_lag == max(health.replica_lag, tied.replica_lag)
      and counted.log_end == max(health.log_end, tied.log_end)
  } else {
    @pacer.health == old @pacer.health
  }

  @pacer.note_health(health)
}

// Reports that a copy has been committed to the new table.
export fn Director.report_copied(edit self, coverage: Coverage, now: Time) fails Refusal {
  claim succeeds
    == (old @copier.open is some(open) and open.task == :copying and open.accepts(coverage))
  claim if succeeds { @has_marked_races(old self, coverage) }
  claim every key: Key {
    if (old self).has_raced(key) and not @has_raced(key) {
      old @copier.open is some(open) and open.job.first <= key <= coverage.last
    }
  }

  was_full = @copier.open is some(open) and coverage.last < open.job.last
  @copier.finish_copy(coverage)
  @pacer.job_finished(:copying, was_full, now)
}

// Reports a comparison, with the keys of the rows that differ or are in only one table. All of its
// time sizes the next one, so use `report_compared_with_wait` if it had to wait for the log.
export fn Director.report_compared(edit self, coverage: Coverage, differing: [Key], now: Time)
    fails Refusal {
  @report_compared_with_wait(coverage, differing, 0s, now)
}

// Reports a comparison that spent `log_wait` of its time waiting for `applied` to reach its
// snapshot. A smaller chunk can't shorten that wait, so only the remaining time sizes the next one.
export fn Director.report_compared_with_wait(
  edit self,
  coverage: Coverage,
  differing: [Key],
  log_wait: Interval,
  now: Time,
) fails Refusal {
  claim succeeds
    == (old @copier.open is some(open)
      and open.task == :comparing
      and open.accepts(coverage)
      and coverage.snapshot <= @log.applied
      and every key in differing { open.job.first <= key <= coverage.last })
  claim if succeeds { @has_marked_races(old self, coverage) }
  claim if succeeds {
    every key in differing {
      not @is_verified(key) and (@has_raced(key) or @copier.differed.has(key))
    }
  }

  claim every key in @copier.differed {
    (old @copier.differed).has(key)
      or (differing.has(key) and not (old self).job_missed(key, coverage.snapshot))
  }

  claim every key: Key {
    if @is_verified(key) and not (old self).is_verified(key) {
      old @copier.open is some(open)
        and open.task == :comparing
        and open.job.first <= key <= coverage.last
    }
  }

  // Only lag or slow work of its own makes the next comparison smaller.
  spec took = now - old @pacer.job_started_at
  claim if took >= 0s
      and took - log_wait <= @pacer.pacing.chunk_time
      and @pacer.pacing.chunk_time > 0s
      and @pacer.health is some(health)
      and health.replica_lag <= @pacer.pacing.slow_lag {
    @pacer.chunk_rows(:comparing) >= (old @pacer).chunk_rows(:comparing)
  }

  was_full = @copier.open is some(open) and coverage.last < open.job.last
  repeated = @copier.finish_comparison(coverage, differing, @log.applied)
  @pacer.job_finished(:comparing, was_full, now, log_wait)
  if repeated is some(key) { @pacer.row_keeps_differing(key, now) }
}

// Reports that a job failed, and can no longer write anything. Its keys get another job later.
export fn Director.report_job_failed(edit self, job: JobId, now: Time) fails Refusal {
  claim succeeds == (old @copier.open is some(open) and open.job.id == job)
  claim if succeeds { @copier.open is none and @ranges() == (old self).ranges() }

  task = @copier.open?.task else fail :no_such_job
  @copier.abandon_job(job)
  @pacer.job_failed(task, now)
}

// Confirms a freeze. `frozen_at` is where the change log ended once the last write had finished.
export fn Director.report_frozen(edit self, freeze: FreezeId, frozen_at: Position) fails Refusal {
  claim succeeds == old (@handover.phase is :freezing and freeze == @handover.freeze)
  claim if succeeds { @phase() == :draining(frozen_at) }

  @handover.confirm_frozen(freeze, frozen_at)
}

// Confirms that the new table is open to the application.
export fn Director.report_switched(edit self, freeze: FreezeId) fails Refusal {
  claim succeeds
    == old (@handover.phase is :switching(_) | :canceling(_, _) and freeze == @handover.freeze)
  claim if succeeds { @phase() is :switched(_) }

  @handover.confirm_switched(freeze)
}

// Confirms that the new table never opened, and that no earlier order can still open it.
export fn Director.report_switch_canceled(edit self, freeze: FreezeId) fails Refusal {
  claim succeeds == old (@handover.phase is :canceling(_, _) and freeze == @handover.freeze)
  claim if succeeds { @phase() is :reopening(_) and @handover.owes_reopening }

  @handover.confirm_canceled(freeze)
}

// Confirms that the old table is open again, and that no earlier order can still close it.
export fn Director.report_reopened(edit self, freeze: FreezeId, now: Time) fails Refusal {
  spec is_ordered = old (@handover.phase is :reopening(_) and not @handover.owes_reopening)
  claim succeeds == (is_ordered and freeze == @handover.freeze)
  claim if succeeds { @phase() is :live and @handover.reopened_at == now }

  @handover.confirm_reopened(freeze, now)
}

// Keeps any freeze from beginning until `release`, while the other work goes on. A freeze that's
// under way is called off by the next order, even if `release` comes first. No checkpoint keeps a
// hold, so call this again after `resume`, before asking for an order.
export fn Director.hold(edit self) {
  claim @is_held() and @differs_only_by_hold(old self)
  claim if (old self).is_held() { identical(self, old self) }

  @handover.hold()
}

// Lets a freeze begin as soon as the other rules allow. One release ends any number of holds.
export fn Director.release(edit self) {
  claim not @is_held() and @differs_only_by_hold(old self)
  claim if not (old self).is_held() { identical(self, old self) }

  @handover.release()
}

// Whether the cutover has been held, and not released since.
export fn Director.is_held(self) -> Bool { @handover.is_held }

// The position that `report_applied` has reached. A comparison waits for it to reach its snapshot.
export fn Director.applied(self) -> Position { @log.applied }

// How far the cutover has got.
export fn Director.phase(self) -> Phase { @handover.phase }

// How many freezes have been ordered, which is also the id of the latest.
export fn Director.freezes(self) -> Int { @handover.freeze }

// The tracked ranges, in key order.
export fn Director.ranges(self) -> List<Range> {
  // Every key is in some range, and no two ranges overlap.
  claim every key: Key {
    any range in result { range.first <= key <= range.last }
  }

  claim every i in 0..result.size {
    every j in i + 1..result.size { result[i].last < result[j].first }
  }

  @copier.ranges.list
}

// The keys whose rows differed with no write to explain it, and haven't matched since.
export fn Director.mismatched_keys(self) -> List<Key> {
  claim every key: Key {
    result.has(key) == (@copier.differed.has(key) and not @is_verified(key))
  }

  @copier.mismatched_keys()
}

// The keys that have wasted `max_tries` tries and aren't verified yet, in key order. A key wastes a
// try when a job ends with it raced or differing, or when it's the `first` of a job that fails.
export fn Director.stuck_keys(self) -> List<StuckKey> {
  claim every i in 1..result.size { result[i - 1].key < result[i].key }

  @copier.tries.stuck(@pacer.pacing.max_tries)
}
