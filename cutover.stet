// Directs the move of a busy table to a new one. The calling tool keeps the connections, the rows
// and the clock. It asks `next_order` what to do, does it, and reports what happened.

pub module

// A panic would cost the tool its director, perhaps while writes are frozen.
must only panic explicitly

part src/rules

import ./src/change_log { ChangeLog }
import ./src/checkpoint { Checkpoint }
import ./src/copier { Copier }
import ./src/handover { Handover }
import ./src/order
import ./src/pacer { Pacer }
import ./src/policy
import ./src/ranges
import ./src/refusal
import ./src/restart
import ./src/tries

pub type Batch = change_log.Batch

pub type Cause = tries.Cause

pub type Change = change_log.Change

pub type Coverage = copier.Coverage

pub type FreezeId = handover.FreezeId

pub type FreezeLimits = policy.FreezeLimits
pub type Health = pacer.Health
pub type Interval = policy.Interval
pub type Job = copier.Job
pub type JobId = copier.JobId
pub type Key = ranges.Key
pub type LogSpan = restart.LogSpan
pub type OpenTables = restart.OpenTables
pub type Order = order.Order
pub type Pacing = policy.Pacing
pub type Phase = handover.Phase
pub type Position = change_log.Position
pub type Range = ranges.Range
pub type Refusal = refusal.Refusal
pub type ResumeRefusal = restart.ResumeRefusal
pub type RowCount = copier.RowCount
pub type Setback = handover.Setback
pub type State = ranges.State
pub type StuckKey = tries.StuckKey
pub type Time = order.Time
pub type TryCount = tries.TryCount
pub type Wait = order.Wait

// One migration of one table.
pub type Director {
  // The proofs in proved.stet read these.
  internal readonly limits: FreezeLimits,
  internal readonly log: ChangeLog,
  internal readonly copier: Copier,
  internal readonly pacer: Pacer,
  internal readonly handover: Handover,
}
  claim @is_complete_if_new_table_may_be_open()
  claim @handover.deadline <= @handover.began_at + @limits.max_freeze
  // A refused report changes nothing.
  claim every pub method { succeeds or identical(self, old self) }
  claim every pub method {
    @limits == old @limits and @pacer.pacing == old @pacer.pacing
  }
  claim every pub method except [report_health, next_order] {
    @pacer.health == old @pacer.health
      and @pacer.readings_from == old @pacer.readings_from
      and identical(@pacer.worst_by_date, old @pacer.worst_by_date)
  }
  // Nothing restarts the clock of a freeze that's under way, or gives it another id.
  claim every pub method {
    old @handover.phase is :live
      or (@handover.began_at == old @handover.began_at
        and @handover.deadline == old @handover.deadline
        and @handover.freeze == old @handover.freeze)
  }
  claim every pub method { may_follow(old @handover.phase, @handover.phase) }
  claim every pub method except [report_reopened] {
    @handover.reopened_at == old @handover.reopened_at
  }
  // Only an order, its confirmation, a hold or a release changes the handover.
  claim every pub method except [
    next_order,
    report_frozen,
    report_switched,
    report_switch_canceled,
    report_reopened,
    hold,
    release,
  ] { @handover == old @handover }
  claim every pub method except [hold, release] { @handover.is_held == old @handover.is_held }
  // Only a comparison verifies a key, and only the tool's word applies a change.
  claim every pub method except [report_compared, report_compared_with_wait] {
    every key: Key { @is_verified(key) == (old self).is_verified(key) }
  }
  claim every pub method except [report_applied] { @log.applied == old @log.applied }
  claim every pub method { @log.resumed_at == old @log.resumed_at }
  claim every pub method except [report_changes] {
    @log.reported == old @log.reported and @log.last_change == old @log.last_change
  }
  // Only a job's own report ends it, and its id is never used again.
  claim every pub method except [
    report_copied,
    report_compared,
    report_compared_with_wait,
    report_job_failed,
  ] {
    if old @copier.open is some(before) {
      @copier.open is some(after) and after.job == before.job and after.task == before.task
    }
  }
  claim every pub method { @copier.last_id >= old @copier.last_id }
  // A key that has differed is never forgotten.
  claim every pub method {
    every key in old @copier.differed { @copier.differed.has(key) }
  }
  claim every pub method except [report_compared, report_compared_with_wait] {
    identical(@copier.differed, old @copier.differed)
  }
  // Only a job's end wastes a try.
  claim every pub method except [
    report_copied,
    report_compared,
    report_compared_with_wait,
    report_job_failed,
  ] { @copier.tries == old @copier.tries }
  // Only a finished job moves its keys on.
  claim every pub method except [report_copied, report_compared, report_compared_with_wait] {
    @copier.ranges == old @copier.ranges
  }
  // A write is remembered until its job ends, and only a copy clears a race.
  claim every pub method {
    every key: Key {
      every snapshot: Position {
        if (old self).job_missed(key, snapshot) {
          @job_missed(key, snapshot) or @copier.open is none
        }
      }
    }
  }
  claim every pub method except [report_copied] {
    every key: Key {
      if (old self).has_raced(key) { @has_raced(key) }
    }
  }

// Begins a migration. The old table has to be open to the application, and the new one closed.
// `start` is where the change log ends now, and the tool follows it from there.
export fn Director.new(start: Position, pacing: Pacing, limits: FreezeLimits) -> Director {
  claim every key: Key { not result.is_verified(key) }
  claim result.handover.phase is :live and not result.is_held()
  claim result.log.applied == start and result.limits == limits and result.pacer.pacing == pacing

  Director {
    limits,
    log: ChangeLog.new(start),
    copier: Copier.new(),
    pacer: Pacer.new(pacing),
    handover: Handover.new(),
  }
}

// Returns bytes for the tool to store, from which the migration with this name can be resumed.
export fn Director.checkpoint(self, name: Str) -> List<u8> {
  Checkpoint {
    name,
    applied: @log.applied,
    last_change: @log.last_change,
    progress: @copier.progress(),
    phase: @handover.phase,
    freeze: @handover.freeze,
  }.encode()
}

// Carries on from the latest stored checkpoint, once nothing of the earlier run is still running.
// `now` is by the new run's clock. The tool follows the change log again from `applied`. The
// cutover isn't held until `hold` is called again.
export fn Director.resume(
  checkpoint: [u8],
  name: Str,
  pacing: Pacing,
  limits: FreezeLimits,
  now: Time,
  tables: OpenTables,
  log: LogSpan,
) -> Director fails ResumeRefusal {
  saved = Checkpoint.decode(checkpoint) else fail :damaged
  resumed = Copier.resume(saved.progress) else fail :damaged
  if saved.phase.may_have_switched_at() is some(frozen_at)
      and not (resumed.ranges.are_verified() and saved.applied >= frozen_at) {
    fail :damaged
  }

  if saved.name != name { fail :another_migration }
  if not tables.may_follow(saved.phase) { fail :wrong_tables }
  if not log.first <= saved.applied <= log.last { fail :log_gone }

  // A write that got past the switch needs a person, even if the log has lost it since.
  log_end = if tables.is_new_open { max(log.last, saved.last_change) } else { log.last }
  Director {
    limits,
    log: ChangeLog.resume(saved.applied, saved.last_change, log_end),
    copier: resumed,
    pacer: Pacer.new(pacing),
    handover: Handover.resume(saved.phase, saved.freeze, tables, now),
  }
}

// Says what to do next. Keep calling it while a job runs, since it's also what notices that a
// freeze has reached its deadline.
export fn Director.next_order(edit self, now: Time) -> Order {
  claim terminates

  // src/rules.stet says what each of these means.
  claim @switches_just_when_safe(old self, now, result)
  claim @freezes_just_when_due(old self, now, result)
  claim @numbers_each_freeze(old self, result)
  claim @gives_up_overlong_freeze(old self, now, result)
  claim @gives_intact_freeze_its_time(old self, now, result)
  claim @orders_what_phase_awaits(result)
  claim @honors_hold(old self, now, result)
  claim @spares_lagging_database(old self, now, result)
  claim @drops_only_misdated_health(old self, now)
  claim @waits_only_for_a_reason(now, result)
  claim @says_when_job_is_overdue(now, result)
  claim @orders_only_sound_jobs(old self, result)

  @pacer.drop_misdated_and_old_readings(now)
  @handover.give_up_on_setback(now, @log.last_change)

  match @handover.phase {
    :live => @order_while_live(now)
    :freezing => :freeze(@handover.freeze, @handover.deadline)
    :draining(frozen_at) => @order_while_draining(frozen_at, now)
    :switching(_) => :switch(@handover.freeze, @handover.deadline)
    :canceling(_, _) => :cancel_switch(@handover.freeze)
    :reopening(cause) => {
      @handover.reopening_ordered()
      :reopen(@handover.freeze, cause)
    }
    :switched(frozen_at) if @log.last_change > frozen_at => :diverged(frozen_at)
    :switched(_) => :done
  }
}

fn Director.order_while_live(edit self, now: Time) -> Order {
  proved require @handover.phase is :live

  if @copier.open is some(open) { return :wait(@pacer.wait_for_job(open.job.id, now)) }
  if @pacer.reason_to_wait(now) is some(reason) { return :wait(reason) }

  is_nearly_done = @copier.is_nearly_done(@limits.max_leftover_keys, @pacer.pacing.max_tries)
  is_cooling_down = @handover.reopened_at is some(at) and now < at + @limits.cooldown
  is_ready = is_nearly_done and not is_cooling_down and @has_caught_up()
  if is_ready and not @handover.is_held {
    @handover.begin_freeze(now, @limits.max_freeze)
    return :freeze(@handover.freeze, @handover.deadline)
  }

  // The last few keys are likely to be the busiest rows, so they aren't retried at full speed.
  wait = Order.wait(
    if is_ready { :held } else if is_cooling_down { :cooling_down } else { :catching_up }
  )
  if is_nearly_done and not @pacer.is_retry_due(now) { return wait }
  @start_job(now) else wait
}

// The tool may be behind in reading the log, as well as in applying it.
fn Director.has_caught_up(self) -> Bool {
  @pacer.health is some(health)
    and max(health.log_end, @log.reported) - @log.applied <= @limits.max_backlog
}

// The application is waiting, so this doesn't pause for the replicas.
fn Director.order_while_draining(edit self, frozen_at: Position, now: Time) -> Order {
  proved require @handover.phase == :draining(frozen_at)

  if @copier.open is some(open) { return :wait(@pacer.wait_for_job(open.job.id, now)) }

  // The changes go first, so that none is left to race with the last jobs.
  if @log.applied < frozen_at { return :wait(:catching_up) }
  if @start_job(now) is some(job) { return job }

  @handover.begin_switch()
  :switch(@handover.freeze, @handover.deadline)
}

// Returns none if every range is verified.
fn Director.start_job(edit self, now: Time) -> Order? {
  proved require @copier.open is none

  open = try @copier.start_job(task => @pacer.chunk_rows(task), @log.known_end())
  @pacer.job_started(now)
  match open.task {
    :copying => :copy_rows(open.job)
    :comparing => :compare_rows(open.job)
  }
}

// Reports the next stretch of the change log. Call this before applying any of it to the new
// table, or a copy that overwrites one of its changes could go unnoticed. If `phase` then says that
// the new table may be open, hold the changes back, since they could replace newer writes.
export fn Director.report_changes(edit self, batch: Batch) fails Refusal {
  claim succeeds
    == (batch.after == old @log.reported
      and batch.after <= batch.through
      and every change in batch.changes { batch.after < change.position <= batch.through })
  claim if succeeds {
    @log.reported == batch.through
      and every change in batch.changes { change.position <= @log.last_change }
  }

  // Other tables' writes can't spoil a freeze.
  claim @log.last_change == old @log.last_change
    or any change in batch.changes { change.position == @log.last_change }
  claim if succeeds and @copier.open is some(open) {
    every change in batch.changes {
      if open.job.first <= change.key <= open.job.last {
        @job_missed(change.key, change.position - 1)
      }
    }
  }

  @log.report(batch)
  @copier.note_writes(batch.changes)
}

// Reports that every change up to a position has been applied to the new table, in order.
export fn Director.report_applied(edit self, through: Position) fails Refusal {
  claim succeeds == (through <= @log.reported)
  claim @log.applied == if succeeds { max(old @log.applied, through) } else { old @log.applied }

  @log.acknowledge(through)
}

// Reports a health reading. It's ignored if one that was measured later has been reported already.
// Of readings with the same date, the highest lag and the furthest `log_end` count.
export fn Director.report_health(edit self, health: Health) {
  spec is_newest = health.measured_at >= old @pacer.readings_from
  spec tied = (old @pacer.worst_by_date).get(health.measured_at) else health
  claim if is_newest {
    @pacer.health is some(counted)
      and counted.measured_at == health.measured_at
      and counted.replica_lag == max(health.replica_lag, tied.replica_lag)
      and counted.log_end == max(health.log_end, tied.log_end)
  } else {
    @pacer.health == old @pacer.health
  }

  @pacer.note_health(health)
}

// Reports that a copy has been committed to the new table.
export fn Director.report_copied(edit self, coverage: Coverage, now: Time) fails Refusal {
  claim succeeds
    == (old @copier.open is some(open) and open.task == :copying and open.accepts(coverage))
  claim if succeeds { @has_marked_races(old self, coverage) }
  claim every key: Key {
    if (old self).has_raced(key) and not @has_raced(key) {
      old @copier.open is some(open) and open.job.first <= key <= coverage.last
    }
  }

  was_full = @copier.open is some(open) and coverage.last < open.job.last
  @copier.finish_copy(coverage)
  @pacer.job_finished(:copying, was_full, now)
}

// Reports a comparison, with the keys of the rows that differ or are in only one table. All of its
// time sizes the next one, so use `report_compared_with_wait` if it had to wait for the log.
export fn Director.report_compared(edit self, coverage: Coverage, differing: [Key], now: Time)
    fails Refusal {
  // proved/waits.stet proves that this equals the call below, whose claims therefore cover it too.
  @report_compared_with_wait(coverage, differing, 0s, now)
}

// Reports a comparison that spent `log_wait` of its time waiting for `applied` to reach its
// snapshot. A smaller chunk can't shorten that wait, so only the remaining time sizes the next one.
export fn Director.report_compared_with_wait(
  edit self,
  coverage: Coverage,
  differing: [Key],
  log_wait: Interval,
  now: Time,
) fails Refusal {
  claim succeeds
    == (old @copier.open is some(open)
      and open.task == :comparing
      and open.accepts(coverage)
      and coverage.snapshot <= @log.applied
      and every key in differing { open.job.first <= key <= coverage.last })
  claim if succeeds { @has_marked_races(old self, coverage) }
  claim if succeeds {
    every key in differing {
      not @is_verified(key) and (@has_raced(key) or @copier.differed.has(key))
    }
  }

  claim every key in @copier.differed {
    (old @copier.differed).has(key)
      or (differing.has(key) and not (old self).job_missed(key, coverage.snapshot))
  }

  claim every key: Key {
    if @is_verified(key) and not (old self).is_verified(key) {
      old @copier.open is some(open)
        and open.task == :comparing
        and open.job.first <= key <= coverage.last
    }
  }

  // Only lag or slow work of its own makes the next comparison smaller.
  spec took = now - old @pacer.job_started_at
  claim if took >= 0s
      and took - log_wait <= @pacer.pacing.chunk_time
      and @pacer.pacing.chunk_time > 0s
      and @pacer.health is some(health)
      and health.replica_lag <= @pacer.pacing.slow_lag {
    @pacer.chunk_rows(:comparing) >= (old @pacer).chunk_rows(:comparing)
  }

  was_full = @copier.open is some(open) and coverage.last < open.job.last
  repeated = @copier.finish_comparison(coverage, differing, @log.applied)
  @pacer.job_finished(:comparing, was_full, now, log_wait)
  if repeated is some(key) { @pacer.row_keeps_differing(key, now) }
}

// Reports that a job failed, and can no longer write anything. Its keys get another job later.
export fn Director.report_job_failed(edit self, job: JobId, now: Time) fails Refusal {
  claim succeeds == (old @copier.open is some(open) and open.job.id == job)
  claim if succeeds { @copier.open is none and @ranges() == (old self).ranges() }

  task = @copier.open?.task else fail :no_such_job
  @copier.abandon_job(job)
  @pacer.job_failed(task, now)
}

// Confirms a freeze. `frozen_at` is where the change log ended once the last write had finished.
export fn Director.report_frozen(edit self, freeze: FreezeId, frozen_at: Position) fails Refusal {
  claim succeeds == old (@handover.phase is :freezing and freeze == @handover.freeze)
  claim if succeeds { @phase() == :draining(frozen_at) }

  @handover.confirm_frozen(freeze, frozen_at)
}

// Confirms that the new table is open to the application.
export fn Director.report_switched(edit self, freeze: FreezeId) fails Refusal {
  claim succeeds
    == old (@handover.phase is :switching(_) | :canceling(_, _) and freeze == @handover.freeze)
  claim if succeeds { @phase() is :switched(_) }

  @handover.confirm_switched(freeze)
}

// Confirms that the new table never opened, and that no earlier order can still open it.
export fn Director.report_switch_canceled(edit self, freeze: FreezeId) fails Refusal {
  claim succeeds == old (@handover.phase is :canceling(_, _) and freeze == @handover.freeze)
  claim if succeeds { @phase() is :reopening(_) and @handover.owes_reopening }

  @handover.confirm_canceled(freeze)
}

// Confirms that the old table is open again, and that no earlier order can still close it.
export fn Director.report_reopened(edit self, freeze: FreezeId, now: Time) fails Refusal {
  spec is_ordered = old (@handover.phase is :reopening(_) and not @handover.owes_reopening)
  claim succeeds == (is_ordered and freeze == @handover.freeze)
  claim if succeeds { @phase() is :live and @handover.reopened_at == now }

  @handover.confirm_reopened(freeze, now)
}

// Keeps any freeze from beginning until `release`, while the other work goes on. A freeze that's
// under way is called off by the next order, even if `release` comes first. No checkpoint keeps a
// hold, so call this again after `resume`, before asking for an order.
export fn Director.hold(edit self) {
  claim @is_held() and @differs_only_by_hold(old self)
  claim if (old self).is_held() { identical(self, old self) }

  @handover.hold()
}

// Lets a freeze begin as soon as the other rules allow. One release ends any number of holds.
export fn Director.release(edit self) {
  claim not @is_held() and @differs_only_by_hold(old self)
  claim if not (old self).is_held() { identical(self, old self) }

  @handover.release()
}

// Whether the cutover has been held, and not released since.
export fn Director.is_held(self) -> Bool { @handover.is_held }

// The position that `report_applied` has reached. A comparison waits for it to reach its snapshot.
export fn Director.applied(self) -> Position { @log.applied }

// How far the cutover has got.
export fn Director.phase(self) -> Phase { @handover.phase }

// How many freezes have been ordered, which is also the id of the latest.
export fn Director.freezes(self) -> Int { @handover.freeze }

// The tracked ranges, in key order.
export fn Director.ranges(self) -> List<Range> {
  // Every key is in some range, and no two ranges overlap.
  claim every key: Key {
    any range in result { range.first <= key <= range.last }
  }

  claim every i in 0..result.size {
    every j in i + 1..result.size { result[i].last < result[j].first }
  }

  @copier.ranges.list
}

// The keys whose rows differed with no write to explain it, and haven't matched since.
export fn Director.mismatched_keys(self) -> List<Key> {
  claim every key: Key {
    result.has(key) == (@copier.differed.has(key) and not @is_verified(key))
  }

  @copier.mismatched_keys()
}

// The keys that have wasted `max_tries` tries and aren't verified yet, in key order. A key wastes a
// try when a job ends with it raced or differing, or when it's the `first` of a job that fails.
export fn Director.stuck_keys(self) -> List<StuckKey> {
  claim every i in 1..result.size { result[i - 1].key < result[i].key }

  @copier.tries.stuck(@pacer.pacing.max_tries)
}
