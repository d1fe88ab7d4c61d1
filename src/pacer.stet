// Sizes each chunk by how long the last one took, and holds work back while the replicas lag.

must only panic explicitly

import ./change_log { Position }
import ./copier { JobId, RowCount, Task }
import ./order { Time, Wait }
import ./policy { Interval, Pacing }
import ./ranges { Key }

// A reading of how the database is doing. Of those with one date, the highest lag and the furthest
// `log_end` count, so each replica may have its own.
pub data Health {
  // A reading that's dated later than the `now` of the next `next_order` is dropped.
  measured_at: Time,
  // The lag of the slowest replica that was measured, or zero if there are none.
  replica_lag: Duration,
  // Where the database's change log ends.
  log_end: Position,
}

pub type PauseReason = Wait where it is :resting | :job_failed | :row_keeps_differing(_)
pub data Pause { until: Time, reason: PauseReason }

pub type Pacer {
  pub readonly pacing: Pacing,
  // The worst of the readings that were measured last, which may not have been reported last.
  pub readonly health: Health? = none,
  // A reading that was measured before this is ignored.
  pub readonly readings_from: Time = 0s,
  // The worst of each date's readings. An ignored one is kept until the next order, since the
  // reading that shut it out may then turn out to be dated ahead.
  pub readonly worst_by_date: Map<Time, Health> = Map(),
  pub readonly pause: Pause? = none,
  // Copying a row and comparing it cost different amounts, so each has its own size.
  copy_rows: RowCount,
  compare_rows: RowCount,
  pub readonly job_started_at: Time = 0s,
  // When a leftover key may get its next job.
  retry_due_at: Time = 0s,
}
  claim if @health is some(health) { health.measured_at == @readings_from }
  claim if @health is some(health) { @worst_by_date.get(@readings_from) == health }
  claim every date, _ in @worst_by_date { date <= @readings_from }
  claim @pacing.min_rows <= @copy_rows <= @pacing.max_rows
  claim @pacing.min_rows <= @compare_rows <= @pacing.max_rows

pub fn Pacer.new(pacing: Pacing) -> Pacer {
  Pacer { pacing, copy_rows: pacing.min_rows, compare_rows: pacing.min_rows }
}

pub fn Pacer.chunk_rows(self, task: Task) -> RowCount {
  match task {
    :copying => @copy_rows
    :comparing => @compare_rows
  }
}

pub fn Pacer.note_health(edit self, health: Health) {
  known = @worst_by_date.get(health.measured_at) else health
  worst = Health {
    ..health,
    replica_lag: max(health.replica_lag, known.replica_lag),
    log_end: max(health.log_end, known.log_end),
  }

  @worst_by_date[health.measured_at] = worst

  if health.measured_at < @readings_from { return }
  @health = worst
  @readings_from = health.measured_at
}

pub fn Pacer.drop_misdated_and_old_readings(edit self, now: Time) {
  // A reading that's dated ahead of the clock would shut out every true one until that date. It may
  // have hidden a reading of lag already, so only a new measurement can take its place.
  if @readings_from > now {
    @health = none
    @readings_from = now
  }

  // No earlier date can come to count now, unless the clock goes back.
  latest = @readings_from
  @worst_by_date.retain((date, _) => date == latest)
}

// Returns why the database should be left alone for now, or none if it can take more.
pub fn Pacer.reason_to_wait(self, now: Time) -> Wait? {
  claim (result is none)
    == (@health is some(reading)
      and 0s <= now - reading.measured_at <= @pacing.max_health_age
      and reading.replica_lag <= @pacing.max_lag
      and now >= (@pause?.until else now))

  health = @health else return :health_unknown
  if not 0s <= now - health.measured_at <= @pacing.max_health_age { return :health_unknown }
  if health.replica_lag > @pacing.max_lag { return :replicas_lagging }
  if @pause is some(pause) and now < pause.until { return pause.reason }
  none
}

pub fn Pacer.is_retry_due(self, now: Time) -> Bool { now >= @retry_due_at }

pub fn Pacer.job_started(edit self, now: Time) {
  @job_started_at = now
  @retry_due_at = now + @pacing.retry_pause
}

pub fn Pacer.wait_for_job(self, job: JobId, now: Time) -> Wait {
  if now - @job_started_at >= @pacing.job_timeout { :job_overdue(job) } else { :job_running }
}

// If the clock has gone back, the job's time is unknown, and is assumed to be on target.
fn Pacer.job_time(self, now: Time, excluding: Interval = 0s) -> Duration {
  if now >= @job_started_at {
    max(now - @job_started_at - excluding, 0s)
  } else {
    @pacing.chunk_time
  }
}

// `was_full` says that the job stopped at its `max_rows`. Its `log_wait` counts toward a rest, but
// not toward the next chunk's size.
pub fn Pacer.job_finished(
  edit self,
  task: Task,
  was_full: Bool,
  now: Time,
  log_wait: Interval = 0s,
) {
  took = @job_time(now)
  worked = @job_time(now, excluding: log_wait)
  rows = @chunk_rows(task)

  // A short chunk that was quick says nothing about a larger one.
  ceiling = if was_full { i128(rows) * 2 } else { i128(rows) }
  wanted = min(ceiling, rows_in(@pacing.chunk_time, rows, worked))

  if @may_be_lagging() {
    @resize(task, min(wanted, i128(rows / 2)))
    @pause_until(now + took, :resting)
  } else {
    @resize(task, wanted)
  }
}

// A reading that has been dropped may have been one of lag.
fn Pacer.may_be_lagging(self) -> Bool {
  health = @health else return true
  health.replica_lag > @pacing.slow_lag
}

pub fn Pacer.job_failed(edit self, task: Task, now: Time) {
  @resize(task, @chunk_rows(task) / 2)
  @pause_until(now + @pacing.retry_pause, :job_failed)
  if @may_be_lagging() { @pause_until(now + @job_time(now), :job_failed) }
}

// Recopying this row didn't help, so there's no point in trying again at full speed.
pub fn Pacer.row_keeps_differing(edit self, key: Key, now: Time) {
  @pause_until(now + @pacing.retry_pause, :row_keeps_differing(key))
}

// One pause never cuts another short.
fn Pacer.pause_until(edit self, until: Time, reason: PauseReason) {
  @pause = Pause { until: max(until, @pause?.until else until), reason }
}

// How many rows would take `target`, at the rate of a job that may have been too quick to measure.
fn rows_in(target: Duration, rows: RowCount, took: Duration) -> i128 {
  i128(rows) * target.micros() / max(took.micros(), 1)
}

fn Pacer.resize(edit self, task: Task, wanted: i128) {
  rows = Int(max(i128(@pacing.min_rows), min(wanted, i128(@pacing.max_rows))))
  match task {
    :copying => @copy_rows = rows
    :comparing => @compare_rows = rows
  }
}
