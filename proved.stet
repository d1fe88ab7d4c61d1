// Proves rules about whole migrations. Each part pairs a real director with a model of what the
// tool and its database have done, and claims that some harm never comes of any sequence of calls.

part proved/holds
part proved/lag
part proved/mismatches
part proved/restarts
part proved/rests
part proved/rows
part proved/stuck
part proved/tables
part proved/waits

import ./cutover {
  Batch, Cause, Change, Coverage, Director, FreezeId, FreezeLimits, Health, Interval, Job, JobId,
  Key, LogSpan, OpenTables, Order, Pacing, Position, ResumeRefusal, Setback, StuckKey, Time,
}
import ./src/pacer { Pacer }

// Anything that the tool can tell the director.
pub type Report =
  | changes(Batch)
  | applied(Position)
  | health(Health)
  | copied(Coverage)
  | compared(coverage: Coverage, differing: List<Key>, log_wait: Interval?)
  | job_failed(JobId)
  | frozen(freeze: FreezeId, frozen_at: Position)
  | switched(FreezeId)
  | switch_canceled(FreezeId)
  | reopened(FreezeId)
  | hold
  | release

fn deliver(edit director: Director, report: Report, now: Time) {
  // A report that hung would keep the tool from asking for orders, perhaps while writes are frozen.
  claim terminates

  match report {
    :changes(batch) => director.report_changes(batch)
    :applied(through) => director.report_applied(through)
    :health(health) => director.report_health(health)
    :copied(coverage) => director.report_copied(coverage, now)
    :compared(coverage, differing, none) => director.report_compared(coverage, differing, now)
    :compared(coverage, differing, some(log_wait)) =>
      director.report_compared_with_wait(coverage, differing, log_wait, now)
    :job_failed(job) => director.report_job_failed(job, now)
    :frozen(freeze, frozen_at) => director.report_frozen(freeze, frozen_at)
    :switched(freeze) => director.report_switched(freeze)
    :switch_canceled(freeze) => director.report_switch_canceled(freeze)
    :reopened(freeze) => director.report_reopened(freeze, now)
    :hold => director.hold()
    :release => director.release()
  }
}
