// What the director tells the tool.

import ./copier { Job, JobId }
import ./change_log { Position }
import ./handover { FreezeId, Setback }
import ./ranges { Key }

// How long the tool has been running, by a clock that never goes back, such as Rust's `Instant`.
pub type Time = Duration where it >= 0s

// What the tool should do next. A job is ordered once. An order that opens or closes a table is
// repeated until it's confirmed, and those have to take effect in the order that they were given.
pub type Order =
  // Read the job's rows from the old table. Then make the new table hold just those rows for the
  // keys that were covered, deleting any others, and call `report_copied`.
  | copy_rows(Job)
  // Read the job's rows from the old table, and wait until the changes up to that snapshot are
  // applied. Then read the same keys from the new table, and call `report_compared_with_wait`.
  // Plain `report_compared` takes the wait for work, so a late log would keep the chunks small.
  | compare_rows(Job)
  // Close the old table to the application, and let the writes that are under way finish. Then
  // call `report_frozen`.
  | freeze(freeze: FreezeId, deadline: Time)
  // Open the new table to the application, and call `report_switched`. A tool that keeps
  // checkpoints has to store one of this switch first.
  | switch(freeze: FreezeId, deadline: Time)
  // Make sure that the switch can no longer take effect, and call `report_switch_canceled`. If it
  // already has, call `report_switched`.
  | cancel_switch(FreezeId)
  // Open the old table to the application again, and call `report_reopened`.
  | reopen(freeze: FreezeId, cause: Setback)
  // Go on reporting changes and health, and ask again shortly.
  | wait(Wait)
  // The switch was made. Report the change log to its end once more, without applying it. If this
  // is still the order, no write got past the freeze, and the migration is complete.
  | done
  // The switch was made, but the old table was written after it was said to be frozen. The changes
  // after that position need a person's attention.
  | diverged(frozen_at: Position)

// Why there's nothing to do just now.
pub type Wait =
  // A job hasn't been reported yet, and isn't overdue.
  | job_running
  // More of the change log has to be applied first.
  | catching_up
  // The last freeze was given up, and its `cooldown` isn't over.
  | cooling_down
  // There's no recent health reading.
  | health_unknown
  // The replica lag is over `max_lag`.
  | replicas_lagging
  // The replica lag was over `slow_lag` when the last job ended.
  | resting
  // The last job failed, and `retry_pause` or the replicas' rest isn't over.
  | job_failed
  // This row differs although it was recopied, which needs a person's attention. It's retried
  // after each `retry_pause`, and there's no freeze until it matches.
  | row_keeps_differing(Key)
  // This job hasn't been reported within `job_timeout`. It stays open, and its report is still
  // accepted. To give up on it, stop it, and call `report_job_failed` once it has ended.
  | job_overdue(JobId)
  // A freeze would begin now if the cutover weren't held. Only `release` is missing.
  | held
