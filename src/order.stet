// What the director tells the tool.

import ./copier { Job }
import ./ranges { Key }

// How long the tool has been running, by a clock that never goes back, such as Rust's `Instant`.
pub type Time = Duration where it >= 0s

// What the tool should do next. A job is ordered once.
pub type Order =
  // Read the job's rows from the old table. Then make the new table hold just those rows for the
  // keys that were covered, deleting any others, and call `report_copied`.
  | copy_rows(Job)
  // Read the job's rows from the old table, and wait until the changes up to that snapshot are
  // applied. Then read the same keys from the new table, and call `report_compared`.
  | compare_rows(Job)
  // Go on reporting changes and health, and ask again shortly.
  | wait(Wait)

// Why there's nothing to do just now.
pub type Wait =
  // A job hasn't been reported yet.
  | job_running
  // More of the change log has to be applied first.
  | catching_up
  // There's no recent health reading.
  | health_unknown
  // The replica lag is over `max_lag`.
  | replicas_lagging
  // The replica lag was over `slow_lag` when the last job ended.
  | resting
  // The last job failed, and `retry_pause` isn't over.
  | job_failed
  // This row differs although it was recopied, which needs a person's attention. It's retried
  // after each `retry_pause`, and there's no freeze until it matches.
  | row_keeps_differing(Key)
