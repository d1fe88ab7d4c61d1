// What the director tells the tool.

import ./ranges { Key }

// How long the tool has been running, by a clock that never goes back, such as Rust's `Instant`.
pub type Time = Duration where it >= 0s

// Why there's nothing to do just now.
pub type Wait =
  // There's no recent health reading.
  | health_unknown
  // The replica lag is over `max_lag`.
  | replicas_lagging
  // The replica lag was over `slow_lag` when the last job ended.
  | resting
  // The last job failed, and `retry_pause` isn't over.
  | job_failed
  // This row differs although it was recopied, which needs a person's attention. It's retried
  // after each `retry_pause`, and there's no freeze until it matches.
  | row_keeps_differing(Key)
