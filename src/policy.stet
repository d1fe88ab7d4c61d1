// The settings that the tool's operator chooses.

import ./copier { RowCount }
import ./tries { TryCount }

pub type Interval = Duration where it >= 0s

// How hard the database may be worked.
pub data Pacing {
  // The size of the first chunk, and of the smallest.
  min_rows: RowCount = 100,
  max_rows: RowCount = 50_000,
  // Chunks are sized to take about this long.
  chunk_time: Interval = 500ms,
  // With more replica lag than this, each job is followed by an equally long rest, and halves the
  // size of the next.
  slow_lag: Interval = 1s,
  // With more replica lag than this, no job or freeze is started.
  max_lag: Interval = 5s,
  // A health reading is trusted for this long.
  max_health_age: Interval = 5s,
  // How long to wait after a job fails, or a row still differs although it was recopied. It also
  // spaces out the jobs on leftover keys while they wait for a freeze.
  retry_pause: Interval = 1s,
  // A key that has wasted this many tries is stuck until it's verified. It's still retried.
  max_tries: TryCount = 10,
  // A job that hasn't been reported this long after its order is overdue.
  job_timeout: Duration = 60s,
}
  where min_rows <= max_rows, "min_rows can't be more than max_rows",
    slow_lag <= max_lag, "slow_lag can't be more than max_lag",
    job_timeout > 0s, "job_timeout has to be more than zero"

// When writes may be frozen, and for how long.
pub data FreezeLimits {
  // A freeze is given up this long after it was ordered.
  max_freeze: Duration,
  // A freeze starts only when the applied changes are within this many positions of the log's end.
  max_backlog: u64,
  // A freeze may start with this many keys unverified, so that rows which are written all the time
  // can be finished in it. Each may need a copy and a comparison before `max_freeze` is over.
  max_leftover_keys: Size = 16,
  // How long the application is left alone after a freeze has been given up.
  cooldown: Interval = 30s,
} where max_freeze > 0s, "max_freeze has to be more than zero"
