// The settings that the tool's operator chooses.

import ./copier { RowCount }

pub type Interval = Duration where it >= 0s

// How hard the database may be worked.
pub data Pacing {
  // The size of the first chunk, and of the smallest.
  min_rows: RowCount = 100,
  max_rows: RowCount = 50_000,
  // Chunks are sized to take about this long.
  chunk_time: Interval = 500ms,
  // With more replica lag than this, each job is followed by an equally long rest, and halves the
  // size of the next.
  slow_lag: Interval = 1s,
  // With more replica lag than this, no job or freeze is started.
  max_lag: Interval = 5s,
  // A health reading is trusted for this long.
  max_health_age: Interval = 5s,
  // How long to wait after a job fails, or a row still differs although it was recopied.
  retry_pause: Interval = 1s,
}
  where min_rows <= max_rows, "min_rows can't be more than max_rows",
    slow_lag <= max_lag, "slow_lag can't be more than max_lag"
