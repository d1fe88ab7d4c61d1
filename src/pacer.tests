fn Pacer.measure(edit self, replica_lag: Duration, now: Time) {
  @note_health(Health { measured_at: now, replica_lag, log_end: 0 })
}

// Has chunks of 1,000 rows, and a job that started at 10s.
fn working() -> Pacer {
  var pacer = Pacer { pacing: Pacing {}, copy_rows: 1000, compare_rows: 1000 }
  pacer.measure(0s, 10s)
  pacer.job_started(10s)
  pacer
}

fn rows_after(took: Duration, was_full: Bool) -> RowCount {
  var pacer = working()
  pacer.job_finished(:copying, was_full, 10s + took)
  pacer.chunk_rows(:copying)
}

test "a quick chunk grows toward the target time, but at most doubles, and only if it was full" {
  expect rows_after(500ms, was_full: true) == 1000
  expect rows_after(400ms, was_full: true) == 1250
  expect rows_after(each(100ms, 0s), was_full: true) == 2000
  expect rows_after(100ms, was_full: false) == 1000
}

test "a slow chunk shrinks at once, down to the smallest size" {
  expect rows_after(2s, each(true, false)) == 250
  expect rows_after(1h, was_full: true) == 100
}

test "chunks start at the smallest size, and grow to the largest" {
  max_rows = each(50_000, Int.max_value())
  var pacer = Pacer.new(Pacing { max_rows })
  pacer.measure(0s, 0s)
  for _ in 0..64 { pacer.job_finished(:comparing, true, 1ms) }
  expect pacer.chunk_rows(:comparing) == max_rows
  expect pacer.chunk_rows(:copying) == 100
}

test "some lag halves the chunk, and adds a rest as long as the job" {
  var pacer = working()
  pacer.measure(1001ms, 10s)
  pacer.job_finished(:copying, true, 10.2s)
  expect pacer.chunk_rows(:copying) == 500
  expect pacer.reason_to_wait(10.399s) == :resting
  expect pacer.reason_to_wait(10.4s) is none
}

test "lag of exactly slow_lag slows nothing" {
  var pacer = working()
  pacer.measure(1s, 10s)
  pacer.job_finished(:copying, true, 10.2s)
  expect pacer.chunk_rows(:copying) == 2000 and pacer.reason_to_wait(10.2s) is none
}

test "work stops while the lag is over the limit" {
  var pacer = working()
  pacer.measure(5001ms, 10s)
  expect pacer.reason_to_wait(10s) == :replicas_lagging
  pacer.measure(5s, 11s)
  expect pacer.reason_to_wait(11s) is none
}

test "work stops if the reading is missing, old or dated ahead" {
  expect Pacer.new(Pacing {}).reason_to_wait(0s) == :health_unknown
  expect working().reason_to_wait(each(15.001s, 9.999s, 4.999s)) == :health_unknown
  expect working().reason_to_wait(15s) is none
}

test "a failed job halves the chunk, and is followed by a pause" {
  var pacer = working()
  pacer.job_failed(:comparing, 11s)
  expect pacer.chunk_rows(:comparing) == 500
  expect pacer.reason_to_wait(11.999s) == :job_failed
  expect pacer.reason_to_wait(12s) is none
}

test "a job that seems to end before it began still gets its rest" {
  var pacer = working()
  pacer.drop_misdated_and_old_readings(1s)
  pacer.measure(2s, 1s)
  pacer.job_finished(:copying, true, 1s)
  expect pacer.reason_to_wait(1.499s) == :resting
  expect pacer.reason_to_wait(1.5s) is none
}

test "dropping a misdated reading doesn't cancel the rest that it called for" {
  var pacer = working()
  pacer.measure(2s, 11s)
  pacer.drop_misdated_and_old_readings(10.1s)
  pacer.job_finished(:copying, true, 10.2s)
  pacer.measure(2s, 10.2s)
  expect pacer.chunk_rows(:copying) == 500 and pacer.reason_to_wait(10.399s) == :resting
}
