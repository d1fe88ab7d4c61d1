import ./ranges { Range }

// Starts the next job, which may read the old table from position 100 on.
fn Copier.next_job(edit self) -> Job { (@start_job(_ => 10, 100) else panic("no job")).job }

fn Copier.write(edit self, key: Key, position: Position) {
  @note_writes([Change { position, key }])
}

fn Copier.states(self, keys: [Key]) -> List<State> { keys.map(key => @ranges.state_of(key)) }

test "a copy covers the keys up to the last that it reports" {
  var copier = Copier.new()
  job = copier.next_job()
  expect job == Job { id: 1, first: min_key, last: max_key, max_rows: 10, not_before: 100 }
  copier.finish_copy(Coverage { job: job.id, last: 50, snapshot: 100 })
  expect copier.ranges.list == [
    Range { first: min_key, last: 50, state: :copied },
    Range { first: 51, last: max_key, state: :uncopied },
  ]
}

test "a key races with a copy only if it was covered, and written after the snapshot" {
  var copier = Copier.new()
  job = copier.next_job()
  copier.write(10, 105)
  copier.write(20, 106)
  copier.write(20, 101)
  copier.write(50, 107)
  copier.write(51, 108)
  copier.finish_copy(Coverage { job: job.id, last: 50, snapshot: 105 })
  expect copier.states([10, 19, 20, 21, 50, 51])
    == [:copied, :copied, :raced, :copied, :raced, :uncopied]
}

test "a bad report is refused, and leaves the job open" {
  var copier = Copier.new()
  copier.ranges = {
    var ranges = Ranges.new()
    ranges.mark(51, max_key, :verified)
    ranges
  }

  id = copier.next_job().id
  expect copier.finish_copy(Coverage { job: id + 1, last: 50, snapshot: 100 }) fails :no_such_job
  expect copier.finish_copy(Coverage { job: id, last: 51, snapshot: 100 }) fails :key_outside_job(
    51
  )
  expect copier.finish_copy(Coverage { job: id, last: 50, snapshot: 99 }) fails :snapshot_before(
    100
  )
  expect copier.abandon_job(id + 1) fails :no_such_job

  copier.finish_copy(Coverage { job: id, last: 50, snapshot: 100 })
  expect copier.finish_copy(Coverage { job: id, last: 50, snapshot: 100 }) fails :no_such_job
}

test "an abandoned job is ordered again under a new id" {
  var copier = Copier.new()
  job = copier.next_job()
  copier.abandon_job(job.id)
  expect copier.next_job() == Job { ..job, id: job.id + 1 }
}

// Has copied the keys up to 50, and opened job 2 to compare them.
fn comparing_to_50() -> Copier {
  var copier = Copier.new()
  copier.finish_copy(Coverage { job: copier.next_job().id, last: 50, snapshot: 100 }) catch _ {
    panic("refused")
  }

  _ = copier.next_job()
  copier
}

test "a comparison verifies only the keys that matched and weren't written meanwhile" {
  var copier = comparing_to_50()
  copier.write(10, 106)
  copier.write(20, 106)
  copier.write(35, 105)
  _ = copier.finish_comparison(Coverage { job: 2, last: 40, snapshot: 105 }, [30, 20], 106)
  expect copier.mismatched_keys() == [30]
  expect copier.states([9, 10, 20, 30, 35, 40, 41, 51])
    == [:verified, :raced, :raced, :differs, :verified, :verified, :copied, :uncopied]
}

test "a difference that a write explains isn't a real one" {
  var copier = comparing_to_50()
  copier.write(20, 106)
  _ = copier.finish_comparison(Coverage { job: 2, last: 50, snapshot: 105 }, [20], 106)
  expect copier.mismatched_keys().is_empty()
}

test "a comparison is refused if it's ahead of the applied changes, or strays from its job" {
  var copier = comparing_to_50()
  coverage = Coverage { job: 2, last: 40, snapshot: 105 }
  expect copier.finish_comparison(coverage, [], 104) fails :applied_only_to(104)
  expect copier.finish_comparison(coverage, [41], 105) fails :key_outside_job(41)
  expect copier.finish_copy(coverage) fails :no_such_job
}

test "a copy can't be passed off as a comparison" {
  var copier = Copier.new()
  coverage = Coverage { job: copier.next_job().id, last: 50, snapshot: 100 }
  expect copier.finish_comparison(coverage, [], 100) fails :no_such_job
}

test "a key that keeps racing is put off until the sweep comes round again" {
  var copier = comparing_to_50()
  copier.write(50, 101)
  _ = copier.finish_comparison(Coverage { job: 2, last: 50, snapshot: 100 }, [], 101)

  retry = copier.next_job()
  expect (retry.first, retry.last) == (50, 50)
  copier.write(50, 102)
  copier.finish_copy(Coverage { job: retry.id, last: 50, snapshot: 101 })

  rest = copier.next_job()
  expect (rest.first, rest.last) == (51, max_key)
  copier.finish_copy(Coverage { job: rest.id, last: max_key, snapshot: 102 })
  coverage = Coverage { job: copier.next_job().id, last: max_key, snapshot: 102 }
  _ = copier.finish_comparison(coverage, [], 102)
  expect copier.next_job().first == 50
}

// Copies all of the next range, and compares it.
fn Copier.copy_and_compare(edit self, differing: [Key]) -> Key? {
  job = @next_job()
  @finish_copy(Coverage { job: job.id, last: job.last, snapshot: 100 })
  coverage = Coverage { job: @next_job().id, last: job.last, snapshot: 100 }
  @finish_comparison(coverage, differing, 100)
}

test "a key that differed isn't left for the freeze, and is named if it differs again" {
  var copier = Copier.new()
  expect copier.copy_and_compare([7, 7]) is none
  expect not copier.is_nearly_done(10, max_tries: 10)
  expect copier.copy_and_compare([7]) == 7
  expect copier.mismatched_keys() == [7]

  expect copier.copy_and_compare([]) is none
  expect copier.mismatched_keys().is_empty() and copier.is_nearly_done(0, max_tries: 10)
}

test "a range whose job fails doesn't hold up the rest" {
  var copier = comparing_to_50()
  copier.abandon_job(2)
  expect copier.next_job().first == 51
}

test "a key that races with its comparison doesn't hold up the rest" {
  var copier = comparing_to_50()
  copier.write(min_key, 101)
  _ = copier.finish_comparison(Coverage { job: 2, last: 50, snapshot: 100 }, [], 101)
  expect copier.next_job().first == 51
}

test "a key that keeps racing doesn't starve its neighbor in the same range" {
  var copier = comparing_to_50()
  for key in [49, 50] { copier.write(key, 101) }
  _ = copier.finish_comparison(Coverage { job: 2, last: 50, snapshot: 100 }, [], 101)
  retry = copier.next_job()
  copier.write(49, 102)
  copier.finish_copy(Coverage { job: retry.id, last: 49, snapshot: 101 })
  expect copier.next_job().first == 50
}
