// Hands out one job at a time, and judges each report by the writes that were made meanwhile.
//
// A copy reads a row and writes it later. If a change to that row is applied in between, the copy
// puts the old value back. The tool reports each change before it applies it, so every change that
// could have done this is known by the time that the copy is reported.

must only panic explicitly

import ./change_log { Change, Position }
import ./ranges { Key, Range, Ranges, State, max_key, min_key, unverified_keys }
import ./refusal { Refusal }
import ./tries { KeyTries, Tries, TryCount }

pub type JobId = Int
pub type RowCount = Int where it >= 1

// A chunk of the table: the old table's first `max_rows` rows with keys from `first` to `last`.
pub data Job {
  id: JobId,
  first: Key,
  last: Key,
  max_rows: RowCount,
  // Read the old table at this position or later. Check that even on the primary, since a commit
  // can be in the log before readers see it.
  not_before: Position,
}

// What a finished job covered.
pub data Coverage {
  job: JobId,
  // The last row's key if the job stopped at `max_rows`, and otherwise the job's own `last`.
  last: Key,
  // The rows that were read from the old table had every change up to this position. If they had
  // later ones too, no write is lost, but a good row may be taken for a mismatch.
  snapshot: Position,
}

pub type Task = copying | comparing

pub data OpenJob {
  job: Job,
  task: Task,
  // The latest change to each of the job's keys that has been reported since it was ordered.
  writes: Map<Key, Position>,
}

pub type Copier {
  pub readonly ranges: Ranges,
  pub readonly open: OpenJob? = none,
  // Every key that has ever differed with no write to explain it.
  pub readonly differed: Set<Key> = Set(),
  // Those that have done so in more than one comparison.
  pub readonly differed_again: Set<Key> = Set(),
  pub readonly tries: Tries,
  // The latest snapshot that has been copied, which may be ahead of the reported changes.
  pub readonly copied_through: Position = 0,
  // Jobs sweep upward from here and then wrap around, so a troublesome key can't starve the rest.
  cursor: Key = min_key,
  pub readonly last_id: JobId = 0,
}
  // Only copied keys are compared, and no copy overwrites a key that's copied or verified.
  claim if @open is some(open) {
    open.job.first <= open.job.last and every key: Key {
      if open.job.first <= key <= open.job.last {
        match open.task {
          :copying => @ranges.state_of(key) is :uncopied | :raced | :differs
          :comparing => @ranges.state_of(key) is :copied
        }
      }
    }
  }
  claim if @open is some(open) and open.task == :comparing {
    open.job.not_before >= @copied_through
  }

// What a checkpoint keeps of a copier. It has plain lists, since a reader of `Ranges` or `Tries`
// would test their claims on every pair of entries.
pub data Progress {
  ranges: List<Range>,
  differed: List<Key>,
  differed_again: List<Key>,
  tries: List<KeyTries>,
  cursor: Key,
  last_id: JobId,
}

table task_for(state: State) -> Task? {
  :uncopied or :raced or :differs => :copying
  :copied                         => :comparing
  :verified                       => none
}

// The key was written after the job read it.
pub spec fn OpenJob.missed_write(self, key: Key, snapshot: Position) -> Bool {
  @writes.get(key) is some(position) and position > snapshot
}

pub fn Copier.new() -> Copier { Copier { ranges: Ranges.new(), tries: Tries.new() } }

pub fn Copier.progress(self) -> Progress {
  Progress {
    ranges: @ranges.list,
    differed: @differed.keys(),
    differed_again: @differed_again.keys(),
    tries: @tries.list,
    cursor: @cursor,
    last_id: @last_id,
  }
}

// Returns none if the progress can't be a copier's.
pub fn Copier.resume(saved: Progress) -> Copier? {
  Copier {
    ranges: try Ranges.resume(saved.ranges),
    differed: Set.of(saved.differed),
    differed_again: Set.of(saved.differed_again),
    tries: Tries.resume(saved.tries),
    cursor: saved.cursor,
    last_id: saved.last_id,
  }
}

// Opens a job on the next range that needs one. Returns none if all of them are verified.
// `known_end` is how far the change log is known to go.
pub fn Copier.start_job(
  edit self,
  chunk_rows: pure fn(Task) -> RowCount,
  known_end: Position,
) -> OpenJob? {
  proved require @open is none
  claim @ranges == old @ranges and identical(@open, result)
  claim (result is none) == @ranges.are_verified()
  claim if result is some(open) {
    open.job.not_before
      == if open.task == :comparing { max(known_end, @copied_through) } else { known_end }
  }

  at = @ranges.index_of(@cursor)
  range = @ranges.list[at..].first_where(range => range.state != :verified)
    else try @ranges.list.first_where(range => range.state != :verified)
  first = if range.first <= @cursor <= range.last { @cursor } else { range.first }
  task = try task_for(range.state)

  // A good copy would seem to differ from a snapshot that's older than its own.
  not_before = if task == :comparing { max(known_end, @copied_through) } else { known_end }

  @last_id += 1
  job = Job { id: @last_id, first, last: range.last, max_rows: chunk_rows(task), not_before }
  @open = OpenJob { job, task, writes: Map() }
  @open
}

pub fn Copier.note_writes(edit self, changes: [Change]) {
  claim @ranges == old @ranges and (@open is none) == (old @open is none)
  claim if old @open is some(before) {
    @open is some(after)
      and after.job == before.job
      and after.task == before.task
      and (every key, position in before.writes {
        after.writes.get(key) is some(p) and p >= position
      })
      and (every change in changes {
        if before.job.first <= change.key <= before.job.last {
          after.writes.get(change.key) is some(p) and p >= change.position
        }
      })
  }

  // No write is made up.
  claim if old @open is some(before) and @open is some(after) {
    every key, position in after.writes {
      before.writes.get(key) == position or changes.has(Change { position, key })
    }
  }

  edit open = @open else return
  for change in changes {
    if open.job.first <= change.key <= open.job.last {
      open.writes[change.key] = max(change.position, open.writes.get(change.key) else 0)
    }
  }
}

// A finished job's keys have had their tries counted by the state that it left them in.
pub spec fn Copier.has_counted_tries(self, before: Tries, first: Key, last: Key) -> Bool {
  every key: Key {
    match @ranges.state_of(key) {
      :raced if first <= key <= last => @tries.has_one_more(before, key, :raced)
      :differs if first <= key <= last => @tries.has_one_more(before, key, :differed)
      :verified if first <= key <= last => @tries.get(key) is none
      else => @tries.get(key) == before.get(key)
    }
  }
}

pub fn Copier.finish_copy(edit self, coverage: Coverage) fails Refusal {
  claim succeeds == (old @open is some(open) and open.task == :copying and open.accepts(coverage))
  claim if fails { identical(self, old self) } else { @open is none }
  claim if succeeds and old @open is some(open) {
    every key: Key {
      @ranges.state_of(key)
        == if not open.job.first <= key <= coverage.last {
          (old @ranges).state_of(key)
        } else if open.missed_write(key, coverage.snapshot) {
          :raced
        } else {
          :copied
        }
    }
  }

  claim if succeeds and old @open is some(open) {
    @has_counted_tries(old @tries, open.job.first, coverage.last)
  }

  open = @reported_job(coverage, :copying)
  raced = open.raced_keys(coverage)

  @open = none
  @copied_through = max(@copied_through, coverage.snapshot)
  @ranges.mark(open.job.first, coverage.last, :copied)
  @ranges.mark_each(raced, :raced)
  @tries.waste(raced, :raced)
  @move_cursor(open.job.first, coverage.last)
}

// Returns a key that differs again although it was recopied, if there is one. `applied` is how far
// the change log has been applied to the new table.
pub fn Copier.finish_comparison(
  edit self,
  coverage: Coverage,
  differing: [Key],
  applied: Position,
) -> Key? fails Refusal {
  claim succeeds
    == (old @open is some(open)
      and open.task == :comparing
      and open.accepts(coverage)
      and coverage.snapshot <= applied
      and every key in differing { open.job.first <= key <= coverage.last })
  claim if fails { identical(self, old self) } else { @open is none }
  claim if succeeds and old @open is some(open) {
    every key: Key {
      @ranges.state_of(key)
        == if not open.job.first <= key <= coverage.last {
          (old @ranges).state_of(key)
        } else if open.missed_write(key, coverage.snapshot) {
          :raced
        } else if differing.has(key) {
          :differs
        } else {
          :verified
        }
    }
  }

  claim if succeeds and old @open is some(open) {
    @has_counted_tries(old @tries, open.job.first, coverage.last)
  }

  claim if succeeds {
    every key: Key {
      differs = differing.has(key) and @ranges.state_of(key) == :differs
      had_differed = (old @differed).has(key)
      @differed.has(key) == (had_differed or differs)
        and @differed_again.has(key)
          == ((old @differed_again).has(key) or (had_differed and differs))
    }
  }

  open = @reported_job(coverage, :comparing)
  if differing.first_where(key => not open.job.first <= key <= coverage.last) is some(key) {
    fail :key_outside_job(key)
  }

  // Otherwise a row could differ just because its change was still on the way.
  if coverage.snapshot > applied { fail :applied_only_to(applied) }
  raced = open.raced_keys(coverage)

  @open = none
  @ranges.mark(open.job.first, coverage.last, :verified)
  @ranges.mark_each(differing, :differs)
  @ranges.mark_each(raced, :raced)
  @move_cursor(open.job.first, coverage.last)

  unexplained = differing.filter(key => @ranges.state_of(key) == :differs)
  @tries.waste(unexplained, :differed)
  @tries.waste(raced, :raced)
  @tries.forget_verified(open.job.first, coverage.last, @ranges)

  repeated = unexplained.filter(key => @differed.has(key))
  @differed.extend(unexplained)
  @differed_again.extend(repeated)
  repeated.first()
}

// The keys that have differed, and haven't matched since.
pub fn Copier.mismatched_keys(self) -> List<Key> {
  claim every key: Key {
    result.has(key) == (@differed.has(key) and @ranges.state_of(key) != :verified)
  }

  @differed.keys().filter(key => @ranges.state_of(key) != :verified)
}

// Whether a freeze could finish what's left. It helps a key that's written too often to get through
// a copy and a comparison, but not one that differs for some other reason.
pub fn Copier.is_nearly_done(self, max_keys: Size, max_tries: TryCount) -> Bool {
  claim result
    == (unverified_keys(@ranges.list) <= max_keys and every key in @differed {
      @ranges.state_of(key) == :verified or @is_only_busy(key, max_tries)
    })

  @ranges.has_few_unverified(max_keys)
    and @mismatched_keys().all(key => @is_only_busy(key, max_tries))
}

// One recopy may well mend this mismatched row, but it's written too often to get one.
fn Copier.is_only_busy(self, key: Key, max_tries: TryCount) -> Bool {
  entry = @tries.get(key) else return false
  entry.tries >= max_tries and entry.cause == :raced and not @differed_again.has(key)
}

// Gives up on the open job. Whatever it wrote is in keys that still wait for a copy.
pub fn Copier.abandon_job(edit self, id: JobId) fails Refusal {
  claim succeeds == (old @open is some(open) and open.job.id == id)
  claim if fails { identical(self, old self) } else { @open is none and @ranges == old @ranges }

  open = @open else fail :no_such_job
  if open.job.id != id { fail :no_such_job }
  @tries.waste([open.job.first], :failed)
  @cursor = key_after(open.job.last)
  @open = none
}

pub spec fn OpenJob.accepts(self, coverage: Coverage) -> Bool {
  coverage.job == @job.id
    and @job.first <= coverage.last <= @job.last
    and coverage.snapshot >= @job.not_before
}

fn Copier.reported_job(self, coverage: Coverage, task: Task) -> OpenJob fails Refusal {
  open = @open else fail :no_such_job
  if open.job.id != coverage.job or open.task != task { fail :no_such_job }
  if not open.job.first <= coverage.last <= open.job.last { fail :key_outside_job(coverage.last) }

  // An older snapshot may lack changes from before the job, whose keys weren't kept.
  if coverage.snapshot < open.job.not_before { fail :snapshot_before(open.job.not_before) }
  open
}

fn OpenJob.raced_keys(self, coverage: Coverage) -> List<Key> {
  claim every key: Key {
    result.has(key)
      == (@job.first <= key <= coverage.last and @missed_write(key, coverage.snapshot))
  }

  var keys = List<Key>()
  for key, position in @writes {
    if @job.first <= key <= coverage.last and position > coverage.snapshot { keys.push(key) }
  }

  keys
}

// Stays where a job went well, so that a copy is compared straight away. Otherwise it skips the
// keys that went badly until the next sweep.
fn Copier.move_cursor(edit self, first: Key, last: Key) {
  range = @ranges.list[@ranges.index_of(first)]
  @cursor = if range.state is :raced | :differs { key_after(min(range.last, last)) } else { first }
}

fn key_after(key: Key) -> Key {
  if key == max_key { min_key } else { key + 1 }
}
