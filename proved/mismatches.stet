// Proves that there are no false alarms: a row that's always copied correctly is never said to
// differ, however it's written meanwhile, and however far behind the log's reader or a replica is.
//
// It's the row of rows.stet, with a tool that also copies and compares without mistakes.

part of proved

pub type SoundRow {
  row: Row,
  // The snapshot that the running copy has put in the new table.
  copied_at: Position? = none,
  // The snapshot at which the running comparison found the row different.
  differed_at: Position? = none,
}
  claim not @row.director.copier.differed.has(@row.key)
  claim not @row.saved.copier.differed.has(@row.key)
  // This is why. A copied row can only be ahead of a comparison by a write that the director knows.
  claim if @differed_at is some(snapshot) {
    @row.comparing is not none and @row.director.job_missed(@row.key, snapshot)
  }
  claim if @row.director.copier.ranges.state_of(@row.key) == :copied { @row.is_fit_to_compare() }
  claim if @copied_at is some(snapshot) {
    @row.copying is not none and (@row.version == snapshot or @row.is_as_of(@row.followed))
  }

// The row has every write that's been applied, and only writes that a comparison will know of.
spec fn Row.is_fit_to_compare(self) -> Bool {
  @version is some(version) and every write in @writes {
    if write <= version {
      write <= max(@director.log.reported, @director.copier.copied_through)
    } else {
      write > @followed
    }
  }
}

pub fn SoundRow.new(
  key: Key,
  writes: [Position],
  start: Position,
  pacing: Pacing,
  limits: FreezeLimits,
) -> SoundRow {
  SoundRow { row: Row.new(key, writes, start, pacing, limits) }
}

pub fn SoundRow.obey(edit self, now: Time) -> Order { @row.obey(now) }

pub fn SoundRow.save(edit self) { @row.save() }

pub fn SoundRow.restart(edit self, restart: Restart) {
  if not @row.may_restart(restart) { return }
  @row.restart(restart)
  @copied_at = none
  @differed_at = none
}

pub fn SoundRow.mismatched_keys(self) -> List<Key> {
  claim not result.has(@row.key)

  @row.director.mismatched_keys()
}

pub fn SoundRow.follow(edit self, through: Position) { @row.follow(through) }

pub fn SoundRow.copy_from(edit self, snapshot: Position) {
  if @row.copying is none { return }
  @row.overwrite(snapshot)
  @copied_at = snapshot
}

pub fn SoundRow.compare(edit self, snapshot: Position) {
  if not @row.may_compare(snapshot) { return }
  @row.compare(snapshot)
  @differed_at = if @row.matched_at is none { snapshot } else { none }
}

pub fn SoundRow.report(edit self, report: Report, now: Time) {
  if not @row.is_truthful(report) or not @is_exact(report) { return }
  @row.report(report, now)
  if report is :copied(_) | :compared(_, _, _) | :job_failed(_) {
    @copied_at = none
    @differed_at = none
  }
}

// A job's report gives the snapshot that was really read, and lists only rows that differed.
fn SoundRow.is_exact(self, report: Report) -> Bool {
  match report {
    :copied(coverage) if @row.copying == coverage.job and @row.key <= coverage.last =>
      @copied_at == coverage.snapshot
    :compared(coverage, differing, _) if differing.has(@row.key) =>
      @differed_at == coverage.snapshot
    else => true
  }
}
