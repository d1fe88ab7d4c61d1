// Proves that no write is lost: when the switch is ordered, the new table has each row as the
// application left it.
//
// It follows one key, which may be any, through any history of writes. A copy may put anything at
// all in the row, and other calls may come between a comparison's reading and its report. Each
// `return` below skips a step that a tool which obeys orders and tells the truth wouldn't take.
// The tool may store a checkpoint, or die, between any two steps.

part of proved

pub type Row {
  director: Director,
  key: Key,
  // Where the row is inserted, updated or deleted in the change log, both so far and later.
  writes: List<Position>,
  // The new table has the row as it was at this position. It's none if the row is anything else.
  version: Position? = none,
  // How far the tool has really applied the change log.
  followed: Position,
  // The job that the tool is running, if the key is one of its keys.
  copying: JobId? = none,
  comparing: JobId? = none,
  // The snapshot at which that comparison found the row the same in both tables.
  matched_at: Position? = none,
  // The director as it was at the latest stored checkpoint.
  saved: Director,
  // Where the log ended at the latest restart. Earlier runs may have applied it that far.
  restarted_at: Position = 0,
}
  // This is why. A verified row is up to date, unless a write is about to be applied again. So is
  // one that matched, unless the director knows of a write since.
  claim if @director.is_verified(@key) {
    @is_as_of(@followed) or any write in @writes { @followed < write <= @restarted_at }
  }
  claim if @matched_at is some(snapshot) {
    @comparing is not none and (@is_as_of(@followed) or @director.job_missed(@key, snapshot))
  }
  claim @director.applied() <= @followed <= @director.log.reported
  claim every write in @writes {
    write <= @director.log.last_change or write > @director.log.reported
  }
  claim if @director.phase() is :draining(frozen_at) | :switching(frozen_at) {
    frozen_at >= @restarted_at
  }
  // The checkpoint never says that more is done than is.
  claim if @saved.is_verified(@key) { @director.is_verified(@key) }
  claim @saved.applied() <= @followed
  claim every write in @writes { write <= @saved.log.last_change or write > @saved.applied() }
  // The director and the tool agree on the job, and each write since its order is remembered.
  claim if @director.copier.open is some(open) and open.job.first <= @key <= open.job.last {
    match open.task {
      :copying => @copying == open.job.id and @comparing is none
      :comparing => @comparing == open.job.id and @copying is none
    }
  } else {
    @copying is none and @comparing is none
  }
  claim if @director.copier.open is some(open) and open.job.first <= @key <= open.job.last {
    every write in @writes {
      if open.job.not_before < write <= @director.log.reported {
        open.missed_write(@key, write - 1)
      }
    }
  }

// The new table has the row just as the old one had it at a position.
spec fn Row.is_as_of(self, position: Position) -> Bool {
  @version is some(version) and every write in @writes { (write <= version) == (write <= position) }
}

pub fn Row.new(
  key: Key,
  writes: [Position],
  start: Position,
  pacing: Pacing,
  limits: FreezeLimits,
) -> Row {
  director = Director.new(start, pacing, limits)
  Row { director, key, writes, followed: start, saved: director }
}

pub fn Row.save(edit self) { @saved = @director }

// The row stays as the earlier run left it. The log may have been trimmed, but not rewound.
pub fn Row.restart(edit self, restart: Restart) {
  if not @may_restart(restart) { return }
  @director = restart.resume(@saved, restart.name)
  @restarted_at = restart.log.last
  @followed = @director.applied()
  @copying = none
  @comparing = none
  @matched_at = none
}

fn Row.may_restart(self, restart: Restart) -> Bool {
  restart.log.last >= max(@followed, @restarted_at)
}

pub fn Row.obey(edit self, now: Time) -> Order {
  // After a restart, `Done` counts once the log has been read to its end.
  claim if result is :switch(_, _)
      or (result is :done and @director.log.reported >= @restarted_at) {
    @director.phase() is :switching(frozen_at) | :switched(frozen_at) and @is_as_of(frozen_at)
  }

  order = @director.next_order(now)
  match order {
    :copy_rows(job) if job.first <= @key <= job.last => @copying = job.id
    :compare_rows(job) if job.first <= @key <= job.last => @comparing = job.id
    else => {}
  }

  order
}

// Applies more of the change log. Each change replaces the whole row.
pub fn Row.follow(edit self, through: Position) {
  if not @followed <= through <= @director.log.reported { return }
  if @writes.any(write => @followed < write <= through) { @version = through }
  @followed = through
}

pub fn Row.overwrite(edit self, version: Position?) {
  if @copying is none { return }
  @version = version
}

// A comparison reads a snapshot that its job allows, and waits until that has been applied.
fn Row.may_compare(self, snapshot: Position) -> Bool {
  @comparing is not none
    and @director.copier.open is some(open)
    and open.job.not_before <= snapshot <= @followed
}

pub fn Row.compare(edit self, snapshot: Position) {
  if not @may_compare(snapshot) { return }
  is_same =
    @version is some(version) and @writes.all(write => (write <= version) == (write <= snapshot))
  @matched_at = if is_same { snapshot } else { none }
}

pub fn Row.report(edit self, report: Report, now: Time) {
  if not @is_truthful(report) { return }
  deliver(edit @director, report, now)
  if report is :copied(_) | :compared(_, _, _) | :job_failed(_) {
    @copying = none
    @comparing = none
    @matched_at = none
  }
}

// This is all that's assumed of the reports.
fn Row.is_truthful(self, report: Report) -> Bool {
  match report {
    :changes(batch) => @writes.all(
      write => not batch.after < write <= batch.through
        or batch.changes.has(Change { position: write, key: @key })
    )
    :applied(through) => through <= @followed
    :frozen(_, frozen_at) => frozen_at >= @restarted_at
    :compared(coverage, differing, _) if @comparing == coverage.job and @key <= coverage.last =>
      differing.has(@key) or @matched_at == coverage.snapshot
    else => true
  }
}
