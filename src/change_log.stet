// Follows the old table's change log: how far the tool has read it, and how far it has applied it.

must only panic explicitly

import ./ranges { Key }
import ./refusal { Refusal }

// A place in the change log, such as a PostgreSQL LSN. Later commits have higher positions, and
// there may be gaps between them.
pub type Position = u64

// An insert, update or delete of one row, at the position where it was committed. An update that
// alters a row's key is two changes.
pub data Change { position: Position, key: Key }

// Every change to the old table in one stretch of the log. It may have none.
pub data Batch {
  // Where the previous batch ended.
  after: Position,
  // The last position that this batch covers.
  through: Position,
  changes: List<Change>,
}

pub type ChangeLog {
  // Every change up to here has been reported.
  pub readonly reported: Position,
  // Every change up to here is in the new table.
  pub readonly applied: Position,
  // The position of the latest reported change. `reported` also moves when other tables change.
  pub readonly last_change: Position,
  // Where the log ended when the migration was resumed, or 0 if it never was.
  pub readonly resumed_at: Position = 0,
}
  claim @applied <= @reported and @last_change <= max(@reported, @resumed_at)

pub fn ChangeLog.new(start: Position) -> ChangeLog {
  ChangeLog { reported: start, applied: start, last_change: start }
}

// The changes after `applied` have to be reported and applied again.
pub fn ChangeLog.resume(applied: Position, last_change: Position, log_end: Position) -> ChangeLog {
  ChangeLog {
    reported: applied,
    applied,
    last_change: min(last_change, log_end),
    resumed_at: log_end,
  }
}

pub fn ChangeLog.known_end(self) -> Position { max(@reported, @resumed_at) }

pub fn ChangeLog.report(edit self, batch: Batch) fails Refusal {
  claim succeeds
    == (batch.after == old @reported
      and batch.after <= batch.through
      and every change in batch.changes { batch.after < change.position <= batch.through })
  claim if fails { self == old self }
  claim if succeeds { @reported == batch.through }
  claim if succeeds {
    every change in batch.changes { change.position <= @last_change }
  }

  claim @applied == old @applied and @last_change >= old @last_change

  // A gap would lose changes. A repeat is refused too, since applying it would put old values back
  // in rows that count as up to date.
  if batch.after != @reported { fail :batch_must_follow(@reported) }
  if batch.through < batch.after
      or batch.changes.any(change => not batch.after < change.position <= batch.through) {
    fail :malformed_batch
  }

  @reported = batch.through
  for change in batch.changes { @last_change = max(@last_change, change.position) }
}

// An acknowledgment that was overtaken by a later one is still true, so it's accepted.
pub fn ChangeLog.acknowledge(edit self, through: Position) fails Refusal {
  claim succeeds == (through <= @reported)
  claim @applied == if succeeds { max(old @applied, through) } else { old @applied }
  claim @reported == old @reported and @last_change == old @last_change

  if through > @reported { fail :reported_only_to(@reported) }
  @applied = max(@applied, through)
}
