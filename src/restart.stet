// What the tool finds when it starts again, and whether a checkpoint fits that.

must only panic explicitly

import ./change_log { Position }
import ./handover { Phase }

// Which tables accept the application's writes.
pub data OpenTables { is_old_open: Bool, is_new_open: Bool }

// The first and last positions from which the change log can be followed.
pub data LogSpan { first: Position, last: Position }

// Why a migration can't be resumed. The first of these that fits is given.
pub type ResumeRefusal =
  // The bytes are cut short, lengthened, altered, or no checkpoint at all.
  | damaged
  // The checkpoint has another name.
  | another_migration
  // Both tables are open, or the new one isn't as the checkpoint's migration could have left it.
  | wrong_tables
  // The log can't be followed from the checkpoint's applied position.
  | log_gone

ResumeRefusal is Shown {
  fn text(self) -> Text {
    match self {
      :damaged => "the checkpoint is damaged"
      :another_migration => "the checkpoint is of another migration"
      :wrong_tables => "the wrong tables are open for the checkpoint"
      :log_gone => "the change log can no longer be followed from the checkpoint"
    }
  }
}

// `phase` is the checkpoint's. The earlier run may have gone on to freeze or reopen the old table,
// but it only opens the new one after storing a checkpoint of the switch.
pub fn OpenTables.may_follow(self, phase: Phase) -> Bool {
  not (@is_old_open and @is_new_open) and match phase {
    :live | :freezing | :draining(_) | :reopening(_) => not @is_new_open
    :switching(_) | :canceling(_, _) => true
    :switched(_) => @is_new_open
  }
}
