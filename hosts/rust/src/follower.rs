//! Follows the change log, and applies the old table's writes to the new one.

use crate::database::LogTrimmed;
use crate::shared::Shared;
use crate::threads::POLL_INTERVAL;
use crate::Result;
use std::thread;
use stet_cutover::{Batch, Change, Phase};

/// Begins at the director's applied position, and ends once it has read as far as the switch.
pub fn follow_log(shared: &Shared) -> Result<()> {
    let mut after = shared.director().applied()?;
    let mut is_last_read = false;
    while !is_last_read && !shared.is_stopping() {
        is_last_read = matches!(shared.director().phase()?, Phase::Switched { .. });

        // A batch ends where the reading did. If it ended at this table's last change, the
        // other tables' entries would look like a backlog that never drains.
        let (writes, through) = shared.database.read_log(after).map_err(|LogTrimmed| {
            format!("the change log no longer reaches back to position {after}")
        })?;
        let changes = writes
            .iter()
            .map(|write| Change { position: write.position, key: write.key })
            .collect();

        // The director has to hear of a change before it's applied.
        shared.director().report_changes(&Batch { after, through, changes })?;
        if !writes.is_empty() && !wait_until_safe_to_apply(shared)? {
            break;
        }
        shared.database.apply(&writes);
        shared.director().report_applied(through)?;
        after = through;
        thread::sleep(POLL_INTERVAL);
    }
    Ok(())
}

/// A write that got past the freeze could replace a newer one in a table that may be open.
/// Returns false if the reported changes are never to be applied.
fn wait_until_safe_to_apply(shared: &Shared) -> Result<bool> {
    while !shared.is_stopping() {
        let phase = shared.director().phase()?;
        match phase {
            Phase::Switching { .. } | Phase::Canceling { .. } => thread::sleep(POLL_INTERVAL),
            Phase::Switched { .. } => break,
            // No switch will be ordered until they're applied.
            _ => return Ok(true),
        }
    }
    Ok(false)
}
