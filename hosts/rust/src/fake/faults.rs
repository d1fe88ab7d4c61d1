//! What a test can make go wrong in the fake database.

use std::time::Duration;

/// A kind of reading that a fault can block.
#[derive(Clone, Copy, PartialEq)]
pub enum Read {
    Lag,
    Log,
    Chunk,
}

/// A moment at which the tool can be killed.
#[derive(Clone, Copy, Debug, PartialEq)]
pub enum Death {
    /// With a chunk's rows deleted from the new table, and not yet replaced.
    InCopy,
    /// With half of a checkpoint written.
    InSave,
    /// Just after closing the old table.
    InFreeze,
    /// Just after opening the new table.
    AfterSwitch,
}

/// How many times each thing should go wrong.
#[derive(Default)]
pub struct Faults {
    pub lagging_readings: u32,
    pub failed_copies: u32,
    /// Copies that silently drop a row.
    pub lossy_copies: u32,
    /// This many of the jobs' statements run before the next two faults begin.
    pub prompt_job_statements: u32,
    /// Jobs' statements that block until they're interrupted, and do nothing.
    pub stalled_job_statements: u32,
    /// Jobs' statements that block until they're interrupted, and then work after all.
    pub late_job_statements: u32,
    /// Freezes that close the old table, block until they're interrupted, and give no answer.
    pub stalled_freezes: u32,
    /// Freezes that block until they're interrupted, and then work after all.
    pub late_freezes: u32,
    /// Switches that block until they're interrupted, and do nothing.
    pub stalled_switches: u32,
    /// Switches that block until they're interrupted, and then work after all.
    pub late_switches: u32,
    /// Switches that work, but give no answer.
    pub unanswered_switches: u32,
    /// Switches that begin just as a session that the freeze missed sets row 2 to 999.
    pub stray_writes: u32,
    /// These block during the first freeze, until the old table reopens.
    pub blocked_in_freeze: Option<Read>,
    /// Each read of the log takes this long to reach the database, and as long to come back.
    pub log_delay: Duration,
    /// The log is trimmed as far as each read went, even before the answer has come back.
    pub trims_log_once_read: bool,
}

/// Uses up one fault, if any is left.
pub(super) fn strikes(remaining: &mut u32) -> bool {
    let is_due = *remaining > 0;
    *remaining -= u32::from(is_due);
    is_due
}
