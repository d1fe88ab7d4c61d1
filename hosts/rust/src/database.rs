//! The statements that the tool needs of a database.

use std::collections::BTreeMap;
use std::sync::atomic::{AtomicBool, Ordering};
use std::sync::Arc;
use std::time::Duration;

/// Each method stands for one statement or transaction. Several threads call them at once.
pub trait Database: Sync {
    /// The lag of the slowest replica.
    fn replica_lag(&self) -> Duration;

    /// How far the change log has been trimmed. It can't be followed from before this position.
    fn log_start(&self) -> u64;

    /// Where the change log ends, counting every table's entries.
    fn log_end(&self) -> u64;

    /// Returns the old table's writes after a position, and how far the log was read. The same
    /// statement has to check the log's start, or a trim could come between the check and the read.
    fn read_log(&self, after: u64) -> Result<(Vec<Write>, u64), LogTrimmed>;

    /// Applies the writes to the new table in order, as whole-row upserts and deletes.
    fn apply(&self, writes: &[Write]);

    /// Returns the old table's first `max_rows` rows from `first` to `last`, and the position of
    /// the snapshot that they came from. That mustn't be older than a position which the database
    /// has already returned, or the director may refuse the job's report, which ends the run.
    fn read_old(
        &self,
        first: i64,
        last: i64,
        max_rows: usize,
        interrupt: &Interrupt,
    ) -> Result<(Rows, u64), NoAnswer>;

    /// Returns all of the new table's rows from `first` to `last`.
    fn read_new(&self, first: i64, last: i64, interrupt: &Interrupt) -> Result<Rows, NoAnswer>;

    /// Makes `rows` the new table's only rows from `first` to `last`.
    fn replace_new(
        &self,
        first: i64,
        last: i64,
        rows: Rows,
        interrupt: &Interrupt,
    ) -> Result<(), NoAnswer>;

    /// Closes the old table to the application, and lets its last writes finish. Returns where the
    /// change log then ends.
    fn close_old(&self, interrupt: &Interrupt) -> Result<u64, NoAnswer>;

    /// Opens the old table to the application, if it isn't open already.
    fn reopen_old(&self);

    /// Opens the new table to the application, if it isn't open already.
    fn open_new(&self, interrupt: &Interrupt) -> Result<(), NoAnswer>;

    fn is_old_open(&self) -> bool;

    fn is_new_open(&self) -> bool;
}

/// Each merchant's balance, by the merchant's id.
pub type Rows = BTreeMap<i64, i64>;

/// An entry in the change log. A delete has no balance.
#[derive(Clone, Copy)]
pub struct Write {
    pub position: u64,
    pub key: i64,
    pub balance: Option<i64>,
}

/// A statement gave no answer. It's no longer running, but it may have taken effect.
pub struct NoAnswer;

/// The log no longer reaches back to the position that it was to be read from.
pub struct LogTrimmed;

/// Asks a running statement to stop, as `pg_cancel_backend` does. It may still take effect.
#[derive(Clone, Default)]
pub struct Interrupt(Arc<AtomicBool>);

impl Interrupt {
    pub fn send(&self) {
        self.0.store(true, Ordering::Relaxed);
    }

    pub fn is_sent(&self) -> bool {
        self.0.load(Ordering::Relaxed)
    }
}
