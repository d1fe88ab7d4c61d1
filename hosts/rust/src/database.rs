//! A database in memory. Each method stands for a statement or a transaction on a real one.

use std::collections::BTreeMap;
use std::sync::{Mutex, MutexGuard};
use std::thread::sleep;
use std::time::Duration;

/// Each merchant's balance, by the merchant's id.
pub type Rows = BTreeMap<i64, i64>;

/// An entry in the change log. A delete has no balance.
#[derive(Clone, Copy)]
pub struct Write {
    pub position: u64,
    pub key: i64,
    pub balance: Option<i64>,
}

/// A statement gave no answer. It's no longer running, but it may have taken effect.
pub struct NoAnswer;

/// How many times each thing should go wrong.
#[derive(Default)]
pub struct Faults {
    pub lagging_readings: u32,
    pub failed_copies: u32,
    /// Copies that silently drop a row.
    pub lossy_copies: u32,
    /// Freezes that close the old table, but give no answer until they're given up.
    pub stalled_freezes: u32,
    /// Switches that do nothing until they're canceled.
    pub stalled_switches: u32,
    /// Switches that work, but give no answer.
    pub unanswered_switches: u32,
}

#[derive(Default)]
pub struct Tables {
    pub old: Rows,
    pub new: Rows,
    pub is_old_open: bool,
    pub is_new_open: bool,
    /// The old table's entries in the change log. The other positions belong to other tables.
    pub log: Vec<Write>,
    log_end: u64,
    faults: Faults,
}

pub struct Database(Mutex<Tables>);

impl Database {
    pub fn new(old: Rows, faults: Faults) -> Self {
        Self(Mutex::new(Tables { old, is_old_open: true, faults, ..Tables::default() }))
    }

    pub fn tables(&self) -> MutexGuard<'_, Tables> {
        let tables = self.0.lock().unwrap();
        assert!(!(tables.is_old_open && tables.is_new_open), "both tables are open");
        tables
    }

    /// The application's write, which goes to whichever table is open. Returns false in a freeze.
    pub fn write(&self, key: i64, balance: Option<i64>) -> bool {
        let mut tables = self.tables();
        if tables.is_old_open {
            set(&mut tables.old, key, balance);
            tables.log_end += 1;
            let position = tables.log_end;
            tables.log.push(Write { position, key, balance });
        } else if tables.is_new_open {
            set(&mut tables.new, key, balance);
        }
        tables.is_old_open || tables.is_new_open
    }

    /// A write to some other table, which moves the log on even in a freeze.
    pub fn write_elsewhere(&self) {
        self.tables().log_end += 1;
    }

    pub fn replica_lag(&self) -> Duration {
        Duration::from_secs(if strikes(&mut self.tables().faults.lagging_readings) {
            60
        } else {
            0
        })
    }

    pub fn log_end(&self) -> u64 {
        self.tables().log_end
    }

    /// Returns the old table's writes after a position, and how far the log was read.
    pub fn read_log(&self, after: u64) -> (Vec<Write>, u64) {
        let tables = self.tables();
        let start = tables.log.partition_point(|write| write.position <= after);
        (tables.log[start..].to_vec(), tables.log_end)
    }

    pub fn apply(&self, writes: &[Write]) {
        let mut tables = self.tables();
        for write in writes {
            set(&mut tables.new, write.key, write.balance);
        }
    }

    /// Returns the rows, and the position of the snapshot that they came from.
    pub fn read_old(&self, first: i64, last: i64, max_rows: usize) -> (Rows, u64) {
        let tables = self.tables();
        let rows = tables.old.range(first..=last).take(max_rows);
        (rows.map(|(&key, &balance)| (key, balance)).collect(), tables.log_end)
    }

    pub fn read_new(&self, first: i64, last: i64) -> Rows {
        self.tables().new.range(first..=last).map(|(&key, &balance)| (key, balance)).collect()
    }

    /// Makes `rows` the new table's only rows from `first` to `last`.
    pub fn replace_new(&self, first: i64, last: i64, mut rows: Rows) -> Result<(), NoAnswer> {
        // The trip to the database is what gives a write the chance to race.
        sleep(Duration::from_millis(2));
        let mut tables = self.tables();
        if strikes(&mut tables.faults.failed_copies) {
            return Err(NoAnswer);
        }
        if strikes(&mut tables.faults.lossy_copies) {
            rows.pop_last();
        }
        while let Some((&key, _)) = tables.new.range(first..=last).next() {
            tables.new.remove(&key);
        }
        tables.new.extend(rows);
        Ok(())
    }

    /// Returns where the change log ends, now that writes have stopped.
    pub fn close_old(&self) -> Result<u64, NoAnswer> {
        let mut tables = self.tables();
        tables.is_old_open = false;
        // This statement is logged too, so a freeze is never at one of the table's own writes.
        tables.log_end += 1;
        if tables.faults.stalled_freezes > 0 {
            return Err(NoAnswer);
        }
        Ok(tables.log_end)
    }

    pub fn reopen_old(&self) {
        let mut tables = self.tables();
        strikes(&mut tables.faults.stalled_freezes);
        tables.is_old_open = true;
    }

    pub fn open_new(&self) -> Result<(), NoAnswer> {
        let mut tables = self.tables();
        if tables.faults.stalled_switches > 0 {
            return Err(NoAnswer);
        }
        tables.is_new_open = true;
        if strikes(&mut tables.faults.unanswered_switches) {
            return Err(NoAnswer);
        }
        Ok(())
    }

    /// Stops any switch that's under way. Returns false if the new table has opened already.
    pub fn cancel_switch(&self) -> bool {
        let mut tables = self.tables();
        strikes(&mut tables.faults.stalled_switches);
        !tables.is_new_open
    }
}

pub fn set(rows: &mut Rows, key: i64, balance: Option<i64>) {
    match balance {
        Some(balance) => rows.insert(key, balance),
        None => rows.remove(&key),
    };
}

/// Uses up one fault, if any is left.
fn strikes(remaining: &mut u32) -> bool {
    let is_due = *remaining > 0;
    *remaining -= u32::from(is_due);
    is_due
}
