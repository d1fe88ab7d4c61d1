//! A database in memory, whose statements fail, block or kill the tool when a test asks them to.

use super::faults::{strikes, Death, Faults, Read};
use crate::database::{Database, Interrupt, LogTrimmed, NoAnswer, Rows, Write};
use std::sync::{Mutex, MutexGuard};
use std::thread::sleep;
use std::time::{Duration, Instant};

/// Everything in the database, which a test may read or change.
#[derive(Default)]
pub struct Tables {
    pub old: Rows,
    pub new: Rows,
    pub is_old_open: bool,
    pub is_new_open: bool,
    /// The tool has written to the new table while it was open to the application.
    pub has_tool_written_while_open: bool,
    /// How many statements a fault has stalled that haven't ended yet.
    pub stalled_statements: u32,
    /// Reads of the log block while this is set.
    pub is_log_blocked: bool,
    /// The tool is killed when it next gets here.
    pub death: Option<Death>,
    pub is_tool_dead: bool,
    /// The old table's entries in the change log. The other positions belong to other tables.
    pub log: Vec<Write>,
    /// The log can no longer be followed from before this position.
    pub log_start: u64,
    pub log_end: u64,
    faults: Faults,
}

impl Tables {
    /// Writes to the old table even if it's closed, as a session that a freeze missed would.
    pub fn write_old(&mut self, key: i64, balance: Option<i64>) {
        set(&mut self.old, key, balance);
        self.log_end += 1;
        self.log.push(Write { position: self.log_end, key, balance });
    }

    pub fn kills_tool(&mut self, moment: Death) -> bool {
        let is_due = self.death.take_if(|death| *death == moment).is_some();
        self.is_tool_dead |= is_due;
        is_due
    }

    /// The new table's rows, which the tool mustn't touch once they're the application's.
    fn new_for_tool(&mut self) -> &mut Rows {
        self.has_tool_written_while_open |= self.is_new_open;
        &mut self.new
    }
}

pub struct FakeDatabase(Mutex<Tables>);

impl FakeDatabase {
    pub fn new(old: Rows, faults: Faults) -> Self {
        Self(Mutex::new(Tables { old, is_old_open: true, faults, ..Tables::default() }))
    }

    pub fn tables(&self) -> MutexGuard<'_, Tables> {
        let tables = self.0.lock().unwrap();
        assert!(!(tables.is_old_open && tables.is_new_open), "both tables are open");
        tables
    }

    /// Blocks until something is true. The time limit turns a test's deadlock into a failure.
    fn tables_once(&self, is_ready: impl Fn(&Tables) -> bool) -> MutexGuard<'_, Tables> {
        let started = Instant::now();
        while started.elapsed() < Duration::from_secs(60) {
            let tables = self.tables();
            if is_ready(&tables) {
                return tables;
            }
            drop(tables);
            sleep(Duration::from_millis(1));
        }
        panic!("a statement was left blocked");
    }

    fn tables_for(&self, read: Read) -> MutexGuard<'_, Tables> {
        self.tables_once(|tables| {
            (tables.is_old_open || tables.faults.blocked_in_freeze != Some(read))
                && !(tables.is_log_blocked && read == Read::Log)
        })
    }

    /// A dead tool can change nothing.
    fn tables_to_change(&self) -> Result<MutexGuard<'_, Tables>, NoAnswer> {
        Some(self.tables()).filter(|tables| !tables.is_tool_dead).ok_or(NoAnswer)
    }

    /// If a fault is due, blocks until a while after the interrupt, and returns true.
    fn stalls(&self, fault: fn(&mut Faults) -> &mut u32, interrupt: &Interrupt) -> bool {
        let is_due = strikes(fault(&mut self.tables().faults));
        if is_due {
            self.tables().stalled_statements += 1;
            drop(self.tables_once(|_| interrupt.is_sent()));
            // A tool that didn't wait for the statement would carry out its next order meanwhile.
            sleep(Duration::from_millis(50));
            self.tables().stalled_statements -= 1;
        }
        is_due
    }

    fn begin_job_statement(&self, interrupt: &Interrupt) -> Result<(), NoAnswer> {
        if strikes(&mut self.tables().faults.prompt_job_statements) {
            return Ok(());
        }
        if self.stalls(|faults| &mut faults.stalled_job_statements, interrupt) {
            return Err(NoAnswer);
        }
        self.stalls(|faults| &mut faults.late_job_statements, interrupt);
        Ok(())
    }

    /// The application's write, which goes to whichever table is open. Returns false in a freeze.
    pub fn write(&self, key: i64, balance: Option<i64>) -> bool {
        let mut tables = self.tables();
        if tables.is_old_open {
            tables.write_old(key, balance);
        } else if tables.is_new_open {
            set(&mut tables.new, key, balance);
        }
        tables.is_old_open || tables.is_new_open
    }

    /// A write to some other table, which moves the log on even in a freeze.
    pub fn write_elsewhere(&self) {
        self.tables().log_end += 1;
    }

    pub fn is_tool_dead(&self) -> bool {
        self.tables().is_tool_dead
    }
}

impl Database for FakeDatabase {
    fn replica_lag(&self) -> Duration {
        Duration::from_secs(if strikes(&mut self.tables_for(Read::Lag).faults.lagging_readings) {
            60
        } else {
            0
        })
    }

    fn log_start(&self) -> u64 {
        self.tables().log_start
    }

    fn log_end(&self) -> u64 {
        self.tables().log_end
    }

    fn read_log(&self, after: u64) -> Result<(Vec<Write>, u64), LogTrimmed> {
        let delay = self.tables().faults.log_delay;
        sleep(delay);
        let mut tables = self.tables_for(Read::Log);
        let start = tables.log.partition_point(|write| write.position <= after);
        let answer = if tables.log_start <= after {
            Ok((tables.log[start..].to_vec(), tables.log_end))
        } else {
            Err(LogTrimmed)
        };
        if tables.faults.trims_log_once_read {
            tables.log.clear();
            tables.log_start = tables.log_end;
        }
        drop(tables);
        sleep(delay);
        answer
    }

    fn apply(&self, writes: &[Write]) {
        let Ok(mut tables) = self.tables_to_change() else { return };
        for write in writes {
            set(tables.new_for_tool(), write.key, write.balance);
        }
    }

    fn read_old(
        &self,
        first: i64,
        last: i64,
        max_rows: usize,
        interrupt: &Interrupt,
    ) -> Result<(Rows, u64), NoAnswer> {
        self.begin_job_statement(interrupt)?;
        let tables = self.tables_for(Read::Chunk);
        let rows = tables.old.range(first..=last).take(max_rows);
        Ok((rows.map(|(&key, &balance)| (key, balance)).collect(), tables.log_end))
    }

    fn read_new(&self, first: i64, last: i64, interrupt: &Interrupt) -> Result<Rows, NoAnswer> {
        self.begin_job_statement(interrupt)?;
        Ok(self.tables().new.range(first..=last).map(|(&key, &balance)| (key, balance)).collect())
    }

    fn replace_new(
        &self,
        first: i64,
        last: i64,
        mut rows: Rows,
        interrupt: &Interrupt,
    ) -> Result<(), NoAnswer> {
        self.begin_job_statement(interrupt)?;
        // The trip to the database is what gives a write the chance to race.
        sleep(Duration::from_millis(2));
        let mut tables = self.tables_to_change()?;
        if strikes(&mut tables.faults.failed_copies) {
            return Err(NoAnswer);
        }
        if strikes(&mut tables.faults.lossy_copies) {
            rows.pop_last();
        }
        if tables.kills_tool(Death::InCopy) {
            rows.clear();
        }
        let new = tables.new_for_tool();
        while let Some((&key, _)) = new.range(first..=last).next() {
            new.remove(&key);
        }
        new.extend(rows);
        Ok(())
    }

    fn close_old(&self, interrupt: &Interrupt) -> Result<u64, NoAnswer> {
        self.stalls(|faults| &mut faults.late_freezes, interrupt);
        self.tables_to_change()?.is_old_open = false;
        self.tables().kills_tool(Death::InFreeze);
        // This statement is logged too, so a freeze is never at one of the table's own writes.
        self.write_elsewhere();
        if self.stalls(|faults| &mut faults.stalled_freezes, interrupt) {
            return Err(NoAnswer);
        }
        Ok(self.log_end())
    }

    fn reopen_old(&self) {
        let Ok(mut tables) = self.tables_to_change() else { return };
        tables.faults.blocked_in_freeze = None;
        tables.is_old_open = true;
    }

    fn open_new(&self, interrupt: &Interrupt) -> Result<(), NoAnswer> {
        if strikes(&mut self.tables().faults.stray_writes) {
            self.tables().write_old(2, Some(999));
        }
        if self.stalls(|faults| &mut faults.stalled_switches, interrupt) {
            return Err(NoAnswer);
        }
        self.stalls(|faults| &mut faults.late_switches, interrupt);
        let mut tables = self.tables_to_change()?;
        tables.is_new_open = true;
        tables.kills_tool(Death::AfterSwitch);
        if strikes(&mut tables.faults.unanswered_switches) {
            return Err(NoAnswer);
        }
        Ok(())
    }

    fn is_old_open(&self) -> bool {
        self.tables().is_old_open
    }

    fn is_new_open(&self) -> bool {
        self.tables().is_new_open
    }
}

pub(super) fn set(rows: &mut Rows, key: i64, balance: Option<i64>) {
    match balance {
        Some(balance) => rows.insert(key, balance),
        None => rows.remove(&key),
    };
}
