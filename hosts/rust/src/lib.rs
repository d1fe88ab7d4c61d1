//! A small migration tool. To make it a real one, put your connections behind `Database`.
//!
//! One thread follows the change log, one runs jobs, and the calling thread asks for orders. A slow
//! job therefore can't keep a freeze going past its deadline.

pub mod application;
pub mod database;

use database::{Database, NoAnswer, Rows};
use std::sync::atomic::{AtomicBool, Ordering};
use std::sync::{Mutex, MutexGuard};
use std::thread::{self, Scope, ScopedJoinHandle};
use std::time::{Duration, Instant};
use stet_cutover::stet::Micros;
use stet_cutover::{Batch, Change, Coverage, Director, FreezeLimits, Health, Job, Order, Pacing};

pub type Result<T> = std::result::Result<T, Box<dyn std::error::Error + Send + Sync>>;

const POLL_INTERVAL: Duration = Duration::from_millis(1);

/// Moves the table, and shows each order to `on_order`.
pub fn migrate(
    database: &Database,
    pacing: &Pacing,
    limits: &FreezeLimits,
    on_order: impl FnMut(&Order),
) -> Result<()> {
    let log_start = database.log_end();
    let tool = Tool {
        database,
        log_start,
        director: Mutex::new(Director::new(log_start, pacing, limits)?),
        started: Instant::now(),
        is_stopping: AtomicBool::new(false),
    };
    thread::scope(|scope| {
        let _stop = SetOnDrop(&tool.is_stopping);
        let outcome = tool.obey_orders(scope, on_order);

        // An error mustn't leave the application frozen.
        if outcome.is_err() && database.cancel_switch() {
            database.reopen_old();
        }
        outcome
    })
}

struct Tool<'a> {
    database: &'a Database,
    log_start: u64,
    director: Mutex<Director>,
    started: Instant,
    is_stopping: AtomicBool,
}

impl Tool<'_> {
    fn director(&self) -> MutexGuard<'_, Director> {
        self.director.lock().unwrap()
    }

    fn now(&self) -> Micros {
        self.started.elapsed().into()
    }

    fn obey_orders<'scope>(
        &'scope self,
        scope: &'scope Scope<'scope, '_>,
        mut on_order: impl FnMut(&Order),
    ) -> Result<()> {
        let mut threads = vec![scope.spawn(|| self.follow_log())];
        loop {
            join_finished(&mut threads)?;
            self.measure_health()?;
            let order = self.director().next_order(self.now())?;
            on_order(&order);

            // On a real database, give this thread's statements short timeouts. An order about a
            // table that gets no answer is simply given again.
            match order {
                Order::CopyRows(job) => threads.push(scope.spawn(move || self.copy(&job))),
                Order::CompareRows(job) => threads.push(scope.spawn(move || self.compare(&job))),
                Order::Freeze { freeze, .. } => {
                    if let Ok(frozen_at) = self.database.close_old() {
                        self.director().report_frozen(freeze, frozen_at)?;
                    }
                }
                Order::Switch { freeze, .. } => {
                    if self.database.open_new().is_ok() {
                        self.director().report_switched(freeze)?;
                    }
                }
                Order::CancelSwitch(freeze) => {
                    if self.database.cancel_switch() {
                        self.director().report_switch_canceled(freeze)?;
                    } else {
                        self.director().report_switched(freeze)?;
                    }
                }
                Order::Reopen { freeze, .. } => {
                    self.database.reopen_old();
                    self.director().report_reopened(freeze, self.now())?;
                }
                Order::Wait(_) => {}
                Order::Done => return Ok(()),
                Order::Diverged { frozen_at } => {
                    return Err(
                        format!("the old table was written after position {frozen_at}").into()
                    )
                }
            }
            thread::sleep(POLL_INTERVAL);
        }
    }

    fn measure_health(&self) -> Result<()> {
        let health = Health {
            measured_at: self.now(),
            replica_lag: self.database.replica_lag().into(),
            log_end: self.database.log_end(),
        };
        Ok(self.director().report_health(&health)?)
    }

    fn follow_log(&self) -> Result<()> {
        let mut after = self.log_start;
        while !self.is_stopping.load(Ordering::Relaxed) {
            // A batch ends where the reading did. If it ended at this table's last change, the
            // other tables' entries would look like a backlog that never drains.
            let (writes, through) = self.database.read_log(after);
            let changes = writes
                .iter()
                .map(|write| Change { position: write.position, key: write.key })
                .collect();

            // The director has to hear of a change before it's applied.
            self.director().report_changes(&Batch { after, through, changes })?;
            self.database.apply(&writes);
            self.director().report_applied(through)?;
            after = through;
            thread::sleep(POLL_INTERVAL);
        }
        Ok(())
    }

    fn read_chunk(&self, job: &Job) -> (Rows, Coverage) {
        let max_rows = job.max_rows as usize;
        let (rows, snapshot) = self.database.read_old(job.first, job.last, max_rows);
        let last = match rows.last_key_value() {
            Some((&key, _)) if rows.len() == max_rows => key,
            _ => job.last,
        };
        (rows, Coverage { job: job.id, last, snapshot })
    }

    fn copy(&self, job: &Job) -> Result<()> {
        let (rows, coverage) = self.read_chunk(job);
        match self.database.replace_new(job.first, coverage.last, rows) {
            Ok(()) => Ok(self.director().report_copied(&coverage, self.now())?),
            Err(NoAnswer) => Ok(self.director().report_job_failed(job.id, self.now())?),
        }
    }

    fn compare(&self, job: &Job) -> Result<()> {
        let (old, coverage) = self.read_chunk(job);
        while self.director().applied()? < coverage.snapshot {
            if self.is_stopping.load(Ordering::Relaxed) {
                return Ok(());
            }
            thread::sleep(POLL_INTERVAL);
        }
        let new = self.database.read_new(job.first, coverage.last);
        let keys = old.keys().chain(new.keys()).copied();
        let differing: Vec<i64> = keys.filter(|key| old.get(key) != new.get(key)).collect();
        Ok(self.director().report_compared(&coverage, &differing, self.now())?)
    }
}

/// Passes on the error of any thread that has ended with one.
fn join_finished(threads: &mut Vec<ScopedJoinHandle<Result<()>>>) -> Result<()> {
    while let Some(at) = threads.iter().position(|thread| thread.is_finished()) {
        threads.swap_remove(at).join().map_err(|_| "a thread panicked")??;
    }
    Ok(())
}

/// Tells a scope's threads to stop, even if the scope ends with a panic.
struct SetOnDrop<'a>(&'a AtomicBool);

impl Drop for SetOnDrop<'_> {
    fn drop(&mut self) {
        self.0.store(true, Ordering::Relaxed);
    }
}
