//! A small migration tool. To make it a real one, implement `Database` for your connections.
//!
//! One thread follows the change log, one runs jobs, one opens and closes the tables, one saves
//! checkpoints, and the calling thread asks for orders. During a freeze that thread never waits for
//! the database or the disk, so it notices the deadline whatever is blocked.

pub mod database;
pub mod fake;
pub mod hold;
pub mod storage;

mod follower;
mod saver;
mod shared;
mod threads;

use database::{Database, Interrupt, Rows};
use follower::follow_log;
use hold::Hold;
use saver::Saver;
use shared::Shared;
use std::thread::{self, Scope, ScopedJoinHandle};
use std::time::Instant;
use stet_cutover::stet::{Error, Micros};
use stet_cutover::{
    Coverage, Director, FreezeLimits, Health, Job, LogSpan, OpenTables, Order, Pacing, Phase,
    Refusal, StuckKey, Wait,
};
use storage::Storage;
use threads::{join, join_finished, POLL_INTERVAL};

/// Runs the README's example as a test.
#[cfg(doctest)]
#[doc = include_str!("../../../README.md")]
struct Readme;

pub type Result<T> = std::result::Result<T, Box<dyn std::error::Error + Send + Sync>>;

/// One table's migration: the database that it's in, where its checkpoint is kept, and its settings.
pub struct Migration<'a, D, S> {
    pub database: &'a D,
    pub storage: &'a S,
    /// Only this tells one migration's checkpoint from another's, so name the database in it too.
    pub name: &'a str,
    pub pacing: Pacing,
    pub limits: FreezeLimits,
    /// To start or resume with the cutover held, call `hold.hold()` before `run`.
    pub hold: Hold,
}

impl<D: Database, S: Storage> Migration<'_, D, S> {
    /// Moves the table. It shows each order to `on_order`, and the stuck keys to `on_stuck_keys`
    /// whenever that list changes. Neither may block, or a freeze's deadline could go unnoticed.
    ///
    /// It's refused while another run has reserved the storage. If that has a checkpoint, it
    /// carries on from there. Every statement of the earlier run has to have ended by then.
    pub fn run(
        &self,
        on_order: impl FnMut(&Order),
        on_stuck_keys: impl FnMut(&[StuckKey]),
    ) -> Result<()> {
        let storage = self
            .storage
            .reserve()
            .map_err(|error| format!("couldn't use the checkpoint: {error}"))?;
        self.run_reserved(&*storage, on_order, on_stuck_keys)
    }

    /// Returns only once its threads have ended and the tables have been put right, so that the
    /// reservation outlasts them.
    fn run_reserved(
        &self,
        storage: &dyn Storage,
        on_order: impl FnMut(&Order),
        on_stuck_keys: impl FnMut(&[StuckKey]),
    ) -> Result<()> {
        let stored =
            storage.load().map_err(|error| format!("couldn't read the checkpoint: {error}"))?;
        let director = match &stored {
            Some(checkpoint) => self.resume(checkpoint)?,
            None => self.begin()?,
        };
        let shared = Shared::new(self.database, director);
        let saver = Saver::new(&shared, storage, self.name);
        let tool = Tool { shared: &shared, saver: &saver, hold: &self.hold };

        // Otherwise a crash in an early freeze would leave nothing to resume from.
        if stored.is_none() {
            saver.save()?;
        }
        thread::scope(|scope| {
            let _stop = shared.stop_on_drop();
            tool.obey_orders(scope, on_order, on_stuck_keys)
        })
    }

    fn begin(&self) -> Result<Director> {
        // An earlier run may have switched already, or died in a freeze.
        if self.database.is_new_open() {
            return Err("the new table is already open, so a copy would undo its writes".into());
        }
        if !self.database.is_old_open() {
            return Err(
                "both tables are closed: stop any switch, and then reopen the old one".into()
            );
        }

        Ok(Director::new(self.database.log_end(), &self.pacing, &self.limits)?)
    }

    fn resume(&self, checkpoint: &[u8]) -> Result<Director> {
        let Self { database, name, pacing, limits, .. } = self;
        let tables =
            OpenTables { is_old_open: database.is_old_open(), is_new_open: database.is_new_open() };
        let log = LogSpan { first: database.log_start(), last: database.log_end() };
        Director::resume(checkpoint, name, pacing, limits, Micros(0), &tables, &log)
            .map_err(|error| format!("couldn't resume: {error}").into())
    }
}

struct Tool<'a> {
    shared: &'a Shared<'a>,
    saver: &'a Saver<'a>,
    hold: &'a Hold,
}

impl Tool<'_> {
    fn next_order(&self) -> Result<Order> {
        let mut director = self.shared.director();
        self.hold.tell(&mut director)?;
        Ok(director.next_order(self.shared.now())?)
    }

    fn obey_orders<'scope>(
        &'scope self,
        scope: &'scope Scope<'scope, '_>,
        mut on_order: impl FnMut(&Order),
        mut on_stuck_keys: impl FnMut(&[StuckKey]),
    ) -> Result<()> {
        let mut threads =
            vec![scope.spawn(|| follow_log(self.shared)), scope.spawn(|| self.saver.keep_saving())];
        let mut table_orders = TableOrders { tool: self, running: None };
        let mut latest_job = LatestJob::default();
        let mut shown_keys = Vec::new();
        loop {
            join_finished(&mut threads)?;
            table_orders.join_finished()?;

            // A freeze ignores lag, and a blocked reading would hide its deadline.
            if self.shared.director().phase()? == Phase::Live {
                self.measure_health()?;
            }
            let order = self.next_order()?;

            // Only a job's end changes the list.
            if !matches!(order, Order::Wait(Wait::JobRunning | Wait::JobOverdue(_))) {
                let stuck_keys = self.shared.director().stuck_keys()?;
                if stuck_keys != shown_keys {
                    on_stuck_keys(&stuck_keys);
                    shown_keys = stuck_keys;
                }
            }
            on_order(&order);

            match order {
                Order::CopyRows(job) => {
                    let interrupt = latest_job.begin();
                    threads.push(scope.spawn(move || self.copy(&job, &interrupt)));
                }
                Order::CompareRows(job) => {
                    let interrupt = latest_job.begin();
                    threads.push(scope.spawn(move || self.compare(&job, &interrupt)));
                }
                // Its own thread reports the failure, once it can no longer write anything.
                Order::Wait(Wait::JobOverdue(_)) => latest_job.stop(),
                Order::Freeze { .. }
                | Order::Switch { .. }
                | Order::CancelSwitch(_)
                | Order::Reopen { .. } => table_orders.obey(scope, order),
                // Until the follower has ended, it may yet find a write that got past the freeze.
                Order::Done if threads.is_empty() => return Ok(()),
                Order::Done | Order::Wait(_) => {}
                Order::Diverged { frozen_at } => {
                    return Err(
                        format!("the old table was written after position {frozen_at}").into()
                    )
                }
            }
            thread::sleep(POLL_INTERVAL);
        }
    }

    /// An order that gets no answer isn't confirmed, so the director gives it again.
    fn open_or_close(&self, order: &Order, interrupt: &Interrupt) -> Result<()> {
        match *order {
            Order::Freeze { .. } if self.is_called_off()? => {}
            Order::Freeze { freeze, .. } => {
                if let Ok(frozen_at) = self.shared.database.close_old(interrupt) {
                    match self.shared.director().report_frozen(freeze, frozen_at) {
                        // The freeze was given up while its statement ran.
                        Err(Error::Failed(Refusal::NoSuchOrder)) => {}
                        outcome => outcome?,
                    }
                }
            }
            Order::Switch { freeze, .. } => {
                // The follower may not have met a trim yet. If one took anything unread, it never
                // gets to the log's start, and its error interrupts this wait.
                if self.saver.wait_until_switch_saved(freeze, interrupt)
                    && self
                        .shared
                        .wait_until_applied(self.shared.database.log_start(), interrupt)?
                    && !self.is_called_off()?
                    && self.shared.database.open_new(interrupt).is_ok()
                {
                    self.shared.director().report_switched(freeze)?;
                }
            }
            // The switch's statement has ended by now, so the new table can't open any later.
            Order::CancelSwitch(freeze) => {
                if self.shared.database.is_new_open() {
                    self.shared.director().report_switched(freeze)?;
                } else {
                    self.shared.director().report_switch_canceled(freeze)?;
                }
            }
            Order::Reopen { freeze, .. } => {
                self.shared.database.reopen_old();
                self.shared.director().report_reopened(freeze, self.shared.now())?;
            }
            _ => unreachable!("{order:?} isn't about a table"),
        }
        Ok(())
    }

    /// A hold counts from the moment that it's made, although its interrupt comes only after the
    /// next order. The lock keeps the director from being told between these two tests.
    fn is_called_off(&self) -> Result<bool> {
        let director = self.shared.director();
        Ok(self.hold.is_untold()
            || matches!(director.phase()?, Phase::Canceling { .. } | Phase::Reopening { .. }))
    }

    fn measure_health(&self) -> Result<()> {
        let health = Health {
            measured_at: self.shared.now(),
            replica_lag: self.shared.database.replica_lag().into(),
            log_end: self.shared.database.log_end(),
        };
        Ok(self.shared.director().report_health(&health)?)
    }

    fn read_chunk(&self, job: &Job, interrupt: &Interrupt) -> Option<(Rows, Coverage)> {
        let max_rows = job.max_rows as usize;
        let (rows, snapshot) =
            self.shared.database.read_old(job.first, job.last, max_rows, interrupt).ok()?;
        let last = match rows.last_key_value() {
            Some((&key, _)) if rows.len() == max_rows => key,
            _ => job.last,
        };
        Some((rows, Coverage { job: job.id, last, snapshot }))
    }

    fn report_failed(&self, job: &Job) -> Result<()> {
        Ok(self.shared.director().report_job_failed(job.id, self.shared.now())?)
    }

    fn copy(&self, job: &Job, interrupt: &Interrupt) -> Result<()> {
        let Some((rows, coverage)) = self.read_chunk(job, interrupt) else {
            return self.report_failed(job);
        };
        let written = self.shared.database.replace_new(job.first, coverage.last, rows, interrupt);
        if written.is_err() || interrupt.is_sent() {
            return self.report_failed(job);
        }
        Ok(self.shared.director().report_copied(&coverage, self.shared.now())?)
    }

    fn compare(&self, job: &Job, interrupt: &Interrupt) -> Result<()> {
        let Some((old, coverage)) = self.read_chunk(job, interrupt) else {
            return self.report_failed(job);
        };
        let wait_began = Instant::now();
        if !self.shared.wait_until_applied(coverage.snapshot, interrupt)? {
            return self.report_failed(job);
        }
        let log_wait = wait_began.elapsed().into();
        let new = match self.shared.database.read_new(job.first, coverage.last, interrupt) {
            Ok(new) if !interrupt.is_sent() => new,
            _ => return self.report_failed(job),
        };
        let keys = old.keys().chain(new.keys()).copied();
        let differing: Vec<i64> = keys.filter(|key| old.get(key) != new.get(key)).collect();
        Ok(self.shared.director().report_compared_with_wait(
            &coverage,
            &differing,
            log_wait,
            self.shared.now(),
        )?)
    }
}

/// Stops the job that was ordered last, which is the only one that can be running.
#[derive(Default)]
struct LatestJob(Interrupt);

impl LatestJob {
    fn begin(&mut self) -> Interrupt {
        self.0 = Interrupt::default();
        self.0.clone()
    }

    fn stop(&self) {
        self.0.send();
    }
}

/// A job that hangs mustn't hold back an error or a panic.
impl Drop for LatestJob {
    fn drop(&mut self) {
        self.stop();
    }
}

/// Carries out the orders that open or close a table, one at a time.
struct TableOrders<'scope> {
    tool: &'scope Tool<'scope>,
    running: Option<RunningOrder<'scope>>,
}

struct RunningOrder<'scope> {
    order: Order,
    interrupt: Interrupt,
    thread: ScopedJoinHandle<'scope, Result<()>>,
}

impl<'scope> TableOrders<'scope> {
    /// Call this before asking for an order. Afterward, it could let one run that has just been
    /// confirmed.
    fn join_finished(&mut self) -> Result<()> {
        let finished = self.running.take_if(|running| running.thread.is_finished());
        finished.map_or(Ok(()), |running| join(running.thread))
    }

    /// A new order only interrupts the one that's running, which may yet take effect. The director
    /// repeats it, so it starts once that one has ended.
    fn obey(&mut self, scope: &'scope Scope<'scope, '_>, order: Order) {
        match &self.running {
            Some(running) if running.order == order => {}
            Some(running) => running.interrupt.send(),
            None => {
                let interrupt = Interrupt::default();
                let thread = scope.spawn({
                    let (tool, order, interrupt) = (self.tool, order.clone(), interrupt.clone());
                    move || tool.open_or_close(&order, &interrupt)
                });
                self.running = Some(RunningOrder { order, interrupt, thread });
            }
        }
    }
}

/// An error or a panic mustn't leave the application frozen.
impl Drop for TableOrders<'_> {
    fn drop(&mut self) {
        if let Some(running) = self.running.take() {
            running.interrupt.send();
            // The migration already has its outcome.
            let _ = running.thread.join();
        }
        if !self.tool.shared.database.is_new_open() {
            self.tool.shared.database.reopen_old();
        }
    }
}
