//! A small migration tool. To make it a real one, implement `Database` for your connections.
//!
//! Start at `Migration::run`. The calling thread asks for orders (dispatcher.rs), while one thread
//! follows the change log (follower.rs), one saves checkpoints (saver.rs), one runs jobs (jobs.rs),
//! and one opens and closes the tables (table_orders.rs).

pub mod database;
pub mod fake;
pub mod hold;
pub mod storage;

mod dispatcher;
mod follower;
mod jobs;
mod saver;
mod shared;
mod table_orders;
mod threads;

use database::Database;
use dispatcher::Dispatcher;
use hold::Hold;
use saver::Saver;
use shared::Shared;
use std::thread;
use stet_cutover::stet::Micros;
use stet_cutover::{Director, FreezeLimits, LogSpan, OpenTables, Order, Pacing, StuckKey};
use storage::{Reservation, Storage};

/// Runs the README's example as a test.
#[cfg(doctest)]
#[doc = include_str!("../../../README.md")]
struct Readme;

pub type Result<T> = std::result::Result<T, Box<dyn std::error::Error + Send + Sync>>;

/// One table's migration: its database, where its checkpoint is kept, and its settings.
pub struct Migration<'a, D, S> {
    pub database: &'a D,
    pub storage: &'a S,
    /// Only this tells one migration's checkpoint from another's, so name the database in it too.
    pub name: &'a str,
    pub pacing: Pacing,
    pub limits: FreezeLimits,
    /// To start or resume with the cutover held, call `hold.hold()` before `run`.
    pub hold: Hold,
}

impl<D: Database, S: Storage> Migration<'_, D, S> {
    /// Moves the table. It shows each order to `on_order`, and the stuck keys to `on_stuck_keys`
    /// whenever that list changes. Neither may block, or a freeze's deadline could go unnoticed.
    ///
    /// It's refused while another run has reserved the storage. If that has a checkpoint, it
    /// carries on from there. Every statement of the earlier run has to have ended by then.
    pub fn run(
        &self,
        on_order: impl FnMut(&Order),
        on_stuck_keys: impl FnMut(&[StuckKey]),
    ) -> Result<()> {
        let reservation = self
            .storage
            .reserve()
            .map_err(|error| format!("couldn't use the checkpoint: {error}"))?;
        self.run_reserved(&reservation, on_order, on_stuck_keys)
    }

    /// Returns only once its threads have ended and the tables have been put right, so that the
    /// reservation outlasts them.
    fn run_reserved(
        &self,
        reservation: &dyn Reservation,
        on_order: impl FnMut(&Order),
        on_stuck_keys: impl FnMut(&[StuckKey]),
    ) -> Result<()> {
        let stored =
            reservation.load().map_err(|error| format!("couldn't read the checkpoint: {error}"))?;
        let director = match &stored {
            Some(checkpoint) => self.resume(checkpoint)?,
            None => self.begin()?,
        };
        let shared = Shared::new(self.database, director);
        let saver = Saver::new(&shared, reservation, self.name);
        let dispatcher = Dispatcher { shared: &shared, saver: &saver, hold: &self.hold };

        // Otherwise a crash in an early freeze would leave nothing to resume from.
        if stored.is_none() {
            saver.save()?;
        }
        thread::scope(|scope| {
            let _stop = shared.stop_on_drop();
            dispatcher.obey_orders(scope, on_order, on_stuck_keys)
        })
    }

    fn begin(&self) -> Result<Director> {
        // An earlier run may have switched already, or died in a freeze.
        if self.database.is_new_open() {
            return Err("the new table is already open, so a copy would undo its writes".into());
        }
        if !self.database.is_old_open() {
            return Err(
                "both tables are closed: stop any switch, and then reopen the old one".into()
            );
        }

        Ok(Director::new(self.database.log_end(), &self.pacing, &self.limits)?)
    }

    fn resume(&self, checkpoint: &[u8]) -> Result<Director> {
        let Self { database, name, pacing, limits, .. } = self;
        let tables =
            OpenTables { is_old_open: database.is_old_open(), is_new_open: database.is_new_open() };
        let log = LogSpan { first: database.log_start(), last: database.log_end() };
        Director::resume(checkpoint, name, pacing, limits, Micros(0), &tables, &log)
            .map_err(|error| format!("couldn't resume: {error}").into())
    }
}
