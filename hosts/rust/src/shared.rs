//! What all of a run's threads share.

use crate::database::{Database, Interrupt};
use crate::threads::{SetOnDrop, POLL_INTERVAL};
use crate::Result;
use std::sync::atomic::{AtomicBool, Ordering};
use std::sync::{Mutex, MutexGuard};
use std::thread;
use std::time::Instant;
use stet_cutover::stet::Micros;
use stet_cutover::Director;

pub struct Shared<'a> {
    pub database: &'a dyn Database,
    director: Mutex<Director>,
    started: Instant,
    is_stopping: AtomicBool,
}

impl<'a> Shared<'a> {
    /// Starts the run's clock.
    pub fn new(database: &'a dyn Database, director: Director) -> Self {
        Self {
            database,
            director: Mutex::new(director),
            started: Instant::now(),
            is_stopping: AtomicBool::new(false),
        }
    }

    /// Never keep this during a statement or a save, since one that hangs would stop the orders.
    pub fn director(&self) -> MutexGuard<'_, Director> {
        self.director.lock().unwrap()
    }

    pub fn now(&self) -> Micros {
        self.started.elapsed().into()
    }

    pub fn stop_on_drop(&self) -> SetOnDrop<'_> {
        SetOnDrop(&self.is_stopping)
    }

    pub fn is_stopping(&self) -> bool {
        self.is_stopping.load(Ordering::Relaxed)
    }

    /// Returns false if it's interrupted first.
    pub fn wait_until_applied(&self, position: u64, interrupt: &Interrupt) -> Result<bool> {
        while !interrupt.is_sent() {
            if self.director().applied()? >= position {
                return Ok(true);
            }
            thread::sleep(POLL_INTERVAL);
        }
        Ok(false)
    }
}
