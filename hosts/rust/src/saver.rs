//! Saves a checkpoint about once a second, and at once when a switch needs one.

use crate::database::Interrupt;
use crate::shared::Shared;
use crate::storage::Reservation;
use crate::threads::POLL_INTERVAL;
use crate::Result;
use std::sync::atomic::{AtomicI64, Ordering};
use std::thread;
use std::time::{Duration, Instant};
use stet_cutover::Phase;

const SAVE_INTERVAL: Duration = Duration::from_secs(1);

pub struct Saver<'a> {
    shared: &'a Shared<'a>,
    reservation: &'a dyn Reservation,
    name: &'a str,
    /// The latest freeze whose switch this run has saved, or 0.
    saved_switch: AtomicI64,
}

impl<'a> Saver<'a> {
    pub fn new(shared: &'a Shared, reservation: &'a dyn Reservation, name: &'a str) -> Self {
        Self { shared, reservation, name, saved_switch: AtomicI64::new(0) }
    }

    /// Ends once the switch has been saved as made. No other thread saves meanwhile, so an older
    /// checkpoint never replaces a newer one.
    pub fn keep_saving(&self) -> Result<()> {
        let mut saved_at = Instant::now();
        while !self.shared.is_stopping() {
            if saved_at.elapsed() >= SAVE_INTERVAL || self.is_save_urgent()? {
                saved_at = Instant::now();
                if let Phase::Switched { .. } = self.save()? {
                    break;
                }
            }
            thread::sleep(POLL_INTERVAL);
        }
        Ok(())
    }

    fn is_save_urgent(&self) -> Result<bool> {
        let director = self.shared.director();
        Ok(match director.phase()? {
            Phase::Switching { .. } => !self.is_switch_saved(director.freezes()?),
            Phase::Switched { .. } => true,
            _ => false,
        })
    }

    /// Returns the phase that was saved.
    pub fn save(&self) -> Result<Phase> {
        let director = self.shared.director();
        let checkpoint = director.checkpoint(self.name)?;
        let (phase, freeze) = (director.phase()?, director.freezes()?);
        // A save that hangs mustn't keep the director from the other threads.
        drop(director);

        self.reservation
            .save(&checkpoint)
            .map_err(|error| format!("couldn't save the checkpoint: {error}"))?;
        if let Phase::Switching { .. } = phase {
            self.saved_switch.store(freeze, Ordering::Release);
        }
        Ok(phase)
    }

    fn is_switch_saved(&self, freeze: i64) -> bool {
        self.saved_switch.load(Ordering::Acquire) == freeze
    }

    /// Returns false if the switch is called off first.
    pub fn wait_until_switch_saved(&self, freeze: i64, interrupt: &Interrupt) -> bool {
        while !interrupt.is_sent() {
            if self.is_switch_saved(freeze) {
                return true;
            }
            thread::sleep(POLL_INTERVAL);
        }
        false
    }
}
