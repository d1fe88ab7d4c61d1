//! Carries out the orders that open or close a table, one at a time.

use crate::database::Interrupt;
use crate::hold::Hold;
use crate::saver::Saver;
use crate::shared::Shared;
use crate::threads::join;
use crate::Result;
use std::thread::{Scope, ScopedJoinHandle};
use stet_cutover::stet::Error;
use stet_cutover::{Order, Phase, Refusal};

pub struct TableOrders<'scope> {
    gate: Gate<'scope>,
    running: Option<RunningOrder<'scope>>,
}

struct RunningOrder<'scope> {
    order: Order,
    interrupt: Interrupt,
    thread: ScopedJoinHandle<'scope, Result<()>>,
}

impl<'scope> TableOrders<'scope> {
    pub fn new(shared: &'scope Shared, saver: &'scope Saver, hold: &'scope Hold) -> Self {
        Self { gate: Gate { shared, saver, hold }, running: None }
    }

    /// Call this before asking for an order. Afterward, it could let one run that has just been
    /// confirmed.
    pub fn join_finished(&mut self) -> Result<()> {
        let finished = self.running.take_if(|running| running.thread.is_finished());
        finished.map_or(Ok(()), |running| join(running.thread))
    }

    /// A new order only interrupts the one that's running, which may yet take effect. The director
    /// repeats it, so it starts once that one has ended.
    pub fn obey(&mut self, scope: &'scope Scope<'scope, '_>, order: Order) {
        match &self.running {
            Some(running) if running.order == order => {}
            Some(running) => running.interrupt.send(),
            None => {
                let interrupt = Interrupt::default();
                let thread = scope.spawn({
                    let (gate, order, interrupt) = (self.gate, order.clone(), interrupt.clone());
                    move || gate.open_or_close(&order, &interrupt)
                });
                self.running = Some(RunningOrder { order, interrupt, thread });
            }
        }
    }
}

/// An error or a panic mustn't leave the application frozen.
impl Drop for TableOrders<'_> {
    fn drop(&mut self) {
        if let Some(running) = self.running.take() {
            running.interrupt.send();
            // The migration already has its outcome.
            let _ = running.thread.join();
        }
        if !self.gate.shared.database.is_new_open() {
            self.gate.shared.database.reopen_old();
        }
    }
}

/// Runs each order's statements, and confirms it.
#[derive(Clone, Copy)]
struct Gate<'a> {
    shared: &'a Shared<'a>,
    saver: &'a Saver<'a>,
    hold: &'a Hold,
}

impl Gate<'_> {
    /// An order that's skipped or gets no answer isn't confirmed, so the director gives it again
    /// unless it has given that freeze up.
    fn open_or_close(&self, order: &Order, interrupt: &Interrupt) -> Result<()> {
        match *order {
            Order::Freeze { freeze, .. } => self.freeze(freeze, interrupt),
            Order::Switch { freeze, .. } => self.switch(freeze, interrupt),
            Order::CancelSwitch(freeze) => self.cancel_switch(freeze),
            Order::Reopen { freeze, .. } => self.reopen(freeze),
            _ => unreachable!("{order:?} isn't about a table"),
        }
    }

    fn freeze(&self, freeze: i64, interrupt: &Interrupt) -> Result<()> {
        if self.is_called_off()? {
            return Ok(());
        }
        let Ok(frozen_at) = self.shared.database.close_old(interrupt) else { return Ok(()) };
        match self.shared.director().report_frozen(freeze, frozen_at) {
            // The freeze was given up while its statement ran.
            Err(Error::Failed(Refusal::NoSuchOrder)) => Ok(()),
            outcome => Ok(outcome?),
        }
    }

    fn switch(&self, freeze: i64, interrupt: &Interrupt) -> Result<()> {
        if !self.saver.wait_until_switch_saved(freeze, interrupt) {
            return Ok(());
        }
        if !self.rule_out_unread_trim(interrupt)? {
            return Ok(());
        }
        // This is tested last, since a hold may have come during either wait.
        if self.is_called_off()? {
            return Ok(());
        }
        if self.shared.database.open_new(interrupt).is_ok() {
            self.shared.director().report_switched(freeze)?;
        }
        Ok(())
    }

    /// Returns true once all that has been trimmed from the log is applied. The follower checks for
    /// a trim too, but a slow read could come back after the switch. If a trim took anything
    /// unread, the follower never gets to the log's start, and its error interrupts this wait.
    fn rule_out_unread_trim(&self, interrupt: &Interrupt) -> Result<bool> {
        self.shared.wait_until_applied(self.shared.database.log_start(), interrupt)
    }

    /// The switch's statement has ended by now, so the new table can't open any later.
    fn cancel_switch(&self, freeze: i64) -> Result<()> {
        if self.shared.database.is_new_open() {
            Ok(self.shared.director().report_switched(freeze)?)
        } else {
            Ok(self.shared.director().report_switch_canceled(freeze)?)
        }
    }

    fn reopen(&self, freeze: i64) -> Result<()> {
        self.shared.database.reopen_old();
        Ok(self.shared.director().report_reopened(freeze, self.shared.now())?)
    }

    /// A hold counts from the moment that it's made, although its interrupt comes only after the
    /// next order. The lock keeps the director from being told between these two tests.
    fn is_called_off(&self) -> Result<bool> {
        let director = self.shared.director();
        Ok(self.hold.is_untold()
            || matches!(director.phase()?, Phase::Canceling { .. } | Phase::Reopening { .. }))
    }
}
