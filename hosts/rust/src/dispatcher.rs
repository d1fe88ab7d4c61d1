//! Asks for orders, and hands each to another thread. During a freeze it never waits for the
//! database or the disk, so it notices the deadline whatever is blocked.

use crate::follower::follow_log;
use crate::hold::Hold;
use crate::jobs::{self, LatestJob};
use crate::saver::Saver;
use crate::shared::Shared;
use crate::table_orders::TableOrders;
use crate::threads::{join_finished, POLL_INTERVAL};
use crate::Result;
use std::thread::{self, Scope};
use stet_cutover::{Health, Order, Phase, StuckKey, Wait};

pub struct Dispatcher<'a> {
    pub shared: &'a Shared<'a>,
    pub saver: &'a Saver<'a>,
    pub hold: &'a Hold,
}

impl Dispatcher<'_> {
    /// However this ends, it stops any job, and reopens the old table unless the new one is open.
    pub fn obey_orders<'scope>(
        &'scope self,
        scope: &'scope Scope<'scope, '_>,
        mut on_order: impl FnMut(&Order),
        mut on_stuck_keys: impl FnMut(&[StuckKey]),
    ) -> Result<()> {
        let mut threads =
            vec![scope.spawn(|| follow_log(self.shared)), scope.spawn(|| self.saver.keep_saving())];
        let mut table_orders = TableOrders::new(self.shared, self.saver, self.hold);
        let mut latest_job = LatestJob::default();
        let mut shown_keys = Vec::new();
        loop {
            join_finished(&mut threads)?;
            table_orders.join_finished()?;

            // A freeze ignores lag, and a blocked reading would hide its deadline.
            if self.shared.director().phase()? == Phase::Live {
                self.measure_health()?;
            }
            let order = self.next_order()?;

            // Only a job's end changes the list.
            if !matches!(order, Order::Wait(Wait::JobRunning | Wait::JobOverdue(_))) {
                let stuck_keys = self.shared.director().stuck_keys()?;
                if stuck_keys != shown_keys {
                    on_stuck_keys(&stuck_keys);
                    shown_keys = stuck_keys;
                }
            }
            on_order(&order);

            match order {
                Order::CopyRows(job) => {
                    let interrupt = latest_job.begin();
                    threads.push(scope.spawn(move || jobs::copy(self.shared, &job, &interrupt)));
                }
                Order::CompareRows(job) => {
                    let interrupt = latest_job.begin();
                    threads.push(scope.spawn(move || jobs::compare(self.shared, &job, &interrupt)));
                }
                // Its own thread reports the failure, once it can no longer write anything.
                Order::Wait(Wait::JobOverdue(_)) => latest_job.stop(),
                Order::Freeze { .. }
                | Order::Switch { .. }
                | Order::CancelSwitch(_)
                | Order::Reopen { .. } => table_orders.obey(scope, order),
                // Until the follower has ended, it may yet find a write that got past the freeze.
                Order::Done if threads.is_empty() => return Ok(()),
                Order::Done | Order::Wait(_) => {}
                Order::Diverged { frozen_at } => {
                    return Err(
                        format!("the old table was written after position {frozen_at}").into()
                    )
                }
            }
            thread::sleep(POLL_INTERVAL);
        }
    }

    fn next_order(&self) -> Result<Order> {
        let mut director = self.shared.director();
        self.hold.tell(&mut director)?;
        Ok(director.next_order(self.shared.now())?)
    }

    fn measure_health(&self) -> Result<()> {
        let health = Health {
            measured_at: self.shared.now(),
            replica_lag: self.shared.database.replica_lag().into(),
            log_end: self.shared.database.log_end(),
        };
        Ok(self.shared.director().report_health(&health)?)
    }
}
