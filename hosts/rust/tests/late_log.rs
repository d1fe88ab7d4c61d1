//! Checks that a log which is applied late doesn't shrink the tool's chunks.

mod common;

use common::{try_run_with_hold, Memory};
use migrator::fake::{merchants, FakeDatabase, Faults};
use migrator::hold::Hold;
use std::time::Duration;
use stet_cutover::{Order, Wait};

#[test]
fn comparisons_go_on_growing_although_each_waits_longer_than_chunk_time_for_the_log() {
    // The delay comes twice in each read.
    let faults = Faults { log_delay: Duration::from_millis(300), ..Faults::default() };
    let database = FakeDatabase::new(merchants(20_000), faults);
    let hold = Hold::default();
    hold.hold();
    let watch_order = |order: &Order| match order {
        Order::CopyRows(job) | Order::CompareRows(job) => {
            assert!(job.id < 30, "it's still at {order:?}");
            database.write_elsewhere();
        }
        Order::Wait(Wait::Held) => hold.release(),
        _ => {}
    };
    try_run_with_hold(&database, &Memory::default(), &hold, watch_order).unwrap();
    assert!(database.tables().new == merchants(20_000));
}
