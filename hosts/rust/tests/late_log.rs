//! Checks that a log which is applied late doesn't shrink the tool's chunks.

mod common;

use common::{migration, try_run, Memory};
use migrator::fake::{merchants, FakeDatabase, Faults};
use std::time::Duration;
use stet_cutover::{Order, Wait};

#[test]
fn comparisons_go_on_growing_although_each_waits_longer_than_chunk_time_for_the_log() {
    // The delay comes twice in each read.
    let faults = Faults { log_delay: Duration::from_millis(300), ..Faults::default() };
    let database = FakeDatabase::new(merchants(20_000), faults);
    let storage = Memory::default();
    let migration = migration(&database, &storage);
    migration.hold.hold();
    let watch_order = |order: &Order| match order {
        Order::CopyRows(job) | Order::CompareRows(job) => {
            assert!(job.id < 30, "it's still at {order:?}");
            database.write_elsewhere();
        }
        Order::Wait(Wait::Held) => migration.hold.release(),
        _ => {}
    };
    try_run(&migration, watch_order).unwrap();
    assert!(database.tables().new == merchants(20_000));
}
