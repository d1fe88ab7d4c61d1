//! Checks that the tool notices when part of the log is trimmed away before it has read it.

mod common;

use common::{migration, new_file, try_run, try_run_held, wait_until, Memory};
use migrator::database::Database;
use migrator::fake::{merchants, FakeDatabase, Faults};
use std::fs;
use std::time::Duration;
use stet_cutover::Order;

/// Writes a merchant, and trims that from the log before the tool can read it.
fn write_and_trim(database: &FakeDatabase) {
    let mut tables = database.tables();
    tables.write_old(2, Some(999));
    tables.log_start = tables.log.last().unwrap().position;
    tables.log.clear();
}

fn assert_log_gone(outcome: migrator::Result<Vec<Order>>) {
    let error = outcome.unwrap_err().to_string();
    assert!(error.starts_with("the change log no longer reaches back to position"), "{error}");
}

#[test]
fn a_write_that_is_trimmed_before_it_is_read_ends_the_tool_with_the_old_table_open() {
    let database = FakeDatabase::new(merchants(1000), Faults::default());
    assert_log_gone(try_run_held(&migration(&database, &Memory::default()), || {
        write_and_trim(&database)
    }));
    assert!(database.is_old_open() && !database.is_new_open());
}

#[test]
fn a_trim_of_only_other_tables_entries_ends_the_tool_which_then_has_to_start_afresh() {
    let file = new_file("trimmed-elsewhere");
    let database = FakeDatabase::new(merchants(1000), Faults::default());
    let write_elsewhere_and_trim = || {
        let mut tables = database.tables();
        tables.log_end = 1;
        tables.log_start = 1;
    };
    assert_log_gone(try_run_held(&migration(&database, &file), write_elsewhere_and_trim));
    assert!(database.is_old_open() && !database.is_new_open());

    let error =
        try_run(&migration(&database, &file), |order| panic!("it got {order:?}")).unwrap_err();
    assert_eq!(
        error.to_string(),
        "couldn't resume: the change log can no longer be followed from the checkpoint"
    );

    fs::remove_file(&file.0).unwrap();
    try_run(&migration(&database, &file), |_| {}).unwrap();
    assert!(database.is_new_open() && database.tables().new == merchants(1000));
}

#[test]
fn a_write_that_is_trimmed_after_it_is_read_is_moved() {
    let database = FakeDatabase::new(merchants(1000), Faults::default());
    let trim_once_read = || {
        database.write(2, Some(999));
        wait_until(|| database.tables().new[&2] == 999);
        let mut tables = database.tables();
        tables.log_start = 1;
        tables.log.clear();
    };
    try_run_held(&migration(&database, &Memory::default()), trim_once_read).unwrap();
    let tables = database.tables();
    assert!(tables.is_new_open && tables.new == tables.old);
}

#[test]
fn a_trim_between_the_switch_and_the_last_read_is_an_error_that_leaves_the_new_table_open() {
    let database = FakeDatabase::new(merchants(1000), Faults::default());
    let trim_before_last_read = |order: &Order| {
        if *order == Order::Done && database.log_start() == 0 {
            write_and_trim(&database);
        }
        database.tables().is_log_blocked =
            matches!(order, Order::Switch { .. } | Order::CancelSwitch(_));
    };
    assert_log_gone(try_run(&migration(&database, &Memory::default()), trim_before_last_read));
    assert!(database.is_new_open() && !database.is_old_open());
}

#[test]
fn wherever_an_unread_write_is_trimmed_the_tool_fails_and_does_not_switch() {
    let moments: [fn(&FakeDatabase, &Order) -> bool; 5] = [
        |_, order| matches!(order, Order::CopyRows(_)),
        |_, order| matches!(order, Order::CompareRows(_)),
        |_, order| matches!(order, Order::Freeze { .. }),
        |database, _| !database.is_old_open(),
        |_, order| matches!(order, Order::Switch { .. }),
    ];
    // With a slow log, the switch is due before the next read has come back.
    for log_delay in [0, 5, 50].map(Duration::from_millis) {
        for is_due in moments {
            let database =
                FakeDatabase::new(merchants(10), Faults { log_delay, ..Faults::default() });
            let mut trimmed_at = None;
            let outcome = try_run(&migration(&database, &Memory::default()), |order| {
                if trimmed_at.is_none() && is_due(&database, order) {
                    trimmed_at = Some(order.clone());
                    write_and_trim(&database);
                }
            });
            assert!(database.is_old_open(), "after a trim at {trimmed_at:?}, got {outcome:?}");
            assert_log_gone(outcome);
        }
    }
}

#[test]
fn a_log_that_is_always_trimmed_as_far_as_it_has_been_read_does_no_harm() {
    for log_delay in [0, 5, 50].map(Duration::from_millis) {
        let faults = Faults { log_delay, trims_log_once_read: true, ..Faults::default() };
        let database = FakeDatabase::new(merchants(10), faults);
        let mut expected = merchants(10);
        let write = |order: &Order| {
            if !matches!(order, Order::Wait(_)) {
                let balance = expected[&2] + 1;
                if database.write(2, Some(balance)) {
                    expected.insert(2, balance);
                }
                database.write_elsewhere();
            }
        };
        try_run(&migration(&database, &Memory::default()), write).unwrap();
        let tables = database.tables();
        assert!(tables.log.is_empty() && tables.is_new_open);
        assert_eq!(tables.new, expected);
    }
}
