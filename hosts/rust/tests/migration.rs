//! Runs the tool on real threads, while the application writes.

mod common;

use common::{
    limits, migration, pacing, run_under_load, try_run, try_run_showing_stuck_keys, Forgetful,
};
use migrator::database::{Database, Rows};
use migrator::fake::{merchants, FakeDatabase, Faults, Read};
use migrator::Migration;
use std::panic::catch_unwind;
use std::time::Duration;
use stet_cutover::stet::Micros;
use stet_cutover::{Cause, FreezeLimits, Order, Pacing, Setback, StuckKey, Wait};

const FIRST_REOPENING: Order = Order::Reopen { freeze: 1, cause: Setback::OutOfTime };

/// A migration with no checkpoint to resume from. Its freezes are short, since many tests here wait
/// for one to run out.
fn afresh(database: &FakeDatabase) -> Migration<'_, FakeDatabase, Forgetful> {
    let limits = FreezeLimits { max_freeze: Micros::from_secs(1), ..limits() };
    Migration { limits, ..migration(database, &Forgetful) }
}

fn move_busy_table(rows: i64, faults: Faults) -> Vec<Order> {
    run_under_load(&afresh(&FakeDatabase::new(merchants(rows), faults)), |_| {})
}

#[test]
fn tables_of_any_size_are_moved_with_every_write() {
    for rows in [0, 1, 100, 100_000] {
        move_busy_table(rows, Faults::default());
    }
}

#[test]
fn a_quiet_table_is_moved_while_other_tables_fill_the_log() {
    let database = FakeDatabase::new(merchants(1000), Faults::default());
    try_run(&afresh(&database), |order| {
        if !matches!(order, Order::Wait(_)) {
            (0..500).for_each(|_| database.write_elsewhere());
        }
    })
    .unwrap();

    let tables = database.tables();
    assert!(tables.log.is_empty() && tables.is_new_open);
    assert_eq!(tables.new, merchants(1000));
}

#[test]
fn stray_rows_in_the_new_table_are_replaced_or_deleted() {
    for rows in [1000, 0] {
        let database = FakeDatabase::new(merchants(rows), Faults::default());
        database.tables().new = [i64::MIN, 2, 3, i64::MAX].map(|key| (key, 999)).into();
        try_run(&afresh(&database), |_| {}).unwrap();
        assert!(database.is_new_open() && database.tables().new == merchants(rows));
    }
}

#[test]
fn nothing_starts_until_the_replicas_recover() {
    let orders = move_busy_table(1000, Faults { lagging_readings: 20, ..Faults::default() });
    assert!(orders[..20].iter().all(|order| *order == Order::Wait(Wait::ReplicasLagging)));
}

#[test]
fn failed_and_lossy_copies_are_made_again() {
    move_busy_table(5000, Faults { failed_copies: 3, lossy_copies: 6, ..Faults::default() });
}

#[test]
fn a_stalled_freeze_reopens_the_old_table_and_is_tried_again() {
    let orders = move_busy_table(1000, Faults { stalled_freezes: 1, ..Faults::default() });
    assert!(orders.contains(&FIRST_REOPENING));
}

/// The order that follows the first cancellation, which is repeated until it's confirmed.
fn after_cancel(orders: &[Order]) -> &Order {
    let at = orders.iter().position(|order| matches!(order, Order::CancelSwitch(_))).unwrap();
    orders[at..].iter().find(|order| **order != orders[at]).unwrap()
}

#[test]
fn a_stalled_switch_is_canceled_before_the_old_table_reopens() {
    let orders = move_busy_table(1000, Faults { stalled_switches: 1, ..Faults::default() });
    assert!(matches!(after_cancel(&orders), Order::Reopen { .. }));
}

#[test]
fn a_switch_whose_answer_is_lost_leaves_the_old_table_closed() {
    let orders =
        move_busy_table(1000, Faults { unanswered_switches: u32::MAX, ..Faults::default() });
    assert_eq!(*after_cancel(&orders), Order::Done);
}

#[test]
fn a_switch_that_commits_after_its_deadline_leaves_the_old_table_closed() {
    let orders = move_busy_table(1000, Faults { late_switches: 1, ..Faults::default() });
    assert_eq!(*after_cancel(&orders), Order::Done);
}

#[test]
fn a_freeze_that_commits_after_its_deadline_cannot_undo_the_reopening() {
    let database =
        FakeDatabase::new(merchants(10), Faults { late_freezes: 1, ..Faults::default() });
    let mut states = Vec::new();
    let orders = try_run(&afresh(&database), |order| {
        if matches!(order, Order::Freeze { freeze: 2, .. }) {
            // Nothing else is written here, so the log counts the freezes that have committed.
            let committed = database.log_end();
            states.push((committed, database.tables().is_old_open));
        }
    })
    .unwrap();
    assert!(orders.contains(&FIRST_REOPENING));
    assert_eq!(states[0], (1, true));
}

#[test]
fn a_blocked_log_does_not_hold_the_freeze() {
    let faults = Faults { blocked_in_freeze: Some(Read::Log), ..Faults::default() };
    assert!(move_busy_table(1000, faults).contains(&FIRST_REOPENING));
}

#[test]
fn a_blocked_lag_reading_does_not_hide_the_deadline() {
    let faults =
        Faults { stalled_freezes: 1, blocked_in_freeze: Some(Read::Lag), ..Faults::default() };
    assert!(move_busy_table(1000, faults).contains(&FIRST_REOPENING));
}

#[test]
fn a_blocked_job_does_not_hold_the_freeze() {
    // The first chunk leaves only five keys, which are left for the freeze.
    let rows: Rows = (i64::MAX - 104..=i64::MAX).map(|key| (key, 1)).collect();
    let faults = Faults { blocked_in_freeze: Some(Read::Chunk), ..Faults::default() };
    let database = FakeDatabase::new(rows.clone(), faults);
    assert!(try_run(&afresh(&database), |_| {}).unwrap().contains(&FIRST_REOPENING));
    assert_eq!(database.tables().new, rows);
}

#[test]
fn a_panic_during_a_blocked_statement_leaves_exactly_one_table_open() {
    for (faults, is_switched) in [
        (Faults { late_freezes: 1, ..Faults::default() }, false),
        (Faults { stalled_switches: 1, ..Faults::default() }, false),
        (Faults { late_switches: 1, ..Faults::default() }, true),
    ] {
        let database = FakeDatabase::new(merchants(10), faults);
        let outcome = catch_unwind(|| {
            try_run(&afresh(&database), |order| {
                if matches!(order, Order::CancelSwitch(_) | Order::Reopen { .. }) {
                    panic!("the tool broke");
                }
            })
            .unwrap()
        });
        assert_eq!(outcome.unwrap_err().downcast_ref(), Some(&"the tool broke"));
        let tables = database.tables();
        assert_eq!((tables.is_old_open, tables.is_new_open), (!is_switched, is_switched));
    }
}

#[test]
fn running_the_tool_again_does_not_undo_the_writes_since_the_switch() {
    let database = FakeDatabase::new(merchants(10), Faults::default());
    try_run(&afresh(&database), |_| {}).unwrap();
    database.write(2, Some(999));

    let outcome = try_run(&afresh(&database), |_| {});
    assert_eq!(database.tables().new[&2], 999);
    assert!(outcome.is_err());
}

#[test]
fn a_migration_begins_only_while_the_application_writes_to_the_old_table() {
    // These are all of the states that a tool can die in.
    for state in [(true, false), (false, false), (false, true)] {
        let database = FakeDatabase::new(merchants(10), Faults::default());
        database.tables().is_old_open = state.0;
        database.tables().is_new_open = state.1;

        let mut has_begun = false;
        let outcome = try_run(&afresh(&database), |_| has_begun = true);
        assert_eq!((has_begun, outcome.is_ok()), (state.0, state.0), "from {state:?}");
        let tables = database.tables();
        let expected = if has_begun { (false, true) } else { state };
        assert_eq!((tables.is_old_open, tables.is_new_open), expected);
    }
}

#[test]
fn a_write_that_gets_past_the_freeze_is_reported_even_if_the_log_is_slow() {
    let faults =
        Faults { log_delay: Duration::from_millis(50), stray_writes: 1, ..Faults::default() };
    let database = FakeDatabase::new(merchants(10), faults);
    let outcome = try_run(&afresh(&database), |_| {});
    assert!(outcome.unwrap_err().to_string().starts_with("the old table was written after"));
}

#[test]
fn a_write_that_gets_past_the_freeze_is_moved_if_the_switch_is_canceled_and_else_reported() {
    for log_delay in [0, 30].map(Duration::from_millis) {
        let slow = || Faults { log_delay, stray_writes: 1, ..Faults::default() };
        for (faults, is_canceled) in [
            (slow(), false),
            (Faults { unanswered_switches: u32::MAX, ..slow() }, false),
            (Faults { late_switches: 1, ..slow() }, false),
            (Faults { stalled_switches: 1, ..slow() }, true),
        ] {
            let database = FakeDatabase::new(merchants(10), faults);
            let outcome = try_run(&afresh(&database), |_| {});

            let tables = database.tables();
            assert!(tables.is_new_open);
            assert_eq!(outcome.is_ok(), is_canceled);
            assert_eq!(tables.new[&2], if is_canceled { 999 } else { 0 });
        }
    }
}

#[test]
fn the_caller_is_shown_each_change_to_the_stuck_keys() {
    let database =
        FakeDatabase::new(merchants(10), Faults { failed_copies: 11, ..Faults::default() });
    let mut shown = Vec::new();
    try_run_showing_stuck_keys(&afresh(&database), |_| {}, |keys| shown.push(keys.to_vec()))
        .unwrap();

    let failed = |tries| vec![StuckKey { key: i64::MIN, tries, cause: Cause::Failed }];
    assert_eq!(shown, [failed(10), failed(11), vec![]]);
}

/// Checks that a job is overdue, that it's reported as failed, and that the table is then moved.
fn outlast_hung_job(database: &FakeDatabase, on_order: impl FnMut(&Order)) {
    let pacing = Pacing { job_timeout: Micros::from_millis(500), max_tries: 1, ..pacing() };
    let mut shown = Vec::new();
    let keep_keys = |keys: &[StuckKey]| shown.extend_from_slice(keys);
    let migration = Migration { pacing, ..afresh(database) };
    let orders = try_run_showing_stuck_keys(&migration, on_order, keep_keys).unwrap();

    assert!(orders.iter().any(|order| matches!(order, Order::Wait(Wait::JobOverdue(_)))));
    assert_eq!(shown.first(), Some(&StuckKey { key: i64::MIN, tries: 1, cause: Cause::Failed }));
    let tables = database.tables();
    assert!(tables.is_new_open && tables.new == tables.old);
}

#[test]
fn a_job_that_hangs_is_stopped_and_tried_again() {
    let faults = Faults { stalled_job_statements: 1, ..Faults::default() };
    outlast_hung_job(&FakeDatabase::new(merchants(10), faults), |_| {});
}

#[test]
fn a_job_is_stopped_whichever_statement_hangs_and_fails_only_once_that_has_ended() {
    // A copy has two statements, and so has its comparison.
    for prompt_job_statements in 0..4 {
        let prompt = || Faults { prompt_job_statements, ..Faults::default() };
        for faults in [
            Faults { stalled_job_statements: 1, ..prompt() },
            Faults { late_job_statements: 1, ..prompt() },
        ] {
            let database = FakeDatabase::new(merchants(10), faults);
            outlast_hung_job(&database, |order| {
                if !matches!(order, Order::Wait(Wait::JobRunning | Wait::JobOverdue(_))) {
                    assert_eq!(database.tables().stalled_statements, 0, "at {order:?}");
                }
            });
        }
    }
}

#[test]
fn a_comparison_that_waits_too_long_for_the_log_is_stopped() {
    let database = FakeDatabase::new(merchants(10), Faults::default());
    database.tables().is_log_blocked = true;
    outlast_hung_job(&database, |order| match order {
        Order::CopyRows(_) => database.write_elsewhere(),
        Order::CompareRows(job) if job.id > 2 => database.tables().is_log_blocked = false,
        _ => {}
    });
}

#[test]
fn a_panic_stops_a_job_that_hangs() {
    let faults = Faults { stalled_job_statements: 1, ..Faults::default() };
    let database = FakeDatabase::new(merchants(10), faults);
    let outcome = catch_unwind(|| {
        try_run(&afresh(&database), |order| {
            if *order == Order::Wait(Wait::JobRunning) {
                panic!("the tool broke");
            }
        })
        .unwrap()
    });
    assert_eq!(outcome.unwrap_err().downcast_ref(), Some(&"the tool broke"));
    assert_eq!(database.tables().stalled_statements, 0);
}
