//! Runs the tool on real threads, while the application writes.

use migrator::application::{merchants, write_during};
use migrator::database::{Database, Faults};
use std::time::{Duration, Instant};
use stet_cutover::stet::Micros;
use stet_cutover::{FreezeLimits, Order, Pacing, Setback, Wait};

/// Runs the tool to its end, and returns the orders.
fn run(database: &Database, mut on_order: impl FnMut(&Order)) -> Vec<Order> {
    let pause = Micros::from_millis(10);
    let pacing = Pacing { retry_pause: pause, ..Pacing::default() };
    let limits =
        FreezeLimits { cooldown: pause, ..FreezeLimits::with_defaults(Micros::from_secs(1), 100) };

    let started = Instant::now();
    let mut orders = Vec::new();
    migrator::migrate(database, &pacing, &limits, |order| {
        assert!(started.elapsed() < Duration::from_secs(120), "stuck at {order:?}");
        on_order(order);
        orders.push(order.clone());
    })
    .unwrap();
    orders
}

/// Checks that the new table ends up open and with every write, and returns the orders.
fn migrate(rows: i64, faults: Faults) -> Vec<Order> {
    let database = Database::new(merchants(rows), faults);
    let (orders, expected) = write_during(&database, || run(&database, |_| {}));

    let tables = database.tables();
    assert!(tables.is_new_open);
    assert!(tables.new == expected, "the new table isn't what the application wrote");
    orders
}

#[test]
fn tables_of_any_size_are_moved_with_every_write() {
    for rows in [0, 1, 100, 100_000] {
        migrate(rows, Faults::default());
    }
}

#[test]
fn a_quiet_table_is_moved_while_other_tables_fill_the_log() {
    let database = Database::new(merchants(1000), Faults::default());
    run(&database, |order| {
        if !matches!(order, Order::Wait(_)) {
            (0..500).for_each(|_| database.write_elsewhere());
        }
    });

    let tables = database.tables();
    assert!(tables.log.is_empty() && tables.is_new_open);
    assert_eq!(tables.new, merchants(1000));
}

#[test]
fn nothing_starts_until_the_replicas_recover() {
    let orders = migrate(1000, Faults { lagging_readings: 20, ..Faults::default() });
    assert!(orders[..20].iter().all(|order| *order == Order::Wait(Wait::ReplicasLagging)));
}

#[test]
fn failed_and_lossy_copies_are_made_again() {
    migrate(5000, Faults { failed_copies: 3, lossy_copies: 6, ..Faults::default() });
}

#[test]
fn a_stalled_freeze_reopens_the_old_table_and_is_tried_again() {
    let orders = migrate(1000, Faults { stalled_freezes: 1, ..Faults::default() });
    assert!(orders.contains(&Order::Reopen { freeze: 1, cause: Setback::OutOfTime }));
}

/// The order that follows the first cancellation.
fn after_cancel(orders: &[Order]) -> &Order {
    &orders[orders.iter().position(|order| matches!(order, Order::CancelSwitch(_))).unwrap() + 1]
}

#[test]
fn a_stalled_switch_is_canceled_before_the_old_table_reopens() {
    let orders = migrate(1000, Faults { stalled_switches: 1, ..Faults::default() });
    assert!(matches!(after_cancel(&orders), Order::Reopen { .. }));
}

#[test]
fn a_switch_whose_answer_is_lost_leaves_the_old_table_closed() {
    let orders = migrate(1000, Faults { unanswered_switches: u32::MAX, ..Faults::default() });
    assert_eq!(*after_cancel(&orders), Order::Done);
}
