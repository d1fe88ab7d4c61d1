//! Checks that the tool's caller can hold the cutover, and release it.

mod common;

use common::{
    first_checkpoint, limits, migration, pacing, run_under_load, switch_in, Memory, Watched, NAME,
    PATIENCE,
};
use migrator::database::Database;
use migrator::fake::{merchants, FakeDatabase, Faults};
use migrator::hold::Hold;
use migrator::storage::Reservation;
use migrator::Migration;
use std::sync::{mpsc, Once};
use std::thread;
use stet_cutover::stet::Micros;
use stet_cutover::{FreezeLimits, Order, Pacing, Setback, Wait};

const HELD: Order = Order::Wait(Wait::Held);
const CALLED_OFF: Order = Order::Reopen { freeze: 1, cause: Setback::Held };

/// No freeze of this migration runs out, so only a hold can end one that stalls.
fn unhurried<'a, S>(
    database: &'a FakeDatabase,
    storage: &'a S,
    hold: &Hold,
) -> Migration<'a, FakeDatabase, S> {
    Migration {
        // The busy merchant's jobs leave gaps for the wait `Held`, even on a slow machine.
        pacing: Pacing { retry_pause: Micros::from_millis(200), ..pacing() },
        limits: FreezeLimits { max_freeze: PATIENCE.into(), ..limits() },
        hold: hold.clone(),
        ..migration(database, storage)
    }
}

#[test]
fn a_tool_that_starts_held_leaves_the_old_table_open_until_another_thread_releases_it() {
    let database = FakeDatabase::new(merchants(5000), Faults::default());
    let hold = Hold::default();
    hold.hold();
    let (waiting, waits) = mpsc::channel();
    let watch_order = |order: &Order| {
        if hold.is_held() {
            assert!(matches!(order, Order::CopyRows(_) | Order::CompareRows(_) | Order::Wait(_)));
            assert!(database.is_old_open());
        }
        if *order == HELD {
            waiting.send(()).unwrap();
        }
    };
    thread::scope(|scope| {
        scope.spawn(|| {
            run_under_load(&unhurried(&database, &Memory::default(), &hold), watch_order)
        });
        (0..200).for_each(|_| waits.recv_timeout(PATIENCE).unwrap());
        hold.release();
    });
}

/// Gives the go-ahead once nothing else is missing.
fn release_when_ready(database: &FakeDatabase, hold: &Hold, order: &Order) {
    if *order == HELD {
        assert!(hold.is_held() && database.is_old_open());
        hold.release();
    }
}

#[test]
fn a_tool_that_resumes_held_waits_with_the_old_table_open_even_if_it_died_in_a_freeze() {
    for is_old_open in [true, false] {
        let database = FakeDatabase::new(merchants(100), Faults::default());
        database.tables().is_old_open = is_old_open;
        let storage = Memory::default();
        storage.save(&first_checkpoint(NAME)).unwrap();

        let hold = Hold::default();
        hold.hold();
        let orders = run_under_load(&unhurried(&database, &storage, &hold), |order| {
            release_when_ready(&database, &hold, order)
        });
        let freeze = orders.iter().position(|order| matches!(order, Order::Freeze { .. })).unwrap();
        assert!(orders[..freeze].contains(&HELD));
    }
}

/// Holds the cutover once a fault has stalled a statement, and returns the orders.
fn hold_when_stalled(faults: Faults, releases_at_once: bool) -> Vec<Order> {
    let database = FakeDatabase::new(merchants(100), faults);
    let hold = Hold::default();
    let mut has_held = false;
    run_under_load(&unhurried(&database, &Memory::default(), &hold), |order| {
        if !has_held && database.tables().stalled_statements > 0 {
            has_held = true;
            hold.hold();
            if releases_at_once {
                hold.release();
            }
        }
        release_when_ready(&database, &hold, order);
    })
}

#[test]
fn a_hold_calls_off_a_freeze_or_a_switch_even_if_it_is_released_before_the_next_order() {
    for releases_at_once in [false, true] {
        for faults in [
            Faults { stalled_freezes: 1, ..Faults::default() },
            Faults { late_freezes: 1, ..Faults::default() },
            Faults { stalled_switches: 1, ..Faults::default() },
        ] {
            let orders = hold_when_stalled(faults, releases_at_once);
            assert!(orders.contains(&CALLED_OFF));
            assert_eq!(orders.contains(&HELD), !releases_at_once);
        }
    }
}

#[test]
fn a_switch_that_commits_despite_a_hold_leaves_the_old_table_closed() {
    let orders = hold_when_stalled(Faults { late_switches: 1, ..Faults::default() }, false);
    assert!(orders.contains(&Order::CancelSwitch(1)));
    assert!(!orders.iter().any(|order| matches!(order, Order::Reopen { .. })));
}

#[test]
fn a_hold_just_after_the_order_to_freeze_keeps_its_statement_from_beginning() {
    let database =
        FakeDatabase::new(merchants(100), Faults { stalled_freezes: 1, ..Faults::default() });
    let hold = Hold::default();
    let mut first_to_stall = None;
    let mut latest_freeze = 0;
    run_under_load(&unhurried(&database, &Memory::default(), &hold), |order| {
        let is_stalled = database.tables().stalled_statements > 0;
        if let Order::Freeze { freeze, .. } = *order {
            latest_freeze = freeze;
            if freeze == 1 || is_stalled {
                hold.hold();
                hold.release();
            }
        }
        if is_stalled {
            first_to_stall.get_or_insert(latest_freeze);
        }
    });
    assert_eq!(first_to_stall, Some(2));
}

#[test]
fn a_hold_as_the_switch_is_being_saved_keeps_the_new_table_closed() {
    // The switch's thread races with the next order, so one try could pass by luck.
    for _ in 0..20 {
        let database = FakeDatabase::new(merchants(10), Faults::default());
        let hold = Hold::default();
        let first_switch = Once::new();
        let storage = Watched(Memory::default(), |checkpoint: &[u8]| {
            if switch_in(checkpoint).is_some() {
                first_switch.call_once(|| hold.hold());
            }
            Ok(())
        });
        let orders = run_under_load(&unhurried(&database, &storage, &hold), |order| {
            release_when_ready(&database, &hold, order)
        });
        assert!(orders.contains(&CALLED_OFF));
    }
}
