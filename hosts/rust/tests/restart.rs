//! Checks how the tool saves its checkpoints, and carries on from them.

mod common;

use common::{
    assert_no_write_lost, first_checkpoint, migration, new_file, pacing, resumed, switch_in,
    try_run, wait_until, with_time_limit, Memory, Watched, NAME, NEW_OPEN, OLD_OPEN, WHOLE_LOG,
};
use migrator::database::Database;
use migrator::fake::{merchants, Death, FakeDatabase, Faults};
use migrator::storage::{CheckpointFile, Reservation, Storage};
use migrator::Migration;
use std::sync::atomic::{AtomicBool, Ordering};
use std::sync::Mutex;
use std::time::{Duration, Instant};
use std::{fs, io, thread};
use stet_cutover::*;

#[test]
fn the_file_holds_a_whole_checkpoint_at_every_moment_of_a_save() {
    let file = new_file("whole");
    assert_eq!(file.load().unwrap(), None);
    let versions = [vec![1; 1_000_000], vec![2; 500_000]];
    let reservation = file.reserve().unwrap();
    reservation.save(&versions[0]).unwrap();
    thread::scope(|scope| {
        let saver =
            scope.spawn(|| (0..20).for_each(|i| reservation.save(&versions[i % 2]).unwrap()));
        while !saver.is_finished() {
            assert!(versions.contains(&file.load().unwrap().unwrap()));
        }
    });
    assert!(file.load().unwrap().unwrap() == versions[1]);
}

#[test]
fn the_tool_saves_before_its_first_order_and_then_about_once_a_second() {
    let faults = Faults { lagging_readings: u32::MAX, ..Faults::default() };
    let database = FakeDatabase::new(merchants(10), faults);
    let times = Mutex::new(Vec::new());
    let storage = Watched(Memory::default(), |_: &[u8]| {
        let mut times = times.lock().unwrap();
        times.push(Instant::now());
        if times.len() == 4 {
            return Err(io::Error::other("that's enough"));
        }
        Ok(())
    });
    try_run(&migration(&database, &storage), |_| assert!(storage.load().unwrap().is_some()))
        .unwrap_err();

    let times = times.lock().unwrap();
    assert!((3..6).contains(&(times[3] - times[0]).as_secs()));
}

#[test]
fn each_switch_is_saved_before_the_new_table_opens_and_the_last_is_saved_as_made() {
    let database =
        FakeDatabase::new(merchants(10), Faults { stalled_switches: 1, ..Faults::default() });
    let saved_switches = Mutex::new(Vec::new());
    let storage = Watched(Memory::default(), |checkpoint: &[u8]| {
        // A tool that didn't wait for the save would open the table meanwhile.
        thread::sleep(Duration::from_millis(100));
        if !database.is_new_open() {
            saved_switches.lock().unwrap().extend(switch_in(checkpoint));
        }
        Ok(())
    });
    try_run(&migration(&database, &storage), |_| {}).unwrap();

    let last = storage.load().unwrap().unwrap();
    assert!(switch_in(&last).is_some() && resumed(&last, OLD_OPEN, WHOLE_LOG).is_none());
    let mut saved_switches = saved_switches.lock().unwrap();
    saved_switches.dedup();
    assert_eq!(*saved_switches, [1, 2]);
}

#[test]
fn a_failed_save_ends_the_tool_with_the_old_table_open() {
    for fails_at_once in [true, false] {
        let database = FakeDatabase::new(merchants(10), Faults::default());
        let storage = Watched(Memory::default(), |checkpoint: &[u8]| {
            if fails_at_once || switch_in(checkpoint).is_some() {
                return Err(io::Error::other("the disk is full"));
            }
            Ok(())
        });
        let error = try_run(&migration(&database, &storage), |_| {}).unwrap_err();
        assert_eq!(error.to_string(), "couldn't save the checkpoint: the disk is full");
        assert!(database.is_old_open());
    }
}

#[test]
fn a_hung_save_does_not_hold_the_freeze() {
    let database = FakeDatabase::new(merchants(10), Faults::default());
    let has_hung = AtomicBool::new(false);
    let has_reopened = AtomicBool::new(false);
    let storage = Watched(Memory::default(), |_: &[u8]| {
        if !database.is_old_open() {
            has_hung.store(true, Ordering::Relaxed);
            wait_until(|| has_reopened.load(Ordering::Relaxed));
        }
        Ok(())
    });
    let watch_tables = |_: &Order| {
        if has_hung.load(Ordering::Relaxed) && database.is_old_open() {
            has_reopened.store(true, Ordering::Relaxed);
        }
    };
    try_run(&migration(&database, &storage), watch_tables).unwrap();
    assert!(has_reopened.load(Ordering::Relaxed) && database.is_new_open());
}

#[test]
fn a_write_that_gets_past_the_freeze_while_the_switch_is_being_saved_is_moved() {
    let database = FakeDatabase::new(merchants(10), Faults::default());
    let is_reopening = AtomicBool::new(false);
    let storage = Watched(Memory::default(), |checkpoint: &[u8]| {
        if switch_in(checkpoint).is_some() && !is_reopening.load(Ordering::Relaxed) {
            database.tables().write_old(2, Some(999));
            wait_until(|| is_reopening.load(Ordering::Relaxed));
        }
        Ok(())
    });
    let watch_order = |order: &Order| {
        if matches!(order, Order::Reopen { cause: Setback::WriteAfterFreeze, .. }) {
            is_reopening.store(true, Ordering::Relaxed);
        }
    };
    try_run(&migration(&database, &storage), watch_order).unwrap();
    assert_eq!(database.tables().new[&2], 999);
}

#[test]
fn a_hung_save_does_not_delay_the_reopening_after_a_restart() {
    let database = FakeDatabase::new(merchants(10), Faults::default());
    database.tables().is_old_open = false;
    let has_reopened = AtomicBool::new(false);
    let storage = Watched(Memory::default(), |_: &[u8]| {
        wait_until(|| has_reopened.load(Ordering::Relaxed));
        Ok(())
    });
    storage.0.save(&first_checkpoint(NAME)).unwrap();
    let watch_tables = |_: &Order| {
        has_reopened.fetch_or(database.is_old_open(), Ordering::Relaxed);
    };
    try_run(&migration(&database, &storage), watch_tables).unwrap();
    assert_eq!(database.tables().new, merchants(10));
}

#[test]
fn a_refusal_says_why_and_touches_neither_the_tables_nor_the_checkpoint() {
    let file = new_file("refused");
    for (checkpoint, is_new_open, reason) in [
        (vec![], false, "the checkpoint is damaged"),
        (first_checkpoint("payouts"), false, "the checkpoint is of another migration"),
        (first_checkpoint(NAME), true, "the wrong tables are open for the checkpoint"),
        (
            first_checkpoint(NAME),
            false,
            "the change log can no longer be followed from the checkpoint",
        ),
    ] {
        let database = FakeDatabase::new(merchants(10), Faults::default());
        database.write_elsewhere();
        database.tables().log_start = 1;
        database.tables().is_old_open = false;
        database.tables().is_new_open = is_new_open;
        file.reserve().unwrap().save(&checkpoint).unwrap();

        let error =
            try_run(&migration(&database, &file), |order| panic!("it got {order:?}")).unwrap_err();
        assert_eq!(error.to_string(), format!("couldn't resume: {reason}"));
        assert_eq!(file.load().unwrap(), Some(checkpoint));
        let tables = database.tables();
        assert!(!tables.is_old_open && tables.is_new_open == is_new_open && tables.new.is_empty());
    }
}

#[test]
fn a_checkpoint_that_cannot_be_read_is_not_taken_for_none() {
    let file = new_file("unreadable");
    fs::create_dir(&file.0).unwrap();
    let database = FakeDatabase::new(merchants(10), Faults::default());
    let error =
        try_run(&migration(&database, &file), |order| panic!("it got {order:?}")).unwrap_err();
    assert!(error.to_string().starts_with("couldn't read the checkpoint"));
}

#[test]
fn resuming_a_finished_migration_changes_no_row_but_still_notices_a_stray_write() {
    let database = FakeDatabase::new(merchants(10), Faults::default());
    let storage = Memory::default();
    try_run(&migration(&database, &storage), |_| {}).unwrap();
    database.write(2, Some(999));
    try_run(&migration(&database, &storage), |order| assert_eq!(*order, Order::Done)).unwrap();

    database.tables().write_old(2, Some(5));
    for _ in 0..2 {
        let error = try_run(&migration(&database, &storage), |_| {}).unwrap_err();
        assert!(error.to_string().starts_with("the old table was written after"));
    }
    let tables = database.tables();
    assert!(tables.new[&2] == 999 && !tables.has_tool_written_while_open);
}

fn verified_in(file: &CheckpointFile) -> Vec<Range> {
    let Some(checkpoint) = file.load().unwrap() else { return vec![] };
    let saved = resumed(&checkpoint, OLD_OPEN, WHOLE_LOG)
        .or_else(|| resumed(&checkpoint, NEW_OPEN, WHOLE_LOG));
    let ranges = saved.unwrap().ranges().unwrap();
    ranges.into_iter().filter(|range| range.state == State::Verified).collect()
}

fn assert_no_recopy(verified: &[Range], order: &Order) {
    if let Order::CopyRows(job) = order {
        assert!(verified.iter().all(|range| range.last < job.first || job.last < range.first));
    }
}

/// Kills the tool at each of these moments in turn, and then lets it finish.
fn survive(deaths: &[Death]) {
    let file = new_file(&deaths.iter().map(|death| format!("{death:?}")).collect::<String>());
    let database = FakeDatabase::new(merchants(5000), Faults::default());
    assert_no_write_lost(&database, || {
        for &death in deaths {
            run_until(death, &database, &file);
            let is_live = matches!(death, Death::InCopy | Death::InSave);
            assert_eq!(database.is_old_open(), is_live);
            assert_eq!(database.is_new_open(), death == Death::AfterSwitch);
        }

        let verified = verified_in(&file);
        assert!(!verified.is_empty());
        try_run(&migration(&database, &file), |order| assert_no_recopy(&verified, order)).unwrap();
    });
}

fn run_until(death: Death, database: &FakeDatabase, file: &CheckpointFile) {
    let verified = verified_in(file);
    let mut copies = 0;
    let on_order = with_time_limit(|order| {
        assert_no_recopy(&verified, order);

        // It saves some progress, and gets well past that before it dies.
        if let Order::CopyRows(Job { last: i64::MAX, .. }) = order {
            copies += 1;
            if copies == 4 {
                wait_until(|| verified_in(file) != verified);
            } else if copies == 8 {
                database.tables().death = Some(death);
                wait_until(|| death != Death::InSave || database.is_tool_dead());
            }
        }
    });
    if matches!(death, Death::InFreeze | Death::AfterSwitch) {
        database.tables().death = Some(death);
    }
    let pacing = Pacing { max_rows: 100, ..pacing() };
    Migration { pacing, ..migration(database, file) }.run_until_killed(on_order, |_| {}).unwrap();
}

#[test]
fn the_tool_carries_on_wherever_it_dies() {
    for death in [Death::InCopy, Death::InSave, Death::InFreeze, Death::AfterSwitch] {
        survive(&[death]);
    }
}

#[test]
fn the_tool_carries_on_however_often_it_dies() {
    use Death::*;
    survive(&[InCopy, InSave, InCopy, InFreeze, InFreeze, AfterSwitch]);
}
