//! Moves a busy merchant table through lag, a failed copy, a stalled freeze, a crash and a hold,
//! and prints the orders.

use migrator::fake::{merchants, write_during, Death, FakeDatabase, Faults};
use migrator::hold::Hold;
use migrator::storage::CheckpointFile;
use migrator::Migration;
use std::time::UNIX_EPOCH;
use std::{env, fs};
use stet_cutover::stet::Micros;
use stet_cutover::{FreezeLimits, Job, Order, Pacing, StuckKey, Wait};

fn main() -> migrator::Result<()> {
    let faults =
        Faults { lagging_readings: 20, failed_copies: 1, stalled_freezes: 1, ..Faults::default() };
    let database = FakeDatabase::new(merchants(20_000), faults);
    let pause = Micros::from_millis(100);
    let pacing = Pacing { min_rows: 2000, retry_pause: pause, ..Pacing::default() };
    let limits = FreezeLimits {
        cooldown: pause,
        ..FreezeLimits::with_defaults(Micros::from_millis(1500), 100)
    };

    // The database is new each time, so an earlier demo's checkpoint mustn't be found.
    let folder = env::temp_dir().join(format!("migrator-{}", UNIX_EPOCH.elapsed()?.as_nanos()));
    fs::create_dir(&folder)?;
    let migration = Migration {
        database: &database,
        storage: &CheckpointFile(folder.join("checkpoint")),
        name: "demo.merchants",
        pacing,
        limits,
        hold: Hold::default(),
    };

    let mut previous = None;
    let mut show_order = |order: &Order| {
        if *order != Order::Wait(Wait::JobRunning) && previous.as_ref() != Some(order) {
            println!("{}", describe(order));
            previous = Some(order.clone());
        }
    };
    let show_stuck_keys = |keys: &[StuckKey]| println!("STUCK    {keys:?}");
    let (outcome, expected) = write_during(&database, || {
        // The first freeze stalls, and the tool is killed in the second.
        let watch_order = |order: &Order| {
            show_order(order);
            if matches!(order, Order::Reopen { .. }) {
                database.tables().death = Some(Death::InFreeze);
            }
        };
        migration.run_until_killed(watch_order, show_stuck_keys)?;
        println!("KILLED   and started again from its checkpoint, with the cutover held");
        migration.hold.hold();
        let release_when_ready = |order: &Order| {
            show_order(order);
            if *order == Order::Wait(Wait::Held) {
                println!("RELEASED");
                migration.hold.release();
            }
        };
        migration.run(release_when_ready, show_stuck_keys)
    });
    fs::remove_dir_all(folder)?;
    outcome?;

    let tables = database.tables();
    if tables.new != expected {
        return Err("the new table isn't what the application wrote".into());
    }
    println!("Moved {} rows during {} writes, and lost none.", tables.new.len(), tables.log.len());
    Ok(())
}

fn describe(order: &Order) -> String {
    match order {
        Order::CopyRows(job) => format!("copy     {}", describe_job(job)),
        Order::CompareRows(job) => format!("compare  {}", describe_job(job)),
        Order::Freeze { freeze, .. } => format!("FREEZE   attempt {freeze}"),
        Order::Switch { .. } => "SWITCH".into(),
        Order::CancelSwitch(_) => "CANCEL".into(),
        Order::Reopen { cause, .. } => format!("REOPEN   {cause:?}"),
        Order::Wait(reason) => format!("wait     {reason:?}"),
        Order::Done => "done".into(),
        Order::Diverged { frozen_at } => format!("DIVERGED after position {frozen_at}"),
    }
}

fn describe_job(job: &Job) -> String {
    match (job.first, job.last) {
        (first, last) if first == last => format!("key {first}"),
        (i64::MIN, _) => format!("up to {} rows from the start", job.max_rows),
        (first, i64::MAX) => format!("up to {} rows from key {first}", job.max_rows),
        (first, last) => format!("up to {} rows from key {first} to {last}", job.max_rows),
    }
}
