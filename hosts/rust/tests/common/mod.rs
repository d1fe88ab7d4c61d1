#![allow(dead_code)] // No test file uses all of this.

use migrator::fake::{write_during, FakeDatabase};
use migrator::hold::Hold;
use migrator::storage::{CheckpointFile, Reservation, Storage};
use migrator::Migration;
use std::path::{Path, PathBuf};
use std::sync::{Arc, Mutex};
use std::time::{Duration, Instant};
use std::{fs, io, thread};
use stet_cutover::stet::Micros;
use stet_cutover::{Director, FreezeLimits, LogSpan, OpenTables, Order, Pacing, StuckKey, Wait};

pub const NAME: &str = "merchants";
pub const PATIENCE: Duration = Duration::from_secs(60);

pub const OLD_OPEN: OpenTables = OpenTables { is_old_open: true, is_new_open: false };
pub const NEW_OPEN: OpenTables = OpenTables { is_old_open: false, is_new_open: true };
pub const WHOLE_LOG: LogSpan = LogSpan { first: 0, last: u64::MAX };

pub fn pacing() -> Pacing {
    Pacing { retry_pause: Micros::from_millis(10), ..Pacing::default() }
}

pub fn limits() -> FreezeLimits {
    let cooldown = Micros::from_millis(10);
    FreezeLimits { cooldown, ..FreezeLimits::with_defaults(Micros::from_secs(2), 100) }
}

/// A migration with the usual settings, which isn't held.
pub fn migration<'a, S>(
    database: &'a FakeDatabase,
    storage: &'a S,
) -> Migration<'a, FakeDatabase, S> {
    Migration {
        database,
        storage,
        name: NAME,
        pacing: pacing(),
        limits: limits(),
        hold: Hold::default(),
    }
}

/// Turns a run that never ends into a failure.
pub fn with_time_limit(mut on_order: impl FnMut(&Order)) -> impl FnMut(&Order) {
    let started = Instant::now();
    move |order| {
        assert!(started.elapsed() < PATIENCE, "stuck at {order:?}");
        on_order(order);
    }
}

/// Runs the tool to its end, and returns the orders.
pub fn try_run(
    migration: &Migration<FakeDatabase, impl Storage>,
    on_order: impl FnMut(&Order),
) -> migrator::Result<Vec<Order>> {
    try_run_showing_stuck_keys(migration, on_order, |_| {})
}

pub fn try_run_showing_stuck_keys(
    migration: &Migration<FakeDatabase, impl Storage>,
    mut on_order: impl FnMut(&Order),
    on_stuck_keys: impl FnMut(&[StuckKey]),
) -> migrator::Result<Vec<Order>> {
    let mut orders = Vec::new();
    let keep_order = with_time_limit(|order| {
        on_order(order);
        orders.push(order.clone());
    });
    let outcome = migration.run(keep_order, on_stuck_keys);
    let has_overwritten = migration.database.tables().has_tool_written_while_open;
    assert!(!has_overwritten, "the tool wrote to the new table while it was open");
    outcome.map(|()| orders)
}

/// Starts held, calls `when_held` at the first wait `Held`, and then releases the cutover.
pub fn try_run_held(
    migration: &Migration<FakeDatabase, impl Storage>,
    when_held: impl FnOnce(),
) -> migrator::Result<Vec<Order>> {
    migration.hold.hold();
    let mut when_held = Some(when_held);
    try_run(migration, |order| {
        if let Some(when_held) = when_held.take_if(|_| *order == Order::Wait(Wait::Held)) {
            when_held();
            migration.hold.release();
        }
    })
}

/// Has the application write while `migrate` runs, and checks that the new table ends up open and
/// with every write.
pub fn assert_no_write_lost<T>(database: &FakeDatabase, migrate: impl FnOnce() -> T) -> T {
    let (result, expected) = write_during(database, migrate);
    let tables = database.tables();
    assert!(tables.is_new_open && !tables.has_tool_written_while_open);
    assert!(tables.new == expected, "the new table isn't what the application wrote");
    result
}

/// Runs the tool while the application writes, checks that nothing is lost, and returns the orders.
pub fn run_under_load(
    migration: &Migration<FakeDatabase, impl Storage>,
    on_order: impl FnMut(&Order),
) -> Vec<Order> {
    assert_no_write_lost(migration.database, || try_run(migration, on_order).unwrap())
}

pub fn first_checkpoint(name: &str) -> Vec<u8> {
    Director::new(0, &pacing(), &limits()).unwrap().checkpoint(name).unwrap()
}

/// Reads a checkpoint, if it fits those tables and that log.
pub fn resumed(checkpoint: &[u8], tables: OpenTables, log: LogSpan) -> Option<Director> {
    Director::resume(checkpoint, NAME, &pacing(), &limits(), Micros(0), &tables, &log).ok()
}

/// Returns the freeze's id, if the checkpoint is of a switch.
pub fn switch_in(checkpoint: &[u8]) -> Option<i64> {
    resumed(checkpoint, NEW_OPEN, WHOLE_LOG).map(|saved| saved.freezes().unwrap())
}

pub fn wait_until(is_ready: impl Fn() -> bool) {
    let started = Instant::now();
    while !is_ready() {
        assert!(started.elapsed() < PATIENCE, "it never happened");
        thread::sleep(Duration::from_millis(1));
    }
}

pub fn new_folder(test: &str) -> PathBuf {
    let folder = Path::new(env!("CARGO_TARGET_TMPDIR")).join(test);
    if folder.exists() {
        fs::remove_dir_all(&folder).unwrap();
    }
    fs::create_dir_all(&folder).unwrap();
    folder
}

pub fn new_file(test: &str) -> CheckpointFile {
    CheckpointFile(new_folder(test).join("checkpoint"))
}

/// Keeps a checkpoint in memory, so that a slow disk can't make a test's freeze run out. Like the
/// other stand-ins below, it refuses no run, so it can serve as its own reservation.
#[derive(Clone, Default)]
pub struct Memory(Arc<Mutex<Option<Vec<u8>>>>);

impl Storage for Memory {
    fn reserve(&self) -> io::Result<impl Reservation> {
        Ok(self.clone())
    }
}

impl Reservation for Memory {
    fn load(&self) -> io::Result<Option<Vec<u8>>> {
        Ok(self.0.lock().unwrap().clone())
    }

    fn save(&self, checkpoint: &[u8]) -> io::Result<()> {
        *self.0.lock().unwrap() = Some(checkpoint.to_vec());
        Ok(())
    }
}

/// Keeps nothing, so that each run starts afresh.
pub struct Forgetful;

impl Storage for Forgetful {
    fn reserve(&self) -> io::Result<impl Reservation> {
        Ok(Forgetful)
    }
}

impl Reservation for Forgetful {
    fn load(&self) -> io::Result<Option<Vec<u8>>> {
        Ok(None)
    }

    fn save(&self, _: &[u8]) -> io::Result<()> {
        Ok(())
    }
}

/// Calls a function before each save, which may block or fail.
pub struct Watched<F>(pub Memory, pub F);

impl<F: Fn(&[u8]) -> io::Result<()> + Sync> Storage for Watched<F> {
    fn reserve(&self) -> io::Result<impl Reservation> {
        Ok(Watched(self.0.clone(), &self.1))
    }
}

impl<F: Fn(&[u8]) -> io::Result<()> + Sync> Reservation for Watched<F> {
    fn load(&self) -> io::Result<Option<Vec<u8>>> {
        self.0.load()
    }

    fn save(&self, checkpoint: &[u8]) -> io::Result<()> {
        self.1(checkpoint)?;
        self.0.save(checkpoint)
    }
}
