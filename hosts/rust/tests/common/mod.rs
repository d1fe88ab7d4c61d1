#![allow(dead_code)] // No test file uses all of this.

use migrator::fake::FakeDatabase;
use migrator::hold::Hold;
use migrator::storage::{CheckpointFile, Storage};
use migrator::Migration;
use std::path::{Path, PathBuf};
use std::sync::Mutex;
use std::time::{Duration, Instant};
use std::{fs, io, thread};
use stet_cutover::stet::Micros;
use stet_cutover::{Director, FreezeLimits, Order, Pacing, Wait};

pub const NAME: &str = "merchants";
pub const PATIENCE: Duration = Duration::from_secs(60);

pub fn pacing() -> Pacing {
    Pacing { retry_pause: Micros::from_millis(10), ..Pacing::default() }
}

pub fn limits() -> FreezeLimits {
    let cooldown = Micros::from_millis(10);
    FreezeLimits { cooldown, ..FreezeLimits::with_defaults(Micros::from_secs(2), 100) }
}

pub fn first_checkpoint(name: &str) -> Vec<u8> {
    Director::new(0, &pacing(), &limits()).unwrap().checkpoint(name).unwrap()
}

/// A migration with the usual settings, which isn't held.
pub fn migration<'a, S>(
    database: &'a FakeDatabase,
    storage: &'a S,
) -> Migration<'a, FakeDatabase, S> {
    Migration {
        database,
        storage,
        name: NAME,
        pacing: pacing(),
        limits: limits(),
        hold: Hold::default(),
    }
}

pub fn try_run(
    database: &FakeDatabase,
    storage: &impl Storage,
    on_order: impl FnMut(&Order),
) -> migrator::Result<()> {
    try_run_with_hold(database, storage, &Hold::default(), on_order)
}

pub fn try_run_with_hold(
    database: &FakeDatabase,
    storage: &impl Storage,
    hold: &Hold,
    mut on_order: impl FnMut(&Order),
) -> migrator::Result<()> {
    let started = Instant::now();
    let watch_order = |order: &Order| {
        assert!(started.elapsed() < PATIENCE, "stuck at {order:?}");
        on_order(order);
    };
    Migration { hold: hold.clone(), ..migration(database, storage) }.run(watch_order, |_| {})
}

/// Starts held, calls `when_held` at the first wait `Held`, and then releases the cutover.
pub fn try_run_held(
    database: &FakeDatabase,
    storage: &impl Storage,
    when_held: impl FnOnce(),
) -> migrator::Result<()> {
    let hold = Hold::default();
    hold.hold();
    let mut when_held = Some(when_held);
    try_run_with_hold(database, storage, &hold, |order| {
        if let Some(when_held) = when_held.take_if(|_| *order == Order::Wait(Wait::Held)) {
            when_held();
            hold.release();
        }
    })
}

pub fn wait_until(is_ready: impl Fn() -> bool) {
    let started = Instant::now();
    while !is_ready() {
        assert!(started.elapsed() < PATIENCE, "it never happened");
        thread::sleep(Duration::from_millis(1));
    }
}

pub fn new_folder(test: &str) -> PathBuf {
    let folder = Path::new(env!("CARGO_TARGET_TMPDIR")).join(test);
    if folder.exists() {
        fs::remove_dir_all(&folder).unwrap();
    }
    fs::create_dir_all(&folder).unwrap();
    folder
}

pub fn new_file(test: &str) -> CheckpointFile {
    CheckpointFile(new_folder(test).join("checkpoint"))
}

/// Keeps a checkpoint in memory, so that a slow disk can't make a test's freeze run out.
#[derive(Default)]
pub struct Memory(Mutex<Option<Vec<u8>>>);

impl Storage for Memory {
    fn load(&self) -> io::Result<Option<Vec<u8>>> {
        Ok(self.0.lock().unwrap().clone())
    }

    fn save(&self, checkpoint: &[u8]) -> io::Result<()> {
        *self.0.lock().unwrap() = Some(checkpoint.to_vec());
        Ok(())
    }
}

/// Calls a function before each save, which may block or fail.
pub struct Watched<F>(pub Memory, pub F);

impl<F: Fn(&[u8]) -> io::Result<()> + Sync> Storage for Watched<F> {
    fn load(&self) -> io::Result<Option<Vec<u8>>> {
        self.0.load()
    }

    fn save(&self, checkpoint: &[u8]) -> io::Result<()> {
        self.1(checkpoint)?;
        self.0.save(checkpoint)
    }
}
