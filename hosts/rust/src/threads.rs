//! Helpers for waiting on threads and stopping them.

use crate::Result;
use std::sync::atomic::{AtomicBool, Ordering};
use std::thread::ScopedJoinHandle;
use std::time::Duration;

pub const POLL_INTERVAL: Duration = Duration::from_millis(1);

/// Passes on the error of any thread that has ended with one.
pub fn join_finished(threads: &mut Vec<ScopedJoinHandle<Result<()>>>) -> Result<()> {
    while let Some(at) = threads.iter().position(|thread| thread.is_finished()) {
        join(threads.swap_remove(at))?;
    }
    Ok(())
}

pub fn join(thread: ScopedJoinHandle<Result<()>>) -> Result<()> {
    thread.join().map_err(|_| "a thread panicked")?
}

/// Tells a scope's threads to stop, even if the scope ends with a panic.
pub struct SetOnDrop<'a>(pub &'a AtomicBool);

impl Drop for SetOnDrop<'_> {
    fn drop(&mut self) {
        self.0.store(true, Ordering::Relaxed);
    }
}
