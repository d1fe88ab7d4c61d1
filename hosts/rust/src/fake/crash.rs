//! Stands in for `kill -9`, since the database lives in the tool's own process. From the moment
//! that the tool dies, nothing that it does reaches the tables or the disk, not even its cleanup.

use super::{Death, FakeDatabase};
use crate::storage::{CheckpointFile, Reservation, Storage};
use crate::{Migration, Result};
use std::panic::{catch_unwind, resume_unwind, AssertUnwindSafe};
use std::path::PathBuf;
use std::{fs, io, mem};
use stet_cutover::{Order, StuckKey};

impl Migration<'_, FakeDatabase, CheckpointFile> {
    /// Runs until the database's `death` strikes, and returns once nothing of the tool is running.
    pub fn run_until_killed(
        &self,
        mut on_order: impl FnMut(&Order),
        on_stuck_keys: impl FnMut(&[StuckKey]),
    ) -> Result<()> {
        struct Killed;
        let Self { database, storage: file, .. } = self;
        let stop_if_dead = |order: &Order| {
            if database.is_tool_dead() {
                resume_unwind(Box::new(Killed));
            }
            on_order(order);
        };
        let reservation =
            UntilKilled { database, reservation: &file.reserve()?, draft_path: file.draft_path()? };
        let outcome = catch_unwind(AssertUnwindSafe(|| {
            self.run_reserved(&reservation, stop_if_dead, on_stuck_keys)
        }));

        let has_died = mem::take(&mut database.tables().is_tool_dead);
        match outcome {
            Err(panic) if !panic.is::<Killed>() => resume_unwind(panic),
            Ok(outcome) if !has_died => outcome.and(Err("the tool was never killed".into())),
            _ => Ok(()),
        }
    }
}

struct UntilKilled<'a> {
    database: &'a FakeDatabase,
    reservation: &'a dyn Reservation,
    draft_path: PathBuf,
}

impl Reservation for UntilKilled<'_> {
    fn load(&self) -> io::Result<Option<Vec<u8>>> {
        self.reservation.load()
    }

    fn save(&self, checkpoint: &[u8]) -> io::Result<()> {
        if self.database.tables().kills_tool(Death::InSave) {
            fs::write(&self.draft_path, &checkpoint[..checkpoint.len() / 2])?;
        }
        if self.database.is_tool_dead() {
            return Err(io::Error::other("the tool is dead"));
        }
        self.reservation.save(checkpoint)
    }
}
