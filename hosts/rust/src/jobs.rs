//! Copies or compares one chunk, and reports how that went.

use crate::database::{Interrupt, Rows};
use crate::shared::Shared;
use crate::Result;
use std::time::Instant;
use stet_cutover::{Coverage, Job};

pub fn copy(shared: &Shared, job: &Job, interrupt: &Interrupt) -> Result<()> {
    let Some((rows, coverage)) = read_chunk(shared, job, interrupt) else {
        return report_failed(shared, job);
    };
    let written = shared.database.replace_new(job.first, coverage.last, rows, interrupt);
    if written.is_err() || interrupt.is_sent() {
        return report_failed(shared, job);
    }
    Ok(shared.director().report_copied(&coverage, shared.now())?)
}

pub fn compare(shared: &Shared, job: &Job, interrupt: &Interrupt) -> Result<()> {
    let Some((old, coverage)) = read_chunk(shared, job, interrupt) else {
        return report_failed(shared, job);
    };
    let wait_began = Instant::now();
    if !shared.wait_until_applied(coverage.snapshot, interrupt)? {
        return report_failed(shared, job);
    }
    let log_wait = wait_began.elapsed().into();
    let new = match shared.database.read_new(job.first, coverage.last, interrupt) {
        Ok(new) if !interrupt.is_sent() => new,
        _ => return report_failed(shared, job),
    };
    let keys = old.keys().chain(new.keys()).copied();
    let differing: Vec<i64> = keys.filter(|key| old.get(key) != new.get(key)).collect();
    Ok(shared.director().report_compared_with_wait(
        &coverage,
        &differing,
        log_wait,
        shared.now(),
    )?)
}

fn read_chunk(shared: &Shared, job: &Job, interrupt: &Interrupt) -> Option<(Rows, Coverage)> {
    let max_rows = job.max_rows as usize;
    let (rows, snapshot) =
        shared.database.read_old(job.first, job.last, max_rows, interrupt).ok()?;
    let last = match rows.last_key_value() {
        Some((&key, _)) if rows.len() == max_rows => key,
        _ => job.last,
    };
    Some((rows, Coverage { job: job.id, last, snapshot }))
}

fn report_failed(shared: &Shared, job: &Job) -> Result<()> {
    Ok(shared.director().report_job_failed(job.id, shared.now())?)
}

/// Stops the job that was ordered last, which is the only one that can be running.
#[derive(Default)]
pub struct LatestJob(Interrupt);

impl LatestJob {
    pub fn begin(&mut self) -> Interrupt {
        self.0 = Interrupt::default();
        self.0.clone()
    }

    pub fn stop(&self) {
        self.0.send();
    }
}

/// A job that hangs mustn't hold back an error or a panic.
impl Drop for LatestJob {
    fn drop(&mut self) {
        self.stop();
    }
}
