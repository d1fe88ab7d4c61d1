//! Checks that a report with many keys is quick, since no other call can be made meanwhile.

mod common;

use common::{limits, resumed, NAME, OLD_OPEN};
use std::time::{Duration, Instant};
use stet_cutover::stet::Micros;
use stet_cutover::*;

/// Calls the director with a simulated clock, and times its reports by the real one.
struct Tool {
    director: Director,
    now: Duration,
    slowest_report: Duration,
}

impl Tool {
    fn new(pacing: &Pacing) -> Self {
        Self::of(Director::new(0, pacing, &limits()).unwrap())
    }

    fn of(director: Director) -> Self {
        Self { director, now: Duration::ZERO, slowest_report: Duration::ZERO }
    }

    /// Waits out any pause first.
    fn next_order(&mut self) -> Order {
        self.now += Duration::from_secs(1);
        let log_end = self.director.applied().unwrap();
        let health = Health { measured_at: self.now.into(), replica_lag: Micros(0), log_end };
        self.director.report_health(&health).unwrap();
        self.director.next_order(self.now.into()).unwrap()
    }

    fn next_job(&mut self) -> Job {
        match self.next_order() {
            Order::CopyRows(job) | Order::CompareRows(job) => job,
            order => panic!("{order:?} isn't a job"),
        }
    }

    fn write(&mut self, keys: &[i64]) {
        let after = self.director.applied().unwrap();
        let changes = keys.iter().map(|&key| Change { position: after + 1, key }).collect();
        let batch = Batch { after, through: after + 1, changes };
        self.report(|director, _| director.report_changes(&batch).unwrap());
        self.director.report_applied(batch.through).unwrap();
    }

    fn copied(&mut self, job: &Job, last: i64) {
        let coverage = Coverage { job: job.id, last, snapshot: job.not_before };
        self.report(|director, now| director.report_copied(&coverage, now).unwrap());
    }

    fn compared(&mut self, job: &Job, last: i64, differing: &[i64]) {
        let coverage = Coverage { job: job.id, last, snapshot: job.not_before };
        self.report(|director, now| director.report_compared(&coverage, differing, now).unwrap());
    }

    fn failed(&mut self, job: &Job) {
        self.report(|director, now| director.report_job_failed(job.id, now).unwrap());
    }

    fn report(&mut self, call: impl FnOnce(&mut Director, Micros)) {
        self.now += Duration::from_millis(10);
        let started = Instant::now();
        call(&mut self.director, self.now.into());
        self.slowest_report = self.slowest_report.max(started.elapsed());
    }

    fn assert_was_quick(&self) {
        let took = self.slowest_report;
        assert!(took < Duration::from_secs(2), "a report took {took:?}");
    }
}

#[test]
fn one_failed_comparison_slows_no_later_report() {
    const ROWS: i64 = 2_000_000;
    let keys_of = |job: &Job| {
        let first = job.first.max(1);
        let keys: Vec<i64> = (first..=job.last.min(ROWS)).take(job.max_rows as usize).collect();
        let last = keys.get(job.max_rows as usize - 1).copied().unwrap_or(job.last);
        (keys, last)
    };
    let mut copies = vec![0; ROWS as usize + 1];
    let mut tool = Tool::new(&Pacing::default());
    for _ in 0..190 {
        match tool.next_order() {
            Order::CopyRows(job) => {
                let (keys, last) = keys_of(&job);
                keys.iter().for_each(|&key| copies[key as usize] += 1);
                tool.copied(&job, last);
            }
            Order::CompareRows(job) if job.id == 31 => {
                assert_eq!((job.first, job.last), (76_701, 101_100));
                tool.failed(&job);
            }
            Order::CompareRows(job) => {
                let (mut keys, last) = keys_of(&job);
                keys.retain(|&key| copies[key as usize] == 1);
                tool.compared(&job, last, &keys);
            }
            order => panic!("{order:?} came early"),
        }
    }
    assert!(matches!(tool.next_order(), Order::Freeze { .. }));
    tool.assert_was_quick();
}

#[test]
fn a_report_is_quick_although_raced_keys_lie_between_the_differing_ones() {
    let differing: Vec<i64> = (1..=100_000).map(|number| number * 1000).collect();
    let written: Vec<i64> = differing.iter().map(|key| key + 1).collect();
    let mut tool = Tool::new(&Pacing { min_rows: 250_000, max_rows: 250_000, ..Pacing::default() });
    let copy = tool.next_job();
    tool.copied(&copy, copy.last);
    let comparison = tool.next_job();
    tool.write(&written);
    tool.compared(&comparison, comparison.last, &differing);

    assert!(tool.director.mismatched_keys().unwrap() == differing);
    tool.assert_was_quick();
}

/// Returns a checkpoint in which some positive keys have differed, and the sweep has come round to
/// the keys up to 0, which need a copy.
fn after_differences(differing: &[i64]) -> Vec<u8> {
    let mut tool = Tool::new(&Pacing::default());
    let job = tool.next_job();
    tool.copied(&job, 0);
    let job = tool.next_job();
    tool.failed(&job);
    let job = tool.next_job();
    tool.copied(&job, job.last);
    let job = tool.next_job();
    tool.compared(&job, job.last, differing);
    loop {
        let job = tool.next_job();
        if job.last == 0 {
            return tool.director.checkpoint(NAME).unwrap();
        }
        tool.failed(&job);
    }
}

#[test]
fn every_kind_of_report_is_quick_whatever_is_left_from_earlier_jobs() {
    #[derive(Debug, PartialEq)]
    enum Kind {
        RacedCopy,
        Raced,
        Differing,
        Both,
    }

    for earlier_gap in [1, 2] {
        let earlier: Vec<i64> = (1..=300_000).map(|number| number * earlier_gap).collect();
        let checkpoint = after_differences(&earlier);
        for gap in [1, 2] {
            for kind in [Kind::RacedCopy, Kind::Raced, Kind::Differing, Kind::Both] {
                // They come in no order.
                let keys = (0..50_000).map(|number| -(number * 7919 % 50_000) * gap);
                let (written, differing): (Vec<i64>, Vec<i64>) = keys.partition(|key| match kind {
                    Kind::RacedCopy | Kind::Raced => true,
                    Kind::Differing => false,
                    Kind::Both => key / gap % 2 == 0,
                });

                let empty_log = LogSpan { first: 0, last: 0 };
                let mut tool = Tool::of(resumed(&checkpoint, OLD_OPEN, empty_log).unwrap());
                let copy = tool.next_job();
                if kind == Kind::RacedCopy {
                    tool.write(&written);
                    tool.copied(&copy, 0);
                } else {
                    tool.copied(&copy, 0);
                    let comparison = tool.next_job();
                    tool.write(&written);
                    tool.compared(&comparison, 0, &differing);
                }
                println!("{kind:?}, {gap} apart, after keys {earlier_gap} apart");
                tool.assert_was_quick();
            }
        }
    }
}
