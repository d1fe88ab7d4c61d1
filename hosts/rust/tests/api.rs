//! Calls the director directly, with a clock that the test chooses.

use stet_cutover::stet::{Error, ErrorKind, Micros};
use stet_cutover::*;

const START: Micros = Micros(0);
const DEADLINE: Micros = Micros::from_secs(2);

fn director(pacing: &Pacing) -> Director {
    let mut director =
        Director::new(0, pacing, &FreezeLimits::with_defaults(DEADLINE, 10)).unwrap();
    let health = Health { measured_at: START, replica_lag: Micros(0), log_end: 0 };
    director.report_health(&health).unwrap();
    director
}

/// Does jobs on a table with the keys `0..rows`, and returns the first order that isn't one.
fn do_jobs(director: &mut Director, rows: i64) -> Order {
    let coverage = |job: Job| {
        let end = job.first.max(0) + job.max_rows;
        let last = if end <= rows { job.last.min(end - 1) } else { job.last };
        Coverage { job: job.id, last, snapshot: job.not_before }
    };
    loop {
        match director.next_order(START).unwrap() {
            Order::CopyRows(job) => director.report_copied(&coverage(job), START).unwrap(),
            Order::CompareRows(job) => {
                director.report_compared(&coverage(job), &[], START).unwrap()
            }
            order => return order,
        }
        assert!(director.ranges().unwrap().len() <= 3);
    }
}

#[test]
fn ten_billion_rows_are_moved_with_at_most_three_ranges() {
    let mut director = director(&Pacing::default());
    assert_eq!(
        do_jobs(&mut director, 10_000_000_000),
        Order::Freeze { freeze: 1, deadline: DEADLINE }
    );
    director.report_frozen(1, 0).unwrap();
    assert_eq!(
        director.next_order(START).unwrap(),
        Order::Switch { freeze: 1, deadline: DEADLINE }
    );
    director.report_switched(1).unwrap();
    assert_eq!(director.next_order(START).unwrap(), Order::Done);
}

#[test]
fn an_overlong_freeze_reopens_the_old_table() {
    let mut director = director(&Pacing::default());
    do_jobs(&mut director, 0);
    director.report_frozen(1, u64::MAX).unwrap();
    assert_eq!(director.next_order(START).unwrap(), Order::Wait(Wait::CatchingUp));
    assert_eq!(
        director.next_order(DEADLINE).unwrap(),
        Order::Reopen { freeze: 1, cause: Setback::OutOfTime }
    );
}

#[test]
fn a_bad_call_is_an_error_that_leaves_the_director_usable() {
    let mut director = director(&Pacing::default());
    let gap = director.report_changes(&Batch { after: 5, through: 6, changes: vec![] });
    assert!(matches!(gap, Err(Error::Failed(Refusal::BatchMustFollow(0)))));
    assert_eq!(director.next_order(Micros(-1)).unwrap_err().kind, ErrorKind::InvalidArgument);
    let coverage = Coverage { job: 1, last: 0, snapshot: 0 };
    let negative_wait = director.report_compared_with_wait(&coverage, &[], Micros(-1), START);
    assert!(negative_wait.unwrap_err().to_string().contains("log_wait"));
    assert!(matches!(director.next_order(START), Ok(Order::CopyRows(_))));
}

#[test]
fn impossible_settings_are_rejected() {
    let pacing = Pacing::default;
    for (pacing, max_freeze) in [
        (Pacing { min_rows: 0, ..pacing() }, DEADLINE),
        (Pacing { max_rows: 99, ..pacing() }, DEADLINE),
        (Pacing { max_lag: Micros(0), ..pacing() }, DEADLINE),
        (Pacing { max_tries: 0, ..pacing() }, DEADLINE),
        (Pacing { job_timeout: Micros(0), ..pacing() }, DEADLINE),
        (pacing(), Micros(0)),
    ] {
        let result = Director::new(0, &pacing, &FreezeLimits::with_defaults(max_freeze, 10));
        assert_eq!(result.err().map(|error| error.kind), Some(ErrorKind::InvalidArgument));
    }
}
