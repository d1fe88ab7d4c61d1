//! Stands in for the payment processor, which never stops writing.

use super::database::{set, FakeDatabase};
use crate::database::Rows;
use crate::threads::SetOnDrop;
use std::sync::atomic::{AtomicBool, Ordering};
use std::thread;
use std::time::Duration;

/// A table of merchants with the even ids from 0.
pub fn merchants(count: i64) -> Rows {
    (0..count).map(|number| (number * 2, 0)).collect()
}

/// Inserts, updates and deletes rows while `work` runs. Returns its result, and the rows that the
/// application expects to find afterward.
pub fn write_during<T>(database: &FakeDatabase, work: impl FnOnce() -> T) -> (T, Rows) {
    let mut expected = database.tables().old.clone();
    let ids = expected.len() as i64 * 2 + 1;
    let is_stopping = AtomicBool::new(false);
    let result = thread::scope(|scope| {
        scope.spawn(|| {
            for number in (0..).take_while(|_| !is_stopping.load(Ordering::Relaxed)) {
                // Merchant 42 gets half of all the writes.
                let key = if number % 2 == 0 { 42 } else { number * 7919 % ids };
                let balance = (number % 7 != 0).then_some(number);
                if database.write(key, balance) {
                    set(&mut expected, key, balance);
                }
                database.write_elsewhere();
                thread::sleep(Duration::from_micros(200));
            }
        });
        let _stop = SetOnDrop(&is_stopping);
        work()
    });
    (result, expected)
}
