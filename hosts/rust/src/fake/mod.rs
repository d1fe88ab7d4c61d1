//! Stand-ins for the database, the application and a crash. Only the demo and the tests use them,
//! so a real tool needs none of this.

mod application;
mod crash;
mod database;
mod faults;

pub use application::{merchants, write_during};
pub use database::{FakeDatabase, Tables};
pub use faults::{Death, Faults, Read};
