//! Lets the tool's caller hold the cutover, and release it.

use crate::Result;
use std::mem;
use std::sync::{Arc, Mutex, MutexGuard};
use stet_cutover::Director;

/// One migration's hold. Use it before `Migration::run` or during it, from any thread or from its
/// callbacks. A new one isn't held, and a clone is the same hold.
#[derive(Clone, Default)]
pub struct Hold(Arc<Mutex<State>>);

#[derive(Default)]
struct State {
    is_held: bool,
    /// The director hasn't been told of the latest hold. It has to be even if that's been released,
    /// since it may call a freeze off.
    is_untold: bool,
}

impl Hold {
    pub fn hold(&self) {
        *self.state() = State { is_held: true, is_untold: true };
    }

    pub fn release(&self) {
        self.state().is_held = false;
    }

    pub fn is_held(&self) -> bool {
        self.state().is_held
    }

    pub(crate) fn is_untold(&self) -> bool {
        self.state().is_untold
    }

    /// Call this before asking for each order.
    pub(crate) fn tell(&self, director: &mut Director) -> Result<()> {
        let mut state = self.state();
        if mem::take(&mut state.is_untold) || state.is_held {
            director.hold()?;
        }
        if !state.is_held {
            director.release()?;
        }
        Ok(())
    }

    fn state(&self) -> MutexGuard<'_, State> {
        self.0.lock().unwrap()
    }
}
