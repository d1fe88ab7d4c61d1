use migrator::storage::Storage;
use std::io;
use std::sync::Mutex;

/// Keeps a checkpoint in memory, so that a slow disk can't make a test's freeze run out.
#[derive(Default)]
pub struct Memory(Mutex<Option<Vec<u8>>>);

impl Storage for Memory {
    fn load(&self) -> io::Result<Option<Vec<u8>>> {
        Ok(self.0.lock().unwrap().clone())
    }

    fn save(&self, checkpoint: &[u8]) -> io::Result<()> {
        *self.0.lock().unwrap() = Some(checkpoint.to_vec());
        Ok(())
    }
}

/// Calls a function before each save, which may block or fail.
#[allow(dead_code)] // Not every test file uses it.
pub struct Watched<F>(pub Memory, pub F);

impl<F: Fn(&[u8]) -> io::Result<()> + Sync> Storage for Watched<F> {
    fn load(&self) -> io::Result<Option<Vec<u8>>> {
        self.0.load()
    }

    fn save(&self, checkpoint: &[u8]) -> io::Result<()> {
        self.1(checkpoint)?;
        self.0.save(checkpoint)
    }
}
