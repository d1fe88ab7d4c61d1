use migrator::storage::Storage;
use std::io;
use std::sync::Mutex;

/// Keeps a checkpoint in memory, so that a slow disk can't make a test's freeze run out.
#[derive(Default)]
pub struct Memory(Mutex<Option<Vec<u8>>>);

impl Storage for Memory {
    fn load(&self) -> io::Result<Option<Vec<u8>>> {
        Ok(self.0.lock().unwrap().clone())
    }

    fn save(&self, checkpoint: &[u8]) -> io::Result<()> {
        *self.0.lock().unwrap() = Some(checkpoint.to_vec());
        Ok(())
    }
}
