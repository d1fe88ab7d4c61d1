//! Keeps the tool's checkpoint on disk.

use std::fs::{self, File};
use std::io::{self, ErrorKind, Write};
use std::path::{self, PathBuf};

/// Holds one migration's latest checkpoint.
pub trait Storage: Sync {
    /// Returns `None` only if there's no checkpoint, and not if it can't be read.
    fn load(&self) -> io::Result<Option<Vec<u8>>>;

    /// Returns once the checkpoint would survive a crash. Until then, a crash leaves either it or
    /// the previous one.
    fn save(&self, checkpoint: &[u8]) -> io::Result<()>;
}

/// A file in a folder that exists already.
pub struct CheckpointFile(pub PathBuf);

impl CheckpointFile {
    /// Where a checkpoint is written until it's whole.
    pub fn draft_path(&self) -> PathBuf {
        let mut path = self.0.clone().into_os_string();
        path.push(".draft");
        path.into()
    }
}

impl Storage for CheckpointFile {
    fn load(&self) -> io::Result<Option<Vec<u8>>> {
        match fs::read(&self.0) {
            Err(error) if error.kind() == ErrorKind::NotFound => Ok(None),
            outcome => outcome.map(Some),
        }
    }

    fn save(&self, checkpoint: &[u8]) -> io::Result<()> {
        let mut draft = File::create(self.draft_path())?;
        draft.write_all(checkpoint)?;
        draft.sync_all()?;
        fs::rename(self.draft_path(), &self.0)?;

        // Otherwise a power cut could undo the renaming.
        let mut folder = path::absolute(&self.0)?;
        folder.pop();
        File::open(folder)?.sync_all()
    }
}
