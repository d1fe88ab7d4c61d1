//! Keeps the tool's checkpoint on disk.

use std::fs::{self, File};
use std::io::{self, ErrorKind, Write};
use std::path::{self, Path, PathBuf};

/// Holds one migration's latest checkpoint.
pub trait Storage: Sync {
    /// Returns `None` only if there's no checkpoint, and not if it can't be read.
    fn load(&self) -> io::Result<Option<Vec<u8>>>;

    /// Returns once the checkpoint would survive a crash. Until then, a crash leaves either it or
    /// the previous one.
    fn save(&self, checkpoint: &[u8]) -> io::Result<()>;
}

/// A file in a folder that exists already, or a symbolic link that leads to one.
pub struct CheckpointFile(pub PathBuf);

impl CheckpointFile {
    /// Where a checkpoint is written until it's whole.
    pub fn draft_path(&self) -> io::Result<PathBuf> {
        Ok(follow_links(&self.0)?.with_added_extension("draft"))
    }
}

impl Storage for CheckpointFile {
    fn load(&self) -> io::Result<Option<Vec<u8>>> {
        unless_missing(fs::read(&self.0))
    }

    fn save(&self, checkpoint: &[u8]) -> io::Result<()> {
        let path = follow_links(&self.0)?;
        let draft_path = self.draft_path()?;
        let mut draft = File::create(&draft_path)?;
        draft.write_all(checkpoint)?;
        draft.sync_all()?;
        fs::rename(draft_path, &path)?;

        // Otherwise a power cut could undo the renaming.
        File::open(path.with_file_name("."))?.sync_all()
    }
}

/// Returns the real path of a file, whether or not that exists yet.
fn follow_links(path: &Path) -> io::Result<PathBuf> {
    let mut path = path::absolute(path)?;
    loop {
        // This fails if the links loop.
        if let Some(real) = unless_missing(fs::canonicalize(&path))? {
            return Ok(real);
        }
        // `file_name` overlooks a final slash, which makes the name a folder's.
        let spelling = path.as_os_str().as_encoded_bytes();
        let name = path.file_name().filter(|name| spelling.ends_with(name.as_encoded_bytes()));
        let name = name.ok_or(ErrorKind::NotFound)?;

        let folder = fs::canonicalize(path.with_file_name("."))?;
        if !path.is_symlink() {
            return Ok(folder.join(name));
        }
        path = folder.join(fs::read_link(&path)?);
    }
}

fn unless_missing<T>(outcome: io::Result<T>) -> io::Result<Option<T>> {
    match outcome {
        Err(error) if error.kind() == ErrorKind::NotFound => Ok(None),
        outcome => outcome.map(Some),
    }
}
