//! Keeps the tool's checkpoint on disk, for one run at a time.

use std::fs::{self, File, TryLockError};
use std::io::{self, ErrorKind, Write};
use std::os::unix::fs::MetadataExt;
use std::path::{self, Path, PathBuf};
use std::sync::Mutex;

/// Where one migration's latest checkpoint is kept.
pub trait Storage {
    /// Gives the checkpoint to one run. It has to refuse every other run until the reservation is
    /// dropped or its process dies, since two runs at once can open both tables.
    fn reserve(&self) -> io::Result<impl Reservation>;
}

/// One run's sole use of a `Storage`, which is the only way to save to it.
pub trait Reservation: Sync {
    /// Returns `None` only if there's no checkpoint, and not if it can't be read.
    fn load(&self) -> io::Result<Option<Vec<u8>>>;

    /// Returns once the checkpoint would survive a crash. Until then, a crash leaves either it or
    /// the previous one.
    fn save(&self, checkpoint: &[u8]) -> io::Result<()>;
}

/// A file in a folder that exists already, or a symbolic link that leads to one.
pub struct CheckpointFile(pub PathBuf);

impl CheckpointFile {
    /// Reads the latest checkpoint, if there is one. That's safe even while a run has the file.
    pub fn load(&self) -> io::Result<Option<Vec<u8>>> {
        unless_missing(fs::read(&self.0))
    }

    /// Where a checkpoint is written until it's whole.
    pub fn draft_path(&self) -> io::Result<PathBuf> {
        Ok(follow_links(&self.0)?.with_added_extension("draft"))
    }
}

impl Storage for CheckpointFile {
    fn reserve(&self) -> io::Result<impl Reservation> {
        let path = follow_links(&self.0)?;
        let name_lock = Lock::new(open_to_lock(&path.with_added_extension("lock"), true)?)?;
        let latest = unless_missing(open_to_lock(&path, false))?.map(Lock::new).transpose()?;
        Ok(ReservedFile {
            file: CheckpointFile(path),
            versions: Mutex::new(Versions { latest, linked: Vec::new() }),
            _name_lock: name_lock,
        })
    }
}

struct ReservedFile {
    /// This path has no links, so a deploy that changes one can't lead the run to another file.
    file: CheckpointFile,
    versions: Mutex<Versions>,
    /// Locks an empty file beside the checkpoint, which may not exist yet and is replaced by each
    /// save. That file is never removed, or two runs could each lock a different one.
    _name_lock: Lock,
}

/// A hard link has another name, so only a lock on the checkpoint itself keeps its run out.
struct Versions {
    latest: Option<Lock>,
    /// The checkpoints that a save has replaced, but that a hard link still leads to.
    linked: Vec<Lock>,
}

impl Reservation for ReservedFile {
    fn load(&self) -> io::Result<Option<Vec<u8>>> {
        self.file.load()
    }

    fn save(&self, checkpoint: &[u8]) -> io::Result<()> {
        let Versions { latest, linked } = &mut *self.versions.lock().unwrap();
        let draft_path = self.file.draft_path()?;
        let mut draft = Lock::new(File::create(&draft_path)?)?;
        draft.0.write_all(checkpoint)?;
        draft.0.sync_all()?;

        // A version stays locked for as long as some name leads to it. The latest is about to lose
        // the checkpoint's own name, so it takes a second one to keep it.
        linked.retain(Lock::may_have_name);
        linked.extend(latest.take_if(|version| version.may_have_second_name()));
        fs::rename(draft_path, &self.file.0)?;
        *latest = Some(draft);

        // Otherwise a power cut could undo the renaming.
        File::open(self.file.0.with_file_name("."))?.sync_all()
    }
}

/// The system's lock on a file, which ends with the process, however that dies.
struct Lock(File);

impl Lock {
    fn new(file: File) -> io::Result<Self> {
        match file.try_lock() {
            Ok(()) => Ok(Self(file)),
            Err(TryLockError::WouldBlock) => {
                Err(io::Error::new(ErrorKind::ResourceBusy, "another run is using it"))
            }
            Err(TryLockError::Error(error)) => Err(error),
        }
    }

    fn may_have_name(&self) -> bool {
        self.name_count().is_none_or(|count| count > 0)
    }

    fn may_have_second_name(&self) -> bool {
        self.name_count().is_none_or(|count| count > 1)
    }

    /// How many hard links the file has, if the system can say.
    fn name_count(&self) -> Option<u64> {
        Some(self.0.metadata().ok()?.nlink())
    }
}

/// Closing the file isn't enough while a child process that's being started has it open too.
impl Drop for Lock {
    fn drop(&mut self) {
        let _ = self.0.unlock();
    }
}

/// NFS locks only a file that's open for writing. Elsewhere, one that another user left will do.
fn open_to_lock(path: &Path, may_create: bool) -> io::Result<File> {
    let writable = File::options().write(true).create(may_create).truncate(false).open(path);
    writable.or_else(|error| File::open(path).map_err(|_| error))
}

/// Returns the real path of a file, whether or not that exists yet.
fn follow_links(path: &Path) -> io::Result<PathBuf> {
    let mut path = path::absolute(path)?;
    loop {
        // This fails if the links loop.
        if let Some(real) = unless_missing(fs::canonicalize(&path))? {
            return Ok(real);
        }
        // `file_name` overlooks a final slash, which makes the name a folder's.
        let spelling = path.as_os_str().as_encoded_bytes();
        let name = path.file_name().filter(|name| spelling.ends_with(name.as_encoded_bytes()));
        let name = name.ok_or(ErrorKind::NotFound)?;

        let folder = fs::canonicalize(path.with_file_name("."))?;
        if !path.is_symlink() {
            return Ok(folder.join(name));
        }
        path = folder.join(fs::read_link(&path)?);
    }
}

fn unless_missing<T>(outcome: io::Result<T>) -> io::Result<Option<T>> {
    match outcome {
        Err(error) if error.kind() == ErrorKind::NotFound => Ok(None),
        outcome => outcome.map(Some),
    }
}
