//! Checks that the tool saves to the file that its checkpoint's path leads to.

mod common;

use common::{migration, new_folder, try_run};
use migrator::database::Database;
use migrator::fake::{merchants, Death, FakeDatabase, Faults};
use migrator::storage::{CheckpointFile, Reservation, Storage};
use std::fs;
use std::os::unix::fs::symlink;
use std::path::Path;
use stet_cutover::{Order, Setback};

/// Makes a release's folder, whose checkpoint is a link.
fn release(root: &Path, name: &str, target: impl AsRef<Path>) -> CheckpointFile {
    fs::create_dir(root.join(name)).unwrap();
    let link = root.join(name).join("checkpoint");
    symlink(target, &link).unwrap();
    CheckpointFile(link)
}

#[test]
fn the_next_release_resumes_from_the_file_that_both_link_to() {
    for target in ["../shared/checkpoint", "../between/checkpoint"] {
        let root = new_folder("releases");
        fs::create_dir(root.join("shared")).unwrap();
        let between = release(&root, "between", "../shared/checkpoint");
        let [r1, r2] = ["r1", "r2"].map(|name| release(&root, name, target));

        let database = FakeDatabase::new(merchants(1000), Faults::default());
        database.tables().death = Some(Death::InFreeze);
        migration(&database, &r1).run_until_killed(|_| {}, |_| {}).unwrap();
        assert!([&r1, &r2, &between].iter().all(|file| file.0.is_symlink()));
        assert!(root.join("shared/checkpoint").is_file());

        let orders = try_run(&migration(&database, &r2), |_| {}).unwrap();
        assert!(matches!(orders[0], Order::Reopen { cause: Setback::Restarted, .. }));
        assert!(database.is_new_open() && database.tables().new == merchants(1000));
    }
}

#[test]
fn a_link_that_loops_or_leads_into_a_missing_folder_is_an_error_before_any_order() {
    for target in ["checkpoint", "../r2/checkpoint", "../missing/checkpoint", "../missing/"] {
        let root = new_folder("broken");
        let file = release(&root, "r1", target);
        release(&root, "r2", "../r1/checkpoint");

        let database = FakeDatabase::new(merchants(1000), Faults::default());
        try_run(&migration(&database, &file), |order| panic!("{target} got {order:?}"))
            .unwrap_err();
        assert_eq!(fs::read_link(&file.0).unwrap(), Path::new(target));
        assert!(!root.join("missing").exists());
        assert!(database.is_old_open() && database.tables().new.is_empty());
    }
}

/// How a link names the next checkpoint on the way.
#[derive(Clone, Copy, Debug)]
enum Hop {
    Relative,
    Absolute,
    ThroughLinkedFolder,
    /// Its `..` can't be worked out from the spelling alone.
    OutOfLinkedFolder,
}

fn routes(length: usize) -> Vec<Vec<Hop>> {
    use Hop::*;
    if length == 0 {
        return vec![vec![]];
    }
    let hops = [Relative, Absolute, ThroughLinkedFolder, OutOfLinkedFolder];
    routes(length - 1)
        .iter()
        .flat_map(|route| hops.map(|hop| [&route[..], &[hop]].concat()))
        .collect()
}

/// Returns the path of a file that doesn't exist yet, and then a chain of links to it.
fn lay_out(root: &Path, route: &[Hop]) -> Vec<CheckpointFile> {
    fs::create_dir(root.join("0")).unwrap();
    let mut files = vec![CheckpointFile(root.join("0/checkpoint"))];
    for (at, hop) in route.iter().enumerate() {
        fs::create_dir(root.join(format!("{at}/inner"))).unwrap();
        symlink(format!("{at}"), root.join(format!("to-{at}"))).unwrap();
        symlink(format!("{at}/inner"), root.join(format!("into-{at}"))).unwrap();
        let target = match hop {
            Hop::Relative => format!("../{at}/checkpoint").into(),
            Hop::Absolute => files[at].0.clone(),
            Hop::ThroughLinkedFolder => format!("../to-{at}/checkpoint").into(),
            Hop::OutOfLinkedFolder => format!("../into-{at}/../checkpoint").into(),
        };
        files.push(release(root, &(at + 1).to_string(), target));
    }
    files
}

#[test]
fn what_is_saved_by_any_path_to_a_file_is_loaded_by_every_other() {
    for route in (1..=3).flat_map(routes) {
        let files = lay_out(&new_folder("routes"), &route);
        for (version, saver) in (0..).zip(files.iter().rev()) {
            saver.reserve().unwrap().save(&[version]).unwrap();
            for file in &files {
                assert_eq!(file.load().unwrap(), Some(vec![version]), "by {route:?}");
            }
            assert!(files[1..].iter().all(|file| file.0.is_symlink()), "by {route:?}");
        }
    }
}
