//! Checks that only one run at a time uses a checkpoint file.

mod common;

use common::{
    first_checkpoint, migration, new_file, new_folder, try_run, try_run_held, wait_until, NAME,
};
use migrator::database::Database;
use migrator::fake::{merchants, FakeDatabase, Faults};
use migrator::storage::{CheckpointFile, Reservation, Storage};
use std::io::{self, BufRead, BufReader};
use std::os::unix::fs::symlink;
use std::panic::catch_unwind;
use std::path::Path;
use std::process::{Command, Stdio};
use std::sync::atomic::{AtomicUsize, Ordering};
use std::sync::Barrier;
use std::{env, fs, thread};
use stet_cutover::Order;

const REFUSAL: &str = "couldn't use the checkpoint: another run is using it";

fn assert_refused(database: &FakeDatabase, file: &CheckpointFile) {
    let outcome =
        try_run(&migration(database, file), |order| panic!("a run on {:?} got {order:?}", file.0));
    assert_eq!(outcome.unwrap_err().to_string(), REFUSAL);
}

fn wait_for_save(database: &FakeDatabase, file: &CheckpointFile) {
    let before = file.load().unwrap();
    database.write_elsewhere();
    wait_until(|| file.load().unwrap() != before);
}

#[test]
fn a_run_that_starts_during_a_switch_does_not_reopen_the_old_table() {
    let file = new_file("in-switch");
    let database =
        FakeDatabase::new(merchants(1000), Faults { late_switches: 1, ..Faults::default() });
    let mut has_overlapped = false;
    let overlap = |order: &Order| {
        if matches!(order, Order::Switch { .. }) && database.tables().stalled_statements > 0 {
            assert_refused(&database, &file);
            assert!(!database.is_old_open() && !database.is_new_open());
            has_overlapped = true;
        }
    };
    try_run(&migration(&database, &file), overlap).unwrap();
    assert!(has_overlapped && database.is_new_open() && !database.is_old_open());
}

#[test]
fn a_run_through_a_link_does_not_make_the_switch_that_another_is_holding() {
    let file = new_file("beside-held");
    let link = CheckpointFile(file.0.with_file_name("link"));
    symlink("checkpoint", &link.0).unwrap();
    let database = FakeDatabase::new(merchants(1000), Faults::default());
    let overlap = || {
        assert_refused(&database, &link);
        for _ in 0..3 {
            wait_for_save(&database, &file);
            assert_refused(&database, &link);
        }
        assert!(database.is_old_open());
    };
    try_run_held(&migration(&database, &file), overlap).unwrap();
}

#[test]
fn a_run_in_another_process_has_its_file_until_it_is_killed() {
    const THIS_TEST: &str = "a_run_in_another_process_has_its_file_until_it_is_killed";
    const CHILD_FILE: &str = "CHECKPOINT_TO_HOLD";
    let database = FakeDatabase::new(merchants(1000), Faults::default());
    if let Some(path) = env::var_os(CHILD_FILE) {
        let wait_to_be_killed = || {
            eprintln!("held");
            io::read_to_string(io::stdin()).unwrap();
        };
        try_run_held(&migration(&database, &CheckpointFile(path.into())), wait_to_be_killed)
            .unwrap();
        return;
    }

    let file = new_file("other-process");
    let mut child = Command::new(env::current_exe().unwrap())
        .args([THIS_TEST, "--exact", "--nocapture"])
        .env(CHILD_FILE, &file.0)
        .stdin(Stdio::piped())
        .stdout(Stdio::null())
        .stderr(Stdio::piped())
        .spawn()
        .unwrap();
    let mut said = BufReader::new(child.stderr.take().unwrap()).lines();
    assert_eq!(said.next().unwrap().unwrap(), "held");
    assert_refused(&database, &file);

    child.kill().unwrap();
    child.wait().unwrap();
    // The child copied these rows, but into a database of its own.
    database.tables().new = merchants(1000);
    try_run(&migration(&database, &file), |_| {}).unwrap();
}

#[test]
fn a_refused_run_touches_neither_the_tables_nor_the_checkpoint() {
    let file = new_file("untouched");
    let reserved = file.reserve().unwrap();
    let database = FakeDatabase::new(merchants(10), Faults::default());
    assert_refused(&database, &file);
    assert_eq!(file.load().unwrap(), None);

    // The other run is in a freeze, and halfway through its second save.
    reserved.save(&first_checkpoint(NAME)).unwrap();
    fs::write(file.draft_path().unwrap(), "half").unwrap();
    database.tables().is_old_open = false;
    assert_refused(&database, &file);
    assert_eq!(file.load().unwrap(), Some(first_checkpoint(NAME)));
    assert_eq!(fs::read(file.draft_path().unwrap()).unwrap(), b"half");
    assert!(!database.is_old_open() && database.tables().new.is_empty());
}

#[test]
fn a_run_that_ended_in_any_way_does_not_block_the_next() {
    let file = new_file("ended");
    let database = FakeDatabase::new(merchants(1000), Faults::default());

    // A folder in the draft's place makes the save fail.
    fs::create_dir(file.draft_path().unwrap()).unwrap();
    let error = try_run(&migration(&database, &file), |_| {}).unwrap_err();
    assert!(error.to_string().starts_with("couldn't save the checkpoint"));
    fs::remove_dir(file.draft_path().unwrap()).unwrap();

    let outcome =
        catch_unwind(|| try_run_held(&migration(&database, &file), || panic!("the tool broke")));
    assert_eq!(outcome.unwrap_err().downcast_ref(), Some(&"the tool broke"));

    for _ in 0..2 {
        try_run(&migration(&database, &file), |_| {}).unwrap();
    }
}

/// Returns every kind of path to one file, beginning with its own.
fn paths_to_one_file(root: &Path, has_checkpoint: bool) -> Vec<CheckpointFile> {
    fs::create_dir(root.join("shared")).unwrap();
    symlink("shared", root.join("folder-link")).unwrap();
    symlink("shared/checkpoint", root.join("link")).unwrap();
    symlink(root.join("link"), root.join("link-to-link")).unwrap();
    let mut paths = vec![
        "shared/checkpoint",
        "shared/../shared/./checkpoint",
        "folder-link/checkpoint",
        "link",
        "link-to-link",
    ];
    if has_checkpoint {
        fs::write(root.join(paths[0]), first_checkpoint(NAME)).unwrap();
        fs::hard_link(root.join(paths[0]), root.join("hard-link")).unwrap();
        paths.push("hard-link");
    }
    paths.iter().map(|path| CheckpointFile(root.join(path))).collect()
}

#[test]
fn of_runs_that_start_together_by_every_path_exactly_one_goes_ahead() {
    for round in 0..20 {
        let files = paths_to_one_file(&new_folder("together"), round % 2 == 0);
        let database = FakeDatabase::new(merchants(10), Faults::default());
        let start = Barrier::new(files.len());
        let refusals = AtomicUsize::new(0);
        let are_others_refused = || refusals.load(Ordering::Relaxed) == files.len() - 1;
        thread::scope(|scope| {
            for file in &files {
                scope.spawn(|| {
                    start.wait();
                    let outcome = try_run_held(&migration(&database, file), || {
                        wait_until(are_others_refused)
                    });
                    if let Err(error) = outcome {
                        assert_eq!(error.to_string(), REFUSAL);
                        refusals.fetch_add(1, Ordering::Relaxed);
                    }
                });
            }
        });
        assert!(are_others_refused() && database.is_new_open());
    }
}

#[test]
fn another_run_is_refused_by_every_path_at_every_order() {
    for has_checkpoint in [false, true] {
        let root = new_folder("every-order");
        let files = paths_to_one_file(&root, has_checkpoint);
        let new_hard_link = CheckpointFile(root.join("new-hard-link"));
        let database = FakeDatabase::new(merchants(10), Faults::default());
        let overlap = |order: &Order| {
            if matches!(order, Order::CopyRows(job) if job.id == 1) {
                fs::hard_link(&files[0].0, &new_hard_link.0).unwrap();
                wait_for_save(&database, &files[0]);
            }
            files.iter().chain([&new_hard_link]).for_each(|file| assert_refused(&database, file));
        };
        try_run(&migration(&database, &files[0]), overlap).unwrap();
    }
}

#[test]
fn a_run_keeps_to_its_file_when_its_link_is_pointed_at_another() {
    let root = new_folder("repointed");
    let [link, first, second] =
        ["link", "checkpoint.1", "checkpoint.2"].map(|name| CheckpointFile(root.join(name)));
    symlink(&first.0, &link.0).unwrap();
    let database = FakeDatabase::new(merchants(10), Faults::default());
    let mut other_checkpoint = None;
    let repoint = || {
        fs::remove_file(&link.0).unwrap();
        symlink(&second.0, &link.0).unwrap();
        try_run(&migration(&FakeDatabase::new(merchants(10), Faults::default()), &link), |_| {})
            .unwrap();
        other_checkpoint = second.load().unwrap();
        assert_refused(&database, &first);
        database.write_elsewhere();
    };
    try_run_held(&migration(&database, &link), repoint).unwrap();
    assert_eq!(second.load().unwrap(), other_checkpoint);
}
