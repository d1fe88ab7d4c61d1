# Live Table Migration Director
This library directs the move of a busy database table to a new one, so that a payment processor
needn't close for the night. Your Rust tool keeps the connections, the rows and the clock. It asks a
`Director` for an order, carries it out, and reports what happened. A [sample
tool](#the-sample-tool) is included for you to copy. Read the [limits](#limits) before you use
either on real data, since some of them can lose rows or leave payments frozen.

## How a migration works
1. The director orders one *job* at a time. A job copies a *chunk* of rows, or compares a chunk
   between the tables, and a key whose row matches is *verified*. If the replicas lag, the director
   shrinks the chunks, *rests* between jobs, or stops.
2. Meanwhile your tool follows the database's *change log*, and applies each write to the new table.
   A job reads the old table as it was at one position in that log, which is its *snapshot*.
3. A key has *raced* if it's written during its job, after that snapshot. It has *differed* if its
   row doesn't match and no write explains that. Either way, it's copied and compared again.
4. A busy key may race every time. So once only a few unverified keys remain, which are the
   *leftover* keys, the director orders a *freeze*, and your tool closes the old table to writes.
5. Your tool applies the last changes and finishes the leftover keys. The director then orders the
   *switch*, which opens the new table. The freeze and the switch together are the *cutover*.
6. If a freeze lasts too long, the old table is reopened, and another is tried after a *cooldown*.

## Run a migration
These commands build the library as a Rust crate, and run the sample tool's demo. The sample tool
needs Unix, and Rust 1.91 or later.
```sh
stet build --lib rust cutover.stet -o dist/rust
cargo run --manifest-path hosts/rust/Cargo.toml
```
The demo moves 20,000 merchants in memory while another thread writes to them. It prints the orders
as it gets through replica lag, a failed copy, a stalled freeze, a crash and a restart.

To call the library yourself, make a crate that depends on it:
```sh
cargo new tmp/example
cd tmp/example
cargo add stet_cutover --path ../../dist/rust
```
Put this in its src/main.rs, and run `cargo run`. It migrates an empty table that nobody writes to,
so it needs no database. It prints five orders: a copy, a comparison, the freeze, the switch and
`Done`.
```rust
use stet_cutover::{stet::Micros, *};

fn main() -> Result<(), Box<dyn std::error::Error>> {
    let started = std::time::Instant::now();
    let now = || Micros::from(started.elapsed());
    let log_end = 500;

    // Freeze for at most 2 s, once the applied changes are within 100 positions of the log's end.
    let limits = FreezeLimits::with_defaults(Micros::from_secs(2), 100);
    let mut director = Director::new(log_end, &Pacing::default(), &limits)?;

    // A job that found `max_rows` rows would report its last row's key instead.
    let all_of = |job: Job| Coverage { job: job.id, last: job.last, snapshot: log_end };

    loop {
        director.report_health(&Health { measured_at: now(), replica_lag: Micros(0), log_end })?;
        let order = director.next_order(now())?;
        println!("{order:?}");
        match order {
            Order::CopyRows(job) => director.report_copied(&all_of(job), now())?,
            // No row differed, and there was no wait for the log.
            Order::CompareRows(job) => {
                director.report_compared_with_wait(&all_of(job), &[], Micros(0), now())?
            }
            Order::Freeze { freeze, .. } => director.report_frozen(freeze, log_end)?,
            Order::Switch { freeze, .. } => director.report_switched(freeze)?,
            // A real tool first reads its log to the end, and asks again.
            Order::Done => return Ok(()),
            _ => return Err("a real tool handles the other orders too".into()),
        }
    }
}
```
[src/policy.stet](src/policy.stet) explains the settings, as does `cargo doc`. An impossible
setting, or a negative `now`, `measured_at` or `log_wait`, is an `InvalidArgument` error. That's
checked on every call, before it runs.

### What your tool has to do
Ask for an order every few milliseconds, and carry it out as this table says.

| Order | What your tool does | Then it calls |
|-|-|-|
| `CopyRows` | Reads the chunk, and makes the new table hold just those rows for those keys | `report_copied` or `report_job_failed` |
| `CompareRows` | Reads the chunk, waits for `applied()` to reach its snapshot, and lists the keys that differ in the new table | `report_compared_with_wait` or `report_job_failed` |
| `Freeze` | Closes the old table, lets its last writes finish, and reads where the log ends | `report_frozen` |
| `Switch` | Stores a checkpoint, and then opens the new table | `report_switched` |
| `CancelSwitch` | Makes sure that the switch can no longer happen | `report_switch_canceled`, or `report_switched` if it already has |
| `Reopen` | Opens the old table again | `report_reopened` |
| `Wait` | Asks again shortly. `RowKeepsDiffering` needs a person, and `Held` needs your go-ahead | |
| `Wait(JobOverdue)` | Stops that job, and waits until it has ended. Or lets it run, since its report is still accepted | `report_job_failed` if it was stopped |
| `Done` | Reads the log to its end once more, and stops if the order is still `Done`. A write after the freeze turns it into `Diverged` | `report_changes` |
| `Diverged` | Calls a person: a write got past the freeze, and the switch had been made | |

All the while, your tool has to:
- **Follow the change log.** Call `report_changes` *before* applying a batch, and `report_applied`
  after. Apply changes in order, as whole-row upserts and deletes, even to keys that aren't copied
  yet. Report empty batches too, when only other tables have moved the log on. Check `phase()`
  after reporting a batch: hold it back during `Switching` or `Canceling`, and drop it once
  `Switched`, since its changes could replace newer writes.
- **Check that the log still reaches back to where you've read.** Every tool has to, since the
  director can't tell a trimmed stretch from a quiet one. Check as part of each read, including the
  one after `Done`, and again just before you open the new table. If it doesn't, end with an error
  and don't switch. Reopen the old table, unless the switch was already made.
- **Say how long each comparison waited for the log,** by `report_compared_with_wait`. That wait
  counts toward `job_timeout` and any rest, but not toward the next comparison's size. With plain
  `report_compared`, a log that's later than `chunk_time` keeps comparisons at `min_rows`.
- **Report only a snapshot that the rows really had.** The log's end may not be one, since a commit
  can be logged before readers see it, as when PostgreSQL waits for a synchronous replica.
- **Call `report_health` with a reading of the replica lag and the log's end.** Outside a freeze,
  nothing starts without a recent reading. Date each one by the clock that you give `next_order`,
  and read that clock afresh for each call. A reading that's dated ahead of it is dropped. If each
  replica has its own reading, give them all one date, and report them before the next `next_order`.
  The highest lag and the furthest `log_end` count.
- **Keep calling `next_order`,** even while a job or a statement is blocked. Only that call notices
  a freeze's deadline.
- **Carry out the orders that open or close a table one at a time.** Each is repeated until it's
  confirmed, so make it safe to repeat. If another comes while one is blocked, interrupt that
  statement, and wait until it has ended.

### Watch its progress
`ranges()` gives each key's state, `phase()` says how far the cutover has got, and
`mismatched_keys()` lists the keys that differed and haven't matched since.

If a migration stalls, `stuck_keys()` says which rows to look at. A key *wastes a try* when it races
or differs, or when it's the `first` of a job that fails. Once it has wasted `max_tries`, it's
*stuck*, and is listed with its count and the latest cause until it's verified. It's still retried.

### Hold the cutover
To copy by day and cut over at night, call `hold()` at any time, and `release()` when you're ready.
`is_held()` says which came last. Copying, comparing and following the log go on meanwhile, so keep
your tool running.

- Where a freeze would begin, the order is `Wait(Held)`, and only your go-ahead is missing. Every
  other wait comes first, and leftover keys still get a job each `retry_pause`.
- If you hold it in a freeze, the next order is `Reopen`, even if you've released it by then. Its
  cause is `Held`, unless another applies, and the usual cooldown follows.
- If `Switch` has been ordered, `CancelSwitch` comes before that `Reopen`. The hold may be too late,
  since a switch that was made stands.
- After a release, a freeze begins as soon as the other rules allow. Releasing starts no cooldown.
- **Hold it again after a restart,** before you ask for an order. A checkpoint doesn't keep the
  hold.

### Resume after a restart
`checkpoint(name)` returns bytes for your tool to store, at any moment, and changes nothing. Store
one before the first order, and then as often as you like. **Open the new table only once you've
stored one of that switch,** taken after its `Switch` order. After a crash or a deploy, or to change
a setting, make the director from the latest:
```rust
use stet_cutover::{stet::Micros, *};

fn main() -> Result<(), Box<dyn std::error::Error>> {
    let name = "production.merchants";
    let pacing = Pacing::default();
    let limits = FreezeLimits::with_defaults(Micros::from_secs(2), 100);
    let stored = Director::new(500, &pacing, &limits)?.checkpoint(name)?;

    // Ask the database for these, once every statement of the earlier run has ended.
    let tables = OpenTables { is_old_open: true, is_new_open: false };
    let log = LogSpan { first: 0, last: 900 };

    // The clock is a new one, and the settings may be too.
    let now = Micros(0);
    let limits = FreezeLimits { max_leftover_keys: 25, ..limits };
    let director = Director::resume(&stored, name, &pacing, &limits, now, &tables, &log)?;

    // Follow the log from here, although some of its changes may have been applied already.
    assert_eq!(director.applied()?, 500);
    Ok(())
}
```
Verified, raced and differing keys stay so, and wasted tries and past differences are remembered.
Keys that were only copied are copied again. An open job is dropped, readings, pauses and any hold
are forgotten, and chunks start again at `min_rows`. Job and freeze ids go on from the checkpoint's,
so any that the earlier run used after it come again.

- If the old table is open, the migration carries on. A whole cooldown starts if a freeze had ever
  been ordered by the time of the checkpoint.
- If neither is open, the first order is `Reopen`, with the cause `Restarted`. A freeze is never
  carried on.
- If the new table is open, the order is `Done`, or `Diverged` if a write got past the freeze.

Resuming is refused with the first of these that fits:

| `ResumeRefusal` | When |
|-|-|
| `Damaged` | The bytes are cut short, lengthened, altered, or no checkpoint at all |
| `AnotherMigration` | The name differs |
| `WrongTables` | Both are open. Or the new one is, and the checkpoint wasn't switching, canceling or switched. Or it isn't, and the checkpoint had switched |
| `LogGone` | The checkpoint's applied position is outside the log's span |

Without a usable checkpoint, first stop any switch that's under way. If the new table is open, the
switch was made, so don't copy again, but check that no write got past the freeze. Otherwise reopen
the old table, delete the checkpoint, and start afresh. A new director can't see the tables, so have
your tool refuse to make one unless only the old one is open.

## The sample tool
[hosts/rust](hosts/rust/src/lib.rs) does all of the above, against a fake database in memory. To
make it yours, implement [`Database`](hosts/rust/src/database.rs) for your connections, fill in a
`Migration`, and call its `run`, as [the demo](hosts/rust/src/main.rs) does. You won't need
src/fake.

- `run` shows its caller each order, and the stuck keys whenever that list changes, even to an empty
  one. Neither callback may block.
- A `Migration` has a [`Hold`](hosts/rust/src/hold.rs), which any thread may hold or release. To
  start or resume with the cutover held, call its `hold()` before `run`.
- It resumes whenever its `CheckpointFile` is there. If that's refused, it says why, and touches
  neither the tables nor the file. It saves about once a second, and a failed save ends it with an
  error.
- The file's path may be a symbolic link. The tool follows it once, as it starts, and saves to the
  file that it leads to, whether or not that exists yet. A link that loops or leads into a missing
  folder is an error before the first order.
- While a run is using the file, any other run on it, from any process and by any path or link,
  fails at once with "another run is using it". That run touches neither the tables nor the
  checkpoint, so start it again once the first has ended.
- It uses the system's file locks, which end with the run, even if it's killed. One is on an empty
  file beside the real checkpoint, with `.lock` added to its name. That file stays, and blocks
  nothing by being there.

## Limits

### Limits that can lose rows
- **Only the name tells migrations apart,** so it should name the database as well as the table. A
  rehearsal's checkpoint with the same name can switch another database to a nearly empty table.
- **A row that's spoiled after it's verified goes unnoticed,** even if the new table is emptied. A
  hold can leave hours for that to happen.
- **Only the latest stored checkpoint may be used.** Starting afresh voids even that one, and
  resuming can't tell that it has.
- **A log that was rewound and has grown again goes unnoticed,** as it may be after a failover.
- **A write to the old table after the tool's last read of the log isn't moved or noticed.**
- **An open new table doesn't show that all went well.** Once the log is trimmed, `LogGone` can hide
  `Diverged`. A trim during the switch's own statement may only be reported once the switch is made.
- **The earlier run's statements must have ended before you resume.** A database may go on running
  one after its client has died, and nothing notices that.
- **Two runs at once can open both tables,** and the library can't notice that. The sample tool's
  locks don't keep these runs apart:
  - Runs with different files, even if one is a copy of the other. Each save makes a new file, so
    once a run has ended, a hard link is just a stale copy. Share a checkpoint by symbolic links.
  - Runs on different machines, unless their file system shares its locks between them.
  - A run of another tool, or of a version from before the locks.
  - Runs on a `Storage` of your own, unless its `reserve` refuses them.
  - A run whose lock file or folder is removed or replaced under it.

### Limits that can leave payments frozen
- **A refused restart can leave both tables closed.** If the tool died in a freeze, they stay closed
  until a person reopens the old one, and the error doesn't say so.
- **A rollback can bring such a refusal.** A version from before holds takes a checkpoint for
  damaged if it was saved while a freeze was being given up with the cause `Held`.
- **A freeze outlasts `max_freeze` if your tool is slow** to ask for an order, cancel a switch or
  reopen the table. An unanswered `CancelSwitch` keeps it going for good.
- **Freezes are retried without limit.** If a leftover key's jobs always fail, or saves take longer
  than `max_freeze`, payments are frozen for all of `max_freeze` after every `cooldown`.
- **A restart forgets the hold,** so an automatic one can freeze and switch in the middle of the
  day.

### Limits that can stall a migration
- A row that can't be copied stops those after it. `stuck_keys()` lists the failed job's first key,
  so the bad row may lie further on.
- More busy keys than `max_leftover_keys` bar the freeze, and so does one busy key that has differed
  twice. They're retried with no pause.
- A leftover key's job comes before the wait `Held`, and so does the pause after a failed job or a
  rest. If its jobs fail, or with their rests take `retry_pause` or longer, you may never see
  `Held`. So don't count on that wait alone to tell you when to release.
- Each scattered key that races or differs costs two jobs, so 50,000 of them take 100,000, and the
  director's own time grows faster than their number. Differing rows whose ids have gaps are
  scattered keys, even if no other row lies between them.
- A report that's dated far ahead can pause work until then.
- A checkpoint is a little behind the run. Trimming what the run has read does that run no harm, but
  resuming needs the log from the checkpoint's position.
- A checkpoint grows with the keys that have raced or differed, and `next_order` has to wait while
  one is taken. With 50,000 scattered keys, that's 1.5 MB and about 7 ms.

### Other limits
- A key is a signed 64-bit integer. A table with another primary key needs an integer column that is
  unique and indexed.
- An error during a run makes the sample tool reopen the old table even if someone else closed it,
  unless the new one is open.
- The sample tool first writes each checkpoint to a draft, with `.draft` added to its name. A link
  at that path is followed, and its target is overwritten, so don't let others write to that folder.
- Damage to a checkpoint is found by a CRC-32, which is no defense against a forgery.

## What's proved
The library is written in Stet, whose compiler proves the rules below when you run `stet prove`.
They hold for any sequence of calls, and any number of restarts. After a restart, they count only
what the checkpoint kept. So a hold, a reading or a pause from before it no longer applies, and an
id that was given out after the checkpoint may come again.

**The rows**
- Every key belongs to exactly one tracked range.
- Only a comparison that covered a key, and didn't list it as differing, verifies it.
- If a copy or a comparison missed a write that was reported while it ran, that key has to be copied
  again before it can be verified. A job that's reported as failed counts for nothing.
- The switch is ordered only when all ranges are verified, every change up to the freeze is applied,
  no later one has been reported, and no job is running. A confirmed freeze's position never moves.
- No write from before the freeze is lost. Whenever the order is `Switch` or `Done`, the new table
  has each row as the old one had it at the freeze, even if copies were corrupted or the tool died
  long after its checkpoint. After a restart, trust `Done` only once you've reported the log to its
  end ([proved/rows.stet](proved/rows.stet)).
- A row that's always copied correctly is never listed by `mismatched_keys()`, as long as each job
  reports exactly the snapshot that it read, and comparisons list only rows that differ
  ([proved/mismatches.stet](proved/mismatches.stet)).
- A key that has wasted `max_tries` tries is listed by `stuck_keys()` until it's verified, in key
  order and with its exact count and latest cause. No other key is listed
  ([proved/stuck.stet](proved/stuck.stet)).

**The freeze**
- The two tables never accept application writes together, even if confirmations are late, repeated
  or lost ([proved/tables.stet](proved/tables.stet)).
- A freeze is ordered exactly when the cutover isn't held, the health reading allows it, no job,
  pause or cooldown is running, the leftover keys and the unapplied log are within their limits, and
  `mismatched_keys()` is empty. A mismatched key counts as just a leftover one if it's stuck, has
  differed only once, and last wasted a try by racing.
- A confirmed freeze waits only for a running job or an unapplied change.
- Once a freeze has lasted `max_freeze` with no confirmed switch, the next order reopens the old
  table. If the switch had been ordered, `CancelSwitch` comes first, and has to be confirmed.
- A freeze ends only by a confirmed switch or an ordered reopening. It's given up early only if a
  write gets past it, the clock goes back past its start, the cutover is held, or the tool restarts.

**Holds** ([proved/holds.stet](proved/holds.stet))
- While the cutover is held, the order is never `Freeze` or `Switch`.
- A hold calls off the freeze that's under way, [as described above](#hold-the-cutover). Outside a
  freeze, it changes the next order only if that would have been `Freeze`.
- Holding and releasing change nothing but the hold, and repeating either changes nothing at all.
- A new or resumed director isn't held. Until it is, it gives neither the wait nor the cause `Held`.

**Restarts** ([proved/restarts.stet](proved/restarts.stet))
- An undamaged checkpoint is refused only, and always, for another name, wrong tables or a log
  that's gone, in that order.
- A resumed director has the key states, tries, differences, ids, applied position and phase
  [described above](#resume-after-a-restart). No job may then read a snapshot from before where the
  log ended at resuming.

**Pacing**
- Outside a freeze, a job or a freeze is ordered only on a recent reading with a lag within
  `max_lag`. A lag over that limit that was measured later overrules it, whichever was reported
  first ([proved/lag.stet](proved/lag.stet)).
- Of readings with the same date, the highest lag and the furthest `log_end` count, as long as the
  clock doesn't go back and they aren't dated ahead of it. Reported one after another, they lead to
  the same orders whichever comes first.
- If the latest reading is over `slow_lag` when a job ends or fails, no job or freeze is ordered for
  as long as that job took, except within a freeze ([proved/rests.stet](proved/rests.stet)).
- If part of a comparison's time is reported as a wait for the log, the next chunks are as large as
  if it had ended that much sooner, under the same lag ([proved/waits.stet](proved/waits.stet)).
  That the sample tool times and reports its wait is only tested.
- Before a freeze, work waits only for a running job, a healthy reading or a pause, until just the
  leftover keys remain.
- Jobs run one at a time, each with a new id, and a row limit from `min_rows` to `max_rows`.
- The wait for a job is `JobOverdue`, with its id, exactly when `job_timeout` has passed since its
  order. Only a job's own report ends it.

**Reports**
- A refused report changes nothing, not even the pacing. A report about the open job, the next
  batch or the awaited order is accepted if its kind, keys and positions fit.
- `next_order` and every report come to an end. No index or sum in them can fail, short of 2^63
  jobs, tries or freezes.

### Where the proofs stop
- They cover the Stet code, and not the generated Rust bindings, your tool or its database.
- They assume that only one run of your tool is alive at a time. The library doesn't check that,
  and the sample tool's locks are only tested.
- What they say of real tables relies on your tool obeying orders and reporting truthfully:
  - A batch leaves out no change, and changes are applied in order, after they're reported.
  - A copy writes only its own keys, and stops before it's reported.
  - A comparison lists every key that differs, and a snapshot has every change up to its position.
  - A freeze's position is read after its last write.
  - Nothing else writes to the new table before the switch, however long the cutover is held.
  - A restart keeps to the limits above, says truly which tables are open, and finds a log that
    hasn't been rewound.
- They say what's ordered, and not how soon your tool does it.
- A reading's date is believed unless it's ahead of the clock at the next `next_order`.

## What's only tested
`stet test --scripts` runs the tests, including the sample tool's and the Rust examples above.

- It isn't proved that a migration finishes. tests/simulation.tests runs whole ones under racing
  writes, corrupted copies, stalls, lost answers, crashes and holds.
- Only tests check when a pause begins and how long it lasts, apart from the minimum rest after lag.
  The same goes for how much chunks grow and shrink, how leftover keys' jobs are spaced, and which
  range gets the next job.
- Tests on up to two million rows check that a large report is quick whatever came before it.
- Tests resume the checkpoints that the version before holds stored.
- A test checks that damage is noticed. It tries one checkpoint at every shorter length, and with
  every one-byte change and insertion.
- Nothing about the sample tool is proved. Its tests run it on real threads, against a database in
  memory whose log is shared with other tables. They block its statements, fail or hang its saves,
  let a write past the freeze, trim or delay its log, overlap its runs, and reach its checkpoint
  through links. They also hold it and kill it at several stages, where killing means cutting it off
  from the database and the disk. **It has never run against a real database** or on a network file
  system, or been through a power cut.
