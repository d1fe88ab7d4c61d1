# Reviews

## 2027-01-08, at 99ff73f
One bug, in the Rust tool's checkpoint file. None in the library.

### What was tried
All of it ran through Rust callers that aren't committed.
- 20,000 random migrations against a separate model of the rows (9.7 million orders, 60,000
  restarts), with racing writes, a late log, corrupted copies, lost answers, holds, changed settings,
  and the lowest and highest keys. Each finished with equal tables, and none froze while held.
- 5,000 more with no hold, on this version and the one before holds. Their orders and checkpoints
  had the same digest.
- 600 runs of the Rust tool with mixed faults and kills, while another thread held and released it,
  and one of 2 million rows. No write was lost.
- Extreme times and settings, a checkpoint of 90 MB, and a checkpoint file that's cut short, deleted
  while in use, reached through a link, or shared by two runs.

### Bug: a checkpoint that's reached through a symbolic link is lost
**Input.** Each release has its own folder, with a link to one lasting place: `r1/checkpoint` and
`r2/checkpoint` both point to `../shared/checkpoint`. That folder exists, and the file doesn't yet.
Run `migrate` on `merchants(1000)` with `CheckpointFile("r1/checkpoint")`, and stop it as below. Then
run it with `CheckpointFile("r2/checkpoint")`, as after a deploy.

**Right answer.** Both paths name one file, and README.md says that the tool carries on from its
latest checkpoint after a crash or a deploy. So the second run should resume. If links aren't
supported, the first run should say so.

**What it did.** The first run replaced its link with a plain file, without a word, and never wrote
`shared/checkpoint`.

| The first run | The second should | It did |
|-|-|-|
| Dies in a freeze (`Death::InFreeze`) | Order `Reopen`, and finish | Failed with "both tables are closed", and left payments frozen |
| Is stopped while held, with everything verified and saved | Order `Freeze`, as it does with the plain path | Began again at job 1, with no warning |
| Dies just after the switch (`Death::AfterSwitch`) | End with `Done` | Failed with "the new table is already open" |

If `shared/checkpoint` exists already, it's left stale. In the last case, resuming from it was then
refused with "the wrong tables are open". No row was lost in any of these.

### Gaps for the owner to decide
README.md or NOTES.md names each of these, at least in part. Each was tried, and could hurt a user.

Wrong or missing rows, with no warning:
1. **Two runs at once.** Nothing stops a second `migrate` on the same file, as in a deploy that
   overlaps. Started held during the first run's freeze, it reopened the old table, and **both tables
   were open**. Started unheld beside a held run, it made the switch that was being held.
2. **A row that's spoiled after it's verified.** The new table was emptied during the wait `Held`.
   After the release, the tool switched to that empty table, and returned `Ok`. A hold makes this
   window hours long.
3. **A checkpoint from before a fresh start.** A fresh run died in its first copy, and the earlier
   file was put back. The tool returned `Ok`, with 900 of the 1,000 rows.
4. **A log that was rewound and has grown again,** as after a failover. The tool returned `Ok`. The
   new table kept a write that had been undone, and lacked the one that took its position.
5. **A write to the old table after the tool has returned** isn't moved. Only running the tool again
   reports it.

Payments frozen, or moved, when you wouldn't want it:

6. **A restart forgets the hold.** With everything verified, the first order was `Freeze`. So a
   crash and an automatic restart at lunchtime cut over, unless the caller stores the hold itself.
7. **Freezes are retried without limit.** With one leftover key whose jobs always fail, and a
   `max_freeze` of 2 s, an hour had 112 freezes, and 224 s without payments. Saves that take longer
   than `max_freeze` also make every freeze run out.
8. **A refused restart leaves both tables closed.** After a death in a freeze, a checkpoint that's
   cut short or a log that's gone leaves payments frozen until a person reopens the old table. The
   error doesn't say that they're frozen. Rolling back to the version before holds can cause this
   too, since it takes a checkpoint with the cause `Held` for damaged.
9. **An unanswered `CancelSwitch` keeps the freeze going.** It was still the order an hour later.
10. **A hold can come too late.** If the switch's statement has begun and then commits, the tool
    returns `Ok` with the new table open, while `is_held()` is true.

Stalls:

11. **The wait `Held` may never come,** in more cases than README.md lists. It didn't in an hour
    with a leftover key whose jobs fail, or with a busy one whose jobs take 0.6 s under 2 s of lag.
    A caller that releases on seeing it would wait for good.
12. **One row that can't be copied stops every row after it.** With key 5,000 failing, nothing past
    4,900 had been copied in an hour, and `stuck_keys()` named 4,901.
13. **More busy keys than `max_leftover_keys`** bar the freeze, and are retried with no pause. With
    17, a minute had about 6,000 jobs of 10 ms each. All 17 were listed as stuck.
14. **A report that's dated far ahead.** One failed job that was dated in Unix time still paused all
    work a year later.
15. **Scattered keys cost more than their two jobs each.** When one comparison lists 50,000, the
    library alone takes 4 s over their jobs. It takes 20 s for 100,000, and 83 s for 200,000, which
    need a `max_rows` above the default.

## 2027-01-08, a second review, at b927cf8
One new bug, a stall in the library. It loses no row. The code is the same as in the review above,
so that one's bug and gaps still stand.

### What was tried
All of it ran through Rust callers that aren't committed. These found nothing:
- Eight simulated hours of `Held`, with an order and a change each millisecond, and then calls from
  200,000 short-lived threads. Resident memory stayed under 3 MB.
- 48 runs of the tool into a new table that was full of stray rows, with 0 to 300 merchants, the
  lowest and highest keys, and chunks of 1, 2 and 100. The tables ended equal.
- 158 runs in which the caller's `on_order` panicked, at various orders. Each left one table open.
- Names that are empty, 1 MB long, have a NUL, or differ only in case or in Unicode form. Checkpoint
  paths that are empty, a folder, in a missing folder, or have a newline.

Timing tables in which every row differs, with one thing changed at a time, found the bug.

### Bug: one failed comparison can make a later report take a minute
**Input.** Use the default pacing, no writes, and a table with the keys 1 to 2,000,000. Each row's
first copy is wrong and its recopy is right, as when a bad column mapping is mended during the
migration. Jobs are quick, and each comparison lists the rows that differ. Report just one job as
failed: job 31, the comparison of keys 76,701 to 101,100. Carry on to the freeze.

For the Rust tool, add 1 to each newly copied row in `on_order`, at each `CompareRows`. To fail job
31, set `prompt_job_statements: 60`, `stalled_job_statements: 1` and a `job_timeout` of 2 s.

**Right answer.** It should take about as long as it does without the failure, which adds only 3
jobs to 187. The keys are adjacent, so this isn't README.md's limit on scattered keys, or gap 15.

**What it did.** One call of `report_compared`, which listed 23,400 keys, took 64 s. No other call
can be made on the director meanwhile, so the tool can't give an order, follow the log or save.
These times are from `stet release` and `cargo build --release`:

| | No job fails | Job 31 fails |
|-|-|-|
| The library alone, in all | 0.6 s | 68 s |
| Its slowest `report_compared` | 0.03 s, for 50,000 keys | 64 s, for 23,400 keys |
| The Rust tool, in all | 3.5 s | 73 s |
| Its longest time between two orders | 0.2 s | 61 s |

Other comparisons do it too. When the one that failed had 12,800 such keys, the call took 58 s, and
with 1,600 it took 7 s.

A report can also be slow with no failed job. One that listed 100,000 keys, 1,000 apart, took 11 s
when the key after each of them had raced. That many need a `max_rows` above the default.

### More gaps for the owner to decide
Each was tried, and could hurt a user, but follows a stated rule or needs a mistake by someone else.

Wrong or missing rows:

16. **A checkpoint from another database.** A rehearsal was stopped while held. Its checkpoint was
    then used, under the same name, on a second database whose log's span had its position. The tool
    switched and returned `Ok`, with **1 of the 1,000 rows**. Only the name tells migrations apart,
    and README.md's example uses just the table's, "merchants".
17. **A log that's trimmed while the tool runs.** With one unread write removed and `log_start` moved
    past it, the tool returned `Ok` without that write. It checks the log's span only on resuming,
    and the sample's `read_log` has no way to fail.
18. **`LogGone` hides `Diverged`.** After a write got past the switch, each run said so, until the log
    was trimmed past that write. Then the error was only that the log can't be followed. For that
    case, README.md says "If the new table is open, the migration is over".

Stalls:

19. **A log that's applied half a second late slows a migration to a crawl.** A comparison's
    wait for the log counts against `chunk_time`, although a smaller chunk can't shorten it. With
    default pacing, a million rows took 33 simulated seconds if each comparison waited 0.4 s. With
    0.51 s, they took 85 minutes and 10,029 jobs, and no wait said why.
20. **A busy row that has differed twice bars the freeze for good,** even once the cause is mended.
    With key 7 written during every job, an hour had 360,000 jobs of 10 ms, with no pause after the
    first 2 s. Resuming with a `max_tries` of 1 and a `max_leftover_keys` of 1,000 didn't help. The
    key was listed as stuck with the cause `Raced`, just like one that does get its freeze.
21. **If ids have gaps, every row is a scattered key.** The bug's table, with no failed job, takes the
    tool 3.5 s. With even ids, as `merchants` makes, it hadn't finished after 6 minutes.

Changes that the tool wasn't asked for:

22. **An error reopens an old table that the tool never closed.** An operator closed it during the
    wait `Held`. A save then failed, and the tool opened it to payments, without saying so.
23. **A link at the checkpoint's `.draft` path is followed.** The file that it pointed to was
    overwritten with a checkpoint, and the tool returned `Ok`. This matters if others can write to
    that folder.
