# Reviews

## 2027-01-08, at 99ff73f
One bug, in the Rust tool's checkpoint file. None in the library.

### What was tried
All of it ran through Rust callers that aren't committed.
- 20,000 random migrations against a separate model of the rows (9.7 million orders, 60,000
  restarts), with racing writes, a late log, corrupted copies, lost answers, holds, changed settings,
  and the lowest and highest keys. Each finished with equal tables, and none froze while held.
- 5,000 more with no hold, on this version and the one before holds. Their orders and checkpoints
  had the same digest.
- 600 runs of the Rust tool with mixed faults and kills, while another thread held and released it,
  and one of 2 million rows. No write was lost.
- Extreme times and settings, a checkpoint of 90 MB, and a checkpoint file that's cut short, deleted
  while in use, reached through a link, or shared by two runs.

### Bug: a checkpoint that's reached through a symbolic link is lost
**Input.** Each release has its own folder, with a link to one lasting place: `r1/checkpoint` and
`r2/checkpoint` both point to `../shared/checkpoint`. That folder exists, and the file doesn't yet.
Run `migrate` on `merchants(1000)` with `CheckpointFile("r1/checkpoint")`, and stop it as below. Then
run it with `CheckpointFile("r2/checkpoint")`, as after a deploy.

**Right answer.** Both paths name one file, and README.md says that the tool carries on from its
latest checkpoint after a crash or a deploy. So the second run should resume. If links aren't
supported, the first run should say so.

**What it did.** The first run replaced its link with a plain file, without a word, and never wrote
`shared/checkpoint`.

| The first run | The second should | It did |
|-|-|-|
| Dies in a freeze (`Death::InFreeze`) | Order `Reopen`, and finish | Failed with "both tables are closed", and left payments frozen |
| Is stopped while held, with everything verified and saved | Order `Freeze`, as it does with the plain path | Began again at job 1, with no warning |
| Dies just after the switch (`Death::AfterSwitch`) | End with `Done` | Failed with "the new table is already open" |

If `shared/checkpoint` exists already, it's left stale. In the last case, resuming from it was then
refused with "the wrong tables are open". No row was lost in any of these.

### Gaps for the owner to decide
README.md or NOTES.md names each of these, at least in part. Each was tried, and could hurt a user.

Wrong or missing rows, with no warning:
1. **Two runs at once.** Nothing stops a second `migrate` on the same file, as in a deploy that
   overlaps. Started held during the first run's freeze, it reopened the old table, and **both tables
   were open**. Started unheld beside a held run, it made the switch that was being held.
2. **A row that's spoiled after it's verified.** The new table was emptied during the wait `Held`.
   After the release, the tool switched to that empty table, and returned `Ok`. A hold makes this
   window hours long.
3. **A checkpoint from before a fresh start.** A fresh run died in its first copy, and the earlier
   file was put back. The tool returned `Ok`, with 900 of the 1,000 rows.
4. **A log that was rewound and has grown again,** as after a failover. The tool returned `Ok`. The
   new table kept a write that had been undone, and lacked the one that took its position.
5. **A write to the old table after the tool has returned** isn't moved. Only running the tool again
   reports it.

Payments frozen, or moved, when you wouldn't want it:

6. **A restart forgets the hold.** With everything verified, the first order was `Freeze`. So a
   crash and an automatic restart at lunchtime cut over, unless the caller stores the hold itself.
7. **Freezes are retried without limit.** With one leftover key whose jobs always fail, and a
   `max_freeze` of 2 s, an hour had 112 freezes, and 224 s without payments. Saves that take longer
   than `max_freeze` also make every freeze run out.
8. **A refused restart leaves both tables closed.** After a death in a freeze, a checkpoint that's
   cut short or a log that's gone leaves payments frozen until a person reopens the old table. The
   error doesn't say that they're frozen. Rolling back to the version before holds can cause this
   too, since it takes a checkpoint with the cause `Held` for damaged.
9. **An unanswered `CancelSwitch` keeps the freeze going.** It was still the order an hour later.
10. **A hold can come too late.** If the switch's statement has begun and then commits, the tool
    returns `Ok` with the new table open, while `is_held()` is true.

Stalls:

11. **The wait `Held` may never come,** in more cases than README.md lists. It didn't in an hour
    with a leftover key whose jobs fail, or with a busy one whose jobs take 0.6 s under 2 s of lag.
    A caller that releases on seeing it would wait for good.
12. **One row that can't be copied stops every row after it.** With key 5,000 failing, nothing past
    4,900 had been copied in an hour, and `stuck_keys()` named 4,901.
13. **More busy keys than `max_leftover_keys`** bar the freeze, and are retried with no pause. With
    17, a minute had about 6,000 jobs of 10 ms each. All 17 were listed as stuck.
14. **A report that's dated far ahead.** One failed job that was dated in Unix time still paused all
    work a year later.
15. **Scattered keys cost more than their two jobs each.** When one comparison lists 50,000, the
    library alone takes 4 s over their jobs. It takes 20 s for 100,000, and 83 s for 200,000, which
    need a `max_rows` above the default.
