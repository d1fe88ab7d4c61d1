# Notes

## Open questions about the spec
None.

## Rules that always hold
1. Every key belongs to exactly one tracked range.
2. A row is copied again if a write that its copy or comparison missed is reported during that job.
3. The switch is ordered only when all ranges are verified and every change up to the freeze is
   applied. Being stuck or overdue never verifies a key, excuses it from that, or ends a job.
4. The two tables never accept application writes together, wherever and however often the tool dies
   and resumes from its latest stored checkpoint. This outranks rules 5 and 14: once the switch has
   been ordered, writes stay frozen until the tool says whether the new table opened.
5. An overlong freeze reopens the old table. A freeze ends only by a switch or an ordered reopening.
6. While the application is writing, a lagging database is given no new work and is not frozen.
7. No write is lost, with or without such restarts: at the switch, the new table has every row as
   the old one had it at the freeze.
8. Neither a refused report nor taking a checkpoint changes anything.
9. A row that's always copied correctly is never said to differ, even after a restart.
10. A key that has wasted `max_tries` tries is listed until it's verified, and no other key is.
11. Readings with one date, reported one after another, lead to the same orders whichever is first.
12. On resuming, a key is verified exactly if it was verified at the checkpoint.
13. Each version resumes the checkpoints that earlier versions stored.
14. A hold calls off the freeze that's under way, even if it's released before the next order, and
    while it lasts the order is never `Freeze` or `Switch`.
15. Holding and releasing lose no progress: each key keeps its state and its wasted tries.
16. Only a hold brings the wait or the cause `Held`. A new or resumed director isn't held.
17. A report is about as quick whatever happened before it.
18. The sample tool never writes to the new table while it's open to the application.
19. The sample tool opens the new table only after saving a checkpoint of that switch, and no save
    delays a reopening.
20. Two runs of the sample tool never use one checkpoint file at once, whichever paths or links lead
    to it. A run that has ended or been killed doesn't block the next.
21. The sample tool never reports success after missing part of the log.
22. The sample tool saves to the file that a symbolic link leads to, and keeps the link.
23. Unless a comparison fails, its wait for the log never makes the sample tool's next chunk
    smaller.

## Other rules

### Jobs
- A chunk is compared straight after it's copied.
- A later write leaves a range verified.
- Only the keys that raced or differed are recopied, and not their whole chunk. Each run of adjacent
  keys takes its own copy and comparison.
- A job wastes at most one try for each key, and a key that both raced and differed counts as raced.
  A failed job wastes a try of just its `first`, as failed, whatever was written meanwhile.
- A comparison has to read a snapshot that's no older than any copy's. `not_before` says which.
- The director never gives up on a migration. Jobs are retried without limit, and what was verified
  stays verified, unless a restart goes back to a checkpoint from before that.

### Pacing
- A chunk shrinks in proportion when it's slow, and halves when its job fails. It grows only after a
  full chunk, and at most doubles. Copies and comparisons are sized separately.
- A time that goes back isn't refused.
- A wait for the log that's longer than its comparison isn't refused. The work counts as instant.
- The health reading that counts is the one measured last. Several with that date count together
  even if a reading dated ahead came between them. A negative lag counts as none.
- Once a reading has been dropped for being dated ahead, work waits for one measured from then on.
  A job that ends meanwhile is paced as if the lag were over `slow_lag`.
- A failed job is followed by `retry_pause`, or by the rest that lag calls for if that's longer.
  Then the next range gets its turn.

### Freezes and holds
- Lag and pauses are ignored during a freeze, since the application is waiting.
- A freeze is timed from when it's first ordered. At the deadline exactly, it's given up, even if a
  job is overdue too.
- A reopening's cause is settled by the order that gives the freeze up, even if that's
  `CancelSwitch`. A write after the freeze comes first, then running out of time, and then a hold.
- A confirmation is accepted once, and only after its order. A repeat is refused.
- Once the switch is made, a hold is still accepted and shown, but changes no order.
- A leftover key goes on wasting tries while the cutover is held, so a busy one comes to be stuck.

### Restarts
- A checkpoint's freeze is under way from its order until its reopening is confirmed. An id that a
  restart's `Reopen` takes counts as a freeze, in `freezes()` and for a later restart's cooldown.
- A checkpoint remembers a reported write that got past the freeze, applied or not. Resumed with the
  new table open, its first order is then `Diverged`.
- After a restart, jobs go on from where the sweep had got to, and the first one on a leftover key
  doesn't wait for `retry_pause`.

### The sample tool
- A trim past where it has read is an error even if that took only other tables' entries, since the
  tool can't know that.
- It stops an overdue job, and reports it as failed once it has ended, even if its last statement
  worked after all.
- It also saves before a new migration's first order, and once it has switched. It leaves that last
  checkpoint in place, so running it again copies nothing.
- While a save hangs, it goes on working, but each freeze runs out and is reopened. It doesn't
  return until that save has ended, or the save could replace a later run's checkpoint.
- It doesn't begin a freeze's or a switch's statement once its caller has called that freeze off by
  a hold. It keeps running, and saving, for as long as it's held.
