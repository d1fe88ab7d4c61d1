# Notes

## Open questions about the spec
- **What if the freeze runs out after the switch was ordered?** "An overlong freeze reopens the old
  table" and "never together" then pull apart, since the new table may be open already. "Never
  together" wins: the tool is told to cancel the switch, and the old table reopens only once the
  tool confirms that the new one never opened. Until the tool answers, writes stay frozen.
- **May the freeze start before every range is verified?** Taken as yes, for up to
  `max_leftover_keys` keys, or a row that's written all the time would hold the migration up for
  ever. They're verified in the freeze, before the switch. Setting it to 0 turns this off.
- **Does a later write undo a range's verification?** Taken as no, or a busy table would never be
  verified. From then on the range relies on the tool applying each change correctly, and a row
  that's spoiled later is switched unnoticed. The alternative is to compare written keys again.
- **What is a key?** Taken as a signed 64-bit integer. A table with another primary key needs an
  integer column that is unique and indexed.
- **Must a migration survive a restart of the tool?** Taken as no. Nothing is saved, and a new
  director copies and compares everything again.
- **Should a migration that's stuck raise an alarm?** Taken as no. If more than `max_leftover_keys`
  rows are written all the time, or just one that has differed, they're recopied at full speed and
  there's no freeze. Nor does a job that's never reported time out. The only alarm is
  `RowKeepsDiffering`, which shows during `retry_pause`, and so may be missed if that's 0. The
  alternative is a limit on retries, and an order that calls a person.
- **Should a chunk with many races be recopied whole?** Taken as no, since a busy chunk might never
  get through. But a bulk update is then costly: 50,000 scattered keys that race with one copy take
  100,000 jobs. The director's own time for them is about 1 s, and grows with their square.
- **Should a time that goes back be refused?** Taken as no, since the clock is said never to go
  back. But a report that's dated far ahead can then set a pause or a cooldown that lasts until that
  date.
- **Which of two health readings with the same date counts?** Taken as the one reported last, so a
  tool has to report just its slowest replica. The alternative is the higher lag.

## Rules that always hold
1. Every key belongs to exactly one tracked range.
2. A row is copied again if a write that its copy or comparison missed is reported during that job.
3. The switch is ordered only when all ranges are verified and every change up to the freeze is
   applied.
4. The two tables never accept application writes together.
5. An overlong freeze reopens the old table. A freeze ends only by a switch or an ordered reopening.
6. While the application is writing, a lagging database is given no new work and is not frozen.
7. At the switch, the new table has every row as the old one had it at the freeze.
8. A refused report changes nothing.
9. A row that's always copied correctly is never said to differ.
10. The Rust tool never writes to the new table while it's open to the application.

## Other rules
- One job runs at a time, and a chunk is compared straight after it's copied.
- Only the keys that raced or differed are recopied, and not their whole chunk. Each run of adjacent
  keys takes its own copy and comparison.
- A comparison has to read a snapshot that's no older than any copy's. `not_before` says which.
- A chunk shrinks in proportion when it's slow, and halves when its job fails. It grows only after a
  full chunk, and at most doubles. Copies and comparisons are sized separately.
- The health reading that counts is the one measured last. A negative lag counts as none.
- A reading dated ahead of `next_order`'s clock is dropped, and work waits for one measured from
  then on. A job that ends meanwhile is paced as if the lag were over `slow_lag`.
- A failed job is followed by `retry_pause`, or by the rest that lag calls for if that's longer.
  Then the next range gets its turn.
- Lag and pauses are ignored during a freeze, since the application is waiting.
- There's no freeze while a row that differed hasn't matched since.
- A freeze is timed from when it's first ordered. At the deadline exactly, it's given up.
- A freeze is also given up if the old table is written after it, or the clock goes back past its
  start.
- `Done` turns into `Diverged` if a write after the freeze is reported. The Rust tool reads the log
  once more after the switch, and doesn't notice a write to the old table that comes later.
- A confirmation is accepted once, and only after its order. A repeat is refused.
- The director never gives up on a migration. Jobs and freezes are retried without limit, and what
  was verified stays verified.
