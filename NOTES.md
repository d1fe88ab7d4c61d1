# Notes

## Open questions about the spec
- **What if the freeze runs out after the switch was ordered?** "An overlong freeze reopens the old
  table" and "never together" then pull apart, since the new table may be open already. "Never
  together" wins: the tool is told to cancel the switch, and the old table reopens only once the
  tool confirms that the new one never opened. Until the tool answers, writes stay frozen.
- **Does a later write undo a range's verification?** Taken as no, or a busy table would never be
  verified. From then on the range relies on the tool applying each change correctly.
- **What is a key?** Taken as a signed 64-bit integer. A table with another primary key needs an
  integer column that is unique and indexed.
- **Must a migration survive a restart of the tool?** Taken as no. Nothing is saved, and a new
  director copies and compares everything again.

## Rules that always hold
1. Every key belongs to exactly one tracked range.
2. A row that was written while it was being copied or compared is copied again.
3. The switch is ordered only when all ranges are verified and every change up to the freeze is
   applied.
4. The two tables never accept application writes together.
5. An overlong freeze reopens the old table.
6. While the application is writing, a lagging database is given no new work and is not frozen.
