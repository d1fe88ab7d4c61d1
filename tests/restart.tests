import codec
import cutover {
  Batch, Coverage, Director, FreezeLimits, Job, LogSpan, OpenTables, Pacing, Range, StuckKey, Time,
}
import ./tool { Stage, Tool, all_of, comparison_job, copy_job, in_freeze, usual_limits, verified }

const name = "merchants"

const old_open = OpenTables { is_old_open: true, is_new_open: false }
const new_open = OpenTables { is_old_open: false, is_new_open: true }
const neither_open = OpenTables { is_old_open: false, is_new_open: false }
const both_open = OpenTables { is_old_open: true, is_new_open: true }

test "checkpoints of 5 million quiet rows are small, and change no order" {
  var tool = Tool.new(), unsaved = Tool.new()
  loop {
    expect tool.director.checkpoint(name).size < 1000
    order = tool.next_order()
    expect tool.director.checkpoint(name).size < 1000
    expect order == unsaved.next_order()
    if order is :done { break }
    tool.obey(order, 5_000_000)
    unsaved.obey(order, 5_000_000)
  }
}

// Takes a checkpoint, and resumes it. The log ends at the applied position unless one is given.
fn Tool.restarted(
  self,
  tables: OpenTables = old_open,
  log: LogSpan? = none,
  pacing: Pacing = Pacing {},
  limits: FreezeLimits = usual_limits,
  now: Time = 0s,
) -> Tool {
  span = log else LogSpan { first: 0, last: @director.applied() }
  stored = @director.checkpoint(name)
  Tool.of(Director.resume(stored, name, pacing, limits, now, tables, span), now)
}

// The keys up to 999 are verified, and job 4 is comparing 1000 to 1999. The log is reported to 700,
// and applied to 500.
fn part_way() -> Tool {
  var tool = Tool.new()
  for last in [999, 1999] {
    job = copy_job(tool.next_order())
    tool.director.report_copied(Coverage { ..all_of(job), last }, 0s)
    comparison = comparison_job(tool.next_order())
    if last == 999 { tool.director.report_compared(all_of(comparison), [], 0s) }
  }

  tool.report_log(700, [1500])
  tool.director.report_applied(500)
  tool
}

const log_to_900 = LogSpan { first: 0, last: 900 }
const fifth_job = Job { id: 5, first: 1000, last: Int.max_value(), max_rows: 100, not_before: 900 }

test "a restart keeps what's verified, and drops the open job and the unapplied changes" {
  var tool = part_way().restarted(log: log_to_900, pacing: Pacing { max_tries: each(10, 1) })
  expect tool.director.ranges() == [
    Range { first: Int.min_value(), last: 999, state: :verified },
    Range { first: 1000, last: Int.max_value(), state: :uncopied },
  ]
  expect tool.director.stuck_keys().is_empty()

  late = Coverage { job: 4, last: 1999, snapshot: 500 }
  expect tool.director.report_compared(late, [], 0s) fails :no_such_job
  batch = Batch { after: 700, through: 900, changes: [] }
  expect tool.director.report_changes(batch) fails :batch_must_follow(500)
  expect tool.director.next_order(0s) == :wait(:health_unknown)
  expect tool.next_order() == :copy_rows(fifth_job)
}

test "stuck keys stay stuck, and new settings can give them their freeze" {
  keys = List.filled_by(17, i => 10 * (i + 1))
  var tool = Tool.new()
  for _ in 0..1000 {
    order = tool.next_order()
    tool.write(keys)
    tool.obey(order)
  }

  var resumed = tool.restarted(limits: FreezeLimits { ..usual_limits, max_leftover_keys: 17 })
  expect resumed.director.stuck_keys() == tool.director.stuck_keys()
  expect resumed.director.stuck_keys().map(stuck => stuck.key) == keys
  expect resumed.next_order() == :freeze(1, 2s)
  expect tool.restarted(pacing: Pacing { max_tries: 1000 }).director.stuck_keys().is_empty()
}

test "a row that differed twice still bars the freeze after a restart" {
  var tool = Tool.new()
  for _ in 0..2 {
    tool.copy_rows()
    tool.compare_rows(differing: [7])
  }

  // The pause after its second difference is forgotten.
  var hasty = tool.restarted()
  expect hasty.next_order() is :copy_rows(_)

  for _ in 0..20 { tool.copy_rows(written: [7]) }
  tool = tool.restarted()
  expect tool.director.mismatched_keys() == [7]
  expect tool.director.stuck_keys() == [StuckKey { key: 7, tries: 22, cause: :raced }]
  expect tool.next_order() is :copy_rows(Job { first: 7, last: 7, .. })
}

// An earlier run, whose clock and log had both got well past 0.
fn died_while(stage: Stage) -> Tool { in_freeze(stage, at: 100s, frozen_at: 40) }

test "a restart in a freeze reopens the old table, under that freeze's id" {
  earlier = died_while(each(Stage.all))
  var tool = earlier.restarted(neither_open)
  if each(false, true) { tool = tool.restarted(neither_open) }
  expect tool.director.report_reopened(1, 0s) fails :no_such_order
  expect tool.director.next_order(0s) == :reopen(1, :restarted)
  expect tool.director.report_switched(1) fails :no_such_order
  tool.director.report_reopened(1, 1s)
  expect tool.order_at(31s - 1us) == :wait(:cooling_down)
  expect tool.order_at(31s) == :freeze(2, 33s)
}

test "a restart that finds the old table reopened starts a whole cooldown" {
  now = each(0s, 1h)
  earlier = died_while(each(Stage.all))
  var tool = each(earlier, earlier.restarted()).restarted(now: now)
  expect tool.order_at(now + 30s - 1us) == :wait(:cooling_down)
  expect tool.order_at(now + 30s) == :freeze(2, now + 32s)
}

test "a restart that finds the new table open is done, until a write gets past the freeze" {
  var tool = each(died_while(:switching), died_while(:canceling)).restarted(new_open)
  expect tool.next_order() == :done
  tool.write([7])
  expect tool.next_order() == :diverged(40)
  expect tool.restarted(each(old_open, neither_open, both_open)) fails :wrong_tables

  tool = tool.restarted(new_open)
  expect tool.next_order() == :diverged(40)
}

test "a restart doesn't hide a write past the freeze that was held back, even if the log lost it" {
  var tool = died_while(:switching)
  tool.report_log(41, [7])
  tool = tool.restarted(new_open, LogSpan { first: 0, last: each(40, 41) })
  expect tool.next_order() == :diverged(40)
}

test "a freeze that began after the checkpoint is reopened under the next id, whatever the lag" {
  var tool = part_way().restarted(neither_open, log_to_900)
  tool.measure(60s, 0s, log_end: 900)
  expect tool.director.next_order(0s) == :reopen(1, :restarted)
  tool.director.report_reopened(1, 1s)
  expect tool.order_at(1s) == :copy_rows(fifth_job)

  tool = died_while(:switching).restarted().restarted(neither_open)
  expect tool.next_order() == :reopen(2, :restarted)
}

test "the id that a restart's reopening takes counts as a freeze, even after another restart" {
  var tool = verified().restarted(neither_open)
  expect tool.next_order() == :reopen(1, :restarted)
  tool.director.report_reopened(1, 0s)
  expect tool.director.freezes() == 1

  tool = tool.restarted()
  for now in [0s, 30s - 1us] { expect tool.order_at(now) == :wait(:cooling_down) }
  expect tool.order_at(30s) == :freeze(2, 32s)
}

test "the new table can't be open before a checkpoint of the switch, or together with the old" {
  earlier = each(part_way(), died_while(:freezing), died_while(:draining), died_while(:reopening))
  expect earlier.restarted(each(new_open, both_open)) fails :wrong_tables
  expect died_while(:switching)
    .restarted(both_open, LogSpan { first: 41, last: 41 }) fails :wrong_tables
}

test "the log has to reach from the applied position" {
  for log in [LogSpan { first: 501, last: 900 }, LogSpan { first: 0, last: 499 }] {
    expect part_way().restarted(log: log) fails :log_gone
  }

  // This log has lost the change at 700, which therefore mustn't spoil the freeze.
  var tool = part_way().restarted(log: LogSpan { first: 500, last: 500 })
  for _ in 0..4 {
    order = tool.next_order()
    tool.obey(order)
  }

  expect tool.next_order() == :done
}

test "damage is refused first, and then another migration's name" {
  stored = part_way().director.checkpoint(name)
  expect resume_as_payouts(stored) fails :another_migration

  for size in 0..stored.size { expect resume_as_payouts(stored[..size]) fails :damaged }
  for number in 0..256 {
    byte = u8(number)
    expect resume_as_payouts(stored + [byte]) fails :damaged
    for at in 0..stored.size {
      expect resume_as_payouts(stored[..at] + [byte] + stored[at..]) fails :damaged
      if byte == stored[at] { continue }
      expect resume_as_payouts(stored[..at] + [byte] + stored[at + 1..]) fails :damaged
    }
  }
}

// The tables and the log are wrong too.
fn resume_as_payouts(stored: [u8]) -> Director {
  log = LogSpan { first: 0, last: 0 }
  Director.resume(stored, "payouts", Pacing {}, usual_limits, 0s, both_open, log)
}

test "a leftover key's first job after a restart doesn't wait for retry_pause" {
  var tool = Tool.new()
  tool.copy_rows()
  tool.compare_rows(written: [7])
  expect tool.next_order() == :freeze(1, 2s)

  tool = tool.restarted()
  tool.copy_rows(written: [7])
  expect tool.order_at(999ms) == :wait(:cooling_down)
  expect tool.order_at(1s) is :copy_rows(_)
}

test "a range whose job failed doesn't get the next turn back by a restart" {
  var tool = Tool.new()
  tool.copy_rows()
  tool.compare_rows(differing: [7, 20])
  tool.fail_job()
  tool = tool.restarted()
  expect tool.next_order() is :copy_rows(Job { first: 20, .. })
}

test "a checkpoint doesn't keep the hold, so a resumed director has to be held again" {
  var earlier = verified(is_held: true)
  expect earlier.next_order() == :wait(:held)

  var tool = earlier.restarted()
  expect not tool.director.is_held()
  expect tool.next_order() == :freeze(1, 2s)

  tool = earlier.restarted()
  tool.director.hold()
  expect tool.next_order() == :wait(:held)

  tool = earlier.restarted(neither_open)
  tool.director.hold()
  expect tool.next_order() == :reopen(1, :restarted)
}

test "a checkpoint of a freeze that a hold called off resumes like any other" {
  var earlier = each(died_while(:freezing), died_while(:draining), died_while(:switching))
  stored = earlier.director.checkpoint(name)
  earlier.director.hold()
  expect earlier.director.checkpoint(name) == stored
  expect earlier.next_order() is :reopen(1, :held) | :cancel_switch(1)

  var tool = earlier.restarted(neither_open)
  expect tool.next_order() == :reopen(1, :restarted)
  tool.director.report_reopened(1, 0s)
  for now in [30s, 31s] { expect tool.order_at(now) == :freeze(2, 32s) }
}

// These are the bytes that the first version with checkpoints wrote. Never regenerate them.
const stored_part_way = "86df3065374e8550e178e8e8fd496d65726368616e747300866e3914683bb6fac139d193d7"
  + "40a303c74ac090f8bbc0431a3fffffffffffffff7f19e703c0d16a19e80319cf07c0bb8619d0071fffffffffffffff"
  + "7f604019e8030419f401c05f1019bc02c10cd1fc"

// A checkpoint of freeze 1 begins with this, and ends with its phase.
const stored_freeze = "86df3065374e8550e178e8e8fd496d65726368616e747301866e3914683bb6fac139d193d7"
  + "40a103c74ac090f8bbc0431a3fffffffffffffff7f1fffffffffffffff7f60403fffffffffffffff7f02"

fn resume_hex(hex: Str, tables: OpenTables) -> Tool {
  stored = codec.from_hex(hex) else panic("that isn't hex")
  Tool.of(Director.resume(stored, name, Pacing {}, usual_limits, 0s, tables, log_to_900))
}

test "an earlier version's checkpoint keeps its progress" {
  var tool = resume_hex(stored_part_way, old_open)
  expect tool.director.ranges() == part_way().restarted().director.ranges()
  expect tool.director.applied() == 500
  expect tool.next_order() == :copy_rows(fifth_job)
}

test "an earlier version's checkpoint of a freeze resumes, whatever its phase and cause" {
  (ending, tables) = each(
    ("1828c0b12f18285d57795c", neither_open),        // freezing
    ("1828c1755c182818285bdc69c2", neither_open),    // draining
    ("1828c11a7f18281828241f8199", new_open),        // switching
    ("1828c233271828c02f5e1828146ba606", new_open),  // canceling, out of time
    ("1829c1ef96c09c641829a0094265", neither_open),  // reopening, write after freeze
    ("1828c1ef96c0add8182844a6fe00", neither_open),  // reopening, restarted
    ("1828c1b50f182818283587c26d", new_open),        // switched
  )
  var tool = resume_hex(stored_freeze + ending, tables)
  expect tool.next_order() == if tables.is_new_open { :done } else { :reopen(1, :restarted) }
}
