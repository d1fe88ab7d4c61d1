// Runs whole migrations of a small, very busy table. The application, the log follower, the job
// worker and the table switch take small steps in a random order, so they all overlap.

import cutover {
  Batch, Change, Coverage, Director, FreezeLimits, Health, Job, Key, LogSpan, OpenTables, Order,
  Pacing, Position, Time,
}
import random

type Rows = Map<Key, Int>

const keys: List<Key> = [Int.min_value(), -40, -1, 0, 1, 2, 3, 9, 10, 500, 501, Int.max_value()]

type Worker =
  | idle
  | ordered(job: Job, is_copy: Bool)
  | has_read(job: Job, is_copy: Bool, coverage: Coverage)
  | has_copied(Coverage)
  | has_compared(coverage: Coverage, differing: List<Key>)

// A migration's pacing, and what befalls it besides the trouble that every one has.
type Scenario {
  pacing: Pacing = patient,
  corrupts_copies: Bool = false,
  // The follower sometimes sits out enough of its steps for whole jobs to run ahead of it.
  stalls_follower: Bool = false,
  has_crashes: Bool = false,
  has_holds: Bool = false,
}

type World {
  scenario: Scenario,
  director: Director,
  rng: random.Rng,
  now: Time = 0s,
  // The old table at each position, and the key whose write led to each but the first.
  history: List<Rows>,
  written: List<Key> = [],
  new_rows: Rows,
  reported: Size = 0,
  applied: Size = 0,
  worker: Worker = :idle,
  // An order to open or close a table that hasn't been carried out yet.
  pending: Order? = none,
  freeze_began_at: Time? = none,
  is_old_open: Bool = true,
  is_new_open: Bool = false,
  is_done: Bool = false,
  // While this is set, time jumps, replicas lag, jobs fail and orders are slow.
  is_troubled: Bool = true,
  follower_stall: Size = 0,
  // The latest checkpoint that the tool has saved.
  stored: List<u8> = [],
  is_held: Bool = false,
  // The operator has held the cutover during the freeze that's under way.
  is_called_off: Bool = false,
  // What has happened, so that a test can check that the hard cases come up.
  seen: Set<Event> = Set(),
}

type Event = hard_case(HardCase) | restart(Restart) | hold(Hold)

type HardCase =
  | race
  | mismatch
  | frozen_job
  | reopened
  | switch_canceled
  | switch_beat_cancel
  | overdue_job
  | frozen_with_mismatch

type Restart = up_to_date | with_changes_to_repeat | in_freeze | after_switch
type Hold = kept_waiting | reopened | reopened_in_job | canceled_switch | too_late

const max_freeze = 2s
const limits = FreezeLimits { max_freeze, max_backlog: 3, max_leftover_keys: 3, cooldown: 20ms }
const patient = Pacing { min_rows: 1, max_rows: 4, retry_pause: 10ms }
const impatient = Pacing { ..patient, max_tries: 2, job_timeout: 1s }

fn World.new(seed: Int, scenario: Scenario) -> World {
  World {
    scenario,
    director: Director.new(0, scenario.pacing, limits),
    rng: random.new(seed),
    history: [Map.of(keys, key => (key, 0))],
    // An earlier attempt left this row behind.
    new_rows: Map.of_pairs([(77, 0)]),
  }
}

fn World.log_end(self) -> Position { u64(@written.size) }

fn World.has_trouble(edit self, one_in: Int) -> Bool { @is_troubled and @rng.below(one_in) == 0 }

fn World.step_application(edit self) {
  if not @is_old_open { return }

  // Key 1 gets half of the writes.
  key = if @rng.below(2) == 0 { 1 } else { keys[@rng.below(keys.size)] }
  var rows = copy @history[@written.size]
  @written.push(key)
  if @rng.below(4) == 0 { _ = rows.swap_remove(key) } else { rows[key] = @written.size }
  @history.push(rows)
}

fn World.step_follower(edit self) {
  if @follower_stall > 0 {
    @follower_stall -= 1
  } else if @scenario.stalls_follower and @has_trouble(10) {
    @follower_stall = @rng.below(40)
  } else if @applied < @reported {
    key = @written[@applied]
    @applied += 1
    overwrite(edit @new_rows, @history[@applied], key, key)
    @director.report_applied(u64(@applied))
  } else {
    var changes = List<Change>()
    for at in @reported..@written.size {
      changes.push(Change { position: u64(at + 1), key: @written[at] })
    }

    @director.report_changes(Batch { after: u64(@reported), through: @log_end(), changes })
    @reported = @written.size
  }
}

fn overwrite(edit target: Rows, source: Rows, first: Key, last: Key) {
  target.retain((key, _) => not first <= key <= last)
  for key, value in source {
    if first <= key <= last { target[key] = value }
  }
}

fn World.step_worker(edit self) {
  @worker = match @worker {
    :idle => :idle
    :ordered(job, is_copy) => :has_read(job, is_copy, @read_chunk(job))
    :has_read(job, true, coverage) => {
      overwrite(edit @new_rows, @history[Int(coverage.snapshot)], job.first, coverage.last)
      if @scenario.corrupts_copies and @has_trouble(4) { @new_rows[coverage.last] = -1 }
      :has_copied(coverage)
    }
    :has_read(job, false, coverage) => {
      if @applied < coverage.snapshot { return }
      old_rows = @history[Int(coverage.snapshot)]
      differing = (old_rows.keys() + @new_rows.keys()).filter(
        key => job.first <= key <= coverage.last and old_rows.get(key) != @new_rows.get(key)
      )
      :has_compared(coverage, differing)
    }
    :has_copied(coverage) => {
      if @has_trouble(8) {
        @director.report_job_failed(coverage.job, @now)
      } else {
        @director.report_copied(coverage, @now)
      }

      :idle
    }
    :has_compared(coverage, differing) => {
      @director.report_compared(coverage, differing, @now)
      :idle
    }
  }
}

// Reads from a replica, which may be as far behind as the job allows.
fn World.read_chunk(edit self, job: Job) -> Coverage {
  snapshot = Int(job.not_before) + @rng.below(Int(@log_end() - job.not_before) + 1)
  found = @history[snapshot].keys().filter(key => job.first <= key <= job.last).sorted()
  Coverage { job: job.id, last: found.get(job.max_rows - 1) else job.last, snapshot: u64(snapshot) }
}

fn World.step_director(edit self) {
  replica_lag = if @has_trouble(10) { @rng.below(10) * 1s } else { 0s }
  @director.report_health(Health { measured_at: @now, replica_lag, log_end: @log_end() })
  order = @director.next_order(@now)
  @check_hold(order)

  if @freeze_began_at is some(began_at) {
    if @now >= began_at + max_freeze { expect order is :reopen(_, _) | :cancel_switch(_) | :done }
    if order is :copy_rows(_) { @seen.add(:hard_case(:frozen_job)) }
  } else {
    if replica_lag > 5s { expect order is :wait(_) }
    if order is :freeze(_, _) {
      @freeze_began_at = @now
      if not @director.mismatched_keys().is_empty() { @seen.add(:hard_case(:frozen_with_mismatch)) }
    }
  }

  match order {
    :copy_rows(job) | :compare_rows(job) => {
      expect @worker is :idle
      @worker = :ordered(job, order is :copy_rows(_))
    }
    :freeze(_, _) | :switch(_, _) | :cancel_switch(_) | :reopen(_, _) => @pending = order
    // A job that sat through many jumps in time earns a rest that the calm steps wouldn't outlast.
    :wait(:resting | :job_failed | :row_keeps_differing(_)) if not @is_troubled => @now += 100ms
    :wait(:job_overdue(_)) => @seen.add(:hard_case(:overdue_job))
    :wait(_) => {}
    :done => @is_done = true
    :diverged(_) => panic("no write gets past a freeze here")
  }

  if order is :switch(_, _) {
    expect @new_rows == @history[@written.size] and @worker is :idle
  }
}

fn World.check_hold(edit self, order: Order) {
  expect @director.is_held() == @is_held
  if @is_held { expect order is not :freeze(_, _) | :switch(_, _) }
  if @is_called_off { expect order is :reopen(_, _) | :cancel_switch(_) | :done }

  match order {
    :wait(:held) => {
      expect @is_held and @is_old_open
      @seen.add(:hold(:kept_waiting))
    }
    :reopen(_, :held) => {
      expect @is_called_off
      @seen.add(:hold(if @worker is :idle { :reopened } else { :reopened_in_job }))
    }
    :cancel_switch(_) if @director.phase() is :canceling(_, :held) =>
      @seen.add(:hold(:canceled_switch))
    :done if @is_called_off => @seen.add(:hold(:too_late))
    else => {}
  }
}

// The operator often repeats a hold or a release, and releases for good once the trouble is over.
fn World.step_operator(edit self) {
  if @has_trouble(if @is_old_open { 200 } else { 40 }) {
    @director.hold()
    @is_held = true
    @is_called_off = @freeze_began_at is not none
  } else if not @is_troubled or @rng.below(50) == 0 {
    @director.release()
    @is_held = false
  }
}

fn World.step_tables(edit self) {
  if @has_trouble(2) { return }
  order = @pending.take() else return
  match order {
    :freeze(_, _) => @is_old_open = false
    :switch(_, _) => @is_new_open = true
    :reopen(_, _) => @is_old_open = true
    else => {}
  }

  // The order took effect, but its answer may be lost.
  if @has_trouble(2) { return }
  match order {
    :freeze(freeze, _) => @director.report_frozen(freeze, @log_end())
    :switch(freeze, _) => @director.report_switched(freeze)
    :cancel_switch(freeze) if @is_new_open => {
      @director.report_switched(freeze)
      @seen.add(:hard_case(:switch_beat_cancel))
    }
    :cancel_switch(freeze) => {
      @director.report_switch_canceled(freeze)
      @seen.add(:hard_case(:switch_canceled))
    }
    :reopen(freeze, _) => {
      @director.report_reopened(freeze, @now)
      @freeze_began_at = none
      @is_called_off = false
      @seen.add(:hard_case(:reopened))
    }
    else => panic("not an order about a table")
  }
}

// The tool dies, with its job and its order half done, and starts again on a new clock.
fn World.restart(edit self) {
  pacing = if @rng.below(2) == 0 { patient } else { impatient }
  tables = OpenTables { is_old_open: @is_old_open, is_new_open: @is_new_open }
  log = LogSpan { first: 0, last: @log_end() }
  @now = @rng.below(100) * 1s
  @director = Director.resume(@stored, "merchants", pacing, limits, @now, tables, log)
  @seen.add(:restart(@kind_of_restart()))

  @applied = Size(Int(@director.applied()))
  @reported = @applied
  @worker = :idle
  @pending = none
  @is_held = false
  @is_called_off = false
  @freeze_began_at = if @is_old_open { none } else { @now }
}

fn World.kind_of_restart(self) -> Restart {
  if @is_new_open { return :after_switch }
  if not @is_old_open { return :in_freeze }
  if @director.applied() < @applied { :with_changes_to_repeat } else { :up_to_date }
}

fn World.step_checkpoints(edit self) {
  // The new table may only open once a checkpoint of its switch is stored.
  if @stored.is_empty() or @pending is some(:switch(_, _)) or @rng.below(40) == 0 {
    @stored = @director.checkpoint("merchants")
  }

  if @has_trouble(if @is_old_open { 80 } else { 20 }) { @restart() }
}

// The trouble stops after a while, but the writes go on, and the migration then has to finish.
fn migrate(seed: Int, scenario: Scenario) -> Set<Event> {
  var world = World.new(seed, scenario)
  for step in 0..20_000 {
    world.is_troubled = step < 2000
    world.now += if world.has_trouble(30) { 1s } else { 1ms }
    if scenario.has_crashes { world.step_checkpoints() }
    if scenario.has_holds { world.step_operator() }
    match world.rng.below(10) {
      0 => world.step_application()
      1..=3 => world.step_follower()
      4 | 5 => world.step_worker()
      6 | 7 => world.step_director()
      else => world.step_tables()
    }

    expect not (world.is_old_open and world.is_new_open)
    if world.director.ranges().any(range => range.state == :raced) {
      world.seen.add(:hard_case(:race))
    }

    if not world.director.mismatched_keys().is_empty() { world.seen.add(:hard_case(:mismatch)) }
    if world.is_done { break }
  }

  expect world.is_done and world.is_new_open
  expect world.new_rows == world.history[world.written.size]
  expect world.director.stuck_keys().is_empty()
  world.seen
}

fn seen_in(migrations: Int, scenario: Scenario) -> Set<Event> {
  var seen = Set<Event>()
  for seed in 0..migrations { seen.add_all(migrate(seed, scenario)) }
  seen
}

test "a migration finishes with every write, and notices each race before it causes a mismatch" (
  seed: Int,
) {
  expect not migrate(seed, Scenario {}).has(:hard_case(:mismatch))
}

test "a migration finishes with every write, even if copies are corrupted" (seed: Int) {
  _ = migrate(seed, Scenario { corrupts_copies: true })
}

test "no good copy is taken for a mismatch, however far behind the log is read" (seed: Int) {
  expect not migrate(seed, Scenario { stalls_follower: true }).has(:hard_case(:mismatch))
}

test "a migration finishes with every write, however soon keys are stuck and jobs overdue" (
  seed: Int,
) {
  _ = migrate(seed, Scenario { corrupts_copies: true, pacing: impatient })
}

test "a migration finishes after a rest that outlasts the trouble" {
  _ = migrate(30_538, Scenario { corrupts_copies: true, stalls_follower: true })
}

test "the simulation reaches every hard case" {
  when_patient = seen_in(200, Scenario { corrupts_copies: true })
  when_impatient = seen_in(200, Scenario { corrupts_copies: true, pacing: impatient })
  for kind in HardCase.all {
    expect when_patient.has(:hard_case(kind)) or kind is :overdue_job | :frozen_with_mismatch
    expect when_impatient.has(:hard_case(kind))
  }
}

test "a migration finishes with every write and no false mismatch, however often the tool dies" (
  seed: Int,
  corrupts_copies: Bool,
  stalls_follower: Bool,
) {
  seen = migrate(seed, Scenario { corrupts_copies, stalls_follower, has_crashes: true })
  expect corrupts_copies or not seen.has(:hard_case(:mismatch))
}

test "the simulation reaches every kind of restart" {
  seen = seen_in(100, Scenario { has_crashes: true })
  for kind in Restart.all { expect seen.has(:restart(kind)) }
}

test "a migration finishes with every write, however it's held and released" (
  seed: Int,
  corrupts_copies: Bool,
  has_crashes: Bool,
) {
  seen = migrate(seed, Scenario { corrupts_copies, has_crashes, has_holds: true })
  expect corrupts_copies or not seen.has(:hard_case(:mismatch))
}

test "the simulation reaches every kind of hold" {
  seen = seen_in(100, Scenario { has_holds: true })
  for kind in Hold.all { expect seen.has(:hold(kind)) }
}
