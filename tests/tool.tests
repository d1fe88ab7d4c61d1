// The scripted tool that drives a director in the other tests.

import cutover {
  Batch, Change, Coverage, Director, FreezeLimits, Health, Job, Key, Order, Pacing, Position, Time,
}

pub const usual_limits = FreezeLimits { max_freeze: 2s, max_backlog: 100 }

pub data Tool {
  director: Director,
  now: Time,
  // How far the change log has been reported.
  reported: Position,
}

pub fn Tool.new(
  pacing: Pacing = Pacing {},
  limits: FreezeLimits = usual_limits,
  start: Position = 0,
) -> Tool {
  Tool.of(Director.new(start, pacing, limits))
}

pub fn Tool.of(take director: Director, now: Time = 0s) -> Tool {
  reported = director.applied()
  Tool { director, now, reported }
}

// Reports a health reading. The log ends where it has been reported to, unless an end is given.
pub fn Tool.measure(
  edit self,
  replica_lag: Duration,
  measured_at: Time,
  log_end: Position? = none,
) {
  @director.report_health(Health { measured_at, replica_lag, log_end: log_end else @reported })
}

// Reports a healthy reading, and asks for an order. To ask without one, call the director.
pub fn Tool.next_order(edit self) -> Order {
  @measure(0s, @now, @director.applied())
  @director.next_order(@now)
}

pub fn Tool.order_at(edit self, now: Time) -> Order {
  @now = now
  @next_order()
}

// Waits out `retry_pause` if it has to.
fn Tool.next_job(edit self) -> Order {
  order = @next_order()
  if order is not :wait(:job_failed | :row_keeps_differing(_)) { return order }
  @order_at(@now + 1s)
}

// Reports the log up to a position, at which these keys were written. It applies nothing.
pub fn Tool.report_log(edit self, through: Position, keys: [Key] = []) {
  changes = keys.map(key => Change { position: through, key })
  @director.report_changes(Batch { after: @reported, through, changes })
  @reported = through
}

// Reports one transaction at the next position, and applies it. With no keys, there isn't one.
pub fn Tool.write(edit self, keys: [Key]) {
  if keys.is_empty() { return }
  @report_log(@reported + 1, keys)
  @director.report_applied(@reported)
}

pub fn copy_job(order: Order) -> Job {
  :copy_rows(job) = order else panic("no copy was ordered")
  job
}

pub fn comparison_job(order: Order) -> Job {
  :compare_rows(job) = order else panic("no comparison was ordered")
  job
}

pub fn all_of(job: Job) -> Coverage {
  Coverage { job: job.id, last: job.last, snapshot: job.not_before }
}

// What a job covers of a table with the keys from 1 to `rows`.
pub fn chunk_of(job: Job, rows: Int) -> Coverage {
  end = max(job.first, 1) + job.max_rows - 1
  Coverage { ..all_of(job), last: if end <= rows { min(end, job.last) } else { job.last } }
}

// Does the next job, which has to be a copy. The keys are written after its snapshot.
pub fn Tool.copy_rows(edit self, written: [Key] = []) {
  job = copy_job(@next_job())
  @write(written)
  @director.report_copied(all_of(job), @now)
}

pub fn Tool.compare_rows(edit self, differing: [Key] = [], written: [Key] = []) {
  job = comparison_job(@next_job())
  @write(written)
  @director.report_compared(all_of(job), differing, @now)
}

pub fn Tool.fail_job(edit self, written: [Key] = []) {
  :copy_rows(job) | :compare_rows(job) = @next_job() else panic("no job was ordered")
  @write(written)
  @director.report_job_failed(job.id, @now)
}

// Carries out an order without trouble, on a table with the keys from 1 to `rows`.
pub fn Tool.obey(edit self, order: Order, rows: Int = 0) {
  match order {
    :copy_rows(job) => @director.report_copied(chunk_of(job, rows), @now)
    :compare_rows(job) => @director.report_compared(chunk_of(job, rows), [], @now)
    :freeze(freeze, _) => @director.report_frozen(freeze, @director.applied())
    :switch(freeze, _) => @director.report_switched(freeze)
    else => panic("an untroubled migration needs no other order")
  }
}

// Jobs 1 and 2 have verified everything, and the log is still at 0.
pub fn verified(is_held: Bool = false) -> Tool {
  var tool = Tool.new()
  if is_held { tool.director.hold() }
  tool.copy_rows()
  tool.compare_rows()
  tool
}

// The phases of a freeze that's under way.
pub type Stage = freezing | draining | switching | canceling | reopening

// Everything is verified, the log is applied to `frozen_at`, and freeze 1 was ordered at `at`. If
// it's being canceled or reopened, it ran out of time.
pub fn in_freeze(stage: Stage, at: Time, frozen_at: Position = 0) -> Tool {
  deadline = at + usual_limits.max_freeze
  var tool = verified()
  while tool.reported < frozen_at { tool.write([7]) }

  expect tool.order_at(at) == :freeze(1, deadline)
  if stage is not :freezing { tool.director.report_frozen(1, frozen_at) }
  if stage is :switching | :canceling { expect tool.next_order() == :switch(1, deadline) }
  if stage is :canceling { expect tool.order_at(deadline) == :cancel_switch(1) }
  if stage is :reopening { expect tool.order_at(deadline) == :reopen(1, :out_of_time) }
  tool
}
