// A scripted tool for the other tests. It applies each change as soon as it has reported it.

import cutover {
  Batch, Change, Coverage, Director, FreezeLimits, Health, Job, Key, Order, Pacing, Time,
}

pub data Tool { director: Director, now: Time = 0s }

pub fn Tool.new(pacing: Pacing = Pacing {}) -> Tool {
  Tool { director: Director.new(0, pacing, FreezeLimits { max_freeze: 2s, max_backlog: 100 }) }
}

// Reports a healthy reading, and asks for an order.
pub fn Tool.next_order(edit self) -> Order {
  @director.report_health(Health {
    measured_at: @now,
    replica_lag: 0s,
    log_end: @director.applied(),
  })

  @director.next_order(@now)
}

pub fn Tool.order_at(edit self, now: Time) -> Order {
  @now = now
  @next_order()
}

// Waits out `retry_pause` if it has to.
pub fn Tool.next_job(edit self) -> Order {
  order = @next_order()
  if order is not :wait(:job_failed | :row_keeps_differing(_)) { return order }
  @now += 1s
  @next_order()
}

// Reports one transaction.
pub fn Tool.write(edit self, keys: [Key]) {
  after = @director.applied()
  changes = keys.map(key => Change { position: after + 1, key })
  @director.report_changes(Batch { after, through: after + 1, changes })
  @director.report_applied(after + 1)
}

pub fn all_of(job: Job) -> Coverage {
  Coverage { job: job.id, last: job.last, snapshot: job.not_before }
}

// Does the next job, which has to be a copy. The keys are written after its snapshot.
pub fn Tool.copy_rows(edit self, written: [Key] = []) {
  :copy_rows(job) = @next_job() else panic("no copy was ordered")
  @write(written)
  @director.report_copied(all_of(job), @now)
}

pub fn Tool.compare_rows(edit self, differing: [Key] = [], written: [Key] = []) {
  :compare_rows(job) = @next_job() else panic("no comparison was ordered")
  @write(written)
  @director.report_compared(all_of(job), differing, @now)
}

pub fn Tool.fail_job(edit self, written: [Key] = []) {
  :copy_rows(job) | :compare_rows(job) = @next_job() else panic("no job was ordered")
  @write(written)
  @director.report_job_failed(job.id, @now)
}
