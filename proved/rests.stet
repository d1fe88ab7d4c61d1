// Proves that replicas which are falling behind get a rest as long as each job, however it ends.

part of proved

pub type Workload { director: Director, job_ordered_at: Time = 0s, rest_owed_until: Time = 0s }
  claim @director.pacer.job_started_at == @job_ordered_at
  claim (@director.pacer.pause?.until else 0s) >= @rest_owed_until

pub fn Workload.new(start: Position, pacing: Pacing, limits: FreezeLimits) -> Workload {
  Workload { director: Director.new(start, pacing, limits) }
}

pub fn Workload.resume(saved: Director, restart: Restart) -> Workload {
  Workload { director: restart.resume(saved, restart.name) }
}

pub fn Workload.next_order(edit self, now: Time) -> Order {
  claim if old @director.phase() is :live and now < @rest_owed_until { result is :wait(_) }

  order = @director.next_order(now)
  if order is :copy_rows(_) | :compare_rows(_) { @job_ordered_at = now }
  order
}

pub fn Workload.report(edit self, report: Report, now: Time) {
  deliver(edit @director, report, now)
  if report is :copied(_) | :compared(_, _, _) | :job_failed(_)
      and @director.pacer.health is some(health)
      and health.replica_lag > @director.pacer.pacing.slow_lag {
    @rest_owed_until = max(@rest_owed_until, now + (now - @job_ordered_at))
  }
}
