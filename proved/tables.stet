// Proves that the two tables never accept application writes together, whatever calls are made.
//
// The tables here follow only the orders and the tool's confirmations, at the worst possible speed.
// One opens the moment that it's ordered to, and closes only as that's confirmed.

part of proved

pub type Migration {
  director: Director,
  is_old_open: Bool = true,
  is_new_open: Bool = false,
  // An order to close each table, unless a later order has opened it.
  closing_old: FreezeId? = none,
  closing_new: FreezeId? = none,
}
  claim not (@is_old_open and @is_new_open)
  // This is why: the director's phase never understates what's open.
  claim match @director.phase() {
    :live | :reopening(_) => not @is_new_open
    :freezing => not @is_new_open and @closing_old == @director.freezes()
    :draining(_) => not @is_old_open and not @is_new_open
    :switching(_) | :switched(_) => not @is_old_open
    :canceling(_, _) => not @is_old_open and @closing_new == @director.freezes()
  }

pub fn Migration.new(start: Position, pacing: Pacing, limits: FreezeLimits) -> Migration {
  Migration { director: Director.new(start, pacing, limits) }
}

pub fn Migration.obey(edit self, now: Time) {
  match @director.next_order(now) {
    :freeze(freeze, _) => @closing_old = freeze
    :cancel_switch(freeze) => @closing_new = freeze
    :switch(_, _) => {
      @is_new_open = true
      @closing_new = none
    }
    :reopen(_, _) => {
      @is_old_open = true
      @closing_old = none
    }
    :copy_rows(_) | :compare_rows(_) | :wait(_) | :done | :diverged(_) => {}
  }
}

// Anything that the tool can report.
pub type Report =
  | changes(Batch)
  | applied(Position)
  | health(Health)
  | copied(Coverage)
  | compared(coverage: Coverage, differing: List<Key>)
  | job_failed(JobId)
  | frozen(freeze: FreezeId, frozen_at: Position)
  | switched(FreezeId)
  | switch_canceled(FreezeId)
  | reopened(FreezeId)

// A confirmation that's stale or was never asked for closes nothing, but the director still gets
// it.
pub fn Migration.report(edit self, report: Report, now: Time) {
  match report {
    :changes(batch) => @director.report_changes(batch)
    :applied(through) => @director.report_applied(through)
    :health(health) => @director.report_health(health)
    :copied(coverage) => @director.report_copied(coverage, now)
    :compared(coverage, differing) => @director.report_compared(coverage, differing, now)
    :job_failed(job) => @director.report_job_failed(job, now)
    :frozen(freeze, frozen_at) => {
      if @closing_old == freeze { @is_old_open = false }
      @director.report_frozen(freeze, frozen_at)
    }
    :switched(freeze) => @director.report_switched(freeze)
    :switch_canceled(freeze) => {
      if @closing_new == freeze { @is_new_open = false }
      @director.report_switch_canceled(freeze)
    }
    :reopened(freeze) => @director.report_reopened(freeze, now)
  }
}
