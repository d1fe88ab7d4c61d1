// Proves that the two tables never accept application writes together, and that the application
// is never left frozen, whatever calls are made.
//
// The tables here follow only the orders and the tool's confirmations, at the worst possible speed.
// One opens the moment that it's ordered to, and closes only as that's confirmed.

part of proved

pub type Migration {
  director: Director,
  is_old_open: Bool = true,
  is_new_open: Bool = false,
  // An order to close each table, unless a later order has opened it.
  closing_old: FreezeId? = none,
  closing_new: FreezeId? = none,
  // When the old table was first ordered closed, unless it has been ordered open since.
  frozen_since: Time? = none,
  is_switch_confirmed: Bool = false,
}
  claim not (@is_old_open and @is_new_open)
  // This is why: the director's phase never understates what's open.
  claim match @director.phase() {
    :live | :reopening(_) => not @is_new_open
    :freezing => not @is_new_open and @closing_old == @director.freezes()
    :draining(_) => not @is_old_open and not @is_new_open
    :switching(_) => not @is_old_open and @is_new_open and @closing_new is none
    :switched(_) => not @is_old_open
    :canceling(_, _) => not @is_old_open and @is_new_open and @closing_new == @director.freezes()
  }
  // The director never forgets a freeze, or takes a switch for granted.
  claim (@frozen_since is none)
    == (@director.phase() is :live | :reopening(_) and not @director.handover.owes_reopening)
  claim match @frozen_since {
    some(since) => @director.handover.began_at == since
    none => @is_old_open and @closing_old is none
  }
  claim if @director.phase() is :switched(_) { @is_switch_confirmed }

pub fn Migration.new(start: Position, pacing: Pacing, limits: FreezeLimits) -> Migration {
  Migration { director: Director.new(start, pacing, limits) }
}

// The tables may be found in any state, and the checkpoint may be of any director.
pub fn Migration.resume(saved: Director, restart: Restart) -> Migration {
  director = restart.resume(saved, restart.name)
  Migration {
    director,
    is_old_open: restart.tables.is_old_open,
    is_new_open: restart.tables.is_new_open,
    frozen_since: if restart.tables.is_old_open { none } else { 0s },
    is_switch_confirmed: restart.tables.is_new_open,
  }
}

pub fn Migration.obey(edit self, now: Time) {
  // Only a switch that has been made, or is being canceled, keeps the old table closed for long.
  claim @is_old_open or @frozen_since is not none
  claim if @frozen_since is some(since) and not 0s <= now - since < @director.limits.max_freeze {
    @is_switch_confirmed or (@is_new_open and @closing_new is not none)
  }

  match @director.next_order(now) {
    :freeze(freeze, _) => {
      @closing_old = freeze
      @frozen_since = @frozen_since else now
    }
    :cancel_switch(freeze) => @closing_new = freeze
    :switch(_, _) => {
      @is_new_open = true
      @closing_new = none
    }
    :reopen(_, _) => {
      @is_old_open = true
      @closing_old = none
      @frozen_since = none
    }
    :copy_rows(_) | :compare_rows(_) | :wait(_) | :done | :diverged(_) => {}
  }
}

// A confirmation that's stale or was never asked for closes nothing, but the director still gets
// it.
pub fn Migration.report(edit self, report: Report, now: Time) {
  if report is :frozen(freeze, _) and @closing_old == freeze { @is_old_open = false }
  if report is :switch_canceled(freeze) and @closing_new == freeze { @is_new_open = false }
  if report is :switched(_) and @is_new_open { @is_switch_confirmed = true }
  deliver(edit @director, report, now)
}
