// The terms in which cutover.stet's claims are stated. None of this runs. It's kept apart from the
// code that it checks, even where the two look alike, so that one slip can't change both.

part of cutover

// A freeze ends only by a switch or an ordered reopening, and its `frozen_at` never moves.
spec fn may_follow(before: Phase, after: Phase) -> Bool {
  after == before or match before {
    :live => after is :freezing
    :freezing => after is :draining(_) | :reopening(_)
    :draining(frozen_at) => after == :switching(frozen_at) or after is :reopening(_)
    :switching(frozen_at) => after is :switched(at) | :canceling(at, _) and at == frozen_at
    :canceling(frozen_at, cause) => after == :switched(frozen_at) or after == :reopening(cause)
    :reopening(_) => after is :live
    :switched(_) => false
  }
}

internal spec fn Director.is_verified(self, key: Key) -> Bool {
  @copier.ranges.state_of(key) == :verified
}

spec fn Director.has_raced(self, key: Key) -> Bool { @copier.ranges.state_of(key) == :raced }

// One of the open job's keys is known to have been written after a snapshot.
internal spec fn Director.job_missed(self, key: Key, snapshot: Position) -> Bool {
  @copier.open is some(open)
    and open.job.first <= key <= open.job.last
    and open.missed_write(key, snapshot)
}

spec fn Director.has_marked_races(self, before: Director, coverage: Coverage) -> Bool {
  every key: Key {
    if key <= coverage.last and before.job_missed(key, coverage.snapshot) { @has_raced(key) }
  }
}

spec fn Director.is_complete_to(self, frozen_at: Position) -> Bool {
  (every range in @ranges() { range.state == :verified })
    and @log.applied >= frozen_at
    and @copier.open is none
}

// Whenever the new table may be open, it's complete, and no job can still write to it.
spec fn Director.is_complete_if_new_table_may_be_open(self) -> Bool {
  match @handover.phase {
    :switching(frozen_at) | :canceling(frozen_at, _) | :switched(frozen_at) =>
      @is_complete_to(frozen_at)
    :live | :freezing | :draining(_) | :reopening(_) => true
  }
}

spec fn Director.differs_only_by_hold(self, before: Director) -> Bool {
  identical(self, Director { ..before, handover: @handover })
    and @handover.differs_only_by_hold(before.handover)
}

// A freeze is under way, no hold has called it off, and no write is known to have got past it.
spec fn Director.is_freeze_intact(self) -> Bool {
  not @handover.was_held_since_freeze_began and match @handover.phase {
    :freezing => true
    :draining(frozen_at) | :switching(frozen_at) => @log.last_change <= frozen_at
    :live | :canceling(_, _) | :reopening(_) | :switched(_) => false
  }
}

internal spec fn Director.is_freeze_barred_by(self, key: Key) -> Bool {
  is_only_busy = @copier.tries.get(key) is some(entry)
    and entry.tries >= @pacer.pacing.max_tries
    and entry.cause == :raced
    and not @copier.differed_again.has(key)
  @copier.differed.has(key) and not @is_verified(key) and not is_only_busy
}

// Whether what's left is within the operator's limits for a freeze.
spec fn Director.is_fit_to_freeze(self, now: Time) -> Bool {
  @copier.open is none
    and ranges.unverified_keys(@copier.ranges.list) <= @limits.max_leftover_keys
    and (every key in @copier.differed { not @is_freeze_barred_by(key) })
    and @log.reported - @log.applied <= @limits.max_backlog
    and (@pacer.health is some(health) and health.log_end - @log.applied <= @limits.max_backlog)
    and if @handover.reopened_at is some(at) { now >= at + @limits.cooldown } else { true }
}

// The rest are about one call of `next_order`. It turned `before` into `self`, and returned
// `order`.

spec fn begins_freeze(before: Director, order: Order) -> Bool {
  before.handover.phase is :live and order is :freeze(_, _)
}

// A freeze is likely to be brief, and the pacing allows one. Only a hold could stand in its way.
spec fn Director.is_freeze_due(self, before: Director, now: Time) -> Bool {
  before.handover.phase is :live
    and before.is_fit_to_freeze(now)
    and @pacer.reason_to_wait(now) is none
}

// The switch is ordered only when it's safe, and as soon as it is.
spec fn Director.switches_just_when_safe(self, before: Director, now: Time, order: Order) -> Bool {
  is_safe = before.handover.phase is :draining(frozen_at) | :switching(frozen_at)
    and @is_complete_to(frozen_at)
    and @log.last_change <= frozen_at
  is_due = before.handover.phase is :draining(frozen_at)
    and before.is_complete_to(frozen_at)
    and @log.last_change <= frozen_at
    and @handover.began_at <= now < @handover.deadline
    and not before.handover.was_held_since_freeze_began
  if order is :switch(_, _) { is_safe } else { not is_due }
}

spec fn Director.freezes_just_when_due(self, before: Director, now: Time, order: Order) -> Bool {
  begins_freeze(before, order) == (@is_freeze_due(before, now) and not @is_held())
}

// Each freeze has a new id, so a late confirmation can't be taken for the next one's.
spec fn Director.numbers_each_freeze(self, before: Director, order: Order) -> Bool {
  @handover.freeze == before.handover.freeze + if begins_freeze(before, order) { 1 } else { 0 }
}

// A freeze is timed from its first order, and an overlong one is given up.
spec fn Director.gives_up_overlong_freeze(self, before: Director, now: Time, order: Order) -> Bool {
  is_overlong = now >= before.handover.began_at + before.limits.max_freeze
  match before.handover.phase {
    :live => @handover.phase is :live or (order is :freeze(_, _) and @handover.began_at == now)
    :freezing | :draining(_) => not is_overlong or order is :reopen(_, _)
    :switching(_) => not is_overlong or order is :cancel_switch(_)
    :canceling(_, _) => order is :cancel_switch(_)
    :reopening(_) => order is :reopen(_, _)
    :switched(_) => order is :done | :diverged(_)
  }
}

// A freeze gets all of `max_freeze`, and isn't given up sooner while it's intact.
spec fn Director.gives_intact_freeze_its_time(
  self,
  before: Director,
  now: Time,
  order: Order,
) -> Bool {
  if before.handover.phase is :live and order is :freeze(_, deadline) {
    return deadline == now + @limits.max_freeze
  }

  must_go_on = before.is_freeze_intact() and @handover.began_at <= now < @handover.deadline
  not must_go_on or @is_freeze_intact()
}

// The tool is always told what the phase is waiting for, with the id that confirms it.
spec fn Director.orders_what_phase_awaits(self, order: Order) -> Bool {
  match @handover.phase {
    :live | :draining(_) => order is :copy_rows(_) | :compare_rows(_) | :wait(_)
    :freezing => order == :freeze(@handover.freeze, @handover.deadline)
    :switching(_) => order == :switch(@handover.freeze, @handover.deadline)
    :canceling(_, _) => order == :cancel_switch(@handover.freeze)
    :reopening(cause) => order == :reopen(@handover.freeze, cause) and not @handover.owes_reopening
    :switched(frozen_at) if @log.last_change > frozen_at => order == :diverged(frozen_at)
    :switched(_) => order is :done
  }
}

// A hold bars every freeze and switch. It puts its wait in the place of a freeze that's due, unless
// a leftover key is due its next job. Nothing else brings that wait.
spec fn Director.honors_hold(self, before: Director, now: Time, order: Order) -> Bool {
  if not @is_held() { return order is not :wait(:held) }
  if not @is_freeze_due(before, now) {
    return order is not :freeze(_, _) | :switch(_, _) | :wait(:held)
  }

  is_job_due = before.pacer.is_retry_due(now) and not before.copier.ranges.are_verified()
  if is_job_due { order is :copy_rows(_) | :compare_rows(_) } else { order is :wait(:held) }
}

// While the application writes, it takes a recent reading of low lag to order anything.
spec fn Director.spares_lagging_database(self, before: Director, now: Time, order: Order) -> Bool {
  if before.handover.phase is not :live or order is :wait(_) { return true }

  @pacer.health is some(health)
    and health.replica_lag <= @pacer.pacing.max_lag
    and before.pacer.health == health
    and 0s <= now - health.measured_at <= @pacer.pacing.max_health_age
}

// Only a reading that's dated ahead is dropped, and then any new measurement is accepted.
spec fn Director.drops_only_misdated_health(self, before: Director, now: Time) -> Bool {
  if before.pacer.readings_from > now {
    @pacer.health is none and @pacer.readings_from == now
  } else {
    @pacer.health == before.pacer.health and @pacer.readings_from == before.pacer.readings_from
  }
}

// Work is never held back without a reason, least of all while the application is waiting.
spec fn Director.waits_only_for_a_reason(self, now: Time, order: Order) -> Bool {
  if order is not :wait(_) or @copier.open is not none { return true }
  if @handover.phase is :draining(frozen_at) { return @log.applied < frozen_at }

  @pacer.reason_to_wait(now) is not none
    or @copier.is_nearly_done(@limits.max_leftover_keys, @pacer.pacing.max_tries)
}

// A wait for a job says whether it has had its `job_timeout`, and no other wait blames a job.
spec fn Director.says_when_job_is_overdue(self, now: Time, order: Order) -> Bool {
  :wait(reason) = order else return true
  is_late = now - @pacer.job_started_at >= @pacer.pacing.job_timeout
  match @copier.open {
    some(open) if is_late => reason == :job_overdue(open.job.id)
    some(_) => reason is :job_running
    none => reason is not :job_running | :job_overdue(_)
  }
}

// Jobs run one at a time, each under a new id and within the chunk limits. A job's snapshot has to
// include every write that was reported before it, or made before a restart.
spec fn Director.orders_only_sound_jobs(self, before: Director, order: Order) -> Bool {
  :copy_rows(job) | :compare_rows(job) = order else return true
  before.copier.open is none
    and @copier.open?.job == job
    and before.copier.last_id < job.id <= @copier.last_id
    and @pacer.pacing.min_rows <= job.max_rows <= @pacer.pacing.max_rows
    and job.not_before >= @log.last_change
    and job.not_before >= @log.resumed_at
}
