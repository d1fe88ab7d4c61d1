// Proves that payments are never stopped or moved against the operator's word, and that a hold
// holds back nothing else.

part of proved

pub type Operator {
  director: Director,
  is_holding: Bool = false,
  // How many freezes there had been by the latest hold, if there has been one.
  held_after: FreezeId? = none,
}
  claim @director.is_held() == @is_holding
  // This is why. The director remembers a hold until the next freeze begins.
  claim if @held_after is some(freeze) { freeze <= @director.freezes() }
  claim @director.handover.was_held_since_freeze_began == (@held_after == @director.freezes())
  claim if @director.phase() is :canceling(_, :held) | :reopening(:held) {
    @director.handover.was_held_since_freeze_began
  }

pub fn Operator.new(start: Position, pacing: Pacing, limits: FreezeLimits) -> Operator {
  Operator { director: Director.new(start, pacing, limits) }
}

pub fn Operator.resume(saved: Director, restart: Restart) -> Operator {
  Operator { director: restart.resume(saved, restart.name) }
}

pub fn Operator.next_order(edit self, now: Time) -> Order {
  // A freeze goes ahead only if it began after the latest hold was released.
  claim if result is :freeze(freeze, _) | :switch(freeze, _) {
    not @is_holding and if @held_after is some(called_off) { freeze > called_off } else { true }
  }

  // A freeze that was held is given up at once, whatever else is going on.
  claim if @held_after == old @director.freezes() {
    match old @director.phase() {
      :freezing | :draining(_) => result == :reopen(@director.freezes(), (old self).cause(now))
      :switching(frozen_at) => result is :cancel_switch(_)
        and @director.phase() == :canceling(frozen_at, (old self).cause(now))
      :live | :canceling(_, _) | :reopening(_) | :switched(_) => true
    }
  }

  // The operator isn't blamed for a hold that they didn't make.
  claim if result is :wait(:held) { @is_holding }
  claim if result is :reopen(freeze, :held) { @held_after == freeze }

  @director.next_order(now)
}

spec fn Operator.cause(self, now: Time) -> Setback {
  if @director.phase() is :draining(frozen_at) | :switching(frozen_at)
      and @director.log.last_change > frozen_at {
    return :write_after_freeze
  }

  if @director.handover.began_at <= now < @director.handover.deadline {
    :held
  } else {
    :out_of_time
  }
}

pub fn Operator.report(edit self, report: Report, now: Time) {
  if report is :hold { @held_after = @director.freezes() }
  if report is :hold | :release { @is_holding = report is :hold }
  deliver(edit @director, report, now)
}

// Outside a freeze, a held director gives the order that a released one would, unless that's
// `Freeze`. Then it waits with `Held`, or gives a leftover key its job.
pub fn only_the_freeze_is_held(director: Director, now: Time) -> ProofOnly<Bool> {
  proved require director.phase() is :live
  claim result

  var held = copy director, released = copy director
  held.hold()
  released.release()
  order = held.next_order(now)
  usual = released.next_order(now)
  proof_only(
    if usual is :freeze(_, _) {
      order is :wait(:held) | :copy_rows(_) | :compare_rows(_)
    } else {
      order == usual
    }
  )
}
