// Passes the application's writes from the old table to the new one, or back if that goes wrong.
//
// A table counts as open from the moment that its opening is ordered, and as closed only once the
// tool confirms it. A slow or lost order can therefore never leave both open.

must only panic explicitly

import ./change_log { Position }
import ./order { Time }
import ./policy { Interval }
import ./refusal { Refusal }
import ./restart { OpenTables }

// Numbers the freezes from 1, so that a late report about one isn't taken for the next.
pub type FreezeId = Int

// Why a freeze was given up.
pub type Setback =
  // It reached its deadline.
  | out_of_time
  // The old table was written after the position where it was said to be frozen.
  | write_after_freeze
  // The tool was restarted, and found neither table open.
  | restarted
  // The cutover was held during it, and no other cause applied by the next order.
  | held

// How far the cutover has got. `frozen_at` is where the change log ended once writes had stopped.
pub type Phase =
  // The application writes to the old table.
  | live
  // The freeze has been ordered.
  | freezing
  // Neither table accepts writes, and the remaining work is being finished.
  | draining(frozen_at: Position)
  // The switch has been ordered, so the new table may be open.
  | switching(frozen_at: Position)
  // The switch is being called off, but the new table may be open already.
  | canceling(frozen_at: Position, cause: Setback)
  // The old table is being ordered open again.
  | reopening(cause: Setback)
  // The application writes to the new table.
  | switched(frozen_at: Position)

// Returns the freeze's position if the new table may be open, and none if it's surely closed.
pub fn Phase.may_have_switched_at(self) -> Position? {
  match self {
    :switching(frozen_at) | :canceling(frozen_at, _) | :switched(frozen_at) => frozen_at
    :live | :freezing | :draining(_) | :reopening(_) => none
  }
}

pub type Handover {
  pub readonly phase: Phase = :live,
  // These three describe the latest freeze.
  pub readonly freeze: FreezeId = 0,
  pub readonly began_at: Time = 0s,
  pub readonly deadline: Time = 0s,
  // The reopening that follows a canceled switch or a restart is still to be ordered.
  pub readonly owes_reopening: Bool = false,
  // When the old table was last reopened, or a restart found that it had been.
  pub readonly reopened_at: Time? = none,
  pub readonly is_held: Bool = false,
  // A release doesn't clear this. Before the first freeze, it says whether there has been any hold.
  pub readonly was_held_since_freeze_began: Bool = false,
}
  claim if @owes_reopening { @phase is :reopening(_) }
  claim if @is_held { @was_held_since_freeze_began }

pub spec fn Handover.differs_only_by_hold(self, before: Handover) -> Bool {
  self == Handover {
    ..before,
    is_held: @is_held,
    was_held_since_freeze_began: @was_held_since_freeze_began,
  }
}

pub fn Handover.new() -> Handover { Handover {} }

// `phase` and `freeze` are a checkpoint's. A freeze is never carried on, since there's no telling
// how long it has lasted, or whether it's the same one.
pub fn Handover.resume(phase: Phase, freeze: FreezeId, tables: OpenTables, now: Time) -> Handover {
  proved require tables.may_follow(phase)

  var handover = Handover { freeze }
  if tables.is_new_open {
    frozen_at = phase.may_have_switched_at() else never
    handover.phase = :switched(frozen_at)
  } else if tables.is_old_open {
    if freeze > 0 { handover.reopened_at = now }
  } else {
    // If none was under way, the earlier run began this freeze after its checkpoint.
    if phase is :live { handover.freeze += 1 }
    handover.phase = :reopening(:restarted)
    handover.owes_reopening = true
  }

  handover
}

pub fn Handover.hold(edit self) {
  @is_held = true
  @was_held_since_freeze_began = true
}

pub fn Handover.release(edit self) { @is_held = false }

pub fn Handover.begin_freeze(edit self, now: Time, max_freeze: Interval) {
  proved require @phase is :live and not @is_held

  @phase = :freezing
  @freeze += 1
  @began_at = now
  @deadline = now + max_freeze
  @was_held_since_freeze_began = false
}

pub fn Handover.begin_switch(edit self) {
  proved require @phase is :draining(_)

  :draining(frozen_at) = @phase else never
  @phase = :switching(frozen_at)
}

// Gives up the freeze if a write got past it, it has run out of time, or a hold called it off.
pub fn Handover.give_up_on_setback(edit self, now: Time, last_change: Position) {
  cause = @setback(now, last_change) else return
  match @phase {
    :freezing | :draining(_) => @phase = :reopening(cause)
    :switching(frozen_at) => @phase = :canceling(frozen_at, cause)
    :live | :canceling(_, _) | :reopening(_) | :switched(_) => {}
  }
}

fn Handover.setback(self, now: Time, last_change: Position) -> Setback? {
  if @phase is :draining(frozen_at) | :switching(frozen_at) and last_change > frozen_at {
    return :write_after_freeze
  }

  // If the clock has gone back past the freeze's start, there's no telling how long it has lasted.
  if not @began_at <= now < @deadline { return :out_of_time }
  if @was_held_since_freeze_began { :held } else { none }
}

// The tool is being given the order to reopen, so it may confirm that from now on.
pub fn Handover.reopening_ordered(edit self) { @owes_reopening = false }

pub fn Handover.confirm_frozen(edit self, freeze: FreezeId, frozen_at: Position) fails Refusal {
  if freeze != @freeze or @phase is not :freezing { fail :no_such_order }
  @phase = :draining(frozen_at)
}

// A switch may turn out to have happened although it was being canceled.
pub fn Handover.confirm_switched(edit self, freeze: FreezeId) fails Refusal {
  if freeze != @freeze { fail :no_such_order }
  :switching(frozen_at) | :canceling(frozen_at, _) = @phase else fail :no_such_order
  @phase = :switched(frozen_at)
}

pub fn Handover.confirm_canceled(edit self, freeze: FreezeId) fails Refusal {
  if freeze != @freeze { fail :no_such_order }
  :canceling(_, cause) = @phase else fail :no_such_order
  @phase = :reopening(cause)
  @owes_reopening = true
}

pub fn Handover.confirm_reopened(edit self, freeze: FreezeId, now: Time) fails Refusal {
  if freeze != @freeze or @phase is not :reopening(_) or @owes_reopening { fail :no_such_order }
  @phase = :live
  @reopened_at = now
}
