// The freeze runs from 10s to 12s.
fn freezing() -> Handover {
  var handover = Handover.new()
  handover.begin_freeze(10s, 2s)
  handover
}

fn draining() -> Handover {
  var handover = freezing()
  handover.confirm_frozen(1, 100)
  handover
}

fn switching() -> Handover {
  var handover = draining()
  handover.begin_switch()
  handover
}

test "a freeze is given up at its deadline, whether or not it has taken hold" {
  var handover = each(freezing(), draining())
  handover.give_up_on_setback(11.999s, 100)
  expect handover.phase is :freezing | :draining(_)
  handover.give_up_on_setback(12s, 100)
  expect handover.phase == :reopening(:out_of_time)
  handover.confirm_reopened(1, 13s)
  expect handover.phase == :live
}

test "a freeze is given up if the clock goes back past its start" {
  var handover = draining()
  handover.give_up_on_setback(9s, 100)
  expect handover.phase == :reopening(:out_of_time)
}

test "a write after the freeze ends it" {
  var handover = draining()
  handover.give_up_on_setback(11s, 101)
  expect handover.phase == :reopening(:write_after_freeze)

  handover = switching()
  handover.give_up_on_setback(11s, 101)
  expect handover.phase == :canceling(100, :write_after_freeze)
}

test "a late switch has to be canceled before the old table reopens" {
  var handover = switching()
  handover.give_up_on_setback(12s, 100)
  handover.give_up_on_setback(1h, 100)
  expect handover.confirm_reopened(1, 1h) fails :no_such_order
  handover.confirm_canceled(1)
  expect handover.phase == :reopening(:out_of_time)
  expect handover.confirm_switched(1) fails :no_such_order
}

test "a switch that beats its cancellation stands" {
  var handover = switching()
  handover.give_up_on_setback(12s, 100)
  handover.confirm_switched(1)
  handover.give_up_on_setback(1h, 101)
  expect handover.confirm_canceled(1) fails :no_such_order
  expect handover.phase == :switched(100)
}

test "a report about an earlier freeze is refused" {
  var handover = freezing()
  handover.give_up_on_setback(12s, 100)
  expect handover.confirm_frozen(1, 100) fails :no_such_order
  handover.confirm_reopened(1, 12s)

  handover.begin_freeze(20s, 2s)
  expect handover.confirm_frozen(1, 100) fails :no_such_order
  handover.confirm_frozen(2, 200)
  handover.begin_switch()
  expect handover.confirm_switched(1) fails :no_such_order
  handover.give_up_on_setback(22s, 200)
  expect handover.confirm_canceled(1) fails :no_such_order
  handover.confirm_canceled(2)
  handover.reopening_ordered()
  expect handover.confirm_reopened(1, 22s) fails :no_such_order
}
