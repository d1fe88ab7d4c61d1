// Checks which cause a freeze is given up with, when a write gets past it and it runs out of time.

import ./tool { in_freeze }

test "a write after the freeze is its cause, although time has run out too" {
  var tool = in_freeze(:draining, at: 0s)
  tool.write([7])
  expect tool.order_at(2s) == :reopen(1, :write_after_freeze)
}

test "a canceled switch's cause is settled by the order to cancel it" {
  is_write_first = each(true, false)
  var tool = in_freeze(:switching, at: 0s)
  if is_write_first { tool.write([7]) }
  expect tool.order_at(2s) == :cancel_switch(1)
  if not is_write_first { tool.write([7]) }

  tool.director.report_switch_canceled(1)
  expect tool.next_order()
    == :reopen(1, if is_write_first { :write_after_freeze } else { :out_of_time })
}
