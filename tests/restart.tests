import cutover { Coverage }
import ./tool { Tool, all_of }

const name = "merchants"

// Carries out an order on a quiet table with the keys `0..rows`.
fn obey(edit tool: Tool, order: cutover.Order, rows: Int) {
  match order {
    :copy_rows(job) | :compare_rows(job) => {
      end = max(job.first, 0) + job.max_rows
      last = if end <= rows { min(job.last, end - 1) } else { job.last }
      coverage = Coverage { ..all_of(job), last }
      if order is :copy_rows(_) {
        tool.director.report_copied(coverage, tool.now)
      } else {
        tool.director.report_compared(coverage, [], tool.now)
      }
    }
    :freeze(freeze, _) => tool.director.report_frozen(freeze, tool.director.applied())
    :switch(freeze, _) => tool.director.report_switched(freeze)
    else => panic("a quiet table needs no other order")
  }
}

test "checkpoints of 5 million quiet rows are small, and change no order" {
  var tool = Tool.new(), unsaved = Tool.new()
  loop {
    expect tool.director.checkpoint(name).size < 1000
    order = tool.next_order()
    expect tool.director.checkpoint(name).size < 1000
    expect order == unsaved.next_order()
    if order is :done { break }
    obey(edit tool, order, 5_000_000)
    obey(edit unsaved, order, 5_000_000)
  }
}
