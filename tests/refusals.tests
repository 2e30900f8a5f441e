// A host's mistakes are refused with a panic.

import sfq { Options, Queue }
import sim
import tasks

fn is_refused(group_count: Int) -> Bool {
  sim.allow_panics(1)
  tasks.isolated(() => {
    _ = Queue.new([1; 16], 1000, Options { bucket_count: 1024, group_count })
  }) catch _ {
    return true
  }

  false
}

test "the number of groups must be at least 1, and divide the bucket count" {
  expect Options {}.group_count == 1
  expect is_refused(each(3, 0, 2048, -1, -4))
  expect not is_refused(each(1, 4, 1024))
}
