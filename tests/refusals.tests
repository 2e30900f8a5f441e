// A host's mistakes are refused with a panic.

import sfq { Options, Queue }
import sim
import tasks

fn panics(call: concurrent fn()) -> Bool {
  sim.allow_panics(1)
  tasks.isolated(call) catch _ { return true }
  false
}

fn queue_with(group_count: Int) -> Queue {
  Queue.new([1; 16], 1000, Options { bucket_count: 1024, group_count })
}

test "the number of groups must be at least 1, and divide the bucket count" {
  expect Options {}.group_count == 1
  (bad, good) = (each(3, 0, 2048, -1, -4), each(1, 4, 1024))
  expect panics(() => { _ = queue_with(bad) })
  expect queue_with(good).options.group_count == good
}

test "a group index that's too large is refused, as such a bucket index is" {
  queue = queue_with(4)
  expect queue.backlog(1023) == 0 and queue.group_backlog(3) == 0 and queue.group_deficit(3) == 0
  expect panics(() => { _ = queue.backlog(1024) })
  expect panics(() => { _ = queue.group_backlog(4) })
  expect panics(() => { _ = queue.group_deficit(4) })
}

fn queue_with_quantum(quantum: Int) -> Queue {
  var queue = queue_with(1)
  queue.set_quantum(quantum)
  queue
}

test "a new quantum must be from 1 to 2^40, and one that isn't is refused as a bad limit is" {
  (bad, good) = (each(0, -1, (1 << 40) + 1), each(1, 1 << 40))
  expect panics(() => { _ = queue_with_quantum(bad) })
  expect queue_with_quantum(good).options.quantum == good
}
