// A host's mistakes are refused: a packet of a bad size with a failure, and the rest with a panic.

import sfq { Options, Packet, Queue }
import sim
import tasks
import ./helpers { flow }

fn panics(call: concurrent fn()) -> Bool {
  sim.allow_panics(1)
  tasks.isolated(call) catch _ { return true }
  false
}

fn queue_with(group_count: Int) -> Queue {
  Queue.new([1; 16], 1000, Options { bucket_count: 1024, group_count })
}

test "a refused packet's failure gives its size and the range" {
  var queue = Queue.new([1; 16], 1000), text = ""
  _ = queue.enqueue(Packet { flow: flow(1, 1, 1), size: 19, id: 1 }) catch e { text = "{e}" }
  expect text == "a packet of 19 bytes is outside min_packet_size 20 to max_packet_size 1514"
}

test "the bucket count must be from 1 to 2^20" {
  bucket_count = each(0, (1 << 20) + 1)
  expect panics(() => { _ = Queue.new([1; 16], 1000, Options { bucket_count }) })
}

test "the quantum in the options must be at least 1" {
  quantum = each(0, -1)
  expect panics(() => { _ = Queue.new([1; 16], 1000, Options { quantum }) })
}

fn queue_with_sizes(min_packet_size: Int, max_packet_size: Int, limit: Int = 1000) -> Queue {
  Queue.new([1; 16], limit, Options { min_packet_size, max_packet_size })
}

test "the smallest size must be from 1 to the largest" {
  expect panics(() => { _ = queue_with_sizes(0, 1514) })
  expect panics(() => { _ = queue_with_sizes(101, 100) })
  expect queue_with_sizes(100, 100).options.min_packet_size == 100
}

test "a limit must be from 0 to 2^40, for a new queue or a live one" {
  bad = each(-1, (1 << 40) + 1)
  expect panics(() => { _ = Queue.new([1; 16], bad) })
  expect panics(() => { _ = queue_with_new_limit(bad, 20) })

  // With such large packets, it's the range that refuses the limit, and not a lack of memory.
  expect panics(() => { _ = queue_with_sizes(1 << 40, 1 << 40, bad) })
  expect panics(() => { _ = queue_with_new_limit(bad, 1 << 40) })
  expect queue_with_sizes(1 << 40, 1 << 40, 1 << 40).limit == 1 << 40
  expect queue_with_new_limit(1 << 40, 1 << 40).limit == 1 << 40
}

fn queue_with_new_limit(limit: Int, min_packet_size: Int) -> Queue {
  var queue = queue_with_sizes(min_packet_size, max(min_packet_size, 1514))
  _ = queue.set_limit(limit)
  queue
}

test "the number of groups must be at least 1, and divide the bucket count" {
  expect Options {}.group_count == 1
  (bad, good) = (each(3, 0, 2048, -1, -4), each(1, 4, 1024))
  expect panics(() => { _ = queue_with(bad) })
  expect queue_with(good).options.group_count == good
}

test "a bucket index that's too large has no deficit to ask for" {
  queue = queue_with(each(1, 4))
  expect queue.deficit(1023) == 0
  expect panics(() => { _ = queue.deficit(1024) })
}

test "a group index that's too large is refused, as such a bucket index is" {
  queue = queue_with(4)
  expect queue.backlog(1023) == 0 and queue.group_backlog(3) == 0 and queue.group_deficit(3) == 0
  expect panics(() => { _ = queue.backlog(1024) })
  expect panics(() => { _ = queue.group_backlog(4) })
  expect panics(() => { _ = queue.group_deficit(4) })
}

fn queue_with_quantum(quantum: Int) -> Queue {
  var queue = queue_with(1)
  queue.set_quantum(quantum)
  queue
}

test "a new quantum must be from 1 to 2^40, and one that isn't is refused as a bad limit is" {
  (bad, good) = (each(0, -1, (1 << 40) + 1), each(1, 1 << 40))
  expect panics(() => { _ = queue_with_quantum(bad) })
  expect queue_with_quantum(good).options.quantum == good
}
