// Changing the quantum while packets wait. The quanta that are refused are in refusals.tests.

import sfq { Options, Packet, Queue }
import ./helpers { secret_where }
import ./named_flows {
  Name, deficits, enqueue_named, four_groups, group_state, no_limit, secret_with_groups, send,
  separates, two_groups_under_way,
}

fn one_group(quantum: Int) -> Queue {
  options = Options { bucket_count: 16, quantum }
  Queue.new(secret_where(options, queue => separates(queue, Name.all)), no_limit, options)
}

fn group_deficits(queue: Queue, sources: [u64]) -> List<Int> {
  sources.map(source => group_state(queue, source).1)
}

fn two_buckets_under_way(quantum: Int) -> Queue {
  var queue = one_group(quantum)
  enqueue_named(edit queue, "x1 x2 x3 x4 x5 x6 y1 y2 y3 y4 y5 y6", 500)
  expect send(edit queue, 1) == "x1"
  queue
}

test "a larger quantum goes to the bucket that's waiting, and not to the first" {
  var queue = two_buckets_under_way(500)
  queue.set_quantum(1500)
  expect deficits(queue, [:x, :y]) == [0, 1500]
  expect send(edit queue) == "y1 y2 y3 x2 x3 x4 y4 y5 y6 x5 x6"
}

test "under a smaller quantum, the first bucket finishes its turn" {
  var queue = two_buckets_under_way(1500)
  queue.set_quantum(500)
  expect deficits(queue, [:x, :y]) == [1000, 500]
  expect send(edit queue, is_batched: each(false, true)) == "x2 x3 y1 x4 y2 x5 y3 x6 y4 y5 y6"
}

test "a waiting bucket keeps what it has saved" {
  var queue = one_group(1000)
  enqueue_named(edit queue, "x1", 1500)
  enqueue_named(edit queue, "y1 y2 y3", 600)
  expect send(edit queue, 1) == "y1" and deficits(queue, [:x, :y]) == [2000, 400]

  var unchanged = copy queue
  expect send(edit unchanged) == "x1 y2 y3"

  queue.set_quantum(300)
  expect deficits(queue, [:x, :y]) == [1300, 400]
  expect send(edit queue) == "y2 x1 y3"
}

fn two_groups_with_doubled_quantum() -> Queue {
  var queue = two_groups_under_way()
  queue.set_quantum(2000)
  queue
}

test "the first bucket of every busy group keeps its deficit" {
  var queue = two_groups_with_doubled_quantum()
  expect group_deficits(queue, [1, 2]) == [2400, 600]
  expect deficits(queue, [:x, :y, :b]) == [1400, 3000, 600]
  expect send(edit queue) == "b2 x2 y1 y2 b3 b4"
}

test "a change that's undone at once leaves no trace" {
  var queue = two_groups_with_doubled_quantum()
  queue.set_quantum(1000)
  expect group_deficits(queue, [1, 2]) == [1400, 600]
  expect deficits(queue, [:x, :y, :b]) == [1400, 2000, 600]
  expect send(edit queue) == "b2 x2 b3 b4 y1 y2"
}

test "a rotation and an arrival grant the new quantum" {
  var queue = two_groups_with_doubled_quantum()
  queue.rotate(secret_with_groups([1, 1, 2], [:x, :y, :b, :c]))
  enqueue_named(edit queue, "c1", 100)
  expect group_deficits(queue, [1, 2, 3]) == [2400, 2400, 2000]
  expect deficits(queue, [:x, :y, :b, :c]) == [1400, 3000, 2000, 2000]
  expect send(edit queue) == "x2 y1 y2 c1 b2 b3 b4"
}

test "on an empty queue, a new quantum changes only the options" {
  options = Options { ..four_groups, group_count: each(1, 4) }
  var queue = Queue.new([1; 16], no_limit, options)
  queue.set_quantum(300)
  expect queue.options == Options { ..options, quantum: 300 }
  for bucket in 0..16 { expect queue.deficit(bucket) == 0 }
  for group in 0..options.group_count { expect queue.group_deficit(group) == 0 }

  enqueue_named(edit queue, "x1", 100)
  expect deficits(queue, [:x]) == [300] and group_deficits(queue, [1]) == [300]
}

test "a much smaller quantum cuts the first's deficit to the most that it allows" {
  var queue = two_buckets_under_way(10_000)
  expect deficits(queue, [:x, :y]) == [9500, 10_000]
  queue.set_quantum(500)
  expect deficits(queue, [:x, :y]) == [2014, 500] and group_deficits(queue, [1]) == [2014]
  expect send(edit queue) == "x2 x3 x4 x5 y1 x6 y2 y3 y4 y5 y6"
}

test "a much smaller quantum also cuts the first bucket of a group whose turn is still to come" {
  options = Options { ..four_groups, quantum: 1 << 40 }
  var queue = Queue.new(secret_with_groups([0, 1, 2]), no_limit, options)
  enqueue_named(edit queue, "b1 b2 b3 x1 y1", 1514)
  queue.set_quantum(1)
  expect group_deficits(queue, [2, 1]) == [1515, 1]
  expect deficits(queue, [:b, :x, :y]) == [1515, 1515, 1]

  // B has a byte left after b1, so it's a turn ahead of A in saving for the next.
  expect send(edit queue) == "b1 b2 x1 b3 y1"
}

test "the limit, the secret and the report of drops stay as they are" {
  var queue = Queue.new([1; 16], 1000, four_groups)
  packet = Packet { flow: Name.x.flow(), size: 600, id: 2 }
  enqueue_named(edit queue, "x1", 600)
  expect queue.enqueue(packet) == 1

  before = copy queue
  queue.set_quantum(each(1, 1000, 1 << 40))
  expect queue.limit == 1000 and queue.last_drops() == before.last_drops()
  expect Name.all.all(name => queue.bucket_of(name.flow()) == before.bucket_of(name.flow()))
  expect send(edit queue) == "x1"
}
