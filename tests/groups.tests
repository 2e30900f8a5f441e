// Sharing the link by sender, and then by flow.

import random
import sfq { Options, Packet, Queue, Secret }
import ./helpers { flow, nth_secret, secret_where }
import ./named_flows {
  Name, deficits, enqueue_named, four_groups, group_state, names_of, no_limit, secret_with_groups,
  send, separates, two_groups_under_way,
}

test "a sender's flows use all the buckets of its group, and no others" {
  (group_count, width) = each((1, 60), (4, 15), (20, 3), (60, 1))
  queue = Queue.new(nth_secret(each(0..5)), 0, Options { bucket_count: 60, group_count })
  first = queue.group_of(7) * width
  buckets = Set.of(List.filled_by(1000, port => queue.bucket_of(flow(7, port))))
  expect buckets.keys().sorted() == List.filled_by(width, seat => first + seat)
}

test "the queue names the group and the bucket that hold a flow's packet" {
  var queue = Queue.new([1; 16], no_limit, Options { group_count: 64 })
  sent_on = flow(1, 1, 1)
  expect queue.enqueue(Packet { flow: sent_on, size: 100, id: 0 }) == 0
  expect queue.group_of(1) == 51 and queue.group_backlog(51) == 100
  expect queue.bucket_of(sent_on) == 831 and queue.backlog(831) == 100
}

fn order_of_two_senders(secret: Secret, options: Options) -> Text {
  var queue = Queue.new(secret, no_limit, options)
  enqueue_named(edit queue, "x1 x2 y1 y2 z1 z2 b1 b2 b3", 1000)
  send(edit queue)
}

test "senders take turns, and then their flows do" {
  expect order_of_two_senders(secret_with_groups([0, 1, 2]), four_groups)
    == "x1 b1 y1 b2 z1 b3 x2 y2 z2"

  one_group = Options { ..four_groups, group_count: 1 }
  secret = secret_where(one_group, queue => separates(queue, Name.all))
  expect order_of_two_senders(secret, one_group) == "x1 y1 z1 b1 x2 y2 z2 b2 b3"
}

test "a group's buckets stay as they stand when its turn ends, even if it's moved" {
  var queue = two_groups_under_way()
  if each(false, true) { queue.rotate(secret_with_groups([3, 0, 1])) }
  expect group_state(queue, 1) == (2400, 1400) and group_state(queue, 2) == (1200, 600)
  expect deficits(queue, [:x, :y, :b]) == [1400, 2000, 600]

  expect send(edit queue, is_batched: each(false, true)) == "b2 x2 b3 b4 y1 y2"
  for bucket in 0..16 {
    expect queue.backlog(bucket) == 0 and queue.deficit(bucket) == 0
  }

  for group in 0..4 {
    expect queue.group_backlog(group) == 0 and queue.group_deficit(group) == 0
  }
}

test "senders that come to share a group keep only the turns of the oldest packet's" {
  var queue = two_groups_under_way()
  queue.rotate(secret_with_groups([1, 1, 2], [:x, :y, :b]))
  expect group_state(queue, 1) == (3600, 1400)
  expect deficits(queue, [:x, :y, :b]) == [1400, 2000, 1000]
  expect send(edit queue) == "x2 y1 y2 b2 b3 b4"
}

test "a sender that a rotation separates joins the back" {
  var queue = Queue.new(secret_with_groups([1, 1, 2], [:x, :b, :c]), no_limit, four_groups)
  enqueue_named(edit queue, "x1 x2 b1 b2 c1 c2", 600)
  expect send(edit queue, 1) == "x1"

  queue.rotate(secret_with_groups([0, 1, 2]))
  expect [1, 2, 3].map(source => group_state(queue, u64(source)).1) == [400, 1000, 1000]
  expect send(edit queue) == "c1 b1 x2 c2 b2"
}

test "the longest bucket is dropped from, whichever group holds most" {
  var queue = Queue.new(secret_with_groups([0, 1, 2]), 5000, four_groups)
  enqueue_named(edit queue, "x1 y1 z1 b1 b2", 1000)
  expect queue.enqueue(Packet { flow: Name.w.flow(), size: 1000, id: 1 }) == 1

  drop = queue.last_drops()[0]
  expect names_of([drop.packet]) == "b2"
  expect drop.bucket == queue.bucket_of(Name.b.flow()) and 4 <= drop.bucket < 8
  expect send(edit queue) == "x1 b1 y1 z1 w1"
}

test "a group that a drop empties forfeits its deficit, and comes back as a new one" {
  var queue = Queue.new([2; 16], 2000, Options { group_count: 16, quantum: 1000 })
  expect Set.of([1, 2, 3].map(source => queue.group_of(u64(source)))).size == 3
  for (source, size, id) in [(1, 1200, 1), (2, 400, 2), (3, 400, 3)] {
    expect queue.enqueue(Packet { flow: flow(source, 1, 1), size, id }) == 0
  }

  expect queue.enqueue(Packet { flow: flow(2, 1, 1), size: 100, id: 4 }) == 1
  expect queue.last_drops()[0].packet.id == 1 and group_state(queue, 1) == (0, 0)

  expect queue.enqueue(Packet { flow: flow(1, 1, 1), size: 300, id: 5 }) == 0
  expect group_state(queue, 1) == (300, 1000)
  for id in [2, 4, 3, 5] { expect queue.dequeue()?.id == id }
  expect queue.dequeue() is none
}

// The group counts that are refused are in refusals.tests.
test "with a group for every bucket, each sender has one bucket" {
  options = Options { bucket_count: 1024, group_count: 1024, quantum: 1000 }
  secret = secret_where(options, queue => queue.group_of(1) != queue.group_of(2))
  expect order_of_two_senders(secret, options) == "x1 b1 x2 b2 y1 b3 y2 z1 z2"
}

test "a sender with 100 flows gets a quarter of the link, beside three with one each" {
  options = Options { bucket_count: 1024, group_count: 64 }
  secret = secret_where(options, queue => {
    Set.of([0, 1, 2, 3].map(source => queue.group_of(u64(source)))).size == 4
  })

  var queue = Queue.new(secret, 400_000, options), sent = [0; 4]
  for port in 0..100 {
    expect queue.bucket_of(flow(0, port)) / 16 == queue.group_of(0)
  }

  for tick in 0..10_000 {
    for n in 3 * tick..3 * tick + 3 {
      _ = queue.enqueue(Packet { flow: flow(0, n % 100), size: 1500, id: 0 })
    }

    for id in 1..4 {
      _ = queue.enqueue(Packet { flow: flow(id, 0), size: 1500, id })
    }

    packet = try queue.dequeue()
    sent[packet.id] += packet.size
  }

  expect sent.all(bytes => 24 * sent.sum() <= 100 * bytes <= 26 * sent.sum())
}

type Quantum = Int where 1 <= it <= 30

// This watches only what's sent. A rotation to the same secret mustn't disturb the shares.
test "busy groups send the same bytes, and so do a group's buckets, to within a quantum and a packet" (
  quantum: Quantum,
  seed: u8,
) {
  options = Options {
    bucket_count: 6,
    group_count: 3,
    quantum,
    min_packet_size: 2,
    max_packet_size: 12,
  }

  var queue = Queue.new([seed; 16], no_limit, options), rng = random.new(seed)
  for id in 0..400 {
    bucket = queue.bucket_of(flow(id, 0))
    if bucket == 0 { continue }  // So group 0 has one busy bucket, and the others have two.
    _ = queue.enqueue(Packet { flow: flow(id, 0), size: rng.between(2, 2 + 2 * bucket), id })
  }

  var sent = [0; 6]
  while [1, 2, 3, 4, 5].all(bucket => queue.backlog(bucket) > 0) {
    if rng.below(20) == 0 { queue.rotate([seed; 16]) }
    packet = try queue.dequeue()
    sent[queue.bucket_of(packet.flow)] += packet.size
    by_group = [sent[1], sent[2] + sent[3], sent[4] + sent[5]]
    expect (try by_group.max()) - (try by_group.min()) <= quantum + 12
    expect (sent[2] - sent[3]).abs() <= quantum + 12 and (sent[4] - sent[5]).abs() <= quantum + 12
  }
}
