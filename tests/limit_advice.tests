// At the limit that README.md advises, a flood can't push out a flow that's under its share.

import sfq { Options, Packet, Queue, Secret }
import ./cases { flow, secret_where }

// This has to say what README.md does.
fn advised_limit(options: Options, busy_buckets: Int) -> Int {
  busy_buckets * options.max_packet_size
}

const ticks = 100_000

// Sender 1 offers twice what the link carries. Senders 2 to 4 each offer a fifth of it.
fn expect_flood_gets_the_rest(secret: Secret, limit: Int, options: Options, flood_flows: Int) {
  var queue = Queue.new(secret, limit, options), flood_bytes = 0, lost = [0; 5], credit = 0
  for tick in 0..ticks {
    for n in 0..30 {
      packet = Packet { flow: flow(1, (tick * 30 + n) % flood_flows), size: 100, id: 1 }
      offer(edit queue, packet, edit lost)
    }

    source = tick % 5
    if source >= 2 {
      offer(edit queue, Packet { flow: flow(source, 0), size: 1500, id: source }, edit lost)
    }

    credit += 1500
    while credit > 0 and queue.dequeue() is some(packet) {
      credit -= packet.size
      if packet.id == 1 { flood_bytes += packet.size }
    }
  }

  expect 39.0 <= 100.0 * F64(flood_bytes) / F64(ticks * 1500) <= 41.0
  for source in 2..=4 { expect lost[source] * 100 < ticks / 5 }
}

// Counts each drop under its packet's id.
fn offer(edit queue: Queue, packet: Packet, edit lost: [Int]) {
  _ = queue.enqueue(packet)
  for drop in queue.last_drops() { lost[drop.packet.id] += 1 }
}

test "a flood in a whole group's buckets gets only what three light senders leave" {
  set_time_limit(120s)
  options = Options { group_count: 16, quantum: each(64_000, 15_000) }
  queue = Queue.new([2; 16], 0, options)
  expect Set.of([1, 2, 3, 4].map(source => queue.group_of(u64(source)))).size == 4
  expect_flood_gets_the_rest([2; 16], advised_limit(options, 64 + 3), options, 1000)
}

test "without groups, a flood in one flow gets only what three light flows leave" {
  set_time_limit(120s)
  options = Options { quantum: 64_000 }
  secret = secret_where(options, queue => {
    Set.of([1, 2, 3, 4].map(source => queue.bucket_of(flow(source, 0)))).size == 4
  })

  expect_flood_gets_the_rest(secret, advised_limit(options, 4), options, 1)
}
