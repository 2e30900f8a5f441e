// A heavy sender can't starve the others, even while the secret changes and packets are dropped.
// These tests know nothing of how a rotation carries the round over. They only watch what's sent.

import sfq { Options, Packet, Queue, Secret }
import ./helpers { flow, nth_secret, secret_where }

fn packet_from(source: Int, size: Size) -> Packet {
  Packet { flow: flow(source), size, id: source }
}

// Sends packets until one from source 0 leaves, and expects that within `most_sent` others. Each of
// the others is sent again at once. Before each `period` of them, the next of `secrets` is used.
fn expect_turn(edit queue: Queue, secrets: [Secret], period: Int, most_sent: Int) {
  for sent in 0..=most_sent {
    if sent % period == 0 { queue.rotate(secrets[sent / period % secrets.size]) }
    packet = queue.dequeue() else panic("the packet from source 0 is waiting")
    if packet.id == 0 { return }
    expect sent < most_sent
    expect queue.enqueue(packet) == 0
  }
}

test "a large packet keeps what it has saved, when a rotation puts others behind it" {
  (bucket_count, quantum, flows) = each((16, 100, 16), (16, 300, 4), (16, 300, 16), (64, 100, 16))
  var queue = Queue.new([0; 16], 10_000, Options { bucket_count, quantum })
  _ = queue.enqueue(packet_from(0, 1500))
  for n in 0..2 * flows { _ = queue.enqueue(packet_from(1 + n % flows, 100)) }

  // While it saves up 1500 bytes, each of the other flows is owed as many, in 15 packets.
  expect_turn(edit queue, List.filled_by(500, n => nth_secret(n)), each(1, 4, 16), flows * 15)
}

// The first secret under which sources 1 and 2 share a bucket or don't, and source 0 has its own.
fn secret_for_three(collide: Bool) -> Secret {
  secret_where(Options {}, queue => {
    buckets = [0, 1, 2].map(source => queue.bucket_of(flow(source)))
    (buckets[1] == buckets[2]) == collide and not buckets[1..].has(buckets[0])
  })
}

test "two flows that keep colliding and separating don't get ahead of a third each time" {
  (together, apart) = (secret_for_three(collide: true), secret_for_three(collide: false))
  var queue = Queue.new(together, 10_000)
  for source in [1, 0, 2, 1, 2, 1, 2] { _ = queue.enqueue(packet_from(source, 600)) }

  // The first bucket's quantum covers two packets.
  expect_turn(edit queue, [apart, together], 1, 2)
}

type Period = Int where 1 <= it <= 50
type Quantum = Int where 1 <= it <= 2000

// Source 0 floods a link with its largest packets. Sources 1 to 3 send smaller ones, at less than a
// tenth of its rate but still more than their share. Returns the bytes that each has sent.
fn flood(options: Options, secrets: [Secret], period: Period, flood_flows: Int = 1) -> [Int; 4] {
  var queue = Queue.new(secrets[0], 30_000, options), sent = [0; 4], dropped = 0, credit = 0
  for tick in 0..600 {
    if tick % period == 0 { queue.rotate(secrets[tick / period % secrets.size]) }
    for (source, size, count) in [(0, 1514, 6), (1, 600, 1), (2, 150, 4), (3, 60, 10)] {
      for n in 0..count {
        var packet = packet_from(source, size)
        if source == 0 { packet.flow.source_port += u16((tick + n) % flood_flows) }
        dropped += queue.enqueue(packet)
      }
    }

    credit += 1500
    while credit > 0 and queue.dequeue() is some(packet) {
      credit -= packet.size
      sent[packet.id] += packet.size
    }
  }

  expect dropped > 3000 and sent.sum() >= 600 * 1500
  sent
}

test "flows that never collide get the same bytes, through any rotations and drops" (
  quantum: Quantum,
  period: Period,
) {
  options = Options { bucket_count: 8, quantum }
  secrets = List.filled_by(50, n => nth_secret(n)).filter(secret => {
    queue = Queue.new(secret, 0, options)
    Set.of([0, 1, 2, 3].map(source => queue.bucket_of(flow(source)))).size == 4
  })

  sent = flood(options, secrets, period)
  expect (try sent.max()) - (try sent.min()) <= quantum + 2 * 1514
}

// Here a flow is in the flood's bucket a sixteenth of the time, and in some other's an eighth.
test "flows that sometimes collide with a flood each get three quarters of an equal share" {
  options = Options { bucket_count: 16, quantum: each(100, 1514) }
  sent = flood(options, List.filled_by(600, n => nth_secret(n)), each(1, 3, 10))
  expect sent.all(bytes => bytes >= sent.sum() / 4 * 3 / 4)
}

test "a large packet keeps what it and its group have saved, through any rotations" {
  (bucket_count, group_count, senders) = each((16, 4, 4), (16, 4, 16), (64, 8, 16), (16, 16, 16))
  options = Options { bucket_count, group_count, quantum: each(100, 300) }
  var queue = Queue.new([0; 16], 10_000, options)
  _ = queue.enqueue(packet_from(0, 1500))
  for n in 0..2 * senders { _ = queue.enqueue(packet_from(1 + n % senders, 100)) }

  // Each other bucket of its group is owed 15 packets, and each other group as many as they all
  // are.
  most_sent = bucket_count * 15
  expect_turn(edit queue, List.filled_by(500, n => nth_secret(n)), each(1, 4, 16), most_sent)
}

test "senders that never share a group get the same bytes, through any rotations and drops" (
  quantum: Quantum,
  period: Period,
) {
  options = Options { bucket_count: 32, group_count: 8, quantum }
  secrets = List.filled_by(50, n => nth_secret(n)).filter(secret => {
    queue = Queue.new(secret, 0, options)
    Set.of([0, 1, 2, 3].map(source => queue.group_of(u64(source)))).size == 4
  })

  sent = flood(options, secrets, period, flood_flows: 20)
  expect (try sent.max()) - (try sent.min()) <= quantum + 2 * 1514
}

// The others never run out of packets, so a turn that kept the largest quantum would never end.
test "a large packet is sent, however the quantum swings between calls" {
  (bucket_count, group_count) = each((16, 1), (16, 4), (16, 16))
  (least, most, rotates) = (each(1, 100), each(300, 1 << 40), each(false, true))
  var queue = Queue.new([0; 16], 10_000, Options { bucket_count, group_count, quantum: most })
  for source in 1..=4 { _ = queue.enqueue(packet_from(source, 1000)) }
  _ = queue.enqueue(packet_from(0, 1500))
  for source in 1..=4 { _ = queue.enqueue(packet_from(source, 1000)) }

  // That's five packets for each of the others.
  most_sent = 20
  for sent in 0..=most_sent {
    queue.set_quantum(least)
    if rotates { queue.rotate(nth_secret(sent)) }
    if sent % 2 == 0 { queue.set_quantum(most) }
    packet = try queue.dequeue()
    if packet.id == 0 { return }
    expect sent < most_sent
    expect queue.enqueue(packet) == 0
  }
}

test "shares are equal again as soon as the quantum is lowered" (quantum: Quantum) {
  options = Options { bucket_count: 16, group_count: each(1, 16), quantum: 1 << 40 }
  var queue = Queue.new([2; 16], 10_000, options), sent = [0; 2]
  expect queue.bucket_of(flow(0)) != queue.bucket_of(flow(1))
  for _ in 0..2 {
    for (source, size) in [(0, 1514), (1, 200)] { _ = queue.enqueue(packet_from(source, size)) }
  }

  queue.set_quantum(quantum)
  for _ in 0..100 {
    packet = try queue.dequeue()
    sent[packet.id] += packet.size
    expect (sent[0] - sent[1]).abs() <= quantum + 2 * 1514
    expect queue.enqueue(packet) == 0
  }
}
