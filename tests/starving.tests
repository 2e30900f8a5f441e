// A heavy sender can't starve the others, even while the secret changes and packets are dropped.
// These tests know nothing of how a rotation carries the round over. They only watch what's sent.

import sfq { Flow, Options, Packet, Queue, Secret }

fn packet_from(source: Int, size: Size) -> Packet {
  flow = Flow { source: u64(source), destination: 7, source_port: 1, destination_port: 80 }
  Packet { flow, size, id: source }
}

fn nth_secret(n: Int) -> Secret {
  var bytes = [u8(0); 16]
  bytes.store_le64(0, u64(n))
  bytes
}

// Sends packets until one from source 0 leaves, and expects that within `most_sent` others. Each of
// the others is sent again at once. Before each `period` of them, the next of `secrets` is used.
fn expect_turn(edit queue: Queue, secrets: [Secret], period: Int, most_sent: Int) {
  for sent in 0..=most_sent {
    if sent % period == 0 { queue.rotate(secrets[sent / period % secrets.size]) }
    packet = queue.dequeue() else panic("the packet from source 0 is waiting")
    if packet.id == 0 { return }
    expect sent < most_sent
    expect queue.enqueue(packet) == 0
  }
}

test "a large packet keeps what it has saved, when a rotation puts others behind it" {
  (bucket_count, quantum, flows) = each((16, 100, 16), (16, 300, 4), (16, 300, 16), (64, 100, 16))
  var queue = Queue.new([0; 16], 10_000, Options { bucket_count, quantum })
  _ = queue.enqueue(packet_from(0, 1500))
  for n in 0..2 * flows { _ = queue.enqueue(packet_from(1 + n % flows, 100)) }

  // While it saves up 1500 bytes, each of the other flows is owed as many, in 15 packets.
  expect_turn(edit queue, List.filled_by(500, n => nth_secret(n)), each(1, 4, 16), flows * 15)
}

// The first secret under which sources 1 and 2 share a bucket or don't, and source 0 has its own.
fn secret_where(collide: Bool) -> Secret {
  var n = 0
  loop {
    queue = Queue.new(nth_secret(n), 0)
    buckets = [0, 1, 2].map(source => queue.bucket_of(packet_from(source, 0).flow))
    if (buckets[1] == buckets[2]) == collide and not buckets[1..].has(buckets[0]) {
      return nth_secret(n)
    }

    n += 1
  }
}

test "two flows that keep colliding and separating don't get ahead of a third each time" {
  (together, apart) = (secret_where(true), secret_where(false))
  var queue = Queue.new(together, 10_000)
  for source in [1, 0, 2, 1, 2, 1, 2] { _ = queue.enqueue(packet_from(source, 600)) }

  // The first bucket's quantum covers two packets.
  expect_turn(edit queue, [apart, together], 1, 2)
}
