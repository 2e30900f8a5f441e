// Runs the built package at a real size, since the other tests are small: the most buckets, and a
// million of the smallest packets, with an overflow, two rotations and two changes of the quantum.
// It does so with one group, many and the most. Then it raises a limit two million times.

import sfq { Flow, Options, Packet, Queue }

const flow_count = 50_000
const packet_count = 1_000_000

fn packet_from(source: Int, size: Size, id: Int) -> Packet {
  flow = Flow { source: u64(source), destination: 1, source_port: 40_000, destination_port: 443 }
  Packet { flow, size, id }
}

fn check(holds: Bool, rule: Str) {
  if not holds { panic("it isn't true that {rule}") }
}

fn main() {
  for group_count in [1, 1 << 10, 1 << 20] { run(group_count) }
  raise_by_little()
}

fn raise_by_little() {
  var queue = Queue.new([1; 16], 0)
  start = Clock.monotonic()
  for _ in 0..2_000_000 { _ = queue.set_limit(queue.limit + 20) }
  check(Clock.monotonic() - start < 1s, "two million small raises are quick")
  for id in 0..2_000_000 {
    check(queue.enqueue(packet_from(1, 20, id)) == 0, "each raise made room for a packet")
  }
}

fn run(group_count: Size) {
  limit = 20 * packet_count
  var queue = Queue.new([1; 16], 1000, Options { bucket_count: 1 << 20, group_count })
  check(queue.set_limit(limit).is_empty(), "a higher limit drops nothing")

  // Source 0 sends half of the packets, and has the even ids.
  for id in 0..packet_count {
    source = if id % 2 == 0 { 0 } else { id % flow_count }
    check(queue.enqueue(packet_from(source, 20, id)) == 0, "a packet within the limit is kept")
  }

  queue.rotate([2; 16])
  check(queue.enqueue(packet_from(1, 1514, packet_count)) == 76, "76 packets make way for one")
  heavy_bucket = queue.bucket_of(packet_from(0, 20, 0).flow)
  check(queue.last_drops().all(drop => drop.bucket == heavy_bucket), "the heavy sender pays")
  backlogs = List.filled_by(group_count, group => queue.group_backlog(group))
  check(backlogs.sum() == queue.total_bytes(), "the groups' backlogs add up")

  var last_ids = List.filled(flow_count, -1), out = [Packet.blank(); 1000], sent = 0
  while queue.total_bytes() > 0 {
    if sent == 100_000 { queue.rotate([3; 16]) }
    if sent == 200_000 { queue.set_quantum(1 << 40) }
    if sent == 300_000 {
      queue.set_quantum(20)
      check(every b in 0..1 << 20 { queue.deficit(b) <= 20 + 1514 }, "no deficit is too large")
    }

    count = queue.dequeue_batch(edit out)
    for packet in out[..count] {
      edit last_id = last_ids[Int(packet.flow.source)]
      check(packet.id > last_id, "a flow's packets leave in order")
      last_id = packet.id
    }

    sent += count
  }

  check(sent == packet_count + 1 - 76, "every packet is sent or dropped")
  check(queue.limit == limit, "the limit is the host's")
}
