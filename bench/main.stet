// Times the queue under several loads. Each line gives the mean time for one packet, or for
// one busy bucket in a change of the quantum.

import random
import sfq { Flow, Options, Packet, Queue }

const packet_count = 4_000_000

// `heavy_percent` of the packets are from one flow, and the rest are spread over `flows` others.
fn traffic(flows: Int, heavy_percent: Int, largest: Size) -> List<Packet> {
  var rng = random.new(1), packets = List<Packet>()
  for id in 0..1 << 14 {
    source = if rng.below(100) < heavy_percent { 0 } else { 1 + rng.below(flows) }
    flow = Flow { source: u64(source), destination: 1, source_port: 40_000, destination_port: 443 }
    packets.push(Packet { flow, size: rng.between(64, largest), id })
  }

  packets
}

fn report(name: Str, start: MonotonicTime, packets: Int, outcome: Str) {
  nanoseconds = F64((Clock.monotonic() - start).micros()) * 1000.0 / F64(packets)
  Console.print("{name.pad_end(36)}{nanoseconds.to_fixed(1).pad_start(7)} ns   {outcome}")
}

// Offers 64 packets at a time, and then sends `served` of them.
fn time_load(
  name: Str,
  packets: [Packet],
  served: Size,
  is_batched: Bool = false,
  group_count: Size = 1,
) {
  var queue = Queue.new([1; 16], 1_000_000, Options { group_count })
  var out = [Packet.blank(); 64], sent = 0, dropped = 0
  start = Clock.monotonic()
  for at in 0..packet_count by 64 {
    for packet in packets[at % packets.size..][..64] { dropped += queue.enqueue(packet) }
    if is_batched {
      sent += queue.dequeue_batch(edit out[..served])
    } else {
      for n in 0..served {
        out[n] = queue.dequeue() else break
        sent += 1
      }
    }
  }

  report(name, start, packet_count, "{sent} sent, {dropped} dropped")
}

fn time_rotation(
  name: Str,
  packets: [Packet],
  waiting: Size,
  bucket_count: Size,
  group_count: Size = 1,
) {
  options = Options { bucket_count, group_count, min_packet_size: 64 }
  var queue = Queue.new([1; 16], waiting * 64, options)
  for n in 0..waiting { _ = queue.enqueue(packets[n % packets.size]) }
  rotations = packet_count / waiting
  start = Clock.monotonic()
  for n in 0..rotations { queue.rotate([u8(n % 256); 16]) }
  report(name, start, rotations * waiting, "{queue.total_bytes()} bytes waiting")
}

// Changes the quantum while every one of `flows` has a packet waiting.
fn time_quantum(name: Str, flows: Size, bucket_count: Size, group_count: Size = 1) {
  options = Options { bucket_count, group_count, min_packet_size: 64 }
  var queue = Queue.new([1; 16], flows * 64, options)
  for id in 0..flows {
    flow = Flow { source: u64(id), destination: 1, source_port: 40_000, destination_port: 443 }
    _ = queue.enqueue(Packet { flow, size: 64, id })
  }

  busy = List.filled_by(bucket_count, bucket => queue.backlog(bucket)).count(bytes => bytes > 0)
  changes = packet_count / busy
  start = Clock.monotonic()
  for n in 0..changes { queue.set_quantum(1 + n) }
  report(name, start, changes * busy, "{busy} busy buckets")
}

fn main() {
  time_load("1,000 flows, no drops", traffic(1000, 0, 1514), 64)
  time_load("the same, in 64 groups", traffic(1000, 0, 1514), 64, group_count: 64)
  time_load("1,000 flows, twice the link", traffic(1000, 0, 1514), 32)
  time_load("that overload, in 64 groups", traffic(1000, 0, 1514), 32, group_count: 64)
  time_load("one heavy flow, twice the link", traffic(1000, 80, 1514), 32)
  time_load("4 flows of small packets", traffic(4, 0, 64), 64)
  time_load("the same, in batches", traffic(4, 0, 64), 64, is_batched: true)
  time_rotation("rotating 1,000 packets", traffic(1000, 0, 64), 1000, 1024)
  time_rotation("the same, with 2^20 buckets", traffic(1000, 0, 64), 1000, 1 << 20)
  time_rotation("the same, with 2^20 groups", traffic(1000, 0, 64), 1000, 1 << 20, 1 << 20)
  time_rotation("rotating a million, 2^20 buckets", traffic(10_000, 0, 64), 1_000_000, 1 << 20)
  time_quantum("a new quantum, 1,000 flows", 1000, 1024)
  time_quantum("a million flows, 2^20 buckets", 1_000_000, 1 << 20)
  time_quantum("the same, with 2^20 groups", 1_000_000, 1 << 20, 1 << 20)
}
