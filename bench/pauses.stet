// The slowest calls take about what README.md says, or less. This prints how long each took.

import random
import sfq { Flow, Options, Packet, Queue }

// These have to say what README.md does.
const first_drop_ns_per_bucket = 500

// The bucket count, the largest packet and the mean time.
const small_quantum_dequeues: List<(Int, Int, Duration)> = [
  (1 << 16, 1514, 400us),
  (1 << 20, 1514, 900us),
  (1 << 16, 65_536, 6ms),
  (1 << 20, 65_536, 20ms),
]

// This leaves room for a slower machine, or a busy one.
const most_slowdown = 4

fn packet_from(source: Int, size: Size) -> Packet {
  flow = Flow { source: u64(source), destination: 9, source_port: 1, destination_port: 1 }
  Packet { flow, size, id: source }
}

// Passes packets from new senders straight through, and then fills the queue and overflows it.
fn time_first_drop(options: Options, calm_packets: Int) -> Duration {
  var queue = Queue.new([1; 16], 1_000_000, options), rng = random.new(1)
  for source in 0..calm_packets {
    _ = queue.enqueue(packet_from(source, rng.between(64, 1514)))
    _ = queue.dequeue()
  }

  for n in 1..=15_625 {
    if queue.enqueue(packet_from(calm_packets + n, 64)) > 0 {
      panic("a packet that fit was dropped")
    }
  }

  start = Clock.monotonic()
  dropped = queue.enqueue(packet_from(calm_packets, 64))
  took = Clock.monotonic() - start
  if dropped != 1 { panic("the 15,626th packet should cause one drop") }
  took
}

// The mean time of a dequeue, with a quantum of 1 and 50,000 busy buckets.
fn time_dequeue(bucket_count: Size, group_count: Size, largest: Size) -> Duration {
  options = Options {
    bucket_count,
    group_count,
    quantum: 1,
    min_packet_size: largest / 20,
    max_packet_size: largest,
  }

  var queue = Queue.new([1; 16], 200_000 * largest, options)
  var rng = random.new(1)
  var busy = 0
  var source = 0
  while busy < 50_000 {
    packet = packet_from(source, rng.between(largest / 20, largest))
    if queue.backlog(queue.bucket_of(packet.flow)) == 0 { busy += 1 }
    _ = queue.enqueue(packet)
    source += 1
  }

  start = Clock.monotonic()
  for _ in 0..200 { _ = queue.dequeue() }
  (Clock.monotonic() - start) / 200
}

// It has three tries, since anything else that's running can only add to one.
fn is_within<E>(name: Str, stated: Duration, time: fn() -> Duration fails E) -> Bool fails E {
  for _ in 0..3 {
    took = time()
    Console.print("{name} took {took}, and README.md says up to {stated}")
    if took <= stated * most_slowdown { return true }
  }

  false
}

fn main() -> u8 {
  var status: u8 = 0

  // The pause grows with the buckets that have had a packet, and not with the groups.
  for (bucket_count, group_count, calm_packets) in [
    (1 << 20, 1, 2_500_000),
    (1 << 20, 1 << 20, 250_000),
    (1 << 20, 1, 25_000),
    (1 << 16, 1, 2_500_000),
    (1024, 64, 2_500_000),
  ] {
    name =
      "a drop after {calm_packets} packets, in {bucket_count} buckets and {group_count} groups,"
    stated = 1us * (min(bucket_count, calm_packets) * first_drop_ns_per_bucket / 1000)
    options = Options { bucket_count, group_count }
    if not is_within(name, stated, () => time_first_drop(options, calm_packets)) { status = 1 }
  }

  for (bucket_count, largest, stated) in small_quantum_dequeues {
    for group_count in [1, bucket_count] {
      name =
        "a dequeue of up to {largest} bytes, in {bucket_count} buckets and {group_count} groups,"
      if not is_within(name, stated, () => time_dequeue(bucket_count, group_count, largest)) {
        status = 1
      }
    }
  }

  status
}
