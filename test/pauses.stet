// The slowest calls take about what README.md says, or less. This prints how long each took.

import random
import sfq { Flow, Options, Packet, Queue }

// These have to say what README.md does.
const first_drop = 30ms
const small_quantum_dequeue = 1ms

// This leaves room for a slower machine, or a busy one.
const most_slowdown = 4

fn packet_from(source: Int, size: Size) -> Packet {
  flow = Flow { source: u64(source), destination: 9, source_port: 1, destination_port: 1 }
  Packet { flow, size, id: source }
}

// Passes packets from new senders straight through, and then fills the queue and overflows it.
fn time_first_drop(options: Options, calm_packets: Int) -> Duration {
  var queue = Queue.new([1; 16], 1_000_000, options), rng = random.new(1)
  for source in 0..calm_packets {
    _ = queue.enqueue(packet_from(source, rng.between(64, 1514)))
    _ = queue.dequeue()
  }

  for n in 1..=15_625 {
    if queue.enqueue(packet_from(calm_packets + n, 64)) > 0 {
      panic("a packet that fit was dropped")
    }
  }

  start = Clock.monotonic()
  dropped = queue.enqueue(packet_from(calm_packets, 64))
  took = Clock.monotonic() - start
  if dropped != 1 { panic("the 15,626th packet should cause one drop") }
  took
}

// The mean time of a dequeue, with a quantum of 1 and 50,000 busy buckets.
fn time_dequeue(bucket_count: Size, group_count: Size, largest: Size) -> Duration {
  options = Options {
    bucket_count,
    group_count,
    quantum: 1,
    min_packet_size: 1000,
    max_packet_size: largest,
  }

  var queue = Queue.new([1; 16], 200_000 * largest, options)
  var rng = random.new(1)
  var busy = 0
  var source = 0
  while busy < 50_000 {
    packet = packet_from(source, rng.between(1000, largest))
    if queue.backlog(queue.bucket_of(packet.flow)) == 0 { busy += 1 }
    _ = queue.enqueue(packet)
    source += 1
  }

  start = Clock.monotonic()
  for _ in 0..100 { _ = queue.dequeue() }
  (Clock.monotonic() - start) / 100
}

// It has three tries, since anything else that's running can only add to one.
fn is_within<E>(name: Str, stated: Duration, time: fn() -> Duration fails E) -> Bool fails E {
  for _ in 0..3 {
    took = time()
    Console.print("{name} took {took}, and README.md says up to {stated}")
    if took <= stated * most_slowdown { return true }
  }

  false
}

fn main() -> u8 {
  results = [
    is_within(
      "the first drop",
      first_drop,
      () => time_first_drop(Options { bucket_count: 1 << 20 }, 2_500_000),
    ),
    is_within("a dequeue", small_quantum_dequeue, () => time_dequeue(1 << 20, 1, 65_536)),
  ]

  if results.has(false) { 1 } else { 0 }
}
