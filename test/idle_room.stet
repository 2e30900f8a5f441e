// A rotation takes no longer because the queue has many buckets that hold nothing. This compares
// two times from the built package, so the machine's speed doesn't matter.

import sfq { Flow, Options, Packet, Queue }

// This leaves room for a deeper tree and a busy machine. A pass over every bucket is far slower.
const most_slowdown = 30

fn packet_from(source: Int) -> Packet {
  flow = Flow { source: u64(source), destination: 1, source_port: 40_000, destination_port: 443 }
  Packet { flow, size: 100, id: source }
}

// The best of several tries, since anything else that's running can only add to one.
fn time_rotations(bucket_count: Size) -> Duration {
  var queue = Queue.new([0; 16], 1000, Options { bucket_count }), best = 24h
  for source in 0..10 { _ = queue.enqueue(packet_from(source)) }
  for _ in 0..5 {
    start = Clock.monotonic()
    for n in 0..200 { queue.rotate([u8(n % 2); 16]) }
    best = min(best, Clock.monotonic() - start)
  }

  best
}

fn main() {
  (small, large) = (time_rotations(16), time_rotations(1 << 20))
  if large > small * most_slowdown {
    panic("rotating 10 packets took {small} with 16 buckets, and {large} with 2^20")
  }
}
