// A host that rotates no more often than README.md advises doesn't favor a flood by it.

import random
import sfq { Options, Packet, Queue }
import ./helpers { advised_limit, flow, nth_secret }

const packet_size = 1500

// The fewest packets to send between rotations. This has to say what README.md does.
fn advised_period(quantum: Int, senders: Int) -> Int {
  4 * senders * max(quantum, packet_size) / packet_size
}

// For each packet that's sent, sender 1 offers two, going round 1000 flows. Each of the other
// senders offers `tenths` tenths of one, in one flow.
data Load { senders: Int, tenths: Int, packets: Int, period: Int }

// Returns how many packets sender 1 sent, and how many an equal share among the busy groups is.
fn flood(limit: Int, options: Options, load: Load, seed: Int) -> (Int, F64) {
  var queue = Queue.new(nth_secret(0), limit, options), rng = random.new(seed)
  var sent = 0, fair = 0.0, busy_groups = 0
  for n in 0..load.packets {
    if n % load.period == 0 {
      queue.rotate(nth_secret(rng.below(1 << 60)))
      busy_groups = Set.of(List.filled_by(load.senders, at => queue.group_of(u64(1 + at)))).size
    }

    for port in [2 * n % 1000, (2 * n + 1) % 1000] { enqueue_from(edit queue, 1, port) }
    for source in 2..=load.senders {
      if (n + source) * load.tenths % 10 < load.tenths { enqueue_from(edit queue, source, 0) }
    }

    if queue.dequeue()?.id == 1 { sent += 1 }
    fair += 1.0 / F64(busy_groups)
  }

  (sent, fair)
}

fn enqueue_from(edit queue: Queue, source: Int, port: Int) {
  _ = queue.enqueue(Packet { flow: flow(source, port), size: packet_size, id: source })
}

test "a flood beside five other senders gets under a fifth of the link" {
  set_time_limit(120s)
  load = Load {
    senders: 6,
    tenths: 3,
    packets: 10_000,
    period: each(1000, advised_period(64_000, 6)),
  }

  (sent, _) = flood(1_500_000, Options { group_count: 64, quantum: 64_000 }, load, each(0..5))
  expect sent < 2000
}

type Quantum = Int where 1 <= it <= 100_000
type Senders = Int where 2 <= it <= 8

test "with ten groups for each sender, a flood gets at most a tenth over its group's share" (
  quantum: Quantum,
  senders: Senders,
  seed: u8,
) {
  set_time_limit(120s)
  options = Options { bucket_count: 160 * senders, group_count: 10 * senders, quantum }
  limit = advised_limit(options, 16 + senders)

  // That's at least 40 rounds.
  packets = senders * max(40 * quantum / packet_size, 200)
  load = Load { senders, tenths: 6, packets, period: advised_period(quantum, senders) }
  (sent, fair) = flood(limit, options, load, seed)
  expect F64(sent) <= 1.1 * fair
}
