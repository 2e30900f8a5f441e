// A call's time depends on the packets that it handles, and not on how much room is never used.
// This times each call that changes a queue or asks about a group, with the same few packets in a
// small queue and in larger ones. It compares the times with each other, so the machine's speed
// doesn't matter. bench/pauses.stet times the buckets that have been used, and are idle now.

import sfq { Flow, Options, Packet, Queue }

type Work = send | send_in_batches | overflow | change_limit | change_quantum | rotate | monitor

const packet_size = 100
const packet_count = 10

// This leaves room for a deeper tree and a busy machine. A pass over the idle room is far slower.
const most_slowdown = 30

// The buckets, groups and slots of each.
const large_queues: List<(Int, Int, Int)> = [
  (1 << 20, 1, packet_count),
  (1 << 20, 1 << 10, packet_count),
  (1 << 20, 1 << 20, packet_count),
  (16, 1, 1 << 20),
]

fn fill(edit queue: Queue) {
  for id in 0..packet_count {
    flow = Flow { source: u64(id), destination: 1, source_port: 40_000, destination_port: 443 }
    _ = queue.enqueue(Packet { flow, size: packet_size, id })
  }
}

// Starts and ends with a full queue.
fn run(edit queue: Queue, work: Work) {
  match work {
    :send => {
      while queue.dequeue() is not none {}
      fill(edit queue)
    }
    :send_in_batches => {
      var out = [Packet.blank(); packet_count]
      _ = queue.dequeue_batch(edit out)
      fill(edit queue)
    }
    :overflow => fill(edit queue)
    :change_limit => {
      _ = queue.set_limit(0)
      _ = queue.set_limit(packet_count * packet_size)
      fill(edit queue)
    }
    :change_quantum => {
      queue.set_quantum(100)
      queue.set_quantum(1514)
    }
    :rotate => {
      queue.rotate([1; 16])
      queue.rotate([0; 16])
    }
    :monitor => {
      for source in 0..packet_count {
        group = queue.group_of(u64(source))
        if queue.group_backlog(group) == 0 or queue.group_deficit(group) == 0 {
          panic("a full queue has a packet from each source")
        }
      }
    }
  }
}

// The best of several tries, since anything else that's running can only add to one.
fn time(work: Work, bucket_count: Size, group_count: Size, slots: Size) -> Duration {
  options = Options { bucket_count, group_count, min_packet_size: packet_size }
  var queue = Queue.new([0; 16], slots * packet_size, options), best = 24h

  // A lower limit gives no memory back, so the other slots stay idle.
  _ = queue.set_limit(packet_count * packet_size)
  fill(edit queue)
  for _ in 0..5 {
    start = Clock.monotonic()
    for _ in 0..200 { run(edit queue, work) }
    best = min(best, Clock.monotonic() - start)
  }

  best
}

fn main() -> u8 {
  var status: u8 = 0
  for work in Work.all {
    small = time(work, 16, 1, packet_count)
    for (buckets, groups, slots) in large_queues {
      large = time(work, buckets, groups, slots)
      if large > small * most_slowdown {
        room = "{buckets} buckets, {groups} groups and {slots} slots"
        Log.line("{work} took {large} with {room}, not {small}")
        status = 1
      }
    }
  }

  status
}
