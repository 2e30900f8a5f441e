// The room that a queue sets aside is enough for its worst case: it's full of the smallest packets,
// and then the largest arrives.

import sfq { Flow, Options, Packet, Queue }

// These two flows have different buckets under the secret [1; 16].
const heavy = Flow { source: 1, destination: 9, source_port: 443, destination_port: 50_000 }
const light = Flow { source: 2, destination: 9, source_port: 5004, destination_port: 50_001 }

fn fill(edit queue: Queue, packets: Int, size: Size) {
  for id in 0..packets { expect queue.enqueue(Packet { flow: heavy, size, id }) == 0 }
  expect queue.total_bytes() == packets * size
}

test "the report has room when the largest size isn't a multiple of the smallest" {
  var queue = Queue.new([1; 16], 10_000)
  fill(edit queue, 500, 20)
  expect queue.enqueue(Packet { flow: light, size: 1514, id: 500 }) == 76
  expect queue.last_drops().map(drop => drop.packet.id) == List.filled_by(76, n => 499 - n)
}

test "a limit of 2,000,000 holds 100,000 of the smallest packets, through a rotation" {
  var queue = Queue.new([1; 16], 2_000_000)
  fill(edit queue, 100_000, 20)
  expect queue.enqueue(Packet { flow: heavy, size: 20, id: 100_000 }) == 1
  queue.rotate([2; 16])
  for id in 0..100_000 { expect queue.dequeue()?.id == id }
  expect queue.dequeue() is none
}

test "every small limit and pair of sizes has room, whether the limit was given first or later" {
  for limit in 0..=24 {
    for smallest in 1..=5 {
      for largest in smallest..=13 {
        for first_limit in [0, limit, 24] {
          options = Options {
            bucket_count: 16,
            min_packet_size: smallest,
            max_packet_size: largest,
          }

          var queue = Queue.new([1; 16], first_limit, options)
          if first_limit != limit { expect queue.set_limit(limit) == [] }
          fill(edit queue, limit / smallest, smallest)
          _ = queue.enqueue(Packet { flow: light, size: largest, id: -1 })
          dropped = queue.last_drops().sum(drop => drop.packet.size)
          expect queue.total_bytes() + dropped == limit / smallest * smallest + largest
          expect queue.total_bytes() <= limit
        }
      }
    }
  }
}
