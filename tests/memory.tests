// However its limit got there, a queue holds at most a quarter more memory than a new one would.

import sfq { Options, Packet, Queue }
import sim
import ./helpers { flow }

// The small amount that's allowed besides the quarter.
const fixed_bytes = 1024

// A list that grows is counted only for what it adds, so `bytes` is what the queue holds.
type Metered { queue: Queue, bytes: Int }

fn Metered.new(limit: Int, options: Options) -> Metered {
  var made: Queue? = none
  bytes = sim.bytes_allocated(() => { made = Queue.new([1; 16], limit, options) })
  Metered { queue: made else panic("the work was run"), bytes }
}

fn Metered.set_limit(edit self, limit: Int) {
  @bytes += sim.bytes_allocated(() => { expect @queue.set_limit(limit).is_empty() })
}

fn most_bytes(highest_limit: Int, options: Options) -> Int {
  Metered.new(highest_limit, options).bytes * 5 / 4 + fixed_bytes
}

test "raising a large limit by 100 bytes takes little more memory, and keeps the packets" {
  var metered = Metered.new(10_000_000, Options {})
  packet = Packet { flow: flow(1, 1), size: 100, id: 0 }
  expect metered.queue.enqueue(packet) == 0
  metered.set_limit(10_000_100)
  expect metered.bytes <= most_bytes(10_000_100, Options {})
  expect metered.queue.dequeue() == packet
}

type Limit = Int where 0 <= it <= 200_000
type Smallest = Int where 1 <= it <= 64
type Change = set(Limit) | raise(u8) | go_on_with_copy
type Changes = List<Change> where it.size <= 32

// A large `max_packet_size` makes the report of drops grow with the limit, as the pool does.
test "no changes of the limit take over a quarter more than a new queue with the highest" (
  first: Limit,
  changes: Changes,
  min_packet_size: Smallest,
) {
  options = Options { bucket_count: 1, min_packet_size, max_packet_size: each(1514, 1 << 40) }
  var metered = Metered.new(first, options), highest = first
  for change in changes {
    match change {
      :set(limit) => metered.set_limit(limit)
      :raise(bytes) => metered.set_limit(metered.queue.limit + Int(bytes))
      :go_on_with_copy => {
        original = copy metered.queue
        metered.bytes = sim.bytes_allocated(() => { metered.queue = copy original })
        expect metered.queue.limit == original.limit
      }
    }

    highest = max(highest, metered.queue.limit)
    expect metered.bytes <= most_bytes(highest, options)
  }
}

test "a new queue takes what README.md says, with the room for the report of drops" (limit: Limit) {
  (max_packet_size, group_count) = (each(20, 1514, 1 << 40), each(1, 64))
  packets = limit / 20 + 1
  drops = min(max_packet_size.ceil_div(20), packets)
  stated = 64 * packets + 48 * drops + 80 * 1024 + 100 * group_count
  bytes = Metered.new(limit, Options { group_count, max_packet_size }).bytes
  expect (bytes - stated).abs() <= fixed_bytes
}

// Growing by just what's needed would meet the bound too, but might copy the pool on every raise.
test "of many small raises, few allocate" {
  var metered = Metered.new(0, Options { max_packet_size: each(1514, 1 << 40) }), growths = 0
  for _ in 0..20_000 {
    before = metered.bytes
    metered.set_limit(metered.queue.limit + 20)
    if metered.bytes > before { growths += 1 }
  }

  expect growths <= 200
}
