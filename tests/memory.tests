// However its limit got there, a queue holds at most a quarter more memory than a new one would.

import sfq { Options, Packet, Queue }
import sim
import ./cases { flow }

// The small amount that's allowed besides the quarter.
const fixed_bytes = 1024

// A list that grows is counted only for what it adds, so `bytes` is what the queue holds.
type Metered { queue: Queue, bytes: Int }

fn Metered.new(limit: Int, options: Options) -> Metered {
  var made: Queue? = none
  bytes = sim.bytes_allocated(() => { made = Queue.new([1; 16], limit, options) })
  Metered { queue: made else panic("the work was run"), bytes }
}

fn Metered.set_limit(edit self, limit: Int) {
  @bytes += sim.bytes_allocated(() => { expect @queue.set_limit(limit).is_empty() })
}

fn most_bytes(highest_limit: Int, options: Options) -> Int {
  Metered.new(highest_limit, options).bytes * 5 / 4 + fixed_bytes
}

test "raising a large limit by 100 bytes takes little more memory, and keeps the packets" {
  var metered = Metered.new(10_000_000, Options {})
  packet = Packet { flow: flow(1, 1), size: 100, id: 0 }
  expect metered.queue.enqueue(packet) == 0
  metered.set_limit(10_000_100)
  expect metered.bytes <= most_bytes(10_000_100, Options {})
  expect metered.queue.dequeue() == packet
}
