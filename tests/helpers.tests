// The flows, secrets and advice that the tests of a whole queue share.

import sfq { Flow, Options, Queue, Secret }

pub fn flow(source: Int, source_port: Int = 40_000, destination_port: u16 = 443) -> Flow {
  Flow { source: u64(source), destination: 9, source_port: u16(source_port), destination_port }
}

pub fn nth_secret(n: Int) -> Secret {
  var bytes = [u8(0); 16]
  bytes.store_le64(0, u64(n))
  bytes
}

// The first secret under which an empty queue with these options is as wanted.
pub fn secret_where(options: Options, is_wanted: fn(Queue) -> Bool) -> Secret {
  var queue = Queue.new(nth_secret(0), 0, options), n = 0
  while not is_wanted(queue) {
    n += 1
    queue.rotate(nth_secret(n))
  }

  nth_secret(n)
}

// This has to say what README.md does.
pub fn advised_limit(options: Options, busy_buckets: Int) -> Int {
  busy_buckets * (max(options.quantum, options.max_packet_size) + 2 * options.max_packet_size)
}
