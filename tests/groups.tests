// Sharing the link by sender, and then by flow.

import sfq { Flow, Options, Queue, Secret }

fn flow(source: Int, port: Int) -> Flow {
  Flow { source: u64(source), destination: 9, source_port: u16(port), destination_port: 443 }
}

fn nth_secret(n: Int) -> Secret {
  var bytes = [u8(0); 16]
  bytes.store_le64(0, u64(n))
  bytes
}

test "a sender's flows use all the buckets of its group, and no others" {
  (group_count, width) = each((1, 60), (4, 15), (20, 3), (60, 1))
  queue = Queue.new(nth_secret(each(0..5)), 0, Options { bucket_count: 60, group_count })
  first = queue.group_of(7) * width
  buckets = Set.of(List.filled_by(1000, port => queue.bucket_of(flow(7, port))))
  expect buckets.keys().sorted() == List.filled_by(width, seat => first + seat)
}
