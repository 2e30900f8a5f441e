const web = Flow { source: 1, destination: 2, source_port: 40_000, destination_port: 443 }

test "every bucket index is below the count" (flow: Flow, secret: Secret, count: BucketCount) {
  expect flow_seat(flow, secret, count) < count
}

test "each part of a flow, and the secret, changes the bucket" {
  other = each(
    Flow { ..web, source: 1 + (1 << 63) },
    Flow { ..web, destination: 2 + (1 << 63) },
    Flow { ..web, source_port: 40_001 },
    Flow { ..web, destination_port: 444 },
    Flow { ..web, source: 2, destination: 1 },
  )

  bucket = flow_seat(web, [7; 16], max_bucket_count)
  expect flow_seat(other, [7; 16], max_bucket_count) != bucket
  expect flow_seat(web, [8; 16], max_bucket_count) != bucket
}

test "consecutive ports spread evenly over a count that isn't a power of two" {
  var flows_in = [0; 10]
  for port in 0..10_000 {
    flows_in[flow_seat(Flow { ..web, source_port: u16(port) }, [7; 16], 10)] += 1
  }

  expect flows_in.all(flows => 900 <= flows <= 1100)
}

test "two flows collide under about one secret in every bucket count" {
  var collisions = 0, secret = [u8(0); 16]
  for n in 0..16_000 {
    secret.store_le16(0, u16(n))
    other = Flow { ..web, destination_port: 5004 }
    if flow_seat(web, secret, 16) == flow_seat(other, secret, 16) { collisions += 1 }
  }

  expect 900 <= collisions <= 1100
}

test "flows spread over the whole of a large bucket count" {
  count = each(1024, 100_003, max_bucket_count)
  var flows_in_tenth = [0; 10], used = Set<Int>()
  for port in 0..10_000 {
    bucket = flow_seat(Flow { ..web, source_port: u16(port) }, [7; 16], count)
    flows_in_tenth[bucket * 10 / count] += 1
    used.add(bucket)
  }

  expect flows_in_tenth.all(flows => 900 <= flows <= 1100)
  expect used.size >= min(count, 10_000) * 9 / 10
}

test "consecutive senders spread evenly over the groups" {
  var senders_in = [0; 10]
  for source in 0..100_000 { senders_in[sender_group(u64(source), [7; 16], 10)] += 1 }
  expect senders_in.all(senders => 9500 <= senders <= 10_500)
}

test "two senders share a group under about one secret in every group count" {
  other: u64 = each(2, 1 + (1 << 63))
  var collisions = 0, secret = [u8(0); 16]
  for n in 0..16_000 {
    secret.store_le16(0, u16(n))
    if sender_group(1, secret, 16) == sender_group(other, secret, 16) { collisions += 1 }
  }

  expect 900 <= collisions <= 1100
}
