import ./tests/helpers { flow, nth_secret, secret_where }

const secret: Secret = [1; 16]
const small = Options { bucket_count: 4, quantum: 100, min_packet_size: 10, max_packet_size: 300 }

// The first flow that has this bucket under the current secret.
fn Queue.flow_in(self, bucket: Size) -> Flow {
  var source = 0
  while @bucket_of(flow(source)) != bucket { source += 1 }
  flow(source)
}

// Enqueues a packet in a bucket, and returns the ids of those that were dropped.
fn Queue.enqueue_in(edit self, bucket: Size, size: Size, id: Int) -> List<Int> {
  dropped = @enqueue(Packet { flow: @flow_in(bucket), size, id })
  expect dropped == @last_drops().size
  @last_drops().map(drop => drop.packet.id)
}

// Enqueues a (bucket, size) for each id from 0, with no drops.
fn queue_with(limit: ByteLimit, arrivals: [(Int, Int)]) -> Queue {
  var queue = Queue.new(secret, limit, small)
  for id, (bucket, size) in arrivals { expect queue.enqueue_in(bucket, size, id) == [] }
  queue
}

fn Queue.drain_ids(edit self) -> List<Int> {
  var ids = List<Int>()
  while @dequeue() is some(packet) { ids.push(packet.id) }
  ids
}

test "each turn sends a quantum of bytes, whatever the number of packets" {
  var queue = queue_with(1000, [(2, 50), (2, 50), (2, 50), (2, 50), (0, 100), (0, 100)])
  expect queue.backlog(2) == 200 and queue.backlog(1) == 0 and queue.total_bytes() == 400
  expect queue.drain_ids() == [0, 1, 4, 2, 3, 5]
  expect queue.total_bytes() == 0
}

test "a packet larger than the quantum saves up over several turns" {
  var queue = queue_with(1000, [(0, 250), (0, 60), (1, 100), (1, 100), (1, 100)])
  expect queue.dequeue()?.id == 2 and queue.dequeue()?.id == 3
  expect queue.deficit(0) == 300
  expect queue.dequeue()?.id == 0 and queue.deficit(0) == 50
  expect queue.drain_ids() == [4, 1]
}

test "a bucket that empties forfeits its deficit" {
  var queue = queue_with(1000, [(0, 10)])
  expect queue.deficit(0) == 100
  expect queue.drain_ids() == [0] and queue.deficit(0) == 0
}

test "a light sender's packet pushes out the newest of the bucket with the most bytes" {
  var queue = queue_with(330, [(1, 10), (1, 10), (1, 10), (3, 150), (3, 150)])
  newest = Packet { flow: queue.flow_in(3), size: 150, id: 4 }
  expect queue.enqueue(Packet { flow: queue.flow_in(0), size: 10, id: 5 }) == 1
  expect queue.last_drops() == [Drop { packet: newest, bucket: 3 }]
  expect queue.total_bytes() == 190
}

test "a heavy sender loses its own new packet" {
  var queue = queue_with(300, [(0, 100), (1, 100), (1, 100)])
  expect queue.enqueue_in(1, 100, 3) == [3]
}

test "of buckets that tie, the first is dropped from, and leaves the round if it empties" {
  var queue = queue_with(300, [(3, 100), (1, 100), (2, 100)])
  expect queue.enqueue_in(0, 10, 3) == [1] and queue.deficit(1) == 0
  expect queue.drain_ids() == [0, 2, 3]
}

test "the largest packet can push out many of the smallest from a full pool" {
  var queue = queue_with(1000, List.filled(100, (0, 10)))
  expect queue.enqueue_in(1, 300, 100) == List.filled_by(30, n => 99 - n)
}

test "a packet larger than the limit is dropped, and pushes nothing out" {
  var queue = queue_with(100, [(0, 100)])
  expect queue.enqueue_in(1, 101, 1) == [1]
  expect queue.drain_ids() == [0]
}

test "a size outside the options' range is refused, and changes nothing" {
  var queue = queue_with(1000, [(0, 10), (0, 300)])
  size = each(0, 9, 301)
  expect queue.enqueue_in(1, size, 2) fails BadSize {
    size,
    min_packet_size: 10,
    max_packet_size: 300,
  }

  expect queue.drain_ids() == [0, 1]
}

test "a refused packet doesn't repeat the report of the one before" {
  var queue = queue_with(0, [])
  expect queue.enqueue_in(0, 10, 0) == [0]
  expect queue.enqueue_in(0, 9, 1) fails BadSize { .. }
  expect queue.last_drops().is_empty()
}

test "a lower limit drops from whichever bucket is longest at each step" {
  var queue = queue_with(1000, [(0, 100), (0, 100), (0, 100), (1, 150), (1, 90), (2, 50)])
  drops = queue.set_limit(300)
  expect drops.map(drop => (drop.bucket, drop.packet.id)) == [(0, 2), (1, 4), (0, 1)]
  expect queue.limit == 300 and queue.total_bytes() == 300
  expect queue.set_limit(0).size == 3 and queue.dequeue() is none
}

test "a higher limit makes room for more of the smallest packets, and more drops" {
  var queue = queue_with(20, [(0, 10), (0, 10)])
  expect queue.set_limit(1000) == []
  for id in 2..100 { expect queue.enqueue_in(0, 10, id) == [] }
  expect queue.enqueue_in(1, 300, 100).size == 30
}

// The first secret under which two flows share a bucket, or under which they don't.
fn secret_for_pair(a: Flow, b: Flow, collide: Bool) -> Secret {
  secret_where(small, queue => (queue.bucket_of(a) == queue.bucket_of(b)) == collide)
}

// The first secret that gives each flow the bucket that's listed for it.
fn secret_with_buckets(flows: [Flow], buckets: [Int]) -> Secret {
  secret_where(small, queue => flows.map(flow => queue.bucket_of(flow)) == buckets)
}

test "a rotation frees a light flow from behind the heavy one that it collided with" {
  (heavy, light) = (flow(1), flow(2))
  var queue = Queue.new(secret_for_pair(heavy, light, collide: true), 1000, small)
  for id, flow in [heavy, heavy, heavy, light] { _ = queue.enqueue(Packet { flow, size: 100, id }) }

  queue.rotate(secret_for_pair(heavy, light, collide: false))
  expect queue.backlog(queue.bucket_of(heavy)) == 300
  expect queue.backlog(queue.bucket_of(light)) == 100
  expect queue.drain_ids() == [0, 3, 1, 2]
}

test "flows that come to share a bucket stand in order of arrival, with the newest at the tail" {
  (a, b) = (flow(1), flow(2))
  var queue = Queue.new(secret_for_pair(a, b, collide: false), 1000, small)
  for id, flow in [a, b, b, a, b, a] { _ = queue.enqueue(Packet { flow, size: 10, id }) }

  queue.rotate(secret_for_pair(a, b, collide: true))
  expect queue.set_limit(50).map(drop => drop.packet.id) == [5]
  expect queue.drain_ids() == [0, 1, 2, 3, 4]
}

test "rotating after every packet doesn't starve a flow that's saving up for a large one" {
  var queue = Queue.new(secret, 10_000, Options { ..small, bucket_count: 1024 })
  for id in 0..50 { _ = queue.enqueue(Packet { flow: flow(1), size: 100, id }) }

  _ = queue.enqueue(Packet { flow: flow(2), size: 300, id: 50 })

  for n, id in [0, 1, 2, 50, 3] {
    queue.rotate(nth_secret(n))
    expect queue.dequeue()?.id == id
  }
}

test "a flow that a rotation separates joins the back of the round, behind those that were waiting" {
  (heavy, light, other) = (flow(1), flow(2), flow(3))
  var queue = Queue.new(secret_with_buckets([heavy, light, other], [0, 0, 1]), 1000, small)
  for id, flow in [heavy, light, other, heavy] { _ = queue.enqueue(Packet { flow, size: 60, id }) }

  queue.rotate(secret_with_buckets([heavy, light, other], [3, 0, 2]))
  expect queue.drain_ids() == [0, 2, 1, 3]
}

test "a bucket that two flows come to share has the place and deficit of the older head packet" {
  (a, b, other) = (flow(1), flow(2), flow(3))
  var queue = Queue.new(secret_with_buckets([a, b, other], [0, 1, 2]), 1000, small)
  for id, flow in [a, other, b, a] { _ = queue.enqueue(Packet { flow, size: 30, id }) }
  expect queue.dequeue()?.id == 0 and queue.deficit(0) == 70

  queue.rotate(secret_with_buckets([a, b, other], [0, 0, 1]))
  expect queue.deficit(0) == 100
  expect queue.drain_ids() == [1, 2, 3]
}

test "a rotation leaves the limit and the options as the host gave them" {
  limit = each(0, 100_001, 1 << 30)
  options = Options { min_packet_size: 1 << 20, max_packet_size: 1 << 30 }
  var queue = Queue.new(secret, limit, options)
  queue.rotate(nth_secret(1))
  expect queue.limit == limit and queue.options == options
}

test "a report of drops keeps the old bucket through a rotation, a dequeue and a lower limit" {
  var queue = Queue.new(secret, 3000)
  offered = [1, 2, 3].map(id => Packet { flow: flow(1, 1, 1), size: 1500, id })
  for packet in offered { _ = queue.enqueue(packet) }
  report = [Drop { packet: offered[2], bucket: 1011 }]
  expect queue.last_drops() == report

  queue.rotate([2; 16])
  expect queue.bucket_of(offered[0].flow) == 734 and queue.dequeue() == offered[0]
  expect queue.set_limit(0) == [Drop { packet: offered[1], bucket: 734 }]
  expect queue.last_drops() == report
}

test "packets that are wholly alike are each sent or dropped once, through a rotation" {
  var queue = Queue.new(secret, 1000)
  packet = Packet { flow: flow(1, 1, 1), size: 100, id: -7 }
  for _ in 0..3 { expect queue.enqueue(packet) == 0 }

  queue.rotate([2; 16])
  expect queue.set_limit(200).map(drop => drop.packet) == [packet]
  expect queue.drain_ids() == [-7, -7]
}

test "changing a copy of a queue leaves the original as it was" {
  var queue = Queue.new(secret, 10_000)
  for (source, id) in [(1, 1), (1, 2), (2, 3)] {
    expect queue.enqueue(Packet { flow: flow(source, 1, 1), size: 1500, id }) == 0
  }

  var other = copy queue
  other.rotate([2; 16])
  other.set_quantum(500)
  expect other.set_limit(0).size == 3

  expect queue.limit == 10_000 and queue.options.quantum == 1514 and queue.total_bytes() == 4500
  expect queue.drain_ids() == [1, 3, 2]
}

test "a batch can stop partway through a turn, and the next carries on from there" {
  var queue = queue_with(1000, [(2, 30), (2, 30), (2, 30), (2, 30), (0, 250), (1, 100)])
  var out = [Packet.blank(); 8]
  expect queue.dequeue_batch(edit out[..0]) == 0
  expect queue.dequeue_batch(edit out[..2]) == 2 and queue.deficit(2) == 40
  expect queue.dequeue_batch(edit out[2..]) == 4
  expect out[..6].map(packet => packet.id) == [0, 1, 2, 5, 3, 4]
  expect out[6] == Packet.blank()
}

test "the largest sizes, the most buckets and the smallest quantum work together" {
  options = Options {
    bucket_count: 1 << 20,
    group_count: each(1, 1 << 10),
    quantum: 1,
    min_packet_size: 1 << 38,
    max_packet_size: 1 << 40,
  }

  var queue = Queue.new(secret, 1 << 40, options)
  for id, size in [(1 << 38) + 2, 1 << 38, (1 << 38) + 1] {
    expect queue.enqueue(Packet { flow: flow(id), size, id }) == 0
  }

  expect queue.enqueue(Packet { flow: flow(0), size: 1 << 40, id: 3 }) == 1
  expect queue.last_drops()[0].packet.id == 3
  queue.rotate(nth_secret(1))
  expect queue.drain_ids() == [1, 2, 0]
}
