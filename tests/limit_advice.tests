// At the limit that README.md advises, a flood can't push out a flow that's under its share.

import random
import sfq { Flow, Options, Packet, Queue, Secret }
import ./helpers { advised_limit, flow, secret_where }

test "the advice is a quantum and two largest packets for each busy bucket" {
  expect advised_limit(Options { quantum: 64_000 }, 67) == 4_490_876
  expect advised_limit(Options { quantum: 15_000 }, 67) == 1_207_876
  expect advised_limit(Options { quantum: 64_000 }, 4) == 268_112
}

const ticks = 100_000

// Sender 1 offers twice what the link carries. Senders 2 to 4 each offer a fifth of it.
fn expect_flood_gets_the_rest(secret: Secret, limit: Int, options: Options, flood_flows: Int) {
  var queue = Queue.new(secret, limit, options), flood_bytes = 0, lost = [0; 5], credit = 0
  for tick in 0..ticks {
    for n in 0..30 {
      packet = Packet { flow: flow(1, (tick * 30 + n) % flood_flows), size: 100, id: 1 }
      enqueue_counting_drops(edit queue, packet, edit lost)
    }

    source = tick % 5
    if source >= 2 {
      enqueue_counting_drops(
        edit queue,
        Packet { flow: flow(source, 0), size: 1500, id: source },
        edit lost,
      )
    }

    credit += 1500
    while credit > 0 and queue.dequeue() is some(packet) {
      credit -= packet.size
      if packet.id == 1 { flood_bytes += packet.size }
    }
  }

  expect 39.0 <= 100.0 * F64(flood_bytes) / F64(ticks * 1500) <= 41.0
  for source in 2..=4 { expect lost[source] * 100 < ticks / 5 }
}

// Counts each drop under its packet's id.
fn enqueue_counting_drops(edit queue: Queue, packet: Packet, edit lost: [Int]) {
  _ = queue.enqueue(packet)
  for drop in queue.last_drops() { lost[drop.packet.id] += 1 }
}

test "a flood in a whole group's buckets gets only what three light senders leave" {
  set_time_limit(120s)
  options = Options { group_count: 16, quantum: each(64_000, 15_000) }
  queue = Queue.new([2; 16], 0, options)
  expect Set.of([1, 2, 3, 4].map(source => queue.group_of(u64(source)))).size == 4
  expect_flood_gets_the_rest([2; 16], advised_limit(options, 64 + 3), options, 1000)
}

test "without groups, a flood in one flow gets only what three light flows leave" {
  set_time_limit(120s)
  options = Options { quantum: 64_000 }
  secret = secret_where(options, queue => {
    Set.of([1, 2, 3, 4].map(source => queue.bucket_of(flow(source, 0)))).size == 4
  })

  expect_flood_gets_the_rest(secret, advised_limit(options, 4), options, 1)
}

// The largest of these spans over a hundred of the largest packets. More only makes a run longer.
type Quantum = Int where 1 <= it <= 200_000
type FlowCount = Int where 1 <= it <= 4
type Senders = List<FlowCount> where 2 <= it.size <= 4

// Packets have any of the sizes from `least` to `most`, going by `step`.
table Sizes | least: Size | most: Size | step: Size {
  small     | 100         | 100        | 1
  medium    | 1135        | 1135       | 1
  large     | 1514        | 1514       | 1
  mixed     | 20          | 1514       | 1
  uneven    | 64          | 1514       | 1450
}

fn Sizes.draw(self, edit rng: random.Rng) -> Size {
  @least + @step * rng.between(0, (@most - @least) / @step)
}

// A flow that offers `load` bytes for each that the link carries, as evenly as its packets allow.
type Stream { flow: Flow, sizes: Sizes, load: F64, credit: F64 = 0.0, offered: Int = 0 }

// Each sender has some flows. The very last is steady at 95% of its share, and the rest flood.
fn streams_of(senders: [Int], is_grouped: Bool, flood: Sizes, steady: Sizes) -> List<Stream> {
  var streams = List<Stream>()
  for source, flows in senders {
    share = 1.0 / F64(if is_grouped { senders.size * flows } else { senders.sum() })
    for port in 0..flows {
      is_steady = source == senders.size - 1 and port == flows - 1
      (sizes, load) = if is_steady { (steady, 0.95 * share) } else { (flood, 3.0 * share) }
      streams.push(Stream { flow: flow(source, port), sizes, load })
    }
  }

  streams
}

// Whether no two flows share a bucket, and no two senders share one of several groups.
fn keeps_apart(queue: Queue, streams: [Stream]) -> Bool {
  sources = Set.of(streams.map(stream => stream.flow.source))
  groups = Set.of(sources.map(source => queue.group_of(source)))
  Set.of(streams.map(stream => queue.bucket_of(stream.flow))).size == streams.size
    and (queue.options.group_count == 1 or groups.size == sources.size)
}

fn expect_last_is_spared(take streams: List<Stream>, options: Options, seed: Int) {
  secret = secret_where(options, queue => keeps_apart(queue, streams))
  var queue = Queue.new(secret, advised_limit(options, streams.size), options)
  var lost = List.filled(streams.size, 0), credit = 0, rng = random.new(seed)

  // That's at least five rounds, and a hundred of the steady flow's packets.
  tick_bytes = 200
  for _ in 0..streams.size * max(5 * options.quantum, 200_000) / tick_bytes {
    for id, edit stream in streams {
      stream.credit += stream.load * F64(tick_bytes)
      while stream.credit > 0.0 {
        size = stream.sizes.draw(edit rng)
        enqueue_counting_drops(edit queue, Packet { flow: stream.flow, size, id }, edit lost)
        stream.credit -= F64(size)
        stream.offered += 1
      }
    }

    credit += tick_bytes
    while credit > 0 and queue.dequeue() is some(packet) { credit -= packet.size }
  }

  expect lost.sum() > 0
  expect lost[streams.size - 1] * 100 < streams[streams.size - 1].offered
}

test "a steady flow at 95% of its share loses under 1% to any flood" (
  quantum: Quantum,
  senders: Senders,
  is_grouped: Bool,
  flood: Sizes,
  steady: Sizes,
  seed: u8,
) {
  set_time_limit(120s)
  options = Options { group_count: if is_grouped { 16 } else { 1 }, quantum }
  expect_last_is_spared(streams_of(senders, is_grouped, flood, steady), options, seed)
}

// The flood's flows keep in step, so they all send at once, while the steady flow is saving up.
test "a steady flow is spared when the quantum is smaller than its packets" {
  set_time_limit(120s)
  (quantum, flows, flood, steady) = each(
    (1396, 92, Sizes.medium, Sizes.large),
    (3, 11, Sizes.large, Sizes.uneven),
    (1, 11, Sizes.large, Sizes.mixed),
  )

  options = Options { bucket_count: 1 << 14, quantum }
  expect_last_is_spared(streams_of([flows], false, flood, steady), options, 130)
}
