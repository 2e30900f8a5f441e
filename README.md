# sfq
Stochastic fair queueing for traffic shapers in simulated networks. It keeps one heavy sender from starving the rest, without tracking every flow. Each flow is hashed with a secret into one of a fixed number of buckets, and the buckets take turns by deficit round-robin. Rotate the secret now and then, and flows that collided separate, with their waiting packets still in order.

Add it to your project with `stet add PATH_TO_THIS_FOLDER net/sfq`, and then:

```stet
import net/sfq { Flow, Packet, Queue }

fn main() {
  // A fixed secret makes a run repeatable. Use a random one if the senders might be hostile.
  var queue = Queue.new([1; 16], 5000)
  download = Flow { source: 1, destination: 9, source_port: 443, destination_port: 50_000 }
  call = Flow { source: 2, destination: 9, source_port: 5004, destination_port: 50_001 }

  for id, (flow, size) in [(download, 1500), (download, 1500), (download, 1500), (call, 600)] {
    _ = queue.enqueue(Packet { flow, size, id })
    for drop in queue.last_drops() { Console.print("dropped {drop.packet.id}") }
  }

  queue.rotate([2; 16])
  while queue.dequeue() is some(packet) { Console.print("sent {packet.id}") }
}
```

That prints `dropped 2`, `sent 0`, `sent 3` and `sent 1`. The queue holds no payloads, so use `id` to find yours. demo/main.stet runs a congested link before and after a rotation. Build it with `stet build demo/main.stet -o tmp/demo`.

| Call | What it does |
|-|-|
| `Queue.new(secret, limit, options)` | Makes a queue that holds at most `limit` bytes. The options can be left out. |
| `enqueue(packet)` | Adds a packet, and returns how many were dropped. It fails with `BadSize` if the size is outside the options' range. |
| `last_drops()` | Lists what the latest `enqueue` dropped, and from which buckets. That may include the new packet. |
| `dequeue()` | Returns the next packet to send, or none. |
| `dequeue_batch(edit out)` | Fills a buffer, such as `[Packet.blank(); 64]`, with the next packets, and returns how many. |
| `rotate(secret)` | Changes the secret, and moves the waiting packets. The package has no clock, so you choose when. |
| `set_limit(bytes)` | Changes the limit, and returns what was dropped to meet it. |
| `backlog(bucket)`, `deficit(bucket)`, `total_bytes()`, `bucket_of(flow)` | For monitoring. The first three are in bytes. |

| Field of `Options` | Default | Range |
|-|-|-|
| `bucket_count` | 1024 | 1 to 2^20 |
| `quantum` | 1514 | 1 to 2^40 |
| `min_packet_size`, `max_packet_size` | 20, 1514 | 1 to 2^40 |

The limit is from 0 to 2^40. The queue allocates 64 bytes up front for each of the `limit / min_packet_size` packets that it might hold, and 80 for each bucket. A rotation briefly needs about 100 more for each waiting packet. Running out of memory stops the program, so don't use a huge limit to mean "no limit", and raise `min_packet_size` if yours is very large. With the default, a limit of 1 GB takes 3.2 GB.

In bench/main.stet, on one core, a packet takes about 35 to 60 ns to enqueue and dequeue, and up to about 100 ns when half are dropped. A rotation takes about 65 to 100 ns for each waiting packet, or 340 ns with a million of them. Those are means, and the first drop after a long spell without any can take 30 ms with 2^20 buckets.

Two choices of settings work badly:
- **A quantum far below your packet sizes** is slow when many buckets are busy, since a packet costs up to a turn for each quantum of its size. With a quantum of 1 and 50,000 busy buckets, a dequeue takes 30 µs for packets of up to 1514 bytes, and 1 ms for those of up to 64 KB.
- **A limit too small for a packet from each busy bucket** can shut some flows out, since their packets are dropped before their turn. Those with the largest packets lose first, and then those with the lowest bucket index.

## What's proved
These hold for any options, limit and secrets.
- Every call returns, and `enqueue` accepts every packet of an allowed size. The room set aside for packets and for the report of drops is always enough. This leaves out running out of memory in `new`, `set_limit` or `rotate`, and the 2^63rd packet, which panics.
- A packet never leaves ahead of an earlier one of its flow, across any number of rotations.
- Packets are removed only by being sent or reported dropped, and none is doubled. A rotation keeps them all, and `dequeue` returns none only if the queue is empty.
- The options stay as you gave them. Only `set_limit` changes the limit, and only `rotate` the secret, each to the one that you gave.
- The queued bytes are never over the limit between calls. Each drop is made while they're over it, and takes the tail of the bucket with the most bytes, or of the first of those that tie.
- A bucket loses nothing if it holds no more than an equal share of the limit, among the buckets that have packets. An arriving packet counts toward its bucket.
- The oldest waiting packet can't be starved, whatever you enqueue and however often you rotate. Before it's sent or dropped, at most `(ceil(size / quantum) + 1) * (bucket_count - 1) * (quantum + max_packet_size)` more bytes are sent. The same holds for any packet while it stays at the head of a bucket. That bound is loose when few buckets are busy, or the quantum is small.
- While two buckets both have packets and you don't rotate, neither sends over `quantum + 2 * max_packet_size` bytes more than the other.
- A rotation takes no deficit from a packet that stays at the head of a bucket, and doesn't move it back in the round.
- No deficit exceeds the quantum plus `max_packet_size`, and an empty bucket's is 0.
- Every flow's bucket index is below the bucket count.
- `enqueue`, `dequeue` and `dequeue_batch` never allocate or free.
- A batch sends the same packets, and leaves the same queue, as single dequeues do.

proofs/runs.stet has the two bounds on whole runs of calls.

## What's only tested
- That flows get fair shares across rotations. tests/starving.tests floods a link, with drops and rotations. A flow that a rotation puts behind older packets starts again at the back of the round when it's separated, and loses the deficit that it had saved. So rotate much less often than once a round if flows often collide.
- Exactly which packet is sent next, and exactly what each deficit is, including those of the buckets that a rotation sends to the back. Generated runs compare these with a plain version, in tests/.
- That empty buckets and unused room add little to a call's time. test/idle_room.stet compares small and large queues.
- That the hash spreads flows evenly, and that a new secret separates those that collide.

An option or a limit that's out of range, or a bucket index of yours that's too large, is checked at run time, and panics.
