# sfq
Stochastic fair queueing for traffic shapers in simulated networks. It keeps one heavy sender from starving the rest, without tracking every flow. Each flow is hashed with a secret into one of a fixed number of buckets, and the buckets take turns by deficit round-robin. Rotate the secret now and then, and flows that collided separate, with their waiting packets still in order.

Add it to your project with `stet add PATH_TO_THIS_FOLDER net/sfq`, and then:

```stet
import net/sfq { Flow, Packet, Queue }

fn main() {
  // A fixed secret makes a run repeatable. Use a random one if the senders might be hostile.
  var queue = Queue.new([1; 16], 5000)
  download = Flow { source: 1, destination: 9, source_port: 443, destination_port: 50_000 }
  call = Flow { source: 2, destination: 9, source_port: 5004, destination_port: 50_001 }

  for id, (flow, size) in [(download, 1500), (download, 1500), (download, 1500), (call, 600)] {
    _ = queue.enqueue(Packet { flow, size, id })
    for drop in queue.last_drops() { Console.print("dropped {drop.packet.id}") }
  }

  queue.rotate([2; 16])
  while queue.dequeue() is some(packet) { Console.print("sent {packet.id}") }
}
```

That prints `dropped 2`, `sent 0`, `sent 3` and `sent 1`. The queue holds no payloads, so use `id` to find yours. demo/main.stet runs a congested link before and after a rotation. Build it with `stet build demo/main.stet -o tmp/demo`.

| Call | What it does |
|-|-|
| `Queue.new(secret, limit, options)` | Makes a queue that holds at most `limit` bytes. The options can be left out. |
| `enqueue(packet)` | Adds a packet, and returns how many were dropped. It fails with `BadSize` if the size is outside the options' range. |
| `last_drops()` | Lists what the latest `enqueue` dropped, and from which buckets. That may include the new packet. |
| `dequeue()` | Returns the next packet to send, or none. |
| `dequeue_batch(edit out)` | Fills a buffer, such as `[Packet.blank(); 64]`, with the next packets, and returns how many. |
| `rotate(secret)` | Changes the secret, and moves the waiting packets. The package has no clock, so you choose when. |
| `set_limit(bytes)` | Changes the limit, and returns what was dropped to meet it. |
| `backlog(bucket)`, `deficit(bucket)`, `total_bytes()`, `bucket_of(flow)` | For monitoring. The first three are in bytes. |

| Field of `Options` | Default | Range |
|-|-|-|
| `bucket_count` | 1024 | 1 to 2^20 |
| `quantum` | 1514 | 1 to 2^40 |
| `min_packet_size`, `max_packet_size` | 20, 1514 | 1 to 2^40 |

The limit is from 0 to 2^40. The queue allocates 64 bytes up front for each of the `limit / min_packet_size` packets that it might hold, so raise `min_packet_size` if your limit is very large.

In bench/main.stet, on one core, a packet takes about 35 to 60 ns to enqueue and dequeue, and up to about 100 ns when half are dropped. A rotation takes about 65 ns for each waiting packet, or 340 ns with a million of them.

## What's proved
For every call that returns:
- A packet never leaves ahead of an earlier one of its flow, across any number of rotations.
- Packets are removed only by being sent or reported dropped, and none is doubled. A rotation keeps them all, and `dequeue` returns none only if the queue is empty.
- The queued bytes are never over the limit between calls. Each drop is made while they're over it, and takes the tail of a bucket with the most bytes.
- No deficit exceeds the quantum plus `max_packet_size`.
- Every flow's bucket index is below the bucket count.
- `enqueue`, `dequeue` and `dequeue_batch` never allocate or free.
- A batch sends the same packets, and leaves the same queue, as single dequeues do.

## What's only tested
- Whose turn it is, what each turn grants, and so that the buckets get fair shares. The same goes for how turns and deficits carry over a rotation, and which bucket loses a tie. Generated runs compare these with a plain version, in tests/.
- That the hash spreads flows evenly, and that a new secret separates those that collide.
- That every call ends, and that the room set aside is always enough. The room is also checked at run time, where a shortage would panic.

An option or a limit that's out of range, or a bucket index of yours that's too large, is checked at run time, and panics.
