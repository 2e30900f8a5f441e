# sfq
Stochastic fair queueing for traffic shapers in simulated networks. It keeps one heavy sender from starving the rest, without tracking every flow. Each flow is hashed with a secret into one of a fixed number of buckets, and the buckets take turns by deficit round-robin. Rotate the secret [now and then](#how-often-to-rotate), and flows that collided separate, with their waiting packets still in order. With [groups](#groups), the link is shared by sender first, and then by flow.

Add it to your project with `stet add PATH_TO_THIS_FOLDER net/sfq`, and then:

```stet
import net/sfq { Flow, Packet, Queue }

fn main() {
  // A fixed secret makes a run repeatable. Use a random one if the senders might be hostile.
  var queue = Queue.new([1; 16], 5000)
  download = Flow { source: 1, destination: 9, source_port: 443, destination_port: 50_000 }
  call = Flow { source: 2, destination: 9, source_port: 5004, destination_port: 50_001 }

  for id, (flow, size) in [(download, 1500), (download, 1500), (download, 1500), (call, 600)] {
    _ = queue.enqueue(Packet { flow, size, id })
    for drop in queue.last_drops() { Console.print("dropped {drop.packet.id}") }
  }

  queue.rotate([2; 16])
  while queue.dequeue() is some(packet) { Console.print("sent {packet.id}") }
}
```

That prints `dropped 2`, `sent 0`, `sent 3` and `sent 1`. The queue holds no payloads, so use `id` to find yours. demo/main.stet runs a congested link before and after a rotation. Build it with `stet build demo/main.stet -o tmp/demo`.

| Call | What it does |
|-|-|
| `Queue.new(secret, limit, options)` | Makes a queue that holds at most `limit` bytes. See [how to choose it](#choosing-a-limit). The options can be left out. |
| `enqueue(packet)` | Adds a packet, and returns how many were dropped. It fails with `BadSize` if the size is outside the options' range. |
| `last_drops()` | Lists what the latest `enqueue` dropped, and from which buckets. That may include the new packet. |
| `dequeue()` | Returns the next packet to send, or none. |
| `dequeue_batch(edit out)` | Fills a buffer, such as `[Packet.blank(); 64]`, with the next packets, and returns how many. |
| `rotate(secret)` | Changes the secret, and moves the waiting packets. The package has no clock, so [you choose when](#how-often-to-rotate). |
| `set_limit(bytes)` | Changes the limit, and returns what was dropped to meet it. |
| `set_quantum(bytes)` | [Changes the quantum](#changing-the-quantum), even while packets wait. |
| `backlog(bucket)`, `deficit(bucket)`, `total_bytes()`, `bucket_of(flow)` | For monitoring. The first three are in bytes. Ask for a flow's bucket again after a rotation. |
| `group_backlog(group)`, `group_deficit(group)`, `group_of(source)` | The same for groups. An empty group's backlog and deficit are 0. |

| Field of `Options` | Default | Range |
|-|-|-|
| `bucket_count` | 1024 | 1 to 2^20 |
| `group_count` | 1 | 1 or more, and it must divide `bucket_count` |
| `quantum` | 1514 | 1 to 2^40 |
| `min_packet_size`, `max_packet_size` | 20, 1514 | 1 to 2^40 |

The limit is from 0 to 2^40. A new queue allocates:
- 64 bytes for each of the `limit / min_packet_size` packets that it might hold. With the default, a limit of 1 GB takes 3.2 GB.
- 48 bytes for each drop that one `enqueue` might report. That's about `min(max_packet_size, limit) / min_packet_size` drops, which is 76 by default. A huge `max_packet_size` takes a limit of 1 GB to 5.6 GB.
- 80 bytes for each bucket, and about 100 for each group.

However you change the limit, a queue holds **at most a quarter more than a new one with the highest limit that it has had,** apart from a small fixed amount. A new queue's pool is only address space until packets fill it, but **a raise may use all of its new memory at once,** and going from nothing to 1 GB takes over a second. A rotation briefly needs about 110 more bytes for each waiting packet. Running out of memory stops the program, so don't use a huge limit to mean "no limit", and raise `min_packet_size` if yours is very large.

In bench/main.stet, on one core, a packet takes about 40 to 70 ns to enqueue and dequeue, and up to about 100 ns when half are dropped. A rotation takes about 70 to 110 ns for each waiting packet, or 330 ns with a million of them. Several groups cost a second hash and more: with 64, a packet takes 100 to 140 ns, and with a group for each packet, a rotation takes about 250 ns for each. Those are means, and a slower machine took twice as long. The times below are from that one.

**The first drop after a calm spell is slow if there are many buckets.** To keep dequeues quick, the queue notices that a bucket has shrunk only when it next looks for the longest. So one `enqueue`, or a `set_limit` that drops, can take up to about 500 ns for each bucket that has had packets and has since shrunk, even if it's idle now. That grows with the number of flows and rotations in the spell, until it reaches the bucket count. It comes to 200 to 500 ms with 2^20 buckets, depending on the machine, 3 to 10 ms with 65,536, and under 0.05 ms with 1024.

Two choices of settings work badly:
- **A quantum far below your packet sizes** is slow when many buckets of a group are busy, or many groups are, since a packet costs up to a turn for each quantum of its size. With a quantum of 1, and 50,000 busy buckets out of 65,536, the mean dequeue takes up to about 0.4 ms for packets of up to 1514 bytes, and 6 ms for those of up to 64 KB. If they're out of 2^20, it's 0.9 ms and 20 ms, and a single call can take 100 ms.
- **A limit below [the advice](#choosing-a-limit)** lets a flood push out other flows' packets before their turn. One that's too small for a packet from each busy bucket can shut some flows out. Those with the largest packets lose first, and then those with the lowest bucket index.

## Choosing a limit
**Allow `quantum + 2 * max_packet_size` bytes for each bucket that may be busy,** with or without groups. A flow's packets pile up while the others take their turns, and its bucket needs room for them. At that limit, a steady flow that offers up to 95% of its share, and collides with nobody, loses under 1% of its packets to a flood.
- **If the quantum is below `max_packet_size`, count it as `max_packet_size`,** since a packet may then wait several rounds.
- **Count all of a group's buckets for a sender with many flows,** since drops go by bucket and not by group. With one group, that's every bucket.
- **Bursts need more.** Add the largest burst that a flow should get through, for each busy bucket. If the link takes packets in large batches, what a flow offers between two of them counts as a burst.
- **When you raise the quantum, look at the limit too.** `set_quantum` doesn't change it.

For example, with 64 buckets in a group, a flood in 1000 flows and three senders with one flow each keep 67 buckets busy. With a quantum of 64,000, the advice is 67 × (64,000 + 2 × 1514) = 4,490,876. If the three each offer a fifth of the link, the flood then gets just the 40% that they leave. A smaller limit is allowed, but at 101,438 the flood takes 93%, and the three lose 89% of their packets.

## How often to rotate
**Leave at least four rounds between rotations,** even if your flows and senders seldom collide. A rotation can send a flow or a sender to the back of its round, without the deficit that it had saved. So frequent ones favor a flood, and the more so with a large quantum.

A round gives each busy group one turn, so it sends about **`quantum` bytes for each busy group,** or with one group, for each busy bucket. If your packets are larger than the quantum, use their size in its place. Divide by the packet size to get packets, or by the link's speed to get a time. Work it out again when you change the quantum. If a sender's flows should also be fair among themselves, multiply by the number of its busy buckets, since they share its turns.

For example, six busy senders in 64 groups, with a quantum of 64,000 and packets of 1500 bytes, have a round of 6 × 64,000 / 1500 = 256 packets. If one of them floods in 1000 flows, its fair share is 17%. It gets about 18% with a rotation every 1000 packets, 23% with one every 10, and over 45% with one for each packet.

## Groups
With one group, shares go by flow, so a sender that opens 100 flows takes 96% of the link beside three that have one each. With 64 groups, it gets a quarter. The buckets form `group_count` equal runs: with 16 buckets and 4 groups, group 1 has buckets 4 to 7. A hash of the source address chooses a sender's group, and a hash of the whole flow chooses a bucket in it. The groups take turns with the same quantum, and a group's buckets take turns within its share.

```stet
import net/sfq { Flow, Options, Packet, Queue }

fn main() {
  var queue = Queue.new([1; 16], 100_000, Options { bucket_count: 1024, group_count: 64 })

  // Sender 1 has four flows, and sender 2 has one.
  for id, (source, port) in [(1, 1), (1, 2), (1, 3), (1, 4), (2, 1), (2, 1)] {
    flow = Flow { source: u64(source), destination: 9, source_port: u16(port), destination_port: 80 }
    _ = queue.enqueue(Packet { flow, size: 1500, id })
  }

  Console.print("sender 1's group holds {queue.group_backlog(queue.group_of(1))} bytes")
  while queue.dequeue() is some(packet) { Console.print("sent from {packet.flow.source}") }
}
```

That group holds 6000 bytes, and the packets leave from senders 1, 2, 1, 2, 1 and 1.

To choose how many:
- **Have about ten groups for each sender that's busy at one time.** A sender then shares its group about a tenth of the time. Senders that collide split one share by flow, until a rotation separates them.
- **Leave each group more buckets than a sender has busy flows,** if those should be fair among themselves. It has `bucket_count / group_count`. If you need both, raise `bucket_count`, but no more than you need. Idle buckets cost time as well as memory: they lengthen the first drop after a calm spell, and every packet is slower once the buckets in use don't fit in the processor's cache. With a group for every bucket, a sender's packets just leave in order.
- **Wider groups need [a higher limit](#choosing-a-limit),** since a sender with many flows keeps all of its group's buckets busy.
- **Keep one group** if shares should go by flow, as when many users are behind one address. Groups don't restrain a sender that can use many addresses.

## Changing the quantum
A slow link needs a small quantum, so that nobody waits long for a turn, and a fast one does better with a large one. When your link changes speed, call `set_quantum`. The range is 1 to 2^40, as in `Options`, and `queue.options.quantum` then shows the new one. **If you raise the quantum, look at [the limit](#choosing-a-limit) too,** or a flood may push out the other flows' packets.

```stet
import net/sfq { Flow, Options, Packet, Queue }

fn main() {
  var queue = Queue.new([1; 16], 100_000, Options { quantum: 1500 })
  for id, source in [1, 1, 1, 1, 1, 2, 2, 2] {
    flow = Flow { source: u64(source), destination: 9, source_port: 443, destination_port: 80 }
    _ = queue.enqueue(Packet { flow, size: 500, id })
  }

  _ = queue.dequeue()
  queue.set_quantum(500)  // The link has slowed down.
  while queue.dequeue() is some(packet) { Console.print("sent from {packet.flow.source}") }
}
```

Sender 1 finishes its turn of three packets, and after that each turn sends one. So the rest leave from senders 1, 1, 2, 1, 2, 1 and 2.

No packet is sent, dropped or moved, and everyone keeps their place in their round:
- **The first in each round finishes its turn with the deficit that it has.** That's the group whose turn it is, and the first bucket of each busy group. But no deficit may exceed the quantum plus `max_packet_size`, so a much smaller quantum cuts it to that, and raising the quantum again doesn't give the excess back.
- **Every other busy bucket and group** has already been granted its next quantum. That grant is exchanged for the new one, so its deficit goes up or down by the difference.

**The bounds on shares and waits are for a stretch of calls in which the quantum stays the same.** No packet is starved however often you change it, but those whose turns come while it's large get more than those whose turns come while it's small.

A change visits only the busy buckets and groups. It takes about 4 ns for each of 600 busy buckets. With 600,000 it takes about 100 ns for each, or 220 ns if each has its own group.

## What's proved
These hold for any options, limit and secrets.

**Packets and drops**
- A packet never leaves ahead of an earlier one of its flow, across any number of rotations.
- Packets are removed only by being sent or reported dropped, and none is doubled. A rotation keeps them all, and `dequeue` returns none only if the queue is empty.
- The queued bytes are never over the limit between calls. Each drop is made while they're over it, and takes the tail of the bucket with the most bytes, or of the first of those that tie.
- A bucket loses nothing if it holds no more than an equal share of the limit, among the buckets that have packets. An arriving packet counts toward its bucket.
- A batch sends the same packets, and leaves the same queue, as single dequeues do.

**Shares and waits**

These rules cover only the packets that stay in the queue. They don't promise that a sender gets its share of the link, since drops can take its packets before their turn. That happens when the limit is [small for the number of busy buckets, or for the quantum](#choosing-a-limit).
- While two groups both have packets and you don't rotate or change the quantum, neither sends over `quantum + 2 * max_packet_size` bytes more than the other, however many flows each has. The same holds for two buckets of one group. The proof doesn't count the packet that empties one of the two.
- The oldest waiting packet can't be starved, whatever you enqueue and however often you rotate or change the quantum. Only [a bounded number of bytes](#the-bound-on-a-wait) can be sent before it's sent or dropped.
- That bound also holds for any packet while it stays at the head of its bucket, if there's one group or you don't rotate. None is proved for a packet that's further back.
- With one group, a packet that's at the head of a bucket both before and after a rotation keeps that bucket's deficit, and isn't moved back in the round. With several, that holds if it shared its old group with the oldest packet of its new group.
- A packet that's the oldest in its group both before and after a rotation keeps the group's deficit too, and isn't moved back among the groups.

**Settings and monitoring**
- Only `set_limit` changes the limit, only `rotate` the secret, and only `set_quantum` the quantum, each to the one that you gave. The other options stay as you gave them.
- `set_quantum` leaves every packet, every place in a round and the report of drops as they were, and changes the deficits [just as described above](#changing-the-quantum). Setting the quantum that's in force changes nothing.
- No bucket's or group's deficit exceeds the quantum plus `max_packet_size`, and an empty one's is 0. A group's backlog is the sum of its buckets'.
- Every flow's bucket index is below the bucket count, and is one of the buckets of its sender's group. All of a flow's waiting packets are in the bucket that `bucket_of` names.

**Panics and memory**
- Every call with valid arguments returns, and `enqueue` accepts every packet of an allowed size. The exceptions are running out of memory in `new`, `set_limit` or `rotate`, and the 2^63rd packet, which panics.
- `enqueue`, `dequeue`, `dequeue_batch` and `set_quantum` never allocate or free.

### The bound on a wait
While the quantum stays the same, at most `wait` bytes are sent ahead of a packet of `size` bytes. `within` counts those from its own group, and with one group that's all of them.

```text
others(n, bytes) = (ceil(bytes / quantum) + 1) * (n - 1) * (quantum + max_packet_size)
within = others(bucket_count / group_count, size)
wait = within + others(group_count, within + size)
```

If the quantum changes during the wait, use its smallest value in `ceil(bytes / quantum)`, and its largest in `quantum + max_packet_size`. The bound is loose when few buckets are busy, or the quantum is small. proofs/runs.stet proves it, and the bounds on shares.

## What's only tested
- That the advised limit spares a steady flow. tests/limit_advice.tests draws floods and quanta, with no rotations.
- That flows and senders get fair shares across rotations. tests/starving.tests floods a link, with drops and rotations. A flow that a rotation puts behind older packets starts again at the back of the round when it's separated, and loses the deficit that it had saved. So does a sender that a rotation puts with the older packets of another group, and all its flows lose theirs. tests/rotation_advice.tests holds a flood to about its share [at the advised rate](#how-often-to-rotate).
- Exactly which packet is sent next, and exactly what each deficit is after a call other than `set_quantum`, including those of the buckets and groups that a rotation sends to the back. Generated runs compare these with a plain version, in tests/.
- That buckets, groups and room that are never used add little to a call's time. test/idle_room.stet compares small and large queues.
- The times of the first drop after a calm spell, and of a dequeue with a quantum of 1. bench/pauses.stet prints them, and test/pauses.sh fails at four times the figures above.
- The figures for memory. tests/memory.tests counts the bytes in a native build, where a large list grows in place. In a build for JavaScript, a raise may double a list's room.
- That the hashes spread flows and senders evenly, and that a new secret separates those that collide.

An option, a limit or a quantum that's out of range, or a bucket or group index of yours that's too large, is checked at run time, and panics.
