# sfq
This package is a packet queue for traffic shapers in simulated networks. It keeps one heavy sender from starving the rest, without tracking every flow, by stochastic fair queueing.

Each flow is hashed with a secret into one of a fixed number of *buckets*. The busy buckets take turns in a *round*. Each turn grants a *quantum* of bytes, and what a bucket hasn't yet spent is its *deficit*. When the queue is over its limit, it drops from the tail of the longest bucket. Flows that collide in a bucket split one share, so you *rotate* the secret now and then. They then separate, with their waiting packets still in order.

## Getting started
Add it to your project with `stet add PATH_TO_THIS_FOLDER net/sfq`. Put this program in a file, and run it with `stet run FILE`.

```stet
import net/sfq { Flow, Packet, Queue }

fn main() {
  // A fixed secret makes a run repeatable. Use a random one if the senders might be hostile.
  // This limit is far too low on purpose, to show a drop. See "Choosing a limit" for yours.
  var queue = Queue.new([1; 16], 5000)
  download = Flow { source: 1, destination: 9, source_port: 443, destination_port: 50_000 }
  call = Flow { source: 2, destination: 9, source_port: 5004, destination_port: 50_001 }

  for id, (flow, size) in [(download, 1500), (download, 1500), (download, 1500), (call, 600)] {
    _ = queue.enqueue(Packet { flow, size, id })
    for drop in queue.last_drops() { Console.print("dropped {drop.packet.id}") }
  }

  queue.rotate([2; 16])
  while queue.dequeue() is some(packet) { Console.print("sent {packet.id}") }
}
```

That prints `dropped 2`, `sent 0`, `sent 3` and `sent 1`. The queue holds no payloads, so use `id` to find yours. For a longer example, run `stet run demo/main.stet` in this folder. It shows a congested link before and after a rotation.

Every host has to [choose a limit](#choosing-a-limit) and decide [how often to rotate](#how-often-to-rotate). If a sender might open many flows, you'll also want [groups](#groups).

| Call | What it does |
|-|-|
| `Queue.new(secret, limit, options)` | Makes a queue that holds at most `limit` bytes. The options can be left out. |
| `enqueue(packet)` | Adds a packet, and returns how many were dropped. It fails with `BadSize` if the size is outside the options' range. |
| `last_drops()` | Lists what the latest `enqueue` dropped, and from which buckets. That may include the new packet. |
| `dequeue()` | Returns the next packet to send, or none. |
| `dequeue_batch(edit out)` | Fills a buffer, such as `[Packet.blank(); 64]`, with the next packets, and returns how many. |
| `rotate(secret)` | Changes the secret, and moves the waiting packets. |
| `set_limit(bytes)` | Changes the limit, and returns what was dropped to meet it. |
| `set_quantum(bytes)` | [Changes the quantum](#changing-the-quantum), even while packets wait. |
| `bucket_of(flow)`, `group_of(source)` | Name a flow's bucket and a sender's group. Ask again after a rotation. |
| `backlog(bucket)`, `deficit(bucket)`, `group_backlog(group)`, `group_deficit(group)`, `total_bytes()` | Return those amounts in bytes, for monitoring. |

| Setting | Default | Range |
|-|-|-|
| `limit` | none | 0 to 2^40 |
| `options.bucket_count` | 1024 | 1 to 2^20 |
| `options.group_count` | 1 | 1 or more, and it must divide `bucket_count` |
| `options.quantum` | 1514 | 1 to 2^40 |
| `options.min_packet_size`, `options.max_packet_size` | 20, 1514 | 1 to 2^40, and the first can't be the larger |

A setting that's out of range, or a bucket or group index that's too large, causes a panic.

## Choosing a limit
**Allow `quantum + 2 * max_packet_size` bytes for each bucket that may be busy,** with or without groups. With the default options, that's 4542 bytes for each. A flow's packets pile up while the others take their turns, and its bucket needs room for them. At that limit, a steady flow that offers up to 95% of its share, and collides with nobody, loses under 1% of its packets to a flood.
- **If the quantum is below `max_packet_size`, count it as `max_packet_size`,** since a packet may then wait several rounds.
- **Count all of a group's buckets for a sender with many flows,** since drops go by bucket and not by group. So wider groups need a higher limit, and with one group, that's every bucket.
- **Bursts need more.** Add the largest burst that a flow should get through, for each busy bucket. If the link takes packets in large batches, what a flow offers between two of them counts as a burst.
- **Don't use a huge limit to mean "no limit".** The queue sets aside [memory](#memory) for all of it, and running out of memory stops the program.

A lower limit is allowed, but it lets a flood push out other flows' packets before their turn. One that's too small for a packet from each busy bucket can shut some flows out. Those with the largest packets lose first, and then those with the lowest bucket index.

For example, with 64 buckets in a group, a flood in 1000 flows and three senders with one flow each keep 67 buckets busy. With a quantum of 64,000, the advice is 67 × (64,000 + 2 × 1514) = 4,490,876. If the three each offer a fifth of the link, the flood then gets just the 40% that they leave. At a limit of 101,438 it takes 93%, and the three lose 89% of their packets.

## How often to rotate
The package has no clock, so you choose when. **Leave at least four rounds between rotations,** even if your flows and senders seldom collide. A rotation that puts a flow behind older packets costs it its place in the round and the deficit that it had saved. The same goes for a sender, and all its flows, that's put with the older packets of another group. So frequent rotations favor a flood, and the more so with a large quantum.

A round sends about **`quantum` bytes for each busy bucket,** or with several groups, for each busy group. If your packets are larger than the quantum, use their size in its place. Divide by the packet size to get packets, or by the link's speed to get a time. If a sender's flows should also be fair among themselves, multiply by the number of its busy buckets, since they share its group's turns.

For example, six busy senders in 64 groups, with a quantum of 64,000 and packets of 1500 bytes, have a round of 6 × 64,000 / 1500 = 256 packets. If one of them floods in 1000 flows, its fair share is 17%. It gets about 18% with a rotation every 1000 packets, 23% with one every 10, and over 45% with one for each packet.

## Groups
With one group, shares go by flow, so a sender that opens 100 flows takes 96% of the link beside three that have one each. With 64 groups, it gets a quarter, since the link is shared by sender first, and then by flow.

The buckets form `group_count` equal runs: with 16 buckets and 4 groups, group 1 has buckets 4 to 7. With the secret, a hash of the source address alone chooses a sender's group, and a hash of the whole flow chooses a bucket in it. The groups take turns in a round with the same quantum, and each group's buckets have their own round within its share.

```stet
import net/sfq { Flow, Options, Packet, Queue }

fn main() {
  var queue = Queue.new([1; 16], 100_000, Options { bucket_count: 1024, group_count: 64 })

  // Sender 1 has four flows, and sender 2 has one.
  for id, (source, port) in [(1, 1), (1, 2), (1, 3), (1, 4), (2, 1), (2, 1)] {
    flow = Flow { source: u64(source), destination: 9, source_port: u16(port), destination_port: 80 }
    _ = queue.enqueue(Packet { flow, size: 1500, id })
  }

  Console.print("sender 1's group holds {queue.group_backlog(queue.group_of(1))} bytes")
  while queue.dequeue() is some(packet) { Console.print("sent from {packet.flow.source}") }
}
```

That group holds 6000 bytes, and the packets leave from senders 1, 2, 1, 2, 1 and 1.
- **Have about ten groups for each sender that's busy at one time.** A sender then shares its group about a tenth of the time. Senders that collide split one share by flow, until a rotation separates them.
- **Leave each group more buckets than a sender has busy flows,** if those should be fair among themselves. With a group for every bucket, a sender's packets just leave in order. If you need both many groups and wide ones, raise `bucket_count`, but no more than you need, since [buckets cost time](#time) as well as memory.
- **Keep one group** if shares should go by flow, as when many users are behind one address. Groups don't restrain a sender that can use many addresses.

## Changing the quantum
A slow link needs a small quantum, so that nobody waits long for a turn, and a fast one does better with a large one. When your link changes speed, call `set_quantum`, and `queue.options.quantum` then shows the new one. **Work out the limit and the time between rotations again,** since both depend on the quantum, and `set_quantum` doesn't raise the limit for you.

```stet
import net/sfq { Flow, Options, Packet, Queue }

fn main() {
  var queue = Queue.new([1; 16], 100_000, Options { quantum: 1500 })
  for id, source in [1, 1, 1, 1, 1, 2, 2, 2] {
    flow = Flow { source: u64(source), destination: 9, source_port: 443, destination_port: 80 }
    _ = queue.enqueue(Packet { flow, size: 500, id })
  }

  _ = queue.dequeue()
  queue.set_quantum(500)  // The link has slowed down.
  while queue.dequeue() is some(packet) { Console.print("sent from {packet.flow.source}") }
}
```

Sender 1 finishes its turn of three packets, and after that each turn sends one. So the rest leave from senders 1, 1, 2, 1, 2, 1 and 2.

No packet is sent, dropped or moved, and everyone keeps their place in their round:
- **The first in each round finishes its turn with the deficit that it has.** That's the group whose turn it is, and the first bucket of each busy group. But no deficit may exceed the quantum plus `max_packet_size`, so a much smaller quantum cuts it to that, and raising the quantum again doesn't give the excess back.
- **Every other busy bucket and group** has already been granted its next quantum. That grant is exchanged for the new one, so its deficit goes up or down by the difference.

Those whose turns come while the quantum is large get more than those whose turns come while it's small. So the bounds on shares and waits, below, are for a stretch of calls in which it stays the same.

## What's proved
`stet prove` shows that these rules hold for any options, limit and secrets.

**Packets and drops**
- A packet never leaves ahead of an earlier one of its flow, across any number of rotations.
- Packets are removed only by being sent or reported dropped, and none is doubled. A rotation keeps them all, and `dequeue` returns none only if the queue is empty.
- The queued bytes are never over the limit between calls. Each drop is made while they're over it, and takes the tail of the bucket with the most bytes, or of the first of those that tie.
- A bucket loses nothing if it holds no more than an equal share of the limit, among the buckets that have packets. An arriving packet counts toward its bucket.
- A batch sends the same packets, and leaves the same queue, as single dequeues do.

**Shares and waits**

These rules cover only the packets that stay in the queue. They don't promise that a sender gets its share of the link, since drops can take its packets before their turn. That's what [the advice on the limit](#choosing-a-limit) is for.
- While two groups both have packets and you don't rotate or change the quantum, neither sends over `quantum + 2 * max_packet_size` bytes more than the other, however many flows each has. The same holds for two buckets of one group. The proof doesn't count the packet that empties one of the two.
- The oldest waiting packet can't be starved, whatever you enqueue and however often you rotate or change the quantum. Only [a bounded number of bytes](#the-bound-on-a-wait) can be sent before it's sent or dropped.
- That bound also holds for any packet while it stays at the head of its bucket, if there's one group or you don't rotate. None is proved for a packet that's further back.
- With one group, a packet that's at the head of a bucket both before and after a rotation keeps that bucket's deficit, and isn't moved back in the round. With several, that holds if it shared its old group with the oldest packet of its new group.
- A packet that's the oldest in its group both before and after a rotation keeps the group's deficit too, and isn't moved back among the groups.

**Settings and monitoring**
- Only `set_limit` changes the limit, only `rotate` the secret, and only `set_quantum` the quantum, each to the one that you gave. The other options stay as you gave them.
- `set_quantum` leaves every packet, every place in a round and the report of drops as they were, and changes the deficits [just as described above](#changing-the-quantum). Setting the quantum that's in force changes nothing.
- No bucket's or group's deficit exceeds the quantum plus `max_packet_size`, and an empty one's is 0. A group's backlog is the sum of its buckets'.
- Every flow's bucket index is below the bucket count, and is one of the buckets of its sender's group. All of a flow's waiting packets are in the bucket that `bucket_of` names.

**Panics and memory**
- Every call with valid arguments returns, and `enqueue` accepts every packet of an allowed size. The exceptions are running out of memory in `new`, `set_limit` or `rotate`, and the 2^63rd packet, which panics.
- `enqueue`, `dequeue`, `dequeue_batch` and `set_quantum` never allocate or free.

### The bound on a wait
While the quantum stays the same, at most `wait` bytes are sent ahead of a packet of `size` bytes. `within` counts those from its own group, and with one group that's all of them.

```text
others(n, bytes) = (ceil(bytes / quantum) + 1) * (n - 1) * (quantum + max_packet_size)
within = others(bucket_count / group_count, size)
wait = within + others(group_count, within + size)
```

If the quantum changes during the wait, use its smallest value in `ceil(bytes / quantum)`, and its largest in `quantum + max_packet_size`. The bound is loose when few buckets are busy, or the quantum is small.

## What's only tested
`stet test --scripts` checks these.
- The advised limit spares a steady flow. tests/limit_advice.tests draws floods and quanta, with no rotations.
- Flows and senders get fair shares across rotations. tests/starving.tests floods a link, with drops and rotations, and tests/rotation_advice.tests holds a flood to about its share at the advised rate.
- The next packet to be sent, and every deficit, are exactly those that the rules in NOTES.md give. Generated runs in tests/rules.tests compare them with a plain version. Only the change that `set_quantum` makes is proved exactly.
- The hashes spread flows and senders evenly, and a new secret separates those that collide.
- A queue takes the memory that's given below. tests/memory.tests counts the bytes in a native build.
- Buckets, groups and room that are never used add little to a call's time. test/idle_room.stet compares small and large queues.
- The first drop after a calm spell, and a dequeue with a quantum of 1, take about the times below. bench/pauses.stet prints them, and test/pauses.sh fails at four times those figures.

## Memory
A new queue allocates:
- 64 bytes for each of the `limit / min_packet_size` packets that it might hold. With the default, a limit of 1 GB takes 3.2 GB, so raise `min_packet_size` if your limit is very large.
- 48 bytes for each drop that one `enqueue` might report. That's about `min(max_packet_size, limit) / min_packet_size` drops, which is 76 by default. A huge `max_packet_size` takes a limit of 1 GB to 5.6 GB.
- 80 bytes for each bucket, and about 100 for each group.

However you change the limit, a queue holds **at most a quarter more than a new one with the highest limit that it has had,** apart from a small fixed amount. That's for a native build, where a large list grows in place. In a build for JavaScript, a raise may double a list's room.

A new queue's room for packets is only address space until they fill it, but **a raise of the limit may use all of its new memory at once.** A rotation briefly needs about 110 more bytes for each waiting packet.

## Time
The times come from one core of each of two machines. The slower took about twice as long as the faster.

### Typical calls, on the faster machine
These are the means that bench/main.stet prints.

| Work | Time |
|-|-|
| Enqueuing and dequeuing a packet | 40 to 70 ns, or up to 100 ns when half are dropped |
| The same with 64 groups, which need a second hash | 100 to 140 ns |
| A rotation, for each waiting packet | 70 to 110 ns, or 330 ns with a million of them |
| The same with a group for each packet | 250 ns |
| A change of the quantum, for each busy bucket | 4 ns with 600 of them, or 100 ns with 600,000 |
| The same with 600,000 that each have their own group | 220 ns |

Every packet is slower once the buckets in use don't fit in the processor's cache.

### The slowest calls, on the slower machine
**The first drop after a calm spell is slow if there are many buckets.** To keep dequeues quick, the queue notices that a bucket has shrunk only when it next looks for the longest. So one `enqueue`, or a `set_limit` that drops, can take up to about 500 ns for each bucket that has had packets and has since shrunk, even if it's idle now. That grows with the number of flows and rotations in the spell, until it reaches the bucket count. It comes to under 0.05 ms with 1024 buckets, 3 to 10 ms with 65,536, and up to 500 ms with 2^20, where a faster machine took 200 ms.

**A quantum far below your packet sizes is slow** when many buckets of a group are busy, or many groups are, since a packet costs up to a turn for each quantum of its size. With a quantum of 1 and 50,000 busy buckets, the mean dequeue takes up to the times in this table, and a single call can take 100 ms.

| `bucket_count` | Packets of up to 1514 bytes | Packets of up to 64 KB |
|-|-|-|
| 65,536 | 0.4 ms | 6 ms |
| 2^20 | 0.9 ms | 20 ms |

**A large raise of the limit is slow.** Going from nothing to 1 GB takes over a second.

## Which file does what
Start with sfq.stet, which has every call that a host makes. To read a file without its claims and proof steps, run `stet doc FILE --code`.

| File | What it does |
|-|-|
| internal/packets.stet, layout.stet | Define packets and flows, and hash a flow to its group and its *seat*, which is a bucket's position in its group. |
| internal/buckets.stet, memory.stet | Hold the waiting packets in one pool, and grow it. |
| internal/drops.stet, longest.stet | Drop a packet, and find the longest bucket to drop it from. |
| internal/round.stet, groups.stet | Decide whose turn it is. The first is one round, and the second joins the groups' round to their buckets' rounds. |
| internal/rotation.stet, carry_over.stet | Carry out a rotation. The first moves the packets, and the second then remakes the rounds. |
| proofs/, internal/proofs/ | Define the terms that the claims use, and hold the lemmas. proofs/runs.stet proves the bounds on shares and waits. |
| sfq.tests, tests/, test/ | Test a whole queue. The last has scripts that run a built one. Other .tests files test the module beside them. |
| NOTES.md | Lists the rules that must always hold, and the exact rules for turns. |
