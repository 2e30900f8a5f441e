# Notes

## Rules that must always hold
These hold with any number of groups.
1. A flow's packets leave in the order they arrived, however often the secret changes.
2. Every packet of an allowed size is accepted, and none vanishes or is doubled: each one is waiting, was sent once, or was reported dropped once.
3. The queue never holds more bytes than the limit. It drops only when it's over the limit, and always from the tail of the longest bucket in the whole queue.
4. No waiting packet is starved, by a heavy sender, by any rotations or by any changes of the quantum.
5. Each turn grants the quantum that's in force at the time, and no bucket's or group's deficit exceeds the quantum plus the largest packet size.
6. While two groups both have packets and the secret and the quantum stay the same, neither sends over a quantum plus two largest packets more than the other, however many flows each has. The same holds for two buckets of one group.
7. At the limit that README.md advises, a steady flow that offers up to 95% of its share, and collides with nobody, loses under 1% of its packets to a flood, whatever the quantum.
8. Every bucket index is below the bucket count. The bucket that the package names for a flow is the one that holds its packets, and is in its sender's group.
9. A batch sends just what the same number of single dequeues would.
10. The options, the limit and the secret change only as the host says. Changing the quantum sends, drops and moves no packet, and setting the quantum that's already in force changes nothing.
11. Enqueuing and dequeuing never touch the heap.
12. Nothing is tracked for each sender or flow, and idle groups add as little to a call's time as idle buckets do.
13. However its limit has changed, a queue holds at most a quarter more memory than a new one with the highest limit that it has had, apart from a small fixed amount. Many small raises stay quick.

## Other rules
- A report of drops names the buckets that the packets were in at the time, and a later rotation doesn't change it.
- Lowering the limit gives no memory back.
- A group or a bucket that gets its first packet joins the back of its round with one quantum. It's granted the next as each of its turns ends, and forfeits what's left when it empties, by sending or by drops.
- On a dequeue, the group whose turn it is first ends its buckets' spent turns, until one bucket's deficit covers its head packet. If the group's deficit covers that packet too, it's sent, and both are charged. Otherwise the group's turn ends, its buckets stay as they now stand, and the next group tries.
- After a rotation, the packets of a bucket stand in their order of arrival, whatever their flows.
- A rotation doesn't restart the rounds. A group's place and deficit go with its oldest packet, if that's the oldest in its new group too. A bucket's go with its head packet, if that's at the head of its new bucket too, and comes from the same old group as its new group's oldest packet. Every other new group or bucket joins the back of its round with one quantum, in the order their oldest packets arrived.
- An address is a 64-bit number, so a host with IPv6 addresses has to number its nodes.
