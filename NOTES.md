# Notes

## Open questions about the spec
- **May the advice on the limit ask for more when the quantum is below the largest packet size?** The ticket advises the quantum plus two largest packets for each busy bucket, and also wants rule 12 to hold whatever the quantum. With a small quantum, those clash. At that limit, a steady flow of 1514-byte packets loses nearly 4% to 91 flows that flood in step, with a quantum of 1396. One that mixes 64 and 1514 bytes loses up to 20% to ten such flows, with a quantum of 3. For now the rule wins, and README.md adds that such a quantum counts as one largest packet. The alternative is the plain formula, with rule 12 only for a quantum of at least that size.

## Rules that must always hold
These hold with any number of groups.
1. A flow's packets leave in the order they arrived, however often the secret changes.
2. No packet vanishes or is doubled: each one that's accepted is waiting, was sent once, or was reported dropped once.
3. The queue never holds more bytes than the limit. It drops only when it's over the limit, and always from the tail of the longest bucket in the whole queue.
4. No waiting packet is starved, by a heavy sender, by any rotations or by any changes of the quantum. Each turn grants one quantum, and no bucket's or group's deficit exceeds the quantum plus the largest packet size.
5. Every bucket index is below the bucket count, and all of a sender's flows have buckets in that sender's group.
6. Enqueuing and dequeuing never touch the heap.
7. A batch sends just what the same number of single dequeues would.
8. Every packet of an allowed size is accepted, and the options, the limit and the secret change only as the host says.
9. While two groups both have packets and the secret and the quantum stay the same, neither sends over a quantum plus two largest packets more than the other, however many flows each has. The same holds for two buckets of one group.
10. Nothing is tracked for each sender or flow, and idle groups add as little to a call's time as idle buckets do.
11. Changing the quantum sends, drops and moves no packet, and setting the quantum that's already in force changes nothing.
12. At the limit that README.md advises, a steady flow that offers up to 95% of its share, and collides with nobody, loses under 1% of its packets to a flood, whatever the quantum.
13. Every bucket that the package names for a flow is the one that holds its packets.
14. However its limit has changed, a queue holds at most a quarter more memory than a new one with the highest limit that it has had, apart from a small fixed amount. Many small raises stay quick.

## Other rules
- The longest bucket is the one with the most bytes, and the lowest index of those that tie. An arriving packet joins its bucket first, so it may be the one that's dropped.
- A report of drops names the buckets that the packets were in at the time, and a later rotation doesn't change it.
- Lowering the limit drops at once, by the same rule as an overflow, and gives no memory back.
- A hash of the source address alone, with the secret, chooses a group. A hash of the whole flow, with the secret, chooses a bucket in that group. With one group, that second hash alone decides.
- The groups take turns in a round, and each group has its own round of its buckets. A group or a bucket that gets its first packet joins the back of its round with one quantum. It's granted the next as each of its turns ends, and forfeits what's left when it empties, by sending or by drops.
- On a dequeue, the group whose turn it is first ends its buckets' spent turns, until one bucket's deficit covers its head packet. If the group's deficit covers that packet too, it's sent, and both are charged. Otherwise the group's turn ends, its buckets stay as they now stand, and the next group tries.
- Every grant is of the quantum that's in force at the time. When it changes, everyone keeps their place. The first in each round keeps its deficit, up to the new quantum plus the largest packet size. Every other busy bucket and group has its latest grant exchanged, so its deficit goes up or down by the difference.
- After a rotation, the packets of a bucket stand in their order of arrival, whatever their flows.
- A rotation doesn't restart the groups' round. A group's place and deficit go with its oldest packet, if that's the oldest in its new group too. The other new groups join the back with one quantum, in the order their oldest packets arrived.
- In a rotation, a bucket's order and deficit go with its head packet, if that packet is at the head of its new bucket too, and comes from the same old group as its new group's oldest packet. The other new buckets join the back of their group's round with one quantum, in the order their head packets arrived.
- An address is a 64-bit number, so a host with IPv6 addresses has to number its nodes.
