# Notes

## Open questions about the spec
- **Is the longest bucket the one with the most bytes, or the most packets?** Bytes, since the limit and the quantum are in bytes.
- **Does an arriving packet count toward the longest bucket?** Yes. It joins its bucket first, so a heavy sender loses its own new packet, and that's reported like any other drop.
- **Where do the packets go, if enqueue can't allocate and the only limit is in bytes?** The host names its smallest packet size as well as its largest, and room is set aside for a full queue of the smallest. So nothing is ever dropped for lack of room, but a packet below that size is refused, and a limit of many gigabytes can run out of memory with nothing queued. The alternative is a second limit, in packets.
- **What is a packet's "place" in a rotation?** Its order of arrival among all the packets of its new bucket, and not only among those of its flow.
- **Whose turn and deficit does a bucket have after a rotation?** Those of its head packet, if that was at a head before, and otherwise it joins the back. Letting a separated flow keep a place near the front would serve it sooner, but frequent rotations could then starve a packet forever. The cost is that very frequent rotations favor the sender with the oldest backlog. With 4 buckets, a quantum of 300 and a rotation before every send, a flow of 1500-byte packets gets 3% of the link beside a flood of 64-byte ones. It gets 36% with a rotation every 10 sends, and 43% with the default quantum. The alternative is to keep savings with each packet, even while it's behind others.
- **Which of the buckets that tie for longest is dropped from?** The one with the lowest index. If the limit can't hold a packet for each busy bucket, the same flows then lose until the next rotation. With 40 equal flows, room for 20 packets and ten times the link's load, 16 flows send almost nothing. Taking ties in turn, or by the age of the tail, would spread the loss, but a host could no longer tell the loser from the backlogs alone.
- **Does a quantum far below the packet sizes have to be fast?** No. As in any deficit round-robin, a packet can cost a turn for each quantum of its size, though never more than a few laps of the busy buckets. The alternatives are to refuse such a quantum, or to sort the buckets by when they can next send.

## Rules that must always hold
1. A flow's packets leave in the order they arrived, however often the secret changes.
2. No packet vanishes or is doubled: each one that's accepted is waiting, was sent once, or was reported dropped once.
3. The queue never holds more bytes than the limit. It drops only when it's over the limit, and always from the tail of the longest bucket.
4. A heavy sender can't starve the other buckets, however often the secret changes. Each turn grants one quantum, and no deficit exceeds the quantum plus the largest packet size.
5. Every bucket index is below the bucket count.
6. Enqueuing and dequeuing never touch the heap.
7. A batch sends just what the same number of single dequeues would.
8. Every packet of an allowed size is accepted, and the options, the limit and the secret change only as the host says.

## Other rules
- A bucket that gets its first packet joins the back of the round with one quantum. It's granted the next as each of its turns ends, and forfeits what's left when it empties.
- Lowering the limit drops at once, by the same rule as an overflow, and gives no memory back.
- A rotation doesn't restart the round. A bucket's place in the round and its deficit go with its head packet, if that packet is at the head of its new bucket too. The other new buckets join the back with one quantum, in the order their head packets arrived.
- An address is a 64-bit number, so a host with IPv6 addresses has to number its nodes.
