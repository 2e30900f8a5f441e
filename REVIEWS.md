# Reviews

## 2027-01-07, at 3034ec0: no bug found

### What I tried
- Two million random calls through a built caller, against a separate model of the rules in NOTES.md with its own SipHash. After each call I compared the answer, the report of drops, and every backlog and deficit. None differed. The runs had 1 to 7 groups, odd bucket counts, many ties, limits from 0, quanta from 1 to 2^40, packets of up to 2^40 bytes, refused sizes, empty batches, the same secret twice, and copies of a live queue.
- Filling, rotating, draining and dropping 2.5 million packets in 2^20 buckets, with 1, 1024 and 2^20 groups. Each took under 3 s. Raising the limit two million times took 43 ms.
- Congested links under many limits, quanta and rates of rotation.
- Quanta, limits, group counts and indexes just out of range, which all panic as README.md says.
- README.md's three examples in a new project, by `stet add`, and the demo and the benchmark.

### For the owner to decide
These all follow the rules as written, but could hurt a user. The worst is first.

1. **README.md's advice on the limit isn't enough with a large quantum,** which it now suggests for a fast link. Should the advice count the quantum too? Take 1024 buckets in 16 groups, and a link that carries 1500 bytes a tick. One sender offers 30 packets of 100 bytes a tick, over 1000 flows. Three others, each in its own group, offer a packet of 1500 bytes every fifth tick, which is less than their share. So 67 buckets are busy, and the advice asks for a limit of 67 × 1514 = 101,438. Over 100,000 ticks:

   | Limit | Quantum | The flood's share of the link | What each light sender loses |
   |-|-|-|-|
   | 101,438 | 1514 | 40% | under 1% |
   | 101,438 | 15,000 | 76% | 61% |
   | 101,438 | 64,000 | 93% | 89% |
   | 400,000 | 64,000 | 71% | about 50% |
   | 67 quanta | 15,000 or 64,000 | 40% | under 1% |

   It happens with one group too. With a flood of one flow, a limit of 30,000 and a quantum of 64,000, the three lose 31% to 54%.
2. **Lowering the quantum can cut the first's deficit,** though the ticket says that it keeps it. Going from 10,000 to 500 and straight back turned 9500 into 2014. This is the open question in NOTES.md.
3. **A limit that's too large stops the host.** `set_limit(1 << 40)` is in range, but with the default options it asks for 3.5 TB, and the program ends. README.md warns of it. Should the call fail instead?
4. **A quantum that swings in step with the turns skews the shares for good.** With two equal busy flows, setting 5000 after each packet of one and 500 after each of the other split the link 1 to 5. README.md warns of it.
5. **Some calls are slow at the extremes.** The first drop after 2.5 million packets of mixed sizes had passed through 2^20 buckets took about 260 ms, where README.md says 30 ms. With a quantum of 1, about 50,000 busy buckets and packets of up to 65,000 bytes, a dequeue took 2.5 to 5 ms, where it says 1 ms. The benchmark ran up to 1.7 times slower here than README.md's figures.

I also saw the gap that the owner has already accepted, of a limit that's below the advice. Of 20 equal flows of 1500-byte packets under a limit of 15,000, ten sent nothing at all.

## 2027-01-07, at 9809236: no bug found

This review looked where the one above didn't. That one's five points still stand.

### What I tried
- README.md's bounds, in 60 million random calls on small queues with drops and rotations. The bound on shares held even when I counted the packet that empties a bucket or a group, which the proof leaves out. The formula for a wait held wherever README.md promises it.
- Congested links, with quanta from 1 to 64,000, and from no rotations to one for each packet. README.md's examples of shares with and without groups came out as it says, to within a point.
- The hashes, with counted secrets, addresses that differ only in their high bits, and swapped addresses or ports. Flows spread evenly, and a collision under one secret made one under the next no likelier.
- The same 300,000 calls in optimized, development, JavaScript and WebAssembly builds, with sizes and quanta of up to 2^40. A checksum of the answers, backlogs and deficits was the same in all four.
- A host that imports the package: a chain of 100 queues, queues in a Map, offering dropped packets again, and options read from JSON, where bad ones are refused. `stet prove deps` passes there, without the saved proofs, and `stet release` passes in a clean clone.
- Times as one setting changes, rotating two million packets in five orders of arrival, and memory. Only the small quanta that README.md warns of were slow, and 200,000 rotations leaked nothing.

### For the owner to decide
None of these breaks a rule, but each could hurt a user. The worst is first.

1. **Callers can see a `Flow.bucket` that's wrong for a queue with groups.** README.md doesn't mention it, but `stet doc` lists it with no comment. Make a queue with the secret `[1; 16]`, 1024 buckets and 64 groups, and enqueue 100 bytes from source 1 to destination 9, with both ports 1. `flow.bucket([1; 16], 1024)` returns 1011, whose backlog is 0, and the packet is in bucket 831, as `queue.bucket_of(flow)` says. The two differed for 9994 of 10,000 senders. Should it be hidden?
2. **Frequent rotations favor a flood when the quantum is large, even with ten groups for each sender.** README.md says to rotate rarely "if flows or senders often collide", and a reader who follows its advice on groups may think that theirs don't. Take 1024 buckets in 64 groups, a limit of 1,500,000, and packets of 1500 bytes. For each packet that the link carries, one sender offers 2 over 1000 flows, and five others offer 0.3 each in one flow. A fair share is 17%. Over 10,000 packets, the flood got:

   | Packets sent between rotations | Quantum of 1514 | 15,000 | 64,000 |
   |-|-|-|-|
   | 100 | 17% | 17% | 18% |
   | 10 | 18% | 18% | 24% |
   | 1 | 19% | 27% | 48% |

   They can also hold up a light sender at the head of its own bucket, where no bound is proved. With 1000 buckets in 4 groups, a quantum of 100, a limit of 100,000 and a rotation after every 100 bytes, a packet of 1500 bytes waited while about 100,000 bytes of a flood were sent. With no rotations, the worst was about 1400.
3. **Memory can differ from README.md's figure.** Should it say so?
   - Raising the limit by 100 bytes, from 1 GB, took the address space from 3.2 GB to 6.4 GB. That matters only where it's capped.
   - A queue that's made with a limit of 1 GB uses under 1 MB until it fills. One that's raised to it from 1000 uses all 3.2 GB at once, and the call took 0.8 s.
   - A huge `max_packet_size` adds room for the report of drops. With 2^40, a limit of 100 MB reserved 560 MB, and not 320 MB.
