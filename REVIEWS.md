# Reviews

## 2027-01-07, at 3034ec0: no bug found

### What I tried
- Two million random calls through a built caller, against a separate model of the rules in NOTES.md with its own SipHash. After each call I compared the answer, the report of drops, and every backlog and deficit. None differed. The runs had 1 to 7 groups, odd bucket counts, many ties, limits from 0, quanta from 1 to 2^40, packets of up to 2^40 bytes, refused sizes, empty batches, the same secret twice, and copies of a live queue.
- Filling, rotating, draining and dropping 2.5 million packets in 2^20 buckets, with 1, 1024 and 2^20 groups. Each took under 3 s. Raising the limit two million times took 43 ms.
- Congested links under many limits, quanta and rates of rotation.
- Quanta, limits, group counts and indexes just out of range, which all panic as README.md says.
- README.md's three examples in a new project, by `stet add`, and the demo and the benchmark.

### For the owner to decide
These all follow the rules as written, but could hurt a user. The worst is first.

1. **README.md's advice on the limit isn't enough with a large quantum,** which it now suggests for a fast link. Should the advice count the quantum too? Take 1024 buckets in 16 groups, and a link that carries 1500 bytes a tick. One sender offers 30 packets of 100 bytes a tick, over 1000 flows. Three others, each in its own group, offer a packet of 1500 bytes every fifth tick, which is less than their share. So 67 buckets are busy, and the advice asks for a limit of 67 × 1514 = 101,438. Over 100,000 ticks:

   | Limit | Quantum | The flood's share of the link | What each light sender loses |
   |-|-|-|-|
   | 101,438 | 1514 | 40% | under 1% |
   | 101,438 | 15,000 | 76% | 61% |
   | 101,438 | 64,000 | 93% | 89% |
   | 400,000 | 64,000 | 71% | about 50% |
   | 67 quanta | 15,000 or 64,000 | 40% | under 1% |

   It happens with one group too. With a flood of one flow, a limit of 30,000 and a quantum of 64,000, the three lose 31% to 54%.
2. **Lowering the quantum can cut the first's deficit,** though the ticket says that it keeps it. Going from 10,000 to 500 and straight back turned 9500 into 2014. This is the open question in NOTES.md.
3. **A limit that's too large stops the host.** `set_limit(1 << 40)` is in range, but with the default options it asks for 3.5 TB, and the program ends. README.md warns of it. Should the call fail instead?
4. **A quantum that swings in step with the turns skews the shares for good.** With two equal busy flows, setting 5000 after each packet of one and 500 after each of the other split the link 1 to 5. README.md warns of it.
5. **Some calls are slow at the extremes.** The first drop after 2.5 million packets of mixed sizes had passed through 2^20 buckets took about 260 ms, where README.md says 30 ms. With a quantum of 1, about 50,000 busy buckets and packets of up to 65,000 bytes, a dequeue took 2.5 to 5 ms, where it says 1 ms. The benchmark ran up to 1.7 times slower here than README.md's figures.

I also saw the gap that the owner has already accepted, of a limit that's below the advice. Of 20 equal flows of 1500-byte packets under a limit of 15,000, ten sent nothing at all.
