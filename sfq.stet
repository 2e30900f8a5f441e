// Stochastic fair queueing: deficit round-robin over buckets that are chosen by a keyed hash.

pub module

part proofs/lemmas, proofs/runs

import ./internal/buckets {
  Buckets, Entry, bytes_bound_packets, bytes_in, bytes_in_group, copies, is_in_arrival_order,
  packets_in,
}
import ./internal/drops { are_due, drop_from_longest, remaining, spares_light_buckets }
import ./internal/fairness { Standing }
import ./internal/layout { Layout }
import ./internal/longest { Longest }
import ./internal/packets
import ./internal/rotation
import ./internal/round { Round }

pub type Flow = packets.Flow
pub type Packet = packets.Packet
pub type Drop = drops.Drop
pub type Secret = packets.Secret
pub type BucketCount = packets.BucketCount
pub type ByteCount = packets.ByteCount

// This leaves room for a backlog and a bucket index in one Int.
pub type ByteLimit = Int where 0 <= it <= 1 << 40

pub data Options {
  bucket_count: BucketCount = 1024,
  // The buckets form this many equal runs, and all of a sender's flows are in one of them.
  group_count: BucketCount = 1,
  // The bytes that each turn grants a bucket.
  quantum: ByteCount = 1514,
  // The queue sets aside room for a whole limit's worth of packets of this size.
  min_packet_size: ByteCount = 20,
  max_packet_size: ByteCount = 1514,
} where min_packet_size <= max_packet_size and bucket_count % group_count == 0

// A packet was refused, because its size is outside the range that the Options allow.
pub data BadSize { size: Size, min_packet_size: Size, max_packet_size: Size }

BadSize is Shown {
  fn text(self) -> Text {
    "a packet of {@size} bytes is outside min_packet_size {@min_packet_size} to max_packet_size {@max_packet_size}"
  }
}

pub type Queue {
  pub readonly options: Options,
  pub readonly limit: ByteLimit,
  secret: Secret,
  buckets: Buckets,
  round: Round,
  longest: Longest,
  next_arrival: Int = 0,
  // The first `drop_count` of these are the latest enqueue's report.
  report: List<Drop>,
  drop_count: Size = 0,
}
  claim @buckets.layout.bucket_count == @options.bucket_count
    and @buckets.layout.group_count == @options.group_count
  claim @buckets.lists.size == @options.bucket_count
    and @round.deficits().size == @options.bucket_count
  claim @longest.covers_all(@buckets)
  claim @drop_count <= @report.size
  // A bucket is in the round exactly when it has packets.
  claim every b in 0..@options.bucket_count { @round.line.has(b) == (@buckets.lists[b].size > 0) }
  // A bucket has only its own flows' packets, of the allowed sizes, in the order they arrived.
  claim every b in 0..@options.bucket_count {
    every entry in @buckets.lists[b] {
      belongs(entry, b, @buckets.layout, @secret, @options, @next_arrival)
    }
  }
  claim every list in @buckets.lists { is_in_arrival_order(list) }
  claim every deficit in @round.deficits() {
    deficit <= @options.quantum + @options.max_packet_size
  }
  claim @round.has_granted(@options.quantum)
  claim @buckets.total_bytes <= @limit
  claim has_room(@buckets, @report, @limit, @options)
  // The settings are the host's, and only the call that's meant to change one does.
  claim every pub method { @options == old @options }
  claim every pub method except [set_limit] { @limit == old @limit }
  claim every pub method except [rotate] { @secret == old @secret }
  claim every pub method except [enqueue] { @last_drops() == (old self).last_drops() }
  // Arrivals are numbered from 0, so the numbers can't run out early.
  claim every pub method except [enqueue] { @next_arrival == old @next_arrival }
  // Only sending moves the round on. No other call sets back a packet that stays at a head.
  claim every pub method except [dequeue, dequeue_batch] { @keeps_heads_of(old self) }
  // Nor do arrivals and drops favor one busy bucket over another.
  claim every pub method except [dequeue, dequeue_batch, rotate] {
    @round.keeps_order_of(old @round)
  }

spec fn belongs(
  entry: Entry,
  bucket: Int,
  layout: Layout,
  secret: Secret,
  options: Options,
  next_arrival: Int,
) -> Bool {
  layout.bucket_of(entry.packet.flow, secret) == bucket
    and options.min_packet_size <= entry.packet.size <= options.max_packet_size
    and entry.arrival < next_arrival
}

// Whether each packet that was at a head, and still is, has its deficit and no more ahead of it.
spec fn Queue.keeps_heads_of(self, before: Queue) -> Bool {
  every was in before.round.line {
    every bucket in @round.line {
      if @buckets.lists[bucket][0] == before.buckets.lists[was][0] {
        @round.has_kept(bucket, before.round, was)
      }
    }
  }
}

// Whether, even in the smallest packets, the pool can hold more than the limit, and the report can
// list enough to make way for the largest.
spec fn has_room(buckets: Buckets, report: [Drop], limit: Int, options: Options) -> Bool {
  buckets.capacity() * options.min_packet_size > limit
    and report.size * options.min_packet_size >= min(options.max_packet_size, limit + 1)
}

// The secret has to be unpredictable, if senders might try to collide on purpose.
pub fn Queue.new(secret: Secret, limit: ByteLimit, options: Options = Options {}) -> Queue {
  claim never panics
  claim terminates
  claim result.total_bytes() == 0 and result.limit == limit and result.options == options
  claim result.secret == secret and result.last_drops().size == 0 and result.next_arrival == 0

  layout = Layout.new(options.bucket_count, options.group_count)
  var buckets = Buckets.new(layout), report = List<Drop>()
  reserve(edit buckets, edit report, limit, options)
  Queue {
    options,
    limit,
    secret,
    buckets,
    round: Round.new(options.bucket_count),
    longest: Longest.new(options.bucket_count),
    report,
  }
}

// Makes all the room that `enqueue` can need under this limit.
fn reserve(edit buckets: Buckets, edit report: List<Drop>, limit: ByteLimit, options: Options) {
  claim never panics
  claim has_room(buckets, report, limit, options)
  claim buckets.lists == old buckets.lists and buckets.total_bytes == old buckets.total_bytes
  claim (old report).is_prefix_of(report)

  // An arriving packet joins its bucket before anything is dropped, so it needs one more slot.
  most_packets = limit / options.min_packet_size + 1
  buckets.reserve(most_packets)

  most_drops = min(options.max_packet_size.ceil_div(options.min_packet_size), most_packets)
  report.grow_to(most_drops, Drop { packet: Packet.blank(), bucket: 0 })
}

// Adds a packet to its flow's bucket, and returns how many packets were dropped to stay within the
// limit. `last_drops` lists them, and they may include this one.
pub fn Queue.enqueue(edit self, packet: Packet) -> Size fails BadSize {
  claim never allocates
  claim never frees
  claim never panics except [arrivals_ran_out]
  claim before arrivals_ran_out() { old @next_arrival == Int.max_value() }
  claim terminates
  claim @next_arrival == old @next_arrival + if succeeds { 1 } else { 0 }
  claim fails == not (@options.min_packet_size <= packet.size <= @options.max_packet_size)
  claim if fails {
    @buckets.lists == old @buckets.lists and @last_drops().size == 0
  }

  // The packet joins the tail of its bucket, and then only the reported drops change anything.
  spec joined = (old self).lists_with(packet)
  claim if succeeds {
    result == @last_drops().size and are_due(joined, @last_drops(), @limit)
  }

  claim if succeeds { @buckets.lists == remaining(joined, @last_drops()) }

  // A heavy sender can't push out the packets of a light one.
  claim if succeeds { spares_light_buckets(joined, @buckets.lists, @limit) }

  @drop_count = 0
  Options { min_packet_size, max_packet_size, .. } = @options
  if not min_packet_size <= packet.size <= max_packet_size {
    fail BadSize { size: packet.size, min_packet_size, max_packet_size }
  }

  proof bytes_bound_packets(@buckets.lists, min_packet_size)
  bucket = @bucket_of(packet.flow)
  if @buckets.is_empty(bucket) { @round.join(bucket, @options.quantum) }
  @buckets.push(bucket, Entry { packet, arrival: @next_arrival })
  @longest.raise(bucket, @buckets.bytes(bucket))
  @next_arrival = @next_arrival.checked_add(1) else arrivals_ran_out()

  spec joined_round = @round
  prove every b in old @round.line { joined_round.has_kept(b, old @round, b) }
  while @buckets.total_bytes > @limit {
    invariant @round.keeps_order_of(joined_round) and @round.has_granted(@options.quantum)
    invariant every b in @round.line {
      joined_round.line.has(b) and @round.has_kept(b, joined_round, b)
    }

    invariant @drop_count <= @report.size and @limit == old @limit and @options == old @options
    invariant @report.size == old @report.size
    invariant @buckets.total_bytes + @drop_count * min_packet_size
      <= old @buckets.total_bytes + packet.size
    invariant packets_in(@buckets.lists) + @drop_count == packets_in(old @buckets.lists) + 1
    invariant are_due(joined, @report[..@drop_count], @limit)
    invariant @buckets.lists == remaining(joined, @report[..@drop_count])
    invariant @round.deficits().size == @options.bucket_count
      and @buckets.lists.size == @options.bucket_count
    invariant every deficit in @round.deficits() { deficit <= @options.quantum + max_packet_size }
    invariant every b in 0..@options.bucket_count {
      every entry in @buckets.lists[b] {
        belongs(entry, b, @buckets.layout, @secret, @options, @next_arrival)
      }
    }

    decreases @buckets.total_bytes

    // The earlier drops came to less than the new packet's size, so the report has room for more.
    prove @drop_count * min_packet_size < max_packet_size
    drop = drop_from_longest(edit @buckets, edit @round, edit @longest)
    prove @drop_count <= packets_in(old @buckets.lists)
    prove @drop_count * min_packet_size <= @limit
    prove @drop_count < @report.size
    prove drop.packet.size >= min_packet_size
    @report[@drop_count] = drop
    @drop_count += 1
  }

  proof heads_stay_in_their_buckets(self, old self)
  proof drops.due_drops_spare_light_buckets(joined, @report[..@drop_count], @limit)
  @drop_count
}

// At a billion packets a second, this takes 292 years.
fn arrivals_ran_out() -> never { panic("a queue can number at most 2^63 packets") }

spec fn Queue.lists_with(self, packet: Packet) -> [List<Entry>] {
  bucket = @bucket_of(packet.flow)
  entry = Entry { packet, arrival: @next_arrival }
  @buckets.lists.with_item_at(bucket, @buckets.lists[bucket] + [entry])
}

// What the latest call of `enqueue` dropped, in order.
pub fn Queue.last_drops(self) -> [Drop] {
  claim never panics
  claim terminates

  @report[..@drop_count]
}

// Changes the limit, and returns what was dropped to get within it. A higher limit allocates.
pub fn Queue.set_limit(edit self, limit: ByteLimit) -> List<Drop> {
  claim never panics
  claim terminates
  claim @limit == limit and are_due(old @buckets.lists, result, limit)
  claim @buckets.lists == remaining(old @buckets.lists, result)
  claim spares_light_buckets(old @buckets.lists, @buckets.lists, limit)

  var dropped = List<Drop>()
  while @buckets.total_bytes > limit {
    invariant @round.keeps_order_of(old @round) and @round.has_granted(@options.quantum)
    invariant every b in @round.line {
      (old @round).line.has(b) and @round.has_kept(b, old @round, b)
    }

    invariant @buckets.lists == remaining(old @buckets.lists, dropped)
    invariant @report == old @report and @drop_count == old @drop_count
    invariant dropped.size + @buckets.total_bytes <= old @buckets.total_bytes
    invariant every list in @buckets.lists {
      every entry in list { entry.packet.size > 0 }
    }

    decreases @buckets.total_bytes

    dropped.push(drop_from_longest(edit @buckets, edit @round, edit @longest))
  }

  @limit = limit
  reserve(edit @buckets, edit @report, limit, @options)
  proof heads_stay_in_their_buckets(self, old self)
  proof drops.due_drops_spare_light_buckets(old @buckets.lists, dropped, limit)
  dropped
}

// Removes and returns the next packet to send, or returns none if the queue is empty.
pub fn Queue.dequeue(edit self) -> Packet? {
  claim never allocates
  claim never frees
  claim never panics
  claim terminates
  claim (result is none) == ((old self).total_bytes() == 0)
  claim if result is none { identical(self, old self) }

  // The packet was at the head of its bucket, and nothing else is removed.
  claim if result is some(packet) {
    bucket = @bucket_of(packet.flow)
    list = (old @buckets.lists)[bucket]
    list.size > 0
      and list[0].packet == packet
      and @buckets.lists == (old @buckets.lists).with_item_at(bucket, list[1..])
  }

  // It overtakes no packet of its flow, in any bucket.
  claim if result is some(packet) {
    sent = (old @buckets.lists)[@bucket_of(packet.flow)][0]
    every list in @buckets.lists {
      every entry in list {
        entry.packet.flow != packet.flow or sent.arrival <= entry.arrival
      }
    }
  }

  // Every other bucket's wait is shorter by the bytes that were sent.
  claim if result is some(packet) {
    every b in old @round.line {
      b == @bucket_of(packet.flow) or @wait(b) + packet.size <= (old self).wait(b)
    }
  }

  // Between two buckets that stay busy, only the bytes that were sent change which is owed more.
  claim if result is some(packet) { @has_charged(old self, @bucket_of(packet.flow), packet.size) }

  if @round.size == 0 { return none }
  @end_spent_turns()
  bucket = @round.current
  spec ready = self
  packet = @buckets.pop_head(bucket).packet
  @round.spend(packet.size)
  if @buckets.is_empty(bucket) { @round.leave(bucket) }
  proof sending_is_fair(self, ready, packet.size)
  packet
}

// Whether the balance between each two busy buckets has changed by just what the sender sent.
spec fn Queue.has_charged(self, before: Queue, sender: Size, bytes: Int) -> Bool {
  every a in @round.line {
    every b in @round.line {
      before.round.line.has(a)
        and before.round.line.has(b)
        and @balance(a, b)
            + (if a == sender { bytes } else { 0 })
            - (if b == sender { bytes } else { 0 })
          == before.balance(a, b)
    }
  }
}

spec fn Queue.balance(self, a: Size, b: Size) -> Int { @round.balance(a, b, @options.quantum) }

// Goes around until it's the turn of a bucket whose deficit covers its head packet.
fn Queue.end_spent_turns(edit self) {
  proved require @round.size > 0
  claim never panics
  claim terminates
  claim @round.size > 0 and identical(self, Queue { ..old self, round: @round })
  claim @can_send()
  claim every b in old @round.line { @wait(b) <= (old self).wait(b) }
  claim @has_charged(old self, 0, 0)
  claim if (old self).can_send() { identical(self, old self) }

  Options { quantum, max_packet_size, .. } = @options
  spec sizes = @buckets.lists.map(list => list.first()?.packet.size else 0)
  @round.end_spent_turns(
    quantum,
    proof_only(max_packet_size),
    proof_only(sizes),
    b => @buckets.head_size(b),
  )
}

// The most bytes that the other buckets can send before this one sends its head packet.
spec fn Queue.wait(self, bucket: Size) -> Int {
  @standing(bucket).wait(@options.bucket_count, @options.quantum, @longest_turn())
}

spec fn Queue.standing(self, bucket: Size) -> Standing {
  fairness.standing(@round, bucket, @buckets.lists.get(bucket)?.first()?.packet.size else 0)
}

spec fn Queue.longest_turn(self) -> Int { @options.quantum + @options.max_packet_size }

spec fn Queue.can_send(self) -> Bool {
  @round.size > 0
    and @round.deficits()[@round.current] >= @buckets.lists[@round.current][0].packet.size
}

// Fills `out` with the next packets to send, and returns how many. That's fewer than `out.size`
// only if the queue has run empty.
pub fn Queue.dequeue_batch(edit self, edit out: [Packet]) -> Size {
  claim same as Queue.dequeue_one_by_one
  claim never allocates
  claim never frees
  claim never panics
  claim terminates

  var sent: Size = 0
  while sent < out.size {
    invariant sent <= out.size and out.size == old out.size
    invariant identical(self, Queue.dequeue_one_by_one.after(sent).self)
    invariant out == Queue.dequeue_one_by_one.after(sent).out

    // `dequeue` changes turns, and sends any packet that empties a bucket.
    first = @dequeue() else return sent
    out[sent] = first
    sent += 1
    if @round.size == 0 { continue }

    // The rest of the turn goes in one run, and the round is charged once for it.
    bucket = @round.current
    deficit = @round.deficit(bucket)
    spec start = sent
    spec lists = @buckets.lists
    var spent: Size = 0
    while sent < out.size
        and @buckets.packets(bucket) > 1
        and spent + @buckets.head_size(bucket) <= deficit {
      invariant start <= sent <= out.size and out.size == old out.size and spent <= deficit
      invariant sent - start < lists[bucket].size
      invariant @buckets.lists == lists.with_item_at(bucket, lists[bucket][sent - start..])
      invariant out == Queue.dequeue_one_by_one.after(sent).out
      invariant identical(@buckets, Queue.dequeue_one_by_one.after(sent).self.buckets)
      invariant has_same_settings(Queue.dequeue_one_by_one.after(sent).self, old self)
      invariant Queue.dequeue_one_by_one.after(sent).self.round.has_spent(@round, spent)

      prove Queue.dequeue_one_by_one.after(sent).self.can_send()
      prove Queue.dequeue_one_by_one.reaches(sent + 1)
      packet = @buckets.pop_head(bucket).packet
      out[sent] = packet
      sent += 1
      spent += packet.size
    }

    @round.spend(spent)
    proof round.same_if_nothing_spent(Queue.dequeue_one_by_one.after(sent).self.round, @round)
  }

  sent
}

spec fn has_same_settings(a: Queue, b: Queue) -> Bool {
  identical(a.options, b.options)
    and a.limit == b.limit
    and a.secret == b.secret
    and identical(a.longest, b.longest)
    and a.next_arrival == b.next_arrival
    and a.report == b.report
    and a.drop_count == b.drop_count
}

// The plain version of `dequeue_batch`.
fn Queue.dequeue_one_by_one(edit self, edit out: [Packet]) -> Size {
  claim never panics
  claim terminates

  for sent in 0..out.size {
    packet = @dequeue() else return sent
    out[sent] = packet
  }

  out.size
}

// Changes the secret, and moves every waiting packet to its flow's new bucket, where the packets
// stand in the order they arrived. It drops nothing, and allocates while it runs.
pub fn Queue.rotate(edit self, secret: Secret) {
  claim never panics
  claim terminates
  claim @secret == secret and @buckets.total_bytes == old @buckets.total_bytes

  // Every packet is still there, with the same arrival number.
  claim every entry: Entry {
    copies(@buckets.lists, entry) == copies(old @buckets.lists, entry)
  }

  var (moves, turns) = rotation.unload(edit @buckets, @round, secret)

  moves.sort_by_int(move => move.entry.arrival)
  prove every move in moves {
    belongs(move.entry, move.target, @buckets.layout, secret, @options, @next_arrival)
  }

  rotation.load(edit @buckets, edit @longest, moves)
  rotation.carry_over(edit @round, @buckets, turns, moves, @options.quantum)
  @secret = secret
  proof heads_keep_their_turns(self, old self, turns)
}

// The bucket that a flow has under the current secret.
pub fn Queue.bucket_of(self, flow: Flow) -> Size {
  claim never panics
  claim terminates
  claim result < @options.bucket_count

  // It's in the run of its sender's group.
  claim result / (@options.bucket_count / @options.group_count) == @group_of(flow.source)

  @buckets.layout.bucket_of(flow, @secret)
}

// The group that a sender has under the current secret.
pub fn Queue.group_of(self, source: u64) -> Size {
  claim never panics
  claim terminates
  claim result < @options.group_count

  packets.sender_group(source, @secret, @options.group_count)
}

pub fn Queue.total_bytes(self) -> Size {
  claim never panics
  claim terminates
  claim result == @buckets.lists.sum(list => bytes_in(list))

  @buckets.total_bytes
}

// The bytes that are waiting in a bucket.
pub fn Queue.backlog(self, bucket: Size) -> Size {
  require bucket < @options.bucket_count
  claim never panics
  claim terminates
  claim result == bytes_in(@buckets.lists[bucket])

  @buckets.bytes(bucket)
}

// The bytes that a bucket may send in its current or next turn, or 0 if it's empty.
pub fn Queue.deficit(self, bucket: Size) -> Size {
  require bucket < @options.bucket_count
  claim never panics
  claim terminates
  claim result == @round.deficits()[bucket]
  claim result <= @options.quantum + @options.max_packet_size
  claim if @backlog(bucket) == 0 { result == 0 }

  @round.deficit(bucket)
}

// The bytes that are waiting in all of a group's buckets.
pub fn Queue.group_backlog(self, group: Size) -> Size {
  require group < @options.group_count
  claim never panics
  claim terminates
  claim result == bytes_in_group(@buckets.lists, @buckets.layout, group)

  @buckets.group_bytes(group)
}
