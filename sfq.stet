// Stochastic fair queueing: deficit round-robin over groups, and then over each group's buckets.
// Keyed hashes choose a group for each sender, and a bucket in it for each flow.

pub module

part proofs/specs, proofs/lemmas, proofs/runs

import ./internal/buckets {
  Buckets, Entry, bytes_bound_packets, bytes_in, bytes_in_group, copies, is_in_arrival_order,
  packets_in,
}
import ./internal/drops { are_due, drop_from_longest, remaining, spares_light_buckets }
import ./internal/groups { Groups, head_size }
import ./internal/layout { Layout }
import ./internal/longest { Longest }
import ./internal/memory
import ./internal/packets
import ./internal/proofs/fairness { Quanta }
import ./internal/rotation { Move, Oldest, Turn }

pub type Flow = packets.Flow
pub type Packet = packets.Packet
pub type Drop = drops.Drop
pub type Secret = packets.Secret
pub type BucketCount = packets.BucketCount
pub type ByteCount = packets.ByteCount

// A limit on the bytes in a queue, from 0 to 2^40.
pub type ByteLimit = Int where 0 <= it <= packets.max_bytes

pub data Options {
  bucket_count: BucketCount = 1024,
  // The buckets form this many equal runs, and all of a sender's flows are in one of them.
  group_count: BucketCount = 1,
  // The bytes that each turn grants a bucket or a group.
  quantum: ByteCount = 1514,
  // The queue sets aside room for a whole limit's worth of packets of this size.
  min_packet_size: ByteCount = 20,
  max_packet_size: ByteCount = 1514,
} where min_packet_size <= max_packet_size and bucket_count % group_count == 0

// A packet was refused, because its size is outside the range that the Options allow.
pub data BadSize { size: Size, min_packet_size: Size, max_packet_size: Size }

BadSize is Shown {
  fn text(self) -> Text {
    "a packet of {@size} bytes is outside min_packet_size {@min_packet_size} to max_packet_size {@max_packet_size}"
  }
}

pub type Queue {
  pub readonly options: Options,
  pub readonly limit: ByteLimit,
  secret: Secret,
  buckets: Buckets,
  groups: Groups,
  longest: Longest,
  oldest: Oldest,
  next_arrival: Int = 0,
  // The first `drop_count` of these are the latest enqueue's report.
  report: List<Drop>,
  drop_count: Size = 0,
}
  claim @buckets.layout.bucket_count == @options.bucket_count
    and @buckets.layout.group_count == @options.group_count
  claim @groups.layout == @buckets.layout
    and @groups.quantum == @options.quantum
    and @groups.largest == @options.max_packet_size
  claim @oldest.from.size == @options.group_count and @oldest.to.size == @options.group_count
  claim @longest.covers_all(@buckets)
  claim @drop_count <= @report.size
  claim @groups.serves(@buckets.lists)
  // A bucket has only its own flows' packets, of the allowed sizes, in the order they arrived.
  claim every b in 0..@options.bucket_count {
    every entry in @buckets.lists[b] {
      belongs(entry, b, @buckets.layout, @secret, @options, @next_arrival)
    }
  }
  claim every list in @buckets.lists { is_in_arrival_order(list) }
  claim @buckets.total_bytes <= @limit
  claim has_capacity(@buckets, @report, @limit, @options)
  // The settings are the host's, and only the call that's meant to change one does.
  claim every pub method except [set_quantum] { @options == old @options }
  claim every pub method except [set_limit] { @limit == old @limit }
  claim every pub method except [rotate] { @secret == old @secret }
  claim every pub method except [enqueue] { @last_drops() == (old self).last_drops() }
  // Arrivals are numbered from 0, so the numbers can't run out early.
  claim every pub method except [enqueue] { @next_arrival == old @next_arrival }
  // Arrivals and drops set back no busy bucket or group, and favor none over another.
  claim every pub method except [dequeue, dequeue_batch, rotate, set_quantum] {
    @groups.keeps_turns_of(old @groups)
  }

// The secret has to be unpredictable, if senders might try to collide on purpose. README.md says
// how high the limit should be, so that a flood can't push out the other flows' packets.
pub fn Queue.new(secret: Secret, limit: ByteLimit, options: Options = Options {}) -> Queue {
  claim never panics
  claim terminates
  claim result.total_bytes() == 0 and result.limit == limit and result.options == options
  claim result.secret == secret and result.last_drops().size == 0 and result.next_arrival == 0

  layout = Layout.new(options.bucket_count, options.group_count)
  var buckets = Buckets.new(layout), report = List<Drop>()
  reserve(edit buckets, edit report, limit, options)
  Queue {
    options,
    limit,
    secret,
    buckets,
    groups: Groups.new(layout, options.quantum, options.max_packet_size),
    longest: Longest.new(options.bucket_count),
    oldest: Oldest.new(options.group_count),
    report,
  }
}

// Makes all the room that `enqueue` can need under this limit. It's inline because a call would
// add about a tenth to the time of a small raise.
inline fn reserve(
  edit buckets: Buckets,
  edit report: List<Drop>,
  limit: ByteLimit,
  options: Options,
) {
  claim never panics
  claim has_capacity(buckets, report, limit, options)
  claim buckets.lists == old buckets.lists and buckets.total_bytes == old buckets.total_bytes
  claim (old report).is_prefix_of(report)

  // An arriving packet joins its bucket before anything is dropped, so it needs one more slot.
  most_packets = limit / options.min_packet_size + 1
  buckets.reserve(most_packets)

  most_drops = min(options.max_packet_size.ceil_div(options.min_packet_size), most_packets)
  memory.grow(edit report, most_drops, Drop { packet: Packet.blank(), bucket: 0 })
}

// Adds a packet to its flow's bucket, and returns how many packets were dropped to stay within the
// limit. `last_drops` lists them, and they may include this one.
pub fn Queue.enqueue(edit self, packet: Packet) -> Size fails BadSize {
  claim never allocates
  claim never frees
  claim never panics except [arrivals_ran_out]
  claim before arrivals_ran_out() { old @next_arrival == Int.max_value() }
  claim terminates
  claim @next_arrival == old @next_arrival + if succeeds { 1 } else { 0 }
  claim fails == not (@options.min_packet_size <= packet.size <= @options.max_packet_size)
  claim if fails {
    @buckets.lists == old @buckets.lists and @last_drops().size == 0
  }

  // The packet joins the tail of its bucket, and then only the reported drops change anything.
  spec joined = (old self).lists_with(packet)
  claim if succeeds {
    result == @last_drops().size and are_due(joined, @last_drops(), @limit)
  }

  claim if succeeds { @buckets.lists == remaining(joined, @last_drops()) }

  // A heavy sender can't push out the packets of a light one.
  claim if succeeds { spares_light_buckets(joined, @buckets.lists, @limit) }

  @drop_count = 0
  Options { min_packet_size, max_packet_size, .. } = @options
  if not min_packet_size <= packet.size <= max_packet_size {
    fail BadSize { size: packet.size, min_packet_size, max_packet_size }
  }

  proof bytes_bound_packets(@buckets.lists, min_packet_size)
  bucket = @bucket_of(packet.flow)
  if @buckets.is_empty(bucket) { @groups.join(bucket) }
  @buckets.push(bucket, Entry { packet, arrival: @next_arrival })
  @longest.raise(bucket, @buckets.bytes(bucket))
  @next_arrival = @next_arrival.checked_add(1) else arrivals_ran_out()

  while @buckets.total_bytes > @limit {
    invariant @groups.keeps_turns_of(old @groups) and @groups.serves(@buckets.lists)
    invariant @drop_count <= @report.size and @limit == old @limit and @options == old @options
    invariant @report.size == old @report.size
    invariant @buckets.total_bytes + @drop_count * min_packet_size
      <= old @buckets.total_bytes + packet.size
    invariant packets_in(@buckets.lists) + @drop_count == packets_in(old @buckets.lists) + 1
    invariant are_due(joined, @report[..@drop_count], @limit)
    invariant @buckets.lists == remaining(joined, @report[..@drop_count])
    invariant every b in 0..@options.bucket_count {
      every entry in @buckets.lists[b] {
        belongs(entry, b, @buckets.layout, @secret, @options, @next_arrival)
      }
    }

    decreases @buckets.total_bytes

    // The earlier drops came to less than the new packet's size, so the report has room for more.
    prove @drop_count * min_packet_size < max_packet_size
    spec earlier = @groups
    drop = drop_from_longest(edit @buckets, edit @groups, edit @longest)
    proof groups.turns_stay_kept(@groups, earlier, old @groups)
    prove @drop_count <= packets_in(old @buckets.lists)
    prove @drop_count * min_packet_size <= @limit
    prove @drop_count < @report.size
    prove drop.packet.size >= min_packet_size
    @report[@drop_count] = drop
    @drop_count += 1
  }

  proof drops.due_drops_spare_light_buckets(joined, @report[..@drop_count], @limit)
  @drop_count
}

// At a billion packets a second, this takes 292 years.
fn arrivals_ran_out() -> never { panic("a queue can number at most 2^63 packets") }

// What the latest call of `enqueue` dropped, in order.
pub fn Queue.last_drops(self) -> [Drop] {
  claim never panics
  claim terminates

  @report[..@drop_count]
}

// Changes the limit, and returns what was dropped to get within it. A higher limit allocates,
// and may use all of its new memory at once. The queue holds at most a quarter more than a new one
// with the highest limit that it has had.
pub fn Queue.set_limit(edit self, limit: ByteLimit) -> List<Drop> {
  claim never panics
  claim terminates
  claim @limit == limit and are_due(old @buckets.lists, result, limit)
  claim @buckets.lists == remaining(old @buckets.lists, result)
  claim spares_light_buckets(old @buckets.lists, @buckets.lists, limit)

  var dropped = List<Drop>()
  while @buckets.total_bytes > limit {
    invariant @groups.keeps_turns_of(old @groups) and @groups.serves(@buckets.lists)
    invariant @buckets.lists == remaining(old @buckets.lists, dropped)
    invariant @report == old @report and @drop_count == old @drop_count
    invariant dropped.size + @buckets.total_bytes <= old @buckets.total_bytes
    invariant every list in @buckets.lists {
      every entry in list { entry.packet.size > 0 }
    }

    decreases @buckets.total_bytes

    spec earlier = @groups
    dropped.push(drop_from_longest(edit @buckets, edit @groups, edit @longest))
    proof groups.turns_stay_kept(@groups, earlier, old @groups)
  }

  @limit = limit
  reserve(edit @buckets, edit @report, limit, @options)
  proof drops.due_drops_spare_light_buckets(old @buckets.lists, dropped, limit)
  dropped
}

// Changes the quantum, and keeps everyone's place and savings. The first in each round finishes its
// turn with the deficit that it has, up to the new quantum plus `max_packet_size`. Every other busy
// bucket and group has its latest grant exchanged for the new quantum.
//
// The bounds on shares and waits are for a stretch of calls in which the quantum stays the same. A
// larger quantum needs a higher limit, as README.md says, and this doesn't raise it.
pub fn Queue.set_quantum(edit self, quantum: ByteCount) {
  claim never allocates
  claim never frees
  claim never panics
  claim terminates
  claim @options == Options { ..old @options, quantum }
  claim identical(@buckets, old @buckets) and @groups.has_changed_quantum(old @groups)
  claim if quantum == old @options.quantum { identical(self, old self) }

  @groups.set_quantum(quantum)
  @options.quantum = quantum
}

// Removes and returns the next packet to send, or returns none if the queue is empty.
pub fn Queue.dequeue(edit self) -> Packet? {
  claim never allocates
  claim never frees
  claim never panics
  claim terminates
  claim (result is none) == ((old self).total_bytes() == 0)
  claim if result is none { identical(self, old self) }

  // The packet was at the head of its bucket, and nothing else is removed.
  claim if result is some(packet) {
    bucket = @bucket_of(packet.flow)
    list = (old @buckets.lists)[bucket]
    list.size > 0
      and list[0].packet == packet
      and @buckets.lists == (old @buckets.lists).with_item_at(bucket, list[1..])
  }

  // It overtakes no packet of its flow, in any bucket.
  claim if result is some(packet) {
    sent = (old @buckets.lists)[@bucket_of(packet.flow)][0]
    every list in @buckets.lists {
      every entry in list {
        entry.packet.flow != packet.flow or sent.arrival <= entry.arrival
      }
    }
  }

  // Every other bucket's wait is shorter by the bytes that were sent.
  claim if result is some(packet) {
    every b in 0..@options.bucket_count {
      every quanta: Quanta {
        if (old @groups).has(b) and b != @bucket_of(packet.flow) and quanta.has(@options.quantum) {
          @wait(b, quanta) + packet.size <= (old self).wait(b, quanta)
        }
      }
    }
  }

  // Between two groups that stay busy, or two buckets of a group, only the bytes that were sent
  // change which is owed more.
  claim if result is some(packet) {
    @groups.has_charged(old @groups, @bucket_of(packet.flow), packet.size)
  }

  // In the middle of a turn, it only takes the packet and charges for it. A batch relies on that.
  claim if (old self).can_send() and (old @buckets).packets((old @groups).current()) > 1 {
    bucket = (old @groups).current()
    result == (old @buckets.lists)[bucket][0].packet
      and identical(@buckets, (old @buckets).without_head(bucket))
      and @groups.has_spent(old @groups, head_size(old @buckets.lists, bucket))
  }

  if @groups.group_round.size == 0 { return none }
  @groups.end_spent_turns(@buckets)
  bucket = @groups.current()
  spec ready = @groups
  packet = @buckets.pop_head(bucket).packet
  @groups.spend(packet.size)
  spec spent = @groups
  if @buckets.is_empty(bucket) { @groups.leave(bucket) }
  proof groups.sending_is_fair(@groups, spent, ready, old @groups, old @buckets.lists, packet.size)
  packet
}

// Fills `out` with the next packets to send, and returns how many. That's fewer than `out.size`
// only if the queue has run empty.
pub fn Queue.dequeue_batch(edit self, edit out: [Packet]) -> Size {
  claim same as Queue.dequeue_one_by_one
  claim never allocates
  claim never frees
  claim never panics
  claim terminates

  var sent: Size = 0
  while sent < out.size {
    invariant sent <= out.size and out.size == old out.size
    invariant identical(self, Queue.dequeue_one_by_one.after(sent).self)
    invariant out == Queue.dequeue_one_by_one.after(sent).out

    // `dequeue` changes turns, and sends any packet that empties a bucket.
    first = @dequeue() else return sent
    out[sent] = first
    sent += 1
    if @groups.group_round.size == 0 { continue }

    // The rest of the turn goes in one run, and the rounds are charged once for it.
    bucket = @groups.current()
    allowance = @groups.allowance()
    spec start = sent
    spec lists = @buckets.lists
    var spent: Size = 0
    while sent < out.size
        and @buckets.packets(bucket) > 1
        and spent + @buckets.head_size(bucket) <= allowance {
      invariant start <= sent <= out.size and out.size == old out.size and spent <= allowance
      invariant sent - start < lists[bucket].size
      invariant @buckets.lists == lists.with_item_at(bucket, lists[bucket][sent - start..])
      invariant out == Queue.dequeue_one_by_one.after(sent).out
      invariant identical(@buckets, Queue.dequeue_one_by_one.after(sent).self.buckets)
      invariant differ_only_in_buckets_and_groups(
        Queue.dequeue_one_by_one.after(sent).self,
        old self,
      )
      invariant Queue.dequeue_one_by_one.after(sent).self.groups.has_spent(@groups, spent)

      spec plain = Queue.dequeue_one_by_one.after(sent).self
      proof groups.turn_goes_on(plain.groups, @groups, spent, @buckets.lists)
      prove plain.can_send()
      prove Queue.dequeue_one_by_one.reaches(sent + 1)
      spec earlier = @buckets
      packet = @buckets.pop_head(bucket).packet
      prove identical(@buckets, earlier.without_head(bucket))
      spec next = Queue.dequeue_one_by_one.after(sent + 1).self
      prove identical(next.buckets, @buckets)
      prove next.groups.has_spent(plain.groups, packet.size)
      proof groups.spending_adds_up(next.groups, plain.groups, @groups, spent, packet.size)
      out[sent] = packet
      sent += 1
      spent += packet.size
    }

    spec unspent = @groups
    @groups.spend(spent)
    proof groups.same_if_spent_alike(
      Queue.dequeue_one_by_one.after(sent).self.groups,
      @groups,
      unspent,
      spent,
    )
  }

  sent
}

// The plain version of `dequeue_batch`.
fn Queue.dequeue_one_by_one(edit self, edit out: [Packet]) -> Size {
  claim never panics
  claim terminates

  for sent in 0..out.size {
    packet = @dequeue() else return sent
    out[sent] = packet
  }

  out.size
}

// Changes the secret, and moves every waiting packet to its flow's new bucket, where the packets
// stand in the order they arrived. It drops nothing, and allocates while it runs.
//
// Frequent rotations favor a flood, so leave at least four rounds between them. A round is about a
// quantum of bytes for each busy group, or with one group, for each busy bucket.
pub fn Queue.rotate(edit self, secret: Secret) {
  claim never panics
  claim terminates
  claim @secret == secret and @buckets.total_bytes == old @buckets.total_bytes

  // Every packet is still there, with the same arrival number.
  claim every entry: Entry {
    copies(@buckets.lists, entry) == copies(old @buckets.lists, entry)
  }

  // The oldest packets take their turns with them.
  claim @keeps_heads_of(old self)

  // The packets move first. Each busy bucket leaves a note of its turn.
  order = @groups.order()
  spec busy = order
  var (moves, turns) =
    rotation.unload(edit @buckets, order, @groups.bucket_rounds, proof_only(@secret), secret)
  proof groups.turns_follow_order(turns, busy, @groups, old @buckets.lists)

  moves.sort_by_int(move => move.entry.arrival)
  prove every move in moves {
    belongs(move.entry, move.target, @buckets.layout, secret, @options, @next_arrival)
  }

  rotation.load(edit @buckets, edit @longest, moves)
  proof groups.every_group_moves(turns, moves, @groups, old @buckets.lists)

  // The turns then follow the oldest packets.
  @oldest.find(moves, @buckets.layout)
  @groups.carry_over(@buckets, turns, moves, @oldest)
  @secret = secret
  proof moves_fill_the_queue(self, old self, moves)
  proof heads_keep_their_turns(self, old self, turns, moves)
}

// The bucket that a flow has under the current secret.
pub fn Queue.bucket_of(self, flow: Flow) -> Size {
  claim never panics
  claim terminates
  claim result < @options.bucket_count

  // No other bucket holds any of the flow's packets.
  claim every b in 0..@options.bucket_count {
    every entry in @buckets.lists[b] { entry.packet.flow != flow or b == result }
  }

  // It's in the run of its sender's group.
  claim result / (@options.bucket_count / @options.group_count) == @group_of(flow.source)

  proof layout_follows_options(self)
  proof layout.groups_are_runs(@buckets.layout, @buckets.layout.bucket_of(flow, @secret))
  @buckets.layout.bucket_of(flow, @secret)
}

// The group that a sender has under the current secret.
pub fn Queue.group_of(self, source: u64) -> Size {
  claim never panics
  claim terminates
  claim result < @options.group_count

  packets.sender_group(source, @secret, @options.group_count)
}

pub fn Queue.total_bytes(self) -> Size {
  claim never panics
  claim terminates
  claim result == @buckets.lists.sum(list => bytes_in(list))

  @buckets.total_bytes
}

// The bytes that are waiting in a bucket.
pub fn Queue.backlog(self, bucket: Size) -> Size {
  require bucket < @options.bucket_count
  claim never panics
  claim terminates
  claim result == bytes_in(@buckets.lists[bucket])

  @buckets.bytes(bucket)
}

// The bytes that a bucket may send in its current or next turn, or 0 if it's empty.
pub fn Queue.deficit(self, bucket: Size) -> Size {
  require bucket < @options.bucket_count
  claim never panics
  claim terminates
  spec layout = @buckets.layout
  claim result == @groups.bucket_rounds[layout.group_of(bucket)].deficits()[layout.seat_of(bucket)]
  claim result <= @options.quantum + @options.max_packet_size
  claim if @backlog(bucket) == 0 { result == 0 }

  @groups.deficit(bucket)
}

// The bytes that are waiting in all of a group's buckets.
pub fn Queue.group_backlog(self, group: Size) -> Size {
  require group < @options.group_count
  claim never panics
  claim terminates
  claim result == bytes_in_group(@buckets.lists, @buckets.layout, group)
  claim (result > 0) == @groups.group_round.line.has(group)

  proof backlog_shows_group(self, group)
  @buckets.group_bytes(group)
}

// The bytes that a group may send in its current or next turn, or 0 if it's empty.
pub fn Queue.group_deficit(self, group: Size) -> Size {
  require group < @options.group_count
  claim never panics
  claim terminates
  claim result == @groups.group_round.deficits()[group]
  claim result <= @options.quantum + @options.max_packet_size
  claim if @group_backlog(group) == 0 { result == 0 }

  @groups.group_round.deficit(group)
}
