// Whose turn it is. The groups take turns in one round, and each has a round of its own buckets.

import ./buckets { Buckets, Entry }
import ./fairness
import ./layout { Layout }
import ./packets { ByteCount }
import ./rotation { Move, Oldest, Turn }
import ./round { Round }

pub type Groups {
  pub readonly layout: Layout,
  pub readonly quantum: ByteCount,
  // The largest size that a packet may have.
  pub readonly largest: ProofOnly<ByteCount>,
  pub readonly round: Round,
  // Each group's round of its buckets, which it knows by their seats.
  pub readonly rounds: List<Round>,
}
  claim @rounds.size == @layout.group_count and @round.deficits().size == @layout.group_count
  claim every round in @rounds { round.deficits().size == @layout.width }
  // A group is in the round exactly when one of its buckets is in its own.
  claim every g in 0..@rounds.size { @round.line.has(g) == (@rounds[g].size > 0) }
  claim @round.is_sound(@quantum, @largest)
  claim every round in @rounds { round.is_sound(@quantum, @largest) }

// Whether a bucket is in its group's round.
pub spec fn Groups.has(self, bucket: Size) -> Bool {
  bucket < @layout.bucket_count
    and @rounds[@layout.group_of(bucket)].line.has(@layout.seat_of(bucket))
}

// Whether a bucket is in a round exactly when it has packets.
pub spec fn Groups.serves(self, lists: [List<Entry>]) -> Bool {
  lists.size == @layout.bucket_count and every b in 0..lists.size { @has(b) == (lists[b].size > 0) }
}

pub spec fn head_size(lists: [List<Entry>], bucket: Int) -> Int {
  lists.get(bucket)?.first()?.packet.size else 0
}

// The size of the head packet at each of a group's seats.
spec fn Groups.head_sizes(self, group: Size, lists: [List<Entry>]) -> [Int] {
  require group < @layout.group_count

  range_list(0, @layout.width).map(seat => head_size(lists, @layout.bucket(group, seat)))
}

// The size of the head packet of each group's current bucket.
spec fn Groups.next_sizes(self, lists: [List<Entry>]) -> [Int] {
  range_list(0, @rounds.size).map(g => {
    if @rounds[g].size > 0 { head_size(lists, @layout.bucket(g, @rounds[g].current)) } else { 0 }
  })
}

pub spec fn Groups.can_send(self, lists: [List<Entry>]) -> Bool {
  @round.size > 0 and head_size(lists, @current()) <= @allowance()
}

// Whether no round has set back or favored anyone who was in it before, and still is.
pub spec fn Groups.keeps_turns_of(self, before: Groups) -> Bool {
  opaque

  @layout == before.layout
    and @round.keeps_turns_of(before.round)
    and every g in 0..@rounds.size { @rounds[g].keeps_turns_of(before.rounds[g]) }
}

// Whether the balance between each two busy groups, and between each two busy buckets of a group,
// has changed by just what one bucket sent.
pub spec fn Groups.has_charged(self, before: Groups, sender: Size, bytes: Int) -> Bool {
  opaque

  (group, seat) = (@layout.group_of(sender), @layout.seat_of(sender))
  @layout == before.layout
    and @round.has_charged(before.round, group, bytes, @quantum)
    and every g in 0..@rounds.size {
      @rounds[g].has_charged(before.rounds[g], seat, if g == group { bytes } else { 0 }, @quantum)
    }
}

// Whether these are `before`, with only some of the current bucket's and group's deficits spent.
pub spec fn Groups.has_spent(self, before: Groups, bytes: Int) -> Bool {
  @layout == before.layout
    and @quantum == before.quantum
    and @largest == before.largest
    and @round.has_spent(before.round, bytes)
    and every g in 0..@rounds.size {
      @rounds[g].has_spent(before.rounds[g], if g == @round.current { bytes } else { 0 })
    }
}

// The most bytes that the other buckets can send before this one sends a head packet of this size.
// Those of its own group send some, and its group has to save up for them as well as the packet.
pub spec fn Groups.wait(self, bucket: Size, size: Int) -> Int {
  opaque

  require bucket < @layout.bucket_count

  group = @layout.group_of(bucket)
  within = fairness.wait(@rounds[group], @layout.seat_of(bucket), size, @quantum, @largest)
  within + fairness.wait(@round, group, within + size, @quantum, @largest)
}

pub fn Groups.new(layout: Layout, quantum: ByteCount, largest: ByteCount) -> Groups {
  claim never panics
  claim result.layout == layout and result.quantum == quantum and result.largest == largest
  claim every b in 0..layout.bucket_count { not result.has(b) }

  Groups {
    layout,
    quantum,
    largest: proof_only(largest),
    round: Round.new(layout.group_count),
    rounds: List.filled_by(layout.group_count, _ => Round.new(layout.width)),
  }
}

pub fn Groups.deficit(self, bucket: Size) -> Size {
  proved require bucket < @layout.bucket_count

  @rounds[@layout.group_of(bucket)].deficit(@layout.seat_of(bucket))
}

// The buckets that are in a round, a group at a time, in the order of their turns.
pub fn Groups.order(self) -> List<Size> {
  claim never panics
  claim terminates

  var order = List<Size>()
  for group in @round.order() {
    for seat in @rounds[group].order() { order.push(@layout.bucket(group, seat)) }
  }

  order
}

// The current bucket of the group whose turn it is.
pub fn Groups.current(self) -> Size {
  proved require @round.size > 0

  @layout.bucket(@round.current, @rounds[@round.current].current)
}

// The bytes that the current bucket can send before its turn ends, or its group's does.
pub fn Groups.allowance(self) -> Size {
  proved require @round.size > 0

  own = @rounds[@round.current]
  min(own.deficit(own.current), @round.deficit(@round.current))
}

// Puts a bucket at the back of its group's round, and the group at the back too if it was idle.
pub fn Groups.join(edit self, bucket: Size) {
  proved require bucket < @layout.bucket_count and not @has(bucket)
  claim never panics
  claim every b: Size { @has(b) == (b == bucket or (old self).has(b)) }

  group = @layout.group_of(bucket)
  if @rounds[group].size == 0 { @round.join(group, @quantum) }
  @rounds[group].join(@layout.seat_of(bucket), @quantum)
}

// Takes a bucket out of its group's round, and the group out too if that was its last.
pub fn Groups.leave(edit self, bucket: Size) {
  proved require @has(bucket)
  claim never panics
  claim every b: Size { @has(b) == (b != bucket and (old self).has(b)) }

  group = @layout.group_of(bucket)
  @rounds[group].leave(@layout.seat_of(bucket))
  if @rounds[group].size == 0 { @round.leave(group) }
}

// Charges the current bucket and its group.
pub fn Groups.spend(edit self, bytes: Size) {
  proved require @round.size > 0 and bytes <= @allowance()
  claim never panics

  @rounds[@round.current].spend(bytes)
  @round.spend(bytes)
}

// Goes around until the current bucket's deficit covers its head packet, and so does its group's.
pub fn Groups.end_spent_turns(edit self, buckets: Buckets) {
  proved require @round.size > 0 and @serves(buckets.lists)

  group = @round.current
  size = buckets.head_size(@current())
  if size <= @rounds[group].deficit(@rounds[group].current) {
    // A lone group's next turn starts at once. A branch on whether it's due would be hard to
    // predict.
    if @round.size == 1 {
      @round.end_turn(@quantum * Int(size > @round.deficit(group)))
    }

    if size <= @round.deficit(group) { return }
  }

  @go_around(buckets)
}

fn Groups.go_around(edit self, buckets: Buckets) {
  proved require @round.size > 0 and @serves(buckets.lists)
  claim never panics
  claim terminates

  // A group's buckets stand still until the group's turn comes, so they can't be readied sooner.
  for _ in 0..@round.size {
    @end_bucket_turns(buckets)
    if buckets.head_size(@current()) <= @round.deficit(@round.current) { return }
    @round.end_turn(@quantum)
  }

  // Every group has now chosen its next packet, so the laps in which none could send are skipped.
  @round.end_spent_turns(@quantum, @largest, proof_only(@next_sizes(buckets.lists)), group => {
    buckets.head_size(@layout.bucket(group, @rounds[group].current))
  })
}

// Ends the spent turns of the current group's buckets.
fn Groups.end_bucket_turns(edit self, buckets: Buckets) {
  proved require @round.size > 0 and @serves(buckets.lists)
  claim never panics
  claim terminates

  group = @round.current
  spec sizes = @head_sizes(group, buckets.lists)
  @rounds[group].end_spent_turns(@quantum, @largest, proof_only(sizes), seat => {
    buckets.head_size(@layout.bucket(group, seat))
  })
}

// Remakes the rounds for buckets that a rotation has refilled.
pub fn Groups.carry_over(
  edit self,
  buckets: Buckets,
  turns: [Turn],
  moves: [Move],
  oldest: Oldest,
) {
  claim never panics
  claim terminates
  claim @serves(buckets.lists)

  for group in @round.order() { @rounds[group].clear() }
  rotation.carry_groups(edit @round, @layout, moves, oldest, @quantum)
  rotation.carry_buckets(edit @rounds, buckets, turns, moves, oldest, @quantum)
}
