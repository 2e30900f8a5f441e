// Whose turn it is. The groups take turns in one round, and each has a round of its own buckets.

part group_lemmas

import ./buckets { Buckets, Entry }
import ./fairness { Quanta }
import ./layout { Layout }
import ./packets { ByteCount }
import ./rotation { Move, Oldest, Turn }
import ./round { Round }

pub type Groups {
  pub readonly layout: Layout,
  pub readonly quantum: ByteCount,
  // The largest size that a packet may have.
  pub readonly largest: ByteCount,
  // The round in which the busy groups take turns.
  pub readonly group_round: Round,
  // Each group's round of its buckets, which it knows by their seats.
  pub readonly bucket_rounds: List<Round>,
}
  claim @bucket_rounds.size == @layout.group_count
    and @group_round.deficits().size == @layout.group_count
  claim every round in @bucket_rounds { round.deficits().size == @layout.width }
  // A group is in the round exactly when one of its buckets is in its own.
  claim every g in 0..@bucket_rounds.size {
    @group_round.line.has(g) == (@bucket_rounds[g].size > 0)
  }
  claim @group_round.is_sound(@quantum, @largest)
  claim every round in @bucket_rounds { round.is_sound(@quantum, @largest) }

// Whether a bucket is in its group's round.
pub spec fn is_in(bucket: Size, bucket_rounds: [Round], layout: Layout) -> Bool {
  bucket < layout.bucket_count
    and bucket_rounds.get(layout.group_of(bucket)) is some(round)
    and round.line.has(layout.seat_of(bucket))
}

pub spec fn Groups.has(self, bucket: Size) -> Bool { is_in(bucket, @bucket_rounds, @layout) }

// Whether these would do as the groups' rounds.
pub spec fn Groups.could_have(self, bucket_rounds: [Round]) -> Bool {
  bucket_rounds.size == @layout.group_count and every round in bucket_rounds {
    round.deficits().size == @layout.width and round.is_sound(@quantum, @largest)
  }
}

// How many of its group's buckets are ahead of one that's in a round.
spec fn Groups.place(self, bucket: Size) -> Int {
  require bucket < @layout.bucket_count

  @bucket_rounds[@layout.group_of(bucket)].place(@layout.seat_of(bucket))
}

// Whether this lists the buckets that are in a round, and has each group's in their order.
pub spec fn Groups.is_order(self, order: [Size]) -> Bool {
  @is_in_order(order) and every b in 0..@layout.bucket_count { not @has(b) or order.has(b) }
}

spec fn Groups.is_in_order(self, order: [Size]) -> Bool {
  (every b in order { @has(b) }) and every j in 0..order.size {
    every i in 0..j {
      @layout.group_of(order[i]) != @layout.group_of(order[j])
        or @place(order[i]) < @place(order[j])
    }
  }
}

// Whether a bucket is in a round exactly when it has packets.
pub spec fn Groups.serves(self, lists: [List<Entry>]) -> Bool {
  lists.size == @layout.bucket_count and every b in 0..lists.size { @has(b) == (lists[b].size > 0) }
}

// Whether no packet is larger than the deficits allow for.
pub spec fn Groups.allows(self, lists: [List<Entry>]) -> Bool {
  every b in 0..lists.size { head_size(lists, b) <= @largest }
}

pub spec fn head_size(lists: [List<Entry>], bucket: Int) -> Size {
  lists.get(bucket)?.first()?.packet.size else 0
}

// The size of the head packet at each of a group's seats.
spec fn Groups.head_sizes(self, group: Size, lists: [List<Entry>]) -> [Int] {
  require group < @layout.group_count

  range_list(0, @layout.width).map(seat => head_size(lists, @layout.bucket(group, seat)))
}

// The size of the head packet of a group's current bucket.
spec fn Groups.next_size(self, group: Int, lists: [List<Entry>]) -> Size {
  own = @bucket_rounds.get(group) else return 0
  if own.size > 0 { head_size(lists, @layout.bucket(group, own.current)) } else { 0 }
}

// Whether a group's current bucket has saved enough for its head packet.
spec fn Groups.is_ready(self, group: Int, lists: [List<Entry>]) -> Bool {
  @bucket_rounds.get(group) is some(own) and own.covers(@next_size(group, lists))
}

pub spec fn Groups.can_send(self, lists: [List<Entry>]) -> Bool {
  @is_ready(@group_round.current, lists)
    and @group_round.covers(@next_size(@group_round.current, lists))
}

pub spec fn Groups.has_settings_of(self, other: Groups) -> Bool {
  @layout == other.layout and @quantum == other.quantum and @largest == other.largest
}

// Whether a bucket has the deficit that `was` had before, and no more ahead of it in its group.
pub spec fn Groups.keeps_bucket_turn(self, bucket: Size, before: Groups, was: Size) -> Bool {
  require bucket < @layout.bucket_count and was < before.layout.bucket_count

  old_own = before.bucket_rounds[before.layout.group_of(was)]
  @bucket_rounds[@layout.group_of(bucket)].has_kept(
    @layout.seat_of(bucket),
    old_own,
    before.layout.seat_of(was),
  )
}

// The same, of their groups.
pub spec fn Groups.keeps_group_turn(self, bucket: Size, before: Groups, was: Size) -> Bool {
  require bucket < @layout.bucket_count and was < before.layout.bucket_count

  @group_round.has_kept(@layout.group_of(bucket), before.group_round, before.layout.group_of(was))
}

// Whether no round has set back or favored anyone who was in it before, and still is.
pub spec fn Groups.keeps_turns_of(self, before: Groups) -> Bool {
  opaque

  claim if identical(self, before) { result }

  @has_settings_of(before)
    and @group_round.keeps_turns_of(before.group_round)
    and every g in 0..@bucket_rounds.size {
      @bucket_rounds[g].keeps_turns_of(before.bucket_rounds[g])
    }
}

// Whether these are `before`, except that some buckets and groups may have left.
pub spec fn Groups.is_left_of(self, before: Groups) -> Bool {
  opaque

  claim if identical(self, before) { result }
  claim if result { @keeps_turns_of(before) }

  @has_settings_of(before)
    and @group_round.is_left_of(before.group_round)
    and every g in 0..@bucket_rounds.size { @bucket_rounds[g].is_left_of(before.bucket_rounds[g]) }
}

// Whether the balance between each two busy groups, and between each two busy buckets of a group,
// has changed by just what one bucket sent.
pub spec fn Groups.has_charged(self, before: Groups, bucket: Size, bytes: Int) -> Bool {
  opaque

  if bucket >= @layout.bucket_count { return false }
  (group, seat) = (@layout.group_of(bucket), @layout.seat_of(bucket))
  @has_settings_of(before)
    and @group_round.has_charged(before.group_round, group, bytes, @quantum)
    and every g in 0..@bucket_rounds.size {
      @bucket_rounds[g].has_charged(
        before.bucket_rounds[g],
        seat,
        if g == group { bytes } else { 0 },
        @quantum,
      )
    }
}

// Whether these are `before`, with only some of the current bucket's and group's deficits spent.
pub spec fn Groups.has_spent(self, before: Groups, bytes: Int) -> Bool {
  opaque

  claim if identical(self, before) and bytes == 0 { result }

  @has_settings_of(before)
    and @group_round.has_spent(before.group_round, bytes)
    and every g in 0..@bucket_rounds.size {
      @bucket_rounds[g].has_spent(
        before.bucket_rounds[g],
        if g == @group_round.current { bytes } else { 0 },
      )
    }
}

// The most bytes that the other buckets can send before this one sends a head packet of this size.
// Those of its own group send some, and its group has to save up for them as well as the packet.
pub spec fn Groups.wait(self, bucket: Size, size: Int, quanta: Quanta) -> Int {
  opaque

  require bucket < @layout.bucket_count

  within = @wait_within(bucket, size, quanta)
  within + fairness.wait(
    @group_round,
    @layout.group_of(bucket),
    within + size,
    @quantum,
    @largest,
    quanta,
  )
}

pub spec fn Groups.wait_within(self, bucket: Size, size: Int, quanta: Quanta) -> Int {
  require bucket < @layout.bucket_count

  fairness.wait(
    @bucket_rounds[@layout.group_of(bucket)],
    @layout.seat_of(bucket),
    size,
    @quantum,
    @largest,
    quanta,
  )
}

// Whether these are `before`, except that some turns have ended, which favored nobody and made
// nobody's wait longer.
pub spec fn Groups.has_ended_turns_fairly(self, before: Groups, lists: [List<Entry>]) -> Bool {
  opaque

  claim if identical(self, before) { result }
  claim if result { @has_settings_of(before) }

  @has_settings_of(before)
    and @group_round.size == before.group_round.size
    and @has_charged(before, 0, 0)
    and (every b in 0..@layout.bucket_count { @has(b) == before.has(b) })
    and every b in 0..@layout.bucket_count {
      every quanta: Quanta {
        if @has(b) and quanta.has(@quantum) {
          @wait(b, head_size(lists, b), quanta) <= before.wait(b, head_size(lists, b), quanta)
        }
      }
    }
}

pub fn Groups.new(layout: Layout, quantum: ByteCount, largest: ByteCount) -> Groups {
  claim never panics
  claim result.layout == layout and result.quantum == quantum and result.largest == largest
  claim every b in 0..layout.bucket_count { not result.has(b) }

  Groups {
    layout,
    quantum,
    largest,
    group_round: Round.new(layout.group_count),
    bucket_rounds: List.filled_by(layout.group_count, _ => Round.new(layout.width)),
  }
}

pub fn Groups.deficit(self, bucket: Size) -> Size {
  proved require bucket < @layout.bucket_count

  @bucket_rounds[@layout.group_of(bucket)].deficit(@layout.seat_of(bucket))
}

// The buckets that are in a round, a group at a time, in the order of their turns.
pub fn Groups.order(self) -> List<Size> {
  claim never panics
  claim terminates
  claim @is_order(result)

  var order = List<Size>()
  for done, group in @group_round.order() {
    invariant @is_in_order(order) and order.size <= done * @layout.width

    // The order has all the buckets of the groups that are done.
    invariant every b in 0..@layout.bucket_count {
      if @has(b) and @group_round.place(@layout.group_of(b)) < done { order.has(b) }
    }

    spec earlier = order
    for at, seat in @bucket_rounds[group].order() {
      invariant @is_in_order(order) and order.size == earlier.size + at
      invariant every b in order {
        @group_round.place(@layout.group_of(b)) < done
          or (@layout.group_of(b) == group and @place(b) < at)
      }

      invariant every b in 0..@layout.bucket_count {
        if @has(b)
            and (@group_round.place(@layout.group_of(b)) < done
              or (@layout.group_of(b) == group and @place(b) < at)) {
          order.has(b)
        }
      }

      order.push(@layout.bucket(group, seat))
    }
  }

  order
}

// The current bucket of the group whose turn it is.
pub fn Groups.current(self) -> Size {
  proved require @group_round.size > 0
  claim never panics
  claim @has(result)

  @layout.bucket(@group_round.current, @bucket_rounds[@group_round.current].current)
}

// The bytes that the current bucket can send before its turn ends, or its group's does.
pub fn Groups.allowance(self) -> Size {
  proved require @group_round.size > 0

  own = @bucket_rounds[@group_round.current]
  min(own.deficit(own.current), @group_round.deficit(@group_round.current))
}

// Puts a bucket at the back of its group's round, and the group at the back too if it was idle.
pub fn Groups.join(edit self, bucket: Size) {
  proved require bucket < @layout.bucket_count and not @has(bucket)
  claim never panics
  claim every b: Size { @has(b) == (b == bucket or (old self).has(b)) }
  claim @keeps_turns_of(old self)

  group = @layout.group_of(bucket)
  if @bucket_rounds[group].size == 0 { @group_round.join(group, @quantum) }
  @bucket_rounds[group].join(@layout.seat_of(bucket), @quantum)
}

// Takes a bucket out of its group's round, and the group out too if that was its last.
pub fn Groups.leave(edit self, bucket: Size) {
  proved require @has(bucket)
  claim never panics
  claim every b: Size { @has(b) == (b != bucket and (old self).has(b)) }
  claim @is_left_of(old self)

  group = @layout.group_of(bucket)
  @bucket_rounds[group].leave(@layout.seat_of(bucket))
  if @bucket_rounds[group].size == 0 { @group_round.leave(group) }
}

// Charges the current bucket and its group.
pub fn Groups.spend(edit self, bytes: Size) {
  proved require @group_round.size > 0 and bytes <= @allowance()
  claim never panics
  claim @has_spent(old self, bytes) and @has_charged(old self, (old self).current(), bytes)
  claim every b: Size { @has(b) == (old self).has(b) }

  @bucket_rounds[@group_round.current].spend(bytes)
  @group_round.spend(bytes)
}

// Whether these are `before`, with every round's grants exchanged for the present quantum.
pub spec fn Groups.has_changed_quantum(self, before: Groups) -> Bool {
  opaque

  @layout == before.layout
    and @largest == before.largest
    and @group_round.has_changed_quantum(before.group_round, before.quantum, @quantum, @largest)
    and every g in 0..@bucket_rounds.size {
      @bucket_rounds[g].has_changed_quantum(
        before.bucket_rounds[g],
        before.quantum,
        @quantum,
        @largest,
      )
    }
}

// Changes the quantum in the groups' round, and in each busy group's own.
pub fn Groups.set_quantum(edit self, quantum: ByteCount) {
  claim never panics
  claim terminates
  claim @quantum == quantum and @has_changed_quantum(old self)
  claim every b: Size { @has(b) == (old self).has(b) }
  claim if quantum == old @quantum { identical(self, old self) }

  if @group_round.size > 0 { @group_round.change_quantum(@quantum, quantum, @largest) }
  var group = @group_round.current
  for done in 0..@group_round.size {
    invariant done == @group_round.size or group == @group_round.line[done]

    // The rounds of the groups that are done have the new quantum, and the rest are untouched.
    invariant @bucket_rounds.size == old @bucket_rounds.size
    invariant every g in 0..@bucket_rounds.size {
      if @group_round.line.has(g) and @group_round.place(g) < done {
        @bucket_rounds[g].has_changed_quantum((old @bucket_rounds)[g], @quantum, quantum, @largest)
          and @bucket_rounds[g].is_sound(quantum, @largest)
      } else {
        identical(@bucket_rounds[g], (old @bucket_rounds)[g])
      }
    }

    // The quantum that's in force changes nothing.
    invariant if quantum == @quantum { identical(@bucket_rounds, old @bucket_rounds) }

    @bucket_rounds[group].change_quantum(@quantum, quantum, @largest)
    group = @group_round.next(group)
  }

  @quantum = quantum
}

// Goes around until the current bucket's deficit covers its head packet, and so does its group's.
pub fn Groups.end_spent_turns(edit self, buckets: Buckets) {
  proved require @group_round.size > 0 and @serves(buckets.lists) and @allows(buckets.lists)
  claim never panics
  claim terminates
  claim @can_send(buckets.lists) and @has_ended_turns_fairly(old self, buckets.lists)
  claim @serves(buckets.lists)
  claim if (old self).can_send(buckets.lists) { identical(self, old self) }

  group = @group_round.current
  size = buckets.head_size(@current())
  if size <= @bucket_rounds[group].deficit(@bucket_rounds[group].current) {
    // A lone group's next turn starts at once. A branch on whether it's due would be mispredicted.
    if @group_round.size == 1 {
      @group_round.end_turn(@quantum * Int(size > @group_round.deficit(group)))
    }

    proof if not identical(self, old self) { group_turn_is_fair(self, old self, buckets.lists) }
    if size <= @group_round.deficit(group) { return }
  }

  spec between = self
  @go_around(buckets)
  proof fair_turns_add_up(self, between, old self, buckets.lists)
}

// Does the same, in every case.
fn Groups.go_around(edit self, buckets: Buckets) {
  proved require @group_round.size > 0 and @serves(buckets.lists) and @allows(buckets.lists)
  claim never panics
  claim terminates
  claim @can_send(buckets.lists) and @has_ended_turns_fairly(old self, buckets.lists)
  claim @serves(buckets.lists)

  // A group's buckets stand still until the group's turn comes, so they can't be readied sooner.
  for ended in 0..@group_round.size {
    invariant @has_ended_turns_fairly(old self, buckets.lists) and @serves(buckets.lists)
    invariant @group_round.size == old @group_round.size
    invariant every i in @group_round.size - ended..@group_round.size {
      @is_ready(@group_round.line[i], buckets.lists)
    }

    spec start = self
    @end_bucket_turns(buckets)
    proof fair_turns_add_up(self, start, old self, buckets.lists)
    if buckets.head_size(@current()) <= @group_round.deficit(@group_round.current) { return }

    spec ready = self
    @group_round.end_turn(@quantum)
    proof group_turn_is_fair(self, ready, buckets.lists)
    proof fair_turns_add_up(self, ready, old self, buckets.lists)
  }

  // Every group has now chosen its next packet, so the laps in which none could send are skipped.
  prove every g in @group_round.line { @is_ready(g, buckets.lists) }
  prove every g in @group_round.line { @has(@layout.bucket(g, @bucket_rounds[g].current)) }
  spec ready = self
  spec sizes = range_list(0, @bucket_rounds.size).map(g => @next_size(g, buckets.lists))
  @group_round.end_spent_turns(@quantum, proof_only(@largest), proof_only(sizes), group => {
    buckets.head_size(@layout.bucket(group, @bucket_rounds[group].current))
  })

  prove ready.group_round.line.has(@group_round.current)
    and ready.is_ready(@group_round.current, buckets.lists)
  prove sizes[@group_round.current] == @next_size(@group_round.current, buckets.lists)
  proof group_turns_are_fair(self, ready, sizes, buckets.lists)
  proof fair_turns_add_up(self, ready, old self, buckets.lists)
}

// Ends the spent turns of the current group's buckets.
fn Groups.end_bucket_turns(edit self, buckets: Buckets) {
  proved require @group_round.size > 0 and @serves(buckets.lists) and @allows(buckets.lists)
  claim never panics
  claim terminates
  claim @is_ready(@group_round.current, buckets.lists)
    and @has_ended_turns_fairly(old self, buckets.lists)
  claim @serves(buckets.lists)
  claim every g in 0..@bucket_rounds.size {
    g == @group_round.current or identical(@bucket_rounds[g], (old @bucket_rounds)[g])
  }

  group = @group_round.current
  spec sizes = @head_sizes(group, buckets.lists)
  prove every seat in @bucket_rounds[group].line { @has(@layout.bucket(group, seat)) }
  @bucket_rounds[group].end_spent_turns(@quantum, proof_only(@largest), proof_only(sizes), seat => {
    buckets.head_size(@layout.bucket(group, seat))
  })

  proof bucket_turns_are_fair(self, old self, group, buckets.lists)
}

// Whether each turn that a rotation should keep has been kept.
pub spec fn Groups.has_carried(
  self,
  before: Groups,
  lists: [List<Entry>],
  turns: [Turn],
  moves: [Move],
  oldest: Oldest,
) -> Bool {
  opaque

  (every g in before.group_round.line {
    rotation.carries_group(@group_round, before.group_round, g, moves, oldest, @layout)
  })
    and every turn in turns {
      rotation.carries_bucket(@bucket_rounds, before, turn, lists, moves, oldest)
    }
}

// Remakes the rounds for buckets that a rotation has refilled.
pub fn Groups.carry_over(
  edit self,
  buckets: Buckets,
  turns: [Turn],
  moves: [Move],
  oldest: Oldest,
) {
  proved require buckets.layout == @layout
    and rotation.target_the_busy_buckets(moves, buckets.lists)
  proved require oldest.is_found(moves, @layout)
  proved require rotation.are_in_order(turns, self) and every turn in turns { moves.has(turn.head) }
  proved require every g in @group_round.line { moves.any(move => move.old_group == g) }
  claim never panics
  claim terminates
  claim @serves(buckets.lists)
  claim @has_carried(old self, buckets.lists, turns, moves, oldest)

  spec before = self
  for done, group in @group_round.order() {
    invariant before.could_have(@bucket_rounds)
    invariant every g in 0..@bucket_rounds.size {
      @bucket_rounds[g].size == 0
        or (before.group_round.line.has(g) and before.group_round.place(g) >= done)
    }

    @bucket_rounds[group].clear()
  }

  rotation.carry_groups(edit @group_round, @layout, moves, oldest, @quantum, proof_only(@largest))
  rotation.carry_buckets(
    edit @bucket_rounds,
    proof_only(before),
    buckets,
    turns,
    moves,
    oldest,
    @quantum,
  )

  // The two steps agree on which groups are busy, since each went by the moves.
  prove every move in moves { is_in(move.target, @bucket_rounds, @layout) }
  prove every move in moves { @bucket_rounds[move.new_group(@layout)].size > 0 }
  prove every g in @group_round.line { @bucket_rounds[g].size > 0 }
  prove every g in 0..@bucket_rounds.size {
    if @bucket_rounds[g].size > 0 { @group_round.line.has(g) }
  } by {
    bucket = @layout.bucket(g, @bucket_rounds[g].current)
    prove is_in(bucket, @bucket_rounds, @layout) and buckets.lists[bucket].size > 0
    prove moves.any(move => move.target == bucket)
  }
}
