// Whose turn it is. The groups take turns in one round, and each has a round of its own buckets.

part carry_over
part proofs/groups_specs, proofs/groups_lemmas, proofs/carry_over_specs, proofs/carry_over_lemmas

import ./buckets { Buckets, Entry }
import ./layout { Layout }
import ./packets { ByteCount }
import ./proofs/fairness { Quanta, Waiter }
import ./rotation { Move, Oldest, Turn, target_the_busy_buckets }
import ./round { Round }

pub type Groups {
  pub readonly layout: Layout,
  pub readonly quantum: ByteCount,
  // The largest size that a packet may have.
  pub readonly largest: ByteCount,
  // The round in which the busy groups take turns.
  pub readonly group_round: Round,
  // Each group's round of its buckets, which it knows by their seats.
  pub readonly bucket_rounds: List<Round>,
}
  claim @bucket_rounds.size == @layout.group_count
    and @group_round.deficits().size == @layout.group_count
  claim every round in @bucket_rounds { round.deficits().size == @layout.width }
  // A group is in the round exactly when one of its buckets is in its own.
  claim every g in 0..@bucket_rounds.size {
    @group_round.line.has(g) == (@bucket_rounds[g].size > 0)
  }
  claim @group_round.is_sound(@quantum, @largest)
  claim every round in @bucket_rounds { round.is_sound(@quantum, @largest) }

pub fn Groups.new(layout: Layout, quantum: ByteCount, largest: ByteCount) -> Groups {
  claim never panics
  claim result.layout == layout and result.quantum == quantum and result.largest == largest
  claim every b in 0..layout.bucket_count { not result.has(b) }

  Groups {
    layout,
    quantum,
    largest,
    group_round: Round.new(layout.group_count),
    bucket_rounds: List.filled_by(layout.group_count, _ => Round.new(layout.width)),
  }
}

// Puts a bucket at the back of its group's round, and the group at the back too if it was idle.
pub fn Groups.join(edit self, bucket: Size) {
  proved require bucket < @layout.bucket_count and not @has(bucket)
  claim never panics
  claim every b: Size { @has(b) == (b == bucket or (old self).has(b)) }
  claim @keeps_turns_of(old self)

  group = @layout.group_of(bucket)
  if @bucket_rounds[group].size == 0 { @group_round.join(group, @quantum) }
  @bucket_rounds[group].join(@layout.seat_of(bucket), @quantum)
}

// Ends turns until the current bucket's deficit covers its head packet, and so does its group's.
//
// `go_around` could do that alone. The quick way is only for speed: it gives the same outcome with
// no loop, when the turn stays with the bucket that has it.
pub fn Groups.end_spent_turns(edit self, buckets: Buckets) {
  proved require @group_round.size > 0 and @serves(buckets.lists) and @allows(buckets.lists)
  claim never panics
  claim terminates
  claim @can_send(buckets.lists) and @has_ended_turns_fairly(old self, buckets.lists)
  claim @serves(buckets.lists)
  claim if (old self).can_send(buckets.lists) { identical(self, old self) }

  if @try_current_bucket(buckets) { return }

  spec between = self
  @go_around(buckets)
  proof fair_turns_add_up(self, between, old self, buckets.lists)
}

// The quick way. Returns true if the current bucket's deficit covers its head packet, and its
// group's does too. If no other group is busy, the group may first start its next turn.
fn Groups.try_current_bucket(edit self, buckets: Buckets) -> Bool {
  proved require @group_round.size > 0 and @serves(buckets.lists) and @allows(buckets.lists)
  claim never panics
  claim terminates
  claim result == @can_send(buckets.lists) and @has_ended_turns_fairly(old self, buckets.lists)
  claim @serves(buckets.lists) and @group_round.size > 0
  claim if (old self).can_send(buckets.lists) { identical(self, old self) }

  group = @group_round.current
  size = buckets.head_size(@current())
  if size > @bucket_rounds[group].deficit(@bucket_rounds[group].current) { return false }

  // Without this, a queue of one group would go around whenever the group had spent its quantum.
  if @group_round.size == 1 { @group_round.renew_lone_turn(size, @quantum) }
  proof if not identical(self, old self) { group_turn_is_fair(self, old self, buckets.lists) }
  size <= @group_round.deficit(group)
}

// The general way. Each group in turn finds the bucket that it would send from, and ends its own
// turn if it can't pay for that packet.
fn Groups.go_around(edit self, buckets: Buckets) {
  proved require @group_round.size > 0 and @serves(buckets.lists) and @allows(buckets.lists)
  claim never panics
  claim terminates
  claim @can_send(buckets.lists) and @has_ended_turns_fairly(old self, buckets.lists)
  claim @serves(buckets.lists)

  // A group's buckets stand still until the group's turn comes, so they can't be readied sooner.
  for ended in 0..@group_round.size {
    invariant @has_ended_turns_fairly(old self, buckets.lists) and @serves(buckets.lists)
    invariant @group_round.size == old @group_round.size
    invariant every i in @group_round.size - ended..@group_round.size {
      @is_ready(@group_round.line[i], buckets.lists)
    }

    spec start = self
    @end_bucket_turns(buckets)
    proof fair_turns_add_up(self, start, old self, buckets.lists)
    if buckets.head_size(@current()) <= @group_round.deficit(@group_round.current) { return }

    spec ready = self
    @group_round.end_turn(@quantum)
    proof group_turn_is_fair(self, ready, buckets.lists)
    proof fair_turns_add_up(self, ready, old self, buckets.lists)
  }

  // Every group has now chosen its next packet, so the laps in which none could send are skipped.
  prove every g in @group_round.line { @is_ready(g, buckets.lists) }
  prove every g in @group_round.line { @has(@layout.bucket(g, @bucket_rounds[g].current)) }
  spec ready = self
  spec sizes = range_list(0, @bucket_rounds.size).map(g => @next_size(g, buckets.lists))
  @group_round.end_spent_turns(@quantum, proof_only(@largest), proof_only(sizes), group => {
    buckets.head_size(@layout.bucket(group, @bucket_rounds[group].current))
  })

  prove ready.group_round.line.has(@group_round.current)
    and ready.is_ready(@group_round.current, buckets.lists)
  prove sizes[@group_round.current] == @next_size(@group_round.current, buckets.lists)
  proof group_turns_are_fair(self, ready, sizes, buckets.lists)
  proof fair_turns_add_up(self, ready, old self, buckets.lists)
}

// Ends the spent turns of the current group's buckets.
fn Groups.end_bucket_turns(edit self, buckets: Buckets) {
  proved require @group_round.size > 0 and @serves(buckets.lists) and @allows(buckets.lists)
  claim never panics
  claim terminates
  claim @is_ready(@group_round.current, buckets.lists)
    and @has_ended_turns_fairly(old self, buckets.lists)
  claim @serves(buckets.lists)
  claim every g in 0..@bucket_rounds.size {
    g == @group_round.current or identical(@bucket_rounds[g], (old @bucket_rounds)[g])
  }

  group = @group_round.current
  spec sizes = @head_sizes(group, buckets.lists)
  prove every seat in @bucket_rounds[group].line { @has(@layout.bucket(group, seat)) }
  @bucket_rounds[group].end_spent_turns(@quantum, proof_only(@largest), proof_only(sizes), seat => {
    buckets.head_size(@layout.bucket(group, seat))
  })

  proof bucket_turns_are_fair(self, old self, group, buckets.lists)
}

// The current bucket of the group whose turn it is.
pub fn Groups.current(self) -> Size {
  proved require @group_round.size > 0
  claim never panics
  claim @has(result)

  @layout.bucket(@group_round.current, @bucket_rounds[@group_round.current].current)
}

// The bytes that the current bucket can send before its turn ends, or its group's does.
pub fn Groups.allowance(self) -> Size {
  proved require @group_round.size > 0

  own = @bucket_rounds[@group_round.current]
  min(own.deficit(own.current), @group_round.deficit(@group_round.current))
}

// Charges the current bucket and its group.
pub fn Groups.spend(edit self, bytes: Size) {
  proved require @group_round.size > 0 and bytes <= @allowance()
  claim never panics
  claim @has_spent(old self, bytes) and @has_charged(old self, (old self).current(), bytes)
  claim every b: Size { @has(b) == (old self).has(b) }

  @bucket_rounds[@group_round.current].spend(bytes)
  @group_round.spend(bytes)
}

// Takes a bucket out of its group's round, and the group out too if that was its last.
pub fn Groups.leave(edit self, bucket: Size) {
  proved require @has(bucket)
  claim never panics
  claim every b: Size { @has(b) == (b != bucket and (old self).has(b)) }
  claim @is_left_of(old self)

  group = @layout.group_of(bucket)
  @bucket_rounds[group].leave(@layout.seat_of(bucket))
  if @bucket_rounds[group].size == 0 { @group_round.leave(group) }
}

// Changes the quantum in the groups' round, and in each busy group's own.
pub fn Groups.set_quantum(edit self, quantum: ByteCount) {
  claim never panics
  claim terminates
  claim @quantum == quantum and @has_changed_quantum(old self)
  claim every b: Size { @has(b) == (old self).has(b) }
  claim if quantum == old @quantum { identical(self, old self) }

  if @group_round.size > 0 { @group_round.change_quantum(@quantum, quantum, @largest) }
  var group = @group_round.current
  for done in 0..@group_round.size {
    invariant done == @group_round.size or group == @group_round.line[done]

    // The rounds of the groups that are done have the new quantum, and the rest are untouched.
    invariant @bucket_rounds.size == old @bucket_rounds.size
    invariant every g in 0..@bucket_rounds.size {
      if @group_round.line.has(g) and @group_round.place(g) < done {
        @bucket_rounds[g].has_changed_quantum((old @bucket_rounds)[g], @quantum, quantum, @largest)
          and @bucket_rounds[g].is_sound(quantum, @largest)
      } else {
        identical(@bucket_rounds[g], (old @bucket_rounds)[g])
      }
    }

    // The quantum that's in force changes nothing.
    invariant if quantum == @quantum { identical(@bucket_rounds, old @bucket_rounds) }

    @bucket_rounds[group].change_quantum(@quantum, quantum, @largest)
    group = @group_round.next(group)
  }

  @quantum = quantum
}

pub fn Groups.deficit(self, bucket: Size) -> Size {
  proved require bucket < @layout.bucket_count

  @bucket_rounds[@layout.group_of(bucket)].deficit(@layout.seat_of(bucket))
}

// The buckets that are in a round, a group at a time, in the order of their turns.
pub fn Groups.order(self) -> List<Size> {
  claim never panics
  claim terminates
  claim @is_order(result)

  var order = List<Size>()
  for done, group in @group_round.order() {
    // The order has all the buckets of the groups that are done.
    invariant every b in 0..@layout.bucket_count {
      if @has(b) and @group_round.place(@layout.group_of(b)) < done { order.has(b) }
    }

    spec earlier = order
    for at, seat in @bucket_rounds[group].order() {
      invariant @is_in_order(order) and order.size == earlier.size + at
      invariant every b in order {
        @group_round.place(@layout.group_of(b)) < done
          or (@layout.group_of(b) == group and @place(b) < at)
      }

      invariant every b in 0..@layout.bucket_count {
        if @has(b)
            and (@group_round.place(@layout.group_of(b)) < done
              or (@layout.group_of(b) == group and @place(b) < at)) {
          order.has(b)
        }
      }

      order.push(@layout.bucket(group, seat))
    }
  }

  order
}
