// The second half of a rotation: remaking the rounds, once rotation.stet has moved the packets.
// This is a part of groups.stet, since the two levels disagree until both have been remade.

part of groups

// Remakes the rounds for buckets that a rotation has refilled.
pub fn Groups.carry_over(
  edit self,
  buckets: Buckets,
  turns: [Turn],
  moves: [Move],
  oldest: Oldest,
) {
  proved require buckets.layout == @layout and target_the_busy_buckets(moves, buckets.lists)
  proved require oldest.is_found(moves, @layout)
  proved require are_in_order(turns, self) and every turn in turns { moves.has(turn.head) }
  proved require every g in @group_round.line { moves.any(move => move.old_group == g) }
  claim never panics
  claim terminates
  claim @serves(buckets.lists)
  claim @has_carried(old self, buckets.lists, turns, moves, oldest)

  spec before = self
  for group in @group_round.order() { @bucket_rounds[group].clear() }

  carry_groups(edit @group_round, @layout, moves, oldest, @quantum, proof_only(@largest))
  carry_buckets(edit @bucket_rounds, proof_only(before), buckets, turns, moves, oldest, @quantum)

  // The two steps agree on which groups are busy, since each went by the moves.
  prove every move in moves { is_in(move.target, @bucket_rounds, @layout) }
  prove every move in moves { @bucket_rounds[move.new_group(@layout)].size > 0 }
  prove every g in 0..@bucket_rounds.size {
    if @bucket_rounds[g].size > 0 { @group_round.line.has(g) }
  } by {
    bucket = @layout.bucket(g, @bucket_rounds[g].current)
    prove moves.any(move => move.target == bucket)
  }
}

// Remakes the groups' round.
//
// A place and a deficit stay with a group's oldest packet, if it's the oldest in its new group too.
// Every other group joins at the back, as a new one does. The oldest packet of all always keeps its
// group's turn, so no number of rotations can set it back, or put a fresh quantum ahead of it.
fn carry_groups(
  edit group_round: Round,
  layout: Layout,
  moves: [Move],
  oldest: Oldest,
  quantum: ByteCount,
  largest: ProofOnly<ByteCount>,
) {
  proved require group_round.deficits().size == layout.group_count
    and group_round.is_sound(quantum, largest)
  proved require oldest.is_found(moves, layout)
  proved require every g in group_round.line { moves.any(move => move.old_group == g) }
  claim never panics
  claim terminates
  claim group_round.deficits().size == layout.group_count and group_round.is_sound(quantum, largest)
  claim every g in group_round.line { moves.any(move => move.new_group(layout) == g) }
  claim every move in moves { group_round.line.has(move.new_group(layout)) }
  claim every g in old group_round.line {
    carries_group(group_round, old group_round, g, moves, oldest, layout)
  }

  spec before = group_round
  prove every g in before.line { moves.get(oldest.from[g])?.old_group == g }
  turns = group_round.order().map(group => (oldest.from[group], group_round.deficit(group)))
  group_round.clear()
  for done, (at, deficit) in turns {
    invariant group_round.deficits().size == layout.group_count
      and group_round.is_sound(quantum, largest)
    invariant group_round.back_is_no_worse_than(before, done)
    invariant every g in group_round.line {
      moves.any(move => move.new_group(layout) == g)
        and any i in 0..done { turns[i].0 == oldest.to[g] }
    }

    invariant every i in 0..done {
      carries_group(group_round, before, before.line[i], moves, oldest, layout)
    }

    group = layout.group_of(moves[at].target)
    if oldest.to[group] == at { group_round.join(group, deficit) }
  }

  for done, move in moves {
    invariant group_round.deficits().size == layout.group_count
      and group_round.is_sound(quantum, largest)
    invariant every g in group_round.line { moves.any(other => other.new_group(layout) == g) }
    invariant every i in 0..done { group_round.line.has(moves[i].new_group(layout)) }
    invariant every g in before.line {
      carries_group(group_round, before, g, moves, oldest, layout)
    }

    group = layout.group_of(move.target)
    if not group_round.has(group) { group_round.join(group, quantum) }
  }
}

// Refills each group's empty round.
//
// A place and a deficit stay with the head packet that waited for them, if it's still at a head.
// But a group takes them only from the old round of its oldest packet, since the places of two
// rounds can't be compared. Every other bucket joins at the back, as a new one does.
fn carry_buckets(
  edit bucket_rounds: List<Round>,
  before: ProofOnly<Groups>,
  buckets: Buckets,
  turns: [Turn],
  moves: [Move],
  oldest: Oldest,
  quantum: ByteCount,
) {
  proved require before.layout == buckets.layout and before.quantum == quantum
  proved require before.could_have(bucket_rounds)
    and every round in bucket_rounds { round.size == 0 }
  proved require are_in_order(turns, before) and every turn in turns { moves.has(turn.head) }
  proved require oldest.is_found(moves, buckets.layout)
    and target_the_busy_buckets(moves, buckets.lists)
  claim never panics
  claim before.could_have(bucket_rounds)
  claim every b in 0..buckets.lists.size {
    is_in(b, bucket_rounds, buckets.layout) == (buckets.lists[b].size > 0)
  }

  claim every turn in turns {
    carries_bucket(bucket_rounds, before, turn, buckets.lists, moves, oldest)
  }

  layout = buckets.layout
  for done, turn in turns {
    invariant before.could_have(bucket_rounds)
    invariant every b in 0..layout.bucket_count {
      if is_in(b, bucket_rounds, layout) {
        any i in 0..done {
          turns[i].head.target == b and buckets.lists[b].first() == turns[i].head.entry
        }
      }
    }

    invariant every i in 0..done {
      carries_bucket(bucket_rounds, before, turns[i], buckets.lists, moves, oldest)
    }

    invariant every i in done..turns.size {
      can_still_carry(bucket_rounds, before, turns[i], moves, oldest)
    }

    Move { old_group, target, entry } = turn.head
    group = layout.group_of(target)
    if buckets.has_head(target, entry) and moves[oldest.to[group]].old_group == old_group {
      prove not is_in(target, bucket_rounds, layout)
      spec old_round = before.bucket_rounds[old_group]
      prove bucket_rounds[group].back_is_no_worse_than(old_round, old_round.place(turn.seat))
      prove old_round.is_sound(quantum, before.largest) and old_round.line.has(turn.seat)
      prove turn.deficit <= quantum + before.largest
      prove bucket_rounds[group].size == 0 or turn.deficit >= quantum
      spec earlier = bucket_rounds
      bucket_rounds[group].join(layout.seat_of(target), turn.deficit)
      proof joining_keeps_turns(
        bucket_rounds, earlier, target, turn.deficit, before, buckets.lists, moves, oldest,
      )
    }
  }

  for done, move in moves {
    invariant every b in 0..layout.bucket_count {
      not is_in(b, bucket_rounds, layout) or buckets.lists[b].size > 0
    }

    invariant every i in 0..done { is_in(moves[i].target, bucket_rounds, layout) }

    (group, seat) = (layout.group_of(move.target), layout.seat_of(move.target))
    if not bucket_rounds[group].has(seat) {
      spec earlier = bucket_rounds
      bucket_rounds[group].join(seat, quantum)
      proof joining_keeps_turns(
        bucket_rounds, earlier, move.target, quantum, before, buckets.lists, moves, oldest,
      )
    }
  }
}
