// The terms that the claims in carry_over.stet use.

part of groups

// Whether each turn that a rotation should keep has been kept.
pub spec fn Groups.has_carried(
  self,
  before: Groups,
  lists: [List<Entry>],
  turns: [Turn],
  moves: [Move],
  oldest: Oldest,
) -> Bool {
  opaque

  (every g in before.group_round.line {
    carries_group(@group_round, before.group_round, g, moves, oldest, @layout)
  })
    and every turn in turns {
      carries_bucket(@bucket_rounds, before, turn, lists, moves, oldest)
    }
}

// Whether an old group's turn was kept, if its oldest packet is the oldest in its new group too.
spec fn carries_group(
  group_round: Round,
  before: Round,
  old_group: Size,
  moves: [Move],
  oldest: Oldest,
  layout: Layout,
) -> Bool {
  at = oldest.from.get(old_group) else return false
  group = moves.get(at)?.new_group(layout) else return false
  oldest.to.get(group) != at
    or (group_round.line.has(group) and group_round.has_kept(group, before, old_group))
}

// Whether a bucket's turn was kept, if its packet is at a head in a group that takes such turns.
spec fn carries_bucket(
  bucket_rounds: [Round],
  before: Groups,
  turn: Turn,
  lists: [List<Entry>],
  moves: [Move],
  oldest: Oldest,
) -> Bool {
  opaque

  Move { old_group, target, entry } = turn.head
  if not turn.head.fits(before.layout) { return false }
  (group, seat) = (before.layout.group_of(target), before.layout.seat_of(target))
  if lists.get(target)?.first() != entry or oldest.origin(group, moves) != old_group { return true }
  round = bucket_rounds.get(group) else return false
  round.line.has(seat) and round.has_kept(seat, before.bucket_rounds[old_group], turn.seat)
}

// Whether a turn that's still to be carried would be no further back for it.
spec fn can_still_carry(
  bucket_rounds: [Round],
  before: Groups,
  turn: Turn,
  moves: [Move],
  oldest: Oldest,
) -> Bool {
  if not turn.head.fits(before.layout) { return false }
  group = before.layout.group_of(turn.head.target)
  round = bucket_rounds.get(group) else return false
  old_round = before.bucket_rounds[turn.head.old_group]
  oldest.origin(group, moves) != turn.head.old_group
    or round.back_is_no_worse_than(old_round, old_round.place(turn.seat))
}

// Whether a bucket is in a round, and this is its turn.
pub spec fn Groups.has_turn(self, turn: Turn, bucket: Size, lists: [List<Entry>]) -> Bool {
  @has(bucket) and turn.is_of(bucket, @layout, @bucket_rounds, lists)
}

// Whether these are the turns of all the busy buckets.
pub spec fn are_turns_of(turns: [Turn], groups: Groups, lists: [List<Entry>]) -> Bool {
  opaque

  claim if result { are_in_order(turns, groups) }

  are_in_order(turns, groups) and every b in 0..groups.layout.bucket_count {
    if groups.has(b) { turns.any(turn => groups.has_turn(turn, b, lists)) }
  }
}

// Whether the turns have different packets, and each round's have its order and its deficits.
spec fn are_in_order(turns: [Turn], groups: Groups) -> Bool {
  opaque

  (every turn in turns {
    groups.bucket_rounds.get(turn.head.old_group) is some(round)
      and round.line.has(turn.seat)
      and turn.deficit == round.deficits()[turn.seat]
  })
    and every j in 0..turns.size {
      every i in 0..j {
        round = groups.bucket_rounds[turns[j].head.old_group]
        turns[i].head.entry != turns[j].head.entry
          and (turns[i].head.old_group != turns[j].head.old_group
            or round.place(turns[i].seat) < round.place(turns[j].seat))
      }
    }
}
