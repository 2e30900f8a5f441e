// Steps that the proofs about carrying turns over use.

part of groups

pub proof fn every_group_moves(turns: [Turn], moves: [Move], groups: Groups, lists: [List<Entry>]) {
  require are_turns_of(turns, groups, lists), every turn in turns { moves.has(turn.head) }
  claim every g in groups.group_round.line { moves.any(move => move.old_group == g) } by {
    bucket = groups.layout.bucket(g, groups.bucket_rounds[g].current)
    prove turns.any(turn => groups.has_turn(turn, bucket, lists))
  }
}

// A bucket that joins the back of its round disturbs no other.
proof fn joining_keeps_turns(
  bucket_rounds: [Round],
  earlier: [Round],
  bucket: Size,
  deficit: Size,
  before: Groups,
  lists: [List<Entry>],
  moves: [Move],
  oldest: Oldest,
) {
  require bucket < before.layout.bucket_count,
    before.could_have(earlier),
    bucket_rounds.size == earlier.size

  spec (group, seat) = (before.layout.group_of(bucket), before.layout.seat_of(bucket))

  require every g in 0..bucket_rounds.size { g == group or identical(bucket_rounds[g], earlier[g]) }
  require not earlier[group].line.has(seat),
    bucket_rounds[group].has_joined(earlier[group], seat, deficit)
  require deficit <= before.quantum + before.largest
  require earlier[group].size == 0 or deficit >= before.quantum

  claim before.could_have(bucket_rounds)
  claim every b in 0..before.layout.bucket_count {
    is_in(b, bucket_rounds, before.layout) == (b == bucket or is_in(b, earlier, before.layout))
  }

  claim every turn: Turn {
    if carries_bucket(earlier, before, turn, lists, moves, oldest) {
      carries_bucket(bucket_rounds, before, turn, lists, moves, oldest)
    }
  }

  prove bucket_rounds[group].is_sound(before.quantum, before.largest)
}

pub proof fn turns_follow_order(
  turns: [Turn],
  order: [Size],
  groups: Groups,
  lists: [List<Entry>],
) {
  require groups.is_order(order), turns.size == order.size
  require every i in 0..order.size { groups.has_turn(turns[i], order[i], lists) }
  require every j in 0..order.size {
    every i in 0..j { turns[i].head.entry != turns[j].head.entry }
  }

  claim are_turns_of(turns, groups, lists)
}
