// The steps of a rotation: taking every packet out, putting each in its new bucket, and carrying
// the rounds over.

import ./buckets { Buckets, Entry, copies, is_in_arrival_order, packets_in }
import ./groups { Groups, is_in }
import ./layout { Layout }
import ./longest { Longest, max_backlog }
import ./packets { BucketCount, ByteCount, Secret, sender_group }
import ./round { Round }

// A packet on its way from an old group to a new bucket.
pub data Move { old_group: Size, target: Size, entry: Entry }

// A bucket's turn in an old round: where its head packet goes, and what it had saved for it.
pub data Turn { head: Move, deficit: Size, seat: ProofOnly<Size> }

// For each old group, and each new one, where its oldest packet is among the sorted moves. A queue
// keeps this room, so that a rotation needn't visit the idle groups, whose items mean nothing.
pub data Oldest { from: List<Size>, to: List<Size> }

pub fn Oldest.new(group_count: BucketCount) -> Oldest {
  Oldest { from: List.filled(group_count, 0), to: List.filled(group_count, 0) }
}

pub fn Oldest.find(edit self, moves: [Move], layout: Layout) {
  proved require @fits(layout) and every move in moves { move.fits(layout) }
  claim never panics
  claim @fits(layout) and @is_found(moves, layout)

  for at, move in reverse moves {
    // Going backward, each group is left with the first of its moves so far.
    invariant @fits(layout) and every i in at..moves.size { @covers(moves, i, layout) }

    @from[move.old_group] = at
    @to[layout.group_of(move.target)] = at
  }
}

// Empties the buckets. Returns a move for every packet, and each round's turns in order.
pub fn unload(
  edit buckets: Buckets,
  groups: Groups,
  old_secret: ProofOnly<Secret>,
  secret: Secret,
) -> (List<Move>, List<Turn>) {
  spec count = old buckets.layout.bucket_count
  proved require groups.layout == buckets.layout and groups.serves(buckets.lists)
  proved require every b in 0..count {
    every entry in buckets.lists[b] { buckets.layout.bucket_of(entry.packet.flow, old_secret) == b }
  }

  claim never panics
  claim terminates
  claim every entry: Entry {
    times_moved(result.0, entry) == copies(old buckets.lists, entry)
  }

  claim every move in result.0 { (old buckets.lists).any(list => list.has(move.entry)) }
  claim bytes_moved(result.0) == old buckets.total_bytes and result.0.size <= buckets.capacity()
  claim buckets.lists.size == count and buckets.capacity() == (old buckets).capacity()
  claim buckets.total_bytes == 0 and every list in buckets.lists { list.size == 0 }
  claim every move in result.0 { move.is_between(old_secret, secret, buckets.layout) }
  claim are_turns_of(result.1, groups, old buckets.lists)
  claim every turn in result.1 { result.0.has(turn.head) }

  layout = buckets.layout
  var moves = List<Move>(), turns = List<Turn>()
  moves.reserve(buckets.packet_count())
  order = groups.order()
  turns.reserve(order.size)
  for done, bucket in order {
    // Every packet is either among the moves or still in its bucket.
    invariant every entry: Entry {
      times_moved(moves, entry) + copies(buckets.lists, entry) == copies(old buckets.lists, entry)
    }

    invariant bytes_moved(moves) + buckets.total_bytes == old buckets.total_bytes
    invariant moves.size + packets_in(buckets.lists) == packets_in(old buckets.lists)
    invariant every b in 0..count {
      buckets.lists[b] == if order[..done].has(b) { [] } else { (old buckets.lists)[b] }
    }

    invariant every move in moves { move.is_between(old_secret, secret, layout) }

    // Each bucket that's been emptied has left its turn.
    invariant turns.size == done and every turn in turns { moves.has(turn.head) }
    invariant every i in 0..done { turns[i].is_of(order[i], groups, old buckets.lists) }

    first = moves.size
    old_group = layout.group_of(bucket)
    spec lists = buckets.lists
    while not buckets.is_empty(bucket) {
      invariant every entry: Entry {
        times_moved(moves, entry) + copies(buckets.lists, entry) == copies(old buckets.lists, entry)
      }

      invariant bytes_moved(moves) + buckets.total_bytes == old buckets.total_bytes
      invariant moves.size + packets_in(buckets.lists) == packets_in(old buckets.lists)
      invariant every b in 0..count { b == bucket or buckets.lists[b] == lists[b] }
      invariant if first == moves.size {
        buckets.lists[bucket] == lists[bucket]
      } else {
        moves[first].entry == lists[bucket][0]
      }

      invariant first == moves.size or moves[first].old_group == old_group
      invariant every turn in turns { moves.has(turn.head) }
      invariant every move in moves { move.is_between(old_secret, secret, layout) }
      invariant every entry in buckets.lists[bucket] {
        sender_group(entry.packet.flow.source, old_secret, layout.group_count) == old_group
      }

      decreases buckets.lists[bucket].size

      entry = buckets.pop_head(bucket)
      moves.push(Move { old_group, target: layout.bucket_of(entry.packet.flow, secret), entry })
    }

    spec seat = layout.seat_of(bucket)
    turns.push(Turn { head: moves[first], deficit: groups.deficit(bucket), seat: proof_only(seat) })
  }

  // Every bucket that had packets was in a round, so they're all empty now.
  buckets.rewind()
  proof turns_follow_order(turns, order, groups, old buckets.lists)
  (moves, turns)
}

// Fills the empty buckets, each in the order of the moves.
pub fn load(edit buckets: Buckets, edit longest: Longest, moves: [Move]) {
  proved require longest.covers_all(buckets) and every list in buckets.lists { list.size == 0 }
  proved require buckets.total_bytes == 0 and bytes_moved(moves) <= max_backlog
  proved require moves.size <= buckets.capacity()
  proved require every move in moves { move.target < buckets.lists.size }
  proved require every j in 0..moves.size {
    every i in 0..j { moves[i].entry.arrival <= moves[j].entry.arrival }
  }

  claim never panics
  claim terminates
  claim every list in buckets.lists { is_in_arrival_order(list) }
  claim longest.covers_all(buckets) and buckets.lists.size == old buckets.lists.size
  claim every b in 0..buckets.lists.size { buckets.lists[b] == entries_for(moves, b) }
  claim every b in 0..buckets.lists.size {
    every entry in buckets.lists[b] { moves.any(move => move.target == b and move.entry == entry) }
  }

  claim target_the_busy_buckets(moves, buckets.lists)
  claim every move in moves { buckets.lists[move.target].has(move.entry) }
  claim every entry: Entry { copies(buckets.lists, entry) == times_moved(moves, entry) }
  claim buckets.total_bytes == old buckets.total_bytes + bytes_moved(moves)
  claim buckets.capacity() == (old buckets).capacity()

  for done, move in moves {
    invariant buckets.total_bytes == bytes_moved(moves[..done])
    invariant packets_in(buckets.lists) == done and buckets.capacity() == (old buckets).capacity()
    invariant every list in buckets.lists { is_in_arrival_order(list) }

    invariant every b in 0..buckets.lists.size { buckets.lists[b] == entries_for(moves[..done], b) }
    invariant every entry: Entry {
      copies(buckets.lists, entry) == times_moved(moves[..done], entry)
    }

    buckets.push(move.target, move.entry)
    longest.raise(move.target, buckets.bytes(move.target))
  }
}

// Remakes the groups' round.
//
// A place and a deficit stay with a group's oldest packet, if it's the oldest in its new group too.
// Every other group joins at the back, as a new one does. The oldest packet of all always keeps its
// group's turn, so no number of rotations can set it back, or put a fresh quantum ahead of it.
pub fn carry_groups(
  edit group_round: Round,
  layout: Layout,
  moves: [Move],
  oldest: Oldest,
  quantum: ByteCount,
  largest: ProofOnly<ByteCount>,
) {
  proved require group_round.deficits().size == layout.group_count
    and group_round.is_sound(quantum, largest)
  proved require oldest.is_found(moves, layout)
  proved require every g in group_round.line { moves.any(move => move.old_group == g) }
  claim never panics
  claim terminates
  claim group_round.deficits().size == layout.group_count and group_round.is_sound(quantum, largest)
  claim every g in group_round.line { moves.any(move => move.new_group(layout) == g) }
  claim every move in moves { group_round.line.has(move.new_group(layout)) }
  claim every g in old group_round.line {
    carries_group(group_round, old group_round, g, moves, oldest, layout)
  }

  spec before = group_round
  prove every g in before.line { moves.get(oldest.from[g])?.old_group == g }
  turns = group_round.order().map(group => (oldest.from[group], group_round.deficit(group)))
  group_round.clear()
  for done, (at, deficit) in turns {
    invariant group_round.deficits().size == layout.group_count
      and group_round.is_sound(quantum, largest)
    invariant group_round.back_is_no_worse_than(before, done)
    invariant every g in group_round.line {
      moves.any(move => move.new_group(layout) == g)
        and any i in 0..done { turns[i].0 == oldest.to[g] }
    }

    invariant every i in 0..done {
      carries_group(group_round, before, before.line[i], moves, oldest, layout)
    }

    group = layout.group_of(moves[at].target)
    if oldest.to[group] == at { group_round.join(group, deficit) }
  }

  for done, move in moves {
    invariant group_round.deficits().size == layout.group_count
      and group_round.is_sound(quantum, largest)
    invariant every g in group_round.line { moves.any(other => other.new_group(layout) == g) }
    invariant every i in 0..done { group_round.line.has(moves[i].new_group(layout)) }
    invariant every g in before.line {
      carries_group(group_round, before, g, moves, oldest, layout)
    }

    group = layout.group_of(move.target)
    if not group_round.has(group) { group_round.join(group, quantum) }
  }
}

// Refills each group's empty round, for buckets that `load` has filled.
//
// A place and a deficit stay with the head packet that waited for them, if it's still at a head.
// But a group takes them only from the old round of its oldest packet, since the places of two
// rounds can't be compared. Every other bucket joins at the back, as a new one does.
pub fn carry_buckets(
  edit bucket_rounds: List<Round>,
  before: ProofOnly<Groups>,
  buckets: Buckets,
  turns: [Turn],
  moves: [Move],
  oldest: Oldest,
  quantum: ByteCount,
) {
  proved require before.layout == buckets.layout and before.quantum == quantum
  proved require before.could_have(bucket_rounds)
    and every round in bucket_rounds { round.size == 0 }
  proved require are_in_order(turns, before) and every turn in turns { moves.has(turn.head) }
  proved require oldest.is_found(moves, buckets.layout)
    and target_the_busy_buckets(moves, buckets.lists)
  claim never panics
  claim before.could_have(bucket_rounds)
  claim every b in 0..buckets.lists.size {
    is_in(b, bucket_rounds, buckets.layout) == (buckets.lists[b].size > 0)
  }

  claim every turn in turns {
    carries_bucket(bucket_rounds, before, turn, buckets.lists, moves, oldest)
  }

  layout = buckets.layout
  for done, turn in turns {
    invariant before.could_have(bucket_rounds)
    invariant every b in 0..layout.bucket_count {
      if is_in(b, bucket_rounds, layout) {
        any i in 0..done {
          turns[i].head.target == b and buckets.lists[b].first() == turns[i].head.entry
        }
      }
    }

    invariant every i in 0..done {
      carries_bucket(bucket_rounds, before, turns[i], buckets.lists, moves, oldest)
    }

    invariant every i in done..turns.size {
      can_still_carry(bucket_rounds, before, turns[i], moves, oldest)
    }

    Move { old_group, target, entry } = turn.head
    group = layout.group_of(target)
    if buckets.has_head(target, entry) and moves[oldest.to[group]].old_group == old_group {
      prove not is_in(target, bucket_rounds, layout)
      spec old_round = before.bucket_rounds[old_group]
      prove bucket_rounds[group].back_is_no_worse_than(old_round, old_round.place(turn.seat))
      prove old_round.is_sound(quantum, before.largest) and old_round.line.has(turn.seat)
      prove turn.deficit <= quantum + before.largest
      prove bucket_rounds[group].size == 0 or turn.deficit >= quantum
      spec earlier = bucket_rounds
      bucket_rounds[group].join(layout.seat_of(target), turn.deficit)
      proof joining_keeps_turns(
        bucket_rounds, earlier, target, turn.deficit, before, buckets.lists, moves, oldest,
      )
    }
  }

  for done, move in moves {
    invariant every b in 0..layout.bucket_count {
      not is_in(b, bucket_rounds, layout) or buckets.lists[b].size > 0
    }

    invariant every i in 0..done { is_in(moves[i].target, bucket_rounds, layout) }

    (group, seat) = (layout.group_of(move.target), layout.seat_of(move.target))
    if not bucket_rounds[group].has(seat) {
      spec earlier = bucket_rounds
      bucket_rounds[group].join(seat, quantum)
      proof joining_keeps_turns(
        bucket_rounds, earlier, move.target, quantum, before, buckets.lists, moves, oldest,
      )
    }
  }
}

pub spec fn Move.fits(self, layout: Layout) -> Bool {
  @old_group < layout.group_count and @target < layout.bucket_count
}

pub spec fn Move.new_group(self, layout: Layout) -> Size {
  if @target < layout.bucket_count { layout.group_of(@target) } else { 0 }
}

// Whether a move is from its packet's group under one secret, to its bucket under another.
pub spec fn Move.is_between(self, old_secret: Secret, secret: Secret, layout: Layout) -> Bool {
  @old_group == sender_group(@entry.packet.flow.source, old_secret, layout.group_count)
    and @target == layout.bucket_of(@entry.packet.flow, secret)
}

// Whether just the buckets that these moves go to have packets.
pub spec fn target_the_busy_buckets(moves: [Move], lists: [List<Entry>]) -> Bool {
  opaque

  every b in 0..lists.size { (lists[b].size > 0) == moves.any(move => move.target == b) }
}

pub spec fn Oldest.fits(self, layout: Layout) -> Bool {
  @from.size == layout.group_count and @to.size == layout.group_count
}

pub spec fn Oldest.is_found(self, moves: [Move], layout: Layout) -> Bool {
  opaque

  @fits(layout) and every i in 0..moves.size { @covers(moves, i, layout) }
}

// Whether each of a move's two groups names a move of its own, that's no later than this one.
spec fn Oldest.covers(self, moves: [Move], at: Int, layout: Layout) -> Bool {
  move = moves.get(at) else return false
  if not (move.fits(layout) and @fits(layout)) { return false }
  (from, to) = (@from[move.old_group], @to[move.new_group(layout)])
  from <= at
    and moves[from].old_group == move.old_group
    and to <= at
    and moves[to].new_group(layout) == move.new_group(layout)
}

// The old group of a new group's oldest packet.
pub spec fn Oldest.origin(self, group: Size, moves: [Move]) -> Size? {
  moves.get(try @to.get(group))?.old_group
}

// Whether an old group's turn was kept, if its oldest packet is the oldest in its new group too.
pub spec fn carries_group(
  group_round: Round,
  before: Round,
  old_group: Size,
  moves: [Move],
  oldest: Oldest,
  layout: Layout,
) -> Bool {
  at = oldest.from.get(old_group) else return false
  group = moves.get(at)?.new_group(layout) else return false
  oldest.to.get(group) != at
    or (group_round.line.has(group) and group_round.has_kept(group, before, old_group))
}

// Whether a bucket's turn was kept, if its packet is at a head in a group that takes such turns.
pub spec fn carries_bucket(
  bucket_rounds: [Round],
  before: Groups,
  turn: Turn,
  lists: [List<Entry>],
  moves: [Move],
  oldest: Oldest,
) -> Bool {
  opaque

  Move { old_group, target, entry } = turn.head
  if not turn.head.fits(before.layout) { return false }
  (group, seat) = (before.layout.group_of(target), before.layout.seat_of(target))
  if lists.get(target)?.first() != entry or oldest.origin(group, moves) != old_group { return true }
  round = bucket_rounds.get(group) else return false
  round.line.has(seat) and round.has_kept(seat, before.bucket_rounds[old_group], turn.seat)
}

// Whether a turn that's still to be carried would be no further back for it.
spec fn can_still_carry(
  bucket_rounds: [Round],
  before: Groups,
  turn: Turn,
  moves: [Move],
  oldest: Oldest,
) -> Bool {
  if not turn.head.fits(before.layout) { return false }
  group = before.layout.group_of(turn.head.target)
  round = bucket_rounds.get(group) else return false
  old_round = before.bucket_rounds[turn.head.old_group]
  oldest.origin(group, moves) != turn.head.old_group
    or round.back_is_no_worse_than(old_round, old_round.place(turn.seat))
}

// Whether a turn is this bucket's, with its head packet.
pub spec fn Turn.is_of(self, bucket: Size, groups: Groups, lists: [List<Entry>]) -> Bool {
  groups.has(bucket)
    and @head.old_group == groups.layout.group_of(bucket)
    and @seat == groups.layout.seat_of(bucket)
    and @deficit == groups.bucket_rounds[@head.old_group].deficits()[@seat]
    and lists.get(bucket)?.first() == @head.entry
}

// Whether these are the turns of all the busy buckets.
pub spec fn are_turns_of(turns: [Turn], groups: Groups, lists: [List<Entry>]) -> Bool {
  opaque

  claim if result { are_in_order(turns, groups) }

  are_in_order(turns, groups) and every b in 0..groups.layout.bucket_count {
    if groups.has(b) { turns.any(turn => turn.is_of(b, groups, lists)) }
  }
}

// Whether the turns have different packets, and each round's have its order and its deficits.
pub spec fn are_in_order(turns: [Turn], groups: Groups) -> Bool {
  opaque

  (every turn in turns {
    groups.bucket_rounds.get(turn.head.old_group) is some(round)
      and round.line.has(turn.seat)
      and turn.deficit == round.deficits()[turn.seat]
  })
    and every j in 0..turns.size {
      every i in 0..j {
        round = groups.bucket_rounds[turns[j].head.old_group]
        turns[i].head.entry != turns[j].head.entry
          and (turns[i].head.old_group != turns[j].head.old_group
            or round.place(turns[i].seat) < round.place(turns[j].seat))
      }
    }
}

pub proof fn every_group_moves(turns: [Turn], moves: [Move], groups: Groups, lists: [List<Entry>]) {
  require are_turns_of(turns, groups, lists), every turn in turns { moves.has(turn.head) }
  claim every g in groups.group_round.line { moves.any(move => move.old_group == g) } by {
    bucket = groups.layout.bucket(g, groups.bucket_rounds[g].current)
    prove turns.any(turn => turn.is_of(bucket, groups, lists))
  }
}

// A bucket that joins the back of its round disturbs no other.
proof fn joining_keeps_turns(
  bucket_rounds: [Round],
  earlier: [Round],
  bucket: Size,
  deficit: Size,
  before: Groups,
  lists: [List<Entry>],
  moves: [Move],
  oldest: Oldest,
) {
  require bucket < before.layout.bucket_count,
    before.could_have(earlier),
    bucket_rounds.size == earlier.size

  spec (group, seat) = (before.layout.group_of(bucket), before.layout.seat_of(bucket))

  require every g in 0..bucket_rounds.size { g == group or identical(bucket_rounds[g], earlier[g]) }
  require not earlier[group].line.has(seat),
    bucket_rounds[group].has_joined(earlier[group], seat, deficit)
  require deficit <= before.quantum + before.largest
  require earlier[group].size == 0 or deficit >= before.quantum

  claim before.could_have(bucket_rounds)
  claim every b in 0..before.layout.bucket_count {
    is_in(b, bucket_rounds, before.layout) == (b == bucket or is_in(b, earlier, before.layout))
  }

  claim every turn: Turn {
    if carries_bucket(earlier, before, turn, lists, moves, oldest) {
      carries_bucket(bucket_rounds, before, turn, lists, moves, oldest)
    }
  }

  prove bucket_rounds[group].is_sound(before.quantum, before.largest)
}

proof fn turns_follow_order(turns: [Turn], order: [Size], groups: Groups, lists: [List<Entry>]) {
  require groups.is_order(order), turns.size == order.size
  require every i in 0..order.size { turns[i].is_of(order[i], groups, lists) }
  require every j in 0..order.size {
    every i in 0..j { turns[i].head.entry != turns[j].head.entry }
  }

  claim are_turns_of(turns, groups, lists)
}

pub spec fn entries_for(moves: [Move], bucket: Int) -> [Entry] {
  moves.filter(move => move.target == bucket).map(move => move.entry)
}

pub spec fn bytes_moved(moves: [Move]) -> Int { moves.sum(move => move.entry.packet.size) }

pub spec fn times_moved(moves: [Move], entry: Entry) -> Int {
  moves.count(move => move.entry == entry)
}
