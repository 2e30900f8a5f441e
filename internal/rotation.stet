// The steps of a rotation: taking every packet out, putting each in its new bucket, and carrying
// the round over.

import ./buckets { Buckets, Entry, copies, is_in_arrival_order, packets_in }
import ./layout { Layout }
import ./longest { Longest, max_backlog }
import ./packets { Secret }
import ./round { Round }

pub data Move { target: Size, entry: Entry }

// A bucket's turn in the old round: where its head packet goes, and what it had saved for it.
pub data Turn { head: Move, deficit: Size }

// Empties the buckets. Returns a move for every packet, and the round's turns in order.
pub fn unload(edit buckets: Buckets, round: Round, secret: Secret) -> (List<Move>, List<Turn>) {
  spec count = old buckets.layout.bucket_count
  proved require buckets.lists.size == count and round.deficits().size == count
  proved require every b in 0..count { round.line.has(b) == (buckets.lists[b].size > 0) }
  claim never panics
  claim terminates
  claim every entry: Entry {
    times_moved(result.0, entry) == copies(old buckets.lists, entry)
  }

  claim every move in result.0 { (old buckets.lists).any(list => list.has(move.entry)) }
  claim bytes_moved(result.0) == old buckets.total_bytes and result.0.size <= buckets.capacity()
  claim buckets.lists.size == count and buckets.capacity() == (old buckets).capacity()
  claim buckets.total_bytes == 0 and every list in buckets.lists { list.size == 0 }
  claim every move in result.0 {
    move.target == buckets.layout.bucket_of(move.entry.packet.flow, secret)
  }

  claim are_turns_of(result.1, round, old buckets.lists, secret, buckets.layout)

  layout = buckets.layout
  var moves = List<Move>(), turns = List<Turn>()
  moves.reserve(buckets.packet_count())
  turns.reserve(round.size)
  order = round.order()
  for done, source in order {
    // Every packet is either among the moves or still in its bucket.
    invariant every entry: Entry {
      times_moved(moves, entry) + copies(buckets.lists, entry) == copies(old buckets.lists, entry)
    }

    invariant bytes_moved(moves) + buckets.total_bytes == old buckets.total_bytes
    invariant moves.size + packets_in(buckets.lists) == packets_in(old buckets.lists)
    invariant every b in 0..count {
      buckets.lists[b] == if order[..done].has(b) { [] } else { (old buckets.lists)[b] }
    }

    // Each bucket that's been emptied has left its turn.
    invariant turns.size == done
    invariant every i in 0..done {
      is_turn_of(turns[i], order[i], round, old buckets.lists, secret, layout)
    }

    first = moves.size
    spec lists = buckets.lists
    while not buckets.is_empty(source) {
      invariant every entry: Entry {
        times_moved(moves, entry) + copies(buckets.lists, entry) == copies(old buckets.lists, entry)
      }

      invariant bytes_moved(moves) + buckets.total_bytes == old buckets.total_bytes
      invariant moves.size + packets_in(buckets.lists) == packets_in(old buckets.lists)
      invariant every b in 0..count { b == source or buckets.lists[b] == lists[b] }
      invariant if first == moves.size {
        buckets.lists[source] == lists[source]
      } else {
        moves[first].entry == lists[source][0]
      }

      invariant first == moves.size
        or moves[first].target == layout.bucket_of(lists[source][0].packet.flow, secret)
      decreases buckets.lists[source].size

      entry = buckets.pop_head(source)
      moves.push(Move { target: layout.bucket_of(entry.packet.flow, secret), entry })
    }

    turns.push(Turn { head: moves[first], deficit: round.deficit(source) })
  }

  // Every bucket that had packets was in the round, so they're all empty now.
  buckets.rewind()
  (moves, turns)
}

// Fills the empty buckets, each in the order of the moves.
pub fn load(edit buckets: Buckets, edit longest: Longest, moves: [Move]) {
  proved require longest.covers_all(buckets) and every list in buckets.lists { list.size == 0 }
  proved require buckets.total_bytes == 0 and bytes_moved(moves) <= max_backlog
  proved require moves.size <= buckets.capacity()
  proved require every move in moves { move.target < buckets.lists.size }
  proved require every j in 0..moves.size {
    every i in 0..j { moves[i].entry.arrival <= moves[j].entry.arrival }
  }

  claim never panics
  claim terminates
  claim every list in buckets.lists { is_in_arrival_order(list) }
  claim longest.covers_all(buckets) and buckets.lists.size == old buckets.lists.size
  claim every b in 0..buckets.lists.size { buckets.lists[b] == entries_for(moves, b) }
  claim every b in 0..buckets.lists.size {
    every entry in buckets.lists[b] { moves.has(Move { target: b, entry }) }
  }

  claim every entry: Entry { copies(buckets.lists, entry) == times_moved(moves, entry) }
  claim buckets.total_bytes == old buckets.total_bytes + bytes_moved(moves)
  claim buckets.capacity() == (old buckets).capacity()

  for done, move in moves {
    invariant buckets.total_bytes == bytes_moved(moves[..done])
    invariant packets_in(buckets.lists) == done and buckets.capacity() == (old buckets).capacity()
    invariant every list in buckets.lists { is_in_arrival_order(list) }

    invariant every b in 0..buckets.lists.size { buckets.lists[b] == entries_for(moves[..done], b) }
    invariant every entry: Entry {
      copies(buckets.lists, entry) == times_moved(moves[..done], entry)
    }

    buckets.push(move.target, move.entry)
    longest.raise(move.target, buckets.bytes(move.target))
  }
}

// Remakes the round for buckets that `load` has filled.
//
// A place and a deficit stay with the head packet that waited for them, if it's still at a head.
// Every other bucket joins at the back, as a new one does. The oldest packet is always at a head,
// so no number of rotations can set it back, or put a fresh quantum ahead of it.
pub fn carry_over(
  edit round: Round,
  buckets: Buckets,
  turns: [Turn],
  moves: [Move],
  quantum: Size,
) {
  spec count = buckets.lists.size
  proved require round.deficits().size == count
  proved require every b in 0..count {
    (buckets.lists[b].size > 0) == moves.any(move => move.target == b)
  }

  proved require every move in moves { move.target < count }
  proved require every turn in turns { turn.head.target < count }
  proved require every j in 0..turns.size {
    every i in 0..j { turns[i].head.entry != turns[j].head.entry }
  }

  proved require every i in 1..turns.size { turns[i].deficit >= quantum }
  claim never panics
  claim round.deficits().size == count and round.has_granted(quantum)
  claim every b in 0..count { round.line.has(b) == (buckets.lists[b].size > 0) }
  claim every d in round.deficits() { d <= quantum or turns.any(turn => turn.deficit == d) }
  claim every i in 0..turns.size { is_carried(turns, i, buckets, round) }

  round.clear()
  for done, turn in turns {
    invariant round.size <= done and round.has_granted(quantum)
    invariant every b in round.line {
      any i in 0..done {
        turns[i].head.target == b and turns[i].head.entry == buckets.lists[b][0]
      }
    }

    invariant round.size < done or done == 0 or round.deficits()[round.current] == turns[0].deficit
    invariant every i in 0..done { is_carried(turns, i, buckets, round) }
    invariant round.deficits().size == count
    invariant every b in round.line { buckets.lists[b].size > 0 }

    Move { target, entry } = turn.head
    if buckets.has_head(target, entry) { round.join(target, turn.deficit) }
  }

  for done, move in moves {
    invariant every i in 0..done { round.line.has(moves[i].target) }

    if not round.has(move.target) { round.join(move.target, quantum) }
  }
}

// Whether the turn at a place has kept its deficit and not moved back, if its packet is at a head.
pub spec fn is_carried(turns: [Turn], place: Int, buckets: Buckets, round: Round) -> Bool {
  turn = turns.get(place) else return false
  Move { target, entry } = turn.head
  list = buckets.lists.get(target) else return false
  if list.size == 0 or list[0] != entry { return true }
  round.line.has(target)
    and round.deficits().get(target) == turn.deficit
    and round.place(target) <= place
    and (round.place(target) < place or round.deficits().get(round.current) == turns[0].deficit)
}

pub spec fn are_turns_of(
  turns: [Turn],
  round: Round,
  lists: [List<Entry>],
  secret: Secret,
  layout: Layout,
) -> Bool {
  turns.size == round.size and every i in 0..turns.size {
    is_turn_of(turns[i], round.line[i], round, lists, secret, layout)
  }
}

spec fn is_turn_of(
  turn: Turn,
  bucket: Int,
  round: Round,
  lists: [List<Entry>],
  secret: Secret,
  layout: Layout,
) -> Bool {
  0 <= bucket < min(lists.size, round.deficits().size)
    and lists[bucket].size > 0
    and turn.head.entry == lists[bucket][0]
    and turn.head.target == layout.bucket_of(turn.head.entry.packet.flow, secret)
    and turn.deficit == round.deficits()[bucket]
}

pub spec fn entries_for(moves: [Move], bucket: Int) -> [Entry] {
  moves.filter(move => move.target == bucket).map(move => move.entry)
}

pub spec fn bytes_moved(moves: [Move]) -> Int { moves.sum(move => move.entry.packet.size) }

pub spec fn times_moved(moves: [Move], entry: Entry) -> Int {
  moves.count(move => move.entry == entry)
}
