// The steps of a rotation: taking every packet out, putting each in its new bucket, and carrying
// the rounds over.

import ./buckets { Buckets, Entry, copies, is_in_arrival_order, packets_in }
import ./groups { Groups }
import ./layout { Layout }
import ./longest { Longest, max_backlog }
import ./packets { BucketCount, Secret }
import ./round { Round }

// A packet on its way from an old group to a new bucket.
pub data Move { old_group: Size, target: Size, entry: Entry }

// A bucket's turn in an old round: where its head packet goes, and what it had saved for it.
pub data Turn { head: Move, deficit: Size }

// For each old group, and each new one, where its oldest packet is among the sorted moves. A queue
// keeps this room, so that a rotation needn't visit the idle groups, whose items mean nothing.
pub data Oldest { from: List<Size>, to: List<Size> }

pub fn Oldest.new(group_count: BucketCount) -> Oldest {
  Oldest { from: List.filled(group_count, 0), to: List.filled(group_count, 0) }
}

pub fn Oldest.find(edit self, moves: [Move], layout: Layout) {
  for at, move in reverse moves {
    @from[move.old_group] = at
    @to[layout.group_of(move.target)] = at
  }
}

// Empties the buckets. Returns a move for every packet, and each round's turns in order.
pub fn unload(edit buckets: Buckets, groups: Groups, secret: Secret) -> (List<Move>, List<Turn>) {
  spec count = old buckets.layout.bucket_count
  proved require groups.layout == buckets.layout and groups.serves(buckets.lists)
  claim never panics
  claim terminates
  claim every entry: Entry {
    times_moved(result.0, entry) == copies(old buckets.lists, entry)
  }

  claim every move in result.0 { (old buckets.lists).any(list => list.has(move.entry)) }
  claim bytes_moved(result.0) == old buckets.total_bytes and result.0.size <= buckets.capacity()
  claim buckets.lists.size == count and buckets.capacity() == (old buckets).capacity()
  claim buckets.total_bytes == 0 and every list in buckets.lists { list.size == 0 }
  claim every move in result.0 {
    move.target == buckets.layout.bucket_of(move.entry.packet.flow, secret)
  }

  layout = buckets.layout
  var moves = List<Move>(), turns = List<Turn>()
  moves.reserve(buckets.packet_count())
  order = groups.order()
  turns.reserve(order.size)
  for done, source in order {
    // Every packet is either among the moves or still in its bucket.
    invariant every entry: Entry {
      times_moved(moves, entry) + copies(buckets.lists, entry) == copies(old buckets.lists, entry)
    }

    invariant bytes_moved(moves) + buckets.total_bytes == old buckets.total_bytes
    invariant moves.size + packets_in(buckets.lists) == packets_in(old buckets.lists)
    invariant every b in 0..count {
      buckets.lists[b] == if order[..done].has(b) { [] } else { (old buckets.lists)[b] }
    }

    first = moves.size
    old_group = layout.group_of(source)
    spec lists = buckets.lists
    while not buckets.is_empty(source) {
      invariant every entry: Entry {
        times_moved(moves, entry) + copies(buckets.lists, entry) == copies(old buckets.lists, entry)
      }

      invariant bytes_moved(moves) + buckets.total_bytes == old buckets.total_bytes
      invariant moves.size + packets_in(buckets.lists) == packets_in(old buckets.lists)
      invariant every b in 0..count { b == source or buckets.lists[b] == lists[b] }
      invariant if first == moves.size {
        buckets.lists[source] == lists[source]
      } else {
        moves[first].entry == lists[source][0]
      }

      invariant first == moves.size
        or moves[first].target == layout.bucket_of(lists[source][0].packet.flow, secret)
      decreases buckets.lists[source].size

      entry = buckets.pop_head(source)
      moves.push(Move { old_group, target: layout.bucket_of(entry.packet.flow, secret), entry })
    }

    turns.push(Turn { head: moves[first], deficit: groups.deficit(source) })
  }

  // Every bucket that had packets was in a round, so they're all empty now.
  buckets.rewind()
  (moves, turns)
}

// Fills the empty buckets, each in the order of the moves.
pub fn load(edit buckets: Buckets, edit longest: Longest, moves: [Move]) {
  proved require longest.covers_all(buckets) and every list in buckets.lists { list.size == 0 }
  proved require buckets.total_bytes == 0 and bytes_moved(moves) <= max_backlog
  proved require moves.size <= buckets.capacity()
  proved require every move in moves { move.target < buckets.lists.size }
  proved require every j in 0..moves.size {
    every i in 0..j { moves[i].entry.arrival <= moves[j].entry.arrival }
  }

  claim never panics
  claim terminates
  claim every list in buckets.lists { is_in_arrival_order(list) }
  claim longest.covers_all(buckets) and buckets.lists.size == old buckets.lists.size
  claim every b in 0..buckets.lists.size { buckets.lists[b] == entries_for(moves, b) }
  claim every b in 0..buckets.lists.size {
    every entry in buckets.lists[b] { moves.any(move => move.target == b and move.entry == entry) }
  }

  claim every entry: Entry { copies(buckets.lists, entry) == times_moved(moves, entry) }
  claim buckets.total_bytes == old buckets.total_bytes + bytes_moved(moves)
  claim buckets.capacity() == (old buckets).capacity()

  for done, move in moves {
    invariant buckets.total_bytes == bytes_moved(moves[..done])
    invariant packets_in(buckets.lists) == done and buckets.capacity() == (old buckets).capacity()
    invariant every list in buckets.lists { is_in_arrival_order(list) }

    invariant every b in 0..buckets.lists.size { buckets.lists[b] == entries_for(moves[..done], b) }
    invariant every entry: Entry {
      copies(buckets.lists, entry) == times_moved(moves[..done], entry)
    }

    buckets.push(move.target, move.entry)
    longest.raise(move.target, buckets.bytes(move.target))
  }
}

// Remakes the groups' round.
//
// A place and a deficit stay with a group's oldest packet, if it's the oldest in its new group too.
// Every other group joins at the back, as a new one does. The oldest packet of all always keeps its
// group's turn, so no number of rotations can set it back, or put a fresh quantum ahead of it.
pub fn carry_groups(
  edit round: Round,
  layout: Layout,
  moves: [Move],
  oldest: Oldest,
  quantum: Size,
) {
  turns = round.order().map(group => (oldest.from[group], round.deficit(group)))
  round.clear()
  for (at, deficit) in turns {
    group = layout.group_of(moves[at].target)
    if oldest.to[group] == at { round.join(group, deficit) }
  }

  for move in moves {
    group = layout.group_of(move.target)
    if not round.has(group) { round.join(group, quantum) }
  }
}

// Refills each group's empty round, for buckets that `load` has filled.
//
// A place and a deficit stay with the head packet that waited for them, if it's still at a head.
// But a group takes them only from the old round of its oldest packet, since the places of two
// rounds can't be compared. Every other bucket joins at the back, as a new one does.
pub fn carry_buckets(
  edit rounds: List<Round>,
  buckets: Buckets,
  turns: [Turn],
  moves: [Move],
  oldest: Oldest,
  quantum: Size,
) {
  layout = buckets.layout
  for turn in turns {
    Move { old_group, target, entry } = turn.head
    group = layout.group_of(target)
    if buckets.has_head(target, entry) and moves[oldest.to[group]].old_group == old_group {
      rounds[group].join(layout.seat_of(target), turn.deficit)
    }
  }

  for move in moves {
    (group, seat) = (layout.group_of(move.target), layout.seat_of(move.target))
    if not rounds[group].has(seat) { rounds[group].join(seat, quantum) }
  }
}

pub spec fn entries_for(moves: [Move], bucket: Int) -> [Entry] {
  moves.filter(move => move.target == bucket).map(move => move.entry)
}

pub spec fn bytes_moved(moves: [Move]) -> Int { moves.sum(move => move.entry.packet.size) }

pub spec fn times_moved(moves: [Move], entry: Entry) -> Int {
  moves.count(move => move.entry == entry)
}
