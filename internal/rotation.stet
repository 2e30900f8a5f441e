// The first half of a rotation: taking every packet out, putting each in its new bucket, and
// finding each group's oldest. carry_over.stet then remakes the rounds.

part proofs/rotation_specs

import ./buckets { Buckets, Entry, copies, is_in_arrival_order, packets_in }
import ./layout { Layout }
import ./longest { Longest, max_backlog }
import ./packets { BucketCount, Secret, sender_group }
import ./round { Round }

// A packet on its way from an old group to a new bucket.
pub data Move { old_group: Size, target: Size, entry: Entry }

// A bucket's turn in an old round: where its head packet goes, and what it had saved for it.
pub data Turn { head: Move, deficit: Size, seat: ProofOnly<Size> }

// For each old group, and each new one, where its oldest packet is among the sorted moves. A queue
// keeps this room, so that a rotation needn't visit the idle groups, whose items mean nothing.
pub data Oldest { from: List<Size>, to: List<Size> }

// Empties the busy buckets, which `order` lists. Returns a move for every packet, and a turn for
// each of those buckets, in the same order.
pub fn unload(
  edit buckets: Buckets,
  take order: List<Size>,
  bucket_rounds: [Round],
  old_secret: ProofOnly<Secret>,
  secret: Secret,
) -> (List<Move>, List<Turn>) {
  spec count = old buckets.layout.bucket_count
  proved require lists_busy_buckets(order, buckets.lists)
  proved require bucket_rounds.size == buckets.layout.group_count
    and every round in bucket_rounds { round.deficits().size == buckets.layout.width }
  proved require every b in 0..count {
    every entry in buckets.lists[b] { buckets.layout.bucket_of(entry.packet.flow, old_secret) == b }
  }

  claim never panics
  claim terminates
  claim every entry: Entry {
    times_moved(result.0, entry) == copies(old buckets.lists, entry)
  }

  claim every move in result.0 { (old buckets.lists).any(list => list.has(move.entry)) }
  claim bytes_moved(result.0) == old buckets.total_bytes and result.0.size <= buckets.capacity()
  claim buckets.lists.size == count and buckets.capacity() == (old buckets).capacity()
  claim buckets.total_bytes == 0 and every list in buckets.lists { list.size == 0 }
  claim every move in result.0 { move.is_between(old_secret, secret, buckets.layout) }
  claim result.1.size == order.size and every i in 0..order.size {
    result.1[i].is_of(order[i], buckets.layout, bucket_rounds, old buckets.lists)
  }

  claim every turn in result.1 { result.0.has(turn.head) }

  layout = buckets.layout
  var moves = List<Move>(), turns = List<Turn>()
  moves.reserve(buckets.packet_count())
  turns.reserve(order.size)
  for done, bucket in order {
    // Every packet is either among the moves or still in its bucket.
    invariant every entry: Entry {
      times_moved(moves, entry) + copies(buckets.lists, entry) == copies(old buckets.lists, entry)
    }

    invariant bytes_moved(moves) + buckets.total_bytes == old buckets.total_bytes
    invariant moves.size + packets_in(buckets.lists) == packets_in(old buckets.lists)
    invariant every b in 0..count {
      buckets.lists[b] == if order[..done].has(b) { [] } else { (old buckets.lists)[b] }
    }

    invariant every move in moves { move.is_between(old_secret, secret, layout) }

    // Each bucket that's been emptied has left its turn.
    invariant turns.size == done and every turn in turns { moves.has(turn.head) }
    invariant every i in 0..done {
      turns[i].is_of(order[i], layout, bucket_rounds, old buckets.lists)
    }

    first = moves.size
    old_group = layout.group_of(bucket)
    spec lists = buckets.lists
    while not buckets.is_empty(bucket) {
      invariant every entry: Entry {
        times_moved(moves, entry) + copies(buckets.lists, entry) == copies(old buckets.lists, entry)
      }

      invariant bytes_moved(moves) + buckets.total_bytes == old buckets.total_bytes
      invariant moves.size + packets_in(buckets.lists) == packets_in(old buckets.lists)
      invariant every b in 0..count { b == bucket or buckets.lists[b] == lists[b] }
      invariant if first == moves.size {
        buckets.lists[bucket] == lists[bucket]
      } else {
        moves[first].entry == lists[bucket][0]
      }

      invariant first == moves.size or moves[first].old_group == old_group
      invariant every turn in turns { moves.has(turn.head) }
      invariant every move in moves { move.is_between(old_secret, secret, layout) }
      invariant every entry in buckets.lists[bucket] {
        sender_group(entry.packet.flow.source, old_secret, layout.group_count) == old_group
      }

      decreases buckets.lists[bucket].size

      entry = buckets.pop_head(bucket)
      moves.push(Move { old_group, target: layout.bucket_of(entry.packet.flow, secret), entry })
    }

    seat = layout.seat_of(bucket)
    deficit = bucket_rounds[old_group].deficit(seat)
    turns.push(Turn { head: moves[first], deficit, seat: proof_only(seat) })
  }

  // Every bucket that had packets was in the order, so they're all empty now.
  buckets.rewind()
  (moves, turns)
}

// Fills the empty buckets, each in the order of the moves.
pub fn load(edit buckets: Buckets, edit longest: Longest, moves: [Move]) {
  proved require longest.covers_all(buckets) and every list in buckets.lists { list.size == 0 }
  proved require buckets.total_bytes == 0 and bytes_moved(moves) <= max_backlog
  proved require moves.size <= buckets.capacity()
  proved require every move in moves { move.target < buckets.lists.size }
  proved require every j in 0..moves.size {
    every i in 0..j { moves[i].entry.arrival <= moves[j].entry.arrival }
  }

  claim never panics
  claim terminates
  claim every list in buckets.lists { is_in_arrival_order(list) }
  claim longest.covers_all(buckets) and buckets.lists.size == old buckets.lists.size
  claim every b in 0..buckets.lists.size { buckets.lists[b] == entries_for(moves, b) }
  claim every b in 0..buckets.lists.size {
    every entry in buckets.lists[b] { moves.any(move => move.target == b and move.entry == entry) }
  }

  claim target_the_busy_buckets(moves, buckets.lists)
  claim every move in moves { buckets.lists[move.target].has(move.entry) }
  claim every entry: Entry { copies(buckets.lists, entry) == times_moved(moves, entry) }
  claim buckets.total_bytes == old buckets.total_bytes + bytes_moved(moves)
  claim buckets.capacity() == (old buckets).capacity()

  for done, move in moves {
    invariant buckets.total_bytes == bytes_moved(moves[..done])
    invariant packets_in(buckets.lists) == done and buckets.capacity() == (old buckets).capacity()
    invariant every list in buckets.lists { is_in_arrival_order(list) }

    invariant every b in 0..buckets.lists.size { buckets.lists[b] == entries_for(moves[..done], b) }
    invariant every entry: Entry {
      copies(buckets.lists, entry) == times_moved(moves[..done], entry)
    }

    buckets.push(move.target, move.entry)
    longest.raise(move.target, buckets.bytes(move.target))
  }
}

pub fn Oldest.new(group_count: BucketCount) -> Oldest {
  Oldest { from: List.filled(group_count, 0), to: List.filled(group_count, 0) }
}

pub fn Oldest.find(edit self, moves: [Move], layout: Layout) {
  proved require @fits(layout) and every move in moves { move.fits(layout) }
  claim never panics
  claim @fits(layout) and @is_found(moves, layout)

  for at, move in reverse moves {
    // Going backward, each group is left with the first of its moves so far.
    invariant @fits(layout) and every i in at..moves.size { @covers(moves, i, layout) }

    @from[move.old_group] = at
    @to[layout.group_of(move.target)] = at
  }
}
