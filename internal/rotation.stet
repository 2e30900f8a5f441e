// The two halves of a rotation: taking every packet out, and putting each in its new bucket.

import ./buckets { Buckets, Entry, copies, is_in_arrival_order }
import ./longest { Longest }
import ./packets { BucketCount, Secret }
import ./round { Round }

pub data Move { target: Size, entry: Entry }

// Empties the buckets, and replaces the round with one of the buckets that the packets will go to.
//
// The new round follows the old one's order, and a deficit follows the packet that it was saved
// for. If the round began afresh, frequent rotations could keep a bucket from ever having its turn.
pub fn unload(
  edit buckets: Buckets,
  edit round: Round,
  secret: Secret,
  count: BucketCount,
  quantum: Size,
) -> List<Move> {
  proved require buckets.lists.size == count and round.deficits().size == count
  proved require every b in 0..count { buckets.lists[b].size == 0 or round.line.has(b) }
  claim every entry: Entry {
    times_moved(result, entry) == copies(old buckets.lists, entry)
  }

  claim every move in result { (old buckets.lists).any(list => list.has(move.entry)) }
  claim every d in round.deficits() { d <= quantum or (old round).deficits().has(d) }
  claim bytes_moved(result) == old buckets.total_bytes
  claim buckets.lists.size == count and round.deficits().size == count
  claim buckets.total_bytes == 0 and every list in buckets.lists { list.size == 0 }
  claim every move in result { move.target == move.entry.packet.flow.bucket(secret, count) }
  claim every b: Size { round.line.has(b) == result.any(move => move.target == b) }

  var old_round = replace(edit round, Round.new(count))
  var moves = List<Move>(), has_joined = List.filled(count, false)
  while old_round.size > 0 {
    invariant every d in old_round.deficits() { d <= quantum or (old round).deficits().has(d) }
    invariant buckets.lists.size == count
      and round.deficits().size == count
      and has_joined.size == count
    invariant every entry: Entry {
      times_moved(moves, entry) + copies(buckets.lists, entry) == copies(old buckets.lists, entry)
    }

    invariant bytes_moved(moves) + buckets.total_bytes == old buckets.total_bytes
    invariant every b in 0..count { buckets.lists[b].size == 0 or old_round.line.has(b) }
    invariant every b in 0..count { has_joined[b] == round.line.has(b) }

    source = old_round.current
    var deficit = old_round.deficit(source)
    while not buckets.is_empty(source) {
      invariant deficit <= quantum or (old round).deficits().has(deficit)
      invariant buckets.lists.size == count
        and round.deficits().size == count
        and has_joined.size == count
      invariant every entry: Entry {
        times_moved(moves, entry) + copies(buckets.lists, entry) == copies(old buckets.lists, entry)
      }

      invariant every d in round.deficits() { d <= quantum or (old round).deficits().has(d) }
      invariant bytes_moved(moves) + buckets.total_bytes == old buckets.total_bytes
      invariant every b in 0..count { buckets.lists[b].size == 0 or old_round.line.has(b) }
      invariant every b: Size { round.line.has(b) == moves.any(move => move.target == b) }

      entry = buckets.pop_head(source)
      target = entry.packet.flow.bucket(secret, count)
      if not has_joined[target] { round.join(target, deficit) }
      has_joined[target] = true
      deficit = quantum
      moves.push(Move { target, entry })
    }

    old_round.leave(source)
  }

  buckets.clear()
  moves
}

// Fills the empty buckets, each in the order of the moves.
pub fn load(edit buckets: Buckets, edit longest: Longest, moves: [Move]) {
  proved require longest.covers_all(buckets) and every list in buckets.lists { list.size == 0 }
  proved require every j in 0..moves.size {
    every i in 0..j { moves[i].entry.arrival <= moves[j].entry.arrival }
  }

  claim every list in buckets.lists { is_in_arrival_order(list) }
  claim longest.covers_all(buckets) and buckets.lists.size == old buckets.lists.size
  claim every b in 0..buckets.lists.size { buckets.lists[b] == entries_for(moves, b) }
  claim every b in 0..buckets.lists.size {
    every entry in buckets.lists[b] { moves.has(Move { target: b, entry }) }
  }

  claim every entry: Entry { copies(buckets.lists, entry) == times_moved(moves, entry) }
  claim buckets.total_bytes == old buckets.total_bytes + bytes_moved(moves)

  for done, move in moves {
    invariant every list in buckets.lists { is_in_arrival_order(list) }

    invariant every b in 0..buckets.lists.size { buckets.lists[b] == entries_for(moves[..done], b) }
    invariant every entry: Entry {
      copies(buckets.lists, entry) == times_moved(moves[..done], entry)
    }

    buckets.push(move.target, move.entry)
    longest.raise(move.target, buckets.bytes(move.target))
  }
}

pub spec fn entries_for(moves: [Move], bucket: Int) -> [Entry] {
  moves.filter(move => move.target == bucket).map(move => move.entry)
}

pub spec fn bytes_moved(moves: [Move]) -> Int { moves.sum(move => move.entry.packet.size) }

pub spec fn times_moved(moves: [Move], entry: Entry) -> Int {
  moves.count(move => move.entry == entry)
}
