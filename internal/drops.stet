// A dropped packet, and the rule for dropping as the proofs state it.

import ./buckets { Entry, bytes_in }
import ./packets { Packet }

// A packet that was dropped from the tail of a bucket.
pub data Drop { packet: Packet, bucket: Size }

// Whether each drop, at its turn, took the tail of the longest bucket of an overfull queue.
pub spec fn are_due(lists: [List<Entry>], drops: [Drop], limit: Int) -> Bool {
  drop = drops.last() else return true
  earlier = drops[..drops.size - 1]
  before = remaining(lists, earlier)
  are_due(lists, earlier, limit)
    and before.sum(list => bytes_in(list)) > limit
    and is_tail_of_longest(before, drop)
}

pub spec fn is_tail_of_longest(lists: [List<Entry>], drop: Drop) -> Bool {
  longest = lists.get(drop.bucket) else return false
  longest.size > 0
    and longest[longest.size - 1].packet == drop.packet
    and every list in lists { bytes_in(list) <= bytes_in(longest) }
}

// What the buckets hold after these drops.
pub spec fn remaining(lists: [List<Entry>], drops: [Drop]) -> [List<Entry>] {
  drop = drops.last() else return lists
  without_tail(remaining(lists, drops[..drops.size - 1]), drop.bucket)
}

pub spec fn without_tail(lists: [List<Entry>], bucket: Int) -> [List<Entry>] {
  list = lists.get(bucket) else return lists
  lists.with_item_at(bucket, list[..max(list.size - 1, 0)])
}
