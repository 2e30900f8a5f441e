// Dropping a packet, and the rule for it as the proofs state it.

import ./buckets { Buckets, Entry, bytes_in, packets_in }
import ./groups { Groups }
import ./longest { Longest, max_backlog }
import ./packets { Packet }

// A packet that was dropped from the tail of a bucket.
pub data Drop { packet: Packet, bucket: Size }

// This isn't a method of Queue, since a Queue is never over its limit when it's passed to one.
pub fn drop_from_longest(
  edit buckets: Buckets,
  edit groups: Groups,
  edit longest: Longest,
) -> Drop {
  proved require 0 < buckets.total_bytes <= max_backlog and longest.covers_all(buckets)
  proved require groups.serves(buckets.lists)
  claim never panics
  claim terminates
  claim is_tail_of_longest(old buckets.lists, result)
  claim buckets.lists == without_tail(old buckets.lists, result.bucket)
  claim buckets.total_bytes == old buckets.total_bytes - result.packet.size
  claim packets_in(buckets.lists) == packets_in(old buckets.lists) - 1
  claim buckets.capacity() == (old buckets).capacity() and longest.covers_all(buckets)
  claim groups.serves(buckets.lists)
  claim groups.is_left_of(old groups)

  bucket = longest.find(buckets)
  entry = buckets.pop_tail(bucket)
  if buckets.is_empty(bucket) { groups.leave(bucket) }
  Drop { packet: entry.packet, bucket }
}

// Whether each drop, at its turn, took the tail of the longest bucket of an overfull queue.
pub spec fn are_due(lists: [List<Entry>], drops: [Drop], limit: Int) -> Bool {
  drop = drops.last() else return true
  earlier = drops[..drops.size - 1]
  before = remaining(lists, earlier)
  are_due(lists, earlier, limit)
    and before.sum(list => bytes_in(list)) > limit
    and is_tail_of_longest(before, drop)
}

// Of buckets that tie, the first counts as the longest.
pub spec fn is_tail_of_longest(lists: [List<Entry>], drop: Drop) -> Bool {
  longest = lists.get(drop.bucket) else return false
  longest.size > 0
    and longest[longest.size - 1].packet == drop.packet
    and every list in lists { bytes_in(list) <= bytes_in(longest) }
    and every b in 0..drop.bucket { bytes_in(lists[b]) < bytes_in(longest) }
}

// What the buckets hold after these drops.
pub spec fn remaining(lists: [List<Entry>], drops: [Drop]) -> [List<Entry>] {
  drop = drops.last() else return lists
  without_tail(remaining(lists, drops[..drops.size - 1]), drop.bucket)
}

pub spec fn without_tail(lists: [List<Entry>], bucket: Int) -> [List<Entry>] {
  list = lists.get(bucket) else return lists
  lists.with_item_at(bucket, list[..max(list.size - 1, 0)])
}

// Whether each bucket with no more than an equal share of the limit, among those that had packets,
// has kept them all.
pub spec fn spares_light_buckets(before: [List<Entry>], after: [List<Entry>], limit: Int) -> Bool {
  after.size == before.size and every b in 0..before.size {
    bytes_in(before[b]) * busy_count(before) > limit or after[b] == before[b]
  }
}

spec fn busy_count(lists: [List<Entry>]) -> Int { lists.count(list => list.size > 0) }

pub proof fn due_drops_spare_light_buckets(lists: [List<Entry>], drops: [Drop], limit: Int) {
  require are_due(lists, drops, limit)
  claim spares_light_buckets(lists, remaining(lists, drops), limit)
  claim busy_count(remaining(lists, drops)) <= busy_count(lists)

  if drops.last() is some(drop) {
    earlier = drops[..drops.size - 1]
    due_drops_spare_light_buckets(lists, earlier, limit)
    before = remaining(lists, earlier)
    most = bytes_in(before[drop.bucket])
    longest_bounds_total(before, most)
  }
}

pub proof fn drops_add_nothing(lists: [List<Entry>], drops: [Drop]) {
  spec after = remaining(lists, drops)
  claim after.size == lists.size and every b in 0..lists.size { after[b].is_prefix_of(lists[b]) }

  if drops.size > 0 { drops_add_nothing(lists, drops[..drops.size - 1]) }
}

proof fn longest_bounds_total(lists: [List<Entry>], most: Int) {
  require every list in lists { bytes_in(list) <= most }
  claim lists.sum(list => bytes_in(list)) <= most * busy_count(lists)

  if lists.size > 0 { longest_bounds_total(lists[..lists.size - 1], most) }
}
