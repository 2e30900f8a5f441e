// The terms that the claims in sfq.stet use.

part of sfq

spec fn belongs(
  entry: Entry,
  bucket: Int,
  layout: Layout,
  secret: Secret,
  options: Options,
  next_arrival: Int,
) -> Bool {
  layout.bucket_of(entry.packet.flow, secret) == bucket
    and options.min_packet_size <= entry.packet.size <= options.max_packet_size
    and entry.arrival < next_arrival
}

// Whether, even in the smallest packets, the pool can hold more than the limit, and the report can
// list enough to make way for the largest.
spec fn has_capacity(buckets: Buckets, report: [Drop], limit: Int, options: Options) -> Bool {
  buckets.capacity() * options.min_packet_size > limit
    and report.size * options.min_packet_size >= min(options.max_packet_size, limit + 1)
}

spec fn Queue.lists_with(self, packet: Packet) -> [List<Entry>] {
  bucket = @bucket_of(packet.flow)
  entry = Entry { packet, arrival: @next_arrival }
  @buckets.lists.with_item_at(bucket, @buckets.lists[bucket] + [entry])
}

// The most bytes that the other buckets can send before this one sends its head packet, while the
// quantum stays in a range.
spec fn Queue.wait(self, bucket: Size, quanta: Quanta) -> Int {
  require bucket < @options.bucket_count

  @groups.wait(bucket, head_size(@buckets.lists, bucket), quanta)
}

spec fn Queue.can_send(self) -> Bool { @groups.can_send(@buckets.lists) }

spec fn differ_only_in_buckets_and_groups(a: Queue, b: Queue) -> Bool {
  identical(a.options, b.options)
    and a.limit == b.limit
    and a.secret == b.secret
    and identical(a.longest, b.longest)
    and identical(a.oldest, b.oldest)
    and a.next_arrival == b.next_arrival
    and a.report == b.report
    and a.drop_count == b.drop_count
}

// Whether each packet that was at a head, and still is, has kept the turns that a rotation owes it.
spec fn Queue.keeps_heads_of(self, before: Queue) -> Bool {
  opaque

  every head: Entry {
    if before.is_head(head) and @is_head(head) { @keeps_turns_for(head, before) }
  }
}

// To keep a turn is to keep its deficit, and have no more ahead of it.
spec fn Queue.keeps_turns_for(self, head: Entry, before: Queue) -> Bool {
  (was, bucket) = (before.bucket_of(head.packet.flow), @bucket_of(head.packet.flow))
  is_owed_bucket_turn = @has_oldest_from(before, @group_with(head), before.group_with(head))
  is_owed_group_turn = before.is_oldest_in_group(head) and @is_oldest_in_group(head)
  (not is_owed_bucket_turn or @groups.keeps_bucket_turn(bucket, before.groups, was))
    and (not is_owed_group_turn or @groups.keeps_group_turn(bucket, before.groups, was))
}

spec fn Queue.is_head(self, entry: Entry) -> Bool {
  @buckets.lists[@bucket_of(entry.packet.flow)].first() == entry
}

spec fn Queue.is_waiting(self, entry: Entry) -> Bool {
  opaque

  @buckets.lists.any(list => list.has(entry))
}

spec fn Queue.group_with(self, entry: Entry) -> Size { @group_of(entry.packet.flow.source) }

spec fn Queue.is_oldest_in_group(self, entry: Entry) -> Bool {
  every other: Entry {
    if @is_waiting(other) and @group_with(other) == @group_with(entry) {
      other == entry or entry.arrival < other.arrival
    }
  }
}

// Whether a group's oldest packet was in `old_group` before.
spec fn Queue.has_oldest_from(self, before: Queue, group: Int, old_group: Int) -> Bool {
  any first: Entry { @leads_from(first, before, group, old_group) }
}

// Whether a packet is in a group, and is older than all there that weren't in `old_group` before.
spec fn Queue.leads_from(self, first: Entry, before: Queue, group: Int, old_group: Int) -> Bool {
  @is_waiting(first) and @group_with(first) == group and every other: Entry {
    if @is_waiting(other) and @group_with(other) == group {
      before.group_with(other) == old_group or first.arrival < other.arrival
    }
  }
}
