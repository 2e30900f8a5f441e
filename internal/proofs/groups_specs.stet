// The terms that the claims about Groups use.

part of groups

// Whether a bucket is in its group's round.
spec fn is_in(bucket: Size, bucket_rounds: [Round], layout: Layout) -> Bool {
  bucket < layout.bucket_count
    and bucket_rounds.get(layout.group_of(bucket)) is some(round)
    and round.line.has(layout.seat_of(bucket))
}

pub spec fn Groups.has(self, bucket: Size) -> Bool { is_in(bucket, @bucket_rounds, @layout) }

// Whether these would do as the groups' rounds.
spec fn Groups.could_have(self, bucket_rounds: [Round]) -> Bool {
  bucket_rounds.size == @layout.group_count and every round in bucket_rounds {
    round.deficits().size == @layout.width and round.is_sound(@quantum, @largest)
  }
}

// How many of its group's buckets are ahead of one that's in a round.
spec fn Groups.place(self, bucket: Size) -> Int {
  require bucket < @layout.bucket_count

  @bucket_rounds[@layout.group_of(bucket)].place(@layout.seat_of(bucket))
}

// Whether this lists the buckets that are in a round, and has each group's in their order.
pub spec fn Groups.is_order(self, order: [Size]) -> Bool {
  @is_in_order(order) and every b in 0..@layout.bucket_count { not @has(b) or order.has(b) }
}

spec fn Groups.is_in_order(self, order: [Size]) -> Bool {
  (every b in order { @has(b) }) and every j in 0..order.size {
    every i in 0..j {
      @layout.group_of(order[i]) != @layout.group_of(order[j])
        or @place(order[i]) < @place(order[j])
    }
  }
}

// Whether a bucket is in a round exactly when it has packets.
pub spec fn Groups.serves(self, lists: [List<Entry>]) -> Bool {
  lists.size == @layout.bucket_count and every b in 0..lists.size { @has(b) == (lists[b].size > 0) }
}

// Whether no packet is larger than the deficits allow for.
pub spec fn Groups.allows(self, lists: [List<Entry>]) -> Bool {
  every b in 0..lists.size { head_size(lists, b) <= @largest }
}

pub spec fn head_size(lists: [List<Entry>], bucket: Int) -> Size {
  lists.get(bucket)?.first()?.packet.size else 0
}

// The size of the head packet at each of a group's seats.
spec fn Groups.head_sizes(self, group: Size, lists: [List<Entry>]) -> [Int] {
  require group < @layout.group_count

  range_list(0, @layout.width).map(seat => head_size(lists, @layout.bucket(group, seat)))
}

// The size of the head packet of a group's current bucket.
spec fn Groups.next_size(self, group: Int, lists: [List<Entry>]) -> Size {
  own = @bucket_rounds.get(group) else return 0
  if own.size > 0 { head_size(lists, @layout.bucket(group, own.current)) } else { 0 }
}

// Whether a group's current bucket has saved enough for its head packet.
spec fn Groups.is_ready(self, group: Int, lists: [List<Entry>]) -> Bool {
  @bucket_rounds.get(group) is some(own) and own.covers(@next_size(group, lists))
}

pub spec fn Groups.can_send(self, lists: [List<Entry>]) -> Bool {
  @is_ready(@group_round.current, lists)
    and @group_round.covers(@next_size(@group_round.current, lists))
}

pub spec fn Groups.has_settings_of(self, other: Groups) -> Bool {
  @layout == other.layout and @quantum == other.quantum and @largest == other.largest
}

// Whether a bucket has the deficit that `was` had before, and no more ahead of it in its group.
pub spec fn Groups.keeps_bucket_turn(self, bucket: Size, before: Groups, was: Size) -> Bool {
  require bucket < @layout.bucket_count and was < before.layout.bucket_count

  old_own = before.bucket_rounds[before.layout.group_of(was)]
  @bucket_rounds[@layout.group_of(bucket)].has_kept(
    @layout.seat_of(bucket),
    old_own,
    before.layout.seat_of(was),
  )
}

// The same, of their groups.
pub spec fn Groups.keeps_group_turn(self, bucket: Size, before: Groups, was: Size) -> Bool {
  require bucket < @layout.bucket_count and was < before.layout.bucket_count

  @group_round.has_kept(@layout.group_of(bucket), before.group_round, before.layout.group_of(was))
}

// Whether no round has set back or favored anyone who was in it before, and still is.
pub spec fn Groups.keeps_turns_of(self, before: Groups) -> Bool {
  opaque

  claim if identical(self, before) { result }

  @has_settings_of(before)
    and @group_round.keeps_turns_of(before.group_round)
    and every g in 0..@bucket_rounds.size {
      @bucket_rounds[g].keeps_turns_of(before.bucket_rounds[g])
    }
}

// Whether these are `before`, except that some buckets and groups may have left.
pub spec fn Groups.is_left_of(self, before: Groups) -> Bool {
  opaque

  claim if identical(self, before) { result }
  claim if result { @keeps_turns_of(before) }

  @has_settings_of(before)
    and @group_round.is_left_of(before.group_round)
    and every g in 0..@bucket_rounds.size { @bucket_rounds[g].is_left_of(before.bucket_rounds[g]) }
}

// Whether the balance between each two busy groups, and between each two busy buckets of a group,
// has changed by just what one bucket sent.
pub spec fn Groups.has_charged(self, before: Groups, bucket: Size, bytes: Int) -> Bool {
  opaque

  if bucket >= @layout.bucket_count { return false }
  (group, seat) = (@layout.group_of(bucket), @layout.seat_of(bucket))
  @has_settings_of(before)
    and @group_round.has_charged(before.group_round, group, bytes, @quantum)
    and every g in 0..@bucket_rounds.size {
      @bucket_rounds[g].has_charged(
        before.bucket_rounds[g],
        seat,
        if g == group { bytes } else { 0 },
        @quantum,
      )
    }
}

// Whether these are `before`, with only some of the current bucket's and group's deficits spent.
pub spec fn Groups.has_spent(self, before: Groups, bytes: Int) -> Bool {
  opaque

  claim if identical(self, before) and bytes == 0 { result }

  @has_settings_of(before)
    and @group_round.has_spent(before.group_round, bytes)
    and every g in 0..@bucket_rounds.size {
      @bucket_rounds[g].has_spent(
        before.bucket_rounds[g],
        if g == @group_round.current { bytes } else { 0 },
      )
    }
}

// The most bytes that the other buckets can send before this one sends a head packet of this size.
pub spec fn Groups.wait(self, bucket: Size, size: Int, quanta: Quanta) -> Int {
  opaque

  require bucket < @layout.bucket_count

  @bucket_waiter(bucket, size, quanta).wait() + @group_waiter(bucket, size, quanta).wait()
}

// A bucket waits in its group's round for its head packet.
spec fn Groups.bucket_waiter(self, bucket: Size, size: Int, quanta: Quanta) -> Waiter {
  require bucket < @layout.bucket_count

  Waiter {
    round: @bucket_rounds[@layout.group_of(bucket)],
    member: @layout.seat_of(bucket),
    size,
    quantum: @quantum,
    largest: @largest,
    quanta,
  }
}

// Its group has to save up for that packet, and for all that the group's other buckets send first.
spec fn Groups.group_waiter(self, bucket: Size, size: Int, quanta: Quanta) -> Waiter {
  require bucket < @layout.bucket_count

  own = @bucket_waiter(bucket, size, quanta)
  Waiter { ..own, round: @group_round, member: @layout.group_of(bucket), size: own.wait() + size }
}

// Whether these are `before`, except that some turns have ended, which favored nobody and made
// nobody's wait longer.
pub spec fn Groups.has_ended_turns_fairly(self, before: Groups, lists: [List<Entry>]) -> Bool {
  opaque

  claim if identical(self, before) { result }
  claim if result { @has_settings_of(before) }

  @has_settings_of(before)
    and @group_round.size == before.group_round.size
    and @has_charged(before, 0, 0)
    and (every b in 0..@layout.bucket_count { @has(b) == before.has(b) })
    and every b in 0..@layout.bucket_count {
      every quanta: Quanta {
        if @has(b) and quanta.has(@quantum) {
          @wait(b, head_size(lists, b), quanta) <= before.wait(b, head_size(lists, b), quanta)
        }
      }
    }
}

// Whether these are `before`, with every round's grants exchanged for the present quantum.
pub spec fn Groups.has_changed_quantum(self, before: Groups) -> Bool {
  opaque

  @layout == before.layout
    and @largest == before.largest
    and @group_round.has_changed_quantum(before.group_round, before.quantum, @quantum, @largest)
    and every g in 0..@bucket_rounds.size {
      @bucket_rounds[g].has_changed_quantum(
        before.bucket_rounds[g],
        before.quantum,
        @quantum,
        @largest,
      )
    }
}
