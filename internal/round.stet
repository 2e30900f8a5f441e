// The buckets that are waiting for a turn, in a ring, and each one's deficit. The groups take turns
// by the same rules, so in their round each "bucket" is a group.

import ./packets { BucketCount, ByteCount }

// A seat is taken while its bucket is in the round. Otherwise its links mean nothing.
type Seat { previous: Size = 0, next: Size = 0, deficit: Size = 0, is_taken: Bool = false }

// `current` is the bucket whose turn it is, unless the round is empty.
pub type Round {
  seats: List<Seat>,
  pub readonly current: Size = 0,
  pub readonly size: Size = 0,
  // The buckets in the round, starting with the current one.
  pub readonly line: ProofOnly<List<Size>> = proof_only([]),
}
  claim @line.size == @size and @size <= @seats.size
  claim every bucket in @line { bucket < @seats.size }
  claim every j in 0..@size {
    every i in 0..j { @line[i] != @line[j] }
  }
  claim every b in 0..@seats.size { @seats[b].is_taken == @line.has(b) }
  claim every seat in @seats { seat.is_taken or seat.deficit == 0 }
  claim @size == 0 or @current == @line[0]
  claim every i in 1..@size {
    @seats[@line[i - 1]].next == @line[i] and @seats[@line[i]].previous == @line[i - 1]
  }
  claim @size == 0
    or (@seats[@line[@size - 1]].next == @current and @seats[@current].previous == @line[@size - 1])

pub spec fn Round.deficits(self) -> [Int] { @seats.map(seat => seat.deficit) }

// How many buckets are ahead of one that's in the round.
pub spec fn Round.place(self, bucket: Size) -> Int {
  opaque

  claim result >= 0
  claim if @line.has(bucket) { result < @line.size and @line[result] == bucket }

  @line.find(bucket) else 0
}

// Whether a bucket has the deficit that it had before, and no more ahead of it.
pub spec fn Round.has_kept(self, bucket: Size, before: Round, was: Size) -> Bool {
  @deficits().get(bucket) == before.deficits().get(was)
    and @place(bucket) <= before.place(was)
    and (@place(bucket) < before.place(was)
      or @deficits().get(@current) == before.deficits().get(before.current))
}

// Whether a bucket that joined now would be no worse off than at this place in `before`.
pub spec fn Round.has_room_for(self, before: Round, place: Int) -> Bool {
  @size < place
    or (@size == place
      and (@size == 0 or @deficits().get(@current) == before.deficits().get(before.current)))
}

// Whether every bucket that's waiting for its turn has this much to spend in it.
pub spec fn Round.has_granted(self, quantum: Int) -> Bool {
  every i in 1..@size { @deficits()[@line[i]] >= quantum }
}

// Whether the current bucket can send a packet of this size.
pub spec fn Round.covers(self, size: Int) -> Bool { @size > 0 and size <= @deficits()[@current] }

// Whether no deficit is too large, and none is too small for a turn that's still to come.
pub spec fn Round.is_sound(self, quantum: Int, largest: Int) -> Bool {
  @has_granted(quantum) and every deficit in @deficits() { deficit <= quantum + largest }
}

// Whether a bucket was granted a quantum that it needed for a packet of this size.
pub spec fn Round.has_saved(self, bucket: Size, before: Round, size: Int, quantum: Int) -> Bool {
  saved = before.deficits().get(bucket) else 0
  saved < size and saved + quantum <= (@deficits().get(bucket) else 0)
}

// How much more one bucket is owed than another. A bucket is granted its quantum as it goes behind
// the other, so that one doesn't count until the other has had its own.
pub spec fn Round.balance(self, a: Size, b: Size, quantum: Int) -> Int {
  (@deficits().get(a) else 0)
    - (@deficits().get(b) else 0)
    - if @place(a) > @place(b) { quantum } else { 0 }
}

// Whether the balance between each two buckets has changed by just what the sender sent.
pub spec fn Round.has_charged(self, before: Round, sender: Size, bytes: Int, quantum: Int) -> Bool {
  every a in @line {
    every b in @line {
      before.line.has(a)
        and before.line.has(b)
        and @balance(a, b, quantum)
            + (if a == sender { bytes } else { 0 })
            - (if b == sender { bytes } else { 0 })
          == before.balance(a, b, quantum)
    }
  }
}

// Whether the buckets that are in both rounds have the same deficits, and are in the same order.
pub spec fn Round.keeps_order_of(self, before: Round) -> Bool {
  every a in @line {
    every b in @line {
      if before.line.has(a) and before.line.has(b) {
        @deficits().get(a) == before.deficits().get(a)
          and (@place(a) > @place(b)) == (before.place(a) > before.place(b))
      }
    }
  }
}

// Whether the buckets that are in both rounds have also not been set back.
pub spec fn Round.keeps_turns_of(self, before: Round) -> Bool {
  @keeps_order_of(before) and every b in @line {
    if before.line.has(b) { @has_kept(b, before, b) }
  }
}

// Whether this is `before`, except that some buckets may have left.
pub spec fn Round.is_left_of(self, before: Round) -> Bool {
  @keeps_turns_of(before) and every b in @line { before.line.has(b) }
}

pub proof fn turns_stay_kept(now: Round, between: Round, before: Round) {
  require now.is_left_of(between), between.keeps_turns_of(before)
  claim now.keeps_turns_of(before)
}

// Whether this is `before`, except that some turns have ended which couldn't send a packet of the
// listed size. Nobody was favored, and nobody went to the back without a quantum that it needed.
pub spec fn Round.has_ended_turns(self, before: Round, sizes: [Int], quantum: Int) -> Bool {
  @size == before.size
    and (every b: Size { @line.has(b) == before.line.has(b) })
    and @has_charged(before, 0, 0, quantum)
    and every b in @line {
      @has_kept(b, before, b) or @has_saved(b, before, sizes.get(b) else 0, quantum)
    }
}

pub fn Round.new(count: BucketCount) -> Round {
  claim result.size == 0 and result.deficits().size == count
  claim every deficit in result.deficits() { deficit == 0 }

  Round { seats: List.filled(count, Seat {}) }
}

pub fn Round.has(self, bucket: Size) -> Bool {
  proved require bucket < @deficits().size
  claim never panics
  claim result == @line.has(bucket)

  @seats[bucket].is_taken
}

pub fn Round.deficit(self, bucket: Size) -> Size {
  claim bucket < @deficits().size and result == @deficits()[bucket]

  @seats[bucket].deficit
}

// The bucket whose turn comes after this one's.
pub fn Round.next(self, bucket: Size) -> Size {
  proved require @line.has(bucket)
  claim never panics
  claim result == (@line.get(@place(bucket) + 1) else @current)

  @seats[bucket].next
}

// The buckets in the round, starting with the current one.
pub fn Round.order(self) -> List<Size> {
  claim never panics
  claim result == @line

  var order = List<Size>(), bucket = @current
  order.reserve(@size)
  for done in 0..@size {
    invariant order == @line[..done] and (done == @size or bucket == @line[done])

    order.push(bucket)
    bucket = @seats[bucket].next
  }

  order
}

pub spec fn Round.has_joined(self, before: Round, bucket: Size, deficit: Size) -> Bool {
  bucket < before.seats.size
    and @line == before.line + [bucket]
    and @deficits() == before.deficits().with_item_at(bucket, deficit)
    and every other in before.line { @place(other) == before.place(other) }
}

// Puts a bucket at the back of the round.
pub fn Round.join(edit self, bucket: Size, deficit: Size) {
  proved require bucket < @deficits().size and not @line.has(bucket)
  claim never panics
  claim @has_joined(old self, bucket, deficit)

  proof pigeonhole_in_range(@line + [bucket], each => each, 0, @seats.size)
  if @size == 0 {
    @seats[bucket] = Seat { previous: bucket, next: bucket, deficit, is_taken: true }
    @current = bucket
  } else {
    last = @seats[@current].previous
    @seats[bucket] = Seat { previous: last, next: @current, deficit, is_taken: true }
    @seats[last].next = bucket
    @seats[@current].previous = bucket
  }

  @size += 1
  @line = proof_only(@line + [bucket])
}

// Takes a bucket out of the round. It forfeits its deficit, so that idling earns no burst.
pub fn Round.leave(edit self, bucket: Size) {
  proved require @line.has(bucket)
  claim never panics
  spec place = (old @line).find(bucket) else 0
  claim @line == (old @line).without(place)
  claim every other in @line {
    @place(other)
      == (old self).place(other)
        - if (old self).place(other) > (old self).place(bucket) { 1 } else { 0 }
  }

  claim every other: Size {
    @line.has(other) == (other != bucket and (old @line).has(other))
  }

  claim @deficits() == (old self).deficits().with_item_at(bucket, 0)

  seat = @seats[bucket]
  @seats[seat.previous].next = seat.next
  @seats[seat.next].previous = seat.previous
  @seats[bucket] = Seat {}
  if @current == bucket { @current = seat.next }
  @size -= 1
  @line = proof_only(@line.without(place))
}

// Takes every bucket out of the round, without visiting those that aren't in it.
pub fn Round.clear(edit self) {
  claim never panics
  claim terminates
  claim @size == 0 and @deficits().size == (old self).deficits().size
  claim every deficit in @deficits() { deficit == 0 }

  while @size > 0 { @leave(@current) }
}

// Whether this round is `before`, with only some of the current bucket's deficit spent.
pub spec fn Round.has_spent(self, before: Round, bytes: Int) -> Bool {
  @line == before.line
    and @size == before.size
    and @current == before.current
    and @seats.size == before.seats.size
    and every b in 0..@seats.size {
      @seats[b].previous == before.seats[b].previous
        and @seats[b].next == before.seats[b].next
        and @seats[b].is_taken == before.seats[b].is_taken
        and @seats[b].deficit == before.seats[b].deficit - if b == @current { bytes } else { 0 }
    }
}

pub proof fn same_if_nothing_spent(a: Round, b: Round) {
  require a.has_spent(b, 0)
  claim identical(a, b)
}

pub fn Round.spend(edit self, bytes: Size) {
  proved require @size > 0
  proved require bytes <= @deficits()[@current]
  claim never panics
  spec before = (old self).deficits()
  claim @line == old @line and @has_spent(old self, bytes)
  claim @deficits() == before.with_item_at(@current, before[@current] - bytes)

  @seats[@current].deficit -= bytes
}

// Whether this round is `before`, with the same line, under another quantum.
pub spec fn Round.has_changed_quantum(
  self,
  before: Round,
  from: Int,
  to: Int,
  largest: Int,
) -> Bool {
  @line == before.line and @seats.size == before.seats.size and every b in @line {
    had = before.deficits()[b]
    @deficits()[b] == if b == @current { min(had, to + largest) } else { had - from + to }
  }
}

// Exchanges the grant of each bucket that's waiting for its turn. The current one keeps its
// deficit, except for any that's over the most that the new quantum allows.
pub fn Round.change_quantum(edit self, from: ByteCount, to: ByteCount, largest: ByteCount) {
  proved require @size > 0 and @is_sound(from, largest)
  claim never panics
  claim @has_changed_quantum(old self, from, to, largest) and @is_sound(to, largest)
  claim if from == to { identical(self, old self) }

  var bucket = @current
  @seats[bucket].deficit = min(@seats[bucket].deficit, to + largest)
  for done in 1..@size {
    invariant bucket == @line[done - 1] and @seats.size == old @seats.size
    invariant every i in 0..@size {
      had = (old @seats)[@line[i]].deficit
      @seats[@line[i]].deficit
        == if i == 0 { min(had, to + largest) } else if i < done { had - from + to } else { had }
    }

    bucket = @next(bucket)
    @seats[bucket].deficit += to - from
  }
}

pub spec fn Round.has_ended_turn(self, before: Round, quantum: Int) -> Bool {
  (deficits, ended) = (before.deficits(), before.current)
  before.size > 0
    and @line == before.line[1..] + [ended]
    and @deficits() == deficits.with_item_at(ended, deficits[ended] + quantum)
}

// Sends the current bucket to the back, with the quantum for its next turn.
pub fn Round.end_turn(edit self, quantum: Size) {
  proved require @size > 0
  proved require @deficits()[@current] + quantum <= 1 << 56
  claim never panics
  claim @has_ended_turn(old self, quantum)
  claim every bucket: Size { @line.has(bucket) == (old @line).has(bucket) }
  claim if @size == 1 and quantum == 0 { identical(self, old self) }

  @line = proof_only(@line[1..] + [@current])
  @seats[@current].deficit += quantum
  @current = @seats[@current].next
}

// Goes around until it's the turn of a bucket whose deficit covers its next packet. `sizes` lists
// what `next_size` returns, for the proofs.
pub fn Round.end_spent_turns(
  edit self,
  quantum: ByteCount,
  largest: ProofOnly<ByteCount>,
  sizes: ProofOnly<List<Size>>,
  next_size: pure fn(Size) -> Size,
) {
  proved require @size > 0 and @is_sound(quantum, largest) and sizes.size == @deficits().size
  proved require every b in @line { next_size(b) == sizes[b] and sizes[b] <= largest }
  claim terminates
  claim @has_ended_turns(old self, sizes, quantum)
  claim @deficits().size == (old self).deficits().size
  claim @is_sound(quantum, largest) and @covers(sizes[@current])
  claim if (old self).covers(sizes[old @current]) { identical(self, old self) }

  var grant: Size = quantum
  spec var granted = 0
  loop {
    invariant @is_sound(quantum, largest) and @deficits().size == (old self).deficits().size
    invariant every b in old @line { @deficits()[b] == (old self).deficits()[b] + granted }
    invariant granted == 0
      or (granted >= quantum and every b in old @line { (old self).deficits()[b] < sizes[b] })
    invariant grant == quantum or every b in @line { grant < sizes[b] - @deficits()[b] + quantum }
    invariant if (old self).covers(sizes[old @current]) { identical(self, old self) }

    invariant @line == old @line and quantum <= grant <= largest + quantum
    decreases max(sizes[@line[0]] - @deficits()[@line[0]], 0)

    spec lap = self
    var least_shortfall = Int.max_value()
    for ended in 0..@size {
      invariant @is_sound(quantum, largest) and @deficits().size == (old self).deficits().size
      invariant grant == quantum
        or every i in 0..@size - ended { grant < sizes[@line[i]] - @deficits()[@line[i]] + quantum }

      invariant every i in @size - ended..@size {
        least_shortfall <= sizes[@line[i]] - @deficits()[@line[i]]
      }

      invariant @line == lap.line[ended..] + lap.line[..ended]
      invariant every i in 0..lap.size {
        @deficits()[lap.line[i]] == lap.deficits()[lap.line[i]] + if i < ended { grant } else { 0 }
      }

      invariant ended == 0 or least_shortfall <= largest
      invariant every i in 0..ended { lap.deficits()[lap.line[i]] < sizes[lap.line[i]] }
      invariant if (old self).covers(sizes[old @current]) {
        ended == 0 and identical(self, old self)
      }

      shortfall = next_size(@current) - @deficit(@current)
      if shortfall <= 0 {
        prove grant == quantum
        proof turns_are_fair(self, old self, granted, ended, quantum)
        return
      }

      least_shortfall = min(least_shortfall, shortfall - grant)
      @end_turn(grant)
    }

    spec granted += grant

    // One lap can stand for all those in which nobody could send, so no call takes many laps.
    grant = if least_shortfall > quantum { least_shortfall.round_up(quantum) } else { quantum }
  }
}

// Whether this round is `before`, after whole laps that gave each bucket `granted` bytes, and then
// the end of `ended` more turns.
spec fn Round.has_gone_on(self, before: Round, granted: Int, ended: Int, quantum: Int) -> Bool {
  0 <= ended < before.size
    and @seats.size == before.seats.size
    and @line == before.line[ended..] + before.line[..ended]
    and every i in 0..before.size {
      @deficits()[before.line[i]]
        == before.deficits()[before.line[i]] + granted + if i < ended { quantum } else { 0 }
    }
}

// The current bucket can't send a packet of its listed size, and goes to the back.
pub proof fn one_turn_is_fair(now: Round, before: Round, sizes: [Int], quantum: Int) {
  require before.size > 0, not before.covers(sizes.get(before.current) else 0)
  require now.has_ended_turn(before, quantum)
  claim now.has_ended_turns(before, sizes, quantum)

  if before.size > 1 { turns_are_fair(now, before, 0, 1, quantum) }
}

// Ending turns favors nobody, and sets back only those whose turns were ended.
proof fn turns_are_fair(now: Round, before: Round, granted: Int, ended: Int, quantum: Int) {
  require now.has_gone_on(before, granted, ended, quantum)
  claim every b: Size { now.line.has(b) == before.line.has(b) }
  claim now.has_charged(before, 0, 0, quantum)
  claim every b in before.line {
    (granted == 0 and now.has_kept(b, before, b))
      or (now.deficits()[b] == before.deficits()[b] + granted and granted != 0)
      or (now.deficits()[b] == before.deficits()[b] + granted + quantum and before.place(b) < ended)
  }

  prove every b in before.line {
    now.line.has(b)
      and now.place(b)
        == before.place(b) - ended + if before.place(b) < ended { before.size } else { 0 }
  } by {
    place_after_turns(now, before, granted, ended, quantum, b)
  }
}

proof fn place_after_turns(
  now: Round,
  before: Round,
  granted: Int,
  ended: Int,
  quantum: Int,
  bucket: Size,
) {
  require now.has_gone_on(before, granted, ended, quantum), before.line.has(bucket)

  spec was = before.place(bucket)
  claim now.line.has(bucket)
    and now.place(bucket) == was - ended + if was < ended { before.size } else { 0 }
}
