// One level of deficit round-robin: a ring of the members that are waiting for a turn, with their
// deficits. In the groups' round a member is a group, and in a group's own it's a bucket's seat.

import ./packets { BucketCount, ByteCount }

// The links mean nothing unless the member is in the round.
type MemberState {
  previous: Size = 0,
  next: Size = 0,
  deficit: Size = 0,
  is_in_round: Bool = false,
}

// `current` is the member whose turn it is, unless the round is empty.
pub type Round {
  states: List<MemberState>,
  pub readonly current: Size = 0,
  pub readonly size: Size = 0,
  // The members in the round, starting with the current one.
  pub readonly line: ProofOnly<List<Size>> = proof_only([]),
}
  claim @line.size == @size and @size <= @states.size
  claim every member in @line { member < @states.size }
  claim every j in 0..@size {
    every i in 0..j { @line[i] != @line[j] }
  }
  claim every m in 0..@states.size { @states[m].is_in_round == @line.has(m) }
  claim every state in @states { state.is_in_round or state.deficit == 0 }
  claim @size == 0 or @current == @line[0]
  claim every i in 1..@size {
    @states[@line[i - 1]].next == @line[i] and @states[@line[i]].previous == @line[i - 1]
  }
  claim @size == 0
    or (@states[@line[@size - 1]].next == @current
      and @states[@current].previous == @line[@size - 1])

pub spec fn Round.deficits(self) -> [Int] { @states.map(state => state.deficit) }

// How many members are ahead of one that's in the round.
pub spec fn Round.place(self, member: Size) -> Int {
  opaque

  claim result >= 0
  claim if @line.has(member) { result < @line.size and @line[result] == member }

  @line.find(member) else 0
}

// Whether a member has the deficit that it had before, and no more ahead of it.
pub spec fn Round.has_kept(self, member: Size, before: Round, was: Size) -> Bool {
  @deficits().get(member) == before.deficits().get(was)
    and @place(member) <= before.place(was)
    and (@place(member) < before.place(was)
      or @deficits().get(@current) == before.deficits().get(before.current))
}

// Whether a member that joined now would be no worse off than at this place in `before`.
pub spec fn Round.back_is_no_worse_than(self, before: Round, place: Int) -> Bool {
  @size < place
    or (@size == place
      and (@size == 0 or @deficits().get(@current) == before.deficits().get(before.current)))
}

// Whether every member that's waiting for its turn has this much to spend in it.
pub spec fn Round.has_granted(self, quantum: Int) -> Bool {
  every i in 1..@size { @deficits()[@line[i]] >= quantum }
}

// Whether the current member can send a packet of this size.
pub spec fn Round.covers(self, size: Int) -> Bool { @size > 0 and size <= @deficits()[@current] }

// Whether no deficit is too large, and none is too small for a turn that's still to come.
pub spec fn Round.is_sound(self, quantum: Int, largest: Int) -> Bool {
  @has_granted(quantum) and every deficit in @deficits() { deficit <= quantum + largest }
}

// Whether a member was granted a quantum that it needed for a packet of this size.
pub spec fn Round.has_saved(self, member: Size, before: Round, size: Int, quantum: Int) -> Bool {
  saved = before.deficits().get(member) else 0
  saved < size and saved + quantum <= (@deficits().get(member) else 0)
}

// How much more one member is owed than another. A member is granted its quantum as it goes behind
// the other, so that one doesn't count until the other has had its own.
pub spec fn Round.balance(self, a: Size, b: Size, quantum: Int) -> Int {
  (@deficits().get(a) else 0)
    - (@deficits().get(b) else 0)
    - if @place(a) > @place(b) { quantum } else { 0 }
}

// Whether the balance between each two members has changed by just what the payer was charged.
pub spec fn Round.has_charged(self, before: Round, payer: Size, bytes: Int, quantum: Int) -> Bool {
  every a in @line {
    every b in @line {
      before.line.has(a)
        and before.line.has(b)
        and @balance(a, b, quantum)
            + (if a == payer { bytes } else { 0 })
            - (if b == payer { bytes } else { 0 })
          == before.balance(a, b, quantum)
    }
  }
}

// Whether the members that are in both rounds have the same deficits, and are in the same order.
pub spec fn Round.keeps_order_of(self, before: Round) -> Bool {
  every a in @line {
    every b in @line {
      if before.line.has(a) and before.line.has(b) {
        @deficits().get(a) == before.deficits().get(a)
          and (@place(a) > @place(b)) == (before.place(a) > before.place(b))
      }
    }
  }
}

// Whether the members that are in both rounds have also not been set back.
pub spec fn Round.keeps_turns_of(self, before: Round) -> Bool {
  @keeps_order_of(before) and every m in @line {
    if before.line.has(m) { @has_kept(m, before, m) }
  }
}

// Whether this is `before`, except that some members may have left.
pub spec fn Round.is_left_of(self, before: Round) -> Bool {
  @keeps_turns_of(before) and every m in @line { before.line.has(m) }
}

pub proof fn turns_stay_kept(now: Round, between: Round, before: Round) {
  require now.is_left_of(between), between.keeps_turns_of(before)
  claim now.keeps_turns_of(before)
}

// Whether this is `before`, except that some turns have ended which couldn't send a packet of the
// listed size. Nobody was favored, and nobody went to the back without a quantum that it needed.
pub spec fn Round.has_ended_turns(self, before: Round, sizes: [Int], quantum: Int) -> Bool {
  @size == before.size
    and (every m: Size { @line.has(m) == before.line.has(m) })
    and @has_charged(before, 0, 0, quantum)
    and every m in @line {
      @has_kept(m, before, m) or @has_saved(m, before, sizes.get(m) else 0, quantum)
    }
}

pub fn Round.new(count: BucketCount) -> Round {
  claim result.size == 0 and result.deficits().size == count
  claim every deficit in result.deficits() { deficit == 0 }

  Round { states: List.filled(count, MemberState {}) }
}

pub fn Round.has(self, member: Size) -> Bool {
  proved require member < @deficits().size
  claim never panics
  claim result == @line.has(member)

  @states[member].is_in_round
}

pub fn Round.deficit(self, member: Size) -> Size {
  claim member < @deficits().size and result == @deficits()[member]

  @states[member].deficit
}

// The member whose turn comes after this one's.
pub fn Round.next(self, member: Size) -> Size {
  proved require @line.has(member)
  claim never panics
  claim result == (@line.get(@place(member) + 1) else @current)

  @states[member].next
}

// The members in the round, starting with the current one.
pub fn Round.order(self) -> List<Size> {
  claim never panics
  claim result == @line

  var order = List<Size>(), member = @current
  order.reserve(@size)
  for done in 0..@size {
    invariant order == @line[..done] and (done == @size or member == @line[done])

    order.push(member)
    member = @states[member].next
  }

  order
}

pub spec fn Round.has_joined(self, before: Round, member: Size, deficit: Size) -> Bool {
  member < before.states.size
    and @line == before.line + [member]
    and @deficits() == before.deficits().with_item_at(member, deficit)
    and every other in before.line { @place(other) == before.place(other) }
}

// Puts a member at the back of the round.
pub fn Round.join(edit self, member: Size, deficit: Size) {
  proved require member < @deficits().size and not @line.has(member)
  claim never panics
  claim @has_joined(old self, member, deficit)

  proof pigeonhole_in_range(@line + [member], each => each, 0, @states.size)
  if @size == 0 {
    @states[member] = MemberState { previous: member, next: member, deficit, is_in_round: true }
    @current = member
  } else {
    last = @states[@current].previous
    @states[member] = MemberState { previous: last, next: @current, deficit, is_in_round: true }
    @states[last].next = member
    @states[@current].previous = member
  }

  @size += 1
  @line = proof_only(@line + [member])
}

// Takes a member out of the round. It forfeits its deficit, so that idling earns no burst.
pub fn Round.leave(edit self, member: Size) {
  proved require @line.has(member)
  claim never panics
  spec place = (old @line).find(member) else 0
  claim @line == (old @line).without(place)
  claim every other in @line {
    @place(other)
      == (old self).place(other)
        - if (old self).place(other) > (old self).place(member) { 1 } else { 0 }
  }

  claim every other: Size {
    @line.has(other) == (other != member and (old @line).has(other))
  }

  claim @deficits() == (old self).deficits().with_item_at(member, 0)

  state = @states[member]
  @states[state.previous].next = state.next
  @states[state.next].previous = state.previous
  @states[member] = MemberState {}
  if @current == member { @current = state.next }
  @size -= 1
  @line = proof_only(@line.without(place))
}

// Takes every member out of the round, without visiting those that aren't in it.
pub fn Round.clear(edit self) {
  claim never panics
  claim terminates
  claim @size == 0 and @deficits().size == (old self).deficits().size
  claim every deficit in @deficits() { deficit == 0 }

  while @size > 0 { @leave(@current) }
}

// Whether this round is `before`, with only some of the current member's deficit spent.
pub spec fn Round.has_spent(self, before: Round, bytes: Int) -> Bool {
  @line == before.line
    and @size == before.size
    and @current == before.current
    and @states.size == before.states.size
    and every m in 0..@states.size {
      @states[m].previous == before.states[m].previous
        and @states[m].next == before.states[m].next
        and @states[m].is_in_round == before.states[m].is_in_round
        and @states[m].deficit == before.states[m].deficit - if m == @current { bytes } else { 0 }
    }
}

pub proof fn same_if_nothing_spent(a: Round, b: Round) {
  require a.has_spent(b, 0)
  claim identical(a, b)
}

pub fn Round.spend(edit self, bytes: Size) {
  proved require @size > 0
  proved require bytes <= @deficits()[@current]
  claim never panics
  spec before = (old self).deficits()
  claim @line == old @line and @has_spent(old self, bytes)
  claim @deficits() == before.with_item_at(@current, before[@current] - bytes)

  @states[@current].deficit -= bytes
}

// Whether this round is `before`, with the same line, under another quantum.
pub spec fn Round.has_changed_quantum(
  self,
  before: Round,
  from: Int,
  to: Int,
  largest: Int,
) -> Bool {
  @line == before.line and @states.size == before.states.size and every m in @line {
    had = before.deficits()[m]
    @deficits()[m] == if m == @current { min(had, to + largest) } else { had - from + to }
  }
}

// Exchanges the grant of each member that's waiting for its turn. The current one keeps its
// deficit, except for any that's over the most that the new quantum allows.
pub fn Round.change_quantum(edit self, from: ByteCount, to: ByteCount, largest: ByteCount) {
  proved require @size > 0 and @is_sound(from, largest)
  claim never panics
  claim @has_changed_quantum(old self, from, to, largest) and @is_sound(to, largest)
  claim if from == to { identical(self, old self) }

  var member = @current
  @states[member].deficit = min(@states[member].deficit, to + largest)
  for done in 1..@size {
    invariant member == @line[done - 1] and @states.size == old @states.size
    invariant every i in 0..@size {
      had = (old @states)[@line[i]].deficit
      @states[@line[i]].deficit
        == if i == 0 { min(had, to + largest) } else if i < done { had - from + to } else { had }
    }

    member = @next(member)
    @states[member].deficit += to - from
  }
}

pub spec fn Round.has_ended_turn(self, before: Round, quantum: Int) -> Bool {
  (deficits, ended) = (before.deficits(), before.current)
  before.size > 0
    and @line == before.line[1..] + [ended]
    and @deficits() == deficits.with_item_at(ended, deficits[ended] + quantum)
}

// Sends the current member to the back, with the quantum for its next turn.
pub fn Round.end_turn(edit self, quantum: Size) {
  proved require @size > 0
  proved require @deficits()[@current] + quantum <= 1 << 56
  claim never panics
  claim @has_ended_turn(old self, quantum)
  claim every member: Size { @line.has(member) == (old @line).has(member) }
  claim if @size == 1 and quantum == 0 { identical(self, old self) }

  @line = proof_only(@line[1..] + [@current])
  @states[@current].deficit += quantum
  @current = @states[@current].next
}

// Goes around until it's the turn of a member whose deficit covers its next packet. `sizes` lists
// what `next_size` returns, for the proofs.
pub fn Round.end_spent_turns(
  edit self,
  quantum: ByteCount,
  largest: ProofOnly<ByteCount>,
  sizes: ProofOnly<List<Size>>,
  next_size: pure fn(Size) -> Size,
) {
  proved require @size > 0 and @is_sound(quantum, largest) and sizes.size == @deficits().size
  proved require every m in @line { next_size(m) == sizes[m] and sizes[m] <= largest }
  claim terminates
  claim @has_ended_turns(old self, sizes, quantum)
  claim @deficits().size == (old self).deficits().size
  claim @is_sound(quantum, largest) and @covers(sizes[@current])
  claim if (old self).covers(sizes[old @current]) { identical(self, old self) }

  var grant: Size = quantum
  spec var granted = 0
  loop {
    invariant @is_sound(quantum, largest) and @deficits().size == (old self).deficits().size
    invariant every m in old @line { @deficits()[m] == (old self).deficits()[m] + granted }
    invariant granted == 0
      or (granted >= quantum and every m in old @line { (old self).deficits()[m] < sizes[m] })
    invariant grant == quantum or every m in @line { grant < sizes[m] - @deficits()[m] + quantum }
    invariant if (old self).covers(sizes[old @current]) { identical(self, old self) }

    invariant @line == old @line and quantum <= grant <= largest + quantum
    decreases max(sizes[@line[0]] - @deficits()[@line[0]], 0)

    spec lap = self
    var least_shortfall = Int.max_value()
    for ended in 0..@size {
      invariant @is_sound(quantum, largest) and @deficits().size == (old self).deficits().size
      invariant grant == quantum
        or every i in 0..@size - ended { grant < sizes[@line[i]] - @deficits()[@line[i]] + quantum }

      invariant every i in @size - ended..@size {
        least_shortfall <= sizes[@line[i]] - @deficits()[@line[i]]
      }

      invariant @line == lap.line[ended..] + lap.line[..ended]
      invariant every i in 0..lap.size {
        @deficits()[lap.line[i]] == lap.deficits()[lap.line[i]] + if i < ended { grant } else { 0 }
      }

      invariant ended == 0 or least_shortfall <= largest
      invariant every i in 0..ended { lap.deficits()[lap.line[i]] < sizes[lap.line[i]] }
      invariant if (old self).covers(sizes[old @current]) {
        ended == 0 and identical(self, old self)
      }

      shortfall = next_size(@current) - @deficit(@current)
      if shortfall <= 0 {
        prove grant == quantum
        proof turns_are_fair(self, old self, granted, ended, quantum)
        return
      }

      least_shortfall = min(least_shortfall, shortfall - grant)
      @end_turn(grant)
    }

    spec granted += grant

    // One lap can stand for all those in which nobody could send, so no call takes many laps.
    grant = if least_shortfall > quantum { least_shortfall.round_up(quantum) } else { quantum }
  }
}

// Whether this round is `before`, after whole laps that gave each member `granted` bytes, and then
// the end of `ended` more turns.
spec fn Round.is_after_laps(self, before: Round, granted: Int, ended: Int, quantum: Int) -> Bool {
  0 <= ended < before.size
    and @states.size == before.states.size
    and @line == before.line[ended..] + before.line[..ended]
    and every i in 0..before.size {
      @deficits()[before.line[i]]
        == before.deficits()[before.line[i]] + granted + if i < ended { quantum } else { 0 }
    }
}

// The current member can't send a packet of its listed size, and goes to the back.
pub proof fn one_turn_is_fair(now: Round, before: Round, sizes: [Int], quantum: Int) {
  require before.size > 0, not before.covers(sizes.get(before.current) else 0)
  require now.has_ended_turn(before, quantum)
  claim now.has_ended_turns(before, sizes, quantum)

  if before.size > 1 { turns_are_fair(now, before, 0, 1, quantum) }
}

// Ending turns favors nobody, and sets back only those whose turns were ended.
proof fn turns_are_fair(now: Round, before: Round, granted: Int, ended: Int, quantum: Int) {
  require now.is_after_laps(before, granted, ended, quantum)
  claim every m: Size { now.line.has(m) == before.line.has(m) }
  claim now.has_charged(before, 0, 0, quantum)
  claim every m in before.line {
    (granted == 0 and now.has_kept(m, before, m))
      or (now.deficits()[m] == before.deficits()[m] + granted and granted != 0)
      or (now.deficits()[m] == before.deficits()[m] + granted + quantum and before.place(m) < ended)
  }

  prove every m in before.line {
    now.line.has(m)
      and now.place(m)
        == before.place(m) - ended + if before.place(m) < ended { before.size } else { 0 }
  } by {
    place_after_turns(now, before, granted, ended, quantum, m)
  }
}

proof fn place_after_turns(
  now: Round,
  before: Round,
  granted: Int,
  ended: Int,
  quantum: Int,
  member: Size,
) {
  require now.is_after_laps(before, granted, ended, quantum), before.line.has(member)

  spec was = before.place(member)
  claim now.line.has(member)
    and now.place(member) == was - ended + if was < ended { before.size } else { 0 }
}
