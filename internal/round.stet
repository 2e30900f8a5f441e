// One level of deficit round-robin: a ring of the members that are waiting for a turn, with their
// deficits. In the groups' round a member is a group, and in a group's own it's a bucket's seat.

part proofs/round_specs, proofs/round_lemmas

import ./packets { BucketCount, ByteCount }

// The links mean nothing unless the member is in the round.
type MemberState {
  previous: Size = 0,
  next: Size = 0,
  deficit: Size = 0,
  is_in_round: Bool = false,
}

// `current` is the member whose turn it is, unless the round is empty.
pub type Round {
  states: List<MemberState>,
  pub readonly current: Size = 0,
  pub readonly size: Size = 0,
  // The members in the round, starting with the current one.
  pub readonly line: ProofOnly<List<Size>> = proof_only([]),
}
  claim @line.size == @size and @size <= @states.size
  claim every member in @line { member < @states.size }
  claim every j in 0..@size {
    every i in 0..j { @line[i] != @line[j] }
  }
  claim every m in 0..@states.size { @states[m].is_in_round == @line.has(m) }
  claim every state in @states { state.is_in_round or state.deficit == 0 }
  claim @size == 0 or @current == @line[0]
  claim every i in 1..@size {
    @states[@line[i - 1]].next == @line[i] and @states[@line[i]].previous == @line[i - 1]
  }
  claim @size == 0
    or (@states[@line[@size - 1]].next == @current
      and @states[@current].previous == @line[@size - 1])

pub fn Round.new(count: BucketCount) -> Round {
  claim result.size == 0 and result.deficits().size == count
  claim every deficit in result.deficits() { deficit == 0 }

  Round { states: List.filled(count, MemberState {}) }
}

pub fn Round.has(self, member: Size) -> Bool {
  proved require member < @deficits().size
  claim never panics
  claim result == @line.has(member)

  @states[member].is_in_round
}

pub fn Round.deficit(self, member: Size) -> Size {
  claim member < @deficits().size and result == @deficits()[member]

  @states[member].deficit
}

// The member whose turn comes after this one's.
pub fn Round.next(self, member: Size) -> Size {
  proved require @line.has(member)
  claim never panics
  claim result == (@line.get(@place(member) + 1) else @current)

  @states[member].next
}

// The members in the round, starting with the current one.
pub fn Round.order(self) -> List<Size> {
  claim never panics
  claim result == @line

  var order = List<Size>(), member = @current
  order.reserve(@size)
  for done in 0..@size {
    invariant order == @line[..done] and (done == @size or member == @line[done])

    order.push(member)
    member = @states[member].next
  }

  order
}

// Puts a member at the back of the round.
pub fn Round.join(edit self, member: Size, deficit: Size) {
  proved require member < @deficits().size and not @line.has(member)
  claim never panics
  claim @has_joined(old self, member, deficit)

  proof pigeonhole_in_range(@line + [member], each => each, 0, @states.size)
  if @size == 0 {
    @states[member] = MemberState { previous: member, next: member, deficit, is_in_round: true }
    @current = member
  } else {
    last = @states[@current].previous
    @states[member] = MemberState { previous: last, next: @current, deficit, is_in_round: true }
    @states[last].next = member
    @states[@current].previous = member
  }

  @size += 1
  @line = proof_only(@line + [member])
}

// Takes a member out of the round. It forfeits its deficit, so that idling earns no burst.
pub fn Round.leave(edit self, member: Size) {
  proved require @line.has(member)
  claim never panics
  spec place = (old @line).find(member) else 0
  claim @line == (old @line).without(place)
  claim every other in @line {
    @place(other)
      == (old self).place(other)
        - if (old self).place(other) > (old self).place(member) { 1 } else { 0 }
  }

  claim every other: Size {
    @line.has(other) == (other != member and (old @line).has(other))
  }

  claim @deficits() == (old self).deficits().with_item_at(member, 0)

  state = @states[member]
  @states[state.previous].next = state.next
  @states[state.next].previous = state.previous
  @states[member] = MemberState {}
  if @current == member { @current = state.next }
  @size -= 1
  @line = proof_only(@line.without(place))
}

// Takes every member out of the round, without visiting those that aren't in it.
pub fn Round.clear(edit self) {
  claim never panics
  claim terminates
  claim @size == 0 and @deficits().size == (old self).deficits().size
  claim every deficit in @deficits() { deficit == 0 }

  while @size > 0 { @leave(@current) }
}

pub fn Round.spend(edit self, bytes: Size) {
  proved require @size > 0
  proved require bytes <= @deficits()[@current]
  claim never panics
  spec before = (old self).deficits()
  claim @line == old @line and @has_spent(old self, bytes)
  claim @deficits() == before.with_item_at(@current, before[@current] - bytes)

  @states[@current].deficit -= bytes
}

// Exchanges the grant of each member that's waiting for its turn. The current one keeps its
// deficit, except for any that's over the most that the new quantum allows.
pub fn Round.change_quantum(edit self, from: ByteCount, to: ByteCount, largest: ByteCount) {
  proved require @size > 0 and @is_sound(from, largest)
  claim never panics
  claim @has_changed_quantum(old self, from, to, largest) and @is_sound(to, largest)
  claim if from == to { identical(self, old self) }

  var member = @current
  @states[member].deficit = min(@states[member].deficit, to + largest)
  for done in 1..@size {
    invariant member == @line[done - 1] and @states.size == old @states.size
    invariant every i in 0..@size {
      had = (old @states)[@line[i]].deficit
      @states[@line[i]].deficit
        == if i == 0 { min(had, to + largest) } else if i < done { had - from + to } else { had }
    }

    member = @next(member)
    @states[member].deficit += to - from
  }
}

// Sends the current member to the back, with a grant for its next turn. That's one quantum, or
// several in a lap that stands for several.
pub fn Round.end_turn(edit self, grant: Size) {
  proved require @size > 0
  proved require @deficits()[@current] + grant <= Size.largest()
  claim never panics
  claim @has_ended_turn(old self, grant)
  claim every member: Size { @line.has(member) == (old @line).has(member) }

  @line = proof_only(@line[1..] + [@current])
  @states[@current].deficit += grant
  @current = @states[@current].next
}

// Ends the only member's turn, if its deficit doesn't cover a packet of this size. It has nobody to
// go behind, so its next turn starts at once.
pub fn Round.renew_lone_turn(edit self, size: Size, quantum: ByteCount) {
  proved require @size == 1 and @deficits()[@current] + quantum <= Size.largest()
  claim never panics
  claim @line == old @line
  claim if (old self).covers(size) {
    identical(self, old self)
  } else {
    @has_ended_turn(old self, quantum)
  }

  // This multiplies, since a branch on whether the turn is spent would often be mispredicted.
  edit state = @states[@current]
  state.deficit += quantum * Int(size > state.deficit)
}

// Goes around until it's the turn of a member whose deficit covers its next packet. `sizes` lists
// what `next_size` returns, for the proofs.
pub fn Round.end_spent_turns(
  edit self,
  quantum: ByteCount,
  largest: ProofOnly<ByteCount>,
  sizes: ProofOnly<List<Size>>,
  next_size: pure fn(Size) -> Size,
) {
  proved require @size > 0 and @is_sound(quantum, largest) and sizes.size == @deficits().size
  proved require every m in @line { next_size(m) == sizes[m] and sizes[m] <= largest }
  claim terminates
  claim @has_ended_turns(old self, sizes, quantum)
  claim @deficits().size == (old self).deficits().size
  claim @is_sound(quantum, largest) and @covers(sizes[@current])
  claim if (old self).covers(sizes[old @current]) { identical(self, old self) }

  var grant: Size = quantum
  spec var granted = 0
  loop {
    invariant @is_sound(quantum, largest) and @deficits().size == (old self).deficits().size
    invariant every m in old @line { @deficits()[m] == (old self).deficits()[m] + granted }
    invariant granted == 0
      or (granted >= quantum and every m in old @line { (old self).deficits()[m] < sizes[m] })
    invariant grant == quantum or every m in @line { grant < sizes[m] - @deficits()[m] + quantum }
    invariant if (old self).covers(sizes[old @current]) { identical(self, old self) }

    invariant @line == old @line and quantum <= grant <= largest + quantum
    decreases max(sizes[@line[0]] - @deficits()[@line[0]], 0)

    spec lap = self
    var least_shortfall = Int.max_value()
    for ended in 0..@size {
      invariant @is_sound(quantum, largest) and @deficits().size == (old self).deficits().size
      invariant grant == quantum
        or every i in 0..@size - ended { grant < sizes[@line[i]] - @deficits()[@line[i]] + quantum }

      invariant every i in @size - ended..@size {
        least_shortfall <= sizes[@line[i]] - @deficits()[@line[i]]
      }

      invariant @line == lap.line[ended..] + lap.line[..ended]
      invariant every i in 0..lap.size {
        @deficits()[lap.line[i]] == lap.deficits()[lap.line[i]] + if i < ended { grant } else { 0 }
      }

      invariant ended == 0 or least_shortfall <= largest
      invariant every i in 0..ended { lap.deficits()[lap.line[i]] < sizes[lap.line[i]] }
      invariant if (old self).covers(sizes[old @current]) {
        ended == 0 and identical(self, old self)
      }

      shortfall = next_size(@current) - @deficit(@current)
      if shortfall <= 0 {
        prove grant == quantum
        proof turns_are_fair(self, old self, granted, ended, quantum)
        return
      }

      least_shortfall = min(least_shortfall, shortfall - grant)
      @end_turn(grant)
    }

    spec granted += grant

    // One lap can stand for all those in which nobody could send, so no call takes many laps.
    grant = if least_shortfall > quantum { least_shortfall.round_up(quantum) } else { quantum }
  }
}
