// What the proofs of fairness measure. Nothing here is built.

import ../packets { ByteCount }
import ../round { Round }

// A range that the quantum stays in. A wait is measured as if the member that's waiting were always
// granted the least, and the others the most, so no change within the range can lengthen it.
pub data Quanta { least: ByteCount, most: ByteCount }

pub fn Quanta.has(self, quantum: Int) -> Bool { @least <= quantum <= @most }

// How far a member is from sending its next packet.
pub spec data Standing {
  // The bytes that it lacks for that packet, if this is positive.
  shortfall: Int,
  // How many members are ahead of it in the round.
  place: Int,
  // What the first of those may still send in this turn, or 0 if none is ahead.
  rest_of_turn: Int,
}

// Whether a member has lost none of its savings, and has no more ahead of it than before.
pub spec fn Standing.is_no_worse_than(self, before: Standing) -> Bool {
  @shortfall <= before.shortfall
    and (@place < before.place or (@place == before.place and @rest_of_turn <= before.rest_of_turn))
}

// Whether a member was granted a quantum that it needed, which is worth going to the back for.
pub spec fn Standing.has_saved_since(self, before: Standing, quantum: Int) -> Bool {
  before.shortfall > 0 and @shortfall <= before.shortfall - quantum
}

pub spec fn Standing.is_in_range(self, member_count: Int, longest_turn: Int) -> Bool {
  0 <= @place < member_count
    and 0 <= @rest_of_turn <= longest_turn
    and (@place > 0 or @rest_of_turn == 0)
}

// The most bytes that the other members can send first. They have a turn each for every quantum
// that this one still needs, besides the turns that are ahead of it now.
pub spec fn Standing.wait(self, member_count: Int, quantum: Int, longest_turn: Int) -> Int {
  opaque

  require quantum > 0
  claim if @is_in_range(member_count, longest_turn) { result >= 0 }

  laps = max(@shortfall, 0).ceil_div(quantum)
  (laps * (member_count - 1) + max(@place - 1, 0)) * longest_turn + @rest_of_turn
}

proof fn wait_never_grows(
  now: Standing,
  before: Standing,
  member_count: Int,
  quantum: Int,
  longest_turn: Int,
) {
  require now.is_in_range(member_count, longest_turn),
    before.is_in_range(member_count, longest_turn)
  require quantum > 0
  require now.is_no_worse_than(before) or now.has_saved_since(before, quantum)
  claim now.wait(member_count, quantum, longest_turn)
    <= before.wait(member_count, quantum, longest_turn)

  spec laps = max(now.shortfall, 0).ceil_div(quantum)
  spec laps_before = max(before.shortfall, 0).ceil_div(quantum)

  // Going to the back adds less than a lap of turns, and a quantum saved takes a whole lap away.
  prove if now.has_saved_since(before, quantum) { laps < laps_before }
}

proof fn wait_is_bounded(
  now: Standing,
  next_size: Int,
  member_count: Int,
  quantum: Int,
  longest_turn: Int,
) {
  require quantum > 0,
    now.is_in_range(member_count, longest_turn),
    max(now.shortfall, 0) <= next_size
  claim now.wait(member_count, quantum, longest_turn)
    <= (next_size.ceil_div(quantum) + 1) * (member_count - 1) * longest_turn
}

// A member of a round that has `size` bytes to send, with all that its wait depends on.
pub spec data Waiter {
  round: Round,
  member: Size,
  size: Int,
  quantum: Int,
  // The largest size that a packet may have.
  largest: Int,
  quanta: Quanta,
}

spec fn Waiter.member_count(self) -> Int { @round.deficits().size }

spec fn Waiter.longest_turn(self) -> Int { @quanta.most + @largest }

// It counts only the deficit that the member would have if the quantum became the least.
spec fn Waiter.standing(self) -> Standing {
  place = @round.place(@member)
  deficit = @round.deficits().get(@member) else 0
  least = @quanta.least
  Standing {
    shortfall: @size
      - if place == 0 { min(deficit, least + @largest) } else { deficit - @quantum + least },
    place,
    rest_of_turn: if place == 0 { 0 } else { @round.deficits().get(@round.current) else 0 },
  }
}

// The most bytes that the others in the round can send before this one has sent its own.
pub spec fn Waiter.wait(self) -> Int {
  opaque

  @standing().wait(@member_count(), @quanta.least, @longest_turn())
}

// Whether it's waiting in a sound round, under a quantum that's in the range.
spec fn Waiter.is_sound(self) -> Bool {
  @quanta.has(@quantum)
    and @largest > 0
    and @round.is_sound(@quantum, @largest)
    and @round.line.has(@member)
}

// Whether two waits are measured alike, and the later one is for no more bytes.
spec fn Waiter.follows(self, before: Waiter) -> Bool {
  @is_sound()
    and before.is_sound()
    and @quanta == before.quanta
    and @largest == before.largest
    and @member_count() == before.member_count()
    and @size <= before.size
}

// A wait has a limit, and covers the rest of another's turn.
pub proof fn wait_is_in_range(waiter: Waiter) {
  require waiter.is_sound(), waiter.size >= 0

  spec (round, count, least) = (waiter.round, waiter.member_count(), waiter.quanta.least)
  claim 0
    <= waiter.wait()
    <= (waiter.size.ceil_div(least) + 1) * (count - 1) * waiter.longest_turn()
  claim waiter.member == round.current or waiter.wait() >= round.deficits()[round.current]
  claim count > 1 or waiter.wait() == 0

  wait_is_bounded(waiter.standing(), waiter.size, count, least, waiter.longest_turn())
}

// A member's wait doesn't grow if it keeps its turn or saves a quantum.
pub proof fn wait_is_kept(now: Waiter, before: Waiter) {
  require now.follows(before), now.quantum == before.quantum
  require now.round.has_kept(now.member, before.round, before.member)
    or (now.member == before.member
      and now.round.has_saved(now.member, before.round, before.size, now.quantum))
  claim now.wait() <= before.wait()

  wait_never_grows(
    now.standing(),
    before.standing(),
    now.member_count(),
    now.quanta.least,
    now.longest_turn(),
  )
}

// What the current member sends comes off the others' waits. Its own is no longer for what remains.
pub proof fn wait_after_sending(now: Waiter, before: Waiter, bytes: Int) {
  require now.follows(before), now.quantum == before.quantum, now.member == before.member
  require bytes >= 0, now.round.has_spent(before.round, bytes)

  spec is_current = before.member == before.round.current

  require if is_current { now.size + bytes <= before.size } else { now.size == before.size }

  claim now.wait() + (if is_current { 0 } else { bytes }) <= before.wait()

  // For any other member, the bytes come straight off the rest of the turn that it's waiting for.
  if is_current {
    wait_never_grows(
      now.standing(),
      before.standing(),
      now.member_count(),
      now.quanta.least,
      now.longest_turn(),
    )
  }
}

// Nor does a wait grow when the quantum changes within its range.
pub proof fn wait_after_new_quantum(now: Waiter, before: Waiter) {
  require now.follows(before), now.member == before.member
  require now.round.has_changed_quantum(before.round, before.quantum, now.quantum, now.largest)
  claim now.wait() <= before.wait()

  wait_never_grows(
    now.standing(),
    before.standing(),
    now.member_count(),
    now.quanta.least,
    now.longest_turn(),
  )
}
