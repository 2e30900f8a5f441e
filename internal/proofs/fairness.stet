// What the proofs of fairness measure. Nothing here is built.

import ../packets { ByteCount }
import ../round { Round }

// A range that the quantum stays in. A wait is measured as if the member that's waiting were always
// granted the least, and the others the most, so no change within the range can lengthen it.
pub data Quanta { least: ByteCount, most: ByteCount }

pub fn Quanta.has(self, quantum: Int) -> Bool { @least <= quantum <= @most }

// How far a member is from sending its next packet.
pub spec data Standing {
  // The bytes that it lacks for that packet, if this is positive.
  shortfall: Int,
  // How many members are ahead of it in the round.
  place: Int,
  // What the first of those may still send in this turn, or 0 if none is ahead.
  rest_of_turn: Int,
}

// It counts only the deficit that the member would have if the quantum became `least`.
pub spec fn standing(
  round: Round,
  member: Size,
  next_size: Int,
  quantum: Int,
  largest: Int,
  least: Int,
) -> Standing {
  place = round.place(member)
  deficit = round.deficits().get(member) else 0
  Standing {
    shortfall: next_size
      - if place == 0 { min(deficit, least + largest) } else { deficit - quantum + least },
    place,
    rest_of_turn: if place == 0 { 0 } else { round.deficits().get(round.current) else 0 },
  }
}

// Whether a member has lost none of its savings, and has no more ahead of it than before.
pub spec fn Standing.is_no_worse_than(self, before: Standing) -> Bool {
  @shortfall <= before.shortfall
    and (@place < before.place or (@place == before.place and @rest_of_turn <= before.rest_of_turn))
}

// Whether a member was granted a quantum that it needed, which is worth going to the back for.
pub spec fn Standing.has_saved_since(self, before: Standing, quantum: Int) -> Bool {
  before.shortfall > 0 and @shortfall <= before.shortfall - quantum
}

pub spec fn Standing.is_in_range(self, member_count: Int, longest_turn: Int) -> Bool {
  0 <= @place < member_count
    and 0 <= @rest_of_turn <= longest_turn
    and (@place > 0 or @rest_of_turn == 0)
}

// The most bytes that the other members can send first. They have a turn each for every quantum
// that this one still needs, besides the turns that are ahead of it now.
pub spec fn Standing.wait(self, member_count: Int, quantum: Int, longest_turn: Int) -> Int {
  opaque

  require quantum > 0
  claim if @is_in_range(member_count, longest_turn) { result >= 0 }

  laps = max(@shortfall, 0).ceil_div(quantum)
  (laps * (member_count - 1) + max(@place - 1, 0)) * longest_turn + @rest_of_turn
}

proof fn wait_never_grows(
  now: Standing,
  before: Standing,
  member_count: Int,
  quantum: Int,
  longest_turn: Int,
) {
  require now.is_in_range(member_count, longest_turn),
    before.is_in_range(member_count, longest_turn)
  require quantum > 0
  require now.is_no_worse_than(before) or now.has_saved_since(before, quantum)
  claim now.wait(member_count, quantum, longest_turn)
    <= before.wait(member_count, quantum, longest_turn)

  spec laps = max(now.shortfall, 0).ceil_div(quantum)
  spec laps_before = max(before.shortfall, 0).ceil_div(quantum)

  // Going to the back adds less than a lap of turns, and a quantum saved takes a whole lap away.
  prove if now.has_saved_since(before, quantum) { laps < laps_before }
}

// The first member sends some bytes, and then has that much less to spend.
proof fn sending_shortens_wait(
  now: Standing,
  before: Standing,
  bytes: Int,
  member_count: Int,
  quantum: Int,
  longest_turn: Int,
) {
  require quantum > 0, now.is_in_range(member_count, longest_turn)
  require now.shortfall == before.shortfall, bytes <= before.rest_of_turn
  require now.place == before.place, now.rest_of_turn == before.rest_of_turn - bytes
  claim now.wait(member_count, quantum, longest_turn) + bytes
    <= before.wait(member_count, quantum, longest_turn)
}

proof fn wait_is_bounded(
  now: Standing,
  next_size: Int,
  member_count: Int,
  quantum: Int,
  longest_turn: Int,
) {
  require quantum > 0,
    now.is_in_range(member_count, longest_turn),
    max(now.shortfall, 0) <= next_size
  claim now.wait(member_count, quantum, longest_turn)
    <= (next_size.ceil_div(quantum) + 1) * (member_count - 1) * longest_turn
}

// The most bytes that the others in a round can send before one of them has sent `size`.
pub spec fn wait(
  round: Round,
  member: Size,
  size: Int,
  quantum: Int,
  largest: Int,
  quanta: Quanta,
) -> Int {
  opaque

  standing(round, member, size, quantum, largest, quanta.least)
    .wait(round.deficits().size, quanta.least, quanta.most + largest)
}

// That has a limit, and covers the rest of another's turn.
pub proof fn wait_is_in_range(
  round: Round,
  member: Size,
  size: Int,
  quantum: Int,
  largest: Int,
  quanta: Quanta,
) {
  require quanta.has(quantum),
    largest > 0,
    size >= 0,
    round.is_sound(quantum, largest),
    round.line.has(member)

  spec bytes = wait(round, member, size, quantum, largest, quanta)
  spec count = round.deficits().size
  claim 0 <= bytes <= (size.ceil_div(quanta.least) + 1) * (count - 1) * (quanta.most + largest)
  claim member == round.current or bytes >= round.deficits()[round.current]
  claim count > 1 or bytes == 0

  wait_is_bounded(
    standing(round, member, size, quantum, largest, quanta.least),
    size,
    count,
    quanta.least,
    quanta.most + largest,
  )
}

// A member's wait doesn't grow if it keeps its turn or saves a quantum, and needs no more than it
// did.
pub proof fn wait_is_kept(
  now: Round,
  member: Size,
  size: Int,
  before: Round,
  was: Size,
  old_size: Int,
  quantum: Int,
  largest: Int,
  quanta: Quanta,
) {
  require quanta.has(quantum),
    largest > 0,
    now.deficits().size == before.deficits().size,
    size <= old_size
  require now.is_sound(quantum, largest), before.is_sound(quantum, largest)
  require now.line.has(member), before.line.has(was)
  require now.has_kept(member, before, was)
    or (member == was and now.has_saved(member, before, old_size, quantum))
  claim wait(now, member, size, quantum, largest, quanta)
    <= wait(before, was, old_size, quantum, largest, quanta)

  wait_never_grows(
    standing(now, member, size, quantum, largest, quanta.least),
    standing(before, was, old_size, quantum, largest, quanta.least),
    now.deficits().size,
    quanta.least,
    quanta.most + largest,
  )
}

// What the current member sends comes off the others' waits. Its own is no longer for what remains.
pub proof fn wait_after_sending(
  now: Round,
  before: Round,
  bytes: Int,
  member: Size,
  size: Int,
  old_size: Int,
  quantum: Int,
  largest: Int,
  quanta: Quanta,
) {
  require quanta.has(quantum),
    largest > 0,
    bytes >= 0,
    now.has_spent(before, bytes),
    before.line.has(member)
  require before.is_sound(quantum, largest)
  require if member == before.current { size + bytes <= old_size } else { size == old_size }
  claim wait(now, member, size, quantum, largest, quanta)
      + (if member == before.current { 0 } else { bytes })
    <= wait(before, member, old_size, quantum, largest, quanta)

  (later, earlier) = (
    standing(now, member, size, quantum, largest, quanta.least),
    standing(before, member, old_size, quantum, largest, quanta.least),
  )
  count = now.deficits().size
  if member == before.current {
    wait_never_grows(later, earlier, count, quanta.least, quanta.most + largest)
  } else {
    sending_shortens_wait(later, earlier, bytes, count, quanta.least, quanta.most + largest)
  }
}

// Nor does a wait grow when the quantum changes within its range.
pub proof fn wait_after_new_quantum(
  now: Round,
  before: Round,
  member: Size,
  size: Int,
  old_size: Int,
  from: Int,
  to: Int,
  largest: Int,
  quanta: Quanta,
) {
  require quanta.has(from), quanta.has(to), largest > 0, size <= old_size
  require now.has_changed_quantum(before, from, to, largest), before.line.has(member)
  require now.is_sound(to, largest), before.is_sound(from, largest)
  claim wait(now, member, size, to, largest, quanta)
    <= wait(before, member, old_size, from, largest, quanta)

  wait_never_grows(
    standing(now, member, size, to, largest, quanta.least),
    standing(before, member, old_size, from, largest, quanta.least),
    now.deficits().size,
    quanta.least,
    quanta.most + largest,
  )
}
