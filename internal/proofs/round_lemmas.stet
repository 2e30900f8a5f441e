// Steps that the proofs about a Round use.

part of round

pub proof fn turns_stay_kept(now: Round, between: Round, before: Round) {
  require now.is_left_of(between), between.keeps_turns_of(before)
  claim now.keeps_turns_of(before)
}

pub proof fn same_if_nothing_spent(a: Round, b: Round) {
  require a.has_spent(b, 0)
  claim identical(a, b)
}

// The current member can't send a packet of its listed size, and goes to the back.
pub proof fn one_turn_is_fair(now: Round, before: Round, sizes: [Int], quantum: Int) {
  require before.size > 0, not before.covers(sizes.get(before.current) else 0)
  require now.has_ended_turn(before, quantum)
  claim now.has_ended_turns(before, sizes, quantum)

  if before.size > 1 { turns_are_fair(now, before, 0, 1, quantum) }
}

// Ending turns favors nobody, and sets back only those whose turns were ended.
proof fn turns_are_fair(now: Round, before: Round, granted: Int, ended: Int, quantum: Int) {
  require now.is_after_laps(before, granted, ended, quantum)
  claim every m: Size { now.line.has(m) == before.line.has(m) }
  claim now.has_charged(before, 0, 0, quantum)
  claim every m in before.line {
    (granted == 0 and now.has_kept(m, before, m))
      or (now.deficits()[m] == before.deficits()[m] + granted and granted != 0)
      or (now.deficits()[m] == before.deficits()[m] + granted + quantum and before.place(m) < ended)
  }

  prove every m in before.line {
    now.line.has(m)
      and now.place(m)
        == before.place(m) - ended + if before.place(m) < ended { before.size } else { 0 }
  } by {
    place_after_turns(now, before, granted, ended, quantum, m)
  }
}

proof fn place_after_turns(
  now: Round,
  before: Round,
  granted: Int,
  ended: Int,
  quantum: Int,
  member: Size,
) {
  require now.is_after_laps(before, granted, ended, quantum), before.line.has(member)

  spec was = before.place(member)
  claim now.line.has(member)
    and now.place(member) == was - ended + if was < ended { before.size } else { 0 }
}
