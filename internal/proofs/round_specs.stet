// The terms that the claims about a Round use.

part of round

pub spec fn Round.deficits(self) -> [Int] { @states.map(state => state.deficit) }

// How many members are ahead of one that's in the round.
pub spec fn Round.place(self, member: Size) -> Int {
  opaque

  claim result >= 0
  claim if @line.has(member) { result < @line.size and @line[result] == member }

  @line.find(member) else 0
}

// Whether a member has the deficit that it had before, and no more ahead of it.
pub spec fn Round.has_kept(self, member: Size, before: Round, was: Size) -> Bool {
  @deficits().get(member) == before.deficits().get(was)
    and @place(member) <= before.place(was)
    and (@place(member) < before.place(was)
      or @deficits().get(@current) == before.deficits().get(before.current))
}

// Whether a member that joined now would be no worse off than at this place in `before`.
pub spec fn Round.back_is_no_worse_than(self, before: Round, place: Int) -> Bool {
  @size < place
    or (@size == place
      and (@size == 0 or @deficits().get(@current) == before.deficits().get(before.current)))
}

// Whether every member that's waiting for its turn has this much to spend in it.
pub spec fn Round.has_granted(self, quantum: Int) -> Bool {
  every i in 1..@size { @deficits()[@line[i]] >= quantum }
}

// Whether the current member can send a packet of this size.
pub spec fn Round.covers(self, size: Int) -> Bool { @size > 0 and size <= @deficits()[@current] }

// Whether no deficit is too large, and none is too small for a turn that's still to come.
pub spec fn Round.is_sound(self, quantum: Int, largest: Int) -> Bool {
  @has_granted(quantum) and every deficit in @deficits() { deficit <= quantum + largest }
}

// Whether a member was granted a quantum that it needed for a packet of this size.
pub spec fn Round.has_saved(self, member: Size, before: Round, size: Int, quantum: Int) -> Bool {
  saved = before.deficits().get(member) else 0
  saved < size and saved + quantum <= (@deficits().get(member) else 0)
}

// How much more one member is owed than another. A member is granted its quantum as it goes behind
// the other, so that one doesn't count until the other has had its own.
pub spec fn Round.balance(self, a: Size, b: Size, quantum: Int) -> Int {
  (@deficits().get(a) else 0)
    - (@deficits().get(b) else 0)
    - if @place(a) > @place(b) { quantum } else { 0 }
}

// Whether the balance between each two members has changed by just what the payer was charged.
pub spec fn Round.has_charged(self, before: Round, payer: Size, bytes: Int, quantum: Int) -> Bool {
  every a in @line {
    every b in @line {
      before.line.has(a)
        and before.line.has(b)
        and @balance(a, b, quantum)
            + (if a == payer { bytes } else { 0 })
            - (if b == payer { bytes } else { 0 })
          == before.balance(a, b, quantum)
    }
  }
}

// Whether the members that are in both rounds have the same deficits, and are in the same order.
pub spec fn Round.keeps_order_of(self, before: Round) -> Bool {
  every a in @line {
    every b in @line {
      if before.line.has(a) and before.line.has(b) {
        @deficits().get(a) == before.deficits().get(a)
          and (@place(a) > @place(b)) == (before.place(a) > before.place(b))
      }
    }
  }
}

// Whether the members that are in both rounds have also not been set back.
pub spec fn Round.keeps_turns_of(self, before: Round) -> Bool {
  @keeps_order_of(before) and every m in @line {
    if before.line.has(m) { @has_kept(m, before, m) }
  }
}

// Whether this is `before`, except that some members may have left.
pub spec fn Round.is_left_of(self, before: Round) -> Bool {
  @keeps_turns_of(before) and every m in @line { before.line.has(m) }
}

// Whether this is `before`, except that some turns have ended which couldn't send a packet of the
// listed size. Nobody was favored, and nobody went to the back without a quantum that it needed.
pub spec fn Round.has_ended_turns(self, before: Round, sizes: [Int], quantum: Int) -> Bool {
  @size == before.size
    and (every m: Size { @line.has(m) == before.line.has(m) })
    and @has_charged(before, 0, 0, quantum)
    and every m in @line {
      @has_kept(m, before, m) or @has_saved(m, before, sizes.get(m) else 0, quantum)
    }
}

pub spec fn Round.has_joined(self, before: Round, member: Size, deficit: Size) -> Bool {
  member < before.states.size
    and @line == before.line + [member]
    and @deficits() == before.deficits().with_item_at(member, deficit)
    and every other in before.line { @place(other) == before.place(other) }
}

// Whether this round is `before`, with only some of the current member's deficit spent.
pub spec fn Round.has_spent(self, before: Round, bytes: Int) -> Bool {
  @line == before.line
    and @size == before.size
    and @current == before.current
    and @states.size == before.states.size
    and every m in 0..@states.size {
      @states[m].previous == before.states[m].previous
        and @states[m].next == before.states[m].next
        and @states[m].is_in_round == before.states[m].is_in_round
        and @states[m].deficit == before.states[m].deficit - if m == @current { bytes } else { 0 }
    }
}

// Whether this round is `before`, with the same line, under another quantum.
pub spec fn Round.has_changed_quantum(
  self,
  before: Round,
  from: Int,
  to: Int,
  largest: Int,
) -> Bool {
  @line == before.line and @states.size == before.states.size and every m in @line {
    had = before.deficits()[m]
    @deficits()[m] == if m == @current { min(had, to + largest) } else { had - from + to }
  }
}

pub spec fn Round.has_ended_turn(self, before: Round, grant: Int) -> Bool {
  (deficits, ended) = (before.deficits(), before.current)
  before.size > 0
    and @line == before.line[1..] + [ended]
    and @deficits() == deficits.with_item_at(ended, deficits[ended] + grant)
}

// Whether this round is `before`, after whole laps that gave each member `granted` bytes, and then
// the end of `ended` more turns.
spec fn Round.is_after_laps(self, before: Round, granted: Int, ended: Int, quantum: Int) -> Bool {
  0 <= ended < before.size
    and @states.size == before.states.size
    and @line == before.line[ended..] + before.line[..ended]
    and every i in 0..before.size {
      @deficits()[before.line[i]]
        == before.deficits()[before.line[i]] + granted + if i < ended { quantum } else { 0 }
    }
}
