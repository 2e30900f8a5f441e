// Steps that the proofs in sfq.stet use.

part of sfq

proof fn heads_stay_in_their_buckets(now: Queue, before: Queue) {
  require now.options == before.options, now.secret == before.secret
  require every b in before.round.line {
    not now.round.line.has(b) or now.round.has_kept(b, before.round, b)
  }

  claim now.keeps_heads_of(before)

  prove every b in now.round.line { now.bucket_of(now.buckets.lists[b][0].packet.flow) == b }
  prove every b in before.round.line { now.bucket_of(before.buckets.lists[b][0].packet.flow) == b }
}

proof fn heads_keep_their_turns(now: Queue, before: Queue, turns: [rotation.Turn]) {
  require now.options == before.options
  require rotation.are_turns_of(
    turns, before.round, before.buckets.lists, now.secret, now.buckets.layout,
  )
  require every i in 0..turns.size { rotation.is_carried(turns, i, now.buckets, now.round) }
  claim now.keeps_heads_of(before)

  prove every b in now.round.line { now.bucket_of(now.buckets.lists[b][0].packet.flow) == b }
  prove every b in before.round.line {
    turns[before.round.place(b)].head.entry == before.buckets.lists[b][0]
      and rotation.is_carried(turns, before.round.place(b), now.buckets, now.round)
  }
}

// The current bucket sends some bytes, and then has that much less to spend, or leaves the round.
proof fn sending_is_fair(now: Queue, ready: Queue, bytes: Int) {
  require now.options == ready.options, ready.round.size > 0
  require bytes <= ready.round.deficits()[ready.round.current]
  require every b in 0..now.options.bucket_count {
    b == ready.round.current
      or (now.buckets.lists[b] == ready.buckets.lists[b]
        and now.round.deficits()[b] == ready.round.deficits()[b])
  }

  require now.round.line == ready.round.line[1..]
    or (now.round.line == ready.round.line
      and now.round.deficits()[ready.round.current]
        == ready.round.deficits()[ready.round.current] - bytes)
  claim every b in ready.round.line {
    b == ready.round.current or now.wait(b) + bytes <= ready.wait(b)
  }

  claim now.has_charged(ready, ready.round.current, bytes)

  spec left = ready.round.size - now.round.size
  prove every i in 0..now.round.size { now.round.line[i] == ready.round.line[i + left] }
  prove every b in now.round.line {
    ready.round.line.has(b) and now.round.place(b) == ready.round.place(b) - left
  } by {
    prove ready.round.line[now.round.place(b) + left] == b
  }

  prove every b in ready.round.line {
    b == ready.round.current or now.wait(b) + bytes <= ready.wait(b)
  } by {
    if b != ready.round.current {
      prove ready.round.place(b) > 0 and now.round.line[ready.round.place(b) - left] == b
      prove now.standing(b).shortfall == ready.standing(b).shortfall
      fairness.sending_shortens_wait(
        now.standing(b),
        ready.standing(b),
        bytes,
        now.options.bucket_count,
        now.options.quantum,
        now.longest_turn(),
      )
    }
  }
}
