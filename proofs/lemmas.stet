// Steps that the proofs in sfq.stet use.

part of sfq

proof fn heads_stay_in_their_buckets(now: Queue, before: Queue) {
  require now.options == before.options, now.secret == before.secret
  require every b in before.round.line {
    not now.round.line.has(b) or now.round.has_kept(b, before.round, b)
  }

  claim now.keeps_heads_of(before)

  prove every b in now.round.line { now.bucket_of(now.buckets.lists[b][0].packet.flow) == b }
  prove every b in before.round.line { now.bucket_of(before.buckets.lists[b][0].packet.flow) == b }
}

proof fn turns_shorten_waits(now: Queue, before: Queue, granted: Int, ended: Int) {
  require now.options == before.options, now.buckets.lists == before.buckets.lists
  require now.round.has_gone_on(before.round, granted, ended, now.options.quantum)
  require granted == 0 or granted >= now.options.quantum
  require every i in 0..before.round.size {
    (granted == 0 and i >= ended) or before.shortfall(before.round.line[i]) > 0
  }

  claim every b in before.round.line { now.wait(b) <= before.wait(b) }

  prove every b in before.round.line { now.wait(b) <= before.wait(b) } by {
    round.place_after_turns(now.round, before.round, granted, ended, now.options.quantum, b)
    fairness.wait_never_grows(
      now.standing(b),
      before.standing(b),
      now.options.bucket_count,
      now.options.quantum,
      now.longest_turn(),
    )
  }
}
