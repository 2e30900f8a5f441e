// Steps that the proofs about Groups use.

part of groups

pub proof fn turns_stay_kept(now: Groups, between: Groups, before: Groups) {
  require now.is_left_of(between), between.keeps_turns_of(before)
  claim now.keeps_turns_of(before)

  round.turns_stay_kept(now.group_round, between.group_round, before.group_round)
  prove every g in 0..now.bucket_rounds.size {
    now.bucket_rounds[g].keeps_turns_of(before.bucket_rounds[g])
  } by {
    round.turns_stay_kept(now.bucket_rounds[g], between.bucket_rounds[g], before.bucket_rounds[g])
  }
}

// A bucket's wait doesn't grow if it keeps its turn, and so does its group.
pub proof fn wait_is_kept(
  now: Groups,
  bucket: Size,
  before: Groups,
  was: Size,
  size: Size,
  quanta: Quanta,
) {
  require quanta.has(now.quantum), now.has_settings_of(before), now.has(bucket), before.has(was)
  require now.keeps_bucket_turn(bucket, before, was)
  require now.layout.group_count == 1 or now.keeps_group_turn(bucket, before, was)
  claim now.wait(bucket, size, quanta) <= before.wait(was, size, quanta)

  fairness.wait_is_kept(
    now.bucket_waiter(bucket, size, quanta),
    before.bucket_waiter(was, size, quanta),
  )
  (group, old_group) =
    (now.group_waiter(bucket, size, quanta), before.group_waiter(was, size, quanta))
  if now.layout.group_count == 1 {
    fairness.wait_is_in_range(group)
    fairness.wait_is_in_range(old_group)
  } else {
    fairness.wait_is_kept(group, old_group)
  }
}

pub proof fn kept_turns_keep_wait(
  now: Groups,
  before: Groups,
  bucket: Size,
  size: Size,
  quanta: Quanta,
) {
  require quanta.has(now.quantum), now.keeps_turns_of(before), now.has(bucket), before.has(bucket)
  claim now.wait(bucket, size, quanta) <= before.wait(bucket, size, quanta)

  wait_is_kept(now, bucket, before, bucket, size, quanta)
}

pub proof fn new_quantum_keeps_wait(
  now: Groups,
  before: Groups,
  bucket: Size,
  size: Size,
  quanta: Quanta,
) {
  require quanta.has(now.quantum), quanta.has(before.quantum)
  require now.has_changed_quantum(before), before.has(bucket)
  claim now.wait(bucket, size, quanta) <= before.wait(bucket, size, quanta)

  fairness.wait_after_new_quantum(
    now.bucket_waiter(bucket, size, quanta),
    before.bucket_waiter(bucket, size, quanta),
  )
  fairness.wait_after_new_quantum(
    now.group_waiter(bucket, size, quanta),
    before.group_waiter(bucket, size, quanta),
  )
}

// One group's buckets end some turns.
proof fn bucket_turns_are_fair(now: Groups, before: Groups, group: Size, lists: [List<Entry>]) {
  require now.has_settings_of(before),
    group < now.bucket_rounds.size,
    identical(now.group_round, before.group_round)
  require every g in 0..now.bucket_rounds.size {
    g == group or identical(now.bucket_rounds[g], before.bucket_rounds[g])
  }

  require now.bucket_rounds[group].has_ended_turns(
    before.bucket_rounds[group],
    now.head_sizes(group, lists),
    now.quantum,
  )
  claim now.has_ended_turns_fairly(before, lists)

  prove every b in 0..now.layout.bucket_count {
    every quanta: Quanta {
      if now.has(b) and quanta.has(now.quantum) {
        now.wait(b, head_size(lists, b), quanta) <= before.wait(b, head_size(lists, b), quanta)
      }
    }
  } by {
    (g, seat, size) = (now.layout.group_of(b), now.layout.seat_of(b), head_size(lists, b))
    prove g != group or now.head_sizes(group, lists).get(seat) == size
    fairness.wait_is_kept(now.bucket_waiter(b, size, quanta), before.bucket_waiter(b, size, quanta))
    fairness.wait_is_kept(now.group_waiter(b, size, quanta), before.group_waiter(b, size, quanta))
  }
}

// Some groups end their turns, each for lack of what its current bucket is ready to send. That's
// among the bytes that any of its buckets waits for.
proof fn group_turns_are_fair(now: Groups, before: Groups, sizes: [Int], lists: [List<Entry>]) {
  require now.has_settings_of(before), identical(now.bucket_rounds, before.bucket_rounds)
  require now.group_round.has_ended_turns(before.group_round, sizes, now.quantum),
    sizes.size == now.bucket_rounds.size
  require every g in before.group_round.line {
    sizes[g] == 0 or (sizes[g] == before.next_size(g, lists) and before.is_ready(g, lists))
  }

  claim now.has_ended_turns_fairly(before, lists)

  prove every b in 0..now.layout.bucket_count {
    every quanta: Quanta {
      if now.has(b) and quanta.has(now.quantum) {
        now.wait(b, head_size(lists, b), quanta) <= before.wait(b, head_size(lists, b), quanta)
      }
    }
  } by {
    size = head_size(lists, b)
    fairness.wait_is_in_range(now.bucket_waiter(b, size, quanta))
    group = now.group_waiter(b, size, quanta)

    // The packet that the group saved for is this one, or is sent ahead of it.
    prove sizes[group.member] <= group.size
    fairness.wait_is_kept(group, before.group_waiter(b, size, quanta))
  }
}

// The same, for just the current group.
proof fn group_turn_is_fair(now: Groups, before: Groups, lists: [List<Entry>]) {
  require now.has_settings_of(before),
    identical(now.bucket_rounds, before.bucket_rounds),
    before.group_round.size > 0
  require before.is_ready(before.group_round.current, lists), not before.can_send(lists)
  require now.group_round.has_ended_turn(before.group_round, now.quantum)
  claim now.has_ended_turns_fairly(before, lists)

  group = before.group_round.current
  sizes = range_list(0, now.bucket_rounds.size)
    .map(g => if g == group { before.next_size(g, lists) } else { 0 })
  round.one_turn_is_fair(now.group_round, before.group_round, sizes, now.quantum)
  group_turns_are_fair(now, before, sizes, lists)
}

proof fn fair_turns_add_up(now: Groups, between: Groups, before: Groups, lists: [List<Entry>]) {
  require now.has_ended_turns_fairly(between, lists), between.has_ended_turns_fairly(before, lists)
  claim now.has_ended_turns_fairly(before, lists)

  charges_add_up(now, between, before, 0, 0, 0, 0)
}

// Two steps, of which at least one charges nothing.
proof fn charges_add_up(
  now: Groups,
  between: Groups,
  before: Groups,
  later_charged: Size,
  later_bytes: Int,
  charged: Size,
  bytes: Int,
) {
  require now.has_charged(between, later_charged, later_bytes),
    between.has_charged(before, charged, bytes)
  claim if bytes == 0 { now.has_charged(before, later_charged, later_bytes) }
  claim if later_bytes == 0 { now.has_charged(before, charged, bytes) }
}

proof fn leaving_charges_nothing(now: Groups, before: Groups) {
  require now.is_left_of(before)
  claim now.has_charged(before, 0, 0)
}

// What the current bucket sends comes off every other's wait.
proof fn sending_shortens_wait(
  now: Groups,
  before: Groups,
  bytes: Size,
  bucket: Size,
  size: Size,
  quanta: Quanta,
) {
  require quanta.has(now.quantum),
    now.has_spent(before, bytes),
    before.has(bucket),
    before.group_round.size > 0
  require bucket != before.current()
  claim now.wait(bucket, size, quanta) + bytes <= before.wait(bucket, size, quanta)

  (own, old_own) =
    (now.bucket_waiter(bucket, size, quanta), before.bucket_waiter(bucket, size, quanta))
  (group, old_group) =
    (now.group_waiter(bucket, size, quanta), before.group_waiter(bucket, size, quanta))
  prove now.layout.bucket(group.member, own.member) == bucket
  if group.member == before.group_round.current {
    fairness.wait_after_sending(own, old_own, bytes)
  } else {
    round.same_if_nothing_spent(own.round, old_own.round)
  }

  fairness.wait_after_sending(group, old_group, bytes)
}

// The steps of a dequeue: turns end, the current bucket sends some bytes, and it may then leave.
pub proof fn sending_is_fair(
  now: Groups,
  spent: Groups,
  ready: Groups,
  before: Groups,
  lists: [List<Entry>],
  bytes: Size,
) {
  require ready.has_ended_turns_fairly(before, lists),
    ready.group_round.size > 0,
    now.is_left_of(spent)
  require spent.has_spent(ready, bytes), spent.has_charged(ready, ready.current(), bytes)
  require every b: Size { spent.has(b) == ready.has(b) }
  require every b: Size { b == ready.current() or now.has(b) == spent.has(b) }
  claim now.has_charged(before, ready.current(), bytes)
  claim every b in 0..before.layout.bucket_count {
    every quanta: Quanta {
      if before.has(b) and b != ready.current() and quanta.has(now.quantum) {
        now.wait(b, head_size(lists, b), quanta) + bytes
          <= before.wait(b, head_size(lists, b), quanta)
      }
    }
  } by {
    sending_shortens_wait(spent, ready, bytes, b, head_size(lists, b), quanta)
    kept_turns_keep_wait(now, spent, b, head_size(lists, b), quanta)
  }

  leaving_charges_nothing(now, spent)
  charges_add_up(spent, ready, before, ready.current(), bytes, 0, 0)
  charges_add_up(now, spent, before, 0, 0, ready.current(), bytes)
}

// What that charge means for the groups.
pub proof fn group_balance_follows_charge(now: Groups, before: Groups, charged: Size, bytes: Size) {
  require charged < now.layout.bucket_count, now.has_charged(before, charged, bytes)
  claim now.group_round.has_charged(
    before.group_round,
    now.layout.group_of(charged),
    bytes,
    now.quantum,
  )
}

// And what it means for two busy buckets of a group.
pub proof fn bucket_balance_follows_charge(
  now: Groups,
  before: Groups,
  a: Size,
  b: Size,
  charged: Size,
  bytes: Size,
) {
  require now.has_charged(before, charged, bytes), now.has(a), now.has(b)
  require now.layout.group_of(a) == now.layout.group_of(b)

  spec (group, seat_a, seat_b) =
    (now.layout.group_of(a), now.layout.seat_of(a), now.layout.seat_of(b))
  claim now.has_settings_of(before)
  claim now.bucket_rounds[group].balance(seat_a, seat_b, now.quantum)
      + (if a == charged { bytes } else { 0 })
      - (if b == charged { bytes } else { 0 })
    == before.bucket_rounds[group].balance(seat_a, seat_b, now.quantum)
}

// While what's been spent leaves enough for the head packet, no turn has to end.
pub proof fn turn_goes_on(now: Groups, before: Groups, spent: Size, lists: [List<Entry>]) {
  require now.has_spent(before, spent), before.group_round.size > 0
  require spent + head_size(lists, before.current()) <= before.allowance()
  claim now.can_send(lists) and now.current() == before.current()
}

pub proof fn spending_adds_up(
  now: Groups,
  between: Groups,
  before: Groups,
  earlier: Size,
  later: Size,
) {
  require now.has_spent(between, later), between.has_spent(before, earlier)
  claim now.has_spent(before, earlier + later)
}

pub proof fn same_if_spent_alike(a: Groups, b: Groups, before: Groups, bytes: Size) {
  require a.has_spent(before, bytes), b.has_spent(before, bytes)
  claim identical(a, b)

  round.same_if_nothing_spent(a.group_round, b.group_round)
  prove every g in 0..a.bucket_rounds.size {
    identical(a.bucket_rounds[g], b.bucket_rounds[g])
  } by {
    round.same_if_nothing_spent(a.bucket_rounds[g], b.bucket_rounds[g])
  }
}

// The wait within a group has a limit, and so has the group's wait to send that much and the
// packet.
pub proof fn wait_is_bounded(groups: Groups, bucket: Size, size: Size, quanta: Quanta) {
  require quanta.has(groups.quantum), groups.has(bucket)

  spec turn = quanta.most + groups.largest
  spec within = (size.ceil_div(quanta.least) + 1) * (groups.layout.width - 1) * turn
  spec among = ((within + size).ceil_div(quanta.least) + 1) * (groups.layout.group_count - 1) * turn
  claim 0 <= groups.wait(bucket, size, quanta) <= within + among

  fairness.wait_is_in_range(groups.bucket_waiter(bucket, size, quanta))
  group = groups.group_waiter(bucket, size, quanta)
  worst = Waiter { ..group, size: within + size }
  fairness.wait_is_kept(group, worst)
  fairness.wait_is_in_range(worst)
}
