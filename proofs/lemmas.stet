// Steps that the proofs in sfq.stet use.

part of sfq

// A bucket is busy if its group is, and the other way around.
proof fn backlog_shows_group(queue: Queue, group: Size) {
  require group < queue.options.group_count
  claim (bytes_in_group(queue.buckets.lists, queue.buckets.layout, group) > 0)
    == queue.groups.group_round.line.has(group)

  (lists, layout) = (queue.buckets.lists, queue.buckets.layout)
  if queue.groups.group_round.line.has(group) {
    bucket = layout.bucket(group, queue.groups.bucket_rounds[group].current)
    prove queue.groups.has(bucket) and lists[bucket][0].packet.size > 0
    buckets.bucket_is_part_of_group(lists, layout, bucket)
  } else {
    prove every b in 0..lists.size { layout.group_of(b) != group or lists[b].size == 0 } by {
      prove layout.group_of(b) != group or not queue.groups.has(b)
    }

    buckets.idle_group_has_no_bytes(lists, layout, group)
  }
}

// Whether these are the moves of the packets that are waiting now, and were before, oldest first.
spec fn Queue.was_filled_by(self, moves: [Move], before: Queue) -> Bool {
  opaque

  (every move in moves {
    move.is_between(before.secret, @secret, @buckets.layout)
      and before.is_waiting(move.entry)
      and @is_waiting(move.entry)
  })
    and (every entry: Entry {
      not @is_waiting(entry) or moves.any(move => move.entry == entry)
    })
    and every j in 0..moves.size {
      every i in 0..j { moves[i].entry.arrival <= moves[j].entry.arrival }
    }
}

proof fn moves_fill_the_queue(now: Queue, before: Queue, moves: [Move]) {
  require every move in moves {
    move.is_between(before.secret, now.secret, now.buckets.layout)
      and before.buckets.lists.any(list => list.has(move.entry))
      and now.buckets.lists[move.target].has(move.entry)
  }

  require every b in 0..now.buckets.lists.size {
    every entry in now.buckets.lists[b] {
      moves.any(move => move.target == b and move.entry == entry)
    }
  }

  require every j in 0..moves.size {
    every i in 0..j { moves[i].entry.arrival <= moves[j].entry.arrival }
  }

  claim now.was_filled_by(moves, before)
}

proof fn heads_keep_their_turns(now: Queue, before: Queue, turns: [Turn], moves: [Move]) {
  require now.options == before.options, now.buckets.layout == before.buckets.layout
  require now.was_filled_by(moves, before), now.oldest.is_found(moves, now.buckets.layout)
  require groups.are_turns_of(turns, before.groups, before.buckets.lists)
  require every turn in turns { moves.has(turn.head) }
  require now.groups.has_carried(before.groups, now.buckets.lists, turns, moves, now.oldest)
  claim now.keeps_heads_of(before)

  prove every head: Entry {
    if before.is_head(head) and now.is_head(head) { now.keeps_turns_for(head, before) }
  } by {
    (was, bucket) = (before.bucket_of(head.packet.flow), now.bucket_of(head.packet.flow))
    prove before.groups.has(was) and now.is_waiting(head)
    if now.has_oldest_from(before, now.group_with(head), before.group_with(head)) {
      origin_is_oldest(now, before, moves, now.group_with(head), before.group_with(head))
      if turns.first_where(turn => before.groups.has_turn(turn, was, before.buckets.lists))
          is some(turn) {
        prove turn.head.entry == head and turn.head.target == bucket
        prove now.groups.keeps_bucket_turn(bucket, before.groups, was)
      }
    }

    if before.is_oldest_in_group(head) and now.is_oldest_in_group(head) {
      oldest_is_first(now, before, moves, head)
      prove before.groups.group_round.line.has(before.group_with(head))
      prove now.groups.keeps_group_turn(bucket, before.groups, was)
    }
  }
}

// The first move to a group is that of its oldest packet.
proof fn origin_is_oldest(now: Queue, before: Queue, moves: [Move], group: Size, old_group: Size) {
  require now.options == before.options, now.was_filled_by(moves, before)
  require now.oldest.is_found(moves, now.buckets.layout),
    now.has_oldest_from(before, group, old_group)
  claim now.oldest.origin(group, moves) == old_group

  prove every i in 0..moves.size {
    if now.leads_from(moves[i].entry, before, group, old_group) {
      now.oldest.origin(group, moves) == old_group
    }
  } by {
    prove moves[i].is_between(before.secret, now.secret, now.buckets.layout)
    prove now.group_with(moves[i].entry) == group
    prove moves[i].new_group(now.buckets.layout) == group
    first = moves[now.oldest.to[group]]
    prove now.oldest.to[group] <= i and first.new_group(now.buckets.layout) == group
    prove first.is_between(before.secret, now.secret, now.buckets.layout)
    prove first.entry.arrival <= moves[i].entry.arrival
    prove now.is_waiting(first.entry) and now.group_with(first.entry) == group
  }
}

// A packet that's the oldest in both its groups has the first move from the one, and to the other.
proof fn oldest_is_first(now: Queue, before: Queue, moves: [Move], head: Entry) {
  require now.options == before.options, now.was_filled_by(moves, before)
  require now.oldest.is_found(moves, now.buckets.layout), now.is_waiting(head)
  require before.is_oldest_in_group(head), now.is_oldest_in_group(head)

  spec from = now.oldest.from[before.group_with(head)]
  claim from == now.oldest.to[now.group_with(head)]
  claim moves.get(from)?.new_group(now.buckets.layout) == now.group_with(head)

  if moves.find_where(move => move.entry == head) is some(at) {
    prove moves[at].old_group == before.group_with(head)
    prove moves[at].new_group(now.buckets.layout) == now.group_with(head)
    to = now.oldest.to[now.group_with(head)]
    prove from <= at and to <= at
    prove before.is_waiting(moves[from].entry) and now.is_waiting(moves[to].entry)
    prove before.group_with(moves[from].entry) == before.group_with(head)
    prove now.group_with(moves[to].entry) == now.group_with(head)
    prove moves[from].entry.arrival <= head.arrival and moves[to].entry.arrival <= head.arrival
    prove moves[from].entry == head
    prove moves[to].entry == head
  }
}

proof fn layout_follows_options(queue: Queue) {
  claim queue.buckets.layout.width == queue.options.bucket_count / queue.options.group_count
}

proof fn head_wait_is_bounded(queue: Queue, head: Entry, quanta: Quanta) {
  require queue.is_head(head), quanta.has(queue.options.quantum)
  claim 0
    <= queue.wait(queue.bucket_of(head.packet.flow), quanta)
    <= longest_wait(head.packet.size, queue.options, quanta)

  layout_follows_options(queue)
  groups.wait_is_bounded(queue.groups, queue.bucket_of(head.packet.flow), head.packet.size, quanta)
}

// A rotation doesn't lengthen the wait of the oldest packet, or with one group of any head packet.
proof fn rotation_keeps_wait(now: Queue, before: Queue, head: Entry, quanta: Quanta) {
  require now.options == before.options, quanta.has(now.options.quantum), now.keeps_heads_of(before)
  require now.is_head(head), before.is_head(head)
  require now.options.group_count == 1 or (now.is_oldest(head) and before.is_oldest(head))

  spec (was, bucket) = (before.bucket_of(head.packet.flow), now.bucket_of(head.packet.flow))
  claim now.wait(bucket, quanta) <= before.wait(was, quanta)

  layout_follows_options(now)
  layout_follows_options(before)
  prove now.is_waiting(head) and now.keeps_turns_for(head, before)
  prove now.leads_from(head, before, now.group_with(head), before.group_with(head))
  groups.wait_is_kept(now.groups, bucket, before.groups, was, head.packet.size, quanta)
}

proof fn oldest_stays_oldest(now: Queue, before: Queue, head: Entry) {
  require before.is_head(head), now.has_gained_only_arrivals(before)
  claim not before.is_oldest(head) or now.is_oldest(head)
}

proof fn drops_gain_nothing(now: Queue, before: Queue, lists: [List<Entry>], dropped: [Drop]) {
  require now.buckets.lists == remaining(lists, dropped)
  require every list in lists {
    every entry in list {
      before.is_waiting(entry) or entry.arrival >= before.next_arrival
    }
  }

  claim now.has_gained_only_arrivals(before)

  drops.drops_add_nothing(lists, dropped)
}
