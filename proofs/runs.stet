// Fairness over a whole run of calls. These functions make the real calls, and exist only to be
// proved. They leave out `dequeue_batch`, which is proved to equal single dequeues.

part of sfq

internal type Call =
  | enqueue(Packet)
  | dequeue
  | rotate(Secret)
  | set_limit(ByteLimit)
  | set_quantum(ByteCount)

// Whether a call leaves the quantum in a range, if it was in it before.
fn Call.stays_in(self, quanta: Quanta) -> Bool {
  if self is :set_quantum(quantum) { quanta.has(quantum) } else { true }
}

// Whether a call ends a stretch in which the shares are bounded.
fn Call.ends_stretch(self, quantum: ByteCount) -> Bool {
  self is :rotate(_) or (self is :set_quantum(new_quantum) and new_quantum != quantum)
}

// Makes a call, and returns the packet that it sent, if any.
inline fn Queue.make(edit self, call: Call) -> Packet? {
  claim @has_gained_only_arrivals(old self)
  claim if result is some(packet) {
    @groups.has_charged(old @groups, @bucket_of(packet.flow), packet.size)
  } else {
    call.ends_stretch(old @options.quantum) or @groups.keeps_turns_of(old @groups)
  }

  match call {
    :enqueue(packet) => {
      _ = @enqueue(packet) catch _ { return none }
      proof drops_gain_nothing(self, old self, (old self).lists_with(packet), @last_drops())
    }
    :dequeue => return @dequeue()
    :rotate(secret) => @rotate(secret)
    :set_limit(limit) => {
      dropped = @set_limit(limit)
      proof drops_gain_nothing(self, old self, old @buckets.lists, dropped)
    }
    :set_quantum(quantum) => @set_quantum(quantum)
  }

  none
}

spec fn Queue.has_gained_only_arrivals(self, before: Queue) -> Bool {
  opaque

  every entry: Entry {
    if @is_waiting(entry) {
      before.is_waiting(entry) or entry.arrival >= before.next_arrival
    }
  }
}

// The packet's own group sends some bytes first. Its group then waits as if for one packet that's
// as large as those and the packet together.
spec fn longest_wait(size: Int, options: Options, quanta: Quanta) -> Int {
  within = wait_among(options.bucket_count / options.group_count, size, options, quanta)
  within + wait_among(options.group_count, within + size, options, quanta)
}

// Each of the others in a round gets at most one turn for each of the least quanta in the size, and
// one more.
spec fn wait_among(count: Int, size: Int, options: Options, quanta: Quanta) -> Int {
  turns = (size.ceil_div(quanta.least) + 1) * (count - 1)
  turns * (quanta.most + options.max_packet_size)
}

spec fn Queue.is_oldest(self, entry: Entry) -> Bool {
  opaque

  every other: Entry {
    if @is_waiting(other) { other == entry or entry.arrival < other.arrival }
  }
}

// Makes calls for as long as a packet waits at the head of a bucket and the quantum stays in a
// range, and returns the bytes sent. The range may be one quantum, or all that are allowed.
internal fn bytes_sent_ahead_of(
  edit queue: Queue,
  head: Entry,
  calls: [Call],
  quanta: Quanta,
) -> Int {
  require quanta.has(queue.options.quantum)

  // The oldest packet's wait is bounded whatever the calls are. So is any head packet's, if there's
  // one group or no rotation.
  claim if (old queue).is_oldest(head)
      or queue.options.group_count == 1
      or not calls.any(call => call is :rotate(_)) {
    result <= longest_wait(head.packet.size, queue.options, quanta)
  }

  flow = head.packet.flow
  if not queue.buckets.has_head(queue.bucket_of(flow), head) { return 0 }
  proof head_wait_is_bounded(queue, head, quanta)
  spec most = queue.wait(queue.bucket_of(flow), quanta)
  spec was_oldest = queue.is_oldest(head)
  spec is_covered =
    was_oldest or queue.options.group_count == 1 or not calls.any(call => call is :rotate(_))

  var bytes = 0
  for call in calls {
    invariant not was_oldest or queue.is_oldest(head)
    invariant not is_covered or bytes + queue.wait(queue.bucket_of(flow), quanta) <= most

    if not call.stays_in(quanta) { break }
    spec before = queue
    sent = queue.make(call)
    if not queue.buckets.has_head(queue.bucket_of(flow), head) { break }
    proof oldest_stays_oldest(queue, before, head)
    proof head_wait_is_bounded(queue, head, quanta)
    if sent is some(packet) {
      if queue.bucket_of(packet.flow) == queue.bucket_of(flow) { break }
      prove before.groups.has(queue.bucket_of(flow))
      prove queue.wait(queue.bucket_of(flow), quanta) + packet.size
        <= before.wait(queue.bucket_of(flow), quanta)
      bytes += packet.size
    } else if call is :rotate(_) {
      proof if is_covered { rotation_keeps_wait(queue, before, head, quanta) }
    } else if call is :set_quantum(_) {
      proof groups.new_quantum_keeps_wait(
        queue.groups,
        before.groups,
        queue.bucket_of(flow),
        head.packet.size,
        quanta,
      )
    } else {
      proof groups.kept_turns_keep_wait(
        queue.groups,
        before.groups,
        queue.bucket_of(flow),
        head.packet.size,
        quanta,
      )
    }
  }

  bytes
}

// So the bound above always covers the oldest packet, and every packet becomes the oldest in turn.
internal proof fn oldest_is_at_a_head(queue: Queue, oldest: Entry) {
  require queue.is_waiting(oldest), queue.is_oldest(oldest)
  claim queue.buckets.has_head(queue.bucket_of(oldest.packet.flow), oldest)
}

// Makes calls for as long as two buckets of a group both have packets and the secret and the
// quantum stay the same, and returns how many more bytes the first sent than the second.
internal fn lead_over(edit queue: Queue, a: Size, b: Size, calls: [Call]) -> Int {
  require a < queue.options.bucket_count and b < queue.options.bucket_count
  proved require queue.buckets.layout.group_of(a) == queue.buckets.layout.group_of(b)
  claim result <= queue.options.quantum + 2 * queue.options.max_packet_size

  if queue.backlog(a) == 0 or queue.backlog(b) == 0 { return 0 }
  spec group = queue.buckets.layout.group_of(a)
  spec (seat_a, seat_b) = (queue.buckets.layout.seat_of(a), queue.buckets.layout.seat_of(b))
  spec quantum = queue.options.quantum
  spec start = queue.groups.bucket_rounds[group].balance(seat_a, seat_b, quantum)

  var lead = 0
  for call in calls {
    invariant queue.options == old queue.options
    invariant queue.groups.has(a) and queue.groups.has(b)
    invariant lead + queue.groups.bucket_rounds[group].balance(seat_a, seat_b, quantum) == start
    invariant lead <= queue.options.quantum + 2 * queue.options.max_packet_size

    if call.ends_stretch(queue.options.quantum) { break }
    spec before = queue.groups
    sent = queue.make(call)
    if queue.backlog(a) == 0 or queue.backlog(b) == 0 { break }
    prove queue.groups.has(a) and queue.groups.has(b)
    if sent is some(packet) {
      proof groups.bucket_balance_follows_charge(
        queue.groups,
        before,
        a,
        b,
        queue.bucket_of(packet.flow),
        packet.size,
      )
      if queue.bucket_of(packet.flow) == a { lead += packet.size }
      if queue.bucket_of(packet.flow) == b { lead -= packet.size }
    } else {
      prove queue.groups.bucket_rounds[group].keeps_order_of(before.bucket_rounds[group])
    }
  }

  lead
}

// The same for two groups, whatever flows their senders have.
internal fn group_lead_over(edit queue: Queue, a: Size, b: Size, calls: [Call]) -> Int {
  require a < queue.options.group_count and b < queue.options.group_count
  claim result <= queue.options.quantum + 2 * queue.options.max_packet_size

  if queue.group_backlog(a) == 0 or queue.group_backlog(b) == 0 { return 0 }
  spec quantum = queue.options.quantum
  spec start = queue.groups.group_round.balance(a, b, quantum)

  var lead = 0
  for call in calls {
    invariant queue.options == old queue.options
    invariant queue.groups.group_round.line.has(a) and queue.groups.group_round.line.has(b)
    invariant lead + queue.groups.group_round.balance(a, b, quantum) == start

    if call.ends_stretch(queue.options.quantum) { break }
    spec before = queue.groups
    sent = queue.make(call)
    if queue.group_backlog(a) == 0 or queue.group_backlog(b) == 0 { break }
    prove queue.groups.group_round.line.has(a) and queue.groups.group_round.line.has(b)
    prove queue.groups.quantum == quantum
    if sent is some(packet) {
      proof groups.group_balance_follows_charge(
        queue.groups,
        before,
        queue.bucket_of(packet.flow),
        packet.size,
      )
      if queue.group_of(packet.flow.source) == a { lead += packet.size }
      if queue.group_of(packet.flow.source) == b { lead -= packet.size }
    } else {
      prove queue.groups.group_round.keeps_order_of(before.group_round)
    }
  }

  lead
}
