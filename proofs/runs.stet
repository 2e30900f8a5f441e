// Fairness over a whole run of calls. These functions make the real calls, and exist only to be
// proved. They leave out `dequeue_batch`, which is proved to equal single dequeues.

part of sfq

internal type Call = enqueue(Packet) | dequeue | rotate(Secret) | set_limit(ByteLimit)

// Makes a call, and returns the packet that it sent, if any.
inline fn Queue.make(edit self, call: Call) -> Packet? {
  match call {
    :enqueue(packet) => _ = @enqueue(packet) catch _ { 0 }
    :dequeue => return @dequeue()
    :rotate(secret) => @rotate(secret)
    :set_limit(limit) => _ = @set_limit(limit)
  }

  none
}

// Makes calls for as long as a packet waits at the head of a bucket, and returns the bytes sent.
internal fn bytes_sent_ahead_of(edit queue: Queue, head: Entry, calls: [Call]) -> Int {
  // Whatever the calls are, each other bucket gets at most one turn for each quantum of the
  // packet's size, and one more.
  spec bucket_count = old queue.options.bucket_count
  spec quantum = old queue.options.quantum
  spec turns = (head.packet.size.ceil_div(quantum) + 1) * (bucket_count - 1)
  claim result <= turns * (quantum + queue.options.max_packet_size)

  flow = head.packet.flow
  if not queue.buckets.has_head(queue.bucket_of(flow), head) { return 0 }
  spec most = queue.wait(queue.bucket_of(flow))
  proof fairness.wait_is_bounded(
    queue.standing(queue.bucket_of(flow)),
    head.packet.size,
    bucket_count,
    quantum,
    queue.longest_turn(),
  )

  var bytes = 0
  for call in calls {
    invariant queue.options == old queue.options
      and queue.buckets.has_head(queue.bucket_of(flow), head)
    invariant bytes + queue.wait(queue.bucket_of(flow)) <= most

    spec before = queue
    sent = queue.make(call)
    if not queue.buckets.has_head(queue.bucket_of(flow), head) { break }
    if sent is some(packet) {
      if queue.bucket_of(packet.flow) == queue.bucket_of(flow) { break }
      bytes += packet.size
    } else {
      proof fairness.wait_never_grows(
        queue.standing(queue.bucket_of(flow)),
        before.standing(before.bucket_of(flow)),
        bucket_count,
        quantum,
        queue.longest_turn(),
      )
    }
  }

  bytes
}

// So the bound above always covers the oldest packet, and every packet becomes the oldest in turn.
internal proof fn oldest_is_at_a_head(queue: Queue, oldest: Entry) {
  require queue.buckets.lists.any(list => list.has(oldest))
  require every list in queue.buckets.lists {
    every entry in list { entry == oldest or entry.arrival > oldest.arrival }
  }

  claim queue.buckets.has_head(queue.bucket_of(oldest.packet.flow), oldest)
}

// Makes calls for as long as two buckets both have packets and the secret stays the same, and
// returns how many more bytes the first sent than the second.
internal fn lead_over(edit queue: Queue, a: Size, b: Size, calls: [Call]) -> Int {
  require a < queue.options.bucket_count and b < queue.options.bucket_count
  claim result <= queue.options.quantum + 2 * queue.options.max_packet_size

  if queue.backlog(a) == 0 or queue.backlog(b) == 0 { return 0 }
  var lead = 0
  for call in calls {
    invariant queue.options == old queue.options
      and queue.round.line.has(a)
      and queue.round.line.has(b)
    invariant lead + queue.balance(a, b) == (old queue).balance(a, b)
    invariant lead <= queue.options.quantum + 2 * queue.options.max_packet_size

    if call is :rotate(_) { break }
    sent = queue.make(call)
    if queue.backlog(a) == 0 or queue.backlog(b) == 0 { break }
    prove queue.round.line.has(a) and queue.round.line.has(b)
    if sent is some(packet) {
      if queue.bucket_of(packet.flow) == a { lead += packet.size }
      if queue.bucket_of(packet.flow) == b { lead -= packet.size }
    }
  }

  lead
}
