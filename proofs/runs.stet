// Fairness over a whole run of calls. These functions make the real calls, and exist only to be
// proved. They leave out `dequeue_batch`, which is proved to equal single dequeues.

part of sfq

internal type Call = enqueue(Packet) | dequeue | rotate(Secret) | set_limit(ByteLimit)

// Makes a call, and returns the packet that it sent, if any.
inline fn Queue.make(edit self, call: Call) -> Packet? {
  match call {
    :enqueue(packet) => _ = @enqueue(packet) catch _ { 0 }
    :dequeue => return @dequeue()
    :rotate(secret) => @rotate(secret)
    :set_limit(limit) => _ = @set_limit(limit)
  }

  none
}

// The packet's own group sends some bytes first. Its group then waits as if for one packet that's
// as large as those and the packet together.
spec fn longest_wait(size: Int, options: Options) -> Int {
  within = wait_among(options.bucket_count / options.group_count, size, options)
  within + wait_among(options.group_count, within + size, options)
}

// Each of the others in a round gets at most one turn for each quantum of the size, and one more.
spec fn wait_among(count: Int, size: Int, options: Options) -> Int {
  turns = (size.ceil_div(options.quantum) + 1) * (count - 1)
  turns * (options.quantum + options.max_packet_size)
}

spec fn Queue.is_oldest(self, entry: Entry) -> Bool {
  every other: Entry {
    if @is_waiting(other) { other == entry or entry.arrival < other.arrival }
  }
}

// Makes calls for as long as a packet waits at the head of a bucket, and returns the bytes sent.
internal fn bytes_sent_ahead_of(edit queue: Queue, head: Entry, calls: [Call]) -> Int {
  // The oldest packet's wait is bounded whatever the calls are. So is any head packet's, if there's
  // one group or no rotation.
  claim if (old queue).is_oldest(head)
      or queue.options.group_count == 1
      or not calls.any(call => call is :rotate(_)) {
    result <= longest_wait(head.packet.size, queue.options)
  }

  flow = head.packet.flow
  if not queue.buckets.has_head(queue.bucket_of(flow), head) { return 0 }
  var bytes = 0
  for call in calls {
    sent = queue.make(call)
    if not queue.buckets.has_head(queue.bucket_of(flow), head) { break }
    if sent is some(packet) {
      if queue.bucket_of(packet.flow) == queue.bucket_of(flow) { break }
      bytes += packet.size
    }
  }

  bytes
}

// So the bound above always covers the oldest packet, and every packet becomes the oldest in turn.
internal proof fn oldest_is_at_a_head(queue: Queue, oldest: Entry) {
  require queue.is_waiting(oldest), queue.is_oldest(oldest)
  claim queue.buckets.has_head(queue.bucket_of(oldest.packet.flow), oldest)
}

// Makes calls for as long as two buckets of a group both have packets and the secret stays the
// same, and returns how many more bytes the first sent than the second.
internal fn lead_over(edit queue: Queue, a: Size, b: Size, calls: [Call]) -> Int {
  require a < queue.options.bucket_count and b < queue.options.bucket_count
  require queue.buckets.layout.group_of(a) == queue.buckets.layout.group_of(b)
  claim result <= queue.options.quantum + 2 * queue.options.max_packet_size

  if queue.backlog(a) == 0 or queue.backlog(b) == 0 { return 0 }
  var lead = 0
  for call in calls {
    if call is :rotate(_) { break }
    sent = queue.make(call)
    if queue.backlog(a) == 0 or queue.backlog(b) == 0 { break }
    if sent is some(packet) {
      if queue.bucket_of(packet.flow) == a { lead += packet.size }
      if queue.bucket_of(packet.flow) == b { lead -= packet.size }
    }
  }

  lead
}
