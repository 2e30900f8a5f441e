// Runs the same steps on a Queue and on the plain version. After each step it compares the two, and
// also checks the rules in NOTES.md without the plain version's help.

import random
import sfq { Drop, Options, Packet, Queue }
import ./helpers
import ./plain { PlainQueue }

// These ranges are small, so that flows collide, backlogs tie and limits are reached.
type Sender = Int where 0 <= it < 6
type Bytes = Int where 2 <= it <= 12
type Limit = Int where 0 <= it <= 150
type Count = Int where 1 <= it <= 7
type Groups = Int where 1 <= it <= 4
type Quantum = Int where 1 <= it <= 30
type Batch = Int where 0 <= it <= 8

type Step =
  | enqueue(Sender, Bytes)
  | dequeue
  | dequeue_batch(Batch)
  | rotate(u8)
  | set_limit(Limit)
  | set_quantum(Quantum)

// `owed` has the packets that the host has put in and not yet got back, in order of arrival.
// The options and the limit are those that the host gave, so no check trusts the queue's own.
type Trial {
  queue: Queue,
  plain: PlainQueue,
  options: Options,
  limit: Int,
  owed: List<Packet> = [],
  last_drops: List<Drop> = [],
  // The bytes that were sent since the first of `owed` became the oldest.
  bytes_past_oldest: Int = 0,
  // The least and the most that the quantum has been in that time.
  least_quantum: Int,
  most_quantum: Int,
  next_id: Int = 0,
}

fn Trial.new(group_count: Groups, width: Count, quantum: Quantum, limit: Limit) -> Trial {
  bucket_count = group_count * width
  options = Options { bucket_count, group_count, quantum, min_packet_size: 2, max_packet_size: 12 }
  Trial {
    queue: Queue.new([0; 16], limit, options),
    plain: PlainQueue.new([0; 16], limit, options),
    options,
    limit,
    least_quantum: quantum,
    most_quantum: quantum,
  }
}

fn Trial.run(edit self, step: Step) {
  match step {
    :enqueue(sender, size) => {
      flow = helpers.flow(sender / 2, sender % 2)
      expect @queue.group_of(flow.source) == @plain.group_of(flow.source)
      expect @queue.bucket_of(flow) == @plain.bucket_of(flow)
      packet = Packet { flow, size, id: @next_id }
      @next_id += 1
      @owed.push(packet)
      dropped = @queue.enqueue(packet)
      drops = copy @queue.last_drops()
      expect dropped == drops.size and drops == @plain.enqueue(packet)
      @check_drops(drops)
      @last_drops = drops
    }
    :dequeue => {
      sent = @queue.dequeue()
      expect sent == @plain.dequeue()
      if sent is some(packet) { @check_sent(packet) } else { expect @owed.is_empty() }
    }
    :dequeue_batch(size) => {
      var out = List.filled(size, Packet.blank())
      sent = @queue.dequeue_batch(edit out)
      expect sent == min(size, @owed.size)
      for packet in out[..sent] {
        expect @plain.dequeue() == packet
        @check_sent(packet)
      }
    }
    :rotate(byte) => {
      @queue.rotate([byte; 16])
      @plain.rotate([byte; 16])
    }
    :set_limit(limit) => {
      @limit = limit
      drops = @queue.set_limit(limit)
      expect drops == @plain.set_limit(limit)
      @check_drops(drops)
    }
    :set_quantum(quantum) => {
      @options.quantum = quantum
      @least_quantum = min(@least_quantum, quantum)
      @most_quantum = max(@most_quantum, quantum)
      @queue.set_quantum(quantum)
      @plain.set_quantum(quantum)
    }
  }

  if @owed.is_empty() { @restart_wait() }
  expect @queue.options == @options and @queue.limit == @limit
  expect @queue.last_drops() == @last_drops
  expect @queue.total_bytes() == @owed.sum(packet => packet.size)
  expect @queue.total_bytes() <= @limit
  for bucket in 0..@options.bucket_count {
    expect @queue.backlog(bucket) == @plain.backlog(bucket)
    expect @queue.deficit(bucket) == @plain.deficit(bucket)
    expect @queue.deficit(bucket) <= @options.quantum + 12
  }

  for group in 0..@options.group_count {
    expect @queue.group_backlog(group) == @plain.group_backlog(group)
    expect @queue.group_deficit(group) == @plain.group_deficit(group)
    expect @queue.group_deficit(group) <= @options.quantum + 12
  }
}

fn Trial.check_sent(edit self, sent: Packet) {
  expect @owed.first_where(packet => packet.flow == sent.flow) == sent
  if sent != @owed[0] {
    // The others in its group send some first, and its group has to save up for those too.
    @bytes_past_oldest += sent.size
    within = @shares(@options.bucket_count / @options.group_count - 1, @owed[0].size)
    expect @bytes_past_oldest <= within + @shares(@options.group_count - 1, within + @owed[0].size)
  }

  @settle(sent)
}

// Each of the others in a round may spend the deficit that it had, and as much again as is needed.
fn Trial.shares(self, others: Int, needed: Int) -> Int {
  others * (@most_quantum + 12 + needed.ceil_div(@least_quantum) * @most_quantum)
}

fn Trial.settle(edit self, packet: Packet) {
  if packet == @owed[0] { @restart_wait() }
  @owed.retain(other => other != packet)
}

fn Trial.restart_wait(edit self) {
  @bytes_past_oldest = 0
  @least_quantum = @options.quantum
  @most_quantum = @options.quantum
}

fn Trial.check_drops(edit self, drops: [Drop]) {
  for drop in drops {
    var backlogs = List.filled(@options.bucket_count, 0)
    for packet in @owed { backlogs[@queue.bucket_of(packet.flow)] += packet.size }
    expect backlogs.sum() > @limit and backlogs.max() == backlogs[drop.bucket]
    expect @owed.last_where(packet => @queue.bucket_of(packet.flow) == drop.bucket) == drop.packet
    @settle(drop.packet)
  }
}

fn Trial.finish(edit self) {
  for _ in 0..=@owed.size { @run(:dequeue) }
  expect @owed.is_empty()
}

test "any steps keep the rules" (count: Count, quantum: Quantum, limit: Limit, steps: List<Step>) {
  var trial = Trial.new(1, count, quantum, limit)
  for step in steps { trial.run(step) }
  trial.finish()
}

test "any steps keep the rules, in groups" (
  groups: Groups,
  width: Count,
  quantum: Quantum,
  limit: Limit,
  steps: List<Step>,
) {
  var trial = Trial.new(groups, width, quantum, limit)
  for step in steps { trial.run(step) }
  trial.finish()
}

// Generated lists are short, and seldom fill the queue or reuse many of its slots.
test "a long run under overload keeps the rules" {
  (groups, count) = each((1, 1), (1, 3), (1, 7), (2, 3), (3, 1), (3, 2))
  (quantum, is_steady) = each((1, true), (12, true), (30, true), (12, false))
  var trial = Trial.new(groups, count, quantum, 100), rng = random.new(count * 100 + quantum)
  for _ in 0..1000 {
    if not is_steady and rng.below(4) == 0 { trial.run(:set_quantum(rng.between(1, 30))) }
    trial.run(match rng.below(100) {
      0..=59 => :enqueue(rng.below(6), rng.between(2, 12))
      60..=86 => :dequeue
      87..=91 => :dequeue_batch(rng.below(9))
      92..=97 => :rotate(u8(rng.below(256)))
      else => :set_limit(rng.below(151))
    })
  }

  trial.finish()
}

test "buckets that stay busy send the same bytes, to within a quantum and a packet" (
  quantum: Quantum,
  seed: u8,
) {
  options = Options { bucket_count: 3, quantum, min_packet_size: 2, max_packet_size: 12 }
  var queue = Queue.new([seed; 16], 10_000, options), rng = random.new(seed)
  for id in 0..300 {
    flow = helpers.flow(id)
    _ = queue.enqueue(Packet { flow, size: rng.between(2, 2 + 5 * queue.bucket_of(flow)), id })
  }

  var sent = [0; 3]
  while [0, 1, 2].all(bucket => queue.backlog(bucket) > 0) {
    packet = try queue.dequeue()
    sent[queue.bucket_of(packet.flow)] += packet.size
    expect (try sent.max()) - (try sent.min()) <= quantum + 12
  }
}
