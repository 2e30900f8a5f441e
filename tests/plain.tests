// A slow and obvious queue, written from SPEC.md and NOTES.md. It calls none of the package's code.
// It has one list of all the waiting packets, in order of arrival, so a rotation moves nothing.

import sfq { Drop, Flow, Options, Packet, Secret }
import siphash

pub type PlainQueue {
  options: Options,
  secret: Secret,
  limit: Int,
  waiting: List<Packet> = [],
  group_turns: List<Turn> = [],
  // A group's round is those of these that are its own buckets, in this order.
  bucket_turns: List<Turn> = [],
}

type Turn { index: Int, deficit: Int }

pub fn PlainQueue.new(secret: Secret, limit: Int, options: Options) -> PlainQueue {
  PlainQueue { options, secret, limit }
}

fn PlainQueue.width(self) -> Int { @options.bucket_count / @options.group_count }

pub fn PlainQueue.group_of(self, source: u64) -> Int {
  hash = siphash.siphash(@secret, source.le_bytes())
  Int(hash / (1 << 24)) * @options.group_count / (1 << 40)
}

pub fn PlainQueue.bucket_of(self, flow: Flow) -> Int {
  rest = concat([
    flow.destination.le_bytes(),
    flow.source_port.le_bytes(),
    flow.destination_port.le_bytes(),
  ])

  hash = siphash.siphash13(@secret, flow.source, rest)
  @group_of(flow.source) * @width() + Int(hash / (1 << 24)) * @width() / (1 << 40)
}

fn PlainQueue.packets_in(self, bucket: Int) -> List<Packet> {
  @waiting.filter(packet => @bucket_of(packet.flow) == bucket)
}

pub fn PlainQueue.backlog(self, bucket: Int) -> Int {
  @packets_in(bucket).sum(packet => packet.size)
}

fn PlainQueue.packets_in_group(self, group: Int) -> List<Packet> {
  @waiting.filter(packet => @group_of(packet.flow.source) == group)
}

pub fn PlainQueue.group_backlog(self, group: Int) -> Int {
  @packets_in_group(group).sum(packet => packet.size)
}

pub fn PlainQueue.deficit(self, bucket: Int) -> Int {
  @bucket_turns.first_where(turn => turn.index == bucket)?.deficit else 0
}

pub fn PlainQueue.group_deficit(self, group: Int) -> Int {
  @group_turns.first_where(turn => turn.index == group)?.deficit else 0
}

fn join(edit turns: List<Turn>, index: Int, deficit: Int) {
  if not turns.any(turn => turn.index == index) { turns.push(Turn { index, deficit }) }
}

fn end_turn(edit turns: List<Turn>, at: Int, quantum: Int) {
  turn = turns.remove(at)
  join(edit turns, turn.index, turn.deficit + quantum)
}

fn PlainQueue.join_for(edit self, packet: Packet) {
  join(edit @group_turns, @group_of(packet.flow.source), @options.quantum)
  join(edit @bucket_turns, @bucket_of(packet.flow), @options.quantum)
}

// The tests give every packet an id of its own.
fn PlainQueue.remove(edit self, packet: Packet) {
  @waiting.retain(other => other.id != packet.id)
  (group, bucket) = (@group_of(packet.flow.source), @bucket_of(packet.flow))
  if @packets_in_group(group).is_empty() { @group_turns.retain(turn => turn.index != group) }
  if @packets_in(bucket).is_empty() { @bucket_turns.retain(turn => turn.index != bucket) }
}

pub fn PlainQueue.enqueue(edit self, packet: Packet) -> List<Drop> {
  @waiting.push(packet)
  @join_for(packet)
  @set_limit(@limit)
}

pub fn PlainQueue.set_limit(edit self, limit: Int) -> List<Drop> {
  @limit = limit
  var drops = List<Drop>()
  while @waiting.sum(packet => packet.size) > limit {
    var longest = 0
    for bucket in 0..@options.bucket_count {
      if @backlog(bucket) > @backlog(longest) { longest = bucket }
    }

    packet = @packets_in(longest).last() else panic("the longest bucket has packets")
    @remove(packet)
    drops.push(Drop { packet, bucket: longest })
  }

  drops
}

pub fn PlainQueue.set_quantum(edit self, quantum: Int) {
  before = copy self
  @options.quantum = quantum
  for at, edit turn in @group_turns { turn.deficit = before.deficit_under(quantum, turn, at == 0) }
  for at, edit turn in @bucket_turns {
    group = turn.index / before.width()
    is_first = before.bucket_turns.find_where(other => other.index / before.width() == group) == at
    turn.deficit = before.deficit_under(quantum, turn, is_first)
  }
}

fn PlainQueue.deficit_under(self, quantum: Int, turn: Turn, is_first: Bool) -> Int {
  deficit = if is_first { turn.deficit } else { turn.deficit + quantum - @options.quantum }
  min(deficit, quantum + @options.max_packet_size)
}

pub fn PlainQueue.dequeue(edit self) -> Packet? {
  loop {
    group = try @group_turns.first()
    at = @bucket_turns.find_where(turn => turn.index / @width() == group.index)
      else panic("a group in the round has packets")
    packet = @packets_in(@bucket_turns[at].index)[0]
    if packet.size > @bucket_turns[at].deficit {
      end_turn(edit @bucket_turns, at, @options.quantum)
    } else if packet.size > group.deficit {
      end_turn(edit @group_turns, 0, @options.quantum)
    } else {
      @bucket_turns[at].deficit -= packet.size
      @group_turns[0].deficit -= packet.size
      @remove(packet)
      return packet
    }
  }
}

pub fn PlainQueue.rotate(edit self, secret: Secret) {
  before = copy self
  @secret = secret
  @group_turns = []
  for turn in before.group_turns {
    oldest = before.packets_in_group(turn.index)[0]
    group = @group_of(oldest.flow.source)
    if @packets_in_group(group)[0] == oldest { join(edit @group_turns, group, turn.deficit) }
  }

  @bucket_turns = []
  for turn in before.bucket_turns {
    head = before.packets_in(turn.index)[0]
    bucket = @bucket_of(head.flow)
    oldest = @packets_in_group(@group_of(head.flow.source))[0]
    is_from_same_group = before.group_of(head.flow.source) == before.group_of(oldest.flow.source)
    if @packets_in(bucket)[0] == head and is_from_same_group {
      join(edit @bucket_turns, bucket, turn.deficit)
    }
  }

  for packet in before.waiting { @join_for(packet) }
}
