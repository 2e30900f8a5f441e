// A slow and obvious queue, written from SPEC.md and NOTES.md. It calls none of the package's code.
// It has one list of all the waiting packets, in order of arrival, so a rotation moves nothing.

import sfq { Drop, Flow, Options, Packet, Secret }
import siphash

pub type PlainQueue {
  options: Options,
  secret: Secret,
  limit: Int,
  waiting: List<Packet> = [],
  turns: List<Turn> = [],
}

type Turn { bucket: Int, deficit: Int }

pub fn PlainQueue.new(secret: Secret, limit: Int, options: Options) -> PlainQueue {
  PlainQueue { options, secret, limit }
}

fn PlainQueue.width(self) -> Int { @options.bucket_count / @options.group_count }

pub fn PlainQueue.group_of(self, source: u64) -> Int {
  hash = siphash.siphash13(@secret, source, [])
  Int(hash / (1 << 24)) * @options.group_count / (1 << 40)
}

pub fn PlainQueue.bucket_of(self, flow: Flow) -> Int {
  rest = concat([
    flow.destination.le_bytes(),
    flow.source_port.le_bytes(),
    flow.destination_port.le_bytes(),
  ])

  hash = siphash.siphash13(@secret, flow.source, rest)
  @group_of(flow.source) * @width() + Int(hash / (1 << 24)) * @width() / (1 << 40)
}

fn PlainQueue.packets_in(self, bucket: Int) -> List<Packet> {
  @waiting.filter(packet => @bucket_of(packet.flow) == bucket)
}

pub fn PlainQueue.backlog(self, bucket: Int) -> Int {
  @packets_in(bucket).sum(packet => packet.size)
}

fn PlainQueue.packets_in_group(self, group: Int) -> List<Packet> {
  @waiting.filter(packet => @group_of(packet.flow.source) == group)
}

pub fn PlainQueue.group_backlog(self, group: Int) -> Int {
  @packets_in_group(group).sum(packet => packet.size)
}

pub fn PlainQueue.deficit(self, bucket: Int) -> Int {
  @turns.first_where(turn => turn.bucket == bucket)?.deficit else 0
}

fn PlainQueue.join(edit self, bucket: Int, deficit: Int) {
  if not @turns.any(turn => turn.bucket == bucket) { @turns.push(Turn { bucket, deficit }) }
}

// The tests give every packet an id of its own.
fn PlainQueue.remove(edit self, packet: Packet) {
  @waiting.retain(other => other.id != packet.id)
  bucket = @bucket_of(packet.flow)
  if @packets_in(bucket).is_empty() { @turns.retain(turn => turn.bucket != bucket) }
}

pub fn PlainQueue.enqueue(edit self, packet: Packet) -> List<Drop> {
  @waiting.push(packet)
  @join(@bucket_of(packet.flow), @options.quantum)
  @set_limit(@limit)
}

pub fn PlainQueue.set_limit(edit self, limit: Int) -> List<Drop> {
  @limit = limit
  var drops = List<Drop>()
  while @waiting.sum(packet => packet.size) > limit {
    var longest = 0
    for bucket in 0..@options.bucket_count {
      if @backlog(bucket) > @backlog(longest) { longest = bucket }
    }

    packet = @packets_in(longest).last() else panic("the longest bucket has packets")
    @remove(packet)
    drops.push(Drop { packet, bucket: longest })
  }

  drops
}

pub fn PlainQueue.dequeue(edit self) -> Packet? {
  loop {
    turn = try @turns.first()
    packet = @packets_in(turn.bucket)[0]
    if packet.size <= turn.deficit {
      @turns[0].deficit -= packet.size
      @remove(packet)
      return packet
    }

    _ = @turns.remove(0)
    @join(turn.bucket, turn.deficit + @options.quantum)
  }
}

pub fn PlainQueue.rotate(edit self, secret: Secret) {
  before = copy self
  @secret = secret
  @turns = []
  for turn in before.turns {
    head = before.packets_in(turn.bucket)[0]
    bucket = @bucket_of(head.flow)
    if @packets_in(bucket)[0] == head { @join(bucket, turn.deficit) }
  }

  for packet in before.waiting { @join(@bucket_of(packet.flow), @options.quantum) }
}
