// Helpers for tests that write packets by name, such as "x2" for the second of flow x.

import sfq { Flow, Options, Packet, Queue, Secret }
import ./helpers { flow, secret_where }

pub const four_groups = Options { bucket_count: 16, group_count: 4, quantum: 1000 }
pub const no_limit = 100_000

// Sender A has flows w, x, y and z. Senders B and C have flows b and c.
pub table Name | source: Int {
  w            | 1
  x            | 1
  y            | 1
  z            | 1
  b            | 2
  c            | 3
}

pub fn Name.flow(self) -> Flow { flow(@source, Int(self)) }

// The first secret that puts senders A, B and C in these groups of the four, and gives each of
// these flows its own bucket.
pub fn secret_with_groups(groups: [Int; 3], names: [Name] = Name.all) -> Secret {
  secret_where(four_groups, queue => {
    [1, 2, 3].map(source => queue.group_of(u64(source))) == groups and separates(queue, names)
  })
}

pub fn separates(queue: Queue, names: [Name]) -> Bool {
  Set.of(names.map(name => queue.bucket_of(name.flow()))).size == names.size
}

// Enqueues packets of one size, and expects no drops.
pub fn enqueue_named(edit queue: Queue, names: Str, size: Size) {
  for word in names.words() {
    name = Name.from_name(word[..1]) else panic("it's a flow's name")
    id = word[1..].to_int() else panic("it has a number")
    expect queue.enqueue(Packet { flow: name.flow(), size, id }) == 0
  }
}

pub fn names_of(packets: [Packet]) -> Text {
  packets.map(packet => "{Name.all[Int(packet.flow.source_port)].name}{packet.id}").join(" ")
}

pub fn send(edit queue: Queue, most: Size = 100, is_batched: Bool = false) -> Text {
  if is_batched {
    var out = List.filled(most, Packet.blank())
    sent = queue.dequeue_batch(edit out)
    return names_of(out[..sent])
  }

  var packets = List<Packet>()
  while packets.size < most and queue.dequeue() is some(packet) { packets.push(packet) }
  names_of(packets)
}

// The backlog and the deficit of a sender's group.
pub fn group_state(queue: Queue, source: u64) -> (Int, Int) {
  (queue.group_backlog(queue.group_of(source)), queue.group_deficit(queue.group_of(source)))
}

pub fn deficits(queue: Queue, names: [Name]) -> List<Int> {
  names.map(name => queue.deficit(queue.bucket_of(name.flow())))
}

// Senders A and B have a group each, and have sent a packet each. A's turn has ended with both its
// buckets saving up, and B is partway through its own.
pub fn two_groups_under_way() -> Queue {
  var queue = Queue.new(secret_with_groups([0, 1, 2]), no_limit, four_groups)
  enqueue_named(edit queue, "x1 x2", 600)
  enqueue_named(edit queue, "y1", 1500)
  enqueue_named(edit queue, "y2", 300)
  enqueue_named(edit queue, "b1 b2 b3 b4", 400)
  expect send(edit queue, 2) == "x1 b1"
  queue
}
