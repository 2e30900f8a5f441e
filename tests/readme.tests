// README.md's examples do what it says.

import sfq { Flow, Options, Packet, Queue }

test "the README's first example" {
  var queue = Queue.new([1; 16], 5000), dropped = List<Int>()
  download = Flow { source: 1, destination: 9, source_port: 443, destination_port: 50_000 }
  call = Flow { source: 2, destination: 9, source_port: 5004, destination_port: 50_001 }
  for id, (flow, size) in [(download, 1500), (download, 1500), (download, 1500), (call, 600)] {
    _ = queue.enqueue(Packet { flow, size, id })
    for drop in queue.last_drops() { dropped.push(drop.packet.id) }
  }

  expect dropped == [2]
  queue.rotate([2; 16])
  for id in [0, 3, 1] { expect queue.dequeue()?.id == id }
  expect queue.dequeue() is none
}

test "the README's example of groups" {
  var queue = Queue.new([1; 16], 100_000, Options { bucket_count: 1024, group_count: 64 })
  for id, (source, port) in [(1, 1), (1, 2), (1, 3), (1, 4), (2, 1), (2, 1)] {
    flow = Flow {
      source: u64(source),
      destination: 9,
      source_port: u16(port),
      destination_port: 80,
    }

    _ = queue.enqueue(Packet { flow, size: 1500, id })
  }

  expect queue.group_backlog(queue.group_of(1)) == 6000
  for source in [1, 2, 1, 2, 1, 1] { expect queue.dequeue()?.flow.source == u64(source) }
}

test "the README's example of changing the quantum" {
  var queue = Queue.new([1; 16], 100_000, Options { quantum: 1500 })
  for id, source in [1, 1, 1, 1, 1, 2, 2, 2] {
    flow = Flow { source: u64(source), destination: 9, source_port: 443, destination_port: 80 }
    _ = queue.enqueue(Packet { flow, size: 500, id })
  }

  _ = queue.dequeue()
  queue.set_quantum(500)
  for source in [1, 1, 2, 1, 2, 1, 2] { expect queue.dequeue()?.flow.source == u64(source) }
}
