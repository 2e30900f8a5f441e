// README.md's examples do what it says.

import sfq { Flow, Options, Packet, Queue }

test "the README's example of groups" {
  var queue = Queue.new([1; 16], 100_000, Options { bucket_count: 1024, group_count: 64 })
  for id, (source, port) in [(1, 1), (1, 2), (1, 3), (1, 4), (2, 1), (2, 1)] {
    flow = Flow {
      source: u64(source),
      destination: 9,
      source_port: u16(port),
      destination_port: 80,
    }

    _ = queue.enqueue(Packet { flow, size: 1500, id })
  }

  expect queue.group_backlog(queue.group_of(1)) == 6000
  for source in [1, 2, 1, 2, 1, 1] { expect queue.dequeue()?.flow.source == u64(source) }
}

test "the README's example of changing the quantum" {
  var queue = Queue.new([1; 16], 100_000, Options { quantum: 1500 })
  for id, source in [1, 1, 1, 1, 1, 2, 2, 2] {
    flow = Flow { source: u64(source), destination: 9, source_port: 443, destination_port: 80 }
    _ = queue.enqueue(Packet { flow, size: 500, id })
  }

  _ = queue.dequeue()
  queue.set_quantum(500)
  for source in [1, 1, 2, 1, 2, 1, 2] { expect queue.dequeue()?.flow.source == u64(source) }
}
