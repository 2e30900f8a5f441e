// A download sends three times what a link can carry, beside a call and a game that send little.
// With the first secret, the call shares the download's bucket and suffers with it. A rotation then
// separates them.

import sfq { Flow, Options, Packet, Queue }

const link_bytes_per_tick = 3000
const ticks_per_period = 200

table Sender | port: u16 | packet_size: Size | packets_per_tick: Int {
  download   | 443       | 1500              | 6
  call       | 5004      | 200               | 1
  game       | 3074      | 100               | 2
}

type Tally { sent: Int = 0, dropped: Int = 0, ticks_waited: Int = 0 }

fn flow_of(sender: Sender) -> Flow {
  Flow {
    source: 0x0a00_0001,
    destination: 0x0a00_0002,
    source_port: 50_000,
    destination_port: sender.port,
  }
}

// Runs the link for one period, and returns a tally for each destination port.
fn run_period(edit queue: Queue, start: Int) -> Map<u16, Tally> {
  var tallies = Map<u16, Tally>(), link_credit = 0
  for now in start..start + ticks_per_period {
    for sender in Sender.all {
      for _ in 0..sender.packets_per_tick {
        // The id is the host's to choose. Here it's the time of arrival.
        _ = queue.enqueue(Packet { flow: flow_of(sender), size: sender.packet_size, id: now })
        for drop in queue.last_drops() {
          tallies.get_or_insert(drop.packet.flow.destination_port, Tally {}).dropped += 1
        }
      }
    }

    // A packet that overruns this tick is paid for by the next.
    link_credit = min(link_credit, 0) + link_bytes_per_tick
    while link_credit > 0 and queue.dequeue() is some(packet) {
      link_credit -= packet.size
      edit tally = tallies.get_or_insert(packet.flow.destination_port, Tally {})
      tally.sent += 1
      tally.ticks_waited += now - packet.id
    }
  }

  tallies
}

fn print_period(title: Str, queue: Queue, tallies: Map<u16, Tally>) {
  Console.print("{title.pad_end(18)}  bucket backlog deficit    sent dropped    wait")
  for sender in Sender.all {
    bucket = queue.bucket_of(flow_of(sender))
    tally = tallies.get(sender.port) else Tally {}
    counts = [bucket, queue.backlog(bucket), queue.deficit(bucket), tally.sent, tally.dropped]
    wait = if tally.sent == 0 {
      "-"
    } else {
      (F64(tally.ticks_waited) / F64(tally.sent)).to_fixed(1)
    }

    columns = counts.map(count => "{count}".pad_start(8)).join("")
    Console.print("  {sender.name.pad_end(16)}{columns}{wait.pad_start(8)}")
  }
}

fn main() {
  // Fixed secrets make a run repeatable. Use Random.bytes if the senders might be hostile.
  var queue = Queue.new([22; 16], 60_000, Options { bucket_count: 16 })
  before = run_period(edit queue, 0)
  print_period("Before rotating", queue, before)

  queue.rotate([24; 16])
  after = run_period(edit queue, ticks_per_period)
  print_period("After rotating", queue, after)
}
