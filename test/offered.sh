#!/bin/sh
# Hosts are offered just the calls that are meant for them, so asking the queue is the only way to
# learn a flow's bucket.
set -eu

mkdir -p tmp
folder=$(mktemp -d tmp/offered.XXXXXX)
trap 'rm -r "$folder"' EXIT

# A pub method of an exported type reaches hosts even from internal/, so this lists every call
# that they're meant to have.
stet doc sfq.stet --quiet |
  sed -n 's/^pub .*fn \([A-Za-z0-9_.]*\).*/\1/p' | LC_ALL=C sort > "$folder/calls"
diff - "$folder/calls" <<END
Packet.blank
Queue.backlog
Queue.bucket_of
Queue.deficit
Queue.dequeue
Queue.dequeue_batch
Queue.enqueue
Queue.group_backlog
Queue.group_deficit
Queue.group_of
Queue.last_drops
Queue.new
Queue.rotate
Queue.set_limit
Queue.set_quantum
Queue.total_bytes
END

# Whether a host builds, if it prints this expression.
builds() {
  cat > "$folder/main.stet" <<END
import sfq { Flow, Options, Queue }

fn main() {
  queue = Queue.new([1; 16], 1000, Options { group_count: 64 })
  flow = Flow { source: 1, destination: 9, source_port: 1, destination_port: 1 }
  Console.print("{queue.backlog($1)}")
}
END
  stet check "$folder/main.stet"
}

builds 'queue.bucket_of(flow)'
if builds 'flow.bucket([1; 16], 1024)'; then
  echo "a host can ask a flow for its bucket" >&2
  exit 1
fi
