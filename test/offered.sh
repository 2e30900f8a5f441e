#!/bin/sh
# Asking the queue is the only way for a host to learn a flow's bucket.
set -eu

mkdir -p tmp
folder=$(mktemp -d tmp/offered.XXXXXX)
trap 'rm -r "$folder"' EXIT

# Whether a host builds, if it prints this expression.
builds() {
  cat > "$folder/main.stet" <<END
import sfq { Flow, Options, Queue }

fn main() {
  queue = Queue.new([1; 16], 1000, Options { group_count: 64 })
  flow = Flow { source: 1, destination: 9, source_port: 1, destination_port: 1 }
  Console.print("{queue.backlog($1)}")
}
END
  stet check "$folder/main.stet"
}

builds 'queue.bucket_of(flow)'
if builds 'flow.bucket([1; 16], 1024)'; then
  echo "a host can ask a flow for its bucket" >&2
  exit 1
fi
