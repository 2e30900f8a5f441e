// The terms that the claims about Buckets use.

part of buckets

pub spec fn bytes_in(entries: [Entry]) -> Int { entries.sum(entry => entry.packet.size) }

pub spec fn bytes_in_group(lists: [List<Entry>], layout: Layout, group: Int) -> Int {
  opaque

  claim result >= 0

  range_list(0, layout.bucket_count).sum(b => share(lists, layout, group, b))
}

// What a bucket adds to a group's bytes.
spec fn share(lists: [List<Entry>], layout: Layout, group: Int, bucket: Int) -> Int {
  claim result >= 0

  list = lists.get(bucket) else return 0
  if bucket < layout.bucket_count and layout.group_of(bucket) == group { bytes_in(list) } else { 0 }
}

pub spec fn packets_in(lists: [List<Entry>]) -> Int {
  claim result >= 0

  lists.sum(list => list.size)
}

pub spec fn Buckets.capacity(self) -> Int { @slots.size }

pub spec fn copies(lists: [List<Entry>], entry: Entry) -> Int {
  lists.sum(list => list.count_of(entry))
}

pub spec fn is_in_arrival_order(entries: [Entry]) -> Bool {
  every j in 0..entries.size {
    every i in 0..j { entries[i].arrival <= entries[j].arrival }
  }
}

spec fn without_end<T: Exact>(items: [T], end: End) -> [T] {
  require items.size > 0

  if end is :head { items[1..] } else { items[..items.size - 1] }
}

// The buckets as `pop_head` would leave them. Only claims use this.
pub fn Buckets.without_head(self, bucket: Size) -> Buckets {
  require bucket < @chains.size and @chains[bucket].packets > 0
  claim never panics

  var rest = copy self
  _ = rest.pop_head(bucket)
  rest
}
