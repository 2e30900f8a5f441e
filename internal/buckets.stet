// The waiting packets: a doubly linked list for each bucket, in one pool of slots.

import ./packets { BucketCount, Packet }

// Later arrivals have higher numbers.
pub data Entry { packet: Packet, arrival: Int }

// A free slot's `next` is the next free one. The links at the two ends of a list mean nothing.
type Slot { entry: Entry, previous: Size, next: Size }

type Chain { head: Size = 0, tail: Size = 0, packets: Size = 0, bytes: Size = 0 }

// When no slot is free, `first_free` is the size of `slots`, which is where the pool grows.
pub type Buckets {
  chains: List<Chain>,
  slots: List<Slot> = [],
  first_free: Size = 0,
  pub readonly total_bytes: Size = 0,
}

pub fn Buckets.new(count: BucketCount) -> Buckets {
  Buckets { chains: List.filled(count, Chain {}) }
}

// Makes room for this many packets in all. Nothing else here allocates.
pub fn Buckets.reserve(edit self, capacity: Size) {
  if capacity <= @slots.size { return }
  @slots.reserve(capacity - @slots.size)
  for slot in @slots.size..capacity {
    entry = Entry { packet: Packet.blank(), arrival: 0 }
    @slots.push(Slot { entry, previous: 0, next: slot + 1 })
  }
}

pub fn Buckets.bytes(self, bucket: Size) -> Size { @chains[bucket].bytes }

pub fn Buckets.is_empty(self, bucket: Size) -> Bool { @chains[bucket].packets == 0 }

pub fn Buckets.head_size(self, bucket: Size) -> Size {
  require not @is_empty(bucket)

  @slots[@chains[bucket].head].entry.packet.size
}

pub fn Buckets.push(edit self, bucket: Size, entry: Entry) {
  require @first_free < @slots.size

  slot = @first_free
  edit chain = @chains[bucket]
  @first_free = @slots[slot].next
  @slots[slot] = Slot { entry, previous: chain.tail, next: 0 }
  if chain.packets == 0 { chain.head = slot } else { @slots[chain.tail].next = slot }
  chain.tail = slot
  chain.packets += 1
  chain.bytes += entry.packet.size
  @total_bytes += entry.packet.size
}

pub fn Buckets.pop_head(edit self, bucket: Size) -> Entry {
  require not @is_empty(bucket)

  slot = @chains[bucket].head
  @chains[bucket].head = @slots[slot].next
  @release(bucket, slot)
}

pub fn Buckets.pop_tail(edit self, bucket: Size) -> Entry {
  require not @is_empty(bucket)

  slot = @chains[bucket].tail
  @chains[bucket].tail = @slots[slot].previous
  @release(bucket, slot)
}

// The slot is the next to be reused, while it's still in the cache.
fn Buckets.release(edit self, bucket: Size, slot: Size) -> Entry {
  entry = @slots[slot].entry
  @slots[slot].next = @first_free
  @first_free = slot
  @chains[bucket].packets -= 1
  @chains[bucket].bytes -= entry.packet.size
  @total_bytes -= entry.packet.size
  entry
}
