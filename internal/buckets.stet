// The waiting packets: a doubly linked list for each bucket, in one pool of slots.

import ./packets { BucketCount, Packet }

// Later arrivals have higher numbers.
pub data Entry { packet: Packet, arrival: Int }

// A free slot's `next` is the next free one. The links at the two ends of a list mean nothing.
type Slot { entry: Entry, previous: Size, next: Size }

type Chain { head: Size = 0, tail: Size = 0, packets: Size = 0, bytes: Size = 0 }

// The slots from `first_fresh` on haven't been used. Those before it are in a bucket or the free
// list.
pub type Buckets {
  chains: List<Chain>,
  slots: List<Slot> = [],
  first_fresh: Size = 0,
  first_free: Size = 0,
  free_count: Size = 0,
  pub readonly total_bytes: Size = 0,
}

pub fn Buckets.new(count: BucketCount) -> Buckets {
  Buckets { chains: List.filled(count, Chain {}) }
}

// Makes room for this many packets in all. Nothing else here allocates.
pub fn Buckets.reserve(edit self, capacity: Size) {
  entry = Entry { packet: Packet.blank(), arrival: 0 }
  @slots.grow_to(capacity, Slot { entry, previous: 0, next: 0 })
}

// Empties every bucket. The pool is then used from its start again, so that refilling it doesn't
// chase a scattered free list through memory.
pub fn Buckets.clear(edit self) {
  @chains.fill(Chain {})
  @first_fresh = 0
  @free_count = 0
  @total_bytes = 0
}

pub fn Buckets.bytes(self, bucket: Size) -> Size { @chains[bucket].bytes }

pub fn Buckets.is_empty(self, bucket: Size) -> Bool { @chains[bucket].packets == 0 }

pub fn Buckets.head_size(self, bucket: Size) -> Size {
  require not @is_empty(bucket)

  @slots[@chains[bucket].head].entry.packet.size
}

pub fn Buckets.push(edit self, bucket: Size, entry: Entry) {
  require @free_count > 0 or @first_fresh < @slots.size

  slot = if @free_count > 0 { @first_free } else { @first_fresh }
  if @free_count > 0 {
    @first_free = @slots[slot].next
    @free_count -= 1
  } else {
    @first_fresh += 1
  }

  edit chain = @chains[bucket]
  @slots[slot] = Slot { entry, previous: chain.tail, next: 0 }
  if chain.packets == 0 { chain.head = slot } else { @slots[chain.tail].next = slot }
  chain.tail = slot
  chain.packets += 1
  chain.bytes += entry.packet.size
  @total_bytes += entry.packet.size
}

pub fn Buckets.pop_head(edit self, bucket: Size) -> Entry {
  require not @is_empty(bucket)

  slot = @chains[bucket].head
  @chains[bucket].head = @slots[slot].next
  @release(bucket, slot)
}

pub fn Buckets.pop_tail(edit self, bucket: Size) -> Entry {
  require not @is_empty(bucket)

  slot = @chains[bucket].tail
  @chains[bucket].tail = @slots[slot].previous
  @release(bucket, slot)
}

// The slot is the next to be reused, while it's still in the cache.
fn Buckets.release(edit self, bucket: Size, slot: Size) -> Entry {
  entry = @slots[slot].entry
  @slots[slot].next = @first_free
  @first_free = slot
  @free_count += 1
  @chains[bucket].packets -= 1
  @chains[bucket].bytes -= entry.packet.size
  @total_bytes -= entry.packet.size
  entry
}
