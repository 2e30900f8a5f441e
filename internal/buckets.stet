// The waiting packets: a doubly linked list for each bucket, in one pool of slots.

part proofs/buckets_specs, proofs/buckets_lemmas

import ./layout { Layout }
import ./memory
import ./packets { Packet }

// Later arrivals have higher numbers.
pub data Entry { packet: Packet, arrival: Int }

// A free slot's `next` is the next free one. The links at the two ends of a list mean nothing.
type Slot { entry: Entry, previous: Size, next: Size }

type Chain { head: Size = 0, tail: Size = 0, packets: Size = 0, bytes: Size = 0 }

// The slots from `first_fresh` on haven't been used. Those before it are in a bucket or the free
// list.
pub type Buckets {
  pub readonly layout: Layout,
  chains: List<Chain>,
  bytes_by_group: List<Int>,
  slots: List<Slot> = [],
  first_fresh: Size = 0,
  first_free: Size = 0,
  free_count: Size = 0,
  pub readonly total_bytes: Size = 0,
  // What each bucket holds, from head to tail, and then the slots that it's in.
  pub readonly lists: ProofOnly<List<List<Entry>>>,
  places: ProofOnly<List<List<Size>>>,
  free_slots: ProofOnly<List<Size>> = proof_only([]),
}
  claim @lists.size == @chains.size and @places.size == @chains.size
  claim @chains.size == @layout.bucket_count and @bytes_by_group.size == @layout.group_count
  claim @first_fresh <= @slots.size
  // No slot is lost.
  claim @first_fresh == @free_count + packets_in(@lists)
  claim @total_bytes == @lists.sum(list => bytes_in(list))
  claim every b in 0..@chains.size { @chains[b].bytes == bytes_in(@lists[b]) }
  claim every g in 0..@layout.group_count {
    @bytes_by_group[g] == bytes_in_group(@lists, @layout, g)
  }
  claim every b in 0..@chains.size {
    @lists[b].size == @chains[b].packets and @places[b].size == @chains[b].packets
  }
  // Each bucket's links go through its places, which hold its entries.
  claim every b in 0..@chains.size {
    every i in 0..@places[b].size {
      @places[b][i] < @first_fresh and @slots[@places[b][i]].entry == @lists[b][i]
    }
  }
  claim every b in 0..@chains.size {
    @places[b].size == 0
      or (@chains[b].head == @places[b][0] and @chains[b].tail == @places[b][@places[b].size - 1])
  }
  claim every b in 0..@chains.size {
    every i in 1..@places[b].size {
      @slots[@places[b][i - 1]].next == @places[b][i]
        and @slots[@places[b][i]].previous == @places[b][i - 1]
    }
  }
  // The free list's links go through the free slots, from the last.
  claim @free_slots.size == @free_count
  claim every i in 0..@free_count { @free_slots[i] < @first_fresh }
  claim @free_count == 0 or @first_free == @free_slots[@free_count - 1]
  claim every i in 1..@free_count { @slots[@free_slots[i]].next == @free_slots[i - 1] }
  // No slot is used twice.
  claim every j in 0..@free_count {
    every i in 0..j { @free_slots[i] != @free_slots[j] }
  }
  claim every b in 0..@chains.size {
    every i in 0..@places[b].size {
      every j in 0..@free_count { @places[b][i] != @free_slots[j] }
    }
  }
  claim every b in 0..@chains.size {
    every c in 0..@chains.size {
      every i in 0..@places[b].size {
        every j in 0..@places[c].size { @places[b][i] != @places[c][j] or (b == c and i == j) }
      }
    }
  }

pub fn Buckets.new(layout: Layout) -> Buckets {
  claim result.layout == layout and result.total_bytes == 0
  claim every list in result.lists { list.size == 0 }

  count = layout.bucket_count
  Buckets {
    layout,
    chains: List.filled(count, Chain {}),
    bytes_by_group: List.filled(layout.group_count, 0),
    lists: proof_only(range_list(0, count).map(_ => List<Entry>())),
    places: proof_only(range_list(0, count).map(_ => List<Size>())),
  }
}

// Makes room for this many packets in all. Nothing else here allocates.
pub fn Buckets.reserve(edit self, capacity: Size) {
  claim @lists == old @lists and @total_bytes == old @total_bytes
  claim @capacity() == max((old self).capacity(), capacity)

  entry = Entry { packet: Packet.blank(), arrival: 0 }
  memory.grow(edit @slots, capacity, Slot { entry, previous: 0, next: 0 })
}

// Uses an empty pool from its start again, so that refilling it doesn't chase a scattered free list
// through memory.
pub fn Buckets.rewind(edit self) {
  proved require every list in @lists { list.size == 0 }
  claim @lists == old @lists and @total_bytes == 0

  @first_fresh = 0
  @free_count = 0
  @free_slots = proof_only([])
}

pub fn Buckets.bytes(self, bucket: Size) -> Size {
  proved require bucket < @lists.size
  claim never panics
  claim result == bytes_in(@lists[bucket])

  @chains[bucket].bytes
}

pub fn Buckets.group_bytes(self, group: Size) -> Size {
  proved require group < @layout.group_count
  claim never panics
  claim result == bytes_in_group(@lists, @layout, group)

  proof group_is_part_of_total(@lists, @layout, group)
  @bytes_by_group[group]
}

pub fn Buckets.packets(self, bucket: Size) -> Size {
  proved require bucket < @lists.size
  claim never panics
  claim result == @lists[bucket].size

  @chains[bucket].packets
}

pub fn Buckets.packet_count(self) -> Size { @first_fresh - @free_count }

pub fn Buckets.is_empty(self, bucket: Size) -> Bool {
  proved require bucket < @lists.size
  claim never panics
  claim result == (@lists[bucket].size == 0)

  @chains[bucket].packets == 0
}

pub fn Buckets.head_size(self, bucket: Size) -> Size {
  // Groups calls this from closures, where a `proved require` would have to hold whatever they had
  // captured. A plain one may run, so it reads the chains, and not the lists that only proofs have.
  require bucket < @chains.size and @chains[bucket].packets > 0
  claim never panics
  claim result == @lists[bucket][0].packet.size

  @slots[@chains[bucket].head].entry.packet.size
}

pub fn Buckets.has_head(self, bucket: Size, entry: Entry) -> Bool {
  proved require bucket < @lists.size
  claim never panics
  claim result == (@lists[bucket].size > 0 and @lists[bucket][0] == entry)

  not @is_empty(bucket) and @slots[@chains[bucket].head].entry == entry
}

pub fn Buckets.push(edit self, bucket: Size, entry: Entry) {
  // There's a slot for it. Unlike a `proved require`, this removes guards from the body, which
  // makes a rotation quicker.
  require @free_count > 0 or @first_fresh < @slots.size
  proved require bucket < @lists.size and @total_bytes + entry.packet.size <= Size.largest()
  claim never panics
  claim @lists == (old @lists).with_item_at(bucket, (old @lists)[bucket] + [entry])
  claim @total_bytes == old @total_bytes + entry.packet.size

  proof group_is_part_of_total(@lists, @layout, @layout.group_of(bucket))
  slot = if @free_count > 0 { @first_free } else { @first_fresh }
  if @free_count > 0 {
    @first_free = @slots[slot].next
    @free_count -= 1
    @free_slots = proof_only(@free_slots[..@free_count])
  } else {
    @first_fresh += 1
  }

  edit chain = @chains[bucket]
  @slots[slot] = Slot { entry, previous: chain.tail, next: 0 }
  if chain.packets == 0 { chain.head = slot } else { @slots[chain.tail].next = slot }
  chain.tail = slot
  chain.packets += 1
  chain.bytes += entry.packet.size
  @bytes_by_group[@layout.group_of(bucket)] += entry.packet.size
  @total_bytes += entry.packet.size
  @lists = proof_only(@lists.with_item_at(bucket, @lists[bucket] + [entry]))
  @places = proof_only(@places.with_item_at(bucket, @places[bucket] + [slot]))
  proof only_its_group_changes(@lists, old @lists, @layout, bucket)
}

pub fn Buckets.pop_head(edit self, bucket: Size) -> Entry {
  // Unlike a `proved require`, this removes guards from the body, which makes a batch quicker.
  require bucket < @chains.size and @chains[bucket].packets > 0
  claim never panics
  claim result == (old @lists)[bucket][0]
  claim @lists == (old @lists).with_item_at(bucket, (old @lists)[bucket][1..])
  claim @total_bytes == old @total_bytes - result.packet.size

  @pop(bucket, :head)
}

pub fn Buckets.pop_tail(edit self, bucket: Size) -> Entry {
  proved require bucket < @lists.size and @lists[bucket].size > 0
  claim never panics
  spec last = (old @lists)[bucket].size - 1
  claim result == (old @lists)[bucket][last]
  claim @lists == (old @lists).with_item_at(bucket, (old @lists)[bucket][..last])
  claim @total_bytes == old @total_bytes - result.packet.size

  @pop(bucket, :tail)
}

type End = head | tail

inline fn Buckets.pop(edit self, bucket: Size, end: End) -> Entry {
  proved require bucket < @lists.size and @lists[bucket].size > 0

  proof group_is_part_of_total(@lists, @layout, @layout.group_of(bucket))
  edit chain = @chains[bucket]
  slot = if end is :head { chain.head } else { chain.tail }
  Slot { entry, previous, next } = @slots[slot]
  if end is :head { chain.head = next } else { chain.tail = previous }
  chain.packets -= 1
  chain.bytes -= entry.packet.size
  @bytes_by_group[@layout.group_of(bucket)] -= entry.packet.size
  @total_bytes -= entry.packet.size

  // The slot is the next to be reused, while it's still in the cache.
  @slots[slot].next = @first_free
  @first_free = slot
  @free_count += 1

  @lists = proof_only(@lists.with_item_at(bucket, without_end(@lists[bucket], end)))
  @places = proof_only(@places.with_item_at(bucket, without_end(@places[bucket], end)))
  @free_slots = proof_only(@free_slots + [slot])
  proof only_its_group_changes(@lists, old @lists, @layout, bucket)
  entry
}
