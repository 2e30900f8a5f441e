type Bucket = Int where 0 <= it < 3
type Step = push(Bucket, u8) | pop_head(Bucket) | pop_tail(Bucket) | empty_and_rewind

test "buckets that share a growing pool behave like separate lists" (steps: List<Step>) {
  var buckets = Buckets.new(Layout.new(3, each(1, 3))), lists = List.filled(3, List<Entry>())
  for arrival, step in steps {
    match step {
      :push(bucket, size) => {
        entry = Entry { packet: Packet { ..Packet.blank(), size }, arrival }
        buckets.reserve(lists.sum(list => list.size) + 1)
        buckets.push(bucket, entry)
        lists[bucket].push(entry)
      }
      :pop_head(bucket) => if not lists[bucket].is_empty() {
        expect buckets.head_size(bucket) == lists[bucket][0].packet.size
        expect buckets.pop_head(bucket) == lists[bucket].remove(0)
      }
      :pop_tail(bucket) => if lists[bucket].pop() is some(entry) {
        expect buckets.pop_tail(bucket) == entry
      }
      :empty_and_rewind => {
        for bucket, list in lists {
          for entry in list { expect buckets.pop_head(bucket) == entry }
        }

        buckets.rewind()
        for edit list in lists { list.clear() }
      }
    }

    for bucket, list in lists {
      expect buckets.is_empty(bucket) == list.is_empty()
      expect buckets.bytes(bucket) == list.sum(entry => entry.packet.size)
    }

    expect buckets.total_bytes == buckets.bytes(0) + buckets.bytes(1) + buckets.bytes(2)
    for group in 0..buckets.layout.group_count {
      whole = buckets.layout.group_count == 1
      expect buckets.group_bytes(group)
        == if whole { buckets.total_bytes } else { buckets.bytes(group) }
    }
  }
}
