// Steps that the proofs about Buckets use.

part of buckets

proof fn only_its_group_changes(
  now: [List<Entry>],
  before: [List<Entry>],
  layout: Layout,
  bucket: Size,
) {
  require bucket < layout.bucket_count, now.size == layout.bucket_count, before.size == now.size
  require every b in 0..now.size { b == bucket or now[b] == before[b] }

  spec change = bytes_in(now[bucket]) - bytes_in(before[bucket])
  claim every g in 0..layout.group_count {
    bytes_in_group(now, layout, g)
      == bytes_in_group(before, layout, g) + if g == layout.group_of(bucket) { change } else { 0 }
  } by {
    sum_differs_at(
      range_list(0, layout.bucket_count),
      bucket,
      b => share(now, layout, g, b),
      b => share(before, layout, g, b),
    )
  }
}

pub proof fn bucket_is_part_of_group(lists: [List<Entry>], layout: Layout, bucket: Size) {
  require lists.size == layout.bucket_count, bucket < lists.size
  claim bytes_in(lists[bucket]) <= bytes_in_group(lists, layout, layout.group_of(bucket))

  only_its_group_changes(lists, lists.with_item_at(bucket, []), layout, bucket)
}

pub proof fn idle_group_has_no_bytes(lists: [List<Entry>], layout: Layout, group: Int) {
  require lists.size == layout.bucket_count
  require every b in 0..lists.size { layout.group_of(b) != group or lists[b].size == 0 }
  claim bytes_in_group(lists, layout, group) == 0
}

proof fn group_is_part_of_total(lists: [List<Entry>], layout: Layout, group: Int) {
  require lists.size == layout.bucket_count
  claim bytes_in_group(lists, layout, group) <= lists.sum(list => bytes_in(list))
}

pub proof fn bytes_bound_packets(lists: [List<Entry>], smallest: Int) {
  require every list in lists {
    every entry in list { entry.packet.size >= smallest }
  }

  claim packets_in(lists) * smallest <= lists.sum(list => bytes_in(list))

  if lists.last() is some(last) { bytes_bound_packets(lists[..lists.size - 1], smallest) }
}
