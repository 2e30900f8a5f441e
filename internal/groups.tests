import ./packets { Packet }

// Three groups of two buckets, with a quantum of 10. A (bucket, size) gives a bucket one packet.
fn groups_with(heads: [(Int, Int)]) -> (Groups, Buckets) {
  layout = Layout.new(6, 3)
  var groups = Groups.new(layout, 10, 1 << 40), buckets = Buckets.new(layout)
  buckets.reserve(heads.size)
  for arrival, (bucket, size) in heads {
    buckets.push(bucket, Entry { packet: Packet { ..Packet.blank(), size }, arrival })
    groups.join(bucket)
  }

  (groups, buckets)
}

test "a group joins with its first bucket, and forfeits its deficit with its last" {
  var (groups, _) = groups_with([(5, 1), (0, 1), (4, 1)])
  expect groups.group_round.order() == [2, 0] and groups.current() == 5
  groups.spend(3)
  expect groups.deficit(5) == 7 and groups.group_round.deficit(2) == 7

  groups.leave(5)
  expect groups.current() == 4 and groups.deficit(4) == 10 and groups.allowance() == 7
  groups.leave(4)
  expect groups.group_round.order() == [0] and groups.group_round.deficit(2) == 0
}

test "a group's buckets stand still until its turn comes" {
  var (groups, buckets) = groups_with([(0, 25), (1, 15), (2, 10), (4, 25)])
  groups.end_spent_turns(buckets)
  expect groups.current() == 2 and groups.group_round.order() == [1, 2, 0]
  expect [0, 1, 2, 4].map(bucket => groups.deficit(bucket)) == [30, 20, 10, 10]
  expect [0, 1, 2].map(group => groups.group_round.deficit(group)) == [20, 10, 10]
}

test "a packet of very many quanta takes only a few laps of either round" {
  var (groups, buckets) = groups_with([(0, 1 << 40), (3, 1 << 40), (2, 10_000_000_000)])
  groups.end_spent_turns(buckets)
  expect groups.current() == 2 and groups.allowance() == 10_000_000_000
  expect groups.group_round.deficit(0) == 10_000_000_010 and groups.deficit(3) == 10_000_000_010
}

type PacketSize = Int where 1 <= it <= 35
type Bucket = Int where 0 <= it < 6

test "trying the quick way first ends where going around alone does" (
  sizes: [PacketSize; 6],
  busy: List<Bucket>,
) {
  heads = Set.of(busy).keys().map(bucket => (Int(bucket), Int(sizes[bucket])))
  var (groups, buckets) = groups_with(heads)
  var slow = copy groups
  if heads.is_empty() { return }

  // No packet is removed, so each bucket has the same head packet every time.
  for _ in 0..20 {
    groups.end_spent_turns(buckets)
    slow.go_around(buckets)
    expect groups.order() == slow.order()
    for bucket in 0..6 { expect groups.deficit(bucket) == slow.deficit(bucket) }
    for group in 0..3 {
      expect groups.group_round.deficit(group) == slow.group_round.deficit(group)
    }

    size = sizes[groups.current()]
    groups.spend(size)
    slow.spend(size)
  }
}
