// Finds the longest bucket without looking at them all.
//
// A tournament tree holds an upper bound on each bucket's backlog. Sending a packet leaves a bound
// true, so dequeuing never touches the tree, and enqueuing only does when a bucket passes its
// bound. A bound that has gone stale is lowered when a search finds it at the top. So the first
// search after a long while may lower every bucket's. Lowering one as its bucket empties would end
// that pause, but would make a packet about half as slow again.

import ./buckets { Buckets, bytes_in }
import ./packets { BucketCount, max_bucket_count }

// Node 1 is the root, and node n has the greater rank of nodes 2n and 2n + 1. The second half of
// the list has the leaves, one for each bucket.
pub type Longest { ranks: List<Int> }
  claim 2 <= @ranks.size <= 2 * max_bucket_count and @ranks.size % 2 == 0
  claim every node in 2..@ranks.size { @ranks[node] <= @ranks[node / 2] }
  claim every node in 1..@ranks.size / 2 { is_from_child(@ranks, node) }
  claim every b in 0..@ranks.size / 2 { is_rank_of(@ranks[@ranks.size / 2 + b], b) }

// A rank holds a bucket's bytes above the 20 bits of its index. With more bytes than this, it might
// not fit in an Int.
pub const max_backlog = 1 << 42

// Orders buckets by their bytes, and then with the lowest index on top, in one comparison.
fn rank(bucket: Size, bytes: Size) -> Int {
  bytes * max_bucket_count + (max_bucket_count - 1 - bucket)
}

fn bucket_with(rank: Int) -> Size { max_bucket_count - 1 - rank % max_bucket_count }

pub fn Longest.new(count: BucketCount) -> Longest {
  claim result.count() == count
  claim every bucket in 0..count { result.covers(bucket, 0) }
  claim never panics

  var ranks = List.filled(2 * count, 0)
  for bucket in 0..count { ranks[count + bucket] = rank(bucket, 0) }
  for node in reverse 1..count { ranks[node] = max(ranks[2 * node], ranks[2 * node + 1]) }

  Longest { ranks }
}

// Has to be called whenever a bucket grows.
pub fn Longest.raise(edit self, bucket: Size, bytes: Size) {
  proved require bucket < @count() and bytes <= max_backlog
  claim never panics
  claim terminates
  claim @count() == (old self).count() and @covers(bucket, bytes)
  claim every b in 0..@count() {
    every n: Int {
      if (old self).covers(b, n) { @covers(b, n) }
    }
  }

  raised = rank(bucket, bytes)
  var node = @ranks.size / 2 + bucket
  while node >= 1 and @ranks[node] < raised {
    // No rank falls, so every other bucket's bound stays true.
    invariant every n in 0..@ranks.size { @ranks[n] >= (old @ranks)[n] }
    invariant node == @count() + bucket or @ranks[@count() + bucket] >= raised
    invariant every child in 2..@ranks.size {
      @ranks[child] <= @ranks[child / 2] or (child / 2 == node and @ranks[child] <= raised)
    }

    // Only the node that's about to be raised may have a rank that neither child has.
    invariant every n in 1..@count() { n == node or is_from_child(@ranks, n) }
    invariant node == 0
      or node == @count() + bucket
      or (node < @count() and (@ranks[2 * node] == raised or @ranks[2 * node + 1] == raised))

    @ranks[node] = raised
    node /= 2
  }
}

// Returns the bucket with the most bytes, or the first of those that tie.
pub fn Longest.find(edit self, buckets: Buckets) -> Size {
  proved require @covers_all(buckets) and buckets.total_bytes <= max_backlog
  claim never panics
  claim terminates
  claim @covers_all(buckets) and result < buckets.lists.size
  claim every list in buckets.lists { bytes_in(list) <= bytes_in(buckets.lists[result]) }
  claim every b in 0..result { bytes_in(buckets.lists[b]) < bytes_in(buckets.lists[result]) }

  loop {
    decreases @ranks[@count()..].sum()

    proof has_leaf(self, 1)
    prove every node in 1..@ranks.size { @ranks[node] <= @ranks[1] }
    bucket = bucket_with(@ranks[1])
    actual = rank(bucket, buckets.bytes(bucket))
    if actual == @ranks[1] { return bucket }
    @lower(bucket, actual)
  }
}

fn Longest.lower(edit self, bucket: Size, lowered: Int) {
  proved require bucket < @count() and is_rank_of(lowered, bucket)
  claim never panics
  claim terminates
  claim @ranks[@count()..] == (old @ranks)[@count()..].with_item_at(bucket, lowered)
  claim @ranks.size == old @ranks.size
  claim every b in 0..@count() {
    @ranks[@count() + b] == if b == bucket { lowered } else { (old @ranks)[@count() + b] }
  }

  var node = @ranks.size / 2 + bucket, best = lowered
  while node > 1 {
    invariant node < @count() or (node == @count() + bucket and best == lowered)
    invariant every b in 0..@count() {
      @ranks[@count() + b]
        == if b == bucket and node < @count() { lowered } else { (old @ranks)[@count() + b] }
    }

    invariant every child in 2..@ranks.size {
      @ranks[child] <= if child / 2 == node { best } else { @ranks[child / 2] }
    }

    invariant every n in 1..@count() { n == node or is_from_child(@ranks, n) }
    invariant node >= @count() or best == @ranks[2 * node] or best == @ranks[2 * node + 1]

    @ranks[node] = best
    best = max(best, @ranks[node ^ 1])
    node /= 2
  }

  @ranks[1] = best
}

spec fn is_from_child(ranks: [Int], node: Int) -> Bool {
  0 <= node
    and 2 * node + 1 < ranks.size
    and (ranks[node] == ranks[2 * node] or ranks[node] == ranks[2 * node + 1])
}

spec fn is_rank_of(rank: Int, bucket: Int) -> Bool {
  rank >= 0 and rank % max_bucket_count == max_bucket_count - 1 - bucket
}

// Whether the tree has a true bound for a bucket with this many bytes.
pub spec fn Longest.covers(self, bucket: Int, bytes: Int) -> Bool {
  0 <= bucket < @count()
    and @ranks[@count() + bucket] >= bytes * max_bucket_count + (max_bucket_count - 1 - bucket)
}

pub spec fn Longest.count(self) -> Int { @ranks.size / 2 }

pub spec fn Longest.covers_all(self, buckets: Buckets) -> Bool {
  @count() == buckets.lists.size
    and every b in 0..buckets.lists.size { @covers(b, bytes_in(buckets.lists[b])) }
}

// A node's rank is that of the leaf for the bucket that it names.
proof fn has_leaf(tree: Longest, node: Int) {
  require 1 <= node < tree.ranks.size
  decreases tree.ranks.size - node

  spec bucket = max_bucket_count - 1 - tree.ranks[node] % max_bucket_count
  claim tree.ranks[node] >= 0
    and bucket < tree.count()
    and tree.ranks[node] == tree.ranks[tree.count() + bucket]

  if node < tree.count() {
    has_leaf(tree, 2 * node)
    has_leaf(tree, 2 * node + 1)
  }
}
