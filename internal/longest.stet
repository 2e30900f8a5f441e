// Finds the longest bucket without looking at them all.
//
// A tournament tree holds an upper bound on each bucket's backlog. Sending a packet leaves a bound
// true, so dequeuing never touches the tree, and enqueuing only does when a bucket passes its
// bound. A bound that has gone stale is lowered when a search finds it at the top.

import ./buckets { Buckets }
import ./packets { BucketCount, max_bucket_count }

// Node 1 is the root, and node n has the greater rank of nodes 2n and 2n + 1. The second half of
// the list has the leaves, one for each bucket.
pub type Longest { ranks: List<Int> }

// Orders buckets by their bytes, and then with the lowest index on top, in one comparison.
fn rank(bucket: Size, bytes: Size) -> Int {
  bytes * max_bucket_count + (max_bucket_count - 1 - bucket)
}

fn bucket_with(rank: Int) -> Size { max_bucket_count - 1 - rank % max_bucket_count }

pub fn Longest.new(count: BucketCount) -> Longest {
  var ranks = List.filled(2 * count, 0)
  for bucket in 0..count { ranks[count + bucket] = rank(bucket, 0) }
  for node in reverse 1..count { ranks[node] = max(ranks[2 * node], ranks[2 * node + 1]) }
  Longest { ranks }
}

// Has to be called whenever a bucket grows.
pub fn Longest.raise(edit self, bucket: Size, bytes: Size) {
  raised = rank(bucket, bytes)
  var node = @ranks.size / 2 + bucket
  while node >= 1 and @ranks[node] < raised {
    @ranks[node] = raised
    node /= 2
  }
}

// Returns the bucket with the most bytes, or the first of those that tie.
pub fn Longest.find(edit self, buckets: Buckets) -> Size {
  loop {
    bucket = bucket_with(@ranks[1])
    actual = rank(bucket, buckets.bytes(bucket))
    if actual == @ranks[1] { return bucket }
    @lower(bucket, actual)
  }
}

fn Longest.lower(edit self, bucket: Size, lowered: Int) {
  var node = @ranks.size / 2 + bucket, best = lowered
  while node > 1 {
    @ranks[node] = best
    best = max(best, @ranks[node ^ 1])
    node /= 2
  }

  @ranks[1] = best
}
