import ./buckets { Entry }
import ./layout { Layout }
import ./packets { Packet }

type Count = Int where 1 <= it <= 9
type Bytes = Int where 1 <= it <= 3  // With so few sizes, buckets often tie.
type Step = grow(u8, Bytes) | shrink(u8) | search

test "a search finds what a scan of every bucket does" (count: Count, steps: List<Step>) {
  var buckets = Buckets.new(Layout.new(count, 1)), longest = Longest.new(count)
  buckets.reserve(steps.size)
  for step in steps + [:search] {
    match step {
      :grow(pick, size) => {
        bucket = Int(pick) % count
        buckets.push(bucket, Entry { packet: Packet { ..Packet.blank(), size }, arrival: 0 })
        longest.raise(bucket, buckets.bytes(bucket))
      }
      :shrink(pick) => {
        bucket = Int(pick) % count
        if not buckets.is_empty(bucket) { _ = buckets.pop_head(bucket) }
      }
      :search => {
        backlogs = List.filled_by(count, bucket => buckets.bytes(bucket))
        expect longest.find(buckets) == backlogs.find(try backlogs.max())
      }
    }
  }
}
