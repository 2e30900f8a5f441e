// How the buckets form groups, and which of each a flow has.

import ./packets { BucketCount, Flow, Secret, flow_seat, sender_group }

// Each group is a run of `width` buckets. A bucket's seat is its position in its group. The tests
// for one group only save time: it needs no division, and no hash of the sender.
pub type Layout {
  pub readonly bucket_count: BucketCount,
  pub readonly group_count: BucketCount,
  pub readonly width: BucketCount,
}
  claim @group_count * @width == @bucket_count

pub fn Layout.new(bucket_count: BucketCount, group_count: BucketCount) -> Layout {
  require bucket_count % group_count == 0
  claim never panics
  claim result.bucket_count == bucket_count and result.group_count == group_count

  Layout { bucket_count, group_count, width: bucket_count / group_count }
}

pub fn Layout.bucket(self, group: Size, seat: Size) -> Size {
  require group < @group_count and seat < @width
  claim never panics
  claim result < @bucket_count and @group_of(result) == group and @seat_of(result) == seat

  group * @width + seat
}

pub fn Layout.group_of(self, bucket: Size) -> Size {
  require bucket < @bucket_count
  claim never panics
  claim result < @group_count

  if @group_count == 1 { 0 } else { bucket / @width }
}

pub fn Layout.seat_of(self, bucket: Size) -> Size {
  require bucket < @bucket_count
  claim never panics
  claim result < @width and @group_of(bucket) * @width + result == bucket

  if @group_count == 1 { bucket } else { bucket % @width }
}

pub inline fn Layout.bucket_of(self, flow: Flow, secret: Secret) -> Size {
  claim never panics
  claim terminates
  claim result < @bucket_count
  claim @group_of(result) == sender_group(flow.source, secret, @group_count)

  if @group_count == 1 { return flow_seat(flow, secret, @width) }
  @bucket(sender_group(flow.source, secret, @group_count), flow_seat(flow, secret, @width))
}

pub proof fn groups_are_runs(layout: Layout, bucket: Size) {
  require bucket < layout.bucket_count
  claim layout.group_of(bucket) == bucket / layout.width
}
