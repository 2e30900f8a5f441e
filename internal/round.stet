// The buckets that are waiting for a turn, in a ring, and each one's deficit.

import ./packets { BucketCount }

// The links of a bucket that isn't in the round mean nothing, and its deficit is 0.
type Seat { previous: Size = 0, next: Size = 0, deficit: Size = 0 }

// `current` is the bucket whose turn it is, unless the round is empty.
pub type Round { seats: List<Seat>, pub readonly current: Size = 0, pub readonly size: Size = 0 }

pub fn Round.new(count: BucketCount) -> Round { Round { seats: List.filled(count, Seat {}) } }

pub fn Round.deficit(self, bucket: Size) -> Size { @seats[bucket].deficit }

// Puts a bucket that isn't in the round at the back of it.
pub fn Round.join(edit self, bucket: Size, deficit: Size) {
  if @size == 0 {
    @seats[bucket] = Seat { previous: bucket, next: bucket, deficit }
    @current = bucket
  } else {
    last = @seats[@current].previous
    @seats[bucket] = Seat { previous: last, next: @current, deficit }
    @seats[last].next = bucket
    @seats[@current].previous = bucket
  }

  @size += 1
}

// Takes a bucket out of the round. It forfeits its deficit, so that idling earns no burst.
pub fn Round.leave(edit self, bucket: Size) {
  seat = @seats[bucket]
  @seats[seat.previous].next = seat.next
  @seats[seat.next].previous = seat.previous
  @seats[bucket].deficit = 0
  if @current == bucket { @current = seat.next }
  @size -= 1
}

pub fn Round.spend(edit self, bytes: Size) { @seats[@current].deficit -= bytes }

// Sends the current bucket to the back, with the quantum for its next turn.
pub fn Round.end_turn(edit self, quantum: Size) {
  @seats[@current].deficit += quantum
  @current = @seats[@current].next
}
