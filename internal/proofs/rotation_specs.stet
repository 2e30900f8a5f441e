// The terms that the claims in rotation.stet use.

part of rotation

pub spec fn Move.fits(self, layout: Layout) -> Bool {
  @old_group < layout.group_count and @target < layout.bucket_count
}

pub spec fn Move.new_group(self, layout: Layout) -> Size {
  if @target < layout.bucket_count { layout.group_of(@target) } else { 0 }
}

// Whether a move is from its packet's group under one secret, to its bucket under another.
pub spec fn Move.is_between(self, old_secret: Secret, secret: Secret, layout: Layout) -> Bool {
  @old_group == sender_group(@entry.packet.flow.source, old_secret, layout.group_count)
    and @target == layout.bucket_of(@entry.packet.flow, secret)
}

// Whether just the buckets that these moves go to have packets.
pub spec fn target_the_busy_buckets(moves: [Move], lists: [List<Entry>]) -> Bool {
  opaque

  every b in 0..lists.size { (lists[b].size > 0) == moves.any(move => move.target == b) }
}

pub spec fn Oldest.fits(self, layout: Layout) -> Bool {
  @from.size == layout.group_count and @to.size == layout.group_count
}

pub spec fn Oldest.is_found(self, moves: [Move], layout: Layout) -> Bool {
  opaque

  @fits(layout) and every i in 0..moves.size { @covers(moves, i, layout) }
}

// Whether each of a move's two groups names a move of its own, that's no later than this one.
spec fn Oldest.covers(self, moves: [Move], at: Int, layout: Layout) -> Bool {
  move = moves.get(at) else return false
  if not (move.fits(layout) and @fits(layout)) { return false }
  (from, to) = (@from[move.old_group], @to[move.new_group(layout)])
  from <= at
    and moves[from].old_group == move.old_group
    and to <= at
    and moves[to].new_group(layout) == move.new_group(layout)
}

// The old group of a new group's oldest packet.
pub spec fn Oldest.origin(self, group: Size, moves: [Move]) -> Size? {
  moves.get(try @to.get(group))?.old_group
}

pub spec fn entries_for(moves: [Move], bucket: Int) -> [Entry] {
  moves.filter(move => move.target == bucket).map(move => move.entry)
}

pub spec fn bytes_moved(moves: [Move]) -> Int { moves.sum(move => move.entry.packet.size) }

pub spec fn times_moved(moves: [Move], entry: Entry) -> Int {
  moves.count(move => move.entry == entry)
}

// Whether a turn is this bucket's, with its deficit and its head packet.
pub spec fn Turn.is_of(
  self,
  bucket: Size,
  layout: Layout,
  bucket_rounds: [Round],
  lists: [List<Entry>],
) -> Bool {
  bucket < layout.bucket_count
    and @head.old_group == layout.group_of(bucket)
    and @seat == layout.seat_of(bucket)
    and bucket_rounds.get(@head.old_group) is some(round)
    and round.deficits().get(@seat) == @deficit
    and lists.get(bucket)?.first() == @head.entry
}

// Whether this lists just the buckets that have packets, each once.
pub spec fn lists_busy_buckets(order: [Size], lists: [List<Entry>]) -> Bool {
  (every b in order { b < lists.size and lists[b].size > 0 })
    and (every b in 0..lists.size { lists[b].size == 0 or order.has(b) })
    and every j in 0..order.size {
      every i in 0..j { order[i] != order[j] }
    }
}
