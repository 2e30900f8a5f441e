// Growing a list that may be most of the host's memory. tests/memory.tests measures it.

// Does what `grow_to` does, but where that would double the list's room, this leaves at most an
// eighth to spare. A list that was empty gets none.
pub inline fn grow<T: Copy>(edit items: List<T>, size: Size, filler: T) {
  from filler

  if 0 < items.size < size {
    // The room is the size, rounded up to its top four bits. That makes eight steps for each
    // doubling, so most small growths find their room already there.
    low_bits = max(size.bit_width() - 4, 0)
    rounded = (((size - 1) >> low_bits) + 1) << low_bits
    items.reserve_exact(rounded - items.size)
  }

  items.grow_to(size, filler)
}
