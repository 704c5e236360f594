// Why reducing a description changes none of its items, and leaves nothing more to reduce.

part of endless

// The cycle as it's read from another starting place.
spec fn rotated<T: Exact>(cycle: [T], start: Int) -> [T] {
  require 0 <= start <= cycle.size

  cycle[start..] + cycle[..start]
}

// Where the cycle's items are in a rotated piece of it.
proof fn piece_item<T: Exact>(cycle: [T], size: Int, start: Int, index: Int) {
  require 0 <= start < size <= cycle.size, cycles.has_period(cycle, size), index >= 0
  claim identical(
    cycle[index % cycle.size],
    rotated(cycle[..size], start)[(index + size - start) % size],
  )

  cycles.piece_repeats(cycle, size, index)
}

// A period of the rotated piece would be one of the whole cycle, which has none that's shorter.
proof fn piece_is_shortest<T: Exact>(cycle: [T], size: Int, start: Int) {
  require cycle.size > 0, size == cycles.least_period(cycle), 0 <= start < size

  spec piece = rotated(cycle[..size], start)
  claim cycles.least_period(piece) == size

  spec period = cycles.least_period(piece)
  prove every index in 0..cycle.size {
    identical(cycle[(index + period) % cycle.size], cycle[index])
  } by {
    spec place = index + size - start
    piece_item(cycle, size, start, index)
    piece_item(cycle, size, start, index + period)
    cycles.period_multiplies(piece, period, 1, place)
    prove index % cycle.size == index
  }
}

proof fn piece_has_same_item<T: Exact>(lead_in: [T], cycle: [T], size: Int, position: Int) {
  require cycle.size > 0, size == cycles.least_period(cycle), position >= 0
  claim identical(item_of(lead_in, cycle[..size], position), item_of(lead_in, cycle, position))

  if position >= lead_in.size { cycles.piece_repeats(cycle, size, position - lead_in.size) }
}

// From kept on, the lead-in reads as the cycle does from start, and ends where the cycle ends.
spec fn follows_cycle<T: Exact>(lead_in: [T], cycle: [T], kept: Int, start: Int) -> Bool {
  0 <= kept <= lead_in.size
    and 0 <= start < cycle.size
    and (start + lead_in.size - kept) % cycle.size == 0
    and every position in kept..lead_in.size {
      identical(lead_in[position], cycle[(start + position - kept) % cycle.size])
    }
}

proof fn follows_one_more<T: Exact>(
  lead_in: [T],
  cycle: [T],
  kept: Int,
  start: Int,
  previous: Int,
) {
  require follows_cycle(lead_in, cycle, kept, start), kept > 0
  require previous == if start == 0 { cycle.size - 1 } else { start - 1 }
  require identical(lead_in[kept - 1], cycle[previous])
  claim follows_cycle(lead_in, cycle, kept - 1, previous)
}

proof fn sooner_has_same_item<T: Exact>(
  lead_in: [T],
  cycle: [T],
  kept: Int,
  start: Int,
  position: Int,
) {
  require follows_cycle(lead_in, cycle, kept, start), position >= 0
  claim identical(
    item_of(lead_in[..kept], rotated(cycle, start), position),
    item_of(lead_in, cycle, position),
  )
}
