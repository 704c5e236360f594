// Why a working cycle gives all of a combination's items.

part of endless

// After the lead-in, any multiple of the cycle's size serves as a cycle.
proof fn folds_back<T: Exact>(lead_in: [T], cycle: [T], start: Int, period: Int, position: Int) {
  require cycle.size > 0, lead_in.size <= start <= position, period > 0, period % cycle.size == 0
  claim identical(
    item_of(lead_in, cycle, start + (position - start) % period),
    item_of(lead_in, cycle, position),
  )
}
