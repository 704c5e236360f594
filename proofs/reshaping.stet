// Why one working cycle of a result is enough to give all of its items.

part of endless

// The cycle that's read from a position after the lead-in gives all the items from there on.
proof fn continues_from<T: Exact>(lead_in: [T], cycle: [T], start: Int, index: Int) {
  require cycle.size > 0, lead_in.size <= start, index >= 0
  claim identical(
    rotated(cycle, (start - lead_in.size) % cycle.size)[index % cycle.size],
    item_of(lead_in, cycle, start + index),
  )

  rotated_item(cycle, (start - lead_in.size) % cycle.size, index)
  arithmetic.add_remainder(index, start - lead_in.size, cycle.size)
}

// The samples before this number are in the lead-in, and the rest are in the cycle.
proof fn samples_leave_lead_in(lead_in_size: Int, step: Int, samples: Int, sample: Int) {
  require lead_in_size >= 0, step > 0, samples == (lead_in_size + step - 1) / step, sample >= 0
  claim sample * step >= 0 and (sample < samples) == (sample * step < lead_in_size)

  mul_nonnegative(sample, step)
  quotient_bound(lead_in_size + step - 1, step, sample + 1)
}

// Once the steps add up to whole turns of the cycle, the samples repeat.
proof fn samples_repeat(first: Int, step: Int, size: Int, common: Int, index: Int) {
  require first >= 0, step > 0, size > 0, common > 0, index >= 0
  require size % common == 0, step % common == 0

  spec period = size / common
  claim period > 0 and (first + index % period * step) % size == (first + index * step) % size

  prove size == period * common and step == step / common * common
  prove period > 0
  multiply_both_sides(size, period * common, step / common)
  multiply_both_sides(step, step / common * common, period)
  prove period * step == step / common * size
  multiply_both_sides(period * step, step / common * size, index / period)
  multiply_both_sides(index, index / period * period + index % period, step)
  mul_nonnegative(index / period, step / common)
  mul_nonnegative(index % period, step)
  arithmetic.add_multiple(first + index % period * step, index / period * (step / common), size)
}
