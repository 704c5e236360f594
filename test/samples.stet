// Numbers and sequences that the tests and the scripts share. This isn't a .tests file, since a
// script couldn't import one.
import endless { Matches, Sequence }

pub const most = Int.max_value()

// Returns a sequence that's true for the first days_on of every size days.
pub fn rota(days_on: Int, size: Int) -> Sequence<Bool> {
  Sequence.new([], List.filled_by(size, day => day < days_on))
}

// Returns a sequence that's true at every multiple of period.
pub fn pulse(period: Int) -> Sequence<Bool> { rota(1, period) }

// Returns the flags that are written with 1 for true and 0 for false.
pub fn flags(lead_in: List<Int>, cycle: List<Int>) -> Sequence<Bool> {
  Sequence.new(lead_in, cycle).map(item => item == 1)
}

// Returns where those flags are true.
pub fn ones(lead_in: List<Int>, cycle: List<Int>) -> Matches {
  flags(lead_in, cycle).matches(flag => flag)
}
