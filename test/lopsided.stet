// Takes the headcounts of large teams in which one person's description is very long.
import endless { CycleTooLong, Sequence, headcount }
import tasks { Limits, StopReport }

// Each of these takes well under a second. The rest is room for a slow machine.
const time_limit = 4s

fn rota(days_on: Int, size: Int) -> Sequence<Bool> {
  Sequence.new([], List.filled_by(size, day => day < days_on))
}

// Checks the headcount with the long one listed last, first and in the middle.
fn check(
  name: Str,
  others: List<Sequence<Bool>>,
  long: Sequence<Bool>,
  limit: Size,
  is_right: fn(Sequence<Int>) -> Bool,
) {
  for place in [others.size, 0, others.size / 2] {
    team = others[..place] + [copy long] + others[place..]
    start = Clock.monotonic()
    counts = tasks.isolated(
      Limits { cpu: :total(time_limit) },
      f: () => headcount(team, limit),
    ) catch StopReport(_) {
      panic("{name} took over {time_limit}")
    }

    Console.print("{name}, listed at {place}: {(Clock.monotonic() - start).ms()} ms")
    if not is_right(counts) { panic("{name} gave a wrong answer") }
  }
}

fn check_far_override() {
  lamp = rota(20, 60)
  year = 31_536_000
  lamps = List.filled_by(3000, seconds => lamp.drop(seconds))
  check("a far override", lamps, lamp.override(year, false, year + 1), 60, lit => {
    [0, 20, year, year + 60].map(second => lit.at(second)) == [1001, 1000, 1000, 1001]
      and lit.lead_in.size == year + 1
      and lit.cycle == List.filled(19, 1001) + List.filled(40, 1000) + [1001]
  })
}

fn check_long_cycle() {
  size = 10_000_004
  (pattern, long) = (rota(20, 28), rota(1, size))
  others = List.filled_by(5040, days => pattern.drop(days))
  check("a long cycle", others, long, size, on_duty => {
    on_duty.lead_in.is_empty() and on_duty.cycle == [3601] + List.filled(size - 1, 3600)
  })

  _ = headcount(others + [long], size - 1) catch refusal {
    if refusal == CycleTooLong { needed: size, limit: size - 1 } { return }
    fail refusal
  }

  panic("a long cycle wasn't refused")
}

fn check_many_lead_ins() {
  far = 10_000_000
  others = List.filled_by(2000, index => {
    if index % 2 == 0 { rota(1, 2).override(index, false, far) } else { rota(2, 3) }
  })

  long = Sequence.constant(false).override(far, true, far + 1)
  check("many lead-ins", others, long, 6, on_duty => {
    on_duty.items(0, 6) == [1999, 1000, 999, 1000, 1999, 0]
      and on_duty.items(1998, 2004) == [1999, 1000, 1000, 1000, 2000, 0]
      and on_duty.at(far) == 2001
      and on_duty.lead_in.size == far + 1
      and on_duty.cycle == [0, 2000, 1000, 1000, 1000, 2000]
  })
}

fn main() {
  check_far_override()
  check_long_cycle()
  check_many_lead_ins()
}
