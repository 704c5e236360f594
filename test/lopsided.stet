// Takes the headcounts of large teams in which one person's description is very long.
import endless { CycleTooLong, Sequence, headcount }
import random { Rng }
import tasks { Limits, StopReport }
import ./samples { rota }

// Each of these takes well under a second. The rest is room for a slow machine.
const time_limit = 4s

// Returns the team's headcount, and panics if it needs more than this much of the processor.
fn headcount_within(
  time: Duration,
  name: Str,
  team: [Sequence<Bool>],
  limit: Size,
) -> Sequence<Int> {
  start = Clock.monotonic()
  counts = tasks.isolated(
    Limits { cpu: :total(time) },
    f: () => headcount(team, limit),
  ) catch StopReport(_) {
    panic("{name} took over {time}")
  }

  Console.print("{name}: {(Clock.monotonic() - start).ms()} ms of {time.ms()}")
  counts
}

// Checks the headcount with the long one listed last, first and in the middle.
fn check(
  name: Str,
  others: List<Sequence<Bool>>,
  long: Sequence<Bool>,
  limit: Size,
  is_right: fn(Sequence<Int>) -> Bool,
) {
  for place in [others.size, 0, others.size / 2] {
    team = others[..place] + [copy long] + others[place..]
    counts = headcount_within(time_limit, "{name}, listed at {place}", team, limit)
    if not is_right(counts) { panic("{name} gave a wrong answer") }
  }
}

fn check_far_override() {
  lamp = rota(20, 60)
  year = 31_536_000
  lamps = List.filled_by(3000, seconds => lamp.drop(seconds))
  check("a far override", lamps, lamp.override(year, false, year + 1), 60, lit => {
    [0, 20, year, year + 60].map(second => lit.at(second)) == [1001, 1000, 1000, 1001]
      and lit.lead_in.size == year + 1
      and lit.cycle == List.filled(19, 1001) + List.filled(40, 1000) + [1001]
  })
}

fn check_long_cycle() {
  size = 10_000_004
  (pattern, long) = (rota(20, 28), rota(1, size))
  others = List.filled_by(5040, days => pattern.drop(days))
  check("a long cycle", others, long, size, on_duty => {
    on_duty.lead_in.is_empty() and on_duty.cycle == [3601] + List.filled(size - 1, 3600)
  })

  _ = headcount(others + [long], size - 1) catch refusal {
    if refusal == CycleTooLong { needed: size, limit: size - 1 } { return }
    fail refusal
  }

  panic("a long cycle wasn't refused")
}

fn check_many_lead_ins() {
  far = 10_000_000
  others = List.filled_by(2000, index => {
    if index % 2 == 0 { rota(1, 2).override(index, false, far) } else { rota(2, 3) }
  })

  long = Sequence.constant(false).override(far, true, far + 1)
  check("many lead-ins", others, long, 6, on_duty => {
    on_duty.items(0, 6) == [1999, 1000, 999, 1000, 1999, 0]
      and on_duty.items(1998, 2004) == [1999, 1000, 1000, 1000, 2000, 0]
      and on_duty.at(far) == 2001
      and on_duty.lead_in.size == far + 1
      and on_duty.cycle == [0, 2000, 1000, 1000, 1000, 2000]
  })
}

fn drawn_person(edit rng: Rng, lead_in_size: Int, cycle_size: Int) -> Sequence<Bool> {
  lead_in = List.filled_by(lead_in_size, _ => rng.below(2) == 1)
  Sequence.new(lead_in, List.filled_by(cycle_size, _ => rng.below(2) == 1))
}

fn time_to_count(team: [Sequence<Bool>], limit: Size) -> Duration {
  start = Clock.monotonic()
  _ = headcount(team, limit)
  Clock.monotonic() - start
}

// Whatever its shape and order, a team takes about as long to count together as its crowd of short
// descriptions and its few long ones take apart.
fn check_drawn_team(seed: u64) {
  var rng = random.new(seed)
  short = 55_440
  period = short * (100 + rng.below(100))

  // The crowd has up to 120 sizes of cycle, and up to 1,000 sizes of lead-in.
  var sizes = List.filled_by(short, index => index + 1).filter(size => short % size == 0)
  rng.shuffle(edit sizes)
  sizes.truncate([1, 10, 120][Int(seed % 3)])
  lead_ins = 1 + rng.below(1000)
  crowd = List.filled_by(1000 + rng.below(2000), index => {
    drawn_person(edit rng, rng.below(lead_ins), sizes[index % sizes.size])
  })

  // The others have a long lead-in, a long cycle or both.
  long_ones = List.filled_by(1 + rng.below(3), _ => {
    far = 2_000_000 + rng.below(3_000_000)
    (lead_in_size, cycle_size) = [(far, short), (0, period), (far, period)][rng.below(3)]
    drawn_person(edit rng, lead_in_size, cycle_size)
  })

  apart = time_to_count(crowd, period) + time_to_count(long_ones, period)
  var team = crowd + long_ones
  rng.shuffle(edit team)
  counts = headcount_within(apart * 4 + 100ms, "drawn team {seed}", team, period)

  for _ in 0..1000 {
    position = rng.below([1000, 10_000_000, Int.max_value()][rng.below(3)])
    if counts.at(position) != team.count(flags => flags.at(position)) {
      panic("drawn team {seed} gave a wrong answer at {position}")
    }
  }
}

fn main() {
  for seed in 0..18 { check_drawn_team(u64(seed)) }
  check_far_override()
  check_long_cycle()
  check_many_lead_ins()
}
