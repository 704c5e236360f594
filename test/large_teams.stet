// Times headcounts: of large teams, of long cycles, and of large teams in which a few people's
// descriptions are very long.
import endless { CycleTooLong, Sequence, headcount }
import random { Rng }
import ./samples { pulse, rota }
import ./timing { check, timed }

fn check_even_teams() {
  (a, b) = (3163, 3167)
  check("a long working cycle", () => {
    on_duty = headcount([pulse(a), pulse(b), pulse(a).drop(1)], a * b)
    on_duty.cycle.size == a * b and on_duty.cycle.sum() == a + 2 * b
  })

  pattern = rota(20, 28)
  team = List.filled_by(28, days => pattern.drop(days))
  check("a team of 28,000", () => headcount(team.repeat(1000), 28) == Sequence.constant(20_000))
  check("a team of a million", () => {
    headcount(team.repeat(36_000), 28) == Sequence.constant(720_000)
  })
}

// Checks the headcount with the long one listed last, first and in the middle.
fn check_in_each_place(
  name: Str,
  others: List<Sequence<Bool>>,
  long: Sequence<Bool>,
  limit: Size,
  is_right: concurrent fn(Sequence<Int>) -> Bool,
) {
  for place in [others.size, 0, others.size / 2] {
    team = others[..place] + [copy long] + others[place..]
    check("{name}, listed at {place}", () => is_right(headcount(team, limit)))
  }
}

fn check_far_override() {
  lamp = rota(20, 60)
  year = 31_536_000
  lamps = List.filled_by(3000, seconds => lamp.drop(seconds))
  check_in_each_place("a far override", lamps, lamp.override(year, false, year + 1), 60, lit => {
    [0, 20, year, year + 60].map(second => lit.at(second)) == [1001, 1000, 1000, 1001]
      and lit.lead_in.size == year + 1
      and lit.cycle == List.filled(19, 1001) + List.filled(40, 1000) + [1001]
  })
}

fn check_long_cycle() {
  size = 10_000_004
  (pattern, long) = (rota(20, 28), pulse(size))
  others = List.filled_by(5040, days => pattern.drop(days))
  check_in_each_place("a long cycle", others, long, size, on_duty => {
    on_duty.lead_in.is_empty() and on_duty.cycle == [3601] + List.filled(size - 1, 3600)
  })

  _ = headcount(others + [long], size - 1) catch refusal {
    if refusal == CycleTooLong { needed: size, limit: size - 1 } { return }
    fail refusal
  }

  panic("a long cycle wasn't refused")
}

fn check_many_lead_ins() {
  far = 10_000_000
  others = List.filled_by(2000, index => {
    if index % 2 == 0 { rota(1, 2).override(index, false, far) } else { rota(2, 3) }
  })

  long = Sequence.constant(false).override(far, true, far + 1)
  check_in_each_place("many lead-ins", others, long, 6, on_duty => {
    on_duty.items(0, 6) == [1999, 1000, 999, 1000, 1999, 0]
      and on_duty.items(1998, 2004) == [1999, 1000, 1000, 1000, 2000, 0]
      and on_duty.at(far) == 2001
      and on_duty.lead_in.size == far + 1
      and on_duty.cycle == [0, 2000, 1000, 1000, 1000, 2000]
  })
}

fn drawn_person(edit rng: Rng, lead_in_size: Int, cycle_size: Int) -> Sequence<Bool> {
  lead_in = List.filled_by(lead_in_size, _ => rng.below(2) == 1)
  Sequence.new(lead_in, List.filled_by(cycle_size, _ => rng.below(2) == 1))
}

fn time_to_count(team: [Sequence<Bool>], limit: Size) -> Duration {
  start = Clock.monotonic()
  _ = headcount(team, limit)
  Clock.monotonic() - start
}

// Whatever its shape and order, a team takes about as long to count together as its crowd of short
// descriptions and its few long ones take apart.
fn check_drawn_team(seed: u64) {
  var rng = random.new(seed)
  short = 55_440
  period = short * (100 + rng.below(100))

  // The crowd has up to 120 sizes of cycle, and up to 1,000 sizes of lead-in.
  var sizes = List.filled_by(short, index => index + 1).filter(size => short % size == 0)
  rng.shuffle(edit sizes)
  sizes.truncate([1, 10, 120][Int(seed % 3)])
  lead_ins = 1 + rng.below(1000)
  crowd = List.filled_by(1000 + rng.below(2000), index => {
    drawn_person(edit rng, rng.below(lead_ins), sizes[index % sizes.size])
  })

  // The others have a long lead-in, a long cycle or both.
  long_ones = List.filled_by(1 + rng.below(3), _ => {
    far = 2_000_000 + rng.below(3_000_000)
    (lead_in_size, cycle_size) = [(far, short), (0, period), (far, period)][rng.below(3)]
    drawn_person(edit rng, lead_in_size, cycle_size)
  })

  apart = time_to_count(crowd, period) + time_to_count(long_ones, period)
  var team = crowd + long_ones
  rng.shuffle(edit team)
  counts = timed("drawn team {seed}", apart * 4 + 100ms, () => headcount(team, period))

  for _ in 0..1000 {
    position = rng.below([1000, 10_000_000, Int.max_value()][rng.below(3)])
    if counts.at(position) != team.count(flags => flags.at(position)) {
      panic("drawn team {seed} gave a wrong answer at {position}")
    }
  }
}

fn main() {
  for seed in 0..18 { check_drawn_team(u64(seed)) }
  check_even_teams()
  check_far_override()
  check_long_cycle()
  check_many_lead_ins()
}
