// Checks that a user might write, proved from the package's claims. They show that those claims are
// enough to build on. No promise in README.md rests on them.

part of proved

// A rota passes this check exactly when it never goes over the cap, however far along.
pub fn is_within_cap(hours: Sequence<Int>, width: Length, cap: Int) -> Bool {
  claim if succeeds {
    result == every far: AnyPosition {
      far.position < 0 or hours_between(hours, far.position, far.position + width) <= cap
    }
  }

  hours.amounts(item => item).heaviest_window(width).total <= cap
}

// A rota passes this check exactly when it has a day off in every stretch of this many days.
pub fn always_rests(hours: Sequence<Int>, days: Length) -> Bool {
  claim if succeeds {
    result == every far: AnyPosition {
      far.position < 0 or any day in far.position..far.position + days { hours.item(day) <= 0 }
    }
  }

  too_long = hours.matches(item => item > 0).first_run(days)
  prove if too_long is :at(start) {
    spec far = AnyPosition { position: start }
    every day in far.position..far.position + days { hours.item(day) > 0 }
  }

  too_long == :never
}
