#!/bin/sh
# Releases a program that makes every call, as a user would. The program has a claim and says
# `must not panic`, so its release proves the package's guards, and the claims on its types, for the
# program's own items. That has to work whatever their == does.
#
# The arguments are two items that differ. By default they're Readings, whose == isn't transitive.
set -eu

first=${1:-'Reading { level: 0.5 }'}
second=${2:-'Reading { level: 1.0 }'}

package=$PWD
program=$(mktemp -d)
trap 'rm -rf "$program"' EXIT
cd "$program"
stet new . tool empty > /dev/null
stet add "$package" local/endless > report 2>&1 || { cat report; exit 1; }

cat > src/main.stet <<END
import local/endless { Position, Sequence, headcount }

must not panic

pub type Reading { level: F64 }

Reading is Equal {
  fn equals(self, other: Reading) -> Bool { (@level - other.level).abs() < 0.1 }
}

data Different {}

fn either<T: Equal + Copy + Owned>(a: T, b: T) -> T {
  if a != b { fail Different {} }
  a
}

fn halved(count: Int) -> Int {
  claim if count >= 0 { result <= count }

  count / 2
}

fn use_every_call<T: Equal + Copy + Owned>(a: T, b: T) {
  given = Sequence<T>.new([b], [a, b, b])
  changes = Map<Position, T>.of_pairs([(1, a)])
  edited = given.drop(1).sample(2).delay(1, b, 9).override(0, a, 9).override_all(changes, 9)
  matches = edited.zip(Sequence.constant(a), 9).matches(pair => pair.0 == pair.1)
  Console.print("{matches.count(0, 10)} {matches.nth(2)} {edited.first_difference(given.drop(1))}")

  if edited.select(edited.map(item => item == a), 9) is :endless(only_a) {
    same = only_a.map(item => either(item, a)).zip_with(only_a, 9, (x, y) => either(x, y))
    found = same.matches(item => either(item, a) == same.at(7))
    Console.print("{halved(found.count(0, 10))} {same.items(0, 3).size}")
  }

  hours = given.amounts(item => if item == a { 12 } else { 1 })
  Console.print("{hours.total(0, 10)} {hours.first_reaching(40)} {hours.rolling_totals(2).cycle}")
  Console.print("{hours.heaviest_window(2).total} {hours.lightest_window(2).position}")

  resting = given.matches(item => item == b)
  Console.print("{resting.first_run(2)} {resting.longest_run() is some(:finite(2, 2))}")

  working = given.map(item => item == a)
  Console.print("{headcount([working, working.drop(1)], 9).items(0, 4)}")
}

fn main() {
  use_every_call($first, $second)
}
END

# A method or a function that's added to the package has to be added above too. This goes by name
# alone, so it can't tell a call from a List's that has the same name, such as map.
declared=$(
  grep -lE '^(pub module|part of endless)$' "$package"/*.stet "$package"/*/*.stet |
    while read -r file; do
      sed -nE 's/^(pub|export) (inline )?fn ([A-Za-z0-9_.]+).*/\3/p' "$file"
    done
)
test -n "$declared"
for call in $declared; do
  case $call in
    *.*) use="\.${call#*.}[<(]" ;;
    *) use="(^|[^A-Za-z0-9_.]|endless\.)$call[<(]" ;;
  esac
  grep -qE "$use" src/main.stet || { echo "use_every_call leaves out $call"; exit 1; }
done

stet release
test "$(out/main)" = "4 at(4) at(1)
5 3
43 at(7) [13, 13, 2]
13 2
at(2) true
[1, 1, 0, 1]"
