#!/bin/sh
# Adds the package to a new program, as a user would. That proves the claims that rule out panics
# for any closure, which `stet prove` here doesn't, and tells the user of anything that's left.
set -eu

package=$PWD
program=$(mktemp -d)
trap 'rm -rf "$program"' EXIT
cd "$program"
stet new . tool empty > /dev/null

stet add "$package" local/endless > report 2>&1 || { cat report; exit 1; }
if grep -Ei 'unproved|not proved|could panic|may not terminate' report; then exit 1; fi

# Most claims don't hold of floats, and a program that has no need of them mustn't be held to them.
# Nor may it be refused because its own closure could panic.
cat > src/main.stet <<'END'
import local/endless { Sequence }

fn main() {
  levels = Sequence<F64>.new([0.25], [0.5, 1.0])
  percents = levels.map(level => (level * 100.0).to_int() else panic("not a number"))
  Console.print("{percents.items(0, 4)}")
}
END
stet prove
stet release
test "$(out/main)" = "[25, 50, 100, 50]"
