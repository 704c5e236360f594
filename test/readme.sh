#!/bin/sh
# Runs each program in README.md as a user would, and checks that it prints what its comments say.
# A comment that follows a call of Console.print is the line that the call prints.
set -eu

package=$PWD
program=$(mktemp -d)
trap 'rm -rf "$program"' EXIT
cd "$program"
stet new . tool empty > /dev/null
stet add "$package" local/endless > report 2>&1 || { cat report; exit 1; }

awk '
  /^```stet/ { file = "example" ++count ".txt"; next }
  /^```/ { file = "" }
  file { print > file }
' "$package/README.md"

for example in example*.txt; do
  cp "$example" src/main.stet
  sed -n 's|.*Console\.print(.*)  // ||p' "$example" > expected
  stet run src/main.stet > printed
  diff expected printed || { echo "README.md's ${example%.txt} prints something else"; exit 1; }
done
