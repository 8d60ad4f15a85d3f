#!/bin/sh
# Runs README.md's examples just as it shows them, and compares all that they print.
set -eu

readme=$(cd "$(dirname "$0")/.." && pwd)/README.md
mkdir out && ln -s "$PROGRAM" out/marks

# Runs the example that uses this store, which has to exit with this code.
expect_example() {
  awk -v start="out/marks $1 <<" 'index($0, start) == 1 { file = "commands"; found = 1 }
    file == "expected" && /^```/ { exit }
    /^```/ { file = "" }
    file { print > file }
    found && /^```text/ { file = "expected" }' "$readme"

  code=0
  sh commands > printed || code=$?
  diff expected printed
  [ "$code" -eq "$2" ]
  rm commands expected
}

expect_example exam 0
expect_example skew 1
