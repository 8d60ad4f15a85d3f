#!/bin/sh
# Runs README.md's commands for backing up and restoring, just as it shows them.
set -eu

readme=$(cd "$(dirname "$0")/.." && pwd)/README.md

# The first block of commands after these words.
commands() {
  awk -v words="$1" 'index($0, words) { found = 1 }
    inside && /^```/ { exit }
    inside { print }
    found && /^```sh/ { inside = 1 }' "$readme"
}

back_up() { sh -c "$(commands '**To back up,**')"; }
restore() { sh -c "$(commands '**To restore,**')"; }
fail() { echo "$(basename "$PWD"): $1"; exit 1; }

top=$PWD
begin_case() { mkdir -p "$top/$1/out" && cd "$top/$1" && ln -s "$PROGRAM" out/marks; }
put() { printf 't: begin\nt: mark s ann %s\nt: commit\n' "$1" | out/marks data > /dev/null; }
score_in() { printf 't: begin\nt: read s\nt: abort\n' | out/marks "$1" | sed -n 's/.* ann=//p'; }
expect_score() { [ "$(score_in "$1")" = "$2" ] || fail "$1 has '$(score_in "$1")', and not $2"; }

begin_case second-backup
put 1; back_up; put 2; back_up; restore
expect_score data 2

begin_case linked-store
mkdir real && ln -s real data
put 1; back_up; put 2; restore
expect_score data 1
