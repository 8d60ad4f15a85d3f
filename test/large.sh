#!/bin/sh
# Takes a large exam, of a million scripts, through marking, moderation, a vacuum and a listing.
set -eu
. "$(dirname "$0")/million_scripts"

million_scripts 'ann 61' 'bob 64' 'cat 58' | "$PROGRAM" db > out
[ "$(tail -n 1 out)" = 't: committed as commit 100' ]

# 10,000 transactions are open at once. They only conflict with the one that commits first.
code=0
awk 'BEGIN {
  for (n = 0; n < 10000; n++) print "m" n ": begin\nm" n ": withdraw s" n " bob"
  print "t: begin"
  for (n = 0; n < 1000000; n++) print "t: withdraw s" n " ann"
  print "t: commit\nvacuum"
  for (n = 0; n < 10000; n++) print "m" n ": commit"
  print "vacuum"
}' | "$PROGRAM" db > out || code=$?
[ "$code" -eq 1 ]
[ "$(grep -c 'aborted: write skew' out)" -eq 10000 ]
grep -qx 'vacuum removed 0 versions and kept 5000000' out
[ "$(tail -n 1 out)" = 'vacuum removed 2000000 versions and kept 3000000' ]

printf 't: begin\nt: list\nt: commit\n' | "$PROGRAM" db > out
[ "$(grep -c ' finished bob=64 cat=58$' out)" -eq 1000000 ]
