#!/bin/sh
# Takes a million scripts through disputes, decisions, a vacuum and their results.
set -eu
. "$(dirname "$0")/million_scripts"

million_scripts 'bob 64' 'cat 58' | "$PROGRAM" db > out

# Every script is disputed. Half are decided while another transaction has listed the disputes.
code=0
awk 'BEGIN {
  print "q: begin\nq: tolerance 5\nq: disputes\nm: begin"
  for (n = 0; n < 1000000; n += 2) print "m: decide s" n " dev 60"
  print "m: commit\nq: commit\nt: begin\nt: tolerance 6\nt: commit\nvacuum"
}' | "$PROGRAM" db > out || code=$?
[ "$code" -eq 1 ]
[ "$(grep -c ' disputed bob=64 cat=58$' out)" -eq 1000000 ]
grep -q '^q: aborted: stale read: `disputes` .* and 499997 more records changed$' out
[ "$(tail -n 1 out)" = 'vacuum removed 0 versions and kept 3500001' ]

printf 't: begin\nt: results\nt: commit\n' | "$PROGRAM" db > out
[ "$(grep -c ' decided 60 by dev$' out)" -eq 500000 ]
[ "$(grep -c ' agreed 61$' out)" -eq 500000 ]
