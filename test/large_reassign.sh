#!/bin/sh
# Puts right a name that was mistyped on a million finished scripts, with a snapshot open.
set -eu
. "$(dirname "$0")/million_scripts"

{
  million_scripts 'anm N' 'bob 64'
  awk 'BEGIN {
    print "old: begin\nt: begin"
    for (n = 0; n < 1000000; n++) print "t: reassign s" n " anm ann"
    print "t: commit\nvacuum\nold: read s7\nold: commit\nvacuum"
  }'
} | "$PROGRAM" db > out
grep -qx 'old: s7 finished anm=7 bob=64' out
[ "$(tail -n 1 out)" = 'vacuum removed 2000000 versions and kept 3000000' ]

printf 't: begin\nt: list\nt: commit\n' | "$PROGRAM" db > out
[ "$(awk '$0 == "t: " $2 " finished ann=" substr($2, 2) " bob=64"' out | wc -l)" -eq 1000000 ]
