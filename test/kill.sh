#!/bin/sh
# Kills the built program again and again as it commits and vacuums, and checks what it recovers.
set -eu

confirmed_in_all=0
stored=0
for round in $(seq 1 30); do
  # Commit N gives N to two scripts, so a half-saved commit would show. `idle` never commits.
  awk -v first=$((stored + 1)) 'BEGIN {
    print "idle: begin\nidle: mark ghost ann 1"
    for (n = first; n < first + 1000000; n++) {
      print "t: begin\nt: mark a ann " n "\nt: mark b ann " n "\nt: commit"
      if (n % 5 == 0) print "vacuum"
    }
  }' | "$PROGRAM" db > out 2> err &
  run=$!
  sleep "0.$(printf %03d $((round * 7)))"
  kill -9 "$run"
  wait 2> /dev/null

  confirmed=$(grep -c 'committed as' out || true)
  confirmed_in_all=$((confirmed_in_all + confirmed))
  last_confirmed=$((stored + confirmed))

  # What the killed run reported is already on record, so the log from before it is refused.
  if [ "$confirmed" -gt 0 ] && [ -f older.log ]; then
    rm -rf spoiled && cp -R db spoiled && cp older.log spoiled/marks.log
    code=0
    "$PROGRAM" spoiled < /dev/null 2> err || code=$?
    [ "$code" -eq 3 ]
    grep -Eq "ends at commit $stored, but commit ($last_confirmed|$((last_confirmed + 1))) was" err
  fi

  printf 't: begin\nt: list\nt: abort\n' | "$PROGRAM" db > found
  stored=$(sed -n 's/^t: began after commit //p' found)
  cp db/marks.log older.log

  # The commit that was under way may have been saved without being confirmed.
  if [ "$stored" -ne "$last_confirmed" ] && [ "$stored" -ne $((last_confirmed + 1)) ]; then
    echo "round $round: commit $last_confirmed was confirmed, but the store ends at $stored"
    exit 1
  fi

  if [ "$stored" -eq 0 ]; then
    echo 't: 0 scripts'
  else
    printf 't: 2 scripts\nt: a unfinished ann=%s\nt: b unfinished ann=%s\n' "$stored" "$stored"
  fi > expected
  sed '1d;$d' found | diff expected -
done

[ "$confirmed_in_all" -gt 0 ] || { echo "no run lasted long enough to commit"; exit 1; }
