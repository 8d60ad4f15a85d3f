#!/bin/sh
# Runs README.md's commands for backing up and restoring, just as it shows them.
set -eu

readme=$(cd "$(dirname "$0")/.." && pwd)/README.md

# The first block of commands after these words.
commands() {
  awk -v words="$1" 'index($0, words) { found = 1 }
    inside && /^```/ { exit }
    inside { print }
    found && /^```sh/ { inside = 1 }' "$readme"
}

back_up() { sh -c "$(commands '**To back up,**')"; }
restore() { sh -c "$(commands '**To restore,**')"; }
fail() { echo "$(basename "$PWD"): $1"; exit 1; }

top=$PWD

# No power is cut here, and a real sync would wait for all that the other scripts are writing.
mkdir quick && printf '#!/bin/sh\n' > quick/sync && chmod +x quick/sync
PATH=$top/quick:$PATH

begin_case() { mkdir -p "$top/$1/out" && cd "$top/$1" && ln -s "$PROGRAM" out/marks; }
put() { printf 't: begin\nt: mark s ann %s\nt: commit\n' "$1" | out/marks data > /dev/null; }
score_in() { printf 't: begin\nt: read s\nt: abort\n' | out/marks "$1" | sed -n 's/.* ann=//p'; }
expect_score() { [ "$(score_in "$1")" = "$2" ] || fail "$1 has '$(score_in "$1")', and not $2"; }

begin_case second-backup
put 1; back_up; put 2; back_up; restore
expect_score data 2

begin_case linked-store
mkdir real && ln -s real data
put 1; back_up; put 2; restore
expect_score data 1

# Begins a case in which the store is a folder, or a link to one.
begin_with() {
  begin_case "$1-$2"
  if [ "$1" = link ]; then mkdir 'a disk' 'a disk/real' && ln -s 'a disk/real' data; fi
}

# With these on the PATH, the Nth call to any of them fails. A failed copy leaves part of a log.
mkdir "$top/faulty"
for tool in cp mv rm mkdir mktemp realpath cmp sync; do
  cat > "$top/faulty/$tool" <<END
#!/bin/sh
echo $tool >> calls
[ "\$(wc -l < calls)" -eq "\$N" ] || exec $(command -v $tool) "\$@"
if [ $tool = cp ] && $(command -v cp) "\$@"; then
  for target; do :; done
  printf marks > "\$target/marks.log"
fi
touch failed
exit 1
END
  chmod +x "$top/faulty/$tool"
done

# Runs the commands with a fault in their Nth call, which has to show. False if they ended first.
meets_fault() {
  rm -f calls failed
  if (export N="$2" PATH="$top/faulty:$PATH"; "$1"); then
    [ ! -e failed ] || fail "$1 hid a failure"
    return 1
  fi
  [ -e failed ] || fail "$1 failed by itself"
}

for kind in folder link; do
  begin_with $kind repeated
  for score in 1 2 3 4; do
    put $score; back_up; put 99; restore
    expect_score data $score
    put 98; restore; restore
    expect_score data $score
    if [ $kind = link ]; then expect_score 'a disk/real' $score; fi
  done

  # A store that's no longer sound doesn't take a sound backup's place, and can be restored.
  for mishap in 'printf marks > data/marks.log' 'cp older data/marks.log' 'rm data/*' \
      'rm -r "$(realpath data)"'; do
    cp data/marks.log older; put 5; back_up; put 99
    eval "$mishap"
    if back_up 2> err || [ ! -s err ]; then fail "a backup didn't fail after: $mishap"; fi
    restore
    expect_score data 5
  done

  # Nor does a backup that's no longer sound take the store's.
  put 6
  for mishap in 'printf marks > backup/marks.log' 'rm backup/*' 'rm -r backup'; do
    eval "$mishap"
    if restore 2> err || [ ! -s err ]; then fail "a restore didn't fail after: $mishap"; fi
    expect_score data 6
  done

  # Wherever a backup fails, the previous one is whole, and it can be run again.
  call=1
  while begin_with $kind backup-fault-$call; put 1; back_up; put 2; back_up; put 3
      cp -R backup previous; meets_fault back_up $call; do
    # It's only moved aside for a copy that's whole.
    if sed '$d' calls | grep -qx mv; then
      diff -r previous backup.old
      if [ -e backup ]; then expect_score backup 3; else expect_score backup.new 3; fi
    else
      diff -r previous backup
    fi
    back_up; put 99; restore
    expect_score data 3
    call=$((call + 1))
  done
  [ $call -gt 1 ] || fail "no backup met a fault"

  # Wherever a restore fails, it leaves the backup alone, and can be run again.
  call=1
  while begin_with $kind restore-fault-$call; put 1; back_up; put 2
      cp -R backup previous; meets_fault restore $call; do
    diff -r previous backup
    restore
    expect_score data 1
    call=$((call + 1))
  done
  [ $call -gt 1 ] || fail "no restore met a fault"
done
