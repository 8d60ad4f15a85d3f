# marks

A crash-safe, multiversion store for exam marks. It runs interleaved transactions, each on its own
snapshot, and aborts one side of any write skew, so a finished script always keeps marks from two
different markers.

## Running it

Build it with `stet release -o out/marks`. `marks STORE [FILE]` opens or creates the store in the
folder STORE, and answers each line of FILE, or of standard input, as it arrives. Here two
moderators each withdraw a different one of a script's three marks:

```sh
out/marks data <<'END'
t: begin
t: mark s1 ann 61
t: mark s1 bob 64
t: mark s1 cat 58
t: finish s1
t: commit
m1: begin
m2: begin
m1: withdraw s1 ann
m2: withdraw s1 bob
m1: commit
m2: commit
vacuum
END
```

The output ends with:

```text
m1: committed as commit 2
m2: aborted: write skew: `withdraw s1 bob` would leave a finished script with fewer than two markers, because commit 2 withdrew ann's mark for s1
vacuum removed 2 versions and kept 3
```

| Line | What it does |
|-|-|
| `T: begin` | Opens a transaction called T, on a snapshot of all that's committed |
| `T: mark SCRIPT MARKER SCORE` | Gives or changes a mark |
| `T: withdraw SCRIPT MARKER` | Withdraws a mark, unless a finished script would be left with one marker |
| `T: finish SCRIPT` | Finishes a script, if it has marks from two markers |
| `T: read SCRIPT` | Shows a script's marks, and whether it's finished |
| `T: list` | Shows every script that has marks |
| `T: commit` | Commits, or aborts and says why. After an abort, begin again to retry |
| `T: abort` | Gives the transaction up |
| `vacuum` | Reclaims the versions that no open or future snapshot can read |

Names are single words. Blank lines, and lines that start with `#`, are skipped.

| Exit code | Meaning |
|-|-|
| 0 | Everything that was asked for was done |
| 1 | A step was refused, or a transaction was aborted by a conflict or left open |
| 2 | The arguments or a line made no sense, or the input couldn't be read. The run stops there |
| 3 | The store is in use or damaged, or the disk or the output failed. The run stops there |

## How it works

- **Versions.** Each marker's mark on a script is a record with its own list of versions. A
  transaction's writes stay private until it commits.
- **Conflicts.** At commit, the transaction's steps are run again on the latest marks. It commits
  only if every step gets the same answer, so it behaves as if it had run alone at that moment. One
  that wrote nothing always commits, as of the moment when it began.
- **The file.** STORE/marks.log has the store as the last vacuum left it, and then a checksummed
  frame for each commit. Recovery replays it and cuts off a torn last frame. A vacuum replaces the
  file atomically. src/frames.stet and src/journals.stet have the layout.
- **Size.** An open store is held in memory. A million double-marked scripts take about 400 MB, and
  open in under a second. Their file is about 50 MB after a vacuum.

## What's proved

- In the latest marks, every finished script has marks under two different markers' names.
- No commit, vacuum or other transaction changes what an open transaction's snapshot holds, and a
  vacuum doesn't change what a later snapshot holds.
- A commit makes all of its edits and no others. A transaction's steps and its abort leave the store
  as it was, and append nothing to the file.
- A commit is neither visible nor confirmed until its write and its sync have succeeded.

## What's only tested, or checked at run time

- That committed transactions behave as though they ran one at a time is checked at every commit, as
  above. That check, the answers to steps, and that nothing else is aborted, are tested against a
  model with no versions, on random interleavings with vacuums.
- That the file reads back, with every confirmed commit and no part of any other, is tested with
  simulated kills, power cuts and disk faults, and with real kills. Checksums, the order of commits
  and the double-marking rule are checked whenever the store is opened.
- That a vacuum reclaims all that it can, the reasons given for aborts, and the reading of lines and
  markers' names are tested.
