# marks

`marks` is a command that keeps an exam board's marks. A *script* is one candidate's answer paper.
Each script has to be marked by at least two different *markers* before it's finished, which is
called double marking. If their marks are close enough, the script's result is their mean. If not,
it's disputed, and a *moderator* decides its result.

One run can have many people's work under way at once, and it doesn't let their changes add up to a
finished script with only one marker. Work that it has confirmed survives a crash or a power cut.
The rules for marks and results are [proved](#whats-proved), and recovery from a crash is mostly
[only tested](#whats-only-tested-or-checked-at-run-time).

## From marking to a settled result

Build the command with `stet release -o out/marks`. It keeps its data in a folder, called the
*store*, and reads one request from each line of its input.

Work is done in *transactions*. A transaction is a group of steps that are saved together when it
*commits*, or not at all. You give each one a name, which begins each of its lines and replies.

Here `t` creates the store `exam`, allows marks to be 5 apart, and enters two marks for each of the
scripts s1 and s2. Then `q` finds that s1 is disputed, `m` has the moderator cat decide it, and `r`
shows the results.

```sh
out/marks exam <<'END'
t: begin
t: tolerance 5
t: mark s1 ann 10
t: mark s1 bob 90
t: finish s1
t: mark s2 ann 60
t: mark s2 bob 65
t: finish s2
t: commit
q: begin
q: disputes
q: commit
m: begin
m: decide s1 cat 55
m: commit
r: begin
r: results
r: commit
END
```

That prints:

```text
t: began after commit 0
t: tolerance set, in place of 0
t: marked
t: marked
t: finished
t: marked
t: marked
t: finished
t: committed as commit 1
q: began after commit 1
q: 1 script, tolerance 5
q: s1 disputed ann=10 bob=90
q: committed, with nothing to write
m: began after commit 1
m: decided on ann=10 bob=90
m: committed as commit 2
r: began after commit 2
r: 2 scripts, tolerance 5
r: s1 decided 55 by cat
r: s2 agreed 63
r: committed, with nothing to write
```

## Everyday use

`marks STORE [FILE]` opens or creates the store in the folder STORE, and answers each line of FILE,
or of standard input, as it arrives. The lines of different transactions may be mixed in any order.
Each transaction reads a *snapshot*, which is the store as it stood when the transaction began, plus
its own writes. To allow for that, a write makes a new *version* of a mark, and the old ones stay
until you run `vacuum`. Snapshots end with their run.

| Line | What it does |
|-|-|
| `T: begin` | Opens a transaction called T, on a snapshot of all that's committed |
| `T: mark SCRIPT MARKER SCORE` | Gives or changes a mark |
| `T: withdraw SCRIPT MARKER` | Withdraws a mark, unless a finished script would be left with one marker |
| `T: reassign SCRIPT FROM TO` | Moves FROM's mark to TO with the same score, in place of any that TO has, unless a finished script would be left with one marker |
| `T: finish SCRIPT` | Finishes a script, if it has marks from two markers |
| `T: read SCRIPT` | Shows a script's marks, and whether it's finished |
| `T: list` | Shows every script that has marks |
| `T: tolerance N` | Sets how far apart a script's marks may be. The store has one tolerance, 0 until it's set |
| `T: decide SCRIPT MODERATOR SCORE` | Gives a finished script its result, unless the moderator has a mark on it |
| `T: result SCRIPT` | Shows a script's result |
| `T: results` | Shows the tolerance, and the result of every script that has marks |
| `T: disputes` | Shows the tolerance, and just the disputed scripts |
| `T: commit` | Commits, or aborts and says why. After an abort, begin again to retry |
| `T: abort` | Gives the transaction up |
| `vacuum` | Reclaims the versions that no open or future snapshot can read |

Names are single words. Blank lines are skipped, and so are comments, which start with `#`. A step
that's refused changes nothing, and its transaction stays open. A line that makes no sense ends the
run.

| Exit code | Meaning |
|-|-|
| 0 | Everything that was asked for was done |
| 1 | A step was refused, or a transaction was aborted by a conflict or left open |
| 2 | The arguments or a line made no sense, or the input couldn't be read. The run stops there |
| 3 | The store is in use, is damaged or has lost commits, or the disk or the output failed. The run stops there |

### Results and disputes

A script's result is the first of these that applies:

| Result | When |
|-|-|
| `s1 unfinished` | It isn't finished, or is unknown |
| `s1 decided 55 by cat` | A moderator has decided it, whatever the tolerance |
| `s1 agreed 63` | Its highest and lowest marks differ by at most the current tolerance. This is the mean of all its marks, to the nearest whole number, with halves rounded up |
| `s1 disputed ann=10 bob=90` | Otherwise. It needs a moderator |

A decision rests on the marks that `decide` answered with. If they change before it commits, it's
aborted. A later `mark` or `withdraw` that changes them cancels the decision, and says so. So does a
`reassign`, even if it only corrects a name, since the store can't tell that from another person.
Putting the marks back doesn't revive it.

### When a transaction is aborted

A transaction that writes is aborted at its commit if any of its steps would now get a different
answer, because of what others have committed since it began. The reply names the step and the
changes, and gives one of three reasons:

- In a *write conflict*, someone else changed the same thing first.
- In a *stale read*, something that the transaction was told is no longer so.
- In *write skew*, two transactions each keep a rule and change different things, but would break
  the rule together.

Here is write skew. Two moderators each withdraw a different one of a script's three marks, which
would leave it with one. The second is aborted, so this run exits with 1.

```sh
out/marks skew <<'END'
t: begin
t: mark s1 ann 61
t: mark s1 bob 64
t: mark s1 cat 58
t: finish s1
t: commit
m1: begin
m2: begin
m1: withdraw s1 ann
m2: withdraw s1 bob
m1: commit
m2: commit
vacuum
END
```

That prints:

```text
t: began after commit 0
t: marked
t: marked
t: marked
t: finished
t: committed as commit 1
m1: began after commit 1
m2: began after commit 1
m1: withdrew 61
m2: withdrew 64
m1: committed as commit 2
m2: aborted: write skew: `withdraw s1 bob` would leave a finished script with fewer than two markers, because commit 2 withdrew ann's mark for s1
vacuum removed 2 versions and kept 3
```

**Run `disputes` in a transaction of its own,** as the first example does. One that lists the
disputes and then decides a script is aborted whenever another moderator settles any of them first.
Without that, moderators who decide different scripts don't conflict.

## Backing up and restoring

A store's folder has two files. marks.log, the *log*, has the commits, and marks.sync has the number
of the last one that was confirmed.

These commands are for a store called `data`, which may be a link. Stop any run before you use them.
Each makes a copy and checks that it opens, and only then puts it in place. If a step fails, they
stop with a message and a nonzero exit code, and can be run again.

**To back up,** copy the store to the folder `backup`. That must name a folder that's used for
nothing else, since these commands replace it. They replace `backup.new` and `backup.old` too.

```sh
rm -rf backup.new && cp -RH data backup.new &&
  cmp data/marks.log backup.new/marks.log && out/marks backup.new < /dev/null && sync &&
  if [ -e backup ]; then rm -rf backup.old && mv backup backup.old; fi &&
  mv backup.new backup && sync
```

The previous backup stays in `backup` until the new one is whole, and is then kept as `backup.old`.
To back up to another disk, write its path in place of each `backup`, and don't make `backup` a
link.

**To restore,** put a copy of the backup in the store's place:

```sh
store=$(realpath data) && aside=$(mktemp -d "$store.restore.XXXXXX") &&
  cp -RH backup "$aside/new" &&
  cmp backup/marks.log "$aside/new/marks.log" && out/marks "$aside/new" < /dev/null && sync &&
  if [ -e "$store" ]; then mv "$store" "$aside/spoiled"; fi &&
  mv "$aside/new" "$store" && sync
```

The store then opens as it was at the backup, with no warning about the commits that were made
since. What it replaced is kept in a new folder beside it, as in `data.restore.x7Kq2M/spoiled`. If
`data` is a link, it stays one, and the folder that it leads to is restored.

A store whose log ends before its last confirmed commit is refused, and left as it is:

```text
marks: marks.log ends at commit 220, but commit 300 was confirmed; restore a newer copy, or remove marks.sync to go on without those commits
```

To be sure of losing nothing, restore marks.log alone. It opens only if it reaches that commit. If
no copy does, keep a copy of the folder and remove marks.sync. The store then opens with what its
log has, and cuts off the rest.

If the loss reaches into what the last vacuum wrote, the log ends at no commit, and is refused as
damaged. Removing marks.sync doesn't help then, so restore a backup.

## Limits

### Input
- **FILE has to be left alone during its run.** It's read a piece at a time, so if it's rewritten,
  the run may commit part of each version, and even a mark that's in neither.
- **A transaction's name can't start with `#`,** since its lines are then comments. They're skipped
  with no warning.
- **All of the input has to be UTF-8,** even its comments, and lines end with LF or CR LF. A comment
  that goes on after any other line break (a lone CR, a vertical tab, a form feed, U+0085, U+2028 or
  U+2029) might hide a command, so it ends the run with exit 2.
- **A score is a whole number** from 0 to 9223372036854775807, and so is the tolerance.

### People's names
The store knows people only by name, so use staff IDs as the names of markers and moderators.

- **Two people can count as one.** Names are the same if they differ only in case, or in how an
  accent was typed. So `Weiß` and `Weiss` are one marker, and one's mark replaces the other's.
- **One person can count as two,** and so double-mark a script. Turkish ı and İ are an exception to
  the rule on case, so `Yılmaz` and `YILMAZ` are two markers. Any other difference, such as a curly
  apostrophe or a lookalike letter, also makes a second marker.
- **A moderator who reassigns their own mark away can then decide that script,** although the score
  that they gave is still among its marks.
- **A name with an invisible character** can't be given a mark, or decide a script, and the line
  that tries ends the run with exit 2. A mark that's already stored under one can still be withdrawn
  or reassigned. The invisible characters are those that Unicode calls default-ignorable, such as a
  zero-width space, its other format characters that don't show (U+FFF9 to U+FFFB, and U+13430 to
  U+1343F), and the blanks U+2800 and U+1D159. Any other character is taken to be visible, even if a
  font shows it as a blank.

### The store's files
- **Only one run has a store at a time.** Another is turned away at once, and doesn't wait.
- **STORE may be a link,** but the files in it may not.
- **The files have to be left alone during a run.** Most changes to them make the next commit or
  vacuum fail. But a log that's overwritten during a run by one of the same size, or put in place
  just as a vacuum finishes, may go unnoticed. So stop the run before you restore a backup.
- **Earlier versions of `marks` refuse this version's stores** as damaged, once it has created one,
  committed to it or vacuumed it. A store from before there were results opens with tolerance 0 and
  no decisions.

### Noticing lost commits
- **After a power cut, marks.sync may not know of the last commits.** To keep commits fast, it's
  synced when the store is opened, and not at each commit. So it may miss those since the system
  last wrote it out (about 30 seconds on Linux), and at most those since the store was last opened.
  They are safe in the log, but if the log also loses them before the next opening, that goes
  unnoticed.
- **Without a sound marks.sync, the log opens unchecked.** That's so if it's missing, garbled (as a
  power cut or a failed write might leave it), or from a version that didn't record commits. The
  store is protected from that opening on.
- **Commits are only known by their numbers,** which are used again if you go back to an earlier
  commit. So after doing that, take a new backup and set the later copies aside.

### Telling damage from a crash
A crash can leave the last commit in the log unfinished, or *torn*, and the next run cuts it off. A
log that breaks off, and has a whole later commit of its own after the break, is refused as damaged,
with or without marks.sync, and left as it is. That holds even if lost or added bytes have moved the
commit.

- **Some damage passes for a tear,** since a crash could leave the same bytes. Only marks.sync
  protects the commits in these cases:
  - One commit has lost at least as many bytes as are left after it, and still has its header.
  - The bytes that were lost outnumber those of the commits after them by 1 MiB or more.
  - A multiple of 512 bytes was added just before the last commit.
- **A tear can pass for damage** on a file system that shows old blocks after a power cut, if the
  blocks have later commits. The store is then refused, and left as it is. The blocks would have to
  come from a copy of this store that you went back from, or from another store. Another store's
  pass one time in 4,096, or more often if the torn commit is large.

### Size and speed
- **An open store is held in memory.** A million double-marked scripts take about 430 MB, and open
  in under a second. Their log is about 50 MB after a vacuum.
- **A transaction keeps its answers until it ends,** so each `list` or `results` of that many
  scripts adds up to about 160 MB.
- **A withdrawal from a finished script passes over its withdrawn marks,** so withdrawing 20,000
  markers from one script takes about 20 s. A `reassign` that replaces a mark passes over them too.

## What's proved

A rule that's proved holds for every input, and `stet prove` checks it. src/serial.stet says what
each step answers and changes when transactions run one at a time, and the engine is proved to agree
with it. Below, a store's "marks" include its decisions and its tolerance.

These gaps apply to every rule:
- The proofs run from a parsed command to its reply (`Session.run`). Reading the line and wording
  the reply are only tested.
- They know people only by name, so one person with two names counts as two.
- They don't rule out a panic, which would end the run. That none happens, even with the largest
  scores, is only tested.
- That the rules still hold after the store is reopened rests on recovery, which as a whole is only
  tested.

These are the rules:
- **Double marking.** Every finished script has marks under two different markers' names, both in
  the latest marks and in what each open transaction sees.
- **One at a time.** Unless the disk fails, a transaction that wrote commits if all of its steps
  would get the same answers running alone on the latest marks, and is aborted if not. A commit
  leaves the marks just as those steps would, and nothing else changes them. So a mark only changes
  by a step that was told its old score. A transaction that wrote nothing always commits.
- **Snapshots.** Every step, including those that only read, is answered from the marks as they
  stood when its transaction began, plus that transaction's own writes. No commit, vacuum or other
  transaction changes that, and a vacuum doesn't change what a later transaction reads.
- **Reassigning.** A `reassign` that's refused changes nothing. Otherwise TO gets the score that
  FROM had, FROM has no mark, and no other marker's score changes. No snapshot shows half of the
  move.
- **Decisions.** A script is only decided if it's finished, and has no mark under the moderator's
  name. The decision only stands while the marks are the very ones that the moderator was told. It's
  only replaced or cancelled by a step that was told of it.
- **Results.** `result`, `results` and `disputes` follow the table above, and the last two show just
  the scripts that they should, in order. An agreed score is the exact mean, rounded as described,
  and lies within the range of the script's marks.
- **Removals.** A commit only makes a version that withdraws a mark, or cancels a decision, if the
  store had that mark or decision. That an abort blames the right version is only tested.
- **Saving.** A commit is neither visible nor confirmed until it has been written to the log and
  synced. Only commits and vacuums touch the log of an open store. A vacuum sets out to save the
  latest marks, but that they all reach the new log is only tested.
- **Lost commits.** A commit's number is written to marks.sync after the log is synced, and before
  the commit is reported. A store only opens if its log reaches the number read from there, and its
  last commit is then recorded in the same way. It's only refused for lost commits if it falls
  short, and then its log isn't repaired. That the number is read from the file as it was written is
  only tested.
- **The parts of recovery, one by one.** A frame decodes to what was put in it. A vacuum makes
  frames for the tolerance and for every script, with all of their versions, and those that recovery
  accepts are restored as they were. A replayed commit changes the marks as it did when it was made.
- **Torn commits.** A commit that's cut short, at any byte, counts as torn and not as damaged.
  Recovery never cuts off a later commit that's whole and still at its own place in the log. Finding
  one that lost or added bytes have moved is only tested.

## What's only tested, or checked at run time

- **Recovery as a whole.** That those parts add up to a file that opens, with every confirmed commit
  and no part of any other, isn't proved, and nor is anything about what a crash does to the disk.
  Random interleavings are compared with a model (src/model.tests) through the file, reopenings and
  vacuums with snapshots open, and under simulated kills, power cuts and disk faults. test/kill.sh
  uses real kills. Tests also remove the store's files, and replace its folder or either file during
  a run.
- **Refusing just the right stores.** That a refusal leaves both files byte for byte, that the
  number outlasts a kill, and that no crash, failed write or garbled marks.sync gets a sound store
  refused, are tested. So are logs that were cut, zeroed, flipped or put back, across vacuums, and
  logs that lost or gained bytes in the middle.
- **This page's commands.** test/examples.sh runs the two examples, and compares all that they
  print. test/backup.sh runs the backup commands as they're shown: again and again, on a folder and
  on a link, and with a failure at each step. It cuts no power.
- **The reason for an abort.** Its kind, its step and the commits that it blames are tested against
  that model, on random interleavings.
- Checksums, the order of commits and the double-marking rule are checked whenever the store is
  opened.
- That a vacuum reclaims all that it can, that only one run has a store at a time, that older
  stores open, the exit codes, which comments are skipped, and which spellings count as one person,
  are tested.

## How it works

- **Versions.** Each marker's mark on a script is a record with its own list of versions
  (src/history.stet). So is a script's decision, and so is the tolerance. A transaction's writes
  stay private until it commits.
- **Conflicts.** At commit, the transaction's steps are run again on the latest marks
  (src/conflicts.stet). It commits only if every step gets the same answer, so it behaves as if it
  had run alone at that moment. One that wrote nothing always commits, as of the moment when it
  began. src/blame.stet finds the reason for an abort.
- **The files.** marks.log has the store as the last vacuum left it, and then a checksummed frame
  for each commit. Recovery replays it and cuts off a torn last frame. A vacuum replaces the file
  atomically. src/frames.stet and src/journals.stet have the layout. marks.sync
  (src/confirmations.stet) has the number of the last confirmed commit, which the log has to reach.
  It also says whether the last sync succeeded. If it may not have, recovery saves a fresh copy of
  the log.
- **Tests.** `stet test --scripts` runs them all. A module's own tests are beside it, those that run
  the whole command on a simulated machine are in src/main.tests and src/scenes/, and the scripts in
  test/ run the built command. NOTES.md lists the rules that any change has to keep.
