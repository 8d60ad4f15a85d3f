# Reviews

## 2027-01-06, at b3403c0

Three bugs, all in keeping the store's files. I found none in transactions, `reassign` or results.

### What I tried, on the built program
- 6,000 random histories of every kind of step, with vacuums and reopenings, against a model of my
  own. Every step's answer and every commit or abort matched. Each of the 88,000 aborts gave a cause,
  and the marks that it blamed had changed as it said.
- Odd names and scores, CR LF, a byte-order mark, closed and full outputs, the program piped into
  itself, links, hard links, a store inside another, and files' modes across a vacuum.
- Logs that were cut, flipped, zeroed or shifted, files replaced during a run, and kills in a vacuum.
- A million scripts decided in one commit and reassigned in another (9 s and 11 s), 20,000 open
  snapshots, a chain of 50,000 reassignments, and a name of 40 MB.

I caused no real power cut or full disk, and didn't hit the named race at the end of a vacuum.

### Bugs, worst first
Below, `put STORE SCRIPT SCORE` commits one mark:

```sh
put() { printf 't: begin\nt: mark %s ann %s\nt: commit\n' $2 $3 | marks $1; }
```

**1. README.md's commands for backing up and restoring lose confirmed commits, with no warning.**

```sh
put data s1 61; cp -R data backup && sync
put data s2 75; cp -R data backup && sync
mv data spoiled && cp -R backup data && sync
printf 'q: begin\nq: list\nq: commit\n' | marks data
```

- Right: s1 and s2, since "the store then opens as it was at the backup".
- Seen: `began after commit 1`, with s1 alone, and exit 0. The second backup is in backup/data.
- If `data` is a link, as NOTES.md allows, even the first `backup` is just another link to the live
  store. After I cut the live log short, the restored store was `damaged at byte 0`, with no copy left.

**2. A log that has lost or gained bytes in the middle is taken for a torn one, and cut.** A copy that
skips an unreadable block would leave such a log.

```sh
for i in $(seq 1000); do put data s$i 61; done
{ head -c 4096 data/marks.log; tail -c +8193 data/marks.log; } > short
cp short data/marks.log; rm data/marks.sync
printf 'q: begin\nq: commit\n' | marks data
```

- Right: refused as damaged, and left as it is, as it is if the same block is zeroed. Commits 164 to
  1000 are still there, byte for byte, and NOTES.md says that such damage "stops the store from
  opening, with or without marks.sync".
- Seen: `discarded an incomplete commit of 43,501 bytes`, `began after commit 81`, and exit 0. The
  log is cut from 47,568 bytes to 4,067. One byte added or dropped does the same.
- With marks.sync the store is refused, but the message says that the log `ends at commit 81`, and that
  removing marks.sync is a way to go on.

**3. A log that's overwritten during a run by one of the same size goes unnoticed, and a confirmed
mark is lost.** This needs equal sizes, so it will be rare.

```sh
put data s1 61; cp -R data other; put other s2 40
{ printf 't: begin\nt: mark s2 ann 75\nt: commit\n'; sleep 1
  cp other/marks.log data/marks.log
  printf 't: begin\nt: mark s3 ann 50\nt: commit\nt: begin\nt: read s2\nt: commit\n'
} | marks data
printf 'q: begin\nq: read s2\nq: commit\n' | marks data
```

- Right: the second commit fails with exit 3, as it does if the sizes differ. NOTES.md says that if
  something "replaces marks.log, during a run, the next commit or vacuum fails and ends the run".
- Seen: `committed as commit 3`, then `s2 unfinished ann=75`, and exit 0. The next run reads
  `s2 unfinished ann=40`, with no warning.
- If the log is from an unrelated store, commit 3 is confirmed too, and the next run refuses the store
  for having lost it. A vacuum in place of that commit overwrites the new log, with exit 0.

### Known gaps that could hurt, for the owner to decide
- **One person can be two markers.** `Yılmaz` and `YILMAZ` finish a script between them, and `YILMAZ`
  may decide a script that `Yılmaz` marked. So it is with `İpek` and `ipek`, and with full-width
  letters. You've accepted this before, but README.md said that case never makes a second marker.
  In the other direction, `Weiß` and `Weiss` are one marker, so one's mark replaces the other's.
- **A moderator can decide a script that they marked.** After `reassign s bob bobb`, `decide s bob 90`
  is accepted, even in the same transaction, and the score that bob gave is still among the marks.
- **Correcting a name reopens a settled dispute.** The result goes from decided to disputed, and only
  the transaction that reassigned is told. This is the open question in NOTES.md.
- **Lost commits can go unnoticed,** in each of the three ways that README.md lists. An older log
  opened with no warning beside an older or garbled marks.sync, and so did another store's longer log.

Harmless, as far as I can see: a `reassign` commits if others changed its mark and then changed it
back, and withdrawing 20,000 markers from one script takes 23 s.

## 2027-01-06, second review, at e1cdf37

Three more bugs, which all need an unusual input or event. I found none in transactions, `reassign`,
results or recovery from a failing disk. The code hasn't changed, so the bugs above are still open.

### What I tried, on the built program
- A kill, EIO, ENOSPC or EINTR, injected by strace at each call that opens, reads, writes, syncs, locks
  or renames a file. That's 4,752 runs of three commits and a vacuum, on stores that were new, sound,
  torn, in doubt or without marks.sync. Each store reopened with every confirmed commit and no half of
  one. So did a store whose commit and vacuum ran into a limit on a file's size.
- Stores from three earlier versions, built from this history, and those versions on today's commits.
  Marking a million scripts gives the same output as before `reassign`, and is no slower.
- 144,273 characters in a marker's name, in each case and in composed and decomposed form. Only the
  known ı made two markers, and each mark could be withdrawn by the name that `list` showed.
- Other line endings, odd paths, FILE as a pipe or inside the store, output sent to the store's own
  files, and eight runs that create one store at once, 100 times.
- A log of 4.3 GB, 100,000 versions of one mark, 300,000 transactions on one mark, 300,000 markers
  with the highest score, and an abort with a million causes. None was slow for its size.

I caused no real power cut, and the disk's faults were injected.

### Bugs, worst first
`put` is as above.

**4. A comment that ends in a lone CR swallows the commands after it, and the run reports success.**
Text with old Mac line endings is like that.

```sh
printf '# marks\rt: begin\rt: mark s1 ann 61\rt: commit\r' | marks data
printf 't: begin\nt: mark s1 ann 61\n# second\rt: mark s1 bob 64\nt: commit\n' | marks data
```

- Right: run the commands, or stop with exit 2, as the first input does without its comment. Exit 0
  means that "everything that was asked for was done".
- Seen: the first prints nothing, stores nothing and exits with 0. The second is `committed as commit
  1`, without bob's mark. So it is with U+0085 or U+2028 in place of the CR.

**5. Some invisible characters still let one person double-mark a script, and then decide it.**

```sh
b=$(printf '\342\240\200')  # U+2800, the blank Braille pattern
printf 't: %s\n' begin 'mark s1 ann 61' "mark s1 ann$b 61" 'finish s1' \
  "decide s1 ann$b$b 90" commit | marks data
```

- Right: exit 2 at line 3, as with a zero-width space. NOTES.md says that a name with "an invisible
  character" ends the run. The owner has accepted lookalike letters, but this shows as a blank.
- Seen: `finished`, `decided on ann=61 ann⠀=61` and `committed as commit 1`. So it is with the format
  characters U+FFF9 to U+FFFB, and with U+1D159.

**6. If marks.sync is replaced during a run, later commits aren't recorded in it, and their loss goes
unnoticed.** Even an exact copy does it, such as a tool that syncs files might put there. The log has
to be spoiled as well, before the next opening, so this will be rare.

```sh
put data s1 61; cp data/marks.log old.log
{ sleep 1; cp data/marks.sync same; mv same data/marks.sync
  printf 't: begin\nt: mark s2 ann 75\nt: commit\n'
} | marks data
cp old.log data/marks.log
printf 'q: begin\nq: list\nq: commit\n' | marks data
```

- Right: either the second commit fails, or the last run is refused, by rule 7 of NOTES.md. marks.sync
  was sound and up to date when it was put there, and none of README.md's three limits applies.
- Seen: `committed as commit 2`, with marks.sync still at 1. The last run answers `began after commit
  1`, without s2, with no warning and exit 0.

### Gaps that could hurt, for the owner to decide
- **A FILE that's rewritten during its run can commit a mark that nobody gave.** One transaction gave
  200,000 scripts `ann 11`. While it ran, I wrote the file again by `>`, with `bob 99` on each line.
  The run committed part of each file, and `s006588 ann=99` where they met, with exit 0. README.md does
  say that lines are answered as they arrive, but not that FILE has to be left alone.
- **The race at the end of a vacuum is real,** as NOTES.md says. With the vacuum's rename delayed, a log
  that I moved into place was overwritten, with exit 0 and no warning then or at the next opening.
- **A transaction called `#1` is skipped whole,** with exit 0, since each of its lines is a comment.

Harmless, as far as I can see: a killed vacuum leaves one hidden copy of the log until the next vacuum,
opening takes as much memory as the unvacuumed log, and Cherokee names are shown in upper case.
