# Notes

## Open questions
- **Should a torn end that shows another log's later commits be refused?** On a file system that
  shows old blocks after a power cut, it can have the very bytes of a log that has lost a block.
  README.md says when. Such a store is refused as damaged, despite rule 8, since opening it would
  also mean cutting whole commits off a damaged one.

## Rules that must always hold
1. A finished script always has marks from at least two different markers.
2. Committed transactions behave as though they ran one at a time. Of two that can't, the second to
   commit is aborted, and is told why.
3. A transaction sees the store as it stood when it began, plus its own writes, and nothing else.
4. A commit that was confirmed is never lost, whenever the process is killed.
5. A transaction that didn't commit leaves no trace, and no commit is ever half there.
6. Vacuuming never changes what an open transaction, or a later one, reads.
7. While marks.sync is sound, a store whose log has lost a confirmed commit is refused, and left as
   it is. A commit is confirmed once it's reported, or once a later run opens the store with it.
8. No kill, power cut or failed write, at any moment, gets a sound store refused: it opens by
   itself, with every confirmed commit.
9. However transactions interleave, a decision stands only on the very marks that its moderator was
   told, and none of them is that moderator's.
10. A decision is only replaced or cancelled by a step that was told so.
11. Decisions and the tolerance are as safe as marks, through snapshots, kills and vacuums.
12. A reassigned mark keeps its score. No snapshot, and no store opened after a kill, shows half of
    the move.
13. A commit that's blamed for a withdrawal or a cancelling really removed that mark or decision from
    the store.

## Other rules
- The first of two conflicting transactions to commit wins. The other is aborted even if it could
  have been ordered before the first, so `read`, `list`, `result`, `results` and `disputes` in a
  transaction that also writes make an abort likelier.
- Withdrawals of two different marks from a finished script both commit if two markers remain and
  the second didn't read the script.
- An abort names the first write that would break the double-marking rule, or else the first step
  whose answer has changed. It blames only changes that bear on that step, each by the last commit
  that made a version of the record. They're given in order of commit, and then of script, with a
  script's decision after its marks and the tolerance last. A `decide` on changed marks isn't named
  ahead of an earlier stale step.
- A `decide` whose script's marks have changed is write skew, and blames just those marks. Any other
  write that meets a changed decision or tolerance is a write conflict. A refused `decide` that would
  now get another answer is a stale read, like any refusal.
- A changed result is blamed on the first of these that applies: the script's being finished, its
  decision, or its marks and the tolerance. Every changed mark counts then, even if rounding hides
  its share of the mean. The tolerance only counts if it makes the old or the new marks agreed in
  place of disputed, or the reverse. `results` and `disputes` show the tolerance, so they always
  blame a change to it, and every change to a script that they would newly show.
- A finished script can't be reopened. Its marks can still be added, changed, reassigned and
  withdrawn, as long as two markers' marks remain.
- Every `reassign` cancels the script's decision, since the store can't tell a corrected name from
  another person.
- A `reassign` is refused for the first of these that applies: FROM has no mark, both names are one
  marker, or the script is finished and FROM and TO are its only markers (rule 1). To a vacuum, and
  in the causes of others' aborts, it's a withdrawal of FROM's mark and a new mark by TO.
- A `reassign` is a write conflict if either of its two marks was changed first, even if it would now
  break the double-marking rule too. It's write skew if only other changes make it break the rule. A
  refused one that would now get another answer is a stale read. That blames FROM's mark if it has
  come or gone, and otherwise each new marker.
- A score is a whole number from 0 to 9223372036854775807, and so is the tolerance.
- A script's decision is one record, and so is the tolerance. A vacuum counts and reclaims their
  versions as it does a mark's, with a cancelling like a withdrawal. The tolerance has no version
  until it's set, even to 0.
- A refused step changes nothing, and its transaction stays open.
- Several writes to one record in one transaction make one version. A commit that finds a mark or
  decision absent, and leaves it absent, makes no version of it, and is never blamed for it. It still
  gets its number.
- A script exists once it has a mark. Scripts' and transactions' names are compared exactly, and
  markers' and moderators' names are stored and shown in lower case.
- A `mark` or `decide` whose marker's or moderator's name has an invisible character, such as a
  zero-width space or joiner, ends the run like any line that makes no sense. So does a `reassign`
  to such a name. A mark that's stored under one can be withdrawn or reassigned.
- Only one run has a store at a time. Another is turned away at once, and doesn't wait.
- If something else moves the store's folder, or replaces or removes marks.log or marks.sync, during
  a run, the next commit that writes, or vacuum, fails and ends the run. So it does if marks.sync is
  overwritten with other bytes. A log that's overwritten in place by one of the same size may go
  unnoticed, as the owner accepts. One that's put there just as a vacuum finishes can still be
  overwritten, so stop the run before restoring a backup.
- STORE may be a link, but the files in it may not.
- Snapshots end with their run, and old versions stay until someone runs `vacuum`.
- A commit that was under way at a crash or a disk failure, and wasn't confirmed, may turn out to
  have been saved, but only as a whole. `begin` shows the number of the last commit.
- A torn last commit that was never confirmed is discarded with a message on standard error. Damage
  with no intact commit after it, or that README.md lists as looking like a crash, may be reported as
  lost commits, or taken for a tear if marks.sync doesn't show them as confirmed. Any other damage,
  including lost or added bytes, stops the store from opening, with or without marks.sync, and the
  file is left as it is.
- A folder that has a store's marks.sync but no marks.log doesn't open. To start afresh, remove both.
- If a run was killed during a sync, or a sync failed, or marks.sync is missing or garbled, the next
  opening copies the log. The store doesn't open, even to be read, until there's room for the copy.
