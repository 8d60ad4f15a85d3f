# Notes

## Open questions
- **Must a log from another history be refused?** A log is judged by the number of its last commit,
  as the ticket's message is. If the board goes back to commit 200 and marks on to 250, a log of the
  abandoned history that reached 300 would still open, without the new 201 to 250. So would another
  store's. Telling these apart across vacuums needs a new format for the log. Until then, README.md
  says to set such copies aside.

## Rules that must always hold
1. A finished script always has marks from at least two different markers.
2. Committed transactions behave as though they ran one at a time. Of two that can't, the second to
   commit is aborted, and is told why.
3. A transaction sees the store as it stood when it began, plus its own writes, and nothing else.
4. A commit that was confirmed is never lost, whenever the process is killed.
5. A transaction that didn't commit leaves no trace, and no commit is ever half there.
6. Vacuuming never changes what an open transaction, or a later one, reads.
7. While marks.sync is sound, a store whose log has lost a confirmed commit is refused, and left as
   it is. A commit is confirmed once it's reported, or once a later run opens the store with it.
8. No kill, power cut or failed write, at any moment, makes a store be refused for lost commits: it
   opens by itself, with every confirmed commit.

## Other rules
- The first of two conflicting transactions to commit wins. The other is aborted even if it could
  have been ordered before the first, so `read` and `list` in a transaction that also writes make an
  abort likelier.
- Withdrawals of two different marks from a finished script both commit if two markers remain and
  the second didn't read the script.
- An abort names the first write that would break the double-marking rule, or else the first step
  whose answer has changed. It blames only changes that bear on that step, each by the last commit
  that wrote the record.
- A finished script can't be reopened. Its marks can still be added, changed and withdrawn, as long
  as two markers' marks remain.
- A score is a whole number from 0 to 9223372036854775807.
- A refused step changes nothing, and its transaction stays open.
- Several writes to one record in one transaction make one version.
- A script exists once it has a mark. Scripts' and transactions' names are compared exactly, and
  markers' names are stored and shown in lower case.
- A `mark` whose marker's name has an invisible character, such as a zero-width space or joiner, ends
  the run like any line that makes no sense. A mark that's stored under such a name can be withdrawn.
- Only one run has a store at a time. Another is turned away at once, and doesn't wait.
- If something else moves the store's folder, or replaces marks.log, during a run, the next commit or
  vacuum fails and ends the run. A file that's put there just as a vacuum finishes can still be
  overwritten, so stop the run before restoring a backup.
- STORE may be a link, but the files in it may not.
- Snapshots end with their run, and old versions stay until someone runs `vacuum`.
- A commit that was under way at a crash or a disk failure, and wasn't confirmed, may turn out to
  have been saved, but only as a whole. `begin` shows the number of the last commit.
- A torn last commit that was never confirmed is discarded with a message on standard error. Damage
  with no intact commit after it may be reported as lost commits, or taken for a tear if marks.sync
  doesn't show them as confirmed. Any other damage stops the store from opening, with or without
  marks.sync, and the file is left as it is.
- A folder that has a store's marks.sync but no marks.log doesn't open. To start afresh, remove both.
- If a run was killed during a sync, or a sync failed, or marks.sync is missing or garbled, the next
  opening copies the log. The store doesn't open, even to be read, until there's room for the copy.
