# Notes

## Open questions
None.

## Rules that must always hold
"The store" means its marks, its finishes, its decisions and its tolerance alike.

1. A finished script always has marks from at least two different markers.
2. Committed transactions behave as though they ran one at a time. Of two that can't, the second to
   commit is aborted, and is told why. A commit that's blamed for a withdrawal or a cancelling
   really removed that mark or decision from the store.
3. A transaction sees the store as it stood when it began, plus its own writes, and nothing else.
4. A commit that was confirmed is never lost, whenever the process is killed.
5. A transaction that didn't commit leaves no trace. No commit is ever half there, in a snapshot or
   after a kill, and so neither is a reassignment.
6. Vacuuming never changes what an open transaction, or a later one, reads from the store.
7. While marks.sync is sound, a store whose log has lost a confirmed commit is refused, and left as
   it is. A commit is confirmed once it's reported, or once a later run opens the store with it.
8. No kill, power cut or failed write, at any moment, gets a sound store refused: it opens by
   itself, with every confirmed commit. The one exception is a torn end that shows another log's
   later commits, as old blocks can after a power cut. That store is refused as damaged, and left as
   it is, since it can have the very bytes of a log that has lost a block. README.md says when.
9. However transactions interleave, a decision stands only on the very marks that its moderator was
   told, and none of them is that moderator's.
10. A decision is only replaced or cancelled by a step that was told so.
11. A reassigned mark keeps its score.

## Other rules

### Steps
- A script exists once it has a mark. Scripts' and transactions' names are compared exactly, and
  markers' and moderators' names are stored and shown in lower case.
- A finished script can't be reopened. Its marks can still be added, changed, reassigned and
  withdrawn, as long as two markers' marks remain.
- A `reassign` is refused for the first of these that applies: FROM has no mark, both names are one
  marker, or the script is finished and FROM and TO are its only markers.

### Aborts
- Only changed answers abort a transaction, and they do so even if it could have been ordered before
  the commit that changed them. So withdrawals of two different marks from a finished script both
  commit if two markers remain, unless the second also read the script.
- An abort names the first write that would break the double-marking rule, or else the first step
  whose answer has changed. Its kind and the changes that it blames depend on that step:

  | The step | Kind | What's blamed, if it has changed |
  |-|-|-|
  | A `reassign`, either of whose marks was changed first, even if it would now break the rule too | Write conflict | Those marks, and the decision if it wouldn't cancel the same one |
  | Any other write that would now break the rule | Write skew | Withdrawals and the finish, unless the transaction had already written that record |
  | A `decide` whose script's marks have changed | Write skew | Those marks |
  | Any other write | Write conflict | The records that it writes, and the decision if it wouldn't cancel the same one |
  | A step that was refused for too few markers, and would now go ahead | Stale read | Each new marker's mark |
  | Any other refused step | Stale read | The finish or the one mark that its answer turns on, which for a `reassign` is FROM's |
  | `read` or `list` | Stale read | Marks and finishes |
  | `result` | Stale read | The first of these that applies: the finish, the decision, or the marks and the tolerance. Every mark counts then, even if rounding hides its share of the mean. The tolerance only counts if it makes the old or the new marks agreed in place of disputed, or the reverse |
  | `results` or `disputes` | Stale read | The tolerance, every record of a script that would newly be shown, and for each other changed line the same finish, decision or marks as for `result` |

- Each change is blamed on the last commit that made a version of its record. They're given in order
  of commit, and then of script, with a script's decision after its marks and the tolerance last.

### Versions
- A commit makes one version of each record that it writes, however many times it writes it. A
  `reassign` withdraws FROM's mark and makes one by TO. A commit that finds a mark or decision
  absent, and leaves it absent, makes no version of it, but still gets its number.
- A vacuum counts and reclaims the versions of a decision, and of the tolerance, as it does a
  mark's, with a cancelling like a withdrawal. The tolerance has no version until it's set, even to
  0.

### The store's files
- If something else moves the store's folder, or replaces or removes marks.log or marks.sync, during
  a run, the next commit that writes, or vacuum, fails and ends the run. So it does if marks.sync is
  overwritten with other bytes. README.md lists the two changes that may go unnoticed.
- A commit that was under way at a crash or a disk failure, and wasn't confirmed, may turn out to
  have been saved. `begin` shows the number of the last commit.
- A torn last commit that was never confirmed is discarded with a message on standard error. Damage
  with no intact commit after it, or that README.md lists as looking like a crash, may be reported
  as lost commits, or taken for a tear if marks.sync doesn't show them as confirmed. Any other
  damage stops the store from opening, with or without marks.sync, and the file is left as it is.
- A folder that has a store's marks.sync but no marks.log doesn't open. To start afresh, remove
  both.
- If a run was killed during a sync, or a sync failed, or marks.sync is missing or garbled, the next
  opening copies the log. The store doesn't open, even to be read, until there's room for the copy.
