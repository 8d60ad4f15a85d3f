# Notes

## Open questions
- **What makes two markers different?** The spec doesn't say. Names that differ only in case, or in
  how an accent was typed, are taken to be one marker, so `Ann` and `ann` can't double-mark a script.
- **Can a finished script be reopened?** The spec has no such step, so there is none. Its marks can
  still be added, changed and withdrawn, as long as two markers' marks remain.
- **What is the highest score?** The spec gives none, so any whole number from 0 up is accepted.

## Rules that must always hold
1. A finished script always has marks from at least two different markers.
2. Committed transactions behave as though they ran one at a time. Of two that can't, the second to
   commit is aborted, and is told why.
3. A transaction sees the store as it stood when it began, plus its own writes, and nothing else.
4. A commit that was confirmed is never lost, whenever the process is killed.
5. A transaction that didn't commit leaves no trace, and no commit is ever half there.
6. Vacuuming never changes what an open transaction, or a later one, reads.
