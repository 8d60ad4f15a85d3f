// The store together with its open transactions. Nothing here touches a file: a caller saves the
// commit that `prepare` returns, and only then passes it to `apply`.
import ./blame { Conflict }
import ./conflicts
import ./history { CommitNumber, latest }
import ./serial { PlainMarks }
import ./steps { Answer, Draft, Step, TakenStep, draft_of }
import ./stores { Commit, Store, reads_alike }

pub data Transaction { draft: Draft, taken: List<TakenStep> = [] }

// Whether the transaction has been told, and now sees, just what it would if it had been running
// alone on its snapshot.
pub spec fn Transaction.is_isolated(self, store: Store) -> Bool {
  every marks: PlainMarks {
    if store.holds(@draft.snapshot, marks) {
      marks.gives_all(@taken) and @draft.sees(store, marks.after(@taken))
    }
  }
}

pub spec fn Transaction.has_written(self) -> Bool {
  any taken in @taken { serial.tells_of_write(taken.answer) }
}

pub table Misuse | message: Str {
  already_open   | "a transaction with that name is already open"
  not_open       | "no transaction with that name is open"
}

pub type Prepared = read_only | ready(Commit) | aborted(Conflict)

pub type Engine {
  pub readonly store: Store,
  pub readonly open: Map<Text, Transaction> = Map(),  // by name
}
  claim every _, transaction in @open { transaction.draft.snapshot <= @store.last_commit }
  claim every _, transaction in @open { transaction.is_isolated(@store) }
  claim every _, transaction in @open { transaction.draft.is_empty() != transaction.has_written() }

  // The double-marking rule holds in what each transaction sees, and not just in the latest marks.
  claim every _, transaction in @open {
    every marks: PlainMarks {
      if @store.holds(transaction.draft.snapshot, marks) {
        marks.after(transaction.taken).is_double_marked()
      }
    }
  }

  // Nothing that happens changes what an open transaction's snapshot reads.
  claim every method {
    every name, before in old @open {
      reads_alike(@store, old @store, before.draft.snapshot)
        and if @open.get(name) is some(now) { now.draft.snapshot == before.draft.snapshot }
    }
  }

// Whether the other transactions are all as they were, and no new one has appeared.
pub spec fn Engine.differs_only_in(self, earlier: Engine, name: Str) -> Bool {
  every other: Text {
    other == name or identical(@open.get(other), earlier.open.get(other))
  }
}

pub fn Engine.new(take store: Store) -> Engine { Engine { store } }

pub fn Engine.begin(edit self, name: Str) {
  claim fails == (old @open).has(name)
  claim if succeeds {
    @open.get(name) is some(new)
      and new.draft.snapshot == @store.last_commit
      and new.taken.is_empty()
  }

  claim identical(@store, old @store) and @differs_only_in(old self, name)

  if @open.has(name) { fail Misuse.already_open }
  prove every marks: PlainMarks {
    if @store.holds(@store.last_commit, marks) { marks.is_double_marked() }
  } by {
    stores.latest_is_double_marked(@store, marks)
  }

  @open[name] = Transaction { draft: Draft { snapshot: @store.last_commit } }
}

pub fn Engine.run(edit self, name: Str, step: Step) -> Answer {
  claim fails == not (old @open).has(name)

  // The step is answered from the snapshot and the transaction's own earlier steps, and is
  // recorded.
  claim if (old @open).get(name) is some(before) {
    succeeds
      and @open.get(name) is some(now)
      and now.taken == before.taken + [TakenStep { step, answer: result }]
      and every marks: PlainMarks {
        if @store.holds(before.draft.snapshot, marks) {
          marks.after(before.taken).gives(step, result)
        }
      }
  }

  // A step changes neither the store nor any other transaction.
  claim identical(@store, old @store)
  claim @differs_only_in(old self, name)

  edit transaction = @open.get(name) else fail Misuse.not_open
  answer = transaction.draft.run(@store, step)
  prove every marks: PlainMarks {
    if @store.holds(transaction.draft.snapshot, marks) {
      marks.after(transaction.taken).after_step(step, answer).is_double_marked()
    }
  } by {
    serial.double_marking_is_kept(marks.after(transaction.taken), step, answer)
  }

  transaction.taken.push(TakenStep { step, answer })
  answer
}

pub fn Engine.abort(edit self, name: Str) {
  claim identical(@store, old @store) and not @open.has(name)
  claim @differs_only_in(old self, name)

  if @open.swap_remove(name) is none { fail Misuse.not_open }
}

// Ends the transaction, and says what is to be committed.
pub fn Engine.prepare(edit self, name: Str) -> Prepared {
  claim identical(@store, old @store) and not @open.has(name)
  claim @differs_only_in(old self, name)
  claim if succeeds and result is :ready(commit) { @store.permits(commit) }
  claim fails == not (old @open).has(name)

  // One that wrote is ready exactly if it could have run alone on the latest marks, and then its
  // commit has just the writes of its steps.
  claim if (old @open).get(name) is some(transaction) {
    succeeds and (result is :read_only) != transaction.has_written() and every marks: PlainMarks {
      not @store.holds(latest, marks) or match result {
        :read_only => true
        :ready(commit) => marks.gives_all(transaction.taken)
          and draft_of(commit).sees(@store, marks.after(transaction.taken))
        :aborted(_) => not marks.gives_all(transaction.taken)
      }
    }
  }

  transaction = @open.swap_remove(name) else fail Misuse.not_open

  // One that wrote nothing behaves as if it had run all at once when it began.
  if transaction.draft.is_empty() { return :read_only }
  match conflicts.validate(@store, transaction.draft.snapshot, transaction.taken) {
    :serializable(rerun) => :ready(rerun.into_commit(@store.last_commit + 1))
    :conflict(conflict) => :aborted(conflict)
  }
}

pub fn Engine.apply(edit self, commit: Commit) {
  proved require @store.permits(commit)

  claim identical(@open, old @open) and @store.last_commit == commit.number

  // The latest marks become those that were there, with all of the commit's edits on top.
  claim every marks: PlainMarks {
    if draft_of(commit).sees(old @store, marks) { @store.holds(latest, marks) }
  }

  @store.apply(commit)
}

pub fn Engine.vacuum(edit self) {
  claim identical(@open, old @open)

  // Transactions that begin later read the same as they would have, just as the open ones do.
  claim @store.last_commit == old @store.last_commit
  claim every snapshot: CommitNumber {
    if snapshot >= @store.last_commit { reads_alike(@store, old @store, snapshot) }
  }

  // allow(slow-guard): The order is checked once for each vacuum, which costs less than the sort.
  @store.vacuum(@open.map((_, transaction) => transaction.draft.snapshot).sorted())
}
