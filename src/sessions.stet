// Carries out commands on an engine, and saves each commit before anyone can see it.
import ./commands { Command, Request }
import ./engines { Engine, Transaction }
import ./history { latest }
import ./journals { Journal }
import ./replies { Outcome, Reply }
import ./serial { PlainMarks }
import ./steps { TakenStep }
import ./stores { Store, reads_alike }

pub type Session { engine: Engine, journal: Journal }

pub fn Session.new(take store: Store, take journal: Journal) -> Session {
  Session { engine: Engine(store), journal }
}

// Whether the request took the engine from `before` to `after`, with this outcome.
spec fn is_served(
  before: Engine,
  name: Str,
  request: Request,
  outcome: Outcome,
  after: Engine,
) -> Bool {
  after.differs_only_in(before, name) and match request {
    :begin => outcome == :began(before.store.last_commit)
      and after.open.get(name) is some(new)
      and new.draft.snapshot == before.store.last_commit
      and new.taken.is_empty()
    :take_step(step) => outcome is :answered(answer)
      and before.open.get(name) is some(was)
      and after.open.get(name) is some(now)
      and now.draft.snapshot == was.draft.snapshot
      and now.taken == was.taken + [TakenStep { step, answer }]
      and now.is_isolated(before.store)
    :commit => not after.open.has(name)
      and before.open.get(name) is some(transaction)
      and is_serial(transaction, before.store, outcome, after.store)
    :abort => not after.open.has(name) and outcome is :aborted_on_request
  }
}

// A transaction that wrote commits exactly if its steps would get the same answers running alone
// on the latest marks, which then become just what those steps would leave. One that didn't write
// has in effect run alone at its snapshot.
spec fn is_serial(transaction: Transaction, before: Store, outcome: Outcome, after: Store) -> Bool {
  if not transaction.has_written() {
    return outcome is :committed_read_only and transaction.is_isolated(before)
  }

  every marks: PlainMarks {
    not before.holds(latest, marks)
      or if marks.gives_all(transaction.taken) {
        outcome is :committed(number)
          and number == before.last_commit + 1
          and number == after.last_commit
          and after.holds(latest, marks.after(transaction.taken))
      } else {
        outcome is :aborted(_)
      }
  }
}

pub fn Session.run(edit self, command: Command) -> Reply {
  // A commit is saved before other transactions can see it, and before it's confirmed.
  claim before Engine.apply(_, applied) { Journal.append(_, applied) returned _ }
  claim if succeeds and result is :for_transaction(_, :committed(number)) {
    any Journal.append(_, saved) returned _ { saved.number == number }
  }

  // Nothing else that a transaction does is saved.
  claim if succeeds and result is not :for_transaction(_, :committed(_)) {
    Journal.append never called
  }

  // Only a vacuum rewrites the file, and what it writes has the latest marks.
  claim never uses files except [Journal.append, Journal.rewrite]
  claim before Journal.rewrite(_, written) {
    command is :vacuum
      and written.last_commit == old @engine.store.last_commit
      and reads_alike(written, old @engine.store, latest)
  }

  // Each request does to the engine just what it should, and is told the truth.
  claim if succeeds and command is :for_transaction(name, request) {
    result is :for_transaction(told, outcome)
      and told == name
      and is_served(old @engine, name, request, outcome, @engine)
  }

  // A command only fails if it names the wrong transaction, or the file can't be written.
  claim if fails {
    Journal.append failed _
      or Journal.rewrite failed _
      or (command is :for_transaction(name, request)
        and (request is :begin) == (old @engine).open.has(name))
  }

  // Nothing but a confirmed commit changes the latest marks.
  claim if fails or result is not :for_transaction(_, :committed(_)) {
    @engine.store.last_commit == old @engine.store.last_commit
      and reads_alike(@engine.store, old @engine.store, latest)
  }

  claim if command is :vacuum { identical(@engine.open, old @engine.open) }

  match command {
    :for_transaction(name, request) => :for_transaction(name, @serve(name, request))
    :vacuum => @vacuum()
  }
}

// Aborts the transactions that are still open.
pub fn Session.close(take self) -> List<Reply> {
  @engine.open.keys().sorted().map(name => Reply.for_transaction(name, :left_open))
}

fn Session.serve(edit self, name: Str, request: Request) -> Outcome {
  match request {
    :begin => {
      @engine.begin(name)
      :began(@engine.store.last_commit)
    }
    :take_step(step) => :answered(@engine.run(name, step))
    :commit => @commit(name)
    :abort => {
      @engine.abort(name)
      :aborted_on_request
    }
  }
}

fn Session.commit(edit self, name: Str) -> Outcome {
  match @engine.prepare(name) {
    :read_only => :committed_read_only
    :aborted(conflict) => :aborted(conflict)
    :ready(commit) => {
      @journal.append(commit)
      @engine.apply(commit)
      :committed(commit.number)
    }
  }
}

fn Session.vacuum(edit self) -> Reply {
  before = @engine.store.version_count()
  @engine.vacuum()
  @journal.rewrite(@engine.store)
  kept = @engine.store.version_count()
  :vacuumed(before - kept, kept)
}
