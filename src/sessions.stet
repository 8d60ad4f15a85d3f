// Carries out commands on an engine, and saves each commit before anyone can see it.
import ./commands { Command, Request }
import ./engines { Engine }
import ./journals { Journal }
import ./replies { Outcome, Reply }
import ./stores { Store }

pub type Session { engine: Engine, journal: Journal }

pub fn Session.new(take store: Store, take journal: Journal) -> Session {
  Session { engine: Engine(store), journal }
}

pub fn Session.run(edit self, command: Command) -> Reply {
  // A commit is saved before other transactions can see it, and before it's confirmed.
  claim before Engine.apply(_, applied) { Journal.append(_, applied) returned _ }
  claim if succeeds and result is :for_transaction(_, :committed(number)) {
    any Journal.append(_, saved) returned _ { saved.number == number }
  }

  // Nothing else that a transaction does is saved.
  claim if succeeds and result is not :for_transaction(_, :committed(_)) {
    Journal.append never called
  }

  match command {
    :for_transaction(name, request) => :for_transaction(name, @serve(name, request))
    :vacuum => @vacuum()
  }
}

// Aborts the transactions that are still open.
pub fn Session.close(take self) -> List<Reply> {
  @engine.open.keys().sorted().map(name => Reply.for_transaction(name, :left_open))
}

fn Session.serve(edit self, name: Str, request: Request) -> Outcome {
  match request {
    :begin => {
      @engine.begin(name)
      :began(@engine.store.last_commit)
    }
    :take_step(step) => :answered(@engine.run(name, step))
    :commit => @commit(name)
    :abort => {
      @engine.abort(name)
      :aborted_on_request
    }
  }
}

fn Session.commit(edit self, name: Str) -> Outcome {
  match @engine.prepare(name) {
    :read_only => :committed_read_only
    :aborted(conflict) => :aborted(conflict)
    :ready(commit) => {
      @journal.append(commit)
      @engine.apply(commit)
      :committed(commit.number)
    }
  }
}

fn Session.vacuum(edit self) -> Reply {
  before = @engine.store.version_count()
  @engine.vacuum()
  @journal.rewrite(@engine.store)
  kept = @engine.store.version_count()
  :vacuumed(before - kept, kept)
}
