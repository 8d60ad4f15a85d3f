// Carries out commands on an engine.
import ./commands { Command, Request }
import ./engines { Engine }
import ./replies { Outcome, Reply }
import ./stores { Store }

pub type Session { engine: Engine }

pub fn Session.new() -> Session { Session { engine: Engine(Store()) } }

pub fn Session.run(edit self, command: Command) -> Reply {
  match command {
    :for_transaction(name, request) => :for_transaction(name, @serve(name, request))
  }
}

// Aborts the transactions that are still open.
pub fn Session.close(take self) -> List<Reply> {
  @engine.open.keys().sorted().map(name => Reply.for_transaction(name, :left_open))
}

fn Session.serve(edit self, name: Str, request: Request) -> Outcome {
  match request {
    :begin => {
      @engine.begin(name)
      :began(@engine.store.last_commit)
    }
    :take_step(step) => :answered(@engine.run(name, step))
    :commit => @commit(name)
    :abort => {
      @engine.abort(name)
      :aborted_on_request
    }
  }
}

fn Session.commit(edit self, name: Str) -> Outcome {
  match @engine.prepare(name) {
    :read_only => :committed_read_only
    :aborted(conflict) => :aborted(conflict)
    :ready(commit) => {
      @engine.apply(commit)
      :committed(commit.number)
    }
  }
}
