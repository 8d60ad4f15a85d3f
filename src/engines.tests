import random
import ./blame { ConflictKind }
import ./commands { Request }
import ./model { Board, Who }
import ./replies { Outcome }
import ./steps { Action }

// An engine and the model, which make the same moves and have to agree.
type Pair {
  engine: Engine = Engine(Store()),
  board: Board = Board {},
  conflicts_seen: Set<ConflictKind> = Set(),
  stale_steps: Set<Step> = Set(),
  reassign_conflicts: Set<ConflictKind> = Set(),
  // by script, as the last moderator was told
  decided_on: Map<Text, List<(Text, history.Score)>> = Map(),
}

fn Pair.make(edit self, who: Who, request: Request) {
  outcome: Outcome = match request {
    :begin => {
      @engine.begin(who.name)
      :began(@engine.open[who.name].draft.snapshot)
    }
    :take_step(step) => :answered(@engine.run(who.name, step))
    :commit => @commit(who)
    :abort => {
      @engine.abort(who.name)
      :aborted_on_request
    }
  }

  @board.expect_outcome(who, request, outcome)
}

fn Pair.commit(edit self, who: Who) -> Outcome {
  taken = copy @engine.open[who.name].taken
  match @engine.prepare(who.name) {
    :read_only => :committed_read_only
    :ready(commit) => {
      @engine.apply(commit)
      for each_step in taken {
        if (each_step.step, each_step.answer) is (:on_script(name, _), :decided(told, _)) {
          @decided_on[name] = told
        }
      }

      :committed(commit.number)
    }
    :aborted(conflict) => {
      @conflicts_seen.add(conflict.kind)
      if conflict.kind is :stale_read { @stale_steps.add(conflict.step) }
      if conflict.step is :on_script(_, :reassign(_, _)) { @reassign_conflicts.add(conflict.kind) }
      :aborted(conflict)
    }
  }
}

// Each open transaction, and a new one, reads what the model does. This takes no step, so it can't
// cause a conflict.
fn Pair.expect_same_marks(self) {
  listed = Draft { snapshot: @engine.store.last_commit }.answer(@engine.store, :list)
  expect listed == @board.marks.listing()
  expect listed is :sheets(sheets)
    and sheets.all(sheet => not sheet.is_finished or sheet.marks.size >= 2)
  for who, own in @board.open {
    expect @engine.open[who.name].draft.answer(@engine.store, :list) == own.marks.listing()
    expect @engine.open[who.name].draft.answer(@engine.store, :results(:all))
      == own.marks.listing(:results(:all))
  }
}

// This goes by what moderators were told, and not by the model's rules.
fn Pair.expect_sound_decisions(self) {
  for name, script in @engine.store.scripts {
    decision = script.decision.value_at(latest) else continue
    expect Draft { snapshot: latest }.answer(@engine.store, :on_script(name, :show))
        is :sheet(sheet)
      and sheet.marks == @decided_on[name]
      and sheet.marks.all(mark => mark.0 != decision.moderator)
  }
}

fn play(seed: Int) -> Pair {
  var rng = random.new(seed), pair = Pair {}
  for _ in 0..320 {
    (who, request) = pair.board.random_move(edit rng)
    pair.make(who, request)
    if rng.below(8) == 0 { pair.engine.vacuum() }
    pair.expect_same_marks()
    pair.expect_sound_decisions()
  }

  pair
}

test "interleaved transactions behave as though they ran one at a time" (seed: Int) {
  _ = play(seed)
}

fn Pair.make_all(edit self, who: Who, requests: [Request]) {
  for request in requests {
    @make(who, request)
    @expect_same_marks()
  }
}

fn on_s2(action: Action) -> Request { :take_step(:on_script("s2", action)) }

// A random interleaving once found this. The mean goes from 2 to 1 with or without ann's
// withdrawal, and the model has to agree that it's blamed all the same.
test "an interleaving in which rounding hides one mark's share of a changed mean" {
  var pair = Pair {}
  pair.make_all(:t1, [:begin, :take_step(:set_tolerance(2))])
  pair.make_all(:t1, ["ann", "bob", "cat"].map(marker => on_s2(:mark(marker, 2))))
  pair.make_all(:t1, [on_s2(:finish), :commit])

  pair.make_all(:t3, [:begin, on_s2(:mark("cat", 2)), on_s2(:show_result), on_s2(:show)])
  pair.make_all(:t1, [:begin, on_s2(:withdraw("bob")), on_s2(:mark("bob", 0))])
  pair.make_all(:t1, [on_s2(:withdraw("ann")), :commit])
  pair.make_all(:t3, [:commit])
  expect pair.stale_steps == Set.of([Step.on_script("s2", :show_result)])
}

test "the random interleavings reach every kind of conflict" {
  var seen = Set<ConflictKind>()
  for seed in 0..30 { seen.add_all(play(seed).conflicts_seen) }
  expect seen == Set.of(ConflictKind.all)
}

test "the random interleavings reach a stale result, and stale listings of both kinds" {
  var seen = Set<Step>()
  for seed in 0..60 { seen.add_all(play(seed).stale_steps) }
  expect seen.has_all(Set.of([
    Step.on_script("s1", :show_result),
    :results(:all),
    :results(:disputed),
  ]))
}

test "the random interleavings reach each way that a reassignment is aborted" {
  var seen = Set<ConflictKind>()
  for seed in 0..200 { seen.add_all(play(seed).reassign_conflicts) }
  expect seen == Set.of([ConflictKind.write_skew, :write_conflict, :stale_read])
}

test "a name belongs to one open transaction at a time" {
  var engine = Engine(Store())
  expect engine.run("t", :list) fails :not_open
  expect engine.prepare("t") fails :not_open
  expect engine.abort("t") fails :not_open
  engine.begin("t")
  expect engine.begin("t") fails :already_open
  engine.abort("t")
  expect engine.begin("t") succeeds
}

test "with no transaction open, vacuuming leaves one version of each record" (seed: Int) {
  var pair = play(seed)
  for who in pair.board.open.keys() { pair.make(who, :abort) }
  pair.engine.vacuum()

  :sheets(sheets) = pair.board.marks.listing() else panic("a list is answered with sheets")
  has_tolerance =
    pair.board.commits.any(own => own.told.any(((step, _)) => step is :set_tolerance(_)))
  expect pair.engine.store.scripts.size == sheets.size
  expect pair.engine.store.version_count()
    == sheets.sum(sheet => sheet.marks.size)
      + sheets.count(sheet => sheet.is_finished)
      + pair.board.marks.decision_count()
      + if has_tolerance { 1 } else { 0 }
}

test "a commit makes one version of each record that it writes, unless that stays absent" (
  seed: Int,
) {
  var rng = random.new(seed), pair = Pair {}
  for _ in 0..1000 {
    (who, request) = pair.board.random_move(edit rng)
    pair.make(who, request)
  }

  expect pair.engine.store.version_count()
    == pair.board.commits.sum(own => own.versions_made().size)
}
