import random
import ./conflicts { ConflictKind }
import ./model { Copy, Marks, Move, Who }

// An engine and the model, which make the same moves and have to agree.
type Pair {
  engine: Engine = Engine(Store()),
  committed: Marks = Marks {},
  commits: List<Copy> = [],
  copies: Map<Who, Copy> = Map(),
  conflicts_seen: Set<ConflictKind> = Set(),
}

fn Pair.make(edit self, who: Who, move: Move) {
  match move {
    :begin => {
      @engine.begin(who.name)
      @copies[who] = Copy(@commits.size, @committed)
    }
    :take_step(step) => expect @engine.run(who.name, step) == @copies[who].run(step)
    :commit => @commit(who)
    :abort => @engine.abort(who.name)
  }

  if move is :commit | :abort { @copies.swap_remove(who) }
}

// A transaction that wrote commits exactly when it could have run alone after all earlier commits.
fn Pair.commit(edit self, who: Who) {
  has_written = @copies[who].has_written()
  alone = @copies[who].run_alone(@committed)
  match @engine.prepare(who.name) {
    :read_only => expect not has_written
    :ready(commit) => {
      expect has_written
      @committed = alone else panic("a commit isn't serializable")
      @commits.push(@copies[who])
      @engine.apply(commit)
    }
    :aborted(conflict) => {
      expect has_written and alone is none and not conflict.changes.is_empty()
      @copies[who].expect_true_reason(conflict, @committed, @commits)
      @conflicts_seen.add(conflict.kind)
    }
  }
}

// Each open transaction, and a new one, reads what the model does. Reading by a copy of the draft
// keeps this check from causing conflicts.
fn Pair.expect_same_marks(self) {
  var newest = Draft { snapshot: @engine.store.last_commit }, marks = copy @committed
  listed = newest.run(@engine.store, :list)
  expect listed == marks.run(:list)
  expect listed is :sheets(sheets)
    and sheets.all(sheet => not sheet.is_finished or sheet.marks.size >= 2)
  for who, own in @copies {
    var draft = copy @engine.open[who.name].draft, own_marks = copy own.marks
    expect draft.run(@engine.store, :list) == own_marks.run(:list)
  }
}

fn play(seed: Int) -> Pair {
  var rng = random.new(seed), pair = Pair {}
  for _ in 0..200 {
    who = Who.all[rng.below(3)]
    pair.make(who, model.random_move(edit rng, pair.copies.has(who)))
    if rng.below(8) == 0 { pair.engine.vacuum() }
    pair.expect_same_marks()
  }

  pair
}

test "interleaved transactions behave as though they ran one at a time" (seed: Int) {
  _ = play(seed)
}

test "the random interleavings reach every kind of conflict" {
  var seen = Set<ConflictKind>()
  for seed in 0..30 { seen.add_all(play(seed).conflicts_seen) }
  expect seen == Set.of(ConflictKind.all)
}

test "a name belongs to one open transaction at a time" {
  var engine = Engine(Store())
  expect engine.run("t", :list) fails :not_open
  expect engine.prepare("t") fails :not_open
  expect engine.abort("t") fails :not_open
  engine.begin("t")
  expect engine.begin("t") fails :already_open
  engine.abort("t")
  expect engine.begin("t") succeeds
}

test "with no transaction open, vacuuming leaves one version of each record" (seed: Int) {
  var pair = play(seed)
  for who in pair.copies.keys() { pair.make(who, :abort) }
  pair.engine.vacuum()

  :sheets(sheets) = pair.committed.run(:list) else panic("a list is answered with sheets")
  expect pair.engine.store.scripts.size == sheets.size
  expect pair.engine.store.version_count()
    == sheets.sum(sheet => sheet.marks.size) + sheets.count(sheet => sheet.is_finished)
}
