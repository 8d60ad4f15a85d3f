import ./conflicts { validate }
import ./steps { Action, TakenStep }

fn on(name: Str, actions: List<Action>) -> List<Step> {
  actions.map(action => Step.on_script(name, action))
}

fn take_steps(store: Store, asked: [Step]) -> List<TakenStep> {
  var draft = Draft { snapshot: store.last_commit }, taken = List<TakenStep>()
  for step in asked {
    taken.push(TakenStep { step, answer: draft.run(store, step) })
  }

  taken
}

fn commit_alone(edit store: Store, asked: [Step]) {
  verdict = validate(store, store.last_commit, take_steps(store, asked))
  :serializable(draft) = verdict else panic("a transaction that ran alone was aborted")
  store.apply(draft.into_commit(store.last_commit + 1))
}

// Commit 1 is `setup`. The others both begin after it, and `first` becomes commit 2. Returns the
// conflict that keeps `second` from committing.
fn race_steps(setup: [Step], first: [Step], second: [Step]) -> Conflict? {
  var store = Store()
  commit_alone(edit store, setup)
  taken = take_steps(store, second)
  commit_alone(edit store, first)
  if validate(store, 1, taken) is :conflict(conflict) { conflict } else { none }
}

fn race(setup: List<Action>, first: List<Action>, second: List<Action>) -> Conflict? {
  race_steps(on("s1", setup), on("s1", first), on("s1", second))
}

fn conflict(kind: ConflictKind, action: Action, cause: ScriptChange) -> Conflict {
  changes: List<Change> = [Change { commit: 2, kind: :on_script("s1", cause) }]
  Conflict { kind, step: :on_script("s1", action), changes }
}

const two_marks: List<Action> = [:mark("ann", 61), :mark("bob", 64)]

const finished_with_three: List<Action> = [
  :mark("ann", 61),
  :mark("bob", 64),
  :mark("cat", 58),
  :finish,
]

test "withdrawing two of three marks is write skew, whether or not the script was read" {
  expected = conflict(:write_skew, :withdraw("bob"), :withdrew("ann"))
  expect race(finished_with_three, [:withdraw("ann")], [:withdraw("bob")]) == expected
  expect race(finished_with_three, [:withdraw("ann")], [:show, :withdraw("bob")]) == expected
}

test "finishing while a mark is withdrawn is write skew, in either order" {
  expect race(two_marks, [:finish], [:withdraw("ann")])
    == conflict(:write_skew, :withdraw("ann"), :finished)
  expect race(two_marks, [:withdraw("ann")], [:finish])
    == conflict(:write_skew, :finish, :withdrew("ann"))
}

test "two changes to one record conflict, and only that record is blamed" {
  expect race(two_marks, [:mark("ann", 70), :mark("bob", 1)], [:mark("ann", 80)])
    == conflict(:write_conflict, :mark("ann", 80), :marked("ann", 70))
  expect race(two_marks, [:finish], [:finish]) == conflict(:write_conflict, :finish, :finished)
}

test "a read is stale if a mark has appeared since, and so is a refusal" {
  expect race(two_marks, [:mark("cat", 5)], [:show, :mark("dev", 6)])
    == conflict(:stale_read, :show, :marked("cat", 5))
  expect race(two_marks, [:mark("cat", 5)], [:withdraw("cat"), :mark("dev", 6)])
    == conflict(:stale_read, :withdraw("cat"), :marked("cat", 5))
}

test "a refused step that would now succeed doesn't make a later step write skew" {
  expect race([:mark("ann", 61)], [:mark("bob", 64)], [:finish, :withdraw("ann")])
    == conflict(:stale_read, :finish, :marked("bob", 64))
}

test "a changed score isn't blamed for write skew, or for a refusal that no longer holds" {
  expect race(finished_with_three, [:mark("cat", 1), :withdraw("ann")], [:withdraw("bob")])
    == conflict(:write_skew, :withdraw("bob"), :withdrew("ann"))
  expect race([:mark("ann", 61)], [:mark("ann", 1), :mark("bob", 2)], [:finish, :mark("cat", 3)])
    == conflict(:stale_read, :finish, :marked("bob", 2))
}

test "a change that the transaction has overwritten isn't blamed for write skew" {
  expect race(
    two_marks + [:mark("cat", 5)],
    [:finish, :withdraw("ann")],
    [:finish, :withdraw("bob")],
  ) == conflict(:write_skew, :withdraw("bob"), :withdrew("ann"))
}

test "changes to different marks both commit if the rule still holds" {
  expect race(two_marks, [:mark("cat", 5)], [:mark("dev", 6)]) is none
  expect race(finished_with_three + [:mark("dev", 6)], [:withdraw("ann")], [:withdraw("bob")])
    is none
}

const by_cat: Decision = Decision { moderator: "cat", score: 55 }
const by_dev: Decision = Decision { moderator: "dev", score: 60 }
const undecided: List<Action> = two_marks + [:finish]
const decided: List<Action> = undecided + [:decide(by_dev)]

test "a decision on marks that have changed blames just those marks" {
  expect race(decided, [:mark("ann", 1)], [:decide(by_cat)])
    == conflict(:outdated_marks, :decide(by_cat), :marked("ann", 1))
  expect race(undecided, [:mark("cat", 1), :decide(by_dev)], [:decide(by_cat)])
    == conflict(:outdated_marks, :decide(by_cat), :marked("cat", 1))
}

test "a write conflicts with a decision that it wasn't told of" {
  second = each(Action.mark("cat", 1), :mark("ann", 1), :decide(by_cat))
  expect race(undecided, [:decide(by_dev)], [second])
    == conflict(:write_conflict, second, :decided(by_dev))
  expect race(decided, [:mark("bob", 1)], [:mark("ann", 1)])
    == conflict(:write_conflict, :mark("ann", 1), :cancelled)
}

test "a mark that keeps its score neither meets a decision nor is blamed on one" {
  expect race(undecided, [:decide(by_dev)], [:mark("ann", 61), :show]) is none
  expect race(decided, [:mark("ann", 1)], [:mark("ann", 61)])
    == conflict(:write_conflict, :mark("ann", 61), :marked("ann", 1))
}

test "a refused decision that would now get another answer is a stale read" {
  expect race(two_marks, [:mark("ann", 1), :finish], [:decide(by_cat), :mark("bob", 1)])
    == conflict(:stale_read, :decide(by_cat), :finished)
  expect race(
    finished_with_three,
    [:mark("ann", 1), :withdraw("cat")],
    [:decide(by_cat), :mark("bob", 1)],
  ) == conflict(:stale_read, :decide(by_cat), :withdrew("cat"))
}

test "an outdated decision is named in its turn, and a broken rule ahead of it" {
  expect race(undecided, [:mark("ann", 1)], [:show, :decide(by_cat)])
    == conflict(:stale_read, :show, :marked("ann", 1))
  expect race(finished_with_three, [:withdraw("ann")], [:decide(by_dev), :withdraw("bob")])
    == conflict(:write_skew, :withdraw("bob"), :withdrew("ann"))
}

// As `race`, with any steps. `second` ends with a write of its own. Returns the changes that it's
// aborted for.
fn blamed(setup: List<Step>, first: List<Step>, second: List<Step>) -> List<ChangeKind>? {
  conflict = try race_steps(setup, first, second + on("s9", [:mark("ann", 1)]))
  expect conflict.kind == :stale_read
  conflict.changes.map(change => copy change.kind)
}

fn to_s1(change: ScriptChange) -> ChangeKind { :on_script("s1", change) }

// s1 is finished, with marks that are 3 apart.
fn under_tolerance(tolerance: Score) -> List<Step> {
  on("s1", undecided) + [:set_tolerance(tolerance)]
}

test "a result isn't stale if it would still be the same" {
  ask = on("s1", [:show_result])
  expect blamed(under_tolerance(3), on("s1", [:mark("ann", 62), :mark("bob", 63)]), ask) is none
  expect blamed(under_tolerance(3), [:set_tolerance(4)], ask) is none
  expect blamed(on("s1", decided), [:set_tolerance(4)], ask) is none
  expect blamed(on("s1", two_marks), on("s1", [:mark("ann", 1)]), ask) is none
}

test "a result blames its marks or the tolerance, or both if both make a difference" {
  (ask, closer) = (on("s1", [:show_result]), on("s1", [:mark("ann", 62)]))
  mark = to_s1(:marked("ann", 62))
  expect blamed(under_tolerance(2), [:set_tolerance(3)], ask) == [:set_tolerance(3)]
  expect blamed(under_tolerance(0), closer + [:set_tolerance(1)], ask) == [mark]
  expect blamed(under_tolerance(0), closer + [:set_tolerance(2)], ask) == [mark, :set_tolerance(2)]
  expect blamed(under_tolerance(2), closer + [:set_tolerance(3)], ask) == [mark, :set_tolerance(3)]
}

test "a changed mean blames each changed mark, even one whose share is lost in rounding" {
  first = on("s1", [:mark("ann", 62), :mark("bob", 66)])
  expect blamed(under_tolerance(9), first, on("s1", [:show_result]))
    == [to_s1(:marked("ann", 62)), to_s1(:marked("bob", 66))]
}

test "a result that's been finished, decided or cancelled blames just that" {
  (ask, others) = (on("s1", [:show_result]), on("s1", [:mark("ann", 62)]) + [:set_tolerance(9)])
  expect blamed(on("s1", two_marks), others + on("s1", [:finish]), ask) == [to_s1(:finished)]
  expect blamed(under_tolerance(0), others + on("s1", [:decide(by_cat)]), ask)
    == [to_s1(:decided(by_cat))]
  expect blamed(on("s1", decided), others, ask) == [to_s1(:cancelled)]
}

test "a read or a list blames neither a decision nor the tolerance" {
  first = on("s1", [:mark("ann", 62), :decide(by_cat)]) + [:set_tolerance(9)]
  expect blamed(on("s1", decided), first, each(on("s1", [:show]), [:list]))
    == [to_s1(:marked("ann", 62))]
}

test "results and disputes blame only the scripts whose lines have changed" {
  setup = under_tolerance(3) + on("s2", [:mark("ann", 1), :mark("bob", 9), :finish])
  first = on("s1", [:mark("ann", 63)]) + on("s2", [:decide(by_cat)]) + on("s3", [:mark("ann", 1)])
  settled = ChangeKind.on_script("s2", :decided(by_cat))
  expect blamed(setup, first, [:results(:disputed)]) == [settled]
  expect blamed(setup, first, [:results(:all)])
    == [to_s1(:marked("ann", 63)), settled, :on_script("s3", :marked("ann", 1))]
  expect blamed(setup, on("s1", [:mark("ann", 63)]), [:results(:disputed)]) is none
}

test "a new dispute blames all that made it, and the tolerance is always shown" {
  ask: List<Step> = [:results(:disputed)]
  expect blamed(under_tolerance(3) + on("s1", [:decide(by_cat)]), on("s1", [:mark("ann", 1)]), ask)
    == [to_s1(:marked("ann", 1)), to_s1(:cancelled)]
  expect blamed(under_tolerance(3), on("s1", [:mark("ann", 63)]) + [:set_tolerance(4)], ask)
    == [:set_tolerance(4)]
}

test "a reassignment conflicts with a change to either of its marks, and to no other" {
  (move, other) = (Action.reassign("ann", "cat"), Action.mark("bob", 1))
  expect race(two_marks, [other], [move]) is none
  marker = each("ann", "cat")
  expect race(two_marks, [other, :mark(marker, 5)], [move])
    == conflict(:write_conflict, move, :marked(marker, 5))
  expect race(finished_with_three, [other, :withdraw(marker)], [move])
    == conflict(:write_conflict, move, :withdrew(marker))
}

test "a reassignment that would now leave one marker is write skew, and can cause it" {
  merge = Action.reassign("ann", "bob")
  expect race(two_marks, [:finish], [merge]) == conflict(:write_skew, merge, :finished)
  expect race(two_marks, [merge], [:finish]) == conflict(:write_skew, :finish, :withdrew("ann"))
  expect race(finished_with_three, [:withdraw("cat")], [:show, merge])
    == conflict(:write_skew, merge, :withdrew("cat"))
  expect race(finished_with_three, [merge], [:withdraw("cat")])
    == conflict(:write_skew, :withdraw("cat"), :withdrew("ann"))
}

test "a reassignment of a changed mark is a write conflict, even if it would break the rule too" {
  move = Action.reassign("ann", "cat")
  expect race(undecided, [:reassign("bob", "cat")], [move])
    == conflict(:write_conflict, move, :marked("cat", 64))
}

test "of a reassignment and a decision, the second to commit is aborted" {
  move = Action.reassign("ann", "cat")
  expect race(undecided, [:decide(by_cat)], [move])
    == conflict(:write_conflict, move, :decided(by_cat))
  expect race(undecided, [move], [:decide(by_cat)]) is some(found)
    and found.kind == :outdated_marks
    and found == race(undecided, [:mark("cat", 61), :withdraw("ann")], [:decide(by_cat)])
}

test "a refused reassignment blames just what it was refused for" {
  setup = on("s1", undecided)
  expect blamed(
    setup,
    on("s1", [:mark("cat", 1), :mark("bob", 2)]),
    on("s1", [:reassign("cat", "bob")]),
  ) == [to_s1(:marked("cat", 1))]
  expect blamed(
    setup,
    on("s1", [:reassign("ann", "cat")]),
    on("s1", [:reassign("ann", each("ann", "bob"))]),
  ) == [to_s1(:withdrew("ann"))]
  expect blamed(
    setup,
    on("s1", [:mark("ann", 1), :reassign("bob", "cat")]),
    on("s1", [:reassign("ann", "bob")]),
  ) == [to_s1(:marked("cat", 64))]
}
