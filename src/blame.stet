// Says why a transaction was aborted: the kind of conflict, and the changes that it's blamed on.
import ./conflicts { breaks_rule }
import ./history { CommitNumber, Score, latest }
import ./results { ScriptResult, Standing }
import ./scripts { Decision, Script }
import ./steps { Answer, Draft, Step, TakenStep }
import ./stores { Store }

// `step` would now be answered differently, because of `changes`, which others have committed.
pub data Conflict { kind: ConflictKind, step: Step, changes: List<Change> }

pub type ConflictKind =
  | write_skew      // With the other changes, the step would break the double-marking rule.
  | outdated_marks  // The step is a decision, and the marks that it rests on have changed.
  | write_conflict  // The step changes a record that has been changed since.
  | stale_read      // What the step was told is no longer so.

pub data Change { commit: CommitNumber, kind: ChangeKind }
pub type ChangeKind = on_script(name: Text, change: ScriptChange) | set_tolerance(Score)

pub type ScriptChange =
  | marked(marker: Text, score: Score)
  | withdrew(marker: Text)
  | finished
  | decided(Decision)
  | cancelled

// Whether the step is a reassignment, and either of its marks has changed since the snapshot.
fn reassigns_changed_mark(step: Step, store: Store, snapshot: CommitNumber) -> Bool {
  :on_script(name, :reassign(from, to)) = step else return false
  script = store.script(name)
  script.score_at(from, snapshot) != script.score_at(from, latest)
    or script.score_at(to, snapshot) != script.score_at(to, latest)
}

fn kind_of_conflict(
  taken: TakenStep,
  now: Answer,
  store: Store,
  snapshot: CommitNumber,
) -> ConflictKind {
  before = taken.answer
  if not steps.is_write(before) { return :stale_read }
  if reassigns_changed_mark(taken.step, store, snapshot) { return :write_conflict }
  if breaks_rule(before, now) { return :write_skew }
  if before is :decided(told, _) and not (now is :decided(found, _) and found == told) {
    return :outdated_marks
  }

  :write_conflict
}

// The sort of change that can turn one answer into another.
type Cause =
  | no_change
  | any_change
  | marks
  | finish
  | decision
  | marks_or_finish
  | same_record
  | same_record_or_decision
  | withdrawal_or_finish
  | new_marker

fn cause_of(kind: ConflictKind, before: Answer, now: Answer) -> Cause {
  match before {
    :script_result(told) if now is :script_result(found) =>
      cause_of_result(told.standing, found.standing)
    :sheet(_) | :sheets(_) => :marks_or_finish
    :refused(:not_finished) => :finish
    :refused(:would_leave_one_marker | :too_few_to_finish) if steps.is_write(now) => :new_marker
    _ if kind is :write_skew => :withdrawal_or_finish
    _ if kind is :outdated_marks => :marks
    :decided(_, _) => :decision
    :marked(_, cancelled) | :withdrawn(_, cancelled) | :reassigned(_, _, cancelled)
      if cancelled != steps.cancelled_by(now) => :same_record_or_decision
    else => :same_record
  }
}

// A result rests on the finish, then on the decision, and only without one on the marks.
fn cause_of_result(before: Standing, now: Standing) -> Cause {
  if (before is :unfinished) != (now is :unfinished) { return :finish }
  if before is :decided(_) or now is :decided(_) { :decision } else { :marks }
}

// The same for one script, in a step that shows many results.
fn cause_in_results(
  told: [ScriptResult],
  found: [ScriptResult],
  name: Str,
  rerun: Draft,
  store: Store,
) -> Cause {
  (before, now) = (standing_in(told, name), standing_in(found, name))
  if before == now { return :no_change }
  shown = before else return :any_change
  cause_of_result(shown, rerun.standing(store, name, rerun.seen_tolerance(store)))
}

fn standing_in(shown: [ScriptResult], name: Str) -> Standing? {
  line = try shown.get(shown.partition_point(line => line.name < name))
  if line.name == name { line.standing } else { none }
}

pub fn explain(
  taken: TakenStep,
  now: Answer,
  rerun: Draft,
  store: Store,
  snapshot: CommitNumber,
) -> Conflict {
  kind = kind_of_conflict(taken, now, store, snapshot)
  names: List<Text> = match taken.step {
    :on_script(name, _) => [name]
    :list | :results(_) => store.scripts.keys().sorted()
    :set_tolerance(_) => []
  }

  var changes = List<Change>()
  for name in names {
    script = store.script(name)
    made = changes_since(snapshot, script)
    if made.is_empty() { continue }
    cause = if (taken.answer, now) is (:script_results(_, told), :script_results(_, found)) {
      cause_in_results(told, found, name, rerun, store)
    } else {
      cause_of(kind, taken.answer, now)
    }

    for (commit, change) in made {
      is_blamed = match cause {
        :no_change => false
        :any_change => true
        :marks => change is :marked(_, _) | :withdrew(_)
        :finish => change is :finished
        :decision => is_to_decision(change)
        :marks_or_finish => not is_to_decision(change)
        :same_record => is_same_record(taken, change)
        :same_record_or_decision => is_same_record(taken, change) or is_to_decision(change)
        :withdrawal_or_finish =>
          change is :withdrew(_) | :finished and not is_overwritten(name, change, rerun)
        :new_marker => change is :marked(marker, _) and script.score_at(marker, snapshot) is none
      }

      if is_blamed {
        changes.push(Change { commit, kind: :on_script(name, change) })
      }
    }
  }

  if is_tolerance_blamed(taken.answer, now, rerun, store, snapshot) {
    commit = store.tolerance.last_commit()
    changes.push(Change { commit, kind: :set_tolerance(store.tolerance_at(latest)) })
  }

  changes.sort_by(change => change.commit)
  Conflict { kind, step: taken.step, changes }
}

fn is_tolerance_blamed(
  before: Answer,
  now: Answer,
  rerun: Draft,
  store: Store,
  snapshot: CommitNumber,
) -> Bool {
  match before {
    :tolerance_set(_) => true
    :script_results(told, _) => told != rerun.seen_tolerance(store)
    :script_result(told) if cause_of(:stale_read, before, now) is :marks => {
      // It has to make a difference to the marks that the step saw, or to the latest ones.
      first_run = Draft { ..rerun, snapshot }
      (earlier, later) = (first_run.seen_tolerance(store), rerun.seen_tolerance(store))
      first_run.standing(store, told.name, later) != told.standing
        or rerun.standing(store, told.name, earlier) != rerun.standing(store, told.name, later)
    }
    else => false
  }
}

// A change makes no difference to the steps that follow the transaction's own write to its record.
fn is_overwritten(name: Str, change: ScriptChange, rerun: Draft) -> Bool {
  edits = rerun.edits.get(name) else return false
  match change {
    :marked(marker, _) | :withdrew(marker) => edits.marks.has(marker)
    :finished => edits.finishes
    :decided(_) | :cancelled => edits.decision is not none
  }
}

fn is_to_decision(change: ScriptChange) -> Bool { change is :decided(_) | :cancelled }

// Whether the change is to the mark of a person whom the step names, or to the finish it asks for.
// A refused reassignment wasn't told of the mark that it would have replaced.
fn is_same_record(taken: TakenStep, change: ScriptChange) -> Bool {
  :on_script(_, action) = taken.step else return false
  match change {
    :marked(marker, _) | :withdrew(marker) => match action {
      :mark(named, _) | :withdraw(named) => named == marker
      :reassign(from, to) => from == marker or (to == marker and steps.is_write(taken.answer))
      :decide(decision) => decision.moderator == marker
      else => false
    }
    :finished => action is :finish
    :decided(_) | :cancelled => false
  }
}

// The last change to each of the script's records that no longer reads as it does in the snapshot.
fn changes_since(snapshot: CommitNumber, script: Script) -> List<(CommitNumber, ScriptChange)> {
  var changes = List<(CommitNumber, ScriptChange)>()
  for marker, versions in script.marks {
    score = versions.value_at(latest)
    if score == versions.value_at(snapshot) { continue }
    change: ScriptChange = if score is some(given) {
      :marked(marker, given)
    } else {
      :withdrew(marker)
    }

    changes.push((versions.last_commit(), change))
  }

  if script.finished_by is some(commit) and commit > snapshot { changes.push((commit, :finished)) }

  decision = script.decision.value_at(latest)
  if decision != script.decision.value_at(snapshot) {
    change: ScriptChange = if decision is some(made) { :decided(made) } else { :cancelled }
    changes.push((script.decision.last_commit(), change))
  }

  changes
}
