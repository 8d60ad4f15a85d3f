// Decides whether a transaction can commit, and says why if it can't.
//
// At commit, the transaction's steps are run again on the latest marks. If each gives the answer
// that it gave before, then the transaction behaves as if all of it had run at this moment, after
// every earlier commit. So the order of commits is an order in which they could have run alone.
import ./history { CommitNumber, Score, latest }
import ./scripts { Edits }
import ./serial { PlainMarks }
import ./steps { Answer, Draft, Step, TakenStep }
import ./stores { Store }

pub type Verdict = serializable(Map<Text, Edits>) | conflict(Conflict)

// `step` would now be answered differently, because of `changes`, which others have committed.
pub data Conflict { kind: ConflictKind, step: Step, changes: List<Change> }

pub type ConflictKind =
  | write_skew      // With the other changes, the step would break the double-marking rule.
  | write_conflict  // The step changes a record that has been changed since.
  | stale_read      // What the step was told is no longer so.

pub data Change { commit: CommitNumber, script: Text, kind: ChangeKind }
pub type ChangeKind = marked(marker: Text, score: Score) | withdrew(marker: Text) | finished

pub fn validate(store: Store, snapshot: CommitNumber, taken: [TakenStep]) -> Verdict {
  claim if result is :serializable(edits) { Draft { snapshot: latest, edits }.is_permitted(store) }

  // It passes exactly if the steps could have run alone on the latest marks, and then its edits
  // leave the marks just as that would have.
  claim every marks: PlainMarks {
    if store.holds(latest, marks) {
      (result is :serializable(_)) == marks.gives_all(taken)
        and if result is :serializable(edits) {
          Draft { snapshot: latest, edits }.sees(store, marks.after(taken))
        }
    }
  }

  var rerun = Draft { snapshot: latest }, first_conflict: Conflict? = none
  for at, each_step in taken {
    // Each step keeps the rule on the latest marks, so the whole commit does.
    invariant rerun.snapshot == latest and (first_conflict is not none or rerun.is_permitted(store))
    invariant every marks: PlainMarks {
      if store.holds(latest, marks) {
        rerun.sees(store, marks.after(taken[..at]))
          and (first_conflict is none) == marks.gives_all(taken[..at])
      }
    }

    answer = rerun.answer(store, each_step.step)
    prove every marks: PlainMarks {
      if store.holds(latest, marks) {
        marks.after(taken[..at]).gives(each_step.step, each_step.answer)
          == (answer == each_step.answer)
      }
    } by {
      serial.one_answer(marks.after(taken[..at]), each_step.step, answer, each_step.answer)
    }

    if answer != each_step.answer {
      // A broken rule is the most useful reason, even if an earlier read is stale too.
      if kind_of_conflict(each_step.answer, answer) is :write_skew {
        return :conflict(explain(each_step, answer, rerun, store, snapshot))
      }

      if first_conflict is none {
        first_conflict = explain(each_step, answer, rerun, store, snapshot)
      }
    }

    // The first answer decides, so that later steps are judged by the writes that were really made.
    if steps.is_write(each_step.answer) { rerun.write(each_step.step) }
  }

  if first_conflict is some(conflict) { :conflict(conflict) } else { :serializable(rerun.edits) }
}

fn kind_of_conflict(before: Answer, now: Answer) -> ConflictKind {
  if not steps.is_write(before) { return :stale_read }
  if now is :refused(:would_leave_one_marker | :too_few_to_finish) { return :write_skew }
  :write_conflict
}

// The sort of change that can turn one answer into another.
type Cause = any_change | same_record | withdrawal_or_finish | new_marker

fn cause_of(before: Answer, now: Answer) -> Cause {
  match before {
    :sheet(_) | :sheets(_) => :any_change
    :refused(:would_leave_one_marker | :too_few_to_finish) if steps.is_write(now) => :new_marker
    _ if kind_of_conflict(before, now) is :write_skew => :withdrawal_or_finish
    else => :same_record
  }
}

fn explain(
  taken: TakenStep,
  now: Answer,
  rerun: Draft,
  store: Store,
  snapshot: CommitNumber,
) -> Conflict {
  var changes = match taken.step {
    :on_script(name, _) => changes_since(snapshot, store, name)
    :list => store.scripts.keys().flat_map(name => changes_since(snapshot, store, name))
  }

  changes.retain(change => match cause_of(taken.answer, now) {
    :any_change => true
    :same_record => is_same_record(taken.step, change.kind)
    :withdrawal_or_finish => change.kind is not :marked(_, _) and not is_overwritten(change, rerun)
    :new_marker => change.kind is :marked(marker, _)
      and store.script(change.script).score_at(marker, snapshot) is none
  })

  changes.sort_by(change => (change.commit, change.script[..]))
  Conflict { kind: kind_of_conflict(taken.answer, now), step: taken.step, changes }
}

// A change makes no difference to the steps that follow the transaction's own write to its record.
fn is_overwritten(change: Change, rerun: Draft) -> Bool {
  edits = rerun.edits.get(change.script) else return false
  match change.kind {
    :marked(marker, _) | :withdrew(marker) => edits.marks.has(marker)
    :finished => edits.finishes
  }
}

fn is_same_record(step: Step, change: ChangeKind) -> Bool {
  :on_script(_, action) = step else return false
  match change {
    :marked(marker, _) | :withdrew(marker) =>
      action is :mark(written, _) | :withdraw(written) and written == marker
    :finished => action is :finish
  }
}

// The last change to each of the script's records that no longer reads as it does in the snapshot.
fn changes_since(snapshot: CommitNumber, store: Store, name: Str) -> List<Change> {
  script = store.script(name)
  var changes = List<Change>()
  for marker, versions in script.marks {
    score = versions.value_at(latest)
    if score == versions.value_at(snapshot) { continue }
    kind: ChangeKind = if score is some(given) { :marked(marker, given) } else { :withdrew(marker) }
    changes.push(Change { commit: versions.last_commit(), script: name, kind })
  }

  if script.finished_by is some(commit) and commit > snapshot {
    changes.push(Change { commit, script: name, kind: :finished })
  }

  changes
}
