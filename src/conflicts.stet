// Decides whether a transaction can commit, and says why if it can't.
//
// At commit, the transaction's steps are run again on the latest marks. If each gives the answer
// that it gave before, then the transaction behaves as if all of it had run at this moment, after
// every earlier commit. So the order of commits is an order in which they could have run alone.
import ./history { CommitNumber, Score, latest }
import ./scripts { Edits }
import ./steps { Answer, Draft, Step }
import ./stores { Store }

pub data TakenStep { step: Step, answer: Answer }

pub type Verdict = serializable(Map<Text, Edits>) | conflict(Conflict)

// `step` would now be answered differently, because of `changes`, which others have committed.
pub data Conflict { kind: ConflictKind, step: Step, changes: List<Change> }

pub type ConflictKind =
  | write_skew      // With the other changes, the step would break the double-marking rule.
  | write_conflict  // The step changes a record that has been changed since.
  | stale_read      // What the step was told is no longer so.

pub data Change { commit: CommitNumber, script: Text, kind: ChangeKind }
pub type ChangeKind = marked(marker: Text, score: Score) | withdrew(marker: Text) | finished

pub fn validate(store: Store, snapshot: CommitNumber, taken: [TakenStep]) -> Verdict {
  claim if result is :serializable(edits) { Draft { snapshot: latest, edits }.is_permitted(store) }

  var rerun = Draft { snapshot: latest }, first_conflict: Conflict? = none
  for each_step in taken {
    // Each step keeps the rule on the latest marks, so the whole commit does.
    invariant rerun.snapshot == latest and rerun.is_permitted(store)

    // A step that was refused mustn't write now, or a later step could be blamed for that write.
    answer = if steps.is_write(each_step.answer) {
      rerun.run(store, each_step.step)
    } else {
      rerun.answer(store, each_step.step)
    }

    if answer == each_step.answer { continue }

    // A broken rule is the most useful reason, even if an earlier read is stale too.
    kind = kind_of_conflict(each_step.answer, answer)
    if kind is :write_skew {
      return :conflict(explain(kind, each_step.step, store, snapshot))
    }

    if first_conflict is none {
      first_conflict = explain(kind, each_step.step, store, snapshot)
    }
  }

  if first_conflict is some(conflict) { :conflict(conflict) } else { :serializable(rerun.edits) }
}

fn kind_of_conflict(before: Answer, now: Answer) -> ConflictKind {
  if not steps.is_write(before) { return :stale_read }
  if now is :refused(:would_leave_one_marker | :too_few_to_finish) { return :write_skew }
  :write_conflict
}

fn explain(kind: ConflictKind, step: Step, store: Store, snapshot: CommitNumber) -> Conflict {
  var changes = match step {
    :on_script(name, _) => changes_since(snapshot, store, name)
    :list => store.scripts.keys().flat_map(name => changes_since(snapshot, store, name))
  }

  if kind is :write_conflict { changes.retain(change => is_same_record(step, change.kind)) }
  changes.sort_by(change => (change.commit, change.script[..]))
  Conflict { kind, step, changes }
}

fn is_same_record(step: Step, change: ChangeKind) -> Bool {
  :on_script(_, action) = step else return false
  match change {
    :marked(marker, _) | :withdrew(marker) =>
      action is :mark(written, _) | :withdraw(written) and written == marker
    :finished => action is :finish
  }
}

// The last change to each of the script's records that no longer reads as it does in the snapshot.
fn changes_since(snapshot: CommitNumber, store: Store, name: Str) -> List<Change> {
  script = store.script(name)
  var changes = List<Change>()
  for marker, versions in script.marks {
    score = versions.score_at(latest)
    if score == versions.score_at(snapshot) { continue }
    kind: ChangeKind = if score is some(given) { :marked(marker, given) } else { :withdrew(marker) }
    changes.push(Change { commit: versions.last_commit(), script: name, kind })
  }

  if script.finished_by is some(commit) and commit > snapshot {
    changes.push(Change { commit, script: name, kind: :finished })
  }

  changes
}
