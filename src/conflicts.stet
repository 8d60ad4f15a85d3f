// Decides whether a transaction can commit. If it can't, src/blame.stet says why.
//
// At commit, the transaction's steps are run again on the latest marks. If each gives the answer
// that it gave before, then the transaction behaves as if all of it had run at this moment, after
// every earlier commit. So the order of commits is an order in which they could have run alone.
import ./blame { Conflict, Mismatch }
import ./history { CommitNumber, latest }
import ./serial { PlainMarks }
import ./steps { Answer, Draft, TakenStep }
import ./stores { Store }

pub type Verdict = serializable(Draft) | conflict(Conflict)

pub fn validate(store: Store, snapshot: CommitNumber, taken: [TakenStep]) -> Verdict {
  claim if result is :serializable(draft) { draft.snapshot == latest and draft.is_permitted(store) }

  // It passes exactly if the steps could have run alone on the latest marks, and then its edits
  // leave the marks just as that would have.
  claim every marks: PlainMarks {
    if store.holds(latest, marks) {
      (result is :serializable(_)) == marks.gives_all(taken)
        and if result is :serializable(draft) { draft.sees(store, marks.after(taken)) }
    }
  }

  var rerun = Draft { snapshot: latest }, first_conflict: Conflict? = none
  for at, each_step in taken {
    // Each step keeps the rule on the latest marks, so the whole commit does.
    invariant rerun.snapshot == latest and (first_conflict is not none or rerun.is_permitted(store))
    invariant every marks: PlainMarks {
      if store.holds(latest, marks) {
        (first_conflict is none) == marks.gives_all(taken[..at])
          and (first_conflict is not none or rerun.sees(store, marks.after(taken[..at])))
      }
    }

    answer = rerun.answer(store, each_step.step)
    prove every marks: PlainMarks {
      if store.holds(latest, marks) and first_conflict is none {
        marks.after(taken[..at]).gives(each_step.step, each_step.answer)
          == (answer == each_step.answer)
      }
    } by {
      serial.one_answer(marks.after(taken[..at]), each_step.step, answer, each_step.answer)
    }

    if answer != each_step.answer {
      mismatch = Mismatch {
        step: each_step.step,
        told: each_step.answer,
        now: answer,
        rerun,
        store,
        snapshot,
      }

      // A broken rule is the most useful reason, even if an earlier read is stale too.
      if breaks_rule(each_step.answer, answer) { return :conflict(mismatch.explain()) }
      if first_conflict is none { first_conflict = mismatch.explain() }
    }

    // The first answer decides, so that later steps are judged by the writes that were really made.
    if steps.is_write(each_step.answer) { rerun.write(each_step.step, each_step.answer) }
  }

  if first_conflict is some(conflict) { :conflict(conflict) } else { :serializable(rerun) }
}

fn breaks_rule(before: Answer, now: Answer) -> Bool {
  steps.is_write(before) and now is :refused(:would_leave_one_marker | :too_few_to_finish)
}
