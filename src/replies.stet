// What the command prints for each line that it runs.
import ./blame { Change, Conflict }
import ./history { CommitNumber, Score }
import ./results { ScriptResult }
import ./scripts { Decision }
import ./steps { Answer, Refusal, Sheet, Step }

pub type Reply = for_transaction(name: Text, outcome: Outcome) | vacuumed(removed: Int, kept: Int)

pub type Outcome =
  | began(snapshot: CommitNumber)
  | answered(Answer)
  | committed(CommitNumber)
  | committed_read_only
  | aborted(Conflict)
  | aborted_on_request
  | left_open

// Whether something that was asked for wasn't done.
pub fn Reply.is_setback(self) -> Bool {
  self is :for_transaction(_, :answered(:refused(_)) | :aborted(_) | :left_open)
}

pub fn Reply.lines(self) -> List<Text> {
  match self {
    :for_transaction(name, outcome) => outcome_lines(outcome).map(line => "{name}: {line}")
    :vacuumed(removed, kept) => ["vacuum removed {counted(removed, "version")} and kept {kept}"]
  }
}

fn outcome_lines(outcome: Outcome) -> List<Text> {
  match outcome {
    :began(snapshot) => ["began after commit {snapshot}"]
    :answered(answer) => answer_lines(answer)
    :committed(number) => ["committed as commit {number}"]
    :committed_read_only => ["committed, with nothing to write"]
    :aborted(conflict) => ["aborted: {conflict_text(conflict)}"]
    :aborted_on_request => ["aborted as asked"]
    :left_open => ["aborted: the input ended before it committed"]
  }
}

fn answer_lines(answer: Answer) -> List<Text> {
  match answer {
    :marked(none, cancelled) => ["marked{cancelled_text(cancelled)}"]
    :marked(some(score), cancelled) => ["marked, in place of {score}{cancelled_text(cancelled)}"]
    :withdrawn(score, cancelled) => ["withdrew {score}{cancelled_text(cancelled)}"]
    :reassigned(score, none, cancelled) => ["reassigned {score}{cancelled_text(cancelled)}"]
    :reassigned(score, some(replaced), cancelled) => [
      "reassigned {score}, in place of {replaced}{cancelled_text(cancelled)}",
    ]
    :finished => ["finished"]
    :decided(marks, none) => [with_marks("decided on", marks)]
    :decided(marks, some(replaced)) => [
      "{with_marks("decided on", marks)}, in place of {decision_text(replaced)}",
    ]
    :tolerance_set(replaced) => ["tolerance set, in place of {replaced}"]
    :refused(refusal) => ["refused: {refusal_text(refusal)}"]
    :sheet(sheet) => [sheet_text(sheet)]
    :sheets(sheets) => {
      var lines: List<Text> = [counted(sheets.size, "script")]
      for sheet in sheets { lines.push(sheet_text(sheet)) }
      lines
    }
    :script_result(shown) => [result_text(shown)]
    :script_results(tolerance, shown) => {
      var lines: List<Text> = ["{counted(shown.size, "script")}, tolerance {tolerance}"]
      for line in shown { lines.push(result_text(line)) }
      lines
    }
  }
}

table refusal_text(refusal: Refusal) -> Str {
  :no_such_mark           => "that marker has no mark on the script"
  :same_marker            => "those are the same marker"
  :would_leave_one_marker => "a finished script has to keep marks from two different markers"
  :too_few_to_finish      => "a script needs marks from two different markers to be finished"
  :already_finished       => "the script is already finished"
  :not_finished           => "only a finished script can be decided"
  :moderator_has_mark     => "that moderator has a mark on the script"
}

fn sheet_text(sheet: Sheet) -> Text {
  with_marks(
    "{sheet.name} {if sheet.is_finished { "finished" } else { "unfinished" }}",
    sheet.marks,
  )
}

fn result_text(shown: ScriptResult) -> Text {
  match shown.standing {
    :unfinished => "{shown.name} unfinished"
    :decided(decision) => "{shown.name} decided {decision.score} by {decision.moderator}"
    :agreed(score) => "{shown.name} agreed {score}"
    :disputed(marks) => with_marks("{shown.name} disputed", marks)
  }
}

fn with_marks(take text: Text, marks: [(Text, Score)]) -> Text {
  for (marker, score) in marks { text.add(" {marker}={score}") }
  text
}

fn decision_text(decision: Decision) -> Text {
  "{decision.moderator}'s decision of {decision.score}"
}

fn cancelled_text(cancelled: Decision?) -> Text {
  if cancelled is some(decision) { "; cancelled {decision_text(decision)}" } else { "" }
}

fn conflict_text(conflict: Conflict) -> Text {
  step = "`{step_text(conflict.step)}`"
  problem = match conflict.kind {
    :write_skew => "write skew: {step} would leave a finished script with fewer than two markers"
    :outdated_marks => "write skew: {step} would rest on marks that have changed"
    :write_conflict => "write conflict: {step} changes a record that was changed first"
    :stale_read => "stale read: {step} would now get a different answer"
  }

  "{problem}, because {changes_text(conflict.changes)}"
}

fn step_text(step: Step) -> Text {
  match step {
    :on_script(name, :mark(marker, score)) => "mark {name} {marker} {score}"
    :on_script(name, :withdraw(marker)) => "withdraw {name} {marker}"
    :on_script(name, :reassign(from, to)) => "reassign {name} {from} {to}"
    :on_script(name, :finish) => "finish {name}"
    :on_script(name, :show) => "read {name}"
    :on_script(name, :decide(decision)) => "decide {name} {decision.moderator} {decision.score}"
    :on_script(name, :show_result) => "result {name}"
    :list => "list"
    :results(:all) => "results"
    :results(:disputed) => "disputes"
    :set_tolerance(tolerance) => "tolerance {tolerance}"
  }
}

// A list can conflict with every change in the store, so only the first few are spelled out.
const changes_shown = 3

fn changes_text(changes: [Change]) -> Text {
  var parts = changes.first_items(changes_shown).map(change => change_text(change))
  hidden = changes.size - parts.size
  if hidden > 0 { parts.push("{counted(hidden, "more record")} changed") }

  parts.join(" and ")
}

fn change_text(change: Change) -> Text {
  action = match change.kind {
    :on_script(name, :marked(marker, score)) => "set {marker}'s mark for {name} to {score}"
    :on_script(name, :withdrew(marker)) => "withdrew {marker}'s mark for {name}"
    :on_script(name, :finished) => "finished {name}"
    :on_script(name, :decided(decision)) =>
      "decided {name} as {decision.score} by {decision.moderator}"
    :on_script(name, :cancelled) => "cancelled the decision on {name}"
    :set_tolerance(tolerance) => "set the tolerance to {tolerance}"
  }

  "commit {change.commit} {action}"
}

// Unlike `with_noun`, this puts no commas in the number, since other programs read these replies.
fn counted(count: Int, noun: Str) -> Text {
  if count == 1 { "1 {noun}" } else { "{count} {noun}s" }
}
