// Says why a transaction was aborted: the kind of conflict, and the changes that it's blamed on.
// `Mismatch.explain` has an arm for each step, which leads to all that the step blames.
import ./history { CommitNumber, Score, latest }
import ./results { ScriptResult, Standing }
import ./scripts { Decision, Script }
import ./steps { Action, Answer, Draft, Step }
import ./stores { Store }

// `step` would now be answered differently, because of `changes`, which others have committed.
pub data Conflict { kind: ConflictKind, step: Step, changes: List<Change> }

pub type ConflictKind =
  | write_skew      // With the other changes, the step would break the double-marking rule.
  | outdated_marks  // The step is a decision, and the marks that it rests on have changed.
  | write_conflict  // The step changes a record that has been changed since.
  | stale_read      // What the step was told is no longer so.

pub data Change { commit: CommitNumber, kind: ChangeKind }
pub type ChangeKind = on_script(name: Text, change: ScriptChange) | set_tolerance(Score)

pub type ScriptChange =
  | marked(marker: Text, score: Score)
  | withdrew(marker: Text)
  | finished
  | decided(Decision)
  | cancelled

// A step that was told one thing, and would now be told another. `rerun` is the latest marks, with
// the writes of the transaction's earlier steps on top.
pub data Mismatch {
  step: read Step,
  told: read Answer,
  now: read Answer,
  rerun: read Draft,
  store: read Store,
  snapshot: CommitNumber,
}

pub fn Mismatch.explain(self) -> Conflict {
  match @step {
    :on_script(name, action) => @explain_action(action, @since(name))
    :list => @conflict(:stale_read, @in_each_script(since => since.marks() + since.finish()))
    :results(_) => @explain_results()
    :set_tolerance(_) => @conflict(:write_conflict, [@tolerance_change()])
  }
}

fn Mismatch.explain_action(self, action: Action, since: Since) -> Conflict {
  match action {
    :mark(marker, _) => @write_conflict(since, since.marks_of([marker]))
    :withdraw(marker) => @explain_withdraw(since, marker)
    :reassign(from, to) => @explain_reassign(since, from, to)
    :finish => @explain_finish(since)
    :decide(decision) => @explain_decide(since, decision.moderator)
    :show => @conflict(:stale_read, since.marks() + since.finish())
    :show_result => @explain_result(since)
  }
}

fn Mismatch.explain_withdraw(self, since: Since, marker: Str) -> Conflict {
  own_mark = since.marks_of([marker])
  if @told is :refused(_) { return @stale_refusal(since, own_mark) }
  if @now is :refused(:would_leave_one_marker) { return @write_skew(since) }
  @write_conflict(since, own_mark)
}

fn Mismatch.explain_reassign(self, since: Since, from: Str, to: Str) -> Conflict {
  // A refused reassignment wasn't told of the mark that it would have replaced.
  if @told is :refused(_) { return @stale_refusal(since, since.marks_of([from])) }

  // It's only write skew if its own two marks are as they were.
  own_marks = since.marks_of([from, to])
  if @now is :refused(:would_leave_one_marker) and own_marks.is_empty() {
    return @write_skew(since)
  }

  @write_conflict(since, own_marks)
}

fn Mismatch.explain_finish(self, since: Since) -> Conflict {
  if @told is :refused(_) { return @stale_refusal(since, since.finish()) }
  if @now is :refused(:too_few_to_finish) { return @write_skew(since) }
  @conflict(:write_conflict, since.finish())
}

fn Mismatch.explain_decide(self, since: Since, moderator: Str) -> Conflict {
  if @told is :refused(refusal) {
    refused_for = if refusal is :not_finished {
      since.finish()
    } else {
      since.marks_of([moderator])
    }

    return @conflict(:stale_read, refused_for)
  }

  if (@told, @now) is (:decided(told_marks, _), :decided(marks, _)) and marks == told_marks {
    @conflict(:write_conflict, since.decision())
  } else {
    @conflict(:outdated_marks, since.marks())
  }
}

fn Mismatch.explain_result(self, since: Since) -> Conflict {
  (:script_result(told), :script_result(now)) =
    (@told, @now) else panic("`result` is answered with a result")

  part = changed_part(told.standing, now.standing)
  var changes = since.to_part(part)
  if part is :marks and @does_tolerance_matter(told) { changes.push(@tolerance_change()) }
  @conflict(:stale_read, changes)
}

// Whether a new tolerance makes a difference to the marks that the step saw, or to the latest ones.
fn Mismatch.does_tolerance_matter(self, told: ScriptResult) -> Bool {
  first_run = Draft { ..@rerun, snapshot: @snapshot }
  (earlier, later) = (first_run.seen_tolerance(@store), @rerun.seen_tolerance(@store))
  first_run.standing(@store, told.name, later) != told.standing
    or @rerun.standing(@store, told.name, earlier) != @rerun.standing(@store, told.name, later)
}

// This is for `disputes` too. Both show the tolerance, so any change to it is blamed.
fn Mismatch.explain_results(self) -> Conflict {
  (:script_results(told_tolerance, told), :script_results(tolerance, now)) =
    (@told, @now) else panic("`results` and `disputes` are answered with results")

  var changes = @in_each_script(since => {
    line = standing_in(told, since.name)
    if line == standing_in(now, since.name) { return [] }

    // A script that would newly be shown could owe that to any of its records.
    shown = line else return since.marks() + since.finish() + since.decision()
    since.to_part(changed_part(shown, @rerun.standing(@store, since.name, tolerance)))
  })

  if tolerance != told_tolerance { changes.push(@tolerance_change()) }
  @conflict(:stale_read, changes)
}

fn standing_in(shown: [ScriptResult], name: Str) -> Standing? {
  line = try shown.get(shown.partition_point(line => line.name < name))
  if line.name == name { line.standing } else { none }
}

// A result rests on the finish, then on the decision, and only without one on the marks.
type ResultPart = finish | decision | marks

fn changed_part(told: Standing, now: Standing) -> ResultPart {
  if (told is :unfinished) != (now is :unfinished) { return :finish }
  if told is :decided(_) or now is :decided(_) { :decision } else { :marks }
}

// Only a withdrawal or the finish can make a write break the rule, and neither makes a difference
// once the transaction has written that record itself.
fn Mismatch.write_skew(self, since: Since) -> Conflict {
  own = @rerun.view(@store, since.name).edits
  withdrawals = since.marks_where((marker, _, score) => score is none and not own.marks.has(marker))
  @conflict(:write_skew, if own.finishes { withdrawals } else { withdrawals + since.finish() })
}

// A write to marks also meets the decision, unless it would still cancel the same one, or none.
fn Mismatch.write_conflict(self, since: Since, take changes: List<Change>) -> Conflict {
  if steps.cancelled_by(@told) != steps.cancelled_by(@now) { changes.append(since.decision()) }
  @conflict(:write_conflict, changes)
}

// Only a new marker lets a step go ahead that was refused for too few. Any other change of answer
// comes from the step's own record.
fn Mismatch.stale_refusal(self, since: Since, take to_own_record: List<Change>) -> Conflict {
  if @told is :refused(:would_leave_one_marker | :too_few_to_finish) and steps.is_write(@now) {
    @conflict(:stale_read, since.marks_where((_, earlier, _) => earlier is none))
  } else {
    @conflict(:stale_read, to_own_record)
  }
}

// The sort is stable, so each commit's changes stay in the order that they were given in.
fn Mismatch.conflict(self, kind: ConflictKind, take changes: List<Change>) -> Conflict {
  changes.sort_by(change => change.commit)
  Conflict { kind, step: @step, changes }
}

fn Mismatch.tolerance_change(self) -> Change {
  Change {
    commit: @store.tolerance.last_commit(),
    kind: :set_tolerance(@store.tolerance_at(latest)),
  }
}

// What `blame` picks from each script that others have written to, in order of name.
fn Mismatch.in_each_script(self, blame: fn(Since) -> List<Change>) -> List<Change> {
  names = @store.scripts.filter_map((name, script) => {
    if script.is_written_after(@snapshot) { some(copy name) } else { none }
  })

  names.sorted().flat_map(name => blame(@since(name)))
}

fn Mismatch.since(self, name: Str) -> Since {
  Since { name, script: @store.script(name), snapshot: @snapshot }
}

// What others have done to one script since a snapshot. Its methods give the last change to each of
// some records, leaving out those that still read as they do in the snapshot.
data Since { name: Str, script: read Script, snapshot: CommitNumber }

// `test` gets the marker, their score in the snapshot, and their latest score.
fn Since.marks_where(self, test: fn(Str, Score?, Score?) -> Bool) -> List<Change> {
  @script.marks.filter_map((marker, versions) => {
    (earlier, score) = (versions.value_at(@snapshot), versions.value_at(latest))
    if score == earlier or not test(marker, earlier, score) { return none }
    @change(
      versions.last_commit(),
      if score is some(given) { :marked(marker, given) } else { :withdrew(marker) },
    )
  })
}

fn Since.marks(self) -> List<Change> { @marks_where((_, _, _) => true) }

fn Since.marks_of(self, markers: [Str]) -> List<Change> {
  @marks_where((marker, _, _) => markers.has(marker))
}

fn Since.finish(self) -> List<Change> {
  commit = @script.finished_by else return []
  if commit > @snapshot { [@change(commit, :finished)] } else { [] }
}

fn Since.decision(self) -> List<Change> {
  decision = @script.decision.value_at(latest)
  if decision == @script.decision.value_at(@snapshot) { return [] }
  change: ScriptChange = if decision is some(made) { :decided(made) } else { :cancelled }
  [@change(@script.decision.last_commit(), change)]
}

fn Since.to_part(self, part: ResultPart) -> List<Change> {
  match part {
    :finish => @finish()
    :decision => @decision()
    :marks => @marks()
  }
}

fn Since.change(self, commit: CommitNumber, take change: ScriptChange) -> Change {
  Change { commit, kind: :on_script(@name, change) }
}
