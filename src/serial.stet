// What steps mean when transactions run one at a time, on plain marks that have no versions,
// snapshots or drafts. The claims compare the engine with this, so it calls none of the engine's
// code.
import ./history { Score }
import ./results { ScriptResult }
import ./scripts { Decision }
import ./steps { Answer, Selection, Sheet, Step, TakenStep }

pub spec data PlainMarks {
  scores: SpecMap<(Text, Text), Score>,  // by script and marker
  finished: SpecSet<Text>,
  decisions: SpecMap<Text, Decision>,  // by script
  tolerance: Score,
}

pub spec fn PlainMarks.score(self, name: Text, marker: Text) -> Score? {
  @scores.get((name, marker))
}

// Whether two different markers have marked the script, not counting the one who is left out.
pub spec fn PlainMarks.has_two_markers(self, name: Text, leaving_out: Text?) -> Bool {
  any first: Text {
    any second: Text {
      first != second
        and leaving_out != first
        and leaving_out != second
        and @score(name, first) is not none
        and @score(name, second) is not none
    }
  }
}

// Whether these are all of the script's marks and no others, in order of marker.
pub spec fn PlainMarks.are_marks_of(self, name: Text, shown: [(Text, Score)]) -> Bool {
  (every mark in shown { @score(name, mark.0) == mark.1 })
    and (every marker: Text {
      @score(name, marker) is none or any mark in shown { mark.0 == marker }
    })
    and shown.strictly_sorted((a, b) => a.0 < b.0)
}

pub spec fn PlainMarks.is_sheet(self, sheet: Sheet) -> Bool {
  sheet.is_finished == @finished.has(sheet.name) and @are_marks_of(sheet.name, sheet.marks)
}

// Whether there's a sheet for each script that has marks and for no other, in order of name.
pub spec fn PlainMarks.is_listing(self, sheets: [Sheet]) -> Bool {
  (every sheet in sheets { @is_sheet(sheet) and sheet.marks.size > 0 })
    and (every name: Text {
      every marker: Text {
        @score(name, marker) is none or any sheet in sheets { sheet.name == name }
      }
    })
    and sheets.strictly_sorted((a, b) => a.name < b.name)
}

// Whether no two of the script's marks are further apart than the tolerance.
pub spec fn PlainMarks.are_close(self, name: Text) -> Bool {
  every first: Text {
    every second: Text {
      if @score(name, first) is some(high) and @score(name, second) is some(low) {
        high - low <= @tolerance
      }
    }
  }
}

// Whether the marks' exact mean is from half below the score to just under half above it.
pub spec fn is_mean(score: Int, marks: [(Text, Score)]) -> Bool {
  (2 * score - 1) * marks.size <= 2 * marks.sum(mark => mark.1) < (2 * score + 1) * marks.size
}

pub spec fn PlainMarks.is_result(self, shown: ScriptResult) -> Bool {
  name = shown.name
  if not @finished.has(name) { return shown.standing is :unfinished }
  if @decisions.get(name) is some(decision) { return shown.standing == :decided(decision) }
  if not @are_close(name) {
    return shown.standing is :disputed(marks) and @are_marks_of(name, marks)
  }

  shown.standing is :agreed(score) and any sheet: Sheet {
    sheet.name == name and @is_sheet(sheet) and is_mean(score, sheet.marks)
  }
}

pub spec fn PlainMarks.is_selected(self, selection: Selection, name: Text) -> Bool {
  (any marker: Text { @score(name, marker) is not none })
    and (selection is :all
      or (@finished.has(name) and @decisions.get(name) is none and not @are_close(name)))
}

// Whether there's a result for each selected script and for no other, in order of name.
pub spec fn PlainMarks.are_results(self, selection: Selection, shown: [ScriptResult]) -> Bool {
  (every line in shown { @is_result(line) and @is_selected(selection, line.name) })
    and (every name: Text {
      not @is_selected(selection, name) or any line in shown { line.name == name }
    })
    and shown.strictly_sorted((a, b) => a.name < b.name)
}

// Whether this is the answer that the step gets from these marks.
pub spec fn PlainMarks.gives(self, step: Step, answer: Answer) -> Bool {
  match step {
    :list => answer is :sheets(sheets) and @is_listing(sheets)
    :results(selection) => answer is :script_results(tolerance, shown)
      and tolerance == @tolerance
      and @are_results(selection, shown)
    :set_tolerance(_) => answer == :tolerance_set(@tolerance)
    :on_script(name, :show) => answer is :sheet(sheet) and sheet.name == name and @is_sheet(sheet)
    :on_script(name, :show_result) =>
      answer is :script_result(shown) and shown.name == name and @is_result(shown)
    :on_script(name, :mark(marker, score)) if @score(name, marker) == score =>
      answer == :marked(score, none)
    :on_script(name, :mark(marker, _)) =>
      answer == :marked(@score(name, marker), @decisions.get(name))
    :on_script(name, :withdraw(marker)) => {
      score = @score(name, marker) else return answer is :refused(:no_such_mark)
      if @finished.has(name) and not @has_two_markers(name, marker) {
        answer is :refused(:would_leave_one_marker)
      } else {
        answer == :withdrawn(score, @decisions.get(name))
      }
    }
    :on_script(name, :reassign(from, to)) => {
      score = @score(name, from) else return answer is :refused(:no_such_mark)
      if from == to { return answer is :refused(:same_marker) }
      if @finished.has(name) and @score(name, to) is not none and not @has_two_markers(name, from) {
        answer is :refused(:would_leave_one_marker)
      } else {
        answer == :reassigned(score, @score(name, to), @decisions.get(name))
      }
    }
    :on_script(name, :finish) if @finished.has(name) => answer is :refused(:already_finished)
    :on_script(name, :finish) if @has_two_markers(name, none) => answer is :finished
    :on_script(_, :finish) => answer is :refused(:too_few_to_finish)
    :on_script(name, :decide(_)) if not @finished.has(name) => answer is :refused(:not_finished)
    :on_script(name, :decide(decision)) if @score(name, decision.moderator) is not none =>
      answer is :refused(:moderator_has_mark)
    :on_script(name, :decide(_)) => answer is :decided(told, replaced)
      and @are_marks_of(name, told)
      and replaced == @decisions.get(name)
  }
}

pub spec fn PlainMarks.with_write(self, step: Step) -> PlainMarks {
  match step {
    :on_script(name, :mark(marker, score)) if @score(name, marker) == score => self
    :on_script(name, :mark(marker, score)) => PlainMarks {
      ..self,
      scores: @scores.with_entry((name, marker), score),
      decisions: @decisions.without(name),
    }
    :on_script(name, :withdraw(marker)) => PlainMarks {
      ..self,
      scores: @scores.without((name, marker)),
      decisions: @decisions.without(name),
    }
    :on_script(name, :reassign(from, to)) => {
      score = @score(name, from) else return self
      PlainMarks {
        ..self,
        scores: @scores.without((name, from)).with_entry((name, to), score),
        decisions: @decisions.without(name),
      }
    }
    :on_script(name, :finish) => PlainMarks { ..self, finished: @finished.with_key(name) }
    :on_script(name, :decide(decision)) => PlainMarks {
      ..self,
      decisions: @decisions.with_entry(name, decision),
    }
    :set_tolerance(tolerance) => PlainMarks { ..self, tolerance }
    :on_script(_, :show | :show_result) | :list | :results(_) => self
  }
}

pub spec fn tells_of_write(answer: Answer) -> Bool {
  answer is :marked(_, _)
    | :withdrawn(_, _)
    | :reassigned(_, _, _)
    | :finished
    | :decided(_, _)
    | :tolerance_set(_)
}

// The marks after a step that got this answer. A read or a refused step leaves them as they were.
pub spec fn PlainMarks.after_step(self, step: Step, answer: Answer) -> PlainMarks {
  if tells_of_write(answer) { @with_write(step) } else { self }
}

pub spec fn PlainMarks.after(self, taken: [TakenStep]) -> PlainMarks {
  last = taken.last() else return self
  @after(taken[..taken.size - 1]).after_step(last.step, last.answer)
}

// Whether the steps get just these answers if they run alone, one after another, from these marks.
pub spec fn PlainMarks.gives_all(self, taken: [TakenStep]) -> Bool {
  last = taken.last() else return true
  earlier = taken[..taken.size - 1]
  @gives_all(earlier) and @after(earlier).gives(last.step, last.answer)
}

pub spec fn PlainMarks.is_double_marked(self) -> Bool {
  every name: Text { not @finished.has(name) or @has_two_markers(name, none) }
}

// The engine would share any mistake in the rules above, so these lemmas check them for harm.

// No step leaves a finished script with fewer than two markers, or shows one.
pub proof fn double_marking_is_kept(marks: PlainMarks, step: Step, answer: Answer) {
  require marks.is_double_marked(), marks.gives(step, answer)

  claim marks.after_step(step, answer).is_double_marked()
  claim shows_double_marking(answer)
}

pub spec fn shows_double_marking(answer: Answer) -> Bool {
  match answer {
    :sheet(sheet) => not sheet.is_finished or sheet.marks.size >= 2
    :sheets(sheets) => every sheet in sheets { not sheet.is_finished or sheet.marks.size >= 2 }
    else => true
  }
}

// No update is lost: a mark only changes by a step that names it, and is told the score that it
// had.
pub proof fn no_mark_changes_unseen(
  marks: PlainMarks,
  step: Step,
  answer: Answer,
  name: Text,
  marker: Text,
) {
  require marks.gives(step, answer)

  spec had = marks.score(name, marker)
  claim if marks.after_step(step, answer).score(name, marker) != had {
    step is :on_script(script, action) and script == name and match action {
      :mark(who, _) => who == marker and answer is :marked(replaced, _) and had == replaced
      :withdraw(who) => who == marker and answer is :withdrawn(score, _) and had == score
      :reassign(from, to) => answer is :reassigned(score, replaced, _)
        and ((from == marker and had == score) or (to == marker and had == replaced))
      else => false
    }
  }
}

// A reassignment is refused and changes nothing, or else it moves the mark whole, with its score,
// and leaves every other mark alone.
pub proof fn a_reassigned_mark_keeps_its_score(
  marks: PlainMarks,
  name: Text,
  from: Text,
  to: Text,
  answer: Answer,
) {
  require marks.gives(:on_script(name, :reassign(from, to)), answer)

  spec end = marks.after_step(:on_script(name, :reassign(from, to)), answer)
  claim if answer is :reassigned(score, _, _) {
    marks.score(name, from) == score
      and end.score(name, to) == score
      and end.score(name, from) is none
  } else {
    answer is :refused(_) and identical(end, marks)
  }

  claim every script: Text {
    every marker: Text {
      (script == name and (marker == from or marker == to))
        or end.score(script, marker) == marks.score(script, marker)
    }
  }
}

// A decision only changes by a step on its script that's told the decision that stood, if any.
pub proof fn no_decision_changes_unseen(marks: PlainMarks, step: Step, answer: Answer, name: Text) {
  require marks.gives(step, answer)

  spec had = marks.decisions.get(name)
  claim if marks.after_step(step, answer).decisions.get(name) != had {
    step is :on_script(script, _)
      and script == name
      and answer is :marked(_, told)
        | :withdrawn(_, told)
        | :reassigned(_, _, told)
        | :decided(_, told)
      and told == had
  }
}

// Whether the step made this decision, and was told just the marks that the script has now.
spec fn PlainMarks.rests_on(self, taken: TakenStep, name: Text, decision: Decision) -> Bool {
  taken.step == :on_script(name, :decide(decision))
    and taken.answer is :decided(told, _)
    and @are_marks_of(name, told)
}

// Whatever steps are taken, a decision that then stands is on a finished script, on the very marks
// that its moderator was told, and none of them is the moderator's. Or else it stood at the start,
// on the same marks.
pub proof fn decisions_rest_on_what_was_told(
  start: PlainMarks,
  taken: [TakenStep],
  name: Text,
  decision: Decision,
) {
  require start.gives_all(taken)

  spec end = start.after(taken)
  claim if end.decisions.get(name) == decision {
    (end.finished.has(name)
        and end.score(name, decision.moderator) is none
        and any deciding in taken { end.rests_on(deciding, name, decision) })
      or (start.decisions.get(name) == decision
        and every marker: Text { end.score(name, marker) == start.score(name, marker) })
  }

  if not taken.is_empty() {
    decisions_rest_on_what_was_told(start, taken[..taken.size - 1], name, decision)
  }
}

// A step has only one right answer, so an answer that differs from a right one is wrong.
pub proof fn one_answer(marks: PlainMarks, step: Step, a: Answer, b: Answer) {
  require marks.gives(step, a)

  claim marks.gives(step, b) == (a == b)

  if marks.gives(step, b) {
    if a is :sheet(first) and b is :sheet(second) { one_sheet(marks, first, second) }
    if a is :sheets(first) and b is :sheets(second) { one_listing(marks, first, second) }
    if step is :on_script(name, _) and a is :decided(first, _) and b is :decided(second, _) {
      one_set_of_marks(marks, name, first, second)
    }

    if a is :script_result(first) and b is :script_result(second) {
      one_result(marks, first, second)
    }

    if step is :results(selection)
        and a is :script_results(_, first)
        and b is :script_results(_, second) {
      one_list_of_results(marks, selection, first, second)
    }
  }
}

proof fn one_set_of_marks(marks: PlainMarks, name: Text, a: [(Text, Score)], b: [(Text, Score)]) {
  require marks.are_marks_of(name, a), marks.are_marks_of(name, b)

  claim a == b
}

proof fn one_sheet(marks: PlainMarks, a: Sheet, b: Sheet) {
  require marks.is_sheet(a), marks.is_sheet(b), a.name == b.name

  claim a == b
}

proof fn one_listing(marks: PlainMarks, a: [Sheet], b: [Sheet]) {
  require marks.is_listing(a), marks.is_listing(b)

  claim a == b

  // Each has all of the other's sheets, and both are in order.
  prove every sheet in a { b.has(sheet) } by { is_listed(marks, sheet, b) }

  // The reason is the same the other way round.
  prove every sheet in b { a.has(sheet) } by { is_listed(marks, sheet, a) }
}

proof fn is_listed(marks: PlainMarks, sheet: Sheet, sheets: [Sheet]) {
  require marks.is_sheet(sheet), sheet.marks.size > 0, marks.is_listing(sheets)

  claim sheets.has(sheet)

  prove every other in sheets {
    if other.name == sheet.name { other == sheet }
  } by {
    one_sheet(marks, other, sheet)
  }
}

proof fn one_result(marks: PlainMarks, a: ScriptResult, b: ScriptResult) {
  require marks.is_result(a), marks.is_result(b), a.name == b.name

  claim a == b

  if a.standing is :disputed(first) and b.standing is :disputed(second) {
    one_set_of_marks(marks, a.name, first, second)
  }

  if a.standing is :agreed(first) and b.standing is :agreed(second) {
    prove every one: Sheet {
      every other: Sheet {
        if one.name == a.name
            and marks.is_sheet(one)
            and is_mean(first, one.marks)
            and other.name == a.name
            and marks.is_sheet(other)
            and is_mean(second, other.marks) {
          first == second
        }
      }
    } by {
      one_sheet(marks, one, other)
    }
  }
}

proof fn one_list_of_results(
  marks: PlainMarks,
  selection: Selection,
  a: [ScriptResult],
  b: [ScriptResult],
) {
  require marks.are_results(selection, a), marks.are_results(selection, b)

  claim a == b

  // Each has all of the other's results, and both are in order.
  prove every line in a { b.has(line) } by { is_among_results(marks, selection, line, b) }

  // The reason is the same the other way round.
  prove every line in b { a.has(line) } by { is_among_results(marks, selection, line, a) }
}

proof fn is_among_results(
  marks: PlainMarks,
  selection: Selection,
  line: ScriptResult,
  shown: [ScriptResult],
) {
  require marks.is_result(line),
    marks.is_selected(selection, line.name),
    marks.are_results(selection, shown)

  claim shown.has(line)

  prove every other in shown {
    if other.name == line.name { other == line }
  } by {
    one_result(marks, other, line)
  }
}
