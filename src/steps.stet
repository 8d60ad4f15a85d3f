// The steps that a transaction can take, and what each one answers.
import ./history { CommitNumber, Score, latest }
import ./results { ScriptResult, Standing, result_of }
import ./scripts { Decision, Edits, Script, View }
import ./serial { PlainMarks }
import ./stores { Commit, Store }

pub type Step =
  | on_script(name: Text, action: Action)
  | list
  | set_tolerance(Score)
  | results(Selection)

pub type Selection = all | disputed

pub type Action =
  | mark(marker: Text, score: Score)
  | withdraw(marker: Text)
  | reassign(from: Text, to: Text)
  | finish
  | show
  | decide(Decision)
  | show_result

// A write's answer holds the score that it replaced. That makes it depend on the record, so of two
// transactions that change one mark, the second is aborted and no update is lost. The same goes
// for a decision that it replaced or cancelled, and for the marks that a decision rests on.
pub type Answer =
  | marked(replaced: Score?, cancelled: Decision?)
  | withdrawn(score: Score, cancelled: Decision?)
  | reassigned(score: Score, replaced: Score?, cancelled: Decision?)
  | finished
  | decided(marks: List<(Text, Score)>, replaced: Decision?)
  | tolerance_set(replaced: Score)
  | refused(Refusal)
  | sheet(Sheet)
  | sheets(List<Sheet>)
  | script_result(ScriptResult)
  | script_results(tolerance: Score, shown: List<ScriptResult>)

pub type Refusal =
  | no_such_mark
  | same_marker
  | would_leave_one_marker
  | too_few_to_finish
  | already_finished
  | not_finished
  | moderator_has_mark

pub data TakenStep { step: Step, answer: Answer }

// A script as it's shown, with its marks in order of marker.
pub data Sheet { name: Text, is_finished: Bool, marks: List<(Text, Score)> }

// A transaction's snapshot, and what it has written so far.
pub data Draft {
  snapshot: CommitNumber,
  edits: Map<Text, Edits> = Map(),  // by script
  tolerance: Score? = none,
}

// The latest marks, with all that the commit writes on top.
pub spec fn draft_of(commit: Commit) -> Draft {
  Draft { snapshot: latest, edits: commit.edits, tolerance: commit.tolerance }
}

pub fn Draft.into_commit(take self, number: CommitNumber) -> Commit {
  Commit { number, edits: @edits, tolerance: @tolerance }
}

pub fn Draft.is_empty(self) -> Bool { @edits.is_empty() and @tolerance is none }

const no_edits: Edits = Edits {}

pub fn Draft.view(self, store: Store, name: Str) -> View {
  View { script: store.script(name), snapshot: @snapshot, edits: @edits.get(name) else no_edits }
}

pub fn Draft.seen_tolerance(self, store: Store) -> Score {
  @tolerance else store.tolerance_at(@snapshot)
}

// Whether every script keeps the double-marking rule if the edits are committed now.
pub spec fn Draft.is_permitted(self, store: Store) -> Bool {
  every name, edits in @edits { store.script(name).permits(edits) }
}

// Whether the view shows just what the plain marks have for this script.
spec fn is_view_of(view: View, marks: PlainMarks, name: Text) -> Bool {
  view.is_finished() == marks.finished.has(name)
    and view.decision() == marks.decisions.get(name)
    and every marker: Text { view.score(marker) == marks.score(name, marker) }
}

// Whether the snapshot, with the edits on top, amounts to these plain marks.
pub spec fn Draft.sees(self, store: Store, marks: PlainMarks) -> Bool {
  @seen_tolerance(store) == marks.tolerance
    and every name: Text { is_view_of(@view(store, name), marks, name) }
}

// What the step would be told, without taking it.
pub fn Draft.answer(self, store: Store, step: Step) -> Answer {
  claim every marks: PlainMarks {
    if @sees(store, marks) { marks.gives(step, result) }
  }

  match step {
    :on_script(name, action) => answer_to(action, name, @view(store, name), @seen_tolerance(store))
    :list => :sheets(@sheets(store))
    :set_tolerance(_) => :tolerance_set(@seen_tolerance(store))
    :results(selection) => :script_results(@seen_tolerance(store), @results(store, selection))
  }
}

pub fn Draft.run(edit self, store: Store, step: Step) -> Answer {
  claim @snapshot == old @snapshot
  claim if not is_write(result) { identical(self, old self) }
  claim every marks: PlainMarks {
    if (old self).sees(store, marks) {
      marks.gives(step, result) and @sees(store, marks.after_step(step, result))
    }
  }

  answer = @answer(store, step)
  if is_write(answer) { @write(step, answer) }
  answer
}

// Makes the writes of a step that got this answer, whether or not the rules allow them.
pub fn Draft.write(edit self, step: Step, answer: Answer) {
  claim @snapshot == old @snapshot
  claim every store: Store {
    every marks: PlainMarks {
      if (old self).sees(store, marks) and marks.gives(step, answer) and is_write(answer) {
        @sees(store, marks.with_write(step))
      }
    }
  }

  // Writes that are allowed on the latest marks never add up to a commit that breaks the rule.
  claim every store: Store {
    if @snapshot == latest
        and (old self).is_permitted(store)
        and is_write((old self).answer(store, step)) {
      @is_permitted(store)
    }
  }

  if step is :set_tolerance(tolerance) { @tolerance = tolerance }
  :on_script(name, action) = step else return
  spec before = @edits.get(name) else no_edits
  make_edit(edit @edits.get_or_insert(name, Edits {}), action, answer)
  prove every store: Store {
    if store.script(name).permits(before) and leaves_two_markers(action, View {
      script: store.script(name),
      snapshot: latest,
      edits: before,
    }) {
      store.script(name).permits(@edits[name])
    }
  } by {
    writes_keep_the_rule(action, answer, store.script(name), before, @edits[name])
  }

  prove every store: Store { store.script(name).permits(no_edits) }
}

pub fn is_write(answer: Answer) -> Bool {
  answer is :marked(_, _)
    | :withdrawn(_, _)
    | :reassigned(_, _, _)
    | :finished
    | :decided(_, _)
    | :tolerance_set(_)
}

// The decision that a step with this answer cancelled.
pub fn cancelled_by(answer: Answer) -> Decision? {
  if answer is :marked(_, cancelled) | :withdrawn(_, cancelled) | :reassigned(_, _, cancelled) {
    cancelled
  } else {
    none
  }
}

spec fn leaves_two_markers(action: Action, view: View) -> Bool {
  match action {
    :withdraw(marker) => not view.is_finished() or view.has_two_markers(leaving_out: marker)
    :reassign(from, to) =>
      not view.is_finished() or view.score(to) is none or view.has_two_markers(leaving_out: from)
    :finish => view.has_two_markers()
    else => true
  }
}

fn answer_to(action: Action, name: Str, view: View, tolerance: Score) -> Answer {
  claim if is_write(result) { leaves_two_markers(action, view) }
  claim every marks: PlainMarks {
    if is_view_of(view, marks, name) and tolerance == marks.tolerance {
      marks.gives(:on_script(name, action), result)
    }
  }

  match action {
    :mark(marker, score) => {
      replaced = view.score(marker)
      :marked(replaced, if replaced == score { none } else { view.decision() })
    }
    :withdraw(marker) => {
      score = view.score(marker) else return :refused(:no_such_mark)
      if view.is_finished() and not view.has_two_markers(leaving_out: marker) {
        return :refused(:would_leave_one_marker)
      }

      :withdrawn(score, view.decision())
    }
    :reassign(from, to) => {
      score = view.score(from) else return :refused(:no_such_mark)
      if from == to { return :refused(:same_marker) }

      // The script only loses a marker if the mark replaces another.
      replaced = view.score(to)
      if replaced is not none
          and view.is_finished()
          and not view.has_two_markers(leaving_out: from) {
        return :refused(:would_leave_one_marker)
      }

      :reassigned(score, replaced, view.decision())
    }
    :finish if view.is_finished() => :refused(:already_finished)
    :finish => if view.has_two_markers() { :finished } else { :refused(:too_few_to_finish) }
    :show => :sheet(sheet_of(name, view))
    :decide(_) if not view.is_finished() => :refused(:not_finished)
    :decide(decision) if view.score(decision.moderator) is not none => :refused(:moderator_has_mark)
    :decide(_) => :decided(sheet_of(name, view).marks, view.decision())
    :show_result => :script_result(result_in(name, view, tolerance))
  }
}

// Whether the action, and nothing else, has been added to the edits of the marks and the finish.
spec fn is_edited(before: Edits, action: Action, answer: Answer, after: Edits) -> Bool {
  after.finishes == (before.finishes or action is :finish) and every other: Text {
    match action {
      :mark(marker, score) if marker == other =>
        after.marks.get(other) is some(new) and new == score
      :withdraw(marker) if marker == other => after.marks.get(other) is some(new) and new is none
      :reassign(_, to) if to == other =>
        answer is :reassigned(score, _, _) and after.marks.get(other) is some(new) and new == score
      :reassign(from, _) if from == other => after.marks.get(other) is some(new) and new is none
      else => after.marks.get(other) == before.marks.get(other)
    }
  }
}

proof fn writes_keep_the_rule(
  action: Action,
  answer: Answer,
  script: Script,
  before: Edits,
  after: Edits,
) {
  require is_edited(before, action, answer, after)

  spec was = View { script, snapshot: latest, edits: before }
  spec now = View { script, snapshot: latest, edits: after }
  claim if script.permits(before) and leaves_two_markers(action, was) { script.permits(after) }

  prove every marker: Text {
    if was.score(marker) is not none
        and not (action is :withdraw(gone) | :reassign(gone, _) and gone == marker) {
      now.score(marker) is not none
    }
  }

  prove if action is :reassign(_, to) { now.score(to) is not none }
}

fn make_edit(edit edits: Edits, action: Action, answer: Answer) {
  claim is_edited(old edits, action, answer, edits)

  if cancelled_by(answer) is not none { edits.decision = :cancelled }
  match action {
    :mark(marker, score) => edits.marks[marker] = score
    :withdraw(marker) => edits.marks[marker] = none
    :reassign(from, to) => {
      :reassigned(score, _, _) = answer else panic("a reassignment is told the score that it moves")
      edits.marks[from] = none
      edits.marks[to] = score
    }
    :finish => edits.finishes = true
    :decide(decision) => edits.decision = :decided(decision)
    :show | :show_result => {}
  }
}

fn sheet_of(name: Str, view: View) -> Sheet {
  claim result.name == name
  claim every marker: Text { view.score(marker) is none or not result.marks.is_empty() }
  claim every marks: PlainMarks {
    if is_view_of(view, marks, name) { marks.is_sheet(result) }
  }

  markers = sorted_union(view.script.marks.keys(), view.edits.marks.keys())
  spec names = markers

  // Unlike `filter_map`, this loop doesn't copy each name again, which a long listing would feel.
  var marks = List<(Text, Score)>()
  for at, marker in take markers {
    invariant marks.strictly_sorted((a, b) => a.0 < b.0)
    invariant every mark in marks {
      view.score(mark.0) == mark.1 and every later in at..names.size { mark.0 < names[later] }
    }

    invariant every done in 0..at {
      view.score(names[done]) is none or any mark in marks { mark.0 == names[done] }
    }

    if view.score(marker) is some(score) { marks.push((marker, score)) }
  }

  Sheet { name, is_finished: view.is_finished(), marks }
}

fn result_in(name: Str, view: View, tolerance: Score) -> ScriptResult {
  claim result.name == name
  claim every marks: PlainMarks {
    if is_view_of(view, marks, name) and tolerance == marks.tolerance { marks.is_result(result) }
  }

  result_of(sheet_of(name, view), view.decision(), tolerance)
}

// How the script would stand under this tolerance.
pub fn Draft.standing(self, store: Store, name: Str, tolerance: Score) -> Standing {
  result_in(name, @view(store, name), tolerance).standing
}

// The lines that `line_for` gives for the scripts that have any marks, in order of name.
inline fn Draft.listing<T: Owned>(self, store: Store, line_for: fn(Str, View) -> T?) -> List<T> {
  sorted_union(store.scripts.keys(), @edits.keys()).filter_map(name => {
    view = @view(store, name)
    if view.has_marks() { line_for(name, view) } else { none }
  })
}

fn Draft.sheets(self, store: Store) -> List<Sheet> {
  claim every marks: PlainMarks {
    if @sees(store, marks) { marks.is_listing(result) }
  }

  @listing(store, (name, view) => some(sheet_of(name, view)))
}

fn Draft.results(self, store: Store, selection: Selection) -> List<ScriptResult> {
  claim every marks: PlainMarks {
    if @sees(store, marks) { marks.are_results(selection, result) }
  }

  tolerance = @seen_tolerance(store)
  @listing(store, (name, view) => {
    line = result_in(name, view, tolerance)
    if selection is :all or line.standing is :disputed(_) { some(line) } else { none }
  })
}

fn sorted_union(take names: List<Text>, take more: List<Text>) -> List<Text> {
  claim result.strictly_sorted((a, b) => a < b)
  claim every name: Text {
    result.has(name) == ((old names).has(name) or (old more).has(name))
  }

  names.append(more)
  names.sort()
  names.dedup()
  names
}
