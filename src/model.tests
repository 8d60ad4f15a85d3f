// A slow model of the spec with no versions: each transaction works on a whole copy of the marks.
// It shares the engine's types for steps and answers, but none of its logic.
import random
import ./blame { Change, ChangeKind, Conflict }
import ./commands { Request }
import ./replies { Outcome }
import ./results { ScriptResult, Standing }
import ./scripts { Decision }
import ./steps { Answer, Sheet, Step }

// There are few of each, so that transactions often meet.
pub type Who = t1 | t2 | t3
type Paper = s1 | s2
type Marker = ann | bob | cat

data Row { scores: [Int?; 3] = [none; 3], is_finished: Bool = false, decision: Decision? = none }
pub data Marks { rows: [Row; 2] = [Row {}; 2], tolerance: Int = 0 }

fn Row.marker_count(self) -> Int { @scores.count(score => score is not none) }

fn Marks.sheet(self, paper: Paper) -> Sheet {
  row = @rows[Int(paper)]
  var sheet = Sheet { name: paper.name, is_finished: row.is_finished, marks: [] }
  for marker in Marker.all {
    if row.scores[Int(marker)] is some(score) { sheet.marks.push((marker.name, score)) }
  }

  sheet
}

fn Marks.result(self, paper: Paper) -> ScriptResult {
  ScriptResult { name: paper.name, standing: @standing(paper) }
}

fn Marks.standing(self, paper: Paper) -> Standing {
  row = @rows[Int(paper)]
  if not row.is_finished { return :unfinished }
  if row.decision is some(decision) { return :decided(decision) }
  scores = row.scores.filter_map(score => score)

  // Trying out some of the changes, and not the others, can leave a finished script with no marks.
  if scores.is_empty() or scores.any(high => scores.any(low => high - low > @tolerance)) {
    return :disputed(@sheet(paper).marks)
  }

  // The scores are small, so a float's mean is exact enough. It rounds halves away from 0.
  :agreed((F64(scores.sum()) / F64(scores.size)).round().to_int() else panic("a mean is a number"))
}

fn paper_index(name: Str) -> Int { Int(Paper.from_name(name) else panic("an unknown script")) }
fn marker_index(name: Str) -> Int { Int(Marker.from_name(name) else panic("an unknown marker")) }

pub fn Marks.run(edit self, step: Step) -> Answer {
  if step is :set_tolerance(tolerance) {
    return :tolerance_set(replace(edit @tolerance, tolerance))
  }

  if step is :results(selection) {
    listed =
      Paper.all.filter(paper => @rows[Int(paper)].marker_count() > 0).map(paper => @result(paper))
    return :script_results(
      @tolerance,
      listed.filter(line => selection is :all or line.standing is :disputed(_)),
    )
  }

  :on_script(name, action) = step
    else return :sheets(Paper.all.map(paper => @sheet(paper)).filter(sheet => sheet.marks.size > 0))

  paper = Paper.from_name(name) else panic("an unknown script")
  sheet = @sheet(paper)
  if action is :show { return :sheet(sheet) }
  if action is :show_result { return :script_result(@result(paper)) }
  edit row = @rows[Int(paper)]
  if action is :mark(marker, score) {
    replaced = replace(edit row.scores[marker_index(marker)], score)
    return :marked(replaced, if replaced == score { none } else { row.decision.take() })
  }

  if action is :withdraw(marker) {
    score = row.scores[marker_index(marker)] else return :refused(:no_such_mark)
    if row.is_finished and row.marker_count() == 2 { return :refused(:would_leave_one_marker) }
    row.scores[marker_index(marker)] = none
    return :withdrawn(score, row.decision.take())
  }

  if action is :reassign(from, to) {
    var moved = copy row
    score = moved.scores[marker_index(from)].take() else return :refused(:no_such_mark)
    if from == to { return :refused(:same_marker) }
    replaced = replace(edit moved.scores[marker_index(to)], score)
    if moved.is_finished and moved.marker_count() < 2 { return :refused(:would_leave_one_marker) }
    row = moved
    return :reassigned(score, replaced, row.decision.take())
  }

  if action is :decide(decision) {
    if not row.is_finished { return :refused(:not_finished) }
    if sheet.marks.any(mark => mark.0 == decision.moderator) {
      return :refused(:moderator_has_mark)
    }

    return :decided(sheet.marks, replace(edit row.decision, decision))
  }

  if row.is_finished { return :refused(:already_finished) }
  if row.marker_count() < 2 { return :refused(:too_few_to_finish) }
  row.is_finished = true
  :finished
}

// Makes a write, whether or not the rules allow it.
fn Marks.force(edit self, write: ChangeKind) {
  if write is :set_tolerance(tolerance) { @tolerance = tolerance }
  :on_script(name, change) = write else return
  edit row = @rows[paper_index(name)]
  match change {
    :marked(marker, score) => row.scores[marker_index(marker)] = score
    :withdrew(marker) => row.scores[marker_index(marker)] = none
    :finished => row.is_finished = true
    :decided(decision) => row.decision = decision
    :cancelled => row.decision = none
  }
}

fn Marks.breaks_rule(self) -> Bool { @rows.any(row => row.is_finished and row.marker_count() < 2) }

fn has_written(answer: Answer) -> Bool {
  answer is :marked(_, _)
    | :withdrawn(_, _)
    | :reassigned(_, _, _)
    | :finished
    | :decided(_, _)
    | :tolerance_set(_)
}

// The marks as a transaction found them, its own copy of them, and what it has been told.
pub data Copy { snapshot: Int, found: Marks, marks: Marks, told: List<(Step, Answer)> = [] }

fn Copy.new(snapshot: Int, marks: Marks) -> Copy { Copy { snapshot, found: marks, marks } }

fn Copy.run(edit self, step: Step) -> Answer {
  answer = @marks.run(step)
  @told.push((step, answer))
  answer
}

fn Copy.has_written(self) -> Bool { @told.any(((_, answer)) => has_written(answer)) }

// The marks after the transaction has run alone on these, if it's then told just the same.
fn Copy.run_alone(self, take marks: Marks) -> Marks? {
  for (step, answer) in @told {
    if marks.run(step) != answer { return none }
  }

  marks
}

// These marks, with the writes that the transaction made in its first `count` steps.
fn Copy.written_over(self, take marks: Marks, count: Int) -> Marks {
  for (step, answer) in @told[..count] {
    for (_, write) in writes_of(step, answer) { marks.force(write) }
  }

  marks
}

// Whether the transaction's writes, up to this step's, would break the rule on these marks.
fn Copy.is_skewed(self, marks: Marks, index: Int) -> Bool {
  @written_over(marks, index + 1).breaks_rule()
}

// What this step would be told on these marks.
fn Copy.answer_on(self, marks: Marks, index: Int) -> Answer {
  var seen = @written_over(marks, index)
  seen.run(@told[index].0)
}

fn Copy.is_outdated(self, marks: Marks, index: Int) -> Bool {
  @answer_on(marks, index) != @told[index].1
}

// Whether this step is a decision, and its script's marks aren't those that it was told.
fn Copy.has_other_marks(self, marks: Marks, index: Int) -> Bool {
  (:on_script(name, _), :decided(told, _)) = @told[index] else return false
  @written_over(marks, index).sheet(Paper.all[paper_index(name)]).marks != told
}

// The scores of the two marks that a reassignment names, or none for any other step.
fn Marks.reassigned_pair(self, step: Step) -> (Int?, Int?)? {
  :on_script(name, :reassign(from, to)) = step else return none
  scores = @rows[paper_index(name)].scores
  (scores[marker_index(from)], scores[marker_index(to)])
}

// An abort names the first write that would break the rule, or else the first outdated step.
// `commits` has every transaction that wrote and committed, and `latest` is what they have left.
fn Copy.expect_true_reason(self, conflict: Conflict, latest: Marks, commits: [Copy]) {
  indexes = List.filled_by(@told.size, index => index)
  skewed = indexes.find_where(index => @is_skewed(latest, index))
  index = skewed
    else indexes.find_where(index => @is_outdated(latest, index))
    else panic("an abort has no cause")

  (step, answer) = @told[index]
  expect conflict.step == step
  made = @changes_since(commits)
  if (step, answer) is (:on_script(name, _), :reassigned(_, _, _))
      and @found.reassigned_pair(step) != latest.reassigned_pair(step) {
    // Each of the two marks is blamed if it has changed, and nothing else but the decision.
    expect conflict.kind == :write_conflict
    expect @found.with_changes(conflict.changes).reassigned_pair(step)
      == latest.reassigned_pair(step)
    expect_true_blame(conflict.changes, made, @found, marks => {
      (marks.reassigned_pair(step), copy marks.rows[paper_index(name)].decision)
    })
  } else if skewed is not none {
    expect conflict.kind == :write_skew
    expect_true_blame(conflict.changes, made, @found, marks => @is_skewed(marks, index))
  } else if step is :list | :results(_) | :on_script(_, :show_result) {
    // A list that's already outdated by a script's first marks still changes when it's finished.
    // Results can likewise change in more ways than one.
    expect conflict.kind == :stale_read
    expect @is_outdated(@found.with_changes(conflict.changes), index)

    // Every mark bears on a mean that has changed, even if rounding hides its own share.
    averaged = Paper.all.filter(paper => {
      mean_in(answer, paper) is some(told)
        and mean_in(@answer_on(latest, index), paper) is some(now)
        and now != told
    })

    expect_true_blame(conflict.changes, made, @found, marks => {
      (@answer_on(marks, index), averaged.map(paper => marks.sheet(paper).marks))
    })
  } else if answer is :decided(_, _) and @has_other_marks(latest, index) {
    expect conflict.kind == :outdated_marks
    expect_true_blame(conflict.changes, made, @found, marks => @has_other_marks(marks, index))
  } else if step is :on_script(_, :mark(_, score)) and answer == :marked(score, none) {
    // A mark that kept its score, and now wouldn't, also meets the decision that it would cancel.
    expect conflict.kind == :write_conflict
    expect_true_blame(conflict.changes, made, @found, marks => @answer_on(marks, index))
  } else {
    expect conflict.kind == if has_written(answer) { :write_conflict } else { :stale_read }
    expect_true_blame(conflict.changes, made, @found, marks => @is_outdated(marks, index))
  }
}

// The agreed score that the answer shows for this script.
fn mean_in(answer: Answer, paper: Paper) -> Int? {
  shown: List<ScriptResult> = match answer {
    :script_result(line) => [line]
    :script_results(_, lines) => lines
    else => []
  }

  line = try shown.first_where(line => line.name == paper.name)
  if line.standing is :agreed(score) { score } else { none }
}

pub type Record =
  | mark(script: Text, marker: Text)
  | finish(script: Text)
  | decision(script: Text)
  | tolerance

// What a step that got this answer wrote.
fn writes_of(step: Step, answer: Answer) -> List<(Record, ChangeKind)> {
  if not has_written(answer) { return [] }
  var writes: List<(Record, ChangeKind)> = match step {
    :on_script(name, :mark(who, score)) => [
      (:mark(name, who), :on_script(name, :marked(who, score))),
    ]
    :on_script(name, :withdraw(who)) => [(:mark(name, who), :on_script(name, :withdrew(who)))]
    :on_script(name, :reassign(from, to)) if answer is :reassigned(score, _, _) => [
      (:mark(name, from), :on_script(name, :withdrew(from))),
      (:mark(name, to), :on_script(name, :marked(to, score))),
    ]
    :on_script(name, :finish) => [(:finish(name), :on_script(name, :finished))]
    :on_script(name, :decide(decision)) => [(:decision(name), :on_script(name, :decided(decision)))]
    :set_tolerance(tolerance) => [(:tolerance, :set_tolerance(tolerance))]
    else => panic("a read has written")
  }

  if step is :on_script(name, _)
      and answer is :marked(_, some(_)) | :withdrawn(_, some(_)) | :reassigned(_, _, some(_)) {
    writes.push((:decision(name), :on_script(name, :cancelled)))
  }

  writes
}

// A committed transaction's last write to each record, unless it found that absent and left it so.
pub fn Copy.versions_made(self) -> Map<Record, ChangeKind> {
  var writes = Map.of_pairs(@told.flat_map(((step, answer)) => writes_of(step, answer)))
  writes.retain((_, write) => match write {
    :on_script(name, :withdrew(marker)) =>
      @found.rows[paper_index(name)].scores[marker_index(marker)] is not none
    :on_script(name, :cancelled) => @found.rows[paper_index(name)].decision is not none
    else => true
  })

  writes
}

// The last write to each record by the commits that came after the transaction began.
fn Copy.changes_since(self, commits: [Copy]) -> List<Change> {
  var by_record = Map<Record, Change>()
  for index in @snapshot..commits.size {
    for record, kind in commits[index].versions_made() {
      by_record[record] = Change { commit: index + 1, kind }
    }
  }

  by_record.values()
}

fn Marks.with_changes(take self, changes: [Change]) -> Marks {
  for change in changes { @force(change.kind) }
  self
}

// The marks with each possible choice of the changes.
fn Marks.with_some_of(self, changes: [Change]) -> List<Marks> {
  [first, ..] = changes else return [self]
  without = @with_some_of(changes[1..])
  without + without.map(marks => marks.with_changes([first]))
}

// Each change that's blamed was really made, by the commit that's named, and can alter the outcome.
// Together they are enough to alter it.
fn expect_true_blame<T: Equal>(
  blamed: [Change],
  made: [Change],
  found: Marks,
  outcome: fn(Marks) -> T,
) {
  expect outcome(found) != outcome(found.with_changes(blamed))
  for change in blamed {
    expect made.has(change) and blamed.count(other => other == change) == 1
    expect found.with_some_of(made)
      .any(marks => { outcome(marks) != outcome(marks.with_changes([change])) })
  }
}

// The committed marks, the transactions that made them as if each had run alone, and those that are
// open.
pub data Board { marks: Marks = Marks {}, commits: List<Copy> = [], open: Map<Who, Copy> = Map() }

// Returns none if the transaction has to be aborted by a conflict.
pub fn Board.serve(edit self, who: Who, request: Request) -> Outcome? {
  if request is :begin {
    @open[who] = Copy(@commits.size, @marks)
    return :began(@commits.size)
  }

  if request is :take_step(step) { return :answered(@open[who].run(step)) }
  own = @open.swap_remove(who) else panic("a transaction isn't open")
  if request is :abort { return :aborted_on_request }
  if not own.has_written() { return :committed_read_only }

  // A transaction that wrote commits exactly when it could have run alone after all earlier
  // commits.
  left = try own.run_alone(@marks)
  @commits.push(Copy { snapshot: @commits.size, found: @marks, marks: left, told: own.told })
  @marks = left
  :committed(@commits.size)
}

// Serves the request, which has to end as it did in the program.
pub fn Board.expect_outcome(edit self, who: Who, request: Request, outcome: Outcome) {
  if outcome is :aborted(conflict) {
    @open[who].expect_true_reason(conflict, @marks, @commits)
    expect @serve(who, request) is none
  } else {
    expect @serve(who, request) == outcome
  }
}

pub fn Marks.listing(self, step: Step = :list) -> Answer {
  var marks = copy self
  marks.run(step)
}

pub fn Marks.decision_count(self) -> Int { @rows.count(row => row.decision is not none) }

pub fn Board.random_move(self, edit rng: random.Rng) -> (Who, Request) {
  who = Who.all[rng.below(3)]
  (who, random_request(edit rng, @open.has(who)))
}

// A request that a transaction may make, depending on whether it's open.
fn random_request(edit rng: random.Rng, is_open: Bool) -> Request {
  if not is_open { return :begin }
  paper = Paper.all[rng.below(2)].name
  marker = Marker.all[rng.below(3)].name
  match rng.below(35) {
    0..=4 => :take_step(:on_script(paper, :mark(marker, rng.below(3))))
    5..=9 => :take_step(:on_script(paper, :withdraw(marker)))
    10..=12 => :take_step(:on_script(paper, :reassign(marker, Marker.all[rng.below(3)].name)))
    13..=14 => :take_step(:on_script(paper, :finish))
    15 => :take_step(:on_script(paper, :show))
    16 => :take_step(:list)
    17 => :take_step(:set_tolerance(rng.below(3)))
    18..=20 => {
      // One moderator is also a marker.
      decision = Decision { moderator: ["cat", "dev", "dev"][rng.below(3)], score: rng.below(2) }
      :take_step(:on_script(paper, :decide(decision)))
    }
    21 => :take_step(:on_script(paper, :show_result))
    22 => :take_step(:results(:all))
    23 => :take_step(:results(:disputed))
    24 => :abort
    else => :commit
  }
}

// The line of input that makes a request.
pub fn line_of(who: Who, request: Request) -> Text {
  words = match request {
    :begin => "begin"
    :take_step(:on_script(name, :mark(marker, score))) => "mark {name} {marker} {score}"
    :take_step(:on_script(name, :withdraw(marker))) => "withdraw {name} {marker}"
    :take_step(:on_script(name, :reassign(from, to))) => "reassign {name} {from} {to}"
    :take_step(:on_script(name, :finish)) => "finish {name}"
    :take_step(:on_script(name, :show)) => "read {name}"
    :take_step(:on_script(name, :decide(decision))) =>
      "decide {name} {decision.moderator} {decision.score}"
    :take_step(:on_script(name, :show_result)) => "result {name}"
    :take_step(:results(:all)) => "results"
    :take_step(:results(:disputed)) => "disputes"
    :take_step(:list) => "list"
    :take_step(:set_tolerance(tolerance)) => "tolerance {tolerance}"
    :commit => "commit"
    :abort => "abort"
  }

  "{who.name}: {words}\n"
}
