// A slow model of the spec with no versions: each transaction works on a whole copy of the marks.
// It shares the engine's types for steps and answers, but none of its logic.
import random
import ./conflicts { Conflict }
import ./steps { Answer, Sheet, Step }

// There are few of each, so that transactions often meet.
pub type Who = t1 | t2 | t3
type Paper = s1 | s2
type Marker = ann | bob | cat

pub type Move = begin | take_step(Step) | commit | abort

data Row { scores: [Int?; 3] = [none; 3], is_finished: Bool = false }
pub data Marks { rows: [Row; 2] = [Row {}; 2] }

fn Row.marker_count(self) -> Int { @scores.count(score => score is not none) }

fn Marks.sheet(self, paper: Paper) -> Sheet {
  row = @rows[Int(paper)]
  var sheet = Sheet { name: paper.name, is_finished: row.is_finished, marks: [] }
  for marker in Marker.all {
    if row.scores[Int(marker)] is some(score) { sheet.marks.push((marker.name, score)) }
  }

  sheet
}

fn paper_index(name: Str) -> Int { Int(Paper.from_name(name) else panic("an unknown script")) }
fn marker_index(name: Str) -> Int { Int(Marker.from_name(name) else panic("an unknown marker")) }

pub fn Marks.run(edit self, step: Step) -> Answer {
  :on_script(name, action) = step
    else return :sheets(Paper.all.map(paper => @sheet(paper)).filter(sheet => sheet.marks.size > 0))

  paper = Paper.from_name(name) else panic("an unknown script")
  if action is :show { return :sheet(@sheet(paper)) }
  edit row = @rows[Int(paper)]
  if action is :mark(marker, score) {
    return :marked(replace(edit row.scores[marker_index(marker)], score))
  }

  if action is :withdraw(marker) {
    score = row.scores[marker_index(marker)] else return :refused(:no_such_mark)
    if row.is_finished and row.marker_count() == 2 { return :refused(:would_leave_one_marker) }
    row.scores[marker_index(marker)] = none
    return :withdrawn(score)
  }

  if row.is_finished { return :refused(:already_finished) }
  if row.marker_count() < 2 { return :refused(:too_few_to_finish) }
  row.is_finished = true
  :finished
}

// Makes a step's write, whether or not the rules allow it.
fn Marks.force(edit self, step: Step) {
  :on_script(name, action) = step else return
  edit row = @rows[paper_index(name)]
  match action {
    :mark(marker, score) => row.scores[marker_index(marker)] = score
    :withdraw(marker) => row.scores[marker_index(marker)] = none
    :finish => row.is_finished = true
    :show => {}
  }
}

fn Marks.breaks_rule(self) -> Bool { @rows.any(row => row.is_finished and row.marker_count() < 2) }

fn has_written(answer: Answer) -> Bool { answer is :marked(_) | :withdrawn(_) | :finished }

// A transaction's copy of the marks, and what it has been told.
pub data Copy { marks: Marks, told: List<(Step, Answer)> = [] }

pub fn Copy.run(edit self, step: Step) -> Answer {
  answer = @marks.run(step)
  @told.push((step, answer))
  answer
}

pub fn Copy.has_written(self) -> Bool { @told.any(((_, answer)) => has_written(answer)) }

// The marks after the transaction has run alone on these, if it's then told just the same.
pub fn Copy.run_alone(self, take marks: Marks) -> Marks? {
  for (step, answer) in @told {
    if marks.run(step) != answer { return none }
  }

  marks
}

// These marks, with the writes that the transaction made in its first `count` steps.
fn Copy.written_over(self, take marks: Marks, count: Int) -> Marks {
  for (step, answer) in @told[..count] {
    if has_written(answer) { marks.force(step) }
  }

  marks
}

// Whether the transaction's writes, up to this step's, would break the rule on these marks.
fn Copy.is_skewed(self, marks: Marks, index: Int) -> Bool {
  @written_over(marks, index + 1).breaks_rule()
}

// Whether this step would be told something else on these marks.
fn Copy.is_outdated(self, marks: Marks, index: Int) -> Bool {
  (step, answer) = @told[index]
  var seen = @written_over(marks, index)
  seen.run(step) != answer
}

// An abort names the first write that would break the rule, or else the first outdated step.
pub fn Copy.expect_true_reason(self, conflict: Conflict, latest: Marks) {
  indexes = List.filled_by(@told.size, index => index)
  skewed = indexes.find_where(index => @is_skewed(latest, index))
  outdated = indexes.find_where(index => @is_outdated(latest, index))
  (step, answer) = @told[skewed else outdated else panic("an abort has no cause")]
  expect conflict.step == step
  expect conflict.kind
    == if skewed is not none {
      :write_skew
    } else if has_written(answer) {
      :write_conflict
    } else {
      :stale_read
    }
}

// A move that a transaction may make, depending on whether it's open.
pub fn random_move(edit rng: random.Rng, is_open: Bool) -> Move {
  if not is_open { return :begin }
  paper = Paper.all[rng.below(2)].name
  marker = Marker.all[rng.below(3)].name
  match rng.below(20) {
    0..=4 => :take_step(:on_script(paper, :mark(marker, rng.below(3))))
    5..=9 => :take_step(:on_script(paper, :withdraw(marker)))
    10 => :take_step(:on_script(paper, :finish))
    11 => :take_step(:on_script(paper, :show))
    12 => :take_step(:list)
    13 => :abort
    else => :commit
  }
}
