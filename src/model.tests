// A slow model of the spec with no versions: each transaction works on a whole copy of the marks.
// It shares the engine's types for steps and answers, but none of its logic.
import random
import ./steps { Answer, Sheet, Step }

// There are few of each, so that transactions often meet.
pub type Who = t1 | t2 | t3
type Paper = s1 | s2
type Marker = ann | bob | cat

pub type Move = begin | take_step(Step) | commit | abort

data Row { scores: [Int?; 3] = [none; 3], is_finished: Bool = false }
pub data Marks { rows: [Row; 2] = [Row {}; 2] }

fn Row.marker_count(self) -> Int { @scores.count(score => score is not none) }

fn Marks.sheet(self, paper: Paper) -> Sheet {
  row = @rows[Int(paper)]
  var sheet = Sheet { name: paper.name, is_finished: row.is_finished, marks: [] }
  for marker in Marker.all {
    if row.scores[Int(marker)] is some(score) { sheet.marks.push((marker.name, score)) }
  }

  sheet
}

fn marker_index(name: Str) -> Int { Int(Marker.from_name(name) else panic("an unknown marker")) }

pub fn Marks.run(edit self, step: Step) -> Answer {
  :on_script(name, action) = step
    else return :sheets(Paper.all.map(paper => @sheet(paper)).filter(sheet => sheet.marks.size > 0))

  paper = Paper.from_name(name) else panic("an unknown script")
  if action is :show { return :sheet(@sheet(paper)) }
  edit row = @rows[Int(paper)]
  if action is :mark(marker, score) {
    return :marked(replace(edit row.scores[marker_index(marker)], score))
  }

  if action is :withdraw(marker) {
    score = row.scores[marker_index(marker)] else return :refused(:no_such_mark)
    if row.is_finished and row.marker_count() == 2 { return :refused(:would_leave_one_marker) }
    row.scores[marker_index(marker)] = none
    return :withdrawn(score)
  }

  if row.is_finished { return :refused(:already_finished) }
  if row.marker_count() < 2 { return :refused(:too_few_to_finish) }
  row.is_finished = true
  :finished
}

// A transaction's copy of the marks, and what it has been told.
pub data Copy { marks: Marks, told: List<(Step, Answer)> = [] }

pub fn Copy.run(edit self, step: Step) -> Answer {
  answer = @marks.run(step)
  @told.push((step, answer))
  answer
}

pub fn Copy.has_written(self) -> Bool {
  @told.any(((_, answer)) => answer is :marked(_) | :withdrawn(_) | :finished)
}

// The marks after the transaction has run alone on these, if it's then told just the same.
pub fn Copy.run_alone(self, take marks: Marks) -> Marks? {
  for (step, answer) in @told {
    if marks.run(step) != answer { return none }
  }

  marks
}

// A move that a transaction may make, depending on whether it's open.
pub fn random_move(edit rng: random.Rng, is_open: Bool) -> Move {
  if not is_open { return :begin }
  paper = Paper.all[rng.below(2)].name
  marker = Marker.all[rng.below(3)].name
  match rng.below(20) {
    0..=4 => :take_step(:on_script(paper, :mark(marker, rng.below(3))))
    5..=9 => :take_step(:on_script(paper, :withdraw(marker)))
    10 => :take_step(:on_script(paper, :finish))
    11 => :take_step(:on_script(paper, :show))
    12 => :take_step(:list)
    13 => :abort
    else => :commit
  }
}
