// What a candidate gets: a moderator's decision, or else the mean of marks that are close enough.
import ./history { Score }
import ./scripts { Decision }
import ./steps { Sheet }

pub data ScriptResult { name: Text, standing: Standing }
pub type Standing = unfinished | decided(Decision) | agreed(Score) | disputed(List<(Text, Score)>)

pub fn result_of(take sheet: Sheet, decision: Decision?, tolerance: Score) -> ScriptResult {
  Sheet { name, is_finished, marks } = take sheet
  standing: Standing = if not is_finished {
    :unfinished
  } else if decision is some(made) {
    :decided(made)
  } else if spread(marks) <= tolerance {
    :agreed(mean(marks))
  } else {
    :disputed(marks)
  }

  ScriptResult { name, standing }
}

// How far the highest mark is above the lowest.
fn spread(marks: [(Text, Score)]) -> Int {
  highest = marks.max_by(mark => mark.1) else panic("a finished script has marks")
  lowest = marks.min_by(mark => mark.1) else panic("a finished script has marks")
  highest.1 - lowest.1
}

// To the nearest whole number, with halves rounded up. The total may not fit in an Int.
fn mean(marks: [(Text, Score)]) -> Score {
  var total: i128 = 0
  for (_, score) in marks { total += score }
  Int((2 * total + marks.size) / (2 * marks.size))
}
