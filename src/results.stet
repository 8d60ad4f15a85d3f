// What a candidate gets: a moderator's decision, or else the mean of marks that are close enough.
import ./history { Score }
import ./scripts { Decision }
import ./serial { PlainMarks }
import ./steps { Sheet }

pub data ScriptResult { name: Text, standing: Standing }
pub type Standing = unfinished | decided(Decision) | agreed(Score) | disputed(List<(Text, Score)>)

pub fn result_of(take sheet: Sheet, decision: Decision?, tolerance: Score) -> ScriptResult {
  claim result.name == old sheet.name
  claim every plain: PlainMarks {
    if plain.is_sheet(old sheet)
        and plain.decisions.get(old sheet.name) == decision
        and plain.tolerance == tolerance {
      plain.is_result(result)
    }
  }

  Sheet { name, is_finished, marks } = take sheet
  standing: Standing = if not is_finished {
    :unfinished
  } else if decision is some(made) {
    :decided(made)
  } else if spread(marks) <= tolerance {
    :agreed(mean(marks))
  } else {
    :disputed(marks)
  }

  ScriptResult { name, standing }
}

// How far the highest mark is above the lowest.
fn spread(marks: [(Text, Score)]) -> Int {
  claim every high in marks {
    every low in marks { high.1 - low.1 <= result }
  }

  claim any high in marks {
    any low in marks { high.1 - low.1 == result }
  }

  highest = marks.max_by(mark => mark.1) else panic("a finished script has marks")
  lowest = marks.min_by(mark => mark.1) else panic("a finished script has marks")
  highest.1 - lowest.1
}

// To the nearest whole number, with halves rounded up. The total may not fit in an Int.
fn mean(marks: [(Text, Score)]) -> Score {
  claim serial.is_mean(result, marks)

  // No candidate gets less than every marker gave, or more.
  claim (any mark in marks { mark.1 <= result }) and any mark in marks { result <= mark.1 }

  var total: i128 = 0
  for (_, score) in marks { total += score }
  Int((2 * total + marks.size) / (2 * marks.size))
}
