const top = Int.max_value()

fn standing_of(scores: List<Score>, tolerance: Score) -> Standing {
  marks: List<(Text, Score)> = scores.map(score => (copy "m", score))
  result_of(Sheet { name: "s1", is_finished: true, marks }, none, tolerance).standing
}

test standing_of {
  [7, 7], 0                  => :agreed(7)
  [60, 65], 5                => :agreed(63)
  [65, 60], 4                => :disputed([("m", 65), ("m", 60)])
  [0, 0, 1], 1               => :agreed(0)
  [0, 1, 1], 1               => :agreed(1)
  [5, 10, 0], 9              => :disputed([("m", 5), ("m", 10), ("m", 0)])
  [top, top - 1], 1          => :agreed(top)
  [top, top - 1, top - 1], 1 => :agreed(top - 1)
  [0, top], top              => :agreed(4611686018427387904)
}

test "a decision stands whatever the tolerance" {
  sheet = Sheet { name: "s1", is_finished: true, marks: [("ann", 10), ("bob", 90)] }
  decision = Decision { moderator: "cat", score: 5 }
  expect result_of(sheet, decision, each(0, 80)).standing == :decided(decision)
}
