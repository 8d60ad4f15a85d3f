fn edits_of(marks: List<(Text, Score?)>, finishes: Bool = false) -> Edits {
  Edits { marks: Map.of_pairs(marks), finishes }
}

fn finished_with_three_marks() -> Script {
  var script = Script()
  script.apply(edits_of([("ann", 61), ("bob", 64)]), 1)
  script.apply(edits_of([("cat", 58)], finishes: true), 2)
  script
}

test "a script can't be finished with fewer than two markers" {
  expect not Script().permits(edits_of([], finishes: true))
  expect not Script().permits(edits_of([("ann", 61), ("bob", none)], finishes: true))
  expect Script().permits(edits_of([("ann", 61), ("bob", 0)], finishes: true))
}

test "one marker counts once, however often they mark" {
  var script = Script()
  script.apply(edits_of([("ann", 61)]), 1)
  expect not script.permits(edits_of([("ann", 70)], finishes: true))
}

test "a finished script can lose one of three marks, but not two" {
  script = finished_with_three_marks()
  expect script.permits(edits_of([("ann", none)]))
  expect not script.permits(edits_of([("ann", none), ("bob", none)]))
  expect script.permits(edits_of([("ann", none), ("bob", none), ("dev", 60)]))
}

test "a view is its snapshot with its own edits on top" {
  script = finished_with_three_marks()
  edits = edits_of([("ann", none)])
  view = View { script, snapshot: 1, edits }
  expect view.score("ann") is none and view.score("bob") == 64 and view.score("cat") is none
  expect not view.is_finished()
}

test "a saved script is restored only if it could have been committed" {
  script = finished_with_three_marks()
  expect Script.restore(script.saved(), 2) is some(restored) and restored.saved() == script.saved()
  expect Script.restore(script.saved(), 1) is none

  var one_marker = script.saved(), repeated = script.saved()
  one_marker.marks.retain((marker, _) => marker == "ann")
  expect Script.restore(one_marker, 2) is none
  repeated.marks["ann"].push(Version { commit: 1, value: 5 })
  expect Script.restore(repeated, 2) is none
}

test "a decision is restored with its versions, unless one is newer than the store" {
  var script = finished_with_three_marks()
  script.apply(Edits { decision: :decided(Decision { moderator: "dev", score: 60 }) }, 3)
  script.apply(Edits { decision: :cancelled }, 4)
  expect Script.restore(script.saved(), 4) == script
  expect Script.restore(script.saved(), 3) is none
}
