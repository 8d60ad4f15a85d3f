import ./scripts { Edits }

// Whether each entry is accepted in turn, as it would be if its checksum were right.
fn is_accepted(entries: List<Entry>) -> Bool {
  var replay = Replay {}
  entries.all(entry => replay.accept(bytes.encode(entry)))
}

fn commit_to_s1(number: CommitNumber, finishes: Bool = false) -> Entry {
  edits = Edits { marks: Map.of_pairs([("ann", 61)]), finishes }
  :commit(Commit { number, edits: Map.of_pairs([("s1", edits)]) })
}

fn just_s1() -> Entry { :scripts([("s1", Script().saved())]) }

expect is_accepted([:base(4, 1), just_s1(), commit_to_s1(5), commit_to_s1(6)])

test "recovery refuses entries that are out of place" {
  expect not is_accepted([commit_to_s1(1)])
  expect not is_accepted([:base(0, 0), :base(0, 0)])
  expect not is_accepted([:base(0, 0), just_s1()])
  expect not is_accepted([:base(0, 2), just_s1(), just_s1()])
  expect not is_accepted([:base(0, 1), commit_to_s1(1)])
  expect not is_accepted([:base(0, 0), commit_to_s1(2)])
}

test "recovery refuses a commit that breaks the double-marking rule" {
  expect not is_accepted([:base(0, 0), commit_to_s1(1, finishes: true)])
}

test "recovery refuses a saved script that's newer than its base" {
  script = SavedScript {
    marks: Map.of_pairs([("ann", [Version { commit: 5, value: 61 }])]),
    finished_by: none,
  }

  expect is_accepted([:base(5, 1), :scripts([("s1", script)])])
  expect not is_accepted([:base(4, 1), :scripts([("s1", script)])])
}

test "recovery refuses a frame that doesn't hold an entry" {
  var replay = Replay {}
  expect not replay.accept("not an entry")
}

test "recovery refuses a tolerance that's newer than its base, or out of order" {
  (older, newer) = (Version<Score> { commit: 3, value: 1 }, Version<Score> { commit: 5, value: 2 })
  expect is_accepted([
    :full_base(Base { last_commit: 5, script_count: 0, tolerance: [older, newer] }),
  ])
  expect not is_accepted([
    :full_base(Base { last_commit: 4, script_count: 0, tolerance: [older, newer] }),
  ])
  expect not is_accepted([
    :full_base(Base { last_commit: 5, script_count: 0, tolerance: [newer, older] }),
  ])
}
