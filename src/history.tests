// A mark that commit 2 gave, commit 4 changed, commit 6 withdrew and commit 8 gave again.
fn sample() -> History<Score> {
  var history = History<Score>()
  history.append(Version { commit: 2, value: 50 })
  history.append(Version { commit: 4, value: 55 })
  history.append(Version { commit: 6, value: none })
  history.append(Version { commit: 8, value: 0 })
  history
}

test "a snapshot reads the newest version that was committed before it" {
  history = sample()
  expected: List<Score?> = [none, none, 50, 50, 55, 55, none, none, 0, 0]
  for snapshot, score in expected { expect history.value_at(snapshot) == score }
}

expect History<Score>().value_at(5) is none

fn commits_kept(open: Snapshots) -> List<CommitNumber> {
  var history = sample()
  history.vacuum(open)
  history.versions.map(version => version.commit)
}

test "vacuuming keeps the newest version, and the one that each open snapshot reads" {
  expect commits_kept([]) == [8]
  expect commits_kept([1, 9]) == [8]
  expect commits_kept([2]) == [2, 8]
  expect commits_kept([3, 3, 4]) == [2, 4, 8]
  expect commits_kept([5, 6]) == [4, 6, 8]
}

test "a withdrawal is only kept while it hides an older mark" {
  expect commits_kept([7]) == [8]
  var history = sample()
  history.append(Version { commit: 9, value: none })
  history.vacuum([])
  expect history.versions.is_empty()
}
