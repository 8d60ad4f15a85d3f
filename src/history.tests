// A mark that commit 2 gave, commit 4 changed, commit 6 withdrew and commit 8 gave again.
fn sample() -> History {
  var history = History()
  history.add(Version { commit: 2, score: 50 })
  history.add(Version { commit: 4, score: 55 })
  history.add(Version { commit: 6, score: none })
  history.add(Version { commit: 8, score: 0 })
  history
}

test "a snapshot reads the newest version that was committed before it" {
  history = sample()
  expected: List<Score?> = [none, none, 50, 50, 55, 55, none, none, 0, 0]
  for snapshot, score in expected { expect history.score_at(snapshot) == score }
}

expect History().score_at(5) is none
