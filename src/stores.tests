import ./history { Score }

fn marking(number: CommitNumber, names: [Text], score: Score) -> Commit {
  edits = Edits { marks: Map.of_pairs([("ann", score)]) }
  Commit { number, edits: Map.of(names, name => (name, edits)) }
}

test "a commit changes all of its scripts, for later snapshots only" {
  var store = Store()
  store.apply(marking(1, ["s1"], 50))
  store.apply(marking(2, ["s1", "s2"], 60))
  expect store.script("s1").score_at("ann", 1) == 50
  expect store.script("s2").score_at("ann", 1) is none
  expect store.script(each("s1", "s2")).score_at("ann", 2) == 60
}

test "commits have to come in order" {
  expect Store().permits(marking(1, ["s1"], 50))
  expect not Store().permits(marking(each(0, 2), ["s1"], 50))
}

test "a commit is not permitted if any of its scripts would break the rule" {
  var commit = marking(1, ["s1", "s2"], 50)
  commit.edits["s2"].finishes = true
  expect not Store().permits(commit)
}
