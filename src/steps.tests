import ./stores { Commit }

// Runs the actions on script s1 of an empty store, and returns the last answer.
fn last_answer(actions: List<Action>) -> Answer? {
  var draft = Draft { snapshot: 0 }, answer: Answer? = none
  for action in actions { answer = draft.run(Store(), :on_script("s1", action)) }
  answer
}

test "a mark or a withdrawal answers with the score that was there" {
  expect last_answer([:mark("ann", 61)]) == :marked(none, none)
  expect last_answer([:mark("ann", 61), :mark("ann", 70)]) == :marked(61, none)
  expect last_answer([:mark("ann", 61), :withdraw("ann")]) == :withdrawn(61, none)
  expect last_answer([:mark("ann", 61), :withdraw("bob")]) == :refused(:no_such_mark)
}

test "finishing takes two markers, and happens once" {
  expect last_answer([:mark("ann", 61), :mark("ann", 70), :finish]) == :refused(:too_few_to_finish)
  expect last_answer([:mark("ann", 61), :mark("bob", 70), :finish]) == :finished
  expect last_answer([:mark("ann", 61), :mark("bob", 70), :finish, :finish])
    == :refused(:already_finished)
}

test "a finished script keeps two markers" {
  finished: List<Action> = [:mark("ann", 61), :mark("bob", 70), :finish]
  expect last_answer(finished + [:withdraw("ann")]) == :refused(:would_leave_one_marker)
  expect last_answer(finished + [:mark("cat", 5), :withdraw("ann")]) == :withdrawn(61, none)
}

test "a list merges the snapshot with the draft, in order, and leaves out empty scripts" {
  var store = Store(), first = Draft { snapshot: 0 }
  for name in ["s3", "s2"] { _ = first.run(store, :on_script(name, :mark("bob", 1))) }
  store.apply(Commit { number: 1, edits: first.edits })

  var second = Draft { snapshot: 1 }
  _ = second.run(store, :on_script("s3", :mark("ann", 2)))
  _ = second.run(store, :on_script("s2", :withdraw("bob")))
  _ = second.run(store, :on_script("s1", :mark("cat", 3)))
  expect second.run(store, :list) == :sheets([
    Sheet { name: "s1", is_finished: false, marks: [("cat", 3)] },
    Sheet { name: "s3", is_finished: false, marks: [("ann", 2), ("bob", 1)] },
  ])
}

const by_cat: Decision = Decision { moderator: "cat", score: 55 }
const decided: List<Action> = [:mark("bob", 90), :mark("ann", 10), :finish, :decide(by_cat)]

test "a decision takes a finished script, and a moderator who has no mark on it" {
  expect last_answer(decided) == :decided([("ann", 10), ("bob", 90)], none)
  expect last_answer(decided + [:decide(by_cat)]) == :decided([("ann", 10), ("bob", 90)], by_cat)
  expect last_answer([:mark("cat", 1), :decide(by_cat)]) == :refused(:not_finished)
  expect last_answer([:mark("cat", 1)] + decided) == :refused(:moderator_has_mark)
}

test "only a change to the marks cancels a decision, and putting them back doesn't revive it" {
  expect last_answer(decided + [:mark("ann", 10)]) == :marked(10, none)
  for harmless in [Action.mark("ann", 10), :withdraw("ann"), :withdraw("cat"), :finish] {
    expect last_answer(decided + [harmless, :mark("ann", 11)]) == :marked(10, by_cat)
  }

  expect last_answer([:mark("dev", 5)] + decided + [:withdraw("dev")]) == :withdrawn(5, by_cat)
  expect last_answer(decided + [:mark("ann", 11), :mark("ann", 10), :decide(by_cat)])
    == :decided([("ann", 10), ("bob", 90)], none)
}
