// Every version of every script, as of the last commit.
import ./history { CommitNumber, Snapshots, latest }
import ./scripts { Edits, SavedScript, Script }
import ./serial { PlainMarks }

// All that one transaction wrote, by script.
pub data Commit { number: CommitNumber, edits: Map<Text, Edits> }

const unmarked: Script = Script()

pub type Store {
  pub readonly scripts: Map<Text, Script> = Map(),
  pub readonly last_commit: CommitNumber = 0,
}
  claim every _, script in @scripts { script.is_within(@last_commit) }

pub fn Store.new(last_commit: CommitNumber = 0) -> Store { Store { last_commit } }

// Puts back a script that was saved. Returns false if it can't belong to this store.
pub fn Store.restore(edit self, name: Str, saved: SavedScript) -> Bool {
  claim @last_commit == old @last_commit
  claim if result {
    @scripts.get(name) is some(script) and script.is_saved_as(saved)
  }

  claim every other: Text {
    (result and other == name) or identical(@scripts.get(other), (old @scripts).get(other))
  }

  // A script that was saved from a store with this last commit is accepted, but only once.
  claim every original: Script {
    if original.is_saved_as(saved) and original.is_within(@last_commit) {
      result == not (old @scripts).has(name)
    }
  }

  script = Script.restore(saved, @last_commit) else return false
  if @scripts.has(name) { return false }
  @scripts[name] = script
  true
}

// Scripts aren't registered, so one that nobody has marked is just empty.
pub fn Store.script(self, name: Str) -> read Script { @scripts.get(name) else unmarked }

// Whether this can be the next commit: it has the next number, and keeps the double-marking rule.
pub fn Store.permits(self, commit: Commit) -> Bool {
  commit.number - 1 == @last_commit
    and commit.edits.all((name, edits) => @script(name).permits(edits))
}

// Whether a snapshot reads the same from two stores.
pub spec fn reads_alike(a: Store, b: Store, snapshot: CommitNumber) -> Bool {
  every name: Text { a.script(name).reads_like(b.script(name), snapshot) }
}

// Whether a snapshot of the store amounts to these plain marks.
pub spec fn Store.holds(self, snapshot: CommitNumber, marks: PlainMarks) -> Bool {
  every name: Text {
    @script(name).is_finished_at(snapshot) == marks.finished.has(name) and every marker: Text {
      @script(name).score_at(marker, snapshot) == marks.score(name, marker)
    }
  }
}

// The latest marks keep the double-marking rule.
pub proof fn latest_is_double_marked(store: Store, marks: PlainMarks) {
  require store.holds(store.last_commit, marks)

  claim marks.is_double_marked()

  prove every name: Text {
    if marks.finished.has(name) { marks.has_two_markers(name, none) }
  } by {
    spec script = store.script(name)
    prove every marker, versions in script.marks {
      versions.value_at(latest) == marks.score(name, marker)
    }
  }
}

pub fn Store.apply(edit self, commit: Commit) {
  proved require @permits(commit)

  claim @last_commit == commit.number

  // No snapshot that was taken before the commit sees any of it.
  claim every snapshot: CommitNumber {
    if snapshot < commit.number { reads_alike(self, old self, snapshot) }
  }

  // Later ones see all of its edits, and no other change.
  claim every name: Text {
    if commit.edits.get(name) is some(edits) {
      @script(name).follows((old self).script(name), edits, commit.number)
    } else {
      identical(@script(name), (old self).script(name))
    }
  }

  for name, edits in commit.edits {
    invariant every _, script in @scripts { script.is_within(commit.number) }
    invariant every other: Text {
      if _rest.has(other) or not commit.edits.has(other) {
        identical(@scripts.get(other), (old @scripts).get(other))
      }
    }

    invariant every other, done in commit.edits {
      _rest.has(other)
        or (@scripts.get(other) is some(script)
          and script.follows((old self).script(other), done, commit.number))
    }

    @scripts.get_or_insert(name, Script()).apply(edits, commit.number)
  }

  @last_commit = commit.number
}

pub fn Store.version_count(self) -> Int {
  var count = 0
  for _, script in @scripts { count += script.version_count() }
  count
}

// Drops the versions that neither these snapshots nor later ones can read.
pub fn Store.vacuum(edit self, open: Snapshots) {
  claim @last_commit == old @last_commit
  claim every snapshot: CommitNumber {
    if open.has(snapshot) or snapshot >= @last_commit { reads_alike(self, old self, snapshot) }
  }

  for _, edit script in @scripts { script.vacuum(open) }
  @scripts.retain((_, script) => not script.marks.is_empty())
}
