// Every version of every script and of the tolerance, as of the last commit.
import ./history { CommitNumber, History, Score, Snapshots, Version, latest }
import ./scripts { Edits, SavedScript, Script }
import ./serial { PlainMarks }

// All that one transaction wrote: its edits, by script, and the tolerance if it set that.
pub data Commit { number: CommitNumber, edits: Map<Text, Edits>, tolerance: Score? = none }

const unmarked: Script = Script()

pub type Store {
  pub readonly scripts: Map<Text, Script> = Map(),
  pub readonly tolerance: History<Score> = History(),
  pub readonly last_commit: CommitNumber = 0,
}
  claim every _, script in @scripts { script.is_within(@last_commit) }
  claim @tolerance.last_commit() <= @last_commit

pub fn Store.new() -> Store { Store {} }

// A saved store, before its scripts are put back. Returns none if commits up to `last_commit`
// couldn't have made these versions of the tolerance.
pub fn Store.from_base(last_commit: CommitNumber, versions: [Version<Score>]) -> Store? {
  claim if result is some(store) {
    store.last_commit == last_commit
      and store.tolerance.versions == versions
      and store.scripts.is_empty()
  }

  // Whatever was saved is accepted.
  claim every original: Store {
    if original.last_commit == last_commit and original.tolerance.versions == versions {
      result is not none
    }
  }

  tolerance = try History.restore(versions)
  if tolerance.last_commit() > last_commit { return none }
  Store { tolerance, last_commit }
}

// Puts back a script that was saved. Returns false if it can't belong to this store.
pub fn Store.restore(edit self, name: Str, saved: SavedScript) -> Bool {
  claim @last_commit == old @last_commit and identical(@tolerance, old @tolerance)
  claim if result {
    @scripts.get(name) is some(script) and script.is_saved_as(saved)
  }

  claim every other: Text {
    (result and other == name) or identical(@scripts.get(other), (old @scripts).get(other))
  }

  // A script that was saved from a store with this last commit is accepted, but only once.
  claim every original: Script {
    if original.is_saved_as(saved) and original.is_within(@last_commit) {
      result == not (old @scripts).has(name)
    }
  }

  script = Script.restore(saved, @last_commit) else return false
  if @scripts.has(name) { return false }
  @scripts[name] = script
  true
}

// Scripts aren't registered, so one that nobody has marked is just empty.
pub fn Store.script(self, name: Str) -> read Script { @scripts.get(name) else unmarked }

// The tolerance is 0 until it's set.
pub fn Store.tolerance_at(self, snapshot: CommitNumber) -> Score {
  @tolerance.value_at(snapshot) else 0
}

// Whether this can be the next commit: it has the next number, and keeps the double-marking rule.
pub fn Store.permits(self, commit: Commit) -> Bool {
  commit.number - 1 == @last_commit
    and commit.edits.all((name, edits) => @script(name).permits(edits))
}

// Whether a snapshot reads the same from two stores.
pub spec fn reads_alike(a: Store, b: Store, snapshot: CommitNumber) -> Bool {
  a.tolerance_at(snapshot) == b.tolerance_at(snapshot)
    and every name: Text { a.script(name).reads_like(b.script(name), snapshot) }
}

// Whether a snapshot of the store amounts to these plain marks.
pub spec fn Store.holds(self, snapshot: CommitNumber, marks: PlainMarks) -> Bool {
  @tolerance_at(snapshot) == marks.tolerance and every name: Text {
    @script(name).is_finished_at(snapshot) == marks.finished.has(name)
      and @script(name).decision.value_at(snapshot) == marks.decisions.get(name)
      and every marker: Text {
        @script(name).score_at(marker, snapshot) == marks.score(name, marker)
      }
  }
}

// The latest marks keep the double-marking rule.
pub proof fn latest_is_double_marked(store: Store, marks: PlainMarks) {
  require store.holds(store.last_commit, marks)

  claim marks.is_double_marked()

  prove every name: Text {
    if marks.finished.has(name) { marks.has_two_markers(name, none) }
  } by {
    spec script = store.script(name)
    prove every marker, versions in script.marks {
      versions.value_at(latest) == marks.score(name, marker)
    }
  }
}

pub fn Store.apply(edit self, commit: Commit) {
  proved require @permits(commit)

  claim @last_commit == commit.number

  // No snapshot that was taken before the commit sees any of it.
  claim every snapshot: CommitNumber {
    if snapshot < commit.number { reads_alike(self, old self, snapshot) }
  }

  // Later ones see all of its edits, and no other change.
  claim every name: Text {
    if commit.edits.get(name) is some(edits) {
      @script(name).follows((old self).script(name), edits, commit.number)
    } else {
      identical(@script(name), (old self).script(name))
    }
  }

  claim every snapshot: CommitNumber {
    if snapshot >= commit.number {
      @tolerance_at(snapshot) == (commit.tolerance else (old self).tolerance_at(snapshot))
    }
  }

  for name, edits in commit.edits {
    invariant every _, script in @scripts { script.is_within(commit.number) }
    invariant every other: Text {
      if _rest.has(other) or not commit.edits.has(other) {
        identical(@scripts.get(other), (old @scripts).get(other))
      }
    }

    invariant every other, done in commit.edits {
      _rest.has(other)
        or (@scripts.get(other) is some(script)
          and script.follows((old self).script(other), done, commit.number))
    }

    @scripts.get_or_insert(name, Script()).apply(edits, commit.number)
  }

  if commit.tolerance is some(value) { @tolerance.append(Version { commit: commit.number, value }) }
  @last_commit = commit.number
}

pub fn Store.version_count(self) -> Int {
  var count = @tolerance.versions.size
  for _, script in @scripts { count += script.version_count() }
  count
}

// Drops the versions that neither these snapshots nor later ones can read.
pub fn Store.vacuum(edit self, open: Snapshots) {
  claim @last_commit == old @last_commit
  claim every snapshot: CommitNumber {
    if open.has(snapshot) or snapshot >= @last_commit { reads_alike(self, old self, snapshot) }
  }

  @tolerance.vacuum(open)
  for _, edit script in @scripts { script.vacuum(open) }
  @scripts.retain(
    (_, script) => not script.marks.is_empty() or not script.decision.versions.is_empty()
  )
}
