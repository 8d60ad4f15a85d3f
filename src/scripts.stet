// One exam script: the versions of its marks and its decision, and the double-marking rule.
import ./history { CommitNumber, History, Score, Snapshots, Version, latest }

// The result that a moderator has given a script.
pub data Decision { moderator: Text, score: Score }

// This could be a `Decision?`, as a mark's edit is a `Score?`, but logs have commits saved with
// these two cases, and they have to go on opening.
pub type DecisionEdit = decided(Decision) | cancelled

// The decision that the edit leaves.
fn DecisionEdit.value(self) -> Decision? {
  match self {
    :decided(decision) => decision
    :cancelled => none
  }
}

// What one transaction writes to one script. A marker's score is none if the mark is withdrawn.
pub data Edits {
  marks: Map<Text, Score?> = Map(),
  finishes: Bool = false,
  decision: DecisionEdit? = none,
}

pub type Script {
  pub readonly marks: Map<Text, History<Score>> = Map(),  // by marker
  pub readonly finished_by: CommitNumber? = none,         // A script is only ever finished once.
  pub readonly decision: History<Decision> = History(),
}
  // A finished script has marks from two different markers.
  claim if @finished_by is not none {
    any first, first_history in @marks {
      any second, second_history in @marks {
        first != second
          and first_history.value_at(latest) is not none
          and second_history.value_at(latest) is not none
      }
    }
  }

pub fn Script.new() -> Script { Script {} }

fn score_in(marks: Map<Text, History<Score>>, marker: Str, snapshot: CommitNumber) -> Score? {
  (try marks.get(marker)).value_at(snapshot)
}

pub fn Script.score_at(self, marker: Str, snapshot: CommitNumber) -> Score? {
  score_in(@marks, marker, snapshot)
}

pub fn Script.is_finished_at(self, snapshot: CommitNumber) -> Bool {
  @finished_by is some(commit) and commit <= snapshot
}

// Whether any of its records has a version that the snapshot doesn't see.
pub fn Script.is_written_after(self, snapshot: CommitNumber) -> Bool {
  @marks.any((_, versions) => versions.last_commit() > snapshot)
    or (@finished_by is some(commit) and commit > snapshot)
    or @decision.last_commit() > snapshot
}

// A script as a transaction sees it: its snapshot, with its own edits on top.
pub data View { script: read Script, snapshot: CommitNumber, edits: read Edits }

pub fn View.score(self, marker: Str) -> Score? {
  if @edits.marks.get(marker) is some(edited) {
    edited
  } else {
    @script.score_at(marker, @snapshot)
  }
}

pub fn View.is_finished(self) -> Bool { @edits.finishes or @script.is_finished_at(@snapshot) }

pub fn View.decision(self) -> Decision? {
  if @edits.decision is some(edited) {
    edited.value()
  } else {
    @script.decision.value_at(@snapshot)
  }
}

inline fn View.any_marker(self, test: fn(Str) -> Bool) -> Bool {
  @edits.marks.any((marker, _) => @score(marker) is not none and test(marker))
    or @script.marks.any((marker, _) => @score(marker) is not none and test(marker))
}

pub fn View.has_marks(self) -> Bool {
  claim result == any marker: Text { @score(marker) is not none }

  @any_marker(_ => true)
}

// Whether two different markers have marks here, not counting the one who is left out.
pub fn View.has_two_markers(self, leaving_out: Str? = none) -> Bool {
  claim result == any first: Text {
    any second: Text {
      first != second
        and leaving_out != first
        and leaving_out != second
        and @score(first) is not none
        and @score(second) is not none
    }
  }

  @any_marker(first => {
    leaving_out != first and @any_marker(second => leaving_out != second and second != first)
  })
}

pub fn View.keeps_double_marking(self) -> Bool { not @is_finished() or @has_two_markers() }

// Whether the script still keeps the rule if these edits are committed now.
pub fn Script.permits(self, edits: Edits) -> Bool {
  View { script: self, snapshot: latest, edits }.keeps_double_marking()
}

// Whether all that's here was written by this commit or earlier ones.
pub spec fn Script.is_within(self, commit: Int) -> Bool {
  (every _, versions in @marks { versions.last_commit() <= commit })
    and (@finished_by else 0) <= commit
    and @decision.last_commit() <= commit
}

// Whether a snapshot reads the same from both scripts.
pub spec fn Script.reads_like(self, other: Script, snapshot: CommitNumber) -> Bool {
  @is_finished_at(snapshot) == other.is_finished_at(snapshot)
    and @decision.value_at(snapshot) == other.decision.value_at(snapshot)
    and every marker: Text {
      @score_at(marker, snapshot) == other.score_at(marker, snapshot)
    }
}

// Whether a snapshot reads from this script just what the view shows.
pub spec fn Script.shows(self, view: View, snapshot: CommitNumber) -> Bool {
  @is_finished_at(snapshot) == view.is_finished()
    and @decision.value_at(snapshot) == view.decision()
    and every marker: Text { @score_at(marker, snapshot) == view.score(marker) }
}

// Whether this is the earlier script with the edits made, for the commit's snapshot and later ones.
pub spec fn Script.follows(self, earlier: Script, edits: Edits, commit: CommitNumber) -> Bool {
  every snapshot: CommitNumber {
    if snapshot < commit {
      @reads_like(earlier, snapshot)
    } else {
      @shows(View { script: earlier, snapshot, edits }, snapshot)
    }
  }
}

pub fn Script.apply(edit self, edits: Edits, commit: CommitNumber) {
  proved require commit > 0 and @is_within(commit - 1)
  proved require @permits(edits)

  claim @is_within(commit)
  claim @follows(old self, edits, commit)

  // An abort blames a record's last version, so a commit only makes an empty one if it really
  // removes a mark or a decision.
  claim every marker, versions in @marks {
    if versions.is_removed_by(commit) { (old self).score_at(marker, latest) is not none }
  }

  claim if @decision.is_removed_by(commit) { (old @decision).value_at(latest) is not none }

  add_versions(edit @marks, edits.marks, commit)
  if edits.finishes and @finished_by is none { @finished_by = commit }
  if edits.decision is some(edited) {
    @decision.append_unless_still_absent(Version { commit, value: edited.value() })
  }
}

fn add_versions(
  edit marks: Map<Text, History<Score>>,
  scores: Map<Text, Score?>,
  commit: CommitNumber,
) {
  proved require commit > 0 and every _, versions in marks { versions.last_commit() < commit }

  claim every _, versions in marks { versions.last_commit() <= commit }
  claim every marker, versions in marks {
    if versions.is_removed_by(commit) { score_in(old marks, marker, latest) is not none }
  }

  claim every marker: Text {
    every snapshot: CommitNumber {
      score_in(marks, marker, snapshot)
        == if snapshot >= commit and scores.get(marker) is some(score) {
          score
        } else {
          score_in(old marks, marker, snapshot)
        }
    }
  }

  for marker, score in scores {
    invariant every _, versions in marks { versions.last_commit() <= commit }
    invariant every other: Text {
      if _rest.has(other) or not scores.has(other) { marks.get(other) == (old marks).get(other) }
    }

    invariant every other, written in scores {
      every snapshot: CommitNumber {
        _rest.has(other)
          or score_in(marks, other, snapshot)
            == if snapshot >= commit { written } else { score_in(old marks, other, snapshot) }
      }
    }

    marks.get_or_insert(marker, History())
      .append_unless_still_absent(Version { commit, value: score })
  }
}

pub fn Script.version_count(self) -> Int {
  var count = @decision.versions.size + if @finished_by is none { 0 } else { 1 }
  for _, versions in @marks { count += versions.versions.size }
  count
}

// Drops the versions that neither these snapshots nor later ones can read.
pub fn Script.vacuum(edit self, open: Snapshots) {
  claim every commit: CommitNumber {
    if (old self).is_within(commit) { @is_within(commit) }
  }

  claim every snapshot: CommitNumber {
    if open.has(snapshot) or (old self).is_within(snapshot) { @reads_like(old self, snapshot) }
  }

  vacuum_marks(edit @marks, open)
  @decision.vacuum(open)
}

fn vacuum_marks(edit marks: Map<Text, History<Score>>, open: Snapshots) {
  claim every marker, versions in marks {
    (old marks).get(marker) is some(before) and versions.last_commit() <= before.last_commit()
  }

  claim every marker, before in old marks {
    every snapshot: CommitNumber {
      if open.has(snapshot) or snapshot >= before.last_commit() {
        score_in(marks, marker, snapshot) == before.value_at(snapshot)
      }
    }
  }

  for _, edit versions in marks { versions.vacuum(open) }
  marks.retain((_, versions) => not versions.versions.is_empty())
}

// A script with all of its versions, in the form that's saved.
pub data SavedScript {
  marks: Map<Text, List<Version<Score>>>,
  finished_by: CommitNumber?,
  decision: List<Version<Decision>> = [],
}

// Whether the saved form has every version of the script, and nothing else.
pub spec fn Script.is_saved_as(self, saved: SavedScript) -> Bool {
  saved.finished_by == @finished_by
    and saved.decision == @decision.versions
    and are_saved_as(@marks, saved.marks)
}

spec fn are_saved_as(
  marks: Map<Text, History<Score>>,
  saved: Map<Text, List<Version<Score>>>,
) -> Bool {
  (every marker, kept in marks {
    saved.get(marker) is some(versions) and versions == kept.versions
  }) and every marker, _ in saved { marks.has(marker) }
}

pub fn Script.saved(self) -> SavedScript {
  claim @is_saved_as(result)

  marks = Map.of_pairs(@marks.map((marker, versions) => (copy marker, copy versions.versions)))
  SavedScript { marks, finished_by: @finished_by, decision: @decision.versions }
}

// Returns none if commits up to `last_commit` couldn't have made such a script.
pub fn Script.restore(saved: SavedScript, last_commit: CommitNumber) -> Script? {
  claim if result is some(script) { script.is_within(last_commit) and script.is_saved_as(saved) }

  // Whatever was saved is accepted.
  claim every original: Script {
    if original.is_saved_as(saved) and original.is_within(last_commit) { result is not none }
  }

  marks = try restore_marks(saved.marks)
  if marks.any((_, versions) => versions.last_commit() > last_commit) { return none }

  decision = try History.restore(saved.decision)
  if decision.last_commit() > last_commit { return none }

  var script = Script { marks, decision }
  if saved.finished_by is some(commit) {
    if commit > last_commit or not script.permits(Edits { finishes: true }) { return none }
    script.finished_by = commit
  }

  script
}

fn restore_marks(saved: Map<Text, List<Version<Score>>>) -> Map<Text, History<Score>>? {
  claim (result is not none) == every _, versions in saved { history.are_in_order(versions) }
  claim if result is some(restored) { are_saved_as(restored, saved) }

  var marks = Map<Text, History<Score>>()
  for marker, versions in saved {
    invariant every other, restored in marks {
      saved.get(other) is some(was) and was == restored.versions
    }

    marks[marker] = try History.restore(versions)
  }

  marks
}

// A script that's saved and restored reads as it did, at every snapshot.
pub proof fn is_restored_as_it_was(script: Script, last_commit: CommitNumber) {
  require script.is_within(last_commit)

  claim Script.restore(script.saved(), last_commit) is some(restored)
    and every snapshot: CommitNumber { restored.reads_like(script, snapshot) }
}
