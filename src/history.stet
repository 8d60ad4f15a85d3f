// The versions of one record, such as the mark that one marker has given one script.
import bytes { Bytes }

pub type Score = Int where it >= 0

// Commits are numbered from 1. A snapshot is the number of the last commit that it sees, so
// snapshot 0 is the empty store.
pub type CommitNumber = Int where it >= 0

// The snapshot that sees every commit so far.
pub const latest: CommitNumber = Int.max_value()

// What one commit wrote. The value is none if the commit took it away, as a withdrawal does.
pub data Version<T> { commit: CommitNumber, value: T? }

pub Version<T: Bytes<For>> is Bytes { value as "score" }  // The first stores only had marks.

pub type History<T: Equal + Copy + Owned> { pub readonly versions: List<Version<T>> = [] }
  // Versions are kept oldest first.
  claim every version in @versions { version.commit > 0 }
  claim every i in 0..@versions.size {
    every j in i + 1..@versions.size { @versions[i].commit < @versions[j].commit }
  }

pub fn History.new() -> History<T> { History {} }

// Whether the version at this index is the newest one that had been committed by the snapshot.
pub spec fn History.shows(self, index: Int, snapshot: Int) -> Bool {
  0 <= index < @versions.size
    and @versions[index].commit <= snapshot
    and (index == @versions.size - 1 or snapshot < @versions[index + 1].commit)
}

pub fn History.value_at(self, snapshot: CommitNumber) -> T? {
  claim every index, version in @versions {
    if @shows(index, snapshot) { result == version.value }
  }

  claim if every version in @versions { snapshot < version.commit } { result is none }

  committed = @versions.partition_point(version => version.commit <= snapshot)
  if committed == 0 { none } else { @versions[committed - 1].value }
}

// The number of the commit that wrote the newest version, or 0 if there's none.
pub fn History.last_commit(self) -> CommitNumber {
  claim every version in @versions { version.commit <= result }

  @versions.last()?.commit else 0
}

// Whether the newest version says that this commit took the value away.
pub spec fn History.is_removed_by(self, commit: CommitNumber) -> Bool {
  @last_commit() == commit and @value_at(latest) is none
}

pub fn History.append(edit self, version: Version<T>) {
  require @last_commit() < version.commit

  claim @versions == old @versions + [version]
  claim @last_commit() == version.commit

  // Earlier snapshots don't see the new version, and all others do.
  claim every snapshot: CommitNumber {
    @value_at(snapshot)
      == if snapshot < version.commit { (old self).value_at(snapshot) } else { version.value }
  }

  @versions.push(version)
}

// A commit that finds no value, and leaves none, makes no version.
pub fn History.append_unless_still_absent(edit self, version: Version<T>) {
  require @last_commit() < version.commit

  if version.value is not none or @value_at(latest) is not none { @append(version) }
}

pub spec fn are_in_order<T>(versions: [Version<T>]) -> Bool {
  (every version in versions { version.commit > 0 })
    and every i in 1..versions.size { versions[i - 1].commit < versions[i].commit }
}

pub fn History.restore(versions: [Version<T>]) -> History<T>? {
  claim (result is not none) == are_in_order(versions)
  claim if result is some(restored) { restored.versions == versions }

  var history = History<T>()
  for version in versions {
    if version.commit <= history.last_commit() { return none }
    history.append(version)
  }

  history
}

// The snapshots of the open transactions, oldest first.
pub type Snapshots = List<CommitNumber> where it.is_sorted()

// Keeps just the versions that these snapshots, or any that are taken later, can read.
pub fn History.vacuum(edit self, open: Snapshots) {
  claim @last_commit() <= (old self).last_commit()
  claim every snapshot: CommitNumber {
    if open.has(snapshot) or snapshot >= (old self).last_commit() {
      @value_at(snapshot) == (old self).value_at(snapshot)
    }
  }

  var kept = History<T>()
  for index, version in @versions {
    invariant every snapshot: CommitNumber {
      if (open.has(snapshot) or snapshot >= @last_commit())
          and (index == @versions.size or snapshot < @versions[index].commit) {
        kept.value_at(snapshot) == @value_at(snapshot)
      }
    }

    is_newest = index == @versions.size - 1
    is_read = is_newest or has_snapshot_in(open, version.commit, @versions[index + 1].commit)

    // A withdrawal with nothing before it reads the same as no version at all.
    if is_read and (version.value is not none or not kept.versions.is_empty()) {
      kept.append(version)
    }
  }

  self = kept
}

fn has_snapshot_in(open: Snapshots, start: CommitNumber, end: CommitNumber) -> Bool {
  claim result == any snapshot in open { start <= snapshot < end }

  first = open.partition_point(snapshot => snapshot < start)
  first < open.size and open[first] < end
}
