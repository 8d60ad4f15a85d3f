// The versions of one record: the mark that one marker has given one script.

pub type Score = Int where it >= 0

// Commits are numbered from 1. A snapshot is the number of the last commit that it sees, so
// snapshot 0 is the empty store.
pub type CommitNumber = Int where it >= 0

// The snapshot that sees every commit so far.
pub const latest: CommitNumber = Int.max_value()

// What one commit wrote. The score is none if the commit withdrew the mark.
pub data Version { commit: CommitNumber, score: Score? }

pub type History { pub readonly versions: List<Version> = [] }
  // Versions are kept oldest first.
  claim every version in @versions { version.commit > 0 }
  claim every i in 0..@versions.size {
    every j in i + 1..@versions.size { @versions[i].commit < @versions[j].commit }
  }

pub fn History.new() -> History { History {} }

// Whether the version at this index is the newest one that had been committed by the snapshot.
pub spec fn History.shows(self, index: Int, snapshot: Int) -> Bool {
  0 <= index < @versions.size
    and @versions[index].commit <= snapshot
    and (index == @versions.size - 1 or snapshot < @versions[index + 1].commit)
}

pub fn History.score_at(self, snapshot: CommitNumber) -> Score? {
  claim every index, version in @versions {
    if @shows(index, snapshot) { result == version.score }
  }

  claim if every version in @versions { snapshot < version.commit } { result is none }

  committed = @versions.partition_point(version => version.commit <= snapshot)
  if committed == 0 { none } else { @versions[committed - 1].score }
}

// The number of the commit that wrote the newest version, or 0 if there's none.
pub fn History.last_commit(self) -> CommitNumber {
  claim every version in @versions { version.commit <= result }

  @versions.last()?.commit else 0
}

pub fn History.add(edit self, version: Version) {
  require @last_commit() < version.commit

  claim @versions == old @versions + [version]
  claim @last_commit() == version.commit

  // Earlier snapshots don't see the new version, and all others do.
  claim every snapshot: CommitNumber {
    @score_at(snapshot)
      == if snapshot < version.commit { (old self).score_at(snapshot) } else { version.score }
  }

  @versions.push(version)
}

pub spec fn are_in_order(versions: [Version]) -> Bool {
  (every version in versions { version.commit > 0 })
    and every i in 1..versions.size { versions[i - 1].commit < versions[i].commit }
}

pub fn History.restore(versions: [Version]) -> History? {
  claim (result is not none) == are_in_order(versions)
  claim if result is some(restored) { restored.versions == versions }

  var history = History()
  for version in versions {
    if version.commit <= history.last_commit() { return none }
    history.add(version)
  }

  history
}

// The snapshots of the open transactions, oldest first.
pub type Snapshots = List<CommitNumber> where it.is_sorted()

// Keeps just the versions that these snapshots, or any that are taken later, can read.
pub fn History.vacuum(edit self, open: Snapshots) {
  claim @last_commit() <= (old self).last_commit()
  claim every snapshot: CommitNumber {
    if open.has(snapshot) or snapshot >= (old self).last_commit() {
      @score_at(snapshot) == (old self).score_at(snapshot)
    }
  }

  var kept = History()
  for index, version in @versions {
    invariant every snapshot: CommitNumber {
      if (open.has(snapshot) or snapshot >= @last_commit())
          and (index == @versions.size or snapshot < @versions[index].commit) {
        kept.score_at(snapshot) == @score_at(snapshot)
      }
    }

    is_newest = index == @versions.size - 1
    is_read = is_newest or has_snapshot_in(open, version.commit, @versions[index + 1].commit)

    // A withdrawal with nothing before it reads the same as no version at all.
    if is_read and (version.score is not none or not kept.versions.is_empty()) { kept.add(version) }
  }

  self = kept
}

fn has_snapshot_in(open: Snapshots, start: CommitNumber, end: CommitNumber) -> Bool {
  claim result == any snapshot in open { start <= snapshot < end }

  first = open.partition_point(snapshot => snapshot < start)
  first < open.size and open[first] < end
}
