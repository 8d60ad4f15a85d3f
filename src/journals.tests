import system { FakeDisk }
import ./scripts { Edits }

with Fs, Disk, FileInfo, FileControl = FakeDisk.new()

// Whether each entry is accepted in turn, as it would be if its checksum were right.
fn is_accepted(entries: List<Entry>) -> Bool {
  var replay = Replay {}
  entries.all(entry => replay.accept(bytes.encode(entry)))
}

fn commit_to_s1(number: CommitNumber, finishes: Bool = false) -> Entry {
  edits = Edits { marks: Map.of_pairs([("ann", 61)]), finishes }
  :commit(Commit { number, edits: Map.of_pairs([("s1", edits)]) })
}

fn just_s1() -> Entry { :scripts([("s1", Script().saved())]) }

expect is_accepted([:older_base(4, 1), just_s1(), commit_to_s1(5), commit_to_s1(6)])

test "recovery refuses entries that are out of place" {
  expect not is_accepted([commit_to_s1(1)])
  expect not is_accepted([:older_base(0, 0), :older_base(0, 0)])
  expect not is_accepted([:older_base(0, 0), just_s1()])
  expect not is_accepted([:older_base(0, 2), just_s1(), just_s1()])
  expect not is_accepted([:older_base(0, 1), commit_to_s1(1)])
  expect not is_accepted([:older_base(0, 0), commit_to_s1(2)])
}

test "recovery refuses a commit that breaks the double-marking rule" {
  expect not is_accepted([:older_base(0, 0), commit_to_s1(1, finishes: true)])
}

test "recovery refuses a saved script that's newer than its base" {
  script = SavedScript {
    marks: Map.of_pairs([("ann", [Version { commit: 5, value: 61 }])]),
    finished_by: none,
  }

  expect is_accepted([:older_base(5, 1), :scripts([("s1", script)])])
  expect not is_accepted([:older_base(4, 1), :scripts([("s1", script)])])
}

test "recovery refuses a frame that doesn't hold an entry" {
  var replay = Replay {}
  expect not replay.accept("not an entry")
}

test "recovery refuses a tolerance that's newer than its base, or out of order" {
  (older, newer) = (Version<Score> { commit: 3, value: 1 }, Version<Score> { commit: 5, value: 2 })
  expect is_accepted([
    :full_base(FullBase { last_commit: 5, script_count: 0, tolerance: [older, newer] }),
  ])
  expect not is_accepted([
    :full_base(FullBase { last_commit: 4, script_count: 0, tolerance: [older, newer] }),
  ])
  expect not is_accepted([
    :full_base(FullBase { last_commit: 5, script_count: 0, tolerance: [newer, older] }),
  ])
}

// `ends[n]` is where commit n ends, and `ends[0]` is where the base does.
data SampleLog { contents: List<u8>, ends: List<Int> }

// Each commit marks one script, whose name has this many letters.
fn sample_log(salt: Salt, name_sizes: [Int]) -> SampleLog {
  var contents = List<u8>()
  write_base(Store(), salt, piece => contents.extend(piece))
  var ends: List<Int> = [contents.size]
  for size in name_sizes {
    edits = Map.of_pairs([("s".repeat(size), Edits { marks: Map.of_pairs([("ann", 61)]) })])
    entry = Entry.commit(Commit { number: ends.size, edits })
    contents.append(frames.frame(salt, contents.size, bytes.encode(entry)))
    ends.push(contents.size)
  }

  SampleLog { contents, ends }
}

// The last commit of a store that has this log and no marks.sync, or none if it's damaged.
fn opens_at(log: [u8]) -> CommitNumber? {
  io.make_folders("db")
  io.remove("db/marks.sync")
  io.save("db/marks.log", log)
  recovered = open("db") catch Damaged(_) {
    expect io.read("db/marks.log") == log and not io.exists("db/marks.sync")
    return none
  }

  recovered.store.last_commit
}

// Puts `added` in place of the bytes from `start` to `end`, which are all before the last commit.
fn SampleLog.expect_splice_noticed(self, start: Int, end: Int, added: [u8]) {
  spliced = concat([@contents[..start], added, @contents[end..]])
  broken = @ends.find_where(at => not spliced.starts_with(@contents[..at])) else return

  // A crash can leave a commit's header, and then anything at all as far as that commit's end.
  may_be_torn = broken > 0
    and spliced.starts_with(@contents[..@ends[broken - 1] + 16])
    and spliced.size <= @ends[broken]

  expect opens_at(spliced) == if may_be_torn { some(broken - 1) } else { none }
}

test "wherever bytes are lost or added, the whole commits after them aren't cut off" (
  salt: u64,
  name_sizes: [u8; 4],
  places: [u16; 2],
  added: List<u8>,
) {
  log = sample_log(salt, name_sizes.map(size => Int(size)))
  offsets = places.map(place => Int(place) % (log.ends[3] + 1)).sorted()
  log.expect_splice_noticed(offsets[0], offsets[1], added)
}

test "one byte, or one commit's worth, is noticed at each place before the last commit" {
  log = sample_log(7, [1, 1, 1])
  count = each(1, log.ends[1] - log.ends[0])
  for at in 0..=log.ends[2] {
    log.expect_splice_noticed(at, at, List.filled(count, u8(0)))
    if at >= count { log.expect_splice_noticed(at - count, at, []) }
  }
}

// What a power cut can leave of a commit: zeros to the end of a sector, and then an old block.
fn with_old_block(take log: List<u8>, block: [u8]) -> List<u8> {
  log.grow_to((log.size + 1).round_up(512), 0)
  log + block
}

test "old blocks of the store's own logs, in a torn commit, aren't taken for damage" (
  salt: u64,
  salt_before_vacuum: u64,
  name_sizes: [u8; 4],
) {
  sizes = name_sizes.map(size => Int(size))
  log = sample_log(salt, sizes).contents
  for block in [
    copy log,
    sample_log(salt_before_vacuum, sizes).contents,
    // This has a commit that was undone as its sync failed.
    sample_log(salt, sizes + [1]).contents,
  ] {
    expect opens_at(with_old_block(log, block)) == 4
  }
}

test "nor are another store's, even if it has later commits" {
  log = sample_log(7, [1, 1]).contents
  other = sample_log(each(u64(8), 9, 2586789344, u64.max_value()), List.filled(200, 1)).contents
  expect opens_at(with_old_block(log, other)) == 2
  expect opens_at(log + other[log.size..]) == 2
}
