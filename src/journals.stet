// Keeps the store in a folder, as one file with an entry in each frame. The file begins with a
// base, which is the store as the last vacuum left it, and then has an entry for each commit.
import bytes { Bytes }
import io
import ./frames { Damaged, Extent, Salt }
import ./history { CommitNumber, Score, Version, latest }
import ./scripts { SavedScript, Script }
import ./serial { PlainMarks }
import ./steps { draft_of }
import ./stores { Commit, Store }
import ./confirmations { ConfirmationFile, SyncStatus }

// The start of a base. Its scripts come next.
data FullBase { last_commit: CommitNumber, script_count: Size, tolerance: List<Version<Score>> }

type Entry =
  | older_base(last_commit: CommitNumber, script_count: Size)  // from before there was a tolerance
  | full_base(FullBase)
  | scripts(List<(Text, SavedScript)>)
  | commit(Commit)

Entry is Bytes {
  is_saved = true
  older_base as "base"  // Stores have it under its first name.
}

claim every entry: Entry { bytes.try_decode<Entry>(bytes.encode(entry)) == entry }

const log_name = "marks.log"
const confirmation_name = "marks.sync"

// If a call fails, what's in the file is uncertain, so the store has to be opened again.
pub type Journal {
  lock: io.Lock,  // This keeps other runs out of the folder.
  path: Path,
  folder: io.Folder,  // Files are reached through this, since the path may come to name another.
  log: io.Appender,
  confirmation: ConfirmationFile,
  salt: Salt,
}

// `discarded_bytes` is the size of the torn end that a crash left, which has now been cut off.
pub data Recovered { journal: Journal, store: Store, discarded_bytes: Int }

// The log ends before the last commit that was confirmed, which no crash could have caused.
pub data LostCommits { last_commit: CommitNumber, last_confirmed: CommitNumber }

// Opens the store in the folder, or creates an empty one.
pub fn open(path: Path) -> Recovered {
  // A store only opens if it reaches the last confirmed commit, and its own last is then recorded.
  claim if succeeds {
    (any confirmations.read_status(_, _) returned status {
      status.last_confirmed <= result.store.last_commit
    })
      and any ConfirmationFile.sync(_, _, recorded) returned _ {
        recorded == result.store.last_commit
      }
  }

  // One that's refused for lost commits does end too early, and isn't repaired or recorded.
  claim if fails LostCommits(lost) {
    lost.last_commit < lost.last_confirmed
      and (any confirmations.read_status(_, _) returned status {
        status.last_confirmed == lost.last_confirmed
      })
      and replace_log never called
      and io.Appender.cut_to never called
      and ConfirmationFile.open never called
  }

  io.make_folders(path)
  folder = io.Folder.open_to_edit(path)
  lock = folder.lock(0s)
  create_if_new(folder)

  // Nothing is written to an existing store until both of its files have been judged.
  var log = folder.open_appender(log_name)
  contents = log.file.read_all()
  (store, extent) = replay_log(contents)
  status = confirmations.read_status(folder, confirmation_name)
  check_none_lost(store, status)

  discarded_bytes = log.size - extent.end
  repair_log(folder, edit log, contents[..extent.end], extent.salt, status)
  confirmation = confirm_opening(folder, edit log, status, store.last_commit)
  journal = Journal { lock, path, folder, log, confirmation, salt: extent.salt }
  Recovered { journal, store, discarded_bytes }
}

fn create_if_new(folder: io.Folder) {
  if folder.exists(log_name) { return }

  // marks.sync is first written once the log is durable, so then this is no new store.
  if folder.stat(confirmation_name) is some(found) and found.size > 0 {
    fail folder.error(log_name, :missing)
  }

  folder.save_with(log_name, fill: add => write_base(Store(), new_salt(), add))
}

// The store that the log holds, and where its last whole entry ends.
fn replay_log(contents: [u8]) -> (Store, Extent) {
  var replay = Replay {}
  extent = frames.read(contents, edit replay)

  // A base is saved atomically, so no crash can have left it incomplete.
  if replay.scripts_to_come > 0 { fail Damaged { offset: extent.end } }
  store = take replay.store else fail Damaged { offset: extent.end }
  (store, extent)
}

fn check_none_lost(store: Store, status: SyncStatus) {
  if store.last_commit < status.last_confirmed {
    fail LostCommits { last_commit: store.last_commit, last_confirmed: status.last_confirmed }
  }
}

// Leaves the log with just its whole frames, which are `kept`.
fn repair_log(
  folder: io.Folder,
  edit log: io.Appender,
  kept: [u8],
  salt: Salt,
  status: SyncStatus,
) {
  if status.is_in_doubt {
    // The last frame may never reach the disk where it is, and would take later commits with it.
    replace_log(folder, edit log, salt, add => add(kept))
  } else {
    log.cut_to(kept.size)
  }
}

// A run that was killed may have written a commit and not synced it. Nobody may read that commit
// while a power cut could still take it away.
fn confirm_opening(
  folder: io.Folder,
  edit log: io.Appender,
  status: SyncStatus,
  last_commit: CommitNumber,
) -> ConfirmationFile {
  confirmation = ConfirmationFile.open(folder, confirmation_name, status)
  confirmation.sync(edit log, last_commit)

  // If a backup has just been restored, a power cut could otherwise bring back the marks.sync that
  // it replaced, whose number is too high.
  confirmation.make_durable()
  confirmation
}

// A store as far as its file has been read. It's none until the base has begun.
data Replay { store: Store? = none, scripts_to_come: Size = 0 }

Replay is frames.Reader {
  fn take_in(edit self, payload: [u8]) -> Bool { @accept(payload) }

  // Old blocks from this store's earlier logs only have commits that it already has.
  fn is_later(self, payload: [u8]) -> Bool {
    store = @store else return false
    bytes.try_decode<Entry>(payload) is some(:commit(commit)) and commit.number > store.last_commit
  }
}

// Whether the store is the earlier one with these scripts added, and no others.
spec fn has_restored(store: Store, earlier: Store, batch: [(Text, SavedScript)]) -> Bool {
  (every item in batch {
    store.scripts.get(item.0) is some(script) and script.is_saved_as(item.1)
  })
    and (every name, script in earlier.scripts { identical(store.scripts.get(name), some(script)) })
    and every name, _ in store.scripts {
      earlier.scripts.has(name) or any item in batch { item.0 == name }
    }
}

fn base_in(entry: Entry) -> FullBase? {
  match entry {
    :older_base(last_commit, script_count) => FullBase { last_commit, script_count, tolerance: [] }
    :full_base(base) => base
    :scripts(_) | :commit(_) => none
  }
}

// Returns false if the payload isn't an entry that could come next.
fn Replay.accept(edit self, payload: [u8]) -> Bool {
  // A commit that could come next is accepted, and leaves the marks as it did when it was made.
  claim if bytes.try_decode<Entry>(payload) is some(:commit(commit))
      and old @store is some(before)
      and old @scripts_to_come == 0
      and before.permits(commit) {
    result
      and @scripts_to_come == 0
      and @store is some(after)
      and after.last_commit == commit.number
      and every marks: PlainMarks {
        if draft_of(commit).sees(before, marks) { after.holds(latest, marks) }
      }
  }

  // If a base is accepted, the store starts from its last commit and its versions of the tolerance.
  claim if result and bytes.try_decode<Entry>(payload) is some(:full_base(base)) {
    @store is some(after)
      and after.last_commit == base.last_commit
      and after.tolerance.versions == base.tolerance
  }

  // If a batch is accepted, all of its scripts are back, and those from earlier batches are kept.
  claim if result and bytes.try_decode<Entry>(payload) is some(:scripts(batch)) {
    old @store is some(before)
      and @store is some(after)
      and after.last_commit == before.last_commit
      and identical(after.tolerance, before.tolerance)
      and has_restored(after, before, batch)
  }

  entry = bytes.try_decode<Entry>(payload) else return false
  edit store = @store else {
    base = base_in(entry) else return false
    started = Store.from_base(base.last_commit, base.tolerance) else return false
    self = Replay { store: started, scripts_to_come: base.script_count }
    return true
  }

  match entry {
    :scripts(batch) if batch.size <= @scripts_to_come => {
      @scripts_to_come -= batch.size
      spec earlier = store
      for at, (name, saved) in batch {
        invariant store.last_commit == earlier.last_commit
          and identical(store.tolerance, earlier.tolerance)
          and has_restored(store, earlier, batch[..at])

        if not store.restore(name, saved) { return false }
      }

      true
    }
    :commit(commit) if @scripts_to_come == 0 and store.permits(commit) => {
      store.apply(commit)
      true
    }
    else => false
  }
}

// A frame's overhead is about the size of a script, so the scripts of a base share frames.
const scripts_per_frame = 1000

fn new_salt() -> Salt { Random.bytes(8).le64(0) else panic("8 bytes make a u64") }

spec fn is_framed(name: Text, script: Script) -> Bool {
  any next_frame(_, _, entry) returned _ {
    entry is :scripts(batch) and any item in batch { item.0 == name and script.is_saved_as(item.1) }
  }
}

fn write_base(store: Store, salt: Salt, add: fn([u8]) fails io.Error) {
  // Every script goes into a frame, with all of its versions.
  claim if succeeds {
    every name, script in store.scripts { is_framed(name, script) }
  }

  // So does every version of the tolerance.
  claim if succeeds {
    any next_frame(_, _, entry) returned _ {
      entry is :full_base(written) and written.tolerance == store.tolerance.versions
    }
  }

  add(frames.file_header(salt))
  var offset: Size = frames.file_header_size
  base = FullBase {
    last_commit: store.last_commit,
    script_count: store.scripts.size,
    tolerance: store.tolerance.versions,
  }

  add(next_frame(salt, edit offset, :full_base(base)))
  for names in store.scripts.keys().chunks(scripts_per_frame) {
    invariant every name, script in store.scripts {
      is_framed(name, script) or any later in _rest.remaining() { later.has(name) }
    }

    batch = names.map(name => (copy name, store.scripts[name].saved()))
    add(next_frame(salt, edit offset, :scripts(batch)))
  }
}

fn next_frame(salt: Salt, edit offset: Size, entry: Entry) -> List<u8> {
  claim result == frames.frame(salt, old offset, bytes.encode(entry))
  claim offset == old offset + result.size

  frame = frames.frame(salt, offset, bytes.encode(entry))
  offset += frame.size
  frame
}

// Replaces the log, in one atomic step, with the file that `fill` writes, which has this salt.
// Fails if something else has put its own file there, before or just after.
fn replace_log(
  folder: io.Folder,
  edit log: io.Appender,
  salt: Salt,
  fill: fn(fn([u8]) fails io.Error) fails io.Error,
) {
  folder.save_with(log_name, fill: add => {
    fill(add)
    log.add([])  // This fails if the log has been changed. It comes as late as it can.
  })

  log = folder.open_appender(log_name)
  if log.file.read_exact(0, frames.file_header_size) != frames.file_header(salt) {
    fail log.file.error(:changed)
  }
}

// Nobody would look for a commit in a folder that has been moved aside.
fn Journal.check_not_moved(self) {
  is_in_place =
    io.stat(@path) is some(named) and @folder.stat() is some(held) and named.is_same_file(held)
  if not is_in_place { fail io.error(@path, :changed) }
}

// The commit is durable, and recorded as confirmed, once this returns.
pub fn Journal.append(edit self, commit: Commit) {
  claim if succeeds { io.Appender.add returned _ }
  claim before io.Appender.add(log, added) {
    added == frames.frame(old @salt, log.size, bytes.encode(Entry.commit(commit)))
  }

  claim after io.Appender.add(_, _) returned _ { fails or io.Appender.sync returned _ }
  claim before ConfirmationFile.sync(_, _, recorded) {
    recorded == commit.number and io.Appender.add returned _
  }

  claim if succeeds { ConfirmationFile.sync returned _ }

  @check_not_moved()
  @confirmation.check_unchanged(@folder, confirmation_name, commit.number - 1)
  @log.add(frames.frame(@salt, @log.size, bytes.encode(Entry.commit(commit))))
  @confirmation.sync(edit @log, commit.number)

  // If it was replaced during the sync, the number went to a file that nobody will read.
  @confirmation.check_unchanged(@folder, confirmation_name, commit.number)
}

// Gives back the space of the versions that the store no longer has.
pub fn Journal.rewrite(edit self, store: Store) {
  claim before write_base(written, _, _) { identical(written, store) }
  claim if succeeds { write_base returned _ }

  @check_not_moved()
  @confirmation.check_unchanged(@folder, confirmation_name, store.last_commit)
  salt = new_salt()
  replace_log(@folder, edit @log, salt, add => write_base(store, salt, add))
  @salt = salt
}
