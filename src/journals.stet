// Keeps the store in a folder, as one file that has a frame for each commit.
import bytes { Bytes }
import io
import ./frames { Damaged, Salt }
import ./stores { Commit, Store }

type Entry = commit(Commit)

Entry is Bytes { is_saved = true }

pub type Journal {
  lock: io.Lock,  // This keeps other runs out of the folder.
  log: io.Appender,
  salt: Salt,
}

// `discarded_bytes` is the size of the torn end that a crash left, which has now been cut off.
pub data Recovered { journal: Journal, store: Store, discarded_bytes: Int }

fn log_path(folder: Path) -> Path { "{folder}/marks.log" }

// Opens the store in the folder, or creates an empty one.
pub fn open(folder: Path) -> Recovered {
  io.make_folders(folder)
  lock = io.lock("{folder}/", 0s)
  path = log_path(folder)
  if not io.exists(path) { io.save(path, frames.file_header(new_salt())) }

  var log = io.open_appender(path), store = Store()
  extent = frames.read(log.file.read_all(), payload => replay(edit store, payload))
  discarded_bytes = log.size - extent.end
  log.cut_to(extent.end)

  // A run that was killed may have written a commit and not synced it. Nobody may read that commit
  // while a power cut could still take it away.
  log.sync()
  Recovered { journal: Journal { lock, log, salt: extent.salt }, store, discarded_bytes }
}

fn new_salt() -> Salt { Random.bytes(8).le64(0) else panic("8 bytes make a u64") }

// Returns false if the payload isn't an entry that could come next.
fn replay(edit store: Store, payload: [u8]) -> Bool {
  match bytes.try_decode<Entry>(payload) else return false {
    :commit(commit) => {
      if not store.permits(commit) { return false }
      store.apply(commit)
    }
  }

  true
}

// The commit is durable once this returns.
pub fn Journal.append(edit self, commit: Commit) {
  claim if succeeds { io.Appender.add returned _ }
  claim after io.Appender.add(_, _) returned _ { fails or io.Appender.sync returned _ }

  @log.add(frames.frame(@salt, @log.size, bytes.encode(Entry.commit(commit))))
  @log.sync()
}
