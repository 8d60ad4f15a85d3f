// A one-byte file that tells the next run whether the log's last sync is known to have succeeded.
//
// What a failed sync should have saved can still read back, and no later sync saves it, so the next
// run can't tell from the log itself. The flag is never synced, since after a power cut whatever
// reads back is really on the disk.
import io

const syncing = "?"
const synced = "."

pub type SyncFlag { file: io.File }

pub fn SyncFlag.open(folder: io.Folder, name: Str) -> SyncFlag {
  SyncFlag { file: folder.open_to_write(name, durable: false) }
}

pub fn SyncFlag.is_in_doubt(self) -> Bool { @file.read_all() != synced.bytes }

// Syncs the log. If that fails, or the run is killed meanwhile, the flag is left in doubt.
pub fn SyncFlag.sync(self, edit log: io.Appender) {
  @file.write_at(0, syncing)
  log.sync()
  @file.write_at(0, synced)
}
