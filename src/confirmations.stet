// marks.sync, a small file that tells the next run what it can't tell from the log itself: which
// commit was the last to be confirmed, and whether the log's last sync is known to have succeeded.
// What a failed sync should have saved can still read back, and no later sync saves it.
//
//     file = state (1 byte), last confirmed commit (8), CRC-32C of that number (4)
//
// Numbers are little-endian. Older stores have just the state.
//
// A commit writes the file but doesn't sync it, so a power cut can leave it out of date. That never
// shuts a sound store: the number can only be too low, and the state no longer matters, since
// whatever then reads back is really on the disk.
import crc
import io
import ./history { CommitNumber }

const syncing = "?"
const synced = "."

pub data SyncStatus { is_in_doubt: Bool, last_confirmed: CommitNumber }

// All that a missing or garbled file says.
const unknown: SyncStatus = SyncStatus { is_in_doubt: true, last_confirmed: 0 }

fn encode(status: SyncStatus) -> List<u8> {
  number = u64(status.last_confirmed).le_bytes()
  concat([
    if status.is_in_doubt { syncing } else { synced },
    number,
    crc.crc32c(0, number).le_bytes(),
  ])
}

fn decode(contents: [u8]) -> SyncStatus {
  if contents == synced.bytes { return SyncStatus { is_in_doubt: false, last_confirmed: 0 } }
  number = contents.le64(1) else return unknown
  last_confirmed = CommitNumber.of(number) else return unknown
  status = SyncStatus { is_in_doubt: not contents.starts_with(synced), last_confirmed }
  if contents == encode(status) { status } else { unknown }
}

claim every status: SyncStatus { decode(encode(status)) == status }

pub fn read_status(folder: io.Folder, name: Str) -> SyncStatus {
  decode(folder.read(name) catch io.Error { reason: :missing, .. } { return unknown })
}

pub type ConfirmationFile { file: io.File }

// `status` is what the file has just been found to say.
pub fn ConfirmationFile.open(folder: io.Folder, name: Str, status: SyncStatus) -> ConfirmationFile {
  // It may be missing or garbled. It's replaced atomically, because a power cut can fill a file
  // that was never synced with old blocks, such as those of an earlier one that had a higher
  // number.
  if status.is_in_doubt { folder.save(name, encode(status)) }
  ConfirmationFile { file: folder.open_to_write(name, create: false) }
}

// Syncs the log, and records its last commit as confirmed. If the sync fails, or the run is killed
// meanwhile, the file is left in doubt, with the number that it had.
pub fn ConfirmationFile.sync(self, edit log: io.Appender, last_commit: CommitNumber) {
  // The number never runs ahead of what's on the disk, and is there before anyone is told.
  claim before io.File.write_at(_, at, written) {
    at == 0 and (written == syncing.bytes or io.Appender.sync returned _)
  }

  claim if succeeds {
    last io.File.write_at(_, _, written) returned _
      and decode(written) == SyncStatus { is_in_doubt: false, last_confirmed: last_commit }
  }

  @file.write_at(0, syncing)
  log.sync()
  @file.write_at(0, encode(SyncStatus { is_in_doubt: false, last_confirmed: last_commit }))
}

pub fn ConfirmationFile.make_durable(self) { @file.sync() }

// Fails unless the name still leads to this file, and that's as the sync of this commit left it.
pub fn ConfirmationFile.check_unchanged(
  self,
  folder: io.Folder,
  name: Str,
  last_confirmed: CommitNumber,
) {
  written = encode(SyncStatus { is_in_doubt: false, last_confirmed })
  is_unchanged = folder.stat(name) is some(named)
    and named.is_same_file(@file.stat())
    and named.size == written.size
    and @file.read_exact(0, written.size) == written

  if not is_unchanged { fail folder.error(name, :changed) }
}
