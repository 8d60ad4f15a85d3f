// The random interleavings again, now through the file, with vacuums, reopenings and power cuts.
import io
import random
import system { FakeDisk }
import ./commands { Request }
import ./journals { Recovered }
import ./model { Board }
import ./steps { Draft }

with Fs, Disk, FileInfo, FileControl = FakeDisk.new()

fn open_session(folder: Path) -> Session {
  Recovered { journal, store, discarded_bytes } = journals.open(folder)
  expect discarded_bytes == 0
  Session(store, journal)
}

// Opens a copy of the file, so that the session and its snapshots can stay open.
fn expect_file_holds(store: Store) {
  io.make_folders("copy")
  io.save("copy/marks.log", io.read("db/marks.log"))
  reopened = open_session("copy")
  expect reopened.engine.store.last_commit == store.last_commit
  expect reopened.engine.store.scripts == store.scripts
  expect reopened.engine.store.tolerance == store.tolerance
}

fn expect_same_marks(store: Store, board: Board) {
  expect store.last_commit == board.commits.size
  expect Draft { snapshot: store.last_commit }.answer(store, :list) == board.marks.listing()
  expect Draft { snapshot: store.last_commit }.answer(store, :results(:all))
    == board.marks.listing(:results(:all))
}

// Opens the store and makes some moves. Returns whether a vacuum had to write an old version.
fn play_one_run(edit rng: random.Rng, edit board: Board) -> Bool {
  var session = open_session("db"), has_kept_old_version = false
  expect_same_marks(session.engine.store, board)
  for _ in 0..rng.below(160) {
    (who, request) = board.random_move(edit rng)
    :for_transaction(_, outcome) = session.run(:for_transaction(who.name, request))
      else panic("a request was taken for a vacuum")

    board.expect_outcome(who, request, outcome)
    if rng.below(12) == 0 {
      _ = session.run(:vacuum)
      expect_file_holds(session.engine.store)
      if has_old_version(session.engine.store) { has_kept_old_version = true }
    }
  }

  expect_file_holds(session.engine.store)
  board.open.clear()
  has_kept_old_version
}

fn has_old_version(store: Store) -> Bool {
  store.scripts.any((_, script) => script.marks.any((_, history) => history.versions.size > 1))
}

// Returns the number of runs in which a vacuum had to write an old version.
fn play(seed: Int) -> Int {
  var rng = random.new(seed), board = Board {}, count = 0
  for _ in 0..5 {
    if play_one_run(edit rng, edit board) { count += 1 }
    if rng.below(2) == 0 { Disk.restart(rng.below(9)) }
  }

  expect_same_marks(open_session("db").engine.store, board)
  count
}

test "interleaved transactions agree with the model across vacuums and reopenings" (seed: Int) {
  _ = play(seed)
}

test "the random runs reach a vacuum that saves old versions for an open snapshot" {
  expect play(1) > 0
}

fn commit_mark(edit session: Session, script: Str) {
  for request in [Request.begin, :take_step(:on_script(script, :mark("ann", 61))), :commit] {
    _ = session.run(:for_transaction("t", request))
  }
}

// Leaves commit 2 in the file, where it reads back but will never reach the disk.
fn fail_to_sync_or_undo_a_commit() {
  var session = open_session("db")
  commit_mark(edit session, "s1")
  Disk.failing_syncs = 1
  Disk.truncate_and_reopen.answer_next(:failed(:other))
  expect commit_mark(edit session, "s2") fails io.Error { .. }
  Disk.lose_added_bytes()
}

fn commit_in_a_new_run(script: Str) {
  var session = open_session("db")
  commit_mark(edit session, script)
}

test "a commit whose sync failed doesn't take a later one with it in a power cut" {
  fail_to_sync_or_undo_a_commit()
  commit_in_a_new_run("s3")
  Disk.restart(each(0..9))
  expect open_session("db").engine.store.scripts.keys().sorted() == ["s1", "s2", "s3"]
}

test "a store whose last sync succeeded is opened without being copied" {
  commit_in_a_new_run("s1")
  Disk.free_bytes = 0
  expect open_session("db").engine.store.last_commit == 1
}

fn scripts_in(folder: Path) -> List<Text> { open_session(folder).engine.store.scripts.keys() }

// Makes a store in other/, whose one script is called "theirs".
fn make_other_store() {
  var session = open_session("other")
  commit_mark(edit session, "theirs")
}

fn swap_in_other_folder() {
  io.rename("db", "moved", durable: false)
  io.rename("other", "db", durable: false)
}

test "a vacuum doesn't overwrite a store that has taken its own store's place" {
  make_other_store()
  var session = open_session("db")
  swap_in_other_folder()
  expect session.run(:vacuum) fails io.Error { reason: :changed, .. }
  expect scripts_in("db") == ["theirs"]
}

type Meddling = swap_folder | replace_file | overwrite_file | add_to_file | remove_file

fn meddle(meddling: Meddling) {
  match meddling {
    :swap_folder => swap_in_other_folder()
    :replace_file => io.rename("other/marks.log", "db/marks.log")
    :overwrite_file => io.open_to_write("db/marks.log").write_at(0, io.read("other/marks.log"))
    :add_to_file => io.open_to_write("db/marks.log").add("more")
    :remove_file => io.remove("db/marks.log")
  }
}

test "a run leaves the store's file alone once something else has changed it" {
  make_other_store()
  var session = open_session("db")
  if each(false, true) { _ = session.run(:vacuum) }
  meddle(each(Meddling.all))
  found = copy Fs.files.get("db/marks.log")
  if each(false, true) {
    expect session.run(:vacuum) fails io.Error { reason: :changed, .. }
  } else {
    expect commit_mark(edit session, "s1") fails io.Error { reason: :changed, .. }
  }

  expect Fs.files.get("db/marks.log") == found
}

type ConfirmationMeddling = replace | remove | put_older_back | add_to | empty

test "a run leaves both files alone once something else has changed marks.sync" {
  var session = open_session("db")
  older = io.read("db/marks.sync")
  commit_mark(edit session, "s1")
  if each(false, true) { _ = session.run(:vacuum) }
  match each(ConfirmationMeddling.all) {
    :replace => io.save("db/marks.sync", io.read("db/marks.sync"))
    :remove => io.remove("db/marks.sync")
    :put_older_back => overwrite("db/marks.sync", older)
    :add_to => io.open_to_write("db/marks.sync").add("more")
    :empty => overwrite("db/marks.sync", "")
  }

  found = copy Fs.files
  if each(false, true) {
    expect session.run(:vacuum) fails io.Error { reason: :changed, .. }
  } else {
    expect commit_mark(edit session, "s2") fails io.Error { reason: :changed, .. }
  }

  expect Fs.files == found
}

// What a run finds: no store, or one whose marks.sync is in this state.
type Start = new_store | sound | older | garbled | removed

// Returns the last commit that the store has. What's done to its files here isn't synced.
fn set_up(start: Start) -> Int {
  if start is :new_store { return 0 }
  commit_in_a_new_run("s1")
  commit_in_a_new_run("s2")
  io.sync("db/marks.sync")
  match start {
    :older => overwrite("db/marks.sync", ".")
    :garbled => overwrite("db/marks.sync", "garbled 99999999 garbled 99999999\n")
    :removed => io.remove("db/marks.sync", durable: false)
    else => {}
  }

  2
}

fn overwrite(path: Path, contents: [u8]) {
  file = io.open_to_write(path, durable: false)
  file.write_at(0, contents)
  file.resize(contents.size)
}

// Opens the store, and commits on each side of a vacuum. Returns false if a fault stopped that.
fn run_until_fault(edit confirmed: Int) -> Bool {
  {
    Recovered { journal, store, .. } = journals.open("db")
    var session = Session(store, journal)
    commit_mark(edit session, "before")
    confirmed += 1
    _ = session.run(:vacuum)
    commit_mark(edit session, "after")
    confirmed += 1
    true
  } catch io.Error(_) {
    false
  }
}

const last_change = 45

test "no power cut or failed write, at any moment, leaves a store that seems to have lost commits" {
  set_time_limit(120s)
  var confirmed = set_up(each(Start.all))
  Disk.garbles_torn_writes = true
  change = each(0..=last_change)
  is_power_cut = each(false, true)
  if is_power_cut { Disk.power_loss_after = change } else { Disk.failing_changes = [change] }
  is_finished = run_until_fault(edit confirmed)
  if change == last_change { expect is_finished }  // So no change was left out.

  Disk.failing_changes = []
  if is_power_cut or each(false, true) { Disk.restart(each(0..4)) }
  expect confirmed <= journals.open("db").store.last_commit <= confirmed + 1
}

test "a power cut doesn't bring back the marks.sync that a backup has replaced" {
  commit_in_a_new_run("s1")
  (log, confirmation) = (io.read("db/marks.log"), io.read("db/marks.sync"))
  for script in ["s2", "s3"] { commit_in_a_new_run(script) }
  io.sync("db/marks.sync")
  overwrite("db/marks.log", log)
  overwrite("db/marks.sync", confirmation)
  commit_in_a_new_run("s4")
  Disk.restart(each(0..9))
  expect scripts_in("db") == ["s1", "s4"]
}
