// Kills, power cuts and failing disks, after which the store opens with every confirmed commit.
import random
import server/scenarios { becomes_true, power_loss, run_command, set_disk_fault, write_file }
import ../main { with_tool }
import ../model { Board, Marks }
import ./runs {
  after_first, after_second, first_commit, run_lines, second_commit, start_run, stored_confirmation,
  stored_log, stored_results, stored_scripts,
}

with scenarios

// What a run that printed this, and may have been cut off, can have left. `states[n]` is the store
// after its nth commit. The one that was under way may have been saved, but then all of it was.
fn possible_states<T>(states: [T], stdout: Str) -> [T] {
  states[stdout.count("committed as")..].first_items(2)
}

// The store is in one of the possible states, which is returned, and stays so after a power cut.
fn expect_whole_commits(states: [Str], stdout: Str, stored_state: fn() -> Text) -> Text {
  recovered = stored_state()
  expect possible_states(states, stdout).has(recovered)
  power_loss()
  expect stored_state() == recovered
  recovered
}

// Checks the store after a run of `first_commit` and `second_commit` that may have been cut off.
fn expect_recovery(stdout: Str) {
  recovered = expect_whole_commits(["", after_first, after_second], stdout, () => stored_scripts())

  // What's committed after it is just as safe.
  expect run_lines("t: begin\nt: mark s3 dev 1\nt: commit\n").exit_code == 0
  power_loss()
  expect stored_scripts() == "{recovered}; s3 unfinished dev=1".trim_prefix("; ")
}

// The model's marks, in the form that `stored_scripts` gives.
fn scripts_text(marks: Marks) -> Text {
  :sheets(sheets) = marks.listing() else panic("a list is answered with sheets")
  sheets
    .map(sheet => {
      state = if sheet.is_finished { "finished" } else { "unfinished" }
      "{sheet.name} {state} " + sheet.marks.map(((marker, score)) => "{marker}={score}").join(" ")
    })
    .join("; ")
}

// Random interleaved lines, with vacuums. `boards[n]` is the model after the nth of their commits.
data Workload { input: Text, boards: List<Board> }

fn random_workload(edit rng: random.Rng, take board: Board, commit_count: Int) -> Workload {
  board.open.clear()
  var workload = Workload { input: "", boards: [board] }
  while workload.boards.size <= commit_count {
    (who, request) = board.random_move(edit rng)
    workload.input.add(model.line_of(who, request))
    if board.serve(who, request) is some(:committed(_)) { workload.boards.push(board) }
    if rng.below(20) == 0 { workload.input.add("vacuum\n") }
  }

  workload
}

// Checks the store after a run that may have been cut off, and returns the model of what's there.
fn expect_recovery_of(workload: Workload, stdout: Str) -> Board {
  first_line = run_command("db list").stdout.lines()[0]
  recovered = possible_states(workload.boards, stdout)
      .first_where(board => { first_line == "t: began after commit {board.commits.size}" })
    else panic("a confirmed commit was lost, or an unfinished one was kept")

  expect stored_scripts() == scripts_text(recovered.marks)
  recovered
}

test "a power cut keeps confirmed commits, and unfinished ones never reach the file" {
  with_tool(() => {
    process = start_run(first_commit)
    confirmed = stored_log()
    process.type_text("u: begin\nu: mark s2 cat 5\n")
    expect becomes_true(1m, () => process.stdout().ends_with("u: marked\n"))
    expect stored_log() == confirmed
    power_loss()
    expect stored_scripts() == after_first
  })
}

test "a torn commit is discarded whole, and the next one takes its place" {
  with_tool(() => {
    _ = run_lines(first_commit)
    (whole, confirmation) = (stored_log(), stored_confirmation())
    _ = run_lines(second_commit)

    // The second commit was torn before it was confirmed.
    write_file("db/marks.sync", confirmation)
    kept = each(1, 16, 20)
    write_file("db/marks.log", stored_log()[..whole.size + kept])
    expect run_lines("").stderr
      == "marks: discarded an incomplete commit of {kept.with_noun("byte", "bytes")}\n"
    expect stored_log() == whole
    expect run_lines(second_commit).stdout.ends_with("t: committed as commit 2\n")
    expect stored_scripts() == after_second
  })
}

test "a commit that the disk refuses isn't confirmed, and ends the run" {
  with_tool(() => {
    process = start_run(first_commit)
    set_disk_fault(each(:full, :error))
    process.type_text(second_commit)
    expect process.wait_for_exit(1m) == 3
    expect process.stdout().ends_with("t: marked\n")
    expect process.stderr().starts_with("marks: line 9 may or may not have taken effect: ")
    set_disk_fault(:ok)
    expect stored_scripts() == after_first
  })
}

test "a kill, a power cut or a failing disk at any point loses no confirmed commit" {
  with_tool(() => expect_recovery(simulate(() => run_lines(first_commit + second_commit)).stdout))
}

test "a crash while a torn end is being repaired loses nothing either" {
  with_tool(() => {
    first = run_lines(first_commit)
    write_file("db/marks.log", stored_log() + "the start of a frame".bytes)
    expect_recovery(first.stdout + simulate(() => run_lines(second_commit)).stdout)
  })
}

test "a crash before, during or after a vacuum loses no confirmed commit" {
  with_tool(() => {
    input = first_commit + "vacuum\n" + second_commit + "vacuum\n"
    expect_recovery(simulate(() => run_lines(input)).stdout)
  })
}

test "a commit that directly follows a crash in a vacuum survives a power cut" {
  with_tool(() => {
    _ = run_lines(first_commit)
    _ = simulate(() => run_lines("vacuum"))
    expect run_lines(second_commit).stdout.ends_with("t: committed as commit 2\n")
    power_loss()
    expect stored_scripts() == after_second
  })
}

test "a crash at any point keeps each confirmed decision, cancelling and tolerance" {
  with_tool(() => {
    _ = run_lines(first_commit)

    // `old` stays open, so that the vacuum saves more than one version of each record.
    input = "t: begin\nt: tolerance 1\nt: decide s1 cat 50\nt: commit\nold: begin\n"
      + "t: begin\nt: tolerance 2\nt: mark s1 ann 70\nt: commit\nvacuum\n"
      + "t: begin\nt: decide s1 dev 66\nt: commit\nold: abort\nvacuum\n"

    states = [
      "1 script, tolerance 0; s1 disputed ann=61 bob=64",
      "1 script, tolerance 1; s1 decided 50 by cat",
      "1 script, tolerance 2; s1 disputed ann=70 bob=64",
      "1 script, tolerance 2; s1 decided 66 by dev",
    ]

    stdout = simulate(() => run_lines(input)).stdout
    _ = expect_whole_commits(states, stdout, () => stored_results())
  })
}

test "a crash at any point leaves all of a reassignment or none of it" {
  with_tool(() => {
    _ = run_lines(first_commit)

    // `old` stays open, so that the vacuum saves the marks from both sides of the first move.
    input = "old: begin\nt: begin\nt: reassign s1 ann cat\nt: commit\nvacuum\n"
      + "t: begin\nt: reassign s1 bob ann\nt: commit\nold: abort\nvacuum\n"

    states = [after_first, "s1 finished bob=64 cat=61", "s1 finished ann=64 cat=61"]
    stdout = simulate(() => run_lines(input)).stdout
    _ = expect_whole_commits(states, stdout, () => stored_scripts())
  })
}

test "random interleavings survive two runs of crashes, and then a power cut" (seed: Int) {
  with_tool(() => {
    var rng = random.new(seed), board = Board {}
    for _ in 0..2 {
      workload = random_workload(edit rng, board, 4)
      board = expect_recovery_of(workload, simulate(() => run_lines(workload.input)).stdout)
    }

    // A killed run may have left a name or a frame that isn't durable, for this one to build on.
    last = random_workload(edit rng, board, 1)
    stdout = run_lines(last.input).stdout
    expect stdout.count("committed as") == 1
    power_loss()
    _ = expect_recovery_of(last, stdout)
  })
}
