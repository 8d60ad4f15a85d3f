// Another run, or another program, that goes for the store's files during a run.
import sim
import server/scenarios {
  CommandResult, HostProcess, check_concurrent, main_host, remove_file, run_command, start_command,
  write_file,
}
import ../main { with_tool }
import ./runs {
  after_first, after_second, expect_loss_refused, first_commit, run_lines, second_commit, start_run,
  stored_confirmation, stored_log, stored_scripts,
}

with scenarios

const their_commit = "t: begin\nt: mark theirs dev 1\nt: commit\n"
const last_operation = 120

fn rename(from: Path, to: Path) {
  expect main_host().edit_disk(disk => with Fs = edit disk { Fs.rename(:path(from), :path(to)) })
    is :done
}

// Runs the lines, and calls `meddle` just before one of the run's file operations, each in turn.
// Returns the run's output, or none if it ended first.
fn run_with_meddling(input: Str, meddle: concurrent fn(HostProcess)) -> Text? {
  operation = each(1..=last_operation)
  process = start_command("db", piped_input: input)
  (_, meddled) = sim.pause_at_file_operation(
    operation,
    1m,
    () => process.wait_for_exit(5m),
    _ => meddle(process),
  )

  if operation == last_operation { expect meddled is none }  // So no operation was left out.
  if meddled is none { none } else { process.stdout() }
}

test "a second run is turned away while the first has the store" {
  with_tool(() => {
    _ = start_run(first_commit)
    expect run_lines(second_commit)
      == CommandResult { exit_code: 3, stderr: "marks: the store is in use by another run\n" }
  })
}

test "two runs at once act as if one ran after the other" {
  with_tool(
    () => check_concurrent(
      "db",
      "db",
      reads: ["db list"],
      busy: ["in use"],
      first_input: first_commit,
      second_input: second_commit,
    )
  )
}

test "no confirmed commit is lost, whenever another store's folder takes this one's place" {
  with_tool(() => {
    _ = run_command("other", input: their_commit)
    _ = run_lines(first_commit)
    write_file("db/marks.sync", "?")  // This makes the opening copy the log.
    stdout = run_with_meddling("vacuum\n" + second_commit, _ => {
      rename("db", "moved")
      rename("other", "db")
    }) else return

    (ours, theirs) = (stored_scripts("moved"), stored_scripts("db"))
    expect theirs.contains("theirs") and ours.contains("bob=64")
    if stdout.contains("committed as") { expect "{ours} {theirs}".contains("cat=5") }
  })
}

test "a commit that's confirmed after the file was replaced is in the new file" {
  with_tool(() => {
    _ = run_command("other", input: their_commit)
    _ = run_lines(first_commit)
    stdout = run_with_meddling("vacuum\n" + second_commit, process => {
      if not process.stdout().contains("t: marked") { rename("other/marks.log", "db/marks.log") }
    }) else return

    if stdout.contains("committed as") { expect stored_scripts().contains("cat=5") }
  })
}

test "a commit or a vacuum ends the run if an exact copy has replaced marks.sync" {
  with_tool(() => {
    process = start_run(first_commit)
    confirmation = stored_confirmation()
    write_file("same", confirmation)
    rename("same", "db/marks.sync")
    process.type_text(each(second_commit, "vacuum\n"))
    process.close_input()
    expect process.wait_for_exit(1m) == 3
    expect process.stderr().contains("marks.sync") and not process.stdout().contains("commit 2")
    expect stored_scripts() == after_first
  })
}

test "whenever marks.sync is meddled with, a commit that's then confirmed is recorded in it" {
  set_time_limit(120s)
  with_tool(() => {
    _ = run_lines(first_commit)
    (without_second, older_confirmation) = (stored_log(), stored_confirmation())
    is_removed = each(false, true)
    stdout = run_with_meddling("vacuum\n" + second_commit, _ => {
      // Once it has commit 2, losing it is no different from losing it after the run.
      confirmation = stored_confirmation()
      if is_removed and confirmation[1..] == older_confirmation[1..] {
        remove_file("db/marks.sync")
      } else {
        write_file("same", confirmation)
        rename("same", "db/marks.sync")
      }
    }) else return

    if stdout.contains("committed as") {
      write_file("db/marks.log", without_second)
      expect_loss_refused(1, 2)
    } else {
      expect [after_first, after_second].has(stored_scripts())
    }
  })
}
