// What the scenes share: ways to run the tool on the store in db, and to see what that holds.
import server/scenarios {
  CommandResult, HostProcess, becomes_true, read_file_bytes, run_command, start_command,
}

pub const first_commit = "t: begin\nt: mark s1 ann 61\nt: mark s1 bob 64\nt: finish s1\nt: commit\n"
pub const second_commit = "t: begin\nt: mark s1 ann 70\nt: mark s2 cat 5\nt: commit\n"
pub const after_first = "s1 finished ann=61 bob=64"
pub const after_second = "s1 finished ann=70 bob=64; s2 unfinished cat=5"

// Commits that each mark and finish one script, with the commit's number in its name.
pub fn finishing_commits(first: Int, last: Int) -> Text {
  var input = ""
  for number in first..=last { input.add(first_commit.replace("s1", "s{number}")) }
  input
}

pub fn run_lines(input: Str) -> CommandResult { run_command("db", input: input) }

// Sets a test's scene, by committing these steps in a run of their own.
pub fn commit_steps(steps: [Str]) {
  lines = steps.map(step => "t: {step}\n").join("")
  expect run_lines("t: begin\n{lines}t: commit\n").exit_code == 0
}

// Each line is `INPUT => REPLY`, just `=> REPLY` for a further line of output, or a comment, which
// is sent and gets no reply.
pub fn expect_dialogue(exit_code: Int, dialogue: Str) {
  var input = "", stdout = ""
  for line in dialogue.lines() {
    (typed, reply) = line.cut_text("=> ")
    expect (reply is none) == typed.starts_with("#")
    input.add("{typed}\n")
    if reply is some(text) { stdout.add("{text}\n") }
  }

  expect run_lines(input) == CommandResult { exit_code, stdout }
}

// Starts a run, and leaves it waiting for more input once it has answered these lines.
pub fn start_run(input: Str) -> HostProcess {
  process = start_command("db")
  process.type_text(input)
  expect becomes_true(1m, () => process.stdout().lines().size == input.lines().size)
  process
}

// The scripts that a new run finds in the store.
pub fn stored_scripts(folder: Str = "db") -> Text {
  result = run_command("{folder} list")
  expect result.exit_code == 0
  lines = result.stdout.lines()
  lines[2..lines.size - 1].map(line => line.trim_prefix("t: ")).join("; ")
}

// The tolerance and the results that a new run finds in the store.
pub fn stored_results() -> Text {
  result = run_lines("t: begin\nt: results\nt: abort\n")
  expect result.exit_code == 0
  lines = result.stdout.lines()
  lines[1..lines.size - 1].map(line => line.trim_prefix("t: ")).join("; ")
}

pub fn stored_log() -> List<u8> {
  read_file_bytes("db/marks.log") else panic("there's no store")
}

pub fn stored_confirmation() -> List<u8> {
  read_file_bytes("db/marks.sync") else panic("there's no marks.sync")
}

// Both files, to see that they're left as they are.
pub fn stored_files() -> (List<u8>, List<u8>?) { (stored_log(), read_file_bytes("db/marks.sync")) }

// The store is refused and left as it is, so the next run is refused too.
pub fn expect_loss_refused(last_commit: Int, confirmed: Int) {
  found = stored_files()
  for _ in 0..2 {
    expect run_command("db list") == CommandResult {
      exit_code: 3,
      stderr: "marks: marks.log ends at commit {last_commit}, but commit {confirmed} was confirmed;"
        + " restore a newer copy, or remove marks.sync to go on without those commits\n",
    }

    expect stored_files() == found
  }
}
