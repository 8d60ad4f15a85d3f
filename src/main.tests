// Scenes run the real main on a simulated machine. These are about its arguments, lines and exit
// codes, and scenes/ has a file for each other subject.
import server/scenarios { CommandResult, run_command, start_command }
import ./scenes/runs { after_first, expect_dialogue, first_commit, run_lines, stored_scripts }

with scenarios

// The machine has a file called `list`, so `run_command("db list")` lists the store in db.
pub fn with_tool(scene: fn()) {
  scenarios.run(main, autostart: false, files: [("list", "t: begin\nt: list\nt: abort\n")], scene)
}

test "a wrong command line ends with 2" {
  with_tool(() => {
    expect run_command("").exit_code == 2
    expect run_command("db missing")
      == CommandResult { exit_code: 2, stderr: "marks: \"missing\": no such file or folder\n" }
  })
}

test "a run ends with 3 if nobody reads its replies" {
  with_tool(() => {
    process = start_command("db")
    process.close_output()
    process.type_text("t: begin\n")
    expect process.wait_for_exit(1m) == 3
  })
}

test "a line that makes no sense ends the run before its transaction commits" {
  with_tool(() => {
    expect run_lines("t: begin\n\nt: mark s1 ann x\nt: commit\n") == CommandResult {
      exit_code: 2,
      stdout: "t: began after commit 0\n",
      stderr: "marks: line 3: a score is a whole number from 0 to 9223372036854775807\n",
    }

    expect run_lines("t: commit") == CommandResult {
      exit_code: 2,
      stderr: "marks: line 1: no transaction with that name is open\n",
    }
  })
}

test "a comment that hides a command behind another kind of line break ends the run" {
  with_tool(() => {
    problem = "a comment goes on after a line break; end each line with LF or CR LF\n"
    expect run_lines("t: begin\nt: mark s1 ann 61\n# second\rt: mark s1 bob 64\nt: commit\n")
      == CommandResult {
        exit_code: 2,
        stdout: "t: began after commit 0\nt: marked\n",
        stderr: "marks: line 3: {problem}",
      }

    expect run_lines("# marks\rt: begin\rt: mark s1 ann 61\rt: commit\r")
      == CommandResult { exit_code: 2, stderr: "marks: line 1: {problem}" }

    input = "# first\tbatch\r\nt: begin\r\n# nothing follows\r \r\nt: mark s1 ann 61\r\n"
      + "t: commit\r\n# second\u{2028}vacuum\nvacuum\n"

    expect run_lines(input) == CommandResult {
      exit_code: 2,
      stdout: "t: began after commit 0\nt: marked\nt: committed as commit 1\n",
      stderr: "marks: line 6: {problem}",
    }
  })
}

test "a transaction can't begin twice, or commit once it has been aborted" {
  with_tool(() => {
    expect run_lines("t: begin\nt: list\nt: mark s1 ann 1\nt: begin\nt: commit\n")
      == CommandResult {
        exit_code: 2,
        stdout: "t: began after commit 0\nt: 0 scripts\nt: marked\n",
        stderr: "marks: line 4: a transaction with that name is already open\n",
      }

    expect run_lines("t: begin\nt: read s1\nt: abort\nt: commit\n") == CommandResult {
      exit_code: 2,
      stdout: "t: began after commit 0\nt: s1 unfinished\nt: aborted as asked\n",
      stderr: "marks: line 4: no transaction with that name is open\n",
    }
  })
}

test "a transaction that's left open is aborted" {
  with_tool(() => expect_dialogue(1, """
    t: begin => t: began after commit 0
             => t: aborted: the input ended before it committed
    """))
}

test "those that are left open are aborted in order of name, and leave no trace" {
  with_tool(() => {
    expect_dialogue(1, """
      z: begin          => z: began after commit 0
      z: mark s1 ann 61 => z: marked
      a: begin          => a: began after commit 0
      Z: begin          => Z: began after commit 0
                        => Z: aborted: the input ended before it committed
                        => a: aborted: the input ended before it committed
                        => z: aborted: the input ended before it committed
      """)
    expect stored_scripts() == ""
  })
}

test "a refused step changes nothing, and its transaction goes on" {
  with_tool(() => {
    _ = run_lines(first_commit)
    expect_dialogue(1, """
      t: begin           => t: began after commit 1
      t: withdraw s1 cat => t: refused: that marker has no mark on the script
      t: finish s1       => t: refused: the script is already finished
      t: mark s2 cat 5   => t: marked
      t: commit          => t: committed as commit 2
      """)
    expect stored_scripts() == "{after_first}; s2 unfinished cat=5"
  })
}
