// These tests run the real main on a simulated machine.
import server/scenarios { CommandResult, run_command, start_command }

fn with_tool(scene: fn()) { scenarios.run(main, autostart: false, scene) }

fn run_lines(input: Str) -> CommandResult { run_command("", input: input) }

// Each line is `INPUT => REPLY`, or just `=> REPLY` for a further line of output.
fn expect_dialogue(exit_code: Int, dialogue: Str) {
  var input = "", stdout = ""
  for line in dialogue.lines() {
    (typed, some(reply)) = line.cut_text("=> ") else panic("a line has no reply")
    input.add("{typed}\n")
    stdout.add("{reply}\n")
  }

  expect run_lines(input) == CommandResult { exit_code, stdout }
}

test "two moderators can't each withdraw one of three marks" with scenarios {
  with_tool(() => expect_dialogue(1, """
    t: begin            => t: began after commit 0
    t: mark s1 ann 61   => t: marked
    t: mark s1 bob 64   => t: marked
    t: mark s1 cat 58   => t: marked
    t: finish s1        => t: finished
    t: commit           => t: committed as commit 1
    m1: begin           => m1: began after commit 1
    m2: begin           => m2: began after commit 1
    m1: withdraw s1 ann => m1: withdrew 61
    m2: withdraw s1 bob => m2: withdrew 64
    m1: commit          => m1: committed as commit 2
    m2: read s1         => m2: s1 finished ann=61 cat=58
    m2: commit          => m2: aborted: write skew: `withdraw s1 bob` would leave a finished script with fewer than two markers, because commit 2 withdrew ann's mark for s1
    m2: begin           => m2: began after commit 2
    m2: withdraw s1 bob => m2: refused: a finished script has to keep marks from two different markers
    m2: read s1         => m2: s1 finished bob=64 cat=58
    m2: commit          => m2: committed, with nothing to write
    """))
}

test "the other conflicts say why too" with scenarios {
  with_tool(() => expect_dialogue(1, """
    a: begin          => a: began after commit 0
    b: begin          => b: began after commit 0
    c: begin          => c: began after commit 0
    b: mark s1 ann 2  => b: marked
    c: list           => c: 0 scripts
    c: mark s9 ann 3  => c: marked
    a: mark s1 ann 1  => a: marked
    a: mark s1 bob 1  => a: marked
    a: finish s1      => a: finished
    a: mark s2 ann 1  => a: marked
    a: commit         => a: committed as commit 1
    b: commit         => b: aborted: write conflict: `mark s1 ann 2` changes a record that was changed first, because commit 1 set ann's mark for s1 to 1
    c: commit         => c: aborted: stale read: `list` would now get a different answer, because commit 1 set ann's mark for s1 to 1 and commit 1 set bob's mark for s1 to 1 and commit 1 finished s1 and 1 more record changed
    """))
}

test "one marker can't double-mark by changing the case of their name" with scenarios {
  with_tool(() => expect_dialogue(1, """
    t: begin          => t: began after commit 0
    t: mark s1 ann 61 => t: marked
    t: mark s1 ANN 64 => t: marked, in place of 61
    t: finish s1      => t: refused: a script needs marks from two different markers to be finished
    t: list           => t: 1 script
                      => t: s1 unfinished ann=64
    t: abort          => t: aborted as asked
    """))
}

test "a transaction that's left open is aborted" with scenarios {
  with_tool(() => expect_dialogue(1, """
    t: begin => t: began after commit 0
             => t: aborted: the input ended before it committed
    """))
}

test "a line that makes no sense ends the run before its transaction commits" with scenarios {
  with_tool(() => {
    expect run_lines("t: begin\n\nt: mark s1 ann x\nt: commit\n") == CommandResult {
      exit_code: 2,
      stdout: "t: began after commit 0\n",
      stderr: "marks: line 3: a score is a whole number from 0 to 9223372036854775807\n",
    }

    expect run_lines("t: commit") == CommandResult {
      exit_code: 2,
      stderr: "marks: line 1: no transaction with that name is open\n",
    }
  })
}

test "a run ends with 3 if nobody reads its replies" with scenarios {
  with_tool(() => {
    process = start_command("")
    process.close_output()
    process.type_text("t: begin\n")
    expect process.wait_for_exit(1m) == 3
  })
}
