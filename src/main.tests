// These tests run the real main on a simulated machine.
import server/scenarios { CommandResult, run_command, start_command }
import ./scenes/runs { after_first, expect_dialogue, first_commit, run_lines, stored_scripts }

with scenarios

// The machine has a file called `list`, so `run_command("db list")` lists the store in db.
pub fn with_tool(scene: fn()) {
  scenarios.run(main, autostart: false, files: [("list", "t: begin\nt: list\nt: abort\n")], scene)
}

test "two moderators can't each withdraw one of three marks" {
  with_tool(() => expect_dialogue(1, """
    t: begin            => t: began after commit 0
    t: mark s1 ann 61   => t: marked
    t: mark s1 bob 64   => t: marked
    t: mark s1 cat 58   => t: marked
    t: finish s1        => t: finished
    t: commit           => t: committed as commit 1
    m1: begin           => m1: began after commit 1
    m2: begin           => m2: began after commit 1
    m1: withdraw s1 ann => m1: withdrew 61
    m2: withdraw s1 bob => m2: withdrew 64
    m1: commit          => m1: committed as commit 2
    m2: read s1         => m2: s1 finished ann=61 cat=58
    m2: commit          => m2: aborted: write skew: `withdraw s1 bob` would leave a finished script with fewer than two markers, because commit 2 withdrew ann's mark for s1
    m2: begin           => m2: began after commit 2
    m2: withdraw s1 bob => m2: refused: a finished script has to keep marks from two different markers
    m2: read s1         => m2: s1 finished bob=64 cat=58
    m2: commit          => m2: committed, with nothing to write
    """))
}

test "the other conflicts say why too" {
  with_tool(() => expect_dialogue(1, """
    a: begin          => a: began after commit 0
    b: begin          => b: began after commit 0
    c: begin          => c: began after commit 0
    b: mark s1 ann 2  => b: marked
    c: list           => c: 0 scripts
    c: mark s9 ann 3  => c: marked
    a: mark s1 ann 1  => a: marked
    a: mark s1 bob 1  => a: marked
    a: finish s1      => a: finished
    a: mark s2 ann 1  => a: marked
    a: commit         => a: committed as commit 1
    b: commit         => b: aborted: write conflict: `mark s1 ann 2` changes a record that was changed first, because commit 1 set ann's mark for s1 to 1
    c: commit         => c: aborted: stale read: `list` would now get a different answer, because commit 1 set ann's mark for s1 to 1 and commit 1 set bob's mark for s1 to 1 and commit 1 finished s1 and 1 more record changed
    """))
}

test "one marker can't double-mark by changing the case of their name" {
  with_tool(() => expect_dialogue(1, """
    t: begin          => t: began after commit 0
    t: mark s1 ann 61 => t: marked
    t: mark s1 ANN 64 => t: marked, in place of 61
    t: finish s1      => t: refused: a script needs marks from two different markers to be finished
    t: list           => t: 1 script
                      => t: s1 unfinished ann=64
    t: abort          => t: aborted as asked
    """))
}

test "only a person's name is compared without regard to case and accents' spelling" {
  with_tool(() => {
    expect_dialogue(1, """
      #1: begin
      z: begin                => z: began after commit 0
      z: mark S1 Weiß 007     => z: marked
      z: mark S1 Weiss 8      => z: marked, in place of 7
      z: mark S1 Zoë 1        => z: marked
      z: mark S1 zoe\u{308} 2 => z: marked, in place of 1
      z: mark s1 Yılmaz 3     => z: marked
      z: mark s1 YILMAZ 4     => z: marked
      z: finish s1            => z: finished
      z: finish s1            => z: refused: the script is already finished
      z: list                 => z: 2 scripts
                              => z: S1 unfinished weiss=8 zoë=2
                              => z: s1 finished yilmaz=4 yılmaz=3
      a: begin                => a: began after commit 0
      Z: begin                => Z: began after commit 0
                              => Z: aborted: the input ended before it committed
                              => a: aborted: the input ended before it committed
                              => z: aborted: the input ended before it committed
      """)
    expect stored_scripts() == ""
  })
}

test "a transaction can't begin twice, or commit once it has been aborted" {
  with_tool(() => {
    expect run_lines("t: begin\nt: list\nt: mark s1 ann 1\nt: begin\nt: commit\n")
      == CommandResult {
        exit_code: 2,
        stdout: "t: began after commit 0\nt: 0 scripts\nt: marked\n",
        stderr: "marks: line 4: a transaction with that name is already open\n",
      }

    expect run_lines("t: begin\nt: read s1\nt: abort\nt: commit\n") == CommandResult {
      exit_code: 2,
      stdout: "t: began after commit 0\nt: s1 unfinished\nt: aborted as asked\n",
      stderr: "marks: line 4: no transaction with that name is open\n",
    }
  })
}

test "a transaction that's left open is aborted" {
  with_tool(() => expect_dialogue(1, """
    t: begin => t: began after commit 0
             => t: aborted: the input ended before it committed
    """))
}

test "a line that makes no sense ends the run before its transaction commits" {
  with_tool(() => {
    expect run_lines("t: begin\n\nt: mark s1 ann x\nt: commit\n") == CommandResult {
      exit_code: 2,
      stdout: "t: began after commit 0\n",
      stderr: "marks: line 3: a score is a whole number from 0 to 9223372036854775807\n",
    }

    expect run_lines("t: commit") == CommandResult {
      exit_code: 2,
      stderr: "marks: line 1: no transaction with that name is open\n",
    }
  })
}

test "a run ends with 3 if nobody reads its replies" {
  with_tool(() => {
    process = start_command("db")
    process.close_output()
    process.type_text("t: begin\n")
    expect process.wait_for_exit(1m) == 3
  })
}

test "a refused step changes nothing, and its transaction goes on" {
  with_tool(() => {
    _ = run_lines(first_commit)
    expect_dialogue(1, """
      t: begin           => t: began after commit 1
      t: withdraw s1 cat => t: refused: that marker has no mark on the script
      t: finish s1       => t: refused: the script is already finished
      t: mark s2 cat 5   => t: marked
      t: commit          => t: committed as commit 2
      """)
    expect stored_scripts() == "{after_first}; s2 unfinished cat=5"
  })
}

test "a wrong command line ends with 2" {
  with_tool(() => {
    expect run_command("").exit_code == 2
    expect run_command("db missing")
      == CommandResult { exit_code: 2, stderr: "marks: \"missing\": no such file or folder\n" }
  })
}

test "one marker can't double-mark with an invisible character in their name" {
  with_tool(() => {
    result = run_lines(first_commit.replace("bob", "ann\u{200b}"))
    expect stored_scripts() == ""
    expect result.exit_code == 2
      and result.stderr == "marks: line 3: a marker's name has an invisible character\n"
  })
}

test "a comment that hides a command behind another kind of line break ends the run" {
  with_tool(() => {
    problem = "a comment goes on after a line break; end each line with LF or CR LF\n"
    expect run_lines("t: begin\nt: mark s1 ann 61\n# second\rt: mark s1 bob 64\nt: commit\n")
      == CommandResult {
        exit_code: 2,
        stdout: "t: began after commit 0\nt: marked\n",
        stderr: "marks: line 3: {problem}",
      }

    expect run_lines("# marks\rt: begin\rt: mark s1 ann 61\rt: commit\r")
      == CommandResult { exit_code: 2, stderr: "marks: line 1: {problem}" }

    input = "# first\tbatch\r\nt: begin\r\n# nothing follows\r \r\nt: mark s1 ann 61\r\n"
      + "t: commit\r\n# second\u{2028}vacuum\nvacuum\n"

    expect run_lines(input) == CommandResult {
      exit_code: 2,
      stdout: "t: began after commit 0\nt: marked\nt: committed as commit 1\n",
      stderr: "marks: line 6: {problem}",
    }
  })
}

test "a blank character makes no second marker, and no moderator" {
  with_tool(() => {
    _ = run_lines("t: begin\nt: mark s1 ann 61\nt: commit\n")
    expect run_lines("t: begin\nt: mark s1 ann\u{2800} 61\nt: finish s1\nt: commit\n")
      == CommandResult {
        exit_code: 2,
        stdout: "t: began after commit 1\n",
        stderr: "marks: line 2: a marker's name has an invisible character\n",
      }

    finishing = "t: begin\nt: mark s1 bob 90\nt: finish s1\nt: commit\n"
    expect run_lines(finishing + "t: begin\nt: decide s1 ann\u{fff9} 61\nt: commit\n")
      == CommandResult {
        exit_code: 2,
        stdout: "t: began after commit 1\nt: marked\nt: finished\nt: committed as commit 2\n"
          + "t: began after commit 2\n",
        stderr: "marks: line 6: a moderator's name has an invisible character\n",
      }

    expect run_lines("t: begin\nt: result s1\nt: reassign s1 bob ann\u{1d159}\nt: commit\n")
      == CommandResult {
        exit_code: 2,
        stdout: "t: began after commit 2\nt: s1 disputed ann=61 bob=90\n",
        stderr: "marks: line 3: a marker's name has an invisible character\n",
      }
  })
}

test "a commit that gives a mark and takes it away again isn't blamed for its withdrawal" {
  with_tool(() => expect_dialogue(1, """
    t: begin              => t: began after commit 0
    t: mark s ann 1       => t: marked
    t: commit             => t: committed as commit 1
    b: begin              => b: began after commit 1
    b: mark s ann 2       => b: marked, in place of 1
    c: begin              => c: began after commit 1
    c: mark s ann 4       => c: marked, in place of 1
    t: begin              => t: began after commit 1
    t: withdraw s ann     => t: withdrew 1
    t: commit             => t: committed as commit 2
    t: begin              => t: began after commit 2
    t: mark s ann 3       => t: marked
    t: withdraw s ann     => t: withdrew 3
    t: commit             => t: committed as commit 3
    b: commit             => b: aborted: write conflict: `mark s ann 2` changes a record that was changed first, because commit 2 withdrew ann's mark for s
    t: begin              => t: began after commit 3
    t: mark s ann 5       => t: marked
    t: reassign s ann bob => t: reassigned 5
    t: commit             => t: committed as commit 4
    vacuum                => vacuum removed 0 versions and kept 3
    c: commit             => c: aborted: write conflict: `mark s ann 4` changes a record that was changed first, because commit 2 withdrew ann's mark for s
    vacuum                => vacuum removed 2 versions and kept 1
    """))
}

test "a commit that decides and cancels again isn't blamed for an earlier cancelling" {
  with_tool(() => expect_dialogue(1, """
    t: begin           => t: began after commit 0
    t: mark s ann 10   => t: marked
    t: mark s bob 90   => t: marked
    t: finish s        => t: finished
    t: decide s cat 50 => t: decided on ann=10 bob=90
    t: commit          => t: committed as commit 1
    b: begin           => b: began after commit 1
    b: mark s bob 80   => b: marked, in place of 90; cancelled cat's decision of 50
    t: begin           => t: began after commit 1
    t: mark s ann 20   => t: marked, in place of 10; cancelled cat's decision of 50
    t: commit          => t: committed as commit 2
    t: begin           => t: began after commit 2
    t: decide s dev 60 => t: decided on ann=20 bob=90
    t: mark s ann 30   => t: marked, in place of 20; cancelled dev's decision of 60
    t: commit          => t: committed as commit 3
    b: commit          => b: aborted: write conflict: `mark s bob 80` changes a record that was changed first, because commit 2 cancelled the decision on s
    vacuum             => vacuum removed 4 versions and kept 3
    """))
}
