// Which spellings are one name, and which names are turned away.
import server/scenarios { CommandResult }
import ../main { with_tool }
import ./runs { expect_dialogue, first_commit, run_lines, stored_scripts }

with scenarios

test "one marker can't double-mark by changing the case of their name" {
  with_tool(() => expect_dialogue(1, """
    t: begin          => t: began after commit 0
    t: mark s1 ann 61 => t: marked
    t: mark s1 ANN 64 => t: marked, in place of 61
    t: finish s1      => t: refused: a script needs marks from two different markers to be finished
    t: list           => t: 1 script
                      => t: s1 unfinished ann=64
    t: abort          => t: aborted as asked
    """))
}

test "markers' names are compared without case, apart from Turkish ı, and scripts' exactly" {
  with_tool(() => {
    expect_dialogue(1, """
      z: begin                => z: began after commit 0
      z: mark S1 Weiß 007     => z: marked
      z: mark S1 Weiss 8      => z: marked, in place of 7
      z: mark S1 Zoë 1        => z: marked
      z: mark S1 zoe\u{308} 2 => z: marked, in place of 1
      z: mark s1 Yılmaz 3     => z: marked
      z: mark s1 YILMAZ 4     => z: marked
      z: finish s1            => z: finished
      z: finish s1            => z: refused: the script is already finished
      z: list                 => z: 2 scripts
                              => z: S1 unfinished weiss=8 zoë=2
                              => z: s1 finished yilmaz=4 yılmaz=3
      z: abort                => z: aborted as asked
      """)
  })
}

test "a transaction's name can't start with #, which makes its lines comments" {
  with_tool(() => {
    expect_dialogue(0, """
      #1: begin
      #1: mark s1 ann 61
      #1: commit
      z: begin           => z: began after commit 0
      z: abort           => z: aborted as asked
      """)
  })
}

test "one marker can't double-mark with an invisible character in their name" {
  with_tool(() => {
    result = run_lines(first_commit.replace("bob", "ann\u{200b}"))
    expect stored_scripts() == ""
    expect result.exit_code == 2
      and result.stderr == "marks: line 3: a marker's name has an invisible character\n"
  })
}

test "a blank character makes no second marker, and no moderator" {
  with_tool(() => {
    _ = run_lines("t: begin\nt: mark s1 ann 61\nt: commit\n")
    expect run_lines("t: begin\nt: mark s1 ann\u{2800} 61\nt: finish s1\nt: commit\n")
      == CommandResult {
        exit_code: 2,
        stdout: "t: began after commit 1\n",
        stderr: "marks: line 2: a marker's name has an invisible character\n",
      }

    finishing = "t: begin\nt: mark s1 bob 90\nt: finish s1\nt: commit\n"
    expect run_lines(finishing + "t: begin\nt: decide s1 ann\u{fff9} 61\nt: commit\n")
      == CommandResult {
        exit_code: 2,
        stdout: "t: began after commit 1\nt: marked\nt: finished\nt: committed as commit 2\n"
          + "t: began after commit 2\n",
        stderr: "marks: line 6: a moderator's name has an invisible character\n",
      }

    expect run_lines("t: begin\nt: result s1\nt: reassign s1 bob ann\u{1d159}\nt: commit\n")
      == CommandResult {
        exit_code: 2,
        stdout: "t: began after commit 2\nt: s1 disputed ann=61 bob=90\n",
        stderr: "marks: line 3: a marker's name has an invisible character\n",
      }
  })
}
