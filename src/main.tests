// These tests run the real main on a simulated machine.
import server/scenarios { CommandResult, run_command, start_command }
import ./scenes/runs {
  after_first, expect_dialogue, first_commit, run_lines, stored_results, stored_scripts,
}

with scenarios

// The machine has a file called `list`, so `run_command("db list")` lists the store in db.
pub fn with_tool(scene: fn()) {
  scenarios.run(main, autostart: false, files: [("list", "t: begin\nt: list\nt: abort\n")], scene)
}

test "two moderators can't each withdraw one of three marks" {
  with_tool(() => expect_dialogue(1, """
    t: begin            => t: began after commit 0
    t: mark s1 ann 61   => t: marked
    t: mark s1 bob 64   => t: marked
    t: mark s1 cat 58   => t: marked
    t: finish s1        => t: finished
    t: commit           => t: committed as commit 1
    m1: begin           => m1: began after commit 1
    m2: begin           => m2: began after commit 1
    m1: withdraw s1 ann => m1: withdrew 61
    m2: withdraw s1 bob => m2: withdrew 64
    m1: commit          => m1: committed as commit 2
    m2: read s1         => m2: s1 finished ann=61 cat=58
    m2: commit          => m2: aborted: write skew: `withdraw s1 bob` would leave a finished script with fewer than two markers, because commit 2 withdrew ann's mark for s1
    m2: begin           => m2: began after commit 2
    m2: withdraw s1 bob => m2: refused: a finished script has to keep marks from two different markers
    m2: read s1         => m2: s1 finished bob=64 cat=58
    m2: commit          => m2: committed, with nothing to write
    """))
}

test "the other conflicts say why too" {
  with_tool(() => expect_dialogue(1, """
    a: begin          => a: began after commit 0
    b: begin          => b: began after commit 0
    c: begin          => c: began after commit 0
    b: mark s1 ann 2  => b: marked
    c: list           => c: 0 scripts
    c: mark s9 ann 3  => c: marked
    a: mark s1 ann 1  => a: marked
    a: mark s1 bob 1  => a: marked
    a: finish s1      => a: finished
    a: mark s2 ann 1  => a: marked
    a: commit         => a: committed as commit 1
    b: commit         => b: aborted: write conflict: `mark s1 ann 2` changes a record that was changed first, because commit 1 set ann's mark for s1 to 1
    c: commit         => c: aborted: stale read: `list` would now get a different answer, because commit 1 set ann's mark for s1 to 1 and commit 1 set bob's mark for s1 to 1 and commit 1 finished s1 and 1 more record changed
    """))
}

test "one marker can't double-mark by changing the case of their name" {
  with_tool(() => expect_dialogue(1, """
    t: begin          => t: began after commit 0
    t: mark s1 ann 61 => t: marked
    t: mark s1 ANN 64 => t: marked, in place of 61
    t: finish s1      => t: refused: a script needs marks from two different markers to be finished
    t: list           => t: 1 script
                      => t: s1 unfinished ann=64
    t: abort          => t: aborted as asked
    """))
}

test "only a person's name is compared without regard to case and accents' spelling" {
  with_tool(() => {
    expect_dialogue(1, """
      #1: begin
      z: begin                => z: began after commit 0
      z: mark S1 Weiß 007     => z: marked
      z: mark S1 Weiss 8      => z: marked, in place of 7
      z: mark S1 Zoë 1        => z: marked
      z: mark S1 zoe\u{308} 2 => z: marked, in place of 1
      z: mark s1 Yılmaz 3     => z: marked
      z: mark s1 YILMAZ 4     => z: marked
      z: finish s1            => z: finished
      z: finish s1            => z: refused: the script is already finished
      z: list                 => z: 2 scripts
                              => z: S1 unfinished weiss=8 zoë=2
                              => z: s1 finished yilmaz=4 yılmaz=3
      a: begin                => a: began after commit 0
      Z: begin                => Z: began after commit 0
                              => Z: aborted: the input ended before it committed
                              => a: aborted: the input ended before it committed
                              => z: aborted: the input ended before it committed
      """)
    expect stored_scripts() == ""
  })
}

test "a transaction can't begin twice, or commit once it has been aborted" {
  with_tool(() => {
    expect run_lines("t: begin\nt: list\nt: mark s1 ann 1\nt: begin\nt: commit\n")
      == CommandResult {
        exit_code: 2,
        stdout: "t: began after commit 0\nt: 0 scripts\nt: marked\n",
        stderr: "marks: line 4: a transaction with that name is already open\n",
      }

    expect run_lines("t: begin\nt: read s1\nt: abort\nt: commit\n") == CommandResult {
      exit_code: 2,
      stdout: "t: began after commit 0\nt: s1 unfinished\nt: aborted as asked\n",
      stderr: "marks: line 4: no transaction with that name is open\n",
    }
  })
}

test "a transaction that's left open is aborted" {
  with_tool(() => expect_dialogue(1, """
    t: begin => t: began after commit 0
             => t: aborted: the input ended before it committed
    """))
}

test "a line that makes no sense ends the run before its transaction commits" {
  with_tool(() => {
    expect run_lines("t: begin\n\nt: mark s1 ann x\nt: commit\n") == CommandResult {
      exit_code: 2,
      stdout: "t: began after commit 0\n",
      stderr: "marks: line 3: a score is a whole number from 0 to 9223372036854775807\n",
    }

    expect run_lines("t: commit") == CommandResult {
      exit_code: 2,
      stderr: "marks: line 1: no transaction with that name is open\n",
    }
  })
}

test "a run ends with 3 if nobody reads its replies" {
  with_tool(() => {
    process = start_command("db")
    process.close_output()
    process.type_text("t: begin\n")
    expect process.wait_for_exit(1m) == 3
  })
}

test "a refused step changes nothing, and its transaction goes on" {
  with_tool(() => {
    _ = run_lines(first_commit)
    expect_dialogue(1, """
      t: begin           => t: began after commit 1
      t: withdraw s1 cat => t: refused: that marker has no mark on the script
      t: finish s1       => t: refused: the script is already finished
      t: mark s2 cat 5   => t: marked
      t: commit          => t: committed as commit 2
      """)
    expect stored_scripts() == "{after_first}; s2 unfinished cat=5"
  })
}

test "a wrong command line ends with 2" {
  with_tool(() => {
    expect run_command("").exit_code == 2
    expect run_command("db missing")
      == CommandResult { exit_code: 2, stderr: "marks: \"missing\": no such file or folder\n" }
  })
}

test "one marker can't double-mark with an invisible character in their name" {
  with_tool(() => {
    result = run_lines(first_commit.replace("bob", "ann\u{200b}"))
    expect stored_scripts() == ""
    expect result.exit_code == 2
      and result.stderr == "marks: line 3: a marker's name has an invisible character\n"
  })
}

test "the tolerance is one record, which outlasts a vacuum and the run" {
  with_tool(() => {
    expect_dialogue(1, """
      a: begin       => a: began after commit 0
      b: begin       => b: began after commit 0
      a: tolerance 5 => a: tolerance set, in place of 0
      a: tolerance 6 => a: tolerance set, in place of 5
      b: tolerance 2 => b: tolerance set, in place of 0
      a: commit      => a: committed as commit 1
      b: commit      => b: aborted: write conflict: `tolerance 2` changes a record that was changed first, because commit 1 set the tolerance to 6
      vacuum         => vacuum removed 0 versions and kept 1
      """)
    expect_dialogue(0, """
      t: begin       => t: began after commit 1
      t: tolerance 0 => t: tolerance set, in place of 6
      t: commit      => t: committed as commit 2
      vacuum         => vacuum removed 1 version and kept 1
      """)
  })
}

test "disputes are found, settled and reopened, by moderators and markers at once" {
  with_tool(() => {
    expect_dialogue(0, """
      t: begin              => t: began after commit 0
      t: mark s1 ann 10     => t: marked
      t: mark s1 bob 90     => t: marked
      t: finish s1          => t: finished
      t: mark s2 ann 60     => t: marked
      t: mark s2 bob 65     => t: marked
      t: finish s2          => t: finished
      t: mark s10 ann 40    => t: marked
      t: mark s10 bob 46    => t: marked
      t: finish s10         => t: finished
      t: mark s3 ann 7      => t: marked
      t: mark s3 bob 7      => t: marked
      t: result s2          => t: s2 disputed ann=60 bob=65
      t: tolerance 5        => t: tolerance set, in place of 0
      t: results            => t: 4 scripts, tolerance 5
                            => t: s1 disputed ann=10 bob=90
                            => t: s10 disputed ann=40 bob=46
                            => t: s2 agreed 63
                            => t: s3 unfinished
      t: commit             => t: committed as commit 1
      q: begin              => q: began after commit 1
      q: disputes           => q: 2 scripts, tolerance 5
                            => q: s1 disputed ann=10 bob=90
                            => q: s10 disputed ann=40 bob=46
      q: commit             => q: committed, with nothing to write
      m1: begin             => m1: began after commit 1
      m2: begin             => m2: began after commit 1
      m1: decide s1 Cat 55  => m1: decided on ann=10 bob=90
      m2: decide s10 dev 48 => m2: decided on ann=40 bob=46
      m2: disputes          => m2: 1 script, tolerance 5
                            => m2: s1 disputed ann=10 bob=90
      m2: commit            => m2: committed as commit 2
      m1: commit            => m1: committed as commit 3
      """)

    expect_dialogue(1, """
      t: begin             => t: began after commit 3
      t: results           => t: 4 scripts, tolerance 5
                           => t: s1 decided 55 by cat
                           => t: s10 decided 48 by dev
                           => t: s2 agreed 63
                           => t: s3 unfinished
      t: disputes          => t: 0 scripts, tolerance 5
      t: read s1           => t: s1 finished ann=10 bob=90
      t: result s9         => t: s9 unfinished
      t: decide s3 ann 7   => t: refused: only a finished script can be decided
      t: decide s1 ANN 50  => t: refused: that moderator has a mark on the script
      t: withdraw s1 ann   => t: refused: a finished script has to keep marks from two different markers
      t: mark s1 ann 10    => t: marked, in place of 10
      t: decide s1 dev 0   => t: decided on ann=10 bob=90, in place of cat's decision of 55
      t: mark s1 ann 11    => t: marked, in place of 10; cancelled dev's decision of 0
      t: mark s1 ann 10    => t: marked, in place of 11
      t: result s1         => t: s1 disputed ann=10 bob=90
      t: mark s10 dev 41   => t: marked; cancelled dev's decision of 48
      t: decide s10 cat 44 => t: decided on ann=40 bob=46 dev=41
      t: withdraw s10 bob  => t: withdrew 46; cancelled cat's decision of 44
      t: result s10        => t: s10 agreed 41
      t: decide s2 cat 70  => t: decided on ann=60 bob=65
      t: result s2         => t: s2 decided 70 by cat
      t: commit            => t: committed as commit 4
      """)

    expect_dialogue(1, """
      m: begin            => m: began after commit 4
      a: begin            => a: began after commit 4
      m: decide s1 cat 55 => m: decided on ann=10 bob=90
      a: mark s1 ann 85   => a: marked, in place of 10
      a: commit           => a: committed as commit 5
      m: commit           => m: aborted: write skew: `decide s1 cat 55` would rest on marks that have changed, because commit 5 set ann's mark for s1 to 85
      m: begin            => m: began after commit 5
      a: begin            => a: began after commit 5
      n: begin            => n: began after commit 5
      m: result s1        => m: s1 agreed 88
      m: decide s1 cat 86 => m: decided on ann=85 bob=90
      a: mark s1 cat 20   => a: marked
      n: decide s1 dev 89 => n: decided on ann=85 bob=90
      m: commit           => m: committed as commit 6
      a: commit           => a: aborted: write conflict: `mark s1 cat 20` changes a record that was changed first, because commit 6 decided s1 as 86 by cat
      n: commit           => n: aborted: write conflict: `decide s1 dev 89` changes a record that was changed first, because commit 6 decided s1 as 86 by cat
      a: begin            => a: began after commit 6
      b: begin            => b: began after commit 6
      a: mark s1 ann 84   => a: marked, in place of 85; cancelled cat's decision of 86
      b: mark s1 bob 91   => b: marked, in place of 90; cancelled cat's decision of 86
      a: commit           => a: committed as commit 7
      b: commit           => b: aborted: write conflict: `mark s1 bob 91` changes a record that was changed first, because commit 7 cancelled the decision on s1
      """)

    expect_dialogue(1, """
      a: begin             => a: began after commit 7
      b: begin             => b: began after commit 7
      c: begin             => c: began after commit 7
      d: begin             => d: began after commit 7
      a: tolerance 6       => a: tolerance set, in place of 5
      b: tolerance 2       => b: tolerance set, in place of 5
      c: result s1         => c: s1 disputed ann=84 bob=90
      c: decide s1 cat 85  => c: decided on ann=84 bob=90
      d: result s10        => d: s10 agreed 41
      d: decide s10 cat 42 => d: decided on ann=40 dev=41
      a: commit            => a: committed as commit 8
      b: commit            => b: aborted: write conflict: `tolerance 2` changes a record that was changed first, because commit 8 set the tolerance to 6
      c: commit            => c: aborted: stale read: `result s1` would now get a different answer, because commit 8 set the tolerance to 6
      d: commit            => d: committed as commit 9
      t: begin             => t: began after commit 9
      t: results           => t: 4 scripts, tolerance 6
                           => t: s1 agreed 87
                           => t: s10 decided 42 by cat
                           => t: s2 decided 70 by cat
                           => t: s3 unfinished
      t: commit            => t: committed, with nothing to write
      """)
  })
}

test "a store with no scripts keeps its tolerance, which can't be negative" {
  with_tool(() => {
    expect_dialogue(0, """
      t: begin       => t: began after commit 0
      t: results     => t: 0 scripts, tolerance 0
      t: tolerance 7 => t: tolerance set, in place of 0
      t: commit      => t: committed as commit 1
      vacuum         => vacuum removed 0 versions and kept 1
      """)

    expect run_lines("t: begin\nt: disputes\nt: tolerance -1\n") == CommandResult {
      exit_code: 2,
      stdout: "t: began after commit 1\nt: 0 scripts, tolerance 7\n",
      stderr: "marks: line 3: the tolerance is a whole number from 0 to 9223372036854775807\n",
    }
  })
}

test "a mark is put under the right marker's name" {
  with_tool(() => {
    expect_dialogue(0, """
      t: begin               => t: began after commit 0
      t: tolerance 5         => t: tolerance set, in place of 0
      t: mark s1 anm 61      => t: marked
      t: mark s1 bob 64      => t: marked
      t: finish s1           => t: finished
      t: mark s2 anm 30      => t: marked
      t: commit              => t: committed as commit 1
      old: begin             => old: began after commit 1
      t: begin               => t: began after commit 1
      t: reassign s1 ANM Ann => t: reassigned 61
      t: list                => t: 2 scripts
                             => t: s1 finished ann=61 bob=64
                             => t: s2 unfinished anm=30
      t: result s1           => t: s1 agreed 63
      t: commit              => t: committed as commit 2
      vacuum                 => vacuum removed 0 versions and kept 7
      old: read s1           => old: s1 finished anm=61 bob=64
      old: commit            => old: committed, with nothing to write
      vacuum                 => vacuum removed 2 versions and kept 5
      """)

    expect_dialogue(0, """
      t: begin               => t: began after commit 2
      t: mark s2 ann 28      => t: marked
      t: reassign s2 anm ann => t: reassigned 30, in place of 28
      t: read s2             => t: s2 unfinished ann=30
      t: mark s3 cat 0       => t: marked
      t: reassign s3 cat dev => t: reassigned 0
      t: reassign s3 dev eve => t: reassigned 0
      t: commit              => t: committed as commit 3
      t: begin               => t: began after commit 3
      t: reassign s1 bob cat => t: reassigned 64
      t: abort               => t: aborted as asked
      """)

    expect_dialogue(1, """
      t: begin               => t: began after commit 3
      t: reassign s1 anm cat => t: refused: that marker has no mark on the script
      t: reassign s9 ann bob => t: refused: that marker has no mark on the script
      t: reassign s1 cat cat => t: refused: that marker has no mark on the script
      t: reassign s2 ann ANN => t: refused: those are the same marker
      t: list                => t: 3 scripts
                             => t: s1 finished ann=61 bob=64
                             => t: s2 unfinished ann=30
                             => t: s3 unfinished eve=0
      t: commit              => t: committed, with nothing to write
      """)

    expect_dialogue(1, """
      a: begin               => a: began after commit 3
      b: begin               => b: began after commit 3
      c: begin               => c: began after commit 3
      a: reassign s2 ann bob => a: reassigned 30
      b: reassign s3 eve fay => b: reassigned 0
      c: mark s2 ann 35      => c: marked, in place of 30
      c: mark s3 fay 9       => c: marked
      c: commit              => c: committed as commit 4
      a: commit              => a: aborted: write conflict: `reassign s2 ann bob` changes a record that was changed first, because commit 4 set ann's mark for s2 to 35
      b: commit              => b: aborted: write conflict: `reassign s3 eve fay` changes a record that was changed first, because commit 4 set fay's mark for s3 to 9
      """)

    expect_dialogue(1, """
      a: begin               => a: began after commit 4
      b: begin               => b: began after commit 4
      c: begin               => c: began after commit 4
      d: begin               => d: began after commit 4
      a: reassign s2 ann bob => a: reassigned 35
      b: mark s2 ann 36      => b: marked, in place of 35
      c: mark s2 bob 40      => c: marked
      d: mark s2 cat 33      => d: marked
      d: commit              => d: committed as commit 5
      a: commit              => a: committed as commit 6
      b: commit              => b: aborted: write conflict: `mark s2 ann 36` changes a record that was changed first, because commit 6 withdrew ann's mark for s2
      c: commit              => c: aborted: write conflict: `mark s2 bob 40` changes a record that was changed first, because commit 6 set bob's mark for s2 to 35
      """)

    expect run_lines("t: begin\nt: read s2\nt: reassign s2 bob de\u{200b}v\n") == CommandResult {
      exit_code: 2,
      stdout: "t: began after commit 6\nt: s2 unfinished bob=35 cat=33\n",
      stderr: "marks: line 3: a marker's name has an invisible character\n",
    }

    short = run_lines("t: begin\nt: reassign s2 bob\n")
    expect short.exit_code == 2 and short.stdout == "t: began after commit 6\n"
    expect short.stderr.starts_with("marks: line 2: ")
      and short.stderr.contains("reassign SCRIPT FROM TO")
  })
}

test "a reassignment leaves a finished script two markers, and cancels its decision" {
  with_tool(() => {
    _ = run_lines(first_commit)
    expect_dialogue(1, """
      t: begin               => t: began after commit 1
      t: decide s1 cat 62    => t: decided on ann=61 bob=64
      t: reassign s1 ann bob => t: refused: a finished script has to keep marks from two different markers
      t: reassign s1 ann ann => t: refused: those are the same marker
      t: result s1           => t: s1 decided 62 by cat
      t: reassign s1 ann cat => t: reassigned 61; cancelled cat's decision of 62
      t: reassign s1 cat ann => t: reassigned 61
      t: result s1           => t: s1 disputed ann=61 bob=64
      t: mark s1 dev 64      => t: marked
      t: decide s1 cat 63    => t: decided on ann=61 bob=64 dev=64
      t: reassign s1 dev bob => t: reassigned 64, in place of 64; cancelled cat's decision of 63
      t: commit              => t: committed as commit 2
      """)
    expect stored_results() == "1 script, tolerance 0; s1 disputed ann=61 bob=64"
  })
}

test "a comment that hides a command behind another kind of line break ends the run" {
  with_tool(() => {
    problem = "a comment goes on after a line break; end each line with LF or CR LF\n"
    expect run_lines("t: begin\nt: mark s1 ann 61\n# second\rt: mark s1 bob 64\nt: commit\n")
      == CommandResult {
        exit_code: 2,
        stdout: "t: began after commit 0\nt: marked\n",
        stderr: "marks: line 3: {problem}",
      }

    expect run_lines("# marks\rt: begin\rt: mark s1 ann 61\rt: commit\r")
      == CommandResult { exit_code: 2, stderr: "marks: line 1: {problem}" }

    input = "# first\tbatch\r\nt: begin\r\n# nothing follows\r \r\nt: mark s1 ann 61\r\n"
      + "t: commit\r\n# second\u{2028}vacuum\nvacuum\n"

    expect run_lines(input) == CommandResult {
      exit_code: 2,
      stdout: "t: began after commit 0\nt: marked\nt: committed as commit 1\n",
      stderr: "marks: line 6: {problem}",
    }
  })
}

test "a blank character makes no second marker, and no moderator" {
  with_tool(() => {
    _ = run_lines("t: begin\nt: mark s1 ann 61\nt: commit\n")
    expect run_lines("t: begin\nt: mark s1 ann\u{2800} 61\nt: finish s1\nt: commit\n")
      == CommandResult {
        exit_code: 2,
        stdout: "t: began after commit 1\n",
        stderr: "marks: line 2: a marker's name has an invisible character\n",
      }

    finishing = "t: begin\nt: mark s1 bob 90\nt: finish s1\nt: commit\n"
    expect run_lines(finishing + "t: begin\nt: decide s1 ann\u{fff9} 61\nt: commit\n")
      == CommandResult {
        exit_code: 2,
        stdout: "t: began after commit 1\nt: marked\nt: finished\nt: committed as commit 2\n"
          + "t: began after commit 2\n",
        stderr: "marks: line 6: a moderator's name has an invisible character\n",
      }

    expect run_lines("t: begin\nt: result s1\nt: reassign s1 bob ann\u{1d159}\nt: commit\n")
      == CommandResult {
        exit_code: 2,
        stdout: "t: began after commit 2\nt: s1 disputed ann=61 bob=90\n",
        stderr: "marks: line 3: a marker's name has an invisible character\n",
      }
  })
}

test "a commit that gives a mark and takes it away again isn't blamed for its withdrawal" {
  with_tool(() => expect_dialogue(1, """
    t: begin              => t: began after commit 0
    t: mark s ann 1       => t: marked
    t: commit             => t: committed as commit 1
    b: begin              => b: began after commit 1
    b: mark s ann 2       => b: marked, in place of 1
    c: begin              => c: began after commit 1
    c: mark s ann 4       => c: marked, in place of 1
    t: begin              => t: began after commit 1
    t: withdraw s ann     => t: withdrew 1
    t: commit             => t: committed as commit 2
    t: begin              => t: began after commit 2
    t: mark s ann 3       => t: marked
    t: withdraw s ann     => t: withdrew 3
    t: commit             => t: committed as commit 3
    b: commit             => b: aborted: write conflict: `mark s ann 2` changes a record that was changed first, because commit 2 withdrew ann's mark for s
    t: begin              => t: began after commit 3
    t: mark s ann 5       => t: marked
    t: reassign s ann bob => t: reassigned 5
    t: commit             => t: committed as commit 4
    vacuum                => vacuum removed 0 versions and kept 3
    c: commit             => c: aborted: write conflict: `mark s ann 4` changes a record that was changed first, because commit 2 withdrew ann's mark for s
    vacuum                => vacuum removed 2 versions and kept 1
    """))
}

test "a commit that decides and cancels again isn't blamed for an earlier cancelling" {
  with_tool(() => expect_dialogue(1, """
    t: begin           => t: began after commit 0
    t: mark s ann 10   => t: marked
    t: mark s bob 90   => t: marked
    t: finish s        => t: finished
    t: decide s cat 50 => t: decided on ann=10 bob=90
    t: commit          => t: committed as commit 1
    b: begin           => b: began after commit 1
    b: mark s bob 80   => b: marked, in place of 90; cancelled cat's decision of 50
    t: begin           => t: began after commit 1
    t: mark s ann 20   => t: marked, in place of 10; cancelled cat's decision of 50
    t: commit          => t: committed as commit 2
    t: begin           => t: began after commit 2
    t: decide s dev 60 => t: decided on ann=20 bob=90
    t: mark s ann 30   => t: marked, in place of 20; cancelled dev's decision of 60
    t: commit          => t: committed as commit 3
    b: commit          => b: aborted: write conflict: `mark s bob 80` changes a record that was changed first, because commit 2 cancelled the decision on s
    vacuum             => vacuum removed 4 versions and kept 3
    """))
}
