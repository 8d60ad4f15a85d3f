// The tolerance, results, disputes and decisions.
import server/scenarios { CommandResult }
import ../main { with_tool }
import ./runs { expect_dialogue, run_lines }

with scenarios

test "the tolerance is one record, which outlasts a vacuum and the run" {
  with_tool(() => {
    expect_dialogue(1, """
      a: begin       => a: began after commit 0
      b: begin       => b: began after commit 0
      a: tolerance 5 => a: tolerance set, in place of 0
      a: tolerance 6 => a: tolerance set, in place of 5
      b: tolerance 2 => b: tolerance set, in place of 0
      a: commit      => a: committed as commit 1
      b: commit      => b: aborted: write conflict: `tolerance 2` changes a record that was changed first, because commit 1 set the tolerance to 6
      vacuum         => vacuum removed 0 versions and kept 1
      """)
    expect_dialogue(0, """
      t: begin       => t: began after commit 1
      t: tolerance 0 => t: tolerance set, in place of 6
      t: commit      => t: committed as commit 2
      vacuum         => vacuum removed 1 version and kept 1
      """)
  })
}

test "a store with no scripts keeps its tolerance, which can't be negative" {
  with_tool(() => {
    expect_dialogue(0, """
      t: begin       => t: began after commit 0
      t: results     => t: 0 scripts, tolerance 0
      t: tolerance 7 => t: tolerance set, in place of 0
      t: commit      => t: committed as commit 1
      vacuum         => vacuum removed 0 versions and kept 1
      """)

    expect run_lines("t: begin\nt: disputes\nt: tolerance -1\n") == CommandResult {
      exit_code: 2,
      stdout: "t: began after commit 1\nt: 0 scripts, tolerance 7\n",
      stderr: "marks: line 3: the tolerance is a whole number from 0 to 9223372036854775807\n",
    }
  })
}

test "disputes are found, settled and reopened, by moderators and markers at once" {
  with_tool(() => {
    expect_dialogue(0, """
      t: begin              => t: began after commit 0
      t: mark s1 ann 10     => t: marked
      t: mark s1 bob 90     => t: marked
      t: finish s1          => t: finished
      t: mark s2 ann 60     => t: marked
      t: mark s2 bob 65     => t: marked
      t: finish s2          => t: finished
      t: mark s10 ann 40    => t: marked
      t: mark s10 bob 46    => t: marked
      t: finish s10         => t: finished
      t: mark s3 ann 7      => t: marked
      t: mark s3 bob 7      => t: marked
      t: result s2          => t: s2 disputed ann=60 bob=65
      t: tolerance 5        => t: tolerance set, in place of 0
      t: results            => t: 4 scripts, tolerance 5
                            => t: s1 disputed ann=10 bob=90
                            => t: s10 disputed ann=40 bob=46
                            => t: s2 agreed 63
                            => t: s3 unfinished
      t: commit             => t: committed as commit 1
      q: begin              => q: began after commit 1
      q: disputes           => q: 2 scripts, tolerance 5
                            => q: s1 disputed ann=10 bob=90
                            => q: s10 disputed ann=40 bob=46
      q: commit             => q: committed, with nothing to write
      m1: begin             => m1: began after commit 1
      m2: begin             => m2: began after commit 1
      m1: decide s1 Cat 55  => m1: decided on ann=10 bob=90
      m2: decide s10 dev 48 => m2: decided on ann=40 bob=46
      m2: disputes          => m2: 1 script, tolerance 5
                            => m2: s1 disputed ann=10 bob=90
      m2: commit            => m2: committed as commit 2
      m1: commit            => m1: committed as commit 3
      """)

    expect_dialogue(1, """
      t: begin             => t: began after commit 3
      t: results           => t: 4 scripts, tolerance 5
                           => t: s1 decided 55 by cat
                           => t: s10 decided 48 by dev
                           => t: s2 agreed 63
                           => t: s3 unfinished
      t: disputes          => t: 0 scripts, tolerance 5
      t: read s1           => t: s1 finished ann=10 bob=90
      t: result s9         => t: s9 unfinished
      t: decide s3 ann 7   => t: refused: only a finished script can be decided
      t: decide s1 ANN 50  => t: refused: that moderator has a mark on the script
      t: withdraw s1 ann   => t: refused: a finished script has to keep marks from two different markers
      t: mark s1 ann 10    => t: marked, in place of 10
      t: decide s1 dev 0   => t: decided on ann=10 bob=90, in place of cat's decision of 55
      t: mark s1 ann 11    => t: marked, in place of 10; cancelled dev's decision of 0
      t: mark s1 ann 10    => t: marked, in place of 11
      t: result s1         => t: s1 disputed ann=10 bob=90
      t: mark s10 dev 41   => t: marked; cancelled dev's decision of 48
      t: decide s10 cat 44 => t: decided on ann=40 bob=46 dev=41
      t: withdraw s10 bob  => t: withdrew 46; cancelled cat's decision of 44
      t: result s10        => t: s10 agreed 41
      t: decide s2 cat 70  => t: decided on ann=60 bob=65
      t: result s2         => t: s2 decided 70 by cat
      t: commit            => t: committed as commit 4
      """)

    expect_dialogue(1, """
      m: begin            => m: began after commit 4
      a: begin            => a: began after commit 4
      m: decide s1 cat 55 => m: decided on ann=10 bob=90
      a: mark s1 ann 85   => a: marked, in place of 10
      a: commit           => a: committed as commit 5
      m: commit           => m: aborted: write skew: `decide s1 cat 55` would rest on marks that have changed, because commit 5 set ann's mark for s1 to 85
      m: begin            => m: began after commit 5
      a: begin            => a: began after commit 5
      n: begin            => n: began after commit 5
      m: result s1        => m: s1 agreed 88
      m: decide s1 cat 86 => m: decided on ann=85 bob=90
      a: mark s1 cat 20   => a: marked
      n: decide s1 dev 89 => n: decided on ann=85 bob=90
      m: commit           => m: committed as commit 6
      a: commit           => a: aborted: write conflict: `mark s1 cat 20` changes a record that was changed first, because commit 6 decided s1 as 86 by cat
      n: commit           => n: aborted: write conflict: `decide s1 dev 89` changes a record that was changed first, because commit 6 decided s1 as 86 by cat
      a: begin            => a: began after commit 6
      b: begin            => b: began after commit 6
      a: mark s1 ann 84   => a: marked, in place of 85; cancelled cat's decision of 86
      b: mark s1 bob 91   => b: marked, in place of 90; cancelled cat's decision of 86
      a: commit           => a: committed as commit 7
      b: commit           => b: aborted: write conflict: `mark s1 bob 91` changes a record that was changed first, because commit 7 cancelled the decision on s1
      """)

    expect_dialogue(1, """
      a: begin             => a: began after commit 7
      b: begin             => b: began after commit 7
      c: begin             => c: began after commit 7
      d: begin             => d: began after commit 7
      a: tolerance 6       => a: tolerance set, in place of 5
      b: tolerance 2       => b: tolerance set, in place of 5
      c: result s1         => c: s1 disputed ann=84 bob=90
      c: decide s1 cat 85  => c: decided on ann=84 bob=90
      d: result s10        => d: s10 agreed 41
      d: decide s10 cat 42 => d: decided on ann=40 dev=41
      a: commit            => a: committed as commit 8
      b: commit            => b: aborted: write conflict: `tolerance 2` changes a record that was changed first, because commit 8 set the tolerance to 6
      c: commit            => c: aborted: stale read: `result s1` would now get a different answer, because commit 8 set the tolerance to 6
      d: commit            => d: committed as commit 9
      t: begin             => t: began after commit 9
      t: results           => t: 4 scripts, tolerance 6
                           => t: s1 agreed 87
                           => t: s10 decided 42 by cat
                           => t: s2 decided 70 by cat
                           => t: s3 unfinished
      t: commit            => t: committed, with nothing to write
      """)
  })
}
