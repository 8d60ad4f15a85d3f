// The tolerance, results, disputes and decisions.
import server/scenarios { CommandResult }
import ../main { with_tool }
import ./runs { commit_steps, expect_dialogue, run_lines, stored_results }

with scenarios

// s1 and s10 are disputed, s2 is agreed, and s3 is unfinished.
const exam: List<Str> = [
  "tolerance 5", "mark s1 ann 10", "mark s1 bob 90", "finish s1", "mark s2 ann 60",
  "mark s2 bob 65", "finish s2", "mark s10 ann 40", "mark s10 bob 46", "finish s10",
  "mark s3 ann 7", "mark s3 bob 7",
]

const settling: List<Str> = ["decide s1 cat 55", "decide s10 dev 48"]

test "the tolerance is one record, which outlasts a vacuum and the run" {
  with_tool(() => {
    expect_dialogue(1, """
      a: begin       => a: began after commit 0
      b: begin       => b: began after commit 0
      a: tolerance 5 => a: tolerance set, in place of 0
      a: tolerance 6 => a: tolerance set, in place of 5
      b: tolerance 2 => b: tolerance set, in place of 0
      a: commit      => a: committed as commit 1
      b: commit      => b: aborted: write conflict: `tolerance 2` changes a record that was changed first, because commit 1 set the tolerance to 6
      vacuum         => vacuum removed 0 versions and kept 1
      """)
    expect_dialogue(0, """
      t: begin       => t: began after commit 1
      t: tolerance 0 => t: tolerance set, in place of 6
      t: commit      => t: committed as commit 2
      vacuum         => vacuum removed 1 version and kept 1
      """)
  })
}

test "a store with no scripts keeps its tolerance" {
  with_tool(() => {
    expect_dialogue(0, """
      t: begin       => t: began after commit 0
      t: results     => t: 0 scripts, tolerance 0
      t: tolerance 7 => t: tolerance set, in place of 0
      t: commit      => t: committed as commit 1
      vacuum         => vacuum removed 0 versions and kept 1
      """)
    expect stored_results() == "0 scripts, tolerance 7"
  })
}

test "a negative tolerance ends the run" {
  with_tool(() => {
    commit_steps(["tolerance 7"])
    expect run_lines("t: begin\nt: disputes\nt: tolerance -1\n") == CommandResult {
      exit_code: 2,
      stdout: "t: began after commit 1\nt: 0 scripts, tolerance 7\n",
      stderr: "marks: line 3: the tolerance is a whole number from 0 to 9223372036854775807\n",
    }
  })
}

test "a finished script is disputed if its marks are further apart than the tolerance" {
  with_tool(() => {
    expect_dialogue(0, """
      t: begin           => t: began after commit 0
      t: mark s1 ann 10  => t: marked
      t: mark s1 bob 90  => t: marked
      t: finish s1       => t: finished
      t: mark s2 ann 60  => t: marked
      t: mark s2 bob 65  => t: marked
      t: finish s2       => t: finished
      t: mark s10 ann 40 => t: marked
      t: mark s10 bob 46 => t: marked
      t: finish s10      => t: finished
      t: mark s3 ann 7   => t: marked
      t: mark s3 bob 7   => t: marked
      t: result s2       => t: s2 disputed ann=60 bob=65
      t: tolerance 5     => t: tolerance set, in place of 0
      t: results         => t: 4 scripts, tolerance 5
                         => t: s1 disputed ann=10 bob=90
                         => t: s10 disputed ann=40 bob=46
                         => t: s2 agreed 63
                         => t: s3 unfinished
      t: commit          => t: committed as commit 1
      q: begin           => q: began after commit 1
      q: disputes        => q: 2 scripts, tolerance 5
                         => q: s1 disputed ann=10 bob=90
                         => q: s10 disputed ann=40 bob=46
      q: commit          => q: committed, with nothing to write
      """)
  })
}

test "means and disputes are exact, even for the largest scores" {
  with_tool(() => {
    commit_steps(["tolerance 9"])
    expect_dialogue(0, """
      t: begin                             => t: began after commit 1
      t: mark big ann 9223372036854775807  => t: marked
      t: mark big bob 9223372036854775806  => t: marked
      t: finish big                        => t: finished
      t: result big                        => t: big agreed 9223372036854775807
      t: mark big cat 9223372036854775806  => t: marked
      t: result big                        => t: big agreed 9223372036854775806
      t: mark wide ann 0                   => t: marked
      t: mark wide bob 9223372036854775807 => t: marked
      t: finish wide                       => t: finished
      t: disputes                          => t: 1 script, tolerance 9
                                           => t: wide disputed ann=0 bob=9223372036854775807
      t: tolerance 9223372036854775807     => t: tolerance set, in place of 9
      t: result wide                       => t: wide agreed 4611686018427387904
      t: commit                            => t: committed as commit 2
      """)
  })
}

test "moderators settle different disputes at once, and the marks stay as they are" {
  with_tool(() => {
    commit_steps(exam)
    expect_dialogue(0, """
      m1: begin             => m1: began after commit 1
      m2: begin             => m2: began after commit 1
      m1: decide s1 Cat 55  => m1: decided on ann=10 bob=90
      m2: decide s10 dev 48 => m2: decided on ann=40 bob=46
      m2: disputes          => m2: 1 script, tolerance 5
                            => m2: s1 disputed ann=10 bob=90
      m2: commit            => m2: committed as commit 2
      m1: commit            => m1: committed as commit 3
      """)
    expect_dialogue(0, """
      t: begin     => t: began after commit 3
      t: results   => t: 4 scripts, tolerance 5
                   => t: s1 decided 55 by cat
                   => t: s10 decided 48 by dev
                   => t: s2 agreed 63
                   => t: s3 unfinished
      t: disputes  => t: 0 scripts, tolerance 5
      t: read s1   => t: s1 finished ann=10 bob=90
      t: result s9 => t: s9 unfinished
      t: commit    => t: committed, with nothing to write
      """)
  })
}

test "a script is only decided once it's finished, and not by one of its markers" {
  with_tool(() => {
    commit_steps(exam + settling)
    expect_dialogue(1, """
      t: begin            => t: began after commit 1
      t: decide s3 ann 7  => t: refused: only a finished script can be decided
      t: decide s1 ANN 50 => t: refused: that moderator has a mark on the script
      t: commit           => t: committed, with nothing to write
      """)
  })
}

test "a decision takes the place of an agreed result" {
  with_tool(() => {
    commit_steps(exam)
    expect_dialogue(0, """
      t: begin            => t: began after commit 1
      t: decide s2 cat 70 => t: decided on ann=60 bob=65
      t: result s2        => t: s2 decided 70 by cat
      t: commit           => t: committed as commit 2
      """)
    expect stored_results()
      == "4 scripts, tolerance 5; s1 disputed ann=10 bob=90; s10 disputed ann=40 bob=46; s2 decided 70 by cat; s3 unfinished"
  })
}

test "a decision outlasts steps that change no mark, until another replaces it" {
  with_tool(() => {
    commit_steps(exam + settling)
    expect_dialogue(1, """
      t: begin           => t: began after commit 1
      t: withdraw s1 ann => t: refused: a finished script has to keep marks from two different markers
      t: mark s1 ann 10  => t: marked, in place of 10
      t: decide s1 dev 0 => t: decided on ann=10 bob=90, in place of cat's decision of 55
      t: commit          => t: committed as commit 2
      """)
  })
}

test "a changed, new or withdrawn mark cancels the decision for good" {
  with_tool(() => {
    commit_steps(exam + settling)
    expect_dialogue(0, """
      t: begin             => t: began after commit 1
      t: mark s1 ann 11    => t: marked, in place of 10; cancelled cat's decision of 55
      t: mark s1 ann 10    => t: marked, in place of 11
      t: result s1         => t: s1 disputed ann=10 bob=90
      t: mark s10 dev 41   => t: marked; cancelled dev's decision of 48
      t: decide s10 cat 44 => t: decided on ann=40 bob=46 dev=41
      t: withdraw s10 bob  => t: withdrew 46; cancelled cat's decision of 44
      t: result s10        => t: s10 agreed 41
      t: commit            => t: committed as commit 2
      """)
    expect stored_results()
      == "4 scripts, tolerance 5; s1 disputed ann=10 bob=90; s10 agreed 41; s2 agreed 63; s3 unfinished"
  })
}

test "a decision is aborted if its marks were changed first" {
  with_tool(() => {
    commit_steps(exam)
    expect_dialogue(1, """
      m: begin            => m: began after commit 1
      a: begin            => a: began after commit 1
      m: decide s1 cat 55 => m: decided on ann=10 bob=90
      a: mark s1 ann 85   => a: marked, in place of 10
      a: commit           => a: committed as commit 2
      m: commit           => m: aborted: write skew: `decide s1 cat 55` would rest on marks that have changed, because commit 2 set ann's mark for s1 to 85
      m: begin            => m: began after commit 2
      m: result s1        => m: s1 agreed 88
      m: commit           => m: committed, with nothing to write
      """)
  })
}

test "a mark or a decision is aborted by a decision that it wasn't told of" {
  with_tool(() => {
    commit_steps(exam + ["mark s1 ann 85"])
    expect_dialogue(1, """
      m: begin            => m: began after commit 1
      a: begin            => a: began after commit 1
      n: begin            => n: began after commit 1
      m: result s1        => m: s1 agreed 88
      m: decide s1 cat 86 => m: decided on ann=85 bob=90
      a: mark s1 cat 20   => a: marked
      n: decide s1 dev 89 => n: decided on ann=85 bob=90
      m: commit           => m: committed as commit 2
      a: commit           => a: aborted: write conflict: `mark s1 cat 20` changes a record that was changed first, because commit 2 decided s1 as 86 by cat
      n: commit           => n: aborted: write conflict: `decide s1 dev 89` changes a record that was changed first, because commit 2 decided s1 as 86 by cat
      """)
  })
}

test "of two marks that each cancel one decision, the second is aborted" {
  with_tool(() => {
    commit_steps(exam + settling)
    expect_dialogue(1, """
      a: begin          => a: began after commit 1
      b: begin          => b: began after commit 1
      a: mark s1 ann 84 => a: marked, in place of 10; cancelled cat's decision of 55
      b: mark s1 bob 91 => b: marked, in place of 90; cancelled cat's decision of 55
      a: commit         => a: committed as commit 2
      b: commit         => b: aborted: write conflict: `mark s1 bob 91` changes a record that was changed first, because commit 2 cancelled the decision on s1
      """)
  })
}

test "a new tolerance aborts just the transactions whose answers it changes" {
  with_tool(() => {
    commit_steps(exam + ["mark s1 ann 84", "mark s10 dev 41", "withdraw s10 bob"])
    expect_dialogue(1, """
      a: begin             => a: began after commit 1
      b: begin             => b: began after commit 1
      c: begin             => c: began after commit 1
      d: begin             => d: began after commit 1
      a: tolerance 6       => a: tolerance set, in place of 5
      b: tolerance 2       => b: tolerance set, in place of 5
      c: result s1         => c: s1 disputed ann=84 bob=90
      c: decide s1 cat 85  => c: decided on ann=84 bob=90
      d: result s10        => d: s10 agreed 41
      d: decide s10 cat 42 => d: decided on ann=40 dev=41
      a: commit            => a: committed as commit 2
      b: commit            => b: aborted: write conflict: `tolerance 2` changes a record that was changed first, because commit 2 set the tolerance to 6
      c: commit            => c: aborted: stale read: `result s1` would now get a different answer, because commit 2 set the tolerance to 6
      d: commit            => d: committed as commit 3
      t: begin             => t: began after commit 3
      t: results           => t: 4 scripts, tolerance 6
                           => t: s1 agreed 87
                           => t: s10 decided 42 by cat
                           => t: s2 agreed 63
                           => t: s3 unfinished
      t: commit            => t: committed, with nothing to write
      """)
  })
}
