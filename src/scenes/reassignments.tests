// Moving a mark from one marker's name to another's.
import server/scenarios { CommandResult }
import ../main { with_tool }
import ./runs { commit_steps, expect_dialogue, run_lines, stored_results, stored_scripts }

with scenarios

// Ann's name was mistyped on both scripts.
const mistyped: List<Str> = [
  "tolerance 5", "mark s1 anm 61", "mark s1 bob 64", "finish s1", "mark s2 anm 30",
]

const finished: List<Str> = ["mark s1 ann 61", "mark s1 bob 64", "finish s1"]

test "a mark is put under the right marker's name, on that script alone" {
  with_tool(() => {
    commit_steps(mistyped)
    expect_dialogue(0, """
      t: begin               => t: began after commit 1
      t: reassign s1 ANM Ann => t: reassigned 61
      t: list                => t: 2 scripts
                             => t: s1 finished ann=61 bob=64
                             => t: s2 unfinished anm=30
      t: result s1           => t: s1 agreed 63
      t: commit              => t: committed as commit 2
      """)
    expect stored_scripts() == "s1 finished ann=61 bob=64; s2 unfinished anm=30"
  })
}

test "a reassigned mark takes the place of any that the other marker has" {
  with_tool(() => {
    commit_steps(mistyped)
    expect_dialogue(0, """
      t: begin               => t: began after commit 1
      t: mark s2 ann 28      => t: marked
      t: reassign s2 anm ann => t: reassigned 30, in place of 28
      t: read s2             => t: s2 unfinished ann=30
      t: commit              => t: committed as commit 2
      """)
    expect stored_scripts() == "s1 finished anm=61 bob=64; s2 unfinished ann=30"
  })
}

test "a mark can be given and then reassigned twice in one transaction" {
  with_tool(() => {
    expect_dialogue(0, """
      t: begin               => t: began after commit 0
      t: mark s3 cat 0       => t: marked
      t: reassign s3 cat dev => t: reassigned 0
      t: reassign s3 dev eve => t: reassigned 0
      t: commit              => t: committed as commit 1
      """)
    expect stored_scripts() == "s3 unfinished eve=0"
  })
}

test "a reassignment that's given up leaves no trace" {
  with_tool(() => {
    commit_steps(mistyped)
    expect_dialogue(0, """
      t: begin               => t: began after commit 1
      t: reassign s1 bob cat => t: reassigned 64
      t: abort               => t: aborted as asked
      """)
    expect stored_scripts() == "s1 finished anm=61 bob=64; s2 unfinished anm=30"
  })
}

test "the mark under the old name is kept for an open snapshot, and then reclaimed" {
  with_tool(() => {
    commit_steps(mistyped)
    expect_dialogue(0, """
      old: begin             => old: began after commit 1
      t: begin               => t: began after commit 1
      t: reassign s1 anm ann => t: reassigned 61
      t: commit              => t: committed as commit 2
      vacuum                 => vacuum removed 0 versions and kept 7
      old: read s1           => old: s1 finished anm=61 bob=64
      old: commit            => old: committed, with nothing to write
      vacuum                 => vacuum removed 2 versions and kept 5
      """)
    expect stored_scripts() == "s1 finished ann=61 bob=64; s2 unfinished anm=30"
  })
}

test "a reassignment needs a mark to move, and another marker to move it to" {
  with_tool(() => {
    commit_steps(mistyped)
    commit_steps(["reassign s1 anm ann", "reassign s2 anm ann"])
    expect_dialogue(1, """
      t: begin               => t: began after commit 2
      t: reassign s1 anm cat => t: refused: that marker has no mark on the script
      t: reassign s9 ann bob => t: refused: that marker has no mark on the script
      t: reassign s1 cat cat => t: refused: that marker has no mark on the script
      t: reassign s2 ann ANN => t: refused: those are the same marker
      t: list                => t: 2 scripts
                             => t: s1 finished ann=61 bob=64
                             => t: s2 unfinished ann=30
      t: commit              => t: committed, with nothing to write
      """)
  })
}

test "a reassignment leaves a finished script two markers, and a refusal keeps its decision" {
  with_tool(() => {
    commit_steps(finished)
    expect_dialogue(1, """
      t: begin               => t: began after commit 1
      t: decide s1 cat 62    => t: decided on ann=61 bob=64
      t: reassign s1 ann bob => t: refused: a finished script has to keep marks from two different markers
      t: reassign s1 ann ann => t: refused: those are the same marker
      t: result s1           => t: s1 decided 62 by cat
      t: commit              => t: committed as commit 2
      """)
  })
}

test "a reassignment cancels the decision, and moving the mark back doesn't revive it" {
  with_tool(() => {
    commit_steps(finished)
    expect_dialogue(0, """
      t: begin               => t: began after commit 1
      t: decide s1 cat 62    => t: decided on ann=61 bob=64
      t: reassign s1 ann cat => t: reassigned 61; cancelled cat's decision of 62
      t: reassign s1 cat ann => t: reassigned 61
      t: result s1           => t: s1 disputed ann=61 bob=64
      t: mark s1 dev 64      => t: marked
      t: decide s1 cat 63    => t: decided on ann=61 bob=64 dev=64
      t: reassign s1 dev bob => t: reassigned 64, in place of 64; cancelled cat's decision of 63
      t: commit              => t: committed as commit 2
      """)
    expect stored_results() == "1 script, tolerance 0; s1 disputed ann=61 bob=64"
  })
}

test "a reassignment is aborted if either of its marks was changed first" {
  with_tool(() => {
    commit_steps(["mark s2 ann 30", "mark s3 eve 0"])
    expect_dialogue(1, """
      a: begin               => a: began after commit 1
      b: begin               => b: began after commit 1
      c: begin               => c: began after commit 1
      a: reassign s2 ann bob => a: reassigned 30
      b: reassign s3 eve fay => b: reassigned 0
      c: mark s2 ann 35      => c: marked, in place of 30
      c: mark s3 fay 9       => c: marked
      c: commit              => c: committed as commit 2
      a: commit              => a: aborted: write conflict: `reassign s2 ann bob` changes a record that was changed first, because commit 2 set ann's mark for s2 to 35
      b: commit              => b: aborted: write conflict: `reassign s3 eve fay` changes a record that was changed first, because commit 2 set fay's mark for s3 to 9
      """)
    expect stored_scripts() == "s2 unfinished ann=35; s3 unfinished eve=0 fay=9"
  })
}

test "a reassignment aborts later changes to its two marks, and gets along with others" {
  with_tool(() => {
    commit_steps(["mark s2 ann 35"])
    expect_dialogue(1, """
      a: begin               => a: began after commit 1
      b: begin               => b: began after commit 1
      c: begin               => c: began after commit 1
      d: begin               => d: began after commit 1
      a: reassign s2 ann bob => a: reassigned 35
      b: mark s2 ann 36      => b: marked, in place of 35
      c: mark s2 bob 40      => c: marked
      d: mark s2 cat 33      => d: marked
      d: commit              => d: committed as commit 2
      a: commit              => a: committed as commit 3
      b: commit              => b: aborted: write conflict: `mark s2 ann 36` changes a record that was changed first, because commit 3 withdrew ann's mark for s2
      c: commit              => c: aborted: write conflict: `mark s2 bob 40` changes a record that was changed first, because commit 3 set bob's mark for s2 to 35
      """)
    expect stored_scripts() == "s2 unfinished bob=35 cat=33"
  })
}

test "a reassignment to a name with an invisible character ends the run" {
  with_tool(() => {
    commit_steps(["mark s2 bob 35"])
    expect run_lines("t: begin\nt: read s2\nt: reassign s2 bob de\u{200b}v\n") == CommandResult {
      exit_code: 2,
      stdout: "t: began after commit 1\nt: s2 unfinished bob=35\n",
      stderr: "marks: line 3: a marker's name has an invisible character\n",
    }
  })
}

test "a reassignment that lacks a name ends the run, which shows its form" {
  with_tool(() => {
    short = run_lines("t: begin\nt: reassign s2 bob\n")
    expect short.exit_code == 2 and short.stdout == "t: began after commit 0\n"
    expect short.stderr.starts_with("marks: line 2: ")
      and short.stderr.contains("reassign SCRIPT FROM TO")
  })
}
