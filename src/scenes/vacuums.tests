// What a vacuum reclaims, and what it keeps.
import server/scenarios
import ../main { with_tool }
import ./runs {
  expect_dialogue, first_commit, run_lines, stored_log, stored_results, stored_scripts,
}

with scenarios

test "a vacuum spares an open snapshot's versions until it ends" {
  with_tool(() => {
    _ = run_lines(first_commit)
    expect_dialogue(0, """
      r: begin          => r: began after commit 1
      w: begin          => w: began after commit 1
      w: mark s1 ann 62 => w: marked, in place of 61
      w: commit         => w: committed as commit 2
      w: begin          => w: began after commit 2
      w: mark s1 ann 63 => w: marked, in place of 62
      w: commit         => w: committed as commit 3
      vacuum            => vacuum removed 1 version and kept 4
      r: read s1        => r: s1 finished ann=61 bob=64
      r: commit         => r: committed, with nothing to write
      """)
    size_before = stored_log().size
    expect run_lines("vacuum").stdout == "vacuum removed 1 version and kept 3\n"
    expect stored_log().size < size_before
    expect stored_scripts() == "s1 finished ann=63 bob=64"
  })
}

test "commit numbers aren't reused, even if a vacuum leaves nothing" {
  with_tool(() => {
    _ = run_lines("t: begin\nt: mark s1 ann 1\nt: withdraw s1 ann\nt: commit\nvacuum\n")
    expect run_lines(first_commit).stdout.ends_with("t: committed as commit 2\n")
  })
}

test "a base of several frames reads back, with little overhead for each script" {
  with_tool(() => {
    var input = "t: begin\n"
    for number in 0..1001 { input.add("t: mark s{number} ann {number}\n") }
    _ = run_lines(input + "t: commit\n")
    (scripts_before, size_before) = (stored_scripts(), stored_log().size)
    _ = run_lines("vacuum")
    expect stored_scripts() == scripts_before and scripts_before.count(";") == 1000
    expect stored_log().size < size_before * 3 / 2
  })
}

test "a vacuum treats decisions and the tolerance as marks" {
  with_tool(() => {
    expect_dialogue(0, """
      t: begin            => t: began after commit 0
      t: mark s1 ann 10   => t: marked
      t: mark s1 bob 20   => t: marked
      t: finish s1        => t: finished
      t: tolerance 3      => t: tolerance set, in place of 0
      t: decide s1 cat 12 => t: decided on ann=10 bob=20
      t: commit           => t: committed as commit 1
      old: begin          => old: began after commit 1
      t: begin            => t: began after commit 1
      t: tolerance 4      => t: tolerance set, in place of 3
      t: decide s1 dev 13 => t: decided on ann=10 bob=20, in place of cat's decision of 12
      t: commit           => t: committed as commit 2
      t: begin            => t: began after commit 2
      t: tolerance 9      => t: tolerance set, in place of 4
      t: mark s1 ann 11   => t: marked, in place of 10; cancelled dev's decision of 13
      t: commit           => t: committed as commit 3
      vacuum              => vacuum removed 2 versions and kept 8
      old: results        => old: 1 script, tolerance 3
                          => old: s1 decided 12 by cat
      old: commit         => old: committed, with nothing to write
      vacuum              => vacuum removed 4 versions and kept 4
      """)
    expect stored_results() == "1 script, tolerance 9; s1 agreed 16"
  })
}
