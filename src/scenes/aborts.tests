// Which transactions are aborted, and the reasons that they're given.
import server/scenarios
import ../main { with_tool }
import ./runs { expect_dialogue }

with scenarios

test "two moderators can't each withdraw one of three marks" {
  with_tool(() => expect_dialogue(1, """
    t: begin            => t: began after commit 0
    t: mark s1 ann 61   => t: marked
    t: mark s1 bob 64   => t: marked
    t: mark s1 cat 58   => t: marked
    t: finish s1        => t: finished
    t: commit           => t: committed as commit 1
    m1: begin           => m1: began after commit 1
    m2: begin           => m2: began after commit 1
    m1: withdraw s1 ann => m1: withdrew 61
    m2: withdraw s1 bob => m2: withdrew 64
    m1: commit          => m1: committed as commit 2
    m2: read s1         => m2: s1 finished ann=61 cat=58
    m2: commit          => m2: aborted: write skew: `withdraw s1 bob` would leave a finished script with fewer than two markers, because commit 2 withdrew ann's mark for s1
    m2: begin           => m2: began after commit 2
    m2: withdraw s1 bob => m2: refused: a finished script has to keep marks from two different markers
    m2: read s1         => m2: s1 finished bob=64 cat=58
    m2: commit          => m2: committed, with nothing to write
    """))
}

test "the other conflicts say why too" {
  with_tool(() => expect_dialogue(1, """
    a: begin          => a: began after commit 0
    b: begin          => b: began after commit 0
    c: begin          => c: began after commit 0
    b: mark s1 ann 2  => b: marked
    c: list           => c: 0 scripts
    c: mark s9 ann 3  => c: marked
    a: mark s1 ann 1  => a: marked
    a: mark s1 bob 1  => a: marked
    a: finish s1      => a: finished
    a: mark s2 ann 1  => a: marked
    a: commit         => a: committed as commit 1
    b: commit         => b: aborted: write conflict: `mark s1 ann 2` changes a record that was changed first, because commit 1 set ann's mark for s1 to 1
    c: commit         => c: aborted: stale read: `list` would now get a different answer, because commit 1 set ann's mark for s1 to 1 and commit 1 set bob's mark for s1 to 1 and commit 1 finished s1 and 1 more record changed
    """))
}

test "a commit that gives a mark and takes it away again isn't blamed for its withdrawal" {
  with_tool(() => expect_dialogue(1, """
    t: begin              => t: began after commit 0
    t: mark s ann 1       => t: marked
    t: commit             => t: committed as commit 1
    b: begin              => b: began after commit 1
    b: mark s ann 2       => b: marked, in place of 1
    c: begin              => c: began after commit 1
    c: mark s ann 4       => c: marked, in place of 1
    t: begin              => t: began after commit 1
    t: withdraw s ann     => t: withdrew 1
    t: commit             => t: committed as commit 2
    t: begin              => t: began after commit 2
    t: mark s ann 3       => t: marked
    t: withdraw s ann     => t: withdrew 3
    t: commit             => t: committed as commit 3
    b: commit             => b: aborted: write conflict: `mark s ann 2` changes a record that was changed first, because commit 2 withdrew ann's mark for s
    t: begin              => t: began after commit 3
    t: mark s ann 5       => t: marked
    t: reassign s ann bob => t: reassigned 5
    t: commit             => t: committed as commit 4
    vacuum                => vacuum removed 0 versions and kept 3
    c: commit             => c: aborted: write conflict: `mark s ann 4` changes a record that was changed first, because commit 2 withdrew ann's mark for s
    vacuum                => vacuum removed 2 versions and kept 1
    """))
}

test "a commit that decides and cancels again isn't blamed for an earlier cancelling" {
  with_tool(() => expect_dialogue(1, """
    t: begin           => t: began after commit 0
    t: mark s ann 10   => t: marked
    t: mark s bob 90   => t: marked
    t: finish s        => t: finished
    t: decide s cat 50 => t: decided on ann=10 bob=90
    t: commit          => t: committed as commit 1
    b: begin           => b: began after commit 1
    b: mark s bob 80   => b: marked, in place of 90; cancelled cat's decision of 50
    t: begin           => t: began after commit 1
    t: mark s ann 20   => t: marked, in place of 10; cancelled cat's decision of 50
    t: commit          => t: committed as commit 2
    t: begin           => t: began after commit 2
    t: decide s dev 60 => t: decided on ann=20 bob=90
    t: mark s ann 30   => t: marked, in place of 20; cancelled dev's decision of 60
    t: commit          => t: committed as commit 3
    b: commit          => b: aborted: write conflict: `mark s bob 80` changes a record that was changed first, because commit 2 cancelled the decision on s
    vacuum             => vacuum removed 4 versions and kept 3
    """))
}

// Each of these four is one run, on the store that the one before it left.
fn expect_blame_for_write_skew() {
  expect_dialogue(1, """
    t: begin            => t: began after commit 0
    t: mark s1 ann 61   => t: marked
    t: mark s1 bob 64   => t: marked
    t: mark s1 cat 58   => t: marked
    t: finish s1        => t: finished
    t: mark s2 ann 40   => t: marked
    t: mark s2 bob 42   => t: marked
    t: commit           => t: committed as commit 1
    m1: begin           => m1: began after commit 1
    m2: begin           => m2: began after commit 1
    f: begin            => f: began after commit 1
    m1: withdraw s1 ann => m1: withdrew 61
    m1: mark s1 cat 59  => m1: marked, in place of 58
    m1: withdraw s2 bob => m1: withdrew 42
    m2: read s1         => m2: s1 finished ann=61 bob=64 cat=58
    m2: withdraw s1 bob => m2: withdrew 64
    f: finish s2        => f: finished
    m1: commit          => m1: committed as commit 2
    m2: commit          => m2: aborted: write skew: `withdraw s1 bob` would leave a finished script with fewer than two markers, because commit 2 withdrew ann's mark for s1
    f: commit           => f: aborted: write skew: `finish s2` would leave a finished script with fewer than two markers, because commit 2 withdrew bob's mark for s2
    """)
}

fn expect_blame_for_stale_reads() {
  expect_dialogue(1, """
    a: begin          => a: began after commit 2
    b: begin          => b: began after commit 2
    c: begin          => c: began after commit 2
    a: list           => a: 2 scripts
                      => a: s1 finished bob=64 cat=59
                      => a: s2 unfinished ann=40
    a: mark s9 ann 1  => a: marked
    b: finish s2      => b: refused: a script needs marks from two different markers to be finished
    b: mark s8 ann 1  => b: marked
    c: read s2        => c: s2 unfinished ann=40
    t: begin          => t: began after commit 2
    t: mark s3 dev 7  => t: marked
    t: mark s2 ann 41 => t: marked, in place of 40
    t: commit         => t: committed as commit 3
    t: begin          => t: began after commit 3
    t: mark s2 cat 50 => t: marked
    t: mark s1 bob 65 => t: marked, in place of 64
    t: mark s4 dev 8  => t: marked
    t: commit         => t: committed as commit 4
    a: commit         => a: aborted: stale read: `list` would now get a different answer, because commit 3 set ann's mark for s2 to 41 and commit 3 set dev's mark for s3 to 7 and commit 4 set bob's mark for s1 to 65 and 2 more records changed
    b: commit         => b: aborted: stale read: `finish s2` would now get a different answer, because commit 4 set cat's mark for s2 to 50
    c: commit         => c: committed, with nothing to write
    """)
}

fn expect_blame_for_reassignments() {
  expect_dialogue(1, """
    t: begin               => t: began after commit 4
    t: decide s1 dev 62    => t: decided on bob=65 cat=59
    t: reassign s1 bob cat => t: refused: a finished script has to keep marks from two different markers
    t: reassign s1 bob dev => t: reassigned 65; cancelled dev's decision of 62
    t: decide s1 bob 60    => t: decided on cat=59 dev=65
    t: commit              => t: committed as commit 5
    a: begin               => a: began after commit 5
    b: begin               => b: began after commit 5
    a: reassign s2 ann cat => a: reassigned 41, in place of 50
    b: reassign s2 ann eve => b: reassigned 41
    t: begin               => t: began after commit 5
    t: finish s2           => t: finished
    t: commit              => t: committed as commit 6
    a: commit              => a: aborted: write skew: `reassign s2 ann cat` would leave a finished script with fewer than two markers, because commit 6 finished s2
    t: begin               => t: began after commit 6
    t: reassign s2 cat eve => t: reassigned 50
    t: commit              => t: committed as commit 7
    b: commit              => b: aborted: write conflict: `reassign s2 ann eve` changes a record that was changed first, because commit 7 set eve's mark for s2 to 50
    """)
}

fn expect_blame_for_stale_results() {
  expect_dialogue(1, """
    a: begin          => a: began after commit 7
    b: begin          => b: began after commit 7
    c: begin          => c: began after commit 7
    d: begin          => d: began after commit 7
    a: result s2      => a: s2 disputed ann=41 eve=50
    a: mark s9 ann 1  => a: marked
    b: result s2      => b: s2 disputed ann=41 eve=50
    b: mark s9 bob 1  => b: marked
    c: result s1      => c: s1 decided 60 by bob
    c: mark s9 cat 1  => c: marked
    d: disputes       => d: 1 script, tolerance 0
                      => d: s2 disputed ann=41 eve=50
    d: mark s9 dev 1  => d: marked
    t: begin          => t: began after commit 7
    t: tolerance 2    => t: tolerance set, in place of 0
    t: mark s2 ann 45 => t: marked, in place of 41
    t: commit         => t: committed as commit 8
    a: commit         => a: aborted: stale read: `result s2` would now get a different answer, because commit 8 set ann's mark for s2 to 45
    t: begin          => t: began after commit 8
    t: tolerance 5    => t: tolerance set, in place of 2
    t: mark s1 cat 10 => t: marked, in place of 59; cancelled bob's decision of 60
    t: commit         => t: committed as commit 9
    b: commit         => b: aborted: stale read: `result s2` would now get a different answer, because commit 8 set ann's mark for s2 to 45 and commit 9 set the tolerance to 5
    c: commit         => c: aborted: stale read: `result s1` would now get a different answer, because commit 9 cancelled the decision on s1
    d: commit         => d: aborted: stale read: `disputes` would now get a different answer, because commit 8 set ann's mark for s2 to 45 and commit 9 set cat's mark for s1 to 10 and commit 9 cancelled the decision on s1 and 1 more record changed
    """)
}

test "each abort blames just the changes that bear on its step, from run to run" {
  with_tool(() => {
    expect_blame_for_write_skew()
    expect_blame_for_stale_reads()
    expect_blame_for_reassignments()
    expect_blame_for_stale_results()
  })
}
