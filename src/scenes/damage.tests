// Files that are damaged or missing when a run begins.
import server/scenarios { CommandResult, read_file_bytes, remove_file, run_command, write_file }
import ../main { with_tool }
import ./runs {
  after_first, expect_dialogue, first_commit, run_lines, second_commit, stored_confirmation,
  stored_files, stored_log, stored_scripts,
}

with scenarios

test "a damaged store is refused, and left as it is" {
  with_tool(() => {
    _ = run_lines("")
    first_frame = stored_log().size
    _ = run_lines(first_commit + second_commit)
    var damaged = stored_log()
    damaged[first_frame + 20] ^= 1
    write_file("db/marks.log", damaged)
    expect run_lines(first_commit) == CommandResult {
      exit_code: 3,
      stderr: "marks: the store's file is damaged at byte {first_frame}, and was left as it is\n",
    }

    expect stored_log() == damaged
  })
}

test "a vacuumed file that has been cut short is damaged, and not just torn" {
  with_tool(() => {
    _ = run_lines(first_commit + "vacuum\n")
    whole = stored_log()
    for size in 0..whole.size {
      write_file("db/marks.log", whole[..size])
      result = run_lines("")
      expect result.exit_code == 3 and result.stderr.contains("damaged")
    }
  })
}

test "a log that has lost or gained bytes in the middle is refused as damaged" {
  set_time_limit(120s)
  with_tool(() => {
    var input = ""
    for number in 1..=1000 { input.add("t: begin\nt: mark s{number} ann 61\nt: commit\n") }
    _ = run_lines(input)
    (whole, confirmation) = (stored_log(), stored_confirmation())
    for log in [
      whole[..4096] + whole[8192..],
      whole[..4096] + whole[4097..],
      concat([whole[..4096], "x", whole[4096..]]),
    ] {
      write_file("db/marks.log", log)
      write_file("db/marks.sync", confirmation)
      for has_confirmation in [true, false] {
        if not has_confirmation { remove_file("db/marks.sync") }
        found = stored_files()
        expect run_command("db list") == CommandResult {
          exit_code: 3,
          stderr: "marks: the store's file is damaged at byte 4067, and was left as it is\n",
        }

        expect stored_files() == found
      }
    }
  })
}

test "a store whose log has gone missing isn't taken for a new one" {
  with_tool(() => {
    _ = run_lines(first_commit)
    remove_file("db/marks.log")
    expect run_lines(second_commit) == CommandResult {
      exit_code: 3,
      stderr: "marks: can't open the store: \"db/marks.log\": no such file or folder\n",
    }

    expect read_file_bytes("db/marks.log") is none
  })
}

test "a store that has lost either file, or its contents, opens whole or not at all" {
  with_tool(() => {
    _ = run_lines(first_commit + each("", "vacuum\n"))
    write_file("db/marks.sync", each(".", "?"))
    name = each("db/marks.log", "db/marks.sync")
    if each(none, some(""), some("something else")) is some(contents) {
      write_file(name, contents)
    } else {
      remove_file(name)
    }

    if name == "db/marks.log" {
      expect run_lines("").exit_code == 3
    } else {
      expect stored_scripts() == after_first
    }
  })
}

test "a store opens across runs with a garbled, empty or older marks.sync" {
  with_tool(() => {
    expect_dialogue(0, """
      t: begin          => t: began after commit 0
      t: mark s1 ann 61 => t: marked
      t: mark s1 bob 64 => t: marked
      t: finish s1      => t: finished
      t: commit         => t: committed as commit 1
      t: begin          => t: began after commit 1
      t: mark s1 ann 62 => t: marked, in place of 61
      t: commit         => t: committed as commit 2
      """)

    expect_dialogue(0, """
      vacuum => vacuum removed 1 version and kept 3
      """)

    expect_dialogue(0, """
      t: begin          => t: began after commit 2
      t: read s1        => t: s1 finished ann=62 bob=64
      t: mark s2 ann 40 => t: marked
      t: commit         => t: committed as commit 3
      """)

    write_file("db/marks.sync", "garbled 99999999 garbled 99999999\n")
    expect_dialogue(0, """
      t: begin  => t: began after commit 3
      t: list   => t: 2 scripts
                => t: s1 finished ann=62 bob=64
                => t: s2 unfinished ann=40
      t: commit => t: committed, with nothing to write
      """)

    write_file("db/marks.sync", "")
    expect_dialogue(0, """
      t: begin                           => t: began after commit 3
      t: mark s2 bob 9223372036854775807 => t: marked
      t: commit                          => t: committed as commit 4
      """)

    write_file("db/marks.sync", ".")
    expect_dialogue(0, """
      t: begin   => t: began after commit 4
      t: read s2 => t: s2 unfinished ann=40 bob=9223372036854775807
      t: commit  => t: committed, with nothing to write
      """)
  })
}

test "an emptied log isn't taken for a new store" {
  with_tool(() => {
    _ = run_lines(first_commit)
    write_file("db/marks.log", "")
    emptied = run_lines("t: begin\nt: commit\n")
    expect emptied.exit_code == 3 and emptied.stdout == ""
  })
}

test "nor is a folder that has just an older marks.sync" {
  with_tool(() => {
    write_file("other/marks.sync", ".")
    missing = run_command("other", input: "t: begin\nt: commit\n")
    expect missing.exit_code == 3 and missing.stdout == "" and missing.stderr.contains("marks.log")
  })
}
