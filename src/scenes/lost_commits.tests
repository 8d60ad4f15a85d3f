// A log that ends before the last commit that marks.sync has as confirmed.
import server/scenarios { becomes_true, power_loss, remove_file, run_command, write_file }
import ../main { with_tool }
import ./runs {
  after_first, after_second, expect_loss_refused, finishing_commits, first_commit, run_lines,
  second_commit, start_run, stored_confirmation, stored_files, stored_log, stored_scripts,
}

with scenarios

type Happening = commit | vacuum | exit | kill
type Happenings = List<Happening> where it.size <= 8

// A copy of the log, and the last commit that had been reported when it was made.
data Backup { log: List<u8>, last_commit: Int }

// Makes a store, and returns a backup from each stage of its life.
fn live_through(happenings: Happenings) -> List<Backup> {
  var process = start_run("r: begin\nr: abort\n"), last_commit = 0
  var backups: List<Backup> = [Backup { log: stored_log(), last_commit }]
  for happening in happenings {
    if happening is :exit | :kill {
      if happening is :exit { process.close_input() } else { process.signal(:kill) }
      _ = process.wait_for_exit(1m)
      process = start_run("r: begin\nr: abort\n")
      continue
    }

    if happening is :commit { last_commit += 1 }
    input = if happening is :commit {
      finishing_commits(last_commit, last_commit)
    } else {
      "vacuum\n"
    }

    line_count = process.stdout().lines().size + input.lines().size
    process.type_text(input)
    expect becomes_true(1m, () => process.stdout().lines().size == line_count)
    backups.push(Backup { log: stored_log(), last_commit })
  }

  process.signal(:kill)
  _ = process.wait_for_exit(1m)
  backups
}

// Each number is a count of bytes from the end.
type Mishap = cut(u8) | zeroed(u8) | flipped(u8)

fn Mishap.spoil(self, take log: List<u8>) -> List<u8> {
  size = log.size
  match self {
    :cut(count) => log.truncate(size - Int(count) % size)
    :zeroed(count) => for at in size - Int(count) % size..size { log[at] = 0 }
    :flipped(count) => log[size - 1 - Int(count) % size] ^= 1
  }

  log
}

test "a store that has lost confirmed commits is refused, until marks.sync is removed" {
  set_time_limit(120s)
  with_tool(() => {
    _ = run_lines(finishing_commits(1, 100) + each("", "vacuum\n") + finishing_commits(101, 200))
    copy_at_200 = stored_log()
    _ = run_lines(finishing_commits(201, 220))
    inside_221 = stored_log().size + 20
    _ = run_lines(finishing_commits(221, 300))
    (whole, confirmation) = (stored_log(), stored_confirmation())
    zeroed = whole[..inside_221] + List.filled(whole.size - inside_221, u8(0))
    var flipped = copy whole
    flipped[whole.size - 1] ^= 1
    cut = copy whole[..copy_at_200.size]
    for (log, last_commit) in [(zeroed, 220), (flipped, 299), (cut, 200), (copy_at_200, 200)] {
      write_file("db/marks.log", log)
      write_file("db/marks.sync", confirmation)
      expect_loss_refused(last_commit, 300)

      remove_file("db/marks.sync")
      result = run_command("db list")
      expect result.stdout.starts_with("t: began after commit {last_commit}\n")
      expect result.stderr.contains("discarded an incomplete commit") == (last_commit != 200)
    }
  })
}

test "whatever befalls the log, the store opens just if it has every confirmed commit" (
  happenings: Happenings,
  mishap: Mishap,
) {
  with_tool(() => {
    backups = live_through(happenings)
    newest = backups[backups.size - 1]
    for log in backups.map(backup => copy backup.log) + [mishap.spoil(newest.log)] {
      write_file("db/marks.log", log)
      found = stored_files()
      backup = backups.first_where(backup => backup.log == log) else {
        result = run_command("db list")
        expect result.exit_code == 3 and result.stdout == "" and stored_files() == found
        continue
      }

      if backup.last_commit < newest.last_commit {
        expect_loss_refused(backup.last_commit, newest.last_commit)
      } else {
        expect run_command("db list").stdout
          .starts_with("t: began after commit {newest.last_commit}\n")
      }
    }
  })
}

test "whenever a run is killed, a commit that was reported or opened can't be lost unnoticed" {
  with_tool(() => {
    _ = run_lines(first_commit)
    without_second = stored_log()
    _ = run_lines(finishing_commits(2, 2))
    (without_third, confirmation) = (stored_log(), stored_confirmation())

    // "?" is left by a kill.
    write_file("db/marks.sync", concat([each(".", "?"), confirmation[1..]]))
    input = each("", "vacuum\n") + finishing_commits(3, 3)
    stdout = simulate(only: [:crash], () => run_lines(input)).stdout
    is_third_confirmed = stdout.contains("committed as commit 3")
      or (each(false, true) and stored_scripts().contains("s3"))

    write_file("db/marks.log", if is_third_confirmed { without_third } else { without_second })
    found = stored_files()
    result = run_command("db list")
    expect result.exit_code == 3 and result.stderr.contains("was confirmed")
    expect stored_files() == found
  })
}

test "a store whose marks.sync has no number is protected from its next opening on" {
  with_tool(() => {
    _ = run_lines(first_commit)
    older = stored_log()
    _ = run_lines(second_commit)
    if each(none, some(""), some("."), some("?"), some("garbled 99 ".repeat(9))) is some(contents) {
      write_file("db/marks.sync", contents)
    } else {
      remove_file("db/marks.sync")
    }

    expect stored_scripts() == after_second
    if each(false, true) { power_loss() }
    write_file("db/marks.log", older)
    expect_loss_refused(1, 2)
  })
}

test "a backup of the whole folder opens, and so does a newer log beside its marks.sync" {
  with_tool(() => {
    _ = run_lines(first_commit)
    (log, confirmation) = (stored_log(), stored_confirmation())
    _ = run_lines(second_commit + each("", "vacuum\n"))
    newer = stored_log()
    write_file("db/marks.log", log)
    write_file("db/marks.sync", confirmation)
    expect stored_scripts() == after_first
    write_file("db/marks.log", newer)
    expect stored_scripts() == after_second
  })
}
