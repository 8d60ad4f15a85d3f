// marks STORE [FILE]
//
// Runs the lines of FILE, or of standard input, and answers each one as it arrives.
import cli
import io
import system
import ./commands { BadLine }
import ./engines { Misuse }
import ./frames { Damaged }
import ./journals { LostCommits, Recovered }
import ./replies { Reply }
import ./sessions { Session }

// Runs interleaved transactions on a store of exam marks.
data Options {
  store: cli.File,  // the store's folder, which is created if it's missing
  file: cli.File?,  // the lines to run, in place of standard input
}

Options is cli.Cli { store as "STORE", file as "FILE" }

// What ends a run early. Each case holds the message for the user.
type Failure = bad_input(Text) | store_failed(Text) | output_failed(Text)

fn print(reply: Reply) {
  io.write_stdout(reply.lines().join("\n") + "\n") catch e {
    fail Failure.output_failed("the output was lost: {e}")
  }
}

fn open_session(folder: Path) -> Session {
  recovered = journals.open(folder) catch e {
    fail Failure.store_failed(match e {
      io.Error(problem) if problem.reason is :busy => "the store is in use by another run"
      io.Error(problem) => "can't open the store: {problem}"
      Damaged(damage) =>
        "the store's file is damaged at byte {damage.offset}, and was left as it is"
      LostCommits(lost) =>
        "marks.log ends at commit {lost.last_commit}, but commit {lost.last_confirmed} was"
          + " confirmed; restore a newer copy, or remove marks.sync to go on without those commits"
    })
  }

  Recovered { journal, store, discarded_bytes } = take recovered
  if discarded_bytes > 0 {
    io.print_error(
      "marks: discarded an incomplete commit of {discarded_bytes.with_noun("byte", "bytes")}"
    )
  }

  Session(store, journal)
}

// A line that makes no sense ends the run. If it were skipped, its transaction could go on to
// commit without it.
fn run_line(edit session: Session, line: [u8], line_number: Int) -> Reply? {
  {
    session.run(try commands.parse(line))
  } catch e {
    fail match e {
      BadLine(problem) => Failure.bad_input("line {line_number}: {problem.message}")
      Misuse(problem) => Failure.bad_input("line {line_number}: {problem.message}")
      io.Error(problem) =>
        Failure.store_failed("line {line_number} may or may not have taken effect: {problem}")
    }
  }
}

// Returns whether everything that the input asked for was done.
fn run(options: Options) -> Bool {
  var input = io.reader_or_stdin(options.file?.path()) catch e { fail Failure.bad_input("{e}") }
  var session = open_session(options.store.path()), line_number = 0, is_all_done = true
  loop {
    next = input.read_line() catch e { fail Failure.bad_input("{e}") }
    line = next else break
    line_number += 1
    reply = run_line(edit session, line, line_number) else continue
    print(reply)
    if reply.is_setback() { is_all_done = false }
  }

  left_open = session.close()
  for reply in left_open { print(reply) }
  is_all_done and left_open.is_empty()
}

fn report(exit_code: u8, message: Str) -> u8 {
  io.report(exit_code, "marks: {system.unquoted_line(message)}")
}

fn main() -> u8 {
  options = cli.read<Options>("marks") catch e { return cli.report(e) }
  is_all_done = run(options) catch failure {
    return match failure {
      :bad_input(message) => report(2, message)
      :store_failed(message) | :output_failed(message) => report(3, message)
    }
  }

  if is_all_done { 0 } else { 1 }
}
