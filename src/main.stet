// marks [FILE]
//
// Runs the lines of FILE, or of standard input, and answers each one as it arrives.
import cli
import io
import system
import ./commands { BadLine }
import ./engines { Misuse }
import ./replies { Reply }
import ./sessions { Session }

// Runs interleaved transactions on a store of exam marks.
data Options {
  file: cli.File?,  // the lines to run, in place of standard input
}

Options is cli.Cli { file as "FILE" }

// What ends a run early. Each case holds the message for the user.
type Failure = bad_input(Text) | output_failed(Text)

fn print(reply: Reply) {
  io.write_stdout(reply.lines().join("\n") + "\n") catch e {
    fail Failure.output_failed("the output was lost: {e}")
  }
}

// A line that makes no sense ends the run. If it were skipped, its transaction could go on to
// commit without it.
fn run_line(edit session: Session, line: [u8], line_number: Int) -> Reply? {
  {
    session.run(try commands.parse(line))
  } catch e {
    fail match e {
      BadLine(problem) => Failure.bad_input("line {line_number}: {problem.message}")
      Misuse(problem) => Failure.bad_input("line {line_number}: {problem.message}")
    }
  }
}

// Returns whether everything that the input asked for was done.
fn run(options: Options) -> Bool {
  var input = io.reader_or_stdin(options.file?.path()) catch e { fail Failure.bad_input("{e}") }
  var session = Session(), line_number = 0, is_all_done = true
  loop {
    next = input.read_line() catch e { fail Failure.bad_input("{e}") }
    line = next else break
    line_number += 1
    reply = run_line(edit session, line, line_number) else continue
    print(reply)
    if reply.is_setback() { is_all_done = false }
  }

  left_open = session.close()
  for reply in left_open { print(reply) }
  is_all_done and left_open.is_empty()
}

fn report(exit_code: u8, message: Str) -> u8 {
  io.report(exit_code, "marks: {system.unquoted_line(message)}")
}

fn main() -> u8 {
  options = cli.read<Options>("marks") catch e { return cli.report(e) }
  is_all_done = run(options) catch failure {
    return match failure {
      :bad_input(message) => report(2, message)
      :output_failed(message) => report(3, message)
    }
  }

  if is_all_done { 0 } else { 1 }
}
