// Reads one line of input.
import unicode
import ./history { Score }
import ./scripts { Decision }
import ./steps { Action, Step }

pub type Command = for_transaction(name: Text, request: Request) | vacuum
pub type Request = begin | take_step(Step) | commit | abort

pub table BadLine        | message: Str {
  not_utf8               | "the line isn't UTF-8"
  control_char           | "the line has a control character"
  break_in_comment       | "a comment goes on after a line break; end each line with LF or CR LF"
  invisible_in_marker    | "a marker's name has an invisible character"
  invisible_in_moderator | "a moderator's name has an invisible character"
  unknown_command        | "expected `vacuum`, or a transaction's name and a colon, as in `t1: begin`"
  unknown_request        | "expected begin, mark SCRIPT MARKER SCORE, withdraw SCRIPT MARKER, reassign SCRIPT FROM TO, finish SCRIPT, read SCRIPT, list, tolerance N, decide SCRIPT MODERATOR SCORE, result SCRIPT, results, disputes, commit or abort"
  bad_score              | "a score is a whole number from 0 to 9223372036854775807"
  bad_tolerance          | "the tolerance is a whole number from 0 to 9223372036854775807"
}

// Returns none for a blank line or a comment.
pub fn parse(line: [u8]) -> Command? {
  text = line.utf8() else fail BadLine.not_utf8
  words = unicode.words(text)
  first = try words.first()
  if first.starts_with("#") {
    // What follows a break looks like a line of its own, so it mustn't be skipped too.
    if unicode.trim(text).chars.any(is_line_break) { fail BadLine.break_in_comment }
    return none
  }

  if words.any(word => word.char_list().any(c => c.is_unsafe_to_print())) {
    fail BadLine.control_char
  }

  if words is ["vacuum"] { return :vacuum }
  name = first.strip_suffix(":") else fail BadLine.unknown_command
  if name.is_empty() { fail BadLine.unknown_command }
  :for_transaction(name, parse_request(words[1..]))
}

fn is_line_break(c: Char) -> Bool {
  c is '\r' | '\u{b}' | '\u{c}' | '\u{85}' | '\u{2028}' | '\u{2029}'
}

fn parse_request(words: [Str]) -> Request {
  match words {
    ["begin"] => :begin
    ["mark", script, marker, score] => {
      // Such a name would pass for another marker's. `withdraw` takes it, as a store may have one.
      if has_invisible_char(marker) { fail BadLine.invisible_in_marker }
      on_script(script, :mark(person_name(marker), parse_score(score)))
    }
    ["withdraw", script, marker] => on_script(script, :withdraw(person_name(marker)))
    ["reassign", script, from, to] => {
      if has_invisible_char(to) { fail BadLine.invisible_in_marker }
      on_script(script, :reassign(person_name(from), person_name(to)))
    }
    ["finish", script] => on_script(script, :finish)
    ["read", script] => on_script(script, :show)
    ["list"] => :take_step(:list)
    ["tolerance", digits] => {
      tolerance = parse_score(digits) catch :bad_score { fail BadLine.bad_tolerance }
      :take_step(:set_tolerance(tolerance))
    }
    ["decide", script, moderator, score] => {
      if has_invisible_char(moderator) { fail BadLine.invisible_in_moderator }
      decision = Decision { moderator: person_name(moderator), score: parse_score(score) }
      on_script(script, :decide(decision))
    }
    ["result", script] => on_script(script, :show_result)
    ["results"] => :take_step(:results(:all))
    ["disputes"] => :take_step(:results(:disputed))
    ["commit"] => :commit
    ["abort"] => :abort
    else => fail BadLine.unknown_request
  }
}

fn on_script(script: Str, take action: Action) -> Request { :take_step(:on_script(script, action)) }

fn has_invisible_char(name: Str) -> Bool { name.chars.any(is_invisible) }

fn is_invisible(c: Char) -> Bool {
  match c {
    '\u{2800}' | '\u{1d159}' => true  // the blank Braille pattern and the null notehead
    '\u{fff9}'..='\u{fffb}' | '\u{13430}'..='\u{1343f}' => true  // format characters
    else => unicode.is_default_ignorable(c)
  }
}

// Each name has one spelling, or one person could count as two markers, or moderate their own mark.
fn person_name(typed: Str) -> Text { unicode.name_key(typed) }

fn parse_score(digits: Str) -> Score {
  number = digits.parse_digits(10) else fail BadLine.bad_score
  Score.of(number) else fail BadLine.bad_score
}
