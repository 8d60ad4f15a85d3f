fn request_in(line: Str) -> Request? {
  if parse(line) is some(:for_transaction("t1", request)) { request } else { none }
}

test request_in {
  "t1: begin"                          => :begin
  "  t1:\tmark  S-1 ann 061 "          => on_script("S-1", :mark("ann", 61))
  "t1: mark s ann 9223372036854775807" => on_script("s", :mark("ann", Int.max_value()))
  "t1: withdraw s1 ann"                => on_script("s1", :withdraw("ann"))
  "t1: finish s1"                      => on_script("s1", :finish)
  "t1: read s1"                        => on_script("s1", :show)
  "t1: list"                           => :take_step(:list)
  "t1: tolerance 05"                   => :take_step(:set_tolerance(5))
  "t1: result s1"                      => on_script("s1", :show_result)
  "t1: results"                        => :take_step(:results(:all))
  "t1: disputes"                       => :take_step(:results(:disputed))
  "t1: commit"                         => :commit
  "t1: abort"                          => :abort
}

test "blank lines and comments are skipped" { expect parse(each("", " \t", "# t1: begin")) is none }

test "a marker's name has one spelling" {
  expect request_in("t1: withdraw s1 {each("Zoë", "ZOË", "zoe\u{308}", "zoë\u{a0}")}")
    == request_in("t1: withdraw s1 zoë")
}

// The marker that a mark under this name would count as, or none if the line is refused.
fn marker_given(typed: Str) -> Text? {
  request = request_in("t1: mark s1 {typed} 61") catch BadLine(_) { return none }
  if request is some(:take_step(:on_script(_, :mark(marker, _)))) { marker } else { none }
}

test "no character that can't be seen makes a second marker" {
  for unseen in chars_with(each("Default_Ignorable_Code_Point", "White_Space", "Cc")) {
    for typed in ["{unseen}", "{unseen}ann", "a{unseen}nn", "ann{unseen}"] {
      if marker_given(typed) is some(marker) { expect marker == "ann" }
    }
  }
}

test "a mark that was stored under a name with an invisible character can be withdrawn" {
  expect request_in("t1: withdraw s1 ann\u{200b}") == on_script("s1", :withdraw("ann\u{200b}"))
}

test "a marker's name may be in any alphabet" {
  name = each("o'neil-smith", "zoë", "анна", "李明", "علی", "अनिल", "m.042")
  expect marker_given(name) == name
}

test "a line that can't be understood says why" {
  expect parse([0xff]) fails :not_utf8
  expect parse("t1: read s\u{1b}1") fails :control_char
  expect parse(each("begin", "t1 begin", ": begin")) fails :unknown_command
  expect parse(each("t1:", "t1: mark s1 ann", "t1: commit now")) fails :unknown_request
  expect parse(
    "t1: mark s1 ann {each("-1", "+1", "6.5", "x", "9223372036854775808")}"
  ) fails :bad_score
  expect parse("t1: tolerance {each("-1", "6.5", "9223372036854775808")}") fails :bad_tolerance
}

test "a moderator's name follows the rules for a marker's" {
  expect request_in("t1: decide s1 {each("Zoë", "zoe\u{308}")} 55")
    == on_script("s1", :decide(Decision { moderator: "zoë", score: 55 }))
  expect parse("t1: decide s1 ann\u{200b} 55") fails :invisible_in_moderator
  expect parse("t1: decide s1 cat -1") fails :bad_score
}

test "a mark is reassigned from any name that can be withdrawn, to any that can mark" {
  expect request_in("t1: reassign S1 ANN\u{200b} Zoe\u{308}")
    == on_script("S1", :reassign("ann\u{200b}", "zoë"))
  expect parse("t1: reassign s1 bob ann\u{200b}") fails :invisible_in_marker
  expect parse(each("t1: reassign s1 ann", "t1: reassign s1 ann bob 61")) fails :unknown_request
}

test "a comment is skipped just if nothing in it would show on a later line" {
  breaks: List<Str> = ["\r", "\u{b}", "\u{c}", "\u{85}", "\u{2028}", "\u{2029}"]
  blanks = breaks + ["", " ", "\t", "\u{a0}", "\u{3000}"]
  pieces = blanks + ["vacuum", "#", "\u{1c}", "\u{200b}"]
  for before in blanks {
    for middle in pieces {
      for after in pieces {
        line = "{before}#{middle} {after}{before}"
        if breaks.has(middle) and not blanks.has(after) {
          expect parse(line) fails BadLine(_)
        } else {
          expect parse(line) is none
        }
      }
    }
  }
}

fn chars_with(property: Str) -> List<Char> {
  ranges = unicode.property_ranges(property) else panic("Unicode has this property")
  var chars = List<Char>()
  for range in ranges.chunks(2) {
    for code in range[0]..=range[1] {
      chars.push(Char.of(u32(code)) else panic("none of them is a surrogate"))
    }
  }

  chars
}

test "each format character that doesn't show, and each blank symbol, is like a zero-width space" {
  signs = chars_with("Prepended_Concatenation_Mark")  // These are the format characters that show.
  for sign in signs { expect marker_given("{sign}42") == "{sign}42" }

  for unseen in chars_with("Cf") + ['\u{2800}', '\u{1d159}'] {
    // Those that change the direction of text are refused on any line, as control characters.
    if signs.has(unseen) or unseen.is_unsafe_to_print() { continue }
    for name in ["{unseen}", "{unseen}ann", "a{unseen}nn", "ann{unseen}"] {
      expect parse("t1: mark s1 {name} 61") fails :invisible_in_marker
      expect parse("t1: reassign s1 bob {name}") fails :invisible_in_marker
      expect parse("t1: decide s1 {name} 61") fails :invisible_in_moderator
      expect request_in("t1: withdraw s1 {name}") == on_script("s1", :withdraw(name))
      expect request_in("t1: reassign s1 {name} bob") == on_script("s1", :reassign(name, "bob"))
    }
  }
}
