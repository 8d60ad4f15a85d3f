fn request_in(line: Str) -> Request? {
  if parse(line) is some(:for_transaction("t1", request)) { request } else { none }
}

test request_in {
  "t1: begin"                          => :begin
  "  t1:\tmark  S-1 ann 061 "          => on_script("S-1", :mark("ann", 61))
  "t1: mark s ann 9223372036854775807" => on_script("s", :mark("ann", Int.max_value()))
  "t1: withdraw s1 ann"                => on_script("s1", :withdraw("ann"))
  "t1: finish s1"                      => on_script("s1", :finish)
  "t1: read s1"                        => on_script("s1", :show)
  "t1: list"                           => :take_step(:list)
  "t1: commit"                         => :commit
  "t1: abort"                          => :abort
}

test "blank lines and comments are skipped" { expect parse(each("", " \t", "# t1: begin")) is none }

test "a marker's name has one spelling" {
  expect request_in("t1: withdraw s1 {each("Zoë", "ZOË", "zoe\u{308}", "zoë\u{a0}")}")
    == request_in("t1: withdraw s1 zoë")
}

test "a line that can't be understood says why" {
  expect parse([0xff]) fails :not_utf8
  expect parse("t1: read s\u{1b}1") fails :control_char
  expect parse(each("begin", "t1 begin", ": begin")) fails :unknown_command
  expect parse(each("t1:", "t1: mark s1 ann", "t1: commit now")) fails :unknown_request
  expect parse(
    "t1: mark s1 ann {each("-1", "+1", "6.5", "x", "9223372036854775808")}"
  ) fails :bad_score
}
