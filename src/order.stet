// The order in which the suite fails, read from a file with one test's name on each line.
import system

// The victim is the test that fails. Elsewhere an earlier test is known by its position in
// `earlier`, since a name may be listed twice.
pub data Order { earlier: List<Text>, victim: Text }

pub table OrderError | message: Str {
  empty              | "the order lists no tests"
  has_nul            | "the order has a NUL byte in it, which no test's name can have"
  victim_not_listed  | "the order doesn't list the test that --victim names"
}

// The victim is the last test with the name `victim`, or else the last of all.
pub fn parse(contents: [u8], victim: Text?) -> Order {
  if contents.has(0) { fail OrderError.has_nul }
  text = system.decode_file_name(contents)
  names: List<Text> = text.lines().filter(line => not line.is_blank()).map(line => copy line)
  if names.is_empty() { fail OrderError.empty }

  at = names.find_last_where(name => victim is none or victim == name)
    else fail OrderError.victim_not_listed
  Order { earlier: copy names[..at], victim: names[at] }
}

test "the last test is the victim, and blank lines are skipped" {
  expect parse("a\r\n\n  \nb c\nd", none) == Order { earlier: ["a", "b c"], victim: "d" }
  expect parse("a\n", none) == Order { earlier: [], victim: "a" }
}

test "tests after a named victim are left out" {
  expect parse("a\nb\nc\nb\nd\n", "b") == Order { earlier: ["a", "b", "c"], victim: "b" }
}

test "an order that can't be used is refused" {
  expect parse("\n\n", none) fails OrderError.empty
  expect parse([97, 0, 98], none) fails OrderError.has_nul
  expect parse("a\nb\n", "c") fails OrderError.victim_not_listed
}
