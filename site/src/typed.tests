test "a name is trimmed, and has 1 to 30 characters" {
  expect read_name("\u{a0} Ann Bell\t") == "Ann Bell"
  expect read_name("e\u{301}".repeat(30)) == "é".repeat(30)
  expect read_name(" ") is none and read_name("x".repeat(31)) is none
}

test "an average is a whole number from 0 to 300" {
  expect read_average("0") == 0 and read_average(" 300 ") == 300
  expect read_average(each("", "301", "-1", "160.5", "1e2", "99999999999999999999")) is none
}
