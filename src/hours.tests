test "reads hours as a clock time or a decimal" {
  expect read(each("1:30", "01:30:00", "1.5", "1.50")) == 90
  expect read(each("0:20", "0.33", "0.333333333333333")) == 20
  expect read("0") == 0
  expect read("1000000") == 60_000_000
}

test "a decimal goes to the nearest minute, and a half goes up" {
  expect read("0.34") == 20
  expect read("0.024") == 1
  expect read("0.025") == 2
}

test "refuses hours that could be misread" {
  expect read(each("", ".", "1:3", "1:60", ":30", "1:30:15", "-1", "1,5", "90m", "1.2.3")) is none
  expect read(each("1000000:01", "99999999999999999999", "99999999999999999999:00")) is none
}

test "hours read back as they're shown" (minutes: Minutes) { expect read(show(minutes)) == minutes }
