test "a flag reads back as the kind that was written, with its number" {
  (kind, number) = (each(Flag.all), each("4", "4A(2)", "(b)"))
  flag = kind.around("{number}{each("", " to 9")}")
  expect read_flag("see {flag} [now]", "see ".size) == flag
  expect Flag.of(flag) == kind and label_in_flag(flag)?.text == number
}

test "a bracket that isn't spelled as a flag is plain words" {
  words = each("[to come]", "[number unclear]", "[repealed]", "2 deleted]", "[2 deleted", "")
  expect Flag.of(words) is none and read_flag(words, 0) is none
}
