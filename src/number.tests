fn parsed(text: Str) -> Number { Number.read(text) else panic("{text} isn't a number") }

fn inserted(low: Str, high: Str) -> Text {
  (before, after) = (parsed(low), parsed(high))
  level = after.level()
  "{after.with_part(level, between(before.part(level), after.part(level)))}"
}

test "an insertion is numbered as in statutes" {
  expect inserted("4", "5") == "4A"
  expect inserted("4A", "5") == "4B"
  expect inserted("4A", "4B") == "4AA"
  expect inserted("4AA", "4B") == "4AB"
  expect inserted("4", "4A") == "4ZA"
  expect inserted("4ZA", "4A") == "4ZB"
  expect inserted("4A", "4AA") == "4AZA"
  expect inserted("4Y", "5") == "4YA"
  expect inserted("A1", "1") == "B1"
  expect inserted("4(2)", "4(3)") == "4(2A)"
  expect inserted("4", "4(1)") == "4(A1)"
  expect inserted("4(2)(a)", "4(2)(b)") == "4(2)(aa)"
  expect inserted("4", "4(a)") == "4(za)"
  expect inserted("4(z)", "4(z1)") == "4(z0a)"
}

test "paragraphs carry on after (z)" {
  labels = [1, 25, 26, 27, 60].map(whole => letters(Ordinal { whole }))
  expect labels == ["a", "y", "z", "z1", "z34"]
}

test "a number has one spelling" {
  text = each(
    "",
    "0",
    "04",
    "4a",
    "4Z",
    "4()",
    "4(2",
    "4)",
    "4(b)(2)",
    "4(2)(3)",
    "4(b)(c)",
    "4(A)",
    "(2)",
    "4(z0)",
    "4(a1)",
    "4(é)",
    "4(aé)",
    "99999999999999999999",
    "4(z9223372036854775807)",
  )
  expect Number.read(text) is none
}

test "a number reads back as it's written" (number: Number) {
  if number.section != absent { expect Number.read("{number}") == number }
}

test "there's always room for another insertion" (goes_up: List<Bool>) {
  var low = absent, high = Ordinal { whole: 1 }
  for is_up in goes_up + List.filled(60, true) + List.filled(60, false) {
    middle = between(low, high)
    expect low.is_before(middle) and middle.is_before(high)
    number = Number { section: middle, subsection: middle, paragraph: middle }
    expect Number.read("{number}") == number
    if is_up { low = middle } else { high = middle }
  }
}
