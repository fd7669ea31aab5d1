import ./helpers { bylaws }

type Clerk { app: App, session: ui.Session = ui.Session.new((80, 24)) }

fn clerk_with(lines: [Str]) -> Clerk { Clerk { app: App.new(bylaws(lines)) } }

// Types the keys, and returns the text on the screen.
fn Clerk.press(edit self, keys: Str) -> ignorable Text {
  @session.send_keys(keys, uses_alt: false)
  @session.render((edit provider) => with ui.View = edit provider { show(edit @app) }).text()
}

// The text with every finished change, on one line.
fn Clerk.text(self) -> Text {
  fair_copy.numbered_text(fair_copy.lines_of(@app.document.value)).words().list().join(" ")
}

const up = "\x1b[A"
const down = "\x1b[B"
const escape = "\x1b"

test "clauses are typed at each level" {
  var clerk = clerk_with([])
  expect clerk.press("").contains("Press s to write the first section.")
  expect clerk.press("u").contains("has to begin with a section")
  screen = clerk.press("sMeetings\ruMeet\rpin May\rsSee section 1(1)(a).\r")
  expect clerk.text() == "1. Meetings (1) Meet (a) in May 2. See section 1(1)(a)."
  expect screen.contains("Refers to  1(1)(a)") and not screen.contains("has to begin")
  expect clerk.press(up).contains("Cited by   2")
}

test "a new clause is typed by the numbers on the screen" {
  var clerk = clerk_with(["s One", "s See section 1."])
  expect clerk.press("i").contains("3.   See section 2.")
  clerk.press("Despite section 3.\r")
  expect clerk.text() == "1. Despite section 3. 2. One 3. See section 2."
}

test "Esc drops what was typed, and a blank clause is refused" {
  var clerk = clerk_with(["s One", "s Two"])
  expect clerk.press("s \r").contains("needs some words")
  clerk.press("New{escape}")
  clerk.press("\r more{escape}")
  expect clerk.text() == "1. One 2. Two" and clerk.app.lines.size == 2
}

test "the list can be scrolled while typing" {
  var clerk = clerk_with(["s One", "s Two"])
  clerk.press("\r and{down}")
  expect clerk.app.selected == 1
  clerk.press(" more\r")
  expect clerk.text() == "1. One and more 2. Two"
}

test "a reference to nothing is flagged" {
  screen = clerk_with([]).press("sSee section 9.\r")
  expect screen.contains("See section [9 not found].") and screen.contains("1 clause flagged")
}
