// How a clear short number such as (1) follows its clause, at the keys.
import system { FakeDisk }
import ./clerk { clerk_bringing_in, clerk_with }
import ./key_codes { down }
import ./sample { Sample, draft_citing }

with Fs, Disk, FileInfo, FileControl = FakeDisk.new()

test "a short number that's clear, or has been settled, follows its clause" {
  (typed, shown, cites) = each(
    (
      "Give notice under subsection (1) of any change.",
      "Give notice under subsection (2) of any change.",
      "3(2)",
    ),
    (
      "Act under subsection (1) in accordance with section 2.",
      "Act under subsection (2) in accordance with section 2.",
      "3(2), 2",
    ),
    (
      "See subsection (1) or subsection (2) of this section.",
      "See subsection (2) or subsection (3) of this section.",
      "3(2), 3(3)",
    ),
    (
      "See subsection (1) or (2) of section 2.",
      "See subsection (1) or (2) of section 2.",
      "2(1), 2(2)",
    ),
    (
      `Act under subsection (1)\ of a notice under section 2.`,
      "Act under subsection (2) of a notice under section 2.",
      "3(2), 2",
    ),
  )
  var sample = draft_citing(typed)
  sample.add_subsection()
  sample.expect_to_keep(shown, cites)
}

test "a renumbering still says whose subsection it is" {
  var sample = draft_citing("Despite section 2, subsection (1) of section 3 applies.")
  sample.add_section()
  shown = "Despite section 3, subsection 4(1) applies."
  expect sample.seen() == (shown, "3, 4(1)")

  other = Sample { clerk: clerk_bringing_in(sample.clerk.exported(), folder: "other") }
  expect other.seen() == sample.seen() and other.clerk.app.flagged_count() == 0
  sample.expect_to_keep(shown, "3, 4(1)")
}

test "the number in of this section 3 follows the citing section" {
  var sample = draft_citing("Subsection (1) of this section 3 applies.")
  expect sample.seen() == ("Subsection (1) of this section 3 applies.", "3(1)")
  if each(true, false) {
    sample.add_section()
    sample.expect_to_keep("Subsection (1) of this section 4 applies.", "4(1)")
  } else {
    sample.move_it()
    sample.expect_to_keep("Subsection 3(1) applies.", "3(1)")
  }
}

test "the number in of this subsection (2) follows the citing subsection" {
  var sample = draft_citing("Paragraph (a) of this subsection (2) applies.")
  sample.add_subsection()
  sample.expect_to_keep("Paragraph (a) of this subsection (3) applies.", "3(3)(a)")
}

test "the words that settled a short number stay when it's renumbered" {
  words = "Despite section 2, subsection (1) of this section applies."
  var clerk = clerk_with(["s A", "s B", "s C", "u D", "u {words}"])
  clerk.press("{down.repeat(3)}iNew\r")
  expect clerk.app.lines[5].words() == "Despite section 2, subsection (2) of this section applies."

  clerk.press("{down.repeat(2)}\r More.\r")
  expect clerk.app.lines[5].words()
    == "Despite section 2, subsection (2) of this section applies. More."
  expect clerk.app.lines[5].cites_text() == "2, 3(2)"
}

test "of these bylaws is added while a move would run a reference into another text's" {
  typed = "Subsection (1) of this section and section 3 of the Fire Act apply."
  var sample = draft_citing(typed)
  sample.move_it()
  expect sample.seen().0 == "Subsection 3(1) of these bylaws and section 3 of the Fire Act apply."
  if each(true, false) {
    sample.press_on_citing("m")
    sample.press_on("Monthly.", "\r")
    expect sample.seen().0 == typed
  } else {
    sample.press_on_citing("\r More.\r")
    sample.add_section()
    expect sample.seen().0
      == "Subsection 4(1) of these bylaws and section 3 of the Fire Act apply. More."
  }
}

test "a short number that's clear only by a join isn't written in full" {
  var sample = draft_citing("Despite section 2")
  for words in ["in May", "in June"] { sample.press_on(words, "dy") }
  sample.press_on("Despite section 2", "usubsection (1) applies.\rj")
  sample.add_subsection()
  expect sample.clerk.text().contains("(3) Despite section 2 subsection (2) applies. 4. Fees")
  expect sample.clerk.app.flagged_count() == 0
}

test "a short number that's typed a space after a higher reference is written in full" {
  var sample = draft_citing("Despite section 2 subsection (1) of section 3 applies.")
  sample.add_section()
  expect sample.seen().0 == "Despite section 3 subsection 4(1) applies."
}
