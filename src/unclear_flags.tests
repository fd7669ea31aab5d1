// Words that read two ways, at the keys: which are flagged, and how the clerk settles them.
import io
import system { FakeDisk }
import ./clerk { Clerk, clerk_in, clerk_with }
import ./key_codes { clear_line, down, up }
import ./sample { adopted_citing, draft_citing }

with Fs, Disk, FileInfo, FileControl = FakeDisk.new()

// Types the words as a new 3(2), and inserts a section above 1, so that they stand in 4(2).
fn clerk_after_renumbering(words: Str) -> Clerk {
  var clerk = clerk_with(["s A", "s B", "u C", "u D", "s E", "u F"])
  clerk.press("{down.repeat(5)}u{words}\r{up.repeat(6)}iNew\r")
  clerk
}

fn Clerk.last_words(self) -> Text { @app.lines[@app.lines.size - 1].words() }

test "words that read two ways are flagged" {
  (typed, exported, cites) = each(
    (
      "See section 2 and section 3 of the Fire Act.",
      "See section [2 unclear] and section 3 of the Fire Act.",
      "[2 unclear]",
    ),
    (
      "See section 1, section 2 or section 3 of the Fire Act.",
      "See section [1 unclear], section [2 unclear] or section 3 of the Fire Act.",
      "[1 unclear], [2 unclear]",
    ),
    (
      "See section 2, subsection (1).",
      "See section 3, subsection [(1) unclear].",
      "3, [(1) unclear]",
    ),
    (
      "Section 2 applies, except subsection (1) of that section.",
      "Section 3 applies, except subsection [(1) unclear] of that section.",
      "3, [(1) unclear]",
    ),
  )
  var clerk = clerk_after_renumbering(typed)
  expect clerk.last_words() == exported and clerk.app.lines[6].cited_by.is_empty()

  screen = clerk.press("n")
  expect screen.contains("1 clause flagged") and clerk.app.selected == 7
  expect screen.contains("To settle an unclear flag") and screen.contains("backslash")
  expect clerk.press("r").contains("4(2) refers to {cites}\n")
}

test "words that read one way aren't flagged, and keep their reading when they're added to" {
  (typed, exported, cites) = each(
    (
      `See \section 2 and section 7 of the Fire Act.`,
      "See section 2 and section 7 of the Fire Act.",
      "",
    ),
    (
      `See section 2\ and section 7 of the Fire Act.`,
      "See section 3 and section 7 of the Fire Act.",
      "3",
    ),
    (
      "See section 2 of these bylaws and section 7 of the Fire Act.",
      "See section 3 of these bylaws and section 7 of the Fire Act.",
      "3",
    ),
    (
      `Despite section 2\, subsection (1) applies.`,
      "Despite section 3, subsection (1) applies.",
      "3, 4(1)",
    ),
    ("See section 2 of that Act.", "See section 2 of that Act.", ""),
    ("See section 2(1), 2(2).", "See section 3(1), (2).", "3(1), 3(2)"),
    (
      "Under section 2, 3 members may call a meeting.",
      "Under section 3, 3 members may call a meeting.",
      "3",
    ),
  )
  var clerk = clerk_in(clerk_after_renumbering(typed).folder)
  expect clerk.last_words() == exported

  clerk.press("{down.repeat(7)}\r More.\r")
  expect clerk.last_words() == "{exported} More." and clerk.app.flagged_count() == 0
  expect clerk.app.lines[7].cites_text() == cites
}

test "an unclear number is settled as the hint says" {
  (typed, shown, cites) = each(
    (`section \2`, "section 2", ""),
    (`\section [2 unclear]`, "section 2", ""),
    (`section \[2 unclear]`, "section 2", ""),
    (`section [\2 unclear]`, "section 2", ""),
    ("section [2 unclear] of the Act", "section 2 of the Act", ""),
    (`section 3\`, "section 3", "3"),
    ("section 3 of these bylaws", "section 3 of these bylaws", "3"),
    ("section 3", "section [3 unclear]", "[3 unclear]"),
    // What was section 2 is now section 3, so the flag's own number mustn't be attached.
    (`section [2 unclear]\`, "section [2 unclear]", "[2 unclear]"),
  )
  rest = " and section 3 of the Fire Act [1987 unclear]."
  var clerk = clerk_after_renumbering("See section 2{rest}")
  clerk.press("n\r{clear_line}See {typed}{rest}\r")
  expect clerk.last_words() == "See {shown}{rest}" and clerk.app.lines[7].cites_text() == cites
  clerk.press("\r More.\r")
  expect clerk.last_words() == "See {shown}{rest} More."
  expect clerk.app.lines[7].cites_text() == cites
}

test "a short number that may be another section's is flagged, and stays so" {
  (shown, cites) = each(
    ("See subsection [(1) unclear] or subsection (2) of section 2.", "[(1) unclear], 2(2)"),
    ("Section 2 subsection [(1) unclear] applies.", "2, [(1) unclear]"),
    ("Subsection [(1) unclear] in section 2 applies.", "[(1) unclear], 2"),
    ("Section 4, and subsection [(1) unclear] thereof, applies.", "4, [(1) unclear]"),
    ("Subsection [(1) unclear] of s. 2 applies.", "[(1) unclear]"),
    ("Subsection [(1) unclear] of each of sections 2 and 4 applies.", "[(1) unclear], 2, 4"),
    ("Subsection [(1) unclear] of the immediately preceding section applies.", "[(1) unclear]"),
  )
  var sample = draft_citing(shown.replace("[(1) unclear]", "(1)"))
  expect sample.seen() == (shown, cites)
  sample.add_subsection()
  sample.expect_to_keep(shown, cites)
}

test "subsection 2 isn't taken for section 2 when it owns a short number" {
  letter = each("(a)", "(c)")
  words = "Paragraph {letter} of subsection 2 applies."
  shown = "Paragraph [{letter} unclear] of subsection [2 unclear] applies."
  cites = "[{letter} unclear], [2 unclear]"
  var sample = draft_citing(words)
  expect sample.seen() == (shown, cites)
  sample.add_section()
  sample.expect_to_keep(shown, cites)

  var adopted = adopted_citing(words)
  adopted.expect_to_keep(shown, cites)
}

test "subsection 2 of section 3 is flagged when it owns a short number" {
  var sample = draft_citing("Paragraph (a) of subsection 2 of section 3 applies.")
  sample.add_section()
  sample.expect_to_keep(
    "Paragraph [(a) unclear] of subsection [2 unclear] of section 4 applies.",
    "[(a) unclear], [2 unclear], 4",
  )
}

test "of this section with another section's number is flagged, and stays so" {
  var sample = draft_citing("Subsection (1) of this section 4 applies.")
  shown = "Subsection [(1) unclear] of this section [4 unclear] applies."
  expect sample.seen() == (shown, "[(1) unclear], [4 unclear]")
  sample.add_section()
  sample.expect_to_keep(shown, "[(1) unclear], [4 unclear]")

  sample.retype("Subsection (1) of this section [4 unclear] applies.")
  expect sample.seen().0 == shown
  sample.retype("Subsection (1) of this section 4 applies.")
  expect sample.seen().1 == "4(1)"
}

test "a clause with every kind of flag counts once, and gets the hint for an unclear one" {
  var sample = draft_citing("See section 1, section 9 and subsection (1) of that section.")
  sample.press_on("Name", "dy")
  expect sample.seen().0
    == "See section [1 deleted], section [9 not found] and subsection [(1) unclear] of that section."

  screen = sample.press_on_citing("")
  expect screen.contains("1 clause flagged") and screen.contains("To settle an unclear flag")
  sample.clerk.press("e")
  expect io.read_text("town/references.txt")
    .contains("2(2) refers to [1 deleted], [9 not found], [(1) unclear]\n")
}
