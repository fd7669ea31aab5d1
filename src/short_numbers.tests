// Whose a short number such as (1) is, at the keys. The words stand in 3(2) of one small draft.
import system { FakeDisk }
import ./clerk { Clerk, clerk_bringing_in, clerk_in }
import ./key_codes { clear_line, end }

with Fs, Disk, FileInfo, FileControl = FakeDisk.new()

const draft = """
  1. Name
  2. Notice
  (a) By post.
  (b) By hand.
  (1) Early.
  (2) Late.
  3. Meetings
  (1) Monthly.
  (2) WORDS
  (a) in May
  (b) in June
  4. Fees
  (1) Dogs.
  (2) Cats.
  """

// Tries the words both typed and brought in.
fn clerk_citing(words: Str) -> Clerk {
  is_typed = each(true, false)
  var clerk = clerk_bringing_in(draft.replace("WORDS", if is_typed { "Words" } else { words }))
  if is_typed { clerk.retype(words) }
  clerk
}

fn Clerk.position_of(self, words: Str) -> Size {
  @app.lines.find_where(line => line.words() == words) else panic("no clause says {words}")
}

fn Clerk.citing_at(self) -> Size { @position_of("in May") - 1 }

// The citing clause's words, and what it refers to.
fn Clerk.seen(self) -> (Text, Text) {
  line = @app.lines[@citing_at()]
  (line.words(), line.cites_text())
}

fn Clerk.retype(edit self, words: Str) { @press_on(@citing_at(), "\r{clear_line}{words}\r") }

fn Clerk.add_section(edit self) { @press_on(0, "iNew\r") }

fn Clerk.add_subsection(edit self) { @press_on(@position_of("Monthly."), "iQuorum.\r") }

// Puts the citing clause below "Cats.", where it's 4(3).
fn Clerk.move_it(edit self) { @press_on(@citing_at(), "m{end}\r") }

// The words have to keep their reading when they're added to, and when the folder is reopened.
fn Clerk.expect_to_keep(edit self, words: Str, cites: Str) {
  expect @seen() == (words, cites)
  @press_on(@citing_at(), "\r More.\r")
  expect clerk_in(@folder).seen() == ("{words} More.", cites)
}

test "a short number that may be another section's is flagged, and stays so" {
  (shown, cites) = each(
    ("See subsection [(1) unclear] or subsection (2) of section 2.", "[(1) unclear], 2(2)"),
    ("Section 2 subsection [(1) unclear] applies.", "2, [(1) unclear]"),
    ("Subsection [(1) unclear] in section 2 applies.", "[(1) unclear], 2"),
    ("Section 4, and subsection [(1) unclear] thereof, applies.", "4, [(1) unclear]"),
    ("Subsection [(1) unclear] of s. 2 applies.", "[(1) unclear]"),
    ("Subsection [(1) unclear] of each of sections 2 and 4 applies.", "[(1) unclear], 2, 4"),
    ("Subsection [(1) unclear] of the immediately preceding section applies.", "[(1) unclear]"),
  )
  var clerk = clerk_citing(shown.replace("[(1) unclear]", "(1)"))
  expect clerk.seen() == (shown, cites)
  clerk.add_subsection()
  clerk.expect_to_keep(shown, cites)
}

test "a short number that's clear, or has been settled, follows its clause" {
  (typed, shown, cites) = each(
    (
      "Give notice under subsection (1) of any change.",
      "Give notice under subsection (2) of any change.",
      "3(2)",
    ),
    (
      "Act under subsection (1) in accordance with section 2.",
      "Act under subsection (2) in accordance with section 2.",
      "3(2), 2",
    ),
    (
      "See subsection (1) or subsection (2) of this section.",
      "See subsection (2) or subsection (3) of this section.",
      "3(2), 3(3)",
    ),
    (
      "See subsection (1) or (2) of section 2.",
      "See subsection (1) or (2) of section 2.",
      "2(1), 2(2)",
    ),
    (
      `Act under subsection (1)\ of a notice under section 2.`,
      "Act under subsection (2) of a notice under section 2.",
      "3(2), 2",
    ),
  )
  var clerk = clerk_citing(typed)
  clerk.add_subsection()
  clerk.expect_to_keep(shown, cites)
}

test "subsection 2 isn't taken for section 2 when it owns a short number" {
  letter = each("(a)", "(c)")
  words = "Paragraph {letter} of subsection 2 applies."
  shown = "Paragraph [{letter} unclear] of subsection [2 unclear] applies."
  cites = "[{letter} unclear], [2 unclear]"
  var clerk = clerk_citing(words)
  expect clerk.seen() == (shown, cites)
  clerk.add_section()
  clerk.expect_to_keep(shown, cites)

  var adopted = clerk_bringing_in(draft.replace("WORDS", words), "A", "adopted")
  adopted.expect_to_keep(shown, cites)
}

test "nor is it when its own section is named" {
  var clerk = clerk_citing("Paragraph (a) of subsection 2 of section 3 applies.")
  clerk.add_section()
  clerk.expect_to_keep(
    "Paragraph [(a) unclear] of subsection [2 unclear] of section 4 applies.",
    "[(a) unclear], [2 unclear], 4",
  )
}

test "a renumbering still says whose subsection it is" {
  var clerk = clerk_citing("Despite section 2, subsection (1) of section 3 applies.")
  clerk.add_section()
  shown = "Despite section 3, subsection 4(1) applies."
  expect clerk.seen() == (shown, "3, 4(1)")

  other = clerk_bringing_in(clerk.exported(), folder: "other")
  expect other.seen() == clerk.seen() and other.app.flagged_count() == 0
  clerk.expect_to_keep(shown, "3, 4(1)")
}

test "the number in of this section 3 follows the citing section" {
  var clerk = clerk_citing("Subsection (1) of this section 3 applies.")
  expect clerk.seen() == ("Subsection (1) of this section 3 applies.", "3(1)")
  if each(true, false) {
    clerk.add_section()
    clerk.expect_to_keep("Subsection (1) of this section 4 applies.", "4(1)")
  } else {
    clerk.move_it()
    clerk.expect_to_keep("Subsection 3(1) applies.", "3(1)")
  }
}

test "so does the one in of this subsection (2)" {
  var clerk = clerk_citing("Paragraph (a) of this subsection (2) applies.")
  clerk.add_subsection()
  clerk.expect_to_keep("Paragraph (a) of this subsection (3) applies.", "3(3)(a)")
}

test "of this section with another section's number is flagged, and stays so" {
  var clerk = clerk_citing("Subsection (1) of this section 4 applies.")
  shown = "Subsection [(1) unclear] of this section [4 unclear] applies."
  expect clerk.seen() == (shown, "[(1) unclear], [4 unclear]")
  clerk.add_section()
  clerk.expect_to_keep(shown, "[(1) unclear], [4 unclear]")

  clerk.retype("Subsection (1) of this section [4 unclear] applies.")
  expect clerk.seen().0 == shown
  clerk.retype("Subsection (1) of this section 4 applies.")
  expect clerk.seen().1 == "4(1)"
}
