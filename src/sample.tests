// One small text for tests at the keys. The words that are being tried stand in its 3(2), which is
// the citing clause.
import ./clerk { Clerk, clerk_bringing_in, clerk_in }
import ./key_codes { clear_line, end }

const file = """
  1. Name
  2. Notice
  (a) By post.
  (b) By hand.
  (1) Early.
  (2) Late.
  3. Meetings
  (1) Monthly.
  (2) WORDS
  (a) in May
  (b) in June
  4. Fees
  (1) Dogs.
  (2) Cats.
  """

pub data Sample { clerk: Clerk }

// Tries the words both typed and brought in.
pub fn draft_citing(words: Str) -> Sample {
  is_typed = each(true, false)
  var sample = Sample {
    clerk: clerk_bringing_in(file.replace("WORDS", if is_typed { "Words" } else { words })),
  }

  if is_typed { sample.retype(words) }
  sample
}

pub fn adopted_citing(words: Str) -> Sample {
  Sample { clerk: clerk_bringing_in(file.replace("WORDS", words), "A", "adopted") }
}

fn Sample.position_of(self, words: Str) -> Size {
  @clerk.app.lines.find_where(line => line.words() == words) else panic("no clause says {words}")
}

// Selects the clause that has these words, types the keys, and returns the text on the screen.
pub fn Sample.press_on(edit self, words: Str, keys: Str) -> ignorable Text {
  @clerk.press_on(@position_of(words), keys)
}

fn Sample.citing_at(self) -> Size { @position_of("in May") - 1 }

pub fn Sample.press_on_citing(edit self, keys: Str) -> ignorable Text {
  @clerk.press_on(@citing_at(), keys)
}

// The citing clause's words, and what it refers to.
pub fn Sample.seen(self) -> (Text, Text) {
  line = @clerk.app.lines[@citing_at()]
  (line.words(), line.cites_text())
}

pub fn Sample.retype(edit self, words: Str) { @press_on_citing("\r{clear_line}{words}\r") }

pub fn Sample.add_section(edit self) { @clerk.press_on(0, "iNew\r") }

pub fn Sample.add_subsection(edit self) { @press_on("Monthly.", "iQuorum.\r") }

// Puts the citing clause below "Cats.", where it's 4(3).
pub fn Sample.move_it(edit self) { @press_on_citing("m{end}\r") }

// The words have to keep their reading when they're added to, and when the folder is reopened.
pub fn Sample.expect_to_keep(edit self, words: Str, cites: Str) {
  expect @seen() == (words, cites)
  @press_on_citing("\r More.\r")
  expect Sample { clerk: clerk_in(@clerk.folder) }.seen() == ("{words} More.", cites)
}
