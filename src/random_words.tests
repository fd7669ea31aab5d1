// Words a random reference, with awkward words after it.

const nouns = ["section ", "Sections ", "subsection ", "subsections ", "paragraph ", "clause "]

const labels = [
  "1", "2", "3", "4", "9", "2(1)", "2(3)", "3(1)(a)", "(1)", "(2)", "(3)", "(a)", "(b)",
]

const links = [
  " to ", "-", ", ", " and ", " or ", ", and ", " of section ", " of subsection ", " to section ",
  " —", " (Fees) to ", " (Fees) and ", " inclusive, ", ",", " and section ", ", subsection ",
  ", paragraph ", " or subsection ", " subsection ", " in section ",
]

const endings = [
  ". ",
  " members ",
  "% ",
  " of ",
  " of this section ",
  " of this subsection ",
  " of this section 1 ",
  " of this subsection (2) ",
  " of this section 2 ",
  " (Fees) of this section 1 ",
  " of this section of Bylaw 9 ",
  " of the Act ",
  " of the next section ",
  " of that section ",
  " of s. 2 ",
  " thereof ",
  " or section 2 of the Act ",
  ", ",
  "\\, ",
  " (Fees) of this section ",
  " and (b) x ",
  " or (2) x ",
  ", 10 copies ",
  "/3 ",
  ",000 ",
  " (Fees) of the Act ",
  " (a) ",
  "a ",
  ".5 ",
  "\\ ",
  " \\",
  "",
]

fn pick(words: [Str], choice: u8) -> Str { words[choice % words.size] }

pub data Typed { noun: u8, first: u8, more: List<(u8, u8)>, ending: u8 }

pub fn Typed.text(self) -> Text {
  more = @more.first_items(3).map(((link, label)) => "{pick(links, link)}{pick(labels, label)}")
  "{pick(nouns, @noun)}{pick(labels, @first)}{more.join("")}{pick(endings, @ending)}"
}
