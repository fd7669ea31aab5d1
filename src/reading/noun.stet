// The words that a reference begins with, such as "section" and "paragraphs".
import ../number { Level }
import ./scan { after, after_word }

// `level` is what the word says of the clause, and `:section` fits any.
pub table Noun          | word: Str     | level: Level {
  section               | "section"     | :section
  clause                | "clause"      | :section
  subsection            | "subsection"  | :subsection
  hyphenated_subsection | "sub-section" | :subsection
  paragraph             | "paragraph"   | :paragraph
}

// Reads a noun and the space after it. Returns whether it's plural too.
pub fn read_noun(text: Str, at: Size) -> (Noun, Bool, Size)? {
  for noun in Noun.all {
    stem_end = after(text, at, noun.word) else continue
    if after(text, stem_end, " ") is some(end) { return (noun, false, end) }
    if after(text, stem_end, "s ") is some(end) { return (noun, true, end) }
  }

  none
}

// Returns the position after a noun that's a whole word, whether it's singular or plural.
pub fn after_noun(text: Str, at: Size) -> Size? {
  noun = try Noun.all.first_where(each => after(text, at, each.word) is not none)
  after_word(text, at, noun.word) else after_word(text, at, "{noun.word}s")
}
