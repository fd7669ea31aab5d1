// The words that a reference begins with, such as "section" and "paragraphs".
import ../number { Level, Number }
import ./scan { after, word_at }

// `level` is what the word says of the clause, and `:section` fits any.
pub table Noun          | word: Str     | level: Level {
  section               | "section"     | :section
  clause                | "clause"      | :section
  subsection            | "subsection"  | :subsection
  hyphenated_subsection | "sub-section" | :subsection
  paragraph             | "paragraph"   | :paragraph
}

// "Subsection 2" could be section 2 or this section's (2), and a guess could be wrong.
pub fn Noun.is_ambiguous_with(self, parts: Number) -> Bool {
  @level != :section and parts.level() == :section
}

pub data TypedNoun { noun: Noun, is_plural: Bool, end: Size }

// Reads a noun that's a whole word, in any case.
pub fn read_noun(text: Str, at: Size) -> TypedNoun? {
  for noun in Noun.all {
    stem_end = after(text, at, noun.word) else continue
    end = after(text, stem_end, "s") else stem_end
    if word_at(text, end).is_empty() { return TypedNoun { noun, is_plural: end > stem_end, end } }
  }

  none
}

// Reads a noun that could open a reference, since it has a space after it.
pub fn read_opening_noun(text: Str, at: Size) -> TypedNoun? {
  typed = try read_noun(text, at)
  if text.get(typed.end) == ' ' { typed } else { none }
}
