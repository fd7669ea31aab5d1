// Reads the "of this section" or "of this subsection" after a short number, and the number that may
// follow, as in "subsection (1) of this section 3".
import ../number { Level, Number }
import ./noun { read_noun }
import ./quantity { is_quantity }
import ./scan { after, digits }
import ./typed_list { TypedList, read_list }

// `start` is where the "this" starts. `numbered` is the "section 3", if there's a number.
pub data ThisClause { level: Level, start: Size, noun_end: Size, numbered: TypedList? }

pub fn ThisClause.end(self) -> Size { @numbered?.end else @noun_end }

// Returns the " of this section" from the text that it was read in, without any number.
pub fn ThisClause.words_in(self, text: Str) -> Str { text[@start - " of ".size..@noun_end] }

// The section or subsection that it stands for, in the clause that's numbered `here`.
pub fn ThisClause.meaning(self, here: Number) -> Number {
  here.with_part(@level, here.part(@level))
}

// Whether it has a number, and that names anything but just the clause that it stands for.
pub fn ThisClause.is_misnumbered(self, here: Number) -> Bool {
  parts = (@numbered else return false).only_number() else return true
  parts.level() != @level or number.completed(parts, here) != @meaning(here)
}

// `start` is the position after the "of".
pub fn read_this_clause(text: Str, start: Size) -> ThisClause? {
  noun_at = try after(text, start, "this ")
  typed = try read_noun(text, noun_at)
  if typed.is_plural or typed.noun is not :section | :subsection { return none }
  numbered = read_own_number(text, noun_at)
  ThisClause { level: typed.noun.level, start, noun_end: typed.end, numbered }
}

// Finds the one that ends the wording of a single reference.
pub fn this_clause_ending(wording: Str) -> ThisClause? {
  var before = wording.size
  while wording.bytes[..before].find_last(' ') is some(at) {
    before = at
    if after(wording, at, " of ") is some(start)
        and read_this_clause(wording, start) is some(found)
        and found.end() == wording.size {
      return found
    }
  }

  none
}

// What follows the noun is plain words if it's a quantity, a heading or a lettered item.
fn read_own_number(text: Str, noun_at: Size) -> TypedList? {
  list = try read_list(text, noun_at)
  first = list.entries[0]
  if first.typed is :one(label) and is_quantity(text, label, is_awaited: false) { return none }
  if text[first.start..first.end].find_in(digits) is none { none } else { list }
}
