// Reads one number as it was typed, such as 4A, (2) or 4(2)(a).
import ../number { Number }
import ./scan { after, alphanumeric, capitals, digits, word_at }

// A number as it was typed. `parts` is none if it can't be read.
pub data Label { text: Text, parts: Number?, end: Size }

pub fn Label.is_relative(self) -> Bool { @text.starts_with("(") }

pub fn read_label(text: Str, start: Size) -> Label? {
  word = word_at(text, start)
  is_number = word.skip(0, digits) > 0 or (word.size > 1 and word[word.skip(0, capitals)..] == "1")
  if not (is_number or word.is_empty()) { return none }

  var end = start + word.size
  loop {
    end = bracket_end(text, end)
      else (if end > start {
        spaced_bracket_end(text, end) else run_on_end(text, end)
      } else {
        none
      })
      else break
  }

  if end == start { return none }
  typed = text[start..end].replace(" ", "")
  parts = number.read_parts(typed) else number.read_parts(typed.upper_ascii())
  Label { text: typed, parts, end }
}

fn bracket_end(text: Str, at: Size) -> Size? {
  inside = try after(text, at, "(")
  word = word_at(text, inside)
  if word.is_empty() { none } else { after(text, inside + word.size, ")") }
}

// The bracket in "section 4 (2)" is part of the number, but not that in "section 4 (quorum)".
fn spaced_bracket_end(text: Str, at: Size) -> Size? {
  word = word_at(text, try after(text, at, " ("))
  if word.size == 1 or (word.size == 2 and word[0].is_digit()) {
    bracket_end(text, at + 1)
  } else {
    none
  }
}

// What runs on from a number is part of it, as in 4.2 or 4(2)a. Left as words, the "a" would make
// another number when 4(2) became 5.
fn run_on_end(text: Str, at: Size) -> Size? {
  is_dotted = text.get(at) == '.' and text.skip(at + 1, digits) > at + 1
  end = text.skip(if is_dotted { at + 1 } else { at }, alphanumeric)
  if end > at { end } else { none }
}
