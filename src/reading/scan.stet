// Steps through a clause's words. A position is a count of bytes.

pub const digits = ascii_set("0123456789")
pub const capitals = ascii_set_where(c => c is 'A'..='Z')
pub const alphanumeric = ascii_set_where(c => c is 'a'..='z' | 'A'..='Z' | '0'..='9')

pub fn can_start_phrase(text: Str, at: Size) -> Bool {
  text[at].is_letter() and (at == 0 or not alphanumeric.has(text[at - 1]))
}

// Returns the position after `word`, if that's what stands at `at`, in any case.
pub fn after(text: Str, at: Size, word: Str) -> Size? {
  require not word.is_empty()

  found = try text.bytes.slice(at, at + word.size)

  // Nearly every call fails at the first byte, and testing that alone is much quicker.
  if found[0].lower_ascii() != word[0].lower_ascii() { return none }
  if found.equals_no_case_ascii(word) { at + word.size } else { none }
}

// The same, unless `word` is only the start of a longer one.
pub fn after_word(text: Str, at: Size, word: Str) -> Size? {
  end = try after(text, at, word)
  if word_at(text, end).is_empty() { end } else { none }
}

// Returns the first of `words` that stands at `at`.
pub fn one_of(text: Str, at: Size, words: [Str]) -> Text? {
  "{try words.first_where(word => after(text, at, word) is not none)}"
}

// Returns the position after the first of `words` that stands at `at`.
pub fn after_any(text: Str, at: Size, words: [Str]) -> Size? {
  at + (try one_of(text, at, words)).size
}

pub fn word_at(text: Str, at: Size) -> Str { text[at..text.skip(at, alphanumeric)] }

const aside_stops = ascii_set("()[\\0123456789")

// Returns the position after a heading in brackets or an "inclusive", or `at` if there's neither.
// A heading has no number in it, so it can't hide a reference.
pub fn skip_aside(text: Str, at: Size) -> Size {
  if after_any(text, at, [" inclusive", ", inclusive"]) is some(end) { return end }

  inside = after(text, at, " (") else return at
  stop = inside + (text[inside..].find_in(aside_stops) else return at)
  after(text, stop, ")") else at
}

// Returns where the word that follows a list starts. An aside may stand before it.
pub fn next_word(text: Str, list_end: Size) -> Size? {
  at = skip_aside(text, list_end)
  after(text, at, " ") else (if at > list_end { after(text, at, ", ") } else { none })
}

// Returns the position after the "of" that follows a list.
pub fn after_of(text: Str, list_end: Size) -> Size? {
  after(text, try next_word(text, list_end), "of ")
}
