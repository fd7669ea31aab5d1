// A backslash keeps a noun or a number plain, or ends the reference before it. This module hides
// them from a reader, and places the ones that the words need when they're offered for editing.
import ./number { Number }
import ./phrase
import ./reading/label { read_label }
import ./reading/noun { read_opening_noun }
import ./reading/scan { can_start_phrase }
import ./reading/typed_list { read_list }
import ./wording { Piece }

// Drops each backslash that keeps a noun or a number from being read as a reference.
pub fn hidden(text: Str) -> Text {
  var shown = ""
  for at, piece in text.split('\\').list() {
    if at > 0 and read_opening_noun(piece, 0) is none and read_label(piece, 0) is none {
      shown.add("\\")
    }

    shown.add(piece)
  }

  shown
}

// The same for the text of each piece.
pub fn hidden_in_pieces(pieces: [Piece], texts: [Text]) -> List<Text> {
  List.filled_by(texts.size, at => {
    if pieces[at] is :citation(_) { return copy texts[at] }

    // A backslash may have ended the reference that these words follow.
    follows_reference = pieces.get(at - 1) is some(:citation(_))
    hidden(if follows_reference { texts[at].trim_prefix("\\") } else { texts[at] })
  })
}

// Puts the texts of the pieces together, with a backslash wherever they'd read another way. When
// 4(2) becomes 5, "section 3 and 4(2) members" would lose its second reference, so it's written as
// "section 3 and 5\ members". This works back from the end, since a phrase is decided by what
// follows it.
pub fn placed_between(pieces: [Piece], texts: [Text], here: Number) -> Text {
  var rest = ""
  for at, text in reverse texts {
    rest = match pieces[at] {
      :words(_) | :repeal_marker(_) => joined_as_words(text, rest, here)
      :citation(_) => joined_as_reference(text, rest, here)
    }
  }

  rest
}

fn joined_as_words(words: Str, rest: Str, here: Number) -> Text {
  var text = "{words}{rest}"

  // When "sub-paragraph (a)" becomes "sub-section 3", a backslash before it would hide the 3.
  if words.lower_ascii().ends_with("sub-") and rest.first_bytes(7).lower_ascii() == "section" {
    text.insert(words.size - 1, "\\")
  }

  // Only a join puts a space at the start of what follows some words.
  if rest.starts_with(" ") and find_loose_noun(text, words.size) is some(at) {
    text.insert(at, "\\")
  }

  while phrase.find_next(text, 0, here) is [found, ..] and found.start < text.size - rest.size {
    text.insert(found.start, "\\")
  }

  text
}

// Finds a noun that stops at `end`, if what follows would give it a number, or would hide a
// backslash that shows before it, as in `C:\clause`.
fn find_loose_noun(text: Str, end: Size) -> Size? {
  for at in 0..end {
    if can_start_phrase(text, at) and read_opening_noun(text, at)?.end == end {
      return if text[..at].ends_with("\\") or read_list(text, at) is not none { at } else { none }
    }
  }

  none
}

// A backslash goes between the two if either would change how the other reads.
fn joined_as_reference(reference: Str, rest: Str, here: Number) -> Text {
  text = "{reference}{rest}"
  together = phrase.find_next(text, 0, here)
  reads_as_apart = together.first_items(1) == phrase.find_next(reference, 0, here)
    and (together.size <= 1
      or together[1..].map(found => found.items)
        == phrase.find_next(rest, 0, here).map(found => found.items))
  if reads_as_apart { text } else { "{reference}\\{rest}" }
}
