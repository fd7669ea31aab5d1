// The allowances for references that an earlier version saved. They keep the reading that they had.
// Most need nothing here, since a backslash can give their words that reading.
import ./citation { Citation }
import ./number { Number }
import ./outline { Outline }
import ./phrase { Phrase }
import ./reading/reference { read_reference }

// "Paragraph (a) of subsection 2" was once taken for 2(a), and is now flagged as two references.
// This reads a saved wording of that kind as it was read then.
pub fn read_ambiguous_chain(wording: Str, here: Number) -> Phrase? {
  chain = try read_reference(wording, 0, here)
  if chain.has_ambiguous_owner() { phrase.phrase_of(chain, is_base_unclear: false) } else { none }
}

// No backslash gives such a chain its old reading, so it's offered for editing in full. `text` is
// how the reference reads now.
pub fn text_to_offer(cited: Citation, take text: Text, here: Number, outline: Outline) -> Text {
  if phrase.find_only(text, here) is none { cited.text_in_full(here, outline) } else { text }
}

// What was typed wasn't always saved for a reference that got a flag. The nearest thing is its
// wording with the flags in, or else how it reads now.
pub fn nearest_to_typed(cited: Citation, text: Str) -> Text { cited.kept_wording else "{text}" }
