// A clause's words, with the references in them attached.
import ./citation { Citation }
import ./number { Number }
import ./outline { Id, Outline }
import ./phrase

pub type Piece = words(Text) | citation(Citation)

pub data Wording { pieces: List<Piece> = [] }

// Reads what the clerk typed for the clause that's numbered `here`.
pub fn read(typed: Str, here: Number, outline: Outline) -> Wording {
  text = tidied(typed)
  var pieces = List<Piece>(), end = 0
  for found in phrase.find_all(text, here) {
    if found.start > end { pieces.push(:words(text[end..found.start])) }
    pieces.push(:citation(citation.attach(text, found, outline)))
    end = found.end
  }

  if end < text.size { pieces.push(:words(text[end..])) }
  Wording { pieces }
}

// A clause is one paragraph. Pasted text often has line breaks, and a no-break space in "section
// 4".
pub fn tidied(typed: Str) -> Text {
  var spaced = ""
  for char in typed.chars {
    spaced.push_char(if char.is_space() or char.is_unsafe_to_print() { ' ' } else { char })
  }

  spaced.words().list().join(" ")
}

// Whether the two halves have the same references apart as they do together.
pub fn can_be_parted(before: Str, after: Str, here: Number) -> Bool {
  phrases_in("{before}{after}", here) == phrases_in(before, here) + phrases_in(after, here)
}

fn phrases_in(typed: Str, here: Number) -> List<Text> {
  text = tidied(typed)
  phrase.find_all(text, here).map(found => "{text[found.start..found.end]}")
}

// The words as the clerk edits them. Reading them back names the same clauses.
pub fn Wording.editable(self, here: Number, outline: Outline) -> Text {
  @pieces
    .map(piece => match piece {
      :words(words) => "{words}"
      :citation(cited) => cited.text(here, outline)
    })
    .join("")
}

pub fn Wording.cited_ids(self) -> List<Id> {
  @pieces.flat_map(piece => match piece {
    :words(_) => []
    :citation(cited) => cited.parts.flat_map(part => part.target.ids())
  })
}

// These are the words `before`, except that one range in one reference has gained `newcomer`.
pub spec fn Wording.takes_in(self, before: Wording, piece: Size, part: Size, newcomer: Id) -> Bool {
  before.pieces.get(piece) is some(:citation(was))
    and @pieces.get(piece) is some(:citation(now))
    and @pieces == before.pieces.with_item_at(piece, @pieces[piece])
    and now.takes_in(was, part, newcomer)
}
