// A clause's words, with the references in them attached.
import unicode
import ./backslash
import ./citation { Citation }
import ./clarity
import ./flag { Flag, without_unclear_flag }
import ./number { Number }
import ./old_saves
import ./outline { Clause, Id, Outline }
import ./phrase
import ./refusal { Refusal }
import ./repeal_note

pub type Piece =
  | words(Text)
  | citation(Citation)
  // All that a clause has if it was brought in as repealed, such as [Repealed by Bylaw 12].
  | repeal_marker(Text)

pub data Wording { pieces: List<Piece> = [] }

// Reads what the clerk typed for the clause that's numbered `here`.
fn read(typed: Str, here: Number, outline: Outline, is_verbatim: Bool = false) -> Wording {
  text = tidied(typed)
  var pieces = List<Piece>(), end = 0
  for found in phrase.find_all(text, here) {
    if found.start > end { pieces.push(:words(text[end..found.start])) }
    pieces.push(:citation(citation.attach(text, found, outline, is_verbatim)))
    end = found.end
  }

  if end < text.size { pieces.push(:words(text[end..])) }
  Wording { pieces }
}

// Reads a clause's words from a text file. `outline` has to have the file's own numbers.
pub fn brought_in(words: Str, clause: Clause, outline: Outline) -> Wording {
  if clause.is_repealed { return Wording { pieces: [:repeal_marker(words)] } }

  // A saved clause that has no pieces is taken for damage.
  if words.is_empty() { return Wording { pieces: [:words("")] } }
  plain = repeal_note.strip_all(words, clause.number, outline)
  read(plain, clause.number, outline, is_verbatim: true)
}

// What's shown in place of these words once their clause is repealed.
pub fn Wording.repeal_marker(self) -> Text {
  if @pieces is [:repeal_marker(marker)] { backslash.hidden(marker) } else { "[Repealed]" }
}

// Reads what the clerk typed in place of these words. An unclear flag that has been made plain, as
// by a backslash before its noun, goes back to its number.
pub fn Wording.reworded(self, typed: Str, here: Number, outline: Outline) -> Wording {
  var next = read(typed, here, outline)
  for part in @citations().flat_map(cited => cited.parts) {
    :unattached(flag) = part.target else continue
    if Flag.of(flag) != :unclear { continue }
    for edit piece in next.pieces {
      :words(words) = edit piece else continue
      words = without_unclear_flag(words, flag)
    }
  }

  next
}

// Puts `next` after these words. Neither is read again, since that could attach a plain number or
// let go of a reference where the two meet.
pub fn Wording.followed_by(self, next: Wording) -> Wording {
  claim result.joins(self, next)

  if next.is_blank() { return self }
  if @is_blank() { return next }
  Wording { pieces: @pieces + [:words(" ")] + next.pieces }
}

// A join leaves no mark but the space that it adds, which is a piece by itself. Two references that
// were typed with just a space between them have the same piece, and can't be told from a join.
pub fn Piece.could_be_join(self) -> Bool { self is :words(" ") }

fn Wording.is_blank(self) -> Bool { @pieces.all(piece => piece is :words("")) }

// These are all the words and references of `first` and then of `second`, with one space between
// if both have any.
pub spec fn Wording.joins(self, first: Wording, second: Wording) -> Bool {
  (ours, theirs) = (first.contents(), second.contents())
  if ours.is_empty() or theirs.is_empty() {
    @contents() == ours + theirs
  } else {
    @contents() == ours + [:words(" ")] + theirs
  }
}

spec fn Wording.contents(self) -> [Piece] { @pieces.filter(piece => piece is not :words("")) }

// A clause is one paragraph. Pasted text often has line breaks, and a no-break space in "section
// 4".
pub fn tidied(typed: Str) -> Text { tidied_with_origins(typed).0 }

// Also returns where each byte of the tidied text stands in `typed`.
pub fn tidied_with_origins(typed: Str) -> (Text, List<Size>) {
  var text = "", origins = List<Size>(), is_after_space = false
  for (at, char) in unicode.char_indices(typed) {
    if char.is_space() or char.is_unsafe_to_print() {
      is_after_space = not text.is_empty()
      continue
    }

    if replace(edit is_after_space, false) {
      text.push(' ')
      origins.push(at)
    }

    text.push_char(char)
    for origin in at..at + char.utf8_size() { origins.push(origin) }
  }

  (text, origins)
}

// Whether the two halves have the same references apart as they do together.
pub fn can_be_parted(before: Str, after: Str, here: Number) -> Bool {
  phrases_in("{before}{after}", here) == phrases_in(before, here) + phrases_in(after, here)
}

fn phrases_in(typed: Str, here: Number) -> List<Text> {
  text = tidied(typed)
  phrase.find_all(text, here).map(found => "{text[found.start..found.end]}")
}

// The text of each piece, as a reader sees it in the clause that's numbered `here`.
pub fn Wording.shown(self, here: Number, outline: Outline) -> List<Text> {
  backslash.hidden_in_pieces(@pieces, @clear_texts(here, outline))
}

// The text of each piece by today's numbers, with the clerk's backslashes.
fn Wording.texts(self, here: Number, outline: Outline) -> List<Text> {
  @pieces.map(piece => match piece {
    :words(words) | :repeal_marker(words) => copy words
    :citation(cited) => cited.text(here, outline)
  })
}

// The same, except that a reference says more where its rewriting would be unclear.
fn Wording.clear_texts(self, here: Number, outline: Outline) -> List<Text> {
  clarity.kept_clear(@pieces, @texts(here, outline), here, outline)
}

// The words as the clerk edits them. Rewording attaches their references afresh, so they're only
// given out once they've been read back as the same clauses.
pub fn Wording.editable(self, here: Number, outline: Outline) -> Text {
  claim if succeeds { @cites_the_same(@reworded(result, here, outline), outline) }

  text = @written(here, outline)
  if not @cites_the_same(@reworded(text, here, outline), outline) { fail Refusal.cannot_reword }
  text
}

fn Wording.written(self, here: Number, outline: Outline) -> Text {
  var texts = @clear_texts(here, outline)
  for at, piece in @pieces {
    :citation(cited) = piece else continue
    texts[at] = old_saves.text_to_offer(cited, texts[at], here, outline)
  }

  backslash.placed_between(@pieces, texts, here)
}

// Whether the two have the same references, in the same order.
pub fn Wording.cites_the_same(self, other: Wording, outline: Outline) -> Bool {
  (ours, theirs) = (@citations(), other.citations())
  ours.size == theirs.size and every at, cited in ours { cited.names_the_same(theirs[at], outline) }
}

fn Wording.citations(self) -> List<Citation> {
  @pieces.filter_map(piece => if piece is :citation(cited) { cited } else { none })
}

pub fn Wording.cited_ids(self) -> List<Id> {
  @pieces.flat_map(piece => match piece {
    :words(_) | :repeal_marker(_) => []
    :citation(cited) => cited.parts.flat_map(part => part.target.ids())
  })
}

// These are the words `before`, except that one range in one reference has gained `newcomer`.
pub spec fn Wording.takes_in(self, before: Wording, piece: Size, part: Size, newcomer: Id) -> Bool {
  before.pieces.get(piece) is some(:citation(was))
    and @pieces.get(piece) is some(:citation(now))
    and @pieces == before.pieces.with_item_at(piece, @pieces[piece])
    and now.takes_in(was, part, newcomer)
}
