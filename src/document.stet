// The bylaws: an outline, and the words of each clause in it.
import ./outline { Id, Outline, Place, keeps_adopted_numbers }
import ./wording { Wording }

pub table Refusal  | message: Str {
  blank            | "A clause needs some words."
  inside_reference | "The cursor is inside a reference."
}

// The wordings are shared between copies, of which undo keeps many.
pub type Document {
  pub readonly outline: Outline = Outline.new(),
  wordings: Map<Id, Frozen<Wording>> = Map(),
}
  claim every method { keeps_adopted_numbers((old self).outline, @outline) }

pub fn Document.new() -> Document { Document {} }

// A clause that has just been inserted has no words yet.
pub fn Document.wording(self, at: Size) -> Frozen<Wording> {
  @wordings.get(@outline.clauses[at].id) else Frozen.of(Wording {})
}

pub fn Document.editable(self, at: Size) -> Text {
  @wording(at).editable(@outline.clauses[at].number, @outline)
}

// Adds a clause with no words, and returns its position.
pub fn Document.insert(edit self, place: Place) -> Size {
  claim identical(@wordings, old @wordings)

  @outline.insert(place)
}

// Attaches the references in `typed` to the clauses that have those numbers now.
pub fn Document.reword(edit self, at: Size, typed: Str) {
  claim identical(@outline, old @outline)
  claim every other: Id {
    if other != @outline.clauses[at].id {
      identical(@wordings.get(other), (old @wordings).get(other))
    }
  }

  @wordings[@outline.clauses[at].id] = @read(at, typed)
}

// Gives the clause the words `before`, and a new sibling after it the words `after`. Both are read
// by the numbers from before the split, which are those that the clerk saw.
pub fn Document.split(edit self, at: Size, before: Str, after: Str) {
  claim every other: Id {
    if other != (old @outline).clauses[at].id and other != (old @outline).next_id {
      identical(@wordings.get(other), (old @wordings).get(other))
    }
  }

  clause = copy @outline.clauses[at]
  if not wording.can_be_parted(before, after, clause.number) { fail Refusal.inside_reference }
  (first, second, new_id) = (@read(at, before), @read(at, after), @outline.next_id)
  @outline.split(at)
  @wordings[clause.id] = first
  @wordings[new_id] = second
}

fn Document.read(self, at: Size, typed: Str) -> Frozen<Wording> {
  if @outline.clauses[at].is_repealed { fail outline.Refusal.repealed }
  words = wording.read(typed, @outline.clauses[at].number, @outline)
  if words.pieces.is_empty() { fail Refusal.blank }
  Frozen.of(words)
}

pub fn Document.move(edit self, at: Size, place: Place) -> Size {
  claim identical(@wordings, old @wordings)

  @outline.move(at, place)
}

// The words of a deleted or repealed clause are kept, but no longer shown.
pub fn Document.remove(edit self, at: Size) {
  claim identical(@wordings, old @wordings)

  @outline.remove(at)
}

pub fn Document.adopt(edit self) {
  claim identical(@wordings, old @wordings)

  @outline.adopt()
}
