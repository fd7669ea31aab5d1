// The bylaws: an outline, and the words of each clause in it.
import json { Json }
import ./citation { Part, Range }
import ./outline {
  Arrival, Id, Outline, Place, is_join, is_removal, keeps_adopted_numbers, keeps_removals,
}
import ./refusal { Refusal }
import ./text_file
import ./wording { Wording }

// The wordings are shared between copies, of which undo keeps many.
pub type Document {
  pub readonly outline: Outline = Outline.new(),
  wordings: Map<Id, Frozen<Wording>> = Map(),
}
  claim every method { keeps_adopted_numbers((old self).outline, @outline) }
  claim every method { keeps_removals((old self).outline, @outline) }
  // Stored words change only when their clause is typed, joined to or brought in, or by a yes to a
  // question.
  claim every method except [reword, split, join, include, bring_in] {
    identical(@wordings, old @wordings)
  }

pub Document is Json { is_saved = true }

pub fn Document.new() -> Document { Document {} }

// This is false only for a file that something else has changed.
pub fn Document.cites_only_its_own(self) -> Bool {
  @wordings.all((_, words) => words.cited_ids().all(id => @outline.ever_had(id)))
}

// So is this, once each new clause has been given its words.
pub fn Document.matches_words_to_clauses(self) -> Bool {
  @wordings.all((id, words) => @outline.ever_had(id) and not words.pieces.is_empty())
    and @outline.clauses.all(clause => @wordings.has(clause.id))
}

// A clause that has just been inserted has no words yet.
pub fn Document.wording(self, at: Size) -> Frozen<Wording> {
  @wordings.get(@outline.clauses[at].id) else Frozen.of(Wording {})
}

pub fn Document.editable(self, at: Size) -> Text {
  @wording(at).editable(@outline.clauses[at].number, @outline)
}

// Adds a clause with no words, and returns its position.
pub fn Document.insert(edit self, place: Place) -> Size { @outline.insert(place) }

// Attaches the references in `typed` to the clauses that have those numbers now.
pub fn Document.reword(edit self, at: Size, typed: Str) {
  claim identical(@outline, old @outline)
  claim every other: Id {
    if other != @outline.clauses[at].id {
      identical(@wordings.get(other), (old @wordings).get(other))
    }
  }

  @wordings[@outline.clauses[at].id] = @read(at, typed)
}

// Gives the clause the words `before`, and a new sibling after it the words `after`. Both are read
// by the numbers from before the split, which are those that the clerk saw.
pub fn Document.split(edit self, at: Size, before: Str, after: Str) {
  claim every other: Id {
    if other != (old @outline).clauses[at].id and other != (old @outline).next_id {
      identical(@wordings.get(other), (old @wordings).get(other))
    }
  }

  clause = copy @outline.clauses[at]
  if not wording.can_be_parted(before, after, clause.number) { fail Refusal.inside_reference }
  (first, second, new_id) = (@read(at, before), @read(at, after), @outline.next_id)
  @outline.split(at)
  @wordings[clause.id] = first
  @wordings[new_id] = second
}

fn Document.read(self, at: Size, typed: Str) -> Frozen<Wording> {
  if @outline.clauses[at].is_repealed { fail Refusal.repealed }
  words = @wording(at).reworded(typed, @outline.clauses[at].number, @outline)
  if words.pieces.is_empty() { fail Refusal.blank }
  Frozen.of(words)
}

// Puts the words of the clause at `at` on the end of the one straight before it, and removes it.
pub fn Document.join(edit self, at: Size) {
  claim succeeds == (old self).outline.can_join(at)
  claim if succeeds { is_joined(old self, self, at) } else { identical(self, old self) }

  moved = @wording(at)
  @outline.join(at)
  @wordings[@outline.clauses[at - 1].id] = Frozen.of(@wording(at - 1).followed_by(moved.value))
}

// The clause at `at` is gone, and its words follow those of the one above. No other words change.
pub spec fn is_joined(before: Document, after: Document, at: Size) -> Bool {
  above = before.outline.clauses.get(at - 1) else return false
  is_join(before.outline, after.outline, at)
    and after.wording(at - 1).joins(before.wording(at - 1).value, before.wording(at).value)
    and every other: Id {
      if other != above.id {
        identical(after.wordings.get(other), before.wordings.get(other))
      }
    }
}

pub fn Document.move(edit self, at: Size, place: Place) -> Size { @outline.move(at, place) }

// The words of a deleted or repealed clause are kept, but no longer shown.
pub fn Document.remove(edit self, at: Size) {
  claim succeeds and is_removal((old self).outline, @outline, at)

  @outline.remove(at)
}

pub fn Document.adopt(edit self) { @outline.adopt() }

pub type Status = adopted | draft

// Fills empty bylaws with a file's clauses. Their references are read by the whole file's own
// numbers, before a draft drops or renumbers anything.
pub fn Document.bring_in(edit self, file: [text_file.Clause], status: Status) {
  claim if not (old self).outline.is_empty_draft() { fails }
  claim if fails { identical(self, old self) }
  claim if succeeds { @holds(file, status, (old self).outline.next_id) }
  claim before wording.brought_in(_, _, read_by) { is_numbered_as(read_by, file) }

  arrivals = file.map(clause => Arrival { number: clause.number, is_repealed: clause.is_repealed })
  var as_written = copy @outline

  // allow(slow-guard): the order is checked once for each file.
  as_written.bring_in_adopted(arrivals)
  match status {
    :adopted => @outline = as_written
    :draft => @outline.bring_in_draft(arrivals)
  }

  for at, clause in as_written.clauses {
    @wordings[clause.id] = Frozen.of(wording.brought_in(file[at].words, clause, as_written))
  }
}

// The outline has just the file's clauses, under the file's numbers.
pub spec fn is_numbered_as(outline: Outline, file: [text_file.Clause]) -> Bool {
  outline.clauses.size == file.size and every at, clause in outline.clauses {
    clause.number == file[at].number and clause.is_repealed == file[at].is_repealed
  }
}

// The whole file has come in, with ids that count from `first`. A draft lacks just its repealed
// clauses.
pub spec fn Document.holds(self, file: [text_file.Clause], status: Status, first: Id) -> Bool {
  match status {
    :adopted => @outline.is_adopted and is_numbered_as(@outline, file)
    :draft => not @outline.is_adopted and every at, written in file {
      @outline.clauses.any(clause => clause.id == first + at) == not written.is_repealed
    }
  }
}

// Asks whether a cited range should take in `newcomer`. The range is in the clause at position
// `citing`, and `piece` and `part` say where in its words.
pub data Question { citing: Size, piece: Size, part: Size, newcomer: Id }

spec fn Question.is_before(self, citing: Int, piece: Int, part: Int) -> Bool {
  @citing < citing or (@citing == citing and (@piece < piece or (@piece == piece and @part < part)))
}

// Asks about each range that the clause at `at` has been put inside.
pub fn Document.questions_after_placing(self, at: Size) -> List<Question> {
  claim every question: Question {
    result.has(question) == any before in 0..at {
      any after in 0..@outline.clauses.size {
        @outline.are_neighbors(before, at)
          and @outline.are_neighbors(at, after)
          and @is_open(question, @outline.clauses[at].id, [
            @outline.clauses[before].id,
            @outline.clauses[after].id,
          ])
      }
    }
  }

  before = @outline.previous_sibling(at) else return []
  after = @outline.next_sibling(at) else return []
  @questions(at, [@outline.clauses[before].id, @outline.clauses[after].id])
}

// Asks about each range that has the clause at `at`, which has just been split. That includes one
// which ends there, since the words of the second half were in it.
pub fn Document.questions_after_splitting(self, at: Size) -> List<Question> {
  claim every question: Question {
    result.has(question)
      == @is_open(question, @outline.clauses[at + 1].id, [@outline.clauses[at].id])
  }

  @questions(at + 1, [@outline.clauses[at].id])
}

// The question is about `newcomer`, and about a range that has all of `neighbors`. The range is in
// a clause that's in force, and in a reference that doesn't name the newcomer yet.
pub spec fn Document.is_open(self, question: Question, newcomer: Id, neighbors: [Id]) -> Bool {
  citing = @outline.clauses.get(question.citing) else return false
  words = @wordings.get(citing.id) else return false
  question.newcomer == newcomer
    and not citing.is_repealed
    and words.pieces.get(question.piece) is some(:citation(cited))
    and cited.parts.get(question.part) is some(Part { target: :range(range), .. })
    and neighbors.all(id => range.members.has(id))
    and not cited.names(newcomer)
}

fn Document.questions(self, at: Size, neighbors: [Id]) -> List<Question> {
  claim every question: Question {
    result.has(question) == @is_open(question, @outline.clauses[at].id, neighbors)
  }

  newcomer = @outline.clauses[at].id
  var questions = List<Question>()
  for citing, clause in @outline.clauses {
    // In each of the three loops, the questions so far are the open ones that come before this
    // spot.
    invariant every asked: Question {
      questions.has(asked)
        == (@is_open(asked, newcomer, neighbors) and asked.is_before(citing, 0, 0))
    }

    if clause.is_repealed { continue }
    for piece, each_piece in @wording(citing).pieces {
      invariant every asked: Question {
        questions.has(asked)
          == (@is_open(asked, newcomer, neighbors) and asked.is_before(citing, piece, 0))
      }

      :citation(cited) = each_piece else continue
      if cited.names(newcomer) { continue }
      for part, each_part in cited.parts {
        invariant every asked: Question {
          questions.has(asked)
            == (@is_open(asked, newcomer, neighbors) and asked.is_before(citing, piece, part))
        }

        :range(Range { members, .. }) = each_part.target else continue
        if neighbors.all(id => members.has(id)) {
          questions.push(Question { citing, piece, part, newcomer })
        }
      }
    }
  }

  questions
}

// Answers a question with yes. A no needs nothing done, since a range keeps to its members.
pub fn Document.include(edit self, question: Question) {
  claim is_inclusion(old self, self, question)

  var words = copy @wording(question.citing).value
  :citation(cited) = edit words.pieces[question.piece] else panic("a question is about a citation")
  :range(range) = edit cited.parts[question.part].target else panic("a question is about a range")
  range.members.push_unique(question.newcomer)
  range.members.sort()
  @wordings[@outline.clauses[question.citing].id] = Frozen.of(words)
}

// The question's range has gained the newcomer, and nothing else in the bylaws has changed.
pub spec fn is_inclusion(before: Document, after: Document, question: Question) -> Bool {
  citing = before.outline.clauses.get(question.citing) else return false
  was = before.wordings.get(citing.id) else return false
  now = after.wordings.get(citing.id) else return false
  identical(after.outline, before.outline)
    and now.takes_in(was.value, question.piece, question.part, question.newcomer)
    and every other: Id {
      if other != citing.id {
        identical(after.wordings.get(other), before.wordings.get(other))
      }
    }
}

// Writes the reference that a question is about, as it reads now.
pub fn Document.citation_text(self, question: Question) -> Text {
  here = @outline.clauses[question.citing].number
  @wording(question.citing).shown(here, @outline)[question.piece]
}

pub fn Document.citation_text_after_yes(self, question: Question) -> Text {
  var included = copy self
  included.include(question)
  included.citation_text(question)
}

// Entering a clause's words as the editor offers them leaves it with the references that it had.
pub fn retyping_keeps_references(before: Document, at: Size) -> Bool {
  claim if succeeds { result }

  var after = copy before
  after.reword(at, before.editable(at))
  before.wording(at).cites_the_same(after.wording(at).value, after.outline)
}
