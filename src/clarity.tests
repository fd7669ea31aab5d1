import ./citing { Change, add_a_word, citing, citing_at, make, offered_after_move, seen }
import ./document { Document }
import ./fair_copy
import ./outline { Place }
import ./phrase
import ./random_words { Typed }

// An export has no backslashes, so this reads the words just as they're shown. No number in one of
// their references may get an unclear flag that it doesn't have already.
fn expect_to_be_clear(text: Document) {
  line = fair_copy.lines_of(text)[citing_at(text)]
  shown = line.words()
  kinds = line.segments.flat_map(segment => List.filled(segment.text.size, segment.kind))
  for found in phrase.find_all(shown, line.number) {
    for item in found.items {
      at = found.start + item.start
      if kinds[at] == :words or shown[at] == '[' { continue }
      expect not (item.mention is :flag(flag) and flag.ends_with(" unclear]"))
    }
  }
}

const clear_settings = [
  "Despite section 2, SHORT applies",
  "Despite section 2 SHORT applies",
  "Despite section 2(3), SHORT applies",
  "Despite sections 9 and 2(3), SHORT applies",
  `Despite \section 2, SHORT applies`,
  `Despite section 2\, SHORT applies`,
  "SHORT of a notice under section 2",
  "SHORT in section 2",
  "SHORT thereof",
  "SHORT or subsection (2) of section 2",
  "paragraph (b), SHORT or paragraph (a) of subsection 3(1)",
  "SHORT and section 3 of the Fire Act",
  "section 4 or SHORT and section 3 of the Fire Act",
]

const short_references = [
  "subsection (1)",
  "subsection (1) of section 1",
  "subsection (1) of section 2",
  "subsection (1) of this section",
  "subsection (1) of this section 1",
  "subsection (9) of this section",
  "subsections (1) and (9) of section 1",
  "subsections (1) to (2) of section 1",
  "paragraph (b) of subsection (2) of section 1",
  "paragraph (b) of this subsection",
  "paragraph (b) of this subsection (2)",
]

const renumberings: List<Change> = [
  :insert(0, :section),
  :insert(1, :subsection),
  :insert(2, :subsection),
  :insert(3, :paragraph),
  :move(1, 9, :subsection),
  :move(2, 9, :subsection),
  :move(2, 14, :section),
  :move(3, 2, :paragraph),
  :move(6, 1, :subsection),
  :move(8, 9, :section),
  :remove(1),
]

test "no renumbering makes clear words unclear, whatever stands around a short number" {
  typed = each(clear_settings).replace("SHORT", each(short_references))
  var text = citing(typed)
  if seen(citing(typed.replace("\\", ""))).0.contains("unclear") { return }
  expect_to_be_clear(text)
  make(edit text, each(renumberings))
  expect_to_be_clear(text)
  add_a_word(edit text)
}

test "whatever is typed and however it's renumbered, clear words stay clear" (
  phrases: List<Typed>,
  changes: List<Change>,
) {
  typed = "So " + phrases.first_items(3).map(each => each.text()).join("").replace("\\", "")
  var text = citing(typed)
  expect_to_be_clear(text)
  for change in changes.first_items(20) {
    make(edit text, change) catch _ { continue }
    if text.outline.position(3) is none { return }
    expect_to_be_clear(text)
  }
}

test "a reference says more only where it has to" {
  (typed, change, shown) = each(
    ("clause (1) of section 1 of any fee", Change.insert(0, :section), "clause (1) of any fee"),
    ("clause (1) of section 1 of s. 2", Change.insert(0, :section), "clause 2(1) of s. 2"),
    (`section 4\, clause (1)`, Change.insert(1, :subsection), "section 4, clause (2)"),
    (
      "clause (1) of this section or section 3 of the Act",
      Change.move(1, 9, :subsection),
      "clause 2(4) of these bylaws or section 3 of the Act",
    ),
    (
      "section 4 or clause (1) of this section or section 3 of the Act",
      Change.remove(1),
      "section 4 of these bylaws or clause [1(1) deleted] or section 3 of the Act",
    ),
    (
      "clause (1) of section 2 or section 4 or clause (9) of this section of Bylaw 9",
      Change.insert(1, :subsection),
      "clause (1) of section 2 or section 4 of these bylaws or clause [1(9) not found] of Bylaw 9",
    ),
    (
      "clause 1 to clause (1) or clause (9) of this section of Bylaw 9",
      Change.insert(1, :subsection),
      "clause 1 to clause 1(2) of these bylaws or clause [1(9) not found] of Bylaw 9",
    ),
    (
      "section 9 and (1), clause (a), (1), clause (a)",
      Change.insert(0, :section),
      "section [9 not found] and (1), clause 2(2)(a), (1), clause 2(2)(a)",
    ),
    (
      "section 9, (1) to section 2(1), (1) of the next section",
      Change.insert(1, :subsection),
      "section [9 not found], (1) to section 2(1), (1) of the next section",
    ),
    (
      "section 4, subsection 1, (1) of the Act",
      Change.insert(1, :subsection),
      "section 4 of these bylaws, subsection [1 not found], (1) of the Act",
    ),
    (
      "section 4, clause (a), (1) or section 3 of the Act",
      Change.insert(1, :subsection),
      "section 4 of these bylaws, clause [(a) unclear], (1) or section 3 of the Act",
    ),
  )
  var text = citing(typed)
  make(edit text, change)
  expect seen(text).0 == shown
  add_a_word(edit text)
}

test "a move neither settles an unclear number nor unsettles a clear one" {
  expect offered_after_move("section 4, subsection (1)", 13, 13, :subsection)
    == "section 3(2), subsection [(1) unclear]"
  expect offered_after_move("section 2(3), subsection (1)", 8, 9, :section)
    == "section 3, subsection 1(1)"
}

test "a question shows a range as its clause will have it" {
  var text = citing("Despite section 2, clauses (1) to (2) of section 1 apply")
  questions = text.questions_after_placing(text.insert(Place { from: 2, level: :subsection }))
  expect text.citation_text(questions[0]) == "clauses 1(1) and (3)"
  expect text.citation_text_after_yes(questions[0]) == "clauses 1(1) to (3)"
}

test "a reference that was written in full stays so after a join" {
  var text = citing("Despite section 2(3), clause (1)")
  text.reword(4, "of a notice under section 4")
  make(edit text, :move(8, 9, :section))
  text.join(4)
  expect seen(text).0 == "Despite section 3, clause 1(1) of a notice under section 5"
}
