import ./fair_copy
import ./helpers { bylaws }

fn Document.lines(self) -> List<Text> {
  List.filled_by(@outline.clauses.size, at => "{@outline.clauses[at].number} {@editable(at)}")
}

test "references stay right as clauses are added and moved" {
  var text = bylaws(["s Subject to section 2(1), meet.", "s Notice", "u Post it."])
  text.reword(text.insert(Place { from: 0, level: :section }), "See section 2.")
  _ = text.move(2, Place { from: 0, level: :section })
  expect text.lines()
    == ["1 Notice", "1(1) Post it.", "2 See section 3.", "3 Subject to section 1(1), meet."]
}

test "a split reads both halves by the old numbers, and references stay with the first" {
  var text = bylaws(["s See section 2. And section 3.", "s Despite section 1.", "s End"])
  text.split(0, "See section 2. ", "And section 3.")
  expect text.lines() == ["1 See section 3.", "2 And section 4.", "3 Despite section 1.", "4 End"]
}

test "a split can't cut a reference, or leave a half blank" {
  var text = bylaws(["s Words"])
  expect text.split(0, "See sec", "tion 1 now") fails :inside_reference
  expect text.split(0, "See section 1", " of the Fire Act") fails :inside_reference
  expect text.split(0, "Words", " ") fails :blank
  expect text.lines() == ["1 Words"]
}

test "a join keeps the references in both clauses, and those to the clauses under it" {
  var text = bylaws([
    "s See section 3.",
    "s Despite subsection (1) of this section,",
    "u meet.",
    "s Under section 2(1).",
  ])
  text.join(1)
  expect text.lines() == [
    "1 See section 2. Despite subsection (1) of this section,",
    "1(1) meet.",
    "2 Under section 1(1).",
  ]
}

test "a reference to a joined clause is flagged, and slides onto no other" {
  (typed, in_draft, once_adopted) = each(
    ("section 3", "section [3 deleted]", "3 [repealed]"),
    ("sections 2 to 4", "sections 2 to 3 and [3 deleted]", "2, 3 [repealed], 4"),
  )
  var text = bylaws(["s {typed}", "s Two", "s Three", "s Four"]), adopted = copy text
  text.join(2)
  expect text.editable(0) == in_draft

  adopted.adopt()
  adopted.join(2)
  expect fair_copy.lines_of(adopted)[0].cites_text() == once_adopted
}

test "a flag survives an edit, until its brackets are taken off" {
  var text = bylaws(["s See section 2", "s Gone", "s Next"])
  text.remove(1)
  text.reword(0, text.editable(0) + " too")
  expect text.editable(0) == "See section [2 deleted] too"

  text.reword(0, "See section 2")
  _ = text.move(1, Place { from: 0, level: :section })
  expect text.editable(1) == "See section 1"
}

test "a short number is flagged if it isn't clear whose it is" {
  owner = each("sections 1 and 2", "the preceding section")
  text = bylaws(["s One", "u A", "s Two", "u See subsection (1) of {owner}."])
  expect text.editable(3) == "See subsection [(1) not found] of {owner}."
}

test "pasted words become one paragraph" {
  var text = bylaws(["s  See\r\n\tsection\u{a0}1\x1b "])
  _ = text.insert(Place { from: 0, level: :section })
  expect text.editable(1) == "See section 2"
}

test "a repealed clause can't be reworded" {
  var text = bylaws(["s Old"])
  text.adopt()
  text.remove(0)
  expect text.reword(0, "New") fails :repealed
}

fn with_range() -> Document {
  bylaws(["s See sections 3 to 5.", "s Two", "s Three", "s Four", "s Five", "s Six"])
}

test "a range takes in an insertion only after a yes" {
  var text = with_range()
  [question] = text.questions_after_placing(text.insert(Place { from: 4, level: :section }))
    else panic("it should ask once")
  expect text.citation_text(question) == "sections 3 to 4 and 6"
  text.include(question)
  expect text.editable(0) == "See sections 3 to 6."
}

test "a range is asked about when its noun is repeated, or it has a long dash" {
  var text = with_range()
  text.reword(0, each("See section 3 to section 5.", "See sections 3—5."))
  expect text.questions_after_placing(text.insert(Place { from: 4, level: :section })).size == 1
}

test "after adoption, a no leaves the new number out, and a yes leaves the words alone" {
  var text = with_range()
  text.adopt()
  questions = text.questions_after_placing(text.insert(Place { from: 3, level: :section }))
  expect text.editable(0) == "See sections 3 and 4 to 5."
  text.include(questions[0])
  expect text.editable(0) == "See sections 3 to 5."
}

test "nothing is asked about a clause beside a range, or under one of its members" {
  var text = with_range()
  place = each(
    Place { from: 2, level: :section },
    Place { from: 5, level: :section },
    Place { from: 4, level: :subsection },
  )
  expect text.questions_after_placing(text.insert(place)).is_empty()
}

test "a clause that's moved into a range is asked about, unless it's a member" {
  var text = with_range()
  expect text.questions_after_placing(text.move(2, Place { from: 4, level: :section })).is_empty()
  expect text.questions_after_placing(text.move(5, Place { from: 4, level: :section })).size == 1
}

test "splitting any member of a range asks about the second half" {
  var text = with_range()
  at = each(1..6)
  text.split(at, "One.", "Other.")
  expect text.questions_after_splitting(at).size == if 2 <= at <= 4 { 1 } else { 0 }
}

test "each range is asked about, but not a list or a repealed clause's range" {
  var text =
    bylaws(["s sections 1 to 2", "s sections 1 and 2", "s sections 1 to 3", "s clauses 1-4"])
  text.adopt()
  text.remove(2)
  questions = text.questions_after_placing(text.insert(Place { from: 1, level: :section }))
  expect questions.map(question => question.citing) == [0, 4]
}

test "nothing is asked about a clause that the same reference already names" {
  var text = bylaws(["s See sections 2 and 3 to 4.", "s Two", "s Three", "s Four"])
  expect text.questions_after_placing(text.move(1, Place { from: 3, level: :section })).is_empty()
  expect text.editable(0) == "See sections 3 and 2 and 4."
}
