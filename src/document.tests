import ./helpers { bylaws }

fn Document.lines(self) -> List<Text> {
  List.filled_by(@outline.clauses.size, at => "{@outline.clauses[at].number} {@editable(at)}")
}

test "references stay right as clauses are added and moved" {
  var text = bylaws(["s Subject to section 2(1), meet.", "s Notice", "u Post it."])
  text.reword(text.insert(Place { from: 0, level: :section }), "See section 2.")
  _ = text.move(2, Place { from: 0, level: :section })
  expect text.lines()
    == ["1 Notice", "1(1) Post it.", "2 See section 3.", "3 Subject to section 1(1), meet."]
}

test "a split reads both halves by the old numbers, and references stay with the first" {
  var text = bylaws(["s See section 2. And section 3.", "s Despite section 1.", "s End"])
  text.split(0, "See section 2. ", "And section 3.")
  expect text.lines() == ["1 See section 3.", "2 And section 4.", "3 Despite section 1.", "4 End"]
}

test "a split can't cut a reference, or leave a half blank" {
  var text = bylaws(["s Words"])
  expect text.split(0, "See sec", "tion 1 now") fails :inside_reference
  expect text.split(0, "See section 1", " of the Fire Act") fails :inside_reference
  expect text.split(0, "Words", " ") fails :blank
  expect text.lines() == ["1 Words"]
}

test "a flag survives an edit, until its brackets are taken off" {
  var text = bylaws(["s See section 2", "s Gone", "s Next"])
  text.remove(1)
  text.reword(0, text.editable(0) + " too")
  expect text.editable(0) == "See section [2 deleted] too"

  text.reword(0, "See section 2")
  _ = text.move(1, Place { from: 0, level: :section })
  expect text.editable(1) == "See section 1"
}

test "pasted words become one paragraph" {
  var text = bylaws(["s  See\r\n\tsection\u{a0}1\x1b "])
  _ = text.insert(Place { from: 0, level: :section })
  expect text.editable(1) == "See section 2"
}

test "a repealed clause can't be reworded" {
  var text = bylaws(["s Old"])
  text.adopt()
  text.remove(0)
  expect text.reword(0, "New") fails :repealed
}
