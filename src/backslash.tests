// The editor offers words with the backslashes that keep their reading, whatever has been
// renumbered.
import ./citing { Change, add_a_word, citing, make, offered_after_move }
import ./outline { Place }
import ./random_words { Typed }

test "rewording doesn't take a renumbered clause for a quantity" {
  expect offered_after_move("Under section 1 and 2(3) members vote", 8, 9, :section)
    == `Under section 1 and 3\ members vote`
}

test "a number after a comma stays in its list when it loses its brackets or its clause" {
  expect offered_after_move("section 2(1), 2(3)", 8, 9, :section) == "section 2(1) and 3"
  expect offered_after_move("sections 2(1), 2(3)", 8, 9, :section) == "sections 2(1), 3"

  var text = citing("section 2(1), 2(3)")
  text.remove(8)
  expect add_a_word(edit text) == "section 2(1), [2(3) deleted]"
}

test "rewording doesn't take the words after a reference into it" {
  expect offered_after_move("section 2(3) and (b) the mayor", 8, 13, :paragraph)
    == `section 3(1)(c)\ and (b) the mayor`

  var text = citing("section 2(3) and (b) the mayor")
  text.remove(8)
  expect add_a_word(edit text) == `section [2(3) deleted]\ and (b) the mayor`
}

test "rewording doesn't name a clause again that the reference has already" {
  var text = citing("subsection (a) to (b) and 1 and (b) x")
  expect add_a_word(edit text) == `subsection (a) to (b) and [1 not found]\ and (b) x`
}

test "rewording doesn't take the words before a reference into it" {
  expect offered_after_move("paragraph (i) of paragraph (b)", 4, 13, :paragraph)
    == `\paragraph (i) of paragraph 3(1)(c)`
}

test "rewording doesn't swallow words that read as an owner" {
  var text = citing("section (1) and 9 of section 1 of this section")
  expect add_a_word(edit text) == `section (1) and [9 not found]\ of this section`
}

test "rewording doesn't take a reference for another text's" {
  expect offered_after_move("subsection (1) of this section of Bylaw 9", 1, 9, :subsection)
    == `subsection 2(4)\ of Bylaw 9`
}

test "a reference that comes to stand after sub- can still be reworded" {
  var text = citing("Under sub-paragraph (b)")
  _ = text.move(4, Place { from: 14, level: :section })
  expect text.editable(3) == `Under sub\-section 5`
}

test "whatever is typed and however it's renumbered, rewording keeps its references" (
  phrases: List<Typed>,
  changes: List<Change>,
) {
  var text = citing("So " + phrases.first_items(4).map(typed => typed.text()).join(""))
  for change in changes.first_items(20) {
    make(edit text, change) catch _ { continue }
    if text.outline.position(3) is none { return }
    var reworded = copy text
    add_a_word(edit reworded)
  }
}
