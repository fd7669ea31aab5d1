import json
import ./helpers { draft }
import ./outline { Place }

// Attaches `typed` in the draft's last clause, makes a change, and returns how it reads then.
fn after_change<E>(levels: Str, typed: Str, change: fn(edit Outline) fails E) -> Text {
  var text = draft(levels)
  citing = copy text.clauses[text.clauses.size - 1]
  citation = attach(typed, phrase.find_all(typed, citing.number)[0], text)
  change(edit text)
  at = text.position(citing.id) else panic("the citing clause was removed")
  citation.text(text.clauses[at].number, text)
}

fn with_new_first_section(levels: Str, typed: Str) -> Text {
  after_change(levels, typed, (edit text) => _ = text.insert(Place { from: 0, level: :section }))
}

fn moved(levels: Str, typed: Str, at: Size, from: Size, level: number.Level) -> Text {
  after_change(levels, typed, (edit text) => _ = text.move(at, Place { from, level }))
}

test "a reference follows its clause, in the manner that it was written" {
  expect with_new_first_section("suus", "Section 1(2)") == "Section 2(2)"
  expect with_new_first_section("ssss", "clauses 1, 2, or 3") == "clauses 2, 3, or 4"
  expect with_new_first_section("ssss", "sections 1–3") == "sections 2–4"
  expect with_new_first_section("suuus", "section 1(1) to (3)") == "section 2(1) to (3)"
  expect with_new_first_section("suus", "subsection (2) of section 1") == "subsection 2(2)"
}

test "what was typed is known apart from its flags, and is saved under the old names" {
  (typed, text) = ("SECTION 9", draft("s"))
  cited = attach(typed, phrase.find_all(typed, text.clauses[0].number)[0], text, is_verbatim: true)
  expect cited.typed() == typed and cited.kept_wording == "SECTION [9 not found]"
  expect json.encode(cited).ends_with(`"typed":"SECTION [9 not found]","unresolved":"SECTION 9"}`)
}

test "the clerk's wording stays while it's right" {
  typed = each("subsection (1) of this section", "SECTION 1 (1)", "sections 1(1) and 1(2)")
  expect after_change("suuu", typed, (edit _) => {}) == typed
}

test "a short reference is written out when its clause is no longer near" {
  expect with_new_first_section("suu", "subsection (1)") == "subsection (1)"
  expect moved("ssuu", "subsection (1)", 2, 1, :subsection) == "subsection 1(1)"
  expect moved("ssuu", "subsection (1)", 3, 1, :subsection) == "subsection 2(1)"
  expect moved("suupp", "paragraph (a)", 3, 2, :paragraph) == "paragraph (1)(a)"
  expect moved("supp", "paragraph (a)", 2, 1, :paragraph) == "paragraph 1(a)"
}

test "of this section stays after a new number, while it's true" {
  one = "subsection (1) of this section"
  expect moved("suuu", one, 1, 3, :subsection) == "subsection (2) of this section"
  expect moved("suuu", one.upper_ascii(), 1, 3, :subsection) == "Subsection (2) OF THIS SECTION"
  expect moved("suppp", "paragraph (a) of {one}", 2, 4, :paragraph)
    == "paragraph (1)(b) of this section"
  expect moved("sppu", "paragraph (a) of this section", 1, 3, :paragraph)
    == "paragraph (b) of this section"
  expect moved("ssuu", one, 2, 1, :subsection) == "subsection 1(1)"
  expect moved("ssuu", one, 3, 1, :subsection) == "subsection 2(1)"
  expect moved("suu", one, 1, 3, :section) == "section 2"

  two = "subsections (1) to (2) of this section"
  expect moved("suuuu", two, 3, 2, :subsection) == "subsections (1) and (3) of this section"
  expect moved("ssuuu", two, 3, 1, :subsection) == "subsections 1(1) and 2(1)"
}

test "of this subsection stays after a new number, while it's true" {
  typed = "paragraph (a) of this subsection"
  expect moved("suppp", typed, 2, 4, :paragraph) == "paragraph (b) of this subsection"
  expect moved("suupp", typed, 3, 2, :paragraph) == "paragraph (1)(a)"
  expect moved("supp", typed, 2, 1, :subsection) == "subsection (1)"
}

test "of this section stays beside a deleted clause's flag, unless that comes first" {
  typed = "subsections (1) and (2) of this section"
  expect after_change("suuu", typed, (edit text) => text.remove(2))
    == "subsections (1) and [1(2) deleted] of this section"
  expect after_change("suuu", typed, (edit text) => text.remove(1))
    == "subsections [1(1) deleted] and 1(1)"
}

test "of this section stays in a list that was typed with a number that names nothing" {
  expect moved("suuu", "subsections (1) and (9) of this section", 1, 3, :subsection)
    == "subsections (2) and [1(9) not found] of this section"
}

test "the noun changes with the level" {
  expect moved("suu", "Subsection (1)", 1, 1, :section) == "Section 2"
  expect moved("supp", "paragraph (a)", 2, 1, :subsection) == "subsection (1)"
  expect moved("sss", "section 2", 1, 1, :subsection) == "section 1(1)"
}

test "a range keeps its members when one moves away" {
  expect moved("ssssss", "sections 1 to 4", 1, 5, :section) == "sections 1 to 3 and 5"
  expect moved("ssssss", "sections 1 to 4", 0, 3, :section) == "sections 1 to 4"
}

test "a range doesn't take in a clause that lands between its ends" {
  expect moved("ssssss", "sections 1 to 4", 4, 2, :section) == "sections 1 to 2 and 4 to 5"
}

test "a reference to a deleted clause is flagged" {
  expect after_change("ssss", "section 2", (edit text) => text.remove(1)) == "section [2 deleted]"
  expect after_change("sus", "section 1(1)", (edit text) => text.remove(0))
    == "section [1(1) deleted]"
  expect after_change("ssss", "sections 1 to 3", (edit text) => text.remove(1))
    == "sections 1 to 2 and [2 deleted]"
}

test "a number that names nothing is flagged, and isn't attached later" {
  expect with_new_first_section("ss", "sections 1 and 3") == "sections 2 and [3 not found]"
  expect with_new_first_section("ss", "sections 2 to 1") == "sections [2 to 1 not found]"
  expect with_new_first_section("sus", "sections 1(1) to 2") == "sections [1(1) to 2 not found]"
}
