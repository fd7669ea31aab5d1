import ../citing { Change, citing, citing_at, make, plain_words, seen }
import ../document { Document }
import ../fair_copy

// Any such number that's shown has to be the citing section's or subsection's, as it is now.
fn expect_no_number_left_behind(text: Document) {
  line = fair_copy.lines_of(text)[citing_at(text)]
  expect plain_words(line) == "See # now"
  own = (seen(text).0.cut_text(" of this ").1 else return).trim_suffix(" now")
  expect [
    "section {line.number.part_text(:section)}",
    "subsection {line.number.part_text(:subsection)}",
    "subsection {line.number.with_part(:subsection, line.number.subsection)}",
  ].has(own)
}

test "no number after of this section is left behind, however the clauses are renumbered" (
  changes: List<Change>,
) {
  reference = each(
    "subsection (1) of this section 1",
    "clauses (1) to (2) of this section 1",
    "paragraph (b) of subsection (2) of this section 1",
    "paragraph (b) of this subsection (2)",
    "paragraph (b) of this subsection 1(2)",
  )
  var text = citing("See {reference} now")
  for change in changes.first_items(20) {
    make(edit text, change) catch _ { continue }
    if text.outline.position(3) is none { return }
    expect_no_number_left_behind(text)
  }
}

test "a wrong number after of this section attaches nothing to the citing section" {
  owner = each(
    "section {each("2", "1A", "9", "1(2)", "(2)", "1.2", "1 or 2", "[1 deleted]")}",
    "subsection {each("(1)", "(9)", "2", "1", "2(2)", "(2)(a)")}",
  )
  reference = each("clause (1)", "clause (b)", "clause (b) of clause (2)", "clause (1) (Fees)")
  text = citing("{reference} of this {owner}")
  expect seen(text).0.starts_with("clause [(") and seen(text).0.contains(" of this ")
  expect reference.contains("Fees") or text.wording(3).cited_ids().is_empty()
}

test "a quantity, a heading or a lettered item after of this section is still plain words" {
  rest = each("30 days' notice", "1 member", "1/3 of them", "(Fees)", "(a) the mayor", `\2`)
  var text = citing("Under clause (1) of this section {rest}")
  make(edit text, :insert(0, :section))
  expect seen(text)
    == ("Under clause (1) of this section {rest.trim_prefix("\\")}", Set.of(["2(1)"]))
}
