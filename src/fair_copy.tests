import ./helpers { bylaws }
import ./outline { Place }

fn sample() -> Document {
  bylaws([
    "s Meetings",
    "u Subject to section 3, meet monthly.",
    "u Despite subsection (1), do not meet",
    "p in August, or",
    `p under the Fire Act, \section 2.`,
    "s Notice is needed under section 1(1), and section 1(1) alone.",
    "s The mayor may waive",
    "p sections 1 to 2.",
  ])
}

test "the numbered text has each clause on a line, indented by its depth" {
  expect numbered_text(lines_of(sample())) == """
    1. Meetings
        (1) Subject to section 3, meet monthly.
        (2) Despite subsection (1), do not meet
            (a) in August, or
            (b) under the Fire Act, section 2.

    2. Notice is needed under section 1(1), and section 1(1) alone.

    3. The mayor may waive
        (a) sections 1 to 2.

    """
}

test "the list of references has those made, those received and the flagged clauses" {
  expect reference_list(lines_of(sample())) == """
    References made
      1(1) refers to 3
      1(2) refers to 1(1)
      2 refers to 1(1)
      3(a) refers to 1, 2

    References received
      1 is cited by 3(a)
      1(1) is cited by 1(2), 2
      2 is cited by 3(a)
      3 is cited by 1(1)

    Clauses with a flagged reference
      None

    """
}

test "a repealed clause leaves a marker, cites nothing, and is flagged where it's cited" {
  var text = bylaws(["s See section 2.", "s See section 1.", "s See sections 1 to 3."])
  text.adopt()
  text.remove(1)
  text.reword(text.insert(Place { from: 3, level: :section }), "See section 9.")
  expect numbered_text(lines_of(text)).lines().filter(line => not line.is_empty()) == [
    "1. See section 2 [repealed].",
    "2. [Repealed]",
    "3. See sections 1 to 3 [2 repealed].",
    "4. See section [9 not found].",
  ]
  expect reference_list(lines_of(text)) == """
    References made
      1 refers to 2 [repealed]
      3 refers to 1, 2 [repealed], 3
      4 refers to [9 not found]

    References received
      1 is cited by 3
      2 is cited by 1, 3
      3 is cited by 3

    Clauses with a flagged reference
      1
      3
      4

    """
}

test "a deleted clause is flagged, and its successor isn't cited" {
  var text = bylaws(["s See section 2.", "s Gone", "s Next"])
  text.remove(1)
  lines = lines_of(text)
  expect lines[0].cites_text() == "[2 deleted]" and lines[0].is_flagged()
  expect lines[1].cited_by.is_empty()
}
