// Brings text files into bylaws, and checks them by their exports.
import json
import ./document { Document, Status }
import ./fair_copy { Line }
import ./helpers { bylaws }
import ./outline { Place }
import ./text_file

fn brought_in(file: Str, status: Status) -> Document {
  var text = Document.new()
  text.bring_in(text_file.read(file), status)
  text
}

fn adopted(file: Str) -> Document { brought_in(file, :adopted) }

fn Document.lines(self) -> List<Line> { fair_copy.lines_of(self) }

fn Document.exported(self) -> Text { fair_copy.numbered_text(@lines()) }

fn Document.reopened(self) -> Document {
  text = json.decode_saved<Document>(json.encode(self))
  expect text.cites_only_its_own() and text.matches_words_to_clauses()
  text
}

test "an adopted file keeps its numbers, its markers and its clauses that have no words" {
  file = [
    "\u{feff}1. (1) Subject to section",
    "2(a), council meets monthly.",
    `(2) Section 12 of the Fire Act applies, and so does \section 2.`,
    "2. The clerk gives notice of",
    "(a) the date, and",
    "(b) the place, as section 9 says.",
    "3. [Repealed by Bylaw 12]",
  ]
  var text = adopted(file.join("\r\n") + "\r\n").reopened()
  expect text.exported() == """
    1.
        (1) Subject to section 2(a), council meets monthly.
        (2) Section 12 of the Fire Act applies, and so does section 2.

    2. The clerk gives notice of
        (a) the date, and
        (b) the place, as section [9 not found] says.

    3. [Repealed by Bylaw 12]

    """
  expect text.lines().map(line => line.cites_text())
    == ["", "2(a)", "", "", "", "[9 not found]", ""]
  expect text.lines().filter(line => line.is_flagged()).map(line => "{line.number}") == ["2(b)"]
  expect text.outline.is_adopted and text.reword(6, "New") fails :repealed
}

test "a clause with no words can be given some, or be repealed" {
  var text = adopted("1. (1) A\n2. (1) B")
  expect text.editable(0) == ""
  text.reword(0, "Meetings")
  text.remove(2)
  expect text.exported() == "1. Meetings\n    (1) A\n\n2. [Repealed]\n    (1) [Repealed]\n"
}

test "only a marker from a file is kept, and it cites nothing" {
  var text = adopted("1. [Repealed by section 2]\n2. B")
  text.reword(1, "[Repealed by Bylaw 5]")
  text.remove(1)
  expect text.exported() == "1. [Repealed by section 2]\n\n2. [Repealed]\n"
  expect text.lines()[1].cited_by.is_empty()
}

test "a range takes in all that the file has between its ends" {
  text = adopted("1. See sections 2 to 3.\n2. B\n(1) C\n2ZA. D\n2A. E\n3. F\n3A. G")
  expect text.lines()[0].cites_text() == "2, 2ZA, 2A, 3"
}

test "only empty bylaws take a file, and what was deleted from them stays apart" {
  var text = bylaws(["s Old", "s See section 1."])
  (file, status) = (text_file.read("1. See section 2.\n2. New"), each(Status.all))
  expect text.bring_in(file, status) fails :not_empty
  expect text == bylaws(["s Old", "s See section 1."])

  text.remove(0)
  text.remove(0)
  text.bring_in(file, status)
  text.reword(text.insert(Place { from: 1, level: :section }), "Newer")
  expect text.reopened().exported() == match status {
    :adopted => "1. See section 2.\n\n1A. Newer\n\n2. New\n"
    :draft => "1. See section 3.\n\n2. Newer\n\n3. New\n"
  }
}

test "a draft drops what's repealed and closes up the rest, and references follow" {
  file = """
    A1. See section 1(1)(a) [repealed], and paragraph 2(2A)(aa).
    1. [Repealed]
    (1) [Repealed]
    (a) [Repealed]
    2. (1) [Repealed]
    (2) Despite subsection (2A) of this section, subsections (1) to (2A) [2(1) repealed] apply.
    (2A) (a) [Repealed]
    (aa) See section A1.
    """
  expect brought_in(file, :draft).reopened().exported() == """
    1. See section [1(1)(a) deleted], and paragraph 2(2)(a).

    2.
        (1) Despite subsection (2) of this section, subsections (1) to (2) and [2(1) deleted] apply.
        (2)
            (a) See section 1.

    """
  expect brought_in("1. [Repealed]", :draft).reopened().outline.is_empty_draft()
}

test "a file's flags stay flagged and unattached" {
  file = "1. See section [2 deleted].\n2. See section 1 and section 3 of the Fire Act."
  text = brought_in(file, each(Status.all))
  expect text.exported()
    == "1. See section [2 deleted].\n\n2. See section [1 unclear] and section 3 of the Fire Act.\n"
  expect text.lines().all(line => line.is_flagged() and line.cited_by.is_empty())
  expect brought_in(text.exported(), :draft).lines() == text.lines()
}

test "a number that the file lacks isn't attached to the clause that a draft gives it to" {
  text = brought_in("1. See section 3.\n1A. B\n2. C", :draft)
  expect text.lines()[0].words() == "See section [3 not found]."
  expect text.lines()[2].cited_by.is_empty()
}

// Brings the words in as section 1 of five, of which 3 and 3(1) are repealed.
fn citing_repealed(words: Str) -> Document {
  adopted("1. {words}\n(1) A\n2. B\n3. [Repealed]\n(1) [Repealed]\n4. C\n5. D")
}

test "a note after a reference to a repealed clause is worked out afresh, and never doubled" {
  (words, shown, offered) = each(
    ("section 3 [repealed].", "section 3 [repealed].", "section 3."),
    ("section 3.", "section 3 [repealed].", "section 3."),
    ("section 3[repealed] [repealed]", "section 3 [repealed]", "section 3"),
    (`section 3\ [repealed]`, "section 3 [repealed]", `section 3\`),
    ("section 3 (Fees) [repealed]", "section 3 [repealed] (Fees)", "section 3 (Fees)"),
    ("section 3 (é) [repealed] of Z", "section 3 [repealed] (é) of Z", `section 3\ (é) of Z`),
    ("sections 2 to 4 [2, 3(1) repealed]", "sections 2 to 4 [3 repealed]", "sections 2 to 4"),
    ("sections 3 [repealed] and 4", "sections 3 and 4 [3 repealed]", "sections 3 and 4"),
    (
      "clause 3 [repealed] or clause 3(1) [repealed]",
      "clause 3 [repealed] or clause 3(1) [repealed]",
      "clause 3 or clause 3(1)",
    ),
    (
      "section 3 and 5 [3 repealed] members",
      "section 3 and 5 [3 repealed] members",
      `section 3 and 5\ members`,
    ),
    (
      "section 3 [repealed] or section 4 of the Act",
      "section 3 [repealed] or section 4 of the Act",
      `section 3\ or section 4 of the Act`,
    ),
  )
  text = citing_repealed("See {words}")
  expect text.lines()[0].words() == "See {shown}" and text.editable(0) == "See {offered}"
}

test "a bracket that isn't a note on a repealed clause is part of the words" {
  words = each(
    "section 2 [repealed]",
    "section 3 of the Fire Act [repealed]",
    "section 3 [repealed] and Bylaw 7 [repealed]",
    "section 3 [repealed] [since repealed]",
    "[repealed] [ section 3 [repealed] [",
  )
  expect citing_repealed(words).lines()[0].words() == words
}

test "a flag takes the place of its own number, and leaves the file's words around it" {
  (words, shown) = each(
    ("SECTION 9", "SECTION [9 not found]"),
    ("clauses 1(1), 1 (1) and 9", "clauses 1(1), 1 (1) and [9 not found]"),
    ("section 4 to section 5 or 9", "section 4 to section 5 or [9 not found]"),
    ("subsection (9) of this section", "subsection [1(9) not found] of this section"),
    ("clauses (1) and (9) of section 1", "clauses (1) and [1(9) not found] of section 1"),
    ("SECTION 2 or section 3 of the Act", "SECTION [2 unclear] or section 3 of the Act"),
    // Left as it was, this (1) would be read as section 1's.
    ("clauses (9) and (1) of section 3", "clauses [3(9) not found] and 3(1) [3(1) repealed]"),
    ("subsection (9) of section 2", "subsection [2(9) not found]"),
  )
  var text = citing_repealed(words).reopened()
  line = copy text.lines()[0]
  expect line.words() == shown and line.is_flagged()
  expect adopted(text.exported()).exported() == text.exported()

  text.reword(0, text.editable(0))
  expect text.lines()[0].cites == line.cites
}
