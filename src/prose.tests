// Builds sentences whose meaning is known, as a clerk would word them, and checks that a new first
// section changes the numbers of our own clauses and nothing else. The parser has no say in what's
// expected: each section number that has to follow is marked, as in "section #4", and so is each
// number that has to be flagged as unclear, as in "section <4>".
import ./document { Document }
import ./fair_copy
import ./helpers { bylaws }
import ./number { Level }
import ./outline { Place }
import ./reading/noun { Noun }

// Nine sections, of which 2, 3 and 9 have two subsections. The last of those has the words.
fn ending_with(words: Str) -> Document {
  var text = bylaws(["s A", "s B", "u C", "u D", "s E", "u F", "u G"])
  for level in [Level.section; 6].list() + [Level.subsection; 2].list() {
    text.reword(text.insert(Place { from: text.outline.clauses.size, level }), "Words")
  }

  text.reword(
    text.outline.clauses.size - 1,
    words.replace("#", "").replace("<", "").replace(">", ""),
  )
  text
}

fn Document.last_words(self) -> Text {
  lines = fair_copy.lines_of(self)
  lines[lines.size - 1].words()
}

// The words after a new first section. They also have to stay so when they're entered again.
fn renumbered(words: Str) -> Text {
  var text = ending_with(words)
  _ = text.insert(Place { from: 0, level: :section })
  (shown, last) = (text.last_words(), text.outline.clauses.size - 1)
  text.reword(last, text.editable(last))
  expect text.last_words() == shown
  shown
}

fn with_marks_followed(words: Str) -> Text {
  var expected = words.replace("<", "[").replace(">", " unclear]").replace("\\", "")
  for cited in 1..=9 { expected = expected.replace("#{cited}", "{cited + 1}") }

  expected
}

fn expect_only_marks_to_follow(words: Str) {
  expect renumbered(words) == with_marks_followed(words)
}

const finished_lists = [
  "section #2",
  "section #2 or #3",
  "Sections #2 and #3",
  "sections #1, #2, and #3",
  "sections #2 to #4",
  "clauses #1 and #2-#4",
  "subsections #2(1) and (2)",
]

// What makes the number before it a quantity.
const quantities = [
  " days' notice", " Members", " per cent", " copies", " June", "%", " %", "/3 of them", ",000",
  ",500,000 dollars", ":30", "-day notice",
]

test "a quantity after a reference keeps its value" {
  (list, joiner) = (each(finished_lists), each(" and ", " or ", ", ", ", and "))
  expect_only_marks_to_follow("Under {list}{joiner}{each(1, 7, 30)}{each(quantities)}.")
}

test "a figure doesn't make a range of the number before it" {
  list = each("section #2", "sections #2 and #3")
  expect_only_marks_to_follow("Raise {list} to {each("5%", "5,000", "7/8", "7:30", "5 June")}.")
}

const asides = ["", " (entry)", " (Powers of the clerk)", " inclusive", ", inclusive,"]

const other_texts = [
  "the Fire Act",
  "Schedule 1",
  "the 1998 Act",
  "that Act",
  "those Regulations",
  "the said Act",
  "the “Fire Act”",
  `"Fire Safety"`,
  "the Élections Act",
  "the Bylaw Enforcement Act",
  "the By-law No. 12",
  "the Bylaw 12",
  "the Bylaws Act 1910",
]

test "another text's numbers never change" {
  list = each(finished_lists).replace("#", "")
  expect_only_marks_to_follow("See {list}{each(asides)} of {each(other_texts)}, and section #5.")
}

test "our own numbers follow, whatever they're said to be of" {
  owner = each(
    "the Bylaws",
    "the By-laws Council may",
    "the Bylaw, Council may",
    "this Bylaw",
    "THESE BYLAWS",
    "the meeting",
    "the “quorum”",
    "the élus",
  )
  expect_only_marks_to_follow("Under {each(finished_lists)}{each(asides)} of {owner}.")
}

test "a backslash before any noun keeps its number, and isn't shown" {
  words = "{each(Noun.all).word}{each("", "s")} 2(1)"
  expect renumbered("Fire Act, \\{words}") == "Fire Act, {words}"
}

test "every number in a list follows, however they're joined" {
  aside = each(asides).trim_suffix(",")
  (comma, last) = (each(", ", ","), each(" and ", " or ", " nor ", " & ", " and/or ", ", and "))
  noun = each("section", "sections")
  expect renumbered("{noun} 1{aside}{comma}2{aside}{last}3(1){aside}")
    == "{noun} 2{aside}, 3{aside}{last}4(1){aside}"
}

test "after a comma, a number with a bracketed part is in the list, and a quantity still isn't" {
  more = each("#3(1)", "#3(1), #9(1)", "#3(1) to (2)", "#3(1), (2)", "#5, #3(2)")
  words = "Under {each(finished_lists)}, {more}{each(".", " members may", ", 3 members may")}"

  // "Subsections 5" is flagged, in a list as anywhere.
  expected = if words.contains("subsections") {
    words.replace("#5", "[5 not found]")
  } else {
    copy words
  }

  expect renumbered(words) == with_marks_followed(expected)

  lines = fair_copy.lines_of(ending_with(words))
  expect lines[lines.size - 1].cites_text().contains("3(2)") == more.contains("(2)")
}

test "a short number that's said to be elsewhere follows its clause there, or is flagged" {
  aside = each("", " (Fees)")
  owner = each(
    "section 2",
    "sections 2 and 3",
    "section 2 or 3",
    "sections 2 to 3",
    "section 2 to section 3",
    "the preceding section",
    "the said section",
    "such section",
    "each Section",
    "the other sections",
  )
  var text = ending_with("subsection (1){aside} of {owner}")
  _ = text.insert(Place { from: 2, level: :subsection })
  if aside.is_empty() and owner == "section 2" {
    expect text.last_words() == "subsection 2(2)"
  } else {
    expect text.last_words() == "subsection [(1) not found]{aside} of {owner}"
  }
}

test "no part of a chain is lost when it's flagged, and another text's chain isn't flagged" {
  chain = "paragraph (a) of subsection (1) of sections 2 and 3"
  expect renumbered(chain)
    == "paragraph [(a) not found] of subsection [(1) not found] of sections 3 and 4"
  expect_only_marks_to_follow("{chain} of the Fire Act")
}

const unclear_references = [
  "section <2>",
  "Sections <1>, <2> or <30>",
  "clauses <2 to 4>",
  "subsection <(1)>",
  "subsections <2(1)> and <(2)>",
  "paragraph <(a)> of subsection <(1)> of section <2>",
  "subsection <(1)> of sections <2> and <3>",
]

const joiners = [", ", ",", " and ", " or ", " nor ", " & ", " and/or ", ", and ", " (Fees) or "]

test "every reference that runs into another text's is flagged, and no other" {
  (reference, joiner) = (each(unclear_references), each(joiners))
  run = "{reference}{joiner}".repeat(each(1, 2))
  theirs = each("section 3 of the Fire Act", "subsection (1) of section 3 (entry) of that Act")
  expect_only_marks_to_follow("Section #1 yields to {run}{theirs}{joiner}section #5.")
}

test "a reference that's parted from another text's follows" {
  parting = each("\\", " of these bylaws", " applies", ";")
  expect_only_marks_to_follow(
    "Section #1 or {each(finished_lists)}{parting}{each(joiners)}section 3 of the Fire Act"
  )
}

test "a reference that's said to be of this section isn't another text's" {
  expect_only_marks_to_follow("subsection (1) of this section and section 3 of the Fire Act")
}

const unclear_short_references = [
  "subsection <(1)>",
  "Sub-sections <(1)> and <(2)>",
  "clauses <(1) to (2)>",
  "paragraph <(a)>",
  "paragraph <(a)> of subsection <(1)>",
]

test "a short number after a higher reference and a comma is flagged" {
  higher = each("section #2", "sections #2(1) and #3", "clauses #2 to #3")
  comma = each(", ", ",", " (Fees), ")
  expect_only_marks_to_follow("See {higher}{comma}{each(unclear_short_references)}, or section #5.")
}

test "a comma leaves in doubt just the short numbers that could belong before it" {
  expect_only_marks_to_follow(
    each(
      "section #2, subsection <(1)>, paragraph <(a)>",
      "section #2(1), paragraph <(a)>",
      "section #2, subsections <(1)>, #3(1) and (2)",
      "section [12 not found], subsection <(1)>",
      "paragraph <(a)> of subsection <2>, paragraph <(b)>",
      "section #2, subsection <(1)> of these bylaws",
      "section #2, subsection (1) of this section",
      "section #2, subsection #3(1)",
      "section #2, and subsection (1)",
      "section #2(2), subsection (1)",
      `section #2\, subsection (1)`,
    )
  )
  expect renumbered("sections 2 (Quorum) to 5, subsection (1)")
    == "sections [2 (Quorum) to 5 not found], subsection [(1) unclear]"
  expect renumbered("section 2, subsection (1) of section 3") == "section 3, subsection 4(1)"
}

test "a short number of that clause is flagged, but not one of that Act" {
  reference = each(unclear_short_references)
  noun = each(Noun.all).word
  owner = each("that {noun}", "those {noun}s", "That {noun.upper_ascii()}")
  aside = each("", " (Fees)")
  expect_only_marks_to_follow("Section #2 applies, but not {reference}{aside} of {owner}.")
  expect_only_marks_to_follow("See subsection (7){aside} of that {each("Act", "sectional plan")}.")
}

// The citing section gains a first subsection, and the citing subsection a first paragraph. That
// may change a short number that's marked as its own, as in "subsection ^(1)", and no other word.
fn expect_only_own_numbers_to_follow(words: Str) {
  var text = ending_with("Words")
  at = text.outline.clauses.size - 1
  for from in at + 1..at + 3 { _ = text.insert(Place { from, level: :paragraph }) }
  text.reword(at, words.replace("^", "").replace("<", "").replace(">", ""))
  _ = text.insert(Place { from: at + 1, level: :paragraph })
  _ = text.insert(Place { from: at - 1, level: :subsection })

  expected = with_marks_followed(words.replace("^(1)", "(2)").replace("^(a)", "(b)"))
  for _ in 0..2 {
    line = fair_copy.lines_of(text)[at + 1]
    expect line.words() == expected
    expect line.cites.any(label => label.text.starts_with("9")) == words.has('^')
    text.reword(at + 1, text.editable(at + 1))
  }
}

test "a short number in a list with a later one of a numbered clause is flagged" {
  first = each(
    "subsection <(1)>",
    "Sub-sections <(1)> and <(2)>",
    "clauses <(1) to (2)>",
    "subsection <(1)(a)>",
    "paragraph <(a)> of subsection <(1)>",
    "subsection <(1)> or clause [(3) unclear]",
    "subsection <(1)> or subsection <(2)>",
  )
  later = each(
    "subsection (2) of section 2",
    "subsections (1) and (2) of clause 3",
    "subsection [(2) not found] of sections 2 and 3",
    "subsection <(2)> of s. 2",
    "subsection <(2)> of this section <2>",
  )
  expect_only_own_numbers_to_follow("See {first}{each(joiners)}{later}.")
}

test "a later number's owner reaches back over short numbers alone, and to its own level" {
  expect_only_own_numbers_to_follow(
    each(
      "paragraph <(a)> or paragraph <(b)> of subsection <(1)> thereof",
      "subsection <(1)> or paragraph [(a) not found] of subsection [(2) not found] of sections 2-3",
      "subsection <(1)>, or paragraph ^(a), or subsection (2) of section 2",
      "paragraph ^(a) or subsection (2) of section 2",
      "subsection ^(1) or section 4 or subsection (2) of section 2",
      "subsection ^(1) or subsection 3(1) or subsection (2) of section 2",
      "subsection ^(1) of this section or subsection (2) of section 2",
      "subsection ^(1) or subsection ^(1) of this section or subsection (2) of section 2",
      "subsection ^(1); subsection (2) of section 2",
      `subsection ^(1)\ or subsection (2) of section 2`,
    )
  )
}

test "a short number straight after a higher reference is flagged" {
  higher = each("section 2", "sections 2(1) and 3", "clauses 2 to 3", "subsection (1) of section 2")
  gap = each(" ", " (Fees) ")
  expect_only_own_numbers_to_follow("See {higher}{gap}{each(unclear_short_references)} now.")
}

test "a space leaves in doubt just the short numbers that could belong before it" {
  expect_only_own_numbers_to_follow(
    each(
      "section 2 subsection <(1)> paragraph <(a)>",
      "section 2(1) paragraph <(a)>",
      "section 2 subsection ^(1) of this section",
      "section 2(2) subsection ^(1)",
      "section 2 lets subsection ^(1)",
      `section 2\ subsection ^(1)`,
      "subsection ^(1) section 3 of the Fire Act",
    )
  )
}

test "a short number is flagged if the words after it may give it to another clause" {
  noun = each(Noun.all).word
  after = each(
    "thereof",
    "in {noun} 2(1)",
    "IN {noun}s 2(1) and 3(1) of the Fire Act",
    "in \\{noun} 2",
    "in s. 2",
    "of s. 2",
    "of ss.2 and 3",
    "of the immediately preceding {noun}",
    "of one of the last two {noun.upper_ascii()}S",
    "of the definition of “notice” in {noun} 2(1)",
    "of item 2.5 in {noun} 2(1)",
    "of these bylaws under \\{noun} 2",
  )
  reference = each(unclear_short_references)
  expect_only_own_numbers_to_follow("See {reference}{each("", " (Fees)")} {after}.")
}

test "a short number is the citing clause's own if the words after it point nowhere else" {
  after = each(
    " of any change",
    " of any change{each(",", ";", ".")} See section 2",
    " of any breach of this section",
    " of this section under section 2",
    " of the members. The clerk's. The cafés.",
    " of any intersection or sectional plan",
    " in accordance with section 2",
    " in this section",
    ", 3(1) or (2) thereof",
    ", in section 2",
    " thereafter",
    "\\ {each("thereof", "in section 2", "of s. 2")}",
  )
  expect_only_own_numbers_to_follow("See subsection ^(1){after}.")
}

test "a number that's flagged by itself attaches nothing as an owner, and its chain keeps its words" {
  owner = "{each(Noun.all).word}{each("", "s")} {each("2", "2A", "12", "2(1)", "2.1")}"
  chain = each("clause (1)", "Paragraph (a)", "clauses (1) and (2)", "clause (a) of clause (1)")
  alone = fair_copy.lines_of(ending_with(owner))
  if not alone[alone.size - 1].is_flagged() { return }

  text = ending_with("{chain} of {owner}")
  lines = fair_copy.lines_of(text)
  expect lines[lines.size - 1].is_flagged() and lines.all(line => line.cited_by.is_empty())

  // A number that names nothing may be written plainly, but one that isn't a subsection's may not.
  if not owner.starts_with("section") and not owner.starts_with("clause") {
    bare = text.last_words().replace(" unclear]", "").replace(" not found]", "").replace("[", "")
    expect bare == "{chain} of {owner}"
  }
}

// Inserts a section inside the range 2 to 5, and returns its words after a yes and what it cites
// after a no.
fn with_insertion(words: Str) -> (Text, Text) {
  var text = ending_with(words)
  questions = text.questions_after_placing(text.insert(Place { from: 4, level: :section }))
  expect questions.size == 1

  var refused = copy text
  last = text.outline.clauses.size - 1
  refused.reword(last, refused.editable(last))
  text.include(questions[0])
  (text.last_words(), fair_copy.lines_of(refused)[last].cites_text())
}

test "a range follows both its ends and is asked about, whatever stands between them" {
  dash = "{each("", " ")}{each("-", "‐", "‑", "‒", "–", "—", "−")}{each("", " ")}"
  link = each(dash, " to ", " through ", " through to ", " thru ", " up to and including ")
  noun = each("section", "sections")
  expect with_insertion("{noun} 2{link}5 apply") == ("{noun} 2{link}6 apply", "2, 4, 5, 6")
}

test "a range with its noun repeated is one range" {
  noun = each("section", "clause")
  link = each(" to ", " through ", " – ")
  expect with_insertion("{noun} 2{link}{noun} 5 apply") == ("{noun}s 2{link}6 apply", "2, 4, 5, 6")
  expect renumbered("subsection (1){link}subsection (2) of section 3")
    == "subsections 4(1){link}(2)"
}

test "a to between two kinds of clause isn't a range" {
  expect_only_marks_to_follow("Apply section #2 to subsection #3(1).")
}

test "a range with a heading inside it is flagged, and not half followed" {
  expect renumbered("sections 2 (Quorum) to 5 (Voting)")
    == "sections [2 (Quorum) to 5 not found] (Voting)"
}
