import ./document { Document, Status }
import ./fair_copy
import ./helpers { bylaws }
import ./number { Level }
import ./outline { Place }
import ./text_file

// The clause 1(2)(a), whose id is 3, has the words. Its references are read by these numbers:
// 1, 1(1), 1(2), 1(2)(a), 1(2)(b), 2, 2(1), 2(2), 2(3), 3, 3(1), 3(1)(a), 3(1)(b) and 4.
fn citing(typed: Str) -> Document {
  bylaws([
    "s A",
    "u B",
    "u C",
    "p {typed}",
    "p D",
    "s E",
    "u F",
    "u G",
    "u H",
    "s I",
    "u J",
    "p K",
    "p L",
    "s M",
  ])
}

fn Document.citing_at(self) -> Size { @outline.position(3) else panic("it was deleted") }

// What the reader sees of the citing clause.
fn Document.seen(self) -> (Text, Set<Text>) {
  line = fair_copy.lines_of(self)[@citing_at()]
  (line.words(), Set.of(line.cites.map(label => label.text)))
}

// Adds a word to the citing clause, and returns what the editor offered. Nothing else may change.
fn Document.add_a_word(edit self) -> ignorable Text {
  (words, cites) = @seen()
  offered = @editable(@citing_at())
  @reword(@citing_at(), "Also {offered}")
  expect @seen() == ("Also {words}", cites)
  offered
}

fn offered_after_move(typed: Str, at: Size, from: Size, level: Level) -> Text {
  var text = citing(typed)
  _ = text.move(at, Place { from, level })
  offered = text.add_a_word()
  expect text.add_a_word() == "Also {offered}"
  offered
}

test "rewording doesn't take a renumbered clause for a quantity" {
  expect offered_after_move("Under section 1 and 2(3) members vote", 8, 9, :section)
    == `Under section 1 and 3\ members vote`
}

test "a number after a comma stays in its list when it loses its brackets or its clause" {
  expect offered_after_move("section 2(1), 2(3)", 8, 9, :section) == "section 2(1) and 3"
  expect offered_after_move("sections 2(1), 2(3)", 8, 9, :section) == "sections 2(1), 3"

  var text = citing("section 2(1), 2(3)")
  text.remove(8)
  expect text.add_a_word() == "section 2(1), [2(3) deleted]"
}

test "rewording doesn't take the words after a reference into it" {
  expect offered_after_move("section 2(3) and (b) the mayor", 8, 13, :paragraph)
    == `section 3(1)(c)\ and (b) the mayor`

  var text = citing("section 2(3) and (b) the mayor")
  text.remove(8)
  expect text.add_a_word() == `section [2(3) deleted]\ and (b) the mayor`
}

test "rewording doesn't name a clause again that the reference has already" {
  var text = citing("subsection (a) to (b) and 1 and (b) x")
  expect text.add_a_word() == `subsection (a) to (b) and [1 not found]\ and (b) x`
}

test "rewording doesn't take the words before a reference into it" {
  expect offered_after_move("paragraph (i) of paragraph (b)", 4, 13, :paragraph)
    == `\paragraph (i) of paragraph 3(1)(c)`
}

test "rewording doesn't swallow words that read as an owner" {
  var text = citing("section (1) and 9 of section 1 of this section")
  expect text.add_a_word() == `section (1) and [9 not found]\ of this section`
}

test "rewording doesn't take a reference for another text's" {
  expect offered_after_move("subsection (1) of this section of Bylaw 9", 1, 9, :subsection)
    == `subsection 2(4)\ of Bylaw 9`
}

test "a reference that comes to stand after sub- can still be reworded" {
  var text = citing("Under sub-paragraph (b)")
  _ = text.move(4, Place { from: 14, level: :section })
  expect text.editable(3) == `Under sub\-section 5`
}

test "words that were saved with another reading keep it when they're reworded" {
  (first, words, second, offered) = each(
    ("section 2", " and section 3 of the Act", "", `section 2\ and section 3 of the Act`),
    ("section 3(1)", ", 2(2)", "", `section 3(1)\, 2(2)`),
    ("section 2", ", ", "subsection (1)", `section 2\, subsection (1)`),
    ("section 2", " ", "subsection (1)", `section 2\ subsection (1)`),
    ("subsection (1)", " in ", "section 2", `subsection (1)\ in section 2`),
    ("subsection (1)", " of s. 2", "", `subsection (1)\ of s. 2`),
    ("clause (1)", " or ", "clause (2) of section 2", `clause (1)\ or clause (2) of section 2`),
    (
      "",
      "clause (a) of clause (1) of that section",
      "",
      `\clause (a) of \clause (1) of that section`,
    ),
  )
  outline = citing("Words").outline
  here = outline.clauses[3].number
  pieces = read(first, here, outline).pieces + [:words(words)] + read(second, here, outline).pieces
  expect Wording { pieces }.editable(here, outline) == offered
}

test "a chain that was saved with subsection 2 taken for section 2 keeps its words and its clause" {
  outline = citing("Words").outline
  here = outline.clauses[3].number
  var saved = read("Clause (3) of section 2", here, outline).citations()[0]
  saved.kept_wording = "Clause (3) of subsection 2"
  expect saved.text(here, outline) == "Clause (3) of subsection 2"
  expect Wording { pieces: [:citation(saved)] }.editable(here, outline) == "Clause 2(3)"
}

test "a move neither settles an unclear number nor unsettles a clear one" {
  expect offered_after_move("section 4, subsection (1)", 13, 13, :subsection)
    == "section 3(2), subsection [(1) unclear]"
  expect offered_after_move("section 2(3), subsection (1)", 8, 9, :section)
    == "section 3, subsection 1(1)"
}

test "an unclear number stays flagged when it's split from what made it so" {
  var text = citing("section 2 and section 3 of the Fire Act")
  offered = text.editable(3)
  (before, after) = offered.cut_text(" and ")
  text.split(3, before, after else "")
  expect text.add_a_word() == "section [2 unclear]" and text.seen().1.keys() == ["[2 unclear]"]
}

test "a number that's typed again without being settled is flagged again" {
  (typed, shown) = each(
    ("section [2 unclear], subsection (1)", "section [2 unclear], subsection [(1) unclear]"),
    ("subsections [(1) unclear] and (2)", "subsections [(1) unclear] and [(2) unclear]"),
    (
      "section 1, section [2 unclear] or section 3 of the Act",
      "section [1 unclear], section [2 unclear] or section 3 of the Act",
    ),
  )
  expect citing(typed).seen().0 == shown
}

fn plain_words(line: fair_copy.Line) -> Text {
  line.segments.map(segment => if segment.kind == :words { segment.text } else { "#" }).join("")
}

// Types the words as 1(2)(c) and 1(2)(d), which nothing here cites, and joins the two. The reader
// has to see just what they had, also after rewording. Returns what the editor offered.
fn offered_after_join(first: Str, second: Str) -> ignorable Text {
  var text = citing("Words")
  for _ in 0..2 { _ = text.insert(Place { from: 3, level: :paragraph }) }
  text.reword(5, first)
  text.reword(6, second)
  halves = copy fair_copy.lines_of(text)[5..7]
  text.join(6)
  expect text.seen().1 == Set.of(halves.flat_map(line => line.cites).map(label => label.text))

  // A reference may only come to say more if the editor's own rewriting would now be unclear.
  joined = halves.map(line => line.words()).join(" ")
  is_rewritten = joined.replace("\\", "") != tidied("{first} {second}").replace("\\", "")
  if is_rewritten
      and phrase.find_unclear(joined, halves[0].number).any(((at, _)) => joined[at] != '[') {
    expect plain_words(fair_copy.lines_of(text)[5]).replace(" of these bylaws", "")
      == halves.map(plain_words).join(" ").replace(" of these bylaws", "")
  } else {
    expect text.seen().0 == joined
  }

  text.add_a_word()
}

test "a join changes no reading where the two clauses meet" {
  (first, second, offered) = each(
    ("See section", "4 applies", `See \section 4 applies`),
    ("See section 2", "of the Fire Act", `See section 2\ of the Fire Act`),
    ("See section 2", "and 3 others", `See section 2 and 3 others`),
    ("See sections 2", "to 4", `See sections 2\ to 4`),
    ("See section 2,", "subsection (1)", `See section 2\, subsection (1)`),
    ("See subsection (1) of", "section 2", `See subsection (1)\ of section 2`),
    ("See section 2 and", "section 3 of the Act", `See section 2\ and section 3 of the Act`),
    ("See section [2 unclear]", "or section 9", "See section [2 unclear] or section [9 not found]"),
    (
      "See section",
      "(1) to section 1 of section 9",
      `See \section (1) to section 1 of section [9 not found]`,
    ),
    (
      "See section 2 or clause (1) to 2(1)",
      "of that section",
      `See section 2 of these bylaws or clause [1(1) to 2(1) not found]\ of that section`,
    ),
    ("In this section", "fees means dues", "In this section fees means dues"),
    ("See", `\section 2`, `See \section 2`),
    ("Save in", `\\2027\files`, `Save in \\2027\files`),
    (`Save in C:\clause`, "today", `Save in C:\\clause today`),
  )
  expect offered_after_join(first, second) == offered
}

test "the check on what's offered tells references apart" {
  text = citing("sections 1 to 3 and 9")
  here = text.outline.clauses[3].number
  (typed, is_same) = each(
    ("clauses 1, 2 to 3 or [9 not found]", true),
    ("sections 1 and 3 and 9", false),
    ("sections 1 to 4 and 9", false),
    ("sections 2 to 4 and 9", false),
    ("sections 1 to 3, 3 and 9", false),
    ("sections 1 to 3", false),
    ("sections 1 to 3 and section 9", false),
  )
  expect text.wording(3).cites_the_same(read(typed, here, text.outline), text.outline) == is_same
}

test "words that can't be read back aren't offered" {
  text = citing("section 2")
  twice = Wording { pieces: text.wording(3).pieces + text.wording(3).pieces }
  expect twice.editable(text.outline.clauses[3].number, text.outline) fails :cannot_reword
}

const nouns = ["section ", "Sections ", "subsection ", "subsections ", "paragraph ", "clause "]

const labels = [
  "1", "2", "3", "4", "9", "2(1)", "2(3)", "3(1)(a)", "(1)", "(2)", "(3)", "(a)", "(b)",
]

const links = [
  " to ", "-", ", ", " and ", " or ", ", and ", " of section ", " of subsection ", " to section ",
  " —", " (Fees) to ", " (Fees) and ", " inclusive, ", ",", " and section ", ", subsection ",
  ", paragraph ", " or subsection ", " subsection ", " in section ",
]

const endings = [
  ". ",
  " members ",
  "% ",
  " of ",
  " of this section ",
  " of this subsection ",
  " of this section 1 ",
  " of this subsection (2) ",
  " of this section 2 ",
  " (Fees) of this section 1 ",
  " of this section of Bylaw 9 ",
  " of the Act ",
  " of the next section ",
  " of that section ",
  " of s. 2 ",
  " thereof ",
  " or section 2 of the Act ",
  ", ",
  "\\, ",
  " (Fees) of this section ",
  " and (b) x ",
  " or (2) x ",
  ", 10 copies ",
  "/3 ",
  ",000 ",
  " (Fees) of the Act ",
  " (a) ",
  "a ",
  ".5 ",
  "\\ ",
  " \\",
  "",
]

fn pick(words: [Str], choice: u8) -> Str { words[choice % words.size] }

data Typed { noun: u8, first: u8, more: List<(u8, u8)>, ending: u8 }

fn Typed.text(self) -> Text {
  more = @more.first_items(3).map(((link, label)) => "{pick(links, link)}{pick(labels, label)}")
  "{pick(nouns, @noun)}{pick(labels, @first)}{more.join("")}{pick(endings, @ending)}"
}

type Change = insert(from: u8, level: Level) | move(at: u8, from: u8, level: Level) | remove(at: u8)

fn Document.make(edit self, change: Change) {
  count = @outline.clauses.size
  match change {
    :insert(from, level) => _ = @insert(Place { from: from % (count + 1), level })
    :move(at, from, level) => _ = @move(at % count, Place { from: from % (count + 1), level })
    :remove(at) => @remove(at % count)
  }
}

test "whatever is typed and however it's renumbered, rewording keeps its references" (
  phrases: List<Typed>,
  changes: List<Change>,
) {
  var text = citing("So " + phrases.first_items(4).map(typed => typed.text()).join(""))
  for change in changes.first_items(20) {
    text.make(change) catch _ { continue }
    if text.outline.position(3) is none { return }
    var reworded = copy text
    reworded.add_a_word()
  }
}

test "wherever two clauses part, joining them keeps their words and their references" (
  first: Typed,
  more: List<Typed>,
) {
  words = tidied("So {first.text()}" + more.first_items(2).map(typed => typed.text()).join(""))
  for at, byte in words.bytes {
    if byte == ' ' { offered_after_join(words[..at], words[at..]) }
  }
}

test "whatever words a file has, they come in with the references that typing them would give" (
  phrases: List<Typed>,
  status: Status,
) {
  words = tidied("So " + phrases.first_items(4).map(typed => typed.text()).join(""))
  typed = citing(words)
  file = fair_copy.numbered_text(fair_copy.lines_of(citing("WORDS"))).replace("WORDS", words)
  var text = Document.new()
  text.bring_in(text_file.read(file), status)
  expect text.wording(3).cites_the_same(typed.wording(3).value, text.outline)
  expect text.seen().1 == typed.seen().1
  if not text.seen().0.has('[') {
    expect text.seen().0.replace("\\", "") == words.replace("\\", "")
  }

  text.reword(3, text.editable(3))
  expect text.seen().1 == typed.seen().1
}

// An export has no backslashes, so this reads the words just as they're shown. No number in one of
// their references may get an unclear flag that it doesn't have already.
fn Document.expect_to_be_clear(self) {
  line = fair_copy.lines_of(self)[@citing_at()]
  shown = line.words()
  kinds = line.segments.flat_map(segment => List.filled(segment.text.size, segment.kind))
  for found in phrase.find_all(shown, line.number) {
    for item in found.items {
      at = found.start + item.start
      if kinds[at] == :words or shown[at] == '[' { continue }
      expect not (item.mention is :flag(flag) and flag.ends_with(" unclear]"))
    }
  }
}

const clear_settings = [
  "Despite section 2, SHORT applies",
  "Despite section 2 SHORT applies",
  "Despite section 2(3), SHORT applies",
  "Despite sections 9 and 2(3), SHORT applies",
  `Despite \section 2, SHORT applies`,
  `Despite section 2\, SHORT applies`,
  "SHORT of a notice under section 2",
  "SHORT in section 2",
  "SHORT thereof",
  "SHORT or subsection (2) of section 2",
  "paragraph (b), SHORT or paragraph (a) of subsection 3(1)",
  "SHORT and section 3 of the Fire Act",
  "section 4 or SHORT and section 3 of the Fire Act",
]

const short_references = [
  "subsection (1)",
  "subsection (1) of section 1",
  "subsection (1) of section 2",
  "subsection (1) of this section",
  "subsection (1) of this section 1",
  "subsection (9) of this section",
  "subsections (1) and (9) of section 1",
  "subsections (1) to (2) of section 1",
  "paragraph (b) of subsection (2) of section 1",
  "paragraph (b) of this subsection",
  "paragraph (b) of this subsection (2)",
]

const renumberings: List<Change> = [
  :insert(0, :section),
  :insert(1, :subsection),
  :insert(2, :subsection),
  :insert(3, :paragraph),
  :move(1, 9, :subsection),
  :move(2, 9, :subsection),
  :move(2, 14, :section),
  :move(3, 2, :paragraph),
  :move(6, 1, :subsection),
  :move(8, 9, :section),
  :remove(1),
]

test "no renumbering makes clear words unclear, whatever stands around a short number" {
  typed = each(clear_settings).replace("SHORT", each(short_references))
  var text = citing(typed)
  if citing(typed.replace("\\", "")).seen().0.contains("unclear") { return }
  text.expect_to_be_clear()
  text.make(each(renumberings))
  text.expect_to_be_clear()
  text.add_a_word()
}

test "whatever is typed and however it's renumbered, clear words stay clear" (
  phrases: List<Typed>,
  changes: List<Change>,
) {
  typed = "So " + phrases.first_items(3).map(each => each.text()).join("").replace("\\", "")
  var text = citing(typed)
  text.expect_to_be_clear()
  for change in changes.first_items(20) {
    text.make(change) catch _ { continue }
    if text.outline.position(3) is none { return }
    text.expect_to_be_clear()
  }
}

test "a reference says more only where it has to" {
  (typed, change, shown) = each(
    ("clause (1) of section 1 of any fee", Change.insert(0, :section), "clause (1) of any fee"),
    ("clause (1) of section 1 of s. 2", Change.insert(0, :section), "clause 2(1) of s. 2"),
    (`section 4\, clause (1)`, Change.insert(1, :subsection), "section 4, clause (2)"),
    (
      "clause (1) of this section or section 3 of the Act",
      Change.move(1, 9, :subsection),
      "clause 2(4) of these bylaws or section 3 of the Act",
    ),
    (
      "section 4 or clause (1) of this section or section 3 of the Act",
      Change.remove(1),
      "section 4 of these bylaws or clause [1(1) deleted] or section 3 of the Act",
    ),
    (
      "clause (1) of section 2 or section 4 or clause (9) of this section of Bylaw 9",
      Change.insert(1, :subsection),
      "clause (1) of section 2 or section 4 of these bylaws or clause [1(9) not found] of Bylaw 9",
    ),
    (
      "clause 1 to clause (1) or clause (9) of this section of Bylaw 9",
      Change.insert(1, :subsection),
      "clause 1 to clause 1(2) of these bylaws or clause [1(9) not found] of Bylaw 9",
    ),
    (
      "section 9 and (1), clause (a), (1), clause (a)",
      Change.insert(0, :section),
      "section [9 not found] and (1), clause 2(2)(a), (1), clause 2(2)(a)",
    ),
    (
      "section 9, (1) to section 2(1), (1) of the next section",
      Change.insert(1, :subsection),
      "section [9 not found], (1) to section 2(1), (1) of the next section",
    ),
    (
      "section 4, subsection 1, (1) of the Act",
      Change.insert(1, :subsection),
      "section 4 of these bylaws, subsection [1 not found], (1) of the Act",
    ),
    (
      "section 4, clause (a), (1) or section 3 of the Act",
      Change.insert(1, :subsection),
      "section 4 of these bylaws, clause [(a) unclear], (1) or section 3 of the Act",
    ),
  )
  var text = citing(typed)
  text.make(change)
  expect text.seen().0 == shown
  text.add_a_word()
}

test "a question shows a range as its clause will have it" {
  var text = citing("Despite section 2, clauses (1) to (2) of section 1 apply")
  questions = text.questions_after_placing(text.insert(Place { from: 2, level: :subsection }))
  expect text.citation_text(questions[0]) == "clauses 1(1) and (3)"
  expect text.citation_text_after_yes(questions[0]) == "clauses 1(1) to (3)"
}

// Any such number that's shown has to be the citing section's or subsection's, as it is now.
fn Document.expect_no_number_left_behind(self) {
  line = fair_copy.lines_of(self)[@citing_at()]
  expect plain_words(line) == "See # now"
  own = (@seen().0.cut_text(" of this ").1 else return).trim_suffix(" now")
  expect [
    "section {line.number.part_text(:section)}",
    "subsection {line.number.part_text(:subsection)}",
    "subsection {line.number.with_part(:subsection, line.number.subsection)}",
  ].has(own)
}

test "no number after of this section is left behind, however the clauses are renumbered" (
  changes: List<Change>,
) {
  reference = each(
    "subsection (1) of this section 1",
    "clauses (1) to (2) of this section 1",
    "paragraph (b) of subsection (2) of this section 1",
    "paragraph (b) of this subsection (2)",
    "paragraph (b) of this subsection 1(2)",
  )
  var text = citing("See {reference} now")
  for change in changes.first_items(20) {
    text.make(change) catch _ { continue }
    if text.outline.position(3) is none { return }
    text.expect_no_number_left_behind()
  }
}

test "a wrong number after of this section attaches nothing to the citing section" {
  owner = each(
    "section {each("2", "1A", "9", "1(2)", "(2)", "1.2", "1 or 2", "[1 deleted]")}",
    "subsection {each("(1)", "(9)", "2", "1", "2(2)", "(2)(a)")}",
  )
  reference = each("clause (1)", "clause (b)", "clause (b) of clause (2)", "clause (1) (Fees)")
  text = citing("{reference} of this {owner}")
  expect text.seen().0.starts_with("clause [(") and text.seen().0.contains(" of this ")
  expect reference.contains("Fees") or text.wording(3).cited_ids().is_empty()
}

test "a quantity, a heading or a lettered item after of this section is still plain words" {
  rest = each("30 days' notice", "1 member", "1/3 of them", "(Fees)", "(a) the mayor", `\2`)
  var text = citing("Under clause (1) of this section {rest}")
  text.make(:insert(0, :section))
  expect text.seen()
    == ("Under clause (1) of this section {rest.trim_prefix("\\")}", Set.of(["2(1)"]))
}

test "a reference that was written in full stays so after a join" {
  var text = citing("Despite section 2(3), clause (1)")
  text.reword(4, "of a notice under section 4")
  text.make(:move(8, 9, :section))
  text.join(4)
  expect text.seen().0 == "Despite section 3, clause 1(1) of a notice under section 5"
}
