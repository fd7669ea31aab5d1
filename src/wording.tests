import ./citing { add_a_word, citing, plain_words, seen }
import ./document { Document, Status }
import ./fair_copy
import ./outline { Place }
import ./phrase
import ./random_words { Typed }
import ./text_file

test "an unclear number stays flagged when it's split from what made it so" {
  var text = citing("section 2 and section 3 of the Fire Act")
  offered = text.editable(3)
  (before, after) = offered.cut_text(" and ")
  text.split(3, before, after else "")
  expect add_a_word(edit text) == "section [2 unclear]" and seen(text).1.keys() == ["[2 unclear]"]
}

test "a number that's typed again without being settled is flagged again" {
  (typed, shown) = each(
    ("section [2 unclear], subsection (1)", "section [2 unclear], subsection [(1) unclear]"),
    ("subsections [(1) unclear] and (2)", "subsections [(1) unclear] and [(2) unclear]"),
    (
      "section 1, section [2 unclear] or section 3 of the Act",
      "section [1 unclear], section [2 unclear] or section 3 of the Act",
    ),
  )
  expect seen(citing(typed)).0 == shown
}

// Types the words as 1(2)(c) and 1(2)(d), which nothing here cites, and joins the two. The reader
// has to see just what they had, also after rewording. Returns what the editor offered.
fn offered_after_join(first: Str, second: Str) -> ignorable Text {
  var text = citing("Words")
  for _ in 0..2 { _ = text.insert(Place { from: 3, level: :paragraph }) }
  text.reword(5, first)
  text.reword(6, second)
  halves = copy fair_copy.lines_of(text)[5..7]
  text.join(6)
  expect seen(text).1 == Set.of(halves.flat_map(line => line.cites).map(label => label.text))

  // A reference may only come to say more if the editor's own rewriting would now be unclear.
  joined = halves.map(line => line.words()).join(" ")
  is_rewritten = joined.replace("\\", "") != tidied("{first} {second}").replace("\\", "")
  if is_rewritten
      and phrase.find_unclear(joined, halves[0].number).any(((at, _)) => joined[at] != '[') {
    expect plain_words(fair_copy.lines_of(text)[5]).replace(" of these bylaws", "")
      == halves.map(plain_words).join(" ").replace(" of these bylaws", "")
  } else {
    expect seen(text).0 == joined
  }

  add_a_word(edit text)
}

test "a join changes no reading where the two clauses meet" {
  (first, second, offered) = each(
    ("See section", "4 applies", `See \section 4 applies`),
    ("See section 2", "of the Fire Act", `See section 2\ of the Fire Act`),
    ("See section 2", "and 3 others", `See section 2 and 3 others`),
    ("See sections 2", "to 4", `See sections 2\ to 4`),
    ("See section 2,", "subsection (1)", `See section 2\, subsection (1)`),
    ("See subsection (1) of", "section 2", `See subsection (1)\ of section 2`),
    ("See section 2 and", "section 3 of the Act", `See section 2\ and section 3 of the Act`),
    ("See section [2 unclear]", "or section 9", "See section [2 unclear] or section [9 not found]"),
    (
      "See section",
      "(1) to section 1 of section 9",
      `See \section (1) to section 1 of section [9 not found]`,
    ),
    (
      "See section 2 or clause (1) to 2(1)",
      "of that section",
      `See section 2 of these bylaws or clause [1(1) to 2(1) not found]\ of that section`,
    ),
    ("In this section", "fees means dues", "In this section fees means dues"),
    ("See", `\section 2`, `See \section 2`),
    ("Save in", `\\2027\files`, `Save in \\2027\files`),
    (`Save in C:\clause`, "today", `Save in C:\\clause today`),
  )
  expect offered_after_join(first, second) == offered
}

test "the check on what's offered tells references apart" {
  text = citing("sections 1 to 3 and 9")
  here = text.outline.clauses[3].number
  (typed, is_same) = each(
    ("clauses 1, 2 to 3 or [9 not found]", true),
    ("sections 1 and 3 and 9", false),
    ("sections 1 to 4 and 9", false),
    ("sections 2 to 4 and 9", false),
    ("sections 1 to 3, 3 and 9", false),
    ("sections 1 to 3", false),
    ("sections 1 to 3 and section 9", false),
  )
  expect text.wording(3).cites_the_same(read(typed, here, text.outline), text.outline) == is_same
}

test "words that can't be read back aren't offered" {
  text = citing("section 2")
  twice = Wording { pieces: text.wording(3).pieces + text.wording(3).pieces }
  expect twice.editable(text.outline.clauses[3].number, text.outline) fails :cannot_reword
}

test "wherever two clauses part, joining them keeps their words and their references" (
  first: Typed,
  more: List<Typed>,
) {
  words = tidied("So {first.text()}" + more.first_items(2).map(typed => typed.text()).join(""))
  for at, byte in words.bytes {
    if byte == ' ' { offered_after_join(words[..at], words[at..]) }
  }
}

test "whatever words a file has, they come in with the references that typing them would give" (
  phrases: List<Typed>,
  status: Status,
) {
  words = tidied("So " + phrases.first_items(4).map(typed => typed.text()).join(""))
  typed = citing(words)
  file = fair_copy.numbered_text(fair_copy.lines_of(citing("WORDS"))).replace("WORDS", words)
  var text = Document.new()
  text.bring_in(text_file.read(file), status)
  expect text.wording(3).cites_the_same(typed.wording(3).value, text.outline)
  expect seen(text).1 == seen(typed).1
  if not seen(text).0.has('[') {
    expect seen(text).0.replace("\\", "") == words.replace("\\", "")
  }

  text.reword(3, text.editable(3))
  expect seen(text).1 == seen(typed).1
}
