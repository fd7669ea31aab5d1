import ./backslash

// Lists what each phrase covers and means, when it stands in paragraph 7(3)(c).
fn found(text: Str) -> Text {
  here = Number.read("7(3)(c)") else panic("that's a number")
  find_all(text, here)
    .map(phrase => {
      meanings = phrase.items.map(item => match item.mention {
        :one(meant) => "{meant}"
        :range(first, _, last) => "{first}..{last}"
        :unreadable(typed) => "?{typed}"
        :flag(flag) => "{flag}"
      })

      "<{text[phrase.start..phrase.end]}> {meanings.join(" ")}"
    })
    .join("; ")
}

test "a full number is read in any case, and with spaces before its brackets" {
  expect found("subject to section 4(2), a") == "<section 4(2)> 4(2)"
  expect found("Clause 4A(2B)(aa).") == "<Clause 4A(2B)(aa)> 4A(2B)(aa)"
  expect found("“SECTION 4a” or (section A1)") == "<SECTION 4a> 4A; <section A1> A1"
  expect found("section 4 (2) (b)") == "<section 4 (2) (b)> 4(2)(b)"
  expect found("section 4 (2A) (or)") == "<section 4 (2A)> 4(2A)"
  expect found("section 4 (quorum)") == "<section 4> 4"
}

test "a short number is relative to its clause" {
  expect found("subsection (2) and paragraph (a)")
    == "<subsection (2)> 7(2); <paragraph (a)> 7(3)(a)"
  expect found("sub-section (1)(b)") == "<sub-section (1)(b)> 7(1)(b)"
}

test "a short number is relative to the owner that's named" {
  expect found("paragraph (a) of subsection (2) of Section 4.")
    == "<paragraph (a) of subsection (2) of Section 4> 4(2)(a)"
  expect found("subsections (1) and (2) of this section")
    == "<subsections (1) and (2) of this section> 7(1) 7(2)"
  expect found("subsection (1) of sections 4 and 5")
    == "<subsection (1)> (1); <sections 4 and 5> 4 5"
}

test "an owner is known by its number, whatever the nouns are" {
  expect found("clause (a) of subsection (2)") == "<clause (a) of subsection (2)> 7(2)(a)"
  expect found("paragraph (a) of paragraph (2)") == "<paragraph (a) of paragraph (2)> 7(2)(a)"
  expect found("paragraph (2) of subsection (1)") == "<subsection (1)> 7(1)"
  expect found("paragraph (i) of paragraph (a)") == "<paragraph (a)> 7(3)(a)"
}

test "only the whole words name this section or subsection" {
  expect found("paragraph (a) of this subsection") == "<paragraph (a) of this subsection> 7(3)(a)"
  expect found("subsection (1) of this sectional plan") == "<subsection (1)> 7(1)"
}

test "a short number of a clause that's only described is given no section" {
  expect found("clause (1) of the preceding {each("section", "Subsections")}") == "<clause (1)> (1)"
  expect found("clause (1) of the preceding sub-section") == "<clause (1)> [(1) unclear]"
}

test "each number and range in a list is read" {
  expect found("sections 1, 3 to 5, and 9") == "<sections 1, 3 to 5, and 9> 1 3..5 9"
  expect found("sections 2–4, 6 apply") == "<sections 2–4, 6> 2..4 6"
  expect found("section 4(1) to (3) or 5(1)(a) or (b)")
    == "<section 4(1) to (3) or 5(1)(a) or (b)> 4(1)..4(3) 5(1)(a) 5(1)(b)"
}

test "a list goes on past a heading, an ampersand or a bare comma" {
  expect found("sections 2 (Quorum) and 3 (Voting)") == "<sections 2 (Quorum) and 3> 2 3"
  expect found("sections 2 & 3") == "<sections 2 & 3> 2 3"
  expect found("sections 98,99,100 and 101") == "<sections 98,99,100 and 101> 98 99 100 101"
  expect found("section 2 (subject to section 7) and 3") == "<section 2> 2; <section 7> 7"
}

test "a list stops before a number that isn't a clause's" {
  expect found("section 4, 10 copies") == "<section 4> 4"
  expect found("sections 4 and 5, 10 copies") == "<sections 4 and 5> 4 5"
  expect found("sections 2 to 4, 10 members") == "<sections 2 to 4> 2..4"
  expect found("section 4 and 30 days' notice") == "<section 4> 4"
  expect found("raise the fee in section 4 to 15%") == "<section 4> 4"
  expect found("section 4(2) and (b) the mayor") == "<section 4(2)> 4(2)"
  expect found("subject to sections 4 and 5 members may") == "<sections 4 and 5> 4 5"
}

test "a quantity after a finished list isn't a clause" {
  expect found("sections 2 to 4 and 7 days' notice") == "<sections 2 to 4> 2..4"
  expect found("sections 2 and 3 or 5 members") == "<sections 2 and 3> 2 3"
  expect found("subject to sections 2, 3 and 4 members may") == "<sections 2, 3 and 4> 2 3 4"
}

test "a fraction, a sum or a date isn't a clause" {
  expect found("section 3 or 2/3 of the members") == "<section 3> 3"
  expect found("section 3 or 1,000 dollars") == "<section 3> 3"
  expect found("section 3 and 1 January") == "<section 3> 3"
  expect found("section 3 or 5 may be waived") == "<section 3 or 5> 3 5"
}

test "another text's sections are left alone" {
  expect found("section 12 of the Local Government Act") == ""
  expect found("subsection (2) of section 4 of Bylaw 9") == ""
  expect found("subsection (2) of that Act") == ""
  expect found("section 4 of the Bylaws") == "<section 4> 4"
  expect found("notice under section 4 of the meeting") == "<section 4> 4"
}

test "another text is known by its name, whatever stands before that" {
  expect found(
    each(
      "section 2 of the Bylaw Enforcement Act",
      "section 12 (entry) of the Fire Act",
      "section 2 of the “Fire Act”",
      `Fire Act, \sub-section 2(1)`,
    )
  ) == ""
}

test "a noun with no number, or inside a longer word, isn't a reference" {
  expect found(
    each(
      "intersection 4",
      "this section applies",
      "section",
      "section (",
      "section é",
      "a paragraph (if any)",
    )
  ) == ""
}

test "what can't be a number isn't guessed at" {
  expect found("section 4.2") == "<section 4.2> ?4.2"
  expect found("section 4(2)a") == "<section 4(2)a> ?4(2)a"
  expect found("section 4(2).1") == "<section 4(2).1> ?4(2).1"
  expect found("subsection 2") == "<subsection 2> ?2"
  expect found("section 4(2)(a)(i)") == "<section 4(2)(a)(i)> ?4(2)(a)(i)"
}

test "a flag stays a flag" {
  expect found("sections [4 deleted] and 5") == "<sections [4 deleted] and 5> [4 deleted] 5"
  expect found("subsection [(2) unclear] of that section")
    == "<subsection [(2) unclear]> [(2) unclear]"
  expect found("section [to come]") == ""
  expect found("section [number unclear]") == ""
}

test "a backslash keeps words as they are" {
  expect found(`Fire Act, \section 12; section 4 or \3 cats`) == "<section 4> 4"
  expect backslash.hidden(`\section 12 or \3 in C:\files\`) == `section 12 or 3 in C:\files\`
}

const scraps = [
  "section ", "Subsections ", "paragraph ", "4", "A1", "(2)", "(a)", "(", " ", " of ", " to ", "–",
  ", ", " and ", ".", "é", "[", " deleted]", "\\", "this section",
]

test "phrases never overlap, whatever is typed" (choices: List<u8>) {
  text = choices.map(choice => "{scraps[choice % scraps.size]}").join("")
  var end = 0
  for phrase in find_all(text, Number { section: number.absent.next_whole() }) {
    expect end <= phrase.start and not text[phrase.start..phrase.end].is_empty()
    end = phrase.end
  }

  expect backslash.hidden(text).replace("\\", "") == text.replace("\\", "")
}
