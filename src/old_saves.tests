import ./citing { citing }
import ./wording { Wording }

fn pieces_of(typed: Str) -> List<wording.Piece> {
  if typed.is_empty() { [] } else { citing(typed).wording(3).pieces }
}

fn citation_of(typed: Str) -> Citation {
  [:citation(cited)] = pieces_of(typed) else panic("{typed} isn't one reference")
  cited
}

test "words that were saved with another reading keep it when they're reworded" {
  (first, words, second, offered) = each(
    ("section 2", " and section 3 of the Act", "", `section 2\ and section 3 of the Act`),
    ("section 3(1)", ", 2(2)", "", `section 3(1)\, 2(2)`),
    ("section 2", ", ", "subsection (1)", `section 2\, subsection (1)`),
    ("section 2", " ", "subsection (1)", `section 2\ subsection (1)`),
    ("subsection (1)", " in ", "section 2", `subsection (1)\ in section 2`),
    ("subsection (1)", " of s. 2", "", `subsection (1)\ of s. 2`),
    ("clause (1)", " or ", "clause (2) of section 2", `clause (1)\ or clause (2) of section 2`),
    (
      "",
      "clause (a) of clause (1) of that section",
      "",
      `\clause (a) of \clause (1) of that section`,
    ),
  )
  outline = citing("Words").outline
  here = outline.clauses[3].number
  pieces = pieces_of(first) + [:words(words)] + pieces_of(second)
  expect Wording { pieces }.editable(here, outline) == offered
}

test "a chain that was saved with subsection 2 taken for section 2 keeps its words and its clause" {
  outline = citing("Words").outline
  here = outline.clauses[3].number
  var saved = citation_of("Clause (3) of section 2")
  saved.kept_wording = "Clause (3) of subsection 2"
  expect saved.text(here, outline) == "Clause (3) of subsection 2"
  expect Wording { pieces: [:citation(saved)] }.editable(here, outline) == "Clause 2(3)"
}
