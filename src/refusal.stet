// Why a change wasn't made, in the words that the clerk sees.

pub table Refusal  | message: Str {
  no_section       | "The text has to begin with a section."
  too_deep         | "The clauses under it would have to go below a paragraph."
  cannot_move      | "Adopted numbers can't change. Repeal the clause, and add its words at the new place."
  cannot_split     | "Splitting it would change the adopted numbers of the clauses under it."
  cannot_join      | "Joining it would change the adopted numbers of the clauses under it."
  nothing_above    | "There's no clause above it at the same level, under the same parent."
  above_is_parent  | "The one above has clauses under it, and these words would jump ahead of them."
  above_repealed   | "The one above has been repealed."
  cannot_reword    | "Its references wouldn't read back as the same clauses. Write it again as a new clause."
  repealed         | "That clause has been repealed."
  nothing_to_adopt | "There's nothing to adopt yet."
  not_empty        | "Bringing in a file needs empty bylaws."
  exported_over    | "An export would replace that file. Copy it elsewhere first, and give the copy."
  cannot_undo      | "Adoption can't be undone, and nor can a number that was given since."
  blank            | "A clause needs some words."
  inside_reference | "The cursor is inside a reference."
}
