// Reads a whole reference, and the run of references that it begins.
import ../number { Number }
import ./label { Label }
import ./owner { Owner, read_owner }
import ./scan { after, after_of, skip_aside }
import ./typed_list { TypedList, read_joiner, read_list }

// A list and its owners. "Subsection (1) of section 2" has two links.
pub data Reference { links: List<TypedList>, owner: Owner }

pub fn Reference.outermost(self) -> read TypedList { @links[@links.size - 1] }

pub fn read_reference(text: Str, start: Size, here: Number) -> Reference? {
  list = try read_list(text, start)
  var reference = Reference { owner: read_owner(text, list, here), links: [list] }
  while after_of(text, reference.outermost().end) is some(at) and at < reference.owner.end {
    this_end = if reference.owner.whose is :misnumbered { after(text, at, "this ") } else { none }
    reference.links.push(read_list(text, this_end else at) else break)
  }

  reference
}

// Whether it can be a phrase. The others are plain words, though they can put a phrase in doubt.
pub fn Reference.is_ours(self) -> Bool { @owner.whose is not :another_text | :unreadable }

// Whether its short numbers are taken for the citing clause's own only because no owner is stated.
pub fn Reference.is_presumed_own(self) -> Bool { @owner.whose is :unstated(_) }

// Whether it's like "paragraph (a) of subsection 2".
pub fn Reference.has_ambiguous_owner(self) -> Bool {
  @links.size > 1
    and @outermost().entries[0].typed is :one(Label { parts: some(parts), .. })
    and @outermost().manner.noun.is_ambiguous_with(parts)
}

// What stands between this and the reference before it, apart from an aside.
pub fn Reference.gap_after(self, earlier: Reference, text: Str) -> Text {
  text[skip_aside(text, earlier.owner.end)..@links[0].start]
}

// Reads references for as long as only a joiner, a space or the "of" after a short number parts
// them.
pub fn read_run(text: Str, start: Size, here: Number) -> List<Reference> {
  var run = List<Reference>(), at = start
  while read_reference(text, at, here) is some(reference) {
    (end, is_short) = (reference.owner.end, reference.outermost().entries[0].is_short())
    run.push(reference)
    at = (if is_short { after_of(text, end) } else { none })
      else read_joiner(text, end)?.1
      else after(text, skip_aside(text, end), " ")
      else break
  }

  run
}
