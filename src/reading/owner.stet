// Reads whose clauses a list names, from words such as "of section 4" or "of the Fire Act".
import unicode
import ../number { Number }
import ./noun { read_noun, read_opening_noun }
import ./scan { after, after_any, after_of, after_word, one_of, skip_aside, word_at }
import ./this_clause { ThisClause, read_this_clause }
import ./typed_list { Entry, TypedList, read_list }

// What the words after the last list of a chain say. A `base` is the clause that the first list's
// short numbers are relative to, once the lists between have had their say.
pub type Whose =
  // They name no owner, so a last list that's short is taken for the citing clause's own.
  | unstated(base: Number)
  // "Of this section" or "of this subsection".
  | this_clause(base: Number)
  // It's ours, but there's no one number to go by, as in "of the preceding section". Its short
  // numbers are flagged as not found.
  | unknown
  // "Of this section 4", in another section.
  | misnumbered
  // "Of that section".
  | that_clause
  | another_text
  // The owner is flagged itself, or can't have such a clause. The list is left as plain words.
  | unreadable

// `end` is the end of the words that belong to the reference.
pub data Owner { whose: Whose, end: Size }

// What the list's short numbers are relative to. Without a base they have no section, so they name
// no clause.
pub fn Owner.base(self) -> Number {
  match @whose {
    :unstated(base) | :this_clause(base) => base
    :unknown | :misnumbered | :that_clause | :another_text | :unreadable => Number {}
  }
}

pub fn read_owner(text: Str, list: TypedList, here: Number) -> Owner {
  at = after_of(text, list.end) else return ending_with(list, :unstated(here))
  if list.entries[0].is_short() and after_that_clause(text, at) is some(end) {
    Owner { whose: :that_clause, end }
  } else if names_another_text(text, at) {
    ending_with(list, :another_text)
  } else if not list.manner.is_relative {
    ending_with(list, :unstated(here))
  } else if read_this_clause(text, at) is some(this) {
    owner_from_this_clause(text, list, this, here)
  } else if read_list(text, at) is some(outer) {
    owner_from_chain(text, list, outer, here)
  } else if describes_a_clause(text, at) {
    ending_with(list, :unknown)
  } else {
    ending_with(list, :unstated(here))
  }
}

// An owner whose words aren't taken into the reference.
fn ending_with(list: TypedList, take whose: Whose) -> Owner { Owner { whose, end: list.end } }

// An aside can't be taken into a reference, since rewriting that would drop it.
fn has_aside(text: Str, list: TypedList) -> Bool { skip_aside(text, list.end) > list.end }

fn owner_from_this_clause(text: Str, list: TypedList, this: ThisClause, here: Number) -> Owner {
  match (this.is_misnumbered(here), has_aside(text, list)) {
    (false, false) => Owner { whose: :this_clause(this.meaning(here)), end: this.end() }
    (false, true) => ending_with(list, :this_clause(this.meaning(here)))
    (true, false) => Owner { whose: :misnumbered, end: this.end() }
    (true, true) => ending_with(list, :unknown)
  }
}

// In "subsection (1) of section 4", `outer` is the "section 4".
fn owner_from_chain(text: Str, list: TypedList, outer: TypedList, here: Number) -> Owner {
  if not can_own(outer, list) { return ending_with(list, :unreadable) }

  owner = read_owner(text, outer, here)
  match (owner.whose, outer.only_number()) {
    (:misnumbered | :that_clause | :another_text | :unreadable, _) => owner
    (:unknown, _) => ending_with(list, :unknown)
    _ if has_aside(text, list) => ending_with(list, :unknown)
    (:unstated(base), some(parts)) => Owner {
      ..owner,
      whose: :unstated(number.completed(parts, base)),
    }
    (:this_clause(base), some(parts)) => Owner {
      ..owner,
      whose: :this_clause(number.completed(parts, base)),
    }
    // The owner is flagged itself, and mending that will attach the whole chain.
    _ if outer.entries is [Entry { typed: :one(_) | :flag(_), .. }] =>
      ending_with(list, :unreadable)
    // "Subsection (1) of sections 4 and 5" has no one owner.
    else => ending_with(list, :unknown)
  }
}

// Each owner has to be above the last, which also keeps the recursion short. The numbers decide
// that, and not the nouns, since "clause" fits any level.
fn can_own(outer: TypedList, list: TypedList) -> Bool {
  not outer.manner.is_relative
    or (outer.begins_with_subsection() and not list.begins_with_subsection())
}

// Returns the position after words like "that section" or "those paragraphs".
fn after_that_clause(text: Str, start: Size) -> Size? {
  read_noun(text, try after_any(text, start, ["that ", "those "]))?.end
}

// Whether the words after "of" are like "the preceding section" or "such subsection". With
// "sub-section" they don't count, so the number is flagged as unclear, and not as not found.
fn describes_a_clause(text: Str, start: Size) -> Bool {
  at = after(text, start, "the ") else start
  if after(text, at, "this ") is not none { return false }
  noun_at = after(text, at + word_at(text, at).size, " ") else return false
  read_noun(text, noun_at) is some(typed) and typed.noun != :hyphenated_subsection
}

// Whether the words after "of" are like "the Fire Act", "Schedule 1" or "that Act".
fn names_another_text(text: Str, at: Size) -> Bool {
  if one_of(text, at, ["that ", "those "]) is not none { return true }
  if read_opening_noun(text, at) is not none { return false }
  if one_of(text, at, ["this ", "these "]) is not none { return false }
  if after_any(text, at, ["the bylaws", "the by-laws"]) is some(end) {
    return after_word(text, end, " Act") is not none and starts_name(text, end + 1)
  }

  // "The Bylaw" is ours, unless it's only the start of a name such as "the Bylaw Enforcement Act".
  if after_any(text, at, ["the bylaw", "the by-law"]) is some(end) {
    return starts_name(text, at + "the ".size)
      and text.get(end) == ' '
      and starts_name(text, end + 1)
  }

  starts_name(text, after_any(text, at, ["the said ", "said ", "the "]) else at)
}

const quotes = ["\"", "'", "“", "‘"]

fn starts_name(text: Str, at: Size) -> Bool {
  (first, _) = text.bytes.decode_char(after_any(text, at, quotes) else at) else return false
  unicode.is_upper(first) or first.is_digit()
}
