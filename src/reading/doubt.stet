// Decides which numbers the words leave in doubt, and so have to be flagged as unclear.
import ../flag { read_flag }
import ../number { Level }
import ./label { read_label }
import ./noun { read_noun }
import ./reference { Reference }
import ./scan { after, after_any, after_of, after_word, can_start_phrase, digits, next_word }
import ./this_clause { read_this_clause }

// Which of a reference's numbers are unclear.
pub type Reach = no_number | short_numbers | every_number

// The wordings that can be read two ways, in the order of README.md's table.
table Doubt                  | reach: Reach {
  // section 2 and section 3 of the Fire Act
  runs_into_another_text     | :every_number
  // section 2 subsection (1)
  follows_a_higher_level     | :short_numbers
  // subsection (1) or subsection (2) of section 2
  shares_a_later_owner       | :short_numbers
  // subsection (1) in section 2
  thereof_or_in_a_clause     | :short_numbers
  // subsection (1) of the immediately preceding section
  of_a_later_noun            | :short_numbers
  // paragraph (a) of subsection 2
  of_an_ambiguous_owner      | :every_number
  // subsection (1) of this section 4
  of_this_clause_misnumbered | :every_number
  // subsection (1) of that section
  of_that_clause             | :every_number
}

// Returns an answer for each reference in the run.
pub fn unclear_numbers(text: Str, references: [Reference]) -> List<Reach> {
  var run = Run {
    text,
    references,
    first_in_reach: first_in_reach_of_another_text(text, references),
    could_share: could_share_a_later_owner(text, references),
  }

  var reaches = List.filled(references.size, Reach.no_number)
  for at, reference in references {
    if not reference.is_ours() { continue }
    reaches[at] = run.reach_at(at)
    run.is_last_parted = reaches[at] == :every_number
  }

  reaches
}

// A run of references, and what's been worked out about it as a whole.
data Run {
  text: Str,
  references: [Reference],
  first_in_reach: Size,
  could_share: List<Bool>,
  // Whether the last reference that was ours had every number flagged, which makes each of its
  // links a phrase.
  is_last_parted: Bool = false,
}

fn Run.reach_at(self, at: Size) -> Reach {
  if Doubt.all.any(doubt => doubt.reach == :every_number and @has(doubt, at)) {
    return :every_number
  }

  // A short number whose owner is stated isn't in doubt.
  reference = @references[at]
  if not reference.is_presumed_own() { return :no_number }
  if not Doubt.all.any(doubt => doubt.reach == :short_numbers and @has(doubt, at)) {
    return :no_number
  }

  // The rest of a chain hangs on its last link.
  if reference.links.size > 1 { :every_number } else { :short_numbers }
}

// Whether the reference at `at` is worded in this way.
fn Run.has(self, doubt: Doubt, at: Size) -> Bool {
  reference = @references[at]
  last = reference.outermost()
  match doubt {
    :runs_into_another_text => at >= @first_in_reach
    :follows_a_higher_level =>
      at > 0 and could_be_under(@text, reference, @references[at - 1], @is_last_parted)
    :shares_a_later_owner => @could_share[at] and last.is_short_to_the_end()
    :thereof_or_in_a_clause =>
      last.is_short_to_the_end() and is_thereof_or_in_a_clause(@text, last.end)
    :of_a_later_noun => last.is_short_to_the_end() and is_of_a_later_noun(@text, last.end)
    :of_an_ambiguous_owner => reference.has_ambiguous_owner()
    :of_this_clause_misnumbered => reference.owner.whose is :misnumbered
    :of_that_clause => reference.owner.whose is :that_clause
  }
}

// "Of the Fire Act" may reach back over any reference in its list that isn't said to be ours.
fn first_in_reach_of_another_text(text: Str, run: [Reference]) -> Size {
  if run[run.size - 1].owner.whose is not :another_text { return run.size }
  for at in reverse 1..run.size {
    if run[at - 1].owner.whose is :this_clause(_) or run[at].gap_after(run[at - 1], text) == " " {
      return at
    }
  }

  0
}

// The (1) of "section 2, subsection (1)" or "section 2 subsection (1)" could be section 2's, or the
// citing section's own. An earlier chain `is_parted` if each of its links has become a phrase.
fn could_be_under(text: Str, reference: Reference, earlier: Reference, is_parted: Bool) -> Bool {
  above = match reference.gap_after(earlier, text).trim() {
    "," if not is_parted => earlier.links[0].last_entry().level()
    "," | "" => earlier.outermost().last_entry().level()
    else => return false
  }

  first = reference.outermost().entries[0]
  first.is_short()
    and (above, first.level()) is (some(higher), some(lower))
    and higher.depth < lower.depth
}

// The (1) of "subsection (1) or subsection (2) of section 2" could be section 2's. This has an
// answer for each reference in the run.
fn could_share_a_later_owner(text: Str, run: [Reference]) -> List<Bool> {
  var answers = List.filled(run.size, false), owned_levels = Set<Level>()
  for at, reference in reverse run {
    answers[at] = not owned_levels.is_empty()
      and reference.outermost().short_levels().any(level => owned_levels.has(level))
    if reference.owner.whose is not :unstated(_) | :unknown { owned_levels = Set() }
    for link in reverse reference.links {
      if not link.entries.all(entry => entry.is_short()) {
        owned_levels = Set()
      } else if after_of(text, link.end) is some(owner_at)
          and (is_numbered_clause(text, owner_at) or reference.owner.whose is :misnumbered) {
        owned_levels.extend(link.short_levels())
      }
    }
  }

  answers
}

// Whether the words after a list are "thereof", or like "in section 2".
fn is_thereof_or_in_a_clause(text: Str, list_end: Size) -> Bool {
  at = next_word(text, list_end) else return false
  if after(text, at, "in ") is some(owner_at) { return is_numbered_clause(text, owner_at) }
  after_word(text, at, "thereof") is not none
}

// Whether the words after a list are like "of the immediately preceding section" or "of s. 2".
fn is_of_a_later_noun(text: Str, list_end: Size) -> Bool {
  at = after_of(text, list_end) else return false
  read_this_clause(text, at) is none and has_noun_before_stop(text, at)
}

const abbreviations = ["s.", "ss."]
const spacing = ascii_set(" \\")

// Whether words like "section 2" or "s. 2" stand here, even with a backslash that keeps them plain.
fn is_numbered_clause(text: Str, start: Size) -> Bool {
  noun_at = text.skip(start, spacing)
  noun_end =
    read_noun(text, noun_at)?.end else after_any(text, noun_at, abbreviations) else return false
  at = text.skip(noun_end, spacing)
  read_label(text, at) is not none or read_flag(text, at) is not none
}

// Whether "s." or a noun comes before the next comma, semicolon or full stop. The noun of "of this
// section" or "of this subsection" doesn't count.
fn has_noun_before_stop(text: Str, start: Size) -> Bool {
  var at = start
  while text.get(at) is some(byte) {
    is_full_stop = byte == '.' and text.skip(at + 1, digits) == at + 1
    if is_full_stop or byte is ',' | ';' { return false }
    if can_start_phrase(text, at) and read_noun(text, at) is not none { return true }
    if text[at - 1] is ' ' | '(' and after_any(text, at, abbreviations) is not none { return true }
    at = if after(text, at, " of ") is some(owner_at)
        and read_this_clause(text, owner_at) is some(this) {
      this.noun_end
    } else {
      at + 1
    }
  }

  false
}
