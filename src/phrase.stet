// Finds phrases such as "subsections 4(1) to (3)" in a clause's words, and works out which numbers
// they mean. It doesn't know which clauses exist.
import ./flag { Flag, read_flag }
import ./number { Level, Number }
import ./reading/label { Label, read_label }
import ./reading/noun { Noun, read_noun, read_opening_noun }
import ./reading/owner { Owner, read_owner }
import ./reading/scan {
  after, after_any, after_of, after_word, can_start_phrase, digits, next_word, skip_aside,
}
import ./reading/this_clause { read_this_clause }
import ./reading/typed_list { Entry, Manner, Typed, TypedList, read_joiner, read_list }

pub type Mention =
  | one(Number)
  // The text is what stands between the two, such as " to ".
  | range(Number, Text, Number)
  // Something that's meant as a number and can't be one, such as 4.2.
  | unreadable(Text)
  // A flag, such as [4 deleted] or [2 unclear].
  | flag(Text)

// `joiner` is what stands before the mention, such as ", ", " and " or " (Fees) or ". The mention
// was read from `start..end`, which count from the start of its phrase.
pub data Item { joiner: Text, mention: Mention, start: Size, end: Size }

pub data Phrase { start: Size, end: Size, manner: Manner, items: List<Item> }

// Finds the phrases that cite these bylaws, in the words of the clause that's numbered `here`.
pub fn find_all(text: Str, here: Number) -> List<Phrase> {
  var phrases = List<Phrase>()
  loop {
    found = find_next(text, phrases.last()?.end else 0, here)
    if found.is_empty() { return phrases }
    phrases.append(found)
  }
}

// Finds the first of them that starts at or after `from`, and those that it runs on into, as in
// "section 2, subsection (1) or section 3". Each of these can change how the others read.
pub fn find_next(text: Str, from: Size, here: Number) -> List<Phrase> {
  var at = from
  while at < text.size {
    // The whole of an escaped noun is passed over, or "sub-section" would be read from its hyphen.
    if text[at] == '\\' and read_opening_noun(text, at + 1) is some(escaped) {
      at = escaped.end
      continue
    }

    run = if can_start_phrase(text, at) { read_run(text, at, here) } else { [] }
    last = run.last() else {
      at += 1
      continue
    }

    phrases = phrases_of(text, run)
    if not phrases.is_empty() { return phrases }
    at = last.owner.end
  }

  []
}

// Finds where each number or range starts and ends that has an unclear flag, or would get one.
pub fn find_unclear(text: Str, here: Number) -> List<(Size, Size)> {
  find_all(text, here).flat_map(found => found.items.filter_map(item => {
    is_unclear = item.mention is :flag(flag) and Flag.of(flag) == :unclear
    if is_unclear { (found.start + item.start, found.start + item.end) } else { none }
  }))
}

// Reads the wording that was saved with one reference. If it's like "paragraph (a) of subsection
// 2", it was saved before that was flagged, and keeps the reading that it had.
pub fn read_saved(typed: Str, here: Number) -> Phrase? {
  if find_all(typed, here) is [found] { return found }
  reference = try read_reference(typed, 0, here)
  if reference.has_ambiguous_owner() { reference.phrase(is_base_unclear: false) } else { none }
}

// Drops each backslash that keeps a noun or a number from being read as a reference.
pub fn without_escapes(text: Str) -> Text {
  var shown = ""
  for at, piece in text.split('\\').list() {
    is_escape = read_opening_noun(piece, 0) is not none or read_label(piece, 0) is not none
    if at > 0 and not is_escape { shown.add("\\") }
    shown.add(piece)
  }

  shown
}

// Finds a noun that stops at `end`, if what follows would give it a number, or would hide a
// backslash that shows before it, as in `C:\clause`.
pub fn find_loose_noun(text: Str, end: Size) -> Size? {
  for at in 0..end {
    if can_start_phrase(text, at) and read_opening_noun(text, at)?.end == end {
      return if text[..at].ends_with("\\") or read_list(text, at) is not none { at } else { none }
    }
  }

  none
}

// A list and its owners. "Subsection (1) of section 2" has two links.
data Reference { links: List<TypedList>, owner: Owner }

fn Reference.outermost(self) -> read TypedList { @links[@links.size - 1] }

fn read_reference(text: Str, start: Size, here: Number) -> Reference? {
  list = try read_list(text, start)
  var reference = Reference { owner: read_owner(text, list, here), links: [list] }
  while after_of(text, reference.outermost().end) is some(at) and at < reference.owner.end {
    this_end = if reference.owner.whose is :misnumbered { after(text, at, "this ") } else { none }
    reference.links.push(read_list(text, this_end else at) else break)
  }

  reference
}

// Whether its short numbers are taken for the citing clause's own only because no owner is stated.
fn Reference.is_presumed_own(self) -> Bool { @owner.whose is :unstated(_) }

fn Reference.has_ambiguous_owner(self) -> Bool {
  @links.size > 1
    and @outermost().entries[0].typed is :one(Label { parts: some(parts), .. })
    and is_ambiguous(@outermost().manner.noun, parts)
}

fn Reference.phrase(self, is_base_unclear: Bool) -> Phrase {
  list = @links[0]
  items = items_of(list, @owner.base(), is_base_unclear)
  Phrase { start: list.start, end: @owner.end, manner: list.manner, items }
}

// What stands between this and the reference before it, apart from an aside.
fn Reference.gap_after(self, earlier: Reference, text: Str) -> Text {
  text[skip_aside(text, earlier.owner.end)..@links[0].start]
}

// Reads references for as long as only a joiner, a space or the "of" after a short number parts
// them.
fn read_run(text: Str, start: Size, here: Number) -> List<Reference> {
  var run = List<Reference>(), at = start
  while read_reference(text, at, here) is some(reference) {
    (end, is_short) = (reference.owner.end, reference.outermost().entries[0].is_short())
    run.push(reference)
    at = (if is_short { after_of(text, end) } else { none })
      else read_joiner(text, end)?.1
      else after(text, skip_aside(text, end), " ")
      else break
  }

  run
}

// The phrases of a run, with a flag for each number that the words leave in doubt.
fn phrases_of(text: Str, run: [Reference]) -> List<Phrase> {
  first_in_reach = first_in_reach_of_another_text(text, run)
  could_share = could_share_a_later_owner(text, run)
  var phrases = List<Phrase>(), is_last_parted = false
  for at, reference in run {
    if reference.owner.whose is :another_text | :unreadable { continue }

    outermost = reference.outermost()
    is_base_unclear = reference.is_presumed_own()
      and ((at > 0 and could_be_under(text, reference, run[at - 1], is_last_parted))
        or (outermost.is_short_to_the_end()
          and (could_share[at] or points_elsewhere(text, outermost.end))))
    is_last_parted = at >= first_in_reach
      or reference.owner.whose is :misnumbered | :that_clause
      or reference.has_ambiguous_owner()
      or (is_base_unclear and reference.links.size > 1)
    if is_last_parted {
      phrases.append(reference.links.map(unclear_phrase))
    } else {
      phrases.push(reference.phrase(is_base_unclear))
    }
  }

  phrases
}

// "Of the Fire Act" may reach back over any reference in its list that isn't said to be ours.
fn first_in_reach_of_another_text(text: Str, run: [Reference]) -> Size {
  if run[run.size - 1].owner.whose is not :another_text { return run.size }
  for at in reverse 1..run.size {
    if run[at - 1].owner.whose is :this_clause(_) or run[at].gap_after(run[at - 1], text) == " " {
      return at
    }
  }

  0
}

// The (1) of "section 2, subsection (1)" or "section 2 subsection (1)" could be section 2's, or the
// citing section's own. An earlier chain `is_parted` if each of its links has become a phrase.
fn could_be_under(text: Str, reference: Reference, earlier: Reference, is_parted: Bool) -> Bool {
  above = match reference.gap_after(earlier, text).trim() {
    "," if not is_parted => earlier.links[0].last_entry().level()
    "," | "" => earlier.outermost().last_entry().level()
    else => return false
  }

  first = reference.outermost().entries[0]
  first.is_short()
    and (above, first.level()) is (some(higher), some(lower))
    and higher.depth < lower.depth
}

// So could the (1) of "subsection (1) or subsection (2) of section 2". This has an answer for each
// reference in the run.
fn could_share_a_later_owner(text: Str, run: [Reference]) -> List<Bool> {
  var answers = List.filled(run.size, false), owned_levels = Set<Level>()
  for at, reference in reverse run {
    answers[at] = reference.outermost().short_levels().any(level => owned_levels.has(level))
    if reference.owner.whose is not :unstated(_) | :unknown { owned_levels = Set() }
    for link in reverse reference.links {
      if not link.entries.all(entry => entry.is_short()) {
        owned_levels = Set()
      } else if after_of(text, link.end) is some(owner_at)
          and (is_numbered_clause(text, owner_at) or reference.owner.whose is :misnumbered) {
        owned_levels.extend(link.short_levels())
      }
    }
  }

  answers
}

// Whether the words after a short number could give it to another clause, as "thereof", "in section
// 2" and "of the immediately preceding section" do.
fn points_elsewhere(text: Str, list_end: Size) -> Bool {
  at = next_word(text, list_end) else return false
  if after(text, at, "in ") is some(owner_at) { return is_numbered_clause(text, owner_at) }
  if after(text, at, "of ") is some(owner_at) {
    return read_this_clause(text, owner_at) is none and has_noun_before_stop(text, owner_at)
  }

  after_word(text, at, "thereof") is not none
}

const abbreviations = ["s.", "ss."]
const spacing = ascii_set(" \\")

// Whether words like "section 2" or "s. 2" stand here, even with a backslash that keeps them plain.
fn is_numbered_clause(text: Str, start: Size) -> Bool {
  noun_at = text.skip(start, spacing)
  noun_end =
    read_noun(text, noun_at)?.end else after_any(text, noun_at, abbreviations) else return false
  at = text.skip(noun_end, spacing)
  read_label(text, at) is not none or read_flag(text, at) is not none
}

// Whether "s." or a noun comes before the next comma, semicolon or full stop. The noun of "of this
// section" or "of this subsection" doesn't count.
fn has_noun_before_stop(text: Str, start: Size) -> Bool {
  var at = start
  while text.get(at) is some(byte) {
    is_full_stop = byte == '.' and text.skip(at + 1, digits) == at + 1
    if is_full_stop or byte is ',' | ';' { return false }
    if can_start_phrase(text, at) and read_noun(text, at) is not none { return true }
    if text[at - 1] is ' ' | '(' and after_any(text, at, abbreviations) is not none { return true }
    at = if after(text, at, " of ") is some(owner_at)
        and read_this_clause(text, owner_at) is some(this) {
      this.noun_end
    } else {
      at + 1
    }
  }

  false
}

fn unclear_mention(typed: Typed) -> Mention {
  :flag(match typed {
    :one(label) => Flag.unclear.around(label.text)
    :range(from, word, to) => Flag.unclear.around(from.text + word + to.text)
    :flag(flag) => flag
  })
}

fn item_of(list: TypedList, entry: Entry, take mention: Mention) -> Item {
  Item {
    joiner: entry.joiner,
    mention,
    start: entry.start - list.start,
    end: entry.end - list.start,
  }
}

fn unclear_phrase(list: TypedList) -> Phrase {
  items = list.entries.map(entry => item_of(list, entry, unclear_mention(entry.typed)))
  Phrase { start: list.start, end: list.end, manner: list.manner, items }
}

// The first short number is relative to `owner`, and each later one to the number before it. So
// it's unclear if that is.
fn items_of(list: TypedList, owner: Number, is_owner_unclear: Bool) -> List<Item> {
  var base = copy owner, is_base_unclear = is_owner_unclear, items = List<Item>()
  for entry in list.entries {
    mention: Mention = match entry.typed {
      _ if is_base_unclear and entry.is_short() => unclear_mention(entry.typed)
      :flag(flag) => :flag(flag)
      :one(label) => if meaning(label, list.manner.noun, edit base) is some(meant) {
        :one(meant)
      } else {
        :unreadable(label.text)
      }
      :range(from, word, to) => {
        first = meaning(from, list.manner.noun, edit base)
        last = meaning(to, list.manner.noun, edit base)
        if (first, last) is (some(low), some(high)) {
          :range(low, word, high)
        } else {
          :unreadable(from.text + word + to.text)
        }
      }
    }

    is_base_unclear = match mention {
      :flag(flag) => is_base_unclear or Flag.of(flag) == :unclear
      :unreadable(_) => is_base_unclear
      :one(_) | :range(..) => false
    }

    items.push(item_of(list, entry, mention))
  }

  items
}

// Returns the number that a label means, which becomes the base for the next label.
fn meaning(label: Label, noun: Noun, edit base: Number) -> Number? {
  parts = try label.parts
  if is_ambiguous(noun, parts) { return none }
  meant = number.completed(parts, base)
  base = copy meant
  meant
}

// "Subsection 2" could be section 2 or this section's (2), and a guess could be wrong.
fn is_ambiguous(noun: Noun, parts: Number) -> Bool {
  noun.level != :section and parts.level() == :section
}
