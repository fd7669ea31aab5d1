// Reads a noun and its list of numbers, ranges and flags, such as "sections 2, 4 to 6 and 9".
import ../flag { label_in_flag, read_flag }
import ../number { Level, Number }
import ./label { Label, read_label }
import ./noun { Noun, TypedNoun, read_opening_noun }
import ./quantity { is_quantity }
import ./scan { after, after_any, capitals, one_of, skip_aside }

const joiners = [", and ", ", or ", " and/or ", " and ", " or ", " nor ", " & ", ", ", ","]
const range_words = [" to ", " through to ", " through ", " thru ", " up to and including "]
const dashes = ["-", "‐", "‑", "‒", "–", "—", "−"]

// How a phrase was worded, so that it can be written the same way with other numbers.
pub data Manner {
  noun: Noun,
  is_plural: Bool,
  is_capitalized: Bool,
  // It leaves out the section, as "subsection (2)" does.
  is_relative: Bool,
}

// One item of a list, as it was typed.
pub type Typed = one(Label) | range(Label, Text, Label) | flag(Text)
pub data Entry { joiner: Text, typed: Typed, start: Size, end: Size, repeats_noun: Bool = false }
pub data TypedList { start: Size, manner: Manner, entries: List<Entry>, end: Size }

fn Entry.follows_comma(self) -> Bool { @joiner.ends_with(", ") }

// A flag has a label too, inside its brackets, and so does a range that can't be read.
fn Entry.first_label(self) -> Label? {
  match @typed {
    :one(Label { text, parts: none, .. }) => read_label(text, 0)
    :one(label) | :range(label, _, _) => label
    :flag(flag) => label_in_flag(flag)
  }
}

fn Entry.is_bare_after_comma(self) -> Bool {
  @follows_comma() and @typed is :one(label) | :range(label, _, _) and not label.text.has('(')
}

pub fn Entry.is_short(self) -> Bool {
  match @typed {
    :one(label) | :range(label, _, _) => label.is_relative()
    :flag(flag) => label_in_flag(flag) is some(label) and label.is_relative()
  }
}

pub fn Entry.level(self) -> Level? { (try (try @first_label()).parts).level() }

// The levels that its short numbers have a part for.
pub fn TypedList.short_levels(self) -> List<Level> {
  numbers =
    @entries.filter(entry => entry.is_short()).filter_map(entry => entry.first_label()?.parts)
  Level.all.filter(level => numbers.any(parts => parts.part(level) != number.absent))
}

pub fn TypedList.last_entry(self) -> read Entry { @entries[@entries.size - 1] }

// Returns its number, if it has just one and that can be read.
pub fn TypedList.only_number(self) -> Number? {
  if @entries is [Entry { typed: :one(label), .. }] { label.parts } else { none }
}

// Whether it ends with a short number, and has no full one to give that a section.
pub fn TypedList.is_short_to_the_end(self) -> Bool {
  @last_entry().is_short() and @entries.all(entry => match entry.typed {
    :one(last) | :range(_, _, last) => last.is_relative() or last.parts is none
    :flag(_) => true
  })
}

pub fn TypedList.begins_with_subsection(self) -> Bool {
  @entries[0].typed is :one(label) | :range(label, _, _)
    and label.parts is some(parts)
    and first_level(parts) == :subsection
}

pub fn read_list(text: Str, start: Size) -> TypedList? {
  TypedNoun { noun, is_plural, end: noun_end } = try read_opening_noun(text, start)
  var entries = [try read_entry(text, noun_end + 1, "", noun, is_plural)].list()
  loop {
    previous = entries[entries.size - 1]
    (joiner, next_at) = read_joiner(text, previous.end) else break
    entry = read_entry(text, next_at, joiner, noun, is_plural) else break
    if not continues(previous.typed, entry.typed) { break }

    // "Sections 4" and "sections 3, 4" are unfinished, so their "and 5 members" has a clause in it.
    is_unfinished =
      previous.follows_comma() or (entries.size == 1 and previous.typed is not :range(..))
    is_awaited = is_plural and is_unfinished and not entry.follows_comma()
    if entry.typed is :one(label) and is_quantity(text, label, is_awaited) { break }

    entries.push(entry)
  }

  // In "section 4, 10 copies" and "sections 4 and 5, 10 copies", the comma ends the list.
  is_comma_list = is_plural and entries[1..].all(entry => entry.follows_comma())
  while not is_comma_list and entries[entries.size - 1].is_bare_after_comma() { entries.pop() }

  is_relative = entries[0].typed is :one(label) | :range(label, _, _) and label.is_relative()
  manner = Manner {
    noun,
    // "Section 2 to section 5" is rewritten as "sections 3 to 6".
    is_plural: is_plural or entries.any(entry => entry.repeats_noun),
    is_capitalized: capitals.has(text[start]),
    is_relative,
  }

  TypedList { start, manner, end: entries[entries.size - 1].end, entries }
}

// Reads what stands between two items, with any aside that belongs to the first. A bare comma gets
// a space, so that new numbers can't run together as 99,100.
pub fn read_joiner(text: Str, start: Size) -> (Text, Size)? {
  at = skip_aside(text, start)
  word = try one_of(text, at, joiners)
  ("{text[start..at]}{if word == "," { ", " } else { word }}", at + word.size)
}

fn read_entry(text: Str, at: Size, joiner: Str, noun: Noun, is_plural: Bool) -> Entry? {
  if read_flag(text, at) is some(flag) {
    return Entry { joiner, typed: :flag(flag), start: at, end: at + flag.size }
  }

  first = try read_label(text, at)
  single = Entry { joiner, start: at, end: first.end, typed: :one(first) }
  link_at = skip_aside(text, first.end)
  link_end = after_range_link(text, link_at) else return single
  noun_end = after(text, link_end, "{noun.word} ")
  repeats_noun = noun_end is not none
  last = read_label(text, noun_end else link_end) else return single
  if not can_follow(first, last) or is_quantity(text, last, is_awaited: is_plural or repeats_noun) {
    return single
  }

  // A range with a gap would have no place for a heading between its ends, so that's flagged.
  typed: Typed = if link_at > first.end {
    :one(Label { text: text[at..last.end], parts: none, end: last.end })
  } else {
    :range(first, text[link_at..link_end], last)
  }

  Entry { joiner, typed, start: at, end: last.end, repeats_noun }
}

// Returns the position after a word such as " to ", or after a dash and the spaces around it.
fn after_range_link(text: Str, at: Size) -> Size? {
  if after_any(text, at, range_words) is some(end) { return end }
  dash_end = try after_any(text, after(text, at, " ") else at, dashes)
  after(text, dash_end, " ") else dash_end
}

fn continues(previous: Typed, next: Typed) -> Bool {
  :one(before) | :range(_, _, before) = previous else return true
  :one(label) | :range(label, _, _) = next else return true
  can_follow(before, label)
}

// A short number replaces a part of the one before it, so the (b) in "section 4(2) and (b) the
// mayor" isn't one.
fn can_follow(before: Label, label: Label) -> Bool {
  if not label.is_relative() { return true }
  parts = label.parts else return false
  earlier = before.parts else return true
  earlier.part(first_level(parts)) != number.absent
}

// The level that a short number begins at.
fn first_level(parts: Number) -> Level {
  if parts.subsection == number.absent { :paragraph } else { :subsection }
}
