// Finds phrases such as "subsections 4(1) to (3)" in a clause's words, and works out which numbers
// they mean. It doesn't know which clauses exist. The steps of reading are in src/reading.
import ./flag { Flag }
import ./number { Number }
import ./reading/doubt { unclear_numbers }
import ./reading/label { Label }
import ./reading/noun { Noun, read_opening_noun }
import ./reading/reference { Reference, read_run }
import ./reading/scan { can_start_phrase }
import ./reading/typed_list { Entry, Manner, Typed, TypedList }

pub type Mention =
  | one(Number)
  // The text is what stands between the two, such as " to ".
  | range(Number, Text, Number)
  // Something that's meant as a number and can't be one, such as 4.2.
  | unreadable(Text)
  // A flag, such as [4 deleted] or [2 unclear].
  | flag(Text)

// `joiner` is what stands before the mention, such as ", ", " and " or " (Fees) or ". The mention
// was read from `start..end`, which count from the start of its phrase.
pub data Item { joiner: Text, mention: Mention, start: Size, end: Size }

pub data Phrase { start: Size, end: Size, manner: Manner, items: List<Item> }

// Finds the phrases that cite these bylaws, in the words of the clause that's numbered `here`.
pub fn find_all(text: Str, here: Number) -> List<Phrase> {
  var phrases = List<Phrase>()
  loop {
    found = find_next(text, phrases.last()?.end else 0, here)
    if found.is_empty() { return phrases }
    phrases.append(found)
  }
}

// Finds the first of them that starts at or after `from`, and those that it runs on into, as in
// "section 2, subsection (1) or section 3". Each of these can change how the others read.
pub fn find_next(text: Str, from: Size, here: Number) -> List<Phrase> {
  var at = from
  while at < text.size {
    // The whole of an escaped noun is passed over, or "sub-section" would be read from its hyphen.
    if text[at] == '\\' and read_opening_noun(text, at + 1) is some(escaped) {
      at = escaped.end
      continue
    }

    run = if can_start_phrase(text, at) { read_run(text, at, here) } else { [] }
    last = run.last() else {
      at += 1
      continue
    }

    phrases = phrases_of(text, run)
    if not phrases.is_empty() { return phrases }
    at = last.owner.end
  }

  []
}

// Reads a wording that's just one reference.
pub fn find_only(wording: Str, here: Number) -> Phrase? {
  if find_all(wording, here) is [found] { found } else { none }
}

// Finds where each number or range starts and ends that has an unclear flag, or would get one.
pub fn find_unclear(text: Str, here: Number) -> List<(Size, Size)> {
  find_all(text, here).flat_map(found => found.items.filter_map(item => {
    is_unclear = item.mention is :flag(flag) and Flag.of(flag) == :unclear
    if is_unclear { (found.start + item.start, found.start + item.end) } else { none }
  }))
}

// The phrases of a run, with a flag for each number that the words leave in doubt.
fn phrases_of(text: Str, run: [Reference]) -> List<Phrase> {
  var phrases = List<Phrase>()
  for at, reach in unclear_numbers(text, run) {
    if not run[at].is_ours() { continue }
    match reach {
      :no_number => phrases.push(phrase_of(run[at], is_base_unclear: false))
      :short_numbers => phrases.push(phrase_of(run[at], is_base_unclear: true))
      :every_number => phrases.append(run[at].links.map(unclear_phrase))
    }
  }

  phrases
}

pub fn phrase_of(reference: Reference, is_base_unclear: Bool) -> Phrase {
  list = reference.links[0]
  items = items_of(list, reference.owner.base(), is_base_unclear)
  Phrase { start: list.start, end: reference.owner.end, manner: list.manner, items }
}

fn unclear_mention(typed: Typed) -> Mention {
  :flag(match typed {
    :one(label) => Flag.unclear.around(label.text)
    :range(from, word, to) => Flag.unclear.around(from.text + word + to.text)
    :flag(flag) => flag
  })
}

fn item_of(list: TypedList, entry: Entry, take mention: Mention) -> Item {
  Item {
    joiner: entry.joiner,
    mention,
    start: entry.start - list.start,
    end: entry.end - list.start,
  }
}

fn unclear_phrase(list: TypedList) -> Phrase {
  items = list.entries.map(entry => item_of(list, entry, unclear_mention(entry.typed)))
  Phrase { start: list.start, end: list.end, manner: list.manner, items }
}

// The first short number is relative to `owner`, and each later one to the number before it. So
// it's unclear if that is.
fn items_of(list: TypedList, owner: Number, is_owner_unclear: Bool) -> List<Item> {
  var base = copy owner, is_base_unclear = is_owner_unclear, items = List<Item>()
  for entry in list.entries {
    mention: Mention = match entry.typed {
      _ if is_base_unclear and entry.is_short() => unclear_mention(entry.typed)
      :flag(flag) => :flag(flag)
      :one(label) => if meaning(label, list.manner.noun, edit base) is some(meant) {
        :one(meant)
      } else {
        :unreadable(label.text)
      }
      :range(from, word, to) => {
        first = meaning(from, list.manner.noun, edit base)
        last = meaning(to, list.manner.noun, edit base)
        if (first, last) is (some(low), some(high)) {
          :range(low, word, high)
        } else {
          :unreadable(from.text + word + to.text)
        }
      }
    }

    is_base_unclear = match mention {
      :flag(flag) => is_base_unclear or Flag.of(flag) == :unclear
      :unreadable(_) => is_base_unclear
      :one(_) | :range(..) => false
    }

    items.push(item_of(list, entry, mention))
  }

  items
}

// Returns the number that a label means, which becomes the base for the next label.
fn meaning(label: Label, noun: Noun, edit base: Number) -> Number? {
  parts = try label.parts
  if noun.is_ambiguous_with(parts) { return none }
  meant = number.completed(parts, base)
  base = copy meant
  meant
}
