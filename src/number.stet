// The numbers that clauses carry, such as 4A(2)(b): their order, how the next one is chosen, and
// how they're written and read.
part number_proofs

pub table Level | depth: Int | noun: Str {
  section       | 0          | "section"
  subsection    | 1          | "subsection"
  paragraph     | 2          | "paragraph"
}

// A clause's place among its siblings. The suffix works like the digits after a decimal point, so
// there's always room between two of these: 4, 4ZA, 4A, 4AA, 4B, 5. Its letters run from 1 for A to
// 25 for Y. Z is 0, since in statutes 4ZA comes before 4A.
pub data Ordinal { whole: Size = 0, suffix: List<u8> = [] }
  where suffix.all(letter => letter <= 25) and suffix.last() != 0

// The ordinal that comes before all others. It stands for a part that a number doesn't have.
pub const absent = Ordinal {}

pub fn Ordinal.is_before(self, other: Ordinal) -> Bool {
  @whole < other.whole or (@whole == other.whole and @suffix < other.suffix)
}

pub fn Ordinal.next_whole(self) -> Ordinal { Ordinal { whole: @whole + 1 } }

// The ordinal that this one is counted on from: 4 for 5, 4A or 4ZA, and 4A for 4B or 4AA. It's
// absent for one that can come first, as 1 and A1 can.
pub fn Ordinal.counted_from(self) -> Ordinal {
  var suffix = copy @suffix
  letter = suffix.pop() else return Ordinal { whole: max(@whole - 1, 0) }
  suffix.push(letter - 1)
  while suffix.last() == 0 { suffix.pop() }
  Ordinal { whole: @whole, suffix }
}

// Chooses the ordinal for a clause that's inserted between two others, adding a letter only when no
// shorter ordinal is free.
pub fn between(low: Ordinal, high: Ordinal) -> Ordinal {
  require low.is_before(high)
  claim low.is_before(result) and result.is_before(high)

  for at, letter in low.suffix {
    if letter == 25 { continue }
    candidate = Ordinal { whole: low.whole, suffix: low.suffix[..at].list() + [letter + 1] }
    if candidate.is_before(high) { return candidate }
  }

  var stem = copy low.suffix
  loop {
    candidate = Ordinal { whole: low.whole, suffix: stem + [1] }
    if candidate.is_before(high) { return candidate }
    stem.push(0)
  }
}

// A full citation. A paragraph may stand directly under a section, as 4(a) does.
pub data Number {
  section: Ordinal = absent,
  subsection: Ordinal = absent,
  paragraph: Ordinal = absent,
}

pub fn Number.level(self) -> Level {
  if @paragraph != absent { return :paragraph }
  if @subsection != absent { :subsection } else { :section }
}

pub fn Number.part(self, level: Level) -> Ordinal {
  match level {
    :section => @section
    :subsection => @subsection
    :paragraph => @paragraph
  }
}

// Keeps the parts above `level`, sets that one and drops those below it.
pub fn Number.with_part(self, level: Level, part: Ordinal) -> Number {
  match level {
    :section => Number { section: part }
    :subsection => Number { section: @section, subsection: part }
    :paragraph => Number { section: @section, subsection: @subsection, paragraph: part }
  }
}

// Fills in the parts that a short number leaves out.
pub fn completed(parts: Number, base: Number) -> Number {
  if parts.section != absent { return parts }
  if parts.subsection != absent { return Number { ..parts, section: base.section } }
  base.with_part(:paragraph, parts.paragraph)
}

// A section's parent is `Number {}`, which has no parts.
pub fn Number.parent(self) -> Number { @with_part(@level(), absent) }

pub fn Number.is_sibling_of(self, other: Number) -> Bool {
  @level() == other.level() and @parent() == other.parent()
}

// Whether this is `head` or a number under it, as 4(2)(a) begins with 4 and with 4(2).
pub spec fn Number.begins_with(self, head: Number) -> Bool {
  if head.paragraph != absent { return self == head }
  @section == head.section and (head.subsection == absent or @subsection == head.subsection)
}

pub fn Number.is_under(self, head: Number) -> Bool {
  self != head and @with_part(head.level(), @part(head.level())) == head
}

pub fn Number.is_before(self, other: Number) -> Bool {
  if @section != other.section { return @section.is_before(other.section) }
  if @subsection != other.subsection { return @subsection.is_before(other.subsection) }
  @paragraph.is_before(other.paragraph)
}

// Whether a reader would take "`first` to `last`" to cover this number.
pub spec fn Number.is_in_range(self, first: Number, last: Number) -> Bool {
  @is_sibling_of(first) and not @is_before(first) and not last.is_before(self)
}

// Writes one part as it's cited: 4A, (2) or (b).
pub fn Number.part_text(self, level: Level) -> Text {
  claim result.bytes == spelling(Number {}.with_part(level, @part(level)))

  part = @part(level)
  if part == absent { return "" }
  match level {
    :section => figures(part)
    :subsection => "({figures(part)})"
    :paragraph => "({letters(part)})"
  }
}

// Writes the clause's own part as it stands in the margin: 4A., (2) or (b).
pub fn Number.label(self) -> Text {
  if @level() == :section { "{self}." } else { @part_text(@level()) }
}

// Writes the parts from `level` down, as in (2)(b).
pub fn Number.text_from(self, level: Level) -> Text {
  claim result.bytes == spelling(parts_from(self, level))

  Level.all.filter(each => each.depth >= level.depth).map(each => @part_text(each)).join("")
}

pub Number is Shown {
  fn text(self) -> Text { @text_from(:section) }
}

pub Number is FromText {
  misfit = "must be a clause's number, such as 4A(2)(b)"

  fn read(text: Str) -> Number? {
    number = try read_parts(text)
    if number.section == absent { none } else { number }
  }
}

// Reads a number that may leave out its first parts, such as (2)(b).
pub fn read_parts(text: Str) -> Number? {
  claim every meant: Number {
    if meant != Number {} and text.bytes == spelling(meant) { result == meant }
  }

  prove every meant: Number { spelling(meant).parts('(') == pieces_of(meant) } by {
    splits_into_pieces(meant)
  }

  var number = Number {}
  for at, piece in text.split('(').list() {
    invariant every meant: Number {
      if text.bytes == spelling(meant) { number == known_after(meant, at) }
    }

    part = piece.trim_suffix(")")
    if at == 0 {
      if not part.is_empty() { number.section = try read_figures(part) }
    } else if read_figures(part) is some(ordinal) {
      number.subsection = ordinal
    } else {
      number.paragraph = try read_letters(part)
    }
  }

  // Each number has one spelling, which rules out 04, 4(b)(2) and a missing bracket.
  if text.is_empty() or "{number}" != text { none } else { number }
}

const suffix_letters = "zabcdefghijklmnopqrstuvwxy"
const digits = ascii_set("0123456789")

fn suffix_text(suffix: [u8]) -> Text {
  claim result.bytes == lower_suffix(suffix)

  suffix.map(letter => "{Char(suffix_letters[letter])}").join("")
}

fn read_ordinal(whole: Int, suffix: Str) -> Ordinal? {
  claim every meant: Ordinal {
    if whole == meant.whole and suffix.bytes == lower_suffix(meant.suffix) { result == meant }
  }

  if suffix.ends_with("z") { return none }
  var read_so_far = List<u8>()
  for letter in suffix.bytes { read_so_far.push(u8(try suffix_letters.find(letter))) }
  Ordinal { whole: try Size.of(whole), suffix: read_so_far }
}

// What's inserted before 1 is A1, as in statutes.
fn figures(ordinal: Ordinal) -> Text {
  claim result.bytes == in_figures(ordinal)

  suffix = suffix_text(ordinal.suffix).upper_ascii()
  if ordinal.whole == 0 { "{suffix}1" } else { "{ordinal.whole}{suffix}" }
}

fn read_figures(text: Str) -> Ordinal? {
  claim every meant: Ordinal {
    if meant != absent and text.bytes == in_figures(meant) { result == meant }
  }

  claim if text.size > 0 and 'a' <= text[0] <= 'z' { result is none }

  if text != text.upper_ascii() { return none }
  end = text.skip(0, digits)
  if end == 0 {
    return read_ordinal(0, (try text.strip_suffix("1")).lower_ascii())
  }

  read_ordinal(try text[..end].to_int(), text[end..].lower_ascii())
}

// What's inserted before (a) is (za), and (z) is followed by (z1), as in statutes. That leaves
// (z0a) for an insertion just after (z).
fn letters(ordinal: Ordinal) -> Text {
  claim result.bytes == in_letters(ordinal)

  suffix = suffix_text(ordinal.suffix)
  if ordinal.whole < 26 { return "{Char(suffix_letters[ordinal.whole])}{suffix}" }
  if ordinal.whole == 26 and suffix.is_empty() { "z" } else { "z{ordinal.whole - 26}{suffix}" }
}

fn read_letters(text: Str) -> Ordinal? {
  claim every meant: Ordinal {
    if meant != absent and text.bytes == in_letters(meant) { result == meant }
  }

  if text == "z" { return Ordinal { whole: 26 } }
  first = try suffix_letters.find(try text.get(0))
  end = text.skip(1, digits)
  if end == 1 { return read_ordinal(first, text[1..]) }
  read_ordinal(try (try text[1..end].to_int()).checked_add(26), text[end..])
}
