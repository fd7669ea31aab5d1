// How a flag such as [4 deleted] is spelled. A flag stands in place of a number, and is stored and
// exported as this text, so a change here would have to go on reading the old spelling.
import ./reading/label { Label, read_label }

pub table Flag | ending: Str {
  deleted      | " deleted]"
  not_found    | " not found]"
  unclear      | " unclear]"
}

// Writes the flag that stands in place of a number or a range.
pub fn Flag.around(self, number: Str) -> Text { "[{number}{@ending}" }

// Returns the kind of flag that the text is. An unclear one has to have a number in it, so
// "[number unclear]" is plain words.
pub fn Flag.of(text: Str) -> Flag? {
  if not text.starts_with("[") { return none }
  kind = try Flag.all.first_where(each => text.ends_with(each.ending))
  if kind == :unclear and label_in_flag(text) is none { none } else { kind }
}

// Returns the text of the flag that starts at `at`.
pub fn read_flag(text: Str, at: Size) -> Str? {
  if text.get(at) != '[' { return none }
  bracketed = text[at..at + (try text[at..].find(']')) + 1]
  if Flag.of(bracketed) is none { none } else { bracketed }
}

// Reads the 2 of [2 unclear] or [2 to 4 not found].
pub fn label_in_flag(flag: Str) -> Label? { read_label(flag, "[".size) }

// Writes 2 wherever the words have the flag [2 unclear], and \2 for [\2 unclear].
pub fn without_unclear_flag(words: Str, flag: Str) -> Text {
  require Flag.of(flag) == :unclear

  number = flag.trim_prefix("[").trim_suffix(Flag.unclear.ending)
  words.replace(flag, number).replace(flag.replace("[", "[\\"), "\\{number}")
}
