// Tells a quantity, such as "30 days" or 5%, from a clause's number.
import ./label { Label }
import ./scan { after, digits, word_at }

// A number before one of these is a quantity, as in "section 4 and 30 days' notice".
const units = [
  "hour", "day", "week", "month", "year", "clear", "business", "working", "calendar", "member",
  "councillor", "councilor", "director", "person", "vote", "dollar", "percent", "per", "other",
  "more", "copy", "copies",
]

const months = [
  "January", "February", "March", "April", "May", "June", "July", "August", "September", "October",
  "November", "December",
]

// A unit after the number doesn't decide it where the grammar awaits a clause.
pub fn is_quantity(text: Str, label: Label, is_awaited: Bool) -> Bool {
  if label.text.skip(0, digits) < label.text.size { return false }
  if continues_as_figure(text, label) { return true }
  not is_awaited and is_unit(word_at(text, after(text, label.end, " ") else return false))
}

// Whether the label's digits are part of 5%, 2/3, 7:30, 1,000, 7-day or 1 June.
fn continues_as_figure(text: Str, label: Label) -> Bool {
  at = label.end
  mark = text.get(at) else return false
  digit_count = text.skip(at + 1, digits) - (at + 1)
  match mark {
    '%' => true
    '/' | ':' => digit_count > 0
    // The 99 in "sections 98,99,100" is in a list that has no spaces.
    ',' => digit_count == 3 and text.get(at - label.text.size - 1) != ','
    '-' => is_unit(word_at(text, at + 1))
    ' ' => text.get(at + 1) == '%' or months.has(word_at(text, at + 1))
    else => false
  }
}

fn is_unit(word: Str) -> Bool {
  lower = word.lower_ascii()
  units.has(lower) or units.has(lower.trim_suffix("s"))
}
