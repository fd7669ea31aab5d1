// Reads the exported text as a person would, by looking up each number that's cited. It shares no
// code with the program. Each clause has to begin with a tag of its own, such as T3.

// A clause in the exported text. `parts` is like ["4", "(2)"], and `words` is what follows the tag.
pub data Printed { parts: List<Text>, tag: Text, words: Text }

pub fn Printed.number(self) -> Text { @parts.join("") }

pub fn clauses_in(exported: Str) -> List<Printed> {
  var clauses = List<Printed>(), parts = List<Text>()
  for line in exported.lines() {
    if line.is_empty() { continue }
    (label, tagged) = line.trim_start().cut(' ')  // A clause that's being typed is its label alone.
    parts.truncate((line.size - line.trim_start().size) / 4)
    parts.push(label.trim_suffix("."))
    (tag, words) = (tagged else "").cut(' ')
    clauses.push(Printed { parts, tag, words: words else "" })
  }

  clauses
}

pub fn is_lettered(part: Str) -> Bool { part[0] == '(' and part[1] is 'a'..='z' }

// Looks up a label such as 4(2), or (2) or (b) when `near` supplies the rest.
fn look_up(label: Str, near: [Text], clauses: [Printed]) -> Size {
  var parts = label.replace("(", " (").words().map(part => "{part}")
  if is_lettered(parts[0]) {
    parts = near.filter(part => not is_lettered(part)) + parts
  } else if label.starts_with("(") {
    parts.insert(0, near[0])
  }

  clauses.find_where(clause => clause.parts == parts) else panic("there's no {parts}")
}

pub fn are_siblings(a: Printed, b: Printed) -> Bool {
  a.parts[..a.parts.size - 1] == b.parts[..b.parts.size - 1]
    and is_lettered(a.parts[a.parts.size - 1]) == is_lettered(b.parts[b.parts.size - 1])
}

// Returns the positions that each item of a reference covers, when it stands in the clause `here`.
pub fn reading(reference: Str, here: Printed, clauses: [Printed]) -> List<List<Size>> {
  (list, owner) = reference.cut_text(" of ")
  var near = if owner is some(above) {
    copy clauses[reading(above, here, clauses)[0][0]].parts
  } else {
    copy here.parts
  }

  var items = List<List<Size>>(), is_range = false, is_flag = false
  labels = list.cut(' ').1 else return []
  for word in labels.replace(",", "").words() {
    is_flag = is_flag or word.starts_with("[")
    if is_flag {
      is_flag = not word.ends_with("]")
    } else if word == "to" {
      is_range = true
    } else if word != "and" and word != "or" {
      at = look_up(word, near, clauses)
      near = clauses[at].parts
      if not is_range { items.push([at]) }
      edit item = items[items.size - 1]
      expect item[0] <= at and are_siblings(clauses[item[0]], clauses[at])
      for inside in item[0] + 1..at + 1 {
        if are_siblings(clauses[inside], clauses[at]) { item.push(inside) }
      }

      is_range = false
    }
  }

  items
}

test "the reader follows lists, ranges and chains" {
  clauses = clauses_in("""
    1. A
        (1) B
        (2) C
            (a) D
        (3) E

    2. F
    """)
  expect reading("subsections 1(1), (2) or (3)", clauses[5], clauses) == [[1], [2], [4]]
  expect reading("subsections (1) to (3) and [4 deleted]", clauses[0], clauses) == [[1, 2, 4]]
  expect reading("paragraph (a) of subsection (2)", clauses[1], clauses) == [[3]]
  expect reading("paragraph (a) of subsection (2) of section 1", clauses[5], clauses) == [[3]]
}
