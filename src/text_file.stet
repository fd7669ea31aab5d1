// Reads existing bylaws from a text file, as the clauses that it numbers. It guesses nothing, so a
// file with any problem gives no clauses at all.
import ./number { Number }
import ./outline
import ./wording

// A clause as the file has it. A repealed one's words are its marker.
pub data Clause { number: Number, words: Text, is_repealed: Bool }

pub type Fault =
  | not_utf8
  | unlabelled
  | before_any_section
  | repeated(Number)
  | out_of_order(found: Number, previous: Number)
  | skipped(found: Number, missing: Number)
  | under_repealed(found: Number, repealed: Number)

// Lines count from 1.
pub type Problem = no_clause | at_line(Size, Fault)

pub fn Problem.message(self) -> Text {
  :at_line(line, fault) = self else return "The file has no clause in it."
  reason = match fault {
    :not_utf8 => "the file isn't UTF-8 text. Save it again as UTF-8."
    :unlabelled => "these words have no label. A title or a heading can't come in."
    :before_any_section => "a subsection or a paragraph comes before any section."
    :repeated(found) => "{found} is repeated."
    :out_of_order(found, previous) => "{found} is out of order, after {previous}."
    :skipped(found, missing) => "{missing} is missing before {found}. It may once have been adopted, so add a line such as \"{missing.label()} [Repealed]\" for each skipped number."
    :under_repealed(found, repealed) => "{found} is in force under {repealed}, which is repealed."
  }

  "Refused at line {line}: {reason}"
}

// Fails with the first problem in the file.
pub fn read(contents: [u8]) -> List<Clause> {
  claim if succeeds { not result.is_empty() and is_in_order(result) }

  garbled = contents.split('\n').list().find_where(line => line.utf8() is none).map(at => at + 1)
  clauses = clauses_of(entries_in(contents.utf8_lossy())) catch problem {
    fail if problem is :at_line(later, _) and garbled is some(line) and line <= later {
      Problem.at_line(line, :not_utf8)
    } else {
      problem
    }
  }

  if garbled is some(line) { fail Problem.at_line(line, :not_utf8) }
  if clauses.is_empty() { fail Problem.no_clause }
  clauses
}

// Each number is higher than the last, and has its parent above it.
spec fn is_in_order(clauses: [Clause]) -> Bool {
  every at, clause in clauses {
    outline.follows(if at == 0 { Number {} } else { clauses[at - 1].number }, clause.number)
  }
}

// A line and those that continue it. Each label is a number with just one part.
data Entry { line: Size, labels: List<Number>, words: Text }

fn entries_in(text: Str) -> List<Entry> {
  var entries = List<Entry>(), can_continue = false
  for at, line in text.lines() {
    tidied = wording.tidied(line)
    (labels, words) = cut_labels(tidied)
    if tidied.is_empty() {
      can_continue = false
    } else if labels.is_empty() and can_continue {
      edit above = entries[entries.size - 1].words
      above.add(if above.is_empty() { words } else { " {words}" })
    } else {
      entries.push(Entry { line: at + 1, labels, words })
      can_continue = true
    }
  }

  entries
}

// Returns the labels that a tidied line opens with, each at a lower level, and the rest of it.
fn cut_labels(line: Str) -> (List<Number>, Text) {
  var labels = List<Number>(), rest = line
  loop {
    (word, after) = rest.cut(' ')
    label = read_label(word) else break
    if labels.last() is some(above) and above.level().depth >= label.level().depth { break }
    labels.push(label)
    rest = after else ""
  }

  (labels, rest)
}

fn read_label(word: Str) -> Number? {
  parts = try number.read_parts(word.trim_suffix("."))
  if parts.label() == word { parts } else { none }
}

fn clauses_of(entries: [Entry]) -> List<Clause> {
  claim if succeeds { is_in_order(result) }

  var clauses = List<Clause>(), repealed: Number? = none
  for entry in entries {
    invariant is_in_order(clauses)

    if entry.labels.is_empty() { fail Problem.at_line(entry.line, :unlabelled) }
    for at, label in entry.labels {
      previous = clauses.last()?.number else Number {}
      found = previous.with_part(label.level(), label.part(label.level()))
      if fault_in_numbering(found, clauses) is some(fault) {
        fail Problem.at_line(entry.line, fault)
      }

      words = if at == entry.labels.size - 1 { copy entry.words } else { "" }
      is_repealed = is_repeal_marker(words)
      if repealed is some(head) and found.is_under(head) {
        if not is_repealed {
          fail Problem.at_line(entry.line, :under_repealed(found, head))
        }
      } else {
        repealed = if is_repealed { found } else { none }
      }

      clauses.push(Clause { number: found, words, is_repealed })
    }
  }

  clauses
}

fn fault_in_numbering(found: Number, earlier: [Clause]) -> Fault? {
  previous = earlier.last()?.number else Number {}
  if found.section == number.absent { return :before_any_section }
  if has_number(earlier, found) { return :repeated(found) }
  if not previous.is_before(found) { return :out_of_order(found, previous) }

  needed = found.with_part(found.level(), found.part(found.level()).counted_from())
  if needed == found.parent() or has_number(earlier, needed) {
    none
  } else {
    :skipped(found, needed)
  }
}

// The clauses have to be in order.
fn has_number(clauses: [Clause], wanted: Number) -> Bool {
  clauses.get(clauses.partition_point(clause => clause.number.is_before(wanted)))?.number == wanted
}

// The bracket that opens the words has to be the one that ends them.
fn is_repeal_marker(words: Str) -> Bool {
  if not words.starts_with("[Repealed") { return false }
  var depth = 0
  for at, byte in words.bytes {
    if byte == '[' { depth += 1 }
    if byte == ']' { depth -= 1 }
    if depth == 0 { return at == words.size - 1 }
  }

  false
}
