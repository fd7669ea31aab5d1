// Makes random changes, and checks the exported text as a person would: by reading each reference
// and looking up its number. Each clause begins with a tag of its own, such as T3, and the model is
// just the tags that each one is meant to cite.
import ./document { Document, Question }
import ./fair_copy
import ./helpers { bylaws }
import ./number { Level }
import ./outline { Place }
import ./reader { Printed, are_siblings, is_lettered }

fn printed(text: Document) -> List<Printed> {
  reader.clauses_in(fair_copy.numbered_text(fair_copy.lines_of(text)))
}

// A clause has at most one reference here.
fn reading(clause: Printed, clauses: [Printed]) -> List<List<Size>> {
  reader.reading(clause.words, clause, clauses)
}

data Model {
  text: Document,
  cites: Map<Text, Set<Text>> = Map(),
  // The tag that each number was given to, from adoption on.
  owners: Map<Text, Text> = Map(),
  tag_count: Int = 0,
}

// A repealed clause shows no tag, so it's known by its number.
fn Model.tag_of(self, clause: Printed) -> Text {
  if clause.tag == "[Repealed]" { @owners[clause.number()] } else { clause.tag }
}

fn Model.new_tag(edit self) -> Text {
  @tag_count += 1
  "T{@tag_count}"
}

fn Model.check(edit self) {
  clauses = printed(@text)
  tags = clauses.map(clause => @tag_of(clause))
  numbers = clauses.map(clause => clause.number())
  expect Set.of(numbers).size == numbers.size and Set.of(tags).size == tags.size

  for number, tag in @owners { expect numbers.find(number) is some(at) and tags[at] == tag }
  if @text.outline.is_adopted {
    for at, number in numbers { @owners[number] = tags[at] }
  }

  for clause in clauses {
    meant = @cites.get(clause.tag) else continue
    named = reading(clause, clauses).flatten()
    expect Set.of(named.map(at => tags[at])) == meant.intersection(Set.of(tags))
    expect clause.words.count(" deleted]") == meant.count(tag => not tags.has(tag))
    expect clause.words.contains("repealed]") == named.any(at => clauses[at].tag == "[Repealed]")
  }
}

// Gives a clause a reference to the one at `first`, or to a range of up to `length` more siblings.
fn Model.cite(edit self, at: Size, first: Size, length: Size, is_short: Bool) {
  clauses = printed(@text)
  members = clauses[first..]
    .filter(clause => are_siblings(clause, clauses[first]))
    .first_items(length + 1)
    .list()
  parts = clauses[first].parts
  var words = "section {parts.join("")}"
  if is_short
      and parts.size == 2
      and not is_lettered(parts[1])
      and parts[0] == clauses[at].parts[0] {
    words = "subsection {parts[1]}"
  } else if is_short
      and is_lettered(parts[parts.size - 1])
      and parts[..parts.size - 1] == clauses[at].parts.filter(part => not is_lettered(part)) {
    words = "paragraph {parts[parts.size - 1]}"
  }

  if members.size > 1 { words.add(" to {members[members.size - 1].parts.join("")}") }
  @text.reword(at, "{clauses[at].tag} {words}")
  @cites[clauses[at].tag] = Set.of(members.map(member => @tag_of(member)))
}

// Answers the questions about the clause at `at`. There has to be one from each clause that showed,
// in `before`, a range over both of its neighbors, unless it's cited already.
fn Model.answer(edit self, at: Size, questions: [Question], before: [Printed], says_yes: Bool) {
  clauses = printed(@text)
  askers = questions.map(question => clauses[question.citing].tag)
  previous = clauses[..at].last_where(clause => are_siblings(clause, clauses[at]))
  next = clauses[at + 1..].first_where(clause => are_siblings(clause, clauses[at]))
  if (previous, next) is (some(above), some(below)) {
    for clause in before {
      for item in reading(clause, before) {
        tags = item.map(member => @tag_of(before[member]))
        if tags.has(@tag_of(above))
            and tags.has(@tag_of(below))
            and not @cites[clause.tag].has(clauses[at].tag) {
          expect askers.has(clause.tag)
        }
      }
    }
  }

  if not says_yes { return }
  for question in questions { @text.include(question) }
  for asker in askers { @cites[asker].add(clauses[at].tag) }
}

type Step =
  | insert(from: u8, level: Level, says_yes: Bool)
  | cite(at: u8, first: u8, length: u8, is_short: Bool)
  | move(at: u8, from: u8, level: Level, says_yes: Bool)
  | split(at: u8, says_yes: Bool)
  | retype(at: u8)
  | remove(at: u8)

fn Model.take_step(edit self, step: Step) {
  before = printed(@text)
  count = before.size
  if count == 0 { return }
  match step {
    :insert(from, level, says_yes) => {
      at = @text.insert(Place { from: from % (count + 1), level })
      @text.reword(at, @new_tag())
      @answer(at, @text.questions_after_placing(at), before, says_yes)
    }
    :cite(at, first, length, is_short) => @cite(at % count, first % count, length % 4, is_short)
    :move(at, from, level, says_yes) => {
      to = @text.move(at % count, Place { from: from % (count + 1), level })
      @answer(to, @text.questions_after_placing(to), before, says_yes)
    }
    :split(choice, says_yes) => {
      at = choice % count
      @text.split(at, @text.editable(at), " {@new_tag()}")
      @answer(at + 1, @text.questions_after_splitting(at), before, says_yes)
    }
    :retype(at) => @text.reword(at % count, @text.editable(at % count))
    :remove(at) => @text.remove(at % count)
  }
}

test "every reference reads as its own clauses, and adopted numbers keep theirs" (
  drafting: List<Step>,
  amending: List<Step>,
) {
  var model = Model {
    text: bylaws(["s A", "u B", "p C", "p D", "p E", "u F", "u G", "s H", "p I", "s J", "s K"]),
  }

  for (at, first, length) in [(0, 7, 2), (3, 2, 2), (4, 5, 0), (5, 1, 2), (6, 3, 0), (9, 0, 3)] {
    model.cite(at, first, length, true)
  }

  for is_adopted in [false, true] {
    if is_adopted and not model.text.outline.clauses.is_empty() { model.text.adopt() }
    model.check()
    for step in (if is_adopted { amending } else { drafting }).first_items(30) {
      was = copy model.text
      model.take_step(step) catch _ {
        // A change that's refused does nothing.
        expect model.text == was
      }

      model.check()
    }
  }
}
