// A draft with one citing clause, for the tests of how words are kept through a renumbering.
import ./document { Document }
import ./fair_copy
import ./helpers { bylaws }
import ./number { Level }
import ./outline { Place }

// The clause 1(2)(a), whose id is 3, has the words. Its references are read by these numbers:
// 1, 1(1), 1(2), 1(2)(a), 1(2)(b), 2, 2(1), 2(2), 2(3), 3, 3(1), 3(1)(a), 3(1)(b) and 4.
pub fn citing(typed: Str) -> Document {
  bylaws([
    "s A",
    "u B",
    "u C",
    "p {typed}",
    "p D",
    "s E",
    "u F",
    "u G",
    "u H",
    "s I",
    "u J",
    "p K",
    "p L",
    "s M",
  ])
}

pub fn citing_at(text: Document) -> Size { text.outline.position(3) else panic("it was deleted") }

// What the reader sees of the citing clause.
pub fn seen(text: Document) -> (Text, Set<Text>) {
  line = fair_copy.lines_of(text)[citing_at(text)]
  (line.words(), Set.of(line.cites.map(label => label.text)))
}

// Adds a word to the citing clause, and returns what the editor offered. Nothing else may change.
pub fn add_a_word(edit text: Document) -> ignorable Text {
  (words, cites) = seen(text)
  offered = text.editable(citing_at(text))
  text.reword(citing_at(text), "Also {offered}")
  expect seen(text) == ("Also {words}", cites)
  offered
}

pub fn offered_after_move(typed: Str, at: Size, from: Size, level: Level) -> Text {
  var text = citing(typed)
  _ = text.move(at, Place { from, level })
  offered = add_a_word(edit text)
  expect add_a_word(edit text) == "Also {offered}"
  offered
}

// The words with a # for each reference.
pub fn plain_words(line: fair_copy.Line) -> Text {
  line.segments.map(segment => if segment.kind == :words { segment.text } else { "#" }).join("")
}

pub type Change =
  | insert(from: u8, level: Level)
  | move(at: u8, from: u8, level: Level)
  | remove(at: u8)

pub fn make(edit text: Document, change: Change) {
  count = text.outline.clauses.size
  match change {
    :insert(from, level) => _ = text.insert(Place { from: from % (count + 1), level })
    :move(at, from, level) => _ = text.move(at % count, Place { from: from % (count + 1), level })
    :remove(at) => text.remove(at % count)
  }
}
