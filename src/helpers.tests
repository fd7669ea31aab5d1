import ./document { Document }
import ./number { Level }
import ./outline { Outline, Place }

// Builds a draft from a letter for each clause: s, u or p, for its level. The ids count from 0.
pub fn draft(levels: Str) -> Outline {
  var outline = Outline.new()
  for from, letter in levels.bytes { _ = outline.insert(Place { from, level: level_of(letter) }) }

  outline
}

// Builds a draft from a level's letter and the words for each clause, as in "s Name".
pub fn bylaws(lines: [Str]) -> Document {
  var document = Document.new()
  for from, line in lines {
    _ = document.insert(Place { from, level: level_of(line[0]) })
  }

  for at, line in lines { document.reword(at, line[2..]) }
  document
}

fn level_of(letter: u8) -> Level {
  match letter {
    's' => :section
    'u' => :subsection
    else => :paragraph
  }
}
