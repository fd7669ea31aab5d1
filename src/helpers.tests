import ./number { Level }
import ./outline { Outline, Place }

// Builds a draft from a letter for each clause: s, u or p, for its level. The ids count from 0.
pub fn draft(levels: Str) -> Outline {
  var outline = Outline.new()
  for from, letter in levels.bytes {
    level: Level = match letter {
      's' => :section
      'u' => :subsection
      else => :paragraph
    }

    _ = outline.insert(Place { from, level })
  }

  outline
}
