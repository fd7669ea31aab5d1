// The note after a reference to a repealed clause, as in "section 3 [repealed]" and "sections 2 to
// 4 [3 repealed]". It's never stored: it's written whenever the reference is shown, and is stripped
// from a file that's brought in.
import ./citation
import ./number { Number }
import ./outline { Outline }
import ./phrase
import ./reading/scan { skip_aside }

const word = "repealed"

// The note for a reference to just one clause.
pub fn plain() -> Text { " [{word}]" }

// The note that says which of a reference's clauses are repealed.
pub fn listing(numbers: [Text]) -> Text { " [{numbers.join(", ")} {word}]" }

// Returns where the next note of either kind starts and ends, with the space before it.
fn find(text: Str, from: Size) -> (Size, Size)? {
  var open = from
  loop {
    open += try text[open..].find('[')
    end = open + (try text[open..].find(']')) + 1
    inside = text[open + 1..end - 1]
    if inside == word
        or (inside.strip_suffix(" {word}") is some(numbers)
          and numbers.split(',').all(each => Number.read(each.trim()) is not none)) {
      return (text[..open].trim_end().size, end)
    }

    open += 1
  }
}

// Drops each note that belongs to a reference to a repealed clause. Any other is plain words.
pub fn strip_all(words: Str, here: Number, outline: Outline) -> Text {
  var text = "{words}", from = 0
  while find(text, from) is some((start, end)) {
    var plain = "{text[..start]}{text[end..]}"
    if repealed_reference_end(plain, start, here, outline) is none {
      reference_end = repealed_reference_end(text, start, here, outline) else {
        from = end
        continue
      }

      // The words would read another way without the note, so a backslash has to do its job.
      plain.insert(reference_end, "\\")
    }

    text = plain
  }

  text
}

// Finds a reference to a repealed clause that `at` is inside, or that comes straight before it,
// perhaps with a heading or a backslash between.
fn repealed_reference_end(text: Str, at: Size, here: Number, outline: Outline) -> Size? {
  found = try phrase.find_all(text, here).last_where(each => each.start < at)
  if at > skip_aside(text, found.end) and text[found.end..at] != "\\" { return none }
  ids = citation.attach(text, found, outline).parts.flat_map(part => part.target.ids())
  if ids.any(id => outline.standing(id) is :repealed(_)) { found.end } else { none }
}
