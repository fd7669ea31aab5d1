// The bylaws as a reader sees them: each clause with its references written out and flagged, and
// which clauses refer to which. The screen and the exports are both made from this.
import ./citation { Citation, Target }
import ./document { Document }
import ./flag { Flag }
import ./number { Number }
import ./outline { Id, Outline, Standing }
import ./repeal_note

pub type Kind = words | reference | flagged | repeal_marker

pub data Segment { text: Text, kind: Kind }

// `cites` has a label for each clause that this one refers to, such as 4(2) or [5 deleted].
pub data Line {
  number: Number,
  segments: List<Segment> = [],
  cites: List<Segment> = [],
  cited_by: List<Number> = [],
}

pub fn Line.words(self) -> Text { @segments.map(segment => segment.text).join("") }

pub fn Line.is_flagged(self) -> Bool { @cites.any(label => label.kind == :flagged) }

pub fn Line.is_unclear(self) -> Bool { @cites.any(label => Flag.of(label.text) == :unclear) }

// A paragraph that's directly under a section is indented as a subsection would be.
pub fn Line.depth(self) -> Size {
  [@number.subsection, @number.paragraph].count(part => part != number.absent)
}

pub fn Line.cites_text(self) -> Text { @cites.map(label => label.text).join(", ") }

pub fn Line.cited_by_text(self) -> Text { @cited_by.map(citing => "{citing}").join(", ") }

// Returns a line for each clause in the outline.
pub fn lines_of(document: Document) -> List<Line> {
  var lines = List.filled_by(document.outline.clauses.size, at => line_of(document, at))
  for at, clause in document.outline.clauses {
    if clause.is_repealed { continue }
    for id in document.wording(at).cited_ids() {
      edit cited_by = lines[document.outline.position(id) else continue].cited_by
      if cited_by.last() != clause.number { cited_by.push(clause.number) }
    }
  }

  lines
}

fn line_of(document: Document, at: Size) -> Line {
  outline = document.outline
  here = outline.clauses[at].number
  if outline.clauses[at].is_repealed {
    marker = Segment { text: document.wording(at).repeal_marker(), kind: :repeal_marker }
    return Line { number: here, segments: [marker] }
  }

  var segments = List<Segment>(), cites = Set<Segment>()
  stored = document.wording(at)
  for index, text in stored.shown(here, outline) {
    match stored.pieces[index] {
      :words(_) | :repeal_marker(_) => segments.push(Segment { text, kind: :words })
      :citation(cited) => {
        labels = labels_of(cited, outline)
        kind: Kind = if labels.any(label => label.kind == :flagged) { :flagged } else { :reference }
        segments.push(Segment { text: text + note_after(cited, outline), kind })
        cites.extend(labels)
      }
    }
  }

  Line { number: here, segments, cites: cites.keys() }
}

spec fn names_a_repealed_clause(cited: Citation, outline: Outline) -> Bool {
  outline.clauses.any(clause => clause.is_repealed and cited.names(clause.id))
}

fn labels_of(cited: Citation, outline: Outline) -> List<Segment> {
  claim result.any(label => label.kind == :flagged)
    == (cited.parts.any(part => part.target.has_flag(outline))
      or names_a_repealed_clause(cited, outline))

  cited.parts.flat_map(part => target_labels(part.target, outline))
}

fn target_labels(target: Target, outline: Outline) -> List<Segment> {
  claim result.any(label => label.kind == :flagged)
    == (target.has_flag(outline)
      or outline.clauses.any(clause => clause.is_repealed and target.names(clause.id)))

  if target is :unattached(flag) { return [Segment { text: flag, kind: :flagged }] }
  in_reading_order(target.ids(), outline).map(standing => match standing {
    :in_force(now) => Segment { text: "{now}", kind: :reference }
    :repealed(now) => Segment { text: "{now}{repeal_note.plain()}", kind: :flagged }
    :deleted(last) => Segment { text: Flag.deleted.around("{last}"), kind: :flagged }
  })
}

// A repealed clause still has its number, so the flag goes after the reference.
fn note_after(cited: Citation, outline: Outline) -> Text {
  claim result.ends_with("repealed]") == names_a_repealed_clause(cited, outline)

  standings = cited.parts.flat_map(part => in_reading_order(part.target.ids(), outline))
  repealed =
    standings.filter_map(standing => if standing is :repealed(now) { "{now}" } else { none })
  prove standings.any(standing => standing is :repealed(_))
    == names_a_repealed_clause(cited, outline)
  if repealed.is_empty() { return "" }
  if standings.size == 1 and cited.parts.size == 1 {
    repeal_note.plain()
  } else {
    repeal_note.listing(repealed)
  }
}

// Deleted clauses come last.
fn in_reading_order(ids: [Id], outline: Outline) -> List<Standing> {
  claim result.any(standing => standing is :deleted(_)) == ids.any(id => outline.lacks(id))
  claim result.any(standing => standing is :repealed(_))
    == outline.clauses.any(clause => clause.is_repealed and ids.has(clause.id))

  ids
    .sorted_by(id => outline.position(id) else outline.clauses.size)
    .map(id => outline.standing(id))
}

// Each clause is on one line, so that a word processor can wrap it.
pub fn numbered_text(lines: [Line]) -> Text {
  var text = ""
  for at, line in lines {
    if at > 0 and line.depth() == 0 { text.add("\n") }
    words = line.words()
    text.add("{"    ".repeat(line.depth())}{line.number.label()}")
    text.add(if words.is_empty() { "\n" } else { " {words}\n" })
  }

  text
}

pub fn reference_list(lines: [Line]) -> Text {
  made = lines.filter_map(line => if line.cites.is_empty() {
    none
  } else {
    "{line.number} refers to {line.cites_text()}"
  })

  received = lines.filter_map(line => if line.cited_by.is_empty() {
    none
  } else {
    "{line.number} is cited by {line.cited_by_text()}"
  })

  flagged = lines.filter_map(line => if line.is_flagged() { "{line.number}" } else { none })
  [
    headed("References made", made),
    headed("References received", received),
    headed("Clauses with a flagged reference", flagged),
  ].join("\n")
}

fn headed(heading: Str, rows: [Text]) -> Text {
  "{heading}\n  {if rows.is_empty() { "None" } else { rows.join("\n  ") }}\n"
}
