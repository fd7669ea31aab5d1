// A reference that's attached to its clauses. It holds their ids, so no renumbering can change what
// it names, and its text is worked out from the numbers that they have now.
import json { Json }
import ./flag { Flag }
import ./number { Number }
import ./old_saves
import ./outline { Id, Outline, Standing, all_numbers_rise }
import ./phrase { Item, Mention, Phrase }
import ./reading/this_clause { this_clause_ending }
import ./reading/typed_list { Manner }

// A range is the set of clauses that it was attached to, and not whatever comes to lie between its
// ends. `members` is sorted, and `through` is a word such as " to ".
pub data Range { members: List<Id>, through: Text }

// `unattached` holds a flag, such as [9 not found].
pub type Target = clause(Id) | range(Range) | unattached(Text)

pub data Part { joiner: Text, target: Target }

pub data Citation {
  manner: Manner,
  parts: List<Part>,
  // The clerk's wording with any flags put in, which is shown for as long as it means the same
  // clauses. It's none for a reference that's always written plainly.
  kept_wording: Text? = none,
  // Just what the clerk typed, if the reference got a flag. This is never shown.
  typed_if_flagged: Text? = none,
}

pub Citation is Json { kept_wording as "typed", typed_if_flagged as "unresolved" }

// Just what the clerk typed. It's none only if an earlier version didn't save that.
pub fn Citation.typed(self) -> Text? {
  if @is_attached() { @kept_wording } else { @typed_if_flagged }
}

pub fn Citation.is_attached(self) -> Bool { @parts.all(part => part.target is not :unattached(_)) }

pub fn Citation.unclear_count(self) -> Size {
  @parts.count(part => part.target is :unattached(flag) and Flag.of(flag) == :unclear)
}

// Attaches a phrase in `text` to the clauses that have its numbers now. One that gets a flag is
// written plainly, unless it `is_verbatim`, or has words such as "of this section" to keep.
pub fn attach(text: Str, found: Phrase, outline: Outline, is_verbatim: Bool = false) -> Citation {
  claim result.parts.size == found.items.size and every at, item in found.items {
    is_attached_to(result.parts[at].target, item.mention, outline)
  }

  parts =
    found.items.map(item => Part { joiner: item.joiner, target: target_of(item.mention, outline) })
  var cited = Citation { manner: found.manner, parts }
  typed = text[found.start..found.end]
  if is_verbatim
      or cited.is_attached()
      or (cited.parts[0].target is not :unattached(_) and this_clause_ending(typed) is not none) {
    cited.kept_wording = with_flags(typed, found.items, cited.parts)
  }

  if not cited.is_attached() { cited.typed_if_flagged = typed }
  cited
}

// Puts each flag in the place of the number that it stands for.
fn with_flags(typed: Str, items: [Item], parts: [Part]) -> Text {
  var text = "", end = 0
  for at, item in items {
    :unattached(flag) = parts[at].target else continue
    text.add("{typed[end..item.start]}{flag}")
    end = item.end
  }

  text + typed[end..]
}

// The target names just the clauses that the mention's numbers cover. It's a flag only if those
// numbers aren't a clause, or two siblings in order.
pub spec fn is_attached_to(target: Target, mention: Mention, outline: Outline) -> Bool {
  match mention {
    :one(cited) => if has_number(outline, cited) {
      target is :clause(id)
        and outline.clauses.any(clause => clause.id == id and clause.number == cited)
    } else {
      target is :unattached(_)
    }
    :range(first, _, last) => if has_number(outline, first)
        and has_number(outline, last)
        and first.is_sibling_of(last)
        and first.is_before(last) {
      target is :range(range) and are_members(range.members, first, last, outline)
    } else {
      target is :unattached(_)
    }
    :unreadable(_) | :flag(_) => target is :unattached(_)
  }
}

spec fn has_number(outline: Outline, wanted: Number) -> Bool {
  outline.clauses.any(clause => clause.number == wanted)
}

spec fn are_members(ids: [Id], first: Number, last: Number, outline: Outline) -> Bool {
  every id: Id {
    ids.has(id)
      == outline.clauses.any(clause => clause.id == id and clause.number.is_in_range(first, last))
  }
}

fn target_of(mention: Mention, outline: Outline) -> Target {
  claim is_attached_to(result, mention, outline)

  match mention {
    :one(cited) => :clause(outline.clauses[outline.find(cited) else return not_found("{cited}")].id)
    :range(first, through, last) => {
      members = siblings(first, last, outline) else return not_found("{first}{through}{last}")
      :range(Range { members: members.sorted(), through })
    }
    :unreadable(typed) => not_found(typed)
    :flag(flag) => :unattached(flag)
  }
}

fn not_found(label: Str) -> Target { :unattached(Flag.not_found.around(label)) }

// Returns the clauses from `first` to `last`, if that's a later sibling.
fn siblings(first: Number, last: Number, outline: Outline) -> List<Id>? {
  claim (result is not none)
    == (has_number(outline, first)
      and has_number(outline, last)
      and first.is_sibling_of(last)
      and first.is_before(last))
  claim if result is some(ids) { are_members(ids, first, last, outline) }

  proof all_numbers_rise(outline)
  if not (first.is_sibling_of(last) and first.is_before(last)) { return none }
  family = outline.clauses[try outline.find(first)..(try outline.find(last)) + 1]
  family.filter_map(clause => if clause.number.is_sibling_of(first) { clause.id } else { none })
}

pub fn Target.ids(self) -> List<Id> {
  match self {
    :clause(id) => [id]
    :range(range) => range.members
    :unattached(_) => []
  }
}

pub fn Target.names(self, id: Id) -> Bool {
  match self {
    :clause(named) => named == id
    :range(range) => range.members.has(id)
    :unattached(_) => false
  }
}

pub fn Citation.names(self, id: Id) -> Bool { @parts.any(part => part.target.names(id)) }

// Whether the two name the same clauses of the outline, as often, and have as many flags.
pub fn Citation.names_the_same(self, other: Citation, outline: Outline) -> Bool {
  outline.clauses.all(clause => @mentions(clause.id) == other.mentions(clause.id))
    and @flag_count(outline) == other.flag_count(outline)
}

fn Citation.mentions(self, id: Id) -> Size { @parts.count(part => part.target.names(id)) }

fn Citation.flag_count(self, outline: Outline) -> Size {
  ids = @parts.flat_map(part => part.target.ids())
  deleted = ids.count(id => outline.position(id) is none)
  deleted + @parts.count(part => part.target is :unattached(_))
}

// This is the reference `before`, except that the range at `part` has gained `newcomer`.
pub spec fn Citation.takes_in(self, before: Citation, part: Size, newcomer: Id) -> Bool {
  before.parts.get(part) is some(Part { joiner, target: :range(was) })
    and @parts.get(part) is some(Part { target: :range(now), .. })
    and @parts == before.parts.with_item_at(part, Part { joiner, target: :range(now) })
    and (@manner, @kept_wording, @typed_if_flagged)
      == (before.manner, before.kept_wording, before.typed_if_flagged)
    and now.through == was.through
    and every id: Id {
      now.members.has(id) == (was.members.has(id) or id == newcomer)
    }
}

// Writes the reference as it has to read in the clause that's numbered `here`.
pub fn Citation.text(self, here: Number, outline: Outline) -> Text {
  if @kept_wording is some(kept)
      and (phrase.find_only(kept, here) else old_saves.read_ambiguous_chain(kept, here))
        is some(found)
      and attach(kept, found, outline).parts == @parts {
    return kept
  }

  var listed = List<(Text, Span)>()
  for at, part in @parts {
    spans = spans_of(part.target, outline)
    for index, span in spans {
      is_last = at == @parts.size - 1 and index == spans.size - 1
      listed.push((if index == 0 { part.joiner } else if is_last { " and " } else { ", " }, span))
    }
  }

  close_list(edit listed, @manner)
  (owner, base) = @owner_to_keep(listed, here) else return written(listed, @manner, here)
  written(listed, @manner, base) + owner
}

// Writes it plainly, with nothing left out of its first number.
pub fn Citation.text_in_full(self, here: Number, outline: Outline) -> Text {
  manner = Manner { ..@manner, is_relative: false }
  Citation { ..self, manner, kept_wording: none }.text(here, outline)
}

// The clerk's " of this section" or " of this subsection" may be what settled the reading, so it
// stays while it's true. This also returns the clause that it stands for.
fn Citation.owner_to_keep(self, listed: [(Text, Span)], here: Number) -> (Text, Number)? {
  kept = try @kept_wording
  this = try this_clause_ending(kept)
  own_number = if this.numbered is none { "" } else { " {here.part_text(this.level)}" }
  (owner, base) = ("{this.words_in(kept)}{own_number}", this.meaning(here))
  is_true = base.level() == this.level and listed.all(((_, span)) => match span {
    :one(cited) | :range(cited, _, _) => cited.is_under(base)
    :flag(_) => true
  })

  // A list that begins with a flag has no short number to settle.
  if is_true and (try listed.first()).1 is not :flag(_) { (owner, base) } else { none }
}

// When the 2(2) of "section 2(1), 2(2)" becomes a section, a comma would no longer keep it in the
// list, so that's written as "section 2(1) and 3".
fn close_list(edit listed: [(Text, Span)], manner: Manner) {
  if manner.is_plural and listed.all(((joiner, _)) => joiner.is_empty() or joiner.ends_with(", ")) {
    return
  }

  edit last = listed.last() else return
  if last.0.ends_with(", ")
      and last.1 is :one(first) | :range(first, _, _)
      and first.level() == :section {
    last.0 = "{last.0.trim_suffix(", ")} and "
  }
}

// One item of a written list. A range that has gaps in it takes several.
type Span = one(Number) | range(Number, Text, Number) | flag(Text)

spec fn Span.covers(self, number: Number) -> Bool {
  match self {
    :one(cited) => number == cited
    :range(first, _, last) => number.is_in_range(first, last)
    :flag(_) => false
  }
}

// The numbers cover the target's clauses and no others, and there's a flag if one of them is gone.
spec fn stand_for(spans: [Span], target: Target, outline: Outline) -> Bool {
  (every clause in outline.clauses {
    spans.any(span => span.covers(clause.number)) == target.names(clause.id)
  }) and spans.any(span => span is :flag(_)) == target.has_flag(outline)
}

pub spec fn Target.has_flag(self, outline: Outline) -> Bool {
  match self {
    :clause(id) => outline.lacks(id)
    :range(range) => range.members.any(id => outline.lacks(id))
    :unattached(_) => true
  }
}

fn spans_of(target: Target, outline: Outline) -> List<Span> {
  claim stand_for(result, target, outline)

  proof all_numbers_rise(outline)
  match target {
    :clause(id) => [span_of(outline.standing(id))]
    :range(range) => range_spans(range, outline)
    :unattached(flag) => [:flag(flag)]
  }
}

fn span_of(standing: Standing) -> Span {
  match standing {
    :in_force(now) | :repealed(now) => :one(now)
    :deleted(last) => :flag(Flag.deleted.around("{last}"))
  }
}

// Groups a range's members into unbroken runs of siblings, followed by a flag for each deleted one.
fn range_spans(range: Range, outline: Outline) -> List<Span> {
  claim stand_for(result, :range(range), outline)

  var positions = List<Size>(), flags = List<Span>()
  for done, id in range.members {
    invariant every at, clause in outline.clauses {
      positions.has(at) == range.members[..done].has(clause.id)
    }

    invariant flags.all(span => span is :flag(_))
    invariant flags.is_empty() == not range.members[..done].any(member => outline.lacks(member))

    if outline.position(id) is some(at) {
      positions.push(at)
    } else {
      flags.push(span_of(outline.standing(id)))
    }
  }

  unbroken_spans(positions.sorted(), range.through, outline) + flags
}

fn unbroken_spans(positions: [Size], through: Str, outline: Outline) -> List<Span> {
  proved require every at in positions { at < outline.clauses.size }
  claim every at, clause in outline.clauses {
    result.any(span => span.covers(clause.number)) == positions.has(at)
  }

  claim result.all(span => span is not :flag(_))

  proof all_numbers_rise(outline)
  var runs = List<(Size, Size)>()
  for done, at in positions {
    invariant every (first, last) in runs {
      first <= last < outline.clauses.size
        and outline.clauses[first].number.is_sibling_of(outline.clauses[last].number)
    }

    invariant every other in 0..outline.clauses.size {
      runs.any(run => is_in_run(other, run, outline)) == positions[..done].has(other)
    }

    if edit runs.last() is some(run) and outline.next_sibling(run.1) == at {
      run.1 = at
    } else {
      runs.push((at, at))
    }
  }

  runs.map(((first, last)) => {
    low = outline.clauses[first].number
    if first == last { :one(low) } else { :range(low, through, outline.clauses[last].number) }
  })
}

spec fn is_in_run(at: Int, run: (Size, Size), outline: Outline) -> Bool {
  run.0 <= at <= run.1 < outline.clauses.size
    and outline.clauses[at].number.is_sibling_of(outline.clauses[run.0].number)
}

fn written(listed: [(Text, Span)], manner: Manner, here: Number) -> Text {
  var labels = "", previous: Number? = none, cited = List<Number>()
  for (joiner, span) in listed {
    labels.add(joiner)
    match span {
      :flag(flag) => {
        labels.add(flag)
        previous = none
      }
      :one(first) | :range(first, _, _) => {
        is_short = labels.is_empty() and manner.is_relative
        labels.add(
          if is_short { relative_label(first, here) } else { label_after(previous, first) }
        )
        cited.push(first)
        previous = first
      }
    }

    if span is :range(first, through, last) { labels.add(through + label_after(first, last)) }
  }

  "{noun_for(cited, manner)} {labels}"
}

// A label that's read near the number `base` means `cited`, though it may leave out some parts.
spec fn reads_as(parts: Number?, base: Number, cited: Number) -> Bool {
  if cited.section != number.absent {
    parts is some(given) and number.completed(given, base) == cited
  }
}

// Leaves out the parts that `cited` shares with the clause that cites it.
fn relative_label(cited: Number, here: Number) -> Text {
  claim reads_as(number.read_parts(result), here, cited)

  if cited.section != here.section or cited.level() == :section { return "{cited}" }
  if cited.level() == :paragraph and cited.subsection == here.subsection {
    return cited.text_from(:paragraph)
  }

  // Under a subsection, a bare (a) would mean that subsection's, and not the section's own.
  if cited.subsection == number.absent { "{cited}" } else { cited.text_from(:subsection) }
}

// Writes the (3) of "4(1) and (3)".
fn label_after(previous: Number?, cited: Number) -> Text {
  claim reads_as(number.read_parts(result), previous else Number {}, cited)

  if previous is some(before) and before.is_sibling_of(cited) {
    cited.part_text(cited.level())
  } else {
    "{cited}"
  }
}

// Keeps the clerk's noun unless a clause has moved to a level that it doesn't fit.
fn noun_for(cited: [Number], manner: Manner) -> Text {
  var word = "{manner.noun.word}"
  if not cited.all(each => each.part(manner.noun.level) != number.absent) {
    level = cited[0].level()
    word = if cited.all(each => each.level() == level) { level.noun } else { "section" }
  }

  initial = if manner.is_capitalized { word[..1].upper_ascii() } else { "{word[..1]}" }
  "{initial}{word[1..]}{if manner.is_plural { "s" } else { "" }}"
}
