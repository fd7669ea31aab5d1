// The editor's state, and what the clerk can do to it. This module draws nothing.
import extra/tui
import ./document { Document, Question, Status, is_inclusion, is_joined }
import ./fair_copy { Line }
import ./number { Level, Number }
import ./outline { Place, is_removal, keeps_adopted_numbers, keeps_removals }
import ./refusal { Refusal }
import ./text_file

// The clause whose words are in the editor. `place` is where it was inserted, if it's new.
pub data Typing { at: Size, place: Place? = none }

// The questions that a change is waiting on. `typing` is what to go back to if it's called off.
pub data Asking { questions: List<Question>, typing: Typing? } where not questions.is_empty()

pub type Mode =
  | browsing
  | typing(Typing)
  // The clause at this position has been picked up, and the selection says where it's to go.
  | moving(Size)
  | asking(Asking)
  | confirming_removal
  | confirming_adoption
  | listing_references
  | typing_path
  // The path has been entered, and the file has to be read before the next key.
  | reading_file
  // The file is on the screen as it numbers itself, and the clerk has yet to take it.
  | previewing(Frozen<List<text_file.Clause>>)

pub data Notice { text: Text, is_warning: Bool = false }

// Whether the file has every finished change.
pub type Saving = saved | due | failed(Text)

// A text to go back or forward to, and the position of the change.
data Version { document: Frozen<Document>, selected: Size }

// The whole state is copied for each key, so its large parts are Frozen.
pub type App {
  // The text with every finished change.
  pub readonly document: Frozen<Document>,
  // The same with the change that's under way, so that the clerk types by the numbers on screen.
  pub readonly shown: Frozen<Document>,
  pub readonly lines: Frozen<List<Line>>,
  pub readonly mode: Mode = :browsing,
  pub readonly selected: Size = 0,
  // How many rows of the selected clause have been scrolled off the top.
  pub readonly hidden_rows: Size = 0,
  editor: tui.Editor = tui.Editor.new([]),
  pub readonly notice: Notice? = none,
  pub readonly saving: Saving = :saved,
  pub readonly is_export_due: Bool = false,
  past: List<Version> = [],
  future: List<Version> = [],
}
  claim keeps_adopted_numbers(@document.outline, @shown.outline)
  claim keeps_removals(@document.outline, @shown.outline)
  // No change goes by without a save falling due.
  claim every method { identical(@document, old @document) or @saving is :due }
  claim every method except [mark_saving] { identical(@saving, old @saving) or @saving is :due }
  claim every method {
    keeps_adopted_numbers((old self).document.outline, @document.outline)
  }
  claim every method except [undo, redo, restore] {
    keeps_removals((old self).document.outline, @document.outline)
  }

pub fn App.new(take opened: Document) -> App {
  document = Frozen.of(opened)
  App { document, shown: document, lines: Frozen.of(fair_copy.lines_of(document.value)) }
}

pub fn App.select(edit self, at: Size) { @selected = at }

pub fn App.hide_rows(edit self, count: Size) { @hidden_rows = count }

pub fn App.use_editor(edit self, use: fn(edit tui.Editor)) { use(edit @editor) }

pub fn App.tell(edit self, text: Str) { @notice = Notice { text } }

pub fn App.warn(edit self, text: Str) { @notice = Notice { text, is_warning: true } }

pub fn App.clear_notice(edit self) { @notice = none }

pub fn App.mark_saving(edit self, take saving: Saving) { @saving = saving }

pub fn App.mark_export_due(edit self, is_due: Bool) { @is_export_due = is_due }

// The place just below the selected clause.
pub fn App.below(self, level: Level) -> Place {
  Place { from: min(@selected + 1, @lines.size), level }
}

pub fn App.above(self) -> Place {
  Place { from: @selected, level: @lines[@selected].number.level() }
}

pub fn App.start_adding(edit self, place: Place) {
  var next = copy @document.value
  at = next.insert(place)
  @show(Frozen.of(next), at)
  @editor = tui.Editor.new([])
  @mode = :typing(Typing { at, place })
}

pub fn App.start_editing(edit self) {
  if @shown.outline.clauses[@selected].is_repealed { fail Refusal.repealed }
  @editor = tui.Editor.with_text(@shown.editable(@selected), [])
  @mode = :typing(Typing { at: @selected })
}

pub fn App.finish_typing(edit self, typing: Typing) {
  claim if succeeds and typing.place is not none {
    @waits_on(@shown.questions_after_placing(typing.at), old @document)
  }

  typed = @editor.text()
  if typing.place is none and typed == @shown.editable(typing.at) { return @cancel() }

  var next = copy @shown.value
  next.reword(typing.at, typed)
  questions = if typing.place is none { [] } else { next.questions_after_placing(typing.at) }
  @show(Frozen.of(next), typing.at)
  @ask(questions, typing)
}

// Splits the clause that's being edited, at the cursor.
pub fn App.split(edit self, typing: Typing) {
  claim if succeeds {
    @waits_on(@shown.questions_after_splitting(typing.at), old @document)
  }

  var next = copy @shown.value
  next.split(typing.at, @editor.before_cursor, @editor.after_cursor)
  @show(Frozen.of(next), typing.at + 1)

  first = @lines[typing.at]
  if not first.cited_by.is_empty() {
    @tell("References to {first.number} stay with the first half.")
  }

  @ask(@shown.questions_after_splitting(typing.at), typing)
}

// Joins the selected clause to the one above it.
pub fn App.join(edit self) {
  claim succeeds == (old self).document.outline.can_join(old @selected)
  claim if fails { identical(self, old self) }
  claim if succeeds {
    is_joined((old self).document.value, @document.value, old @selected)
  }

  (number, is_cited) = (copy @lines[@selected].number, not @lines[@selected].cited_by.is_empty())
  var next = copy @document.value
  next.join(@selected)
  @show(Frozen.of(next), @selected - 1)
  @commit()
  if is_cited { @tell("References to what was {number} are now flagged.") }
}

pub fn App.start_moving(edit self) {
  if @shown.outline.is_adopted { fail Refusal.cannot_move }
  @mode = :moving(@selected)
}

pub fn App.finish_moving(edit self, at: Size, place: Place) {
  claim if succeeds {
    @shown.outline.clauses[@selected].id == (old self).document.outline.clauses[at].id
  }

  claim if succeeds {
    @waits_on(@shown.questions_after_placing(@selected), old @document)
  }

  var next = copy @document.value
  to = next.move(at, place)
  @show(Frozen.of(next), to)
  @ask(@shown.questions_after_placing(to), none)
}

// A change is finished only when every question about it has been answered. Until then, the text
// is still `unchanged`.
pub spec fn App.waits_on(self, questions: [Question], unchanged: Frozen<Document>) -> Bool {
  if questions.is_empty() {
    @mode is :browsing and identical(@document, @shown)
  } else {
    @mode is :asking(asking) and asking.questions == questions and identical(@document, unchanged)
  }
}

fn App.ask(edit self, questions: [Question], typing: Typing?) {
  if questions.is_empty() { @commit() } else { @mode = :asking(Asking { questions, typing }) }
}

pub fn App.answer(edit self, asking: Asking, is_included: Bool) {
  claim if is_included {
    is_inclusion((old self).shown.value, @shown.value, asking.questions[0])
  } else {
    identical(@shown, old @shown)
  }

  claim @waits_on(asking.questions[1..], old @document)

  if is_included {
    var next = copy @shown.value
    next.include(asking.questions[0])
    @show(Frozen.of(next), @selected)
  }

  @ask(asking.questions[1..], asking.typing)
}

// Calls off the change, but keeps what was typed for it.
pub fn App.stop_asking(edit self, asking: Asking) {
  typing = asking.typing else return @cancel()
  var next = copy @document.value
  if typing.place is some(place) { _ = next.insert(place) }
  @show(Frozen.of(next), typing.at)
  @mode = :typing(typing)
}

pub fn App.start_removing(edit self) {
  if @shown.outline.clauses[@selected].is_repealed { fail Refusal.repealed }
  @mode = :confirming_removal
}

// The other clauses that refer to the selected one, or to one under it.
pub fn App.dependents(self) -> List<Number> {
  family = @lines[@selected..@shown.outline.end_of(@selected)]
  citing = Set.of(family.flat_map(line => line.cited_by))
    .difference(Set.of(family.map(line => line.number)))
  @lines.filter_map(line => if citing.has(line.number) { line.number } else { none })
}

pub fn App.finish_removing(edit self) {
  claim succeeds and is_removal((old self).document.outline, @document.outline, old @selected)

  var next = copy @document.value
  next.remove(@selected)
  @show(Frozen.of(next), @selected)
  @commit()
}

pub fn App.start_adopting(edit self) { @mode = :confirming_adoption }

pub fn App.finish_adopting(edit self) {
  var next = copy @document.value
  next.adopt()
  @show(Frozen.of(next), @selected)
  @commit()
  @tell("Adopted. The numbers are frozen from now on.")
}

pub fn App.start_bringing_in(edit self) {
  if not @document.outline.is_empty_draft() { fail Refusal.not_empty }
  @editor = tui.Editor.new([])
  @mode = :typing_path
}

pub fn App.finish_typing_path(edit self) { @mode = :reading_file }

pub fn App.typed_path(self) -> Text { @editor.text() }

// The path stays typed, so that the clerk can mend the file and try again.
pub fn App.refuse_file(edit self, reason: Str) {
  @warn(reason)
  @mode = :typing_path
}

pub fn App.preview(edit self, take file: Frozen<List<text_file.Clause>>) {
  claim identical(@document, old @document) and identical(@saving, old @saving)

  var next = copy @document.value
  next.bring_in(file.value, :adopted)
  @show(Frozen.of(next), 0)
  @mode = :previewing(file)
}

pub fn App.finish_bringing_in(edit self, file: [text_file.Clause], status: Status) {
  claim if fails { identical(@document, old @document) }
  claim if succeeds {
    @document.holds(file, status, (old self).document.outline.next_id)
  }

  var next = copy @document.value
  next.bring_in(file, status)
  @show(Frozen.of(next), 0)
  @commit()
  @tell(match status {
    :adopted => "Brought in as adopted. The numbers are frozen from now on."
    :draft => "Brought in as a draft."
  })
}

pub fn App.list_references(edit self) { @mode = :listing_references }

pub fn App.flagged_count(self) -> Size { @lines.count(line => line.is_flagged()) }

pub fn App.select_next_flagged(edit self) {
  below = @lines[@selected + 1..]
    .find_where(line => line.is_flagged())
    .map(offset => @selected + 1 + offset)
  @selected = below else @lines.find_where(line => line.is_flagged()) else return
}

pub fn App.can_undo(self) -> Bool { not @past.is_empty() }

pub fn App.can_redo(self) -> Bool { not @future.is_empty() }

pub fn App.undo(edit self) {
  replaced = @restore(copy (@past.last() else return))
  @past.pop()
  @future.push(replaced)
}

pub fn App.redo(edit self) {
  replaced = @restore(copy (@future.last() else return))
  @future.pop()
  @past.push(replaced)
}

// Returns the version that was replaced.
fn App.restore(edit self, version: Version) -> Version {
  if not @document.outline.can_become(version.document.outline) { fail Refusal.cannot_undo }
  replaced = Version { document: @document, selected: version.selected }
  (@document, @shown, @saving) = (version.document, version.document, :due)
  @show(version.document, version.selected)
  replaced
}

// Drops the change that's under way.
pub fn App.cancel(edit self) {
  selected = match @mode {
    :typing(Typing { at, place: none }) | :moving(at) => at
    :typing(Typing { place: some(place), .. }) => max(place.from - 1, 0)
    :browsing | :asking(_) | :confirming_removal | :confirming_adoption | :listing_references =>
      @selected
    :typing_path | :reading_file | :previewing(_) => 0
  }

  @show(@document, selected)
  @mode = :browsing
}

fn App.show(edit self, take next: Frozen<Document>, selected: Size) {
  proved require keeps_adopted_numbers(@document.outline, next.outline)
  proved require keeps_removals(@document.outline, next.outline)

  @lines = Frozen.of(fair_copy.lines_of(next.value))
  @shown = next
  @selected = min(selected, max(@lines.size - 1, 0))
}

fn App.commit(edit self) {
  @past.push(Version { document: @document, selected: @selected })
  @future.clear()
  @document = @shown
  @saving = :due
  @mode = :browsing
}
