// The editor's state, and what the clerk can do to it. This module draws nothing.
import extra/tui
import ./document { Document }
import ./fair_copy { Line }
import ./number { Level }
import ./outline { Place, keeps_adopted_numbers }
import ./refusal { Refusal }

// The clause whose words are in the editor. `place` is where it was inserted, if it's new.
pub data Typing { at: Size, place: Place? = none }

pub type Mode = browsing | typing(Typing)

pub data Notice { text: Text, is_warning: Bool = false }

// The whole state is copied for each key, so its large parts are Frozen.
pub type App {
  // The text with every finished change.
  pub readonly document: Frozen<Document>,
  // The same with the change that's under way, so that the clerk types by the numbers on screen.
  pub readonly shown: Frozen<Document>,
  pub readonly lines: Frozen<List<Line>>,
  pub readonly mode: Mode = :browsing,
  pub readonly selected: Size = 0,
  editor: tui.Editor = tui.Editor.new([]),
  pub readonly notice: Notice? = none,
}
  claim keeps_adopted_numbers(@document.outline, @shown.outline)
  claim every method {
    keeps_adopted_numbers((old self).document.outline, @document.outline)
  }

pub fn App.new(take opened: Document) -> App {
  document = Frozen.of(opened)
  App { document, shown: document, lines: Frozen.of(fair_copy.lines_of(document.value)) }
}

pub fn App.select(edit self, at: Size) { @selected = at }

pub fn App.use_editor(edit self, use: fn(edit tui.Editor)) { use(edit @editor) }

pub fn App.tell(edit self, text: Str) { @notice = Notice { text } }

pub fn App.warn(edit self, text: Str) { @notice = Notice { text, is_warning: true } }

pub fn App.clear_notice(edit self) { @notice = none }

// The place just below the selected clause.
pub fn App.below(self, level: Level) -> Place {
  Place { from: min(@selected + 1, @lines.size), level }
}

pub fn App.above(self) -> Place {
  Place { from: @selected, level: @lines[@selected].number.level() }
}

pub fn App.start_adding(edit self, place: Place) {
  var next = copy @document.value
  at = next.insert(place)
  @show(Frozen.of(next), at)
  @editor = tui.Editor.new([])
  @mode = :typing(Typing { at, place })
}

pub fn App.start_editing(edit self) {
  if @shown.outline.clauses[@selected].is_repealed { fail Refusal.repealed }
  @editor = tui.Editor.with_text(@shown.editable(@selected), [])
  @mode = :typing(Typing { at: @selected })
}

pub fn App.finish_typing(edit self, typing: Typing) {
  typed = @editor.text()
  if typing.place is none and typed == @shown.editable(typing.at) { return @cancel() }

  var next = copy @shown.value
  next.reword(typing.at, typed)
  @show(Frozen.of(next), typing.at)
  @commit()
}

// Drops the change that's under way.
pub fn App.cancel(edit self) {
  selected = match @mode {
    :typing(Typing { at, place: none }) => at
    :typing(Typing { place: some(place), .. }) => max(place.from - 1, 0)
    :browsing => @selected
  }

  @show(@document, selected)
  @mode = :browsing
}

fn App.show(edit self, take next: Frozen<Document>, selected: Size) {
  proved require keeps_adopted_numbers(@document.outline, next.outline)

  @lines = Frozen.of(fair_copy.lines_of(next.value))
  @shown = next
  @selected = min(selected, max(@lines.size - 1, 0))
}

fn App.commit(edit self) {
  @document = @shown
  @mode = :browsing
}
