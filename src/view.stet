// What the screen shows, and what each key does.
import extra/term_ui as ui
import extra/tui { Run, Style }
import ./app { App, Asking, Typing }
import ./citation
import ./commands { Command }
import ./fair_copy { Kind, Line, Segment }
import ./number { Level }
import ./outline { Outline, Place }
import ./phrase
import ./refusal { Refusal }
import ./text_file
import ./wording

table style_of(kind: Kind) -> Style {
  :words         => Style {}
  :reference     => Style { color: :cyan, underline: true }
  :flagged       => Style { color: :red, bold: true }
  :repeal_marker => Style { dim: true, italic: true }
}

table key_for(level: Level) -> Char {
  :section    => 's'
  :subsection => 'u'
  :paragraph  => 'p'
}

const muted = Style { dim: true }
const scrollbar_width = 1

pub fn show(edit app: App) {
  // A yes to a question about a range is only ever the key y.
  claim before App.answer(_, _, is_included) {
    if is_included {
      last ui.is_pressed(key: key) returned true and key == :char('y')
    }
  }

  // A notice stays until the next key.
  ui.intercept_keys(_ => {
    app.clear_notice()
    false
  })

  header(app)
  if app.mode is not :listing_references { clauses(edit app) }
  notice_line(app)
  match copy app.mode {
    :browsing => browsing(edit app)
    :typing(typing) => typing_panel(edit app, typing)
    :moving(at) => moving_panel(edit app, at)
    :asking(asking) => range_dialog(edit app, asking)
    :confirming_removal => removal_dialog(edit app)
    :confirming_adoption => adoption_dialog(edit app)
    :listing_references => reference_list(edit app)
    :typing_path | :reading_file => path_panel(edit app)
    :previewing(file) => preview_panel(edit app, file.value)
  }
}

// Makes a change, or says why it was refused.
fn attempt(edit app: App, change: fn(edit App) fails Refusal) {
  change(edit app) catch refused { app.warn(refused.message) }
}

fn header(app: App) {
  flagged = app.flagged_count()
  ui.row(gap: 2, padding: (1, 0), style: Style { reverse: true }, () => {
    ui.label("Bylaws", style: Style { bold: true })
    ui.label(
      if app.mode is :previewing(_) {
        "Not brought in yet"
      } else if app.shown.outline.is_adopted {
        "Adopted: the numbers are frozen"
      } else {
        "Draft"
      }
    )
    ui.spacer()
    if flagged > 0 {
      ui.label("{flagged.with_noun("clause", "clauses")} flagged", style: style_of(:flagged))
    }
  })
}

// The list never takes the focus, so that the clerk can scroll it to look up a number while typing.
fn clauses(edit app: App) {
  if app.lines.is_empty() {
    return ui.column(height: :fill, padding: (2, 1), () => if app.mode is :browsing {
      ui.text("Press s to write the first section. To bring in a text file, press o.")
    })
  }

  (first_moving, end_moving) = if app.mode is :moving(at) {
    (at, app.shown.outline.end_of(at))
  } else {
    (0, 0)
  }

  ui.with_size((columns, rows) => {
    paged = paged_words(edit app, columns, rows)
    selected = ui.list("clauses", app.lines.size, app.selected, takes_focus: false, at => {
      line = app.lines[at]
      mark = if first_moving <= at < end_moving {
        "↕"
      } else if at == app.selected {
        "›"
      } else {
        ""
      }

      words = if at == app.selected { copy paged } else { line.segments.map(run_of) }
      clause_row(line, mark, words)
    })

    app.select(selected)
  })
}

// The list only scrolls by whole clauses, so this takes Page Up and Page Down while part of the
// selected one is hidden that way. It returns that clause's words from the first row to show.
fn paged_words(edit app: App, columns: Size, rows: Size) -> List<Run> {
  line = app.lines[app.selected]
  width = max(columns - mark_width(line) - label_width(line) - scrollbar_width, 1)
  wrapped = tui.wrap(line.segments.map(run_of), width)
  last_top = max(wrapped.size - rows, 0)

  // Pages overlap by a row, so that the clerk can find the place.
  step = max(rows - 1, 1)
  is_new = ui.has_changed("selection", "{app.shown.outline.clauses[app.selected].id}")
  var top = if is_new { 0 } else { min(app.hidden_rows, last_top) }
  if top < last_top and ui.is_pressed(:page_down) { top = min(top + step, last_top) }
  if top > 0 and ui.is_pressed(:page_up) { top = max(top - step, 0) }
  app.hide_rows(top)
  wrapped[top..].flatten()
}

fn mark_width(line: Line) -> Size { 2 + 5 * line.depth() }

fn label_width(line: Line) -> Size { max(line.number.label().size + 1, 5) }

fn clause_row(line: Line, mark: Str, take words: List<Run>) {
  ui.row(() => {
    ui.label(mark, width: :fixed(mark_width(line)))
    ui.label(line.number.label(), style: Style { bold: true }, width: :fixed(label_width(line)))
    ui.styled_text(words, width: :fill)
  })
}

fn run_of(segment: Segment) -> Run { Run { text: segment.text, style: style_of(segment.kind) } }

fn browsing(edit app: App) {
  if not app.lines.is_empty() { links_panel(app.lines[app.selected]) }
  listed = Command.all.filter(command => command.is_listed(app))
  key_list(listed.map(command => (command.key_name, command.help)) + [("q", "quit")])

  for command in Command.all.filter(command => command.is_offered(app)) {
    if ui.is_pressed(command.key) { attempt(edit app, (edit it) => command.run(edit it)) }
  }

  if ui.is_pressed(:char('q')) { ui.quit() }
}

// Unlike `ui.key_help`, this never wraps between a key and its help.
fn key_list(keys: [(Str, Str)]) {
  ui.styled_text(keys.flat_map(((name, help)) => [
    Run { text: name, style: Style { bold: true } },
    Run { text: " {help}".replace(" ", "\u{a0}") + "  ", style: muted },
  ]))
}

fn links_panel(line: Line) {
  ui.panel(name_of(line), padding: (1, 0), () => {
    ui.styled_text(
      [Run { text: "Refers to  ", style: muted }, Run { text: line.cites_text() }],
      wraps: false,
    )
    ui.styled_text(
      [Run { text: "Cited by   ", style: muted }, Run { text: line.cited_by_text() }],
      wraps: false,
    )
  })
}

fn name_of(line: Line) -> Text { "{line.number.level().noun} {line.number}" }

// The inputs have no history, and a search of one would swallow the words that follow.
fn ignore_search_keys() {
  ui.intercept_keys(event => event is :key(:char('r') | :char('s'), :ctrl))
}

fn typing_panel(edit app: App, typing: Typing) {
  ignore_search_keys()

  var is_done = false
  title = "{if typing.place is none { "Editing" } else { "New" }} {name_of(app.lines[typing.at])}"
  shown = app.shown
  ui.panel(title, padding: (1, 0), () => app.use_editor((edit editor) => {
    is_done = ui.command_input(
      "words",
      edit editor,
      placeholder: "Type its words, and press Enter.",
      max_rows: 8,
      highlight: (before, after) => highlights("{before}{after}", shown.outline, typing.at),
    )
  }))

  split_help: List<(Str, Str)> = if typing.place is none {
    [("ctrl+x", "split at the cursor")]
  } else {
    []
  }

  key_list([("enter", "done"), ("escape", "cancel"), ("↑↓", "scroll")].list() + split_help)

  if is_done { attempt(edit app, (edit it) => it.finish_typing(typing)) }
  if typing.place is none and ui.is_pressed(:char('x'), mods: :ctrl) {
    attempt(edit app, (edit it) => it.split(typing))
  }

  if ui.is_pressed(:escape) { app.cancel() }
}

// Shows what's being taken as a reference while it's typed.
fn highlights(typed: Str, outline: Outline, at: Size) -> List<tui.StyledRange> {
  (text, origins) = wording.tidied_with_origins(typed)
  phrase.find_all(text, outline.clauses[at].number).map(found => {
    kind: Kind = if citation.attach(text, found, outline).is_attached() {
      :reference
    } else {
      :flagged
    }

    tui.StyledRange {
      start: origins[found.start],
      end: origins[found.end - 1] + 1,
      style: style_of(kind),
    }
  })
}

fn path_panel(edit app: App) {
  ignore_search_keys()

  var is_done = false
  ui.panel("Bring in a text file", padding: (1, 0), () => app.use_editor((edit editor) => {
    is_done = ui.command_input(
      "path",
      edit editor,
      placeholder: "Type its path, and press Enter.",
      max_rows: 8,
    )
  }))

  key_list([("enter", "read it"), ("escape", "cancel")])
  if is_done { app.finish_typing_path() }
  if ui.is_pressed(:escape) { app.cancel() }
}

fn preview_panel(edit app: App, file: [text_file.Clause]) {
  counts = "{app.lines.size.with_noun("clause", "clauses")}, {app.flagged_count()} flagged"
  ui.panel("Bring in this file? {counts}", padding: (1, 0), () => {
    ui.text("As adopted, every number is frozen as written, and that can't be undone.")
    ui.text("As a draft, repealed clauses are dropped, and the rest are renumbered.")
  })

  key_list([("A", "as adopted"), ("D", "as a draft"), ("escape", "cancel"), ("↑↓", "scroll")])
  if ui.is_pressed(:char('A')) {
    attempt(edit app, (edit it) => it.finish_bringing_in(file, :adopted))
  }

  if ui.is_pressed(:char('D')) {
    attempt(edit app, (edit it) => it.finish_bringing_in(file, :draft))
  }

  if ui.is_pressed(:escape) { app.cancel() }
}

fn moving_panel(edit app: App, at: Size) {
  ui.panel("Moving {name_of(app.lines[at])}", padding: (1, 0), () => {
    ui.text(
      "Select the clause that it should follow. To change its level, press s, u or p instead of Enter."
    )
  })

  var place: Place? = none
  if ui.is_pressed(:enter, help: "put it below") { place = app.below(app.lines[at].number.level()) }
  if ui.is_pressed(:char('i'), help: "above") { place = app.above() }
  for level in Level.all {
    if ui.is_pressed(:char(key_for(level)), help: "as a {level.noun}") { place = app.below(level) }
  }

  if ui.is_pressed(:escape, help: "cancel") { app.cancel() }
  ui.key_help()
  if place is some(chosen) { attempt(edit app, (edit it) => it.finish_moving(at, chosen)) }
}

// Shows how the reference would read after each answer.
fn range_dialog(edit app: App, asking: Asking) {
  question = asking.questions[0]
  newcomer =
    app.lines[app.shown.outline.position(question.newcomer) else panic("it was just placed")]
  title = "Include {name_of(newcomer)} in this range?"
  citing = name_of(app.lines[question.citing])
  ui.dialog("range", title, width: :fixed(64), gap: 1, () => {
    ui.text("A range that's cited in {citing} will read:")
    ui.column(() => {
      answer_row("if yes", app.shown.citation_text_after_yes(question))
      answer_row("if no", app.shown.citation_text(question))
    })

    if asking.questions.size > 1 {
      ui.text(
        "{(asking.questions.size - 1).with_noun("more range", "more ranges")} after this.",
        style: muted,
      )
    }

    if ui.is_pressed(:char('y'), help: "include it") { app.answer(asking, true) }
    if ui.is_pressed(:char('n'), help: "leave it out") { app.answer(asking, false) }
    if ui.is_pressed(:escape, help: "go back") {
      attempt(edit app, (edit it) => it.stop_asking(asking))
    }

    ui.key_help()
  })
}

fn answer_row(answer: Str, reading: Str) {
  ui.row(padding: (2, 0), () => {
    ui.label(answer, width: :fixed(8))
    ui.text(reading, style: style_of(:reference), width: :fill)
  })
}

fn removal_dialog(edit app: App) {
  under = app.shown.outline.end_of(app.selected) - app.selected - 1
  dependents = app.dependents().map(citing => "{citing}")
  verb = if app.shown.outline.is_adopted { "Repeal" } else { "Delete" }
  ui.dialog("remove", "{verb} {name_of(app.lines[app.selected])}?", gap: 1, () => {
    if under > 0 {
      ui.text("This includes the {under.with_noun("clause", "clauses")} under it.")
    }

    ui.text(
      if dependents.is_empty() {
        "No other clause refers to it."
      } else {
        "References will be flagged in {dependents.join(", ")}."
      }
    )
    if is_confirmed(edit app) { attempt(edit app, (edit it) => it.finish_removing()) }
  })
}

fn adoption_dialog(edit app: App) {
  ui.dialog("adopt", "Adopt these bylaws?", gap: 1, () => {
    ui.text(
      "This freezes every number, and can't be undone. An insertion will be numbered like 4A, and a removed clause will leave a repealed marker."
    )
    if app.flagged_count() > 0 {
      ui.text(
        "{app.flagged_count().with_noun("clause has", "clauses have")} a flagged reference.",
        style: style_of(:flagged),
      )
    }

    if is_confirmed(edit app) { attempt(edit app, (edit it) => it.finish_adopting()) }
  })
}

// The keys of a dialog that asks whether to go ahead.
fn is_confirmed(edit app: App) -> Bool {
  is_yes = ui.is_pressed(:char('y'), help: "yes")
  if ui.is_pressed(:char('n'), help: "no") or ui.is_pressed(:escape) { app.cancel() }
  ui.key_help()
  is_yes
}

fn reference_list(edit app: App) {
  listing = fair_copy.reference_list(app.lines.value)
  rows = listing.lines()
  ui.column(padding: (1, 0), () => ui.scroll_list("references", rows.size, at => {
    ui.text(rows[at], style: Style { bold: not rows[at].starts_with(" ") })
  }))

  if ui.is_pressed(:escape, help: "back") or ui.is_pressed(:char('r')) { app.cancel() }
  ui.key_help()
}

fn notice_line(app: App) {
  if app.saving is :failed(reason) {
    ui.text("Not saved yet: {reason}", style: style_of(:flagged))
  }

  notice = app.notice else return hint_line(app)
  ui.text(notice.text, style: Style { color: if notice.is_warning { :yellow } else { :green } })
}

fn hint_line(app: App) {
  is_at_flag =
    app.mode is :browsing and app.lines.get(app.selected) is some(line) and line.is_flagged()
  if not is_at_flag { return ui.label("") }

  hint = if app.lines[app.selected].is_unclear() {
    "To settle an unclear flag, press Enter and type the number in its place. Then reword it, or put a backslash before it to keep it plain (\\2), or straight after a reference to end that there (section 2\\)."
  } else {
    "To mend a flag, press Enter and type the number that's meant in its place."
  }

  ui.text(hint, style: muted)
}
