// The keys that work while the clerk is browsing the text.
import extra/tui { Key }
import ./app { App }

pub table Command | key: Key   | key_name: Str | help: Str {
  add_section     | :char('s') | "s"           | "section"
  add_subsection  | :char('u') | "u"           | "subsection"
  add_paragraph   | :char('p') | "p"           | "paragraph"
  insert_above    | :char('i') | "i"           | "insert above"
  reword          | :enter     | "enter"       | "edit or split"
  join            | :char('j') | "j"           | "join"
  move            | :char('m') | "m"           | "move"
  delete          | :char('d') | "d"           | "delete"
  repeal          | :char('d') | "d"           | "repeal"
  adopt           | :char('A') | "A"           | "adopt"
  next_flag       | :char('n') | "n"           | "next flag"
  list_references | :char('r') | "r"           | "references"
  bring_in        | :char('o') | "o"           | "bring in a file"
  export          | :char('e') | "e"           | "export"
  undo            | :char('z') | "z"           | "undo"
  redo            | :char('Z') | "Z"           | "redo"
}

pub fn Command.is_offered(self, app: App) -> Bool {
  has_clauses = not app.lines.is_empty()
  is_adopted = app.shown.outline.is_adopted
  match self {
    :add_section | :add_subsection | :add_paragraph | :list_references | :export => true
    // After adoption, a move is still offered, so that the refusal can say what to do instead.
    :insert_above | :reword | :join | :move => has_clauses
    :delete | :adopt => has_clauses and not is_adopted
    :repeal => has_clauses and is_adopted
    // This is offered even when there are clauses, so that the refusal can say what it needs.
    :bring_in => true
    :next_flag => app.flagged_count() > 0
    :undo => app.can_undo()
    :redo => app.can_redo()
  }
}

pub fn Command.is_listed(self, app: App) -> Bool {
  @is_offered(app) and (self != :bring_in or app.lines.is_empty())
}

pub fn Command.run(self, edit app: App) {
  match self {
    :add_section => app.start_adding(app.below(:section))
    :add_subsection => app.start_adding(app.below(:subsection))
    :add_paragraph => app.start_adding(app.below(:paragraph))
    :insert_above => app.start_adding(app.above())
    :reword => app.start_editing()
    :join => app.join()
    :move => app.start_moving()
    :delete | :repeal => app.start_removing()
    :adopt => app.start_adopting()
    :next_flag => app.select_next_flagged()
    :list_references => app.list_references()
    :bring_in => app.start_bringing_in()
    :export => app.mark_export_due(true)
    :undo => app.undo()
    :redo => app.redo()
  }
}
