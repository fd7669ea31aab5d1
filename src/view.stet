// What the screen shows, and what each key does.
import extra/term_ui as ui
import ./app { App }

pub fn show(edit app: App) {
  ui.panel("Bylaws", height: :fill, () => {
    for at, section in app.sections { ui.text("{at + 1}. {section}") }
  })

  if ui.text_input("section", edit app.typed) { app.add_section() }
  if ui.is_pressed(:escape, help: "quit") { ui.quit() }
  ui.key_help()
}
