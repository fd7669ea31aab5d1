// A clerk at the keys, with the real view and storage. A test file that uses this gives it a disk.
import io
import extra/term_ui as ui
import ./app { App }
import ./fair_copy
import ./helpers { bylaws }
import ./key_codes { down, home }
import ./storage
import ./view

pub data Clerk {
  folder: Path,
  app: App,
  known: storage.Known,
  session: ui.Session = ui.Session.new((80, 24)),
}

// Opens whatever the folder holds.
pub fn clerk_in(take folder: Path) -> Clerk {
  io.make_folders(folder)
  (opened, known) = storage.load(folder)
  Clerk { folder, app: App.new(opened), known }
}

// Opens a draft that has a level's letter and the words for each clause, as in "s Name".
pub fn clerk_with(lines: [Str]) -> Clerk {
  io.make_folders("town")
  io.save("town/bylaws.json", storage.saved_form(bylaws(lines)))
  clerk_in("town")
}

// Brings a file in with the key A or D. A " / " in it stands for a line break.
pub fn clerk_bringing_in(file: Str, key: Str = "D", take folder: Path = "town") -> Clerk {
  var clerk = clerk_in(folder)
  clerk.open(file.replace(" / ", "\n"))
  expect clerk.press(key).contains("Brought in")
  clerk
}

// Types the keys, and returns the text on the screen.
pub fn Clerk.press(edit self, keys: Str) -> ignorable Text {
  @session.send_keys(keys, uses_alt: false)
  frame = @session.render((edit provider) => with ui.View = edit provider {
    view.show(edit @app)
    storage.keep_up(@folder, edit @known, edit @app)
  })

  frame.text()
}

// Selects the clause at this position first.
pub fn Clerk.press_on(edit self, at: Size, keys: Str) -> ignorable Text {
  @press("{home}{down.repeat(at)}{keys}")
}

// Names a file to bring in, and stops at the screen that shows it or refuses it.
pub fn Clerk.open(edit self, file: [u8]) -> ignorable Text {
  io.save("old.txt", file)
  @press("oold.txt\r")
}

// The text with every finished change, on one line.
pub fn Clerk.text(self) -> Text {
  fair_copy.numbered_text(fair_copy.lines_of(@app.document.value)).words().list().join(" ")
}

pub fn Clerk.exported(edit self) -> Text {
  expect @press("e").contains("Exported")
  io.read_text("{@folder}/bylaws.txt")
}
