// A clerk at the keys, with the real view and storage. A test file that uses this gives it a disk.
import io
import extra/term_ui as ui
import ./app { App }
import ./storage
import ./view

pub data Clerk {
  folder: Path,
  app: App,
  known: storage.Known,
  session: ui.Session = ui.Session.new((80, 24)),
}

pub fn clerk_in(take folder: Path) -> Clerk {
  io.make_folders(folder)
  (opened, known) = storage.load(folder)
  Clerk { folder, app: App.new(opened), known }
}

// Types the keys, and returns the text on the screen.
pub fn Clerk.press(edit self, keys: Str) -> ignorable Text {
  @session.send_keys(keys, uses_alt: false)
  frame = @session.render((edit provider) => with ui.View = edit provider {
    view.show(edit @app)
    storage.keep_up(@folder, edit @known, edit @app)
  })

  frame.text()
}

pub fn Clerk.open(edit self, file: [u8]) -> ignorable Text {
  io.save("old.txt", file)
  @press("oold.txt\r")
}

pub fn Clerk.exported(edit self) -> Text {
  expect @press("e").contains("Exported")
  io.read_text("{@folder}/bylaws.txt")
}
