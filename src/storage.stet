// The folder that holds one set of bylaws.
import io
import json
import extra/term_ui as ui
import ./app { App }
import ./document { Document }

const retry_interval = 2s

pub data Unreadable { reason: LogLine }

// Only a missing file means new bylaws. A damaged one must not be saved over.
pub fn load(folder: Path) -> Document {
  saved = io.read("{folder}/bylaws.json") catch e {
    if e.reason is :missing { return Document.new() }
    fail Unreadable { reason: "{e}" }
  }

  document = json.decode_saved<Document>(saved) catch e {
    fail Unreadable { reason: "bylaws.json is damaged: {e}" }
  }

  if not document.cites_only_its_own() {
    fail Unreadable { reason: "bylaws.json is damaged: it cites a clause that it never had" }
  }

  document
}

pub fn saved_form(document: Document) -> Text { json.pretty(json.encode(document)) + "\n" }

pub fn save(folder: Path, edit app: App) {
  io.save("{folder}/bylaws.json", saved_form(app.document.value)) catch e {
    return app.mark_saving(:failed("{e}"))
  }

  app.mark_saving(:saved)
}

// Call this in each pass of the view. It saves each change before the next key is read, and keeps
// trying after a failure.
pub fn keep_up(folder: Path, edit app: App) {
  if app.saving is :due or (app.saving is :failed(_) and ui.every("retry", retry_interval)) {
    save(folder, edit app)
  }
}
