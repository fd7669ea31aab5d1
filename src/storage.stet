// The folder that holds one set of bylaws.
import io
import json
import extra/term_ui as ui
import ./app { App }
import ./document { Document }
import ./fair_copy

const retry_interval = 2s

pub data Unreadable { reason: LogLine }

// Only a missing file means new bylaws. A damaged one must not be saved over.
pub fn load(folder: Path) -> Document {
  saved = io.read("{folder}/bylaws.json") catch e {
    if e.reason is :missing { return Document.new() }
    fail Unreadable { reason: "{e}" }
  }

  document = json.decode_saved<Document>(saved) catch e {
    fail Unreadable { reason: "bylaws.json is damaged: {e}" }
  }

  if not document.cites_only_its_own() {
    fail Unreadable { reason: "bylaws.json is damaged: it cites a clause that it never had" }
  }

  if not document.matches_words_to_clauses() {
    fail Unreadable { reason: "bylaws.json is damaged: a clause or its words are missing" }
  }

  document
}

pub fn saved_form(document: Document) -> Text { json.pretty(json.encode(document)) + "\n" }

pub fn save(folder: Path, edit app: App) {
  claim identical(app.document, old app.document) and app.saving is not :due
  claim (app.saving is :saved) == (io.save returned _)
  claim before io.save(_, contents, is_durable) {
    is_durable and contents == saved_form((old app).document.value).bytes
  }

  io.save("{folder}/bylaws.json", saved_form(app.document.value)) catch e {
    return app.mark_saving(:failed("{e}"))
  }

  app.mark_saving(:saved)
}

// An export never gets ahead of the saved file, since a number that was published and then lost
// could be given out again.
fn export(folder: Path, edit app: App) {
  claim if old app.saving is not :saved { io.save never called }

  app.mark_export_due(false)
  if app.saving is not :saved {
    return app.warn("Not exported, since the bylaws aren't saved yet.")
  }

  lines = fair_copy.lines_of(app.document.value)
  {
    io.save("{folder}/bylaws.txt", fair_copy.numbered_text(lines))
    io.save("{folder}/references.txt", fair_copy.reference_list(lines))
  } catch e {
    return app.warn("The export failed: {e}")
  }

  app.tell("Exported bylaws.txt and references.txt to {folder.display()}.")
}

// Call this in each pass of the view. It saves each change before the next key is read, and keeps
// trying after a failure.
pub fn keep_up(folder: Path, edit app: App) {
  claim app.saving is not :due

  if app.saving is :due or (app.saving is :failed(_) and ui.every("retry", retry_interval)) {
    save(folder, edit app)
  }

  if app.is_export_due { export(folder, edit app) }
}
