// The folder that holds one set of bylaws, and the text file that they may be brought in from.
import file_changes { Snapshot }
import io
import json
import system
import extra/term_ui as ui
import ./app { App }
import ./document { Document }
import ./fair_copy
import ./refusal { Refusal }
import ./text_file

const retry_interval = 2s
const changed_message = "something else changed bylaws.json. Quit and reopen it."

pub data Unreadable { reason: LogLine }

// What this editor knows bylaws.json to have held. Anything else there is another's work.
pub type Known {
  // What it last read or wrote.
  latest: Frozen<List<u8>>? = none,
  // What it has tried to write since. A save that fails may still have replaced the file.
  tried: Frozen<List<u8>>? = none,
}

// A missing file has nothing to lose.
fn Known.covers(self, found: Snapshot) -> Bool {
  contents = found.bytes else return true
  (@latest is some(latest) and latest.value == contents)
    or (@tried is some(tried) and tried.value == contents)
}

// Only a missing file means new bylaws. A damaged one must not be saved over.
pub fn load(folder: Path) -> (Document, Known) {
  saved = io.read("{folder}/bylaws.json") catch e {
    if e.reason is :missing { return (Document.new(), Known {}) }
    fail Unreadable { reason: "{e}" }
  }

  document = json.decode_saved<Document>(saved) catch e {
    fail Unreadable { reason: "bylaws.json is damaged: {e}" }
  }

  if not document.cites_only_its_own() {
    fail Unreadable { reason: "bylaws.json is damaged: it cites a clause that it never had" }
  }

  if not document.matches_words_to_clauses() {
    fail Unreadable { reason: "bylaws.json is damaged: a clause or its words are missing" }
  }

  (document, Known { latest: Frozen.of(saved) })
}

pub fn saved_form(document: Document) -> Text { json.pretty(json.encode(document)) + "\n" }

pub fn save(folder: Path, edit known: Known, edit app: App) {
  claim identical(app.document, old app.document) and app.saving is not :due
  claim (app.saving is :saved) == (Snapshot.replace_if_unchanged returned _)
  claim before Snapshot.replace_if_unchanged(replaced, _, written, _) {
    (old known).covers(replaced) and written == saved_form((old app).document.value).bytes
  }

  contents = Frozen.of(saved_form(app.document.value).into_bytes())
  {
    found = file_changes.snapshot("{folder}/bylaws.json")
    if not known.covers(found) { return app.mark_saving(:failed(changed_message)) }
    if found.bytes is some(held) { known.latest = Frozen.of(held) }
    known.tried = contents
    found.replace_if_unchanged("{folder}/bylaws.json", contents.value)
  } catch e {
    return app.mark_saving(:failed(if e.reason is :changed { changed_message } else { "{e}" }))
  }

  known = Known { latest: contents }
  app.mark_saving(:saved)
}

fn text_path(folder: Path) -> Path { "{folder}/bylaws.txt" }

fn references_path(folder: Path) -> Path { "{folder}/references.txt" }

// An export never gets ahead of the saved file, since a number that was published and then lost
// could be given out again.
fn export(folder: Path, known: Known, edit app: App) {
  claim if old app.saving is not :saved { io.save never called }
  claim if (old app).document.outline.clauses.is_empty() { io.save never called }
  claim before io.save(_, _, _) {
    last file_changes.snapshot(_, _) returned found and known.covers(found)
  }

  app.mark_export_due(false)
  if app.saving is not :saved {
    return app.warn("Not exported, since the bylaws aren't saved yet.")
  }

  if app.document.outline.clauses.is_empty() {
    return app.warn("Not exported, since there are no clauses.")
  }

  lines = fair_copy.lines_of(app.document.value)
  {
    if not known.covers(file_changes.snapshot("{folder}/bylaws.json")) {
      return app.warn("Not exported: {changed_message}")
    }

    io.save(text_path(folder), fair_copy.numbered_text(lines))
    io.save(references_path(folder), fair_copy.reference_list(lines))
  } catch e {
    return app.warn("The export failed: {e}")
  }

  app.tell("Exported bylaws.txt and references.txt to {folder.display()}.")
}

// Whether an export would replace this file, by whatever path or link it's named.
fn is_exported_over(folder: Path, path: Path) -> Bool {
  io.is_same_file(path, text_path(folder)) or io.is_same_file(path, references_path(folder))
}

// Shows the text file that the clerk has named, or says why it can't come in.
fn read_text_file(folder: Path, edit app: App) {
  claim identical(app.document, old app.document) and identical(app.saving, old app.saving)
  claim never uses files except [files.read]
  claim before io.read(read, _) { is_exported_over(folder, read) returned false }
  claim before App.preview(_, _) { io.read returned _ }

  path = system.any_path(app.typed_path())
  {
    // Reading a pipe or a device might never end.
    if io.stat(path) is some(found) and found.kind is not :file | :folder {
      fail io.error(path, :not_file)
    }

    if is_exported_over(folder, path) { fail Refusal.exported_over }
    app.preview(Frozen.of(text_file.read(io.read(path))))
  } catch e {
    app.refuse_file(match e {
      io.Error(failure) => "The file can't be read: {failure}"
      text_file.Problem(problem) => problem.message()
      Refusal(refused) => refused.message
    })
  }
}

// Call this in each pass of the view. It saves each change before the next key is read, and keeps
// trying after a failure.
pub fn keep_up(folder: Path, edit known: Known, edit app: App) {
  claim app.saving is not :due

  if app.saving is :due or (app.saving is :failed(_) and ui.every("retry", retry_interval)) {
    save(folder, edit known, edit app)
  }

  if app.is_export_due { export(folder, known, edit app) }
  if app.mode is :reading_file { read_text_file(folder, edit app) }
}
