// bylaws FOLDER
//
// Edits the bylaws that are kept in FOLDER, on the terminal, until the clerk quits.
import cli
import io
import screen_io { ScreenIo }
import terminal
import extra/term_ui as ui
import ./app { App }
import ./document { Document }
import ./storage { Known }
import ./view

// A range takes in a clause only by an answer that's given on the screen.
claim never uses Document.include except [App.answer, Document.citation_text_after_yes]
claim never uses App.answer except [view.show]

// Only a write to the disk marks the text as saved, and nothing else writes there.
claim never uses App.mark_saving except [storage.save]
claim never uses files except [files.read, claim_folder, storage.save, storage.export]

// Edits bylaws whose cross-references follow their targets. They're kept in FOLDER, which is made
// if it's missing.
data Options { folder: cli.File }

Options is cli.Cli { folder as "FOLDER" }

// How long the program has to finish after a signal such as SIGTERM.
const time_to_stop = 5s

data State { app: App, known: Known }

// Takes over the terminal, runs the view until it ends, and then puts the terminal back.
fn run_on_screen(folder: Path, edit state: State) -> ui.Ending {
  (ending, received) = terminal.full_screen(time_to_stop, screen => with ScreenIo = screen.io() {
    ui.run(edit state, (edit draft, edit provider) => with ui.View = edit provider {
      view.show(edit draft.app)
      storage.keep_up(folder, edit draft.known, edit draft.app)
    })
  })

  // If a signal stopped the program, it exits by that signal once main has returned.
  if received is some(signal) { Signals.exit_with_signal(signal) }
  ending
}

// Two editors on one folder could each give out 4A, or save a draft over an adopted text.
fn claim_folder(folder: Path) -> io.Lock {
  io.make_folders(folder)
  io.lock("{folder}/", 0s)
}

fn main() -> u8 {
  options = cli.read<Options>("bylaws") catch e { return cli.report(e) }
  folder = options.folder.path()
  _lock = claim_folder(folder) catch e {
    if e.reason is :busy {
      return io.report(1, "bylaws: these bylaws are open in another editor")
    }

    return io.report(1, "bylaws: {e}")
  }

  (opened, known) = storage.load(folder) catch e { return io.report(1, "bylaws: {e.reason}") }
  var state = State { app: App.new(opened), known }
  ending = run_on_screen(folder, edit state) catch e {
    return io.report(1, "bylaws: can't use the terminal: {e}")
  }

  finish(folder, edit state.known, edit state.app, ending)
}

// Tries once more to save, if that's needed, and returns the exit code.
fn finish(folder: Path, edit known: Known, edit app: App, ending: ui.Ending) -> u8 {
  claim (result == 1) == (app.saving is not :saved)

  if app.saving is not :saved { storage.save(folder, edit known, edit app) }
  if app.saving is :failed(_) {
    Console.print(storage.saved_form(app.document.value))
    return io.report(1, "bylaws: can't save bylaws.json, so what it should hold is printed above")
  }

  match ending {
    :quit => 0
    :interrupted => 130  // as a shell reports Ctrl-C
  }
}
