// These tests run whole processes on a simulated machine.
import sim
import extra/tui
import server/scenarios {
  HostProcess, becomes_true, power_loss, read_file, remove_file, set_disk_fault, start_command,
  wait, write_file,
}
import ./helpers { bylaws }
import ./key_codes { ctrl_c }
import ./main
import ./outline { Place }
import ./storage

fn screen(editor: HostProcess) -> Text {
  var pane = tui.Pane.new(80, 24, 0)
  _ = pane.push(editor.terminal_output().bytes)
  pane.frame(0).text()
}

// Types the keys, and waits for the screen to show the text.
fn press(editor: HostProcess, keys: Str, expected: Str) {
  editor.type_text(keys)
  expect becomes_true(1s, () => screen(editor).contains(expected))
}

test "a second editor is kept out, and a kill loses nothing that was shown as done" with scenarios {
  scenarios.run(main.main, autostart: false, () => {
    first = start_command("town", has_terminal: true)
    press(first, "sOne\rsTwo\rAy", "Adopted")
    expect start_command("town", has_terminal: true).wait_for_exit(1s) == 1

    first.signal(:kill)
    _ = first.wait_for_exit(1s)
    press(start_command("town", has_terminal: true), "sNew\r", "1A.  New")
  })
}

fn editor_with_two_sections() -> HostProcess {
  editor = start_command("town", has_terminal: true)
  press(editor, "sOne\rsTwo\rAy", "Adopted")
  editor
}

fn is_in_file(words: Str) -> Bool {
  read_file("town/bylaws.json") is some(saved) and saved.contains(words)
}

test "a failed save is shown, holds up the export, and is tried again" with scenarios {
  scenarios.run(main.main, autostart: false, () => {
    editor = editor_with_two_sections()
    set_disk_fault(each(scenarios.DiskFault.full, :error))
    press(editor, "iPrecious\r", "Not saved yet")

    // The disk is mended before the export, so only the unsaved change can stop it.
    set_disk_fault(:ok)
    press(editor, "e", "Not exported")
    expect read_file("town/bylaws.txt") is none and not is_in_file("Precious")

    wait(2s)
    expect is_in_file("Precious") and not screen(editor).contains("Not saved yet")
    press(editor, "e", "Exported")
    expect read_file("town/bylaws.txt") == "1. One\n\n1A. Precious\n\n2. Two\n"
  })
}

test "a change that's still unsaved is saved on the way out" with scenarios {
  scenarios.run(main.main, autostart: false, () => {
    editor = editor_with_two_sections()
    set_disk_fault(:full)
    press(editor, "iPrecious\r", "Not saved yet")
    set_disk_fault(:ok)
    match each(0..4) {
      0 => editor.type_text("q")
      1 => editor.type_text(ctrl_c)
      2 => editor.signal(:term)
      else => editor.signal(:hup)
    }

    expect editor.wait_for_exit(1s) is not none and is_in_file("Precious")
  })
}

test "a power cut loses nothing that the screen showed as saved, however the disk fails"
    with scenarios {
  scenarios.run(main.main, autostart: false, () => {
    editor = editor_with_two_sections()
    set_disk_fault(:error_after(each(0..8)), optional: true)
    press(editor, "iPrecious\r", "1A.  Precious")
    was_told = screen(editor).contains("Not saved yet")

    power_loss()
    set_disk_fault(:ok)
    reopened = start_command("town", has_terminal: true)
    press(reopened, "", "2.   Two")
    expect screen(reopened).contains("Adopted")
    expect was_told or screen(reopened).contains("1A.  Precious")
  })
}

const file = "town/bylaws.json"

fn draft_file() -> Text { storage.saved_form(bylaws(["s One", "s Two", "s Three"])) }

fn adopted_file() -> Text {
  var text = bylaws(["s One", "s Two", "s Three"])
  text.adopt()
  text.reword(text.insert(Place { from: 1, level: :section }), "Seal")
  storage.saved_form(text)
}

fn editor_with_draft() -> HostProcess {
  write_file(file, draft_file())
  editor = start_command("town", has_terminal: true)
  press(editor, "", "3.   Three")
  editor
}

test "a file that's replaced while it's open is neither saved over nor exported" with scenarios {
  scenarios.run(main.main, autostart: false, () => {
    editor = editor_with_draft()
    write_file(file, adopted_file())
    press(editor, "e", "Not exported: something else changed bylaws.json. Quit and reopen it.")
    press(
      editor,
      "iPrecious\r",
      "Not saved yet: something else changed bylaws.json. Quit and reopen it.",
    )
    editor.type_text("q")
    expect editor.wait_for_exit(1s) == 1
    expect editor.terminal_output().contains(`"words": "Precious"`)
    expect read_file(file) == adopted_file()
    expect read_file("town/bylaws.txt") is none and read_file("town/references.txt") is none
    press(start_command("town", has_terminal: true), "", "1A.  Seal")
  })
}

test "once the file that was opened is put back, the next try saves" with scenarios {
  scenarios.run(main.main, autostart: false, () => {
    editor = editor_with_draft()
    write_file(file, adopted_file())
    press(editor, "iPrecious\r", "Not saved yet")
    write_file(file, draft_file())
    wait(2s)
    expect is_in_file("Precious") and not screen(editor).contains("Not saved yet")
    press(editor, "e", "Exported")
    editor.type_text("q")
    expect editor.wait_for_exit(1s) == 0
  })
}

// What the clerk does, and what something else does to the file.
type Event =
  | insert
  | export
  | wait_for_retry
  | copy_in_adopted
  | change_a_letter
  | empty
  | copy_in_first
  | copy_in_latest
  | remove

// `latest` is what the editor last read or wrote, and `held` is what the file has to hold.
data Model { latest: Text?, held: Text?, is_unsaved: Bool = false }

fn Model.is_foreign(self) -> Bool { @held is not none and @held != @latest }

fn Model.copy_in(edit self, contents: Str) {
  write_file(file, contents)
  @held = contents
}

// Checks a try at saving a text whose newest clause has these words.
fn Model.try_saving(edit self, words: Str) {
  if not @is_unsaved or @is_foreign() { return }
  expect is_in_file(words)
  self = Model { latest: read_file(file), held: read_file(file) }
}

test "whatever happens to the file, the editor writes just when it holds nothing unread" (
  starts_with_file: Bool,
  events: List<Event>,
) with scenarios {
  // The model has to know just when an export ends and a retry falls due.
  sim.set_max_delay(0ms)
  scenarios.run(main.main, autostart: false, () => {
    if starts_with_file { write_file(file, draft_file()) }
    editor = start_command("town", has_terminal: true)
    press(editor, "", "Draft")
    var model = Model { latest: read_file(file), held: read_file(file) }, words = ""
    for at, event in events.first_items(12) {
      match event {
        :insert => {
          words = "New{at}."
          press(editor, "s{words}\r", words)
          model.is_unsaved = true
          model.try_saving(words)
          expect screen(editor).contains("Not saved yet: something else") == model.is_foreign()
        }
        :export => {
          write_file("town/bylaws.txt", "earlier")
          is_empty = not starts_with_file and words.is_empty()
          is_refused = model.is_foreign() or model.is_unsaved or is_empty
          editor.type_text("e")
          wait(10ms)  // The last export's notice may still be on the screen.
          press(editor, "", if is_refused { "Not exported" } else { "Exported" })
          expect (read_file("town/bylaws.txt") == "earlier") == is_refused
        }
        :wait_for_retry => {
          wait(2s)
          model.try_saving(words)
        }
        :copy_in_adopted => model.copy_in(adopted_file())
        :change_a_letter => model.copy_in((model.held else continue).replace("w", "W"))
        :empty => model.copy_in("")
        :copy_in_first => model.copy_in(draft_file())
        :copy_in_latest => model.copy_in(copy (model.latest else continue))
        :remove => if model.held.take() is not none { remove_file(file) }
      }

      expect read_file(file) == model.held
    }

    editor.type_text("q")
    exit_code = editor.wait_for_exit(1s)
    model.try_saving(words)
    expect read_file(file) == model.held and exit_code == if model.is_unsaved { 1 } else { 0 }
  })
}

test "what a failed save left in the file isn't taken for another's work" with scenarios {
  scenarios.run(main.main, autostart: false, () => {
    editor = editor_with_draft()
    for words in ["First", "Second"] {
      set_disk_fault(:error_after(each(0..4)), optional: true)
      press(editor, "i{words}\r", "1.   {words}")
    }

    set_disk_fault(:ok)
    wait(2s)
    expect is_in_file("Second") and not screen(editor).contains("Not saved yet")
    power_loss()
    expect is_in_file("Second")
  })
}
