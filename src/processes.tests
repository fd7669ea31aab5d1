// These tests run whole processes on a simulated machine.
import extra/tui
import server/scenarios {
  HostProcess, becomes_true, power_loss, read_file, set_disk_fault, start_command, wait, write_file,
}
import ./helpers { bylaws }
import ./main
import ./outline { Place }
import ./storage

fn screen(editor: HostProcess) -> Text {
  var pane = tui.Pane.new(80, 24, 0)
  _ = pane.push(editor.terminal_output().bytes)
  pane.frame(0).text()
}

// Types the keys, and waits for the screen to show the text.
fn press(editor: HostProcess, keys: Str, expected: Str) {
  editor.type_text(keys)
  expect becomes_true(1s, () => screen(editor).contains(expected))
}

test "a second editor is kept out, and a kill loses nothing that was shown as done" with scenarios {
  scenarios.run(main.main, autostart: false, () => {
    first = start_command("town", has_terminal: true)
    press(first, "sOne\rsTwo\rAy", "Adopted")
    expect start_command("town", has_terminal: true).wait_for_exit(1s) == 1

    first.signal(:kill)
    _ = first.wait_for_exit(1s)
    press(start_command("town", has_terminal: true), "sNew\r", "1A.  New")
  })
}

fn editor_with_two_sections() -> HostProcess {
  editor = start_command("town", has_terminal: true)
  press(editor, "sOne\rsTwo\rAy", "Adopted")
  editor
}

fn is_in_file(words: Str) -> Bool {
  read_file("town/bylaws.json") is some(saved) and saved.contains(words)
}

test "a failed save is shown, holds up the export, and is tried again" with scenarios {
  scenarios.run(main.main, autostart: false, () => {
    editor = editor_with_two_sections()
    set_disk_fault(each(scenarios.DiskFault.full, :error))
    press(editor, "iPrecious\r", "Not saved yet")

    // The disk is mended before the export, so only the unsaved change can stop it.
    set_disk_fault(:ok)
    press(editor, "e", "Not exported")
    expect read_file("town/bylaws.txt") is none and not is_in_file("Precious")

    wait(2s)
    expect is_in_file("Precious") and not screen(editor).contains("Not saved yet")
    press(editor, "e", "Exported")
    expect read_file("town/bylaws.txt") == "1. One\n\n1A. Precious\n\n2. Two\n"
  })
}

test "a change that's still unsaved is saved on the way out" with scenarios {
  scenarios.run(main.main, autostart: false, () => {
    editor = editor_with_two_sections()
    set_disk_fault(:full)
    press(editor, "iPrecious\r", "Not saved yet")
    set_disk_fault(:ok)
    match each(0..4) {
      0 => editor.type_text("q")
      1 => editor.type_text("\x03")
      2 => editor.signal(:term)
      else => editor.signal(:hup)
    }

    expect editor.wait_for_exit(1s) is not none and is_in_file("Precious")
  })
}

test "a power cut loses nothing that the screen showed as saved, however the disk fails"
    with scenarios {
  scenarios.run(main.main, autostart: false, () => {
    editor = editor_with_two_sections()
    set_disk_fault(:error_after(each(0..8)), optional: true)
    press(editor, "iPrecious\r", "1A.  Precious")
    was_told = screen(editor).contains("Not saved yet")

    power_loss()
    set_disk_fault(:ok)
    reopened = start_command("town", has_terminal: true)
    press(reopened, "", "2.   Two")
    expect screen(reopened).contains("Adopted")
    expect was_told or screen(reopened).contains("1A.  Precious")
  })
}

const file = "town/bylaws.json"

fn draft_file() -> Text { storage.saved_form(bylaws(["s One", "s Two", "s Three"])) }

fn adopted_file() -> Text {
  var text = bylaws(["s One", "s Two", "s Three"])
  text.adopt()
  text.reword(text.insert(Place { from: 1, level: :section }), "Seal")
  storage.saved_form(text)
}

fn editor_with_draft() -> HostProcess {
  write_file(file, draft_file())
  editor = start_command("town", has_terminal: true)
  press(editor, "", "3.   Three")
  editor
}

test "a file that's replaced while it's open is neither saved over nor exported" with scenarios {
  scenarios.run(main.main, autostart: false, () => {
    editor = editor_with_draft()
    write_file(file, adopted_file())
    press(editor, "e", "Not exported: something else changed bylaws.json. Quit and reopen it.")
    press(
      editor,
      "iPrecious\r",
      "Not saved yet: something else changed bylaws.json. Quit and reopen it.",
    )
    editor.type_text("q")
    expect editor.wait_for_exit(1s) == 1
    expect editor.terminal_output().contains(`"words": "Precious"`)
    expect read_file(file) == adopted_file()
    expect read_file("town/bylaws.txt") is none and read_file("town/references.txt") is none
    press(start_command("town", has_terminal: true), "", "1A.  Seal")
  })
}

test "once the file that was opened is put back, the next try saves" with scenarios {
  scenarios.run(main.main, autostart: false, () => {
    editor = editor_with_draft()
    write_file(file, adopted_file())
    press(editor, "iPrecious\r", "Not saved yet")
    write_file(file, draft_file())
    wait(2s)
    expect is_in_file("Precious") and not screen(editor).contains("Not saved yet")
    press(editor, "e", "Exported")
    editor.type_text("q")
    expect editor.wait_for_exit(1s) == 0
  })
}
