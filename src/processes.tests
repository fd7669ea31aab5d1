// These tests run whole processes on a simulated machine.
import extra/tui
import server/scenarios { HostProcess, becomes_true, start_command }
import ./main

fn screen(editor: HostProcess) -> Text {
  var pane = tui.Pane.new(80, 24, 0)
  _ = pane.push(editor.terminal_output().bytes)
  pane.frame(0).text()
}

// Types the keys, and waits for the screen to show the text.
fn press(editor: HostProcess, keys: Str, expected: Str) {
  editor.type_text(keys)
  expect becomes_true(1s, () => screen(editor).contains(expected))
}

test "a second editor is kept out, and a kill loses nothing that was shown as done" with scenarios {
  scenarios.run(main.main, autostart: false, () => {
    first = start_command("town", has_terminal: true)
    press(first, "sOne\rsTwo\rAy", "Adopted")
    expect start_command("town", has_terminal: true).wait_for_exit(1s) == 1

    first.signal(:kill)
    _ = first.wait_for_exit(1s)
    press(start_command("town", has_terminal: true), "sNew\r", "1A.  New")
  })
}
