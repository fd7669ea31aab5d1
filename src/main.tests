// These tests run the real main on a fake terminal. Time is simulated, so waiting takes no time.
import sockets { FakeSignals }
import system { FakeDisk, FakeEnv, FakeLog, FakeStdin, FakeStdout }
import unix { FakeTerminal }
import ./clerk { clerk_in }
import ./helpers { bylaws }
import ./key_codes { ctrl_c }

with Env = FakeEnv { vars: Map(), arguments: ["town"] },
  Fs, Disk, FileInfo, FileControl = FakeDisk.new(),
  Log = FakeLog.new(),
  Signals = FakeSignals.new(),
  Stdin = FakeStdin { input: [], stays_open: true },
  Stdout, Console = FakeStdout.new(),
  Terminal = FakeTerminal.new()

fn session(keys: Str) -> u8 {
  Stdin.after(1s, keys)
  main()
}

test "q quits, and the terminal is put back" {
  // If the key were lost, the program would rightly keep running.
  run_as_written()
  Stdin.after(1s, "sName\r")
  Stdin.after(2s, "q")
  expect main() == 0 and Terminal.mode is :normal
  expect Stdout.out.contains("Name")
}

test "Ctrl-C isn't a success" {
  run_as_written()
  Stdin.after(1s, ctrl_c)
  expect main() == 130
}

test "the terminal is put back after SIGTERM" {
  run_as_written()  // If the signal were lost, the program would rightly keep running.
  Signals.after(1s, :term)
  _ = main()
  expect Terminal.mode is :normal and Signals.exit_signal == :term
}

test "with no terminal, the program says so and exits with 1" {
  Terminal.attached = false
  expect main() == 1 and Log.lines.any(line => line.contains("can't use the terminal"))
}

test "references and adoption carry over to the next session" {
  run_as_written()
  expect session("sOne\rsSee section 1.\rq") == 0
  expect session("iZero\rAyq") == 0
  expect session("sNew\rq") == 0
  expect clerk_in("town").text() == "1. Zero 1A. New 2. One 3. See section 2."
}

test "Ctrl-C keeps what was finished, and nothing that's half done" {
  run_as_written()
  expect session("sOne\riHalf{ctrl_c}") == 130 and clerk_in("town").text() == "1. One"
}

test "bylaws that can't be saved are printed at the end" {
  run_as_written()
  io.make_folders("town")
  Fs.free_bytes = 0
  Stdin.after(1s, "sPrecious\r")
  Stdin.after(9s, "q")
  expect main() == 1
  expect Stdout.out.contains("Not saved yet") and Stdout.out.contains(`"words": "Precious"`)
}

test "a damaged file is left alone" {
  run_as_written()
  expect session("sOne\rsSee section 1.\rq") == 0
  (from, to) = each(
    ("\{", "shopping list"),
    (`"number": "2"`, `"number": "1"`),
    (`"number": "2"`, `"number": "2(1)"`),
    (`"id": 1`, `"id": 0`),
    (`"is_repealed": false`, `"is_repealed": true`),
    (`"next_id": 2`, `"next_id": 1`),
    (`"clause": 0`, `"clause": 2`),
  )
  damaged = io.read_text("town/bylaws.json").replace(from, to)
  io.save("town/bylaws.json", damaged)
  expect session("sMore\rq") == 1 and io.read_text("town/bylaws.json") == damaged
  expect Log.lines.any(line => line.contains("is damaged"))
}

test "a file that has lost its outline isn't taken for new bylaws" {
  run_as_written()
  damaged = `{"wordings": [[0, {"pieces": [{"words": "Precious"}]}]]}`
  io.make_folders("town")
  io.save("town/bylaws.json", damaged)
  expect session("sNew\rq") == 1 and io.read_text("town/bylaws.json") == damaged
}

test "whichever lines a file loses, no clause goes missing or blank unnoticed" {
  io.make_folders("town")
  saved = storage.saved_form(bylaws(["s One", "u Two", "s Three"]))
  lines = saved.lines()
  for from in 0..lines.size {
    for to in from..=lines.size {
      damaged = (lines[..from].list() + lines[to..].list()).join("\n")
      io.save("town/bylaws.json", damaged)
      _ = storage.load("town") catch _ {
        expect from < to
        continue
      }

      expect clerk_in("town").text() == "1. One (1) Two 2. Three" or damaged == "\{\n}"
    }
  }
}

test "e exports the numbered text and the references" {
  run_as_written()
  expect session("sOne\rsSee section 1.\req") == 0
  expect io.read_text("town/bylaws.txt") == "1. One\n\n2. See section 1.\n"
  expect io.read_text("town/references.txt").contains("2 refers to 1\n")
}

test "an export that fails says so" {
  run_as_written()
  io.make_folders("town/references.txt")
  Stdin.after(1s, "sOne\re")
  Stdin.after(2s, "q")
  expect main() == 0 and Stdout.out.contains("The export failed")
}

test "a file that can't be read isn't taken for new bylaws" {
  run_as_written()
  io.make_folders("town/bylaws.json")
  expect session("sNew\rq") == 1 and Stdout.out.is_empty()
  expect Log.lines.any(line => line.contains("bylaws.json"))
}
