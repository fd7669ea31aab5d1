// Brings text files in and exports at the keys, with the real view and storage on a fake disk.
import file_details
import io
import system { FakeDisk }
import ./clerk { Clerk, clerk_bringing_in, clerk_in }
import ./key_codes { clear_line, down, end, escape, up }

with Fs, Disk, FileInfo, FileControl = FakeDisk.new()

fn Clerk.has_taken_nothing(self) -> Bool {
  @app.lines.is_empty() and not @app.can_undo() and io.list_names(@folder).is_empty()
}

const meetings = """
  1. Sections 2 to 3 [3 repealed] apply, subject to section 4.

  2. Meetings
      (1) Council meets monthly.

  2A. Notice is given by post.

  2B. Notice is also posted at the hall.

  3. [Repealed]

  4. Despite section 2A, notice under section 3 [repealed] may be waived.

  """

test "a good file is shown first, and Esc calls it off" {
  var clerk = clerk_in("town")
  expect clerk.press("").contains("o\u{a0}bring")
  screen = clerk.open(meetings)
  expect screen.contains("7 clauses, 2 flagged") and screen.contains("2B.  Notice is also posted")
  expect not screen.contains("Adopted") and io.list_names("town").is_empty()

  // The keys that edit or export do nothing yet.
  expect clerk.press("sde\rzy").contains("Bring in this file?")
  expect clerk.press(escape).contains("Press s to write") and clerk.has_taken_nothing()
  expect clerk.press("o").contains("Type its path")
  expect clerk.press(escape).contains("Press s to write") and clerk.has_taken_nothing()
}

test "a long file can be scrolled through, and what's taken is what was shown" {
  var clerk = clerk_in("town")
  file = List.filled_by(60, at => "{at + 1}. Rule{at + 1}\n").join("\n")
  expect not clerk.open(file).contains("Rule60") and clerk.press(end).contains("Rule60")
  io.save("old.txt", "1. Other")
  clerk.press(each("A", "D"))
  expect clerk.exported() == file
}

test "A takes a file as adopted, for good" {
  var clerk = clerk_in("town")
  clerk.open(meetings)
  expect clerk.press("A").contains("Adopted: the numbers are frozen")
  expect clerk_in("town").exported() == meetings and io.read_text("old.txt") == meetings
  expect io.read_text("town/references.txt").contains("1 refers to 2, 2A, 2B, 3 [repealed], 4\n")
  expect clerk.press("z").contains("can't be undone") and clerk.exported() == meetings
  expect clerk.press("o").contains("needs empty bylaws") and clerk.app.mode is :browsing

  screen = clerk.press("{down.repeat(4)}sNew\r")
  expect screen.contains("Include section 2C in this range?")
    and screen.contains("cited in section 1 ")
}

test "D takes a file as a draft, which one undo takes back" {
  var clerk = clerk_in("town")
  clerk.open(meetings)
  expect clerk.press("D").contains("Draft")
  draft = """
    1. Sections 2 to 4 and [3 deleted] apply, subject to section 5.

    2. Meetings
        (1) Council meets monthly.

    3. Notice is given by post.

    4. Notice is also posted at the hall.

    5. Despite section 3, notice under section [3 deleted] may be waived.

    """
  expect clerk_in("town").exported() == draft
  expect clerk.press("z").contains("Press s to write") and clerk_in("town").app.lines.is_empty()
  clerk.press("Z")
  expect clerk.exported() == draft and clerk_in("town").exported() == draft
}

test "a bad file is refused with its reason and its line, and nothing comes in" {
  (file, reason) = each(
    ("Procedure Bylaw/1. A", "line 1: these words have no label"),
    ("(1) A", "line 1: a subsection or a paragraph"),
    ("1. A//PART 2/2. B", "line 3: these words have no label"),
    ("1. A/2. B/2. C", "line 3: 2 is repeated"),
    ("1. A/3. B", "line 2: 2 is missing"),
    ("1. A/1B. B", "line 2: 1A is missing"),
    ("1. A/(a) B/(b) C/(i) D", "line 4: 1(h) is missing"),
    ("1. [Repealed]/(1) B", "line 2: 1(1) is in force"),
    ("", "no clause"),
  )
  var clerk = clerk_in("town")
  screen = clerk.open(file.replace("/", "\n"))
  expect screen.contains(reason) and screen.contains("old.txt") and clerk.has_taken_nothing()
}

test "a file that can't be read, or isn't UTF-8, is refused" {
  io.save("latin.txt", concat(["1. Caf", [u8(0xe9)]]))
  (path, reason) = each(
    ("latin.txt", "isn't UTF-8"),
    ("missing.txt", "no such file"),
    ("town", "can't be read"),
    ("", "can't be read"),
  )
  var clerk = clerk_in("town")
  expect clerk.press("o{path}\r").contains(reason) and clerk.has_taken_nothing()
}

test "the path stays typed, so that a mended file can be read again" {
  var clerk = clerk_in("town")
  expect clerk.open("1. A\n3. B").contains("2. [Repealed]")
  io.save("old.txt", "1. A\n2. [Repealed]\n3. B")
  screen = clerk.press("\r")
  expect screen.contains("3 clauses, 0 flagged") and not screen.contains("Refused")
}

test "an adopted text's export comes into a new folder as the same text" {
  var first = clerk_in("first")
  first.press("sName\ruTerms\rpcouncil, and\rpclerk, as in paragraph (a).\rsQuorum\r")
  first.press("sSections 1 to 2 and paragraph 1(1)(b) apply, despite section 2.\rAy")
  first.press("{up}iSeal\ryiArms\ry")
  first.press("{up}isoon\r{up}ifirst\r{up.repeat(2)}iPreamble to section 1ZA.\r")
  first.press("{end}{up}dy")
  exported = first.exported()
  expect exported == """
    A1. Preamble to section 1ZA.

    1. Name
        (1) Terms
            (za) first
            (a) council, and
            (aa) soon
            (b) clerk, as in paragraph (a).

    1ZA. Arms

    1A. Seal

    2. [Repealed]

    3. Sections 1 to 2 [2 repealed] and paragraph 1(1)(b) apply, despite section 2 [repealed].

    """

  var second = clerk_in("second")
  second.press("ofirst/bylaws.txt\rA")
  expect second.exported() == exported
  expect io.read_text("second/references.txt") == io.read_text("first/references.txt")
}

const original = "1. Name\n2. [Repealed]\n3. Notice\n"

fn clerk_beside_original() -> Clerk {
  io.make_folders("town")
  io.save("town/bylaws.txt", original)
  clerk_in("town")
}

test "with no clauses, nothing is exported" {
  var clerk = clerk_beside_original()
  if each(false, true) { clerk.press("sOne\rdy") }
  expect clerk.press("e").contains("Not exported, since there are no clauses")
  expect io.read_text("town/bylaws.txt") == original and not io.exists("town/references.txt")
}

test "once undo has taken a file back, an export leaves the last one's files alone" {
  var clerk = clerk_bringing_in("1. See section 8. / 2. B / 3. See section 9. / 4. D")
  (text, references) = (clerk.exported(), io.read_text("town/references.txt"))
  expect clerk.press("ze").contains("Not exported, since there are no clauses")
  expect io.read_text("town/bylaws.txt") == text
  expect io.read_text("town/references.txt") == references
}

test "the folder's own bylaws.txt can't come in, but a copy of it can" {
  var clerk = clerk_beside_original()
  path = each("town/bylaws.txt", "town/../town/bylaws.txt")
  expect clerk.press("o{path}\r").contains("Copy it elsewhere first")
  expect clerk.app.lines.is_empty() and io.list_names("town") == ["bylaws.txt"]
  expect io.read_text("town/bylaws.txt") == original

  io.copy_file("town/bylaws.txt", "town/original.txt")
  clerk.press("{clear_line}town/original.txt\rD")
  expect clerk.exported() == "1. Name\n\n2. Notice\n"
  expect io.read_text("town/original.txt") == original
}

type Keeping = in_place | behind_a_link | hard_linked | elsewhere

test "no export changes a file that the clerk has tried to bring in, wherever it's kept" {
  // The names come from a real export, so this covers any file that one writes.
  var other = clerk_in("other")
  other.press("sOne\re")
  name = each(io.list_names("other").filter(written => written != "bylaws.json"))

  io.make_folders("town/old")
  file_details.make_symlink("town", "hall")
  keeping = each(Keeping.all)
  kept = if keeping is :in_place { "town/{name}" } else { "town/old/{name}" }
  io.save(system.any_path(kept), original)
  if keeping is :behind_a_link {
    file_details.make_symlink(system.any_path("old/{name}"), "town/{name}")
  }

  if keeping is :hard_linked {
    file_details.make_hard_link("town/old/{name}", "town/{name}")
  }

  file_details.make_symlink(system.any_path(kept), "shortcut")

  path =
    each(kept, "./{kept}", "town/old/../../{kept}", kept.replace("town/", "hall//"), "shortcut")
  var clerk = clerk_in(each("town", "hall"))
  is_shown = clerk.press("o{path}\r").contains("Bring in this file?")
  clerk.press(if is_shown { "D" } else { escape })
  clerk.press("e")
  expect io.read_text(system.any_path(kept)) == original and is_shown == (keeping is :elsewhere)
}

test "a link out of the folder keeps out just the file that it leads to" {
  var clerk = clerk_in("town")
  file_details.make_symlink("../old.txt", "town/bylaws.txt")
  io.save("copy.txt", original)
  expect clerk.open(original).contains("Copy it elsewhere first")
  expect clerk.press("{clear_line}copy.txt\r").contains("Bring in this file?")
}
